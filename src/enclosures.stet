// Where a field's `<item>`, `(comment)`, `"quote"` or `[domain]` ends. That's the same in every
// field. Each reader decides which of them it has, and what to make of one that's never closed.

const opening_marks = ascii_set(`<("[`)

// For each byte of a field, the position just past what it opens, or 0. It's empty if the field has
// no opening mark.
pub type Ends { positions: List<Int> }

// Returns none unless a mark at `at` opens something that's closed.
pub fn Ends.get(self, at: Int) -> Int? {
  end = try @positions.get(at)
  if end > 0 { end } else { none }
}

// It makes one pass, backward. Searching forward from each mark would take too long on a field
// that's full of unclosed ones.
pub fn find_ends(field: [u8]) -> Ends {
  claim every at, end in result.positions { end == 0 or is_end_after(field, at, end) }

  if field.find_in(opening_marks) is none { return Ends { positions: [] } }

  var positions = List.filled(field.size, 0), quote_end = 0
  var item_ends = List<Int>(), comment_ends = List<Int>(), domain_ends = List<Int>()
  for at, byte in reverse field {
    invariant every start, end in positions { end == 0 or is_end_after(field, start, end) }
    invariant quote_end == 0 or is_end_after(field, at, quote_end)
    invariant every end in item_ends { is_end_after(field, at, end) }
    invariant every end in comment_ends { is_end_after(field, at, end) }
    invariant every end in domain_ends { is_end_after(field, at, end) }

    match byte {
      '>' => item_ends.push(at + 1)
      '<' => positions[at] = item_ends.pop() else 0
      ')' => if not ends_in_escape(field[..at]) { comment_ends.push(at + 1) }
      '(' => positions[at] = match_opening(field, at, edit comment_ends)
      ']' => if not ends_in_escape(field[..at]) { domain_ends.push(at + 1) }
      '[' => positions[at] = match_opening(field, at, edit domain_ends)
      '"' => {
        positions[at] = quote_end
        if not ends_in_escape(field[..at]) { quote_end = at + 1 }
      }
      else => {}
    }
  }

  Ends { positions }
}

// A backslash only escapes a mark inside an enclosure. So an escaped mark still gets the nearest
// end, in case it's outside, but leaves that end for an earlier mark too.
fn match_opening(field: [u8], at: Int, edit unmatched_ends: List<Int>) -> Int {
  end = unmatched_ends.last() else return 0
  if not ends_in_escape(field[..at]) { _ = unmatched_ends.pop() }
  end
}

// Whether the byte that follows `before` would lose its meaning inside an enclosure.
fn ends_in_escape(before: [u8]) -> Bool {
  var start = before.size
  while start > 0 and before[start - 1] == '\\' { start -= 1 }
  (before.size - start) % 2 == 1
}

// A reader that goes from `at` to such an end moves forward, and splits no character.
spec fn is_end_after(field: [u8], at: Int, end: Int) -> Bool {
  0 <= at < end <= field.size and field[end - 1] < 0x80
}
