// Finds what a header's field has in angle brackets. `mime.parse_message_ids` won't do, since it
// drops whatever looks like a comment inside them, and so makes different identifiers equal.

// Where a scan of the field has got to. In `quotes`, a parenthesis doesn't begin a comment.
type Position = words | quotes | comment(depth: Int) | brackets(start: Int)

// `inside` leaves out the whitespace that folding may have put there. `words_before` goes back to
// the previous pair, and leaves out comments, and all but the opening mark of a quote.
pub data Pair { words_before: Text, inside: Text }

// The field has to be ASCII. Brackets in a comment are skipped.
pub fn find_all(field: Str) -> List<Pair> {
  var found = List<Pair>(), words_before = "", position = Position.words, is_escaped = false
  for at, byte in field.bytes {
    if is_escaped {
      is_escaped = false
      continue
    }

    match (position, byte) {
      (:quotes | :comment(_), '\\') => is_escaped = true
      (:comment(depth), '(') => position = :comment(depth + 1)
      (:comment(depth), ')') => position = if depth == 1 { :words } else { :comment(depth - 1) }
      (:comment(_), _) => {}
      (_, '<') => position = :brackets(at + 1)  // A quote or a bracket may never have been closed.
      (:brackets(start), '>') => {
        found.push(Pair { words_before, inside: field[start..at].words().list().join("") })
        words_before.clear()
        position = :words
      }
      (:words, '(') => position = :comment(1)
      (:words, '"') => {
        words_before.push('"')
        position = :quotes
      }
      (:quotes, '"') => position = :words
      (:words, _) => words_before.push(byte)
      else => {}
    }
  }

  found
}
