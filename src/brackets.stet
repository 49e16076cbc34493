// Finds what a header's field has in angle brackets. `mime.parse_message_ids` won't do, since it
// drops whatever looks like a comment inside them, and so makes different identifiers equal.

// Where a scan of the field has got to. In `quotes`, a parenthesis doesn't begin a comment.
type Position = words | quotes | comment(depth: Int) | brackets(start: Int)

// Returns the text in each pair of brackets, without the whitespace that folding may have put
// there. Comments between the pairs are skipped.
pub fn find_all(field: Str) -> List<Text> {
  var found = List<Text>(), position = Position.words, is_escaped = false
  for at, byte in field.bytes {
    if is_escaped {
      is_escaped = false
      continue
    }

    match (position, byte) {
      (:quotes | :comment(_), '\\') => is_escaped = true
      (:comment(depth), '(') => position = :comment(depth + 1)
      (:comment(depth), ')') => position = if depth == 1 { :words } else { :comment(depth - 1) }
      (:comment(_), _) => {}
      (_, '<') => position = :brackets(at + 1)  // A quote or a bracket may never have been closed.
      (:brackets(start), '>') => {
        found.push(field[start..at].words().list().join(""))
        position = :words
      }
      (:words, '(') => position = :comment(1)
      (:words, '"') => position = :quotes
      (:quotes, '"') => position = :words
      else => {}
    }
  }

  found
}
