import random

// Searches forward from one mark. A backslash escapes the next byte, except in an item.
fn plain_end(field: [u8], start: Int) -> Int? {
  kind = try `<(["`.bytes.find(field[start])
  closing = `>)]"`[kind]
  var depth = 1, at = start + 1
  while at < field.size {
    if field[at] == closing { depth -= 1 } else if field[at] == field[start] { depth += 1 }
    if depth == 0 { return at + 1 }
    at += if field[at] == '\\' and closing != '>' { 2 } else { 1 }
  }

  none
}

test "each mark ends where a search forward from it says" (seed: u64) {
  var rng = random.new(seed)
  bytes = `<>()[]"\\a`.bytes
  field = List.filled_by(rng.below(30), _ => bytes[rng.below(bytes.size)])
  ends = find_ends(field)
  for at in 0..field.size { expect ends.get(at) == plain_end(field, at) }
}
