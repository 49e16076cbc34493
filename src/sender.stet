// Finds the first address in a From field. `mime.parse_mailboxes_lossy` won't do, since it takes
// one from inside a quote or a comment that isn't closed, as in a field that was cut short.
import ./enclosures
import ./encoded_words

const marks = ascii_set("<>@,;:.")
const word_ends = ascii_set_where(byte => byte <= ' ' or marks.has(byte) or byte is '(' | '"')

// Returns the parts before and after its `@`, or none if it can't be read.
pub fn first_address(field: Str) -> (Text, Text)? {
  var mailbox = List<Str>(), is_bracketed = false
  for token in tokens(field) {
    if token is "<" | ":" {
      mailbox.clear()  // That was a display name, a group's name or a route.
      if token == "<" { is_bracketed = true }
    } else if (is_bracketed, token) is (true, ">") | (false, "," | ";") {
      if mailbox.has("@") { return address(mailbox) }
      mailbox.clear()
      is_bracketed = false
    } else {
      mailbox.push(token)
    }
  }

  if is_bracketed { none } else { address(mailbox) }
}

fn address(mailbox: [Str]) -> (Text, Text)? {
  at = try mailbox.find("@")
  (try join_dotted(mailbox[..at]), try join_dotted(mailbox[at + 1..]))
}

// Returns none unless they're words with dots between them. Real addresses may have extra dots.
fn join_dotted(parts: [Str]) -> Text? {
  for i, part in parts {
    if part != "." and (is_mark(part) or (i > 0 and parts[i - 1] != ".")) { return none }
  }

  if parts.is_empty() { none } else { parts.join("") }
}

fn is_mark(token: Str) -> Bool { token.size == 1 and marks.has(token[0]) }

// Splits the field into marks and words, and leaves out whitespace and comments. A quote, an
// encoded word or a domain in square brackets is one word, whatever is in it.
//
// Unlike in `brackets.tokens`, what's never closed runs to the end of the field, since an address
// in it may be part of a name. And angle brackets are only marks, since comments count between
// them.
fn tokens(field: Str) -> List<Str> {
  ends = enclosures.find_ends(field)
  var found = List<Str>(), at = 0
  while at < field.size {
    rest = field[at..]
    size = if rest[0] is '(' | '"' or (rest[0] == '[' and found.last() == "@") {
      (ends.get(at) else field.size) - at
    } else if word_ends.has(rest[0]) {
      1
    } else {
      word_size(rest)
    }

    if rest[0] > ' ' and rest[0] != '(' { found.push(rest[..size]) }
    at += size
  }

  found
}

// Anything with the shape of an encoded word is taken whole, even if it can't be decoded, so that a
// badly encoded name can't supply the sender.
fn word_size(text: [u8]) -> Int {
  var at = 0
  while at < text.size and not word_ends.has(text[at]) {
    at += encoded_words.split_word(text[at..])?.size else 1
  }

  at
}
