// Finds what a header's field has in angle brackets. `mime.parse_message_ids` won't do, since it
// drops whatever looks like a comment inside them, and so makes different identifiers equal.
import unicode
import ./enclosures

const spaces = ascii_set_where(byte => byte.is_space())
const text_ends = ascii_set_where(byte => byte.is_space() or byte is '<' | '(' | '"')

// Anything in angle brackets. It may be an identifier or an address.
pub data Item {
  inside: List<u8>,
  lead: Text,  // The text and quotes since the item before, with a space between each two.
  follows_word: Bool,
}

// Brackets in a comment or a quote are skipped. So is an item that's cut short, which ends at the
// next whitespace or item.
pub fn find_all(field: [u8]) -> List<Item> {
  var found = List<Item>(), lead = List<Token>(), is_cut_short = false
  for token in tokens(field) {
    match token.kind {
      :item => {
        found.push(Item {
          inside: inside_of(token.text),
          lead: lead.map(it => it.text.utf8_lossy()).join(" "),
          follows_word: lead.any(is_word),
        })

        lead.clear()
        is_cut_short = false
      }
      :unclosed_item => is_cut_short = true
      :space => is_cut_short = false
      :text | :quote => if not is_cut_short { lead.push(token) }
      :comment | :unclosed_comment => {}
    }
  }

  found
}

// Brackets that only double the outer ones are left out, so `<<d@x>>` and `< <d@x> >` give `d@x`.
pub fn inside_of(item: [u8]) -> [u8] {
  var start = 1, end = item.size - 1
  if item[item.skip(start, spaces)] != '<' { return item[start..end] }  // Most mail ends here.

  ends = enclosures.find_ends(item)
  loop {
    inner = item.skip(start, spaces)
    closed = ends.get(inner) else break
    if item[inner] != '<' or item.skip(closed, spaces) != end { break }
    start = inner + 1
    end = closed - 1
  }

  item[start..end]
}

// Whether there's a `>` outside comments that matches no `<`.
pub fn has_leftover(parts: [Token]) -> Bool {
  var depth = 0
  for part in parts {
    if part.kind is :comment { continue }
    for byte in part.text {
      if byte == '<' { depth += 1 } else if byte == '>' { depth -= 1 }
      if depth < 0 { return true }
    }
  }

  false
}

// Bytes that aren't UTF-8 are taken for the letters of some other charset.
fn is_word(token: Token) -> Bool {
  if token.kind is :quote { return true }
  if token.text.has('@') { return false }
  text = token.text.utf8() else return true
  text.chars.any(unicode.is_letter)
}

// A mark that's never closed is a token by itself, so that it can't hide a reference. From is read
// the other way, as `sender.tokens` explains.
pub type Kind =
  | item
  | comment
  | quote
  | unclosed_item     // Just the `<`.
  | unclosed_comment  // Just the `(`.
  | space
  | text  // Anything else, including a `"` that's never closed.

pub data Token { kind: Kind, text: [u8] }

pub fn tokens(field: [u8]) -> List<Token> {
  ends = enclosures.find_ends(field)
  var found = List<Token>(), at = 0
  while at < field.size {
    (kind, end) = match (field[at], ends.get(at)) {
      ('<', some(closed)) => (Kind.item, closed)
      ('(', some(closed)) => (Kind.comment, closed)
      ('"', some(closed)) => (Kind.quote, closed)
      ('<', none) => (Kind.unclosed_item, at + 1)
      ('(', none) => (Kind.unclosed_comment, at + 1)
      ('"', none) => (Kind.text, at + 1)
      (byte, _) if byte.is_space() => (Kind.space, field.skip(at, spaces))
      else => (Kind.text, at + (field[at..].find_in(text_ends) else (field.size - at)))
    }

    found.push(Token { kind, text: field[at..end] })
    at = end
  }

  found
}
