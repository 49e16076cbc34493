// What an identifier is, how it's spelled, and how it's read from a command or a Message-ID field.
import ./brackets { Token }

const max_id_size = 512
const hex_digits = "0123456789ABCDEF"

// A message's identifier, without its angle brackets.
pub type MessageId = Text where 1 <= it.size <= max_id_size and it.bytes.all(is_id_byte)

fn is_id_byte(byte: u8) -> Bool { byte is '!'..='~' and byte is not '<' | '>' }

// Identifiers are compared in this spelling. It leaves out the whitespace that folding may have put
// there, and has `%XX` for an angle bracket or a byte outside ASCII. Decoding those bytes instead
// could make two different identifiers equal.
pub fn spell(written: [u8]) -> Text {
  var spelled = Text()
  for byte in written {
    if byte >= 0x80 or byte is '<' | '>' {
      spelled.push('%')
      spelled.push(hex_digits[byte / 16])
      spelled.push(hex_digits[byte % 16])
    } else if not byte.is_space() {
      spelled.push(byte)
    }
  }

  spelled
}

// Reads what's between an identifier's outer brackets.
pub fn parse(written: [u8]) -> MessageId? { MessageId.of(spell(written)) }

// Reads a command's word such as `<a@example.com>`. Unlike a header, it may not nest brackets.
pub fn parse_word(word: Str) -> MessageId? {
  inside = try (try word.strip_prefix("<")).strip_suffix(">")
  if inside.has('<') or inside.has('>') { none } else { parse(inside) }
}

// ## The Message-ID field

// Some mail programs leave out the angle brackets, or put quotes around them.
pub fn parse_field(field: [u8]) -> MessageId? {
  tokens = brackets.tokens(field)
  if brackets.has_leftover(tokens) { return none }  // Its end is in doubt, as in `<"a>1"@x>`.

  parts = tokens.filter(it => it.kind is not :comment | :space)
  if parts is [only] and only.kind is :quote and only.text.has('<') {
    return first_id(brackets.tokens(only.text[1..only.text.size - 1]))
  }

  is_bare = field.has('@') and parts.all(it => it.kind is :text | :quote)
  if is_bare { bare_id(tokens) } else { first_id(tokens) }
}

// Parentheses may be all that tells two identifiers apart. So they only make a comment at either
// end, and with whitespace beside them or within.
fn bare_id(tokens: [Token]) -> MessageId? {
  var first = try tokens.find_where(it => it.kind is :text | :quote)
  var last = try tokens.find_last_where(it => it.kind is :text | :quote)
  while first > 0 and not has_space(tokens[first - 1]) { first -= 1 }
  while last + 1 < tokens.size and not has_space(tokens[last + 1]) { last += 1 }
  parse(concat(tokens[first..=last].map(it => it.text)))
}

fn has_space(token: Token) -> Bool { token.text.any(byte => byte.is_space()) }

// A comment that was cut short may hold a relay's address, which many mails would share.
fn first_id(tokens: [Token]) -> MessageId? {
  items = tokens.split_where(it => it.kind is :unclosed_comment)[0].filter(it => it.kind is :item)
  items.filter_map(it => parse(brackets.inside_of(it.text))).first()
}
