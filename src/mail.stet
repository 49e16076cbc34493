// Reads the header of one mail. Anyone can send mail to the inbox, so nothing in it is trusted.
import extra/mime
import ./brackets
import ./customer { Customer }

const max_id_size = 512
const max_references = 100
const max_text_size = 256
const byte_order_mark = "\u{feff}"
const blank = ascii_set(" \t")

// A message's identifier, without its angle brackets.
pub type MessageId = Text where 1 <= it.size <= max_id_size and it.bytes.all(is_id_byte)

// What staff are shown of a message. None of it has a say in threading.
pub data Summary { date: Text, from: Text, subject: Text }

pub data Mail {
  id: MessageId,
  references: List<MessageId>,  // The earlier messages, oldest first, so the last is its parent.
  other_parents: List<MessageId> = [],  // It answers these too, but has just one place in a tree.
  summary: Summary,
  // Those that its sender counts as. They have no say in threading.
  customers: List<Customer> = [],
}

// The places that it puts in one conversation.
pub fn Mail.named(self) -> List<MessageId> { @references + @other_parents + [@id] }

fn is_id_byte(byte: u8) -> Bool { byte is '!'..='~' and byte is not '<' | '>' }

// Returns none if the header has no usable Message-ID.
pub fn parse(header: [u8]) -> Mail? {
  headers = mime.Headers.parse(indent_stray_lines(header))
  id = try parse_own_id(id_field(headers, "message-id"))
  summary = Summary {
    date: printable_field(headers, "date"),
    from: printable_field(headers, "from"),
    subject: printable_field(headers, "subject"),
  }

  in_reply_to = id_field(headers, "in-reply-to")
  references = parse_references(id_field(headers, "references"), in_reply_to, id)
  others = parse_list_of_parents(in_reply_to).filter(it => it != id and not references.has(it))
  customers = customer.all_of((headers.get("from") else []).utf8_lossy())
  Mail { id, references, other_parents: others.first_items(max_references), summary, customers }
}

// A line that doesn't begin a field continues the one before it, if there is one. Without an
// indent, the library may take it for the start of a body, and read no more fields.
fn indent_stray_lines(header: [u8]) -> List<u8> {
  var mended = List<u8>()
  for line in (header.strip_prefix(byte_order_mark) else header).split('\n') {
    if not begins_field(line) {
      if mended.is_empty() or line.trim().is_empty() { continue }
      if line[0] is not ' ' | '\t' { mended.push(' ') }
    }

    mended.extend(line)
    mended.push('\n')
  }

  mended
}

// A line such as `<a:1@example.com>` doesn't.
fn begins_field(line: [u8]) -> Bool {
  colon = line.find(':') else return false
  name = line[..colon].trim_chars(blank)
  not name.is_empty() and line.starts_with(name) and name.all(is_id_byte)
}

// Reads a word such as `<a@example.com>`, and nothing else.
pub fn parse_bracketed_id(word: Str) -> MessageId? {
  inside = try (try word.strip_prefix("<")).strip_suffix(">")
  MessageId.of(escape_non_ascii(inside))
}

// Returns a field that holds identifiers, which is empty if it's missing. `Headers.get` would
// convert it from the body's charset, which a reply needn't share.
fn id_field(headers: mime.Headers, name: Str) -> Text {
  fields = headers.fields()
  field = fields.first_where(it => it.name.equals_no_case_ascii(name)) else return ""
  escape_non_ascii(field.unfolded_value())
}

// Returns the usable identifiers in a field.
fn parse_ids(field: Str) -> List<MessageId> {
  brackets.find_all(field).filter_map(pair => MessageId.of(pair.inside))
}

// A byte outside ASCII becomes `%XX`, because decoding invalid UTF-8 could make two different
// identifiers equal.
fn escape_non_ascii(value: [u8]) -> Text {
  var ascii = Text()
  for byte in value {
    if byte < 0x80 { ascii.push(byte) } else { ascii.add("%{byte.hex(2).upper_ascii()}") }
  }

  ascii
}

// Some mail programs leave out the angle brackets.
fn parse_own_id(field: Str) -> MessageId? {
  is_bare = field.has('@') and not field.has('<')
  if is_bare {
    return MessageId.of(try mime.parse_message_ids("<{field}>").first())
  }

  parse_ids(field).first()
}

fn parse_references(field: Str, in_reply_to: Str, own_id: MessageId) -> List<MessageId> {
  var references = parse_ids(field).filter(id => id != own_id)
  is_listed = references.last() is some(last) and parse_ids(in_reply_to).has(last)
  if not is_listed and parse_parent(in_reply_to) is some(parent) and parent != own_id {
    references.push(parent)
  }

  // Mail programs shorten a long list in the same way, keeping the first and the latest.
  if references.size > max_references {
    references.remove_range(1, references.size - max_references + 1)
  }

  references
}

// Old programs put the parent's sender in In-Reply-To, in angle brackets too. Taking that for the
// parent would join all the conversations in which someone answered that sender.
fn parse_parent(in_reply_to: Str) -> MessageId? {
  pairs = brackets.find_all(in_reply_to)
  parent = if names_sender_first(pairs) { pairs.last() } else { pairs.first() }
  MessageId.of((try parent).inside)
}

// As in `Message from Bo <sender> of Monday <id>` or `<sender>'s message <id>`, but not in
// `Your message <id> from Bo <sender>`.
fn names_sender_first(pairs: [brackets.Pair]) -> Bool {
  [first, second, ..] = pairs else return false
  second.words_before.starts_with("'s")
    or (not first.words_before.is_blank()
      and not second.words_before.lower_ascii().contains("from"))
}

// A reply to several messages just lists them. Among other words, one may be an address.
fn parse_list_of_parents(in_reply_to: Str) -> List<MessageId> {
  is_list = brackets.find_all(in_reply_to).all(pair => pair.words_before.trim() is "" | ",")
  if is_list { parse_ids(in_reply_to) } else { [] }
}

// An encoded word can hold a line break or a terminal's escape code, so those become spaces.
fn printable_field(headers: mime.Headers, name: Str) -> Text {
  decoded = headers.get_text(name) else return ""
  var text = Text()
  for char in decoded.first_bytes(max_text_size).chars {
    text.push_char(if char.is_unsafe_to_print() { ' ' } else { char })
  }

  text
}
