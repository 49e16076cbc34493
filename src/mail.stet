// Reads the header of one mail. Anyone can send mail to the inbox, so nothing in it is trusted.
import extra/mime
import ./brackets { Item, Token }
import ./customer { Customer }
import ./encoded_words
import ./message_id { MessageId }

const max_references = 100
const max_text_size = 256
const byte_order_mark = "\u{feff}"
const blank = ascii_set(" \t")

// What staff are shown of a message. None of it has a say in threading.
pub data Summary { date: Text, from: Text, subject: Text }

// Messages that are each somewhere below the one before.
pub type Chain = List<MessageId>

pub data Mail {
  id: MessageId,
  references: Chain,               // The last is its parent.
  other_chains: List<Chain> = [],  // It answers these too, but has just one place in a tree.
  summary: Summary,
  // Those that its sender counts as. They have no say in threading.
  customers: List<Customer> = [],
}

// The places that it puts in one conversation.
pub fn Mail.named(self) -> List<MessageId> {
  @references + @other_chains.flat_map(chain => chain) + [@id]
}

// Returns none if the header has no usable Message-ID.
pub fn parse(header: [u8]) -> Mail? {
  headers = mime.Headers.parse(mend_lines(header))
  id = try message_id.parse_field(id_field(headers, "message-id"))
  summary = Summary {
    date: printable_field(headers, "date"),
    from: printable_field(headers, "from"),
    subject: printable_field(headers, "subject"),
  }

  in_reply_to = items_in(headers, "in-reply-to")
  var other_chains = parse_chains(items_in(headers, "references"), in_reply_to, id)
  others = parse_list_of_parents(in_reply_to)
    .filter(it => it != id and not other_chains.any(chain => chain.has(it)))
  references = other_chains.pop() else []
  for other in others.first_items(max_references) { other_chains.push([other]) }

  customers = customer.all_of((headers.get("from") else []).utf8_lossy())
  Mail { id, references, other_chains, summary, customers }
}

// A line that doesn't begin a field continues the one before it, if there is one. Without an
// indent, the library may take it for the start of a body, and read no more fields. And it may take
// a field with an odd name for part of the one before, so that's given a plain name.
fn mend_lines(header: [u8]) -> List<u8> {
  var mended = List<u8>()
  for line in (header.strip_prefix(byte_order_mark) else header).split('\n') {
    if field_name(line) is some(name) {
      if not name.all(is_plain_name_byte) { mended.extend("X-Odd-Name: ") }
    } else {
      if mended.is_empty() or line.trim().is_empty() { continue }
      if line[0] is not ' ' | '\t' { mended.push(' ') }
    }

    mended.extend(line)
    mended.push('\n')
  }

  mended
}

// Returns none if the line doesn't begin a field, as `<a:1@example.com>` doesn't.
fn field_name(line: [u8]) -> [u8]? {
  name = line[..try line.find(':')].trim_chars(blank)
  if name.is_empty() or blank.has(line[0]) or name.has('<') or name.has('>') { none } else { name }
}

fn is_plain_name_byte(byte: u8) -> Bool { byte.is_letter() or byte.is_digit() or byte == '-' }

// Returns a field that holds identifiers, which is empty if it's missing. `Headers.get` would
// convert it from the body's charset, which a reply needn't share.
fn id_field(headers: mime.Headers, name: Str) -> List<u8> {
  fields = headers.fields()
  field = fields.first_where(it => it.name.equals_no_case_ascii(name)) else return []
  field.unfolded_value()
}

fn items_in(headers: mime.Headers, name: Str) -> List<Item> {
  brackets.find_all(encoded_words.write_out(id_field(headers, name)))
}

fn usable_ids(items: [Item]) -> List<MessageId> {
  items.filter_map(item => message_id.parse(item.inside))
}

// The last chain ends at the mail's parent. Only a reply to several messages has any others.
fn parse_chains(items: [Item], in_reply_to: [Item], own_id: MessageId) -> List<Chain> {
  ends = chain_ends(in_reply_to, own_id)
  var references = List<Reference>(), chain = 0
  for i, item in items {
    may_be_address = i > 0 and item.follows_word
    if not may_be_address and message_id.parse(item.inside) is some(id) and id != own_id {
      references.push(Reference { id, chain })
    }

    if ends.has(message_id.spell(item.inside)) { chain += 1 }
  }

  is_listed = references.last() is some(last) and usable_ids(in_reply_to).has(last.id)
  if not is_listed and parse_parent(in_reply_to) is some(parent) and parent != own_id {
    // If the parent's chain has ended already, what came after it is another message's.
    if ends.has(parent) and usable_ids(items).has(parent) { chain += 1 }
    references.push(Reference { id: parent, chain })
  }

  // Mail programs shorten a long list in the same way, keeping the first and the latest.
  if references.size > max_references {
    references.remove_range(1, references.size - max_references + 1)
  }

  references.chunks_by(it => it.chain).map(run => run.map(it => it.id))
}

data Reference { id: MessageId, chain: Int }

// If In-Reply-To lists several messages, each ends a chain, even if it's too long to be used.
fn chain_ends(in_reply_to: [Item], own_id: MessageId) -> Set<Text> {
  names = in_reply_to.map(item => message_id.spell(item.inside))
  listed = Set.of(names.filter(name => not name.is_empty() and name != own_id))
  if listed.size > 1 and not is_worded(in_reply_to) { listed } else { Set() }
}

fn is_worded(in_reply_to: [Item]) -> Bool { in_reply_to.any(item => item.follows_word) }

// Old programs put the parent's sender in In-Reply-To, in angle brackets too. Taking that for the
// parent would join all the conversations in which someone answered that sender, so among words
// nothing is guessed.
fn parse_parent(in_reply_to: [Item]) -> MessageId? {
  if in_reply_to.size > 1 and is_worded(in_reply_to) { return parse_old_wording(in_reply_to) }

  // What leads up to the first may be a sender's name all the same, as in `bo@x <bo@x> <id>`.
  first = try in_reply_to.first()
  message_id.parse(
    if first.lead.is_empty() { first.inside } else { (try in_reply_to.last()).inside }
  )
}

fn parse_old_wording(in_reply_to: [Item]) -> MessageId? {
  [first, second] = in_reply_to else return none
  opening = first.lead.lower_ascii()
  middle = second.lead.lower_ascii()
  if opening is "" | "your message" and begins_with(middle.trim_prefix(";").trim(), "from") {
    message_id.parse(first.inside)
  } else if begins_with(opening, "message from") or begins_with(middle, "'s message") {
    message_id.parse(second.inside)
  } else {
    none
  }
}

fn begins_with(text: Str, whole_words: Str) -> Bool {
  rest = text.strip_prefix(whole_words) else return false
  rest.is_empty() or rest[0] is ' ' | ':' | ','
}

// A reply to several messages just lists them. Among any other text, one may be an address.
fn parse_list_of_parents(in_reply_to: [Item]) -> List<MessageId> {
  if in_reply_to.all(item => item.lead is "" | ",") { usable_ids(in_reply_to) } else { [] }
}

// An encoded word can hold a line break or a terminal's escape code, so those become spaces.
fn printable_field(headers: mime.Headers, name: Str) -> Text {
  decoded = headers.get_text(name) else return ""
  var text = Text()
  for char in decoded.first_bytes(max_text_size).chars {
    text.push_char(if char.is_unsafe_to_print() { ' ' } else { char })
  }

  text
}
