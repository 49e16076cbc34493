// Reads the header of one mail. Anyone can send mail to the inbox, so nothing in it is trusted.
import ./brackets { Item }
import ./customer { Customer }
import ./encoded_words
import ./header { Header }
import ./message_id { MessageId }

const max_references = 100

// What staff are shown of a message. None of it has a say in threading.
pub data Summary { date: Text, from: Text, subject: Text }

// Messages that are each somewhere below the one before.
pub type Chain = List<MessageId>

pub data Mail {
  id: MessageId,
  references: Chain,               // The last is its parent.
  other_chains: List<Chain> = [],  // It answers these too, but has just one place in a tree.
  summary: Summary,
  // Those that its sender counts as. They have no say in threading.
  customers: List<Customer> = [],
}

// The places that it puts in one conversation.
pub fn Mail.named(self) -> List<MessageId> {
  @references + @other_chains.flat_map(chain => chain) + [@id]
}

// Returns none if the header has no usable Message-ID.
pub fn parse(bytes: [u8]) -> Mail? {
  fields = header.parse(bytes)
  id = try message_id.parse_field(fields.raw("message-id"))
  summary = Summary {
    date: fields.printable("date"),
    from: fields.printable("from"),
    subject: fields.printable("subject"),
  }

  in_reply_to = items_in(fields, "in-reply-to")
  var other_chains = parse_chains(items_in(fields, "references"), in_reply_to, id)
  others = parse_list_of_parents(in_reply_to)
    .filter(it => it != id and not other_chains.any(chain => chain.has(it)))
  references = other_chains.pop() else []
  for other in others.first_items(max_references) { other_chains.push([other]) }

  customers = customer.all_of(fields.undecoded("from"))
  Mail { id, references, other_chains, summary, customers }
}

fn items_in(fields: Header, name: Str) -> List<Item> {
  brackets.find_all(encoded_words.write_out(fields.raw(name)))
}

fn usable_ids(items: [Item]) -> List<MessageId> {
  items.filter_map(item => message_id.parse(item.inside))
}

// The last chain ends at the mail's parent. Only a reply to several messages has any others.
fn parse_chains(items: [Item], in_reply_to: [Item], own_id: MessageId) -> List<Chain> {
  ends = chain_ends(in_reply_to, own_id)
  var references = List<Reference>(), chain = 0
  for i, item in items {
    may_be_address = i > 0 and item.follows_word
    if not may_be_address and message_id.parse(item.inside) is some(id) and id != own_id {
      references.push(Reference { id, chain })
    }

    if ends.has(message_id.spell(item.inside)) { chain += 1 }
  }

  is_listed = references.last() is some(last) and usable_ids(in_reply_to).has(last.id)
  if not is_listed and parse_parent(in_reply_to) is some(parent) and parent != own_id {
    // If the parent's chain has ended already, what came after it is another message's.
    if ends.has(parent) and usable_ids(items).has(parent) { chain += 1 }
    references.push(Reference { id: parent, chain })
  }

  // Mail programs shorten a long list in the same way, keeping the first and the latest.
  if references.size > max_references {
    references.remove_range(1, references.size - max_references + 1)
  }

  references.chunks_by(it => it.chain).map(run => run.map(it => it.id))
}

data Reference { id: MessageId, chain: Int }

// If In-Reply-To lists several messages, each ends a chain, even if it's too long to be used.
fn chain_ends(in_reply_to: [Item], own_id: MessageId) -> Set<Text> {
  names = in_reply_to.map(item => message_id.spell(item.inside))
  listed = Set.of(names.filter(name => not name.is_empty() and name != own_id))
  if listed.size > 1 and not is_worded(in_reply_to) { listed } else { Set() }
}

fn is_worded(in_reply_to: [Item]) -> Bool { in_reply_to.any(item => item.follows_word) }

// Old programs put the parent's sender in In-Reply-To, in angle brackets too. Taking that for the
// parent would join all the conversations in which someone answered that sender, so among words
// nothing is guessed.
fn parse_parent(in_reply_to: [Item]) -> MessageId? {
  if in_reply_to.size > 1 and is_worded(in_reply_to) { return parse_old_wording(in_reply_to) }

  // What leads up to the first may be a sender's name all the same, as in `bo@x <bo@x> <id>`.
  first = try in_reply_to.first()
  message_id.parse(
    if first.lead.is_empty() { first.inside } else { (try in_reply_to.last()).inside }
  )
}

fn parse_old_wording(in_reply_to: [Item]) -> MessageId? {
  [first, second] = in_reply_to else return none
  opening = first.lead.lower_ascii()
  middle = second.lead.lower_ascii()
  if opening is "" | "your message" and begins_with(middle.trim_prefix(";").trim(), "from") {
    message_id.parse(first.inside)
  } else if begins_with(opening, "message from") or begins_with(middle, "'s message") {
    message_id.parse(second.inside)
  } else {
    none
  }
}

fn begins_with(text: Str, whole_words: Str) -> Bool {
  rest = text.strip_prefix(whole_words) else return false
  rest.is_empty() or rest[0] is ' ' | ':' | ','
}

// A reply to several messages just lists them. Among any other text, one may be an address.
fn parse_list_of_parents(in_reply_to: [Item]) -> List<MessageId> {
  if in_reply_to.all(item => item.lead is "" | ",") { usable_ids(in_reply_to) } else { [] }
}
