// Reads the header of one mail. Anyone can send mail to the inbox, so nothing in it is trusted.
import ./brackets { Item }
import ./customer { Customer }
import ./encoded_words
import ./header { Header }
import ./in_reply_to { InReplyTo }
import ./message_id { MessageId }

const max_references = 100

// What staff are shown of a message. None of it has a say in threading.
pub data Summary { date: Text, from: Text, subject: Text }

// Messages that are each somewhere below the one before.
pub type Chain = List<MessageId>

pub data Mail {
  id: MessageId,
  references: Chain,               // The last is its parent.
  other_chains: List<Chain> = [],  // It answers these too, but has just one place in a tree.
  summary: Summary,
  // Those that its sender counts as. They have no say in threading.
  customers: List<Customer> = [],
}

// The places that it puts in one conversation.
pub fn Mail.named(self) -> List<MessageId> {
  @references + @other_chains.flat_map(chain => chain) + [@id]
}

// Returns none if the header has no usable Message-ID.
pub fn parse(bytes: [u8]) -> Mail? {
  fields = header.parse(bytes)
  id = try message_id.parse_field(fields.raw("message-id"))
  summary = Summary {
    date: fields.printable("date"),
    from: fields.printable("from"),
    subject: fields.printable("subject"),
  }

  reply = in_reply_to.parse(items_in(fields, "in-reply-to"), id)
  var other_chains = parse_chains(items_in(fields, "references"), reply, id)
  others = reply.answered.filter(it => not other_chains.any(chain => chain.has(it)))
  references = other_chains.pop() else []
  for other in others.first_items(max_references) { other_chains.push([other]) }

  customers = customer.all_of(fields.undecoded("from"))
  Mail { id, references, other_chains, summary, customers }
}

fn items_in(fields: Header, name: Str) -> List<Item> {
  brackets.find_all(encoded_words.write_out(fields.raw(name)))
}

fn usable_ids(items: [Item]) -> List<MessageId> {
  items.filter_map(item => message_id.parse(item.inside))
}

// The last chain ends at the mail's parent. Only a reply to several messages has any others.
fn parse_chains(items: [Item], reply: InReplyTo, own_id: MessageId) -> List<Chain> {
  var references = List<Reference>(), chain = 0
  for i, item in items {
    may_be_address = i > 0 and item.follows_word
    if not may_be_address and message_id.parse(item.inside) is some(id) and id != own_id {
      references.push(Reference { id, chain })
    }

    if reply.chain_ends.has(message_id.spell(item.inside)) { chain += 1 }
  }

  is_listed = references.last() is some(last) and reply.mentioned.has(last.id)
  if not is_listed and reply.parent is some(parent) {
    // If the parent's chain has ended already, what came after it is another message's.
    if reply.chain_ends.has(parent) and usable_ids(items).has(parent) { chain += 1 }
    references.push(Reference { id: parent, chain })
  }

  // Mail programs shorten a long list in the same way, keeping the first and the latest.
  if references.size > max_references {
    references.remove_range(1, references.size - max_references + 1)
  }

  references.chunks_by(it => it.chain).map(run => run.map(it => it.id))
}

data Reference { id: MessageId, chain: Int }
