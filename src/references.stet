// Works out which messages a mail refers to, from its References and In-Reply-To together.
import ./brackets { Item }
import ./encoded_words
import ./header { Header }
import ./in_reply_to { InReplyTo }
import ./message_id { MessageId }

const max_references = 100

// Messages that are each somewhere below the one before.
pub type Chain = List<MessageId>

// Where a message belongs, as its header or an ATTACH says.
pub data References {
  parent_chain: Chain,             // The last is its parent.
  other_chains: List<Chain> = [],  // It answers these too, but has just one place in a tree.
}

// What an ATTACH says.
pub fn only_parent(parent: MessageId) -> References {
  claim result.parent_chain == [parent] and result.other_chains.is_empty()

  References { parent_chain: [parent] }
}

// The places that they put in one conversation, if they're the references of `id`.
pub fn References.places_with(self, id: MessageId) -> List<MessageId> {
  @parent_chain + @other_chains.flat_map(chain => chain) + [id]
}

pub fn parse(header: Header, own_id: MessageId) -> References {
  reply = in_reply_to.parse(items_in(header, "in-reply-to"), own_id)
  listed = list_references(items_in(header, "references"), reply, own_id)
  unlisted = reply.answered.filter(id => listed.all(it => it.id != id))

  var found = split_into_chains(listed)
  for id in unlisted.first_items(max_references) { found.other_chains.push([id]) }
  found
}

fn items_in(header: Header, name: Str) -> List<Item> {
  brackets.find_all(encoded_words.write_out(header.raw(name)))
}

// Those in one chain have the same `chain`.
data Reference { id: MessageId, chain: Int }

// Returns what's believed of References, and then In-Reply-To's parent if it's needed. So the last
// is the mail's parent.
fn list_references(items: [Item], reply: InReplyTo, own_id: MessageId) -> List<Reference> {
  var listed = List<Reference>(), chain = 0, has_passed_parent = false
  for i, item in items {
    name = message_id.spell(item.inside)
    may_be_address = i > 0 and item.follows_word
    if not may_be_address and MessageId.of(name) is some(id) and id != own_id {
      listed.push(Reference { id, chain })
    }

    if reply.chain_ends.has(name) {
      chain += 1
      if reply.parent is some(parent) and parent == name { has_passed_parent = true }
    }
  }

  fields_agree = listed.last() is some(last) and reply.mentioned.has(last.id)
  if not fields_agree and reply.parent is some(parent) {
    // If the parent's chain has ended already, what came after it is another message's.
    if has_passed_parent { chain += 1 }
    listed.push(Reference { id: parent, chain })
  }

  // Mail programs shorten a long list in the same way, keeping the first and the latest.
  if listed.size > max_references { listed.remove_range(1, listed.size - max_references + 1) }
  listed
}

fn split_into_chains(listed: [Reference]) -> References {
  var chains = listed.chunks_by(it => it.chain).map(run => run.map(it => it.id))
  parent_chain = chains.pop() else []
  References { parent_chain, other_chains: chains }
}
