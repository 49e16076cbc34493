// The limit on a conversation's size. It bounds the work of threading one mail, during which other
// writes wait. Nothing here is given anyone's follows or notices, so those have no say.
import server/store
import ./conversations { Conversations, Label }
import ./message_id { MessageId }
import ./messages { Messages }

pub const max_conversation_size = 10_000
const max_growth_when_full = 3

// Only for the conversations that are over their limit on places. Without it, each mail to one
// would have to visit all of its places.
pub type MessageCounts = store.Table<Label, Int>

pub type Room =
  | plenty
  | tight(Int)  // The conversation would be over its limit on places, and have this many messages.
  | full

// Whether the places `joined` fit in one conversation, along with the messages that are about to be
// saved. Anyone can fill one with held places, so those only slow its growth, and it takes messages
// to end it.
pub fn room_for(
  joined: [MessageId],
  new_messages: Int,
  conversations: Conversations,
  messages: Messages,
  counts: MessageCounts,
  max_size: Int,
) -> Room {
  parts = conversations.labels_of(joined)
  sizes = parts.map(part => conversations.size(part))
  place_count = sizes.sum()
  if place_count <= max_size { return :plenty }
  if sizes.all(size => place_count - size > max_growth_when_full) { return :full }

  message_count = new_messages + parts.sum(part => {
    counts.get(part) else conversations.places(part).count(id => messages.has(id))
  })

  if message_count <= max_size { :tight(message_count) } else { :full }
}

// Brings the counts up to date, once the places that had this room have been joined under `label`.
pub fn record(edit counts: MessageCounts, label: Label, room: Room) {
  if room is :tight(count) { counts.put(label, count) }
}
