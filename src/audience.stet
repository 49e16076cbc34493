// Works out who should hear of what when a mail arrives. It only looks at what the mail changes,
// since followers have heard of the rest. It may list a message that someone knows of already.
import ./access { Person }
import ./conversations { Conversations, Label }
import ./follows { Follow, Follows }
import ./mail { MessageId }

// For each person, the places that may be news to them, each with a follow that covers it.
pub type Audience = Map<Person, Map<MessageId, Follow>>

// The mail `id` is about to merge `parts`. Whoever follows one of those hears of that mail, and of
// everything in the parts that they didn't follow.
pub fn of_merge(
  conversations: Conversations,
  follows: Follows,
  parts: [Label],
  id: MessageId,
) -> Audience {
  var followers = Map<Person, Follow>(), followed = Set<(Person, Label)>()
  for part in parts {
    for (person, follow) in follows.in_conversation(part) {
      if follow.scope is :conversation {
        if not followers.has(person) { followers[person] = follow }
        followed.add((person, part))
      }
    }
  }

  var audience = Audience()
  for person, follow in followers {
    others = parts.filter(part => not followed.has((person, part)))
    places = others.flat_map(part => conversations.places(part)) + [id]
    audience[person] = Map.of(places, place => (place, follow))
  }

  audience
}
