// Works out who should hear of what when a mail arrives. It only looks at what the mail changes,
// since followers have heard of the rest. It may list a message that someone knows of already.
import ./access { Person }
import ./conversations { Conversations, Label }
import ./follows { Follow, Follows }
import ./forest { Forest }
import ./mail { MessageId }

// For each person, the places that may be news to them, each with a follow that covers it.
pub type Audience = Map<Person, Map<MessageId, Follow>>

// The mail `id` is about to merge `parts`. Whoever follows one of those hears of that mail, and of
// everything in the parts that they didn't follow.
pub fn of_merge(
  conversations: Conversations,
  follows: Follows,
  parts: [Label],
  id: MessageId,
) -> Audience {
  var followers = Map<Person, Follow>(), followed = Set<(Person, Label)>()
  for part in parts {
    for (person, follow) in follows.in_conversation(part) {
      if follow.scope is :conversation {
        if not followers.has(person) { followers[person] = follow }
        followed.add((person, part))
      }
    }
  }

  var audience = Audience()
  for person, follow in followers {
    others = parts.filter(part => not followed.has((person, part)))
    places = others.flat_map(part => conversations.places(part)) + [id]
    audience[person] = Map.of(places, place => (place, follow))
  }

  audience
}

// Adds the followers of branches in the conversation `label`. `changed` has the new mail and the
// places that it moved, and whoever follows a branch with one of those hears of all that's below
// it.
pub fn add_branch_followers(
  edit audience: Audience,
  forest: Forest,
  follows: Follows,
  label: Label,
  changed: Set<MessageId>,
) {
  // Anyone who is in the audience already follows the whole conversation.
  var followers = Map<MessageId, List<Person>>()
  for (person, follow) in follows.in_conversation(label) {
    if follow.scope is :branch and not audience.has(person) {
      followers.get_or_insert(follow.id, []).push(person)
    }
  }

  if followers.is_empty() { return }

  for top in changed {
    nearest = nearest_follows(forest, followers, top, changed)
    if nearest.is_empty() { continue }
    below = forest.branch(top)
    for person, follow in nearest {
      edit places = audience.get_or_insert(person, Map())
      for place in below { places[place.id] = follow }
    }
  }
}

// Finds each person's first follow on the way up from `start`. It stops at another changed place,
// whose own branch has this one in it, so a long list of references costs one walk.
fn nearest_follows(
  forest: Forest,
  followers: Map<MessageId, List<Person>>,
  start: MessageId,
  changed: Set<MessageId>,
) -> Map<Person, Follow> {
  var nearest = Map<Person, Follow>(), at = start
  loop {
    if followers.get(at) is some(people) {
      for person in people {
        if not nearest.has(person) { nearest[person] = Follow { scope: :branch, id: at } }
      }
    }

    at = forest.parent_of(at) else break
    if changed.has(at) { break }
  }

  nearest
}
