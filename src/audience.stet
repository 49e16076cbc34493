// Works out who should hear of what when a mail arrives. It only looks at what the mail changes,
// since followers have heard of the rest. It may list a message that someone knows of already.
import ./access { Person }
import ./conversations { Conversations, Label }
import ./follows { Follow, Follows }
import ./forest { Forest }
import ./mail { MessageId }

// Places that a follow covers. The list is shared, since it may be long and go to many people.
pub data News { follow: Follow, places: Frozen<List<MessageId>> }

pub type Audience = Map<Person, List<News>>

// The mail `id` is about to merge `parts`. Whoever follows one of those hears of that mail, and of
// everything in the parts that they didn't follow.
pub fn of_merge(
  conversations: Conversations,
  follows: Follows,
  parts: [Label],
  id: MessageId,
) -> Audience {
  var followers = Map<Person, Follow>(), followed = Set<(Person, Label)>()
  for part in parts {
    for (person, follow) in follows.in_conversation(part) {
      if follow.scope is :conversation {
        if not followers.has(person) { followers[person] = follow }
        followed.add((person, part))
      }
    }
  }

  var audience = Audience()
  for person, follow in followers {
    audience[person] = [News { follow, places: Frozen.of([id]) }]
  }

  for part in parts {
    outsiders = followers.filter((person, _) => not followed.has((person, part)))
    if not outsiders.is_empty() {
      add_news(edit audience, outsiders, conversations.places(part))
    }
  }

  audience
}

// Adds the followers of branches in the conversation `label`. `changed` has the new mail and the
// places that it moved, and whoever follows a branch with one of those hears of all that's below
// it.
pub fn add_branch_followers(
  edit audience: Audience,
  forest: Forest,
  follows: Follows,
  label: Label,
  changed: Set<MessageId>,
) {
  // Anyone who is in the audience already follows the whole conversation.
  var followers = Map<MessageId, List<Person>>()
  for (person, follow) in follows.in_conversation(label) {
    if follow.scope is :branch and not audience.has(person) {
      followers.get_or_insert(follow.id, []).push(person)
    }
  }

  if followers.is_empty() { return }

  for top in changed {
    nearest = nearest_follows(forest, followers, top, changed)
    if not nearest.is_empty() { add_news(edit audience, nearest, forest.branch(top)) }
  }
}

fn add_news(edit audience: Audience, followers: Map<Person, Follow>, take ids: List<MessageId>) {
  places = Frozen.of(ids)
  for person, follow in followers {
    audience.get_or_insert(person, []).push(News { follow, places })
  }
}

// Finds each person's first follow on the way up from `start`. It stops at another changed place,
// whose own branch has this one in it, so a long list of references costs one walk.
fn nearest_follows(
  forest: Forest,
  followers: Map<MessageId, List<Person>>,
  start: MessageId,
  changed: Set<MessageId>,
) -> Map<Person, Follow> {
  var nearest = Map<Person, Follow>()
  for place in forest.lineage(start, ends: changed) {
    people = followers.get(place) else continue
    for person in people {
      if not nearest.has(person) { nearest[person] = Follow { scope: :branch, id: place } }
    }
  }

  nearest
}
