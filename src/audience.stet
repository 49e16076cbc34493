// Works out who should hear of what when a mail arrives or a reply is attached. It only looks at
// what that changes, since followers have heard of the rest. It may list a message that someone
// knows of already.
part audience_proofs

import ./access { Person }
import ./conversations { Conversations, Label }
import ./customer { Customer }
import ./follows { Follow, Follows }
import ./forest { Branches, Forest, under_in_turn }
import ./message_id { MessageId }

// Places that a follow covers. The list is shared, since it may be long and go to many people.
pub data News { follow: Follow, places: Frozen<List<MessageId>> }

pub type Audience = Map<Person, List<News>>

// Conversations that a mail or an ATTACH is about to make into one.
pub data Merge {
  parts: List<Label>,
  id: MessageId,                  // The message whose references join them.
  new_customers: List<Customer>,  // Those that it's from, if it has just arrived.
}

// Whoever follows one of the parts, or a new customer, hears of the message that joins them, and of
// everything in the parts that they didn't follow.
pub fn of_merge(conversations: Conversations, follows: Follows, merge: Merge) -> Audience {
  claim is_about_merge(result, conversations, follows, merge)
  claim has_all_of_merge(result, conversations, follows, merge, merge.parts)
  claim has_only_followers(result, follows, merge)

  (followers, followed) = conversation_followers(follows, merge)
  var audience = Audience()
  add_news(edit audience, followers, [merge.id])
  for at, part in merge.parts {
    invariant is_about_merge(audience, conversations, follows, merge)
    invariant has_all_of_merge(audience, conversations, follows, merge, merge.parts[..at])
    invariant every person: Person {
      if audience.has(person) { followers.has(person) }
    }

    outsiders = followers.filter((person, _) => not followed.has((person, part)))
    if not outsiders.is_empty() {
      add_news(edit audience, outsiders, conversations.places(part))
    }
  }

  audience
}

// Returns each person's first follow of a whole part or a new customer, and the parts they follow.
fn conversation_followers(
  follows: Follows,
  merge: Merge,
) -> (Map<Person, Follow>, Set<(Person, Label)>) {
  claim every person, follow in result.0 { covers_merge(follows, person, follow, merge) }
  claim every person: Person {
    if follows_merge(follows, person, merge) { result.0.has(person) }
  }

  claim every person: Person, part: Label {
    if result.1.has((person, part)) { follows_any(follows, person, [part]) }
  }

  var followers = Map<Person, Follow>(), followed = Set<(Person, Label)>()
  for at, part in merge.parts {
    listed = follows.in_conversation(part)
    for done, (person, follow) in listed {
      invariant every other: Person, their: Follow {
        if follows_one_of(follows, other, their, merge.parts[..at]) { followers.has(other) }
      }

      invariant every (other, their) in listed[..done] {
        their is :branch(_) or followers.has(other)
      }

      if follow is not :branch(_) {
        if not followers.has(person) { followers[person] = follow }
        followed.add((person, part))
      }
    }
  }

  for (person, customer) in follows.of_customers(merge.new_customers) {
    if not followers.has(person) { followers[person] = :customer(customer) }
  }

  (followers, followed)
}

// The people who follow the branch under each place.
type BranchFollowers = Map<MessageId, List<Person>>

// Adds the followers of branches in the conversation `label`. `changed` has the new or attached
// message and the places that its references moved. Whoever follows a branch with one of those
// hears of all that's below it.
pub fn add_branch_followers(
  edit audience: Audience,
  forest: Forest,
  follows: Follows,
  label: Label,
  changed: Set<MessageId>,
) {
  claim adds_only_branches(audience, old audience, forest, follows)
  claim has_all_news_of(audience, old audience)
  claim has_all_of_branches(audience, old audience, forest, follows, label, changed)

  followers = branch_followers(follows, label, audience)
  if followers.is_empty() { return }

  // People whose follows reach the same places share one walk.
  var walked = Map<List<MessageId>, Branches>()
  followed = followed_changes(forest, followers, changed)
  for person, changes in followed {
    invariant every tops, branches in walked { forest.are_branches_of(branches, tops) }
    invariant adds_only_branches(audience, old audience, forest, follows)
    invariant has_all_news_of(audience, old audience)
    invariant every other: Person, change: Change, id: MessageId {
      if not _rest.has(other)
          and has_change(followed, other, change)
          and forest.is_under(id, change.top) {
        tells(audience, other, id)
      }
    }

    news = news_of(changes, forest, edit walked)
    prove every change: Change, id: MessageId {
      if changes.has(change) and forest.is_under(id, change.top) {
        forest.is_under(id, change.followed)
      }
    } by {
      if changes.has(change) and forest.is_under(id, change.top) {
        under_in_turn(forest, id, change.top, change.followed)
      }
    }

    spec before = audience
    audience.get_or_insert(person, []).extend(news)
    prove every other: Person, follow: Follow, id: MessageId {
      lists(audience, other, follow, id)
        == (lists(before, other, follow, id) or (other == person and mentions(news, follow, id)))
    }
  }
}

// A changed place, and the nearest at or above it whose branch the person follows.
data Change { top: MessageId, followed: MessageId }

fn followed_changes(
  forest: Forest,
  followers: BranchFollowers,
  changed: Set<MessageId>,
) -> Map<Person, List<Change>> {
  claim are_followed(result, forest, followers)
  claim every person: Person, above: MessageId, top: MessageId {
    if changed.has(top)
        and is_listed(followers, person, above)
        and forest.has_clear_way(top, above, changed) {
      has_change_at(result, person, top)
    }
  }

  var changes = Map<Person, List<Change>>()
  for top in changed {
    invariant are_followed(changes, forest, followers)
    invariant every person: Person, above: MessageId, done: MessageId {
      if changed.has(done)
          and not _rest.has(done)
          and is_listed(followers, person, above)
          and forest.has_clear_way(done, above, changed) {
        has_change_at(changes, person, done)
      }
    }

    nearest = nearest_follows(forest, followers, top, changed)
    spec before = changes
    for person, followed in nearest {
      invariant every other: Person, change: Change {
        has_change(changes, other, change)
          == (has_change(before, other, change)
            or (not _rest.has(other)
              and change.top == top
              and nearest.get(other) == change.followed))
      }

      changes.get_or_insert(person, []).push(Change { top, followed })
    }

    prove every person, followed in nearest {
      has_change(changes, person, Change { top, followed })
    }
  }

  changes
}

// Lists each place below these changes just once, since a large branch may be below many of them.
fn news_of(
  changes: [Change],
  forest: Forest,
  edit walked: Map<List<MessageId>, Branches>,
) -> List<News> {
  proved require every tops, branches in walked { forest.are_branches_of(branches, tops) }
  claim every tops, branches in walked { forest.are_branches_of(branches, tops) }
  claim is_news_of(result, changes, forest)

  tops = changes.map(change => change.top)
  branches = walked.get_or_insert_by(tops, () => forest.branches(tops))
  prove forest.are_branches_of(branches, tops)
  List.filled_by(changes.size, i => News {
    follow: :branch(changes[i].followed),
    places: branches[i],
  })
}

// Leaves out anyone who is in the audience already, since they follow the whole conversation.
fn branch_followers(follows: Follows, label: Label, audience: Audience) -> BranchFollowers {
  claim every person: Person, top: MessageId {
    is_listed(result, person, top)
      == (follows_branch(follows, person, top, label) and not audience.has(person))
  }

  var followers = BranchFollowers()
  listed = follows.in_conversation(label)
  for at, (person, follow) in listed {
    invariant every other: Person, top: MessageId {
      is_listed(followers, other, top)
        == (listed[..at].has((other, Follow.branch(top))) and not audience.has(other))
    }

    if follow is :branch(place) and not audience.has(person) {
      followers.get_or_insert(place, []).push(person)
    }
  }

  followers
}

fn add_news(edit audience: Audience, followers: Map<Person, Follow>, take ids: List<MessageId>) {
  claim every person: Person {
    if audience.has(person) { (old audience).has(person) or followers.has(person) }
  }

  claim every person: Person, follow: Follow, id: MessageId {
    lists(audience, person, follow, id)
      == (lists(old audience, person, follow, id)
        or (followers.get(person) == follow and (old ids).has(id)))
  }

  places = Frozen.of(ids)
  for person, follow in followers {
    invariant every other: Person, their: Follow, id: MessageId {
      lists(audience, other, their, id)
        == (lists(old audience, other, their, id)
          or (not _rest.has(other) and followers.get(other) == their and places.has(id)))
    }

    audience.get_or_insert(person, []).push(News { follow, places })
  }
}

// Finds each person's first follow on the way up from `start`. It stops at another changed place,
// whose own branch has this one in it, so a long list of references costs one walk.
fn nearest_follows(
  forest: Forest,
  followers: BranchFollowers,
  start: MessageId,
  changed: Set<MessageId>,
) -> Map<Person, MessageId> {
  claim every person, top in result {
    forest.is_under(start, top) and is_listed(followers, person, top)
  }

  claim every person: Person, top: MessageId {
    if is_listed(followers, person, top) and forest.has_clear_way(start, top, changed) {
      result.has(person)
    }
  }

  var nearest = Map<Person, MessageId>()
  lineage = forest.lineage(start, ends: changed)
  for place in lineage {
    invariant every person: Person, top: MessageId {
      if lineage.has(top) and not _rest.has(top) and is_listed(followers, person, top) {
        nearest.has(person)
      }
    }

    people = followers.get(place) else continue
    spec found = nearest
    for at, person in people {
      invariant every other: Person {
        if found.has(other) or people[..at].has(other) { nearest.has(other) }
      }

      if not nearest.has(person) { nearest[person] = place }
    }
  }

  nearest
}
