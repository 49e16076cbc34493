// The terms in which audience.stet's claims are made.
part of audience

// Whether this news has the place `id`, on account of `follow`.
pub spec fn mentions(news: [News], follow: Follow, id: MessageId) -> Bool {
  any item in news { item.follow == follow and item.places.has(id) }
}

pub spec fn lists(audience: Audience, person: Person, follow: Follow, id: MessageId) -> Bool {
  audience.get(person) is some(news) and mentions(news, follow, id)
}

// Whether it's the person's follow of the whole of one of these conversations.
pub spec fn follows_one_of(
  follows: Follows,
  person: Person,
  follow: Follow,
  parts: [Label],
) -> Bool {
  follow is not :branch(_) and any part in parts { follows.is_filed(person, follow, part) }
}

spec fn is_listed(followers: BranchFollowers, person: Person, top: MessageId) -> Bool {
  followers.get(top) is some(people) and people.has(person)
}

spec fn has_change(changes: Map<Person, List<Change>>, person: Person, change: Change) -> Bool {
  changes.get(person) is some(own) and own.has(change)
}

spec fn has_change_at(changes: Map<Person, List<Change>>, person: Person, top: MessageId) -> Bool {
  any change: Change { has_change(changes, person, change) and change.top == top }
}

// Whether each change is in a branch that its person follows.
spec fn are_followed(
  changes: Map<Person, List<Change>>,
  forest: Forest,
  followers: BranchFollowers,
) -> Bool {
  every person: Person, change: Change {
    if has_change(changes, person, change) {
      forest.is_under(change.top, change.followed) and is_listed(followers, person, change.followed)
    }
  }
}

// Whether the news has just the places below these changes, each with the follow of one of those.
spec fn is_news_of(news: [News], changes: [Change], forest: Forest) -> Bool {
  (every follow: Follow, id: MessageId {
    if mentions(news, follow, id) {
      any change in changes {
        follow == :branch(change.followed) and forest.is_under(id, change.top)
      }
    }
  })
    and every change in changes {
      every id: MessageId {
        if forest.is_under(id, change.top) {
          any follow: Follow { mentions(news, follow, id) }
        }
      }
    }
}

// Whether it only tells those who follow the merge, and only of its parts and its mail.
pub spec fn is_about_merge(
  audience: Audience,
  conversations: Conversations,
  follows: Follows,
  merge: Merge,
) -> Bool {
  every person: Person, follow: Follow, place: MessageId {
    if lists(audience, person, follow, place) {
      covers_merge(follows, person, follow, merge)
        and (place == merge.id or merge.parts.has(conversations.label_of(place)))
    }
  }
}

// Whether each place that's been added is in a branch that its person follows.
pub spec fn adds_only_branches(
  audience: Audience,
  before: Audience,
  forest: Forest,
  follows: Follows,
) -> Bool {
  every person: Person, follow: Follow, id: MessageId {
    if lists(audience, person, follow, id) and not lists(before, person, follow, id) {
      follows.has(person, follow) and follow is :branch(top) and forest.is_under(id, top)
    }
  }
}

pub spec fn tells(audience: Audience, person: Person, id: MessageId) -> Bool {
  any follow: Follow { lists(audience, person, follow, id) }
}

pub spec fn follows_any(follows: Follows, person: Person, parts: [Label]) -> Bool {
  any follow: Follow { follows_one_of(follows, person, follow, parts) }
}

// Whether the follow will cover all of the conversation that the mail makes of `parts`.
pub spec fn covers_merge(follows: Follows, person: Person, follow: Follow, merge: Merge) -> Bool {
  follows_one_of(follows, person, follow, merge.parts)
    or (follow is :customer(customer)
      and merge.new_customers.has(customer)
      and follows.has(person, follow))
}

pub spec fn follows_merge(follows: Follows, person: Person, merge: Merge) -> Bool {
  any follow: Follow { covers_merge(follows, person, follow, merge) }
}

// Whether all who follow the merge are told of the parts in `done` that they didn't follow, and of
// the mail.
pub spec fn has_all_of_merge(
  audience: Audience,
  conversations: Conversations,
  follows: Follows,
  merge: Merge,
  done: [Label],
) -> Bool {
  every person: Person, place: MessageId {
    if follows_merge(follows, person, merge)
        and (place == merge.id
          or (done.has(conversations.label_of(place))
            and not follows_any(follows, person, [conversations.label_of(place)]))) {
      tells(audience, person, place)
    }
  }
}

pub spec fn has_all_news_of(audience: Audience, before: Audience) -> Bool {
  every person: Person, follow: Follow, id: MessageId {
    if lists(before, person, follow, id) { lists(audience, person, follow, id) }
  }
}

// Whether the person follows the branch under `top`, and that's filed in the conversation `label`.
pub spec fn follows_branch(follows: Follows, person: Person, top: MessageId, label: Label) -> Bool {
  follows.is_filed(person, :branch(top), label)
}

pub spec fn has_only_followers(audience: Audience, follows: Follows, merge: Merge) -> Bool {
  every person: Person {
    if audience.has(person) { follows_merge(follows, person, merge) }
  }
}

// Whether each follower of a branch is told of all that's below a changed place in it, unless they
// were in the audience `before`.
pub spec fn has_all_of_branches(
  audience: Audience,
  before: Audience,
  forest: Forest,
  follows: Follows,
  label: Label,
  changed: Set<MessageId>,
) -> Bool {
  every person: Person, top: MessageId, id: MessageId {
    if follows_branch(follows, person, top, label)
        and not before.has(person)
        and forest.has_change_between(id, top, changed) {
      tells(audience, person, id)
    }
  }
}
