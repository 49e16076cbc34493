// The terms in which audience.stet's claims are made.
part of audience

// Whether this news has the place `id`, on account of `follow`.
pub spec fn mentions(news: [News], follow: Follow, id: MessageId) -> Bool {
  any item in news { item.follow == follow and item.places.has(id) }
}

pub spec fn lists(audience: Audience, person: Person, follow: Follow, id: MessageId) -> Bool {
  audience.get(person) is some(news) and mentions(news, follow, id)
}

// Whether it's the person's follow of the whole of one of these conversations.
pub spec fn follows_one_of(
  follows: Follows,
  person: Person,
  follow: Follow,
  parts: [Label],
) -> Bool {
  follows.has(person, follow)
    and follow.scope is :conversation
    and follows.filed_under(person, follow.id) is some(label)
    and parts.has(label)
}

spec fn is_listed(followers: BranchFollowers, person: Person, top: MessageId) -> Bool {
  followers.get(top) is some(people) and people.has(person)
}

// Whether it only tells those who follow one of `parts`, and only of those parts and the mail `id`.
pub spec fn is_about_merge(
  audience: Audience,
  conversations: Conversations,
  follows: Follows,
  parts: [Label],
  id: MessageId,
) -> Bool {
  every person: Person, follow: Follow, place: MessageId {
    if lists(audience, person, follow, place) {
      follows_one_of(follows, person, follow, parts)
        and (place == id or parts.has(conversations.label_of(place)))
    }
  }
}

// Whether each place that's been added is in a branch that its person follows.
pub spec fn adds_only_branches(
  audience: Audience,
  before: Audience,
  forest: Forest,
  follows: Follows,
) -> Bool {
  every person: Person, follow: Follow, id: MessageId {
    if lists(audience, person, follow, id) and not lists(before, person, follow, id) {
      follows.has(person, follow) and follow.scope is :branch and forest.is_under(id, follow.id)
    }
  }
}
