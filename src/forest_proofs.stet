// What it means to be in a branch, and why no place is ever its own ancestor.
part of forest

// The places that `id` is linked up to, which are its parent and any in `also_above`.
spec fn Forest.above(self, id: MessageId) -> [MessageId] {
  link = @links.row(id) else return []
  [link.parent] + link.also_above
}

spec data Steps { count: Int }

spec fn Forest.reaches(self, id: MessageId, top: MessageId, steps: Int) -> Bool {
  id == top or (steps > 0 and any next in @above(id) { @reaches(next, top, steps - 1) })
}

// Whether `id` is `top`, or some links lead up from it to `top`.
pub spec fn Forest.is_under(self, id: MessageId, top: MessageId) -> Bool {
  opaque
  any steps: Steps { @reaches(id, top, steps.count) }
}

pub spec fn Forest.has_no_loop(self) -> Bool {
  every id: MessageId {
    every next in @above(id) { not @is_under(next, id) }
  }
}

// The parent that `id` has from its own header or an ATTACH. TREE shows `id` directly under it.
pub spec fn Forest.own_parent(self, id: MessageId) -> MessageId? {
  link = try @links.row(id)
  if link.is_guess { none } else { link.parent }
}

spec fn Forest.keeps_own_parents(self, before: Forest) -> Bool {
  every id: MessageId { @own_parent(id) == before.own_parent(id) }
}

pub spec fn Forest.keeps_own_parents_except(self, before: Forest, changed: MessageId) -> Bool {
  every id: MessageId { id == changed or @own_parent(id) == before.own_parent(id) }
}

// Whether no link leads from one conversation to another.
pub spec fn Forest.stays_within(self, conversations: Conversations) -> Bool {
  every id: MessageId {
    every next in @above(id) { conversations.label_of(next) == conversations.label_of(id) }
  }
}

pub spec fn are_with(conversations: Conversations, places: [MessageId], id: MessageId) -> Bool {
  every place in places { conversations.label_of(place) == conversations.label_of(id) }
}

// Given any conversations that the links stayed within `before`, and that have the message `id`
// with its references, the links still stay within them, and `places` are with that message too.
pub spec fn Forest.stays_with(
  self,
  before: Forest,
  id: MessageId,
  parent_chain: [MessageId],
  other_chains: [Chain],
  places: [MessageId],
) -> Bool {
  every conversations: Conversations {
    if before.stays_within(conversations)
        and are_with(conversations, parent_chain, id)
        and other_chains.all(chain => are_with(conversations, chain, id)) {
      @stays_within(conversations) and are_with(conversations, places, id)
    }
  }
}

// Whether only these places have a link that they didn't have `before`.
pub spec fn Forest.gains_links_only_at(self, before: Forest, places: [MessageId]) -> Bool {
  every id: MessageId {
    every next in @above(id) { before.above(id).has(next) or places.has(id) }
  }
}

// Whether there's no new link, except perhaps one from `child` up to `added`.
spec fn Forest.gains_only(self, before: Forest, child: MessageId, added: MessageId) -> Bool {
  every id: MessageId {
    every next in @above(id) {
      before.above(id).has(next) or (id == child and next == added)
    }
  }
}

// ## Ways up

proof fn reached(forest: Forest, id: MessageId, top: MessageId, steps: Steps) {
  require forest.reaches(id, top, steps.count)
  claim forest.is_under(id, top)
}

proof fn under_through(forest: Forest, id: MessageId, next: MessageId, top: MessageId) {
  require forest.above(id).has(next), forest.is_under(next, top)
  claim forest.is_under(id, top)
  prove every steps: Steps {
    if forest.reaches(next, top, steps.count) { forest.is_under(id, top) }
  } by {
    reached(forest, id, top, Steps { count: max(steps.count, 0) + 1 })
  }
}

proof fn one_link_higher(forest: Forest, id: MessageId, place: MessageId, next: MessageId) {
  require forest.is_under(id, place), forest.above(place).has(next)
  claim forest.is_under(id, next)

  under_through(forest, place, next, next)
  under_in_turn(forest, id, place, next)
}

pub proof fn under_in_turn(forest: Forest, id: MessageId, middle: MessageId, top: MessageId) {
  require forest.is_under(id, middle), forest.is_under(middle, top)
  claim forest.is_under(id, top)
  prove every steps: Steps {
    if forest.reaches(id, middle, steps.count) { forest.is_under(id, top) }
  } by {
    reaches_in_turn(forest, id, middle, top, steps.count)
  }
}

proof fn reaches_in_turn(
  forest: Forest,
  id: MessageId,
  middle: MessageId,
  top: MessageId,
  steps: Int,
) {
  require forest.reaches(id, middle, steps), forest.is_under(middle, top)
  claim forest.is_under(id, top)

  if id != middle and steps > 0 {
    prove every next in forest.above(id) {
      if forest.reaches(next, middle, steps - 1) { forest.is_under(id, top) }
    } by {
      if forest.reaches(next, middle, steps - 1) {
        reaches_in_turn(forest, next, middle, top, steps - 1)
        under_through(forest, id, next, top)
      }
    }
  }
}

proof fn reaches_within(
  forest: Forest,
  conversations: Conversations,
  id: MessageId,
  top: MessageId,
  steps: Int,
) {
  require forest.stays_within(conversations), forest.reaches(id, top, steps)
  claim conversations.label_of(id) == conversations.label_of(top)

  if id != top and steps > 0 {
    prove every next in forest.above(id) {
      if forest.reaches(next, top, steps - 1) {
        conversations.label_of(next) == conversations.label_of(top)
      }
    } by {
      if forest.reaches(next, top, steps - 1) {
        reaches_within(forest, conversations, next, top, steps - 1)
      }
    }
  }
}

pub proof fn branch_is_in_conversation(
  forest: Forest,
  conversations: Conversations,
  id: MessageId,
  top: MessageId,
) {
  require forest.stays_within(conversations), forest.is_under(id, top)
  claim conversations.label_of(id) == conversations.label_of(top)
  prove every steps: Steps {
    if forest.reaches(id, top, steps.count) {
      conversations.label_of(id) == conversations.label_of(top)
    }
  } by {
    if forest.reaches(id, top, steps.count) {
      reaches_within(forest, conversations, id, top, steps.count)
    }
  }
}

// ## What a walk finds

// Whether every link up from these places leads to another of them, or to one of `ends`.
spec fn Forest.is_closed_upward(self, places: Set<MessageId>, ends: Set<MessageId>) -> Bool {
  every id: MessageId {
    every next in @above(id) { not places.has(id) or places.has(next) or ends.has(next) }
  }
}

proof fn stays_inside(
  forest: Forest,
  places: Set<MessageId>,
  ends: Set<MessageId>,
  id: MessageId,
  top: MessageId,
  steps: Int,
) {
  require forest.is_closed_upward(places, ends), places.has(id)
  claim if forest.reaches_short_of(id, top, ends, steps) { places.has(top) }
  claim if ends.is_empty() and forest.reaches(id, top, steps) { places.has(top) }

  if id != top and steps > 0 {
    prove every next in forest.above(id) {
      if not ends.has(next)
          and (forest.reaches_short_of(next, top, ends, steps - 1)
            or (ends.is_empty() and forest.reaches(next, top, steps - 1))) {
        places.has(top)
      }
    } by {
      if not ends.has(next) { stays_inside(forest, places, ends, next, top, steps - 1) }
    }
  }
}

proof fn lineage_is_whole(
  forest: Forest,
  places: Set<MessageId>,
  ends: Set<MessageId>,
  id: MessageId,
  top: MessageId,
) {
  require forest.is_closed_upward(places, ends), places.has(id)
  claim if forest.has_clear_way(id, top, ends) or (ends.is_empty() and forest.is_under(id, top)) {
    places.has(top)
  }

  prove every steps: Steps {
    if forest.reaches_short_of(id, top, ends, steps.count)
        or (ends.is_empty() and forest.reaches(id, top, steps.count)) {
      places.has(top)
    }
  } by {
    stays_inside(forest, places, ends, id, top, steps.count)
  }
}

// Whether every link up to these places comes from another of them.
spec fn Forest.is_closed_downward(self, places: Set<MessageId>) -> Bool {
  every id: MessageId {
    every next in @above(id) { not places.has(next) or places.has(id) }
  }
}

// Whether each list is within the branch under its top, and between them they have all of those.
pub spec fn Forest.are_branches_of(self, branches: Branches, tops: [MessageId]) -> Bool {
  branches.size == tops.size
    and (every i in 0..tops.size {
      every id: MessageId {
        if branches[i].has(id) { @is_under(id, tops[i]) }
      }
    })
    and every top in tops {
      every id: MessageId {
        if @is_under(id, top) {
          any branch in branches { branch.has(id) }
        }
      }
    }
}

proof fn starts_inside(
  forest: Forest,
  places: Set<MessageId>,
  id: MessageId,
  top: MessageId,
  steps: Int,
) {
  require forest.is_closed_downward(places), places.has(top), forest.reaches(id, top, steps)
  claim places.has(id)

  if id != top and steps > 0 {
    prove every next in forest.above(id) {
      if forest.reaches(next, top, steps - 1) { places.has(next) }
    } by {
      if forest.reaches(next, top, steps - 1) {
        starts_inside(forest, places, next, top, steps - 1)
      }
    }
  }
}

proof fn branch_is_whole(forest: Forest, places: Set<MessageId>, id: MessageId, top: MessageId) {
  require forest.is_closed_downward(places), places.has(top)
  claim if forest.is_under(id, top) { places.has(id) }
  prove every steps: Steps {
    if forest.reaches(id, top, steps.count) { places.has(id) }
  } by {
    if forest.reaches(id, top, steps.count) { starts_inside(forest, places, id, top, steps.count) }
  }
}

proof fn never_reaches_leaf(forest: Forest, id: MessageId, leaf: MessageId, steps: Int) {
  require id != leaf, every other: MessageId { not forest.above(other).has(leaf) }
  claim not forest.reaches(id, leaf, steps)

  if steps > 0 {
    prove every next in forest.above(id) { not forest.reaches(next, leaf, steps - 1) } by {
      never_reaches_leaf(forest, next, leaf, steps - 1)
    }
  }
}

proof fn outside_of_leaf(forest: Forest, id: MessageId, leaf: MessageId) {
  require every other: MessageId { not forest.above(other).has(leaf) }
  claim if id != leaf { not forest.is_under(id, leaf) }

  if id != leaf {
    prove every steps: Steps { not forest.reaches(id, leaf, steps.count) } by {
      never_reaches_leaf(forest, id, leaf, steps.count)
    }
  }
}

// ## Finding what a change has added to a branch

spec fn Forest.reaches_short_of(
  self,
  id: MessageId,
  top: MessageId,
  ends: Set<MessageId>,
  steps: Int,
) -> Bool {
  id == top
    or (steps > 0 and any next in @above(id) {
      not ends.has(next) and @reaches_short_of(next, top, ends, steps - 1)
    })
}

// Whether a way leads up from `id` to `top` without going into any of `ends`.
pub spec fn Forest.has_clear_way(
  self,
  id: MessageId,
  top: MessageId,
  ends: Set<MessageId>,
) -> Bool {
  opaque
  any steps: Steps { @reaches_short_of(id, top, ends, steps.count) }
}

// Whether `id` is under one of `changed`, which has a way up to `top` that's clear of the others.
pub spec fn Forest.has_change_between(
  self,
  id: MessageId,
  top: MessageId,
  changed: Set<MessageId>,
) -> Bool {
  any place: MessageId {
    changed.has(place) and @is_under(id, place) and @has_clear_way(place, top, changed)
  }
}

proof fn cleared(
  forest: Forest,
  id: MessageId,
  top: MessageId,
  ends: Set<MessageId>,
  steps: Steps,
) {
  require forest.reaches_short_of(id, top, ends, steps.count)
  claim forest.has_clear_way(id, top, ends)
}

proof fn clear_through(
  forest: Forest,
  id: MessageId,
  next: MessageId,
  top: MessageId,
  ends: Set<MessageId>,
) {
  require forest.above(id).has(next), not ends.has(next), forest.has_clear_way(next, top, ends)
  claim forest.has_clear_way(id, top, ends)
  prove every steps: Steps {
    if forest.reaches_short_of(next, top, ends, steps.count) { forest.has_clear_way(id, top, ends) }
  } by {
    if forest.reaches_short_of(next, top, ends, steps.count) {
      cleared(forest, id, top, ends, Steps { count: max(steps.count, 0) + 1 })
    }
  }
}

proof fn way_is_old_or_changed(
  before: Forest,
  after: Forest,
  changed: Set<MessageId>,
  id: MessageId,
  top: MessageId,
  steps: Int,
) {
  require after.gains_links_only_at(before, changed.keys()), after.reaches(id, top, steps)
  claim after.has_change_between(id, top, changed)
    or (not changed.has(id) and before.is_under(id, top) and after.has_clear_way(id, top, changed))

  if id == top {} else if steps > 0 {
    next = after.above(id).first_where(each => after.reaches(each, top, steps - 1)) else return
    way_is_old_or_changed(before, after, changed, next, top, steps - 1)
    if after.has_change_between(next, top, changed) {
      prove every place: MessageId {
        if after.is_under(next, place) { after.is_under(id, place) }
      } by {
        if after.is_under(next, place) { under_through(after, id, next, place) }
      }
    } else {
      clear_through(after, id, next, top, changed)
    }
  }
}

// This is why it's enough to look up and down from the places that a mail changed.
pub proof fn branch_grows_at_changes(
  before: Forest,
  after: Forest,
  changed: Set<MessageId>,
  id: MessageId,
  top: MessageId,
) {
  require after.gains_links_only_at(before, changed.keys()), after.is_under(id, top)
  claim after.has_change_between(id, top, changed)
    or (not changed.has(id) and before.is_under(id, top))
  prove every steps: Steps {
    if after.reaches(id, top, steps.count) {
      after.has_change_between(id, top, changed)
        or (not changed.has(id) and before.is_under(id, top))
    }
  } by {
    if after.reaches(id, top, steps.count) {
      way_is_old_or_changed(before, after, changed, id, top, steps.count)
    }
  }
}

// ## Linking a place to others that are outside its branch

// Whether each place in `link`, apart from `added`, is one that `child` is linked up to already.
spec fn Forest.adds_only(self, child: MessageId, link: Link, added: MessageId) -> Bool {
  every next in [link.parent] + link.also_above { next == added or @above(child).has(next) }
}

spec fn is_relinked(before: Forest, after: Forest, child: MessageId) -> Bool {
  (every next in after.above(child) { not before.is_under(next, child) })
    and every id: MessageId { id == child or after.above(id) == before.above(id) }
}

// The child's new links leave its branch, and no way leads back in. So a way that starts outside
// that branch, or ends inside it, doesn't use them.
proof fn way_is_old(
  before: Forest,
  after: Forest,
  child: MessageId,
  id: MessageId,
  top: MessageId,
  steps: Int,
) {
  require is_relinked(before, after, child), after.reaches(id, top, steps)
  require not before.is_under(id, child) or before.is_under(top, child)
  claim before.is_under(id, top)

  if id != top and steps > 0 {
    prove every next in after.above(id) {
      if after.reaches(next, top, steps - 1) { before.is_under(id, top) }
    } by {
      if after.reaches(next, top, steps - 1) {
        if id != child and before.is_under(next, child) { under_through(before, id, next, child) }
        way_is_old(before, after, child, next, top, steps - 1)
        if before.is_under(top, child) { under_in_turn(before, next, top, child) }
      }
    }
  }
}

proof fn link_is_in_no_loop(
  before: Forest,
  after: Forest,
  child: MessageId,
  id: MessageId,
  next: MessageId,
) {
  require is_relinked(before, after, child), before.has_no_loop(), after.above(id).has(next)
  claim not after.is_under(next, id)

  if id != child and before.is_under(next, child) { under_through(before, id, next, child) }
  prove every steps: Steps { not after.reaches(next, id, steps.count) } by {
    if after.reaches(next, id, steps.count) {
      way_is_old(before, after, child, next, id, steps.count)
    }
  }
}

proof fn relinking_makes_no_loop(before: Forest, after: Forest, child: MessageId) {
  claim if before.has_no_loop() and is_relinked(before, after, child) { after.has_no_loop() }

  if before.has_no_loop() and is_relinked(before, after, child) {
    prove every id: MessageId {
      every next in after.above(id) { not after.is_under(next, id) }
    } by {
      link_is_in_no_loop(before, after, child, id, next)
    }
  }
}

// ## Why only messages' own links can keep a reply from its parent

// Whether a place that has its own parent is linked up to no other.
pub spec fn Forest.own_links_stand_alone(self) -> Bool {
  every id: MessageId {
    if @links.row(id) is some(link) { link.is_guess or link.also_above.is_empty() }
  }
}

spec fn Forest.reaches_own_top(self, id: MessageId, top: MessageId, steps: Int) -> Bool {
  parent = @own_parent(id) else return id == top
  steps > 0 and @reaches_own_top(parent, top, steps - 1)
}

// Whether the way up from `id`, by messages' own links alone, ends at `top`.
pub spec fn Forest.has_own_top(self, id: MessageId, top: MessageId) -> Bool {
  opaque
  any steps: Steps { @reaches_own_top(id, top, steps.count) }
}

// Whether `id` has no parent of its own, and nothing but guesses could have `parent` below it.
pub spec fn Forest.is_free_to_link(self, id: MessageId, parent: MessageId) -> Bool {
  @own_links_stand_alone() and @own_parent(id) is none and not @has_own_top(parent, id)
}

proof fn reached_own_top(forest: Forest, id: MessageId, top: MessageId, steps: Steps) {
  claim if forest.reaches_own_top(id, top, steps.count) { forest.has_own_top(id, top) }
}

proof fn own_top_is_parents(forest: Forest, id: MessageId, parent: MessageId) {
  require forest.own_parent(id) == parent
  claim every top: MessageId {
    forest.has_own_top(id, top) == forest.has_own_top(parent, top)
  }

  prove every top: MessageId, steps: Steps {
    if forest.reaches_own_top(id, top, steps.count) { forest.has_own_top(parent, top) }
  } by {
    reached_own_top(forest, parent, top, Steps { count: steps.count - 1 })
  }

  prove every top: MessageId, steps: Steps {
    if forest.reaches_own_top(parent, top, steps.count) { forest.has_own_top(id, top) }
  } by {
    reached_own_top(forest, id, top, Steps { count: max(steps.count, 0) + 1 })
  }
}

proof fn under_own_top(forest: Forest, id: MessageId, top: MessageId, steps: Int) {
  require forest.reaches_own_top(id, top, steps)
  claim forest.is_under(id, top)

  if steps > 0 and forest.own_parent(id) is some(parent) {
    under_own_top(forest, parent, top, steps - 1)
    under_through(forest, id, parent, top)
  }
}

proof fn same_own_way(before: Forest, after: Forest, id: MessageId, top: MessageId, steps: Int) {
  require after.keeps_own_parents(before)
  claim after.reaches_own_top(id, top, steps) == before.reaches_own_top(id, top, steps)

  if steps > 0 and before.own_parent(id) is some(parent) {
    same_own_way(before, after, parent, top, steps - 1)
  }
}

proof fn same_own_top(before: Forest, after: Forest, id: MessageId, top: MessageId) {
  require after.keeps_own_parents(before)
  claim after.has_own_top(id, top) == before.has_own_top(id, top)
  prove every steps: Steps {
    after.reaches_own_top(id, top, steps.count) == before.reaches_own_top(id, top, steps.count)
  } by {
    same_own_way(before, after, id, top, steps.count)
  }
}

// Every way up from `id` goes through `child`, which is outside the branch under `top`.
proof fn outside_with_own_top(
  forest: Forest,
  id: MessageId,
  child: MessageId,
  top: MessageId,
  steps: Int,
) {
  require forest.own_links_stand_alone(), forest.reaches_own_top(id, child, steps)
  require forest.own_parent(top) is none, not forest.is_under(child, top)
  claim not forest.is_under(id, top)

  if steps > 0 and forest.own_parent(id) is some(parent) {
    outside_with_own_top(forest, parent, child, top, steps - 1)
  }
}

// Once `child` has lost its links into the branch under `top`, `id` is out of that branch too.
proof fn leaves_with_own_top(
  before: Forest,
  after: Forest,
  id: MessageId,
  child: MessageId,
  top: MessageId,
) {
  require before.is_free_to_link(top, id), before.has_own_top(id, child)
  require after.keeps_own_parents(before), after.own_links_stand_alone()
  require after.gains_links_only_at(before, [])
  require every next in after.above(child) { not before.is_under(next, top) }
  claim not after.is_under(id, top)

  prove every next in after.above(child) { not after.is_under(next, top) } by {
    if after.is_under(next, top) { branch_grows_at_changes(before, after, Set(), next, top) }
  }

  same_own_top(before, after, id, child)
  prove every steps: Steps {
    if after.reaches_own_top(id, child, steps.count) { not after.is_under(id, top) }
  } by {
    outside_with_own_top(after, id, child, top, steps.count)
  }
}
