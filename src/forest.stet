// The reply trees. Every identifier has a place here, whether or not its message has arrived, and
// one that nothing has mentioned is a tree by itself.
part forest_proofs

import server/store
import ./conversations { Conversations }
import ./message_id { MessageId }
import ./references { Chain }

// This bounds the work of a walk. Honest mail seldom needs more than one.
const max_also_above = 4

// A link is a guess unless it's the child's own, from its header or an ATTACH. Only a guess is ever
// replaced. References with gaps can put several places above the child and leave their order open.
// Then one stands in as its parent, and the rest are in `also_above`. It's in all their branches.
data Link { parent: MessageId, is_guess: Bool, also_above: List<MessageId> = [] }

data LinkIndexes { above: store.Index<MessageId> }

LinkIndexes is store.Indexes<MessageId, Link> {
  fn add_keys(edit self, _child: MessageId, link: Link) {
    claim every place: MessageId {
      @above.has(place)
        == ((old @above).has(place) or place == link.parent or link.also_above.has(place))
    }

    @above.add(link.parent)
    for place in link.also_above { @above.add(place) }
  }
}

pub type Forest { links: store.Table<MessageId, Link, store.InMemory, LinkIndexes> = store.Table() }

pub Forest is store.Tables { may edit }

pub fn Forest.new() -> Forest {
  claim result.has_no_loop()

  Forest {}
}

// ## Reading

pub fn Forest.parent_of(self, id: MessageId) -> MessageId? { @links.read(id, link => link.parent) }

// The parent that `id` has from its own header or an ATTACH, and not from a guess.
pub fn Forest.own_parent_of(self, id: MessageId) -> MessageId? {
  claim result == @own_parent(id)

  link = try @links.get(id)
  if link.is_guess { none } else { link.parent }
}

fn Forest.linked_above(self, id: MessageId) -> List<MessageId> {
  claim result == @above(id)

  @links.read(id, link => [link.parent] + link.also_above) else []
}

fn Forest.linked_below(self, id: MessageId) -> List<MessageId> {
  claim every child: MessageId { result.has(child) == @above(child).has(id) }

  @links.all_with_key(it => it.above, id).keys()
}

// Returns `id` and the places above it, going upward. It doesn't go up into any of `ends`.
pub fn Forest.lineage(self, id: MessageId, ends: Set<MessageId> = Set()) -> Set<MessageId> {
  claim every place: MessageId {
    if result.has(place) { @is_under(id, place) }
  }

  claim every place: MessageId {
    if @has_clear_way(id, place, ends) or (ends.is_empty() and @is_under(id, place)) {
      result.has(place)
    }
  }

  var found = Set<MessageId>(), waiting: List<MessageId> = [id]
  while waiting.pop() is some(place) {
    invariant every other: MessageId {
      if found.has(other) or waiting.has(other) { @is_under(id, other) }
    }

    invariant found.has(id) or waiting.has(id)
    invariant every done: MessageId {
      every next in @above(done) {
        not found.has(done) or found.has(next) or waiting.has(next) or ends.has(next)
      }
    }

    prove every next in @above(place) { @is_under(id, next) } by {
      one_link_higher(self, id, place, next)
    }

    if found.add(place) {
      waiting.append(@linked_above(place).filter(next => not ends.has(next)))
    }
  }

  prove every place: MessageId {
    if @has_clear_way(id, place, ends) or (ends.is_empty() and @is_under(id, place)) {
      found.has(place)
    }
  } by {
    lineage_is_whole(self, found, ends, id, place)
  }

  found
}

// Returns `top` and all that's below it.
pub fn Forest.branch(self, top: MessageId) -> List<MessageId> {
  claim every id: MessageId { result.has(id) == @is_under(id, top) }

  var found = Set<MessageId>()
  @add_branch(edit found, top)
}

pub type Branches = List<Frozen<List<MessageId>>>

// Returns the branch under each of `tops`, leaving out whatever is in an earlier one.
pub fn Forest.branches(self, tops: [MessageId]) -> Branches {
  claim @are_branches_of(result, tops)

  var found = Set<MessageId>(), branches = Branches()
  for top in tops {
    invariant every id: MessageId {
      if found.has(id) {
        any branch in branches { branch.has(id) }
      }
    }

    branches.push(Frozen.of(@add_branch(edit found, top)))
  }

  branches
}

// Adds the branch under `top` to some whole branches, and returns the places that are new.
fn Forest.add_branch(self, edit found: Set<MessageId>, top: MessageId) -> List<MessageId> {
  proved require @is_closed_downward(found)
  claim @is_closed_downward(found)
  claim every id: MessageId { found.has(id) == ((old found).has(id) or result.has(id)) }
  claim every id: MessageId {
    result.has(id) == (@is_under(id, top) and not (old found).has(id))
  }

  var added = List<MessageId>(), waiting: List<MessageId> = [top]
  while waiting.pop() is some(place) {
    invariant every other: MessageId {
      if added.has(other) or waiting.has(other) { @is_under(other, top) }
    }

    invariant every other: MessageId {
      if (old found).has(other) {
        found.has(other) and not added.has(other)
      } else {
        found.has(other) == added.has(other)
      }
    }

    invariant found.has(top) or waiting.has(top)
    invariant every child: MessageId {
      every next in @above(child) {
        not found.has(next) or found.has(child) or waiting.has(child)
      }
    }

    prove every child: MessageId {
      if @above(child).has(place) { @is_under(child, top) }
    } by {
      if @above(child).has(place) { under_through(self, child, place, top) }
    }

    if found.add(place) {
      waiting.append(@linked_below(place))
      added.push(place)
    }
  }

  prove every id: MessageId {
    if @is_under(id, top) { found.has(id) }
  } by {
    branch_is_whole(self, found, id, top)
  }

  added
}

// Whether `id` is `top` or is anywhere below it.
fn Forest.is_in_branch(self, id: MessageId, top: MessageId) -> Bool {
  claim result == @is_under(id, top)

  // This saves a walk for nearly all new mail, which has no replies yet.
  if @links.count_by(it => it.above, top) == 0 {
    proof outside_of_leaf(self, id, top)
    return id == top
  }

  id == top or @lineage(id).has(top)
}

pub data Place { id: MessageId, depth: Int }

// Returns the tree under `top`, with each place followed by those that have it as their parent.
pub fn Forest.tree(self, top: MessageId) -> List<Place> {
  var places = List<Place>(), waiting: List<Place> = [Place { id: top, depth: 0 }]
  while waiting.pop() is some(place) {
    for reply in reverse @linked_below(place.id) {
      if @parent_of(reply) == place.id { waiting.push(Place { id: reply, depth: place.depth + 1 }) }
    }

    places.push(place)
  }

  places
}

// ## Threading

// Links a message and its references, as far as they can be believed. They come from a new mail's
// header, or from an ATTACH, which gives just the parent. Returns the places that were put below
// another, each of which took its replies along.
pub fn Forest.thread(
  edit self,
  id: MessageId,
  parent_chain: [MessageId],
  other_chains: [Chain],
) -> List<MessageId> {
  claim if (old self).has_no_loop() { @has_no_loop() }
  claim @gains_links_only_at(old self, result)
  claim @stays_with(old self, id, parent_chain, other_chains, result)
  claim @keeps_own_parents_except(old self, id)
  claim if parent_chain.last() is some(parent) {
    @own_parent(id) == parent or @is_under(parent, id)
  }

  claim if (old self).own_links_stand_alone() { @own_links_stand_alone() }

  // No guess can keep it from its parent.
  claim if parent_chain.last() is some(parent) and (old self).is_free_to_link(id, parent) {
    @own_parent(id) == parent
  }

  var moved = List<MessageId>()
  for chain in other_chains {
    invariant @gains_links_only_at(old self, moved)
    invariant @stays_with(old self, id, parent_chain, other_chains, moved)
    invariant @keeps_own_parents(old self)  // So far there are only guesses.

    moved.append(@guess_chain(chain))
  }

  parent = parent_chain.last() else return moved
  moved.append(@guess_chain(parent_chain))

  guesses = @linked_above(id)
  prove @stays_with(old self, id, parent_chain, other_chains, guesses)
  proof same_own_top(old self, self, parent, id)
  if @is_in_branch(parent, id) { @drop_guesses_between(parent, id) }
  prove @stays_with(old self, id, parent_chain, other_chains, moved)
    and @stays_with(old self, id, parent_chain, other_chains, guesses)
  if not @try_link(id, Link { parent, is_guess: false }, parent) { return moved }
  if not guesses.has(parent) { moved.push(id) }

  // What was guessed to be above it is still somewhere above it.
  for earlier in guesses {
    invariant @gains_links_only_at(old self, moved)
    invariant @stays_with(old self, id, parent_chain, other_chains, moved)
      and @stays_with(old self, id, parent_chain, other_chains, guesses)
    invariant @keeps_own_parents_except(old self, id) and @own_parent(id) == parent

    if @guess_above(earlier, id) is some(top) { moved.push(top) }
  }

  moved
}

// Whether `parent` is `id`, or is below it by links that can't be replaced. It's for an `id` that
// has no parent of its own yet.
pub fn Forest.would_loop(self, id: MessageId, parent: MessageId) -> Bool {
  claim result == @has_own_top(parent, id)

  prove every steps: Steps {
    if @reaches_own_top(parent, id, steps.count) { @is_under(parent, id) }
  } by {
    under_own_top(self, parent, id, steps.count)
  }

  // The first test saves a walk if `id` has no replies.
  @is_in_branch(parent, id) and @top_of_own_links(parent) == id
}

// Goes up from `id` for as long as the links are messages' own.
fn Forest.top_of_own_links(self, id: MessageId) -> MessageId {
  claim @own_parent(result) is none
  claim every place: MessageId { @has_own_top(id, place) == (place == result) }
  claim every conversations: Conversations {
    if @stays_within(conversations) { conversations.label_of(result) == conversations.label_of(id) }
  }

  var top = id
  while @links.get(top) is some(link) and not link.is_guess {
    // The rest of the way ends where the whole way does.
    invariant every place: MessageId { @has_own_top(id, place) == @has_own_top(top, place) }

    proof own_top_is_parents(self, top, link.parent)
    top = link.parent
  }

  top
}

// Puts each of a chain's places below the one before it. Returns those that were moved.
fn Forest.guess_chain(edit self, chain: [MessageId]) -> List<MessageId> {
  claim @keeps_own_parents(old self)
  claim if (old self).own_links_stand_alone() { @own_links_stand_alone() }
  claim if (old self).has_no_loop() { @has_no_loop() }
  claim @gains_links_only_at(old self, result)
  claim every id: MessageId { @stays_with(old self, id, chain, [], result) }

  var moved = List<MessageId>()
  for i in 1..chain.size {
    invariant @gains_links_only_at(old self, moved)
    invariant every id: MessageId { @stays_with(old self, id, chain, [], moved) }
    invariant @keeps_own_parents(old self)

    if @guess_above(chain[i - 1], chain[i]) is some(top) { moved.push(top) }
  }

  moved
}

// References may have gaps, so two neighbors only say that `earlier` is somewhere above `later`.
// Messages' own links have no gaps, so it must be above those too. Returns the place that was
// moved to make it so, if any was.
fn Forest.guess_above(edit self, earlier: MessageId, later: MessageId) -> MessageId? {
  claim @keeps_own_parents(old self)
  claim if (old self).own_links_stand_alone() { @own_links_stand_alone() }
  claim if (old self).has_no_loop() { @has_no_loop() }
  claim if result is some(top) {
    @gains_only(old self, top, earlier)
  } else {
    identical(self, old self)
  }

  claim every conversations: Conversations {
    if (old self).stays_within(conversations) and result is some(top) {
      conversations.label_of(top) == conversations.label_of(later)
    }
  }

  if @parent_of(later) == earlier { return none }
  top = @top_of_own_links(later)
  link = try @link_with_guess(top, earlier)
  if @try_link(top, link, earlier) { top } else { none }
}

// The link that `child` needs in order to be below `earlier` too, or none if it's to stay as it is.
fn Forest.link_with_guess(self, child: MessageId, earlier: MessageId) -> Link? {
  claim if result is some(link) { link.is_guess and @adds_only(child, link, earlier) }

  link = @links.get(child) else return Link { parent: earlier, is_guess: true }
  if link.parent == earlier { return none }

  // An older guess only gives way to one that's known to be nearer. Choosing between two that could
  // be in either order might put mail in the wrong branch, and a notice can't be taken back.
  if @is_in_branch(earlier, link.parent) {
    also_above = link.also_above.filter(place => place != earlier)
    return Link { parent: earlier, is_guess: true, also_above }
  }

  if link.also_above.has(earlier) { return none }
  lowest = @lowest_of([link.parent] + link.also_above + [earlier])
  if not lowest.has(earlier) or lowest.size > 1 + max_also_above { return none }
  Link { parent: lowest[0], is_guess: true, also_above: lowest[1..] }
}

// Leaves out each place that's above another of them, since a link to the lower one reaches both.
fn Forest.lowest_of(self, places: [MessageId]) -> List<MessageId> {
  claim every place in result { places.has(place) }

  var higher = Set<MessageId>()
  for next in places.flat_map(place => @linked_above(place)) {
    if not higher.has(next) { higher.add_all(@lineage(next, ends: higher)) }
  }

  places.filter(place => not higher.has(place))
}

// Takes `id` out of the branch under `top`, unless no link between them is a guess.
fn Forest.drop_guesses_between(edit self, id: MessageId, top: MessageId) {
  claim if (old self).has_no_loop() { @has_no_loop() }
  claim @gains_links_only_at(old self, [])
  claim @keeps_own_parents(old self)
  claim if (old self).own_links_stand_alone() { @own_links_stand_alone() }
  claim if (old self).is_free_to_link(top, id) { not @is_under(id, top) }

  child = @top_of_own_links(id)
  kept = @linked_above(child).filter(above => not @is_in_branch(above, top))
  if kept.first() is some(parent) {
    @links.put(child, Link { parent, is_guess: true, also_above: kept[1..] })
  } else {
    @links.remove(child)
  }

  proof relinking_makes_no_loop(old self, self, child)
  prove if (old self).is_free_to_link(top, id) { not @is_under(id, top) } by {
    leaves_with_own_top(old self, self, id, child, top)
  }
}

// Every new link is made here. `added` is the one place in it that may be new. A link that would
// close a loop is refused.
fn Forest.try_link(edit self, child: MessageId, link: Link, added: MessageId) -> Bool {
  proved require @adds_only(child, link, added)
  claim if (old self).has_no_loop() { @has_no_loop() }
  claim if result { @gains_only(old self, child, added) } else { identical(self, old self) }
  claim result == not (old self).is_under(added, child)
  claim @keeps_own_parents_except(old self, child)
  claim if result { @links.row(child) == link }
  claim if (old self).own_links_stand_alone() and (link.is_guess or link.also_above.is_empty()) {
    @own_links_stand_alone()
  }

  if @is_in_branch(added, child) { return false }
  @links.put(child, link)
  proof relinking_makes_no_loop(old self, self, child)
  true
}
