// Why no place is ever its own ancestor.
part of forest

spec fn Forest.parent(self, id: MessageId) -> MessageId? { @links.row(id)?.parent }

// The place that's this many links above `id`.
spec fn Forest.above(self, id: MessageId, steps: Int) -> MessageId? {
  if steps <= 0 { return id }
  parent = @parent(id) else return none
  @above(parent, steps - 1)
}

pub spec fn Forest.has_no_loop(self) -> Bool {
  every id: MessageId {
    every steps: Int { steps <= 0 or @above(id, steps) != some(id) }
  }
}

spec fn Forest.is_outside(self, id: MessageId, top: MessageId) -> Bool {
  every steps: Int { @above(id, steps) != some(top) }
}

// ## Finding that a place is outside a branch

proof fn never_reaches_leaf(forest: Forest, id: MessageId, leaf: MessageId, steps: Int) {
  require id != leaf, every other: MessageId { forest.parent(other) != some(leaf) }
  claim forest.above(id, steps) != some(leaf)

  if steps > 0 and forest.parent(id) is some(parent) {
    never_reaches_leaf(forest, parent, leaf, steps - 1)
  }
}

proof fn outside_of_leaf(forest: Forest, id: MessageId, leaf: MessageId) {
  require every other: MessageId { forest.parent(other) != some(leaf) }
  claim if id != leaf { forest.is_outside(id, leaf) }

  if id != leaf {
    prove every steps: Int { forest.above(id, steps) != some(leaf) } by {
      never_reaches_leaf(forest, id, leaf, steps)
    }
  }
}

// ## Removing a link

spec fn has_only_links_of(after: Forest, before: Forest) -> Bool {
  every id: MessageId {
    after.parent(id) is none or after.parent(id) == before.parent(id)
  }
}

proof fn fewer_links_no_new_way(before: Forest, after: Forest, id: MessageId, steps: Int) {
  require has_only_links_of(after, before)
  claim after.above(id, steps) is none or after.above(id, steps) == before.above(id, steps)

  if steps > 0 and after.parent(id) is some(parent) {
    fewer_links_no_new_way(before, after, parent, steps - 1)
  }
}

proof fn unlinking_makes_no_loop(before: Forest, after: Forest) {
  require has_only_links_of(after, before)
  claim if before.has_no_loop() { after.has_no_loop() }
  prove every id: MessageId {
    every steps: Int {
      after.above(id, steps) is none or after.above(id, steps) == before.above(id, steps)
    }
  } by {
    fewer_links_no_new_way(before, after, id, steps)
  }
}

// ## Linking a place to a parent outside its branch

spec fn is_relinked(before: Forest, after: Forest, child: MessageId, parent: MessageId) -> Bool {
  before.is_outside(parent, child)
    and after.parent(child) == some(parent)
    and every id: MessageId { id == child or after.parent(id) == before.parent(id) }
}

proof fn last_step(forest: Forest, id: MessageId, steps: Int) {
  require steps >= 0
  claim forest.above(id, steps + 1)
    == if forest.above(id, steps) is some(end) { forest.parent(end) } else { none }

  if steps > 0 and forest.parent(id) is some(next) { last_step(forest, next, steps - 1) }
}

// The way up from the new parent is as it was, so it doesn't lead back to the child.
proof fn same_way_up(
  before: Forest,
  after: Forest,
  child: MessageId,
  parent: MessageId,
  steps: Int,
) {
  require is_relinked(before, after, child, parent), 0 <= steps <= Int.max_value()
  claim after.above(parent, steps) == before.above(parent, steps)

  if steps > 0 {
    same_way_up(before, after, child, parent, steps - 1)
    last_step(before, parent, steps - 1)
  }
}

// So no loop has the child in it, and each step around one follows a link that was there before.
proof fn loop_is_old(
  before: Forest,
  after: Forest,
  child: MessageId,
  parent: MessageId,
  id: MessageId,
  length: Int,
  steps: Int,
) {
  require is_relinked(before, after, child, parent), 0 < length <= Int.max_value()
  require after.above(id, length) == some(id)
  claim after.above(id, steps) == before.above(id, steps)

  same_way_up(before, after, child, parent, length - 1)
  prove id != child  // Otherwise the way up from the parent would lead back to the child.
  if steps > 0 and after.parent(id) is some(next) {
    last_step(after, next, length - 1)
    loop_is_old(before, after, child, parent, next, length, steps - 1)
  }
}

proof fn link_makes_no_loop(before: Forest, after: Forest, child: MessageId, parent: MessageId) {
  require is_relinked(before, after, child, parent)
  claim if before.has_no_loop() { after.has_no_loop() }
  prove every id: MessageId {
    every steps: Int {
      if after.above(id, steps) == some(id) { before.above(id, steps) == some(id) }
    }
  } by {
    if steps > 0 and after.above(id, steps) == some(id) {
      loop_is_old(before, after, child, parent, id, steps, steps)
    }
  }
}
