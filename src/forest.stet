// The reply trees. Every identifier has a place here, whether or not its message has arrived, and
// one that nothing has mentioned is a tree by itself.
part forest_proofs

import server/store
import ./mail { MessageId }

// A link is a guess unless it comes from the child's own header. Only a guess is ever replaced.
data Link { parent: MessageId, is_guess: Bool }

data LinkIndexes { parent: store.Index<MessageId> }

LinkIndexes is store.Indexes<MessageId, Link> {
  fn add_keys(edit self, _child: MessageId, link: Link) { @parent.add(link.parent) }
}

pub type Forest { links: store.Table<MessageId, Link, store.InMemory, LinkIndexes> = store.Table() }

pub Forest is store.Tables { may edit }

pub fn Forest.new() -> Forest {
  claim result.has_no_loop()

  Forest {}
}

// ## Reading

pub fn Forest.parent_of(self, id: MessageId) -> MessageId? { @links.get(id)?.parent }

// Whether `id` is `top` or is anywhere below it.
fn Forest.is_in_branch(self, id: MessageId, top: MessageId) -> Bool {
  claim if not result { @is_outside(id, top) }

  // This saves a walk for nearly all new mail, which has no replies yet.
  if @links.count_by(it => it.parent, top) == 0 {
    proof outside_of_leaf(self, id, top)
    return id == top
  }

  var at = id
  while at != top {
    invariant if @is_outside(at, top) { @is_outside(id, top) }

    at = @parent_of(at) else return false
  }

  true
}

pub data Place { id: MessageId, depth: Int }

// Returns `top` and all that's below it, with each place followed by its own replies.
pub fn Forest.branch(self, top: MessageId) -> List<Place> {
  var places = List<Place>(), waiting: List<Place> = [Place { id: top, depth: 0 }]
  while waiting.pop() is some(place) {
    for reply in @links.all_with_key(it => it.parent, place.id).reversed().keys() {
      waiting.push(Place { id: reply, depth: place.depth + 1 })
    }

    places.push(place)
  }

  places
}

// ## Threading

// Links a new message and its references, as far as they can be believed. Returns the places that
// were given a new parent, each of which took its replies along.
pub fn Forest.thread(edit self, id: MessageId, references: [MessageId]) -> List<MessageId> {
  claim if (old self).has_no_loop() { @has_no_loop() }

  var moved = List<MessageId>()
  parent = references.last() else return moved
  for i in 1..references.size {
    if @guess_above(references[i - 1], references[i]) is some(top) { moved.push(top) }
  }

  guessed_parent = @parent_of(id)
  if @is_in_branch(parent, id) { @drop_a_guess_between(parent, id) }
  if not @try_link(id, Link { parent, is_guess: false }) or guessed_parent == parent {
    return moved
  }

  // What was taken for its parent is still somewhere above it.
  moved.push(id)
  if guessed_parent is some(earlier) and @guess_above(earlier, id) is some(top) { moved.push(top) }
  moved
}

// References may have gaps, so two neighbors only say that `earlier` is somewhere above `later`.
// Links from messages' own headers have no gaps, so it must be above those too. Returns the place
// that was moved to make it so, if any was.
fn Forest.guess_above(edit self, earlier: MessageId, later: MessageId) -> MessageId? {
  claim if (old self).has_no_loop() { @has_no_loop() }

  if @parent_of(later) == earlier { return none }
  var top = later
  while @links.get(top) is some(link) and not link.is_guess { top = link.parent }

  // An older guess only gives way to one that's known to be nearer. Choosing between two that could
  // be in either order might put mail in the wrong branch, and a notice can't be taken back.
  if @parent_of(top) is some(guessed) {
    if guessed == earlier or not @is_in_branch(earlier, guessed) { return none }
  }

  if @try_link(top, Link { parent: earlier, is_guess: true }) { top } else { none }
}

// Takes `id` out of the branch under `top`, unless no link between them is a guess.
fn Forest.drop_a_guess_between(edit self, id: MessageId, top: MessageId) {
  claim if (old self).has_no_loop() { @has_no_loop() }

  var at = id
  while at != top and @links.get(at) is some(link) {
    if link.is_guess {
      @links.remove(at)
      proof unlinking_makes_no_loop(old self, self)
      return
    }

    at = link.parent
  }
}

// Every link is made here. One that would close a loop is refused.
fn Forest.try_link(edit self, child: MessageId, link: Link) -> Bool {
  claim if (old self).has_no_loop() { @has_no_loop() }

  if @is_in_branch(link.parent, child) { return false }
  @links.put(child, link)
  proof link_makes_no_loop(old self, self, child, link.parent)
  true
}
