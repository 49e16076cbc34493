// Proves that what one person asks for makes no difference to another's replies. Nothing calls
// this.
import ./access { Person }
import ./conversations { Label }
import ./feed
import ./follows { Follow, Target }
import ./message_id { MessageId }
import ./rejection { Rejection }
import ./replies
import ./search
import ./state { State }

// Every request by staff that changes the State. Add a case for each new one.
pub type Write = follow(Follow) | unfollow(Target)

// Returns why it was rejected, if it was.
fn run(edit saved: State, person: Person, write: Write) -> Rejection? {
  match write {
    :follow(follow) => saved.follow(person, follow) catch reason { return reason }
    :unfollow(target) => saved.unfollow(person, target) catch reason { return reason }
  }

  none
}

pub fn same_following(edit saved: State, viewer: Person, other: Person, write: Write) -> Bool
    fails nothing {
  claim result

  if viewer == other { return true }
  before = replies.following(saved, viewer)
  spec listed = saved.follows.of_person(viewer)
  _ = run(edit saved, other, write)
  proof follows.same_list(listed, saved.follows.of_person(viewer))
  before == replies.following(saved, viewer)
}

pub fn same_tree(edit saved: State, id: MessageId, other: Person, write: Write) -> Bool
    fails nothing {
  claim result

  before = replies.tree(saved, id)
  _ = run(edit saved, other, write)
  before == replies.tree(saved, id)
}

pub fn same_find(
  edit saved: State,
  viewer: Person,
  words: [Text],
  other: Person,
  write: Write,
) -> Bool fails nothing {
  claim if (old saved).is_valid() { result }

  if viewer == other { return true }
  before = copy saved

  // The store discards a change that's rejected.
  run(edit saved, other, write) is not none or finds_alike(before, saved, viewer, words)
}

fn finds_alike(a: State, b: State, viewer: Person, words: [Text]) -> Bool {
  claim if are_alike(a, b, viewer) { result }

  matches = search.find(a.messages, a.conversations, words)
  _in_a = replies.shown_coverages(a, viewer, matches)
  _in_b = replies.shown_coverages(b, viewer, matches)
  prove if are_alike(a, b, viewer) { _in_a == _in_b } by { same_coverage(a, b, viewer) }
  replies.find(a, viewer, words) == replies.find(b, viewer, words)
}

// Whether both are valid, with the same mail, and the viewer has the same follows in each.
spec fn are_alike(a: State, b: State, viewer: Person) -> Bool {
  a.is_valid()
    and b.is_valid()
    and identical(a.messages, b.messages)
    and identical(a.conversations, b.conversations)
    and identical(a.forest, b.forest)
    and every follow: Follow {
      a.follows.has(viewer, follow) == b.follows.has(viewer, follow)
    }
}

proof fn same_coverage(a: State, b: State, viewer: Person) {
  require are_alike(a, b, viewer)
  claim every label: Label {
    search.true_coverage(a, viewer, label) == search.true_coverage(b, viewer, label)
  }

  prove every id: MessageId { a.is_followed(viewer, id) == b.is_followed(viewer, id) }
}

// This covers the reply to LISTEN, and the notices that follow it.
pub fn same_notices(
  edit saved: State,
  viewer: Person,
  after: Size,
  other: Person,
  write: Write,
) -> Bool fails nothing {
  claim if (old saved).notices.is_numbered() { result }

  if viewer == other { return true }
  before = listen(saved, viewer, after)
  _ = run(edit saved, other, write)
  before == listen(saved, viewer, after)
}

fn listen(saved: State, person: Person, after: Size) -> (Int, List<Text>) {
  var own = feed.start(person, after)
  (saved.notices.latest_number(person), own.next_lines(saved))
}

pub fn same_rejection(
  edit saved: State,
  viewer: Person,
  own: Write,
  other: Person,
  write: Write,
) -> Bool fails nothing {
  claim result

  if viewer == other { return true }
  var alone = copy saved
  _ = run(edit saved, other, write)

  // allow(lost-edit): only the replies are compared.
  run(edit alone, viewer, own) == run(edit saved, viewer, own)
}
