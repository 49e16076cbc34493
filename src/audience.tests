// What a branch's follower hears of honest mail, which may be late, have gaps or never come. The
// expected answers come from the mail alone, and never from the program's own trees.
import random
import ./helpers { id_of, mail_of }
import ./state { State }
import ./mail

// Messages are numbered, and a reply's number is higher than its parent's.
data Letter { number: Int, references: List<Int> }

fn numbered(number: Int) -> MessageId { id_of("{number}") }

// A second letter with the same number stands for an ATTACH to its parent, if it names one.
fn State.receive(edit self, letter: Letter) {
  if @messages.has(numbered(letter.number)) {
    if letter.references.last() is some(parent) {
      @attach(numbered(letter.number), numbered(parent))
    }

    return
  }

  words = (letter.references + [letter.number]).map(numbered).join(" ")
  expect @publish(mail_of(words)) == :new
}

// Each place's branch has a follower of its own.
fn State.add_follower(edit self, place: Int) { @follow("{place}", :branch(numbered(place))) }

fn State.heard_in_branch(self, place: Int) -> List<Int> {
  notices = @notices.after("{place}", 0, 1_000)
  notices.map(((id, _)) => id.to_int() else panic("it's a number")).sorted()
}

// Each pair of places where the mail shows that the first is somewhere above the second.
fn known_order(letters: [Letter]) -> Set<(Int, Int)> {
  var known = Set<(Int, Int)>(), parents = Map<Int, Int>()
  for letter in letters {
    chain = letter.references + [letter.number]
    for i in 1..chain.size { known.add((chain[i - 1], chain[i])) }
    if letter.references.last() is some(parent) { parents[letter.number] = parent }
  }

  loop {
    pairs = known.keys()
    for (above, place) in pairs {
      if parents.get(place) is some(parent) and parent != above { known.add((above, parent)) }
      for (middle, below) in pairs {
        if middle == place { known.add((above, below)) }
      }
    }

    if known.size == pairs.size { return known }
  }
}

fn known_branch(letters: [Letter], known: Set<(Int, Int)>, top: Int) -> List<Int> {
  arrived = Set.of(letters.map(it => it.number)).keys()
  arrived.filter(number => number == top or known.has((top, number))).sorted()
}

// Publishes the letters in every order, and each time compares what's heard with `expected`.
fn check_every_order(state: State, letters: [Letter], top: Int, expected: [Int]) {
  if letters.is_empty() { expect state.heard_in_branch(top) == expected }
  for i, letter in letters {
    var next = copy state
    next.receive(letter)
    check_every_order(next, (copy letters[..i]) + (copy letters[i + 1..]), top, expected)
  }
}

test "two places above a message that never comes both have its replies, in any order" {
  // The true tree is 0, 1, 2, with 3 and 4 below that. 5 answers 0, and 6 answers 1.
  letters = [
    Letter { number: 3, references: [0, 2] },
    Letter { number: 4, references: [1, 2] },
    Letter { number: 5, references: [0] },
    Letter { number: 6, references: [1] },
  ]

  // Nothing shows which of 0 and 1 is the higher, so neither has the other's own reply.
  top = each(0, 1)
  var state = State.new()
  state.add_follower(top)
  check_every_order(state, letters, top, [3, 4, 5 + top])
}

test "a mail that shows the order of two such places completes both branches, in any order" {
  letters = [
    Letter { number: 3, references: [0, 2] },
    Letter { number: 4, references: [1, 2] },
    Letter { number: 6, references: [1] },
    each(Letter { number: 1, references: [0] }, Letter { number: 2, references: [1] }),
  ]

  top = each(0, 1)
  var state = State.new()
  state.add_follower(top)
  check_every_order(state, letters, top, letters.map(it => it.number).sorted())
}

test "places whose order is known don't use up the room above a missing message" {
  // 1 to 5 are known to be a chain, so only 0 is in an unknown order with them. All are above 6.
  var state = State.new()
  state.add_follower(5)
  state.receive(Letter { number: 10, references: [0, 6] })
  state.receive(Letter { number: 11, references: [1, 6] })
  for place in 2..=5 {
    state.receive(Letter { number: 10 + place, references: [place - 1, place, 6] })
  }

  expect state.heard_in_branch(5) == [10, 11, 12, 13, 14, 15]
}

// Makes a tree of ten messages. Returns each one's true ancestors, oldest first.
fn draw_tree(edit rng: random.Rng) -> List<List<Int>> {
  var ancestors: List<List<Int>> = [[]]
  for number in 1..10 {
    parent = number - 1 - rng.below(min(number, 3))
    ancestors.push(ancestors[parent] + [parent])
  }

  ancestors
}

// A letter names its parent and any of its other ancestors. About half are lost.
fn draw_letters(edit rng: random.Rng, ancestors: [List<Int>]) -> List<Letter> {
  var letters = List<Letter>()
  for number, all in ancestors {
    var references = List<Int>()
    for above in all {
      if above == all.last() or rng.below(3) == 0 { references.push(above) }
    }

    if rng.below(2) == 0 { letters.push(Letter { number, references }) }
  }

  letters
}

// Publishes the letters in a few orders, and checks every branch's follower after each letter.
fn check_some_orders(edit rng: random.Rng, ancestors: [List<Int>], take letters: List<Letter>) {
  for _ in 0..3 {
    rng.shuffle(edit letters)
    follows_at = List.filled_by(ancestors.size, _ => rng.below(letters.size + 1))
    var state = State.new()
    for count in 0..=letters.size {
      if count > 0 { state.receive(letters[count - 1]) }
      known = known_order(letters[..count])
      for top, start in follows_at {
        if count == start { state.add_follower(top) }
        if count < start { continue }

        heard = state.heard_in_branch(top)
        expect heard.all(number => number == top or ancestors[number].has(top))
        expect heard == known_branch(letters[..count], known, top)
      }
    }
  }
}

test "a branch's follower hears all that the mail shows is there, in any order, and no more" (
  seed: u64,
) {
  var rng = random.new(seed)
  ancestors = draw_tree(edit rng)
  letters = draw_letters(edit rng, ancestors)
  check_some_orders(edit rng, ancestors, letters)
}

test "a branch's follower hears just what's shown to be there when replies are attached" (
  seed: u64,
) {
  var rng = random.new(seed), letters = List<Letter>()
  ancestors = draw_tree(edit rng)
  for letter in draw_letters(edit rng, ancestors) {
    if rng.below(3) == 0 {
      letters.push(letter)
    } else {
      letters.push(Letter { ..letter, references: [] })
      letters.push(Letter { ..letter, references: letter.references.last_items(1) })
    }
  }

  check_some_orders(edit rng, ancestors, letters)
}

test "each place above a missing message has its replies, if no six are of unknown order" (
  seed: u64,
) {
  // 0 to 9 are a chain that never comes, and the rest answer 9. Each names its own part of the
  // chain, which is the start of one of five strands.
  var rng = random.new(seed), strands = List.filled(5, List<Int>()), letters = List<Letter>()
  for place in 0..9 {
    edit strand = strands[rng.below(strands.size)]
    strand.push(place)
    letters.push(Letter { number: 10 + place, references: strand + [9] })
  }

  ancestors = List.filled_by(19, number => List.filled_by(min(number, 10), above => above))
  check_some_orders(edit rng, ancestors, letters)
}

fn bracketed(numbers: [Int]) -> Text { numbers.map(number => "<{number}>").join(" ") }

test "a reply to several messages shows each one's chain, and nothing across them" (seed: u64) {
  // Without its root, the tree may be several threads. Chains in one thread share their start.
  var rng = random.new(seed), answered = List.filled_by(9, i => i + 1)
  ancestors = draw_tree(edit rng).map(all => all.filter(above => above != 0))
  rng.shuffle(edit answered)
  answered.truncate(2 + rng.below(3))
  var listed = answered.flat_map(number => ancestors[number] + [number])
  rng.shuffle(edit answered)

  // References may stop short of its last message, and then the parent is In-Reply-To's first.
  if each(false, true) and listed.last() != answered[0] { _ = listed.pop() }
  parent = if listed.last() is some(last) and answered.has(last) { last } else { answered[0] }

  var state = State.new()
  header = "Message-ID: <10>\nIn-Reply-To: {bracketed(answered)}\nReferences: {bracketed(listed)}\n"
  _ = state.publish(mail.parse(header) else panic("it has an identifier"))
  expect state.forest.own_parent_of("10") == numbered(parent)
  expect state.conversations.places(state.conversations.label_of("10")).sorted()
    == Set.of(listed + answered + [10]).map(numbered).sorted()

  for i, number in listed {
    found = state.forest.lineage(numbered(number))
    expect Set.of((ancestors[number] + [number]).map(numbered)).has_all(found)
    if i > 0 and not answered.has(listed[i - 1]) { expect found.has(numbered(listed[i - 1])) }
  }
}

// The work of a mail goes by the length of these lists, even if their people have heard it all.
test "however tangled a mail is, nobody's news has a place twice" (seed: u64) {
  var rng = random.new(seed), state = State.new()
  for number in 0..12 {
    state.receive(Letter { number, references: [0] + List.filled_by(5, _ => rng.below(20)) })
  }

  for _ in 0..8 {
    state.follow("{rng.below(4)}", :branch(numbered(rng.below(20))))
  }

  changed = Set.of(List.filled_by(6, _ => numbered(rng.below(20))))
  label = state.conversations.label_of("0")
  var audience = Audience()
  add_branch_followers(edit audience, state.forest, state.follows, label, changed)
  for _, news in audience {
    places = news.flat_map(item => copy item.places.value)
    expect places.size == Set.of(places).size
  }
}
