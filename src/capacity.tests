// Which mail a large conversation has room for. A stranger may have filled it with places for
// messages that will never come.
import random
import ./follows { Follow }
import ./helpers { heard_by, id_of, mail_of }
import ./mail { Mail }
import ./message_id { MessageId }
import ./references { References }
import ./replies
import ./state { State }

fn State.accept(edit self, words: Str) { expect @publish(mail_of(words)) == :new }

fn State.tree_heading(self, id: MessageId) -> Text { replies.tree(self, id).cut('\n').0 }

// Ann follows the deal, which has 101 messages and 10,000 places.
fn stuffed_deal() -> State {
  var state = State.new()
  state.follow("ann", :conversation("deal"))
  state.accept("deal")
  for junk in 0..100 {
    made_up = List.filled_by(if junk == 0 { 98 } else { 99 }, i => "fake{junk}.{i}")
    state.accept("deal {made_up.join(" ")} junk{junk}")
  }

  expect state.tree_heading("deal") == "OK 10000"
  expect state.notices.latest_number("ann") == 101
  state
}

test "a deal that's full of made-up identifiers takes mail that adds up to three places" {
  var state = stuffed_deal()
  state.accept("deal r1")
  expect heard_by(state, "ann", after: 101) == "102 new r1"
  expect state.tree_heading("deal") == "OK 10001"

  // Newly held places count, so a mail may fit once one of its parents has come.
  state.accept("deal s1 s2 r2")
  expect state.publish(mail_of("deal s3 s4 s5 r3")) fails :too_many
  expect state.tree_heading("deal") == "OK 10004"
  state.accept("deal s3")
  state.accept("deal s3 s4 s5 r3")
  expect heard_by(state, "ann", after: 102) == "103 new r2, 104 new s3, 105 new r3"
  expect state.tree_heading("deal") == "OK 10008"

  // So do the places of a conversation that it merges.
  for words in ["a", "a b", "c", "c d", "c e", "deal a b j1"] { state.accept(words) }
  expect state.publish(mail_of("deal c e j2")) fails :too_many
  expect heard_by(state, "ann", after: 105) == "106 found a, 107 found b, 108 new j1"
  expect state.tree_heading("deal") == "OK 10011"
  expect state.tree_heading("c") == "OK 3"

  state.follow("bob", :conversation("r1"))
  heard = heard_by(state, "bob").split_text(", ").list()
  expect heard.size == 108 and heard.all(line => line.contains(" existing "))
}

test "a conversation may have 10,000 messages, and then not even a missing one can come" {
  var state = State.new()
  for i in 0..9_999 { state.accept("root reply{i}") }
  expect state.tree_heading("root") == "OK 10000"
  state.accept("root last")
  expect state.publish(mail_of("root next")) fails :too_many
  expect state.publish(mail_of("root")) fails :too_many
  expect state.publish(mail_of("root reply0")) == :duplicate
  expect state.tree_heading("root") == "OK 10001"
}

test "a conversation can't outgrow its limit, but its missing messages can still arrive" {
  var state = State.new()
  for words in ["a b c", "w x y z"] { _ = state.publish(mail_of(words), max_size: 4) }
  expect state.publish(mail_of("c d"), max_size: 4) == :new
  expect state.publish(mail_of("c x"), max_size: 4) fails :too_many
  expect state.publish(mail_of("d e f g h"), max_size: 4) fails :too_many
  expect state.publish(mail_of("a b"), max_size: 4) == :new
  expect state.conversations.places(state.conversations.label_of("a")).sorted()
    == ["a", "b", "c", "d"]
  expect not state.messages.has("h")
}

test "a full deal takes an ATTACH that adds up to three places" {
  var state = stuffed_deal()
  for words in ["a", "a b c", "w", "w x y z"] { state.accept(words) }
  expect state.attach("w", "deal") fails :too_many
  expect state.attach("deal", "z") fails :too_many
  expect state.tree_heading("w") == "OK 4" and state.tree_heading("deal") == "OK 10000"

  state.attach("a", "deal")
  state.attach("deal", "lost")
  expect heard_by(state, "ann", after: 101) == "102 found a, 103 found c"
  expect state.tree_heading("deal") == "OK 10004"
}

test "an ATTACH counts the messages that it merges, and adds none" {
  var state = State.new()
  for i in 0..9_997 { state.accept("root lost{i} reply{i}") }
  for words in ["root", "stray", "another"] { state.accept(words) }
  state.attach("stray", "root")
  state.accept("root last")

  // It has 10,000 messages now.
  expect state.publish(mail_of("root next")) fails :too_many
  expect state.attach("another", "root") fails :too_many
  state.attach("stray", "root")
  state.attach("root", "top")
  expect state.tree_heading("root") == "OK 19998"
}

test "a merge is accepted however many people are to hear of it" {
  set_time_limit(120s)
  var state = State.new()
  state.accept("m0")
  for i in 1..=1_000 { state.accept("m0 m{i}") }
  for i in 0..100 { state.follow("rep{i}", :conversation("order")) }

  state.accept("m0 order")
  state.accept("m0 order next")

  found = List.filled_by(1_001, i => "{i + 1} found m{i}")
  expected = "{found.join(", ")}, 1002 new order, 1003 new next"
  for i in 0..100 { expect heard_by(state, "rep{i}") == expected }
}

// ## Generated mail, under a small limit

test "no amount of made-up identifiers keeps a reply out of a deal that has few messages" (
  seed: u64,
) {
  var rng = random.new(seed), state = State.new(), arrived: List<Text> = ["deal"]
  limit = 12
  state.follow("ann", :conversation("deal"))
  state.accept("deal")

  // The stranger's mail may be refused.
  for junk in 0..rng.below(8) {
    made_up = List.filled_by(rng.below(limit), i => "fake{junk}.{i}")
    _ = state.publish(mail_of("deal {made_up.join(" ")} junk{junk}"), limit) catch _ { continue }
    arrived.push("junk{junk}")
  }

  // Each reply is below a message in the deal, with up to two lost ones between them.
  for number in arrived.size + 1..=limit {
    lost = List.filled_by(rng.below(3), i => "lost{number}.{i}")
    reply = mail_of("{arrived[rng.below(arrived.size)]} {lost.join(" ")} reply{number}")
    expect state.publish(reply, limit) == :new
    expect heard_by(state, "ann", after: number - 1) == "{number} new {reply.id}"
    arrived.push(reply.id)
  }
}

// The places that `mails` connect to `id`, worked out afresh.
fn connected(mails: [Mail], id: MessageId) -> Set<MessageId> {
  var found = Set.of([id])
  loop {
    size = found.size
    for mail in mails {
      named = mail.references.parent_chain
        + mail.references.other_chains.flat_map(chain => chain)
        + [mail.id]
      if named.any(other => found.has(other)) { found.extend(named) }
    }

    if found.size == size { return found }
  }
}

// The limit in the words of NOTES.md. An ATTACH is given as its reply again, with one reference.
fn should_accept(accepted: [Mail], mail: Mail, limit: Int) -> Bool {
  with_it = accepted + [mail]
  places = connected(with_it, mail.id)
  messages = places.count(id => with_it.any(other => other.id == id))
  places.size <= limit
    or (messages <= limit and places.any(id => places.size <= connected(accepted, id).size + 3))
}

test "mail is accepted just as a plain model says, whoever follows it" (seed: u64) {
  var rng = random.new(seed), state = State.new(), accepted = List<Mail>()
  limit = 1 + rng.below(8)
  for _ in 0..30 {
    ids = List.filled_by(7, _ => id_of("{rng.below(24)}"))
    if rng.below(3) == 0 {
      scope = if rng.below(2) == 0 { follows.Scope.branch } else { :conversation }
      state.follow("{rng.below(3)}", scope.on(ids[1]))
    }

    parent_chain = ids[1..5].first_items(rng.below(5)).filter(id => id != ids[0])
    other_chains = ids[5..].first_items(rng.below(3)).map(id => List.filled(1, id))
    mail = Mail { ..mail_of(ids[0]), references: References { parent_chain, other_chains } }
    if accepted.any(earlier => earlier.id == mail.id) {
      expect state.publish(mail, limit) == :duplicate
    } else if should_accept(accepted, mail, limit) {
      expect state.publish(mail, limit) == :new
      accepted.push(mail)
    } else {
      expect state.publish(mail, limit) fails :too_many
    }

    expect state.conversations.places(state.conversations.label_of(mail.id)).sorted()
      == connected(accepted, mail.id).keys().sorted()
  }
}

fn State.publish_or_attach(edit self, mail: Mail, limit: Int) {
  if @messages.has(mail.id) {
    @attach(mail.id, mail.references.parent_chain[0], limit)
  } else {
    published = @publish(mail, limit)
    expect published == :new
  }
}

test "an ATTACH, and the mail after it, are accepted just as a plain model says" (seed: u64) {
  var rng = random.new(seed), state = State.new(), accepted = List<Mail>()
  limit = 1 + rng.below(8)
  var numbers = List.filled_by(15, i => i + 1)
  rng.shuffle(edit numbers)
  for number in numbers {
    // A parent has a lower number, so there's no loop. It may be one that never comes.
    parent = id_of("{["", "", "lost"][rng.below(3)]}{rng.below(number)}")
    state.follow("{rng.below(3)}", :conversation(parent))

    // Most replies come without it first.
    for mail in [mail_of("{number}"), mail_of("{parent} {number}")].last_items(1 + rng.below(3)) {
      if should_accept(accepted, mail, limit) {
        state.publish_or_attach(mail, limit)
        accepted.push(mail)
      } else {
        expect state.publish_or_attach(mail, limit) fails :too_many
      }

      expect state.tree_heading(parent) == "OK {connected(accepted, parent).size}"
    }
  }
}
