// Which mail a large conversation has room for. A stranger may have filled it with places for
// messages that will never come.
import ./follows { Follow }
import ./mail { Mail, MessageId, Summary }
import ./replies
import ./state { State }

fn id_of(name: Str) -> MessageId { MessageId.of(name) else panic("it isn't an identifier") }

// A mail is written as its references and then its own identifier.
fn mail_of(words: Str) -> Mail {
  var references = words.words().map(id_of)
  id = references.pop() else panic("a mail has an identifier")
  Mail { id, references, summary: Summary { date: "", from: "", subject: "Deal" } }
}

fn State.accept(edit self, words: Str) { expect @publish(mail_of(words)) == :new }

fn State.tree_heading(self, id: MessageId) -> Text { replies.tree(self, id).cut('\n').0 }

fn State.heard(self, person: Str, after: Size) -> List<Text> {
  notices = @notices.after(person, after, 1_000)
  notices.map(((id, notice)) => "{notice.number} {notice.reason.name} {id}")
}

// Ann follows the deal, which has 101 messages and 10,000 places.
fn stuffed_deal() -> State {
  var state = State.new()
  state.follow("ann", Follow { scope: :conversation, id: "deal" })
  state.accept("deal")
  for junk in 0..100 {
    made_up = List.filled_by(if junk == 0 { 98 } else { 99 }, i => "fake{junk}.{i}")
    state.accept("deal {made_up.join(" ")} junk{junk}")
  }

  expect state.tree_heading("deal") == "OK 10000"
  expect state.notices.latest_number("ann") == 101
  state
}

test "a deal that's full of made-up identifiers takes mail that adds up to three places" {
  var state = stuffed_deal()
  state.accept("deal r1")
  expect state.heard("ann", after: 101) == ["102 new r1"]
  expect state.tree_heading("deal") == "OK 10001"

  // Newly held places count, so a mail may fit once one of its parents has come.
  state.accept("deal s1 s2 r2")
  expect state.publish(mail_of("deal s3 s4 s5 r3")) fails :too_many
  expect state.tree_heading("deal") == "OK 10004"
  state.accept("deal s3")
  state.accept("deal s3 s4 s5 r3")
  expect state.heard("ann", after: 102) == ["103 new r2", "104 new s3", "105 new r3"]
  expect state.tree_heading("deal") == "OK 10008"

  // So do the places of a conversation that it merges.
  for words in ["a", "a b", "c", "c d", "c e", "deal a b j1"] { state.accept(words) }
  expect state.publish(mail_of("deal c e j2")) fails :too_many
  expect state.heard("ann", after: 105) == ["106 found a", "107 found b", "108 new j1"]
  expect state.tree_heading("deal") == "OK 10011"
  expect state.tree_heading("c") == "OK 3"

  state.follow("bob", Follow { scope: :conversation, id: "r1" })
  heard = state.heard("bob", after: 0)
  expect heard.size == 108 and heard.all(line => line.contains(" existing "))
}

test "a conversation may have 10,000 messages, and then not even a missing one can come" {
  var state = State.new()
  for i in 0..9_999 { state.accept("root reply{i}") }
  expect state.tree_heading("root") == "OK 10000"
  state.accept("root last")
  expect state.publish(mail_of("root next")) fails :too_many
  expect state.publish(mail_of("root")) fails :too_many
  expect state.publish(mail_of("root reply0")) == :duplicate
  expect state.tree_heading("root") == "OK 10001"
}
