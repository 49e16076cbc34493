// What the tests of the saved state share.
import ./mail { Mail, Summary }
import ./message_id { MessageId }
import ./references { References }
import ./state { State }

pub fn id_of(name: Str) -> MessageId { MessageId.of(name) else panic("it isn't an identifier") }

// A mail is written as its references and then its own identifier. All have the same subject.
pub fn mail_of(words: Str) -> Mail {
  var parent_chain = words.words().map(id_of)
  id = parent_chain.pop() else panic("a mail has an identifier")
  summary = Summary { date: "", from: "", subject: "Deal" }
  Mail { id, references: References { parent_chain }, summary }
}

// Lists a person's notices after a number, as in "2 found b, 3 new c".
pub fn heard_by(state: State, person: Str, after: Size = 0) -> Text {
  notices = state.notices.after(person, after, 10_000)
  notices.map(((id, notice)) => "{notice.number} {notice.reason.name} {id}").join(", ")
}
