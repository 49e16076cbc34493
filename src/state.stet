// All that the broker saves, and the rules that every change to it has to follow.
import server/saved_state
import server/store
import ./mail { Mail, MessageId, Summary }

// `arrival` counts the messages from 1, in the order that they were published.
pub data Message { arrival: Int, summary: Summary }

pub type State { messages: store.Table<MessageId, Message> = store.Table() }

pub State is store.Tables

pub const database = saved_state.Database<State>.new()

pub State is saved_state.Stored {
  // This runs after every change, and nothing is saved if a rule is broken.
  fn rules(before: State, after: State, edit tx: saved_state.Tx) {
    messages_are_fixed = after.messages.all_old_rows(before.messages, _ => false)
    tx.guard_rule("a message is never changed or removed", messages_are_fixed)
  }
}

pub type Published = new | duplicate

pub fn State.publish(edit self, mail: Mail) -> Published {
  if @messages.has(mail.id) { return :duplicate }
  @messages.insert(mail.id, Message { arrival: @messages.size() + 1, summary: mail.summary })
  :new
}
