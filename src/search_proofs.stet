// The terms in which search.stet's claims are made.
part of search

// Whether the message has arrived, and is in the conversation `label`.
spec fn is_in(
  messages: Messages,
  conversations: Conversations,
  id: MessageId,
  label: Label,
) -> Bool {
  messages.row(id) is not none and conversations.label_of(id) == label
}

pub spec fn has_message(messages: Messages, conversations: Conversations, label: Label) -> Bool {
  any id: MessageId { is_in(messages, conversations, id, label) }
}

// The word's case has been folded.
spec fn shows(message: Message, word: Text) -> Bool {
  unicode.fold_simple(message.summary.from).contains(word)
    or unicode.fold_simple(message.summary.subject).contains(word)
}

spec fn mentions(
  messages: Messages,
  conversations: Conversations,
  label: Label,
  word: Text,
) -> Bool {
  opaque
  any id: MessageId {
    messages.row(id) is some(message)
      and conversations.label_of(id) == label
      and shows(message, word)
  }
}

// Whether the tally has the last message to arrive in the conversation.
spec fn has_latest(
  messages: Messages,
  conversations: Conversations,
  label: Label,
  tally: Tally,
) -> Bool {
  conversations.label_of(tally.latest) == label
    and messages.row(tally.latest)?.arrival == tally.latest_arrival
    and every id: MessageId {
      if messages.row(id) is some(message) and conversations.label_of(id) == label {
        message.arrival <= tally.latest_arrival
      }
    }
}

spec fn is_latest_first(matches: [Match]) -> Bool {
  every i in 1..matches.size {
    matches[i - 1].value.latest_arrival >= matches[i].value.latest_arrival
  }
}

// Whether all that the tally says is true of some message in the conversation.
spec fn Tally.is_drawn_from(
  self,
  messages: Messages,
  conversations: Conversations,
  label: Label,
  wanted: [Text],
) -> Bool {
  conversations.label_of(@latest) == label
    and messages.row(@latest)?.arrival == @latest_arrival
    and @has_word.size == wanted.size
    and every i, word in wanted {
      if @has_word[i] { mentions(messages, conversations, label, word) }
    }
}

spec fn Tally.takes_in(self, message: Message, wanted: [Text]) -> Bool {
  message.arrival <= @latest_arrival and @has_word.size == wanted.size and every i, word in wanted {
    if shows(message, word) { @has_word[i] }
  }
}

// Whether the conversation has a message that the person's follows cover, or one that they don't.
pub spec fn has_one(state: State, person: Person, label: Label, is_followed: Bool) -> Bool {
  opaque
  any id: MessageId {
    is_in(state.messages, state.conversations, id, label)
      and state.is_followed(person, id) == is_followed
  }
}

pub spec fn true_coverage(state: State, person: Person, label: Label) -> Coverage {
  if not has_one(state, person, label, is_followed: true) { return :unfollowed }
  if has_one(state, person, label, is_followed: false) { :partly } else { :followed }
}
