// The terms in which state.stet's rules are claimed.
part of state

// Every change is proved to keep this true.
spec fn State.is_valid(self) -> Bool {
  @forest.has_no_loop()
    and @forest.stays_within(@conversations)
    and @follows.is_filed_by(@conversations)
}

pub proof fn new_state_is_valid() { claim State.new().is_valid() }

spec fn State.are_together(self, a: MessageId, b: MessageId) -> Bool {
  @conversations.label_of(a) == @conversations.label_of(b)
}

// Whether the mail, or one of its references, is in the same conversation as `id`.
spec fn State.is_named_by(self, id: MessageId, mail: Mail) -> Bool {
  @are_together(id, mail.id) or any reference in mail.references { @are_together(id, reference) }
}

// Whether the place `id` is in what this follow asks for.
spec fn State.covers(self, follow: Follow, id: MessageId) -> Bool {
  match follow.scope {
    :conversation => @are_together(id, follow.id)
    :branch => @forest.is_under(id, follow.id)
  }
}

// Whether the message has arrived, and the person has this follow, which covers it.
spec fn State.is_due(self, person: Person, follow: Follow, id: MessageId) -> Bool {
  @messages.row(id) is not none and @follows.has(person, follow) and @covers(follow, id)
}

// Whether each notice since `before` is due to its person, on account of the follow that it names.
spec fn State.adds_only_due_notices(self, before: Notices) -> Bool {
  every key: (Person, MessageId) {
    if before.told.row(key) is none and @notices.told.row(key) is some(notice) {
      @is_due(key.0, notice.follow, key.1)
    }
  }
}

// Whether each notice since `before` is one that `to_tell` lists, of a message that has arrived.
spec fn State.adds_only_notices_of(self, to_tell: Audience, before: Notices) -> Bool {
  every key: (Person, MessageId) {
    if before.told.row(key) is none and @notices.told.row(key) is some(notice) {
      @messages.row(key.1) is not none and audience.lists(to_tell, key.0, notice.follow, key.1)
    }
  }
}
