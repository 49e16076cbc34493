// The terms in which state.stet's rules are claimed.
part of state

// Every change is proved to keep this true.
spec fn State.is_valid(self) -> Bool {
  @forest.has_no_loop() and @follows.is_filed_by(@conversations)
}

pub proof fn new_state_is_valid() { claim State.new().is_valid() }

spec fn State.are_together(self, a: MessageId, b: MessageId) -> Bool {
  @conversations.label_of(a) == @conversations.label_of(b)
}

// Whether the mail, or one of its references, is in the same conversation as `id`.
spec fn State.is_named_by(self, id: MessageId, mail: Mail) -> Bool {
  @are_together(id, mail.id) or any reference in mail.references { @are_together(id, reference) }
}
