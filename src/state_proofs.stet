// The terms in which state.stet's rules are claimed.
part of state

// Every change is proved to keep this true.
pub spec fn State.is_valid(self) -> Bool {
  @forest.has_no_loop()
    and @forest.own_links_stand_alone()
    and @forest.stays_within(@conversations)
    and @follows.is_filed_by(@conversations)
    and @follows.has_exact_reach(@messages, @conversations)
    and @notices.is_numbered()
    and @has_told_all_due()
}

pub proof fn new_state_is_valid() { claim State.new().is_valid() }

spec fn State.are_together(self, a: MessageId, b: MessageId) -> Bool {
  @conversations.label_of(a) == @conversations.label_of(b)
}

// What the test for room says of these references. A message that has arrived isn't counted again.
spec fn State.has_room_for(self, id: MessageId, references: References, max_size: Int) -> Bool {
  joined = references.places_with(id)
  new_messages = if @messages.has(id) { 0 } else { 1 }
  capacity.room_for(joined, new_messages, @conversations, @messages, @message_counts, max_size)
    != :full
}

spec fn refers_to(mail: Mail, id: MessageId) -> Bool {
  mail.references.parent_chain.has(id)
    or any chain in mail.references.other_chains { chain.has(id) }
}

// Whether the mail, or a message that it refers to, is in the same conversation as `id`.
spec fn State.is_named_by(self, id: MessageId, mail: Mail) -> Bool {
  @are_together(id, mail.id)
    or any earlier: MessageId { refers_to(mail, earlier) and @are_together(id, earlier) }
}

// Whether no conversation has been split, and none has been joined that the mail doesn't name.
spec fn State.joins_only(self, before: State, mail: Mail) -> Bool {
  every a: MessageId {
    every b: MessageId {
      if before.are_together(a, b) {
        @are_together(a, b)
      } else if @are_together(a, b) {
        before.is_named_by(a, mail) and before.is_named_by(b, mail)
      } else {
        true
      }
    }
  }
}

// Whether each message that had a parent from its header or an ATTACH is still directly under it.
spec fn State.keeps_parents(self, before: State) -> Bool {
  every id: MessageId {
    if before.messages.row(id) is not none and before.forest.own_parent(id) is some(parent) {
      @forest.own_parent(id) == parent
    }
  }
}

spec fn State.has_written(self, customer: Customer, label: Label) -> Bool {
  messages.has_written(@messages, @conversations, customer, label)
}

// Whether the place `id` is in what this follow asks for.
spec fn State.covers(self, follow: Follow, id: MessageId) -> Bool {
  match follow {
    :conversation(named) => @are_together(id, named)
    :branch(top) => @forest.is_under(id, top)
    :customer(customer) => @has_written(customer, @conversations.label_of(id))
  }
}

// Whether the message has arrived, and the person has this follow, which covers it.
spec fn State.is_due(self, person: Person, follow: Follow, id: MessageId) -> Bool {
  @messages.row(id) is not none and @follows.has(person, follow) and @covers(follow, id)
}

pub spec fn State.is_followed(self, person: Person, id: MessageId) -> Bool {
  opaque
  any follow: Follow { @is_due(person, follow, id) }
}

// The follows that are filed under a conversation are the ones that cover its messages.
pub proof fn followed_as_filed(state: State, person: Person, label: Label) {
  claim every id: MessageId {
    if state.is_valid()
        and state.messages.row(id) is not none
        and state.conversations.label_of(id) == label {
      state.is_followed(person, id) == any follow: Follow {
        state.follows.is_filed(person, follow, label)
          and if follow is :branch(top) { state.forest.is_under(id, top) }
      }
    }
  }

  prove every id: MessageId, top: MessageId {
    if state.is_valid() and state.forest.is_under(id, top) { state.are_together(id, top) }
  } by {
    forest.branch_is_in_conversation(state.forest, state.conversations, id, top)
  }
}

// Whether each notice since `before` is due to its person, on account of the follow that it names.
spec fn State.adds_only_due_notices(self, before: Notices) -> Bool {
  every key: (Person, MessageId) {
    if before.told.row(key) is none and @notices.told.row(key) is some(notice) {
      @is_due(key.0, notice.follow, key.1)
    }
  }
}

// Whether each notice since `before` is one that `to_tell` lists, of a message that has arrived.
spec fn State.adds_only_notices_of(self, to_tell: Audience, before: Notices) -> Bool {
  every key: (Person, MessageId) {
    if before.told.row(key) is none and @notices.told.row(key) is some(notice) {
      @messages.row(key.1) is not none and audience.lists(to_tell, key.0, notice.follow, key.1)
    }
  }
}

// Whether everyone has a notice of every message in what they follow.
spec fn State.has_told_all_due(self) -> Bool {
  every person: Person, follow: Follow, id: MessageId {
    if @is_due(person, follow, id) { @notices.has_told(person, id) }
  }
}

// Whether nothing has changed but this person's own follows and notices.
spec fn State.is_same_for_others(self, before: State, person: Person) -> Bool {
  identical(self, State { ..before, follows: @follows, notices: @notices })
    and @follows.is_same_for_others(before.follows, person)
    and @notices.is_same_for_others(before.notices, person)
}

// ## Why a mail's audience has everyone who is due a notice

// What `State.take_in` works out for a mail, under the names that it has there.
spec data Threading {
  mail: Mail,
  parts: List<Label>,
  label: Label,
  merged: Follows,
  moved: List<MessageId>,
  changed: Set<MessageId>,
  of_merge: Audience,
  to_tell: Audience,
}

spec fn has_merged(
  after: Conversations,
  before: Conversations,
  parts: [Label],
  label: Label,
) -> Bool {
  parts.has(label) and every place: MessageId {
    after.label_of(place)
      == if parts.has(before.label_of(place)) { label } else { before.label_of(place) }
  }
}

// Whether this is `before` once the mail has been saved, merged and threaded.
spec fn State.is_after_mail(self, before: State, done: Threading) -> Bool {
  @messages.differs_only_at(before.messages, done.mail.id)
    and (before.messages.row(done.mail.id) is none or identical(@messages, before.messages))
    and (every customer: Customer {
      messages.is_from(@messages, done.mail.id, customer) == done.mail.customers.has(customer)
    })
    and has_merged(@conversations, before.conversations, done.parts, done.label)
    and @conversations.label_of(done.mail.id) == done.label
    and @follows.has_same_follows(before.follows)
    and done.merged.has_same_follows(before.follows)
    and done.merged.has_moved_reach(before.follows, done.parts, done.label)
    and @follows.has_extended_reach(done.merged, done.label, done.mail.customers)
    and @follows.is_filed_by(@conversations)
    and @forest.stays_within(@conversations)
    and @forest.gains_links_only_at(before.forest, done.moved)
    and forest.are_with(@conversations, done.moved, done.mail.id)
    and every id: MessageId {
      done.changed.has(id) == (id == done.mail.id or done.moved.has(id))
    }
}

// What audience.stet claims of the audience that it has worked out.
spec fn State.has_audience(self, before: State, done: Threading) -> Bool {
  audience.is_about_merge(
    done.of_merge, before.conversations, before.follows, done.parts, done.mail,
  )
    and audience.has_all_of_merge(
      done.of_merge, before.conversations, before.follows, done.parts, done.parts, done.mail,
    )
    and audience.has_only_followers(done.of_merge, before.follows, done.parts, done.mail)
    and audience.adds_only_branches(done.to_tell, done.of_merge, @forest, @follows)
    and audience.has_all_of_branches(
      done.to_tell, done.of_merge, @forest, @follows, done.label, done.changed,
    )
    and audience.has_all_news_of(done.to_tell, done.of_merge)
}

// Whether `to_tell` has only what people follow, and has all that's due and hasn't been `told`.
spec fn State.is_exact_audience(self, told: Notices, to_tell: Audience) -> Bool {
  (every person: Person, follow: Follow, id: MessageId {
    if audience.lists(to_tell, person, follow, id) {
      @follows.has(person, follow) and @covers(follow, id)
    }
  })
    and every person: Person, follow: Follow, id: MessageId {
      if @is_due(person, follow, id) {
        told.has_told(person, id) or audience.tells(to_tell, person, id)
      }
    }
}

// The merged conversation has the customers of all its parts, and the mail's own.
proof fn customers_are_merged(before: State, after: State, done: Threading) {
  require after.is_after_mail(before, done)
  claim every customer: Customer, label: Label {
    if label != done.label {
      after.has_written(customer, label)
        == (before.has_written(customer, label) and not done.parts.has(label))
    }
  }

  claim every customer: Customer {
    after.has_written(customer, done.label)
      == (done.mail.customers.has(customer)
        or any part in done.parts { before.has_written(customer, part) })
  }

  prove every customer: Customer, id: MessageId {
    if messages.is_from(before.messages, id, customer) {
      messages.is_from(after.messages, id, customer)
        and after.has_written(customer, after.conversations.label_of(id))
    }
  }
}

proof fn reach_stays_exact(before: State, after: State, done: Threading) {
  require before.is_valid(), after.is_after_mail(before, done)
  claim after.follows.has_exact_reach(after.messages, after.conversations)

  customers_are_merged(before, after, done)
}

// Whoever follows one of the merged parts has heard, or will hear, of every message in them all.
proof fn merge_misses_nobody(
  before: State,
  mail: Mail,
  parts: [Label],
  of_merge: Audience,
  person: Person,
  id: MessageId,
) {
  require before.is_valid(), audience.follows_merge(before.follows, person, parts, mail)
  require audience.has_all_of_merge(
    of_merge, before.conversations, before.follows, parts, parts, mail,
  )
  require id == mail.id
    or (before.messages.row(id) is not none and parts.has(before.conversations.label_of(id)))
  claim before.notices.has_told(person, id) or audience.tells(of_merge, person, id)
  prove every follow: Follow {
    if id != mail.id and audience.follows_one_of(before.follows, person, follow, [
      before.conversations.label_of(id),
    ]) {
      before.is_due(person, follow, id)
    }
  }
}

proof fn nobody_is_missed(
  before: State,
  after: State,
  done: Threading,
  person: Person,
  follow: Follow,
  id: MessageId,
) {
  require before.is_valid(), after.is_after_mail(before, done), after.has_audience(before, done)
  require after.is_due(person, follow, id)
  claim before.notices.has_told(person, id) or audience.tells(done.to_tell, person, id)

  customers_are_merged(before, after, done)
  match follow {
    :conversation(_) | :customer(_) => if after.conversations.label_of(id) == done.label {
      prove audience.follows_merge(before.follows, person, done.parts, done.mail)
      merge_misses_nobody(before, done.mail, done.parts, done.of_merge, person, id)
    } else {
      prove before.is_due(person, follow, id)
    }
    :branch(top) => {
      prove every place in done.moved { done.changed.keys().has(place) }
      forest.branch_grows_at_changes(before.forest, after.forest, done.changed, id, top)
      if after.forest.has_change_between(id, top, done.changed) {
        forest.branch_is_in_conversation(after.forest, after.conversations, id, top)
        prove every place: MessageId {
          if done.changed.has(place) and after.forest.is_under(id, place) {
            after.conversations.label_of(id) == done.label
          }
        }

        if done.of_merge.has(person) {
          merge_misses_nobody(before, done.mail, done.parts, done.of_merge, person, id)
        }
      }
    }
  }
}

proof fn audience_is_exact(before: State, after: State, done: Threading) {
  require before.is_valid(), after.is_after_mail(before, done), after.has_audience(before, done)
  claim after.is_exact_audience(before.notices, done.to_tell)

  customers_are_merged(before, after, done)
  prove every person: Person, follow: Follow, id: MessageId {
    if after.is_due(person, follow, id) {
      before.notices.has_told(person, id) or audience.tells(done.to_tell, person, id)
    }
  } by {
    if after.is_due(person, follow, id) {
      nobody_is_missed(before, after, done, person, follow, id)
    }
  }
}
