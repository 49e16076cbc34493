// The terms in which state.stet's rules are claimed.
part of state

// Every change is proved to keep this true.
pub spec fn State.is_valid(self) -> Bool { @is_consistent() and @has_told_all_due() }

// This much holds even before a change has made its notices.
spec fn State.is_consistent(self) -> Bool {
  @forest.has_no_loop()
    and @forest.own_links_stand_alone()
    and @forest.stays_within(@conversations)
    and @follows.is_filed_by(@conversations)
    and @follows.has_exact_reach(@messages, @conversations)
    and @notices.is_numbered()
}

pub proof fn new_state_is_valid() { claim State.new().is_valid() }

spec fn State.are_together(self, a: MessageId, b: MessageId) -> Bool {
  @conversations.label_of(a) == @conversations.label_of(b)
}

// What the test for room says of these references. A message that has arrived isn't counted again.
spec fn State.has_room_for(self, id: MessageId, references: References, max_size: Int) -> Bool {
  joined = references.places_with(id)
  new_messages = if @messages.has(id) { 0 } else { 1 }
  capacity.room_for(joined, new_messages, @conversations, @messages, @message_counts, max_size)
    != :full
}

spec fn refers_to(references: References, id: MessageId) -> Bool {
  references.parent_chain.has(id) or any chain in references.other_chains { chain.has(id) }
}

// Whether `id`, or one of its references, is in the same conversation as `place`.
spec fn State.is_named_by(self, place: MessageId, id: MessageId, references: References) -> Bool {
  @are_together(place, id) or any earlier: MessageId {
    refers_to(references, earlier) and @are_together(place, earlier)
  }
}

// Whether no conversation has been split, and none joined but those of `id` and its references.
spec fn State.joins_only(self, before: State, id: MessageId, references: References) -> Bool {
  every a: MessageId {
    every b: MessageId {
      if before.are_together(a, b) {
        @are_together(a, b)
      } else if @are_together(a, b) {
        before.is_named_by(a, id, references) and before.is_named_by(b, id, references)
      } else {
        true
      }
    }
  }
}

// Whether each message that had a parent from its header or an ATTACH is still directly under it.
spec fn State.keeps_parents(self, before: State) -> Bool {
  every id: MessageId {
    if before.messages.row(id) is not none and before.forest.own_parent(id) is some(parent) {
      @forest.own_parent(id) == parent
    }
  }
}

spec fn State.has_written(self, customer: Customer, label: Label) -> Bool {
  messages.has_written(@messages, @conversations, customer, label)
}

// Whether the place `id` is in what this follow asks for.
spec fn State.covers(self, follow: Follow, id: MessageId) -> Bool {
  match follow {
    :conversation(named) => @are_together(id, named)
    :branch(top) => @forest.is_under(id, top)
    :customer(customer) => @has_written(customer, @conversations.label_of(id))
  }
}

// Whether the message has arrived, and the person has this follow, which covers it.
spec fn State.is_due(self, person: Person, follow: Follow, id: MessageId) -> Bool {
  @messages.row(id) is not none and @follows.has(person, follow) and @covers(follow, id)
}

pub spec fn State.is_followed(self, person: Person, id: MessageId) -> Bool {
  opaque
  any follow: Follow { @is_due(person, follow, id) }
}

// The follows that are filed under a conversation are the ones that cover its messages.
pub proof fn followed_as_filed(state: State, person: Person, label: Label) {
  claim every id: MessageId {
    if state.is_valid()
        and state.messages.row(id) is not none
        and state.conversations.label_of(id) == label {
      state.is_followed(person, id) == any follow: Follow {
        state.follows.is_filed(person, follow, label)
          and if follow is :branch(top) { state.forest.is_under(id, top) }
      }
    }
  }

  prove every id: MessageId, top: MessageId {
    if state.is_valid() and state.forest.is_under(id, top) { state.are_together(id, top) }
  } by {
    forest.branch_is_in_conversation(state.forest, state.conversations, id, top)
  }
}

// Whether each notice since `before` is due to its person, on account of the follow that it names.
spec fn State.adds_only_due_notices(self, before: Notices) -> Bool {
  every key: (Person, MessageId) {
    if before.told.row(key) is none and @notices.told.row(key) is some(notice) {
      @is_due(key.0, notice.follow, key.1)
    }
  }
}

// Whether each notice since `before` is one that `to_tell` lists, of a message that has arrived.
spec fn State.adds_only_notices_of(self, to_tell: Audience, before: Notices) -> Bool {
  every key: (Person, MessageId) {
    if before.told.row(key) is none and @notices.told.row(key) is some(notice) {
      @messages.row(key.1) is not none and audience.lists(to_tell, key.0, notice.follow, key.1)
    }
  }
}

// Whether everyone has a notice of every message in what they follow.
spec fn State.has_told_all_due(self) -> Bool {
  every person: Person, follow: Follow, id: MessageId {
    if @is_due(person, follow, id) { @notices.has_told(person, id) }
  }
}

// Whether nothing has changed but this person's own follows and notices.
spec fn State.is_same_for_others(self, before: State, person: Person) -> Bool {
  identical(self, State { ..before, follows: @follows, notices: @notices })
    and @follows.is_same_for_others(before.follows, person)
    and @notices.is_same_for_others(before.notices, person)
}

// ## Why the audience of a mail or an ATTACH has everyone who is due a notice

// What `State.merge_and_thread` works out, under the names that it has there.
spec data Threading {
  merge: Merge,
  label: Label,
  merged: Follows,
  moved: List<MessageId>,
  changed: Set<MessageId>,
  of_merge: Audience,
  to_tell: Audience,
}

spec fn has_merged(
  after: Conversations,
  before: Conversations,
  parts: [Label],
  label: Label,
) -> Bool {
  parts.has(label) and every place: MessageId {
    after.label_of(place)
      == if parts.has(before.label_of(place)) { label } else { before.label_of(place) }
  }
}

// Whether the messages are those of `before`, and perhaps `id`, which `new_customers` have sent.
spec fn State.has_saved(self, before: State, id: MessageId, new_customers: [Customer]) -> Bool {
  @messages.differs_only_at(before.messages, id) and every customer: Customer {
    messages.is_from(@messages, id, customer)
      == (messages.is_from(before.messages, id, customer) or new_customers.has(customer))
  }
}

// Whether this is `before` once the message has been saved, merged and threaded.
spec fn State.is_after_threading(self, before: State, done: Threading) -> Bool {
  @has_saved(before, done.merge.id, done.merge.new_customers)
    and has_merged(@conversations, before.conversations, done.merge.parts, done.label)
    and @conversations.label_of(done.merge.id) == done.label
    and @follows.has_same_follows(before.follows)
    and done.merged.has_same_follows(before.follows)
    and done.merged.has_moved_reach(before.follows, done.merge.parts, done.label)
    and @follows.has_extended_reach(done.merged, done.label, done.merge.new_customers)
    and @follows.is_filed_by(@conversations)
    and @forest.stays_within(@conversations)
    and @forest.gains_links_only_at(before.forest, done.moved)
    and forest.are_with(@conversations, done.moved, done.merge.id)
    and every id: MessageId {
      done.changed.has(id) == (id == done.merge.id or done.moved.has(id))
    }
}

// What audience.stet claims of the audience that it has worked out.
spec fn State.has_audience(self, before: State, done: Threading) -> Bool {
  audience.is_about_merge(done.of_merge, before.conversations, before.follows, done.merge)
    and audience.has_all_of_merge(
      done.of_merge, before.conversations, before.follows, done.merge, done.merge.parts,
    )
    and audience.has_only_followers(done.of_merge, before.follows, done.merge)
    and audience.adds_only_branches(done.to_tell, done.of_merge, @forest, @follows)
    and audience.has_all_of_branches(
      done.to_tell, done.of_merge, @forest, @follows, done.label, done.changed,
    )
    and audience.has_all_news_of(done.to_tell, done.of_merge)
}

// Whether `to_tell` has only what people follow, and has all that's due and hasn't been `told`.
spec fn State.is_exact_audience(self, told: Notices, to_tell: Audience) -> Bool {
  (every person: Person, follow: Follow, id: MessageId {
    if audience.lists(to_tell, person, follow, id) {
      @follows.has(person, follow) and @covers(follow, id)
    }
  })
    and every person: Person, follow: Follow, id: MessageId {
      if @is_due(person, follow, id) {
        told.has_told(person, id) or audience.tells(to_tell, person, id)
      }
    }
}

// The merged conversation has the customers of all its parts, and the new ones.
proof fn customers_are_merged(before: State, after: State, done: Threading) {
  require after.is_after_threading(before, done)
  claim every customer: Customer, label: Label {
    if label != done.label {
      after.has_written(customer, label)
        == (before.has_written(customer, label) and not done.merge.parts.has(label))
    }
  }

  claim every customer: Customer {
    after.has_written(customer, done.label)
      == (done.merge.new_customers.has(customer)
        or any part in done.merge.parts { before.has_written(customer, part) })
  }

  prove every customer: Customer, id: MessageId {
    if messages.is_from(before.messages, id, customer) {
      messages.is_from(after.messages, id, customer)
        and after.has_written(customer, after.conversations.label_of(id))
    }
  }
}

proof fn reach_stays_exact(before: State, after: State, done: Threading) {
  require before.is_valid(), after.is_after_threading(before, done)
  claim after.follows.has_exact_reach(after.messages, after.conversations)

  customers_are_merged(before, after, done)
}

// Whoever follows one of the merged parts has heard, or will hear, of every message in them all.
proof fn merge_misses_nobody(
  before: State,
  merge: Merge,
  of_merge: Audience,
  person: Person,
  id: MessageId,
) {
  require before.is_valid(), audience.follows_merge(before.follows, person, merge)
  require audience.has_all_of_merge(
    of_merge, before.conversations, before.follows, merge, merge.parts,
  )
  require id == merge.id
    or (before.messages.row(id) is not none and merge.parts.has(before.conversations.label_of(id)))
  claim before.notices.has_told(person, id) or audience.tells(of_merge, person, id)
  prove every follow: Follow {
    if id != merge.id and audience.follows_one_of(before.follows, person, follow, [
      before.conversations.label_of(id),
    ]) {
      before.is_due(person, follow, id)
    }
  }
}

proof fn nobody_is_missed(
  before: State,
  after: State,
  done: Threading,
  person: Person,
  follow: Follow,
  id: MessageId,
) {
  require before.is_valid(),
    after.is_after_threading(before, done),
    after.has_audience(before, done)
  require after.is_due(person, follow, id)
  claim before.notices.has_told(person, id) or audience.tells(done.to_tell, person, id)

  customers_are_merged(before, after, done)
  match follow {
    :conversation(_) | :customer(_) => if after.conversations.label_of(id) == done.label {
      prove audience.follows_merge(before.follows, person, done.merge)
      merge_misses_nobody(before, done.merge, done.of_merge, person, id)
    } else {
      prove before.is_due(person, follow, id)
    }
    :branch(top) => {
      prove every place in done.moved { done.changed.keys().has(place) }
      forest.branch_grows_at_changes(before.forest, after.forest, done.changed, id, top)
      if after.forest.has_change_between(id, top, done.changed) {
        forest.branch_is_in_conversation(after.forest, after.conversations, id, top)
        prove every place: MessageId {
          if done.changed.has(place) and after.forest.is_under(id, place) {
            after.conversations.label_of(id) == done.label
          }
        }

        // Someone who follows the whole merge is left out of the branches' audience.
        if done.of_merge.has(person) {
          merge_misses_nobody(before, done.merge, done.of_merge, person, id)
        }
      }
    }
  }
}

proof fn audience_is_exact(before: State, after: State, done: Threading) {
  require before.is_valid(),
    after.is_after_threading(before, done),
    after.has_audience(before, done)
  claim after.is_exact_audience(before.notices, done.to_tell)

  customers_are_merged(before, after, done)
  prove every person: Person, follow: Follow, id: MessageId {
    if after.is_due(person, follow, id) {
      before.notices.has_told(person, id) or audience.tells(done.to_tell, person, id)
    }
  } by {
    if after.is_due(person, follow, id) {
      nobody_is_missed(before, after, done, person, follow, id)
    }
  }
}
