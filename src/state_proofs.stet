// The terms in which state.stet's rules are claimed.
part of state

// Every change is proved to keep this true.
spec fn State.is_valid(self) -> Bool {
  @forest.has_no_loop()
    and @forest.stays_within(@conversations)
    and @follows.is_filed_by(@conversations)
    and @notices.is_numbered()
    and @has_told_all_due()
}

pub proof fn new_state_is_valid() { claim State.new().is_valid() }

spec fn State.are_together(self, a: MessageId, b: MessageId) -> Bool {
  @conversations.label_of(a) == @conversations.label_of(b)
}

// Whether the mail, or one of its references, is in the same conversation as `id`.
spec fn State.is_named_by(self, id: MessageId, mail: Mail) -> Bool {
  @are_together(id, mail.id) or any reference in mail.references { @are_together(id, reference) }
}

// Whether the place `id` is in what this follow asks for.
spec fn State.covers(self, follow: Follow, id: MessageId) -> Bool {
  match follow.scope {
    :conversation => @are_together(id, follow.id)
    :branch => @forest.is_under(id, follow.id)
  }
}

// Whether the message has arrived, and the person has this follow, which covers it.
spec fn State.is_due(self, person: Person, follow: Follow, id: MessageId) -> Bool {
  @messages.row(id) is not none and @follows.has(person, follow) and @covers(follow, id)
}

// Whether each notice since `before` is due to its person, on account of the follow that it names.
spec fn State.adds_only_due_notices(self, before: Notices) -> Bool {
  every key: (Person, MessageId) {
    if before.told.row(key) is none and @notices.told.row(key) is some(notice) {
      @is_due(key.0, notice.follow, key.1)
    }
  }
}

// Whether each notice since `before` is one that `to_tell` lists, of a message that has arrived.
spec fn State.adds_only_notices_of(self, to_tell: Audience, before: Notices) -> Bool {
  every key: (Person, MessageId) {
    if before.told.row(key) is none and @notices.told.row(key) is some(notice) {
      @messages.row(key.1) is not none and audience.lists(to_tell, key.0, notice.follow, key.1)
    }
  }
}

// Whether everyone has a notice of every message in what they follow.
spec fn State.has_told_all_due(self) -> Bool {
  every person: Person, follow: Follow, id: MessageId {
    if @is_due(person, follow, id) { @notices.has_told(person, id) }
  }
}

// Whether nothing has changed but this person's own follows and notices.
spec fn State.is_same_for_others(self, before: State, person: Person) -> Bool {
  identical(self, State { ..before, follows: @follows, notices: @notices })
    and @follows.is_same_for_others(before.follows, person)
    and @notices.is_same_for_others(before.notices, person)
}

// ## Why a mail's audience has everyone who is due a notice

// Whether this is `before` once the mail `id` has merged `parts` and has changed those places.
spec fn State.is_after_mail(
  self,
  before: State,
  id: MessageId,
  parts: [Label],
  label: Label,
  changed: Set<MessageId>,
) -> Bool {
  (every other: MessageId {
    other == id or @messages.row(other) is none or before.messages.row(other) is not none
  })
    and (every place: MessageId {
      @conversations.label_of(place)
        == if parts.has(before.conversations.label_of(place)) {
          label
        } else {
          before.conversations.label_of(place)
        }
    })
    and (every place: MessageId {
      not changed.has(place) or @conversations.label_of(place) == label
    })
    and parts.has(label)
    and changed.has(id)
    and @follows.has_same_follows(before.follows)
    and @follows.is_filed_by(@conversations)
    and @forest.stays_within(@conversations)
    and @forest.gains_links_only_at(before.forest, changed.keys())
}

// Whoever follows one of the merged parts has heard, or will hear, of every message in them all.
proof fn merge_misses_nobody(
  before: State,
  mail_id: MessageId,
  parts: [Label],
  of_merge: Audience,
  person: Person,
  id: MessageId,
) {
  require before.is_valid(), audience.follows_any(before.follows, person, parts)
  require audience.has_all_of_merge(
    of_merge, before.conversations, before.follows, parts, parts, mail_id,
  )
  require id == mail_id
    or (before.messages.row(id) is not none and parts.has(before.conversations.label_of(id)))
  claim before.notices.has_told(person, id) or audience.tells(of_merge, person, id)
  prove every follow: Follow {
    if id != mail_id and audience.follows_one_of(before.follows, person, follow, [
      before.conversations.label_of(id),
    ]) {
      before.is_due(person, follow, id)
    }
  }
}

proof fn nobody_is_missed(
  before: State,
  after: State,
  mail_id: MessageId,
  parts: [Label],
  label: Label,
  changed: Set<MessageId>,
  of_merge: Audience,
  to_tell: Audience,
  person: Person,
  follow: Follow,
  id: MessageId,
) {
  require before.is_valid(), after.is_after_mail(before, mail_id, parts, label, changed)
  require audience.has_all_of_merge(
    of_merge, before.conversations, before.follows, parts, parts, mail_id,
  )
  require audience.has_only_followers(of_merge, before.follows, parts)
  require audience.has_all_of_branches(
    to_tell, of_merge, after.forest, after.follows, label, changed,
  )
  require audience.has_all_news_of(to_tell, of_merge)
  require after.is_due(person, follow, id)
  claim before.notices.has_told(person, id) or audience.tells(to_tell, person, id)

  match follow.scope {
    :conversation => if after.conversations.label_of(id) == label {
      prove audience.follows_one_of(before.follows, person, follow, parts)
      merge_misses_nobody(before, mail_id, parts, of_merge, person, id)
    } else {
      prove before.is_due(person, follow, id)
    }
    :branch => {
      forest.branch_grows_at_changes(before.forest, after.forest, changed, id, follow.id)
      if after.forest.has_change_between(id, follow.id, changed) {
        forest.branch_is_in_conversation(after.forest, after.conversations, id, follow.id)
        prove every place: MessageId {
          if changed.has(place) and after.forest.is_under(id, place) {
            after.conversations.label_of(id) == label
          }
        }

        if of_merge.has(person) {
          merge_misses_nobody(before, mail_id, parts, of_merge, person, id)
        }
      }
    }
  }
}
