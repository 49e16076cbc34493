// All that the broker saves, and the rules that every change to it has to follow.
part state_proofs

import system
import server/saved_state
import server/store
import ./access { Person }
import ./audience { Audience, News }
import ./capacity { MessageCounts }
import ./conversations { Conversations, Label }
import ./customer { Customer }
import ./follows { Follow, Follows, Target }
import ./forest { Forest }
import ./mail { Mail }
import ./message_id { MessageId }
import ./messages { Message, Messages }
import ./notices { Notices, Reason }
import ./references { References }
import ./rejection { Rejection }

// A mail is saved along with all of its notices, however many there are.
pub const store_options: saved_state.Options = saved_state.Options {
  max_change_bytes: system.no_limit,
}

pub type State {
  pub readonly messages: Messages = store.Table(),
  pub readonly forest: Forest = Forest.new(),
  pub readonly conversations: Conversations = Conversations.new(),
  pub readonly follows: Follows = Follows.new(),
  pub readonly notices: Notices = Notices.new(),
  message_counts: MessageCounts = store.Table(),
}

pub State is store.Tables

pub fn State.new() -> State { State {} }

pub const database = saved_state.Database<State>.new()

pub State is saved_state.Stored {
  // This runs after every change, and nothing is saved if a rule is broken.
  fn rules(before: State, after: State, edit tx: saved_state.Tx) {
    messages_are_fixed = after.messages.all_old_rows(before.messages, _ => false)
    kept_messages_are_fixed =
      tx.keeps_rule("a message is never changed or removed", messages_are_fixed)
    proved require kept_messages_are_fixed

    notices_are_fixed = after.notices.told.all_old_rows(before.notices.told, _ => false)
    kept_notices_are_fixed =
      tx.keeps_rule("a notice is never changed or removed", notices_are_fixed)
    proved require kept_notices_are_fixed

    // In a valid State, everyone has heard of all that they follow. A new store is valid, as
    // `new_state_is_valid` shows. The second line says that nobody hears of anything else.
    if not tx.skips_proof {
      proved require if before.is_valid() { after.is_valid() }
      proved require if before.is_valid() { after.adds_only_due_notices(before.notices) }

      // Nothing moves a reply from the parent that its header or an ATTACH gave it.
      proved require after.keeps_parents(before)
    }
  }
}

pub type Published = new | duplicate

pub fn State.publish(
  edit self,
  mail: Mail,
  max_size: Int = capacity.max_conversation_size,
) -> Published {
  claim @notices.has_all_of(old @notices)
  claim @follows.has_same_follows(old @follows)
  claim if succeeds and (old self).is_valid() { @is_valid() }
  claim if succeeds and (old self).is_valid() { @adds_only_due_notices(old @notices) }

  // Only the mail that's there can keep a new one out. Follows and notices have no say.
  claim if (old @messages).has(mail.id)
      or (old self).has_room_for(mail.id, mail.references, max_size) {
    succeeds
  } else {
    fails Rejection.too_many and identical(self, old self)
  }

  // A mail is saved as it came, unless its identifier is taken, and then nothing changes.
  claim if (old @messages).has(mail.id) {
    succeeds and result is :duplicate and identical(self, old self)
  } else if succeeds {
    result is :new
      and @messages.row(mail.id) is some(message)
      and message.summary == mail.summary
      and message.customers() == mail.customers
  } else {
    true
  }

  // A new mail joins the conversation of each of its references, in every chain.
  claim if succeeds and result is :new {
    every id: MessageId {
      if refers_to(mail, id) { @are_together(id, mail.id) }
    }
  }

  // A reply goes under its parent unless that would make a loop, and no later mail moves it.
  claim if succeeds and result is :new and mail.references.parent_chain.last() is some(parent) {
    @forest.own_parent(mail.id) == parent or @forest.is_under(parent, mail.id)
  }

  claim @forest.keeps_own_parents_except(old @forest, mail.id)

  // Nothing else joins two conversations, whatever their subjects or senders, and none is ever
  // split.
  claim @joins_only(old self, mail)

  if @messages.has(mail.id) { return :duplicate }
  @take_in(mail, max_size)
  :new
}

// Gives a message that has arrived the parent that its header didn't name.
pub fn State.attach(
  edit self,
  reply: MessageId,
  parent: MessageId,
  max_size: Int = capacity.max_conversation_size,
) {
  claim identical(@messages, old @messages)
  claim @notices.has_all_of(old @notices)
  claim @follows.has_same_follows(old @follows)
  claim if succeeds and (old self).is_valid() { @is_valid() }
  claim if succeeds and (old self).is_valid() { @adds_only_due_notices(old @notices) }

  // It does what was asked or nothing at all, and takes no other message from its own parent.
  claim if succeeds and (old self).is_valid() { @forest.own_parent(reply) == parent }
  claim if fails { identical(self, old self) }
  claim @forest.keeps_own_parents_except(old @forest, reply)

  // These are its only refusals, and it joins just the two conversations.
  claim if (old @messages).row(reply) is some(saved) {
    if (old @forest).own_parent(reply) == parent {
      succeeds and identical(self, old self)
    } else if (old @forest).own_parent(reply) is not none {
      fails Rejection.has_parent
    } else if (old @forest).has_own_top(parent, reply) {
      fails Rejection.loop
    } else if not (old self).has_room_for(
      reply,
      with_parent(reply, saved, parent).references,
      max_size,
    ) {
      fails Rejection.too_many
    } else {
      succeeds and @joins_only(old self, with_parent(reply, saved, parent))
    }
  } else {
    fails Rejection.no_message
  }

  message = @messages.get(reply) else fail Rejection.no_message
  if @forest.own_parent_of(reply) is some(stated) {
    if stated != parent { fail Rejection.has_parent }
    return
  }

  if @forest.would_loop(reply, parent) { fail Rejection.loop }
  @take_in(with_parent(reply, message, parent), max_size)
}

// The mail that a message would have been, had it named just this parent.
fn with_parent(id: MessageId, message: Message, parent: MessageId) -> Mail {
  claim result.id == id and result.references.parent_chain == [parent]
  claim result.references.other_chains.is_empty()

  Mail {
    id,
    references: References { parent_chain: [parent] },
    summary: message.summary,
    customers: message.customers(),
  }
}

// Saves a mail unless it has arrived before, puts it where its references say, and tells those who
// should hear.
fn State.take_in(edit self, mail: Mail, max_size: Int) {
  proved require every customer: Customer {
    if @messages.row(mail.id) is not none {
      messages.is_from(@messages, mail.id, customer) == mail.customers.has(customer)
    }
  }

  claim @notices.has_all_of(old @notices)
  claim @follows.has_same_follows(old @follows)
  claim if succeeds and (old self).is_valid() { @is_valid() }
  claim if succeeds and (old self).is_valid() { @adds_only_due_notices(old @notices) }
  claim if (old self).has_room_for(mail.id, mail.references, max_size) {
    succeeds
  } else {
    fails Rejection.too_many
  }

  claim if fails { identical(self, old self) }
  claim if fails or (old @messages).has(mail.id) {
    identical(@messages, old @messages)
  } else {
    @messages.differs_only_at(old @messages, mail.id)
      and @messages.row(mail.id) is some(message)
      and message.summary == mail.summary
      and message.customers() == mail.customers
  }

  claim @joins_only(old self, mail)
  claim if succeeds {
    every id: MessageId {
      if refers_to(mail, id) { @are_together(id, mail.id) }
    }
  }

  claim @forest.keeps_own_parents_except(old @forest, mail.id)
  claim if succeeds and mail.references.parent_chain.last() is some(parent) {
    @forest.own_parent(mail.id) == parent
      or (@forest.is_under(parent, mail.id) and not (old @forest).is_free_to_link(mail.id, parent))
  }

  is_new = not @messages.has(mail.id)
  named = mail.references.places_with(mail.id)
  room = capacity.room_for(
    named,
    if is_new { 1 } else { 0 },
    @conversations,
    @messages,
    @message_counts,
    max_size,
  )
  if room is :full { fail Rejection.too_many }

  parts = @conversations.labels_of(named)
  prove every id: MessageId { named.has(id) == (id == mail.id or refers_to(mail, id)) }
  prove every id: MessageId {
    if parts.has(@conversations.label_of(id)) { @is_named_by(id, mail) }
  }

  if is_new {
    arrival = @messages.size() + 1
    @messages.insert(mail.id, Message { arrival, summary: mail.summary, sent_by: mail.customers })
  }

  var to_tell = audience.of_merge(@conversations, @follows, parts, mail)
  spec of_merge = to_tell
  label = @conversations.join(named)
  prove has_merged(@conversations, old @conversations, parts, label)
  @follows.merge(parts, label)
  spec merged = @follows
  @follows.extend_reach_of_followers(label, mail.customers)
  capacity.record(edit @message_counts, label, room)

  prove if (old self).is_valid() { @forest.stays_within(@conversations) }
  prove forest.are_with(@conversations, mail.references.parent_chain, mail.id)
  prove every chain in mail.references.other_chains {
    forest.are_with(@conversations, chain, mail.id)
  }

  moved = @forest.thread(mail.id, mail.references.parent_chain, mail.references.other_chains)
  var changed = Set.of(moved)
  changed.add(mail.id)
  audience.add_branch_followers(edit to_tell, @forest, @follows, label, changed)

  spec done = Threading { mail, parts, label, merged, moved, changed, of_merge, to_tell }
  prove if (old self).is_valid() { @follows.has_exact_reach(@messages, @conversations) } by {
    reach_stays_exact(old self, self, done)
  }

  prove if (old self).is_valid() { @is_exact_audience(old @notices, to_tell) } by {
    audience_is_exact(old self, self, done)
  }

  @announce_to_all(to_tell, new_id: if is_new { mail.id } else { none })
}

fn State.announce_to_all(edit self, to_tell: Audience, new_id: MessageId?) {
  claim @notices.has_all_of(old @notices)
  claim if (old @notices).is_numbered() { @notices.is_numbered() }
  claim @adds_only_notices_of(to_tell, old @notices)
  claim if succeeds {
    every person: Person, id: MessageId {
      if audience.tells(to_tell, person, id) and @messages.row(id) is not none {
        @notices.has_told(person, id)
      }
    }
  }

  for person, news in to_tell {
    invariant every other: Person, follow: Follow, id: MessageId {
      if not _rest.has(other)
          and audience.lists(to_tell, other, follow, id)
          and @messages.row(id) is not none {
        @notices.has_told(other, id)
      }
    }

    @announce(person, news, id => if id == new_id { :new } else { :found })
  }
}

// The message needn't have arrived, nor the customer have written.
pub fn State.follow(edit self, person: Person, follow: Follow) {
  claim if succeeds and (old self).is_valid() { @is_valid() }
  claim if succeeds { @adds_only_due_notices(old @notices) }
  claim @is_same_for_others(old self, person)
  claim if (old @follows).has_room_for(person, follow.target()) {
    succeeds and @follows.has(person, follow)
  } else {
    fails Rejection.too_many
  }

  claim @follows.differs_only_at(old @follows, person, follow.target())

  places = match follow {
    :conversation(id) => {
      label = @conversations.label_of(id)
      @follows.add(person, :conversation, id, label)
      @conversations.places(label)
    }
    :branch(id) => {
      @follows.add(person, :branch, id, @conversations.label_of(id))
      @forest.branch(id)
    }
    :customer(customer) => {
      if @follows.has_follow_on(person, :customer(customer)) { return }
      labels = messages.conversations_of(@messages, @conversations, customer)
      @follows.add_customer(person, customer, labels)
      labels.flat_map(label => @conversations.places(label))
    }
  }

  prove every id: MessageId { places.has(id) == @covers(follow, id) }
  @announce(person, [News { follow, places: Frozen.of(places) }], _ => :existing)
}

pub fn State.unfollow(edit self, person: Person, target: Target) {
  claim if (old self).is_valid() { @is_valid() }
  claim @is_same_for_others(old self, person)
  claim if not (old @follows).has_follow_on(person, target) {
    fails Rejection.not_following
  } else {
    succeeds
  }

  claim not @follows.has_follow_on(person, target)
    and @follows.differs_only_at(old @follows, person, target)

  match target {
    :message(id) => @follows.remove(person, id)
    :customer(customer) => @follows.remove_customer(person, customer, @messages, @conversations)
  }
}

// Tells a person about the messages in these places, in the order that they arrived. A place that's
// only held is passed over, and gets its turn when its message comes.
fn State.announce(edit self, person: Person, news: [News], reason_for: fn(MessageId) -> Reason) {
  claim @notices.has_all_of(old @notices)
  claim @notices.is_same_for_others(old @notices, person)
  claim if (old @notices).is_numbered() { @notices.is_numbered() }
  claim every key: (Person, MessageId) {
    if (old @notices).told.row(key) is none and @notices.told.row(key) is some(notice) {
      key.0 == person
        and @messages.row(key.1) is not none
        and audience.mentions(news, notice.follow, key.1)
    }
  }

  claim every follow: Follow, id: MessageId {
    if audience.mentions(news, follow, id) and @messages.row(id) is not none {
      @notices.has_told(person, id)
    }
  }

  candidates = news.flat_map(item => {
    item.places.filter_map(id => ((try @messages.get(id)).arrival, id, item.follow))
  })

  prove every item in news {
    every id in item.places {
      if @messages.row(id) is some(message) { candidates.has((message.arrival, id, item.follow)) }
    }
  }

  in_order = candidates.sorted_by(entry => entry.0)
  var latest = @notices.latest_number(person)
  for at, (_, id, follow) in in_order {
    invariant latest == @notices.told.count_in(:under(person))
    invariant @notices.is_same_for_others(old @notices, person)
    invariant every entry in in_order[..at] { @notices.has_told(person, entry.1) }

    @notices.tell(person, edit latest, id, reason_for(id), follow)
  }
}
