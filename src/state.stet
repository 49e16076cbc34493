// All that the broker saves, and the rules that every change to it has to follow.
part state_proofs

import system
import server/saved_state
import server/store
import ./access { Person }
import ./audience { Audience, Merge, News }
import ./capacity { MessageCounts, Room }
import ./conversations { Conversations, Label }
import ./customer { Customer }
import ./follows { Follow, Follows, Target }
import ./forest { Forest }
import ./mail { Mail }
import ./message_id { MessageId }
import ./messages { Message, Messages }
import ./notices { Notices, Reason }
import ./references { only_parent, References }
import ./rejection { Rejection }

// A mail is saved along with all of its notices, however many there are.
pub const store_options: saved_state.Options = saved_state.Options {
  max_change_bytes: system.no_limit,
}

pub type State {
  pub readonly messages: Messages = store.Table(),
  pub readonly forest: Forest = Forest.new(),
  pub readonly conversations: Conversations = Conversations.new(),
  pub readonly follows: Follows = Follows.new(),
  pub readonly notices: Notices = Notices.new(),
  message_counts: MessageCounts = store.Table(),
}

pub State is store.Tables

pub fn State.new() -> State { State {} }

pub const database = saved_state.Database<State>.new()

pub State is saved_state.Stored {
  // This runs after every change, and nothing is saved if a rule is broken.
  fn rules(before: State, after: State, edit tx: saved_state.Tx) {
    messages_are_fixed = after.messages.all_old_rows(before.messages, _ => false)
    kept_messages_are_fixed =
      tx.keeps_rule("a message is never changed or removed", messages_are_fixed)
    proved require kept_messages_are_fixed

    notices_are_fixed = after.notices.told.all_old_rows(before.notices.told, _ => false)
    kept_notices_are_fixed =
      tx.keeps_rule("a notice is never changed or removed", notices_are_fixed)
    proved require kept_notices_are_fixed

    // In a valid State, everyone has heard of all that they follow. A new store is valid, as
    // `new_state_is_valid` shows. The second line says that nobody hears of anything else.
    if not tx.skips_proof {
      proved require if before.is_valid() { after.is_valid() }
      proved require if before.is_valid() { after.adds_only_due_notices(before.notices) }

      // Nothing moves a reply from the parent that its header or an ATTACH gave it.
      proved require after.keeps_parents(before)
    }
  }
}

pub type Published = new | duplicate

pub fn State.publish(
  edit self,
  mail: Mail,
  max_size: Int = capacity.max_conversation_size,
) -> Published {
  claim @notices.has_all_of(old @notices)
  claim @follows.has_same_follows(old @follows)
  claim if succeeds and (old self).is_valid() { @is_valid() }
  claim if succeeds and (old self).is_valid() { @adds_only_due_notices(old @notices) }

  // Only the mail that's there can keep a new one out. Follows and notices have no say.
  claim if (old @messages).has(mail.id)
      or (old self).has_room_for(mail.id, mail.references, max_size) {
    succeeds
  } else {
    fails Rejection.too_many and identical(self, old self)
  }

  // A mail is saved as it came, unless its identifier is taken, and then nothing changes.
  claim if (old @messages).has(mail.id) {
    succeeds and result is :duplicate and identical(self, old self)
  } else if succeeds {
    result is :new
      and @messages.row(mail.id) is some(message)
      and message.summary == mail.summary
      and message.customers() == mail.customers
  } else {
    true
  }

  // A new mail joins the conversation of each of its references, in every chain.
  claim if succeeds and result is :new {
    every id: MessageId {
      if refers_to(mail.references, id) { @are_together(id, mail.id) }
    }
  }

  // A reply goes under its parent unless that would make a loop, and no later mail moves it.
  claim if succeeds and result is :new and mail.references.parent_chain.last() is some(parent) {
    @forest.own_parent(mail.id) == parent or @forest.is_under(parent, mail.id)
  }

  claim @forest.keeps_own_parents_except(old @forest, mail.id)

  // Nothing else joins two conversations, whatever their subjects or senders, and none is ever
  // split.
  claim @joins_only(old self, mail.id, mail.references)

  if @messages.has(mail.id) { return :duplicate }

  // This comes before any edit, so that a mail that's refused changes nothing.
  room = @check_room(mail.references.places_with(mail.id), new_messages: 1, max_size: max_size)
  arrival = @messages.size() + 1
  @messages.insert(mail.id, Message { arrival, summary: mail.summary, sent_by: mail.customers })
  to_tell = @merge_and_thread(mail.id, mail.references, mail.customers, room, proof_only(old self))

  // This comes last, since only a message that has been saved is announced.
  @announce_to_all(to_tell, new_id: mail.id)
  :new
}

// Gives a message that has arrived the parent that its header didn't name.
pub fn State.attach(
  edit self,
  reply: MessageId,
  parent: MessageId,
  max_size: Int = capacity.max_conversation_size,
) {
  claim identical(@messages, old @messages)
  claim @notices.has_all_of(old @notices)
  claim @follows.has_same_follows(old @follows)
  claim if succeeds and (old self).is_valid() { @is_valid() }
  claim if succeeds and (old self).is_valid() { @adds_only_due_notices(old @notices) }

  // It does what was asked or nothing at all, and takes no other message from its own parent.
  claim if succeeds and (old self).is_valid() { @forest.own_parent(reply) == parent }
  claim if fails { identical(self, old self) }
  claim @forest.keeps_own_parents_except(old @forest, reply)

  // These are its only refusals, and it joins just the two conversations.
  claim if (old @messages).row(reply) is not none {
    if (old @forest).own_parent(reply) == parent {
      succeeds and identical(self, old self)
    } else if (old @forest).own_parent(reply) is not none {
      fails Rejection.has_parent
    } else if (old @forest).has_own_top(parent, reply) {
      fails Rejection.loop
    } else if not (old self).has_room_for(reply, only_parent(parent), max_size) {
      fails Rejection.too_many
    } else {
      succeeds and @joins_only(old self, reply, only_parent(parent))
    }
  } else {
    fails Rejection.no_message
  }

  if not @messages.has(reply) { fail Rejection.no_message }
  if @forest.own_parent_of(reply) is some(own_parent) {
    if own_parent != parent { fail Rejection.has_parent }
    return
  }

  if @forest.would_loop(reply, parent) { fail Rejection.loop }

  supplied = only_parent(parent)
  room = @check_room(supplied.places_with(reply), new_messages: 0, max_size: max_size)

  // The reply's customers aren't new. They have counted in its conversation since it arrived.
  to_tell = @merge_and_thread(reply, supplied, [], room, proof_only(old self))
  @announce_to_all(to_tell, new_id: none)
}

fn State.check_room(self, joined: [MessageId], new_messages: Int, max_size: Int) -> Room {
  room =
    capacity.room_for(joined, new_messages, @conversations, @messages, @message_counts, max_size)
  if room is :full { fail Rejection.too_many }
  room
}

// Puts the saved message `id` where these references say, and returns who should hear of what.
// `before` is the State before this change, so it lacks a message that has just arrived.
fn State.merge_and_thread(
  edit self,
  id: MessageId,
  references: References,
  new_customers: [Customer],
  room: Room,
  before: ProofOnly<State>,
) -> Audience {
  proved require identical(self, State { ..before, messages: @messages })
  proved require @has_saved(before, id, new_customers)
  claim identical(@messages, old @messages) and identical(@notices, old @notices)
  claim @follows.has_same_follows(old @follows)
  claim if before.is_valid() { @is_consistent() and @is_exact_audience(@notices, result) }
  claim @joins_only(old self, id, references)
  claim every earlier: MessageId {
    if refers_to(references, earlier) { @are_together(earlier, id) }
  }

  claim @forest.keeps_own_parents_except(old @forest, id)
  claim if references.parent_chain.last() is some(parent) {
    @forest.own_parent(id) == parent
      or (@forest.is_under(parent, id) and not (old @forest).is_free_to_link(id, parent))
  }

  joined = references.places_with(id)
  merge = Merge { parts: @conversations.labels_of(joined), id, new_customers }
  prove every place: MessageId {
    joined.has(place) == (place == id or refers_to(references, place))
  }

  prove every place: MessageId {
    if merge.parts.has(@conversations.label_of(place)) { @is_named_by(place, id, references) }
  }

  // Conversations' followers are found first. After the merge, nothing shows who had which part.
  var to_tell = audience.of_merge(@conversations, @follows, merge)
  spec of_merge = to_tell

  label = @conversations.join(joined)
  prove has_merged(@conversations, old @conversations, merge.parts, label)
  @follows.merge(merge.parts, label)
  spec merged = @follows
  @follows.extend_reach_of_followers(label, new_customers)
  capacity.record(edit @message_counts, label, room)

  // Links are made after the merge, so that none leads from one conversation to another.
  prove if before.is_valid() { @forest.stays_within(@conversations) }
  prove forest.are_with(@conversations, references.parent_chain, id)
  prove every chain in references.other_chains { forest.are_with(@conversations, chain, id) }
  moved = @forest.thread(id, references.parent_chain, references.other_chains)

  // Branches' followers are found last, by the new links and the follows now filed under `label`.
  var changed = Set.of(moved)
  changed.add(id)
  audience.add_branch_followers(edit to_tell, @forest, @follows, label, changed)

  spec done = Threading { merge, label, merged, moved, changed, of_merge, to_tell }
  prove if before.is_valid() { @follows.has_exact_reach(@messages, @conversations) } by {
    reach_stays_exact(before, self, done)
  }

  prove if before.is_valid() { @is_exact_audience(@notices, to_tell) } by {
    audience_is_exact(before, self, done)
  }

  to_tell
}

fn State.announce_to_all(edit self, to_tell: Audience, new_id: MessageId?) {
  claim @notices.has_all_of(old @notices)
  claim if (old @notices).is_numbered() { @notices.is_numbered() }
  claim @adds_only_notices_of(to_tell, old @notices)
  claim if succeeds {
    every person: Person, id: MessageId {
      if audience.tells(to_tell, person, id) and @messages.row(id) is not none {
        @notices.has_told(person, id)
      }
    }
  }

  for person, news in to_tell {
    invariant every other: Person, follow: Follow, id: MessageId {
      if not _rest.has(other)
          and audience.lists(to_tell, other, follow, id)
          and @messages.row(id) is not none {
        @notices.has_told(other, id)
      }
    }

    @announce(person, news, id => if id == new_id { :new } else { :found })
  }
}

// The message needn't have arrived, nor the customer have written.
pub fn State.follow(edit self, person: Person, follow: Follow) {
  claim if succeeds and (old self).is_valid() { @is_valid() }
  claim if succeeds { @adds_only_due_notices(old @notices) }
  claim @is_same_for_others(old self, person)
  claim if (old @follows).has_room_for(person, follow.target()) {
    succeeds and @follows.has(person, follow)
  } else {
    fails Rejection.too_many
  }

  claim @follows.differs_only_at(old @follows, person, follow.target())

  places = match follow {
    :conversation(id) => {
      label = @conversations.label_of(id)
      @follows.add(person, :conversation, id, label)
      @conversations.places(label)
    }
    :branch(id) => {
      @follows.add(person, :branch, id, @conversations.label_of(id))
      @forest.branch(id)
    }
    :customer(customer) => {
      if @follows.has_follow_on(person, :customer(customer)) { return }
      labels = messages.conversations_of(@messages, @conversations, customer)
      @follows.add_customer(person, customer, labels)
      labels.flat_map(label => @conversations.places(label))
    }
  }

  prove every id: MessageId { places.has(id) == @covers(follow, id) }
  @announce(person, [News { follow, places: Frozen.of(places) }], _ => :existing)
}

pub fn State.unfollow(edit self, person: Person, target: Target) {
  claim if (old self).is_valid() { @is_valid() }
  claim @is_same_for_others(old self, person)
  claim if not (old @follows).has_follow_on(person, target) {
    fails Rejection.not_following
  } else {
    succeeds
  }

  claim not @follows.has_follow_on(person, target)
    and @follows.differs_only_at(old @follows, person, target)

  match target {
    :message(id) => @follows.remove(person, id)
    :customer(customer) => @follows.remove_customer(person, customer, @messages, @conversations)
  }
}

// Tells a person about the messages in these places, in the order that they arrived. A place that's
// only held is passed over, and gets its turn when its message comes.
fn State.announce(edit self, person: Person, news: [News], reason_for: fn(MessageId) -> Reason) {
  claim @notices.has_all_of(old @notices)
  claim @notices.is_same_for_others(old @notices, person)
  claim if (old @notices).is_numbered() { @notices.is_numbered() }
  claim every key: (Person, MessageId) {
    if (old @notices).told.row(key) is none and @notices.told.row(key) is some(notice) {
      key.0 == person
        and @messages.row(key.1) is not none
        and audience.mentions(news, notice.follow, key.1)
    }
  }

  claim every follow: Follow, id: MessageId {
    if audience.mentions(news, follow, id) and @messages.row(id) is not none {
      @notices.has_told(person, id)
    }
  }

  candidates = news.flat_map(item => {
    item.places.filter_map(id => ((try @messages.get(id)).arrival, id, item.follow))
  })

  prove every item in news {
    every id in item.places {
      if @messages.row(id) is some(message) { candidates.has((message.arrival, id, item.follow)) }
    }
  }

  in_order = candidates.sorted_by(entry => entry.0)
  var latest = @notices.latest_number(person)
  for at, (_, id, follow) in in_order {
    invariant latest == @notices.told.count_in(:under(person))
    invariant @notices.is_same_for_others(old @notices, person)
    invariant every entry in in_order[..at] { @notices.has_told(person, entry.1) }

    @notices.tell(person, edit latest, id, reason_for(id), follow)
  }
}
