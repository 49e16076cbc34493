// Who follows what. A follow belongs to the message or the customer that the person named, so a
// merge can't make two of them collide, and the person can always end it by that name.
part follows_proofs

import server/store
import ./access { Person }
import ./conversations { Conversations, Label }
import ./customer { Customer }
import ./message_id { MessageId }
import ./messages { conversations_of, customers_in, has_written, Messages }
import ./rejection { Rejection }

const max_follows_per_person = 1_000

pub type Follow = conversation(MessageId) | branch(MessageId) | customer(Customer)

// What a follow names. A person has at most one follow on each.
pub type Target = message(MessageId) | customer(Customer)

pub type Scope = conversation | branch

pub fn Scope.on(self, id: MessageId) -> Follow {
  match self {
    :conversation => :conversation(id)
    :branch => :branch(id)
  }
}

// `label` is the conversation that the message is in now, so that new mail can find its followers.
data Entry { scope: Scope, label: Label }

data EntryIndexes { label: store.Index<Label> }

EntryIndexes is store.Indexes<(Person, MessageId), Entry> {
  fn add_keys(edit self, _key: (Person, MessageId), entry: Entry) { @label.add(entry.label) }
}

data CustomerEntry {}

data CustomerIndexes { customer: store.Index<Customer> }

CustomerIndexes is store.Indexes<(Person, Customer), CustomerEntry> {
  fn add_keys(edit self, key: (Person, Customer), _entry: CustomerEntry) { @customer.add(key.1) }
}

pub type Follows {
  entries: store.Table<(Person, MessageId), Entry, store.InMemory, EntryIndexes> = store.Table(),
  customers: store.Table<(Person, Customer), CustomerEntry, store.InMemory, CustomerIndexes> =
    store.Table(),

  // For each conversation that a person's customers have written in, one of those customers. So a
  // mail's work goes by its followers, however many customers its conversation has.
  reach: store.Table<(Label, Person), Customer> = store.Table(),
}

pub Follows is store.Tables { may edit }

pub fn Follows.new() -> Follows { Follows {} }

pub fn Follows.of_person(self, person: Person) -> List<Follow> {
  claim every follow: Follow { result.has(follow) == @has(person, follow) }
  claim is_in_order(result)

  rows = @entries.all().under(person).to_list()
  on_messages = rows.map((((_, id), entry)) => entry.scope.on(id))
  on_messages + @customers.all().under(person).keys().map(key => Follow.customer(key.1))
}

// Everyone's follows of these customers.
pub fn Follows.of_customers(self, customers: [Customer]) -> List<(Person, Customer)> {
  claim every person: Person, customer: Customer {
    result.has((person, customer))
      == (customers.has(customer) and @has(person, :customer(customer)))
  }

  customers.flat_map(customer => @customers.all_with_key(it => it.customer, customer).keys())
}

pub fn Follows.in_conversation(self, label: Label) -> List<(Person, Follow)> {
  claim every (person, follow) in result { @is_filed(person, follow, label) }

  claim every person: Person {
    every follow: Follow {
      if @is_filed(person, follow, label) { result.has((person, follow)) }
    }
  }

  rows = @entries.all_with_key(it => it.label, label).to_list()
  on_messages = rows.map((((person, id), entry)) => (person, entry.scope.on(id)))
  reached = @reach.all().under(label).to_list()
  on_messages + reached.map((((_, person), customer)) => (person, Follow.customer(customer)))
}

pub fn Follows.has_follow_on(self, person: Person, target: Target) -> Bool {
  match target {
    :message(id) => @entries.has((person, id))
    :customer(customer) => @customers.has((person, customer))
  }
}

fn Follows.check_room(self, person: Person, target: Target) {
  count = @entries.count_under(person) + @customers.count_under(person)
  if count >= max_follows_per_person and not @has_follow_on(person, target) {
    fail Rejection.too_many
  }
}

// If the person follows that message already, this only sets the scope.
pub fn Follows.add(edit self, person: Person, scope: Scope, id: MessageId, label: Label) {
  @check_room(person, :message(id))
  @entries.put((person, id), Entry { scope, label })
}

// `labels` are the conversations that the customer has written in.
pub fn Follows.add_customer(edit self, person: Person, customer: Customer, labels: [Label]) {
  claim identical(@entries, old @entries) and @is_same_for_others(old self, person)
  claim @differs_only_at(old self, person, :customer(customer))
  claim if (old self).has_room_for(person, :customer(customer)) {
    succeeds and @has(person, :customer(customer))
  } else {
    fails Rejection.too_many
  }

  claim if succeeds {
    every label: Label {
      @reached_by(person, label)
        == ((old self).reached_by(person, label)
          else if labels.has(label) { some(customer) } else { none })
    }
  }

  @check_room(person, :customer(customer))
  @customers.put((person, customer), CustomerEntry {})
  for at, label in labels {
    invariant every who: Person, other: Label {
      @reached_by(who, other)
        == ((old self).reached_by(who, other)
          else if who == person and labels[..at].has(other) { some(customer) } else { none })
    }

    @extend_reach(label, person, customer)
  }
}

// These customers have just written in the conversation `label`, so their follows now cover it.
pub fn Follows.extend_reach_of_followers(edit self, label: Label, customers: [Customer]) {
  claim identical(self, Follows { ..old self, reach: @reach })
  claim @has_extended_reach(old self, label, customers)

  followers = @of_customers(customers)
  for at, (person, customer) in followers {
    invariant every (who, _) in followers[..at] { @reached_by(who, label) is not none }

    @extend_reach(label, person, customer)
  }
}

fn Follows.extend_reach(edit self, label: Label, person: Person, customer: Customer) {
  if not @reach.has((label, person)) { @reach.put((label, person), customer) }
}

pub fn Follows.remove(edit self, person: Person, id: MessageId) {
  if not @entries.has((person, id)) { fail Rejection.not_following }
  @entries.remove((person, id))
}

// A conversation stays in the person's reach if another of their customers has written in it.
pub fn Follows.remove_customer(
  edit self,
  person: Person,
  customer: Customer,
  messages: Messages,
  conversations: Conversations,
) {
  claim identical(@entries, old @entries) and @is_same_for_others(old self, person)
  claim @differs_only_at(old self, person, :customer(customer))
  claim if (old self).has(person, :customer(customer)) {
    succeeds
  } else {
    fails Rejection.not_following
  }

  claim not @has(person, :customer(customer))
  claim if (old self).has_exact_reach(messages, conversations) {
    @has_exact_reach(messages, conversations)
  }

  if not @customers.has((person, customer)) { fail Rejection.not_following }
  @customers.remove((person, customer))
  labels = conversations_of(messages, conversations, customer)
  for at, label in labels {
    invariant every who: Person, done: Label {
      if who == person and labels[..at].has(done) and (old self).reached_by(who, done) == customer {
        @is_exact_at(who, done, messages, conversations)
      } else {
        @reached_by(who, done) == (old self).reached_by(who, done)
      }
    }

    if @reach.get((label, person)) != customer { continue }
    @reach.remove((label, person))
    customers = customers_in(messages, conversations, label)
    if customers.first_where(it => @customers.has((person, it))) is some(other) {
      @reach.put((label, person), other)
    }
  }
}

// Carries the follows of the conversations `parts` over to the one that they were merged into.
pub fn Follows.merge(edit self, parts: [Label], merged: Label) {
  claim @has_same_follows(old self)
  claim @is_refiled(old self, parts, merged)
  claim @has_moved_reach(old self, parts, merged)

  for at, part in parts {
    invariant @has_moved_reach(old self, parts[..at], merged)

    if part == merged { continue }
    @relabel(part, merged)
    @move_reach(part, merged)
  }
}

fn Follows.relabel(edit self, from: Label, to: Label) {
  claim @has_same_follows(old self)
  claim @is_refiled(old self, [from], to)

  keys = @entries.all_with_key(it => it.label, from).keys()
  for at, key in keys {
    invariant every other: (Person, MessageId) {
      @entries.row(other)?.label
        == if keys[..at].has(other) { some(to) } else { (old @entries).row(other)?.label }
    }

    _ = @entries.update(key, entry => { entry.label = to })
  }
}

fn Follows.move_reach(edit self, from: Label, to: Label) {
  proved require from != to
  claim @has_moved_reach(old self, [from], to)

  rows = @reach.all().under(from).to_list()
  for at, (key, customer) in rows {
    invariant every person: Person, label: Label {
      @reached_by(person, label)
        == if rows[..at].all(row => row.0.1 != person) or (label != from and label != to) {
          (old self).reached_by(person, label)
        } else if label == to {
          (old self).reached_by(person, to) else (old self).reached_by(person, from)
        } else {
          none
        }
    }

    @reach.remove(key)
    @extend_reach(to, key.1, customer)
  }
}
