// The terms in which claims about follows are made.
part of follows

pub spec fn Follow.target(self) -> Target {
  match self {
    :conversation(id) | :branch(id) => :message(id)
    :customer(customer) => :customer(customer)
  }
}

pub spec fn Follows.has(self, person: Person, follow: Follow) -> Bool {
  match follow {
    :conversation(id) => @entries.row((person, id))?.scope == :conversation
    :branch(id) => @entries.row((person, id))?.scope == :branch
    :customer(customer) => @customers.row((person, customer)) is not none
  }
}

// Whether mail to the conversation `label` will find this as a follow of the person's.
pub spec fn Follows.is_filed(self, person: Person, follow: Follow, label: Label) -> Bool {
  match follow {
    :conversation(id) | :branch(id) => @has(person, follow) and @filed_under(person, id) == label
    :customer(customer) => @reached_by(person, label) == customer
  }
}

pub spec fn Follows.has_same_follows(self, other: Follows) -> Bool {
  identical(@customers, other.customers)
    and every key: (Person, MessageId) { @entries.row(key)?.scope == other.entries.row(key)?.scope }
}

pub spec fn Follows.filed_under(self, person: Person, id: MessageId) -> Label? {
  @entries.row((person, id))?.label
}

// Whether each follow has the label that its conversation has now, so that new mail finds it.
pub spec fn Follows.is_filed_by(self, conversations: Conversations) -> Bool {
  every key: (Person, MessageId) {
    if @entries.row(key) is some(entry) { entry.label == conversations.label_of(key.1) }
  }
}

// Whether the follows that were filed under one of `from` are now under `to`, and no others moved.
pub spec fn Follows.is_refiled(self, before: Follows, from: [Label], to: Label) -> Bool {
  every key: (Person, MessageId) {
    if before.entries.row(key) is some(entry) {
      @entries.row(key)?.label == if from.has(entry.label) { to } else { entry.label }
    }
  }
}

// The customer on whose account the person follows the conversation `label`, if there is one.
pub spec fn Follows.reached_by(self, person: Person, label: Label) -> Customer? {
  @reach.row((label, person))
}

// Whether each person's reach is just the conversations that their customers have written in.
pub spec fn Follows.has_exact_reach(
  self,
  messages: Messages,
  conversations: Conversations,
) -> Bool {
  every person: Person, label: Label { @is_exact_at(person, label, messages, conversations) }
}

pub spec fn Follows.is_exact_at(
  self,
  person: Person,
  label: Label,
  messages: Messages,
  conversations: Conversations,
) -> Bool {
  if @reached_by(person, label) is some(customer) {
    @has(person, :customer(customer)) and has_written(messages, conversations, customer, label)
  } else {
    every customer: Customer {
      not (@has(person, :customer(customer))
        and has_written(messages, conversations, customer, label))
    }
  }
}

// Whether whoever reached one of `from` now reaches `to` instead, and nothing else has changed.
pub spec fn Follows.has_moved_reach(self, before: Follows, from: [Label], to: Label) -> Bool {
  (every person: Person, label: Label {
    if label != to {
      @reached_by(person, label)
        == if from.has(label) { none } else { before.reached_by(person, label) }
    }
  })
    and (every person: Person, label: Label {
      if (label == to or from.has(label)) and before.reached_by(person, label) is not none {
        @reached_by(person, to) is not none
      }
    })
    and every person: Person {
      @reached_by(person, to) == before.reached_by(person, to)
        or any label in from { @reached_by(person, to) == before.reached_by(person, label) }
    }
}

// Whether the followers of `customers` now reach `label`, and nothing else has changed.
pub spec fn Follows.has_extended_reach(
  self,
  before: Follows,
  label: Label,
  customers: [Customer],
) -> Bool {
  (every person: Person, other: Label {
    @reached_by(person, other) == before.reached_by(person, other)
      or (other == label
        and @reached_by(person, other) is some(customer)
        and customers.has(customer)
        and before.has(person, :customer(customer)))
  })
    and every person: Person, customer: Customer {
      if customers.has(customer) and before.has(person, :customer(customer)) {
        @reached_by(person, label) is not none
      }
    }
}

pub spec fn Follows.has_room_for(self, person: Person, target: Target) -> Bool {
  @has_follow_on(person, target)
    or @entries.count_in(:under(person)) + @customers.count_in(:under(person)) < 1_000
}

// Whether every follow is as it was, apart from the one that this person has on `target`.
pub spec fn Follows.differs_only_at(self, before: Follows, person: Person, target: Target) -> Bool {
  (every key: (Person, MessageId) {
    (key.0 == person and target == :message(key.1))
      or identical(@entries.row(key), before.entries.row(key))
  })
    and every key: (Person, Customer) {
      (key.0 == person and target == :customer(key.1))
        or identical(@customers.row(key), before.customers.row(key))
    }
}

pub spec fn Follows.is_same_for_others(self, before: Follows, person: Person) -> Bool {
  (every other: Person, id: MessageId {
    other == person or identical(@entries.row((other, id)), before.entries.row((other, id)))
  })
    and (every other: Person, customer: Customer {
      other == person or @has(other, :customer(customer)) == before.has(other, :customer(customer))
    })
    and (every other: Person, label: Label {
      other == person or @reach.row((label, other)) == before.reach.row((label, other))
    })
    and every other: Person {
      other == person
        or (@entries.count_in(:under(other)) == before.entries.count_in(:under(other))
          and @customers.count_in(:under(other)) == before.customers.count_in(:under(other)))
    }
}

spec fn comes_before(first: Follow, second: Follow) -> Bool {
  match (first, second) {
    (:conversation(a) | :branch(a), :conversation(b) | :branch(b)) => a < b
    (:customer(a), :customer(b)) => a < b
    else => second is :customer(_)
  }
}

pub spec fn is_in_order(listed: [Follow]) -> Bool {
  every j in 0..listed.size {
    every i in 0..j { comes_before(listed[i], listed[j]) }
  }
}

pub proof fn same_list(a: [Follow], b: [Follow]) {
  require is_in_order(a), is_in_order(b), every follow: Follow { a.has(follow) == b.has(follow) }
  claim a == b

  if a.size > 0 and b.size > 0 { same_list(a[1..], b[1..]) }
}
