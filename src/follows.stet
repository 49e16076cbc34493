// Who follows what. A follow belongs to the message that the person named, so a merge can't make
// two of them collide, and the person can always end it by that name.
import server/store
import ./access { Person }
import ./conversations { Conversations, Label }
import ./mail { MessageId }
import ./rejection { Rejection }

const max_follows_per_person = 1_000

pub type Follow = conversation(MessageId) | branch(MessageId)

pub type Scope = conversation | branch

pub fn Scope.on(self, id: MessageId) -> Follow {
  match self {
    :conversation => :conversation(id)
    :branch => :branch(id)
  }
}

// `label` is the conversation that the message is in now, so that new mail can find its followers.
data Entry { scope: Scope, label: Label }

data EntryIndexes { label: store.Index<Label> }

EntryIndexes is store.Indexes<(Person, MessageId), Entry> {
  fn add_keys(edit self, _key: (Person, MessageId), entry: Entry) { @label.add(entry.label) }
}

pub type Follows {
  entries: store.Table<(Person, MessageId), Entry, store.InMemory, EntryIndexes> = store.Table(),
}

pub Follows is store.Tables { may edit }

pub fn Follows.new() -> Follows { Follows {} }

pub fn Follows.of_person(self, person: Person) -> List<Follow> {
  claim every follow: Follow { result.has(follow) == @has(person, follow) }
  claim is_in_order(result)

  rows = @entries.all().under(person).to_list()
  rows.map((((_, id), entry)) => entry.scope.on(id))
}

pub fn Follows.in_conversation(self, label: Label) -> List<(Person, Follow)> {
  claim every (person, follow) in result { @is_filed(person, follow, label) }

  claim every person: Person {
    every follow: Follow {
      if @is_filed(person, follow, label) { result.has((person, follow)) }
    }
  }

  rows = @entries.all_with_key(it => it.label, label).to_list()
  rows.map((((person, id), entry)) => (person, entry.scope.on(id)))
}

// If the person follows that message already, this only sets the scope.
pub fn Follows.add(edit self, person: Person, scope: Scope, id: MessageId, label: Label) {
  is_new = not @entries.has((person, id))
  if is_new and @entries.count_under(person) >= max_follows_per_person { fail Rejection.too_many }
  @entries.put((person, id), Entry { scope, label })
}

pub fn Follows.remove(edit self, person: Person, id: MessageId) {
  if not @entries.has((person, id)) { fail Rejection.not_following }
  @entries.remove((person, id))
}

// Carries the follows of the conversations `parts` over to the one that they were merged into.
pub fn Follows.merge(edit self, parts: [Label], merged: Label) {
  claim @has_same_follows(old self)
  claim @is_refiled(old self, parts, merged)

  for part in parts {
    if part != merged { @relabel(part, merged) }
  }
}

fn Follows.relabel(edit self, from: Label, to: Label) {
  claim @has_same_follows(old self)
  claim @is_refiled(old self, [from], to)

  keys = @entries.all_with_key(it => it.label, from).keys()
  for at, key in keys {
    invariant every other: (Person, MessageId) {
      @entries.row(other)?.label
        == if keys[..at].has(other) { some(to) } else { (old @entries).row(other)?.label }
    }

    _ = @entries.update(key, entry => { entry.label = to })
  }
}

// ## Terms for claims

pub spec fn Follow.target(self) -> MessageId {
  match self {
    :conversation(id) | :branch(id) => id
  }
}

pub spec fn Follows.has(self, person: Person, follow: Follow) -> Bool {
  match follow {
    :conversation(id) => @entries.row((person, id))?.scope == :conversation
    :branch(id) => @entries.row((person, id))?.scope == :branch
  }
}

// Whether the person has this follow, and mail to the conversation `label` will find it.
pub spec fn Follows.is_filed(self, person: Person, follow: Follow, label: Label) -> Bool {
  @has(person, follow) and match follow {
    :conversation(id) | :branch(id) => @filed_under(person, id) == label
  }
}

pub spec fn Follows.has_same_follows(self, other: Follows) -> Bool {
  every key: (Person, MessageId) { @entries.row(key)?.scope == other.entries.row(key)?.scope }
}

pub spec fn Follows.filed_under(self, person: Person, id: MessageId) -> Label? {
  @entries.row((person, id))?.label
}

// Whether each follow has the label that its conversation has now, so that new mail finds it.
pub spec fn Follows.is_filed_by(self, conversations: Conversations) -> Bool {
  every key: (Person, MessageId) {
    if @entries.row(key) is some(entry) { entry.label == conversations.label_of(key.1) }
  }
}

// Whether the follows that were filed under one of `from` are now under `to`, and no others moved.
pub spec fn Follows.is_refiled(self, before: Follows, from: [Label], to: Label) -> Bool {
  every key: (Person, MessageId) {
    if before.entries.row(key) is some(entry) {
      @entries.row(key)?.label == if from.has(entry.label) { to } else { entry.label }
    }
  }
}

pub spec fn Follows.has_room_for(self, person: Person, id: MessageId) -> Bool {
  @entries.row((person, id)) is not none or @entries.count_in(:under(person)) < 1_000
}

// Whether every follow is as it was, apart from the one that this person has on `id`.
pub spec fn Follows.differs_only_at(self, before: Follows, person: Person, id: MessageId) -> Bool {
  every key: (Person, MessageId) {
    key == (person, id) or identical(@entries.row(key), before.entries.row(key))
  }
}

pub spec fn Follows.is_same_for_others(self, before: Follows, person: Person) -> Bool {
  (every other: Person, id: MessageId {
    other == person or identical(@entries.row((other, id)), before.entries.row((other, id)))
  })
    and every other: Person {
      other == person or @entries.count_in(:under(other)) == before.entries.count_in(:under(other))
    }
}

spec fn comes_before(first: Follow, second: Follow) -> Bool {
  match (first, second) {
    (:conversation(a) | :branch(a), :conversation(b) | :branch(b)) => a < b
  }
}

pub spec fn is_in_order(listed: [Follow]) -> Bool {
  every j in 0..listed.size {
    every i in 0..j { comes_before(listed[i], listed[j]) }
  }
}

pub proof fn same_list(a: [Follow], b: [Follow]) {
  require is_in_order(a), is_in_order(b), every follow: Follow { a.has(follow) == b.has(follow) }
  claim a == b

  if a.size > 0 and b.size > 0 { same_list(a[1..], b[1..]) }
}
