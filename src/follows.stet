// Who follows what. A follow belongs to the message that the person named, so a merge can't make
// two of them collide, and the person can always end it by that name.
part follows_proofs

import server/store
import ./access { Person }
import ./conversations { Conversations, Label }
import ./mail { MessageId }
import ./rejection { Rejection }

const max_follows_per_person = 1_000

pub type Follow = conversation(MessageId) | branch(MessageId)

pub type Scope = conversation | branch

pub fn Scope.on(self, id: MessageId) -> Follow {
  match self {
    :conversation => :conversation(id)
    :branch => :branch(id)
  }
}

// `label` is the conversation that the message is in now, so that new mail can find its followers.
data Entry { scope: Scope, label: Label }

data EntryIndexes { label: store.Index<Label> }

EntryIndexes is store.Indexes<(Person, MessageId), Entry> {
  fn add_keys(edit self, _key: (Person, MessageId), entry: Entry) { @label.add(entry.label) }
}

pub type Follows {
  entries: store.Table<(Person, MessageId), Entry, store.InMemory, EntryIndexes> = store.Table(),
}

pub Follows is store.Tables { may edit }

pub fn Follows.new() -> Follows { Follows {} }

pub fn Follows.of_person(self, person: Person) -> List<Follow> {
  claim every follow: Follow { result.has(follow) == @has(person, follow) }
  claim is_in_order(result)

  rows = @entries.all().under(person).to_list()
  rows.map((((_, id), entry)) => entry.scope.on(id))
}

pub fn Follows.in_conversation(self, label: Label) -> List<(Person, Follow)> {
  claim every (person, follow) in result { @is_filed(person, follow, label) }

  claim every person: Person {
    every follow: Follow {
      if @is_filed(person, follow, label) { result.has((person, follow)) }
    }
  }

  rows = @entries.all_with_key(it => it.label, label).to_list()
  rows.map((((person, id), entry)) => (person, entry.scope.on(id)))
}

// If the person follows that message already, this only sets the scope.
pub fn Follows.add(edit self, person: Person, scope: Scope, id: MessageId, label: Label) {
  is_new = not @entries.has((person, id))
  if is_new and @entries.count_under(person) >= max_follows_per_person { fail Rejection.too_many }
  @entries.put((person, id), Entry { scope, label })
}

pub fn Follows.remove(edit self, person: Person, id: MessageId) {
  if not @entries.has((person, id)) { fail Rejection.not_following }
  @entries.remove((person, id))
}

// Carries the follows of the conversations `parts` over to the one that they were merged into.
pub fn Follows.merge(edit self, parts: [Label], merged: Label) {
  claim @has_same_follows(old self)
  claim @is_refiled(old self, parts, merged)

  for part in parts {
    if part != merged { @relabel(part, merged) }
  }
}

fn Follows.relabel(edit self, from: Label, to: Label) {
  claim @has_same_follows(old self)
  claim @is_refiled(old self, [from], to)

  keys = @entries.all_with_key(it => it.label, from).keys()
  for at, key in keys {
    invariant every other: (Person, MessageId) {
      @entries.row(other)?.label
        == if keys[..at].has(other) { some(to) } else { (old @entries).row(other)?.label }
    }

    _ = @entries.update(key, entry => { entry.label = to })
  }
}
