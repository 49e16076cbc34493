// Who follows what. A follow belongs to the message that the person named, so a merge can't make
// two of them collide, and the person can always end it by that name.
import server/store
import ./access { Person }
import ./conversations { Label }
import ./mail { MessageId }
import ./rejection { Rejection }

const max_follows_per_person = 1_000

pub type Scope = conversation | branch

pub data Follow { scope: Scope, id: MessageId }

// `label` is the conversation that the message is in now, so that new mail can find its followers.
data Entry { scope: Scope, label: Label }

data EntryIndexes { label: store.Index<Label> }

EntryIndexes is store.Indexes<(Person, MessageId), Entry> {
  fn add_keys(edit self, _key: (Person, MessageId), entry: Entry) { @label.add(entry.label) }
}

pub type Follows {
  entries: store.Table<(Person, MessageId), Entry, store.InMemory, EntryIndexes> = store.Table(),
}

pub Follows is store.Tables { may edit }

pub fn Follows.new() -> Follows { Follows {} }

pub fn Follows.of_person(self, person: Person) -> List<Follow> {
  @entries.all().under(person).map(row => Follow { scope: row.value().scope, id: row.key().1 })
}

pub fn Follows.in_conversation(self, label: Label) -> List<(Person, Follow)> {
  @entries.all_with_key(it => it.label, label).map(row => {
    (person, id) = row.key()
    (person, Follow { scope: row.value().scope, id })
  })
}

// If the person follows that message already, this only sets the scope.
pub fn Follows.add(edit self, person: Person, follow: Follow, label: Label) {
  is_new = not @entries.has((person, follow.id))
  if is_new and @entries.count_under(person) >= max_follows_per_person { fail Rejection.too_many }
  @entries.put((person, follow.id), Entry { scope: follow.scope, label })
}

pub fn Follows.remove(edit self, person: Person, id: MessageId) {
  if not @entries.has((person, id)) { fail Rejection.not_following }
  @entries.remove((person, id))
}

// Carries a conversation's follows over to the one that it was merged into.
pub fn Follows.relabel(edit self, from: Label, to: Label) {
  claim @has_same_follows(old self)

  for key in @entries.all_with_key(it => it.label, from).keys() {
    _ = @entries.update(key, entry => { entry.label = to })
  }
}

pub spec fn Follows.has_same_follows(self, other: Follows) -> Bool {
  every key: (Person, MessageId) { @entries.row(key)?.scope == other.entries.row(key)?.scope }
}
