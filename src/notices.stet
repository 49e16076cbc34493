// What each person has been told. A notice's key is the person and the message, so there's no room
// for a second one, however many of their follows come to cover it.
import server/store
import ./access { Person }
import ./follows { Follow, Scope }
import ./message_id { MessageId }

pub type Reason =
  | new       // The message has just arrived.
  | found     // It arrived earlier, and later mail or an ATTACH has shown that it belongs here.
  | existing  // It was there when the person began to follow.

// `number` counts each person's notices from 1, and `follow` is one that covered the message.
pub data Notice { number: Int, reason: Reason, follow: Follow }

pub Notice is store.Row {
  version = 2

  fn upgrade(take old: NoticeV1) -> Notice {
    Notice { number: old.number, reason: old.reason, follow: old.follow.scope.on(old.follow.id) }
  }
}

// A notice as it was saved when every follow named a message.
data NoticeV1 { number: Int, reason: Reason, follow: FollowV1 }
data FollowV1 { scope: Scope, id: MessageId }
pub NoticeV1 is store.Row

data NoticeIndexes { number: store.Index<(Person, Int)> }

NoticeIndexes is store.Indexes<(Person, MessageId), Notice> {
  fn add_keys(edit self, key: (Person, MessageId), notice: Notice) {
    @number.add_unique((key.0, notice.number))
  }
}

pub type Notices {
  pub readonly told: store.Table<(Person, MessageId), Notice, store.InMemory, NoticeIndexes> =
    store.Table(),
}

pub Notices is store.Tables { may edit }

pub fn Notices.new() -> Notices {
  claim result.is_numbered()

  Notices {}
}

// Returns 0 for a person who has had none.
pub fn Notices.latest_number(self, person: Person) -> Int { @told.count_under(person) }

// Returns the next few of a person's notices, in order.
pub fn Notices.after(self, person: Person, number: Size, limit: Size) -> List<(MessageId, Notice)> {
  claim every (id, notice) in result { @told.row((person, id)) == notice }
  claim every i, (_, notice) in result { notice.number == number + i + 1 }
  claim result.size == min(limit, max(@latest_number(person) - number, 0))

  var batch = List<(MessageId, Notice)>()
  for next in number + 1..min(number + limit, @latest_number(person)) + 1 {
    invariant batch.size == next - number - 1

    found = @told.find(it => it.number, (person, next))
    prove every id: MessageId {
      if @told.row((person, id))?.number == next { found is not none }
    }

    // So the panic can't happen in a valid State.
    prove if @is_numbered() { found is not none }
    (key, notice) = found else panic("a person's numbers have no gap")
    batch.push((key.1, notice))
  }

  batch
}

// Does nothing if the person has been told about that message. The caller keeps their `latest`
// number, since counting it takes longer than making a notice.
pub fn Notices.tell(
  edit self,
  person: Person,
  edit latest: Int,
  id: MessageId,
  reason: Reason,
  follow: Follow,
) {
  proved require latest == @told.count_in(:under(person))
  claim latest == @told.count_in(:under(person))
  claim @told.row((person, id)) is not none
  claim @has_all_of(old self)
  claim if (old self).is_numbered() { @is_numbered() }
  claim @told.differs_only_at(old @told, (person, id)) or identical(self, old self)
  claim if (old @told).row((person, id)) is none { @told.row((person, id))?.follow == follow }

  if @told.has((person, id)) { return }
  latest += 1
  @told.insert((person, id), Notice { number: latest, reason, follow })
}

// Whether every notice in `earlier` is here, unchanged.
pub spec fn Notices.has_all_of(self, earlier: Notices) -> Bool {
  @told.has_same_origin(earlier.told) and every key: (Person, MessageId) {
    earlier.told.row(key) is none or identical(@told.row(key), earlier.told.row(key))
  }
}

pub spec fn Notices.has_told(self, person: Person, id: MessageId) -> Bool {
  @told.row((person, id)) is not none
}

// Whether each person's notices have the numbers from 1 to their latest, each just once.
pub spec fn Notices.is_numbered(self) -> Bool {
  (every key: (Person, MessageId) {
    if @told.row(key) is some(notice) { 1 <= notice.number <= @told.count_in(:under(key.0)) }
  })
    and (every person: Person, a: MessageId, b: MessageId {
      a == b
        or @told.row((person, a)) is none
        or @told.row((person, a))?.number != @told.row((person, b))?.number
    })
    and (every person: Person, number: Int {
      if 1 <= number <= @told.count_in(:under(person)) {
        any id: MessageId { @told.row((person, id))?.number == number }
      }
    })
}

pub spec fn Notices.is_same_for_others(self, before: Notices, person: Person) -> Bool {
  (every other: Person, id: MessageId {
    other == person or identical(@told.row((other, id)), before.told.row((other, id)))
  })
    and every other: Person {
      other == person or @told.count_in(:under(other)) == before.told.count_in(:under(other))
    }
}
