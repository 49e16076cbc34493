// Which places are in the same conversation. References alone decide that, even those that are too
// broken to be links in a tree, so it doesn't depend on the order of arrival and is never undone.
import server/store
import ./message_id { MessageId }

// A conversation goes by the identifier of one of its places. That can change in a merge, so staff
// never see it.
pub type Label = MessageId

// The place that a conversation is named after has no row.
data Member { label: Label }

data MemberIndexes { label: store.Index<Label> }

MemberIndexes is store.Indexes<MessageId, Member> {
  fn add_keys(edit self, _id: MessageId, member: Member) { @label.add(member.label) }
}

pub type Conversations {
  members: store.Table<MessageId, Member, store.InMemory, MemberIndexes> = store.Table(),
}

pub Conversations is store.Tables { may edit }

pub fn Conversations.new() -> Conversations { Conversations {} }

// A place that nothing has mentioned is a conversation by itself.
pub fn Conversations.label_of(self, id: MessageId) -> Label { @members.get(id)?.label else id }

// Returns each label once.
pub fn Conversations.labels_of(self, ids: [MessageId]) -> List<Label> {
  claim every label: Label {
    result.has(label) == any id in ids { @label_of(id) == label }
  }

  Set.of(ids.map(id => @label_of(id))).keys()
}

pub fn Conversations.places(self, label: Label) -> List<MessageId> {
  claim every id: MessageId { result.has(id) == (@label_of(id) == label) }

  var places = @members.all_with_key(it => it.label, label).keys()
  if not @members.has(label) { places.push(label) }
  places
}

pub fn Conversations.size(self, label: Label) -> Int {
  1 + @members.count_by(it => it.label, label)
}

// Merges the conversations that these places are in, and returns the label of the whole. The
// largest keeps its label, so a place is seldom rewritten.
pub fn Conversations.join(edit self, ids: [MessageId]) -> Label {
  require not ids.is_empty()
  claim @is_merge_of(old self, ids, result)
  claim any id in ids { (old self).label_of(id) == result }

  largest = ids.max_by(id => @size(@label_of(id))) else panic("there's at least one place")
  kept = @label_of(largest)
  for at, id in ids {
    invariant @is_merge_of(old self, ids[..at], kept)

    label = @label_of(id)
    if label != kept { @relabel(label, kept) }
  }

  kept
}

fn Conversations.relabel(edit self, from: Label, to: Label) {
  claim every id: MessageId {
    @label_of(id) == if (old self).label_of(id) == from { to } else { (old self).label_of(id) }
  }

  ids = @places(from)
  for at, id in ids {
    invariant every other: MessageId {
      @label_of(other) == if ids[..at].has(other) { to } else { (old self).label_of(other) }
    }

    @members.put(id, Member { label: to })
  }
}

// Whether the conversations of `ids` now all have this label, and every other is as it was.
pub spec fn Conversations.is_merge_of(
  self,
  before: Conversations,
  ids: [MessageId],
  label: Label,
) -> Bool {
  every other: MessageId {
    @label_of(other)
      == if (any id in ids { before.label_of(id) == before.label_of(other) }) {
        label
      } else {
        before.label_of(other)
      }
  }
}
