// Finds conversations by the words in their messages. It reads each message once, and keeps just a
// tally for each conversation, so publishing has no index of words to keep up.
import unicode
import ./access { Person }
import ./conversations { Conversations, Label }
import ./mail { MessageId }
import ./messages { Message, Messages }
import ./state { State }

// What has been read of one conversation. `has_word` has an entry for each word that's wanted.
pub data Tally { count: Int, latest: MessageId, latest_arrival: Int, has_word: List<Bool> }

pub type Match = (Label, Tally)

// Returns the conversations that have all of the words, with the last to get a message first.
pub fn find(messages: Messages, conversations: Conversations, words: [Text]) -> List<Match> {
  wanted = words.map(word => unicode.fold_simple(word))
  tallies = tally_all(messages, conversations, wanted)
  var matches: List<Match> = tallies.map((label, tally) => (copy label, copy tally))
  matches.retain(found => found.1.has_all_words())
  matches.sort_by(found => found.1.latest_arrival)
  matches.reverse()
  matches
}

fn tally_all(
  messages: Messages,
  conversations: Conversations,
  wanted: [Text],
) -> Map<Label, Tally> {
  var tallies = Map<Label, Tally>()
  for row in messages.all() {
    (id, message) = (row.key(), row.value())
    edit tally = tallies.get_or_insert_by(conversations.label_of(id), () => Tally {
      count: 0,
      latest: id,
      latest_arrival: message.arrival,
      has_word: List.filled(wanted.size, false),
    })

    tally.add(id, message, wanted)
  }

  tallies
}

fn Tally.add(edit self, id: MessageId, message: Message, wanted: [Text]) {
  @count += 1
  if message.arrival > @latest_arrival {
    @latest = id
    @latest_arrival = message.arrival
  }

  if @has_all_words() { return }
  from = unicode.fold_simple(message.summary.from)
  subject = unicode.fold_simple(message.summary.subject)
  for i, word in wanted {
    @has_word[i] = @has_word[i] or from.contains(word) or subject.contains(word)
  }
}

fn Tally.has_all_words(self) -> Bool { not @has_word.has(false) }

// How many of a conversation's messages a person's follows cover.
pub type Coverage = followed | partly | unfollowed

pub fn coverage(state: State, person: Person, label: Label) -> Coverage {
  own = state.follows.in_conversation(label).filter(((who, _)) => who == person)
  if own.is_empty() { return :unfollowed }
  if own.any(((_, follow)) => follow is not :branch(_)) { return :followed }

  tops = own.filter_map(((_, follow)) => if follow is :branch(top) { copy top } else { none })
  covered = Set.of(state.forest.branches(tops).flat_map(branch => copy branch.value))
  arrived = state.conversations.places(label).filter(id => state.messages.has(id))
  if arrived.all(id => covered.has(id)) { return :followed }
  if arrived.any(id => covered.has(id)) { :partly } else { :unfollowed }
}
