// Finds conversations by the words in their messages. It reads each message once, and keeps just a
// tally for each conversation, so publishing has no index of words to keep up.
part search_proofs

import unicode
import ./access { Person }
import ./conversations { Conversations, Label }
import ./follows { Follow, Follows }
import ./forest { Forest }
import ./message_id { MessageId }
import ./messages { Message, Messages }
import ./state { followed_as_filed, State }

// What has been read of one conversation. `has_word` has an entry for each word that's wanted.
pub data Tally { count: Int, latest: MessageId, latest_arrival: Int, has_word: List<Bool> }

pub type Match = MapEntry<Label, Tally>

// Returns the conversations that have all of the words, with the last to get a message first.
pub fn find(messages: Messages, conversations: Conversations, words: [Text]) -> List<Match> {
  claim result.all_distinct(found => found.key)
  claim every label: Label {
    (any found in result { found.key == label })
      == (has_message(messages, conversations, label) and every word in words {
        mentions(messages, conversations, label, unicode.fold_simple(word))
      })
  }

  claim every found in result { has_latest(messages, conversations, found.key, found.value) }
  claim is_latest_first(result)

  wanted = words.map(word => unicode.fold_simple(word))
  matches_among(tally_all(messages, conversations, wanted))
}

fn matches_among(tallies: Map<Label, Tally>) -> List<Match> {
  claim result.all_distinct(found => found.key)
  claim every found in result {
    tallies.get(found.key) == found.value and found.value.has_all_words()
  }

  claim every label, tally in tallies {
    if tally.has_all_words() {
      any found in result { found.key == label }
    }
  }

  claim is_latest_first(result)

  matches = tallies.entry_list().filter(found => found.value.has_all_words())
  matches.sorted_by(found => -found.value.latest_arrival)
}

fn tally_all(
  messages: Messages,
  conversations: Conversations,
  wanted: [Text],
) -> Map<Label, Tally> {
  claim every label: Label {
    result.has(label) == has_message(messages, conversations, label)
  }

  claim every label, tally in result {
    has_latest(messages, conversations, label, tally)
      and tally.has_word.size == wanted.size
      and every i, word in wanted {
        tally.has_word[i] == mentions(messages, conversations, label, word)
      }
  }

  var tallies = Map<Label, Tally>()
  for row in messages.all() {
    invariant every label: Label {
      if tallies.get(label) is some(seen) {
        seen.is_drawn_from(messages, conversations, label, wanted)
      }
    }

    invariant every done: MessageId {
      if messages.row(done) is some(earlier) and not _rest.rows_left().has(done) {
        tallies.get(conversations.label_of(done)) is some(seen) and seen.takes_in(earlier, wanted)
      }
    }

    (id, message) = (row.key(), row.value())

    // Without these two steps, the first invariant needs a long search.
    prove every word in wanted {
      if shows(message, word) {
        mentions(messages, conversations, conversations.label_of(id), word)
      }
    }

    edit tally = tallies.get_or_insert_by(conversations.label_of(id), () => Tally {
      count: 0,
      latest: id,
      latest_arrival: message.arrival,
      has_word: List.filled(wanted.size, false),
    })

    tally.add(id, message, wanted)

    // The other tallies are as they were.
    prove tally.is_drawn_from(messages, conversations, conversations.label_of(id), wanted)
  }

  tallies
}

fn Tally.add(edit self, id: MessageId, message: Message, wanted: [Text]) {
  proved require @has_word.size == wanted.size
  claim if message.arrival > old @latest_arrival {
    @latest == id and @latest_arrival == message.arrival
  } else {
    @latest == old @latest and @latest_arrival == old @latest_arrival
  }

  claim @has_word.size == wanted.size
  claim every i, word in wanted { @has_word[i] == ((old @has_word)[i] or shows(message, word)) }

  @count += 1
  if message.arrival > @latest_arrival {
    @latest = id
    @latest_arrival = message.arrival
  }

  if @has_all_words() { return }
  from = unicode.fold_simple(message.summary.from)
  subject = unicode.fold_simple(message.summary.subject)
  for i, word in wanted {
    @has_word[i] = @has_word[i] or from.contains(word) or subject.contains(word)
  }
}

fn Tally.has_all_words(self) -> Bool { not @has_word.has(false) }

// How many of a conversation's messages a person's follows cover.
pub type Coverage = followed | partly | unfollowed

pub fn coverage(state: State, person: Person, label: Label) -> Coverage {
  claim if state.is_valid() and has_message(state.messages, state.conversations, label) {
    result == true_coverage(state, person, label)
  }

  own = own_follows(state.follows, person, label)
  proof followed_as_filed(state, person, label)
  if own.is_empty() { return :unfollowed }
  if own.any(follow => follow is not :branch(_)) { return :followed }

  covered = in_branches(state.forest, own)
  arrived = state.conversations.places(label).filter(id => state.messages.has(id))
  prove every id: MessageId {
    arrived.has(id) == is_in(state.messages, state.conversations, id, label)
  }

  prove every id in arrived {
    if state.is_valid() { covered.has(id) == state.is_followed(person, id) }
  }

  prove if has_message(state.messages, state.conversations, label) { arrived.size > 0 }
  prove has_one(state, person, label, true) == any id in arrived { state.is_followed(person, id) }
  prove has_one(state, person, label, false)
    == any id in arrived { not state.is_followed(person, id) }

  if arrived.all(id => covered.has(id)) { return :followed }
  if arrived.any(id => covered.has(id)) { :partly } else { :unfollowed }
}

fn own_follows(follows: Follows, person: Person, label: Label) -> List<Follow> {
  claim every follow: Follow {
    result.has(follow) == follows.is_filed(person, follow, label)
  }

  follows.in_conversation(label).filter(entry => entry.0 == person).map(entry => copy entry.1)
}

fn in_branches(forest: Forest, own: [Follow]) -> Set<MessageId> {
  claim every id: MessageId {
    result.has(id) == any top: MessageId { own.has(:branch(top)) and forest.is_under(id, top) }
  }

  tops = own.filter_map(follow => if follow is :branch(top) { copy top } else { none })
  Set.of(forest.branches(tops).flat_map(branch => copy branch.value))
}
