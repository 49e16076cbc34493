// Writes what staff are shown. README.md describes each line.
import json
import ./access { Person }
import ./follows { Follow }
import ./mail { Summary }
import ./message_id { MessageId }
import ./messages { Messages }
import ./notices { Notice }
import ./search { Coverage, Match }
import ./state { State }

const memory_per_place = 4 << 10  // This allows for the longest line and copies of its identifier.
const max_matches_shown = 50

// The whole conversation that `id` is in. It's one tree, unless references leave it open how its
// parts fit together.
pub fn tree(state: State, id: MessageId) -> Text {
  conversation = state.conversations.places(state.conversations.label_of(id))
  roots = conversation.filter(place => state.forest.parent_of(place) is none).sorted()
  places = roots.flat_map(root => state.forest.tree(root))
  var reply = "OK {places.size}\n"
  for place in places {
    details = if state.messages.get(place.id) is some(message) {
      quoted(message.summary)
    } else {
      "missing"
    }

    reply.add("{place.depth} <{place.id}> {details}\n")
  }

  reply
}

pub fn memory_for_tree(state: State, id: MessageId) -> Int {
  memory_per_place * state.conversations.size(state.conversations.label_of(id))
}

pub fn find(state: State, person: Person, words: [Text]) -> Text {
  matches = search.find(state.messages, state.conversations, words)
  match_lines(state.messages, matches, shown_coverages(state, person, matches))
}

// Returns one for each of the matches that are shown.
pub fn shown_coverages(state: State, person: Person, matches: [Match]) -> List<Coverage> {
  claim result.size == min(matches.size, 50)
  claim every i, coverage in result {
    if state.is_valid()
        and search.has_message(state.messages, state.conversations, matches[i].key) {
      coverage == search.true_coverage(state, person, matches[i].key)
    }
  }

  matches.first_items(max_matches_shown).map(found => search.coverage(state, person, found.key))
}

fn match_lines(messages: Messages, matches: [Match], coverages: [Coverage]) -> Text {
  var reply = "OK {coverages.size} {matches.size}\n"
  for i, coverage in coverages {
    tally = matches[i].value
    latest = messages.get(tally.latest) else panic("a tally's latest message has arrived")
    reply.add("{tally.count} {coverage.name} <{tally.latest}> {quoted(latest.summary)}\n")
  }

  reply
}

pub fn following(state: State, person: Person) -> Text {
  follow_lines(state.follows.of_person(person))
}

fn follow_lines(listed: [Follow]) -> Text {
  var reply = "OK {listed.size}\n"
  for follow in listed { reply.add("{described(follow)}\n") }
  reply
}

pub fn notice_line(state: State, id: MessageId, notice: Notice) -> Text {
  message = state.messages.get(id) else panic("only a message that has arrived is announced")
  heading = "NOTICE {notice.number} {notice.reason.name} <{id}>"
  "{heading} {described(notice.follow)} {quoted(message.summary)}\n"
}

fn described(follow: Follow) -> Text {
  match follow {
    :conversation(id) => "conversation <{id}>"
    :branch(id) => "branch <{id}>"
    :customer(customer) => "customer {customer}"
  }
}

fn quoted(summary: Summary) -> Text {
  "{json.quote(summary.date)} {json.quote(summary.from)} {json.quote(summary.subject)}"
}
