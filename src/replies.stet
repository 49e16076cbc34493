// Writes what staff are shown. README.md describes each line.
import json
import ./mail { MessageId, Summary }
import ./state { State }

// The whole conversation that `id` is in.
pub fn tree(state: State, id: MessageId) -> Text {
  places = state.forest.branch(state.forest.root_of(id))
  var reply = "OK {places.size}\n"
  for place in places {
    details = if state.messages.get(place.id) is some(message) {
      quoted(message.summary)
    } else {
      "missing"
    }

    reply.add("{place.depth} <{place.id}> {details}\n")
  }

  reply
}

fn quoted(summary: Summary) -> Text {
  "{json.quote(summary.date)} {json.quote(summary.from)} {json.quote(summary.subject)}"
}
