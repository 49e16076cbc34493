import ./state { State }

fn State.receive(edit self, id: Str, from: Str, references: Str = "") {
  header = "Message-ID: <{id}>\nFrom: {from}\nReferences: {references}\n"
  _ = @publish(mail.parse(header) else panic("it has an identifier"))
}

fn State.places_of(self, customer: Customer) -> List<List<MessageId>> {
  labels = conversations_of(@messages, @conversations, customer)
  labels.map(label => @conversations.places(label).sorted()).sorted()
}

test "a shared sender doesn't join conversations, and a customer has each once after a merge" {
  var state = State.new()
  for id in ["a", "b"] { state.receive(id, "jo@acme.example") }
  state.receive("c", "al@acme.example")
  state.receive("d", "cy@eu.acme.example")
  expect state.places_of("jo@acme.example") == [["a"], ["b"]]

  state.receive("e", "", "<a> <b>")
  expect state.places_of("@acme.example") == [["a", "b", "e"], ["c"]]
  expect customers_in(state.messages, state.conversations, "c")
    == ["al@acme.example", "@acme.example"]
}

test "From as TREE shows it only counts for a message that was saved without its sender" {
  summary = Summary { date: "", from: "Jo <jo@x> (cut sho", subject: "" }
  expect Message { arrival: 1, summary }.customers() == ["jo@x", "@x"]
  expect Message { arrival: 1, summary, sent_by: [] }.customers().is_empty()
}
