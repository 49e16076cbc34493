// Starts the broker and talks to it, for the scenes in this folder. A scene runs the real main on a
// simulated network, disk and clock.
import server/scenarios { write_bytes }
import /src/main

const server_settings: List<Text> = [
  "--listen",
  "127.0.0.1:8090",
  "FEEDERS=inbox:inbox-0123456789abcdef",
  "STAFF=ann:ann-0123456789abcdef,bob:bob-0123456789abcdef,anna:anna-0123456789abcdef",
]

// Starts the server, with a feeder signed in on the connection "feeder".
pub fn with_server(scenario: fn()) {
  scenarios.run(main.main, settings: server_settings, () => {
    sign_in_feeder("feeder")
    scenario()
  })
}

// Sends text on the named connection, which stays open, and returns what arrives.
pub fn send(connection: Str, text: Str) -> Text {
  write_bytes(connection, text, 2s).bytes().utf8_lossy()
}

pub fn receive(connection: Str) -> Text { send(connection, "") }

// Checks that the broker closes the connection, and returns what it sent before that.
pub fn last_reply(connection: Str, request: [u8]) -> Text {
  reply = write_bytes(connection, request, 1s)
  expect reply.is_closed()
  reply.bytes().utf8_lossy()
}

pub fn sign_in_feeder(connection: Str) {
  expect send(connection, "FEEDER inbox-0123456789abcdef\n") == "OK\n"
}

pub fn sign_in(person: Str, on: Str) {
  expect send(on, "STAFF {person}-0123456789abcdef\n") == "OK\n"
}

// ## As a feeder

pub fn send_header(header: Str, on: Str = "feeder") -> Text { send(on, "PUBLISH\n{header}\n\n") }

// Returns the reply, whatever it is. `fields` are the header's lines after its Message-ID.
pub fn try_publish(id: Str, fields: Str = "", on: Str = "feeder") -> Text {
  send_header(
    if fields.is_empty() { "Message-ID: <{id}>" } else { "Message-ID: <{id}>\n{fields}" },
    on,
  )
}

// Checks that the mail is accepted as new.
pub fn publish(id: Str, fields: Str = "", on: Str = "feeder") {
  expect try_publish(id, fields, on) == "OK new <{id}>\n"
}

pub fn attach(reply: Str, parent: Str, on: Str = "feeder") -> Text {
  send(on, "ATTACH <{reply}> <{parent}>\n")
}

// ## As staff

pub fn follow_and_listen(person: Str, follow: Str) {
  sign_in(person, on: person)
  expect send(person, "FOLLOW {follow}\nLISTEN 0\n") == "OK\nOK 0\n"
}

// The start of each line, which for a notice is its number, its reason and its message.
pub fn headings(text: Str) -> List<Text> {
  text.lines().map(line => line.words().list().first_items(4).join(" "))
}

// TREE's reply without the messages' details, as in "OK 2, 0 <a> missing, 1 <b>".
pub fn outline(id: Str) -> Text {
  sign_in("bob", on: "outline")
  lines = send("outline", "TREE <{id}>\n").lines().map(line => copy line.cut('"').0.trim())
  scenarios.close("outline")
  lines.join(", ")
}
