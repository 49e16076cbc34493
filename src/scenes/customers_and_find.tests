// FOLLOW CUSTOMER and FIND, which share the same few deals.
import server/scenarios { power_loss, start, write_bytes }
import ./broker {
  follow_and_listen, headings, publish, receive, send, sign_in, sign_in_feeder, try_publish,
  with_server,
}

with scenarios

// ## Customers

// Leaves Ann listening, as a follower of two of three deals.
fn follow_acme() {
  publish("a1@x", "From: Jo <Jo@Acme.example>\nSubject: 40 chairs")
  publish("b1@x", "From: al@acme.example (Al)\nSubject: Desks")
  publish("a2@x", "From: bo@shop.example\nSubject: Quote\nReferences: <a1@x>")
  publish("c1@x", "From: cy@eu.acme.example\nSubject: 40 chairs")
  sign_in("ann", on: "ann")
  expect send("ann", "FOLLOW CUSTOMER @ACME.example\nLISTEN 0\n").lines() == [
    "OK",
    "OK 3",
    `NOTICE 1 existing <a1@x> customer @acme.example "" "Jo <Jo@Acme.example>" "40 chairs"`,
    `NOTICE 2 existing <b1@x> customer @acme.example "" "al@acme.example (Al)" "Desks"`,
    `NOTICE 3 existing <a2@x> customer @acme.example "" "bo@shop.example" "Quote"`,
  ]
}

// Follows `follow_acme`. Acme writes in the third deal, and a fourth is merged with the first.
fn widen_acme() {
  publish("c2@x", "From: jo@acme.example\nReferences: <c1@x>")
  expect headings(receive("ann")) == ["NOTICE 4 found <c1@x>", "NOTICE 5 new <c2@x>"]
  publish("d1@x", "From: di@haul.example")
  expect receive("ann") == ""
  publish("j@x", "From: bo@shop.example\nReferences: <d1@x> <a2@x>")
  expect headings(receive("ann")) == ["NOTICE 6 found <d1@x>", "NOTICE 7 new <j@x>"]
}

test "a customer's follower hears all of each conversation that they write in, now or later" {
  with_server(() => {
    follow_acme()
    expect send("ann", "TREE <a1@x>\n").starts_with("OK 2\n")
    widen_acme()
    expect send("ann", "FOLLOW CUSTOMER @acme.example\n") == "OK\n"
  })
}

test "UNFOLLOW CUSTOMER ends just that follow, and the rest outlast a power failure" {
  with_server(() => {
    follow_acme()
    widen_acme()
    expect send("ann", "FOLLOW CUSTOMER jo@acme.example\nFOLLOW CONVERSATION <b1@x>\n")
      == "OK\nOK\n"
    expect send("ann", "FOLLOWING\n")
      == "OK 3\nconversation <b1@x>\ncustomer @acme.example\ncustomer jo@acme.example\n"
    expect send("ann", "UNFOLLOW CUSTOMER @Acme.example\n") == "OK\n"
    expect send("ann", "UNFOLLOW CUSTOMER @Acme.example\n") == "ERR not_following\n"
    expect send("ann", "UNFOLLOW <jo@acme.example>\n") == "ERR not_following\n"

    power_loss()
    start([])
    sign_in_feeder("again")
    sign_in("ann", on: "later")
    expect send("later", "LISTEN 7\n") == "OK 7\n"
    publish("e1@x", "From: al@acme.example", on: "again")
    expect try_publish("e1@x", "From: jo@acme.example", on: "again") == "OK duplicate <e1@x>\n"
    publish("d2@x", "From: di@haul.example\nReferences: <d1@x>", on: "again")
    expect receive("later").lines()
      == [`NOTICE 8 new <d2@x> customer jo@acme.example "" "di@haul.example" ""`]
  })
}

test "only the first address in From makes a mail a customer's, even after a restart" {
  with_server(() => {
    sign_in("ann", on: "ann")
    expect send("ann", "FOLLOW CUSTOMER @acme.example\nLISTEN 0\n") == "OK\nOK 0\n"
    fields = [
      `"Lee, Jo" <jo@acme.example>`,
      "jo@acme.example, eve@evil.example",
      "{"n".repeat(300)} <jo@acme.example>",
      `"<jo@acme.example>" <eve@evil.example>`,
      "=?utf-8?Q?=3Cjo=40acme.example=3E?= <eve@evil.example>",
      "=?utf-8?Q?=3Cjo=40acme.example=3E?=",
      "eve@evil.example (<jo@acme.example>)",
      "jo@notacme.example",
    ]
    for i, from in fields { publish("{i}", "From: {from}") }
    publish("nobody's")
    expect headings(receive("ann")) == List.filled_by(3, i => "NOTICE {i + 1} new <{i}>")

    power_loss()
    start([])
    sign_in("bob", on: "bob")
    expect headings(send("bob", "FOLLOW CUSTOMER @acme.example\nLISTEN 0\n"))
      == ["OK", "OK 3", "NOTICE 1 existing <0>", "NOTICE 2 existing <1>", "NOTICE 3 existing <2>"]
  })
}

test "a customer that's neither an address nor a domain gets ERR args" {
  with_server(() => {
    sign_in("ann", on: "ann")
    verb = each("FOLLOW", "UNFOLLOW")
    for word in ["acme.example", "jo@", "a@b@c", "<jo@acme.example>", "", "@a @b", "jö@x"] {
      expect send("ann", "{verb} CUSTOMER {word}\n") == "ERR args\n"
    }

    expect write_bytes("ann", concat(["{verb} CUSTOMER j", [0xf6], "@x\n"]), 2s).bytes()
      == "ERR args\n"
    expect send("ann", "FOLLOWING\n") == "OK 0\n"
    expect write_bytes("ann", concat(["FOLLOW BRANCH <", [0xf6], ">\n"]), 2s).bytes()
      == "ERR unknown\n"
  })
}

test "a customer's follow is separate from that of a message with the same spelling" {
  with_server(() => {
    follow_and_listen("ann", "CUSTOMER jo@x")
    expect send("ann", "FOLLOW BRANCH <jo@x>\n") == "OK\n"
    expect send("ann", "FOLLOWING\n") == "OK 2\nbranch <jo@x>\ncustomer jo@x\n"
    expect send("ann", "UNFOLLOW <jo@x>\n") == "OK\n"

    publish("jo@x", "From: al@x")
    publish("m@x", "From: jo@x")
    expect receive("ann").lines() == [`NOTICE 1 new <m@x> customer jo@x "" "jo@x" ""`]
  })
}

// ## Finding

test "FIND lists the conversations that have every word, and how much of each the asker follows" {
  with_server(() => {
    follow_acme()
    quote = `<a2@x> "" "bo@shop.example" "Quote"`
    expect send("ann", "FIND\n").lines() == [
      "OK 3 3",
      `1 unfollowed <c1@x> "" "cy@eu.acme.example" "40 chairs"`,
      "2 followed {quote}",
      `1 followed <b1@x> "" "al@acme.example (Al)" "Desks"`,
    ]
    expect send("ann", "FIND CHAIR quote\n") == "OK 1 1\n2 followed {quote}\n"
    expect send("ann", "FIND chairs desks\n") == "OK 0 0\n"

    sign_in("bob", on: "bob")
    expect send("bob", "FIND quote\n") == "OK 1 1\n2 unfollowed {quote}\n"
    expect send("bob", "FOLLOW BRANCH <a2@x>\nFIND quote\n") == "OK\nOK 1 1\n2 partly {quote}\n"
    expect send("bob", "FOLLOW BRANCH <a1@x>\nFIND quote\n") == "OK\nOK 1 1\n2 followed {quote}\n"

    widen_acme()
    expect send("ann", "FIND haul chairs\n").lines()
      == ["OK 1 1", `4 followed <j@x> "" "bo@shop.example" ""`]
  })
}

test "FIND shows the 50 that last got a message, whatever the dates say" {
  with_server(() => {
    for i in 1..=60 { publish("m{i}@x", "Subject: Änderung") }
    sign_in("ann", on: "ann")
    lines = List.filled_by(50, i => "1 unfollowed <m{60 - i}@x> \"\" \"\" \"Änderung\"\n")
    expect send("ann", "FIND änder\n") == "OK 50 60\n{lines.join("")}"
    expect send("ann", "FIND ander\n") == "OK 0 0\n"

    publish("r@x", "References: <m1@x> <lost@x>\nDate: 1 Jan 2001\nSubject: Yes")
    first = `2 unfollowed <r@x> "1 Jan 2001" "" "Yes"`
    expect send("ann", "FIND änder\n") == "OK 50 60\n{first}\n{lines[..49].join("")}"
  })
}

test "FIND searches From and Subject as TREE shows them, and ignores case letter by letter" {
  with_server(() => {
    sign_in("ann", on: "ann")
    expect send("ann", "FOLLOW CONVERSATION <none>\nFIND\n") == "OK\nOK 0 0\n"
    subject = "=?utf-8?Q?caf=C3=A9?= οδος Maße {"x".repeat(256)} cut"
    publish("id", "Date: Monday\nFrom: \"Jo\"\nSubject: {subject}")
    for word in ["CAFÉ", "ΟΔΟΣ", "MAẞE", `"jo"`, "jo\tJO"] {
      expect send("ann", "FIND {word}\n").starts_with("OK 1 1\n")
    }

    for word in ["cafe", "utf-8", "masse", `\"`, `"caf`, "cut", "id", "monday"] {
      expect send("ann", "FIND {word}\n") == "OK 0 0\n"
    }
  })
}
