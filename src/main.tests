// These tests run the real main on a simulated network, disk and clock.
import random
import server/scenarios { checkpoint, power_loss, send_sigterm, set_disk_fault, start, write_bytes }
import ./scenes/broker {
  attach, follow_and_listen, headings, outline, publish, receive, send, send_header, sign_in,
  sign_in_feeder, try_publish, with_server,
}

with scenarios

// ## Publishing

test "a message is published once, even after a power failure" {
  with_server(() => {
    publish("a")
    expect try_publish("a") == "OK duplicate <a>\n"

    power_loss()
    start([])
    sign_in_feeder("later")
    expect try_publish("a", on: "later") == "OK duplicate <a>\n"
  })
}

test "a header may come in pieces, and one that's cut off isn't published" {
  with_server(() => {
    expect send("feeder", "PUBLISH\r\nMessage-") == ""
    expect send("feeder", "ID: <a>\r\n\r\nPUBLISH\r\nMessage-ID: <b>\r\n") == "OK new <a>\n"
    scenarios.close("feeder")
    sign_in_feeder("later")
    publish("b", on: "later")
  })
}

test "a rejected header is skipped whole, and the next is read" {
  with_server(() => {
    expect send("feeder", "PUBLISH\nSubject: hi\nQUIT\n\nPUBLISH\n\n") == "ERR no_id\nERR no_id\n"

    filler = each("X: {"x".repeat(300_000)}\n", "X: {"x".repeat(996)}\n".repeat(300))
    expect send("feeder", "PUBLISH\nMessage-ID: <a>\n{filler}QUIT\n\n") == "ERR too_large\n"
    publish("a")
  })
}

test "a mail that can't be saved can be published again" {
  with_server(() => {
    set_disk_fault(:full)
    expect try_publish("a") == "ERR down\n"
    set_disk_fault(:ok)
    publish("a")
  })
}

// ## Trees

test "TREE shows a whole conversation, with the places that are held" {
  with_server(() => {
    publish("c", "References: <a> <b>\nDate: Monday\nFrom: \"Cy\" <cy@x>\nSubject: Hi")
    publish("a")

    sign_in("ann", on: "ann")
    expect send("ann", "TREE <b>\n").lines()
      == ["OK 3", `0 <a> "" "" ""`, "1 <b> missing", `2 <c> "Monday" "\"Cy\" <cy@x>" "Hi"`]
    expect send("ann", "TREE b\nTREE\nTREE <z>\n") == "ERR args\nERR args\nOK 1\n0 <z> missing\n"
  })
}

test "an empty field is the same as a missing one" {
  with_server(() => {
    publish("a", each("", "References: ", "From: \nSubject: \nReferences: "))
    sign_in("ann", on: "ann")
    expect send("ann", "TREE <a>\n").lines() == ["OK 1", `0 <a> "" "" ""`]
  })
}

test "neither a shared subject nor a reused identifier joins two conversations" {
  with_server(() => {
    for (id, subject) in [("a", "Quote"), ("b", "Quote"), ("c", "Re: Quote")] {
      publish(id, "Subject: {subject}")
    }

    expect try_publish("b", "References: <a>") == "OK duplicate <b>\n"
    sign_in("ann", on: "ann")
    expect send("ann", "TREE <a>\n").lines() == ["OK 1", `0 <a> "" "" "Quote"`]
  })
}

// ## Following

test "each person's follows are their own, and outlast a power failure" {
  with_server(() => {
    sign_in("ann", on: "ann")
    expect send("ann", "FOLLOW CONVERSATION <a>\n") == "OK\n"
    expect send("ann", "FOLLOW CONVERSATION <b>\n") == "OK\n"
    expect send("ann", "FOLLOW BRANCH <b>\n") == "OK\n"
    expect send("ann", "FOLLOW <c>\n") == "ERR args\n"

    sign_in("bob", on: "bob")
    expect send("bob", "FOLLOWING\n") == "OK 0\n"
    expect send("bob", "UNFOLLOW <a>\n") == "ERR not_following\n"
    expect send("feeder", "FOLLOWING\n") == "ERR unknown\n"

    power_loss()
    start([])
    sign_in("ann", on: "later")
    expect send("later", "FOLLOWING\n") == "OK 2\nconversation <a>\nbranch <b>\n"
    expect send("later", "UNFOLLOW <a>\n") == "OK\n"
    expect send("later", "FOLLOWING\n") == "OK 1\nbranch <b>\n"
  })
}

// ## Notices

test "a listener gets the notices after its number, and only its own" {
  with_server(() => {
    publish("a")
    publish("b", "References: <a>")
    sign_in("ann", on: "ann")
    expect send("ann", "LISTEN 1\nLISTEN -1\nLISTEN 0\n") == "ERR ahead\nERR args\nOK 0\n"
    expect send("ann", "FOLLOW BRANCH <b>\n").lines()
      == ["OK", `NOTICE 1 existing <b> branch <b> "" "" ""`]

    // This is the same person on another device.
    sign_in("ann", on: "phone")
    expect send("phone", "FOLLOW CONVERSATION <a>\n") == "OK\n"
    expect headings(receive("ann")) == ["NOTICE 2 existing <a>"]
    expect headings(send("phone", "LISTEN 1\n")) == ["OK 2", "NOTICE 2 existing <a>"]

    sign_in("bob", on: "bob")
    expect send("bob", "LISTEN 0\n") == "OK 0\n"
  })
}

test "a listener is pushed its news after a quiet day, and misses none while it's away" {
  with_server(() => {
    sign_in("ann", on: "ann")
    expect send("ann", "FOLLOW CONVERSATION <c>\nLISTEN 0\n") == "OK\nOK 0\n"
    publish("a")
    scenarios.wait(24h)
    publish("c", "References: <b>")
    expect receive("ann").lines() == [`NOTICE 1 new <c> conversation <c> "" "" ""`]

    scenarios.close("ann")
    publish("b", "References: <a>")
    sign_in("ann", on: "ann")
    expect headings(send("ann", "LISTEN 1\n")) == ["OK 3", "NOTICE 2 found <a>", "NOTICE 3 new <b>"]

    send_sigterm()
    expect receive("ann") == "BYE shutdown\n"
  })
}

test "a reply to two messages merges their conversations" {
  with_server(() => {
    for id in ["a", "b"] { publish(id) }
    sign_in("ann", on: "ann")
    expect send("ann", "FOLLOW CONVERSATION <b>\nLISTEN 1\n") == "OK\nOK 1\n"
    publish("c", "In-Reply-To: <a> <b>")
    expect headings(receive("ann")) == ["NOTICE 2 found <a>", "NOTICE 3 new <c>"]

    // Nothing says that either of the two is above the other.
    expect send("ann", "TREE <b>\n").lines()
      == ["OK 3", `0 <a> "" "" ""`, `1 <c> "" "" ""`, `0 <b> "" "" ""`]
  })
}

test "a long list of notices comes whole and in order" {
  with_server(() => {
    mails = List.filled_by(250, i => "PUBLISH\nMessage-ID: <{i}>\nIn-Reply-To: <a>\n\n")
    expect send("feeder", mails.join("")).lines().size == 250
    sign_in("ann", on: "ann")
    expect send("ann", "FOLLOW CONVERSATION <a>\n") == "OK\n"
    expect headings(send("ann", "LISTEN 0\n"))
      == ["OK 250"] + List.filled_by(250, i => "NOTICE {i + 1} existing <{i}>")
  })
}

// Gives Ann 250 notices while she isn't reading. That's more than her connection holds, so the
// broker is left waiting partway through them.
fn begin_long_backlog() {
  subject = "s".repeat(256)
  mails = List.filled_by(250, i => {
    "PUBLISH\nMessage-ID: <{i}>\nIn-Reply-To: <a>\nSubject: {subject}\nFrom: {subject}\nDate: {subject}\n\n"
  })

  expect send("feeder", mails.join("")).lines().size == 250
  publish("x")
  sign_in("ann", on: "ann")
  expect send("ann", "LISTEN 0\n") == "OK 0\n"
  sign_in("ann", on: "phone")
  expect send("phone", "FOLLOW CONVERSATION <a>\n") == "OK\n"
}

fn backlog_after(number: Int) -> List<Text> {
  List.filled_by(250 - number, i => "NOTICE {number + i + 1} existing <{number + i}>")
}

test "a FOLLOW, or new mail, in the middle of a backlog neither skips nor repeats a notice" {
  with_server(() => {
    begin_long_backlog()
    publish("b", "References: <a>")
    rest = send("ann", "FOLLOW BRANCH <a>\nFOLLOW BRANCH <x>\n")
    expect headings(rest)
      == backlog_after(0) + ["NOTICE 251 new <b>", "OK", "OK", "NOTICE 252 existing <x>"]
  })
}

test "a LISTEN in the middle of a backlog waits for its end, and then starts where it says" {
  with_server(() => {
    begin_long_backlog()
    number = each(30, 250, 251)
    rest = send("ann", "LISTEN {number}\n")
    answer: List<Text> = if number > 250 {
      ["ERR ahead"]
    } else {
      ["OK 250"] + backlog_after(number)
    }

    expect headings(rest) == backlog_after(0) + answer

    publish("b", "References: <a>")
    expect headings(receive("ann")) == ["NOTICE 251 new <b>"]
  })
}

test "a listener that stops reading holds up nobody, is cut off, and gets the rest when it's back" {
  with_server(() => {
    begin_long_backlog()
    publish("y")
    scenarios.wait(1h)
    expect write_bytes("ann", "", 2s).is_closed()

    sign_in("ann", on: "later")
    expect headings(send("later", "LISTEN 30\n")) == ["OK 250"] + backlog_after(30)
  })
}

// ## Customers

// Leaves Ann listening, as a follower of two of three deals.
fn follow_acme() {
  publish("a1@x", "From: Jo <Jo@Acme.example>\nSubject: 40 chairs")
  publish("b1@x", "From: al@acme.example (Al)\nSubject: Desks")
  publish("a2@x", "From: bo@shop.example\nSubject: Quote\nReferences: <a1@x>")
  publish("c1@x", "From: cy@eu.acme.example\nSubject: 40 chairs")
  sign_in("ann", on: "ann")
  expect send("ann", "FOLLOW CUSTOMER @ACME.example\nLISTEN 0\n").lines() == [
    "OK",
    "OK 3",
    `NOTICE 1 existing <a1@x> customer @acme.example "" "Jo <Jo@Acme.example>" "40 chairs"`,
    `NOTICE 2 existing <b1@x> customer @acme.example "" "al@acme.example (Al)" "Desks"`,
    `NOTICE 3 existing <a2@x> customer @acme.example "" "bo@shop.example" "Quote"`,
  ]
}

// Goes on from there. Acme writes in the third deal, and a fourth is merged with the first.
fn widen_acme() {
  publish("c2@x", "From: jo@acme.example\nReferences: <c1@x>")
  expect headings(receive("ann")) == ["NOTICE 4 found <c1@x>", "NOTICE 5 new <c2@x>"]
  publish("d1@x", "From: di@haul.example")
  expect receive("ann") == ""
  publish("j@x", "From: bo@shop.example\nReferences: <d1@x> <a2@x>")
  expect headings(receive("ann")) == ["NOTICE 6 found <d1@x>", "NOTICE 7 new <j@x>"]
}

test "a customer's follower hears all of each conversation that they write in, now or later" {
  with_server(() => {
    follow_acme()
    expect send("ann", "TREE <a1@x>\n").starts_with("OK 2\n")
    widen_acme()
    expect send("ann", "FOLLOW CUSTOMER @acme.example\n") == "OK\n"
  })
}

test "UNFOLLOW CUSTOMER ends just that follow, and the rest outlast a power failure" {
  with_server(() => {
    follow_acme()
    widen_acme()
    expect send("ann", "FOLLOW CUSTOMER jo@acme.example\nFOLLOW CONVERSATION <b1@x>\n")
      == "OK\nOK\n"
    expect send("ann", "FOLLOWING\n")
      == "OK 3\nconversation <b1@x>\ncustomer @acme.example\ncustomer jo@acme.example\n"
    expect send("ann", "UNFOLLOW CUSTOMER @Acme.example\n") == "OK\n"
    expect send("ann", "UNFOLLOW CUSTOMER @Acme.example\n") == "ERR not_following\n"
    expect send("ann", "UNFOLLOW <jo@acme.example>\n") == "ERR not_following\n"

    power_loss()
    start([])
    sign_in_feeder("again")
    sign_in("ann", on: "later")
    expect send("later", "LISTEN 7\n") == "OK 7\n"
    publish("e1@x", "From: al@acme.example", on: "again")
    expect try_publish("e1@x", "From: jo@acme.example", on: "again") == "OK duplicate <e1@x>\n"
    publish("d2@x", "From: di@haul.example\nReferences: <d1@x>", on: "again")
    expect receive("later").lines()
      == [`NOTICE 8 new <d2@x> customer jo@acme.example "" "di@haul.example" ""`]
  })
}

test "only the first address in From makes a mail a customer's, even after a restart" {
  with_server(() => {
    sign_in("ann", on: "ann")
    expect send("ann", "FOLLOW CUSTOMER @acme.example\nLISTEN 0\n") == "OK\nOK 0\n"
    fields = [
      `"Lee, Jo" <jo@acme.example>`,
      "jo@acme.example, eve@evil.example",
      "{"n".repeat(300)} <jo@acme.example>",
      `"<jo@acme.example>" <eve@evil.example>`,
      "=?utf-8?Q?=3Cjo=40acme.example=3E?= <eve@evil.example>",
      "=?utf-8?Q?=3Cjo=40acme.example=3E?=",
      "eve@evil.example (<jo@acme.example>)",
      "jo@notacme.example",
    ]
    for i, from in fields { publish("{i}", "From: {from}") }
    publish("nobody's")
    expect headings(receive("ann")) == List.filled_by(3, i => "NOTICE {i + 1} new <{i}>")

    power_loss()
    start([])
    sign_in("bob", on: "bob")
    expect headings(send("bob", "FOLLOW CUSTOMER @acme.example\nLISTEN 0\n"))
      == ["OK", "OK 3", "NOTICE 1 existing <0>", "NOTICE 2 existing <1>", "NOTICE 3 existing <2>"]
  })
}

test "anything but an address or a domain gets ERR args" {
  with_server(() => {
    sign_in("ann", on: "ann")
    verb = each("FOLLOW", "UNFOLLOW")
    for word in ["acme.example", "jo@", "a@b@c", "<jo@acme.example>", "", "@a @b", "jö@x"] {
      expect send("ann", "{verb} CUSTOMER {word}\n") == "ERR args\n"
    }

    expect write_bytes("ann", concat(["{verb} CUSTOMER j", [0xf6], "@x\n"]), 2s).bytes()
      == "ERR args\n"
    expect send("ann", "FOLLOWING\n") == "OK 0\n"
    expect write_bytes("ann", concat(["FOLLOW BRANCH <", [0xf6], ">\n"]), 2s).bytes()
      == "ERR unknown\n"
  })
}

// ## Finding

test "FIND lists the conversations that have every word, and how much of each the asker follows" {
  with_server(() => {
    follow_acme()
    quote = `<a2@x> "" "bo@shop.example" "Quote"`
    expect send("ann", "FIND\n").lines() == [
      "OK 3 3",
      `1 unfollowed <c1@x> "" "cy@eu.acme.example" "40 chairs"`,
      "2 followed {quote}",
      `1 followed <b1@x> "" "al@acme.example (Al)" "Desks"`,
    ]
    expect send("ann", "FIND CHAIR quote\n") == "OK 1 1\n2 followed {quote}\n"
    expect send("ann", "FIND chairs desks\n") == "OK 0 0\n"

    sign_in("bob", on: "bob")
    expect send("bob", "FIND quote\n") == "OK 1 1\n2 unfollowed {quote}\n"
    expect send("bob", "FOLLOW BRANCH <a2@x>\nFIND quote\n") == "OK\nOK 1 1\n2 partly {quote}\n"
    expect send("bob", "FOLLOW BRANCH <a1@x>\nFIND quote\n") == "OK\nOK 1 1\n2 followed {quote}\n"

    widen_acme()
    expect send("ann", "FIND haul chairs\n").lines()
      == ["OK 1 1", `4 followed <j@x> "" "bo@shop.example" ""`]
  })
}

test "FIND shows the 50 that last got a message, whatever the dates say" {
  with_server(() => {
    for i in 1..=60 { publish("m{i}@x", "Subject: Änderung") }
    sign_in("ann", on: "ann")
    lines = List.filled_by(50, i => "1 unfollowed <m{60 - i}@x> \"\" \"\" \"Änderung\"\n")
    expect send("ann", "FIND änder\n") == "OK 50 60\n{lines.join("")}"
    expect send("ann", "FIND ander\n") == "OK 0 0\n"

    publish("r@x", "References: <m1@x> <lost@x>\nDate: 1 Jan 2001\nSubject: Yes")
    first = `2 unfollowed <r@x> "1 Jan 2001" "" "Yes"`
    expect send("ann", "FIND änder\n") == "OK 50 60\n{first}\n{lines[..49].join("")}"
  })
}

test "FIND searches From and Subject as TREE shows them, and ignores case letter by letter" {
  with_server(() => {
    sign_in("ann", on: "ann")
    expect send("ann", "FOLLOW CONVERSATION <none>\nFIND\n") == "OK\nOK 0 0\n"
    subject = "=?utf-8?Q?caf=C3=A9?= οδος Maße {"x".repeat(256)} cut"
    publish("id", "Date: Monday\nFrom: \"Jo\"\nSubject: {subject}")
    for word in ["CAFÉ", "ΟΔΟΣ", "MAẞE", `"jo"`, "jo\tJO"] {
      expect send("ann", "FIND {word}\n").starts_with("OK 1 1\n")
    }

    for word in ["cafe", "utf-8", "masse", `\"`, `"caf`, "cut", "id", "monday"] {
      expect send("ann", "FIND {word}\n") == "OK 0 0\n"
    }
  })
}

// ## Attaching

test "ATTACH tells each kind of follower what's found, and its parent outlasts a power failure" {
  with_server(() => {
    follow_and_listen("ann", "CONVERSATION <a1@x>")
    follow_and_listen("bob", "BRANCH <b1@x>")
    follow_and_listen("anna", "CUSTOMER @haul.example")
    publish("a1@x", "From: jo@acme.example")
    publish("b1@x", "From: di@haul.example")
    publish("b2@x", "From: bo@shop.example\nReferences: <b1@x>")
    expect ["ann", "bob", "anna"].map(person => headings(receive(person)).size) == [1, 2, 2]

    expect attach("b1@x", "a1@x") == "OK\n"
    expect headings(receive("ann")) == ["NOTICE 2 found <b1@x>", "NOTICE 3 found <b2@x>"]
    expect receive("anna").lines()
      == [`NOTICE 3 found <a1@x> customer @haul.example "" "jo@acme.example" ""`]
    expect receive("bob") == ""
    tree = "OK 3, 0 <a1@x>, 1 <b1@x>, 2 <b2@x>"
    expect outline("b2@x") == tree

    power_loss()
    start([])
    sign_in_feeder("again")
    expect attach("b1@x", "a1@x", on: "again") == "OK\n"
    expect attach("b2@x", "b1@x", on: "again") == "OK\n"
    expect attach("b1@x", "other@x", on: "again") == "ERR has_parent\n"
    expect attach("b2@x", "a1@x", on: "again") == "ERR has_parent\n"
    expect outline("b2@x") == tree
    for (person, count) in [("ann", 3), ("bob", 2), ("anna", 3)] {
      sign_in(person, on: "{person} later")
      expect send("{person} later", "LISTEN {count}\n") == "OK {count}\n"
    }
  })
}

test "a place is held for a parent that hasn't arrived" {
  with_server(() => {
    publish("r@x")
    follow_and_listen("ann", "BRANCH <q@x>")
    expect attach("r@x", "q@x") == "OK\n"
    expect headings(receive("ann")) == ["NOTICE 1 found <r@x>"]
    expect outline("r@x") == "OK 2, 0 <q@x> missing, 1 <r@x>"

    publish("q@x", "References: <p@x>")
    expect headings(receive("ann")) == ["NOTICE 2 new <q@x>"]
    expect outline("r@x") == "OK 3, 0 <p@x> missing, 1 <q@x>, 2 <r@x>"
  })
}

test "ATTACH beats what another mail's References have suggested" {
  with_server(() => {
    for (id, references) in [("p@x", "<g@x>"), ("m@x", ""), ("n@x", "<g@x> <m@x>")] {
      publish(id, "References: {references}")
    }

    expect outline("m@x") == "OK 4, 0 <g@x> missing, 1 <m@x>, 2 <n@x>, 1 <p@x>"
    sign_in("ann", on: "ann")
    expect headings(send("ann", "FOLLOW BRANCH <p@x>\nLISTEN 0\n"))
      == ["OK", "OK 1", "NOTICE 1 existing <p@x>"]

    expect attach("m@x", "p@x") == "OK\n"
    expect headings(receive("ann")) == ["NOTICE 2 found <m@x>", "NOTICE 3 found <n@x>"]
    expect outline("m@x") == "OK 4, 0 <g@x> missing, 1 <p@x>, 2 <m@x>, 3 <n@x>"
  })
}

test "ATTACH doesn't make a conversation more recent in FIND" {
  with_server(() => {
    for id in ["a@x", "b@x", "c@x"] { publish(id) }
    expect attach("a@x", "b@x") == "OK\n"
    sign_in("ann", on: "ann")
    expect send("ann", "FIND\n").lines()
      == ["OK 2 2", `1 unfollowed <c@x> "" "" ""`, `2 unfollowed <b@x> "" "" ""`]
  })
}

test "only a feeder can attach, and only a reply that has arrived" {
  with_server(() => {
    publish("a@x")
    publish("b@x", "References: <lost@x>")
    for id in ["lost@x", "never@x"] { expect attach(id, "a@x") == "ERR no_message\n" }
    expect send("feeder", "ATTACH <a@x>\n") == "ERR args\n"

    sign_in("ann", on: "ann")
    reply = write_bytes("ann", "ATTACH <a@x> <b@x>\n", 1s)
    expect reply.bytes() == "ERR unknown\n"
    expect reply.is_closed()
    expect outline("a@x") == "OK 1, 0 <a@x>"
  })
}

test "anything but two identifiers gets ERR args, and the feeder can go on" {
  with_server(() => {
    expect try_publish("é") == "OK new <%C3%A9>\n"
    for words in [
      "",
      "é <b>",
      "<é> b",
      "<é><b>",
      "<é> <>",
      "<é> <b> <c>",
      "<é> <{"b".repeat(513)}>",
    ] {
      expect send("feeder", "ATTACH {words}\n") == "ERR args\n"
    }

    expect write_bytes("feeder", concat(["ATTACH <é> <", [0xf6], ">\n"]), 2s).bytes()
      == "ERR args\n"
    expect send("feeder", "ATTACH\nATTACH  <é>\t<b>\r\n") == "ERR args\nOK\n"
    expect outline("b") == "OK 2, 0 <b> missing, 1 <%C3%A9>"
  })
}

test "a reply can't be attached to itself, or to one of its own replies" {
  with_server(() => {
    for id in ["a", "c"] { publish(id) }
    publish("b", "References: <a>")
    expect attach("c", "b") == "OK\n"
    for parent in ["a", "b", "c"] { expect attach("a", parent) == "ERR loop\n" }
    expect outline("a") == "OK 3, 0 <a>, 1 <b>, 2 <c>"
  })
}

// ## Odd headers

// Ann follows the first of two deals. Each gets a reply with these fields, where ID is its parent.
fn answer_two_deals(fields: Str) {
  follow_and_listen("ann", "CONVERSATION <q1@x>")
  for deal in 1..=2 { publish("q{deal}@x", "Subject: Deal") }
  for deal in 1..=2 { publish("r{deal}@x", fields.replace("ID", "<q{deal}@x>")) }
}

fn expect_reply_in_its_own_deal() {
  expect headings(receive("ann")) == ["NOTICE 1 new <q1@x>", "NOTICE 2 new <r1@x>"]
  expect outline("r1@x") == "OK 2, 0 <q1@x>, 1 <r1@x>"
}

fn each_unclear_wording() -> Str {
  each(
    "In-Reply-To: Message ID by Bo <bo@shop.example>",
    "In-Reply-To: Ihre Nachricht ID von Bo <bo@shop.example>",
    "In-Reply-To: <bo@shop.example> wrote in ID",
  )
}

test "an address beside a reference doesn't merge two deals" {
  with_server(() => {
    answer_two_deals(
      each(
        `References: ID "Bo <bo@shop.example>"`,
        "References: ID; from Bo <bo@shop.example> on Monday",
        `In-Reply-To: Your message "<EXT> Quote from Acme" ID`,
        "In-Reply-To: Message from Bo <bo@shop.example> from Monday ID",
        "In-Reply-To: ID; from Bo <bo@shop.example> on Monday",
      )
    )
    expect_reply_in_its_own_deal()
  })
}

test "a reply whose In-Reply-To is unclear stays apart, and can be attached" {
  with_server(() => {
    answer_two_deals(each_unclear_wording())
    expect headings(receive("ann")) == ["NOTICE 1 new <q1@x>"]
    expect outline("r1@x") == "OK 1, 0 <r1@x>"
    expect attach("r1@x", "q1@x") == "OK\n"
    expect headings(receive("ann")) == ["NOTICE 2 found <r1@x>"]
  })
}

test "References still place a reply whose In-Reply-To is unclear" {
  with_server(() => {
    answer_two_deals("{each_unclear_wording()}\nReferences: ID")
    expect_reply_in_its_own_deal()
  })
}

fn expect_reply_in_branch(fields: Str) {
  follow_and_listen("ann", "BRANCH <q@x>")
  publish("q@x", "Subject: Deal")
  publish("r@x", fields)
  expect headings(receive("ann")) == ["NOTICE 1 new <q@x>", "NOTICE 2 new <r@x>"]
}

test "a parenthesis that's never closed doesn't keep a reply from its parent" {
  with_server(() => {
    expect_reply_in_branch("References: <p@x> ( <q@x>")
    expect outline("r@x") == "OK 3, 0 <p@x> missing, 1 <q@x>, 2 <r@x>"
  })
}

test "a reply with encoded references goes under its parent" {
  with_server(() => {
    fields = each(
      "References: =?utf-8?Q?=3Cq=40x=3E?=",
      "In-Reply-To: =?utf-8?q?=3Cq=40?=\n =?utf-8?q?x=3E?=",
      "In-Reply-To: =?us-ascii?B?PHFAeD4=?=",
      "References: =?utf-8?Q?<q?= =?utf-8?Q?@x>?=",
    )
    expect_reply_in_branch(fields)
    expect outline("r@x") == "OK 2, 0 <q@x>, 1 <r@x>"
  })
}

test "an identifier that only looks encoded stays as written" {
  with_server(() => {
    for id in ["a@x", "=?utf-8?Q?a?=@x"] { publish(id, "Subject: Deal") }
    publish("r@x", "References: <=?utf-8?Q?a?=@x>")
    expect outline("r@x") == "OK 2, 0 <=?utf-8?Q?a?=@x>, 1 <r@x>"
  })
}

test "mails whose identifiers hold the same address are different mails" {
  with_server(() => {
    follow_and_listen("ann", "CUSTOMER @acme.example")
    for n in 1..=2 {
      header = "Message-ID: <100{n}.Acme <sales@acme.example>>\nFrom: sales@acme.example"
      id = "<100{n}.Acme%3Csales@acme.example%3E>"
      expect send_header(header) == "OK new {id}\n"
      expect headings(receive("ann")) == ["NOTICE {n} new {id}"]
    }

    publish("r@x", "References: <1001.Acme <sales@acme.example>>")
    first = "1001.Acme%3Csales@acme.example%3E"
    expect outline(first) == "OK 2, 0 <{first}>, 1 <r@x>"
  })
}

test "an odd Message-ID is kept whole, or refused" {
  with_server(() => {
    for (field, reply) in [
      ("<1001@<host>>", "OK new <1001@%3Chost%3E>"),
      (`<"a>1"@x>`, "ERR no_id"),
      ("b(1)@x", "OK new <b(1)@x>"),
      ("b(2)@x", "OK new <b(2)@x>"),
      ("c@x (added by the relay)", "OK new <c@x>"),
      ("<<d@x>>", "OK new <d@x>"),
      ("<d@x>", "OK duplicate <d@x>"),
    ] {
      expect send_header("Message-ID: {field}") == "{reply}\n"
    }
  })
}

test "a field with an odd name isn't part of References" {
  with_server(() => {
    answer_two_deals("References: ID\nX-Empfänger: <sales@shop.example>")
    expect_reply_in_its_own_deal()
  })
}

test "a field with an odd name isn't part of From" {
  with_server(() => {
    follow_and_listen("bob", "CUSTOMER jo@acme.example")
    publish("m1@x", "From: jo@acme.example\nX-Spam Score: 1")
    publish("m2@x", "From: jo@acme.example\nX-Prüfung: ok")
    expect receive("bob").lines() == [
      `NOTICE 1 new <m1@x> customer jo@acme.example "" "jo@acme.example" ""`,
      `NOTICE 2 new <m2@x> customer jo@acme.example "" "jo@acme.example" ""`,
    ]
  })
}

test "a reply to two threads puts neither in a branch of the other" {
  with_server(() => {
    follow_and_listen("ann", "BRANCH <a2@x>")
    var mails: List<(Str, Str)> = [
      ("a1@x", ""),
      ("a2@x", "<a1@x>"),
      ("b1@x", ""),
      ("b2@x", "<b1@x>"),
      ("b3@x", "<b1@x>"),
      ("b4@x", "<b1@x> <b3@x>"),
    ]
    mails.insert(each(5, 0), ("j@x", "<a1@x> <a2@x> <b1@x> <b2@x>\nIn-Reply-To: <a2@x> <b2@x>"))
    for (id, references) in mails { publish(id, "References: {references}") }

    expect headings(receive("ann")) == ["NOTICE 1 new <a2@x>"]
    expect outline("j@x")
      == "OK 7, 0 <a1@x>, 1 <a2@x>, 0 <b1@x>, 1 <b2@x>, 2 <j@x>, 1 <b3@x>, 2 <b4@x>"
  })
}

// ## Connections

test "nothing runs without the right token" {
  with_server(() => {
    greeting = each(
      "PUBLISH",
      "FEEDER",
      "FEEDER wrong",
      "FEEDER ann-0123456789abcdef",
      "STAFF inbox-0123456789abcdef",
    )
    reply = write_bytes("stranger", "{greeting}\nPUBLISH\nMessage-ID: <a>\n\n", 1s)
    expect reply.bytes() == "ERR denied\n"
    expect reply.is_closed()
    publish("a")
  })
}

test "staff can't publish" {
  with_server(() => {
    sign_in("ann", on: "ann")
    expect try_publish("a", on: "ann") == "ERR unknown\n"
    publish("a")
  })
}

test "a token can't be both a feeder's and a person's" {
  with_server(() => {
    send_sigterm()
    since = checkpoint()
    start(["STAFF=ann:inbox-0123456789abcdef"])
    expect since.exit_codes() == [2]
  })
}

test "only a client that has signed in may stay silent" {
  with_server(() => {
    expect receive("stranger") == ""
    scenarios.wait(1h)
    expect receive("stranger") == "BYE idle\n"
    publish("a")
  })
}

test "QUIT, or a line that isn't a command, closes the connection" {
  with_server(() => {
    (line, answer) = each(
      ("QUIT", "OK\n"),
      ("Subject: hi", "ERR unknown\n"),
      ("x".repeat(3_000), "BYE too_long\n"),
    )
    reply = write_bytes("feeder", "{line}\nPUBLISH\nMessage-ID: <a>\n\n", 1s)
    expect reply.bytes() == answer
    expect reply.is_closed()
    sign_in_feeder("later")
    publish("a", on: "later")
  })
}

test "a shutdown doesn't wait for an idle client" {
  with_server(() => {
    publish("a")
    since = checkpoint()
    send_sigterm()
    expect since.exit_codes() == [0]
    expect checkpoint().at - since.at < 1000
    expect receive("feeder") == "BYE shutdown\n"
  })
}

// ## Races and failures

// The reasons depend on who wins a race, so this checks the numbers and returns the messages.
fn announced(text: Str) -> List<Text> {
  var ids = List<Text>()
  for line in headings(text) {
    ["NOTICE", number, _, id] = line.words().list() else continue
    expect number == "{ids.size + 1}"
    ids.push(id)
  }

  ids.sorted()
}

test "when feeders and followers act at once, each person hears of each message once" {
  with_server(() => {
    feeders = ["feeder", "second", "third"]
    for name in feeders[1..] { sign_in_feeder(name) }
    for person in ["ann", "bob"] { sign_in(person, on: person) }
    publish("x")

    simulate(only: [], () => {
      mails = [("c", "<b> <x>"), ("b", "<a>"), ("b", "<a>")]
      (replies, ann, bob) = tasks.all(
        () => tasks.map_index(
          3,
          i => try_publish(mails[i].0, "References: {mails[i].1}", on: feeders[i]),
        ),
        () => send("ann", "LISTEN 0\nFOLLOW CONVERSATION <a>\nFOLLOW BRANCH <x>\n"),
        () => send("bob", "FOLLOW BRANCH <b>\nLISTEN 0\n"),
      )
      expect replies.sorted() == ["OK duplicate <b>\n", "OK new <b>\n", "OK new <c>\n"]
      expect announced(ann + receive("ann")) == ["<b>", "<c>", "<x>"]
      expect announced(bob + receive("bob")) == ["<b>", "<c>", "<x>"]
    })
  })
}

test "when a customer's mail races with their followers, each hears of each message once" {
  with_server(() => {
    sign_in_feeder("second")
    for person in ["ann", "bob"] { sign_in(person, on: person) }
    for id in ["x", "y"] { publish(id, "From: bo@shop") }

    simulate(only: [], () => {
      (_, _, ann, bob) = tasks.all(
        () => publish("a", "From: jo@acme"),
        () => publish("b", "From: bo@shop\nReferences: <a> <x>", on: "second"),
        () => send("ann", "LISTEN 0\nFOLLOW CUSTOMER @acme\n"),
        () => send(
          "bob",
          "FOLLOW CUSTOMER @acme\nFOLLOW CUSTOMER jo@acme\nUNFOLLOW CUSTOMER @acme\n",
        ),
      )
      expect announced(ann + receive("ann")) == ["<a>", "<b>", "<x>"]
      expect announced(bob + send("bob", "LISTEN 0\n")) == ["<a>", "<b>", "<x>"]
    })
  })
}

test "when feeders race to attach a reply, or to close a loop, just one of them wins" {
  with_server(() => {
    sign_in_feeder("second")
    sign_in("ann", on: "ann")
    for id in ["a", "b", "r"] { publish(id) }
    (id, parent, refusal) = each(("r", "b", "ERR has_parent\n"), ("a", "r", "ERR loop\n"))

    simulate(only: [], () => {
      (first, second, ann) = tasks.all(
        () => attach("r", "a"),
        () => attach(id, parent, on: "second"),
        () => send("ann", "LISTEN 0\nFOLLOW CONVERSATION <r>\n"),
      )
      expect [first, second].sorted() == [refusal, "OK\n"]
      (below, above) = if first == "OK\n" { ("r", "a") } else { (id, parent) }
      expect outline("r") == "OK 2, 0 <{above}>, 1 <{below}>"
      expect announced(ann + receive("ann")) == ["<{above}>", "<{below}>"].sorted()
    })
  })
}

// A request whose connection was lost may still be on its way to a slow disk.
fn let_saves_end() { scenarios.wait(1m) }

// This runs many times, with a crash, a power loss, a full disk or a failed sync at each step.
test "whatever fails in a merge, what was confirmed or pushed is kept, and a retry adds no repeat" {
  with_server(() => {
    for id in ["a", "x"] { publish(id, "From: jo@{id}") }
    sign_in("ann", on: "ann")
    expect send("ann", "FOLLOW {each("CONVERSATION <a>", "CUSTOMER @a")}\n") == "OK\n"
    expect send("ann", "LISTEN 1\n") == "OK 1\n"
    (reply, pushed) = simulate(() => (try_publish("b", "References: <a> <x>"), receive("ann")))
    was_confirmed = reply == "OK new <b>\n" or pushed.contains("NOTICE")
    if not was_confirmed { let_saves_end() }

    whole: List<Text> = ["OK 3", "NOTICE 2 found <x>", "NOTICE 3 new <b>"]
    sign_in("ann", on: "later")
    kept = headings(send("later", "LISTEN 1\n"))
    was_saved = kept == whole
    expect was_saved or (kept == ["OK 1"] and not was_confirmed)

    sign_in_feeder("retry")
    expect try_publish("b", "References: <a> <x>", on: "retry")
      == if was_saved { "OK duplicate <b>\n" } else { "OK new <b>\n" }
    sign_in("ann", on: "last")
    expect headings(send("last", "LISTEN 1\n")) == whole
  })
}

test "a retry while the first try is still being saved adds no repeat" {
  with_server(() => {
    for id in ["a", "x"] { publish(id) }
    sign_in("ann", on: "ann")
    expect send("ann", "FOLLOW CONVERSATION <a>\n") == "OK\n"
    expect send("ann", "LISTEN 1\n") == "OK 1\n"

    // The disk slows down, and every connection is reset during the flush.
    _ = simulate(
      replay: "random_fault(step, 1), random_fault(step, 2), random_fault(step, 10), order(4267047648), dice(529891)",
      () => (try_publish("b", "References: <a> <x>"), receive("ann")),
    )

    sign_in("ann", on: "later")
    expect send("later", "LISTEN 1\n") == "OK 1\n"
    sign_in_feeder("retry")
    expect try_publish("b", "References: <a> <x>", on: "retry") == "OK duplicate <b>\n"
    expect headings(receive("later")) == ["NOTICE 2 found <x>", "NOTICE 3 new <b>"]
  })
}

test "whatever fails in an ATTACH, it's kept whole if either of two tries is confirmed" {
  with_server(() => {
    for id in ["a", "r"] { publish(id) }
    sign_in_feeder("second")
    sign_in("ann", on: "ann")
    expect send("ann", "FOLLOW BRANCH <a>\nLISTEN 1\n") == "OK\nOK 1\n"

    // The later try changes nothing, but its OK still has to wait for the disk.
    ((first, second), pushed) = simulate(() => {
      (tasks.all(() => attach("r", "a"), () => attach("r", "a", on: "second")), receive("ann"))
    })

    was_confirmed = first == "OK\n" or second == "OK\n" or pushed.contains("NOTICE")
    power_loss()
    start([])

    whole: List<Text> = ["OK 2", "NOTICE 2 found <r>"]
    sign_in("ann", on: "later")
    kept = headings(send("later", "LISTEN 1\n"))
    expect kept == whole or (kept == ["OK 1"] and not was_confirmed)
    expect outline("r") == if kept == whole { "OK 2, 0 <a>, 1 <r>" } else { "OK 1, 0 <r>" }

    sign_in_feeder("retry")
    expect attach("r", "a", on: "retry") == "OK\n"
    sign_in("ann", on: "last")
    expect headings(send("last", "LISTEN 1\n")) == whole
  })
}

test "whatever fails in a FOLLOW or an UNFOLLOW, it's kept whole if confirmed, and else whole or not at all" {
  with_server(() => {
    for id in ["a", "x"] { publish(id, "From: jo@{id}") }
    sign_in("ann", on: "ann")
    expect send("ann", "FOLLOW BRANCH <x>\n") == "OK\n"
    (request, changed) = each(
      ("FOLLOW BRANCH <a>", "OK 2, branch <a>, branch <x>, OK 2, NOTICE 2 existing <a>"),
      ("FOLLOW CUSTOMER @a", "OK 2, branch <x>, customer @a, OK 2, NOTICE 2 existing <a>"),
      ("UNFOLLOW <x>", "OK 0, OK 1"),
    )
    reply = simulate(() => send("ann", "{request}\n"))
    if reply != "OK\n" { let_saves_end() }

    sign_in("ann", on: "later")
    kept = headings(send("later", "FOLLOWING\nLISTEN 1\n")).join(", ")
    expect kept == changed or (kept == "OK 1, branch <x>, OK 1" and reply != "OK\n")
  })
}

// ## Two runs that should look the same
// Each is a new server. With so few identifiers, everyone's requests are about the same mail.

type Event = request(caller: Text, text: Text) | restart

fn draw_request(edit rng: random.Rng, caller: Str) -> Text {
  ids = List.filled_by(3, _ => "<{rng.below(6)}>")
  domain = "@{rng.below(3)}"
  if caller == "feeder" {
    if rng.below(4) == 0 { return "ATTACH {ids[0]} {ids[1]}\n" }
    references = ids[1..][..rng.below(3)].join(" ")
    return "PUBLISH\nMessage-ID: {ids[0]}\nFrom: jo{domain}\nReferences: {references}\n\n"
  }

  match rng.below(11) {
    0 => "FOLLOW CONVERSATION {ids[0]}\n"
    1 | 2 => "FOLLOW BRANCH {ids[0]}\n"
    3 | 4 => "UNFOLLOW {ids[0]}\n"
    5 => "FOLLOWING\n"
    6 => "TREE {ids[0]}\n"
    7 => "FOLLOW CUSTOMER {domain}\n"
    8 => "UNFOLLOW CUSTOMER {domain}\n"
    9 => "FIND {domain}\n"
    else => "LISTEN {rng.below(4)}\n"
  }
}

fn draw_events(seed: u64, callers: [Str]) -> List<Event> {
  var rng = random.new(seed)
  List.filled_by(30, _ => {
    caller = callers[rng.below(callers.size)]
    if caller == "restart" { :restart } else { :request(caller, draw_request(edit rng, caller)) }
  })
}

// Returns each reply to Ann or the feeder, and then all that Ann follows and has been told.
fn seen_by_ann(events: [Event]) -> List<Text> {
  var seen = List<Text>()
  with_server(() => {
    for event in events + [:request("ann", "FOLLOWING\nFIND\nLISTEN 0\n")] {
      match event {
        :request(caller, text) => {
          if caller == "feeder" { sign_in_feeder("once") } else { sign_in(caller, on: "once") }
          reply = send("once", text)
          scenarios.close("once")
          refusals: List<Text> = if text.starts_with("ATTACH") {
            ["ERR no_message\n", "ERR has_parent\n", "ERR loop\n"]
          } else {
            ["ERR ahead\n", "ERR not_following\n"]
          }

          expect reply.starts_with("OK") or refusals.has(reply)
          if caller == "ann" or caller == "feeder" { seen.push(reply) }
        }
        :restart => {
          power_loss()
          start([])
        }
      }
    }
  })

  seen
}

test "Ann can't tell what other people have asked for" (seed: u64) {
  // One name begins with hers, so its rows are next to hers.
  events = draw_events(seed, ["feeder", "ann", "anna", "bob"])
  alone = events.filter(event => event is :request("feeder" | "ann", _))
  expect seen_by_ann(events) == seen_by_ann(alone)
}

test "Ann can't tell whether the power has failed between requests" (seed: u64) {
  events = draw_events(seed, ["feeder", "feeder", "ann", "ann", "ann", "restart"])
  expect seen_by_ann(events) == seen_by_ann(events.filter(event => event is not :restart))
}
