// What staff see of mail with an odd header. src/mail.tests tries many more on the parser alone.
import server/scenarios
import ./broker {
  attach, follow_and_listen, headings, outline, publish, receive, send, send_header, sign_in,
  with_server,
}

with scenarios

// Ann follows the first of two deals. Each gets a reply with these fields, where ID is its parent.
fn answer_two_deals(fields: Str) {
  follow_and_listen("ann", "CONVERSATION <q1@x>")
  for deal in 1..=2 { publish("q{deal}@x", "Subject: Deal") }
  for deal in 1..=2 { publish("r{deal}@x", fields.replace("ID", "<q{deal}@x>")) }
}

fn expect_reply_in_its_own_deal() {
  expect headings(receive("ann")) == ["NOTICE 1 new <q1@x>", "NOTICE 2 new <r1@x>"]
  expect outline("r1@x") == "OK 2, 0 <q1@x>, 1 <r1@x>"
}

fn each_unclear_wording() -> Str {
  each(
    "In-Reply-To: Message ID by Bo <bo@shop.example>",
    "In-Reply-To: Ihre Nachricht ID von Bo <bo@shop.example>",
    "In-Reply-To: <bo@shop.example> wrote in ID",
  )
}

test "an address beside a reference doesn't merge two deals" {
  with_server(() => {
    answer_two_deals(
      each(
        `References: ID "Bo <bo@shop.example>"`,
        "References: ID; from Bo <bo@shop.example> on Monday",
        `In-Reply-To: Your message "<EXT> Quote from Acme" ID`,
        "In-Reply-To: Message from Bo <bo@shop.example> from Monday ID",
        "In-Reply-To: ID; from Bo <bo@shop.example> on Monday",
      )
    )
    expect_reply_in_its_own_deal()
  })
}

test "a reply whose In-Reply-To is unclear stays apart, and can be attached" {
  with_server(() => {
    answer_two_deals(each_unclear_wording())
    expect headings(receive("ann")) == ["NOTICE 1 new <q1@x>"]
    expect outline("r1@x") == "OK 1, 0 <r1@x>"
    expect attach("r1@x", "q1@x") == "OK\n"
    expect headings(receive("ann")) == ["NOTICE 2 found <r1@x>"]
  })
}

test "References still place a reply whose In-Reply-To is unclear" {
  with_server(() => {
    answer_two_deals("{each_unclear_wording()}\nReferences: ID")
    expect_reply_in_its_own_deal()
  })
}

fn expect_reply_in_branch(fields: Str) {
  follow_and_listen("ann", "BRANCH <q@x>")
  publish("q@x", "Subject: Deal")
  publish("r@x", fields)
  expect headings(receive("ann")) == ["NOTICE 1 new <q@x>", "NOTICE 2 new <r@x>"]
}

test "a parenthesis that's never closed doesn't keep a reply from its parent" {
  with_server(() => {
    expect_reply_in_branch("References: <p@x> ( <q@x>")
    expect outline("r@x") == "OK 3, 0 <p@x> missing, 1 <q@x>, 2 <r@x>"
  })
}

test "a reply with encoded references goes under its parent" {
  with_server(() => {
    fields = each(
      "References: =?utf-8?Q?=3Cq=40x=3E?=",
      "In-Reply-To: =?utf-8?q?=3Cq=40?=\n =?utf-8?q?x=3E?=",
      "In-Reply-To: =?us-ascii?B?PHFAeD4=?=",
      "References: =?utf-8?Q?<q?= =?utf-8?Q?@x>?=",
    )
    expect_reply_in_branch(fields)
    expect outline("r@x") == "OK 2, 0 <q@x>, 1 <r@x>"
  })
}

test "an identifier that only looks encoded stays as written" {
  with_server(() => {
    for id in ["a@x", "=?utf-8?Q?a?=@x"] { publish(id, "Subject: Deal") }
    publish("r@x", "References: <=?utf-8?Q?a?=@x>")
    expect outline("r@x") == "OK 2, 0 <=?utf-8?Q?a?=@x>, 1 <r@x>"
  })
}

test "mails whose identifiers hold the same address are different mails" {
  with_server(() => {
    follow_and_listen("ann", "CUSTOMER @acme.example")
    for n in 1..=2 {
      header = "Message-ID: <100{n}.Acme <sales@acme.example>>\nFrom: sales@acme.example"
      id = "<100{n}.Acme%3Csales@acme.example%3E>"
      expect send_header(header) == "OK new {id}\n"
      expect headings(receive("ann")) == ["NOTICE {n} new {id}"]
    }

    publish("r@x", "References: <1001.Acme <sales@acme.example>>")
    first = "1001.Acme%3Csales@acme.example%3E"
    expect outline(first) == "OK 2, 0 <{first}>, 1 <r@x>"
  })
}

test "an odd Message-ID is kept whole, or refused" {
  with_server(() => {
    for (field, reply) in [
      ("<1001@<host>>", "OK new <1001@%3Chost%3E>"),
      (`<"a>1"@x>`, "ERR no_id"),
      ("b(1)@x", "OK new <b(1)@x>"),
      ("b(2)@x", "OK new <b(2)@x>"),
      ("c@x (added by the relay)", "OK new <c@x>"),
      ("<<d@x>>", "OK new <d@x>"),
      ("<d@x>", "OK duplicate <d@x>"),
    ] {
      expect send_header("Message-ID: {field}") == "{reply}\n"
    }
  })
}

test "a field with an odd name isn't part of References" {
  with_server(() => {
    answer_two_deals("References: ID\nX-Empfänger: <sales@shop.example>")
    expect_reply_in_its_own_deal()
  })
}

test "a field with an odd name isn't part of From" {
  with_server(() => {
    follow_and_listen("bob", "CUSTOMER jo@acme.example")
    publish("m1@x", "From: jo@acme.example\nX-Spam Score: 1")
    publish("m2@x", "From: jo@acme.example\nX-Prüfung: ok")
    expect receive("bob").lines() == [
      `NOTICE 1 new <m1@x> customer jo@acme.example "" "jo@acme.example" ""`,
      `NOTICE 2 new <m2@x> customer jo@acme.example "" "jo@acme.example" ""`,
    ]
  })
}

test "a reply to two threads puts neither in a branch of the other" {
  with_server(() => {
    follow_and_listen("ann", "BRANCH <a2@x>")
    var mails: List<(Str, Str)> = [
      ("a1@x", ""),
      ("a2@x", "<a1@x>"),
      ("b1@x", ""),
      ("b2@x", "<b1@x>"),
      ("b3@x", "<b1@x>"),
      ("b4@x", "<b1@x> <b3@x>"),
    ]
    mails.insert(each(5, 0), ("j@x", "<a1@x> <a2@x> <b1@x> <b2@x>\nIn-Reply-To: <a2@x> <b2@x>"))
    for (id, references) in mails { publish(id, "References: {references}") }

    expect headings(receive("ann")) == ["NOTICE 1 new <a2@x>"]
    expect outline("j@x")
      == "OK 7, 0 <a1@x>, 1 <a2@x>, 0 <b1@x>, 1 <b2@x>, 2 <j@x>, 1 <b3@x>, 2 <b4@x>"
  })
}

test "a parenthesis that's never closed hides a sender and a Message-ID, but no reference" {
  with_server(() => {
    follow_and_listen("ann", "CUSTOMER @acme.example")
    publish("r@x", "From: (Jo <jo@acme.example>\nReferences: (Jo <q@x>")
    expect receive("ann") == ""
    expect send("ann", "TREE <r@x>\n").lines()
      == ["OK 2", "0 <q@x> missing", `1 <r@x> "" "(Jo <jo@acme.example>" ""`]
    expect send_header("Message-ID: (Jo <s@x>") == "ERR no_id\n"
    expect send_header(`Message-ID: "Jo <s@x>`) == "OK new <s@x>\n"
  })
}

test "an old wording of In-Reply-To may vary in case and punctuation, but not in its words" {
  with_server(() => {
    placed = "OK 2, 0 <q@x> missing, 1 <r@x>"
    (wording, tree) = each(
      ("MESSAGE FROM Bo <bo@x> <q@x>", placed),
      ("Message from: Bo <bo@x> <q@x>", placed),
      ("<q@x> From, Bo <bo@x>", placed),
      ("Bo <bo@x>'S MESSAGE: <q@x>", placed),
      ("Bo <bo@x>'s messages <q@x>", "OK 1, 0 <r@x>"),
    )
    publish("r@x", "In-Reply-To: {wording}")
    expect outline("r@x") == tree
  })
}

test "of a field that's repeated, the first counts" {
  with_server(() => {
    fields = "Message-ID: <s@x>\nReferences: <p@x>\nReferences: <q@x>\nSubject: One\nSubject: Two"
    publish("r@x", fields)
    sign_in("ann", on: "ann")
    expect send("ann", "TREE <r@x>\n").lines() == ["OK 2", "0 <p@x> missing", `1 <r@x> "" "" "One"`]
    expect send("ann", "FIND two\n") == "OK 0 0\n"
  })
}
