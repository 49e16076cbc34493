// FOLLOW, UNFOLLOW and LISTEN, for conversations and branches.
import server/scenarios { power_loss, send_sigterm, start, write_bytes }
import ./broker { headings, publish, receive, send, sign_in, with_server }

with scenarios

// ## Following

test "each person's follows are their own, and outlast a power failure" {
  with_server(() => {
    sign_in("ann", on: "ann")
    expect send("ann", "FOLLOW CONVERSATION <a>\n") == "OK\n"
    expect send("ann", "FOLLOW CONVERSATION <b>\n") == "OK\n"
    expect send("ann", "FOLLOW BRANCH <b>\n") == "OK\n"
    expect send("ann", "FOLLOW <c>\n") == "ERR args\n"

    sign_in("bob", on: "bob")
    expect send("bob", "FOLLOWING\n") == "OK 0\n"
    expect send("bob", "UNFOLLOW <a>\n") == "ERR not_following\n"
    expect send("feeder", "FOLLOWING\n") == "ERR unknown\n"

    power_loss()
    start([])
    sign_in("ann", on: "later")
    expect send("later", "FOLLOWING\n") == "OK 2\nconversation <a>\nbranch <b>\n"
    expect send("later", "UNFOLLOW <a>\n") == "OK\n"
    expect send("later", "FOLLOWING\n") == "OK 1\nbranch <b>\n"
  })
}

// ## Notices

test "a listener gets the notices after its number, and only its own" {
  with_server(() => {
    publish("a")
    publish("b", "References: <a>")
    sign_in("ann", on: "ann")
    expect send("ann", "LISTEN 1\nLISTEN -1\nLISTEN 0\n") == "ERR ahead\nERR args\nOK 0\n"
    expect send("ann", "FOLLOW BRANCH <b>\n").lines()
      == ["OK", `NOTICE 1 existing <b> branch <b> "" "" ""`]

    // This is the same person on another device.
    sign_in("ann", on: "phone")
    expect send("phone", "FOLLOW CONVERSATION <a>\n") == "OK\n"
    expect headings(receive("ann")) == ["NOTICE 2 existing <a>"]
    expect headings(send("phone", "LISTEN 1\n")) == ["OK 2", "NOTICE 2 existing <a>"]

    sign_in("bob", on: "bob")
    expect send("bob", "LISTEN 0\n") == "OK 0\n"
  })
}

test "a listener is pushed its news after a quiet day, and misses none while it's away" {
  with_server(() => {
    sign_in("ann", on: "ann")
    expect send("ann", "FOLLOW CONVERSATION <c>\nLISTEN 0\n") == "OK\nOK 0\n"
    publish("a")
    scenarios.wait(24h)
    publish("c", "References: <b>")
    expect receive("ann").lines() == [`NOTICE 1 new <c> conversation <c> "" "" ""`]

    scenarios.close("ann")
    publish("b", "References: <a>")
    sign_in("ann", on: "ann")
    expect headings(send("ann", "LISTEN 1\n")) == ["OK 3", "NOTICE 2 found <a>", "NOTICE 3 new <b>"]

    send_sigterm()
    expect receive("ann") == "BYE shutdown\n"
  })
}

test "a reply to two messages merges their conversations" {
  with_server(() => {
    for id in ["a", "b"] { publish(id) }
    sign_in("ann", on: "ann")
    expect send("ann", "FOLLOW CONVERSATION <b>\nLISTEN 1\n") == "OK\nOK 1\n"
    publish("c", "In-Reply-To: <a> <b>")
    expect headings(receive("ann")) == ["NOTICE 2 found <a>", "NOTICE 3 new <c>"]

    // Nothing says that either of the two is above the other.
    expect send("ann", "TREE <b>\n").lines()
      == ["OK 3", `0 <a> "" "" ""`, `1 <c> "" "" ""`, `0 <b> "" "" ""`]
  })
}

test "a long list of notices comes whole and in order" {
  with_server(() => {
    mails = List.filled_by(250, i => "PUBLISH\nMessage-ID: <{i}>\nIn-Reply-To: <a>\n\n")
    expect send("feeder", mails.join("")).lines().size == 250
    sign_in("ann", on: "ann")
    expect send("ann", "FOLLOW CONVERSATION <a>\n") == "OK\n"
    expect headings(send("ann", "LISTEN 0\n"))
      == ["OK 250"] + List.filled_by(250, i => "NOTICE {i + 1} existing <{i}>")
  })
}

// Gives Ann 250 notices while she isn't reading. That's more than her connection holds, so the
// broker is left waiting partway through them.
fn begin_long_backlog() {
  subject = "s".repeat(256)
  mails = List.filled_by(250, i => {
    "PUBLISH\nMessage-ID: <{i}>\nIn-Reply-To: <a>\nSubject: {subject}\nFrom: {subject}\nDate: {subject}\n\n"
  })

  expect send("feeder", mails.join("")).lines().size == 250
  publish("x")
  sign_in("ann", on: "ann")
  expect send("ann", "LISTEN 0\n") == "OK 0\n"
  sign_in("ann", on: "phone")
  expect send("phone", "FOLLOW CONVERSATION <a>\n") == "OK\n"
}

fn backlog_after(number: Int) -> List<Text> {
  List.filled_by(250 - number, i => "NOTICE {number + i + 1} existing <{number + i}>")
}

test "a FOLLOW, or new mail, in the middle of a backlog neither skips nor repeats a notice" {
  with_server(() => {
    begin_long_backlog()
    publish("b", "References: <a>")
    rest = send("ann", "FOLLOW BRANCH <a>\nFOLLOW BRANCH <x>\n")
    expect headings(rest)
      == backlog_after(0) + ["NOTICE 251 new <b>", "OK", "OK", "NOTICE 252 existing <x>"]
  })
}

test "a LISTEN in the middle of a backlog waits for its end, and then starts where it says" {
  with_server(() => {
    begin_long_backlog()
    number = each(30, 250, 251)
    rest = send("ann", "LISTEN {number}\n")
    answer: List<Text> = if number > 250 {
      ["ERR ahead"]
    } else {
      ["OK 250"] + backlog_after(number)
    }

    expect headings(rest) == backlog_after(0) + answer

    publish("b", "References: <a>")
    expect headings(receive("ann")) == ["NOTICE 251 new <b>"]
  })
}

test "a listener that stops reading holds up nobody, is cut off, and gets the rest when it's back" {
  with_server(() => {
    begin_long_backlog()
    publish("y")
    scenarios.wait(1h)
    expect write_bytes("ann", "", 2s).is_closed()

    sign_in("ann", on: "later")
    expect headings(send("later", "LISTEN 30\n")) == ["OK 250"] + backlog_after(30)
  })
}
