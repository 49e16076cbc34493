// How a connection signs in, and how it ends.
import server/scenarios { checkpoint, send_sigterm, start, write_bytes }
import ./broker { publish, receive, sign_in, sign_in_feeder, try_publish, with_server }

with scenarios

test "nothing runs without the right token" {
  with_server(() => {
    greeting = each(
      "PUBLISH",
      "FEEDER",
      "FEEDER wrong",
      "FEEDER ann-0123456789abcdef",
      "STAFF inbox-0123456789abcdef",
    )
    reply = write_bytes("stranger", "{greeting}\nPUBLISH\nMessage-ID: <a>\n\n", 1s)
    expect reply.bytes() == "ERR denied\n"
    expect reply.is_closed()
    publish("a")
  })
}

test "staff can't publish" {
  with_server(() => {
    sign_in("ann", on: "ann")
    expect try_publish("a", on: "ann") == "ERR unknown\n"
    publish("a")
  })
}

test "a token can't be both a feeder's and a person's" {
  with_server(() => {
    send_sigterm()
    since = checkpoint()
    start(["STAFF=ann:inbox-0123456789abcdef"])
    expect since.exit_codes() == [2]
  })
}

test "only a client that has signed in may stay silent" {
  with_server(() => {
    expect receive("stranger") == ""
    scenarios.wait(1h)
    expect receive("stranger") == "BYE idle\n"
    publish("a")
  })
}

test "QUIT, or a line that isn't a command, closes the connection" {
  with_server(() => {
    (line, answer) = each(
      ("QUIT", "OK\n"),
      ("Subject: hi", "ERR unknown\n"),
      ("x".repeat(3_000), "BYE too_long\n"),
    )
    reply = write_bytes("feeder", "{line}\nPUBLISH\nMessage-ID: <a>\n\n", 1s)
    expect reply.bytes() == answer
    expect reply.is_closed()
    sign_in_feeder("later")
    publish("a", on: "later")
  })
}

test "a shutdown doesn't wait for an idle client" {
  with_server(() => {
    publish("a")
    since = checkpoint()
    send_sigterm()
    expect since.exit_codes() == [0]
    expect checkpoint().at - since.at < 1000
    expect receive("feeder") == "BYE shutdown\n"
  })
}
