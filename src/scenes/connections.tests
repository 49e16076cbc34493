// How a connection signs in, and how it ends.
import server/scenarios { checkpoint, send_sigterm, start }
import ./broker {
  last_reply, publish, receive, send, sign_in, sign_in_feeder, try_publish, with_server,
}

with scenarios

test "nothing runs without the right token" {
  with_server(() => {
    greeting = each(
      "PUBLISH",
      "FEEDER",
      "FEEDER wrong",
      "FEEDER ann-0123456789abcdef",
      "STAFF inbox-0123456789abcdef",
    )
    expect last_reply("stranger", "{greeting}\nPUBLISH\nMessage-ID: <a>\n\n") == "ERR denied\n"
    publish("a")
  })
}

test "staff can't publish" {
  with_server(() => {
    sign_in("ann", on: "ann")
    expect try_publish("a", on: "ann") == "ERR unknown\n"
    publish("a")
  })
}

test "a token can't be both a feeder's and a person's" {
  with_server(() => {
    send_sigterm()
    since = checkpoint()
    start(["STAFF=ann:inbox-0123456789abcdef"])
    expect since.exit_codes() == [2]
  })
}

test "only a client that has signed in may stay silent" {
  with_server(() => {
    expect receive("stranger") == ""
    scenarios.wait(1h)
    expect receive("stranger") == "BYE idle\n"
    publish("a")
  })
}

test "QUIT, or a line that isn't a command, closes the connection" {
  with_server(() => {
    (line, answer) = each(
      ("QUIT", "OK\n"),
      ("Subject: hi", "ERR unknown\n"),
      ("x".repeat(3_000), "BYE too_long\n"),
    )
    expect last_reply("feeder", "{line}\nPUBLISH\nMessage-ID: <a>\n\n") == answer
    sign_in_feeder("later")
    publish("a", on: "later")
  })
}

test "a shutdown doesn't wait for an idle client" {
  with_server(() => {
    publish("a")
    since = checkpoint()
    send_sigterm()
    expect since.exit_codes() == [0]
    expect checkpoint().at - since.at < 1000
    expect receive("feeder") == "BYE shutdown\n"
  })
}

test "QUIT with an argument gets ERR args from staff, and isn't a feeder's command" {
  with_server(() => {
    sign_in("ann", on: "ann")
    expect send("ann", "QUIT now\n") == "ERR args\n"
    expect send("ann", "FIND\n") == "OK 0 0\n"
    expect last_reply("feeder", "QUIT now\n") == "ERR unknown\n"
  })
}

test "a command of over 2,048 bytes, or one that isn't UTF-8, closes the connection" {
  with_server(() => {
    sign_in("ann", on: "ann")
    expect send("ann", "FIND {"a".repeat(2_043)}\n") == "OK 0 0\n"
    expect last_reply("ann", "FIND {"a".repeat(2_044)}\n") == "BYE too_long\n"

    sign_in("ann", on: "later")
    expect last_reply("later", concat(["FIND ", [0xf6], "\n"])) == "ERR unknown\n"
  })
}
