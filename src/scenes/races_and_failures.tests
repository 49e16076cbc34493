// Callers that act at once, and crashes and disk faults in the middle of a change.
import tasks
import server/scenarios { power_loss, start }
import ./broker {
  attach, headings, outline, publish, receive, send, sign_in, sign_in_feeder, try_publish,
  with_server,
}

with scenarios

// The reasons depend on who wins a race, so this checks the numbers and returns the messages.
fn announced(text: Str) -> List<Text> {
  var ids = List<Text>()
  for line in headings(text) {
    ["NOTICE", number, _, id] = line.words().list() else continue
    expect number == "{ids.size + 1}"
    ids.push(id)
  }

  ids.sorted()
}

test "when feeders and followers act at once, each person hears of each message once" {
  with_server(() => {
    feeders = ["feeder", "second", "third"]
    for name in feeders[1..] { sign_in_feeder(name) }
    for person in ["ann", "bob"] { sign_in(person, on: person) }
    publish("x")

    simulate(only: [], () => {
      mails = [("c", "<b> <x>"), ("b", "<a>"), ("b", "<a>")]
      (replies, ann, bob) = tasks.all(
        () => tasks.map_index(
          3,
          i => try_publish(mails[i].0, "References: {mails[i].1}", on: feeders[i]),
        ),
        () => send("ann", "LISTEN 0\nFOLLOW CONVERSATION <a>\nFOLLOW BRANCH <x>\n"),
        () => send("bob", "FOLLOW BRANCH <b>\nLISTEN 0\n"),
      )
      expect replies.sorted() == ["OK duplicate <b>\n", "OK new <b>\n", "OK new <c>\n"]
      expect announced(ann + receive("ann")) == ["<b>", "<c>", "<x>"]
      expect announced(bob + receive("bob")) == ["<b>", "<c>", "<x>"]
    })
  })
}

test "when a customer's mail races with their followers, each hears of each message once" {
  with_server(() => {
    sign_in_feeder("second")
    for person in ["ann", "bob"] { sign_in(person, on: person) }
    for id in ["x", "y"] { publish(id, "From: bo@shop") }

    simulate(only: [], () => {
      (_, _, ann, bob) = tasks.all(
        () => publish("a", "From: jo@acme"),
        () => publish("b", "From: bo@shop\nReferences: <a> <x>", on: "second"),
        () => send("ann", "LISTEN 0\nFOLLOW CUSTOMER @acme\n"),
        () => send(
          "bob",
          "FOLLOW CUSTOMER @acme\nFOLLOW CUSTOMER jo@acme\nUNFOLLOW CUSTOMER @acme\n",
        ),
      )
      expect announced(ann + receive("ann")) == ["<a>", "<b>", "<x>"]
      expect announced(bob + send("bob", "LISTEN 0\n")) == ["<a>", "<b>", "<x>"]
    })
  })
}

test "when feeders race to attach a reply, or to close a loop, just one of them wins" {
  with_server(() => {
    sign_in_feeder("second")
    sign_in("ann", on: "ann")
    for id in ["a", "b", "r"] { publish(id) }
    (id, parent, refusal) = each(("r", "b", "ERR has_parent\n"), ("a", "r", "ERR loop\n"))

    simulate(only: [], () => {
      (first, second, ann) = tasks.all(
        () => attach("r", "a"),
        () => attach(id, parent, on: "second"),
        () => send("ann", "LISTEN 0\nFOLLOW CONVERSATION <r>\n"),
      )
      expect [first, second].sorted() == [refusal, "OK\n"]
      (below, above) = if first == "OK\n" { ("r", "a") } else { (id, parent) }
      expect outline("r") == "OK 2, 0 <{above}>, 1 <{below}>"
      expect announced(ann + receive("ann")) == ["<{above}>", "<{below}>"].sorted()
    })
  })
}

// A request whose connection was lost may still be on its way to a slow disk.
fn let_saves_end() { scenarios.wait(1m) }

// This runs many times, with a crash, a power loss, a full disk or a failed sync at each step.
test "whatever fails in a merge, what was confirmed or pushed is kept, and a retry adds no repeat" {
  with_server(() => {
    for id in ["a", "x"] { publish(id, "From: jo@{id}") }
    sign_in("ann", on: "ann")
    expect send("ann", "FOLLOW {each("CONVERSATION <a>", "CUSTOMER @a")}\n") == "OK\n"
    expect send("ann", "LISTEN 1\n") == "OK 1\n"
    (reply, pushed) = simulate(() => (try_publish("b", "References: <a> <x>"), receive("ann")))
    was_confirmed = reply == "OK new <b>\n" or pushed.contains("NOTICE")
    if not was_confirmed { let_saves_end() }

    whole: List<Text> = ["OK 3", "NOTICE 2 found <x>", "NOTICE 3 new <b>"]
    sign_in("ann", on: "later")
    kept = headings(send("later", "LISTEN 1\n"))
    was_saved = kept == whole
    expect was_saved or (kept == ["OK 1"] and not was_confirmed)

    sign_in_feeder("retry")
    expect try_publish("b", "References: <a> <x>", on: "retry")
      == if was_saved { "OK duplicate <b>\n" } else { "OK new <b>\n" }
    sign_in("ann", on: "last")
    expect headings(send("last", "LISTEN 1\n")) == whole
  })
}

test "a retry while the first try is still being saved adds no repeat" {
  with_server(() => {
    for id in ["a", "x"] { publish(id) }
    sign_in("ann", on: "ann")
    expect send("ann", "FOLLOW CONVERSATION <a>\n") == "OK\n"
    expect send("ann", "LISTEN 1\n") == "OK 1\n"

    // The disk slows down, and every connection is reset during the flush.
    _ = simulate(
      replay: "random_fault(step, 1), random_fault(step, 2), random_fault(step, 10), order(4267047648), dice(529891)",
      () => (try_publish("b", "References: <a> <x>"), receive("ann")),
    )

    sign_in("ann", on: "later")
    expect send("later", "LISTEN 1\n") == "OK 1\n"
    sign_in_feeder("retry")
    expect try_publish("b", "References: <a> <x>", on: "retry") == "OK duplicate <b>\n"
    expect headings(receive("later")) == ["NOTICE 2 found <x>", "NOTICE 3 new <b>"]
  })
}

test "whatever fails in an ATTACH, it's kept whole if either of two tries is confirmed" {
  with_server(() => {
    for id in ["a", "r"] { publish(id) }
    sign_in_feeder("second")
    sign_in("ann", on: "ann")
    expect send("ann", "FOLLOW BRANCH <a>\nLISTEN 1\n") == "OK\nOK 1\n"

    // The later try changes nothing, but its OK still has to wait for the disk.
    ((first, second), pushed) = simulate(() => {
      (tasks.all(() => attach("r", "a"), () => attach("r", "a", on: "second")), receive("ann"))
    })

    was_confirmed = first == "OK\n" or second == "OK\n" or pushed.contains("NOTICE")
    power_loss()
    start([])

    whole: List<Text> = ["OK 2", "NOTICE 2 found <r>"]
    sign_in("ann", on: "later")
    kept = headings(send("later", "LISTEN 1\n"))
    expect kept == whole or (kept == ["OK 1"] and not was_confirmed)
    expect outline("r") == if kept == whole { "OK 2, 0 <a>, 1 <r>" } else { "OK 1, 0 <r>" }

    sign_in_feeder("retry")
    expect attach("r", "a", on: "retry") == "OK\n"
    sign_in("ann", on: "last")
    expect headings(send("last", "LISTEN 1\n")) == whole
  })
}

test "whatever fails in a FOLLOW or an UNFOLLOW, it's kept whole if confirmed, and else whole or not at all" {
  with_server(() => {
    for id in ["a", "x"] { publish(id, "From: jo@{id}") }
    sign_in("ann", on: "ann")
    expect send("ann", "FOLLOW BRANCH <x>\n") == "OK\n"
    (request, changed) = each(
      ("FOLLOW BRANCH <a>", "OK 2, branch <a>, branch <x>, OK 2, NOTICE 2 existing <a>"),
      ("FOLLOW CUSTOMER @a", "OK 2, branch <x>, customer @a, OK 2, NOTICE 2 existing <a>"),
      ("UNFOLLOW <x>", "OK 0, OK 1"),
    )
    reply = simulate(() => send("ann", "{request}\n"))
    if reply != "OK\n" { let_saves_end() }

    sign_in("ann", on: "later")
    kept = headings(send("later", "FOLLOWING\nLISTEN 1\n")).join(", ")
    expect kept == changed or (kept == "OK 1, branch <x>, OK 1" and reply != "OK\n")
  })
}
