// PUBLISH, and the trees that it builds.
import server/scenarios { power_loss, set_disk_fault, start }
import ./broker { publish, send, sign_in, sign_in_feeder, try_publish, with_server }

with scenarios

// ## Publishing

test "a message is published once, even after a power failure" {
  with_server(() => {
    publish("a")
    expect try_publish("a") == "OK duplicate <a>\n"

    power_loss()
    start([])
    sign_in_feeder("later")
    expect try_publish("a", on: "later") == "OK duplicate <a>\n"
  })
}

test "a header may come in pieces, and one that's cut off isn't published" {
  with_server(() => {
    expect send("feeder", "PUBLISH\r\nMessage-") == ""
    expect send("feeder", "ID: <a>\r\n\r\nPUBLISH\r\nMessage-ID: <b>\r\n") == "OK new <a>\n"
    scenarios.close("feeder")
    sign_in_feeder("later")
    publish("b", on: "later")
  })
}

test "a rejected header is skipped whole, and the next is read" {
  with_server(() => {
    expect send("feeder", "PUBLISH\nSubject: hi\nQUIT\n\nPUBLISH\n\n") == "ERR no_id\nERR no_id\n"

    filler = each("X: {"x".repeat(300_000)}\n", "X: {"x".repeat(996)}\n".repeat(300))
    expect send("feeder", "PUBLISH\nMessage-ID: <a>\n{filler}QUIT\n\n") == "ERR too_large\n"
    publish("a")
  })
}

test "a header may have 256 KiB, counting its line endings but not the empty line" {
  with_server(() => {
    room = 262_144 - "Message-ID: <m@x>\nX-Pad: \n".size
    expect try_publish("m@x", "X-Pad: {"a".repeat(room + 1)}") == "ERR too_large\n"
    publish("m@x", "X-Pad: {"a".repeat(room)}")
  })
}

test "a mail that can't be saved can be published again" {
  with_server(() => {
    set_disk_fault(:full)
    expect try_publish("a") == "ERR down\n"
    set_disk_fault(:ok)
    publish("a")
  })
}

// ## Trees

test "TREE shows a whole conversation, with the places that are held" {
  with_server(() => {
    publish("c", "References: <a> <b>\nDate: Monday\nFrom: \"Cy\" <cy@x>\nSubject: Hi")
    publish("a")

    sign_in("ann", on: "ann")
    expect send("ann", "TREE <b>\n").lines()
      == ["OK 3", `0 <a> "" "" ""`, "1 <b> missing", `2 <c> "Monday" "\"Cy\" <cy@x>" "Hi"`]
    expect send("ann", "TREE b\nTREE\nTREE <z>\n") == "ERR args\nERR args\nOK 1\n0 <z> missing\n"
  })
}

test "an empty field is the same as a missing one" {
  with_server(() => {
    publish("a", each("", "References: ", "From: \nSubject: \nReferences: "))
    sign_in("ann", on: "ann")
    expect send("ann", "TREE <a>\n").lines() == ["OK 1", `0 <a> "" "" ""`]
  })
}

test "neither a shared subject nor a reused identifier joins two conversations" {
  with_server(() => {
    for (id, subject) in [("a", "Quote"), ("b", "Quote"), ("c", "Re: Quote")] {
      publish(id, "Subject: {subject}")
    }

    expect try_publish("b", "References: <a>") == "OK duplicate <b>\n"
    sign_in("ann", on: "ann")
    expect send("ann", "TREE <a>\n").lines() == ["OK 1", `0 <a> "" "" "Quote"`]
  })
}
