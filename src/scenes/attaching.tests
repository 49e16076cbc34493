// ATTACH, and each of its refusals.
import server/scenarios { power_loss, start, write_bytes }
import ./broker {
  attach, follow_and_listen, headings, last_reply, outline, publish, receive, send, sign_in,
  sign_in_feeder, try_publish, with_server,
}

with scenarios

test "ATTACH tells each kind of follower what's found, and its parent outlasts a power failure" {
  with_server(() => {
    follow_and_listen("ann", "CONVERSATION <a1@x>")
    follow_and_listen("bob", "BRANCH <b1@x>")
    follow_and_listen("anna", "CUSTOMER @haul.example")
    publish("a1@x", "From: jo@acme.example")
    publish("b1@x", "From: di@haul.example")
    publish("b2@x", "From: bo@shop.example\nReferences: <b1@x>")
    expect ["ann", "bob", "anna"].map(person => headings(receive(person)).size) == [1, 2, 2]

    expect attach("b1@x", "a1@x") == "OK\n"
    expect headings(receive("ann")) == ["NOTICE 2 found <b1@x>", "NOTICE 3 found <b2@x>"]
    expect receive("anna").lines()
      == [`NOTICE 3 found <a1@x> customer @haul.example "" "jo@acme.example" ""`]
    expect receive("bob") == ""
    tree = "OK 3, 0 <a1@x>, 1 <b1@x>, 2 <b2@x>"
    expect outline("b2@x") == tree

    power_loss()
    start([])
    sign_in_feeder("again")
    expect attach("b1@x", "a1@x", on: "again") == "OK\n"
    expect attach("b2@x", "b1@x", on: "again") == "OK\n"
    expect attach("b1@x", "other@x", on: "again") == "ERR has_parent\n"
    expect attach("b2@x", "a1@x", on: "again") == "ERR has_parent\n"
    expect outline("b2@x") == tree
    for (person, count) in [("ann", 3), ("bob", 2), ("anna", 3)] {
      sign_in(person, on: "{person} later")
      expect send("{person} later", "LISTEN {count}\n") == "OK {count}\n"
    }
  })
}

test "ATTACH holds a place for a parent that hasn't arrived" {
  with_server(() => {
    publish("r@x")
    follow_and_listen("ann", "BRANCH <q@x>")
    expect attach("r@x", "q@x") == "OK\n"
    expect headings(receive("ann")) == ["NOTICE 1 found <r@x>"]
    expect outline("r@x") == "OK 2, 0 <q@x> missing, 1 <r@x>"

    publish("q@x", "References: <p@x>")
    expect headings(receive("ann")) == ["NOTICE 2 new <q@x>"]
    expect outline("r@x") == "OK 3, 0 <p@x> missing, 1 <q@x>, 2 <r@x>"
  })
}

test "ATTACH beats what another mail's References have suggested" {
  with_server(() => {
    for (id, references) in [("p@x", "<g@x>"), ("m@x", ""), ("n@x", "<g@x> <m@x>")] {
      publish(id, "References: {references}")
    }

    expect outline("m@x") == "OK 4, 0 <g@x> missing, 1 <m@x>, 2 <n@x>, 1 <p@x>"
    sign_in("ann", on: "ann")
    expect headings(send("ann", "FOLLOW BRANCH <p@x>\nLISTEN 0\n"))
      == ["OK", "OK 1", "NOTICE 1 existing <p@x>"]

    expect attach("m@x", "p@x") == "OK\n"
    expect headings(receive("ann")) == ["NOTICE 2 found <m@x>", "NOTICE 3 found <n@x>"]
    expect outline("m@x") == "OK 4, 0 <g@x> missing, 1 <p@x>, 2 <m@x>, 3 <n@x>"
  })
}

test "ATTACH doesn't make a conversation more recent in FIND" {
  with_server(() => {
    for id in ["a@x", "b@x", "c@x"] { publish(id) }
    expect attach("a@x", "b@x") == "OK\n"
    sign_in("ann", on: "ann")
    expect send("ann", "FIND\n").lines()
      == ["OK 2 2", `1 unfollowed <c@x> "" "" ""`, `2 unfollowed <b@x> "" "" ""`]
  })
}

test "only a feeder can attach, and only a reply that has arrived" {
  with_server(() => {
    publish("a@x")
    publish("b@x", "References: <lost@x>")
    for id in ["lost@x", "never@x"] { expect attach(id, "a@x") == "ERR no_message\n" }
    expect send("feeder", "ATTACH <a@x>\n") == "ERR args\n"

    sign_in("ann", on: "ann")
    expect last_reply("ann", "ATTACH <a@x> <b@x>\n") == "ERR unknown\n"
    expect outline("a@x") == "OK 1, 0 <a@x>"
  })
}

test "ATTACH with anything but two identifiers gets ERR args, and the feeder can go on" {
  with_server(() => {
    expect try_publish("é") == "OK new <%C3%A9>\n"
    for words in [
      "",
      "é <b>",
      "<é> b",
      "<é><b>",
      "<é> <>",
      "<é> <b> <c>",
      "<é> <{"b".repeat(513)}>",
    ] {
      expect send("feeder", "ATTACH {words}\n") == "ERR args\n"
    }

    expect write_bytes("feeder", concat(["ATTACH <é> <", [0xf6], ">\n"]), 2s).bytes()
      == "ERR args\n"
    expect send("feeder", "ATTACH\nATTACH  <é>\t<b>\r\n") == "ERR args\nOK\n"
    expect outline("b") == "OK 2, 0 <b> missing, 1 <%C3%A9>"
  })
}

test "a reply can't be attached to itself, or to one of its own replies" {
  with_server(() => {
    for id in ["a", "c"] { publish(id) }
    publish("b", "References: <a>")
    expect attach("c", "b") == "OK\n"
    for parent in ["a", "b", "c"] { expect attach("a", parent) == "ERR loop\n" }
    expect outline("a") == "OK 3, 0 <a>, 1 <b>, 2 <c>"
  })
}

test "a reply to two threads comes into the other branch when its parent's thread is attached" {
  with_server(() => {
    follow_and_listen("ann", "BRANCH <a2@x>")
    publish("b1@x")
    publish("j@x", "In-Reply-To: <a2@x> <b2@x>\nReferences: <a1@x> <a2@x> <b1@x> <b2@x>")
    expect receive("ann") == ""

    expect attach("j@x", "a2@x") == "ERR has_parent\n"
    expect attach("b1@x", "a2@x") == "OK\n"
    expect headings(receive("ann")) == ["NOTICE 1 found <b1@x>", "NOTICE 2 found <j@x>"]
    expect outline("j@x")
      == "OK 5, 0 <a1@x> missing, 1 <a2@x> missing, 2 <b1@x>, 3 <b2@x> missing, 4 <j@x>"
  })
}
