#!/usr/bin/env python3
"""Runs the built broker on mail that brings its followers very many notices."""
from concurrent.futures import ThreadPoolExecutor
from time import sleep

from broker import STAFF, Client, expect, long_id, running, timed
from broker import publish_largest_conversation, publish_replies


def crash_after_a_merge():
    """Eleven people follow a branch that one mail puts 9,990 messages in."""
    with running():
        replies = [f"reply{i}@x" for i in range(9_990)]
        publish_replies(replies, "mid@x")
        for name in STAFF[:11]:
            follower = Client("STAFF", name)
            expect(follower.ask("FOLLOW BRANCH <top@x>"), "OK")
            expect(follower.ask("LISTEN 0"), "OK 0")
            expect(follower.ask("QUIT"), "OK")
        with timed("a merge with 109,901 notices"):
            expect(Client("FEEDER", "inbox").publish("mid@x", ["top@x"]), "OK new <mid@x>")

    # That broker has been killed.
    with running():
        expect(Client("FEEDER", "inbox").publish("mid@x", ["top@x"]), "OK duplicate <mid@x>")
        for name in STAFF[:11]:
            follower = Client("STAFF", name)
            expect(follower.ask("LISTEN 0"), "OK 9991")
            expect(sorted(follower.read_notices(1, 9_990)), sorted(replies))
            expect(follower.read().split(" ")[:4], ["NOTICE", "9991", "new", "<mid@x>"])
            expect(follower.ask("QUIT"), "OK")


def largest_conversation():
    """Notices, FOLLOW and TREE cover all of it, and reads are answered while it's merged."""
    with running(), ThreadPoolExecutor() as pool:
        root, top = long_id("root"), long_id("top")
        with timed("9,999 mails in 39,697 places"):
            messages = publish_largest_conversation(root, long_id) + [root]
        follows = [f"FOLLOW {scope} <{top}>" for scope in ("CONVERSATION", "BRANCH")]
        early, late = STAFF[20:30], STAFF[30:32]
        for name, follow in zip(early, follows * 5):
            expect(Client("STAFF", name).ask(follow), "OK")

        feeder, reader = Client("FEEDER", "inbox"), Client("STAFF", STAFF[-1])
        merge, reads = pool.submit(feeder.publish, root, [top]), 0
        while not merge.done():
            expect(reader.ask("FOLLOWING"), "OK 0")
            reads += 1
            sleep(0.01)
        expect(merge.result(), f"OK new <{root}>")
        assert reads >= 10, f"only {reads} reads were answered"

        for name, follow in zip(late, follows):
            expect(Client("STAFF", name).ask(follow), "OK")
        for name in early + late:
            follower = Client("STAFF", name)
            expect(follower.ask("LISTEN 0"), "OK 10000")
            expect(sorted(follower.read_notices(1, 10_000)), sorted(messages))

        with timed("refusing message 10,001"):
            expect(feeder.publish("one-more", [root]), "ERR too_many")
        with timed("a TREE of 39,698"):
            expect(reader.ask(f"TREE <{top}>"), "OK 39698")
        places = [reader.read().split(" ") for _ in range(39_698)]
        arrived = [words[1].strip("<>") for words in places if words[2] != "missing"]
        expect(sorted(arrived), sorted(messages))


crash_after_a_merge()
largest_conversation()
