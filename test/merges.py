#!/usr/bin/env python3
"""Runs the built broker on mail that brings its followers very many notices."""
from broker import STAFF, Client, expect, publish_replies, start, timed


def crash_after_a_merge():
    """Eleven people follow a branch that one mail puts 9,990 messages in."""
    server = start()
    try:
        replies = [f"reply{i}@x" for i in range(9_990)]
        publish_replies(replies, "mid@x")
        for name in STAFF[:11]:
            follower = Client("STAFF", name)
            expect(follower.ask("FOLLOW BRANCH <top@x>"), "OK")
            expect(follower.ask("LISTEN 0"), "OK 0")
            expect(follower.ask("QUIT"), "OK")
        with timed("a merge with 109,901 notices"):
            expect(Client("FEEDER", "inbox").publish("mid@x", ["top@x"]), "OK new <mid@x>")
        server.kill()
        server.wait()

        server = start()
        expect(Client("FEEDER", "inbox").publish("mid@x", ["top@x"]), "OK duplicate <mid@x>")
        for name in STAFF[:11]:
            follower = Client("STAFF", name)
            expect(follower.ask("LISTEN 0"), "OK 9991")
            expect(sorted(follower.read_notices(1, 9_990)), sorted(replies))
            expect(follower.read().split(" ")[:4], ["NOTICE", "9991", "new", "<mid@x>"])
            expect(follower.ask("QUIT"), "OK")
    finally:
        server.kill()
        server.wait()


crash_after_a_merge()
