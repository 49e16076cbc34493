#!/usr/bin/env python3
"""Runs ATTACH on the built broker, in the largest conversation and in the deepest."""
from broker import STAFF, Client, expect, long_id, running, timed
from broker import publish_all, publish_largest_conversation


def crash_after_the_largest():
    """One ATTACH brings ten people 10,000 messages each."""
    root, top = long_id("root"), long_id("top")
    with running():
        feeder = Client("FEEDER", "inbox")
        messages = publish_largest_conversation(root, long_id) + [root]
        for id in (root, "stray"):
            expect(feeder.publish(id), f"OK new <{id}>")
        for name, scope in zip(STAFF, ["CONVERSATION", "BRANCH"] * 5):
            expect(Client("STAFF", name).ask(f"FOLLOW {scope} <{top}>"), "OK")

        expect(feeder.attach("stray", root), "ERR too_many")
        with timed("attaching 39,697 places"):
            expect(feeder.attach(root, top), "OK")

    # That broker has been killed.
    with running():
        feeder = Client("FEEDER", "inbox")
        expect(feeder.attach(root, "other"), "ERR has_parent")
        expect(feeder.attach(root, top), "OK")
        for name in STAFF[:10]:
            follower = Client("STAFF", name)
            expect(follower.ask("LISTEN 0"), "OK 10000")
            expect(sorted(follower.read_notices(1, 10_000)), sorted(messages))
        tree = [follower.ask(f"TREE <{root}>"), follower.read(), follower.read()]
        expect(tree, ["OK 39698", f"0 <{top}> missing", f'1 <{root}> "" "" "Deal"'])


def deepest_chain():
    with running():
        feeder, reader = Client("FEEDER", "inbox"), Client("STAFF", STAFF[-1])
        ids = [long_id(f"link{i}") for i in range(10_000)]
        publish_all([(id,) for id in ids])
        with timed("9,999 ATTACHes, each below the last"):
            for parent, reply in zip(ids, ids[1:]):
                expect(feeder.attach(reply, parent), "OK")
        with timed("refusing a loop of 10,000"):
            expect(feeder.attach(ids[0], ids[-1]), "ERR loop")

        expect(reader.ask(f"TREE <{ids[0]}>"), "OK 10000")
        for depth, id in enumerate(ids):
            expect(reader.read(), f'{depth} <{id}> "" "" "Deal"')


crash_after_the_largest()
deepest_chain()
