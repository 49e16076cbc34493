#!/usr/bin/env python3
"""Runs the built broker, for what a simulation can't show: real sockets, speed and memory.

The scenarios share one broker, so that the restart at the end has all of their data to load.
"""
import random
import socket
from concurrent.futures import ThreadPoolExecutor

from broker import STAFF, Client, expect, long_id, start, timed

DEALS, MAILS_PER_DEAL = 20, 50


def crowded_inbox():
    """Four feeders publish shuffled deals with one subject, and everyone follows three.

    Returns how many notices that gives each person. Their later ones are numbered after those.
    """
    rng = random.Random(1)
    mails = []
    for deal in range(DEALS):
        ancestors = [[]]
        for _ in range(MAILS_PER_DEAL - 1):
            parent = rng.randrange(len(ancestors))
            ancestors.append(ancestors[parent] + [f"{deal}.{parent}"])
        mails += [(f"{deal}.{i}", above[-rng.randint(1, 3):]) for i, above in enumerate(ancestors)]
    rng.shuffle(mails)

    listeners = []
    for name in STAFF:
        client, deals = Client("STAFF", name), rng.sample(range(DEALS), 3)
        expect(client.ask(f"FOLLOW CONVERSATION <{deals[0]}.7>"), "OK")
        expect(client.ask(f"FOLLOW CONVERSATION <{deals[1]}.{MAILS_PER_DEAL - 1}>"), "OK")
        expect(client.ask(f"FOLLOW BRANCH <{deals[2]}.0>"), "OK")
        expect(client.ask("LISTEN 0"), "OK 0")
        listeners.append((client, deals))

    def feed(share):
        feeder = Client("FEEDER", "inbox")
        for id, references in share:
            expect(feeder.publish(id, references), f"OK new <{id}>")

    with timed("1,000 mails for 100 listeners"), ThreadPoolExecutor(4) as pool:
        list(pool.map(feed, [mails[i::4] for i in range(4)]))
    notices_each = 3 * MAILS_PER_DEAL
    for client, deals in listeners:
        expected = [f"{deal}.{i}" for deal in deals for i in range(MAILS_PER_DEAL)]
        expect(sorted(client.read_notices(1, notices_each)), sorted(expected))
        expect(client.ask("QUIT"), "OK")
    return notices_each


def largest_headers():
    feeder = Client("FEEDER", "inbox")
    fields = [
        "References: " + "<r>" * 87_000,
        "References: " + "(" * 262_000,
        "References: " + '\\"' * 131_000,
        "References: " + "=?" * 131_000,
        "References: " + "=?utf-8?Q?=3Cr=3E?= " * 13_000,
        "References: " + "<" * 131_000 + "r" + ">" * 131_000,
        "In-Reply-To: " + "<" * 262_000,
        "In-Reply-To: " + "".join(f"<p{i}>" for i in range(33_000)),
        "Subject: " + "=?utf-8?Q?a" * 23_000,
        "Subject: s" + "\nstray" * 43_000,
        "X: x" + "\nX: x" * 52_000,
        "From: " + "a." * 130_000 + "@x",
        "From: " + "=?" * 131_000,
        "From: " + "<>," * 87_000,
        "From: " + "(" * 262_000,
    ]
    with timed("the largest headers"):
        for i, field in enumerate(fields):
            expect(feeder.ask(f"PUBLISH\nMessage-ID: <large{i}>\n{field}\n"), f"OK new <large{i}>")


def deepest_conversation():
    """One chain of 10,000 places, and then mail that has to walk it many times."""
    feeder, follower = Client("FEEDER", "inbox"), Client("STAFF", STAFF[0])
    chain = [long_id(f"deep{i}") for i in range(10_000)]
    expect(follower.ask(f"FOLLOW BRANCH <{chain[0]}>"), "OK")
    with timed("a chain of 10,000"):
        for end in range(99, 10_000, 99):
            expect(feeder.publish(chain[end], chain[end - 99:end]), f"OK new <{chain[end]}>")
    looping = [chain[i if i % 2 else -1] for i in range(2, 102)]
    with timed("100 references that loop"):
        expect(feeder.publish(chain[1], looping), f"OK new <{chain[1]}>")
    expect(feeder.publish("four-more", [chain[5], "a", "b", "c"]), "ERR too_many")
    expect(feeder.publish("one-more", [chain[5]]), "OK new <one-more>")

    expect(follower.ask(f"TREE <{chain[0]}>"), "OK 10001")
    places = [follower.read().split(" ")[1].strip("<>") for _ in range(10_001)]
    expect(sorted(places), sorted(chain + ["one-more"]))


def most_tangled_conversation(heard):
    """Each place of a long chain has as many others above it as it may, in no known order."""
    feeder, follower = Client("FEEDER", "inbox"), Client("STAFF", "rep1")
    chain = [long_id(f"tangled{i}") for i in range(8_000)]
    apex, sides = long_id("apex"), [long_id(f"side{i}") for i in range(4)]
    knots = range(7_999, 6, -7)
    with timed("a tangle of 8,000"):
        for end in knots:
            # Going back to the apex would make a loop, so it only separates the pairs.
            pairs = [(side, chain[i]) for i in range(end, end - 7, -1) for side in sides]
            references = [apex] + chain[end - 7:end + 1]
            references += [id for side, place in pairs for id in (apex, side, place)]
            expect(feeder.publish(f"knot{end}", references), f"OK new <knot{end}>")
    looping = [chain[i if i % 2 else -1] for i in range(12, 112)]
    with timed("100 references that loop in the tangle"):
        expect(feeder.publish(chain[10], looping), f"OK new <{chain[10]}>")
    expect(follower.ask(f"FOLLOW BRANCH <{sides[-1]}>"), "OK")

    # That branch has each knot, and the mail that loops.
    expect(follower.ask(f"LISTEN {heard}"), f"OK {heard + len(knots) + 1}")


def widest_merge():
    """One mail shows a conversation of the largest size to many people. Returns its messages."""
    feeder = Client("FEEDER", "inbox")
    root, top = long_id("root"), long_id("top")
    ids = [long_id(f"wide{i}") for i in range(9_998)]
    with timed("9,998 replies"):
        for id in ids:
            expect(feeder.publish(id, [root], "s" * 256), f"OK new <{id}>")

    # Their notices take over 300 MB on disk.
    followers = [Client("STAFF", name) for name in STAFF[-30:]]
    for i, follower in enumerate(followers):
        scope = "BRANCH" if i % 2 else "CONVERSATION"
        expect(follower.ask(f"FOLLOW {scope} <{top}>"), "OK")
    with timed("a merge with 299,970 notices"):
        expect(feeder.publish(root, [top]), f"OK new <{root}>")
    return ids + [root]


def long_backlog(heard, merged):
    """A follower of the widest merge, who had `heard` notices before it, reads the rest."""
    latest = heard + len(merged)
    follower = Client("STAFF", STAFF[-1])
    expect(follower.ask(f"LISTEN {heard}"), f"OK {latest}")
    expect(follower.read_notices(heard + 1, 10), merged[:10])

    # The rest is 14 MB, so this client leaves in the middle, and the next one asks there.
    follower.socket.shutdown(socket.SHUT_RDWR)
    follower = Client("STAFF", STAFF[-1])
    expect(follower.ask(f"LISTEN {heard + 10}"), f"OK {latest}")
    expect(follower.read_notices(heard + 11, 10), merged[10:20])
    follower.socket.sendall(f"FOLLOW CONVERSATION <{merged[0]}>\n".encode())
    expect(follower.read_notices(heard + 21, len(merged) - 20), merged[20:])
    expect(follower.read(), "OK")
    expect(follower.ask("QUIT"), "OK")


def main():
    server = start()
    try:
        heard = crowded_inbox()
        largest_headers()
        deepest_conversation()
        most_tangled_conversation(heard)
        merged = widest_merge()

        server.kill()
        server.wait()
        with timed("a restart"):
            server = start()
        long_backlog(heard, merged)

        server.terminate()
        expect(server.wait(10), 0)
    finally:
        server.kill()


main()
