#!/usr/bin/env python3
"""Runs the built broker on the mail that gives it the most to do for each follower."""
from concurrent.futures import ThreadPoolExecutor

from broker import STAFF, Client, expect, long_id, start, timed


def most_moved_branch():
    """One mail moves 99 places that are all above a large branch, which everyone has heard of."""
    feeder = Client("FEEDER", "inbox")
    places = [f"moved{i}" for i in range(99)]
    for place in places:
        for top in ("aside", "followed"):
            expect(feeder.publish(f"{top}.{place}", [top, place]), f"OK new <{top}.{place}>")

    def feed(share):
        own = Client("FEEDER", "inbox")
        for id in share:
            expect(own.publish(id, [places[-1]]), f"OK new <{id}>")

    replies = [long_id(f"below{i}") for i in range(9_700)]
    with ThreadPoolExecutor(16) as pool:
        list(pool.map(feed, [replies[i::16] for i in range(16)]))

    followers = [Client("STAFF", name) for name in STAFF]
    for follower in followers:
        expect(follower.ask("FOLLOW BRANCH <followed>"), "OK")
    with timed("99 moves above a branch of 9,700"):
        expect(feeder.publish("mover", ["aside"] + places), "OK new <mover>")


def main():
    server = start()
    try:
        most_moved_branch()
    finally:
        server.kill()


main()
