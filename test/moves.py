#!/usr/bin/env python3
"""Runs the built broker on the mail that gives it the most to do for each follower."""
from broker import STAFF, Client, expect, long_id, publish_replies, start, timed


def most_moved_branch():
    """One mail moves 99 places that are all above a large branch, which everyone has heard of."""
    feeder = Client("FEEDER", "inbox")
    places = [f"moved{i}" for i in range(99)]
    for place in places:
        for top in ("aside", "followed"):
            expect(feeder.publish(f"{top}.{place}", [top, place]), f"OK new <{top}.{place}>")

    publish_replies([long_id(f"below{i}") for i in range(9_700)], places[-1])

    followers = [Client("STAFF", name) for name in STAFF]
    for follower in followers:
        expect(follower.ask("FOLLOW BRANCH <followed>"), "OK")
    with timed("99 moves above a branch of 9,700"):
        expect(feeder.publish("mover", ["aside"] + places), "OK new <mover>")


def main():
    server = start()
    try:
        most_moved_branch()
    finally:
        server.kill()


main()
