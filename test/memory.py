#!/usr/bin/env python3
"""Runs the built broker with too little memory for a merge, and then with enough."""
from broker import STAFF, Client, expect, long_id, publish_replies, running

root, top = long_id("root"), long_id("top")


def expect_notices(count):
    for name in STAFF:
        expect(Client("STAFF", name).ask(f"LISTEN {count}"), f"OK {count}")


with running():
    publish_replies([long_id(f"reply{i}") for i in range(500)], root)
    for name in STAFF:
        expect(Client("STAFF", name).ask(f"FOLLOW CONVERSATION <{top}>"), "OK")

# Each limit is met at a later point in the work.
for megabytes in range(40, 200, 30):
    with running(STET_MEMORY=f"{megabytes}M"):
        feeder = Client("FEEDER", "inbox")
        expect(feeder.publish(root, [top]), "ERR down")
        expect(feeder.publish(f"other{megabytes}"), f"OK new <other{megabytes}>")
        expect_notices(0)

with running():
    expect(Client("FEEDER", "inbox").publish(root, [top]), f"OK new <{root}>")
    expect_notices(501)
