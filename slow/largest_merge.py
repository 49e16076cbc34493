"""Measures 100 followers of the largest merge, for NOTES.md. It needs about 5 GB.

With STAFF_COUNT=250 it needs 15 GB, and the store has over 2 GB to write in one step.
"""
import re
import shutil
import time
from concurrent.futures import ThreadPoolExecutor
from pathlib import Path

from broker import STAFF, Client, expect, publish_largest_conversation, running, timed


def print_memory(server):
    status = Path(f"/proc/{server.pid}/status").read_text()
    peak, now = (int(re.search(rf"{key}:\s*(\d+)", status)[1]) >> 10 for key in ("VmHWM", "VmRSS"))
    print(f"memory: {peak} MB at most, and {now} MB now")


def measure(id_size):
    def id_of(name):
        return name.rjust(id_size, "x")

    root, top = id_of("root"), id_of("top")
    with running() as server, ThreadPoolExecutor() as pool:
        messages = publish_largest_conversation(root, id_of) + [root]
        for i, name in enumerate(STAFF):
            scope = "BRANCH" if i % 2 else "CONVERSATION"
            expect(Client("STAFF", name).ask(f"FOLLOW {scope} <{top}>"), "OK")

        feeder, reader = Client("FEEDER", "inbox", timeout=600), Client("STAFF", STAFF[0])
        with timed(f"{len(STAFF)} followers, with identifiers of {id_size} bytes"):
            merge, slowest = pool.submit(feeder.publish, root, [top]), 0
            while not merge.done():
                began = time.monotonic()
                expect([reader.ask("TREE <other>"), reader.read()], ["OK 1", "0 <other> missing"])
                slowest = max(slowest, time.monotonic() - began)
                time.sleep(0.01)
        expect(merge.result(), f"OK new <{root}>")
        print(f"the slowest read meanwhile: {slowest:.2f} s")
        print_memory(server)

    with running() as server:
        for name in STAFF:
            follower = Client("STAFF", name)
            expect(follower.ask("LISTEN 0"), "OK 10000")
            expect(sorted(follower.read_notices(1, 10_000)), sorted(messages))
        print("after a crash and a restart")
        print_memory(server)
    shutil.rmtree("data")


measure(id_size=40)
measure(id_size=512)
