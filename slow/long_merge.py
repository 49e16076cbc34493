"""A merge is accepted even if it takes minutes, while other mail keeps coming.

That would take thousands of followers and most of a large machine, so this slows the broker down
instead, by stopping it for most of each second.
"""
import signal
import time
from concurrent.futures import ThreadPoolExecutor

from broker import STAFF, Client, expect, publish_replies, running, timed

SLOWED_SECONDS = 220


def prepare(deal):
    publish_replies([f"{deal}.{i}" for i in range(9_000)], f"{deal}.root")
    for name in STAFF:
        expect(Client("STAFF", name).ask(f"FOLLOW CONVERSATION <{deal}.top>"), "OK")


def merge(feeder, deal):
    expect(feeder.publish(f"{deal}.root", [f"{deal}.top"]), f"OK new <{deal}.root>")


def publish_until(is_done, feeder):
    number = 0
    while not is_done():
        number += 1
        expect(feeder.publish(f"other{number}"), f"OK new <other{number}>")


with running() as server, ThreadPoolExecutor() as pool:
    feeder, other_feeder = (Client("FEEDER", "inbox", timeout=1_200) for _ in range(2))
    prepare("usual")
    prepare("slowed")
    began = time.monotonic()
    merge(feeder, "usual")
    usual_seconds = time.monotonic() - began

    with timed("a slowed merge"):
        slowed = pool.submit(merge, feeder, "slowed")
        others = pool.submit(publish_until, slowed.done, other_feeder)
        while not slowed.done():
            time.sleep(usual_seconds / SLOWED_SECONDS)
            server.send_signal(signal.SIGSTOP)
            time.sleep(1)
            server.send_signal(signal.SIGCONT)
    slowed.result()
    others.result()

    for name in STAFF:
        expect(Client("STAFF", name).ask("LISTEN 18002"), "OK 18002")
    expect(feeder.publish("later"), "OK new <later>")
    server.terminate()
    expect(server.wait(10), 0)
