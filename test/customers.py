#!/usr/bin/env python3
"""Runs FIND and customers' follows on 100,000 messages in 20,000 conversations."""
import time
from concurrent.futures import ThreadPoolExecutor

from broker import STAFF, Client, expect, publish_all, running, timed

DEALS, DOMAINS = 20_000, 10_000


def publish_round(number):
    """Each deal gets one mail, which is from the shop in odd rounds."""
    def mail(deal):
        sender = "bo@shop.example" if number % 2 else f"Jo <jo@{deal % DOMAINS}.example>"
        return f"{deal}.{number}", [f"{deal}.0"], f"Änderung #{deal}.{number}", sender

    publish_all([mail(deal) for deal in range(DEALS)])


def find(client, words):
    heading = client.ask(f"FIND {words}")
    return [heading] + [client.read() for _ in range(int(heading.split(" ")[1]))]


def followed_inbox():
    with timed("40,000 mails with no follows"):
        publish_round(0)
        publish_round(1)
    for i, name in enumerate(STAFF):
        follower = Client("STAFF", name)
        for domain in range(i, DOMAINS, len(STAFF)):
            expect(follower.ask(f"FOLLOW CUSTOMER @{domain}.example"), "OK")
    with timed("40,000 mails while 100 people follow 100 customers each"):
        publish_round(2)
        publish_round(3)
    publish_round(4)
    for name in STAFF:
        expect(Client("STAFF", name).ask("LISTEN 1000"), "OK 1000")


def quick_finds():
    reader = Client("STAFF", STAFF[0])
    for words, heading in [
        ("", "OK 50 20000"),
        ("ÄNDER shop jo@", "OK 50 20000"),
        ("#77.1 #77.4 @77.example", "OK 1 1"),
        ("no such words", "OK 0 0"),
    ]:
        seconds = []
        for _ in range(3):  # Other scripts share the machine, so the best time counts.
            began = time.monotonic()
            expect(find(reader, words)[0], heading)
            seconds.append(time.monotonic() - began)
        assert min(seconds) < 1, f"FIND {words} took {seconds} s"


def mail_during_longest_find():
    feeder, reader = Client("FEEDER", "inbox"), Client("STAFF", STAFF[0])
    with timed("a FIND of 680 words"), ThreadPoolExecutor() as pool:
        search, mails = pool.submit(find, reader, " ".join(["nq"] * 680)), 0
        while not search.done():
            expect(feeder.publish(f"during{mails}"), f"OK new <during{mails}>")
            mails += 1
    expect(search.result(), ["OK 0 0"])
    assert mails >= 10, f"only {mails} mails were answered"


def customer_in_every_conversation():
    follower = Client("STAFF", STAFF[0])
    with timed("a follow of 100,000 messages"):
        expect(follower.ask("FOLLOW CUSTOMER @shop.example"), "OK")
    expect(find(follower, "#1.0")[1].split(" ")[:2], ["5", "followed"])
    with timed("ending it"):
        expect(follower.ask("UNFOLLOW CUSTOMER @shop.example"), "OK")
    expect(find(follower, "#1.0")[1].split(" ")[:2], ["5", "unfollowed"])
    expect(follower.ask("LISTEN 100000"), "OK 100000")


def conversation_with_many_customers():
    """Each is followed, so everyone hears of every mail."""
    with timed("2,000 mails from as many customers, for 100 followers"):
        publish_all([(f"all{i}", ["all"], "Fair", f"jo@{i}.example") for i in range(2_000)])
    for name in STAFF[1:]:
        expect(Client("STAFF", name).ask("LISTEN 3000"), "OK 3000")


with running():
    followed_inbox()
    quick_finds()
    mail_during_longest_find()
    customer_in_every_conversation()
    conversation_with_many_customers()
