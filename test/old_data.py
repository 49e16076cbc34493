#!/usr/bin/env python3
"""Starts the built broker on data that was saved before customers could be followed.

That build was given these mails, and then rep2 followed the branch of <a2@x> and the conversation
of <b1@x>.

    <a1@x>  Jo <Jo@Acme.example>  40 chairs
    <b1@x>  al@acme.example (Al)  Desks
    <a2@x>  bo@shop.example       Quote      References: <a1@x>
    <c1@x>  cy@eu.acme.example    40 chairs
"""
import shutil
from pathlib import Path

from broker import Client, expect, running

A2 = '"" "bo@shop.example" "Quote"'
B1 = '"" "al@acme.example (Al)" "Desks"'


def expect_lines(client, request, lines):
    expect([client.ask(request)] + [client.read() for _ in lines[1:]], lines)


def old_follows_and_notices():
    follower = Client("STAFF", "rep2")
    expect_lines(follower, "FOLLOWING", ["OK 2", "branch <a2@x>", "conversation <b1@x>"])
    expect_lines(follower, "LISTEN 0", [
        "OK 2",
        f"NOTICE 1 existing <a2@x> branch <a2@x> {A2}",
        f"NOTICE 2 existing <b1@x> conversation <b1@x> {B1}",
    ])


shutil.unpack_archive(Path(__file__).parent / "fixtures/before_customers.tar.gz")

# The second start is on what the first has saved.
for _ in range(2):
    with running():
        old_follows_and_notices()
