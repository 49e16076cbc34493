#!/usr/bin/env python3
"""Starts the built broker on data that was saved before customers could be followed.

That build was given these mails, and then rep2 followed the branch of <a2@x> and the conversation
of <b1@x>.

    <a1@x>  Jo <Jo@Acme.example>  40 chairs
    <b1@x>  al@acme.example (Al)  Desks
    <a2@x>  bo@shop.example       Quote      References: <a1@x>
    <c1@x>  cy@eu.acme.example    40 chairs
"""
import shutil
from pathlib import Path

from broker import Client, expect, running

A1 = '"" "Jo <Jo@Acme.example>" "40 chairs"'
A2 = '"" "bo@shop.example" "Quote"'
B1 = '"" "al@acme.example (Al)" "Desks"'
C1 = '"" "cy@eu.acme.example" "40 chairs"'


def expect_lines(client, request, lines):
    expect([client.ask(request)] + [client.read() for _ in lines[1:]], lines)


def old_follows_and_notices():
    follower = Client("STAFF", "rep2")
    expect_lines(follower, "FOLLOWING", ["OK 2", "branch <a2@x>", "conversation <b1@x>"])
    expect_lines(follower, "LISTEN 0", [
        "OK 2",
        f"NOTICE 1 existing <a2@x> branch <a2@x> {A2}",
        f"NOTICE 2 existing <b1@x> conversation <b1@x> {B1}",
    ])


def customers_and_find():
    ann, bob = Client("STAFF", "rep0"), Client("STAFF", "rep1")
    expect(ann.ask("FOLLOW CUSTOMER @ACME.example"), "OK")
    expect_lines(ann, "LISTEN 0", [
        "OK 3",
        f"NOTICE 1 existing <a1@x> customer @acme.example {A1}",
        f"NOTICE 2 existing <b1@x> customer @acme.example {B1}",
        f"NOTICE 3 existing <a2@x> customer @acme.example {A2}",
    ])
    expect_lines(ann, "TREE <a1@x>", ["OK 2", f"0 <a1@x> {A1}", f"1 <a2@x> {A2}"])
    expect_lines(ann, "FIND", [
        "OK 3 3",
        f"1 unfollowed <c1@x> {C1}",
        f"2 followed <a2@x> {A2}",
        f"1 followed <b1@x> {B1}",
    ])
    expect_lines(ann, "FIND CHAIR quote", ["OK 1 1", f"2 followed <a2@x> {A2}"])
    expect(ann.ask("FIND chairs desks"), "OK 0 0")
    expect_lines(bob, "FIND quote", ["OK 1 1", f"2 unfollowed <a2@x> {A2}"])
    expect(bob.ask("FOLLOW BRANCH <a2@x>"), "OK")
    expect_lines(bob, "FIND quote", ["OK 1 1", f"2 partly <a2@x> {A2}"])
    expect(bob.ask("UNFOLLOW <a2@x>"), "OK")


shutil.unpack_archive(Path(__file__).parent / "fixtures/before_customers.tar.gz")

# The second start is on what the first has saved.
for _ in range(2):
    with running():
        old_follows_and_notices()
        customers_and_find()
