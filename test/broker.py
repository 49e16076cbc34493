"""Starts the built broker and talks to it, for the scripts beside this.

They start in an empty folder, with the program's path in PROGRAM and a free port in PORT.
"""
import os
import socket
import subprocess
import time
from concurrent.futures import ThreadPoolExecutor
from contextlib import contextmanager

PORT = int(os.environ["PORT"])
STAFF = [f"rep{i}" for i in range(100)]


def token(name):
    return f"{name}-0123456789abcdef"


def start():
    tokens = {
        "FEEDERS": f"inbox:{token('inbox')}",
        "STAFF": ",".join(f"{name}:{token(name)}" for name in STAFF),
    }
    command = [os.environ["PROGRAM"], "--listen", f"127.0.0.1:{PORT}"]
    server = subprocess.Popen(command, env={**os.environ, **tokens}, stdout=subprocess.PIPE)
    assert server.stdout.readline().startswith(b"listening"), "the server didn't start"
    return server


class Client:
    def __init__(self, role, name):
        self.socket = socket.create_connection(("127.0.0.1", PORT), timeout=60)
        self.lines = self.socket.makefile("r", encoding="utf-8", newline="\n")
        assert self.ask(f"{role} {token(name)}").startswith("OK")

    def read(self):
        return self.lines.readline().rstrip("\n")

    def ask(self, request):
        self.socket.sendall(f"{request}\n".encode())
        return self.read()

    def publish(self, id, references=(), subject="Deal"):
        listed = "\n ".join(f"<{each}>" for each in references)
        return self.ask(f"PUBLISH\nMessage-ID: <{id}>\nSubject: {subject}\nReferences: {listed}\n")

    def read_notices(self, first, count):
        """Returns the messages that they announce."""
        notices = [self.read().split(" ", 4) for _ in range(count)]
        expect([int(words[1]) for words in notices], list(range(first, first + count)))
        return [words[3].strip("<>") for words in notices]


def expect(actual, expected):
    assert actual == expected, f"got {actual!r}, expected {expected!r}"


def publish_replies(ids, parent):
    """Several feeders share them, which is faster, so they arrive in no set order."""
    def feed(share):
        feeder = Client("FEEDER", "inbox")
        for id in share:
            expect(feeder.publish(id, [parent]), f"OK new <{id}>")

    with ThreadPoolExecutor(16) as pool:
        list(pool.map(feed, [ids[i::16] for i in range(16)]))


@contextmanager
def timed(what):
    began = time.monotonic()
    yield
    print(f"{what}: {time.monotonic() - began:.2f} s", flush=True)


def long_id(name):
    return name.rjust(512, "x")
