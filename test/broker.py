"""Starts the built broker and talks to it, for the scripts beside this.

They start in an empty folder, with the program's path in PROGRAM and a free port in PORT.
"""
import os
import socket
import subprocess
import time
from concurrent.futures import ThreadPoolExecutor
from contextlib import contextmanager

PORT = int(os.environ["PORT"])
STAFF = [f"rep{i}" for i in range(int(os.environ.get("STAFF_COUNT", 100)))]


def token(name):
    return f"{name}-0123456789abcdef"


def start(**settings):
    tokens = {
        "FEEDERS": f"inbox:{token('inbox')}",
        "STAFF": ",".join(f"{name}:{token(name)}" for name in STAFF),
    }
    command = [os.environ["PROGRAM"], "--listen", f"127.0.0.1:{PORT}"]
    env = {**os.environ, **tokens, **settings}
    server = subprocess.Popen(command, env=env, stdout=subprocess.PIPE)
    assert server.stdout.readline().startswith(b"listening"), "the server didn't start"
    return server


@contextmanager
def running(**settings):
    server = start(**settings)
    try:
        yield server
    finally:
        server.kill()
        server.wait()


class Client:
    def __init__(self, role, name, timeout=60):
        self.socket = socket.create_connection(("127.0.0.1", PORT), timeout)
        self.lines = self.socket.makefile("r", encoding="utf-8", newline="\n")
        assert self.ask(f"{role} {token(name)}").startswith("OK")

    def read(self):
        return self.lines.readline().rstrip("\n")

    def ask(self, request):
        self.socket.sendall(f"{request}\n".encode())
        return self.read()

    def publish(self, id, references=(), subject="Deal", sender=""):
        listed = "\n ".join(f"<{each}>" for each in references)
        header = f"Message-ID: <{id}>\nFrom: {sender}\nSubject: {subject}\nReferences: {listed}"
        return self.ask(f"PUBLISH\n{header}\n")

    def attach(self, reply, parent):
        return self.ask(f"ATTACH <{reply}> <{parent}>")

    def read_notices(self, first, count):
        """Returns the messages that they announce."""
        notices = [self.read().split(" ", 4) for _ in range(count)]
        expect([int(words[1]) for words in notices], list(range(first, first + count)))
        return [words[3].strip("<>") for words in notices]


def expect(actual, expected):
    assert actual == expected, f"got {actual!r}, expected {expected!r}"


def publish_all(mails):
    """Several feeders share them, which is faster, so they arrive in no set order."""
    def feed(share):
        feeder = Client("FEEDER", "inbox")
        for id, *fields in share:
            expect(feeder.publish(id, *fields), f"OK new <{id}>")

    with ThreadPoolExecutor(16) as pool:
        list(pool.map(feed, [mails[i::16] for i in range(16)]))


def publish_replies(ids, parent):
    publish_all([(id, [parent]) for id in ids])


def publish_largest_conversation(root, id_of):
    """Puts 9,999 messages below a missing root, in 39,697 places. Returns the messages."""
    def mail(number, places):
        made_up = [id_of(f"fake{number}.{i}") for i in range(places - 1)]
        return id_of(f"mail{number}"), [root] + made_up

    filling = [mail(number, 100) for number in range(99)] + [mail(99, 99)]
    growing = [mail(number, 3) for number in range(100, 9_999)]
    publish_all(filling)
    publish_all(growing)
    return [id for id, _ in filling + growing]


@contextmanager
def timed(what):
    began = time.monotonic()
    yield
    print(f"{what}: {time.monotonic() - began:.2f} s", flush=True)


def long_id(name):
    return name.rjust(512, "x")
