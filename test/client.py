"""Starts the built server and talks to it, for the scripts beside this file.

PROGRAM is the server's path, and PORT is a free port.
"""
import os
import socket
import subprocess
import threading
import time
from collections import Counter
from dataclasses import dataclass

PORT = int(os.environ["PORT"])
TOKEN = "acme-0123456789abcdef"
OTHER_TOKEN = "bolt-0123456789abcdef"
MODELS = ["first", "last", "equal", "recency"]
MARCH = 1_772_323_200  # This is 2026-03-01T00:00:00Z.


def start_server():
    command = [os.environ["PROGRAM"], "--listen", f"127.0.0.1:{PORT}"]
    env = {**os.environ, "TOKENS": f"acme:{TOKEN},bolt:{OTHER_TOKEN}", "DATA": "data"}
    server = subprocess.Popen(command, env=env, stdout=subprocess.PIPE)
    assert server.stdout.readline().startswith(b"listening on ")
    return server


def at(second):
    return time.strftime("%Y-%m-%dT%H:%M:%SZ", time.gmtime(second))


@dataclass
class Book:
    """Each call opens the book with these settings, on a connection of its own."""

    name: str
    settings: str

    def stream(self, lines, ending="OK"):
        """Yields each reply, as its last line's words and its cents by campaign and model."""
        requests = [f"LOGIN {TOKEN}", f"OPEN {self.name} {self.settings}", *lines, ""]
        with socket.create_connection(("127.0.0.1", PORT), timeout=600) as connection:
            threading.Thread(target=connection.sendall, args=["\n".join(requests).encode()]).start()
            with connection.makefile() as replies:
                for _ in ["LOGIN", "OPEN"]:
                    read_reply(replies)
                for _ in lines:
                    yield read_reply(replies, ending)

    def send(self, lines):
        """Checks that every line gets OK."""
        assert sum(1 for _ in self.stream(lines)) == len(lines)

    def seconds_to_send(self, lines):
        started = time.monotonic()
        self.send(lines)
        return time.monotonic() - started

    def flush(self):
        [(_, totals)] = self.stream(["FLUSH"])
        return Counter(totals)


def read_reply(replies, ending="OK"):
    shares = {}
    while True:
        kind, *words = replies.readline().split()
        if kind == "CAMPAIGN":
            for model, word in zip(MODELS, words[1:]):
                shares[words[0], model] = int(word.removeprefix(f"{model}="))
        elif kind == "HELD":
            shares[kind] = int(words[0])
        elif kind == "UNCLAIMED":
            shares.update({(None, model): int(words[0]) for model in MODELS})
        else:
            assert kind == ending, words
            return words, shares
