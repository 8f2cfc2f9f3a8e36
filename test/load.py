#!/usr/bin/env python3
"""Runs the built server under load, and at its largest sizes.

PROGRAM is its path, and PORT is a free port. SALES is the number of sales in each stream.
"""
import os
import random
import socket
import subprocess
import threading
import time
from collections import Counter
from concurrent.futures import ThreadPoolExecutor

PORT = int(os.environ["PORT"])
SALES = int(os.environ.get("SALES", 5_000))
TOKEN = "acme-0123456789abcdef"
OTHER_TOKEN = "bolt-0123456789abcdef"
MODELS = ["first", "last", "equal", "recency"]
MAX_CENTS = 10**12
MARCH = 1_772_323_200  # This is 2026-03-01T00:00:00Z.


def start_server():
    command = [os.environ["PROGRAM"], "--listen", f"127.0.0.1:{PORT}"]
    env = {**os.environ, "TOKENS": f"acme:{TOKEN},bolt:{OTHER_TOKEN}", "DATA": "data"}
    server = subprocess.Popen(command, env=env, stdout=subprocess.PIPE)
    assert server.stdout.readline().startswith(b"listening on ")
    return server


def at(second):
    return time.strftime("%Y-%m-%dT%H:%M:%SZ", time.gmtime(second))


def stream(book, lines, settings=None, ending="OK"):
    """Yields each line's reply, as its last line's words and its cents by campaign and model."""
    wait = "1h" if book.startswith("waiting") else "0s"
    settings = settings or f"window=7d retention=30d wait={wait}"
    requests = [f"LOGIN {TOKEN}", f"OPEN {book} {settings}", *lines, ""]
    with socket.create_connection(("127.0.0.1", PORT), timeout=600) as connection:
        threading.Thread(target=connection.sendall, args=["\n".join(requests).encode()]).start()
        with connection.makefile() as replies:
            for _ in ["LOGIN", "OPEN"]:
                read_reply(replies)
            for _ in lines:
                yield read_reply(replies, ending)


def read_reply(replies, ending="OK"):
    shares = {}
    while True:
        kind, *words = replies.readline().split()
        if kind == "CAMPAIGN":
            for model, word in zip(MODELS, words[1:]):
                shares[words[0], model] = int(word.removeprefix(f"{model}="))
        elif kind == "HELD":
            shares[kind] = int(words[0])
        elif kind == "UNCLAIMED":
            shares.update({(None, model): int(words[0]) for model in MODELS})
        else:
            assert kind == ending, words
            return words, shares


def net_shares(book, lines):
    """Checks that each sale and refund adds up, and returns the sales less the refunds."""
    net = Counter()
    for words, shares in stream(book, lines):
        if not words:
            continue
        for model in MODELS:
            assert sum(cents for key, cents in shares.items() if key[1] == model) == int(words[-1])
        if words[0] == "sale":
            net.update(shares)
        else:
            net.subtract(shares)
    return net


def flush(book):
    [(_, totals)] = stream(book, ["FLUSH"])
    return Counter(totals)


def check_long_stream(book):
    """Streams 100 days, so that trails and sales expire on the way. Returns the totals."""
    rng = random.Random(book)
    lines = []
    for order in range(SALES):
        now = at(order * 100 * 86_400 // SALES)
        for _ in range(8):
            lines.append(f"VISIT {now} {rng.randrange(SALES // 5)} campaign-{rng.randrange(50)}")
        lines.append(f"PURCHASE {now} {rng.randrange(SALES // 5)} {order} {rng.randint(100, 9999)}")
        if order % 10 == 9:
            lines.append(f"REFUND {now} {order - 9} R-1 {rng.randint(1, 100)}")
    net = net_shares(book, lines)
    assert flush(book) == net
    return net


def check_largest_sizes():
    campaigns = [f"{number:0128}" for number in range(10_000)]
    net_shares("wide", [f"VISIT {at(i)} {i // 1_000} {name}" for i, name in enumerate(campaigns)])
    now = at(10_000)
    purchases = [f"PURCHASE {now} {visitor} {visitor} {MAX_CENTS}" for visitor in range(10)]
    sold = net_shares("wide", purchases)
    assert len(sold) == 10_001 * len(MODELS) and flush("wide") == sold

    parts = [7_777_777_777] * 100
    parts.append(MAX_CENTS - sum(parts))
    refunds = [f"REFUND {now} 0 {i:0128} {cents}" for i, cents in enumerate(parts)]
    refunds += [f"REFUND {now} {order} all {MAX_CENTS}" for order in range(1, 10)]
    repeats = [(words + ["repeat"], shares) for words, shares in stream("wide", refunds)]
    assert list(stream("wide", refunds)) == repeats
    assert not any(flush("wide").values())
    net_shares("wide", ["DROP wide"])


def check_junk_campaigns():
    """Each name past the 10,000th makes the book forget one, and the last makes it forget all."""
    kept_for = 8 * 86_400 + 1
    lines = [f"VISIT {at(i * kept_for // 10_000)} {i} {i:0128}" for i in range(30_000)]
    net_shares("junk", lines)
    assert len(flush("junk")) == 10_001 * len(MODELS)
    net_shares("junk", [f"VISIT {at(4 * kept_for)} 7 spring"])
    assert {campaign for campaign, _ in flush("junk")} == {"spring", None}


def check_many_due_sales():
    """One visit settles more shares than a change could save, and then forgets the junk."""
    campaigns = [f"{number:0128}" for number in range(1_000)]
    lines = [f"VISIT {at(0)} {10 + i} junk-{i}" for i in range(9_000)]
    lines += [f"PURCHASE {at(0)} 7 wide-{i} 2000" for i in range(600)]
    lines += [f"REFUND {at(0)} wide-{i} R-1 1000" for i in range(600)]
    lines += [f"PURCHASE {at(0)} 8 {i} 1" for i in range(SALES * 10)]
    lines += [f"VISIT {at(0)} 7 {name}" for name in campaigns]
    assert all(words[-1] == "held" for words, _ in stream("waiting", lines) if words)
    assert +flush("waiting") == {"HELD": 600_000 + SALES * 10}

    net_shares("waiting", [f"VISIT {at(365 * 86_400)} 9 spring"])
    totals = flush("waiting")
    assert totals.pop("HELD") == 0
    equal = {campaign: cents for (campaign, model), cents in totals.items() if model == "equal"}
    assert equal == {**dict.fromkeys(campaigns, 600), "spring": 0, None: SALES * 10}


def check_changed_lateness():
    """One SET makes every click and campaign old, and the next one mustn't bring them back."""
    lines = [f"VISIT {at(0)} {i} {i % 10_000:0128}" for i in range(max(SALES * 10, 10_000))]
    lines += [f"TICK {at(8 * 86_400)}", "SET lateness=0s", "SET lateness=3650d"]
    lines += [f"VISIT {at(86_400)} 7 spring", "SET lateness=1d"]
    assert sum(1 for _ in stream("reset", lines)) == len(lines)
    net_shares("reset", [f"PURCHASE {at(7 * 86_400 + 1)} 7 A-1 5"])
    assert +flush("reset") == {("spring", model): 5 for model in MODELS}
    assert len(flush("reset")) == 2 * len(MODELS)


def timed(book, lines, settings):
    """Returns how many seconds it takes for every line to get OK."""
    started = time.monotonic()
    assert sum(1 for _ in stream(book, lines, settings)) == len(lines)
    return time.monotonic() - started


def check_blank_lines():
    """The best of three runs is compared, since the machine may be busy."""
    visits = [f"VISIT {at(MARCH + i)} {i} search" for i in range(50_000)]
    spaced = [f"{line}\n" + ["", "   ", "\r"][i % 3] for i, line in enumerate(visits)]
    runs = [
        (timed(f"plain-{i}", visits, "window=30d"), timed(f"gaps-{i}", spaced, "window=30d"))
        for i in range(3)
    ]
    plain, with_blanks = map(min, zip(*runs))
    assert with_blanks <= 2 * plain, runs

    [(_, shares)] = stream("gaps-0", [f"PURCHASE {at(MARCH + 86_400)} 49999 A-1 500"], "window=30d")
    assert +Counter(shares) == {("search", model): 500 for model in MODELS}


def main():
    books = ["a", "b", "c", "d"]
    server = start_server()
    try:
        with ThreadPoolExecutor(100) as pool:
            totals = list(pool.map(check_long_stream, books))
            server.kill()
            server.wait()
            server = start_server()
            assert list(pool.map(flush, books * 25)) == totals * 25
        check_largest_sizes()
        check_junk_campaigns()
        check_many_due_sales()
        check_changed_lateness()
        check_blank_lines()
        server.terminate()
        assert server.wait(30) == 0
    finally:
        server.kill()


if __name__ == "__main__":
    main()
