#!/usr/bin/env python3
"""Runs the built server under load, and at its largest sizes.

PROGRAM and PORT are as in client.py. SALES is the number of sales in each stream.
"""
import os
import random
from collections import Counter
from concurrent.futures import ThreadPoolExecutor

from client import MARCH, MODELS, Book, at, start_server

SALES = int(os.environ.get("SALES", 5_000))
MAX_CENTS = 10**12

def net_shares(book, lines):
    """Checks that each sale and refund adds up, and returns the sales less the refunds."""
    net = Counter()
    for words, shares in book.stream(lines):
        if not words:
            continue
        for model in MODELS:
            assert sum(cents for key, cents in shares.items() if key[1] == model) == int(words[-1])
        if words[0] == "sale":
            net.update(shares)
        else:
            net.subtract(shares)
    return net

def check_long_stream(book):
    """Streams 100 days, so that trails and sales expire on the way. Returns the totals."""
    rng = random.Random(book.name)
    lines = []
    for order in range(SALES):
        now = at(order * 100 * 86_400 // SALES)
        for _ in range(8):
            lines.append(f"VISIT {now} {rng.randrange(SALES // 5)} campaign-{rng.randrange(50)}")
        lines.append(f"PURCHASE {now} {rng.randrange(SALES // 5)} {order} {rng.randint(100, 9999)}")
        if order % 10 == 9:
            lines.append(f"REFUND {now} {order - 9} R-1 {rng.randint(1, 100)}")
    net = net_shares(book, lines)
    assert book.flush() == net
    return net

def check_largest_sizes():
    book = Book("wide", "window=7d retention=30d")
    campaigns = [f"{number:0128}" for number in range(10_000)]
    net_shares(book, [f"VISIT {at(i)} {i // 1_000} {name}" for i, name in enumerate(campaigns)])
    now = at(10_000)
    purchases = [f"PURCHASE {now} {visitor} {visitor} {MAX_CENTS}" for visitor in range(10)]
    sold = net_shares(book, purchases)
    assert len(sold) == 10_001 * len(MODELS) and book.flush() == sold

    parts = [7_777_777_777] * 100
    parts.append(MAX_CENTS - sum(parts))
    refunds = [f"REFUND {now} 0 {i:0128} {cents}" for i, cents in enumerate(parts)]
    refunds += [f"REFUND {now} {order} all {MAX_CENTS}" for order in range(1, 10)]
    repeats = [(words + ["repeat"], shares) for words, shares in book.stream(refunds)]
    assert list(book.stream(refunds)) == repeats
    assert not any(book.flush().values())
    net_shares(book, ["DROP wide"])

def check_junk_campaigns():
    """Each name past the 10,000th makes the book forget one, and the last makes it forget all."""
    book = Book("junk", "window=7d retention=30d")
    kept_for = 8 * 86_400 + 1
    lines = [f"VISIT {at(i * kept_for // 10_000)} {i} {i:0128}" for i in range(30_000)]
    net_shares(book, lines)
    assert len(book.flush()) == 10_001 * len(MODELS)
    net_shares(book, [f"VISIT {at(4 * kept_for)} 7 spring"])
    assert {campaign for campaign, _ in book.flush()} == {"spring", None}

def check_many_due_sales():
    """One visit settles more shares than a change could save, and then forgets the junk."""
    book = Book("waiting", "window=7d retention=30d wait=1h")
    campaigns = [f"{number:0128}" for number in range(1_000)]
    lines = [f"VISIT {at(0)} {10 + i} junk-{i}" for i in range(9_000)]
    lines += [f"PURCHASE {at(0)} 7 wide-{i} 2000" for i in range(600)]
    lines += [f"REFUND {at(0)} wide-{i} R-1 1000" for i in range(600)]
    lines += [f"PURCHASE {at(0)} 8 {i} 1" for i in range(SALES * 10)]
    lines += [f"VISIT {at(0)} 7 {name}" for name in campaigns]
    assert all(words[-1] == "held" for words, _ in book.stream(lines) if words)
    assert +book.flush() == {"HELD": 600_000 + SALES * 10}

    net_shares(book, [f"VISIT {at(365 * 86_400)} 9 spring"])
    totals = book.flush()
    assert totals.pop("HELD") == 0
    equal = {campaign: cents for (campaign, model), cents in totals.items() if model == "equal"}
    assert equal == {**dict.fromkeys(campaigns, 600), "spring": 0, None: SALES * 10}

def check_changed_lateness():
    """One SET makes every click and campaign old, and the next one mustn't bring them back."""
    book = Book("reset", "window=7d retention=30d")
    lines = [f"VISIT {at(0)} {i} {i % 10_000:0128}" for i in range(max(SALES * 10, 10_000))]
    lines += [f"TICK {at(8 * 86_400)}", "SET lateness=0s", "SET lateness=3650d"]
    lines += [f"VISIT {at(86_400)} 7 spring", "SET lateness=1d"]
    book.send(lines)
    net_shares(book, [f"PURCHASE {at(7 * 86_400 + 1)} 7 A-1 5"])
    assert +book.flush() == {("spring", model): 5 for model in MODELS}
    assert len(book.flush()) == 2 * len(MODELS)

def check_blank_lines():
    """The best of three runs is compared, since the machine may be busy."""
    visits = [f"VISIT {at(MARCH + i)} {i} search" for i in range(50_000)]
    spaced = [f"{line}\n" + ["", "   ", "\r"][i % 3] for i, line in enumerate(visits)]
    runs = [
        (
            Book(f"plain-{i}", "window=30d").seconds_to_send(visits),
            Book(f"spaced-{i}", "window=30d").seconds_to_send(spaced),
        )
        for i in range(3)
    ]
    plain, with_blanks = map(min, zip(*runs))
    assert with_blanks <= 2 * plain, runs

    purchase = f"PURCHASE {at(MARCH + 86_400)} 49999 A-1 500"
    [(_, shares)] = Book("spaced-0", "window=30d").stream([purchase])
    assert +Counter(shares) == {("search", model): 500 for model in MODELS}

def main():
    books = [Book(name, "window=7d retention=30d") for name in "abcd"]
    server = start_server()
    try:
        with ThreadPoolExecutor(100) as pool:
            totals = list(pool.map(check_long_stream, books))
            server.kill()
            server.wait()
            server = start_server()
            assert list(pool.map(Book.flush, books * 25)) == totals * 25
        check_largest_sizes()
        check_junk_campaigns()
        check_many_due_sales()
        check_changed_lateness()
        check_blank_lines()
        server.terminate()
        assert server.wait(30) == 0
    finally:
        server.kill()

if __name__ == "__main__":
    main()
