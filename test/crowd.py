#!/usr/bin/env python3
"""Names a new campaign in a full book, in a visit that makes very many sales due.

PROGRAM and PORT are as in client.py. DUE is the number of sales, and PATIENCE is the most seconds
that the visit, or another client, may wait.
"""
import os
import socket
import time
from collections import Counter
from concurrent.futures import ThreadPoolExecutor

from client import MARCH, MODELS, OTHER_TOKEN, PORT, Book, at, start_server

DUE = int(os.environ.get("DUE", 20_000))
PATIENCE = float(os.environ.get("PATIENCE", 1))
HOUR, DAY = 3_600, 86_400
BOUGHT = MARCH + DAY + HOUR
MIDWAY = MARCH + DAY + 560  # This is among visitor 0's other clicks.
SPRING = f"VISIT {at(BOUGHT + DAY)} 9 spring"


def beside_other_client(work):
    """Returns the work's result, and checks that another client's visits are prompt meanwhile."""
    with socket.create_connection(("127.0.0.1", PORT), timeout=60) as connection:
        with connection.makefile("rw") as other, ThreadPoolExecutor(1) as pool:

            def send(line):
                started = time.monotonic()
                print(line, file=other, flush=True)
                assert other.readline().startswith("OK")
                return time.monotonic() - started

            send(f"LOGIN {OTHER_TOKEN}")
            send("OPEN shop window=1d")
            job, waits = pool.submit(work), []
            while not job.done():
                time.sleep(0.05)
                waits.append(send(f"VISIT {at(MARCH)} {time.monotonic_ns()} search"))
            assert max(waits, default=0) < PATIENCE, max(waits)
            return job.result()


def crowd(junk_at=MARCH, click_at=MARCH):
    """The book has 10,000 campaigns, and visitor 0 has a full trail with one click on junk-0."""
    lines = [f"VISIT {at(junk_at if i else MARCH)} {10 + i} junk-{i}" for i in range(9_998)]
    lines.append(f"VISIT {at(click_at)} 0 junk-0")
    campaigns = ["email", "search"]
    lines += [f"VISIT {at(MARCH + DAY + 60 + i)} 0 {campaigns[i % 2]}" for i in range(999)]
    return lines + [f"PURCHASE {at(BOUGHT)} 0 o{i} 100" for i in range(DUE)]


def check_visit(book, lines, visit):
    """Returns the book's totals after the visit."""
    book.send(lines)
    seconds = beside_other_client(lambda: book.seconds_to_send([visit]))
    assert seconds < PATIENCE, (book, seconds)

    [(words, totals)] = beside_other_client(lambda: list(book.stream(["FLUSH"])))
    assert words == [f"sold={DUE * 100}", "refunded=0", f"net={DUE * 100}"]
    assert totals.pop("HELD") == 0
    assert +Counter(totals) == {
        **{("email", model): DUE * cents for model, cents in zip(MODELS, [100, 100, 50, 50])},
        **{("search", model): DUE * 50 for model in ["equal", "recency"]},
    }
    book.send([f"DROP {book.name}"])
    return {campaign for campaign, _ in totals if campaign}


def check_early_click():
    book = Book("crowd", "window=1d wait=1h")
    listed = check_visit(book, crowd(), SPRING)
    assert listed == {"email", "search", "spring"}


def check_only_idle_campaign():
    book = Book("only", "window=1d wait=1h")
    listed = check_visit(book, crowd(junk_at=MARCH + DAY), SPRING)
    assert len(listed) == 10_000 and "junk-0" not in listed


def check_click_that_earns_no_cent():
    """The click is in every sale's window, and the visit makes the book forget those sales."""
    visit = f"VISIT {at(BOUGHT + 2 * DAY)} 9 spring"
    book = Book("tiny", "window=1d wait=1h retention=0s")
    listed = check_visit(book, crowd(click_at=MIDWAY), visit)
    assert listed == {"email", "search", "spring"}


def check_only_idle_campaign_that_earns_no_cent():
    """Nothing but dividing a sale shows that junk-0 is idle."""
    lines = crowd(junk_at=BOUGHT, click_at=MIDWAY)
    visit = f"VISIT {at(BOUGHT + 2 * DAY)} 9 spring"
    book = Book("close", "window=1d wait=1h retention=0s")
    listed = check_visit(book, lines, visit)
    assert len(listed) == 10_000 and "junk-0" not in listed


def check_refused_visits():
    """Each of these would have room for its campaign, and has none in its trail."""
    book = Book("refused", "window=1d wait=1h")
    book.send(crowd(click_at=MIDWAY))
    visits = [f"VISIT {at(BOUGHT + DAY)} 0 spring"] * 200
    replies = beside_other_client(lambda: list(book.stream(visits, "ERR")))
    assert [words[0] for words, _ in replies] == ["many_clicks"] * len(visits)


def main():
    server = start_server()
    try:
        check_early_click()
        check_only_idle_campaign()
        check_click_that_earns_no_cent()
        check_only_idle_campaign_that_earns_no_cent()
        check_refused_visits()
    finally:
        server.kill()


if __name__ == "__main__":
    main()
