# Reviews

## 2027-01-08, at 8db9062

One bug. Shares are given as first, last, equal, recency. Times are in 2026, in UTC.

### Bug: after a longer `lateness`, a sale among dropped clicks goes to the wrong last visit

Send this, with one `VISIT` for visitor 7 on `search` every five minutes, 1,001 in all. The last of them thins the trail. Every line gets `OK`.

    OPEN shop window=30d
    VISIT 2026-03-01T00:00:00Z 7 search
    VISIT 2026-03-01T00:05:00Z 7 search
    …
    VISIT 2026-03-04T11:20:00Z 7 search
    VISIT 2026-03-01T00:02:00Z 7 email
    SET lateness=7d
    PURCHASE 2026-03-01T00:26:00Z 7 A-1 9000

**The right answer** is `ERR late`. NOTES.md says so of a purchase that's within `lateness` but dated inside a run of its visitor's clicks that may have been thinned, and that's what it gets if the email visit is left out. If it were accepted, the shares would have to be search 9000, 9000, 6000, 6001 and email 0, 0, 3000, 2999, since the last click before it was on search at 00:25. A book with no dropped clicks gives those.

**The program** gave search 9000, 0, 4500, 4500 and email 0, 9000, 4500, 4500, and `OK sale A-1 9000`. So the whole sale went to the wrong campaign under last visit, with no warning.

README.md warns that a late visit among dropped clicks can change shares (5, below). But it also said that no event gets in on time among dropped clicks, and this purchase does.

### For the owner to decide

Each of these looks deliberate, and each can cost a user money or credit. I saw them all.

1. **SET doesn't rescue a weekend's purchases in an established book,** which is the ticket's own example (open question 1). With `window=30d`, visitor 1 clicks on 6 February at 12:00, visitor 7 clicks on 7 March at 09:00, and a TICK follows on 10 March at 09:00. After `SET lateness=7d`, visitor 7's purchase on 7 March at 10:00 still gets `late`, though their trail is whole.
2. **Nor does it in a book from the build before SET** (open question 2). There the purchase of the ticket's case 1 still gets `late`, though the book is ten days old and has forgotten nothing.
3. **A longer `lateness` can refuse a visit that the shorter one accepts.** Visitor 7 clicks search on 7 March at 09:00 and 09:20, and by 10 March another visitor's trail has been thinned. Visitor 7's email visit of 7 March at 09:10 gets `OK` under `1d`, and then 3000 of a sale of 9000 under equal shares. After `SET lateness=7d` it gets `late`, and nothing. A purchase at 09:20 gets `late` too. A book from the build before SET refuses such a visit even if no trail was ever full, which neither README.md nor NOTES.md mentions.
4. **A shorter `lateness` can't be undone, and gives no warning.** With `retention=2d lateness=7d`, a sale on 1 March and a TICK on 6 March, send the slip `SET lateness=7m`, and `SET lateness=7d` straight after. The sale's refund of 2 March gets `no_sale`, and the sale stays in the totals. Also, if the book's time is a few minutes ahead of the clock, `SET lateness=0s` forgets a sale whose retention period has two minutes left, and its full refund gets `no_sale` (rule 10).
5. **A late visit among dropped clicks changes shares,** with no SET. After the bug's 1,001 clicks, an email visit on 1 March at 00:12 gets `OK`. A purchase on 31 March at 00:05 then goes wholly to email under first visit, though search was clicked at 00:05 and 00:10.
6. **One misdated line ends every sale.** A visit dated 1 December in a March stream gets `OK`, and a March sale's refund then gets `no_sale`, even after `SET lateness=365d`.
7. **A visit that's refused for a quota earns nothing, and the sale doesn't say so.** After 1,000 recent clicks on one campaign, the visitor's email click gets `many_clicks`, and the other campaign gets the whole sale. After 10,000 junk names, a real campaign gets `many_campaigns`, and its sale is unclaimed.
8. **`wait` is for clicks alone.** A refund that arrives just before its purchase gets `no_sale`, and has to be sent again.

### What I tried, and found right

- About 1,450 random streams (6,000,000 events) over TCP, against a model of my own that keeps every click. They mixed full trails, on-time events out of order, SETs both ways, waits, full refunds, events sent again and `kill -9`.
- Odd lengths, times, numbers and names, year 0, a leap second, lines at the size limit, and a book dropped while open.
- 300 wrong tokens, a second server on the same data (exit 3), a store cut short (exit 4), and a store from the build before SET with a held sale in it.
- `full` with half a million lines still in flight, and a long stream just under the quota.
- The largest sizes: 2,000 trails thinned at once, 4,995 sales of 1,000 shares each (2 GB of memory), and lowering and then raising `lateness` over 5,000,000 clicks (15 s). The slowest was settling 500,000 sales of one visitor with 1,000 clicks, at 62 s.

## 2027-01-08, again, at 0ffe33d

Two bugs, both about time. I found no new wrong share, and the bug above is still open. Times are in 2026, in UTC.

### Bug: a new campaign's visit in a full book can take minutes, stop other clients, and get `ERR down`

The book has 10,000 campaigns, and its guest checkouts share visitor 0. Every line but the last gets `OK`.

    OPEN shop window=1d wait=1h
    VISIT 2026-03-01T00:00:00Z 10 junk-0       and so on, up to visitor 10007 on junk-9997
    VISIT 2026-03-01T00:00:00Z 0 junk-0
    VISIT 2026-03-02T00:01:00Z 0 email         999 in all, a second apart, email and search in turn
    PURCHASE 2026-03-02T01:00:00Z 0 o0 100     and so on, up to o499999
    VISIT 2026-03-03T01:00:00Z 9 spring

Meanwhile another client sends a visit to its own book five times a second.

**The right answer** to the last line is a prompt `OK`. README.md says that an event that makes very many sales due is "confirmed as usual", and that it's the book's next request that waits. If the third line has visitor 1 in place of 0, the `OK` comes in 0.4 s, and the other client never waits more than 0.3 s.

**The program** answered `ERR down` after about 150 s and closed the connection, in both runs, with a healthy disk and memory to spare. It logged "it took too long, so it wasn't saved". Sent again, the visit got `OK` after 120 s, and the other client's visit waited all of that time. With no other client, the `OK` took 148 s. With 100,000 purchases both clients waited 31 s, and with 20,000 they waited 7 s.

### Bug: blank lines make a stream 24 times slower

After `OPEN shop window=30d`, send 500,000 lines of the form `VISIT time n search`, for different visitors a second apart, with a blank line after each. Read the replies as they come. A script that prints lines that already end in a newline sends just this.

**The right answer** is 500,000 `OK`s in about the 10 s that they take without the blank lines, which NOTES.md says are ignored.

**The program** gave the right replies, but took 233 s. A feed that alternates between two books, with an OPEN before each visit, is as slow: 10 s for 20,000 visits, against 0.3 s.

### For the owner to decide

These follow on from the list above, and I saw them all.

9. **A longer `lateness` can count one order twice.** With `window=30d retention=2d`, visitor 7 buys A-1 for 500 on 1 March at 00:00:00. The shop's retry, dated 00:00:05, gets `conflict`. After a TICK on 5 March and `SET lateness=7d`, send both again. The first gets `late`, but the retry gets `OK`, and a flush shows `sold=1000`. NOTES.md lets a forgotten order's name be used again, but without the SET that can't happen within the first sale's retention period.
10. **Raising `lateness`, as README.md advises, can cost a busy visitor's credit.** Visitor 7 clicks search every five minutes for five days, then clicks email and buys. Under `1d`, every visit gets `OK` and email is the last visit. If `SET lateness=7d` came first, 440 search clicks and the email click get `many_clicks`, and search gets the whole sale.
11. **Old, repeated clicks can fill a trail too.** With `window=30d`, visitor 7 clicks search every 20 minutes, 1,000 times, from 1 to 14 March. That's a single visit, yet none of its clicks counts as spare. An email click on 20 March gets `many_clicks` ("too many recent clicks"), as does one as late as 1 April at 00:00:00, and email earns nothing.
12. **One client that's within its quota can hold up another's full refunds.** With `STET_MEMORY=200M`, one client's 553,000 clicks used up the memory. Another's visit then got `down`, and so did its stream of full refunds, each time it was sent. Refunds sent one at a time got through. README.md doesn't say what the default quota needs: 4,900,000 clicks on long names took 1.7 GB.
13. **Replacing the data folder under a running server can lose confirmed sales.** I moved the folder and put a copy in its place. The next batch of purchases still got `OK`, and later ones `down`. After a restart that batch was missing. The server has to be stopped first, which README.md doesn't say.
14. **Clicks with the same time are ordered by name,** so a log in whole seconds favors some names. Search and then email, both at 09:00:00, make email the first visit and search the last.

### What I tried, and found right

- About 7,300 random streams against a model of my own, on a scratch copy with tiny quotas (5 campaigns, 8 clicks, and a few rows to each sweep). Forgetting campaigns, thinning, `full`, waits, SETs, late visits and restarts all met there, and every reply matched. The model copies the program's test for a date among thinned clicks, so it can't see the first review's bug.
- Four connections sending the same 30,000 sales, while two others kept raising and lowering `lateness`. Each sale counted once.
- Stores from the first build and from the one before `wait`, with a DROP just before the upgrade. The stream went on with the same replies, and the old builds refused the new store (exit 4).
- SIGTERM and a failed write in mid-stream, after which just the confirmed sales were there. A flipped bit, and a log that's missing or emptied (exit 4). A data folder reached through a link.
- 600 silent strangers beside a client that doesn't read, a half-closed connection, odd `TOKENS`, and OPEN's reply sent back as settings.
- 9,300,000 of the largest sales, up to `total_too_large`, and a book that first runs out of campaigns with 4,900,000 clicks (3 s, and 10 s to restart).
