# Reviews

## 2027-01-08, at 8db9062

One bug. Shares are given as first, last, equal, recency. Times are in 2026, in UTC.

### Bug: after a longer `lateness`, a sale among dropped clicks goes to the wrong last visit

Send this, with one `VISIT` for visitor 7 on `search` every five minutes, 1,001 in all. The last of them thins the trail. Every line gets `OK`.

    OPEN shop window=30d
    VISIT 2026-03-01T00:00:00Z 7 search
    VISIT 2026-03-01T00:05:00Z 7 search
    …
    VISIT 2026-03-04T11:20:00Z 7 search
    VISIT 2026-03-01T00:02:00Z 7 email
    SET lateness=7d
    PURCHASE 2026-03-01T00:26:00Z 7 A-1 9000

**The right answer** is `ERR late`. NOTES.md says so of a purchase that's within `lateness` but dated inside a run of its visitor's clicks that may have been thinned, and that's what it gets if the email visit is left out. If it were accepted, the shares would have to be search 9000, 9000, 6000, 6001 and email 0, 0, 3000, 2999, since the last click before it was on search at 00:25. A book with no dropped clicks gives those.

**The program** gave search 9000, 0, 4500, 4500 and email 0, 9000, 4500, 4500, and `OK sale A-1 9000`. So the whole sale went to the wrong campaign under last visit, with no warning.

README.md warns that a late visit among dropped clicks can change shares (5, below). But it also said that no event gets in on time among dropped clicks, and this purchase does.

### For the owner to decide

Each of these looks deliberate, and each can cost a user money or credit. I saw them all.

1. **SET doesn't rescue a weekend's purchases in an established book,** which is the ticket's own example (open question 1). With `window=30d`, visitor 1 clicks on 6 February at 12:00, visitor 7 clicks on 7 March at 09:00, and a TICK follows on 10 March at 09:00. After `SET lateness=7d`, visitor 7's purchase on 7 March at 10:00 still gets `late`, though their trail is whole.
2. **Nor does it in a book from the build before SET** (open question 2). There the purchase of the ticket's case 1 still gets `late`, though the book is ten days old and has forgotten nothing.
3. **A longer `lateness` can refuse a visit that the shorter one accepts.** Visitor 7 clicks search on 7 March at 09:00 and 09:20, and by 10 March another visitor's trail has been thinned. Visitor 7's email visit of 7 March at 09:10 gets `OK` under `1d`, and then 3000 of a sale of 9000 under equal shares. After `SET lateness=7d` it gets `late`, and nothing. A purchase at 09:20 gets `late` too. A book from the build before SET refuses such a visit even if no trail was ever full, which neither README.md nor NOTES.md mentions.
4. **A shorter `lateness` can't be undone, and gives no warning.** With `retention=2d lateness=7d`, a sale on 1 March and a TICK on 6 March, send the slip `SET lateness=7m`, and `SET lateness=7d` straight after. The sale's refund of 2 March gets `no_sale`, and the sale stays in the totals. Also, if the book's time is a few minutes ahead of the clock, `SET lateness=0s` forgets a sale whose retention period has two minutes left, and its full refund gets `no_sale` (rule 10).
5. **A late visit among dropped clicks changes shares,** with no SET. After the bug's 1,001 clicks, an email visit on 1 March at 00:12 gets `OK`. A purchase on 31 March at 00:05 then goes wholly to email under first visit, though search was clicked at 00:05 and 00:10.
6. **One misdated line ends every sale.** A visit dated 1 December in a March stream gets `OK`, and a March sale's refund then gets `no_sale`, even after `SET lateness=365d`.
7. **A visit that's refused for a quota earns nothing, and the sale doesn't say so.** After 1,000 recent clicks on one campaign, the visitor's email click gets `many_clicks`, and the other campaign gets the whole sale. After 10,000 junk names, a real campaign gets `many_campaigns`, and its sale is unclaimed.
8. **`wait` is for clicks alone.** A refund that arrives just before its purchase gets `no_sale`, and has to be sent again.

### What I tried, and found right

- About 1,450 random streams (6,000,000 events) over TCP, against a model of my own that keeps every click. They mixed full trails, on-time events out of order, SETs both ways, waits, full refunds, events sent again and `kill -9`.
- Odd lengths, times, numbers and names, year 0, a leap second, lines at the size limit, and a book dropped while open.
- 300 wrong tokens, a second server on the same data (exit 3), a store cut short (exit 4), and a store from the build before SET with a held sale in it.
- `full` with half a million lines still in flight, and a long stream just under the quota.
- The largest sizes: 2,000 trails thinned at once, 4,995 sales of 1,000 shares each (2 GB of memory), and lowering and then raising `lateness` over 5,000,000 clicks (15 s). The slowest was settling 500,000 sales of one visitor with 1,000 clicks, at 62 s.
