# Sharing Credit for Sales

This TCP server tells a marketing agency's clients which campaigns earned their sales. An analyst streams visits, purchases and refunds into a *book*. The server divides each purchase among the buyer's recent visits under four models, shown side by side: first visit, last visit, equal shares and recency. A refund takes the shares back, and a flush gives each campaign's totals.

## Getting started

Build the server and start it:

    stet build
    TOKENS=acme:replace-with-a-random-token tmp/main --listen 127.0.0.1:7400

Once it says that it's listening, run this in bash in another terminal. It records two sales, and refunds a quarter of the first:

    exec 3<> /dev/tcp/127.0.0.1/7400
    cat >&3 <<END
    LOGIN replace-with-a-random-token
    OPEN shop window=30d
    VISIT 2026-03-01T09:00:00Z 7 search
    VISIT 2026-03-08T08:59:00Z 7 email
    VISIT 2026-03-08T09:00:00Z 7 email
    PURCHASE 2026-03-08T10:00:00Z 7 A-1 10000
    PURCHASE 2026-03-08T11:00:00Z 8 A-2 999
    REFUND 2026-03-20T12:00:00Z A-1 R-1 2500
    FLUSH
    END
    head -n 19 <&3

It prints:

    OK client acme
    OK book shop window=30d repeat_gap=30m half_life=7d retention=90d lateness=1d
    OK
    OK
    OK
    CAMPAIGN search first=10000 last=0 equal=5000 recency=3333
    CAMPAIGN email first=0 last=10000 equal=5000 recency=6667
    UNCLAIMED 0
    OK sale A-1 10000
    UNCLAIMED 999
    OK sale A-2 999
    CAMPAIGN search first=2500 last=0 equal=1250 recency=833
    CAMPAIGN email first=0 last=2500 equal=1250 recency=1667
    UNCLAIMED 0
    OK refund A-1 R-1 2500
    CAMPAIGN email first=0 last=7500 equal=3750 recency=5000
    CAMPAIGN search first=7500 last=0 equal=3750 recency=2500
    UNCLAIMED 999
    OK sold=10999 refunded=2500 net=8499

Visitor 7's two clicks on email count as one visit, so search and email share the first sale. Visitor 8 made no visit, so the second sale is unclaimed. The last four lines are the flush.

`TOKENS` has a `client:token` pair for each of the agency's clients, with commas between them. The data is saved in the folder that `DATA` names, or else in ./data. Read [Limits](#limits) before you rely on the server.

## The protocol

A request is one line, ending in a newline. Each reply ends with a line that begins `OK` or `ERR reason`, and src/rejection.stet lists the reasons. You needn't wait for one reply before you send more, but read the replies as you go, or the stream stalls.

| Request | What it does |
|-|-|
| `LOGIN token` | Says which client this is. It has to be the first line. |
| `OPEN book [setting=length …]` | Chooses one of the client's books. A new one is created with these settings, and only `lateness` can change. |
| `SET lateness=length` | Raises or lowers the open book's `lateness`, and returns the line that OPEN does. |
| `VISIT time visitor campaign` | Adds a click to the visitor's trail. |
| `PURCHASE time visitor order cents` | Divides the sale among the visits received so far, and returns the shares. A book with a `wait` holds it first. |
| `REFUND time order refund cents` | Reverses some or all of the sale, and returns the shares taken back. `refund` names this refund among the order's. |
| `TICK time` | Says that time has passed, so that a quiet book settles its sales and forgets old data too. |
| `FLUSH` | Returns each campaign's totals since the book was created, less refunds. |
| `ORDER order` | Returns what's left of a sale's shares after its refunds. It changes nothing. |
| `DROP book` | Deletes a book. |

A time is in RFC 3339, a visitor is an unsigned 64-bit number, and a name is up to 128 printable ASCII characters.

| Setting | Default | Meaning |
|-|-|-|
| `window` | none | How far back from a purchase a visit can be, and still earn |
| `repeat_gap` | `30m` | Successive clicks on one campaign, no further apart than this, are one visit |
| `half_life` | `7d` | Under recency, a visit's weight halves in this time |
| `retention` | `90d` | How long after a purchase it can be refunded |
| `lateness` | `1d` | How far a purchase can be behind the book's newest event. Beyond that it gets `ERR late` |
| `wait` | `0s` | How long a sale is held, so that its clicks can arrive. It's at most `lateness` |

A book's time is that of its newest event, so old logs can be replayed. It keeps a click for `window` plus `lateness`, and a sale for `retention` plus `lateness`, and then forgets them.

`OK` means that the event is on disk. If the connection breaks, send everything that wasn't confirmed again. A purchase or refund that was already counted gets the same shares, marked `repeat`, for as long as the book keeps its sale. NOTES.md has the finer rules.

### Waiting for clicks

If clicks arrive after their purchases, open the book with a `wait` that's longer than they lag. A sale is then held until the book's time reaches the purchase's time plus `wait`. While it's held, its replies have no shares:

    OK sale A-1 10000 held
    OK refund A-1 R-1 2500 held
    OK refund A-1 R-1 2500 held repeat
    OK order A-1 sold=10000 refunded=2500 net=7500 held

Then it's *due*, and it settles. It's divided among the visits accepted so far, and its refunds come out of those shares. No reply announces that, so ask with `ORDER`, or send the purchase again. The server's clock settles nothing, so a quiet book needs a `TICK`.

In such a book a flush has a line `HELD cents` after `UNCLAIMED`, for the held sales less their refunds. They count in `sold`, `refunded` and `net` at once.

### Changing the lateness

`SET lateness=7d` takes any length from the book's `wait` up to ten years, even when the client is full. The book then goes by it on every connection, and a later OPEN that gives settings has to give that value. A shorter `lateness` forgets the clicks and sales that it makes old. A longer one keeps what the book still has for longer, so **raise it as soon as a feed goes down.**

## Limits

**Running the server**
- There's no TLS, so use a tunnel to reach the server from another machine.
- Stop the server before replacing its data folder, or confirmed sales can be lost.
- An earlier build may refuse the data that this one saves, so back up before upgrading.
- Clients share the server's time, memory and disk, so one can slow another, or cause a `busy` or a `down`. One client within its quota can use up the memory: 4,900,000 clicks on long names took 1.7 GB.

**Quotas**
- A client may have 100 books. They may keep 5,000,000 *entries* between them, which are clicks, sales, shares and refunds, and `--max-entries` changes that number. After that a visit, a purchase or a new partial refund gets `ERR full`, and the connection closes. The client can still refund all that's left of a sale.
- A book holds 10,000 campaigns. When a visit names one more, the book forgets those that are *idle*, with no credit under any model, no kept click and no kept sale that lists them. If none is, the visit gets `ERR many_campaigns`.
- A visitor's trail holds 1,000 clicks. A full one is *thinned*: it drops repeated clicks that are older than `lateness`, which leaves *gaps*. If it has none to spare, the visit gets `ERR many_clicks`. A longer `lateness` leaves fewer clicks to spare, and clicks that are steadily more than half of `repeat_gap` apart are never spare.
- A visit that's refused for a quota earns nothing, and no sale's reply says so.
- An amount is from 1 to 1,000,000,000,000 cents, and a setting is at most ten years. A sale may have 100 partial refunds, and then one of all that's left.

**Late and misdated events**
- An event is refused if it's ahead of the server's clock by more than five minutes, or by more than `lateness`. Up to there, one event can move a book's time any distance. So in a replay of old logs, a misdated line expires the trails and the sales, and makes the lines after it late. The book then has to be dropped and replayed, unless its `lateness` is as long as the log.
- A visit that's later than `lateness` may fall among dropped clicks, and a sale's shares can then differ from those of all the clicks.
- `wait` is only for clicks. A refund that arrives before its purchase gets `ERR no_sale`, and has to be sent again.
- A shorter `lateness` can't be undone: what it forgets stays forgotten.
- A longer `lateness` brings nothing back. A new purchase still gets `ERR late` if the book has forgotten a click, anyone's, that's in its window or later, or any sale whose retention period ends no earlier than it. A busy book that's older than its window forgets clicks all the time, so there the SET has to come before an outage outlasts `lateness`.
- A new visit or purchase that's within `lateness` also gets `ERR late` if it's dated among its own visitor's dropped clicks.

**Speed**
- An OPEN or a malformed line after every event slows a stream, so use a connection for each book.
- If one event makes very many sales due, it's confirmed as usual, and the book's next request waits until they've all been divided.
- A longer `lateness` is answered once the book's old rows have been removed, which takes about half a minute for 5,000,000.
- One rare visit can be slow, and keep other clients waiting. It names a new campaign in a book that has 10,000, where the due sales' buyers have clicked on every idle campaign, and its own time is so far ahead that the book forgets those sales. Each one with an idle campaign in its window is then divided first, until that campaign earns a cent. Sales with the same buyer, time, amount and refunds count as one, and each takes about 0.3 ms if its trail is full. A `TICK` and a `FLUSH` before the visit avoid it.

**Books from earlier builds**
- A book that was saved before SET existed has no record of what it forgot, so a purchase that was late at the upgrade stays late.
- A book from before gaps were recorded lacks a full record of the clicks that it had dropped and the sales that it had forgotten. If a longer `lateness` reaches back to that part of its past, three things can go wrong there:
  - A purchase among dropped clicks may be accepted, with the wrong shares, if a late visit has landed among them.
  - A forgotten order's retry may count as a second sale, if it's dated after that sale and its refunds.
  - A visit or purchase between two close clicks on one campaign may get `ERR late`, though its visitor has lost none.

## What's proved

`stet prove` shows that these hold for every input, in the functions of src/state.stet and its parts that the commands call. It takes the store's word for how its tables work. To *sweep* a book is to remove the clicks and sales that are too old to keep.

**Dividing a sale**
- A sale's or a refund's shares, if it has any, add up to its value under each model. None is negative.
- A purchase is divided with its own book's settings, among its own visitor's clicks. A click after the purchase or outside the window changes no share.
- Among the clicks that were found, the first and last in the window get the whole sale under their models. Exactly the repeated clicks are collapsed, and equal and recency shares are right to within a cent.
- A new sale is held exactly if its wait isn't over. It settles no sooner than that, and until then moves no campaign's total. While one is due, its book takes no event, isn't swept and forgets no campaign.

**Refunds and totals**
- A refund counts only for its own book's sale, within the retention period. There, a refund of all that's left is accepted however full the client is, unless it's dated ahead of the server's clock or the sale has been forgotten. A full client can make no new partial refund.
- A settled sale keeps its original shares while it can be refunded, and a full refund reverses exactly those. A partial one is in proportion to what each campaign has left, to within a cent. Refunds that add up to the sale leave nothing.
- A campaign's total moves only by its own shares. A flush gets every total once, and `ORDER` gets what's left of its sale.
- A purchase, refund or click that the book still keeps isn't counted again, and a rejected event isn't counted at all. Whatever the `lateness`, an order's name never counts for a second sale within the first one's retention period.

**Forgetting**
- Unless a book has been dropped, it's swept only of clicks and sales that no event within `lateness` can need.
- A visit makes a book forget campaigns only to let a new one into a book that has 10,000. If a book's list of campaigns is right, none is forgotten while the book keeps a click on it or a sale that lists it.
- A visit removes no other visitor's clicks, and no click within `lateness` of the book's time.
- A new visit or purchase that's within `lateness` is refused if it's dated in a gap that its visitor's trail has on record. Another visitor's recorded gaps never make it late.
- A SET of a valid length is refused only if it's less than the book's `wait`. It changes no other setting, no total and no shares, and doesn't move the book's time. It waits for due sales to settle, and a longer `lateness` brings no old click or sale back.

**Keeping clients apart**
- A book keeps its client, its name and every setting but `lateness`. OPEN and DROP reach only the client's own books, and no event, sweep or SET changes another book, or another client's quota.
- No other client's data changes the answer to an OPEN, SET, DROP, VISIT, PURCHASE, REFUND, TICK, ORDER or FLUSH, or what an event or the settling of a sale records. That proof leaves out `many_books`, sweeping, and choosing which due sales to settle.

`stet prove --list-claims` lists every claim.

## What's only checked or tested

Two rules are checked on every write, and nothing is saved if one is broken. Under each model, the campaigns' totals, the unclaimed total and the held total add up to sales less refunds. And no campaign's total is below zero.

Everything else is only tested, including these:
- The server parses requests, logs clients in, acts for the connection's own client and book, and writes the right replies. It counts each quota rightly, and survives races and crashes.
- The search for a buyer's clicks misses none, a weight halves with each half-life, and a leftover cent goes to the right campaign.
- Every due sale does settle, before a flush or an `ORDER` is answered and before its visitor's trail is thinned. It gets all the visits that lag by less than `wait`, and its partial refunds come out as they would have afterward.
- A repeated refund is shown the same shares, and a forgotten one isn't counted again.
- Old clicks and sales are all removed in the end. A book's list of campaigns starts out right, and every idle one is forgotten.
- A visit drops clicks only to thin a full trail, and settling a sale thins only its own visitor's. The record of gaps has every dropped click in it, and nothing but their gaps. A purchase outside them is divided as if no click had been dropped.
- A SET is answered in the end. A longer `lateness` lets in a purchase that was late, but not within a forgotten click's window.
- The parts that the proof of privacy leaves out depend on no other client's data, and books from earlier builds behave as described above.

`stet test --scripts` runs the tests. They compare long streams with a slow model, a client's replies with and without another client's traffic, and thinning with a record of every click. test/load.py runs the built server under load and at its largest sizes. test/crowd.py times a new campaign's visit that makes 20,000 sales due, and slow/crowd.sh does so with 500,000.
