# Sharing Credit for Sales

A TCP server that tells an agency's clients which campaigns earned their sales. An analyst streams visits, purchases and refunds. The server divides each purchase by first visit, last visit, equal shares and recency, and takes the shares back after a refund.

## Running it

    stet build
    TOKENS=acme:replace-with-a-random-token tmp/main --listen 127.0.0.1:7400

`TOKENS` has a `client:token` pair for each of the agency's clients, with commas between them. The data is saved in the folder that `DATA` names, or else in ./data. There's no TLS, so use a tunnel to reach it from another machine.

This session, in bash, records a sale and refunds a quarter of it:

    exec 3<> /dev/tcp/127.0.0.1/7400
    cat >&3 <<END
    LOGIN replace-with-a-random-token
    OPEN shop window=30d
    VISIT 2026-03-01T09:00:00Z 7 search
    VISIT 2026-03-08T08:59:00Z 7 email
    VISIT 2026-03-08T09:00:00Z 7 email
    PURCHASE 2026-03-08T10:00:00Z 7 A-1 10000
    PURCHASE 2026-03-08T11:00:00Z 8 A-2 999
    REFUND 2026-03-20T12:00:00Z A-1 R-1 2500
    FLUSH
    END
    head -n 19 <&3

It prints:

    OK client acme
    OK book shop window=30d repeat_gap=30m half_life=7d retention=90d lateness=1d
    OK
    OK
    OK
    CAMPAIGN search first=10000 last=0 equal=5000 recency=3333
    CAMPAIGN email first=0 last=10000 equal=5000 recency=6667
    UNCLAIMED 0
    OK sale A-1 10000
    UNCLAIMED 999
    OK sale A-2 999
    CAMPAIGN search first=2500 last=0 equal=1250 recency=833
    CAMPAIGN email first=0 last=2500 equal=1250 recency=1667
    UNCLAIMED 0
    OK refund A-1 R-1 2500
    CAMPAIGN email first=0 last=7500 equal=3750 recency=5000
    CAMPAIGN search first=7500 last=0 equal=3750 recency=2500
    UNCLAIMED 999
    OK sold=10999 refunded=2500 net=8499

## The protocol

A request is one line, ending in a newline. Each reply ends with a line that begins `OK` or `ERR reason` (src/rejection.stet lists the reasons). You needn't wait for one reply before you send more, but read the replies as you go, or the stream stalls.

| Request | What it does |
|-|-|
| `LOGIN token` | Says which client this is. It has to be the first line. |
| `OPEN book [setting=length …]` | Chooses one of the client's books. A new one is created with these settings, and only `lateness` can change. |
| `SET lateness=length` | Raises or lowers the open book's `lateness`, and returns the line that OPEN does. |
| `VISIT time visitor campaign` | Adds a click to the visitor's trail. |
| `PURCHASE time visitor order cents` | Divides the sale among the visits received so far, and returns the shares. A book with a `wait` holds it first. |
| `REFUND time order refund cents` | Reverses some or all of the sale, and returns the shares taken back. `refund` names this refund among the order's. |
| `TICK time` | Says that time has passed, so that a quiet book settles its sales and forgets old data too. |
| `FLUSH` | Returns each campaign's totals since the book was created, less refunds. |
| `ORDER order` | Returns what's left of a sale's shares after its refunds. It changes nothing. |
| `DROP book` | Deletes a book. |

A time is in RFC 3339, a visitor is an unsigned 64-bit number, and a name is up to 128 printable ASCII characters.

| Setting | Default | Meaning |
|-|-|-|
| `window` | none | How far back from a purchase a visit can be, and still earn |
| `repeat_gap` | `30m` | Successive clicks on one campaign, no further apart than this, are one visit |
| `half_life` | `7d` | Under recency, a visit's weight halves in this time |
| `retention` | `90d` | How long after a purchase it can be refunded |
| `lateness` | `1d` | How far a purchase can be behind the book's newest event. Beyond that it gets `ERR late` |
| `wait` | `0s` | How long a sale is held, so that its clicks can arrive. It's at most `lateness` |

A book goes by its events' times, so old logs can be replayed. It keeps a click for `window` plus `lateness`, and a sale for `retention` plus `lateness`.

A visitor's trail holds 1,000 clicks. A full one drops repeated clicks that are older than `lateness`, and if it has none to spare, the visit gets `ERR many_clicks`. A visit that's itself later than `lateness` may fall among dropped clicks, and a sale's shares can then differ from those of all the clicks.

A book holds 10,000 campaigns. When a visit names one more, the book forgets those that are idle, with no credit and no kept click or sale. If none is, the visit gets `ERR many_campaigns`.

A client that has used up its quota gets `ERR full` for a visit, a purchase or a new partial refund, and the connection closes. It can still refund all that's left of a sale.

`OK` means that the event is on disk. If the connection breaks, send everything that wasn't confirmed again. A purchase or refund that was already counted gets the same shares, marked `repeat`, for as long as the book keeps its sale. NOTES.md has the finer rules and the quotas.

### Waiting for clicks

If clicks arrive after their purchases, open the book with a `wait` that's longer than they lag. A sale is then held until the book's time reaches the purchase's time plus `wait`. While it's held, its replies have no shares:

    OK sale A-1 10000 held
    OK refund A-1 R-1 2500 held
    OK refund A-1 R-1 2500 held repeat
    OK order A-1 sold=10000 refunded=2500 net=7500 held

Then it settles. It's divided among the visits accepted so far, and its refunds come out of those shares. No reply announces that, so ask with `ORDER`, or send the purchase again. The server's clock settles nothing, so a quiet book needs a `TICK`.

In such a book a flush has a line `HELD cents` after `UNCLAIMED`, for the held sales less their refunds. They count in `sold`, `refunded` and `net` at once. If one event makes very many sales due, it's confirmed as usual, and the book's next request waits until they've all been divided.

One rare visit can still be slow, and keep other clients waiting. It names a new campaign in a book that has 10,000, where the due sales' buyers have clicked on every idle campaign, and its own time is so far ahead that the book forgets those sales. Each one with an idle campaign in its window is then divided first, until that campaign earns a cent. Sales with the same buyer, time, amount and refunds count as one, and each takes about 0.3 ms if its trail is full. A `TICK` and a `FLUSH` before the visit avoid it.

### Changing the lateness

`SET lateness=7d` takes any length from the book's `wait` up to ten years. The book then goes by it on every connection, and a later OPEN that gives settings has to give that value. It doesn't move the book's time, and it works when the client is full.

A shorter `lateness` forgets the clicks and sales that it makes old, and their room can be used at once. A longer one keeps what the book still has for longer, and brings nothing back. So a purchase still gets `ERR late` if the book has forgotten a click, anyone's, that's in its window or later, or a sale whose retention period ends no earlier than it. A new visit or purchase that's within `lateness` gets `ERR late` too if it's dated among its own visitor's dropped clicks. **Raise `lateness` as soon as a feed goes down,** since a busy book that's older than its window forgets clicks all the time. A longer one is answered once the book's old rows have been removed, which takes about half a minute for 5,000,000.

A book that was saved before SET existed has no record of what it forgot, so a purchase that was late at the upgrade stays late.

A book from any earlier build also lacks a full record of the clicks that it had already dropped and the sales that it had already forgotten. If a longer `lateness` reaches back to that part of its past, three things can go wrong there:
- A purchase among dropped clicks may be accepted, with the wrong shares, if a late visit has landed among them.
- A forgotten order's retry may count as a second sale, if it's dated after that sale and its refunds.
- A visit or purchase between two close clicks on one campaign may get `ERR late`, though its visitor has lost none.

An earlier build may refuse the data that this one saves, so back up before upgrading.

## What's proved

The proofs cover the functions in src/state.stet, src/settling.stet, src/thinning.stet and src/lateness.stet that the commands call. Handing them a request and writing out their answer are only tested, and the proofs take the store's word for how its tables work.

Below, a held sale is *due* once its wait is over. To *sweep* a book is to remove the clicks and sales that are too old to keep, and to *thin* a full trail is to drop its repeated clicks, which leaves *gaps* in it.

**Dividing a sale**
- A sale or a refund either has no shares, or has shares that add up to its value under each model. None is negative.
- A purchase is divided with its own book's settings, among its own visitor's saved clicks, in order of time. No campaign earns without a click in the window, and a click after the purchase or outside the window changes no share.
- Among the clicks that were found, the first and last in the window get the whole sale under their models. Exactly the repeated clicks are collapsed, and each campaign's equal and recency shares are within a cent of its visits' exact part. That the search misses no click, that a weight halves with each half-life, and who gets a leftover cent are only tested.

**Holding and settling**
- A new purchase is held exactly if its wait isn't over. It and its refunds move the book's sold, refunded and held figures, and no campaign's total, until it settles.
- A held sale accepts a refund of all that's left on the same terms as a settled one, and no partial refund if its client is out of room.
- A sale settles only once its wait is over, and is then no longer held. What's left of it moves from the held total to its own campaigns, or to the unclaimed total, and that uses none of the quota. No campaign is left with more than its original share, and refunds that add up to the sale leave nothing.
- While a sale is due, its book takes no further event, isn't swept and forgets no campaign.
- These are only tested: that every due sale does settle; that it does so before a flush or an `ORDER` is answered, and before its visitor's trail is thinned; that a sale gets all the visits that lag by less than `wait`; that a held sale's partial refunds come out as they would have afterward; and how many entries a held sale uses.

**Refunds and totals,** once a sale has settled
- A refund goes to the sale of that name in its own book, and counts only within that book's retention period. There, a sale that has had no refund accepts a full one, unless it's dated ahead of the server's clock or the sale has been forgotten. That reverses exactly the original shares.
- A partial refund is in proportion to what each campaign has left of the sale, to within a cent, and never takes more than that. Refunds that add up to the sale leave nothing.
- A client that has used up its quota can make no new partial refund. A refund of all that's left is accepted on the same terms as a full one, however full the client is, and one that's sent again is never refused for room. Counting what a client has used is only tested.
- A sale raises each campaign's total by that campaign's own share, and a refund lowers it likewise. The book's sold, refunded and unclaimed figures move with them. A visit, a tick or a sweep moves none, apart from the sales that it settles.
- A flush gets every campaign's total once, and `ORDER` gets what's left of the sale of that name in its own book.
- A purchase, refund or click that the book still keeps isn't counted again, and a purchase that it has forgotten is refused, even after a SET. That a repeated refund is shown the same shares is only tested.
- A book records nothing of an event that it rejects or marks `repeat`.

**Forgetting campaigns**
- Forgetting a campaign moves no total and touches no sale. A visit forgets only when it's accepted, and names a new campaign in a book that's at its limit. If it makes sales due, the book goes over the limit, and forgets once they've settled.
- No event, sweep or SET makes a book forget a campaign while it keeps a click on it or a sale that lists it. The proof takes the book's list of campaigns to be right beforehand. That it starts out right, and that every idle campaign is forgotten, are only tested.

**Time**
- A book's time is that of its newest event. No event can put it ahead of the server's clock by more than five minutes, or by more than `lateness` if that's shorter. Up to there, one event can move it any distance.
- A click or sale counts as old exactly when no event that needs it can still arrive on time, at the book's present `lateness`, and only old ones are swept from a book that hasn't been dropped. That they're all removed in the end is only tested.
- A visit removes no other visitor's clicks, and no click within `lateness` of the book's newest event. These are only tested: that it removes older ones only to thin a full trail, that settling a sale thins only its own visitor's trail, and that thinning changes no share while events arrive within `lateness`.

**Changing the lateness**
- A SET of a valid length is refused only if it's less than the book's `wait`, and then changes nothing. Otherwise it changes the book's `lateness`, and not its time, its other settings, any total or any sale's shares. But a shorter one can make clicks and sales old at once, and such a sale can no longer be refunded.
- It takes effect only once the due sales have settled. A longer one also waits until the old clicks and sales have been removed, so none comes back.
- Whatever the `lateness`, a new purchase is refused if it's dated no later than the end of a forgotten sale's retention period. So an order's name never counts for a second sale within the first one's. That it's also refused within a forgotten click's window is only tested.
- These are only tested too: that a longer `lateness` lets in a purchase that was late, that a SET is answered in the end, that a forgotten refund isn't counted again, and what happens in a book that an earlier build saved.
- A new visit or purchase that's within `lateness` is refused if it's dated in a gap that its visitor's trail has on record. Another visitor's gaps never make it late. These are only tested: that the record has every dropped click in it, and nothing but their gaps; and that a purchase outside the gaps is divided as if no click had been dropped.

**Keeping clients apart**
- OPEN and DROP reach only the client's own books. No event, sweep or SET in one book changes another book, or another client's quota. To make room for a client, only its own books are swept.
- No other client's data changes the answer to an OPEN, SET, DROP, VISIT, PURCHASE, REFUND, TICK, ORDER or FLUSH, even a refusal, or what an event or the settling of a sale records (src/privacy.stet).
- That proof leaves out `many_books`, sweeping (also for a SET, or to make room), and choosing which due sales to settle. Those are only tested, as is that a connection acts for its own client and book.
- Clients share the server's time, memory and disk, so one can slow another, or cause a `busy` or a `down`.

**Every write,** including any that's added later, is proved to keep four rules, and is checked for them too:
- A sale keeps its original shares while it can be refunded, going by the `lateness` that the write began with.
- A held sale stays held until its wait is over, and can then only become a settled one, for as long as it can be refunded.
- In one change, no campaign gains more than the rise in its book's sales less its held total, or loses more than the book refunded.
- A new book has a new id, and a book keeps its client, its name and every setting but `lateness`.

## What's checked or tested

Two more rules are checked on every write, but not proved, and nothing is saved if one is broken. Under each model, the campaigns' totals, the unclaimed total and the held total add up to sales less refunds. And no campaign's total is below zero.

The rest is only tested, including parsing, logging in, the text of replies, quotas, races and crashes. Long streams are compared with a slow model, in hours and in microseconds, with and without a `wait` and SETs. A client's replies are compared with and without another client's traffic. Thinning is compared with a record of every click, under late visits and SETs. test/load.py runs the built server under load and at its largest sizes. test/crowd.py times a new campaign's visit that makes 20,000 sales due, and slow/crowd.sh does so with 500,000.
