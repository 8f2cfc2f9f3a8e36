# Notes

## Open questions
None.

## Rules that must always hold
1. Under each model, a sale's shares add up to its value, to the cent. A sale that no campaign earned is shown as unclaimed.
2. A visit after the purchase, or outside the window, earns nothing.
3. A sale can be refunded in full throughout its retention period, however full its client is. That reverses exactly the original shares, even if it comes in parts or before the sale settles. No campaign gives back more than it got.
4. At every flush, the campaigns' totals, the unclaimed total and the held total add up to sales less refunds, under each model. A campaign's total moves only by its own shares, so neither a SET nor forgetting a campaign moves a total, or changes a settled sale's or a refund's shares.
5. Nothing is counted twice: not a repeated click, and not an event that's sent again. However `lateness` changes, an order's name never counts for a second sale that's dated within the first one's retention period.
6. An event or a SET that got `OK` survives a crash.
7. No client of the agency sees or changes another's figures.
8. A sale's shares are those of all the visits in its window that got `OK` before it settled, as if no click had been dropped. So if every visit lags by less than `wait`, the order that they came in doesn't matter. The one exception is when a visit later than `lateness` has fallen among its visitor's dropped clicks.
9. A purchase that's dated among its visitor's dropped clicks is never accepted. Thinning one visitor's trail never makes another's event late.
10. A sale settles exactly once. An accepted event settles every sale that it makes due, however many, before any click, sale or campaign is dropped, forgotten or judged idle. A rejected event settles nothing.

## Other rules

**Dividing a sale**
- A visit that arrives after a sale has settled changes no share. So in a book with no `wait`, send a purchase after the visits that led to it.
- A book has one currency. The window and the retention period include both of their ends.
- A click repeats only the visitor's previous one, so search, email, search is three visits. Clicks are collapsed after the window is applied, and a run of them is dated by its last click.
- Anything finer than a microsecond is dropped from a time, so a visit in the purchase's own microsecond earns. Visits at the same microsecond are in order of their campaigns' names, whichever arrived first.
- Equal shares are for each visit, so a campaign with two visits gets two.
- Cents that rounding leaves over go to the largest remainders, and in a tie to the campaign that was visited first.
- When a held sale settles, its refunds come out of its shares in the order that they were accepted, whatever their dates.
- A sale lists its campaigns in order of their first visits. A flush lists them by name, including those that earned nothing.

**Time**
- A visit or refund that's later than `lateness` is still accepted if the visit could yet earn, or the refund's sale is still kept.
- Once a sale is forgotten, it stays in the totals, and its order's name can be used for a new one that's dated after its retention period.
- "Among dropped clicks" runs from the click that stayed before them to the one that stayed after them, including both, whatever visits have landed there. Once the later one is forgotten, a visit there is accepted again, and can earn nothing.
- A book's time may be up to five minutes ahead of the server's clock. So after a SET to less than that, a purchase that's dated now may be late until the clock catches up.

**Room**
- The room that a TICK, a SET or a DROP makes can be used at once.
- Only a visit that's accepted makes a book forget campaigns. It forgets all of its idle ones, judged with that visit's own time counted. A flush doesn't list a forgotten campaign, and a later visit can bring its name back as new.
- A full trail drops only clicks in the middle of runs, and goes by the book's time with the new visit counted.
- A held sale uses as many entries as it would if it settled now, so settling needs no room. A lagging visit is accepted if its client has any room, even if the shares that it adds go past the quota.
- A client that's out of room gets `full` even for a visit or a purchase that's sent again. But a refund that's sent again gets its shares, and one that's wrong in another way gets its own reason.

**Connections**
- Commands and names are case-sensitive, and blank lines after the login are ignored. One before it gets `denied`.
- A rejected OPEN leaves the connection with no book open. A SET's words are checked before it needs an open book.
- The server closes the connection after `unknown`, `denied`, `too_long` (over 1,024 bytes), `busy`, `down` and `full`. It also closes it after ten idle minutes, or when a line takes over 30 seconds to arrive.
- A last line with no newline isn't run, and gets no reply. An event that got `down` may have been saved.
