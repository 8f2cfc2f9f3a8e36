# Notes

## Open questions
None.

## Rules that must always hold
1. Under each model, a sale's shares add up to its value, to the cent. A sale that no campaign earned is shown as unclaimed.
2. A visit after the purchase, or outside the window, earns nothing.
3. A full refund within the retention period reverses exactly the original shares, even if it comes in parts. No campaign gives back more than it got.
4. At every flush, the campaigns' totals, the unclaimed total and the held total add up to sales less refunds, under each model. A campaign's total moves only by its own shares.
5. Nothing is counted twice: not a repeated click, and not an event that's sent again.
6. An event that got `OK` survives a crash.
7. No client of the agency sees or changes another's figures.
8. So long as every event arrives within `lateness`, a sale's shares are those of all the visits that got `OK` before it settled.
9. Forgetting a campaign loses no credit, and changes no sale's or refund's shares.
10. A sale can be refunded in full throughout its retention period, however full its client is.
11. If every visit arrives less than `wait` behind the book's time, a sale's shares are those of all the accepted visits in its window, whatever order they came in.
12. A sale settles exactly once, and a full refund, before or after that, reverses exactly its original shares.
13. An accepted event settles every sale that it makes due, however many, before any click, sale or campaign is dropped, forgotten or judged idle. A rejected event settles nothing.
14. A SET moves no total, and changes no settled sale's shares.
15. A SET that got `OK` survives a crash.
16. A purchase that's accepted is divided as if no click had been dropped, so long as no visit later than `lateness` has fallen among its visitor's dropped clicks. One that's dated among dropped clicks is never accepted.
17. Thinning one visitor's trail never makes another's event late.
18. However `lateness` changes, an order's name never counts for a second sale that's dated within the first one's retention period.

## Other rules
- A sale settles when the book's time reaches the purchase's time plus `wait`, or on arrival if it already has. A visit that arrives after that changes no share. So in a book with no `wait`, send a purchase after the visits that led to it.
- When a held sale settles, its refunds come out of its shares in the order that they were accepted, whatever their dates.
- A repeated click is one on the same campaign as the visitor's previous click, within `repeat_gap` of it. So search, email, search is three visits, and search is the last of them.
- Under recency, a visit's weight halves with each half-life of its age.
- Under each model, a partial refund takes from each campaign in proportion to what that campaign still has of the sale.
- One event can move a book's time far ahead, up to the present. So in a replay of old logs, a misdated line expires the trails and the sales, and makes the lines after it late, and the book has to be dropped and replayed. A `lateness` as long as the log prevents that.
- The window and the retention period include both of their ends.
- Anything finer than a microsecond is dropped from a time. So a visit in the purchase's own microsecond earns, even if it was nanoseconds later.
- Clicks are collapsed after the window is applied, and a run of them is dated by its last click.
- Visits at the same microsecond are in order of their campaigns' names, whichever arrived first.
- Equal shares are for each visit, so a campaign with two visits gets two.
- Cents that rounding leaves over go to the largest remainders, and in a tie to the campaign that was visited first.
- A sale lists its campaigns in order of their first visits. A flush lists them by name, including those that earned nothing, and resets nothing.
- A book has one currency. An amount is from 1 to 1,000,000,000,000 cents, and a setting is at most ten years.
- Commands and names are case-sensitive, and blank lines after the login are ignored.
- An event is rejected if it's ahead of the server's clock by more than five minutes, or by more than `lateness`.
- A visit or refund that's later than `lateness` is still accepted if the visit could yet earn, or the refund's sale is still kept.
- A longer `lateness` brings back no click or sale that was already too old to keep. Whatever the `lateness`, a new purchase gets `late` if it's dated no later than the end of a forgotten click's window or of a forgotten sale's retention period, whatever its name or visitor. Rules 5 and 8 outrank the new `lateness` there.
- A book remembers when its forgotten clicks were, and not whose. So in a busy book that's older than its window, a SET has to come before an outage outlasts `lateness`, and won't let in the purchases that were already late.
- A book that was saved before SET existed isn't trusted to have forgotten nothing. A purchase that was already late at the upgrade stays late, whatever is set.
- Once a book has dropped clicks from a full trail, a longer `lateness` can reach back to them. A new visit or purchase that's within `lateness`, but dated among its visitor's dropped clicks, then gets `late`, whatever visits have landed there. That's from the click that stayed before them to the one that stayed after them, including both. Once the later one is forgotten, a visit there is accepted again, and can earn nothing.
- A SET takes effect after the sales that were already due have settled. Its words are checked before it needs an open book.
- A book's time may be up to five minutes ahead of the server's clock. So after a SET to less than that, a purchase that's dated now may be late until the clock catches up.
- Once a sale is forgotten, it stays in the totals, and its order's name can be used for a new one that's dated after its retention period.
- A rejected OPEN leaves the connection with no book open.
- The server closes the connection after `unknown`, `denied`, `too_long` (over 1,024 bytes), `busy`, `down` and `full`. It also closes it after ten idle minutes, or when a line takes over 30 seconds to arrive. A last line with no newline isn't run, and gets no reply. An event that got `down` may have been saved.
- A client may have 100 books, and a book 10,000 campaigns. A sale may have 100 partial refunds, and then one of all that's left.
- A campaign is idle if its totals are zero under all four models, the book keeps no click on it, and no sale that the book keeps lists it. When a visit names a new campaign in a book that has 10,000, the book forgets all of its idle ones, judged with that visit's own time counted. If none is idle, the visit gets `many_campaigns`.
- Nothing else makes a book forget a campaign, and nor does a visit that's rejected. A flush doesn't list a forgotten campaign, and a later visit can bring its name back as new.
- A trail holds 1,000 clicks. When it's full, clicks in the middle of runs are dropped, but never one within `lateness` of the book's newest event, counting the new visit. If no older click can be spared, the visit gets `many_clicks` and changes nothing.
- A client's books may keep 5,000,000 clicks, sales, shares and refunds between them (`--max-entries`). After that its visits and purchases get `full`, even those that are sent again, until a TICK, a SET or a DROP makes room. That room can be used at once.
- A held sale uses as many entries as it would if it settled now, so settling needs no room. A lagging visit is accepted if its client has any room, even if the shares that it adds go past the quota.
- A client that's out of room also gets `full` for a new refund that would leave some of its sale. A refund of all that's left is accepted, one that's sent again gets its shares, and one that's wrong in another way gets its own reason.
