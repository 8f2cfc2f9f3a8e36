# Notes

## Open questions
- **Should a visit that arrives after its purchase change the shares?** It doesn't. A sale is divided once, when it arrives, so that a refund has fixed shares to reverse. Send a purchase after the visits that led to it.
- **What is a repeated click?** Here it's a click on the same campaign as the visitor's previous click, soon after it. So search, email, search is three visits, and search is the last of them.
- **What does "recency" weigh?** Here a visit's weight halves with each half-life of its age.
- **What does a partial refund reverse?** Under each model, it takes from each campaign in proportion to what that campaign still has of the sale.

## Rules that must always hold
1. Under each model, a sale's shares add up to its value, to the cent. A sale that no campaign earned is shown as unclaimed.
2. A visit after the purchase, or outside the window, earns nothing.
3. A full refund within the retention period reverses exactly the original shares, even if it comes in parts. No campaign gives back more than it got.
4. At every flush, the campaigns' totals and the unclaimed total add up to sales less refunds, under each model.
5. Nothing is counted twice: not a repeated click, and not an event that's sent again.
6. An event that got `OK` survives a crash.
7. No client of the agency sees or changes another's figures.
