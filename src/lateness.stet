// Changes a book's lateness. A longer one can reach back to rows that have been removed.
part of state

// Returns false, and changes nothing, if the book has to be swept first.
pub fn State.set_lateness(edit self, id: BookId, lateness: Period) -> Bool {
  claim if fails or not result { identical(self, old self) }
  claim identical(self, State { ..old self, books: @books, totals: @totals })
  claim @differs_only_in(old self, id) and @has_same_figures(old self, id)
  claim @bounds_totals(old self, id)
  claim if (old self).lists_needed_campaigns(id) { @lists_needed_campaigns(id) }

  // Any length from the wait up is accepted, and nothing else about the book changes.
  claim match (old @books).row(id) {
    some(before) => succeeds == (lateness >= before.settings.wait)
      and if succeeds and result {
        @books.row(id) is some(after)
          and after.settings.lateness == lateness
          and after.differs_only_in_lateness(before)
      }
    none => fails
  }

  // It waits only for due sales, and for old rows if it's longer.
  claim if succeeds and (old @books).row(id) is some(before) {
    result
      == ((old self).is_settled(id)
        and (lateness <= before.settings.lateness or (old self).keeps_all_rows(id, before)))
  }

  // No campaign is added or forgotten, and just the idle ones are dated again.
  claim if succeeds
      and result
      and (old @books).row(id) is some(before)
      and @books.row(id) is some(after) {
    every campaign: Name {
      if lateness > before.settings.lateness and (old self).is_dated_idle(id, before, campaign) {
        @has_redated(old self, (id, campaign), after)
      } else {
        @totals.row((id, campaign)) == (old @totals).row((id, campaign))
      }
    }
  }

  was = @book(id)
  var book = copy was
  book.set_lateness(lateness)

  // The event that made a sale due may still have to thin a trail or forget campaigns.
  if @is_settling(id) { return false }
  if lateness > was.settings.lateness {
    // An old row would come back just if the sweeper was slow, and its campaign may be gone.
    if @has_old_rows(id) { return false }
    @keep_idle(id, @idle_campaigns(id, was), book)
  }

  @books.put(id, book)
  true
}
