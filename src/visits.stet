// Records a visit as a click in its visitor's trail, and reads trails.
part of state

pub fn State.record_visit(edit self, id: BookId, visitor: Visitor, visit: Visit, now: Moment) {
  spec is_new = succeeds and not (old self).has_click(id, visitor, visit)
  claim if not is_new { identical(self, old self) }
  claim @follows(old self, id) and @has_same_figures(old self, id)
  claim identical(@sales, old @sales) and identical(@held, old @held)
  claim identical(@held_by_buyer, old @held_by_buyer)

  claim if is_new { (old self).may_accept_visit(id, visitor, visit) }
  claim if is_new { @has_reached(old self, id, visit.at, now) }
  claim if is_new { @has_added_click(old self, id, visitor, visit) }
  claim if is_new { @has_listed_campaign(old self, id, visit) }
  claim if is_new and (old @books).row(id) is some(book) {
    added = (old self).shares_added_by(id, book.advanced_to(visit.at), visitor, visit)
    thinning = (old self).thinning_for_visit(id, book.advanced_to(visit.at), visitor)
    @has_counted_visit(old self, id, visitor, visit, added, thinning)
  }

  // A visit that could still earn is refused only for a quota, or if a longer lateness has put it
  // on time where its own visitor's clicks were dropped.
  claim if (old @books).row(id) is some(book) and visit.at <= now and book.keeps_visit(visit.at) {
    succeeds
      or fails :many_clicks
      or (fails :late
        and (old self).may_have_gap_at(id, book, visitor, visit.at)
        and not book.is_late(visit.at))
      or (fails :many_campaigns and (old @totals).count_in(:under(id)) >= quotas.campaigns_per_book)
  }

  var book = @book(id)
  book.advance(visit.at, now)
  if not book.keeps_visit(visit.at) { fail Rejection.late }

  key: ClickKey = (id, visitor, visit.at, visit.campaign)
  if @clicks.has(key) { return }
  if @is_among_thinned(id, book, visitor, visit.at) { fail Rejection.late }
  forgotten = @campaigns_to_forget(id, book, visit.campaign)
  thinning = @thinning_for_visit(id, book, visitor)
  new_shares = @shares_added_by(id, book, visitor, visit)

  book.count_held_shares(new_shares)
  @books.put(id, book)
  @thin_trail(id, book.client, visitor, thinning)
  prove if (old self).lists_needed_campaigns(id) { @lists_needed_campaigns(id) }
  prove every campaign in forgotten { @is_dated_idle(id, book, campaign) }
  @forget_campaigns(id, forgotten)
  @list_campaign(id, book, visit)
  prove if (old self).lists_needed_campaigns(id) { @lists_needed_campaigns(id) }
  prove @lists_until(id, visit.campaign, book.window_end(visit.at))
  @clicks.insert(key, Click {})
  @count_entries(book.client, 1 + new_shares)
}

// A trail leaves out the clicks that are waiting to be removed.
fn State.trail(self, id: BookId, book: Book, visitor: Visitor) -> List<Visit> {
  @clicks_since(id, visitor, book.visits_start() else return [])
}

fn State.clicks_since(self, id: BookId, visitor: Visitor, start: Moment) -> List<Visit> {
  // That it misses none is only tested, as the prover can't follow `from` to a key's third part.
  claim every visit in result { @has_click(id, visitor, visit) }
  claim every i in 1..result.size { result[i - 1].at <= result[i].at }

  keys = @clicks.all().under((id, visitor)).from((id, visitor, start)).keys()
  keys.map(((_, _, at, campaign)) => Visit { at, campaign })
}

// ## What a new visit does

// It gets into a gap in its visitor's trail only if it's later than the lateness.
spec fn State.may_accept_visit(self, id: BookId, visitor: Visitor, visit: Visit) -> Bool {
  @books.row(id) is some(book)
    and (book.is_late(visit.at) or not @has_gap_at(id, book, visitor, visit.at))
}

// Its click is saved, and no other is added. No other visitor's click is removed or changed, and
// none is dropped while an event that's dated beside it could still be on time.
spec fn State.has_added_click(
  self,
  was: State,
  id: BookId,
  visitor: Visitor,
  visit: Visit,
) -> Bool {
  added: ClickKey = (id, visitor, visit.at, visit.campaign)
  @clicks.row(added) == (Click {})
    and (every key: ClickKey {
      key == added
        or @clicks.row(key) == was.clicks.row(key)
        or (key.1 == visitor and was.clicks.row(key) is not none)
    })
    and every key: ClickKey {
      if was.clicks.row(key) is not none and @clicks.row(key) is none {
        @books.row(id) is some(book) and book.is_late(key.2)
      }
    }
}

// Its campaign is listed, and kept until the click's window ends. Those that are dated as idle are
// forgotten, but only to let a new one into a full book, and not while a sale is due.
spec fn State.has_listed_campaign(self, was: State, id: BookId, visit: Visit) -> Bool {
  (some(before), some(after)) = (was.books.row(id), @books.row(id)) else return false
  end = before.window_end(visit.at)
  listed = match was.totals.row((id, visit.campaign)) {
    some(total) => Total { ..total, needed_until: total.needed_until.map(at => max(at, end)) }
    none => Total { book: id, needed_until: if before.is_crowded { end } else { none } }
  }

  makes_room = was.totals.row((id, visit.campaign)) is none
    and was.totals.count_in(:under(id)) >= quotas.campaigns_per_book
    and @is_settled(id)
  after.is_crowded == before.is_crowded
    and @totals.row((id, visit.campaign)) == listed
    and every campaign: Name {
      is_forgotten = makes_room and was.is_dated_idle(id, after, campaign)
      campaign == visit.campaign
        or @totals.row((id, campaign))
          == if is_forgotten { none } else { was.totals.row((id, campaign)) }
    }
}

// It uses an entry for itself and for each share that it has added to a held sale. The spare clicks
// are dropped, their gaps are recorded, and their entries are freed.
spec fn State.has_counted_visit(
  self,
  was: State,
  id: BookId,
  visitor: Visitor,
  visit: Visit,
  added_shares: Int,
  thinning: Thinning,
) -> Bool {
  (some(before), some(after)) = (was.books.row(id), @books.row(id)) else return false
  thinned = if thinning.spare.is_empty() { before } else { before.advanced_to(visit.at).thinned() }
  after.held_shares == before.held_shares + added_shares
    and after.forgotten_through == before.forgotten_through
    and after.gaps_before == thinned.gaps_before
    and @has_used_entries(was, before.client, 1 + added_shares - thinning.spare.size)
    and every key: ClickKey {
      key == (id, visitor, visit.at, visit.campaign)
        or @clicks.row(key) == was.thinned_row(key, id, visitor, thinning)
    }
}
