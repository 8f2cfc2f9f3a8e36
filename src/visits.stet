// Records a visit as a click in its visitor's trail, and reads trails.
part of state

pub fn State.record_visit(edit self, id: BookId, visitor: Visitor, visit: Visit, now: Moment) {
  claim if fails { identical(self, old self) }
  claim @follows(old self, id) and @has_same_figures(old self, id)
  claim identical(@sales, old @sales) and identical(@held, old @held)
  claim identical(@held_by_buyer, old @held_by_buyer)
  claim @books.row(id)?.is_crowded == (old @books).row(id)?.is_crowded

  // The click is saved, and one that's sent again changes nothing.
  claim if succeeds and not (old self).has_click(id, visitor, visit) {
    @clicks.row((id, visitor, visit.at, visit.campaign)) == (Click {})
      and @has_reached(old self, id, visit.at, now)
  }

  claim if (old self).has_click(id, visitor, visit) { identical(self, old self) }

  // No other click is added, and no other visitor's is removed or changed.
  claim every key: ClickKey {
    key == (id, visitor, visit.at, visit.campaign)
      or @clicks.row(key) == (old @clicks).row(key)
      or (key.1 == visitor and (old @clicks).row(key) is not none)
  }

  // No click is dropped while an event that's dated beside it could still be on time.
  claim every key: ClickKey {
    if (old @clicks).row(key) is not none and @clicks.row(key) is none {
      @books.row(id) is some(book) and book.is_late(key.2)
    }
  }

  // The campaigns that are dated as idle are forgotten, but only to let a new one into a full book,
  // and not while a sale is due.
  spec makes_room = succeeds
    and not (old self).has_click(id, visitor, visit)
    and (old @totals).row((id, visit.campaign)) is none
    and (old @totals).count_in(:under(id)) >= quotas.campaigns_per_book
  claim every campaign: Name {
    is_forgotten = makes_room
      and @is_settled(id)
      and @books.row(id) is some(book)
      and (old self).is_dated_idle(id, book, campaign)
    campaign == visit.campaign
      or @totals.row((id, campaign))
        == if is_forgotten { none } else { (old @totals).row((id, campaign)) }
  }

  // Its own campaign is listed, and kept until the click's window ends.
  claim if succeeds
      and not (old self).has_click(id, visitor, visit)
      and (old @books).row(id) is some(was) {
    end = was.window_end(visit.at)
    @totals.row((id, visit.campaign)) == match (old @totals).row((id, visit.campaign)) {
      some(total) => Total { ..total, needed_until: total.needed_until.map(at => max(at, end)) }
      none => Total { book: id, needed_until: if was.is_crowded { end } else { none } }
    }
  }

  // It uses an entry for itself and for each share that it adds, and frees those of spare clicks.
  claim if succeeds
      and not (old self).has_click(id, visitor, visit)
      and (old @books).row(id) is some(was) {
    added = (old self).shares_added_by(id, was.advanced_to(visit.at), visitor, visit)
    thinning = (old self).thinning_for_visit(id, was.advanced_to(visit.at), visitor)
    @books.row(id) is some(book)
      and book.held_shares == was.held_shares + added
      and book.forgotten_through == was.forgotten_through
      and book.gaps_before
        == if thinning.spare.is_empty() {
          was.gaps_before
        } else {
          was.advanced_to(visit.at).thinned().gaps_before
        }
      and @entries_by_client.row(was.client) is some(used)
      and used
        == ((old @entries_by_client).row(was.client) else 0) + 1 + added - thinning.spare.size
      and every key: ClickKey {
        key == (id, visitor, visit.at, visit.campaign)
          or @clicks.row(key) == (old self).thinned_row(key, id, visitor, thinning)
      }
  }

  // A new click gets into a gap in its visitor's trail only if it's later than the lateness.
  claim if succeeds and not (old self).has_click(id, visitor, visit) {
    (old @books).row(id) is some(book)
      and (book.is_late(visit.at) or not (old self).has_gap_at(id, book, visitor, visit.at))
  }

  // A visit that could still earn is refused only for a quota, or if a longer lateness has put it
  // on time where its own visitor's clicks were dropped.
  claim if (old @books).row(id) is some(book) and visit.at <= now and book.keeps_visit(visit.at) {
    succeeds
      or fails :many_clicks
      or (fails :late
        and (old self).may_have_gap_at(id, book, visitor, visit.at)
        and not book.is_late(visit.at))
      or (fails :many_campaigns and (old @totals).count_in(:under(id)) >= quotas.campaigns_per_book)
  }

  var book = @book(id)
  book.advance(visit.at, now)
  if not book.keeps_visit(visit.at) { fail Rejection.late }

  key: ClickKey = (id, visitor, visit.at, visit.campaign)
  if @clicks.has(key) { return }
  if @is_among_thinned(id, book, visitor, visit.at) { fail Rejection.late }
  forgotten = @campaigns_to_forget(id, book, visit.campaign)
  thinning = @thinning_for_visit(id, book, visitor)
  new_shares = @shares_added_by(id, book, visitor, visit)

  book.count_held_shares(new_shares)
  @books.put(id, book)
  @thin_trail(id, book.client, visitor, thinning)
  prove if (old self).lists_needed_campaigns(id) { @lists_needed_campaigns(id) }
  prove every campaign in forgotten { @is_dated_idle(id, book, campaign) }
  @forget_campaigns(id, forgotten)
  @list_campaign(id, book, visit)
  prove if (old self).lists_needed_campaigns(id) { @lists_needed_campaigns(id) }
  prove @lists_until(id, visit.campaign, book.window_end(visit.at))
  @clicks.insert(key, Click {})
  @count_entries(book.client, 1 + new_shares)
}

// A trail leaves out the clicks that are waiting to be removed.
fn State.trail(self, id: BookId, book: Book, visitor: Visitor) -> List<Visit> {
  @clicks_since(id, visitor, book.visits_start() else return [])
}

fn State.clicks_since(self, id: BookId, visitor: Visitor, start: Moment) -> List<Visit> {
  // That it misses none is only tested, as the prover can't follow `from` to a key's third part.
  claim every visit in result { @has_click(id, visitor, visit) }
  claim every i in 1..result.size { result[i - 1].at <= result[i].at }

  keys = @clicks.all().under((id, visitor)).from((id, visitor, start)).keys()
  keys.map(((_, _, at, campaign)) => Visit { at, campaign })
}
