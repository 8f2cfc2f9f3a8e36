// Drops repeated clicks from a full trail, and records the gaps that they leave.
part of state

// The clicks to drop, and when each gap then starts, by the click that ends it.
data Thinning { spare: List<Visit> = [], gap_starts: Map<Visit, Moment> = Map() }

// A flood of repeated clicks mustn't keep other campaigns out of the trail for the whole window.
// This fails if a full trail has no click to spare. It drops none if the visitor's sales have to
// settle first, and the trail is then one over its quota until `thin_overfull_trail`.
fn State.thinning_for_visit(self, id: BookId, book: Book, visitor: Visitor) -> Thinning {
  if @trail_size(id, book, visitor) < quotas.clicks_per_trail { return Thinning {} }
  thinning = plan_thinning(@late_clicks(id, book, visitor), book)
  if thinning.spare.is_empty() { fail Rejection.many_clicks }
  if @has_due_sales_to(id, book, visitor) { Thinning {} } else { thinning }
}

fn State.thin_overfull_trail(edit self, id: BookId, book: Book, buyer: Visitor) {
  proved require @is_up_to_date(id, book)
  claim @follows(old self, id)
  claim identical(self, State {
    ..old self,
    books: @books,
    clicks: @clicks,
    entries_by_client: @entries_by_client,
  })

  claim if (old self).trail_size(id, book, buyer) > quotas.clicks_per_trail
      and not (old self).has_due_sales_to(id, book, buyer) {
    thinning = plan_thinning((old self).late_clicks(id, book, buyer), book)
    @has_dropped(old self, id, book.client, buyer, thinning)
      and @has_marked_thinning(old self, id, thinning.spare)
  } else {
    identical(self, old self)
  }

  // It drops or changes no other visitor's click, and none while an event beside it could be on
  // time.
  claim every key: ClickKey {
    @clicks.row(key) == (old @clicks).row(key)
      or (key.1 == buyer and book.is_late(key.2) and (old @clicks).row(key) is not none)
  }

  if @trail_size(id, book, buyer) > quotas.clicks_per_trail
      and not @has_due_sales_to(id, book, buyer) {
    @thin_trail(id, book.client, buyer, plan_thinning(@late_clicks(id, book, buyer), book))
  }
}

fn State.trail_size(self, id: BookId, book: Book, visitor: Visitor) -> Size {
  start = book.visits_start() else return 0
  @clicks.all().under((id, visitor)).from((id, visitor, start)).count()
}

// The part of a trail that's older than the lateness. Reading no more keeps it cheap to refuse a
// flood.
fn State.late_clicks(self, id: BookId, book: Book, visitor: Visitor) -> List<(Visit, Click)> {
  (some(start), some(horizon)) = (book.visits_start(), book.horizon()) else return []
  clicks = @clicks.all().under((id, visitor)).from((id, visitor, start))
  rows = clicks.before((id, visitor, horizon)).to_list()
  rows.map((((_, _, at, campaign), click)) => (Visit { at, campaign }, click))
}

// An event that's dated among dropped clicks would miss them. So the only ones to go are those
// where no event can be on time.
fn plan_thinning(trail: [(Visit, Click)], book: Book) -> Thinning {
  claim every click in result.spare { book.is_late(click.at) }
  claim every end, _ in result.gap_starts { book.is_late(end.at) }

  late = trail.filter(((visit, _)) => book.is_late(visit.at))
  spare = attribution.spare_clicks(late.map(((visit, _)) => visit), book.settings.lookback)
  Thinning { spare, gap_starts: find_gap_starts(late, spare) }
}

// `spare` is in the trail's order. If one of them ended a gap, the new gap covers that too.
fn find_gap_starts(trail: [(Visit, Click)], spare: [Visit]) -> Map<Visit, Moment> {
  claim every end, _ in result { trail.any(((visit, _)) => visit == end) }

  var starts = Map<Visit, Moment>(), open_since: Moment? = none, dropped = 0
  for i in 1..trail.size {
    (visit, click) = trail[i]
    start = min(open_since else trail[i - 1].0.at, click.gap_start else visit.at)
    if spare.get(dropped) == visit {
      open_since = start
      dropped += 1
    } else if open_since is not none {
      starts[visit] = start
      open_since = none
    }
  }

  starts
}

fn State.thin_trail(edit self, id: BookId, client: Str, visitor: Visitor, thinning: Thinning) {
  proved require @owner(id) == client
  claim @differs_only_in(old self, id)
  claim identical(self, State {
    ..old self,
    books: @books,
    clicks: @clicks,
    entries_by_client: @entries_by_client,
  })

  claim @has_dropped(old self, id, client, visitor, thinning)
  claim @has_marked_thinning(old self, id, thinning.spare)

  if thinning.spare.is_empty() { return }
  _ = @books.update(id, book => book.mark_thinned())
  for end, start in thinning.gap_starts {
    invariant every key: ClickKey {
      @clicks.row(key)
        == if _rest.has(visit_of(key)) {
          (old @clicks).row(key)
        } else {
          (old self).row_with_gap(key, id, visitor, thinning)
        }
    }

    _ = @clicks.update((id, visitor, end.at, end.campaign), click => { click.gap_start = start })
  }

  for done, click in thinning.spare {
    invariant every key: ClickKey {
      @clicks.row(key)
        == if is_among(key, id, visitor, thinning.spare[..done]) {
          none
        } else {
          (old self).row_with_gap(key, id, visitor, thinning)
        }
    }

    @remove_click(client, (id, visitor, click.at, click.campaign))
  }
}

// ## Events among dropped clicks

// Whether an event that's on time may be dated among clicks that were dropped from this trail.
fn State.is_among_thinned(self, id: BookId, book: Book, visitor: Visitor, at: Moment) -> Bool {
  if book.is_late(at) { return false }
  @is_in_gap(id, book, visitor, at)
    or (book.may_have_unrecorded_gap(at) and is_in_run(at, @trail(id, book, visitor), book))
}

fn State.is_in_gap(self, id: BookId, book: Book, visitor: Visitor, at: Moment) -> Bool {
  claim result == @has_gap_at(id, book, visitor, at)

  if not book.has_thinned(at) { return false }
  rows = @clicks.all().under((id, visitor)).to_list()
  rows.any(((key, click)) => click.gap_start is some(start) and start <= at <= key.2)
}

// Gaps that an earlier build left have no record, so this guesses at them. A click is only dropped
// from between two on its own campaign that are no more than `widest_gap` apart. The earlier of
// them may since have been forgotten.
fn is_in_run(at: Moment, trail: [Visit], book: Book) -> Bool {
  widest = book.settings.lookback.widest_gap()
  for i, next in trail {
    earliest = next.at - widest
    if not (earliest <= at <= next.at) { continue }
    if book.has_forgotten(book.window_end(earliest)) { return true }
    last = trail.get(i - 1) else continue
    if last.campaign == next.campaign and earliest <= last.at <= at { return true }
  }

  false
}
