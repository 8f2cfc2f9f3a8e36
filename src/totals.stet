// Moves each campaign's total by its shares, and reads the totals for a flush.
part of state

table Direction | sign: Int {
  add           | 1
  subtract      | -1
}

fn State.update_totals(
  edit self,
  id: BookId,
  shares: [Share],
  direction: Direction,
  needed_until: Moment? = none,
) {
  claim @has_moved_totals(old self, id, shares, direction.sign)
  claim identical(self, State { ..old self, totals: @totals })
  claim every key: (BookId, Name) { @totals.row(key)?.book == (old @totals).row(key)?.book }
  claim @differs_only_in(old self, id)
  claim @has_moved_dates(old self, id, shares, needed_until)
  claim every share in shares { @totals.row((id, share.campaign)) is not none }

  for done, share in shares {
    // Just the campaigns of the shares so far have moved.
    invariant @has_moved_totals(old self, id, shares[..done], direction.sign)

    has_total = @totals.update((id, share.campaign), total => {
      total.credit = match direction {
        :add => total.credit.plus(share.credit)
        :subtract => total.credit.minus(share.credit)
      }

      if needed_until is some(end) { total.keep_until(end) }
    })

    if not has_total {
      panic("a campaign has a total while its clicks or sales are kept")
    }
  }
}

// These are in order of their campaigns' names.
pub fn State.campaign_totals(self, id: BookId) -> List<Share> {
  claim every share in result { @totals.row((id, share.campaign))?.credit == share.credit }
  claim every campaign: Name {
    if @totals.row((id, campaign)) is not none { result.any(share => share.campaign == campaign) }
  }

  claim every i in 1..result.size { result[i - 1].campaign < result[i].campaign }

  rows = @totals.all().under(id).to_list()
  rows.map((((_, campaign), total)) => Share { campaign, credit: total.credit })
}
