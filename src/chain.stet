// The sales behind one move into the village, and the dates on which they can close. There are no
// names or prices here, so nothing that's worked out from a Chain can give one away.
part chain_changes

import ./schedule { Allowance, Closing, Day, Days }

pub data Household { id: Int, is_ready: Bool, days: Days, allowance: Allowance }
pub data OpenSale { id: Int, buyer: Household? }
pub data ClosedSale { id: Int, buyer_id: Int, on: Day }

// The sales are in the order in which they have to close, so the closed ones come first. Each one's
// seller is the next one's buyer. The last is the resident's move in, and its seller is the
// village.
pub data Chain { id: Int, unit_ready_on: Day, closed: List<ClosedSale>, open: List<OpenSale> }

// ## What a workable plan is

spec fn is_free(household: Household?, day: Day) -> Bool {
  household is some(it) and it.is_ready and it.days.has(day)
}

// Whether both sides of an open sale can close it on this day, and the day hasn't passed.
pub spec fn Chain.suits(self, at: Int, day: Day, today: Day) -> Bool {
  0 <= at < @open.size
    and day >= today
    and (if @closed.last() is some(sold) { day >= sold.on } else { true })
    and is_free(@open[at].buyer, day)
    and if at + 1 < @open.size { is_free(@open[at + 1].buyer, day) } else { day >= @unit_ready_on }
}

spec fn permits(household: Household?, sold: Day, bought: Day) -> Bool {
  household is some(it) and it.allowance.permits(sold, bought)
}

// Whether these dates would work, but for the nights of a household that has already sold.
pub spec fn Chain.suits_the_rest(self, dates: [Day], today: Day) -> Bool {
  dates.size == @open.size
    and every at in 0..dates.size { @suits(at, dates[at], today) }
    and every at in 1..dates.size { permits(@open[at].buyer, dates[at - 1], dates[at]) }
}

// Whether the open sales can close on these dates.
pub spec fn Chain.works_on(self, dates: [Day], today: Day) -> Bool {
  @suits_the_rest(dates, today)
    and if @closed.last() is some(sold) and dates.size > 0 {
      permits(@open[0].buyer, sold.on, dates[0])
    } else {
      true
    }
}

pub spec fn Chain.can_finish(self, today: Day) -> Bool {
  any dates: List<Day> { @works_on(dates, today) }
}

// Whether the first open sale's buyer has sold its home.
pub spec fn Chain.has_household_between_homes(self) -> Bool { @closed.size > 0 and @open.size > 0 }

// Whether these dates work, and no others that do are earlier for any sale.
pub spec fn Chain.is_plan(self, dates: [Day], today: Day) -> Bool {
  @works_on(dates, today) and every other: List<Day> {
    if @works_on(other, today) {
      every at in 0..dates.size { dates[at] <= other[at] }
    }
  }
}

// Whether every open sale can close on this one day.
pub spec fn Chain.works_together_on(self, day: Day, today: Day) -> Bool {
  @open.size > 0
    and every at in 0..@open.size { @suits(at, day, today) }
    and if @closed.last() is some(sold) { permits(@open[0].buyer, sold.on, day) } else { true }
}

// ## Planning

// Returns the days that both lists have.
fn common_days(some_days: Days, other_days: Days) -> Days {
  claim every day: Day {
    result.has(day) == (some_days.has(day) and other_days.has(day))
  }

  others = Set.of(other_days)
  some_days.filter(day => others.has(day))
}

fn days_from(days: Days, first: Day) -> Days {
  claim every day: Day { result.has(day) == (days.has(day) and day >= first) }

  days.filter(day => day >= first)
}

fn Chain.days_for(self, at: Size, today: Day) -> Days {
  require at < @open.size
  claim every day: Day { result.has(day) == @suits(at, day, today) }

  buyer = @open[at].buyer else return []
  if not buyer.is_ready { return [] }

  // A sale can be dated after today, if the clock or the time zone has been put back since.
  days = days_from(buyer.days, max(today, @closed.last()?.on else today))
  if at + 1 == @open.size { return days_from(days, @unit_ready_on) }
  seller = @open[at + 1].buyer else return []
  if seller.is_ready { common_days(days, seller.days) } else { [] }
}

// Returns a Closing for each open sale.
pub fn Chain.closings(self, today: Day) -> List<Closing> {
  claim result.size == @open.size
  claim every at in 0..result.size {
    every day: Day { result[at].days.has(day) == @suits(at, day, today) }
  }

  claim every at in 0..result.size {
    if @open[at].buyer is some(buyer) { result[at].buyer == buyer.allowance }
  }

  List.filled_by(@open.size, at => Closing {
    days: @days_for(at, today),
    buyer: @open[at].buyer?.allowance else Allowance {},
  })
}

// The day on which the first open sale's buyer sold its home, if a household is between homes.
pub fn Chain.between_homes_since(self) -> Day? {
  if @open.is_empty() { none } else { @closed.last()?.on }
}

// Returns the earliest date for each open sale, or none if no dates work.
pub fn Chain.plan(self, today: Day) -> List<Day>? {
  claim if result is some(dates) { @works_on(dates, today) }
  claim every other: List<Day> {
    if @works_on(other, today) {
      result is some(dates) and every at in 0..dates.size { dates[at] <= other[at] }
    }
  }

  // No purchase closes before the sale that pays for it, and no buyer is without a home for more
  // nights than it agreed to.
  claim if result is some(dates) {
    every at in 1..dates.size {
      @open[at].buyer is some(buyer)
        and 0 <= dates[at] - dates[at - 1] <= buyer.allowance.max_nights
    }
  }

  claim if result is some(dates) and dates.size > 0 and @closed.last() is some(sold) {
    @open[0].buyer is some(buyer) and 0 <= dates[0] - sold.on <= buyer.allowance.max_nights
  }

  @plan_for(@closings(today))
}

// Like `plan`, for this chain's closings after a change that's being considered.
pub fn Chain.plan_for(self, closings: [Closing]) -> List<Day>? {
  dates = try schedule.earliest(closings)

  // If the earliest dates are too late for a household that has already sold, so are all others.
  if @between_homes_since() is some(sold) and not closings[0].buyer.permits(sold, dates[0]) {
    return none
  }

  dates
}

// Returns the plan's dates. A stranded chain has no plan, and these are then its quickest way out.
pub fn Chain.quickest_dates(self, today: Day) -> List<Day>? {
  claim if @plan(today) is not none or @closed.is_empty() { result == @plan(today) }
  claim if result is some(dates) { @suits_the_rest(dates, today) }
  claim every other: List<Day> {
    if @suits_the_rest(other, today) {
      result is some(dates) and every at in 0..dates.size { dates[at] <= other[at] }
    }
  }

  schedule.earliest(@closings(today))
}

// Checks dates that were chosen earlier, which needn't be the earliest.
pub fn Chain.allows(self, dates: [Day], today: Day) -> Bool {
  claim result == @works_on(dates, today)

  if dates.size != @open.size { return false }
  for at, closing in @closings(today) {
    if not closing.days.has(dates[at]) { return false }
    sold = if at > 0 { some(dates[at - 1]) } else { @between_homes_since() }
    if sold is some(day) and not closing.buyer.permits(day, dates[at]) { return false }
  }

  true
}

// Whether a household has sold its home, and no dates get it into the next one in time.
pub fn Chain.is_stranded(self, today: Day) -> Bool {
  claim result == (@has_household_between_homes() and not @can_finish(today))

  @between_homes_since() is not none and @plan(today) is none
}

// ## Closing

pub type CloseRefusal =
  | already_closed
  | paying_sale_not_closed
  | date_in_future
  | no_buyer
  | date_not_available
  | would_strand

// Records that a sale closed. It's judged as of its own day, so it can be recorded late. A buyer
// that's past its agreed nights may always close, since that's what gives it a home. One that
// `has_happened` is a fact, so nobody's terms can refuse it.
pub fn Chain.close(edit self, sale_id: Int, on: Day, today: Day, has_happened: Bool = false) {
  claim if fails { self == old self }
  claim if succeeds {
    (old @open).first() is some(sale)
      and sale.id == sale_id
      and @open == (old @open)[1..]
      and @closed.last() is some(sold)
      and sold.on == on
      and on <= today
      and (has_happened or (old self).suits(0, on, on))
  }

  // The sale that pays for it has closed, and not on a later day.
  claim if succeeds and (old @closed).last() is some(paying) { paying.on <= on }

  // Its seller, and everyone after them, can still move within the nights that they agreed to.
  claim if succeeds and not has_happened and not @open.is_empty() { @plan(on) is not none }

  // What has happened is always recorded, if it's the next sale and could have closed on that day.
  claim if has_happened and (old @open).first() is some(sale) and sale.id == sale_id {
    succeeds == (sale.buyer is not none and ((old @closed).last()?.on else on) <= on <= today)
  }

  // A sale can always close on its planned date.
  claim every dates: List<Day> {
    if (old self).works_on(dates, on)
        and dates.first() == on
        and (old @open)[0].id == sale_id
        and on <= today {
      succeeds
    }
  }

  at = @open.find_where(sale => sale.id == sale_id) else fail CloseRefusal.already_closed
  if at > 0 or (@closed.last() is some(paying) and on < paying.on) {
    fail CloseRefusal.paying_sale_not_closed
  }

  if on > today { fail CloseRefusal.date_in_future }
  if not has_happened and not @days_for(0, on).has(on) { fail CloseRefusal.date_not_available }
  buyer = @open[0].buyer else fail CloseRefusal.no_buyer
  sold = ClosedSale { id: sale_id, buyer_id: buyer.id, on }
  after = Chain { ..copy self, closed: @closed + [sold], open: copy @open[1..] }
  prove every dates: List<Day> {
    if @works_on(dates, on) and dates.first() == on { after.works_on(copy dates[1..], on) }
  }

  if not has_happened and after.is_stranded(on) { fail CloseRefusal.would_strand }
  self = after
}

// ## Withdrawing

// Whether an open sale's buyer may be taken out of the chain, with those before it. While a
// household is between homes, only that household may, and only once its plan has failed.
pub fn Chain.may_withdraw(self, at: Size, today: Day) -> Bool {
  claim result == (not @has_household_between_homes() or (at == 0 and not @can_finish(today)))

  @between_homes_since() is none or (at == 0 and @is_stranded(today))
}
