// The sales behind one move into the village, and the dates on which they can close. There are no
// names or prices here, so nothing that's worked out from a Chain can give one away.
import ./schedule { Allowance, Closing, Day, Days }

pub data Household { id: Int, is_ready: Bool, days: Days, allowance: Allowance }
pub data OpenSale { id: Int, buyer: Household? }
pub data ClosedSale { id: Int, buyer_id: Int, on: Day }

// The sales are in the order in which they have to close, so the closed ones come first. Each one's
// seller is the next one's buyer. The last is the resident's move in, and its seller is the
// village.
pub data Chain { id: Int, unit_ready_on: Day, closed: List<ClosedSale>, open: List<OpenSale> }

// ## What a workable plan is

spec fn is_free(household: Household?, day: Day) -> Bool {
  household is some(it) and it.is_ready and it.days.has(day)
}

// Whether both sides of an open sale can close it on this day, and the day hasn't passed.
pub spec fn Chain.suits(self, at: Int, day: Day, today: Day) -> Bool {
  0 <= at < @open.size
    and day >= today
    and (if @closed.last() is some(sold) { day >= sold.on } else { true })
    and is_free(@open[at].buyer, day)
    and if at + 1 < @open.size { is_free(@open[at + 1].buyer, day) } else { day >= @unit_ready_on }
}

spec fn permits(household: Household?, sold: Day, bought: Day) -> Bool {
  household is some(it) and it.allowance.permits(sold, bought)
}

// Whether these dates would work, but for the nights of a household that has already sold.
pub spec fn Chain.suits_the_rest(self, dates: [Day], today: Day) -> Bool {
  dates.size == @open.size
    and every at in 0..dates.size { @suits(at, dates[at], today) }
    and every at in 1..dates.size { permits(@open[at].buyer, dates[at - 1], dates[at]) }
}

// Whether the open sales can close on these dates.
pub spec fn Chain.works_on(self, dates: [Day], today: Day) -> Bool {
  @suits_the_rest(dates, today)
    and if @closed.last() is some(sold) and dates.size > 0 {
      permits(@open[0].buyer, sold.on, dates[0])
    } else {
      true
    }
}

pub spec fn Chain.can_finish(self, today: Day) -> Bool {
  any dates: List<Day> { @works_on(dates, today) }
}

// Whether the first open sale's buyer has sold its home.
pub spec fn Chain.has_household_between_homes(self) -> Bool { @closed.size > 0 and @open.size > 0 }

// Whether these dates work, and no others that do are earlier for any sale.
pub spec fn Chain.is_plan(self, dates: [Day], today: Day) -> Bool {
  @works_on(dates, today) and every other: List<Day> {
    if @works_on(other, today) {
      every at in 0..dates.size { dates[at] <= other[at] }
    }
  }
}

// Whether every open sale can close on this one day.
pub spec fn Chain.works_together_on(self, day: Day, today: Day) -> Bool {
  @open.size > 0
    and every at in 0..@open.size { @suits(at, day, today) }
    and if @closed.last() is some(sold) { permits(@open[0].buyer, sold.on, day) } else { true }
}

// ## Planning

// Returns the days that both lists have.
fn common_days(some_days: Days, other_days: Days) -> Days {
  claim every day: Day {
    result.has(day) == (some_days.has(day) and other_days.has(day))
  }

  others = Set.of(other_days)
  some_days.filter(day => others.has(day))
}

fn days_from(days: Days, first: Day) -> Days {
  claim every day: Day { result.has(day) == (days.has(day) and day >= first) }

  days.filter(day => day >= first)
}

fn Chain.days_for(self, at: Size, today: Day) -> Days {
  require at < @open.size
  claim every day: Day { result.has(day) == @suits(at, day, today) }

  buyer = @open[at].buyer else return []
  if not buyer.is_ready { return [] }

  // A sale can be dated after today, if the clock or the time zone has been put back since.
  days = days_from(buyer.days, max(today, @closed.last()?.on else today))
  if at + 1 == @open.size { return days_from(days, @unit_ready_on) }
  seller = @open[at + 1].buyer else return []
  if seller.is_ready { common_days(days, seller.days) } else { [] }
}

// Returns a Closing for each open sale.
pub fn Chain.closings(self, today: Day) -> List<Closing> {
  claim result.size == @open.size
  claim every at in 0..result.size {
    every day: Day { result[at].days.has(day) == @suits(at, day, today) }
  }

  claim every at in 0..result.size {
    if @open[at].buyer is some(buyer) { result[at].buyer == buyer.allowance }
  }

  List.filled_by(@open.size, at => Closing {
    days: @days_for(at, today),
    buyer: @open[at].buyer?.allowance else Allowance {},
  })
}

// The day on which the first open sale's buyer sold its home, if a household is between homes.
pub fn Chain.between_homes_since(self) -> Day? {
  if @open.is_empty() { none } else { @closed.last()?.on }
}

// Returns the earliest date for each open sale, or none if no dates work.
pub fn Chain.plan(self, today: Day) -> List<Day>? {
  claim if result is some(dates) { @works_on(dates, today) }
  claim every other: List<Day> {
    if @works_on(other, today) {
      result is some(dates) and every at in 0..dates.size { dates[at] <= other[at] }
    }
  }

  // No purchase closes before the sale that pays for it, and no buyer is without a home for more
  // nights than it agreed to.
  claim if result is some(dates) {
    every at in 1..dates.size {
      @open[at].buyer is some(buyer)
        and 0 <= dates[at] - dates[at - 1] <= buyer.allowance.max_nights
    }
  }

  claim if result is some(dates) and dates.size > 0 and @closed.last() is some(sold) {
    @open[0].buyer is some(buyer) and 0 <= dates[0] - sold.on <= buyer.allowance.max_nights
  }

  @plan_for(@closings(today))
}

// Like `plan`, for this chain's closings after a change that's being considered.
pub fn Chain.plan_for(self, closings: [Closing]) -> List<Day>? {
  dates = try schedule.earliest(closings)

  // If the earliest dates are too late for a household that has already sold, so are all others.
  if @between_homes_since() is some(sold) and not closings[0].buyer.permits(sold, dates[0]) {
    return none
  }

  dates
}

// Returns the plan's dates. A stranded chain has no plan, and these are then its quickest way out.
pub fn Chain.quickest_dates(self, today: Day) -> List<Day>? {
  claim if @plan(today) is not none or @closed.is_empty() { result == @plan(today) }
  claim if result is some(dates) { @suits_the_rest(dates, today) }
  claim every other: List<Day> {
    if @suits_the_rest(other, today) {
      result is some(dates) and every at in 0..dates.size { dates[at] <= other[at] }
    }
  }

  schedule.earliest(@closings(today))
}

// Checks dates that were chosen earlier, which needn't be the earliest.
pub fn Chain.allows(self, dates: [Day], today: Day) -> Bool {
  claim result == @works_on(dates, today)

  if dates.size != @open.size { return false }
  for at, closing in @closings(today) {
    if not closing.days.has(dates[at]) { return false }
    sold = if at > 0 { some(dates[at - 1]) } else { @between_homes_since() }
    if sold is some(day) and not closing.buyer.permits(day, dates[at]) { return false }
  }

  true
}

// Whether a household has sold its home, and no dates get it into the next one in time.
pub fn Chain.is_stranded(self, today: Day) -> Bool {
  claim result == (@has_household_between_homes() and not @can_finish(today))

  @between_homes_since() is not none and @plan(today) is none
}

// ## Closing

pub type CloseRefusal =
  | already_closed
  | paying_sale_not_closed
  | date_in_future
  | no_buyer
  | date_not_available
  | would_strand

// Records that a sale closed. It's judged as of its own day, so it can be recorded late. A buyer
// that's past its agreed nights may always close, since that's what gives it a home. One that
// `has_happened` is a fact, so nobody's terms can refuse it.
pub fn Chain.close(edit self, sale_id: Int, on: Day, today: Day, has_happened: Bool = false) {
  claim if fails { self == old self }
  claim if succeeds {
    (old @open).first() is some(sale)
      and sale.id == sale_id
      and @open == (old @open)[1..]
      and @closed.last() is some(sold)
      and sold.on == on
      and on <= today
      and (has_happened or (old self).suits(0, on, on))
  }

  // The sale that pays for it has closed, and not on a later day.
  claim if succeeds and (old @closed).last() is some(paying) { paying.on <= on }

  // Its seller, and everyone after them, can still move within the nights that they agreed to.
  claim if succeeds and not has_happened and not @open.is_empty() { @plan(on) is not none }

  // What has happened is always recorded, if it's the next sale and could have closed on that day.
  claim if has_happened and (old @open).first() is some(sale) and sale.id == sale_id {
    succeeds == (sale.buyer is not none and ((old @closed).last()?.on else on) <= on <= today)
  }

  // A sale can always close on its planned date.
  claim every dates: List<Day> {
    if (old self).works_on(dates, on)
        and dates.first() == on
        and (old @open)[0].id == sale_id
        and on <= today {
      succeeds
    }
  }

  at = @open.find_where(sale => sale.id == sale_id) else fail CloseRefusal.already_closed
  if at > 0 or (@closed.last() is some(paying) and on < paying.on) {
    fail CloseRefusal.paying_sale_not_closed
  }

  if on > today { fail CloseRefusal.date_in_future }
  if not has_happened and not @days_for(0, on).has(on) { fail CloseRefusal.date_not_available }
  buyer = @open[0].buyer else fail CloseRefusal.no_buyer
  sold = ClosedSale { id: sale_id, buyer_id: buyer.id, on }
  after = Chain { ..copy self, closed: @closed + [sold], open: copy @open[1..] }
  prove every dates: List<Day> {
    if @works_on(dates, on) and dates.first() == on { after.works_on(copy dates[1..], on) }
  }

  if not has_happened and after.is_stranded(on) { fail CloseRefusal.would_strand }
  self = after
}

// ## Withdrawing

// Whether an open sale's buyer may be taken out of the chain, with those before it. While a
// household is between homes, only that household may, and only once its plan has failed.
pub fn Chain.may_withdraw(self, at: Size, today: Day) -> Bool {
  claim result == (not @has_household_between_homes() or (at == 0 and not @can_finish(today)))

  @between_homes_since() is none or (at == 0 and @is_stranded(today))
}

// ## Every change

// Whether all that's different in `after` is that some households are no longer ready.
pub spec fn Chain.is_bad_news(self, after: Chain) -> Bool {
  after.id == @id
    and after.unit_ready_on == @unit_ready_on
    and after.closed == @closed
    and after.open.size == @open.size
    and every at, sale in @open {
      after.open[at] == sale
        or (after.open[at].id == sale.id
          and sale.buyer is some(buyer)
          and after.open[at].buyer == Household { ..buyer, is_ready: false })
    }
}

// Whether all that's different in `after`, if anything, is the unit's date.
spec fn Chain.is_news_of_unit(self, after: Chain) -> Bool {
  after.closed == @closed and after.open == @open
}

pub fn Chain.only_loses_readiness_in(self, after: Chain) -> Bool {
  claim result == @is_bad_news(after)

  var expected = copy self
  for at, edit sale in expected.open {
    is_unready = after.open.get(at)?.buyer?.is_ready == false
    if is_unready and edit sale.buyer is some(buyer) { buyer.is_ready = false }
  }

  expected == after
}

// Whether a change to its stay leaves the household that's between homes without a bed any sooner.
// It's judged by its terms in `after`, since those are up to it.
fn Chain.loses_bed_in(self, after: Chain, today: Day) -> Bool {
  claim result
    == (@closed.last() is some(sold)
      and @open.first()?.buyer is some(was)
      and after.open.first()?.buyer is some(now)
      and any until: Day {
        Allowance { ..now.allowance, stay: was.allowance.stay }.has_bed_until(sold.on, today, until)
          and not now.allowance.has_bed_until(sold.on, today, until)
      })

  sold = @between_homes_since() else return false
  was = @open[0].buyer else return false
  now = after.open.first()?.buyer else return false
  undisturbed = Allowance { ..now.allowance, stay: was.allowance.stay }
  now.allowance.first_night_out(sold, today) < undisturbed.first_night_out(sold, today)
}

// Whether a change may turn this chain into `after`, which is none if it deletes the chain.
pub fn Chain.may_become(self, after: Chain?, today: Day) -> Bool {
  // A household that has sold, and has a way into its next home, is still there and still has one,
  // unless someone is no longer ready, or the unit will be later.
  claim if result and @has_household_between_homes() and @can_finish(today) {
    after is some(chain)
      and chain.closed == @closed
      and chain.open.size == @open.size
      and chain.open[0].buyer?.id == @open[0].buyer?.id
      and (chain.can_finish(today)
        or @is_bad_news(chain)
        or (@is_news_of_unit(chain) and chain.unit_ready_on > @unit_ready_on))
  }

  // A household can always say that it isn't ready, and the village when its unit will be.
  claim if after is some(chain) and @is_bad_news(chain) { result }
  claim if after is some(chain) and @is_news_of_unit(chain) { result }

  // One that has no way in isn't put out of the guest apartment with nowhere to go.
  claim if result and after is some(chain) and chain.closed == @closed {
    chain.can_finish(today) or not @loses_bed_in(chain, today)
  }

  // A stranded household doesn't leave with anyone that it was waiting for.
  claim if result and @has_household_between_homes() {
    if after is some(chain) { chain.open.size == @open.size } else { @open.size == 1 }
  }

  // No closing is recorded this way, so none gets around `close`.
  claim if result and after is some(chain) { chain.closed == @closed or chain.closed.is_empty() }

  // Until someone has sold, anything else may change. After that, any terms, stays and dates may
  // if they leave a plan, or if there was none and nobody loses a bed.
  claim if @closed.is_empty() and (after?.closed.size else 0) == 0 { result }
  claim if after is some(chain)
      and chain.closed == @closed
      and chain.open.size == @open.size
      and chain.open.first()?.buyer?.id == @open.first()?.buyer?.id {
    result
      == (@closed.is_empty()
        or chain.can_finish(today)
        or @is_bad_news(chain)
        or @is_news_of_unit(chain)
        or (not @can_finish(today) and not @loses_bed_in(chain, today)))
  }

  // Whoever may withdraw can be taken out, and a complete chain can be deleted.
  claim if after is none and @may_withdraw(max(@open.size - 1, 0), today) { result }
  claim if after is some(chain) and chain.closed.is_empty() and chain.open.size == @open.size {
    if @has_household_between_homes() { result == @may_withdraw(0, today) }
  }

  chain = after else return @may_withdraw(max(@open.size - 1, 0), today)
  if @closed.is_empty() { return chain.closed.is_empty() }
  if chain.open.size != @open.size { return false }
  if chain.closed.is_empty() { return @is_stranded(today) }
  if chain.closed != @closed { return false }
  if chain.open.first()?.buyer?.id != @open.first()?.buyer?.id { return false }

  // Only the unit's date can have changed, and an earlier one spoils no dates.
  if chain.open == @open {
    prove every dates: List<Day> {
      if @works_on(dates, today) and chain.unit_ready_on <= @unit_ready_on {
        chain.works_on(dates, today)
      }
    }

    return true
  }

  not chain.is_stranded(today)
    or @only_loses_readiness_in(chain)
    or (@is_stranded(today) and not @loses_bed_in(chain, today))
}
