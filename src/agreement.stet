// Closing dates that staff proposed, and who has accepted them. Like a Chain, an Agreement has no
// names or prices.
import ./chain { Chain, OpenSale }
import ./schedule { Day }

pub data AgreedSale { id: Int, buyer_id: Int, on: Day, is_accepted: Bool }

// The sales are those that were open when it was proposed, in closing order. Breaking an agreement
// deletes them, so nothing can bring it back.
pub data Agreement { id: Int, sales: List<AgreedSale> }

pub type State = proposed | agreed | overdue | broken

// A Chain only allows dates from today on. But an agreement whose day has passed is overdue and not
// broken, since the closing may just be unrecorded. So its dates are judged as of this day instead,
// when none had passed.
pub const before_any_date: Day = schedule.first_day

pub spec fn is_for(sale: AgreedSale, open: OpenSale) -> Bool {
  sale.id == open.id and open.buyer is some(buyer) and buyer.id == sale.buyer_id
}

// Whether it ends with just the chain's open sales, and the same buyers. Those before them have to
// be the chain's latest closings, each on its day.
pub spec fn Agreement.matches(self, chain: Chain) -> Bool {
  done = @sales.size - chain.open.size
  @sales.size > 0
    and 0 <= done <= chain.closed.size
    and every at in 0..done {
      closed = chain.closed[chain.closed.size - done + at]
      closed.id == @sales[at].id and closed.on == @sales[at].on
    }
    and every at, open in chain.open { is_for(@sales[done + at], open) }
}

// Whether each household that has yet to buy has accepted its purchase, on its day in `dates`.
pub spec fn Agreement.is_accepted_for(self, chain: Chain, dates: [Day]) -> Bool {
  dates.size == chain.open.size and every at, open in chain.open {
    any sale in @sales {
      is_for(sale, open) and sale.on == dates[at] and sale.is_accepted
    }
  }
}

// ## Proposing

// Returns the sales of a new agreement, or none if no dates work or nothing is open.
pub fn propose(chain: Chain, not_before: Day, today: Day) -> List<AgreedSale>? {
  claim (result is not none) == (chain.open.size > 0 and chain.can_finish(max(not_before, today)))
  claim if result is some(sales) {
    chain.is_plan(sales.map(sale => sale.on), max(not_before, today))
      and every at, sale in sales { is_for(sale, chain.open[at]) and not sale.is_accepted }
  }

  if chain.open.is_empty() { return none }
  dates = try chain.plan(max(not_before, today))
  List.filled_by(dates.size, at => AgreedSale {
    id: chain.open[at].id,
    buyer_id: chain.open[at].buyer?.id else panic("a sale with a date has a buyer"),
    on: dates[at],
    is_accepted: false,
  })
}

// ## States

// Returns its days for the chain's open sales, or none if it doesn't match the chain.
pub fn Agreement.open_dates(self, chain: Chain) -> List<Day>? {
  claim (result is not none) == @matches(chain)
  claim if result is some(dates) {
    dates.size == chain.open.size
      and every at, day in dates { day == @sales[@sales.size - dates.size + at].on }
  }

  done = @sales.size - chain.open.size
  if @sales.is_empty() or done < 0 or done > chain.closed.size { return none }
  for at, sale in @sales[..done] {
    closed = chain.closed[chain.closed.size - done + at]
    if closed.id != sale.id or closed.on != sale.on { return none }
  }

  for at, open in chain.open {
    sale = @sales[done + at]
    if open.id != sale.id or open.buyer?.id != sale.buyer_id { return none }
  }

  @sales[done..].map(sale => sale.on)
}

pub fn Agreement.state(self, chain: Chain, today: Day) -> State {
  // Nobody is told to rely on dates that don't work, or that someone hasn't accepted.
  claim if result is :agreed {
    @open_dates(chain) is some(dates)
      and chain.works_on(dates, today)
      and @is_accepted_for(chain, dates)
  }

  claim if @open_dates(chain) is some(dates) and chain.works_on(dates, before_any_date) {
    if every sale in @sales { sale.is_accepted } {
      if chain.works_on(dates, today) { result is :agreed } else { result is :overdue }
    } else if chain.works_on(dates, today) and @sales.size == chain.open.size {
      result is :proposed
    } else {
      result is :broken
    }
  } else {
    result is :broken
  }

  dates = @open_dates(chain) else return :broken
  if not chain.allows(dates, before_any_date) { return :broken }
  is_late = dates.any(day => day < today)
  if @sales.all(sale => sale.is_accepted) {
    return if is_late { :overdue } else { :agreed }
  }

  if is_late or dates.size < @sales.size { :broken } else { :proposed }
}

// Whatever is refused or left unoffered for the sake of agreed dates, other than a closing or a
// proposal, goes by this.
pub fn Agreement.is_holding(self, chain: Chain, today: Day) -> Bool {
  // It never stands in the way while a household has sold and has no way into its next home.
  claim if chain.has_household_between_homes() and not chain.can_finish(today) {
    not result
  } else {
    result == (@state(chain, today) is :agreed | :overdue)
  }

  match @state(chain, today) {
    :agreed => true
    :overdue => not chain.is_stranded(today)
    :proposed | :broken => false
  }
}

// ## Accepting

pub type AcceptRefusal = not_current | already_closed

// Says why one of the chain's households can't accept the agreement with this id.
pub fn acceptance_refusal(
  latest: Agreement?,
  chain: Chain,
  agreement_id: Int,
  household_id: Int,
  today: Day,
) -> AcceptRefusal? {
  agreement = latest else return :not_current
  if agreement.id != agreement_id or agreement.state(chain, today) is :broken {
    return :not_current
  }

  if chain.closed.any(sale => sale.buyer_id == household_id) { return :already_closed }
  none
}

// ## Changes

// Whether only terms, stays and the unit's date differ.
pub spec fn has_same_sales(before: Chain, after: Chain) -> Bool {
  after.closed == before.closed
    and after.open.size == before.open.size
    and every at, sale in before.open {
      after.open[at].id == sale.id and after.open[at].buyer?.id == sale.buyer?.id
    }
}

// Whether it holds its dates against a change to its chain, other than a closing. Bad news, or a
// change in who sells and buys, is a fact. So that breaks it instead.
pub fn Agreement.refuses_change(self, before: Chain, after: Chain, today: Day) -> Bool {
  // If it's let through, and isn't such a fact, the agreement stands just as it did.
  claim if not result and @is_holding(before, today) and has_same_sales(before, after) {
    before.is_bad_news(after) or @state(after, today) == @state(before, today)
  }

  // It's only refused to keep dates that are held, and would be lost.
  claim if result {
    @is_holding(before, today)
      and @matches(after)
      and @state(after, today) is :broken
      and not before.is_bad_news(after)
  }

  dates = @open_dates(after) else return false
  @is_holding(before, today)
    and not after.allows(dates, before_any_date)
    and not before.only_loses_readiness_in(after)
}

// Whether it holds the chain's next sale to another day than `on`.
pub fn Agreement.refuses_closing(
  self,
  chain: Chain,
  on: Day,
  has_happened: Bool,
  today: Day,
) -> Bool {
  claim if chain.open.first() is some(next)
      and @state(chain, today) is :agreed
      and not has_happened {
    any sale in @sales { is_for(sale, next) and result == (sale.on != on) }
  }

  claim if has_happened or @state(chain, today) is not :agreed { not result }

  not has_happened and @state(chain, today) is :agreed and @open_dates(chain)?.first() != on
}

// Whether it still stands once its chain has changed. A later change could make its dates work
// again, so the caller has to save that it doesn't.
pub fn Agreement.outlasts(self, before: Chain, after: Chain, today: Day) -> Bool {
  @state(before, today) is not :broken and @state(after, today) is not :broken
}
