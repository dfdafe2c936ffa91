// Closing dates that staff proposed, and who has accepted them. Like a Chain, an Agreement has no
// names or prices.
import ./chain { Chain }
import ./schedule { Day, first_day }

pub data AgreedSale { id: Int, buyer_id: Int, on: Day, is_accepted: Bool }

// The sales are those that were open when it was proposed, in closing order. Breaking an agreement
// deletes them, so nothing can bring it back.
pub data Agreement { id: Int, sales: List<AgreedSale> }

pub type State = proposed | agreed | overdue | broken

// ## Proposing

// Returns the sales of a new agreement, or none if no dates work or nothing is open.
pub fn propose(chain: Chain, not_before: Day, today: Day) -> List<AgreedSale>? {
  if chain.open.is_empty() { return none }
  dates = try chain.plan(max(not_before, today))
  List.filled_by(dates.size, at => AgreedSale {
    id: chain.open[at].id,
    buyer_id: chain.open[at].buyer?.id else panic("a sale with a date has a buyer"),
    on: dates[at],
    is_accepted: false,
  })
}

// ## States

// Returns its days for the chain's open sales. That's none unless it has just those sales, with the
// same buyers, after any that closed on their days.
pub fn Agreement.open_dates(self, chain: Chain) -> List<Day>? {
  done = @sales.size - chain.open.size
  if @sales.is_empty() or done < 0 or done > chain.closed.size { return none }
  for at, sale in @sales[..done] {
    closed = chain.closed[chain.closed.size - done + at]
    if closed.id != sale.id or closed.on != sale.on { return none }
  }

  for at, open in chain.open {
    sale = @sales[done + at]
    if open.id != sale.id or open.buyer?.id != sale.buyer_id { return none }
  }

  @sales[done..].map(sale => sale.on)
}

pub fn Agreement.state(self, chain: Chain, today: Day) -> State {
  dates = @open_dates(chain) else return :broken
  if not chain.allows(dates, first_day) { return :broken }
  is_late = dates.any(day => day < today)
  if @sales.all(sale => sale.is_accepted) {
    return if is_late { :overdue } else { :agreed }
  }

  if is_late or dates.size < @sales.size { :broken } else { :proposed }
}

pub fn Agreement.is_holding(self, chain: Chain, today: Day) -> Bool {
  @state(chain, today) is :agreed | :overdue
}

// ## Accepting

pub type AcceptRefusal = not_current | already_closed

// Says why one of the chain's households can't accept the agreement with this id.
pub fn acceptance_refusal(
  latest: Agreement?,
  chain: Chain,
  agreement_id: Int,
  household_id: Int,
  today: Day,
) -> AcceptRefusal? {
  agreement = latest else return :not_current
  if agreement.id != agreement_id or agreement.state(chain, today) is :broken {
    return :not_current
  }

  if chain.closed.any(sale => sale.buyer_id == household_id) { return :already_closed }
  none
}

// ## Changes

// Whether it holds its dates against a change to its chain, other than a closing. Bad news, or a
// change in who sells and buys, is a fact. So that breaks it instead.
pub fn Agreement.refuses_change(self, before: Chain, after: Chain, today: Day) -> Bool {
  dates = @open_dates(after) else return false
  @is_holding(before, today)
    and not after.allows(dates, first_day)
    and not before.only_loses_readiness_in(after)
}

// Whether it holds the chain's next sale to another day than `on`.
pub fn Agreement.refuses_closing(
  self,
  chain: Chain,
  on: Day,
  has_happened: Bool,
  today: Day,
) -> Bool {
  not has_happened and @state(chain, today) is :agreed and @open_dates(chain)?.first() != on
}

// Whether it still stands once its chain has changed. A later change could make its dates work
// again, so the caller has to save that it doesn't.
pub fn Agreement.outlasts(self, before: Chain, after: Chain, today: Day) -> Bool {
  @state(before, today) is not :broken and @state(after, today) is not :broken
}
