// Reads chains and their agreements from the database, as the values that the rules are about.
import error
import server/db { Tx }
import server/http { Staff }
import ./access { AgreedFacts, SaleFacts }
import ./agreement { AgreedSale, Agreement }
import ./chain { Chain, ClosedSale, Household, OpenSale }
import ./schedule { Allowance, Day, Span }

// ## Reading

// The newest sale closes first, by the database's rule `sales_form_a_line`.
pub fn find(edit tx: Tx, chain_id: Int) -> Chain? {
  rows = tx.all<SaleFacts>(
    "select * from {access.sale_facts()} where chain_id = {chain_id} order by id desc"
  )
  if rows.is_empty() { return none }
  chain = chain_from(rows) else fail error.other("chain {chain_id}'s sales aren't in line")
  chain
}

pub fn load(edit tx: Tx, chain_id: Int) -> Chain { error.found(find(edit tx, chain_id)) }

pub fn load_with_sale(edit tx: Tx, sale_id: Int) -> Chain {
  chain_id =
    error.found(tx.one<Int>("select chain_id from {access.sale_facts()} where id = {sale_id}"))
  load(edit tx, chain_id)
}

pub fn agreement_of(edit tx: Tx, chain_id: Int) -> Agreement? {
  id = try tx.one<Int>("select id from {access.agreements()} where chain_id = {chain_id}")
  rows = tx.all<AgreedFacts>(
    "select * from {access.agreed_sales()} where chain_id = {chain_id} order by sale_id desc"
  )
  sales = rows.map(row => AgreedSale {
    id: row.sale_id,
    buyer_id: row.buyer_id,
    on: row.closes_on.day_number(),
    is_accepted: row.is_accepted,
  })

  Agreement { id, sales }
}

pub fn chain_id_of(staff: Staff<Text>, edit tx: Tx, household_id: Int) -> Int {
  error.found(
    tx.one<Int>("select chain_id from {access.households(staff)} where id = {household_id}")
  )
}

// ## From rows to a Chain

// Whether each sale pays for the next, the last is the move in, and they've closed in that order.
pub spec fn are_in_line(rows: [SaleFacts]) -> Bool {
  rows.size > 0
    and rows[rows.size - 1].seller_id is none
    and every row in rows { row.closed_on is none or row.buyer_id is not none }
    and every at in 1..rows.size {
      rows[at].buyer_id is not none
        and rows[at - 1].seller_id == rows[at].buyer_id
        and (rows[at].closed_on is none or rows[at - 1].closed_on is not none)
    }
}

// Whether this is the row's buyer, with the terms that it gave and the nights that it was lent.
pub spec fn is_buyer_in(row: SaleFacts, buyer: Household) -> Bool {
  row.buyer_id == buyer.id
    and buyer.is_ready == row.is_ready
    and every day: Day {
      buyer.days.has(day) == row.available_dates.map(date => date.day_number()).has(day)
    }
    and buyer.allowance.max_nights == row.max_nights
    and buyer.allowance.own_nights == row.own_nights
    and every night: Day {
      buyer.allowance.spent.has(night) == row.spent_nights.map(date => date.day_number()).has(night)
    }
    and if row.check_in is some(check_in) and row.check_out is some(check_out) {
      buyer.allowance.stay is some(stay)
        and stay.from == check_in.day_number()
        and stay.until == check_out.day_number()
    } else {
      buyer.allowance.stay is none
    }
}

pub spec fn is_open_sale(row: SaleFacts, sale: OpenSale) -> Bool {
  row.id == sale.id
    and row.closed_on is none
    and if sale.buyer is some(buyer) { is_buyer_in(row, buyer) } else { row.buyer_id is none }
}

pub spec fn is_closed_sale(row: SaleFacts, sale: ClosedSale) -> Bool {
  row.id == sale.id
    and row.buyer_id == sale.buyer_id
    and row.closed_on is some(date)
    and date.day_number() == sale.on
}

fn stay_in(row: SaleFacts) -> Span? {
  Span { from: (try row.check_in).day_number(), until: (try row.check_out).day_number() }
}

fn buyer_in(row: SaleFacts) -> Household? {
  claim if result is some(buyer) { is_buyer_in(row, buyer) } else { row.buyer_id is none }

  Household {
    id: try row.buyer_id,
    is_ready: row.is_ready,
    days: row.available_dates.map(date => date.day_number()).sorted(),
    allowance: Allowance {
      max_nights: row.max_nights,
      own_nights: row.own_nights,
      stay: stay_in(row),
      spent: Set.of(row.spent_nights.map(date => date.day_number())),
    },
  }
}

fn may_follow(paying: SaleFacts, row: SaleFacts) -> Bool {
  row.buyer_id is some(buyer_id)
    and paying.seller_id == buyer_id
    and not (row.closed_on is not none and paying.closed_on is none)
}

// Returns none if the rows aren't in the order in which the sales have to close. A Chain only knows
// who sells to whom by that order.
pub fn chain_from(rows: [SaleFacts]) -> Chain? {
  claim (result is not none) == are_in_line(rows)
  claim if result is some(chain) {
    chain.id == rows[0].chain_id
      and chain.unit_ready_on == rows[0].unit_ready_on.day_number()
      and chain.closed.size + chain.open.size == rows.size
      and every at, sale in chain.closed { is_closed_sale(rows[at], sale) }
      and every at, sale in chain.open { is_open_sale(rows[chain.closed.size + at], sale) }
  }

  if (try rows.last()).seller_id is not none { return none }
  var open = List<OpenSale>(), closed = List<ClosedSale>()
  for at, row in rows {
    invariant closed.size + open.size == at

    invariant every i, sale in open { is_open_sale(rows[closed.size + i], sale) }

    if at > 0 and not may_follow(rows[at - 1], row) { return none }
    if row.closed_on is some(date) {
      closed.push(ClosedSale { id: row.id, buyer_id: try row.buyer_id, on: date.day_number() })
    } else {
      open.push(OpenSale { id: row.id, buyer: buyer_in(row) })
    }
  }

  Chain { id: rows[0].chain_id, unit_ready_on: rows[0].unit_ready_on.day_number(), closed, open }
}
