// Loads chains for planning, and checks the changes that are made to them.
import error
import server/db { Tx }
import server/http { Staff }
import ./access { SaleFacts }
import ./calendar
import ./chain { Chain, ClosedSale, Household, OpenSale }
import ./schedule { Allowance, Span }

fn stay_in(row: SaleFacts) -> Span? {
  Span { from: (try row.check_in).day_number(), until: (try row.check_out).day_number() }
}

fn buyer_in(row: SaleFacts) -> Household? {
  Household {
    id: try row.buyer_id,
    is_ready: row.is_ready,
    days: row.available_dates.map(date => date.day_number()).sorted(),
    allowance: Allowance {
      max_nights: row.max_nights,
      own_nights: row.own_nights,
      stay: stay_in(row),
    },
  }
}

fn chain_from(rows: [SaleFacts]) -> Chain {
  var open = List<OpenSale>(), closed = List<ClosedSale>()
  for row in rows {
    if row.closed_on is some(date) {
      buyer_id = row.buyer_id else panic("a closed sale has no buyer")
      closed.push(ClosedSale { id: row.id, buyer_id, on: date.day_number() })
    } else {
      open.push(OpenSale { id: row.id, buyer: buyer_in(row) })
    }
  }

  Chain { id: rows[0].chain_id, unit_ready_on: rows[0].unit_ready_on.day_number(), closed, open }
}

// A sale is always recorded after the purchase that it pays for, so the newest closes first.
pub fn load(edit tx: Tx, chain_id: Int) -> Chain {
  rows = tx.all<SaleFacts>(
    "select * from {access.sale_facts()} where chain_id = {chain_id} order by id desc"
  )
  if rows.is_empty() { fail error.not_found() }
  chain_from(rows)
}

pub fn load_with_sale(edit tx: Tx, sale_id: Int) -> Chain {
  chain_id =
    error.found(tx.one<Int>("select chain_id from {access.sale_facts()} where id = {sale_id}"))
  load(edit tx, chain_id)
}

pub fn chain_id_of(staff: Staff<Text>, edit tx: Tx, household_id: Int) -> Int {
  error.found(
    tx.one<Int>("select chain_id from {access.households(staff)} where id = {household_id}")
  )
}

pub fn would_strand() -> error.Error {
  error.conflict(
    "That would leave a household that has already sold without a home for longer than it agreed to.",
    code: "would_strand",
  )
}

// Makes some writes, and fails the transaction if they take away the way home of a household that
// has already sold. Any write to terms, stays or the unit's date has to go through this.
pub fn change(edit tx: Tx, chain_id: Int, write: fn(edit Tx) fails error.Error) {
  today = calendar.today()
  was_stranded = load(edit tx, chain_id).is_stranded(today)
  write(edit tx)
  if not was_stranded and load(edit tx, chain_id).is_stranded(today) { fail would_strand() }
}
