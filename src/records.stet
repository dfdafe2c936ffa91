// Loads chains for planning, and checks the changes that are made to them.
import error
import server/db { Tx }
import server/http { Staff }
import ./access { SaleFacts }
import ./calendar
import ./chain { Chain }
import ./loading

// The newest sale closes first, by the database's rule `sales_form_a_line`.
pub fn load(edit tx: Tx, chain_id: Int) -> Chain {
  rows = tx.all<SaleFacts>(
    "select * from {access.sale_facts()} where chain_id = {chain_id} order by id desc"
  )
  if rows.is_empty() { fail error.not_found() }
  loading.chain_from(rows) else fail error.other("chain {chain_id}'s sales aren't in line")
}

pub fn load_with_sale(edit tx: Tx, sale_id: Int) -> Chain {
  chain_id =
    error.found(tx.one<Int>("select chain_id from {access.sale_facts()} where id = {sale_id}"))
  load(edit tx, chain_id)
}

pub fn chain_id_of(staff: Staff<Text>, edit tx: Tx, household_id: Int) -> Int {
  error.found(
    tx.one<Int>("select chain_id from {access.households(staff)} where id = {household_id}")
  )
}

pub fn would_strand() -> error.Error {
  error.conflict(
    "That would leave a household that has already sold without a home for longer than it agreed to.",
    code: "would_strand",
  )
}

// Makes some writes, and fails the transaction if they take away the way home of a household that
// has already sold. Any write to terms, stays or the unit's date has to go through this.
pub fn change(edit tx: Tx, chain_id: Int, write: fn(edit Tx) fails error.Error) {
  today = calendar.today()
  was_stranded = load(edit tx, chain_id).is_stranded(today)
  write(edit tx)
  if not was_stranded and load(edit tx, chain_id).is_stranded(today) { fail would_strand() }
}
