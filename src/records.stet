// Loads chains for planning, and checks the changes that are made to them.
import error
import server/db { Tx }
import server/http { Staff }
import ./access { AgreedFacts, SaleFacts }
import ./agreement { AgreedSale, Agreement }
import ./calendar
import ./chain { Chain }
import ./loading

// The newest sale closes first, by the database's rule `sales_form_a_line`.
fn find(edit tx: Tx, chain_id: Int) -> Chain? {
  rows = tx.all<SaleFacts>(
    "select * from {access.sale_facts()} where chain_id = {chain_id} order by id desc"
  )
  if rows.is_empty() { return none }
  chain = loading.chain_from(rows) else fail error.other("chain {chain_id}'s sales aren't in line")
  chain
}

pub fn load(edit tx: Tx, chain_id: Int) -> Chain { error.found(find(edit tx, chain_id)) }

pub fn load_with_sale(edit tx: Tx, sale_id: Int) -> Chain {
  chain_id =
    error.found(tx.one<Int>("select chain_id from {access.sale_facts()} where id = {sale_id}"))
  load(edit tx, chain_id)
}

pub fn agreement_of(edit tx: Tx, chain_id: Int) -> Agreement? {
  id = try tx.one<Int>("select id from {access.agreements()} where chain_id = {chain_id}")
  rows = tx.all<AgreedFacts>(
    "select * from {access.agreed_sales()} where chain_id = {chain_id} order by sale_id desc"
  )
  sales = rows.map(row => AgreedSale {
    id: row.sale_id,
    buyer_id: row.buyer_id,
    on: row.closes_on.day_number(),
    is_accepted: row.is_accepted,
  })

  Agreement { id, sales }
}

pub fn chain_id_of(staff: Staff<Text>, edit tx: Tx, household_id: Int) -> Int {
  error.found(
    tx.one<Int>("select chain_id from {access.households(staff)} where id = {household_id}")
  )
}

pub fn would_strand() -> error.Error {
  error.conflict(
    "That would leave a household that has already sold without a home for longer than it agreed to.",
    code: "would_strand",
  )
}

pub fn dates_agreed() -> error.Error {
  error.conflict(
    "The closing dates have been agreed, so staff would have to call that off first.",
    code: "dates_agreed",
  )
}

// Lets its holder write to one chain's rows, which access.stet only gives out in return for one. It
// can't be copied, so one that's lent to a closure can't be kept.
pub unique type Permit { pub readonly chain_id: Int }

// Nothing checks what's written with this. main.stet lists the functions that may call it.
pub fn unchecked_permit(chain_id: Int) -> Permit { Permit { chain_id } }

// Makes some writes to one chain, and then compares it with how it was:
// 1. It fails with `would_strand` if they take away the way home, or the bed, of a household that
//    has sold. Two facts are let through anyway: that a household is no longer ready, and the
//    unit's date. `Chain.may_become` has that rule.
// 2. It fails with `dates_agreed` if they spoil dates that are held. Of those two facts, only the
//    first is let through here, so staff have to call the agreement off to record a late unit.
// 3. It breaks the chain's agreement if that doesn't outlast them.
pub fn change<R: Owned>(
  edit tx: Tx,
  chain_id: Int,
  write: fn(edit Tx, Permit) -> R fails error.Error,
) -> R {
  today = calendar.today()
  before = load(edit tx, chain_id)
  latest = agreement_of(edit tx, chain_id)
  permit = Permit { chain_id }
  written = write(edit tx, permit)
  after = find(edit tx, chain_id)
  if not before.may_become(after, today) { fail would_strand() }
  if latest is some(agreement) and after is some(chain) {
    if agreement.refuses_change(before, chain, today) { fail dates_agreed() }
    if not agreement.outlasts(before, chain, today) {
      access.break_agreement(edit tx, permit, agreement.id)
    }
  }

  written
}
