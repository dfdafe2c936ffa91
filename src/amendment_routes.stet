// Staff correct what they recorded, and record purchases that fall through.
import error
import json { Json }
import sql { Row }
import time { Date }
import server/db { Tx }
import server/http { Created, Staff }
import server/verbs { Verbs }
import ./access
import ./calendar
import ./chain { Chain }
import ./chain_routes { Cents, Label }
import ./loading
import ./refusals
import ./writing { Permit }

pub fn add_routes(edit router: http.Router<Text>) {
  router.change("PATCH /chains/:id", change_chain)
  router.change("PATCH /sales/:id", change_sale)
  router.change("PATCH /households/:id", rename_household)
  router.change("POST /households/:id/sale", add_sale)
  router.change("DELETE /sales/:id", remove_sale)
  router.change("DELETE /sales/:id/buyer", withdraw_buyer)
  router.change("DELETE /chains/:id", remove_chain)
}

// ## Corrections

data ChainChange is Json { unit_ready_on: Date }

fn change_chain(staff: Staff<Text>, edit tx: Tx, id: Int, new: ChainChange) {
  writing.change(edit tx, id, (same, permit) => {
    chains = access.writable_chain(staff, permit)
    same.must_change("update {chains} set unit_ready_on = {new.unit_ready_on} where id = {id}")
  })
}

data SaleFields is Json, Row { property: Label, price_cents: Cents? }
data EditableSale is Row { id: Int, chain_id: Int, fields: SaleFields }

fn change_sale(staff: Staff<Text>, edit tx: Tx, id: Int, patch: http.Patch<SaleFields>) {
  sale = error.found(tx.find<EditableSale>(access.sales(staff), id))
  changed = EditableSale { ..copy sale, fields: patch.applied_to(sale.fields) }
  writing.change(edit tx, sale.chain_id, (same, permit) => {
    same.save(access.writable_sales(staff, permit), sale, changed)
  })
}

data NewName is Json { name: Label }

fn rename_household(staff: Staff<Text>, edit tx: Tx, id: Int, new: NewName) {
  writing.change(edit tx, loading.chain_id_of(staff, edit tx, id), (same, permit) => {
    households = access.writable_households(staff, permit)
    same.must_change("update {households} set name = {new.name} where id = {id}")
  })
}

data NewSale is Json { home_to_sell: Label }
data AddedSale is Json { sale_id: Int }

// For a buyer that turns out to need a sale after all. Only the first open sale's can lack one.
fn add_sale(staff: Staff<Text>, edit tx: Tx, id: Int, new: NewSale) -> Created<AddedSale> {
  chain = loading.load(edit tx, loading.chain_id_of(staff, edit tx, id))
  if chain.closed.any(sale => sale.buyer_id == id) { fail error.conflict(code: "already_closed") }
  if not chain.closed.is_empty() or chain.open[0].buyer?.id != id {
    fail error.conflict(code: "already_has_sale")
  }

  writing.change(edit tx, chain.id, (same, permit) => {
    Created(AddedSale {
      sale_id: chain_routes.insert_sale(staff, edit same, permit, id, new.home_to_sell),
    })
  })
}

// For a household that no longer needs to sell in order to buy.
fn remove_sale(staff: Staff<Text>, edit tx: Tx, id: Int) {
  chain = loading.load_with_sale(edit tx, id)
  if not chain.open.any(sale => sale.id == id and sale.buyer is none) {
    fail error.conflict(code: "already_has_buyer")
  }

  writing.change(edit tx, chain.id, (same, permit) => {
    same.must_change("delete from {access.writable_sales(staff, permit)} where id = {id}")
  })
}

// ## Withdrawals

// Deletes households, with the sales of their homes, their accounts' access and their stays.
fn remove_households(staff: Staff<Text>, edit tx: Tx, permit: Permit, ids: [Int]) {
  // Deleting a stay that has begun would show the apartment as free with someone in it.
  today = Date.from_day_number(calendar.today())
  guest = tx.one<Int>("""
    select household_id from {access.stays(staff)}
    where household_id = any({ids}) and check_in <= {today} and check_out > {today}
    """)
  if guest is not none { fail error.conflict(code: "in_guest_apartment") }

  sale_rows = access.writable_sales(staff, permit)
  tx.execute("delete from {sale_rows} where seller_id = any({ids})")
  tx.execute("""
    update {sale_rows} set buyer_id = null, price_cents = null, closed_on = null
    where buyer_id = any({ids})
    """)
  tx.execute("delete from {access.writable_households(staff, permit)} where id = any({ids})")
}

// Takes an open sale's buyer out of the chain, with everyone whose sale led up to its purchase.
fn withdraw(staff: Staff<Text>, edit tx: Tx, permit: Permit, chain: Chain, at: Size) {
  if not chain.may_withdraw(at, calendar.today()) { fail refusals.would_strand() }
  waiting = chain.open[..at + 1].filter_map(sale => sale.buyer?.id)
  remove_households(staff, edit tx, permit, chain.closed.map(sale => sale.buyer_id) + waiting)
}

fn withdraw_buyer(staff: Staff<Text>, edit tx: Tx, id: Int) {
  chain = loading.load_with_sale(edit tx, id)
  at = chain.open.find_where(sale => sale.id == id) else fail error.conflict(code: "already_closed")
  if chain.open[at].buyer is none { fail error.not_found() }
  if at + 1 == chain.open.size {
    fail error.conflict("Delete the chain instead.", code: "is_move_in")
  }

  writing.change(edit tx, chain.id, (same, permit) => withdraw(staff, edit same, permit, chain, at))
}

// For a resident who withdraws, or a chain that's complete and no longer wanted.
fn remove_chain(staff: Staff<Text>, edit tx: Tx, id: Int) {
  chain = loading.load(edit tx, id)
  writing.change(edit tx, id, (same, permit) => {
    if chain.open.is_empty() {
      remove_households(staff, edit same, permit, chain.closed.map(sale => sale.buyer_id))
    } else {
      withdraw(staff, edit same, permit, chain, chain.open.size - 1)
    }

    same.execute("delete from {access.writable_sales(staff, permit)} where chain_id = {id}")
    same.must_change("delete from {access.writable_chain(staff, permit)} where id = {id}")
  })
}
