// Staff record each resident's move and the sales that it depends on, and read the chains.
import error
import json { Json }
import sql { Row }
import time { Date }
import server/db { Page, Tx }
import server/http { Created, Staff }
import server/owned
import server/row
import server/verbs { Verbs }
import ./access
import ./views { ChainRow, StaffView }
import ./writing { Permit }

pub fn add_routes(edit router: http.Router<Text>) {
  router.change("POST /chains", add_chain)
  router.query("GET /chains", list_chains)
  router.query("GET /chains/:id", show_chain)
  router.change("POST /sales/:id/buyer", add_buyer)
}

// Real chains seldom have ten. This bounds the work that one request can be made to do.
const max_sales = 30

pub type Label = Text
  where not it.is_blank() and it.char_count() <= 200, "must be 1 to 200 characters"

pub type Cents = Int where 0 <= it <= 1_000_000_000_000

data SaleAndBuyer is Row { id: Int, chain_id: Int, buyer_id: Int? }

fn insert_household(staff: Staff<Text>, edit tx: Tx, permit: Permit, name: Str) -> Int {
  row.required(tx.execute_one<Int>("""
    insert into {access.writable_households(staff, permit)} (chain_id, name)
    values ({permit.chain_id}, {name}) returning id
    """))
}

// Records a home that has no buyer yet, and whose sale pays for its seller's purchase.
pub fn insert_sale(
  staff: Staff<Text>,
  edit tx: Tx,
  permit: Permit,
  seller_id: Int,
  home: Str,
) -> Int {
  sales = access.writable_sales(staff, permit)
  count = row.required(tx.one<Int>("select count(*) from {sales}"))
  if count >= max_sales { fail error.conflict(code: "chain_too_long") }

  // With `on conflict`, a request that loses a race is run again, and gets its usual refusal.
  row.required(tx.execute_one<Int>("""
    insert into {sales} (chain_id, seller_id, property)
    values ({permit.chain_id}, {seller_id}, {home}) on conflict do nothing returning id
    """))
}

data NewChain is Json {
  resident: Label,
  home_to_sell: Label,
  unit: Label,
  unit_ready_on: Date,
  price_cents: Cents? = none,
}

data AddedChain is Json { id: Int, household_id: Int, move_in_id: Int, sale_id: Int }

fn add_chain(staff: Staff<Text>, edit tx: Tx, new: NewChain) -> Created<AddedChain> {
  id = access.insert_chain(staff, edit tx, new.unit_ready_on)
  permit = writing.unchecked_permit(id)
  household_id = insert_household(staff, edit tx, permit, new.resident)
  move_in_id = row.required(tx.execute_one<Int>("""
    insert into {access.writable_sales(staff, permit)} (chain_id, buyer_id, property, price_cents)
    values ({id}, {household_id}, {new.unit}, {new.price_cents}) returning id
    """))
  sale_id = insert_sale(staff, edit tx, permit, household_id, new.home_to_sell)
  Created(AddedChain { id, household_id, move_in_id, sale_id })
}

// `home_to_sell` may be null but not left out, or a slip would let the purchase close unpaid for.
data NewBuyer is Json { name: Label, price_cents: Cents, home_to_sell: Label?? }
data AddedBuyer { household_id: Int, sale_id: Int? }
AddedBuyer is Json { writes_null = true }

fn add_buyer(staff: Staff<Text>, edit tx: Tx, id: Int, new: NewBuyer) -> Created<AddedBuyer> {
  home = error.check_field("home_to_sell", new.home_to_sell, "is needed, but may be null")
  sale = error.found(tx.find<SaleAndBuyer>(access.sales(staff), id))
  if sale.buyer_id is not none { fail error.conflict(code: "already_has_buyer") }
  writing.change(edit tx, sale.chain_id, (same, permit) => {
    household_id = insert_household(staff, edit same, permit, new.name)
    same.must_change("""
      update {access.writable_sales(staff, permit)}
      set buyer_id = {household_id}, price_cents = {new.price_cents} where id = {id}
      """)

    var sale_id: Int? = none
    if home is some(address) {
      sale_id = insert_sale(staff, edit same, permit, household_id, address)
    }

    Created(AddedBuyer { household_id, sale_id })
  })
}

fn show_chain(staff: Staff<Text>, edit tx: Tx, id: Int) -> StaffView {
  found = error.found(tx.find<ChainRow>(access.chains(staff), id))
  views.for_staff(staff, edit tx, found)
}

fn list_chains(staff: Staff<Text>, edit tx: Tx, paging: owned.Wanted<50>) -> Page<StaffView> {
  page = tx.page<ChainRow>(access.chains(staff), "id", paging.page())
  var items = List<StaffView>()
  for found in page.items { items.push(views.for_staff(staff, edit tx, found)) }
  Page { items, next: page.next }
}
