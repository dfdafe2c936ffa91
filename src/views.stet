// A chain as a caller sees it: everyone's progress, and the details of the sales that they may
// read.
import format
import json { Json }
import sql { Row }
import time { Date }
import server/db { Tx }
import server/http { SignedIn, Staff }
import ./access { Sales }
import ./calendar
import ./loading
import ./outlook { Link, Outlook, Reason, Standing, Status }
import ./terms { Terms }
import ./writing

// The private side of a sale. The village is the seller if there's no `seller_id`.
pub data Details { property: Text, price_cents: Int?, seller_id: Int?, buyer_id: Int? }
Details is Json { writes_null = true }

pub data DetailedSale { id: Int, details: Details }
DetailedSale is Row
Details is Row

pub data SaleView { link: format.Flat<Link>, details: Details? }
SaleView is Json { writes_null = true }

pub data HoldUpView { sale_id: Int, reason: Reason, property: Text? }
HoldUpView is Json { writes_null = true }

pub data ChainView {
  status: Status,
  move_in_on: Date?,
  shared_date: Date?,
  hold_up: HoldUpView?,
  sales: List<SaleView>,
  agreement: Standing?,
}

pub ChainView is Json { writes_null = true }

// Whether the view has the outlook's status, dates, hold-up, agreement and links, as they are.
spec fn ChainView.repeats(self, seen: Outlook) -> Bool {
  @status == seen.status
    and @move_in_on == seen.move_in_on
    and @shared_date == seen.shared_date
    and @hold_up?.sale_id == seen.hold_up?.sale_id
    and @hold_up?.reason == seen.hold_up?.reason
    and @agreement == seen.agreement
    and @sales.size == seen.links.size
    and every at, sale in @sales { sale.link.value == seen.links[at] }
}

fn details_of(sale_id: Int, rows: [DetailedSale]) -> Details? {
  rows.first_where(row => row.id == sale_id)?.details
}

// Only the sales in `rows` get their details.
fn render(seen: Outlook, rows: [DetailedSale]) -> ChainView {
  claim result.repeats(seen)
  claim every sale in result.sales {
    if sale.details is some(details) {
      any row in rows { row.id == sale.link.value.id and row.details == details }
    }
  }

  ChainView {
    status: seen.status,
    move_in_on: seen.move_in_on,
    shared_date: seen.shared_date,
    hold_up: seen.hold_up.map(it => HoldUpView {
      sale_id: it.sale_id,
      reason: it.reason,
      property: details_of(it.sale_id, rows)?.property,
    }),
    sales: seen.links.map(link => SaleView {
      link: format.Flat(link),
      details: details_of(link.id, rows),
    }),
    agreement: seen.agreement,
  }
}

spec fn is_party_to(household_id: Int, row: DetailedSale) -> Bool {
  row.details.seller_id == household_id or row.details.buyer_id == household_id
}

fn render_for(household_id: Int, seen: Outlook, rows: [DetailedSale]) -> ChainView {
  claim result.repeats(seen)

  // It does get the details of its own sale and purchase.
  claim every sale in result.sales {
    (sale.details is not none) == any row in rows {
      row.id == sale.link.value.id and is_party_to(household_id, row)
    }
  }

  render(seen, own_rows(household_id, rows))
}

fn own_rows(household_id: Int, rows: [DetailedSale]) -> List<DetailedSale> {
  rows.filter(row => row.details.seller_id == household_id or row.details.buyer_id == household_id)
}

// Changing the address or the price of someone else's sale changes nothing that a household sees.
pub proof fn other_sales_are_hidden(
  household_id: Int,
  seen: Outlook,
  rows: [DetailedSale],
  at: Int,
  changed: DetailedSale,
) {
  require 0 <= at < rows.size
  require not is_party_to(household_id, rows[at]) and not is_party_to(household_id, changed)
  claim identical(
    render_for(household_id, seen, rows),
    render_for(household_id, seen, rows.with_item_at(at, changed)),
  )
}

fn fetch(edit tx: Tx, chain_id: Int, readable: sql.Rows<Sales>) -> (Outlook, List<DetailedSale>) {
  chain = loading.load(edit tx, chain_id)
  seen = outlook.with_agreement(chain, loading.agreement_of(edit tx, chain_id), calendar.today())
  (seen, tx.all<DetailedSale>("select * from {readable} where chain_id = {chain_id}"))
}

// The query leaves out other links' rows too, but a proof can't see what it returns.
pub fn for_household(
  member: SignedIn<Text>,
  edit tx: Tx,
  chain_id: Int,
  household_id: Int,
) -> ChainView {
  (seen, rows) = fetch(edit tx, chain_id, access.own_sales(member, household_id))
  render_for(household_id, seen, rows)
}

// ## What only staff see

pub data ChainRow { id: Int, unit_ready_on: Date }
pub ChainRow is Row

data ListedHousehold is Json, Row { id: Int, name: Text, terms: Terms, account_ids: List<Int> }

pub type StaffView {
  id: Int,
  unit_ready_on: Date,
  households: List<ListedHousehold>,
  chain: format.Flat<ChainView>,
}

pub StaffView is Json

pub fn for_staff(staff: Staff<Text>, edit tx: Tx, found: ChainRow) -> StaffView {
  parties = tx.all<ListedHousehold>("""
    select *, array(
      select speaker.account_id from {access.speakers(staff)}
      where speaker.household_id = household.id order by speaker.account_id) as account_ids
    from {access.households(staff)} where chain_id = {found.id} order by id desc
    """)
  (seen, rows) = fetch(edit tx, found.id, access.sales(staff))
  chain = format.Flat(render(seen, rows))
  StaffView { id: found.id, unit_ready_on: found.unit_ready_on, households: parties, chain }
}
