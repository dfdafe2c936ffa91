// Who is calling, and which rows they may reach. A statement takes each table from one of these
// functions, and the library adds the owner's condition, so a handler can't forget it.

import json { Json }
import keys
import sql { Row }
import time { Date }
import server/auth
import server/db { Tx }
import server/http { SignedIn, Staff }
import server/row
import server/tables
import ./calendar
import ./schedule { Nights }
import ./writing { Permit }

// ## Callers

// A member is someone in a household, or a household's agent. The cases are in order of rank, since
// the library knows a role by its number.
pub type Role = member | staff
pub Role is Json
pub Role is Row

// The first migration adds this account, which is staff.
const admin_id: Str = "1"

data TokenOwner is Row { id: Int, role: Role }

// The admin's token is a setting. Every other is stored, as its hash.
pub fn sign_in(request: http.SignInRequest, admin_token: keys.Key) -> auth.SignIn<Text> {
  proof = auth.verify_key("ADMIN_TOKEN", request.bearer(), admin_token) catch e {
    return auth.key_unavailable(e)
  }

  if proof is not none {
    return auth.by_proof_lookup(proof, _ => :found(copy admin_id, Int(Role.staff)))
  }

  auth.by_hash(request.bearer(), hash => {
    owner = Accounts.whole().find_by_token<TokenOwner>("token_hash", hash) else return :unknown
    :found("{owner.id}", Int(owner.role))
  })
}

// ## Tables

pub type Accounts {}

Accounts is tables.OfMember {
  name = "account"
  member_column = "id"
}

pub type Chains {}
Chains is tables.Shared { name = "chain" }

pub type Households {}

Households is tables.Shared {
  name = "household"
  fixed = ["chain_id"]
}

pub type Sales {}

Sales is tables.Shared {
  name = "sale"
  fixed = ["chain_id", "seller_id"]
}

pub type Stays {}
Stays is tables.Shared { name = "guest_stay" }

// The nights that households had spent in the guest apartment when their stays were changed.
type SpentNights {}
SpentNights is tables.Shared { name = "spent_night" }

// Each chain's latest agreement, and the sales in it.
pub type Agreements {}
Agreements is tables.Shared { name = "agreement" }

pub type AgreedSales {}

AgreedSales is tables.Shared {
  name = "agreed_sale"
  fixed = ["chain_id", "sale_id", "buyer_id", "closes_on"]
}

// Which accounts speak for which households. An agent may speak for several.
pub type Speakers {}

Speakers is tables.OfMember {
  name = "speaker"
  member_column = "account_id"
}

// ## What staff reach

pub fn accounts(staff: Staff<Text>) -> sql.Writable<Accounts, sql.Everyone> {
  Accounts.whole().for_staff(staff)
}

pub fn chains(_: Staff<Text>) -> sql.Rows<Chains> { Chains.rows().read_only() }

pub fn households(_: Staff<Text>) -> sql.Rows<Households> { Households.rows().read_only() }

pub fn sales(_: Staff<Text>) -> sql.Rows<Sales> { Sales.rows().read_only() }

pub fn stays(_: Staff<Text>) -> sql.Rows<Stays> { Stays.rows().read_only() }

pub fn speakers(staff: Staff<Text>) -> sql.Writable<Speakers, sql.Everyone> {
  Speakers.whole().for_staff(staff)
}

// ## What a member reaches

data HouseholdId is Row { household_id: Int }

// The households that the member speaks for. All that it reaches goes by these.
fn own_ids(member: SignedIn<Text>) -> sql.Rows<HouseholdId> {
  "select speaker.household_id from {Speakers.readable(member.owner())}"
}

fn spoken_for(member: SignedIn<Text>) -> sql.Writable<Households, sql.Everyone> {
  Households.rows().where("id in (select * from {own_ids(member)})")
}

pub fn own_households(member: SignedIn<Text>) -> sql.Rows<Households> {
  spoken_for(member).read_only()
}

// The household's own sale and purchase, if the member speaks for it.
pub fn own_sales(member: SignedIn<Text>, household_id: Int) -> sql.Rows<Sales> {
  Sales.rows()
    .where("{household_id} in (seller_id, buyer_id)")
    .where("{household_id} in (select * from {own_ids(member)})")
    .read_only()
}

pub fn own_stays(member: SignedIn<Text>) -> sql.Rows<Stays> {
  Stays.rows().where("household_id in (select * from {own_ids(member)})").read_only()
}

// ## What may be written
// A chain's rows can only be written with a Permit for that chain. Keep it so, since that's what
// has every route check its changes.

pub fn insert_chain(_: Staff<Text>, edit tx: Tx, unit_ready_on: Date) -> Int {
  row.required(
    tx.execute_one<Int>(
      "insert into {Chains.rows()} (unit_ready_on) values ({unit_ready_on}) returning id"
    )
  )
}

pub fn writable_chain(_: Staff<Text>, permit: Permit) -> sql.Writable<Chains, sql.Everyone> {
  Chains.rows().restrict_to("id = {permit.chain_id}")
}

pub fn writable_households(
  _: Staff<Text>,
  permit: Permit,
) -> sql.Writable<Households, sql.Everyone> {
  Households.rows().restrict_to("chain_id = {permit.chain_id}")
}

pub fn writable_sales(_: Staff<Text>, permit: Permit) -> sql.Writable<Sales, sql.Everyone> {
  Sales.rows().restrict_to("chain_id = {permit.chain_id}")
}

// This first saves the nights that the chain's stays have had so far, so no write can lose them.
pub fn writable_stays(
  _: Staff<Text>,
  edit tx: Tx,
  permit: Permit,
) -> sql.Writable<Stays, sql.Everyone> {
  in_chain = Stays.rows().restrict_to("""
    household_id in (
      select household.id from {Households.rows()} where household.chain_id = {permit.chain_id})
    """)
  today = Date.from_day_number(calendar.today())
  tx.execute("""
    insert into {SpentNights.rows()} (household_id, night)
    select household_id, check_in + generate_series(0, least(check_out, {today}) - check_in - 1)
    from {in_chain} on conflict do nothing
    """)
  in_chain
}

pub fn writable_agreements(
  _: Staff<Text>,
  permit: Permit,
) -> sql.Writable<Agreements, sql.Everyone> {
  Agreements.rows().restrict_to("chain_id = {permit.chain_id}")
}

// Staff can't accept for anyone.
pub fn writable_agreed_sales(
  _: Staff<Text>,
  permit: Permit,
) -> sql.Writable<AgreedSales, sql.Everyone> {
  AgreedSales.rows().restrict_to("chain_id = {permit.chain_id} and not is_accepted")
}

// The agreed purchases of the households that the member speaks for.
pub fn writable_own_agreed_sales(
  member: SignedIn<Text>,
  permit: Permit,
) -> sql.Writable<AgreedSales, sql.Everyone> {
  AgreedSales.rows()
    .where("buyer_id in (select * from {own_ids(member)})")
    .restrict_to("chain_id = {permit.chain_id}")
}

// Any change to a chain can break its agreement, whoever makes it. This goes by the agreement's id,
// so that it spares one that the same change has just proposed.
pub fn break_agreement(edit tx: Tx, permit: Permit, id: Int) {
  tx.execute("""
    delete from {AgreedSales.rows()} where chain_id in (
      select agreement.chain_id from {Agreements.rows()}
      where agreement.id = {id} and agreement.chain_id = {permit.chain_id})
    """)
}

pub fn writable_own_households(
  member: SignedIn<Text>,
  permit: Permit,
) -> sql.Writable<Households, sql.Everyone> {
  spoken_for(member).restrict_to("chain_id = {permit.chain_id}")
}

// ## What planning reaches

// A sale and its buyer. These are read on behalf of anyone in the chain, so never add a name, an
// address or a price.
pub data SaleFacts is Row {
  id: Int,
  chain_id: Int,
  unit_ready_on: Date,
  closed_on: Date?,
  seller_id: Int?,
  buyer_id: Int?,
  is_ready: Bool,
  available_dates: List<Date>,
  max_nights: Nights,
  own_nights: Nights,
  check_in: Date?,
  check_out: Date?,
  spent_nights: List<Date>,
}

pub fn sale_facts() -> sql.Rows<SaleFacts> {
  """
    select sale.id, sale.chain_id, chain.unit_ready_on, sale.closed_on,
      sale.seller_id, sale.buyer_id,
      coalesce(household.is_ready, false) as is_ready,
      coalesce(household.available_dates, array[]::date[]) as available_dates,
      coalesce(household.max_nights, 0) as max_nights,
      coalesce(household.own_nights, 0) as own_nights,
      guest_stay.check_in, guest_stay.check_out,
      array(
        select spent_night.night from {SpentNights.rows()}
        where spent_night.household_id = sale.buyer_id) as spent_nights
    from {Sales.rows()}
    join {Chains.rows()} on chain.id = sale.chain_id
    left join {Households.rows()} on household.id = sale.buyer_id
    left join {Stays.rows()} on guest_stay.household_id = sale.buyer_id
    """
}

// Everyone in the chain is shown these, so the same goes for them.
pub data AgreedFacts is Row {
  chain_id: Int,
  sale_id: Int,
  buyer_id: Int,
  closes_on: Date,
  is_accepted: Bool,
}

pub fn agreements() -> sql.Rows<Agreements> { Agreements.rows().read_only() }

pub fn agreed_sales() -> sql.Rows<AgreedSales> { AgreedSales.rows().read_only() }
