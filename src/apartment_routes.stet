// Staff lend the guest apartment, to one household at a time.
import error
import json { Json }
import sql { Row }
import time { Date }
import server/db { Page, Tx }
import server/http { Staff }
import server/owned
import server/verbs { Verbs }
import ./access
import ./calendar
import ./chain { Chain }
import ./lending { Booking, Offer }
import ./loading
import ./schedule { Day, Span }
import ./unused
import ./writing

pub fn add_routes(edit router: http.Router<Text>) {
  router.read("GET /guest-apartment/stays", list_stays)
  router.with(http.Options { slow: :finish }, group => {
    group.read("GET /guest-apartment/offers", list_offers)
  })

  router.change("PUT /households/:id/guest-stay", lend)
  router.change("DELETE /households/:id/guest-stay", release)
  router.change("POST /guest-apartment/release-unused", release_unused)
}

// The next household may check in on the day that this one checks out.
pub data Stay { check_in: Date, check_out: Date }
pub Stay is Json
pub Stay is Row

fn Stay.span(self) -> Span {
  Span { from: @check_in.day_number(), until: @check_out.day_number() }
}

fn stay_of(span: Span) -> Stay {
  Stay { check_in: Date.from_day_number(span.from), check_out: Date.from_day_number(span.until) }
}

data ListedStay is Json, Row { household_id: Int, stay: Stay }

fn ListedStay.booking(self) -> Booking {
  Booking { household_id: @household_id, stay: @stay.span() }
}

fn stays_since(staff: Staff<Text>, day: Day) -> sql.Rows<access.Stays> {
  access.stays(staff).where("check_out >= {Date.from_day_number(day)}")
}

fn list_stays(staff: Staff<Text>, paging: owned.Wanted<100>) -> Page<ListedStay> {
  db.page<ListedStay>(stays_since(staff, calendar.today()), "check_in", paging.page())
}

// A household has one present stay, so this replaces any that it had.
fn lend(staff: Staff<Text>, edit tx: Tx, id: Int, stay: Stay) {
  if stay.check_out <= stay.check_in { fail error.bad_request("check_out must be after check_in") }
  chain = loading.load(edit tx, loading.chain_id_of(staff, edit tx, id))
  if lending.refusal(chain, id, stay.span(), calendar.today()) is some(refusal) {
    fail error.conflict(code: "{refusal}")
  }

  // A constraint keeps this rule too. Looking first gives the refusal its name.
  taken_by = tx.one<Int>("""
    select household_id from {access.stays(staff)}
    where household_id <> {id} and check_in < {stay.check_out} and check_out > {stay.check_in}
    limit 1
    """)
  if taken_by is not none { fail error.conflict(code: "apartment_taken") }

  writing.change(edit tx, chain.id, (same, permit) => {
    stays = access.writable_stays(staff, edit same, permit)
    same.execute("delete from {stays} where household_id = {id}")

    // With `on conflict`, a request that loses a race is run again, and gets its usual refusal.
    same.must_change("""
      insert into {stays} (household_id, check_in, check_out)
      values ({id}, {stay.check_in}, {stay.check_out}) on conflict do nothing
      """)
  })
}

fn release(staff: Staff<Text>, edit tx: Tx, id: Int) {
  writing.change(edit tx, loading.chain_id_of(staff, edit tx, id), (same, permit) => {
    stays = access.writable_stays(staff, edit same, permit)
    same.must_change("delete from {stays} where household_id = {id}")
  })
}

// ## Releasing the unused stays

data StayInChain is Row { chain_id: Int, listed: ListedStay }
data Released is Json { items: List<ListedStay> }

fn release_unused(staff: Staff<Text>, edit tx: Tx) -> Released {
  today = calendar.today()
  stays = tx.all<StayInChain>("""
    select household.chain_id, guest_stay.* from {stays_since(staff, today + 1)}
    join {access.households(staff)} on household.id = guest_stay.household_id
    order by household.chain_id
    """)
  var released = List<Booking>()
  for chain_id, in_chain in stays.group_by(it => it.chain_id) {
    bookings = in_chain.map(it => it.listed.booking())
    released.append(release_unused_in(staff, edit tx, chain_id, bookings, today))
  }

  released.sort_by(it => it.stay.from)
  Released {
    items: released.map(it => ListedStay { household_id: it.household_id, stay: stay_of(it.stay) }),
  }
}

// Returns those of one chain's bookings that it released.
fn release_unused_in(
  staff: Staff<Text>,
  edit tx: Tx,
  chain_id: Int,
  bookings: [Booking],
  today: Day,
) -> List<Booking> {
  chain = loading.load(edit tx, chain_id)
  found = unused.among(bookings, chain, loading.agreement_of(edit tx, chain_id), today)
  if found.is_empty() { return [] }
  ids = found.map(it => it.household_id)
  writing.change(edit tx, chain_id, (same, permit) => {
    stays = access.writable_stays(staff, edit same, permit)
    same.execute("delete from {stays} where household_id = any({ids})")
  })

  found
}

// ## Where lending would help

data OfferView {
  chain_id: Int,
  household_id: Int,
  stay: Stay,
  moves_freed: Int,
  move_in_on: Date,
  days_saved: Int?,
}

OfferView is Json { writes_null = true }

data Offers is Json { items: List<OfferView> }

fn view_of(offer: Offer) -> OfferView {
  OfferView {
    chain_id: offer.chain_id,
    household_id: offer.household_id,
    stay: stay_of(offer.stay),
    moves_freed: offer.moves_freed,
    move_in_on: Date.from_day_number(offer.move_in_on),
    days_saved: offer.days_saved,
  }
}

// Returns the unfinished chains whose dates aren't held.
fn movable_chains(staff: Staff<Text>, edit tx: Tx, today: Day) -> List<Chain> {
  ids = tx.all<Int>(
    "select distinct chain_id from {access.sales(staff)} where closed_on is null order by chain_id"
  )
  var chains = List<Chain>()
  for id in ids {
    chain = loading.load(edit tx, id)
    if loading.agreement_of(edit tx, id) is some(it) and it.is_holding(chain, today) { continue }
    chains.push(chain)
  }

  chains
}

fn list_offers(staff: Staff<Text>, request: http.Request) -> Offers {
  today = calendar.today()
  (chains, stays) = db.snapshot(
    tx => (
      movable_chains(staff, edit tx, today),
      tx.all<ListedStay>("select * from {stays_since(staff, today)}"),
    )
  )
  bookings = stays.map(it => it.booking())

  // This grows with the whole village, so it runs without holding up other requests.
  Offers { items: request.compute(() => lending.offers(chains, bookings, today)).map(view_of) }
}
