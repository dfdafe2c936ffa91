// Staff lend the guest apartment, to one household at a time.
import error
import json { Json }
import sql { Row }
import time { Date }
import server/db { Page, Tx }
import server/http { Staff }
import server/owned
import server/verbs { Verbs }
import ./access
import ./calendar
import ./lending
import ./records
import ./schedule { Span }

pub fn add_routes(edit router: http.Router<Text>) {
  router.read("GET /guest-apartment/stays", list_stays)
  router.change("PUT /households/:id/guest-stay", lend)
  router.change("DELETE /households/:id/guest-stay", release)
}

// The next household may check in on the day that this one checks out.
pub data Stay { check_in: Date, check_out: Date }
pub Stay is Json
pub Stay is Row

fn Stay.span(self) -> Span {
  Span { from: @check_in.day_number(), until: @check_out.day_number() }
}

data ListedStay is Json, Row { household_id: Int, check_in: Date, check_out: Date }

fn list_stays(staff: Staff<Text>, paging: owned.Wanted<100>) -> Page<ListedStay> {
  today = Date.from_day_number(calendar.today())
  db.page<ListedStay>(access.stays(staff).where("check_out >= {today}"), "check_in", paging.page())
}

fn chain_id_of(staff: Staff<Text>, edit tx: Tx, household_id: Int) -> Int {
  error.found(
    tx.one<Int>("select chain_id from {access.households(staff)} where id = {household_id}")
  )
}

// A household has one stay, so this replaces any that it had.
fn lend(staff: Staff<Text>, edit tx: Tx, id: Int, stay: Stay) {
  if stay.check_out <= stay.check_in { fail error.bad_request("check_out must be after check_in") }
  chain = records.load(edit tx, chain_id_of(staff, edit tx, id))
  if lending.refusal(chain, id, stay.span(), calendar.today()) is some(refusal) {
    fail error.conflict(code: "{refusal}")
  }

  // A constraint keeps this rule too. Looking first gives the refusal its name.
  taken_by = tx.one<Int>("""
    select household_id from {access.stays(staff)}
    where household_id <> {id} and check_in < {stay.check_out} and check_out > {stay.check_in}
    limit 1
    """)
  if taken_by is not none { fail error.conflict(code: "apartment_taken") }

  records.change(edit tx, chain.id, same => {
    same.execute("""
      insert into {access.stays(staff)} (household_id, check_in, check_out)
      values ({id}, {stay.check_in}, {stay.check_out})
      on conflict (household_id) do update
      set check_in = excluded.check_in, check_out = excluded.check_out
      """)
  })
}

fn release(staff: Staff<Text>, edit tx: Tx, id: Int) {
  records.change(edit tx, chain_id_of(staff, edit tx, id), same => {
    same.must_change("delete from {access.stays(staff)} where household_id = {id}")
  })
}
