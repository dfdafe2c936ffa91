// Staff propose a chain's closing dates, and each household accepts them.
import error
import json { Json }
import time { Date }
import server/db { Tx }
import server/http { Created, SignedIn, Staff }
import server/row
import server/verbs { Verbs }
import ./access { AgreedFacts }
import ./agreement { Agreement }
import ./calendar
import ./loading
import ./outlook { Standing }
import ./refusals
import ./writing

pub fn add_routes(edit router: http.Router<Text>) {
  router.change("POST /chains/:id/agreement", propose)
  router.change("DELETE /chains/:id/agreement", call_off)
  router.change("POST /households/:id/acceptance", accept)
}

data Proposal is Json { not_before: Date }

// A chain has one agreement, so this replaces any that it had.
fn propose(staff: Staff<Text>, edit tx: Tx, id: Int, new: Proposal) -> Created<Standing> {
  today = calendar.today()
  chain = loading.load(edit tx, id)
  if loading.agreement_of(edit tx, id) is some(last) and last.state(chain, today) is :agreed {
    fail refusals.dates_agreed()
  }

  sales = agreement.propose(chain, new.not_before.day_number(), today)
    else fail error.conflict(code: "no_dates")

  writing.change(edit tx, id, (same, permit) => {
    agreements = access.writable_agreements(staff, permit)
    same.execute("delete from {agreements} where chain_id = {id}")
    agreement_id = row.required(
      same.execute_one<Int>("insert into {agreements} (chain_id) values ({id}) returning id")
    )
    rows = sales.map(sale => AgreedFacts {
      chain_id: id,
      sale_id: sale.id,
      buyer_id: sale.buyer_id,
      closes_on: Date.from_day_number(sale.on),
      is_accepted: sale.is_accepted,
    })

    _ = same.insert_all(access.writable_agreed_sales(staff, permit), rows)
    Created(outlook.standing_of(Agreement { id: agreement_id, sales }, chain, today))
  })
}

fn call_off(_: Staff<Text>, edit tx: Tx, id: Int) {
  chain = loading.load(edit tx, id)
  latest = error.found(loading.agreement_of(edit tx, id))
  if latest.state(chain, calendar.today()) is :broken { fail error.not_found() }
  writing.change(
    edit tx,
    id,
    (same, permit) => access.break_agreement(edit same, permit, latest.id),
  )
}

data Acceptance is Json { agreement_id: Int }

// Someone else's household gets 404, whatever was sent.
fn accept(member: SignedIn<Text>, edit tx: Tx, id: Int, body: http.Later<Acceptance>) {
  chain_id =
    error.found(tx.one<Int>("select chain_id from {access.own_households(member)} where id = {id}"))
  agreement_id = body.read().agreement_id
  chain = loading.load(edit tx, chain_id)
  latest = loading.agreement_of(edit tx, chain_id)
  if agreement.acceptance_refusal(latest, chain, agreement_id, id, calendar.today())
      is some(refusal) {
    fail error.conflict(code: "{refusal}")
  }

  writing.change(edit tx, chain_id, (same, permit) => {
    own = access.writable_own_agreed_sales(member, permit)
    same.must_change("update {own} set is_accepted = true where buyer_id = {id}")
  })
}
