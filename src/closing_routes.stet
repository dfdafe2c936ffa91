// Staff record each sale as it closes.
import error
import json { Json }
import time { Date }
import server/db { Tx }
import server/http { Staff }
import server/verbs { Verbs }
import ./access
import ./calendar
import ./chain { Chain, CloseRefusal }
import ./loading
import ./refusals
import ./writing

pub fn add_routes(edit router: http.Router<Text>) {
  router.change("POST /sales/:id/closing", close)
  router.change("DELETE /sales/:id/closing", reopen)
}

data NewClosing is Json { on: Date, has_happened: Bool = false }

fn close(staff: Staff<Text>, edit tx: Tx, id: Int, new: NewClosing) {
  // Nothing is written until `Chain.close` has accepted this sale and date.
  claim before writing.unchecked_permit(_) {
    any Chain.close(_, sale_id, day, _, has_happened) returned _ {
      sale_id == id and day == new.on.day_number() and has_happened == new.has_happened
    }
  }

  (on, today) = (new.on.day_number(), calendar.today())
  before = loading.load_with_sale(edit tx, id)
  var chain = copy before
  chain.close(id, on, today, new.has_happened) catch CloseRefusal(refusal) {
    fail error.conflict(code: "{refusal}")
  }

  latest = loading.agreement_of(edit tx, chain.id)
  if latest is some(agreement) and agreement.refuses_closing(before, on, new.has_happened, today) {
    fail refusals.dates_agreed()
  }

  permit = writing.unchecked_permit(chain.id)
  sales = access.writable_sales(staff, permit)
  tx.must_change("update {sales} set closed_on = {new.on} where id = {id}")
  if latest is some(agreement) and not agreement.outlasts(before, chain, today) {
    access.break_agreement(edit tx, permit, agreement.id)
  }
}

// Takes back a closing that was recorded by mistake. Only a chain's latest can be. It isn't
// refused if the chain is then stranded, since the household really hasn't bought.
fn reopen(staff: Staff<Text>, edit tx: Tx, id: Int) {
  chain = loading.load_with_sale(edit tx, id)
  if chain.closed.last()?.id != id { fail error.conflict(code: "not_latest_closing") }
  permit = writing.unchecked_permit(chain.id)
  sales = access.writable_sales(staff, permit)
  tx.must_change("update {sales} set closed_on = null where id = {id}")
  if loading.agreement_of(edit tx, chain.id) is some(agreement) {
    access.break_agreement(edit tx, permit, agreement.id)
  }
}
