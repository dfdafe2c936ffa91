// Staff record each sale as it closes.
import error
import json { Json }
import time { Date }
import server/db { Tx }
import server/http { Staff }
import server/verbs { Verbs }
import ./access
import ./calendar
import ./chain { CloseRefusal }
import ./records

pub fn add_routes(edit router: http.Router<Text>) {
  router.change("POST /sales/:id/closing", close)
  router.change("DELETE /sales/:id/closing", reopen)
}

data NewClosing is Json { on: Date }

fn close(staff: Staff<Text>, edit tx: Tx, id: Int, new: NewClosing) {
  var chain = records.load_with_sale(edit tx, id)
  chain.close(id, new.on.day_number(), calendar.today()) catch CloseRefusal(refusal) {
    fail error.conflict(code: "{refusal}")
  }

  tx.must_change("update {access.sales(staff)} set closed_on = {new.on} where id = {id}")
}

// Takes back a closing that was recorded by mistake. Only a chain's latest can be.
fn reopen(staff: Staff<Text>, edit tx: Tx, id: Int) {
  chain = records.load_with_sale(edit tx, id)
  if chain.closed.last()?.id != id { fail error.conflict(code: "not_latest_closing") }
  tx.must_change("update {access.sales(staff)} set closed_on = null where id = {id}")
}
