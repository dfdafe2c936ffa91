// Whatever refuses a request, the reply has the same form.
import keys { KeyChecks }
import server/scenarios { anonymous, set_peer }
import ./support/dates { june }
import ./support/people { add_trio }
import ./support/server { fake_keys, with_server }
import ./support/staff

with scenarios
with Keys, KeyChecks = fake_keys()

test "every kind of refusal has a message and a code" {
  with_server(() => {
    bo = add_trio().bo
    keyed = bo.member.client.with_header("idempotency-key", "k")
    expect keyed.patch("/households/{bo.id}/terms", `{"max_nights":1}`).status() == 200
    refusals = [
      (bo.set_terms("not JSON"), 400, "bad_request"),
      (bo.set_terms(`{"max_nights":366}`), 400, "bad_request"),
      (bo.set_terms(`{"own_nights":2}`), 400, "bad_request"),
      (anonymous().get("/households"), 401, "bad_key"),
      (bo.member.client.get("/chains"), 403, "forbidden"),
      (bo.member.client.get("/households/99"), 404, "not_found"),
      (staff.client().get("/chains/first"), 404, "not_found"),
      (staff.client().get("/nowhere"), 404, "no_route"),
      (staff.remove_chain(99), 404, "not_found"),
      (staff.client().delete("/accounts"), 405, "bad_method"),
      (staff.lend(bo.id, june(1), june(9)), 409, "more_nights_than_agreed"),
      (keyed.patch("/households/{bo.id}/terms", `{"max_nights":2}`), 409, "key_reused"),
      (bo.set_terms(" ".repeat(70_000)), 413, "too_large"),
    ]
    for (reply, status, code) in refusals {
      expect (reply.status(), reply.text_at("code")) == (status, code)
      expect not reply.text_at("error").is_empty()
    }

    expect bo.set_terms(`{"max_nights":366}`).text_at("field") == "max_nights"
    set_peer("sql", :down)
    expect bo.shown().text_at("code") == "unavailable"
  })
}
