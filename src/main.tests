import sql
import tasks
import server/db
import server/scenarios { Reply, anonymous, kill, move_clock, set_peer, start }
import server/test_db
import ./scenes/support/dates { july, june, move_clock_to, stay_json }
import ./scenes/support/people {
  Party, Trio, TrioTerms, add_member, add_parties, add_trio, all_on, early_or_gap, gap, gap_or_july,
  own_wait,
}
import ./scenes/support/server { conflict_in, fake_keys, with_server }
import ./scenes/support/staff

with scenarios
with Keys, KeyChecks = fake_keys()

// ## Accounts

test "only staff hand out tokens, and a new token ends the last one" {
  with_server(() => {
    ann = add_member("ann")
    path = "/accounts/{ann.id}/token"
    expect anonymous().post(path, "").status() == 401
    expect ann.client.post(path, "").status() == 403
    expect staff.issue_token(ann.id).status() == 201
    expect ann.client.post(path, "").status() == 401
  })
}

test "a staff account's token is ended by issuing another, even the first account's" {
  with_server(() => {
    added = staff.add_account("Di", "staff")
    for id in [added.int_at("id"), 1] {
      holder = people.with_token("holder", staff.issue_token(id).text_at("token"))
      expect holder.get("/chains").status() == 200
      expect staff.issue_token(id).status() == 201
      expect holder.get("/chains").status() == 401
    }
  })
}

// ## Refusals

test "every kind of refusal has a message and a code" {
  with_server(() => {
    bo = add_trio().bo
    keyed = bo.member.client.with_header("idempotency-key", "k")
    expect keyed.patch("/households/{bo.id}/terms", `{"max_nights":1}`).status() == 200
    refusals = [
      (bo.set_terms("not JSON"), 400, "bad_request"),
      (bo.set_terms(`{"max_nights":366}`), 400, "bad_request"),
      (bo.set_terms(`{"own_nights":2}`), 400, "bad_request"),
      (anonymous().get("/households"), 401, "bad_key"),
      (bo.member.client.get("/chains"), 403, "forbidden"),
      (bo.member.client.get("/households/99"), 404, "not_found"),
      (staff.client().get("/chains/first"), 404, "not_found"),
      (staff.client().get("/nowhere"), 404, "no_route"),
      (staff.remove_chain(99), 404, "not_found"),
      (staff.client().delete("/accounts"), 405, "bad_method"),
      (staff.lend(bo.id, june(1), june(9)), 409, "more_nights_than_agreed"),
      (keyed.patch("/households/{bo.id}/terms", `{"max_nights":2}`), 409, "key_reused"),
      (bo.set_terms(" ".repeat(70_000)), 413, "too_large"),
    ]
    for (reply, status, code) in refusals {
      expect (reply.status(), reply.text_at("code")) == (status, code)
      expect not reply.text_at("error").is_empty()
    }

    expect bo.set_terms(`{"max_nights":366}`).text_at("field") == "max_nights"
    set_peer("sql", :down)
    expect bo.shown().text_at("code") == "unavailable"
  })
}

// ## Recording sales

test "a new resident waits for a buyer for her house" {
  with_server(() => {
    ann = staff.add_chain("Ann")
    shown = staff.get_chain(ann.int_at("id"))
    expect shown.text_at("status") == "blocked"
    expect shown.json_at("hold_up") == `{"sale_id":2,"reason":"no_buyer","property":"Ann's house"}`
    expect staff.get_chain(99).status() == 404
    expect add_member("Bo").client.get("/chains/{ann.int_at("id")}").status() == 403
  })
}

test "staff see a chain's sales in the order in which they have to close" {
  with_server(() => {
    shown = add_trio().shown()
    for at, property in ["Bo's house", "Ann's house", "Ann's cottage"] {
      expect shown.text_at("sales.{at}.details.property") == property
    }

    expect shown.int_at("sales.0.details.price_cents") == 33_300_000
    expect shown.text_at("households.0.name") == "Cy"
    expect staff.list_chains().json_at("items.0") == shown.body
  })
}

// Sends a statement straight to the database, and returns why it was refused, if it was.
fn refusal_of(statement: sql.Statement) -> Text? {
  with db.Pool = db.new_pool(), db.Db = test_db.of_scene() {
    db.transaction(tx => tx.execute(statement)) catch e { return e.detail() }
  }

  none
}

test "the database itself refuses sales that don't each pay for the one before" {
  with_server(() => {
    _ = add_trio()  // Households 1, 2 and 3 are the buyers in sales 1, 2 and 3.
    broken = "it broke the rule sales_form_a_line"
    expect refusal_of("update sale set id = 9 where id = 2") == broken
    expect refusal_of("update sale set id = 9 where id = 1") == broken
    expect refusal_of("delete from sale where id = 2") == broken
    expect refusal_of("delete from sale where id = 1") == broken
    expect refusal_of("update sale set buyer_id = null where id = 2") == broken
    expect refusal_of("update sale set seller_id = 3 where id = 3") == broken
    expect refusal_of("insert into sale (chain_id, property) values (1, 'A second unit')") == broken
    expect refusal_of("insert into sale (chain_id, property, seller_id) values (1, 'Flat', 3)")
      is none
    expect refusal_of("delete from sale where id > 1") is none
    expect refusal_of("update sale set buyer_id = null") == broken
  })
}

test "staff have to say whether a buyer has a home to sell" {
  with_server(() => {
    path = "/sales/{staff.add_chain("Ann").int_at("sale_id")}/buyer"
    expect staff.client().post(path, `{"name":"Bo","price_cents":1}`).status() == 400
    expect staff.client().post(path, `{"name":" ","price_cents":1,"home_to_sell":null}`).status()
      == 400
    expect staff.client().post(path, `{"name":"Bo","price_cents":-1,"home_to_sell":null}`).status()
      == 400
    expect staff.client().post(path, `{"name":"Bo","price_cents":1,"home_to_sell":null}`).status()
      == 201
  })
}

// This runs many times, and loses a different reply inside `simulate` each time.
test "a retry doesn't record a resident twice, even if a reply is lost" {
  with_server(() => {
    client = staff.client().with_header("idempotency-key", "k")
    body = `{"resident":"Ann","home_to_sell":"1 Elm","unit":"A","unit_ready_on":"2027-06-01"}`
    _ = simulate(only: [:lost_reply], () => client.post("/chains", body))
    expect client.post("/chains", body).status() == 201
    expect staff.list_chains().int_at("items.size") == 1
  })
}

// ## Households

test "a chain gets its dates once every household is ready" {
  with_server(() => {
    trio = add_trio()
    trio.ann.set_ready_on([june(5), june(12), june(19)])
    trio.cy.set_ready_on([june(5), june(12), june(19)])
    expect trio.shown().text_at("hold_up.reason") == "seller_not_ready"

    trio.bo.set_ready_on([june(12), june(19)])
    var shown = trio.shown()
    expect shown.text_at("status") == "scheduled" and shown.text_at("shared_date") == june(12)
    for at in 0..3 { expect shown.text_at("sales.{at}.earliest_on") == june(12) }
    expect shown.text_at("hold_up.property") == "Bo's house"
    expect shown.int_at("sales.0.days_added") == 7  // Ann could have moved on the 5th.

    trio.bo.set_ready_on([june(5), june(12)], max_nights: 7, own_nights: 7)
    trio.ann.set_ready_on([june(12)])
    shown = trio.ann.shown()
    expect shown.text_at("chain.sales.0.earliest_on") == june(5)
    expect shown.text_at("chain.move_in_on") == june(12)
    expect shown.text_at("chain.hold_up.property") == "Ann's house"
  })
}

test "a date passes at the village's midnight" {
  with_server(() => {
    trio = add_trio(all_on([june(1), june(8)]))
    move_clock(17h)  // It's now 02:00 UTC on the 2nd.
    expect trio.shown().text_at("move_in_on") == june(8)
    kill()
    start(["TIME_ZONE=America/Chicago"])
    expect trio.shown().text_at("move_in_on") == june(1)
  })
}

test "only a household's own accounts speak for it, and only until they're removed" {
  with_server(() => {
    (trio, agent) = (add_trio(), add_member("agent"))
    (path, ready) = ("/households/{trio.bo.id}", `{"is_ready":true}`)
    for other in [trio.ann.member.client, agent.client, staff.client()] {
      expect other.get(path).status() == 404 and other.patch("{path}/terms", ready).status() == 404
    }

    expect agent.client.put("{path}/accounts/{agent.id}", "").status() == 403
    expect staff.add_speaker(trio.bo.id, 1).text_at("code") == "not_a_member"
    expect staff.add_speaker(trio.bo.id, agent.id).status() == 204
    expect trio.shown().int_at("households.1.account_ids.1") == agent.id
    expect agent.client.get("/households").json_at("items") == `[{"id":2,"name":"Bo"}]`
    expect agent.client.patch("{path}/terms", ready).status() == 200

    expect staff.client().delete("{path}/accounts/{agent.id}").status() == 204
    expect agent.client.get(path).status() == 404
    expect agent.client.patch("{path}/terms", ready).status() == 404
  })
}

test "terms that make no sense are refused" {
  with_server(() => {
    bo = add_trio().bo
    expect bo.set_terms(`{"own_nights":1}`).status() == 400
    expect bo.set_terms(`{"max_nights":-1}`).status() == 400
    expect bo.set_terms(`{"max_nights":366}`).status() == 400
    expect bo.set_terms(`{"available_dates":["2027-02-30"]}`).status() == 400
    expect bo.set_terms(`{"available_dates":["9999-12-31","0001-01-01"]}`).status() == 200
    expect bo.set_terms(`{"available_dates":["0000-01-01"]}`).status() == 400
  })
}

// ## Closings

test "sales are recorded in order, even days after they closed" {
  with_server(() => {
    trio = add_trio(all_on([june(5)]))
    expect staff.close(trio.cy.purchase_id, june(5)).text_at("code") == "date_in_future"
    move_clock_to(june(8))
    expect staff.close(trio.ann.purchase_id, june(5)).text_at("code") == "paying_sale_not_closed"
    for party in [trio.cy, trio.bo, trio.ann] {
      expect staff.close(party.purchase_id, june(5)).status() == 204
    }

    expect trio.shown().text_at("status") == "complete"
    expect trio.shown().text_at("move_in_on") == june(5)
  })
}

test "a sale can't close while its seller has nowhere to go" {
  with_server(() => {
    trio = add_trio()
    for party in [trio.bo, trio.cy] {
      party.set_ready_on([june(1)], max_nights: 30, own_nights: 30)
    }

    expect staff.close(trio.cy.purchase_id, june(1)).text_at("code") == "would_strand"
  })
}

test "once a household has sold, nobody can change terms that it depends on" {
  with_server(() => {
    trio = add_trio(own_wait)
    expect staff.close(trio.cy.purchase_id, june(1)).status() == 204
    later = `{"available_dates":["2027-06-12"]}`
    expect trio.ann.set_terms(later).text_at("code") == "would_strand"
    expect trio.bo.set_terms(`{"own_nights":3}`).text_at("code") == "would_strand"
    expect trio.shown().text_at("move_in_on") == june(5)

    expect trio.bo.set_terms(`{"max_nights":11,"own_nights":11}`).status() == 200
    expect trio.ann.set_terms(later).status() == 200
    expect trio.shown().text_at("move_in_on") == june(12)
  })
}

test "a household can say that it isn't ready, and the one that has sold is told and keeps its bed" {
  with_server(() => {
    trio = add_trio()
    trio.cy.set_ready_on([june(1)])
    trio.bo.set_ready_on([june(1), june(4)], max_nights: 3)
    trio.ann.set_ready_on([june(4)])
    trio.check_bo_in(june(1), june(4))
    for changes in [`{"available_dates":[]}`, `{"is_ready":false,"available_dates":[]}`] {
      expect trio.ann.set_terms(changes).text_at("code") == "would_strand"
    }

    expect trio.ann.set_terms(`{"is_ready":false}`).status() == 200
    seen = trio.bo.shown()
    expect seen.text_at("chain.status") == "stranded" and seen.json_at("chain.move_in_on") == "null"
    expect seen.text_at("chain.hold_up.property") == "Ann's house"
    expect seen.text_at("chain.hold_up.reason") == "seller_not_ready"
    expect staff.release(trio.bo.id).text_at("code") == "would_strand"

    expect trio.ann.set_terms(`{"is_ready":true}`).status() == 200
    expect trio.shown().text_at("status") == "scheduled"
    expect trio.shown().text_at("move_in_on") == june(4)
  })
}

test "bad news may repeat the household's other terms, but not change them" {
  with_server(() => {
    trio = add_trio(own_wait)
    expect staff.close(trio.cy.purchase_id, june(1)).status() == 204
    expect trio.bo.set_terms(`{"is_ready":false,"max_nights":5}`).text_at("code") == "would_strand"
    repeated =
      `{"is_ready":false,"max_nights":4,"available_dates":["2027-06-12","2027-06-05","2027-06-01"]}`
    expect trio.bo.set_terms(repeated).status() == 200
    expect trio.shown().text_at("status") == "stranded"
  })
}

test "a missed date shows the chain as stranded, and the purchase can still close" {
  with_server(() => {
    trio = add_trio(own_wait)
    expect staff.close(trio.cy.purchase_id, june(1)).status() == 204
    move_clock_to(june(6))
    expect trio.shown().text_at("status") == "stranded"
    expect trio.shown().text_at("move_in_on") == june(12)
    for party in [trio.ann, trio.bo] { party.set_ready_on([june(6)]) }
    expect staff.close(trio.bo.purchase_id, june(6)).status() == 204
    expect trio.shown().text_at("status") == "scheduled"
  })
}

test "a closing that has happened is recorded, though its buyer has since dropped the date" {
  with_server(() => {
    trio = add_trio()
    trio.bo.set_ready_on([june(3), june(10)], max_nights: 10, own_nights: 10)
    trio.ann.set_ready_on([june(3), june(10)])
    trio.cy.set_ready_on([june(3)])
    move_clock_to(june(5))
    expect trio.cy.set_terms(`{"is_ready":false,"available_dates":[]}`).status() == 200

    path = "/sales/{trio.cy.purchase_id}/closing"
    for body in [`{"on":"2027-06-03"}`, `{"on":"2027-06-03","has_happened":false}`] {
      refused = staff.client().post(path, body)
      expect refused.status() == 409 and refused.text_at("code") == "date_not_available"
    }

    expect staff.close(trio.cy.purchase_id, june(3), has_happened: true).status() == 204
    expect trio.shown().text_at("status") == "scheduled"
    expect trio.shown().text_at("move_in_on") == june(10)
  })
}

test "closings that have happened on a day that nobody listed are still recorded in order" {
  with_server(() => {
    trio = add_trio(all_on([june(3)]))
    move_clock_to(june(5))
    expect staff.close(trio.bo.purchase_id, june(4), has_happened: true).text_at("code")
      == "paying_sale_not_closed"
    expect staff.close(trio.cy.purchase_id, june(4), has_happened: true).status() == 204
    expect trio.shown().text_at("status") == "stranded"
    expect staff.remove_chain(trio.id).text_at("code") == "would_strand"

    expect staff.close(trio.cy.purchase_id, june(6), has_happened: true).text_at("code")
      == "already_closed"
    expect staff.close(trio.bo.purchase_id, june(3), has_happened: true).text_at("code")
      == "paying_sale_not_closed"
    expect staff.close(trio.bo.purchase_id, june(6), has_happened: true).text_at("code")
      == "date_in_future"
    for party in [trio.bo, trio.ann] {
      expect staff.close(party.purchase_id, june(4), has_happened: true).status() == 204
    }

    expect trio.shown().text_at("status") == "complete"
  })
}

test "a closing that has happened needs a buyer, and only staff can record it" {
  with_server(() => {
    path = "/sales/{staff.add_chain("Ann").int_at("sale_id")}/closing"
    body = `{"on":"2027-06-01","has_happened":true}`
    refused = staff.client().post(path, body)
    expect refused.status() == 409 and refused.text_at("code") == "no_buyer"
    expect staff.client().post(path, body.replace("06-01", "06-02")).text_at("code")
      == "date_in_future"
    expect add_member("Bo").client.post(path, body).status() == 403
  })
}

test "only the latest closing can be taken back" {
  with_server(() => {
    trio = add_trio(own_wait)
    expect staff.close(trio.cy.purchase_id, june(1)).status() == 204
    move_clock_to(june(5))
    expect staff.close(trio.bo.purchase_id, june(5)).status() == 204
    expect staff.reopen(trio.cy.purchase_id).status() == 409
    expect staff.reopen(trio.bo.purchase_id).status() == 204
    expect trio.shown().text_at("sales.1.progress") == "ready"
  })
}

test "a closing can be taken back even if the chain is then stranded" {
  with_server(() => {
    trio = add_trio(own_wait)
    expect staff.close(trio.cy.purchase_id, june(1)).status() == 204
    move_clock_to(june(6))
    expect staff.close(trio.bo.purchase_id, june(5)).status() == 204
    expect staff.reopen(trio.bo.purchase_id).status() == 204
    expect trio.shown().text_at("status") == "stranded"
  })
}

test "the database itself refuses a purchase that closes before its sale" {
  with_server(() => {
    trio = add_trio(own_wait)
    expect staff.close(trio.cy.purchase_id, june(1)).status() == 204
    with db.Pool = db.new_pool(), db.Db = test_db.of_scene() {
      expect db.transaction(
        tx => tx.execute("update sale set closed_on = '2027-06-05' where id = 1")
      ) fails _
      expect db.transaction(
        tx => tx.execute("update sale set closed_on = '2027-05-31' where id = 2")
      ) fails _
      db.transaction(tx => tx.execute("update sale set closed_on = '2027-06-01' where id = 2"))
      expect db.transaction(
        tx => tx.execute("update sale set closed_on = null where id = 3")
      ) fails _
    }
  })
}

// ## The guest apartment

test "a stay bridges a household's gap, and can't be taken away once it has sold" {
  with_server(() => {
    trio = add_trio(gap)
    expect trio.shown().text_at("hold_up.reason") == "cannot_follow"
    expect staff.lend(trio.bo.id, june(5), june(5)).status() == 400
    expect staff.lend(trio.bo.id, june(1), june(9)).text_at("code") == "more_nights_than_agreed"
    expect staff.lend(trio.bo.id, june(1), june(5)).status() == 204
    expect trio.shown().text_at("move_in_on") == june(5)
    expect trio.bo.shown().text_at("guest_stay.check_out") == june(5)
    expect trio.ann.shown().json_at("guest_stay") == "null"

    expect staff.close(trio.cy.purchase_id, june(1)).status() == 204
    expect staff.release(trio.bo.id).text_at("code") == "would_strand"
    expect staff.lend(trio.bo.id, june(1), june(4)).text_at("code") == "would_strand"
    expect staff.lend(trio.bo.id, june(1), june(7)).status() == 204

    move_clock_to(june(5))
    expect staff.close(trio.bo.purchase_id, june(5)).status() == 204
    expect staff.release(trio.bo.id).status() == 204 and staff.release(trio.bo.id).status() == 404
  })
}

test "a household whose date is missed keeps the apartment, until it can do without it" {
  with_server(() => {
    (trio, other) = (add_trio(gap, "a"), add_trio(gap, "b"))
    trio.check_bo_in(june(1), june(8))
    move_clock_to(june(6))  // Bo has nowhere else to sleep.
    expect trio.shown().text_at("status") == "stranded"

    for reply in [
      staff.release(trio.bo.id),
      staff.lend(trio.bo.id, june(1), june(7)),
      staff.lend(trio.bo.id, june(7), june(9)),
    ] {
      expect reply.status() == 409 and reply.text_at("code") == "would_strand"
    }

    expect staff.lend(other.bo.id, june(6), june(8)).text_at("code") == "apartment_taken"
    expect staff.lend(trio.bo.id, june(6), june(9)).status() == 204
    expect trio.bo.set_terms(`{"max_nights":8,"own_nights":8}`).status() == 200
    expect staff.release(trio.bo.id).status() == 204
  })
}

test "a stranded household's stay can be moved or released if it was booked for the wrong nights" {
  with_server(() => {
    trio = add_trio(own_wait)
    expect staff.close(trio.cy.purchase_id, june(1)).status() == 204
    bo = trio.bo
    move_clock_to(june(6))
    expect staff.lend(bo.id, june(16), june(19)).status() == 204
    expect staff.release(bo.id).status() == 204
    expect staff.lend(bo.id, june(16), june(19)).status() == 204
    expect staff.lend(bo.id, june(6), june(9)).status() == 204
  })
}

test "a household may agree to fewer nights than its stay, which is then held but not relied on" {
  with_server(() => {
    (trio, other) = (add_trio(gap, "a"), add_trio(gap, "b"))
    expect staff.lend(trio.bo.id, june(1), june(5)).status() == 204
    expect trio.bo.set_terms(`{"max_nights":0}`).status() == 200
    expect trio.bo.shown().text_at("guest_stay.check_out") == june(5)
    expect staff.lend(other.bo.id, june(1), june(5)).text_at("code") == "apartment_taken"
    expect trio.shown().text_at("status") == "blocked"
    expect staff.close(trio.cy.purchase_id, june(1)).text_at("code") == "would_strand"
    expect staff.lend(trio.bo.id, june(1), june(5)).text_at("code") == "more_nights_than_agreed"

    expect trio.bo.set_terms(`{"max_nights":4}`).status() == 200
    expect staff.close(trio.cy.purchase_id, june(1)).status() == 204
    expect trio.bo.set_terms(`{"max_nights":3}`).text_at("code") == "would_strand"
  })
}

test "the database itself refuses to book more nights than a household agrees to" {
  with_server(() => {
    _ = add_trio(gap)  // Household 2 agrees to seven.
    expect refusal_of("insert into guest_stay values (2, '2027-06-01', '2027-06-09')")
      == "it broke the rule new_stay_is_agreed"
    expect refusal_of("insert into guest_stay values (2, '2027-06-01', '2027-06-08')") is none
    expect refusal_of("update guest_stay set check_out = '2027-06-09'")
      == "it broke the rule moved_stay_is_agreed"
    expect refusal_of("update guest_stay set check_out = '2027-06-07'") is none
  })
}

// The access test can't try its queries around these two routes.
test "no member can book, move or release a stay, even its own" {
  with_server(() => {
    trio = add_trio(gap)
    path = "/households/{trio.bo.id}/guest-stay"
    expect staff.lend(trio.bo.id, june(1), june(5)).status() == 204
    booked = staff.list_stays().body
    for client in [trio.bo.member.client, trio.ann.member.client] {
      expect client.put(path, `{"check_in":"2027-06-02","check_out":"2027-06-06"}`).status() == 403
      expect client.delete(path).status() == 403
    }

    expect staff.list_stays().body == booked
  })
}

test "a household that has spent nights in the apartment is offered a second stay, and saved by it" {
  with_server(() => {
    trio =
      add_trio(TrioTerms { ..gap, bo_buys_on: [june(8), june(12)], max_nights: 14, own_nights: 4 })
    trio.check_bo_in(june(1), june(5))
    move_clock_to(june(9))
    expect trio.shown().text_at("status") == "stranded"
    offers = staff.list_offers()
    expect offers.int_at("items.size") == 1 and offers.int_at("items.0.household_id") == trio.bo.id
    expect offers.json_at("items.0.stay") == stay_json(june(9), june(12))
    expect offers.int_at("items.0.moves_freed") == 2

    expect staff.lend(trio.bo.id, june(9), june(12)).status() == 204
    expect trio.shown().text_at("status") == "scheduled"
    expect trio.shown().text_at("move_in_on") == june(12)
    expect trio.bo.shown().json_at("guest_stay") == stay_json(june(9), june(12))
    expect staff.list_stays().int_at("items.size") == 1

    // All eleven nights count toward his total.
    expect trio.bo.set_terms(`{"max_nights":10}`).text_at("code") == "would_strand"
    expect trio.bo.set_terms(`{"max_nights":11}`).status() == 200
  })
}

test "the nights that were spent still count once a stay is released" {
  with_server(() => {
    trio = add_trio(TrioTerms { ..gap, bo_buys_on: [june(8)], own_nights: 3 })
    trio.check_bo_in(june(1), june(5))
    move_clock_to(june(6))
    expect staff.release(trio.bo.id).status() == 204
    expect trio.bo.shown().json_at("guest_stay") == "null"
    expect trio.shown().text_at("status") == "scheduled"
    expect trio.shown().text_at("move_in_on") == june(8)
  })
}

test "each night that was spent counts once, however often the stay is changed" {
  with_server(() => {
    trio = add_trio(TrioTerms { ..gap, bo_buys_on: [june(8)], own_nights: 7 })
    trio.check_bo_in(june(1), june(5))
    move_clock_to(june(3))
    for (check_in, check_out) in [(1, 2), (1, 5), (2, 4), (4, 6)] {
      expect staff.lend(trio.bo.id, june(check_in), june(check_out)).status() == 204
    }

    move_clock_to(june(5))  // He has spent the nights of the 1st, 2nd and 4th there.
    expect staff.lend(trio.bo.id, june(1), june(6)).text_at("code") == "night_has_passed"
    expect staff.release(trio.bo.id).status() == 204
    expect trio.bo.set_terms(`{"own_nights":3}`).text_at("code") == "would_strand"
    expect trio.bo.set_terms(`{"own_nights":4}`).status() == 200
  })
}

test "the nights that were spent still count if the purchase is taken back after the release" {
  with_server(() => {
    trio = add_trio(TrioTerms { ..gap, bo_buys_on: [june(5)], max_nights: 4 })
    trio.check_bo_in(june(1), june(5))
    move_clock_to(june(5))
    expect staff.close(trio.bo.purchase_id, june(5)).status() == 204
    expect staff.release(trio.bo.id).status() == 204
    expect staff.reopen(trio.bo.purchase_id).status() == 204
    expect trio.shown().text_at("status") == "scheduled"
  })
}

test "stays may meet, but not overlap" {
  with_server(() => {
    (first, second) = (add_trio(gap, "a").bo, add_trio(gap, "b").bo)
    expect staff.lend(first.id, june(3), june(6)).status() == 204
    for (check_in, check_out) in [(1, 4), (5, 8), (4, 5), (2, 7)] {
      expect staff.lend(second.id, june(check_in), june(check_out)).text_at("code")
        == "apartment_taken"
    }

    expect staff.lend(second.id, june(6), june(8)).status() == 204
    expect staff.lend(second.id, june(1), june(3)).status() == 204
    listed = staff.list_stays()
    expect listed.int_at("items.size") == 2 and listed.int_at("items.0.household_id") == second.id

    with db.Pool = db.new_pool(), db.Db = test_db.of_scene() {
      expect db.transaction(
        tx => tx.execute("update guest_stay set check_out = '2027-06-06'")
      ) fails _
    }
  })
}

test "staff are shown where lending frees the most moves, and can book it" {
  with_server(() => {
    (small, large) = (add_trio(gap, "a"), add_trio(gap, "b"))
    small.cy.set_ready_on([june(1), june(5)])
    offers = staff.list_offers()
    expect offers.json_at("items.0")
      == `{"chain_id":2,"household_id":5,"stay":{"check_in":"2027-06-01","check_out":"2027-06-05"},"moves_freed":3,"move_in_on":"2027-06-05","days_saved":null}`
    expect offers.int_at("items.size") == 2 and offers.int_at("items.1.moves_freed") == 1
    expect large.bo.member.client.get("/guest-apartment/offers").status() == 403

    path = "/households/{large.bo.id}/guest-stay"
    expect staff.client().put(path, offers.json_at("items.0.stay")).status() == 204
    expect large.shown().text_at("move_in_on") == june(5)
    expect staff.list_offers().int_at("items.size") == 0
  })
}

test "an offer asks for the one night that's needed, and the first that's free" {
  with_server(() => {
    (trio, other) = (add_trio(), add_trio(gap, "b"))
    move_clock_to(june(6))  // The other chain's dates have passed, so it gets no offer.
    for (party, terms) in [
      (trio.cy, `{"is_ready":true,"available_dates":["2027-06-10"]}`),
      (trio.ann, `{"is_ready":true,"available_dates":["2027-07-10"]}`),
      (trio.bo, `{"is_ready":true,"available_dates":["2027-06-10","2027-07-10"]}`),
      (trio.bo, `{"max_nights":30,"own_nights":29}`),
    ] {
      expect party.set_terms(terms).status() == 200
    }

    expect staff.list_offers().json_at("items")
      == `[{"chain_id":1,"household_id":2,"stay":{"check_in":"2027-06-10","check_out":"2027-06-11"},"moves_freed":3,"move_in_on":"2027-07-10","days_saved":null}]`

    expect staff.lend(other.bo.id, june(8), june(13)).status() == 204
    expect staff.list_offers().json_at("items.0.stay")
      == `{"check_in":"2027-06-13","check_out":"2027-06-14"}`
  })
}

test "an offer that goes on from a stay under way includes it, and adds only what's needed" {
  with_server(() => {
    trio =
      add_trio(TrioTerms { ..gap, bo_buys_on: [june(2), june(9)], max_nights: 14, own_nights: 2 })
    trio.check_bo_in(june(1), june(5))
    move_clock_to(june(3))
    offers = staff.list_offers()
    expect offers.json_at("items.0.stay") == stay_json(june(1), june(7))
    expect offers.int_at("items.0.moves_freed") == 2
    expect offers.text_at("items.0.move_in_on") == june(9)
    expect staff.lend(trio.bo.id, june(1), june(7)).status() == 204
    expect trio.shown().text_at("status") == "scheduled"
  })
}

test "booking an offer leaves the nights that aren't needed for another chain" {
  with_server(() => {
    (flexible, other) = (add_trio(gap, "a"), add_trio(gap, "b"))
    flexible.bo.set_ready_on([june(1), june(5)], max_nights: 4, own_nights: 3)
    other.bo.set_ready_on([june(1), june(5)], max_nights: 4, own_nights: 1)
    for trio in [flexible, other] {
      offered = staff.list_offers().json_at("items.0.stay")
      expect staff.client().put("/households/{trio.bo.id}/guest-stay", offered).status() == 204
      expect trio.shown().text_at("status") == "scheduled"
    }
  })
}

// ## Corrections and withdrawals

test "staff correct names, prices and the unit's date" {
  with_server(() => {
    trio = add_trio(own_wait)
    expect staff.close(trio.cy.purchase_id, june(1)).status() == 204
    expect staff.correct_sale(trio.bo.purchase_id, `{"price_cents":5}`).status() == 204
    expect staff.rename(trio.bo.id, "Beau").status() == 204
    seen = trio.bo.shown()
    expect seen.text_at("name") == "Beau" and seen.int_at("chain.sales.1.details.price_cents") == 5
    expect seen.text_at("chain.sales.1.details.property") == "Ann's house"

    expect staff.set_unit_date(trio.id, june(5)).status() == 204
    expect trio.shown().text_at("status") == "scheduled"
    expect staff.set_unit_date(trio.id, june(6)).status() == 204
    expect trio.shown().text_at("status") == "stranded"
    expect trio.shown().text_at("unit_ready_on") == june(6)
  })
}

test "a buyer can turn out to need a sale, and then not to" {
  with_server(() => {
    trio = add_trio(gap)
    expect staff.lend(trio.bo.id, june(1), june(5)).status() == 204
    expect staff.add_sale(trio.bo.id).text_at("code") == "already_has_sale"
    sale_id = staff.add_sale(trio.cy.id).int_at("sale_id")
    expect trio.shown().text_at("hold_up.property") == "A flat"
    expect staff.close(trio.cy.purchase_id, june(1)).text_at("code") == "paying_sale_not_closed"

    expect staff.remove_sale(trio.cy.purchase_id).text_at("code") == "already_has_buyer"
    expect staff.remove_sale(sale_id).status() == 204
    expect staff.close(trio.cy.purchase_id, june(1)).status() == 204
    expect staff.add_sale(trio.cy.id).text_at("code") == "already_closed"
  })
}

test "when a purchase falls through, those behind it leave, and the house can be sold again" {
  with_server(() => {
    trio = add_trio()
    trio.bo.set_ready_on([june(5)], max_nights: 7)
    expect staff.lend(trio.bo.id, june(2), june(5)).status() == 204
    expect staff.withdraw_buyer(trio.ann.purchase_id).text_at("code") == "is_move_in"
    expect staff.withdraw_buyer(trio.bo.purchase_id).status() == 204
    expect staff.withdraw_buyer(trio.bo.purchase_id).status() == 404
    expect trio.bo.shown().status() == 404 and trio.cy.shown().status() == 404
    expect trio.shown().int_at("sales.size") == 2
    expect trio.shown().json_at("sales.0.details.price_cents") == "null"
    expect staff.list_stays().int_at("items.size") == 0
    expect staff.add_buyer(trio.bo.purchase_id, "Di", 1, has_home: false).status() == 201

    expect staff.remove_chain(trio.id).status() == 204
    expect trio.shown().status() == 404 and trio.ann.shown().status() == 404
  })
}

test "a household between homes is only let go once its plan has failed and it has checked out" {
  with_server(() => {
    trio = add_trio(gap)
    trio.check_bo_in(june(1), june(8))
    expect staff.withdraw_buyer(trio.cy.purchase_id).text_at("code") == "already_closed"
    for refused in [staff.withdraw_buyer(trio.bo.purchase_id), staff.remove_chain(trio.id)] {
      expect refused.text_at("code") == "would_strand"
    }

    move_clock_to(june(6))
    expect staff.remove_chain(trio.id).text_at("code") == "would_strand"
    expect staff.withdraw_buyer(trio.bo.purchase_id).text_at("code") == "in_guest_apartment"
    move_clock_to(june(8))
    expect staff.withdraw_buyer(trio.bo.purchase_id).status() == 204
    expect trio.shown().text_at("hold_up.reason") == "no_buyer"
  })
}

test "a complete chain can be deleted" {
  with_server(() => {
    trio = add_trio(own_wait)
    expect staff.close(trio.cy.purchase_id, june(1)).status() == 204
    move_clock_to(june(5))
    for party in [trio.bo, trio.ann] {
      expect staff.close(party.purchase_id, june(5)).status() == 204
    }

    expect staff.remove_chain(trio.id).status() == 204
    expect test_db.rows("select id from household").is_empty()
  })
}

// ## When the plan slips

test "a late unit is recorded though it strands a household, and the resident can't then sell" {
  with_server(() => {
    trio = add_trio(gap_or_july)
    expect staff.lend(trio.bo.id, june(10), june(14)).status() == 204
    move_clock_to(june(10))
    expect staff.close(trio.cy.purchase_id, june(10)).status() == 204
    expect staff.set_unit_date(trio.id, june(30)).status() == 204
    expect trio.shown().text_at("status") == "stranded"
    expect trio.shown().text_at("move_in_on") == july(20)
    expect conflict_in(staff.release(trio.bo.id)) == "would_strand"

    move_clock_to(june(14))
    expect conflict_in(staff.close(trio.bo.purchase_id, june(14))) == "would_strand"
    expect staff.set_unit_date(trio.id, june(14)).status() == 204
    expect trio.shown().text_at("status") == "scheduled"
    expect trio.shown().text_at("move_in_on") == june(14)
  })
}
