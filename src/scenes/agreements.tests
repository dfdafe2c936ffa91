// Staff propose dates, households accept them, and some events break the agreement.
import json
import keys { KeyChecks }
import server/scenarios { anonymous, kill, move_clock, start }
import server/test_db
import ./support/dates { july, june, move_clock_to }
import ./support/people { add_trio, all_on, own_wait }
import ./support/server { conflict_in, fake_keys, with_server }
import ./support/staff

with scenarios
with Keys, KeyChecks = fake_keys()

// ## Proposing

test "staff propose the earliest dates from a day on, and the chain reads as it did" {
  with_server(() => {
    trio = add_trio(all_on([june(2), june(20), june(30)]))
    before = trio.shown().body
    expect conflict_in(staff.propose(trio.id, july(1))) == "no_dates"
    expect trio.shown().json_at("agreement") == "null"
    expect trio.ann.shown().json_at("chain.agreement") == "null"

    proposed = staff.propose(trio.id, june(15))
    expect proposed.status() == 201
    expect proposed.body
      == `{"id":1,"state":"proposed","sales":[{"id":3,"on":"2027-06-20","accepted":false},{"id":2,"on":"2027-06-20","accepted":false},{"id":1,"on":"2027-06-20","accepted":false}]}`
    expect trio.shown().body == before.replace(`"agreement":null`, "\"agreement\":{proposed.body}")
    expect trio.ann.shown().json_at("chain.agreement") == proposed.body
    expect staff.list_chains().json_at("items.0.agreement") == proposed.body
  })
}

test "a proposal replaces the last one, unless it's refused, and has no day that has passed" {
  with_server(() => {
    trio = add_trio(all_on([june(2), june(20), june(30)]))
    first_id = staff.propose(trio.id, june(30)).int_at("id")
    move_clock_to(june(3))
    second = staff.propose(trio.id, "0001-01-01")
    expect second.int_at("id") != first_id and second.text_at("sales.0.on") == june(20)

    path = "/chains/{trio.id}/agreement"
    expect conflict_in(staff.propose(trio.id, "9999-12-31")) == "no_dates"
    expect staff.client().post(path, `{}`).status() == 400
    expect staff.propose(trio.id, june(0)).status() == 400
    expect trio.ann.member.client.post(path, `{"not_before":"2027-06-01"}`).status() == 403
    expect staff.propose(99, june(1)).status() == 404
    expect trio.shown().json_at("agreement") == second.body
  })
}

test "nothing can be proposed for a chain that's stranded or complete" {
  with_server(() => {
    trio = add_trio(own_wait)
    expect staff.close(trio.cy.purchase_id, june(1)).status() == 204
    move_clock_to(june(6))
    expect conflict_in(staff.propose(trio.id, june(1))) == "no_dates"
    for party in [trio.bo, trio.ann] {
      expect staff.close(party.purchase_id, june(5)).status() == 204
    }

    expect conflict_in(staff.propose(trio.id, june(1))) == "no_dates"
  })
}

test "an overdue agreement can be replaced, and everyone has to accept again" {
  with_server(() => {
    trio = add_trio(all_on([june(2), june(20)]))
    id = trio.agree(june(1))
    move_clock_to(june(3))
    expect trio.agreement_state() == "overdue" and trio.ann.accept(id).status() == 204
    expect conflict_in(staff.propose(trio.id, june(21))) == "no_dates"
    expect trio.agreement_state() == "overdue"
    new = staff.propose(trio.id, june(1))
    expect new.text_at("sales.0.on") == june(20) and not new.contains(":true")
    expect trio.agreement_state() == "proposed"
  })
}

// ## Accepting

test "once everyone has accepted, the chain shows the agreed dates, though earlier ones work" {
  with_server(() => {
    trio = add_trio(all_on([june(2), june(20), june(30)]))
    id = staff.propose(trio.id, june(15)).int_at("id")
    for party in [trio.ann, trio.bo, trio.ann] { expect party.accept(id).status() == 204 }
    var shown = trio.shown()
    expect shown.text_at("agreement.state") == "proposed" and shown.text_at("move_in_on") == june(2)
    for at in 0..3 {
      expect shown.json_at("agreement.sales.{at}.accepted") == "{at > 0}"
    }

    for _ in 0..2 { expect trio.cy.accept(id).status() == 204 }
    shown = trio.shown()
    expect shown.text_at("agreement.state") == "agreed" and shown.text_at("status") == "scheduled"
    expect shown.text_at("move_in_on") == june(20) and shown.text_at("shared_date") == june(20)
    expect shown.json_at("hold_up") == "null"
    for at in 0..3 {
      expect shown.text_at("sales.{at}.earliest_on") == june(20)
      expect shown.int_at("sales.{at}.days_added") == 0
    }

    expect trio.ann.shown().json_at("chain.agreement") == shown.json_at("agreement")
    expect trio.ann.shown().text_at("chain.move_in_on") == june(20)
    for on in [june(15), july(1)] {
      expect conflict_in(staff.propose(trio.id, on)) == "dates_agreed"
    }
  })
}

test "an acceptance is of one proposal, and only comes from the household" {
  with_server(() => {
    trio = add_trio(all_on([june(20), june(30)]))
    expect conflict_in(trio.ann.accept(1)) == "not_current"
    old_id = staff.propose(trio.id, june(20)).int_at("id")
    expect trio.ann.accept(old_id).status() == 204
    expect trio.cy.list_dates([june(30)]).status() == 200 and trio.agreement_state() == "broken"

    new = staff.propose(trio.id, june(20))
    expect new.int_at("id") != old_id and new.text_at("sales.0.on") == june(30)
    expect conflict_in(trio.ann.accept(old_id)) == "not_current"
    path = "/households/{trio.ann.id}/acceptance"
    body = json.object().put("agreement_id", new.int_at("id")).finish()
    for other in [staff.client(), trio.bo.member.client] {
      expect other.post(path, body).status() == 404 and other.post(path, `{}`).status() == 404
    }

    expect anonymous().post(path, body).status() == 401
    expect trio.ann.member.client.post(path, `{}`).status() == 400
    expect conflict_in(add_trio(family: "b").ann.accept(new.int_at("id"))) == "not_current"
    expect trio.shown().json_at("agreement") == new.body and not new.contains(":true")

    move_clock_to(june(30))
    expect trio.agreement_state() == "proposed"
    move_clock_to(july(1))
    expect trio.agreement_state() == "broken"
    expect conflict_in(trio.ann.accept(new.int_at("id"))) == "not_current"
  })
}

test "an agreement leaves out a household that has bought, and breaks if that's taken back" {
  with_server(() => {
    trio = add_trio(all_on([june(1), june(5), june(12)]))
    expect trio.bo.set_terms(`{"max_nights":7,"own_nights":7}`).status() == 200
    expect staff.close(trio.cy.purchase_id, june(1)).status() == 204
    for party in [trio.bo, trio.ann] {
      expect party.list_dates([june(5), june(12)]).status() == 200
    }

    expect conflict_in(staff.propose(trio.id, june(6))) == "no_dates"

    proposed = staff.propose(trio.id, "2027-05-01")
    id = proposed.int_at("id")
    expect proposed.int_at("sales.size") == 2
    for at in 0..2 { expect proposed.text_at("sales.{at}.on") == june(5) }
    expect conflict_in(trio.cy.accept(id)) == "already_closed"
    for party in [trio.ann, trio.bo] { expect party.accept(id).status() == 204 }
    expect trio.agreement_state() == "agreed"

    expect staff.reopen(trio.cy.purchase_id).status() == 204
    expect trio.agreement_state() == "broken" and conflict_in(trio.cy.accept(id)) == "not_current"
  })
}

// ## Breaking

test "a proposal is broken once any sale closes, or its first day passes" {
  is_closed = each(false, true)
  with_server(() => {
    trio = add_trio(all_on([june(20), june(30)]))
    expect staff.propose(trio.id, june(1)).status() == 201
    move_clock_to(june(20))
    expect trio.agreement_state() == "proposed"
    if is_closed {
      expect staff.close(trio.cy.purchase_id, june(20)).status() == 204
    } else {
      move_clock_to(june(21))
    }

    expect trio.shown().json_at("agreement") == `{"id":1,"state":"broken","sales":[]}`
  })
}

test "staff can call off an agreement, unless it's broken already" {
  with_server(() => {
    trio = add_trio(all_on([june(2), june(20)]))
    expect staff.call_off(trio.id).status() == 404
    expect staff.propose(trio.id, june(1)).status() == 201
    expect trio.ann.member.client.delete("/chains/{trio.id}/agreement").status() == 403
    expect staff.call_off(trio.id).status() == 204
    expect trio.shown().json_at("agreement") == `{"id":1,"state":"broken","sales":[]}`
    expect staff.call_off(trio.id).status() == 404

    expect staff.propose(trio.id, june(1)).text_at("state") == "proposed"
    move_clock_to(june(3))
    expect staff.call_off(trio.id).status() == 404
  })
}

test "a proposal stays broken when what broke it is undone" {
  cause = each("terms", "unit", "sale", "buyer", "closing")
  with_server(() => {
    trio = add_trio(all_on([june(1), june(20)]))
    expect staff.propose(trio.id, june(1)).status() == 201
    if cause == "terms" {
      for days in [[june(20), june(30)], [june(1), june(20)]] {
        expect trio.cy.list_dates(days).status() == 200
      }
    } else if cause == "unit" {
      expect staff.set_unit_date(trio.id, june(2)).status() == 204
      expect staff.set_unit_date(trio.id, june(1)).status() == 204
    } else if cause == "sale" {
      added = staff.add_sale(trio.cy.id)
      expect staff.remove_sale(added.int_at("sale_id")).status() == 204
    } else if cause == "buyer" {
      expect staff.withdraw_buyer(trio.cy.purchase_id).status() == 204
      di = people.party(
        "Di",
        staff.add_buyer(trio.cy.purchase_id, "Di", 1, false),
        trio.cy.purchase_id,
      )
      expect di.set_terms(`{"is_ready":true,"available_dates":["2027-06-01"]}`).status() == 200
    } else {
      expect staff.close(trio.cy.purchase_id, june(1)).status() == 204
      expect staff.reopen(trio.cy.purchase_id).status() == 204
    }

    expect trio.shown().text_at("move_in_on") == june(1) and trio.agreement_state() == "broken"
  })
}

test "a proposal whose day has passed stays broken after a change, even if the day comes back" {
  with_server(() => {
    trio = add_trio(all_on([june(1), june(20)]))
    expect staff.propose(trio.id, june(1)).status() == 201
    move_clock(17h)  // It's now 02:00 UTC on the 2nd.
    expect trio.cy.list_dates([june(1), june(20), june(30)]).status() == 200
    kill()
    start(["TIME_ZONE=America/Chicago"])
    expect trio.shown().text_at("move_in_on") == june(1) and trio.agreement_state() == "broken"
  })
}

test "corrections leave an agreement alone, and it's deleted with its chain" {
  with_server(() => {
    trio = add_trio(all_on([june(20)]))
    proposed = staff.propose(trio.id, june(1))
    corrected = `{"property":"2 Elm St","price_cents":5}`
    expect staff.correct_sale(trio.bo.purchase_id, corrected).status() == 204
    expect staff.rename(trio.bo.id, "Beau").status() == 204
    expect trio.shown().json_at("agreement") == proposed.body

    expect staff.remove_chain(trio.id).status() == 204
    expect test_db.rows("select id from agreement").is_empty()
    expect test_db.rows("select sale_id from agreed_sale").is_empty()
  })
}

test "bad news breaks an agreement for good" {
  with_server(() => {
    trio = add_trio(all_on([june(2), june(20), june(30)]))
    id = trio.agree(june(15))
    expect trio.ann.set_terms(`{"is_ready":false}`).status() == 200
    expect trio.agreement_state() == "broken" and trio.shown().text_at("status") == "blocked"

    expect trio.ann.set_terms(`{"is_ready":true}`).status() == 200
    expect trio.agreement_state() == "broken" and trio.shown().text_at("status") == "scheduled"
    expect trio.shown().text_at("move_in_on") == june(2)
    expect conflict_in(trio.ann.accept(id)) == "not_current"
    expect staff.call_off(trio.id).status() == 404
  })
}

test "an agreement outlasts a closing on its day, but not taking that back" {
  with_server(() => {
    trio = add_trio(all_on([june(1)]))
    id = trio.agree(june(1))
    expect staff.close(trio.cy.purchase_id, june(1)).status() == 204
    expect trio.agreement_state() == "agreed"
    expect trio.shown().int_at("agreement.sales.size") == 3
    expect conflict_in(trio.cy.accept(id)) == "already_closed"
    expect trio.cy.set_terms(`{"is_ready":false,"available_dates":[]}`).status() == 200
    expect trio.agreement_state() == "agreed"

    expect staff.close(trio.bo.purchase_id, june(1)).status() == 204
    expect trio.agreement_state() == "agreed"
    expect staff.reopen(trio.bo.purchase_id).status() == 204
    expect trio.agreement_state() == "broken"
  })
}

test "an overdue sale may close on another day, which breaks the agreement" {
  with_server(() => {
    trio = add_trio(all_on([june(2), june(3)]))
    _ = trio.agree(june(1))
    move_clock_to(june(3))
    expect staff.close(trio.cy.purchase_id, june(3)).status() == 204
    expect trio.agreement_state() == "broken"
  })
}

test "a sale that's added, or a buyer who withdraws, breaks agreed dates and isn't refused" {
  is_added = each(false, true)
  with_server(() => {
    trio = add_trio(all_on([june(20)]))
    _ = trio.agree(june(1))
    if is_added {
      expect staff.add_sale(trio.cy.id).status() == 201
    } else {
      expect staff.withdraw_buyer(trio.bo.purchase_id).status() == 204
    }

    expect trio.agreement_state() == "broken"
    expect trio.shown().text_at("hold_up.reason") == "no_buyer"
  })
}
