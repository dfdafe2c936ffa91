// Staff release every stay that its chain has no use for, and nobody loses a bed by it.
import keys { KeyChecks }
import server/scenarios { Reply }
import server/test_db
import ./support/dates { july, june, move_clock_to, stay_json }
import ./support/people { Party, TrioTerms, add_trio, all_on, early_or_gap, gap, gap_or_july }
import ./support/server { conflict_in, fake_keys, with_server }
import ./support/staff

with scenarios
with Keys, KeyChecks = fake_keys()

// Expects the reply to list just these stays: each one's guest, check-in and check-out.
fn expect_stays_in(reply: Reply, stays: [(Party, Text, Text)]) {
  items = stays.map(
    ((guest, from, until)) => "\{\"household_id\":{guest.id},\"stay\":{stay_json(from, until)}}"
  )
  expect reply.status() == 200 and reply.body == "\{\"items\":[{items.join(",")}]}"
}

fn expect_released(stays: [(Party, Text, Text)]) { expect_stays_in(staff.release_unused(), stays) }

test "a stay that's in use is left whole, and only staff can release the unused ones" {
  with_server(() => {
    trio = add_trio(gap_or_july)
    expect staff.lend(trio.bo.id, june(10), june(14)).status() == 204
    expect_released([])
    expect trio.shown().text_at("move_in_on") == june(14)
    expect staff.lend(trio.bo.id, june(9), june(16)).status() == 204
    expect_released([])
    expect trio.bo.shown().json_at("guest_stay") == stay_json(june(9), june(16))
    expect trio.bo.member.client.post("/guest-apartment/release-unused", "").status() == 403
  })
}

test "a stay is unused once its chain's dates move, and releasing it frees it for another" {
  with_server(() => {
    (trio, eve) = (add_trio(gap_or_july), add_trio(gap_or_july, "b").bo)
    expect staff.lend(trio.bo.id, june(10), june(14)).status() == 204
    expect trio.cy.list_dates([july(20)]).status() == 200
    expect staff.list_offers().int_at("items.size") == 0

    expect_released([(trio.bo, june(10), june(14))])
    expect trio.bo.shown().json_at("guest_stay") == "null"
    expect trio.shown().text_at("status") == "scheduled"
    expect trio.shown().text_at("move_in_on") == july(20)
    offers = staff.list_offers()
    expect offers.int_at("items.0.household_id") == eve.id
    expect offers.json_at("items.0.stay") == stay_json(june(10), june(14))
    expect_released([])
  })
}

test "a blocked chain's stay is unused" {
  with_server(() => {
    trio = add_trio(gap_or_july)
    expect staff.lend(trio.bo.id, june(10), june(14)).status() == 204
    expect trio.ann.set_terms(`{"is_ready":false}`).status() == 200
    expect trio.shown().text_at("status") == "blocked"
    expect_released([(trio.bo, june(10), june(14))])

    expect trio.ann.set_terms(`{"is_ready":true}`).status() == 200
    expect trio.shown().text_at("status") == "scheduled"
    expect trio.shown().text_at("move_in_on") == july(20)
    offers = staff.list_offers()
    expect offers.int_at("items.0.household_id") == trio.bo.id
    expect offers.json_at("items.0.stay") == stay_json(june(10), june(14))
  })
}

test "a stay is unused once its guest has the keys, but is left alone if it checks out today" {
  check_out = each(14, 15, 17)
  with_server(() => {
    trio = add_trio(gap_or_july)
    expect staff.lend(trio.bo.id, june(10), june(14)).status() == 204
    expect staff.lend(trio.bo.id, june(10), june(check_out)).status() == 204
    move_clock_to(june(10))
    expect staff.close(trio.cy.purchase_id, june(10)).status() == 204
    move_clock_to(june(12))
    expect_released([])

    move_clock_to(june(14))
    for party in [trio.bo, trio.ann] {
      expect staff.close(party.purchase_id, june(14)).status() == 204
    }

    if check_out == 14 {
      expect_released([])
      expect trio.bo.shown().json_at("guest_stay") == stay_json(june(10), june(14))
    } else {
      expect_released([(trio.bo, june(10), june(check_out))])
      expect test_db.rows("select night from spent_night").size == 4
    }
  })
}

test "every chain's unused stays are released, and listed by check-in" {
  with_server(() => {
    (trio, eve) = (add_trio(gap_or_july), add_trio(gap_or_july, "b").bo)
    expect staff.lend(trio.bo.id, june(10), june(14)).status() == 204
    expect trio.cy.list_dates([july(20)]).status() == 200
    expect staff.lend(eve.id, june(3), june(5)).status() == 204
    expect_released([(eve, june(3), june(5)), (trio.bo, june(10), june(14))])
    expect staff.list_stays().int_at("items.size") == 0
  })
}

test "a release that's repeated with its key gets the first reply, and releases nothing more" {
  with_server(() => {
    bo = add_trio(TrioTerms { ..all_on([july(20)]), max_nights: 7 }).bo
    path = "/guest-apartment/release-unused"
    keyed = staff.client().with_header("idempotency-key", "first")
    expect staff.lend(bo.id, june(10), june(14)).status() == 204
    expect_stays_in(keyed.post(path, ""), [(bo, june(10), june(14))])

    expect staff.lend(bo.id, june(20), june(22)).status() == 204
    expect_stays_in(keyed.post(path, ""), [(bo, june(10), june(14))])
    expect bo.shown().json_at("guest_stay") == stay_json(june(20), june(22))

    newly_keyed = staff.client().with_header("idempotency-key", "second")
    expect_stays_in(newly_keyed.post(path, ""), [(bo, june(20), june(22))])
  })
}

// ## Under an agreement

test "a stay that only a proposal relies on isn't unused until that's called off" {
  with_server(() => {
    trio = add_trio(early_or_gap)
    expect staff.lend(trio.bo.id, june(10), june(14)).status() == 204
    expect trio.shown().text_at("move_in_on") == june(2)
    proposed = staff.propose(trio.id, june(5))
    for at, on in [10, 14, 14] { expect proposed.text_at("sales.{at}.on") == june(on) }
    expect_released([])
    expect trio.agreement_state() == "proposed" and staff.call_off(trio.id).status() == 204
    expect_released([(trio.bo, june(10), june(14))])
  })
}

test "a stay that an overdue agreement relies on isn't unused" {
  with_server(() => {
    trio = add_trio(gap_or_july)
    expect staff.lend(trio.bo.id, june(10), june(14)).status() == 204
    _ = trio.agree(june(1))
    move_clock_to(june(12))
    expect trio.agreement_state() == "overdue" and trio.shown().text_at("move_in_on") == july(20)
    expect_released([])
    expect staff.close(trio.cy.purchase_id, june(10)).status() == 204
    expect trio.agreement_state() == "agreed"
  })
}

test "a missed agreement gives way to a stay's release, but not to that of all the unused ones" {
  with_server(() => {
    trio = add_trio(all_on([june(10), june(14), june(20)]))
    expect trio.cy.list_dates([june(10)]).status() == 200
    expect trio.ann.list_dates([june(14), june(20)]).status() == 200
    expect trio.bo.set_terms(`{"max_nights":4,"own_nights":4}`).status() == 200
    expect trio.ann.set_terms(`{"max_nights":6}`).status() == 200
    expect staff.set_unit_date(trio.id, june(20)).status() == 204
    expect trio.ann.set_terms(`{"own_nights":2}`).status() == 200
    expect staff.lend(trio.ann.id, june(16), june(20)).status() == 204
    _ = trio.agree(june(1))
    move_clock_to(june(15))
    expect staff.close(trio.cy.purchase_id, june(10)).status() == 204
    expect trio.shown().text_at("status") == "stranded"

    expect_released([])
    expect trio.agreement_state() == "overdue"
    expect staff.release(trio.ann.id).status() == 204 and trio.agreement_state() == "broken"
  })
}

test "a stay for the earliest dates is unused once later ones are agreed, and not just proposed" {
  with_server(() => {
    trio = add_trio(gap_or_july)
    expect staff.lend(trio.bo.id, june(10), june(14)).status() == 204
    expect staff.propose(trio.id, june(15)).status() == 201
    expect_released([])
    _ = trio.agree(june(15))
    before = trio.shown().body
    expect_released([(trio.bo, june(10), june(14))])
    expect trio.shown().body == before
  })
}

test "a stay isn't unused if it's between a closed sale and a purchase that was proposed since" {
  with_server(() => {
    trio = add_trio(all_on([june(1), june(3), june(6)]))
    expect trio.bo.set_terms(`{"max_nights":7,"own_nights":2}`).status() == 200
    expect staff.close(trio.cy.purchase_id, june(1)).status() == 204
    expect staff.lend(trio.bo.id, june(3), june(6)).status() == 204
    expect staff.propose(trio.id, june(6)).status() == 201
    expect_released([])
    expect trio.agreement_state() == "proposed"
  })
}

test "a stay between the earliest day of a sale and its proposed day is unused" {
  with_server(() => {
    trio = add_trio(all_on([june(2), june(20)]))
    expect trio.bo.set_terms(`{"max_nights":7}`).status() == 200
    expect staff.lend(trio.bo.id, june(3), june(6)).status() == 204
    expect staff.propose(trio.id, june(5)).status() == 201
    expect_released([(trio.bo, june(3), june(6))])
    expect trio.agreement_state() == "proposed"
  })
}

// ## Beds that are kept

test "a stranded household keeps its bed though no dates are shown, and other unused stays go" {
  with_server(() => {
    (trio, eve) = (add_trio(gap_or_july), add_trio(gap_or_july, "b").bo)
    expect staff.lend(trio.bo.id, june(10), june(14)).status() == 204
    expect trio.ann.set_terms(`{"max_nights":2}`).status() == 200
    expect staff.lend(trio.ann.id, june(20), june(22)).status() == 204
    expect staff.lend(eve.id, june(14), june(16)).status() == 204
    move_clock_to(june(12))
    expect staff.close(trio.cy.purchase_id, june(10)).status() == 204
    expect trio.ann.set_terms(`{"is_ready":false}`).status() == 200
    before = trio.bo.shown()
    expect before.text_at("chain.status") == "stranded"
    expect before.json_at("chain.move_in_on") == "null"

    expect_released([(eve, june(14), june(16)), (trio.ann, june(20), june(22))])
    expect trio.bo.shown().body == before.body

    expect trio.bo.set_terms(`{"own_nights":5}`).status() == 200  // Now he can do without it.
    expect_released([])
    expect staff.release(trio.bo.id).status() == 204
  })
}

test "a stranded household's bed isn't unused just because it could buy today" {
  with_server(() => {
    trio = add_trio(TrioTerms { ..gap, bo_buys_on: [june(5), june(9)], max_nights: 4 })
    trio.check_bo_in(june(1), june(5))
    move_clock_to(june(9))
    expect staff.lend(trio.bo.id, june(9), june(11)).status() == 204
    expect trio.shown().text_at("status") == "stranded"
    expect trio.shown().text_at("move_in_on") == june(9)
    expect conflict_in(staff.release(trio.bo.id)) == "would_strand"
    expect_released([])

    expect staff.close(trio.bo.purchase_id, june(9)).status() == 204
    expect staff.release_unused().json_at("items.0.stay") == stay_json(june(9), june(11))
  })
}

test "a stranded household keeps his bed though he only checks in tomorrow" {
  with_server(() => {
    (trio, eve) = (add_trio(gap_or_july), add_trio(gap_or_july, "b").bo)
    expect staff.lend(trio.bo.id, june(10), june(14)).status() == 204
    expect staff.lend(trio.bo.id, june(11), june(17)).status() == 204
    expect staff.lend(eve.id, june(20), june(22)).status() == 204
    move_clock_to(june(10))
    expect staff.close(trio.cy.purchase_id, june(10), has_happened: true).status() == 204
    expect trio.ann.set_terms(`{"is_ready":false}`).status() == 200
    expect_released([(eve, june(20), june(22))])
    expect trio.bo.shown().json_at("guest_stay") == stay_json(june(11), june(17))
  })
}

test "a guest keeps his bed though his sale hasn't been recorded yet" {
  with_server(() => {
    (trio, eve) = (add_trio(gap_or_july), add_trio(gap_or_july, "b").bo)
    expect staff.lend(trio.bo.id, june(10), june(14)).status() == 204
    move_clock_to(june(12))
    expect trio.shown().text_at("move_in_on") == july(20)
    expect_released([])
    expect conflict_in(staff.lend(eve.id, june(12), june(14))) == "apartment_taken"

    expect staff.close(trio.cy.purchase_id, june(10)).status() == 204
    expect trio.shown().text_at("status") == "scheduled"
    expect trio.shown().text_at("move_in_on") == june(14)
  })
}

test "a guest keeps his bed on the day that his purchase is due, until it's recorded" {
  with_server(() => {
    trio = add_trio(gap_or_july)
    expect staff.lend(trio.bo.id, june(10), june(14)).status() == 204
    expect staff.lend(trio.bo.id, june(10), june(17)).status() == 204
    move_clock_to(june(10))
    expect staff.close(trio.cy.purchase_id, june(10)).status() == 204
    move_clock_to(june(14))
    expect_released([])

    for party in [trio.bo, trio.ann] {
      expect staff.close(party.purchase_id, june(14)).status() == 204
    }

    expect_released([(trio.bo, june(10), june(17))])
  })
}

test "a guest who never came keeps his bed from check-in on, until it's released singly" {
  today = each(9, 10)
  with_server(() => {
    trio = add_trio(gap_or_july)
    expect staff.lend(trio.bo.id, june(10), june(14)).status() == 204
    expect trio.cy.list_dates([july(20)]).status() == 200
    move_clock_to(june(today))
    if today == 9 {
      expect_released([(trio.bo, june(10), june(14))])
    } else {
      expect_released([])
      expect staff.release(trio.bo.id).status() == 204
    }
  })
}
