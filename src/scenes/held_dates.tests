// An agreement that everyone has accepted holds its dates, unless its chain is stranded.
import keys { KeyChecks }
import server/scenarios
import ./support/dates { july, june, move_clock_to, stay_json }
import ./support/people { Trio, add_trio, all_on, gap_or_july }
import ./support/server { conflict_in, fake_keys, with_server }
import ./support/staff

with scenarios
with Keys, KeyChecks = fake_keys()

test "agreed dates are held against terms, the unit's date and closings, but not against facts" {
  with_server(() => {
    trio = add_trio(all_on([june(2), june(20), june(30)]))
    _ = trio.agree(june(15))
    before = trio.shown().body
    for refused in [
      trio.cy.list_dates([june(30)]),
      trio.cy.set_terms(`{"is_ready":false,"max_nights":1}`),
      staff.set_unit_date(trio.id, june(21)),
    ] {
      expect conflict_in(refused) == "dates_agreed"
    }

    expect trio.shown().body == before and trio.cy.list_dates([june(2), june(20)]).status() == 200
    move_clock_to(june(2))
    expect conflict_in(staff.close(trio.cy.purchase_id, june(2))) == "dates_agreed"
    expect conflict_in(staff.close(trio.cy.purchase_id, june(1))) == "date_not_available"
    expect conflict_in(staff.close(trio.cy.purchase_id, june(30))) == "date_in_future"
    expect staff.close(trio.cy.purchase_id, june(2), has_happened: true).status() == 204
    expect trio.agreement_state() == "broken" and trio.shown().text_at("status") == "scheduled"
    expect trio.shown().text_at("move_in_on") == june(2)
  })
}

test "a late unit that would spoil agreed dates is recorded once they're called off" {
  with_server(() => {
    trio = add_trio(gap_or_july)
    expect staff.lend(trio.bo.id, june(10), june(14)).status() == 204
    _ = trio.agree(june(1))
    move_clock_to(june(10))
    expect staff.close(trio.cy.purchase_id, june(10)).status() == 204
    expect conflict_in(staff.set_unit_date(trio.id, june(30))) == "dates_agreed"
    expect trio.agreement_state() == "agreed" and staff.call_off(trio.id).status() == 204
    expect staff.set_unit_date(trio.id, june(30)).status() == 204
    expect trio.shown().text_at("status") == "stranded"
  })
}

test "a stay that agreed dates rely on is held, but may grow" {
  with_server(() => {
    trio = add_trio(gap_or_july)
    expect staff.lend(trio.bo.id, june(10), june(14)).status() == 204
    _ = trio.agree(june(1))
    shown = trio.shown()
    for at, on in [10, 14, 14] { expect shown.text_at("agreement.sales.{at}.on") == june(on) }
    expect shown.json_at("shared_date") == "null"
    expect conflict_in(staff.release(trio.bo.id)) == "dates_agreed"
    expect conflict_in(staff.lend(trio.bo.id, june(11), june(14))) == "dates_agreed"
    expect conflict_in(staff.lend(trio.bo.id, june(11), june(19))) == "more_nights_than_agreed"
    expect conflict_in(trio.bo.set_terms(`{"max_nights":3}`)) == "dates_agreed"
    expect staff.lend(trio.bo.id, june(10), june(15)).status() == 204
    expect trio.agreement_state() == "agreed"
  })
}

test "an overdue agreement hides nothing, and is agreed again once its closings are recorded" {
  with_server(() => {
    trio = add_trio(gap_or_july)
    expect staff.lend(trio.bo.id, june(10), june(14)).status() == 204
    _ = trio.agree(june(1))
    expect staff.lend(trio.bo.id, june(10), june(15)).status() == 204
    move_clock_to(june(12))
    expect trio.agreement_state() == "overdue" and trio.shown().text_at("status") == "scheduled"
    expect trio.shown().text_at("move_in_on") == july(20)
    expect conflict_in(staff.release(trio.bo.id)) == "dates_agreed"
    expect conflict_in(trio.cy.list_dates([july(20)])) == "dates_agreed"

    expect staff.close(trio.cy.purchase_id, june(10)).status() == 204
    expect trio.agreement_state() == "agreed" and trio.shown().text_at("move_in_on") == june(14)
    expect trio.shown().text_at("shared_date") == june(14)
    expect conflict_in(staff.release(trio.bo.id)) == "would_strand"

    move_clock_to(june(15))
    expect trio.agreement_state() == "overdue" and trio.shown().text_at("status") == "stranded"
    expect trio.bo.shown().text_at("chain.status") == "stranded"

    // He can still be given a bed.
    expect staff.lend(trio.bo.id, june(15), june(22)).status() == 204
    for party in [trio.bo, trio.ann] {
      expect staff.close(party.purchase_id, june(14)).status() == 204
    }

    expect trio.agreement_state() == "agreed" and trio.shown().text_at("status") == "complete"
    expect trio.shown().json_at("shared_date") == "null"
    expect conflict_in(staff.propose(trio.id, june(1))) == "dates_agreed"
  })
}

test "a chain gets no offers while its dates are held" {
  with_server(() => {
    trio = add_trio(gap_or_july)
    proposed = staff.propose(trio.id, june(1))
    for at in 0..3 { expect proposed.text_at("sales.{at}.on") == july(20) }
    expect staff.list_offers().json_at("items.0.stay")
      == `{"check_in":"2027-06-10","check_out":"2027-06-14"}`

    _ = trio.agree(june(1))
    expect staff.list_offers().int_at("items.size") == 0
    expect staff.lend(trio.bo.id, june(10), june(14)).status() == 204
    expect trio.shown().text_at("move_in_on") == july(20)
    expect staff.call_off(trio.id).status() == 204
    expect trio.shown().text_at("move_in_on") == june(14)
  })
}

test "an overdue chain gets offers again once its agreement is called off" {
  with_server(() => {
    trio = add_trio(all_on([june(1), june(10), june(14)]))
    expect trio.cy.list_dates([june(1), june(10)]).status() == 200
    expect trio.ann.list_dates([june(1), june(14)]).status() == 200
    expect trio.bo.set_terms(`{"max_nights":7}`).status() == 200
    _ = trio.agree(june(1))
    move_clock_to(june(2))
    expect staff.list_offers().int_at("items.size") == 0
    expect staff.call_off(trio.id).status() == 204
    expect staff.list_offers().int_at("items.size") == 1
  })
}

// ## While a household is stranded

// Goes on to 15 June, when Bo checks out and has missed his agreed purchase on the 14th.
fn miss_agreed_purchase(trio: Trio) {
  expect staff.lend(trio.bo.id, june(10), june(14)).status() == 204
  expect staff.lend(trio.bo.id, june(10), june(15)).status() == 204
  expect trio.bo.list_dates([june(10), june(14), june(16), july(20)]).status() == 200
  _ = trio.agree(june(1))
  for at, on in [10, 14, 14] {
    expect trio.shown().text_at("agreement.sales.{at}.on") == june(on)
  }

  move_clock_to(june(10))
  expect staff.close(trio.cy.purchase_id, june(10)).status() == 204
  move_clock_to(june(15))
  expect trio.shown().text_at("status") == "stranded" and trio.agreement_state() == "overdue"
}

// Books the one offer, which gets Bo and Ann home on 16 June.
fn lend_one_more_night(trio: Trio) {
  offers = staff.list_offers()
  expect offers.int_at("items.size") == 1 and offers.int_at("items.0.household_id") == trio.bo.id
  expect offers.json_at("items.0.stay") == stay_json(june(10), june(16))
  expect offers.int_at("items.0.moves_freed") == 2
  expect staff.lend(trio.bo.id, june(10), june(16)).status() == 204
  expect trio.shown().text_at("status") == "scheduled"
  expect trio.shown().text_at("move_in_on") == june(16)
}

test "a missed agreement gives way to real dates while a household is stranded" {
  with_server(() => {
    trio = add_trio(gap_or_july)
    miss_agreed_purchase(trio)
    expect trio.ann.list_dates([june(16), july(20)]).status() == 200
    expect trio.agreement_state() == "broken"
    lend_one_more_night(trio)
  })
}

test "a missed agreement stops no offer to a stranded household, and holds again afterward" {
  with_server(() => {
    trio = add_trio(gap_or_july)
    miss_agreed_purchase(trio)
    expect trio.ann.list_dates([june(14), june(16), july(20)]).status() == 200
    expect trio.agreement_state() == "overdue"
    lend_one_more_night(trio)
    expect trio.agreement_state() == "overdue"
    expect conflict_in(trio.ann.list_dates([june(16), july(20)])) == "dates_agreed"
  })
}

test "a missed agreement gives way to a late unit while a household is stranded" {
  with_server(() => {
    trio = add_trio(gap_or_july)
    miss_agreed_purchase(trio)
    expect staff.set_unit_date(trio.id, june(30)).status() == 204
    expect trio.agreement_state() == "broken"
  })
}
