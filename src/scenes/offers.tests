// Staff are shown where lending the guest apartment would free the most moves.
import keys { KeyChecks }
import server/scenarios
import ./support/dates { june, move_clock_to, stay_json }
import ./support/people { TrioTerms, add_trio, gap }
import ./support/server { fake_keys, with_server }
import ./support/staff

with scenarios
with Keys, KeyChecks = fake_keys()

test "staff are shown where lending frees the most moves, and can book it" {
  with_server(() => {
    (small, large) = (add_trio(gap, "a"), add_trio(gap, "b"))
    small.cy.set_ready_on([june(1), june(5)])
    offers = staff.list_offers()
    expect offers.json_at("items.0")
      == `{"chain_id":2,"household_id":5,"stay":{"check_in":"2027-06-01","check_out":"2027-06-05"},"moves_freed":3,"move_in_on":"2027-06-05","days_saved":null}`
    expect offers.int_at("items.size") == 2 and offers.int_at("items.1.moves_freed") == 1
    expect large.bo.member.client.get("/guest-apartment/offers").status() == 403

    path = "/households/{large.bo.id}/guest-stay"
    expect staff.client().put(path, offers.json_at("items.0.stay")).status() == 204
    expect large.shown().text_at("move_in_on") == june(5)
    expect staff.list_offers().int_at("items.size") == 0
  })
}

test "an offer asks for the one night that's needed, and the first that's free" {
  with_server(() => {
    (trio, other) = (add_trio(), add_trio(gap, "b"))
    move_clock_to(june(6))  // The other chain's dates have passed, so it gets no offer.
    for (party, terms) in [
      (trio.cy, `{"is_ready":true,"available_dates":["2027-06-10"]}`),
      (trio.ann, `{"is_ready":true,"available_dates":["2027-07-10"]}`),
      (trio.bo, `{"is_ready":true,"available_dates":["2027-06-10","2027-07-10"]}`),
      (trio.bo, `{"max_nights":30,"own_nights":29}`),
    ] {
      expect party.set_terms(terms).status() == 200
    }

    expect staff.list_offers().json_at("items")
      == `[{"chain_id":1,"household_id":2,"stay":{"check_in":"2027-06-10","check_out":"2027-06-11"},"moves_freed":3,"move_in_on":"2027-07-10","days_saved":null}]`

    expect staff.lend(other.bo.id, june(8), june(13)).status() == 204
    expect staff.list_offers().json_at("items.0.stay")
      == `{"check_in":"2027-06-13","check_out":"2027-06-14"}`
  })
}

test "booking an offer leaves the nights that aren't needed for another chain" {
  with_server(() => {
    (flexible, other) = (add_trio(gap, "a"), add_trio(gap, "b"))
    flexible.bo.set_ready_on([june(1), june(5)], max_nights: 4, own_nights: 3)
    other.bo.set_ready_on([june(1), june(5)], max_nights: 4, own_nights: 1)
    for trio in [flexible, other] {
      offered = staff.list_offers().json_at("items.0.stay")
      expect staff.client().put("/households/{trio.bo.id}/guest-stay", offered).status() == 204
      expect trio.shown().text_at("status") == "scheduled"
    }
  })
}

test "an offer that goes on from a stay under way includes it, and adds only what's needed" {
  with_server(() => {
    trio =
      add_trio(TrioTerms { ..gap, bo_buys_on: [june(2), june(9)], max_nights: 14, own_nights: 2 })
    trio.check_bo_in(june(1), june(5))
    move_clock_to(june(3))
    offers = staff.list_offers()
    expect offers.json_at("items.0.stay") == stay_json(june(1), june(7))
    expect offers.int_at("items.0.moves_freed") == 2
    expect offers.text_at("items.0.move_in_on") == june(9)
    expect staff.lend(trio.bo.id, june(1), june(7)).status() == 204
    expect trio.shown().text_at("status") == "scheduled"
  })
}

test "a household that has spent nights in the apartment is offered a second stay, and saved by it" {
  with_server(() => {
    trio =
      add_trio(TrioTerms { ..gap, bo_buys_on: [june(8), june(12)], max_nights: 14, own_nights: 4 })
    trio.check_bo_in(june(1), june(5))
    move_clock_to(june(9))
    expect trio.shown().text_at("status") == "stranded"
    offers = staff.list_offers()
    expect offers.int_at("items.size") == 1 and offers.int_at("items.0.household_id") == trio.bo.id
    expect offers.json_at("items.0.stay") == stay_json(june(9), june(12))
    expect offers.int_at("items.0.moves_freed") == 2

    expect staff.lend(trio.bo.id, june(9), june(12)).status() == 204
    expect trio.shown().text_at("status") == "scheduled"
    expect trio.shown().text_at("move_in_on") == june(12)
    expect trio.bo.shown().json_at("guest_stay") == stay_json(june(9), june(12))
    expect staff.list_stays().int_at("items.size") == 1

    // All eleven nights count toward his total.
    expect trio.bo.set_terms(`{"max_nights":10}`).text_at("code") == "would_strand"
    expect trio.bo.set_terms(`{"max_nights":11}`).status() == 200
  })
}

test "a chain that needs two more loans gets no offer until staff have booked one" {
  with_server(() => {
    trio = add_trio(TrioTerms { bo_sells_on: [june(10)], bo_buys_on: [june(14)], max_nights: 4 })
    trio.ann.set_ready_on([june(14), june(17)], max_nights: 3)
    expect staff.set_unit_date(trio.id, june(17)).status() == 204
    expect trio.shown().text_at("status") == "blocked"
    expect staff.list_offers().int_at("items.size") == 0

    expect staff.lend(trio.bo.id, june(10), june(14)).status() == 204
    expect trio.shown().text_at("status") == "blocked"
    offers = staff.list_offers()
    expect offers.int_at("items.size") == 1 and offers.int_at("items.0.household_id") == trio.ann.id
    expect offers.json_at("items.0.stay") == stay_json(june(14), june(17))
    expect offers.int_at("items.0.moves_freed") == 3
    expect offers.json_at("items.0.days_saved") == "null"

    expect staff.lend(trio.ann.id, june(14), june(17)).status() == 204
    shown = trio.shown()
    expect shown.text_at("status") == "scheduled" and shown.text_at("move_in_on") == june(17)
    expect shown.json_at("shared_date") == "null"
  })
}
