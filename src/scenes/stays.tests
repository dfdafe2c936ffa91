// The guest apartment holds one household at a time, for no longer than it agreed to.
import keys { KeyChecks }
import server/scenarios
import ./support/dates { june, move_clock_to }
import ./support/people { TrioTerms, add_trio, all_on, gap, own_wait }
import ./support/server { conflict_in, fake_keys, refusal_of, with_server }
import ./support/staff

with scenarios
with Keys, KeyChecks = fake_keys()

test "a stay bridges a household's gap, and can't be taken away once it has sold" {
  with_server(() => {
    trio = add_trio(gap)
    expect trio.shown().text_at("hold_up.reason") == "cannot_follow"
    expect staff.lend(trio.bo.id, june(5), june(5)).status() == 400
    expect staff.lend(trio.bo.id, june(1), june(9)).text_at("code") == "more_nights_than_agreed"
    expect staff.lend(trio.bo.id, june(1), june(5)).status() == 204
    expect trio.shown().text_at("move_in_on") == june(5)
    expect trio.bo.shown().text_at("guest_stay.check_out") == june(5)
    expect trio.ann.shown().json_at("guest_stay") == "null"

    expect staff.close(trio.cy.purchase_id, june(1)).status() == 204
    expect staff.release(trio.bo.id).text_at("code") == "would_strand"
    expect staff.lend(trio.bo.id, june(1), june(4)).text_at("code") == "would_strand"
    expect staff.lend(trio.bo.id, june(1), june(7)).status() == 204

    move_clock_to(june(5))
    expect staff.close(trio.bo.purchase_id, june(5)).status() == 204
    expect staff.release(trio.bo.id).status() == 204 and staff.release(trio.bo.id).status() == 404
  })
}

test "stays may meet, but not overlap" {
  with_server(() => {
    (first, second) = (add_trio(gap, "a").bo, add_trio(gap, "b").bo)
    expect staff.lend(first.id, june(3), june(6)).status() == 204
    for (check_in, check_out) in [(1, 4), (5, 8), (4, 5), (2, 7)] {
      expect staff.lend(second.id, june(check_in), june(check_out)).text_at("code")
        == "apartment_taken"
    }

    expect staff.lend(second.id, june(6), june(8)).status() == 204
    expect staff.lend(second.id, june(1), june(3)).status() == 204
    listed = staff.list_stays()
    expect listed.int_at("items.size") == 2 and listed.int_at("items.0.household_id") == second.id

    expect refusal_of("update guest_stay set check_out = '2027-06-06'")
      == "it already exists (violates one_household_at_a_time)"
  })
}

test "a household may agree to fewer nights than its stay, which is then held but not relied on" {
  with_server(() => {
    (trio, other) = (add_trio(gap, "a"), add_trio(gap, "b"))
    expect staff.lend(trio.bo.id, june(1), june(5)).status() == 204
    expect trio.bo.set_terms(`{"max_nights":0}`).status() == 200
    expect trio.bo.shown().text_at("guest_stay.check_out") == june(5)
    expect staff.lend(other.bo.id, june(1), june(5)).text_at("code") == "apartment_taken"
    expect trio.shown().text_at("status") == "blocked"
    expect staff.close(trio.cy.purchase_id, june(1)).text_at("code") == "would_strand"
    expect staff.lend(trio.bo.id, june(1), june(5)).text_at("code") == "more_nights_than_agreed"

    expect trio.bo.set_terms(`{"max_nights":4}`).status() == 200
    expect staff.close(trio.cy.purchase_id, june(1)).status() == 204
    expect trio.bo.set_terms(`{"max_nights":3}`).text_at("code") == "would_strand"
  })
}

test "the database itself refuses to book more nights than a household agrees to" {
  with_server(() => {
    _ = add_trio(gap)  // Household 2 agrees to seven.
    expect refusal_of("insert into guest_stay values (2, '2027-06-01', '2027-06-09')")
      == "it broke the rule new_stay_is_agreed"
    expect refusal_of("insert into guest_stay values (2, '2027-06-01', '2027-06-08')") is none
    expect refusal_of("update guest_stay set check_out = '2027-06-09'")
      == "it broke the rule moved_stay_is_agreed"
    expect refusal_of("update guest_stay set check_out = '2027-06-07'") is none
  })
}

// The access test can't try its queries around these two routes.
test "no member can book, move or release a stay, even its own" {
  with_server(() => {
    trio = add_trio(gap)
    path = "/households/{trio.bo.id}/guest-stay"
    expect staff.lend(trio.bo.id, june(1), june(5)).status() == 204
    booked = staff.list_stays().body
    for client in [trio.bo.member.client, trio.ann.member.client] {
      expect client.put(path, `{"check_in":"2027-06-02","check_out":"2027-06-06"}`).status() == 403
      expect client.delete(path).status() == 403
    }

    expect staff.list_stays().body == booked
  })
}

// ## A stranded household's stay

test "a household whose date is missed keeps the apartment, until it can do without it" {
  with_server(() => {
    (trio, other) = (add_trio(gap, "a"), add_trio(gap, "b"))
    trio.check_bo_in(june(1), june(8))
    move_clock_to(june(6))  // Bo has nowhere else to sleep.
    expect trio.shown().text_at("status") == "stranded"

    for reply in [
      staff.release(trio.bo.id),
      staff.lend(trio.bo.id, june(1), june(7)),
      staff.lend(trio.bo.id, june(7), june(9)),
    ] {
      expect reply.status() == 409 and reply.text_at("code") == "would_strand"
    }

    expect staff.lend(other.bo.id, june(6), june(8)).text_at("code") == "apartment_taken"
    expect staff.lend(trio.bo.id, june(6), june(9)).status() == 204
    expect trio.bo.set_terms(`{"max_nights":8,"own_nights":8}`).status() == 200
    expect staff.release(trio.bo.id).status() == 204
  })
}

test "a stranded household's stay can be moved or released if it was booked for the wrong nights" {
  with_server(() => {
    trio = add_trio(own_wait)
    expect staff.close(trio.cy.purchase_id, june(1)).status() == 204
    bo = trio.bo
    move_clock_to(june(6))
    expect staff.lend(bo.id, june(16), june(19)).status() == 204
    expect staff.release(bo.id).status() == 204
    expect staff.lend(bo.id, june(16), june(19)).status() == 204
    expect staff.lend(bo.id, june(6), june(9)).status() == 204
  })
}

test "a stranded household that agreed to no nights has to raise them before it's lent a bed" {
  with_server(() => {
    trio = add_trio(all_on([june(10), june(12)]))
    move_clock_to(june(10))
    expect staff.close(trio.cy.purchase_id, june(10)).status() == 204
    move_clock_to(june(11))
    expect trio.shown().text_at("status") == "stranded"
    expect trio.shown().text_at("move_in_on") == june(12)
    expect staff.list_offers().int_at("items.size") == 0
    expect conflict_in(staff.lend(trio.bo.id, june(11), june(12))) == "more_nights_than_agreed"

    expect trio.bo.set_terms(`{"max_nights":1}`).status() == 200
    expect staff.lend(trio.bo.id, june(11), june(12)).status() == 204
    expect trio.shown().text_at("status") == "stranded"

    expect trio.bo.set_terms(`{"max_nights":2,"own_nights":1}`).status() == 200
    expect trio.shown().text_at("status") == "scheduled"
    expect trio.shown().text_at("move_in_on") == june(12)
  })
}

// ## Nights that were spent

test "the nights that were spent still count once a stay is released" {
  with_server(() => {
    trio = add_trio(TrioTerms { ..gap, bo_buys_on: [june(8)], own_nights: 3 })
    trio.check_bo_in(june(1), june(5))
    move_clock_to(june(6))
    expect staff.release(trio.bo.id).status() == 204
    expect trio.bo.shown().json_at("guest_stay") == "null"
    expect trio.shown().text_at("status") == "scheduled"
    expect trio.shown().text_at("move_in_on") == june(8)
  })
}

test "each night that was spent counts once, however often the stay is changed" {
  with_server(() => {
    trio = add_trio(TrioTerms { ..gap, bo_buys_on: [june(8)], own_nights: 7 })
    trio.check_bo_in(june(1), june(5))
    move_clock_to(june(3))
    for (check_in, check_out) in [(1, 2), (1, 5), (2, 4), (4, 6)] {
      expect staff.lend(trio.bo.id, june(check_in), june(check_out)).status() == 204
    }

    move_clock_to(june(5))  // He has spent the nights of the 1st, 2nd and 4th there.
    expect staff.lend(trio.bo.id, june(1), june(6)).text_at("code") == "night_has_passed"
    expect staff.release(trio.bo.id).status() == 204
    expect trio.bo.set_terms(`{"own_nights":3}`).text_at("code") == "would_strand"
    expect trio.bo.set_terms(`{"own_nights":4}`).status() == 200
  })
}

test "the nights that were spent still count if the purchase is taken back after the release" {
  with_server(() => {
    trio = add_trio(TrioTerms { ..gap, bo_buys_on: [june(5)], max_nights: 4 })
    trio.check_bo_in(june(1), june(5))
    move_clock_to(june(5))
    expect staff.close(trio.bo.purchase_id, june(5)).status() == 204
    expect staff.release(trio.bo.id).status() == 204
    expect staff.reopen(trio.bo.purchase_id).status() == 204
    expect trio.shown().text_at("status") == "scheduled"
  })
}
