// A request that loses a race is refused just as it would be if it were sent afterwards.
import keys { KeyChecks }
import tasks
import server/scenarios
import server/test_db
import ./support/dates { july, june, move_clock_to, stay_json }
import ./support/people { TrioTerms, add_trio, all_on, early_or_gap, gap, gap_or_july }
import ./support/server { conflict_in, fake_keys, with_server }
import ./support/staff
import ./support/write_pairs

with scenarios
with Keys, KeyChecks = fake_keys()

// ## Any two writes

test "any two writes that race end just as they would if one were sent after the other" {
  set_time_limit(10m)
  stage = each(write_pairs.Stage.all)
  writes = write_pairs.writes_at(stage)
  at = each(0..writes.size)
  (first, second) = (writes[at], each(writes[at..]))
  raced = write_pairs.outcome_of(stage, first, second, :at_once)
  if raced != write_pairs.outcome_of(stage, first, second, :in_turn) {
    expect raced == write_pairs.outcome_of(stage, first, second, :in_reverse)
  }
}

// ## Sales

test "when two buyers are recorded at once, only one gets the house" {
  with_server(() => {
    sale_id = staff.add_chain("Ann").int_at("sale_id")
    statuses =
      tasks.map_index(2, i => staff.add_buyer(sale_id, "Bo {i}", 1, has_home: true).status())
    expect statuses.sorted() == [201, 409]
    expect staff.get_chain(1).int_at("households.size") == 2
  })
}

test "a household's sale that loses a race is told that it has one already" {
  with_server(() => {
    cy = add_trio(gap_or_july).cy
    for _ in 0..20 {
      replies = tasks.map_index(2, _ => staff.add_sale(cy.id))
      winner = replies.find_where(reply => reply.status() == 201) else panic("one has to win")
      expect conflict_in(replies[1 - winner]) == "already_has_sale"
      expect staff.remove_sale(replies[winner].int_at("sale_id")).status() == 204
    }
  })
}

// ## Terms and closings

test "changes to different terms at the same time are all kept" {
  with_server(() => {
    bo = add_trio().bo
    changes = [
      `{"is_ready":true}`,
      `{"max_nights":4}`,
      `{"available_dates":["2027-06-09","2027-06-02","2027-06-09"]}`,
    ]
    expect tasks.map_index(3, i => bo.set_terms(changes[i]).status()) == [200, 200, 200]
    expect bo.shown().json_at("terms")
      == `{"is_ready":true,"available_dates":["2027-06-02","2027-06-09"],"max_nights":4,"own_nights":0}`
  })
}

test "bad news that races a closing is accepted, and the chain says which came first" {
  with_server(() => {
    trio = add_trio(all_on([june(1)]))
    statuses = tasks.map_index(2, i => {
      if i == 0 {
        staff.close(trio.cy.purchase_id, june(1)).status()
      } else {
        trio.ann.set_terms(`{"is_ready":false}`).status()
      }
    })

    expect statuses == [204, 200] or statuses == [409, 200]
    expect trio.shown().text_at("status") == if statuses[0] == 204 { "stranded" } else { "blocked" }
  })
}

test "a closing and a change that would strand its seller can't both happen" {
  with_server(() => {
    trio = add_trio(all_on([june(1)]))
    statuses = tasks.map_index(2, i => {
      if i == 0 {
        staff.close(trio.cy.purchase_id, june(1)).status()
      } else {
        trio.ann.set_terms(`{"available_dates":[]}`).status()
      }
    })

    expect statuses == [204, 409] or statuses == [409, 200]
    expect trio.shown().text_at("status") != "stranded"
  })
}

// ## Stays

test "when two households are lent the apartment at once, only one gets it" {
  with_server(() => {
    guests = [add_trio(gap, "a").bo, add_trio(gap, "b").bo]
    expect tasks.map_index(2, i => staff.lend(guests[i].id, june(1 + i), june(5)).status()).sorted()
      == [204, 409]
    expect staff.list_stays().int_at("items.size") == 1
  })
}

test "a booking that loses a race is told that the apartment is taken" {
  with_server(() => {
    guests = [add_trio(gap_or_july).bo, add_trio(gap_or_july, "b").bo]
    for _ in 0..20 {
      replies = tasks.map_index(2, i => staff.lend(guests[i].id, june(10 + i), june(14 + i)))
      winner = replies.find_where(reply => reply.status() == 204) else panic("one has to win")
      expect conflict_in(replies[1 - winner]) == "apartment_taken"
      expect staff.release(guests[winner].id).status() == 204
    }
  })
}

test "changes to a stay that race keep the nights that were spent, until the chain is deleted" {
  with_server(() => {
    trio = add_trio(TrioTerms { ..gap, bo_buys_on: [june(8)], own_nights: 3 })
    trio.check_bo_in(june(1), june(5))
    move_clock_to(june(6))
    statuses = tasks.map_index(3, i => {
      if i == 0 {
        staff.release(trio.bo.id).status()
      } else {
        staff.lend(trio.bo.id, june(5 + i), june(8)).status()
      }
    })

    expect statuses == [204, 204, 204] and test_db.rows("select night from spent_night").size == 4
    move_clock_to(june(8))
    for party in [trio.bo, trio.ann] {
      expect staff.close(party.purchase_id, june(8)).status() == 204
    }

    expect staff.remove_chain(trio.id).status() == 204
    expect test_db.rows("select night from spent_night").is_empty()
  })
}

test "when staff release the unused stays at once, each stay is listed once" {
  with_server(() => {
    (trio, eve) = (add_trio(gap_or_july), add_trio(gap_or_july, "b").bo)
    expect staff.lend(trio.bo.id, june(10), june(14)).status() == 204
    expect trio.cy.list_dates([july(20)]).status() == 200
    expect staff.lend(eve.id, june(3), june(5)).status() == 204
    counts = tasks.map_index(3, _ => staff.release_unused().int_at("items.size"))
    expect counts.sorted() == [0, 0, 2]
  })
}

test "an unused stay can't be released while a proposal that races it comes to rely on it" {
  releases_at = each(0, 1)
  with_server(() => {
    trio = add_trio(early_or_gap)
    expect staff.lend(trio.bo.id, june(10), june(14)).status() == 204
    expect trio.shown().text_at("move_in_on") == june(2)
    replies = tasks.map_index(2, i => {
      if i == releases_at { staff.release_unused() } else { staff.propose(trio.id, june(5)) }
    })

    is_kept = replies[releases_at].int_at("items.size") == 0
    expect replies[1 - releases_at].text_at("sales.0.on")
      == if is_kept { june(10) } else { july(20) }
    expect trio.bo.shown().json_at("guest_stay")
      == if is_kept { stay_json(june(10), june(14)) } else { "null" }
    expect trio.agreement_state() == "proposed"
  })
}

// ## Acceptances

test "acceptances that race are all kept" {
  with_server(() => {
    trio = add_trio(all_on([june(20)]))
    (id, parties) = (staff.propose(trio.id, june(1)).int_at("id"), [trio.ann, trio.bo, trio.cy])
    expect tasks.map_index(3, i => parties[i].accept(id).status()) == [204, 204, 204]
    expect trio.agreement_state() == "agreed"
  })
}

test "the last acceptance can't race a change of dates or a new proposal, and both win" {
  (is_proposal, accepts_at) = (each(false, true), each(0, 1))
  with_server(() => {
    trio = add_trio(all_on([june(20), june(30)]))
    id = staff.propose(trio.id, june(1)).int_at("id")
    for party in [trio.ann, trio.bo] { expect party.accept(id).status() == 204 }
    replies = tasks.map_index(2, i => {
      if i == accepts_at { return trio.cy.accept(id) }
      if is_proposal { staff.propose(trio.id, june(30)) } else { trio.ann.list_dates([june(30)]) }
    })

    (acceptance, other) = (replies[accepts_at], replies[1 - accepts_at])
    if acceptance.status() == 204 {
      expect conflict_in(other) == "dates_agreed" and trio.agreement_state() == "agreed"
      expect trio.shown().text_at("move_in_on") == june(20)
    } else {
      expect conflict_in(acceptance) == "not_current"
      expect (other.status(), trio.agreement_state())
        == if is_proposal { (201, "proposed") } else { (200, "broken") }
    }
  })
}
