// A household changes its terms, but only bad news may strand one that has sold.
import keys { KeyChecks }
import server/scenarios
import ./support/dates { june }
import ./support/people { add_trio, own_wait }
import ./support/server { fake_keys, with_server }
import ./support/staff

with scenarios
with Keys, KeyChecks = fake_keys()

test "terms that make no sense are refused" {
  with_server(() => {
    bo = add_trio().bo
    expect bo.set_terms(`{"own_nights":1}`).status() == 400
    expect bo.set_terms(`{"max_nights":-1}`).status() == 400
    expect bo.set_terms(`{"max_nights":366}`).status() == 400
    expect bo.set_terms(`{"available_dates":["2027-02-30"]}`).status() == 400
    expect bo.set_terms(`{"available_dates":["9999-12-31","0001-01-01"]}`).status() == 200
    expect bo.set_terms(`{"available_dates":["0000-01-01"]}`).status() == 400
  })
}

test "once a household has sold, nobody can change terms that it depends on" {
  with_server(() => {
    trio = add_trio(own_wait)
    expect staff.close(trio.cy.purchase_id, june(1)).status() == 204
    later = `{"available_dates":["2027-06-12"]}`
    expect trio.ann.set_terms(later).text_at("code") == "would_strand"
    expect trio.bo.set_terms(`{"own_nights":3}`).text_at("code") == "would_strand"
    expect trio.shown().text_at("move_in_on") == june(5)

    expect trio.bo.set_terms(`{"max_nights":11,"own_nights":11}`).status() == 200
    expect trio.ann.set_terms(later).status() == 200
    expect trio.shown().text_at("move_in_on") == june(12)
  })
}

test "a household can say that it isn't ready, and the one that has sold is told and keeps its bed" {
  with_server(() => {
    trio = add_trio()
    trio.cy.set_ready_on([june(1)])
    trio.bo.set_ready_on([june(1), june(4)], max_nights: 3)
    trio.ann.set_ready_on([june(4)])
    trio.check_bo_in(june(1), june(4))
    for changes in [`{"available_dates":[]}`, `{"is_ready":false,"available_dates":[]}`] {
      expect trio.ann.set_terms(changes).text_at("code") == "would_strand"
    }

    expect trio.ann.set_terms(`{"is_ready":false}`).status() == 200
    seen = trio.bo.shown()
    expect seen.text_at("chain.status") == "stranded" and seen.json_at("chain.move_in_on") == "null"
    expect seen.text_at("chain.hold_up.property") == "Ann's house"
    expect seen.text_at("chain.hold_up.reason") == "seller_not_ready"
    expect staff.release(trio.bo.id).text_at("code") == "would_strand"

    expect trio.ann.set_terms(`{"is_ready":true}`).status() == 200
    expect trio.shown().text_at("status") == "scheduled"
    expect trio.shown().text_at("move_in_on") == june(4)
  })
}

test "bad news may repeat the household's other terms, but not change them" {
  with_server(() => {
    trio = add_trio(own_wait)
    expect staff.close(trio.cy.purchase_id, june(1)).status() == 204
    expect trio.bo.set_terms(`{"is_ready":false,"max_nights":5}`).text_at("code") == "would_strand"
    repeated =
      `{"is_ready":false,"max_nights":4,"available_dates":["2027-06-12","2027-06-05","2027-06-01"]}`
    expect trio.bo.set_terms(repeated).status() == 200
    expect trio.shown().text_at("status") == "stranded"
  })
}
