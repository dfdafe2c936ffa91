// No purchase closes before the sale that pays for it.
import keys { KeyChecks }
import server/scenarios
import ./support/dates { june, move_clock_to }
import ./support/people { add_member, add_trio, all_on, own_wait }
import ./support/server { fake_keys, refusal_of, with_server }
import ./support/staff

with scenarios
with Keys, KeyChecks = fake_keys()

test "sales are recorded in order, even days after they closed" {
  with_server(() => {
    trio = add_trio(all_on([june(5)]))
    expect staff.close(trio.cy.purchase_id, june(5)).text_at("code") == "date_in_future"
    move_clock_to(june(8))
    expect staff.close(trio.ann.purchase_id, june(5)).text_at("code") == "paying_sale_not_closed"
    for party in [trio.cy, trio.bo, trio.ann] {
      expect staff.close(party.purchase_id, june(5)).status() == 204
    }

    expect trio.shown().text_at("status") == "complete"
    expect trio.shown().text_at("move_in_on") == june(5)
  })
}

test "a sale can't close while its seller has nowhere to go" {
  with_server(() => {
    trio = add_trio()
    for party in [trio.bo, trio.cy] {
      party.set_ready_on([june(1)], max_nights: 30, own_nights: 30)
    }

    expect staff.close(trio.cy.purchase_id, june(1)).text_at("code") == "would_strand"
  })
}

test "a missed date shows the chain as stranded, and the purchase can still close" {
  with_server(() => {
    trio = add_trio(own_wait)
    expect staff.close(trio.cy.purchase_id, june(1)).status() == 204
    move_clock_to(june(6))
    expect trio.shown().text_at("status") == "stranded"
    expect trio.shown().text_at("move_in_on") == june(12)
    for party in [trio.ann, trio.bo] { party.set_ready_on([june(6)]) }
    expect staff.close(trio.bo.purchase_id, june(6)).status() == 204
    expect trio.shown().text_at("status") == "scheduled"
  })
}

test "the database itself refuses a purchase that closes before its sale" {
  with_server(() => {
    trio = add_trio(own_wait)
    expect staff.close(trio.cy.purchase_id, june(1)).status() == 204
    broken = "it broke the rule purchase_follows_sale"
    expect refusal_of("update sale set closed_on = '2027-06-05' where id = 1") == broken
    expect refusal_of("update sale set closed_on = '2027-05-31' where id = 2") == broken
    expect refusal_of("update sale set closed_on = '2027-06-01' where id = 2") is none
    expect refusal_of("update sale set closed_on = null where id = 3") == broken
  })
}

// ## Closings that have happened

test "a closing that has happened is recorded, though its buyer has since dropped the date" {
  with_server(() => {
    trio = add_trio()
    trio.bo.set_ready_on([june(3), june(10)], max_nights: 10, own_nights: 10)
    trio.ann.set_ready_on([june(3), june(10)])
    trio.cy.set_ready_on([june(3)])
    move_clock_to(june(5))
    expect trio.cy.set_terms(`{"is_ready":false,"available_dates":[]}`).status() == 200

    path = "/sales/{trio.cy.purchase_id}/closing"
    for body in [`{"on":"2027-06-03"}`, `{"on":"2027-06-03","has_happened":false}`] {
      refused = staff.client().post(path, body)
      expect refused.status() == 409 and refused.text_at("code") == "date_not_available"
    }

    expect staff.close(trio.cy.purchase_id, june(3), has_happened: true).status() == 204
    expect trio.shown().text_at("status") == "scheduled"
    expect trio.shown().text_at("move_in_on") == june(10)
  })
}

test "closings that have happened on a day that nobody listed are still recorded in order" {
  with_server(() => {
    trio = add_trio(all_on([june(3)]))
    move_clock_to(june(5))
    expect staff.close(trio.bo.purchase_id, june(4), has_happened: true).text_at("code")
      == "paying_sale_not_closed"
    expect staff.close(trio.cy.purchase_id, june(4), has_happened: true).status() == 204
    expect trio.shown().text_at("status") == "stranded"
    expect staff.remove_chain(trio.id).text_at("code") == "would_strand"

    expect staff.close(trio.cy.purchase_id, june(6), has_happened: true).text_at("code")
      == "already_closed"
    expect staff.close(trio.bo.purchase_id, june(3), has_happened: true).text_at("code")
      == "paying_sale_not_closed"
    expect staff.close(trio.bo.purchase_id, june(6), has_happened: true).text_at("code")
      == "date_in_future"
    for party in [trio.bo, trio.ann] {
      expect staff.close(party.purchase_id, june(4), has_happened: true).status() == 204
    }

    expect trio.shown().text_at("status") == "complete"
  })
}

test "a closing that has happened needs a buyer, and only staff can record it" {
  with_server(() => {
    path = "/sales/{staff.add_chain("Ann").int_at("sale_id")}/closing"
    body = `{"on":"2027-06-01","has_happened":true}`
    refused = staff.client().post(path, body)
    expect refused.status() == 409 and refused.text_at("code") == "no_buyer"
    expect staff.client().post(path, body.replace("06-01", "06-02")).text_at("code")
      == "date_in_future"
    expect add_member("Bo").client.post(path, body).status() == 403
  })
}

// ## Taking a closing back

test "only the latest closing can be taken back" {
  with_server(() => {
    trio = add_trio(own_wait)
    expect staff.close(trio.cy.purchase_id, june(1)).status() == 204
    move_clock_to(june(5))
    expect staff.close(trio.bo.purchase_id, june(5)).status() == 204
    expect staff.reopen(trio.cy.purchase_id).status() == 409
    expect staff.reopen(trio.bo.purchase_id).status() == 204
    expect trio.shown().text_at("sales.1.progress") == "ready"
  })
}

test "a closing can be taken back even if the chain is then stranded" {
  with_server(() => {
    trio = add_trio(own_wait)
    expect staff.close(trio.cy.purchase_id, june(1)).status() == 204
    move_clock_to(june(6))
    expect staff.close(trio.bo.purchase_id, june(5)).status() == 204
    expect staff.reopen(trio.bo.purchase_id).status() == 204
    expect trio.shown().text_at("status") == "stranded"
  })
}
