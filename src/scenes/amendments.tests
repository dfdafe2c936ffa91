// Staff correct what they recorded, and record purchases that fall through.
import keys { KeyChecks }
import server/scenarios
import server/test_db
import ./support/dates { july, june, move_clock_to }
import ./support/people { add_trio, gap, gap_or_july, own_wait }
import ./support/server { conflict_in, fake_keys, with_server }
import ./support/staff

with scenarios
with Keys, KeyChecks = fake_keys()

// ## Corrections

test "staff correct names, prices and the unit's date" {
  with_server(() => {
    trio = add_trio(own_wait)
    expect staff.close(trio.cy.purchase_id, june(1)).status() == 204
    expect staff.correct_sale(trio.bo.purchase_id, `{"price_cents":5}`).status() == 204
    expect staff.rename(trio.bo.id, "Beau").status() == 204
    seen = trio.bo.shown()
    expect seen.text_at("name") == "Beau" and seen.int_at("chain.sales.1.details.price_cents") == 5
    expect seen.text_at("chain.sales.1.details.property") == "Ann's house"

    expect staff.set_unit_date(trio.id, june(5)).status() == 204
    expect trio.shown().text_at("status") == "scheduled"
    expect staff.set_unit_date(trio.id, june(6)).status() == 204
    expect trio.shown().text_at("status") == "stranded"
    expect trio.shown().text_at("unit_ready_on") == june(6)
  })
}

test "a household's name may have 200 characters, however many bytes they take" {
  with_server(() => {
    trio = add_trio()
    expect staff.rename(trio.bo.id, "é".repeat(200)).status() == 204
    refused = staff.rename(trio.bo.id, "é".repeat(201))
    expect refused.status() == 400 and refused.text_at("field") == "name"
    expect trio.shown().text_at("households.1.name") == "é".repeat(200)
  })
}

test "a correction keeps what it leaves out, and may clear a price but not an address" {
  with_server(() => {
    trio = add_trio()
    (sale_id, before) = (trio.bo.purchase_id, trio.shown().body)
    expect staff.correct_sale(sale_id, `{}`).status() == 204
    refused = staff.correct_sale(sale_id, `{"property":null}`)
    expect refused.status() == 400 and refused.text_at("field") == "property"
    expect trio.shown().body == before

    expect staff.correct_sale(sale_id, `{"price_cents":null}`).status() == 204
    expect trio.shown().json_at("sales.1.details.price_cents") == "null"
    expect trio.shown().text_at("sales.1.details.property") == "Ann's house"
  })
}

test "a late unit is recorded though it strands a household, and the resident can't then sell" {
  with_server(() => {
    trio = add_trio(gap_or_july)
    expect staff.lend(trio.bo.id, june(10), june(14)).status() == 204
    move_clock_to(june(10))
    expect staff.close(trio.cy.purchase_id, june(10)).status() == 204
    expect staff.set_unit_date(trio.id, june(30)).status() == 204
    expect trio.shown().text_at("status") == "stranded"
    expect trio.shown().text_at("move_in_on") == july(20)
    expect conflict_in(staff.release(trio.bo.id)) == "would_strand"

    move_clock_to(june(14))
    expect conflict_in(staff.close(trio.bo.purchase_id, june(14))) == "would_strand"
    expect staff.set_unit_date(trio.id, june(14)).status() == 204
    expect trio.shown().text_at("status") == "scheduled"
    expect trio.shown().text_at("move_in_on") == june(14)
  })
}

test "a buyer can turn out to need a sale, and then not to" {
  with_server(() => {
    trio = add_trio(gap)
    expect staff.lend(trio.bo.id, june(1), june(5)).status() == 204
    expect staff.add_sale(trio.bo.id).text_at("code") == "already_has_sale"
    sale_id = staff.add_sale(trio.cy.id).int_at("sale_id")
    expect trio.shown().text_at("hold_up.property") == "A flat"
    expect staff.close(trio.cy.purchase_id, june(1)).text_at("code") == "paying_sale_not_closed"

    expect staff.remove_sale(trio.cy.purchase_id).text_at("code") == "already_has_buyer"
    expect staff.remove_sale(sale_id).status() == 204
    expect staff.close(trio.cy.purchase_id, june(1)).status() == 204
    expect staff.add_sale(trio.cy.id).text_at("code") == "already_closed"
  })
}

// ## Withdrawals

test "when a purchase falls through, those behind it leave, and the house can be sold again" {
  with_server(() => {
    trio = add_trio()
    trio.bo.set_ready_on([june(5)], max_nights: 7)
    expect staff.lend(trio.bo.id, june(2), june(5)).status() == 204
    expect staff.withdraw_buyer(trio.ann.purchase_id).text_at("code") == "is_move_in"
    expect staff.withdraw_buyer(trio.bo.purchase_id).status() == 204
    expect staff.withdraw_buyer(trio.bo.purchase_id).status() == 404
    expect trio.bo.shown().status() == 404 and trio.cy.shown().status() == 404
    expect trio.shown().int_at("sales.size") == 2
    expect trio.shown().json_at("sales.0.details.price_cents") == "null"
    expect staff.list_stays().int_at("items.size") == 0
    expect staff.add_buyer(trio.bo.purchase_id, "Di", 1, has_home: false).status() == 201

    expect staff.remove_chain(trio.id).status() == 204
    expect trio.shown().status() == 404 and trio.ann.shown().status() == 404
  })
}

test "a household between homes is only let go once its plan has failed and it has checked out" {
  with_server(() => {
    trio = add_trio(gap)
    trio.check_bo_in(june(1), june(8))
    expect staff.withdraw_buyer(trio.cy.purchase_id).text_at("code") == "already_closed"
    for refused in [staff.withdraw_buyer(trio.bo.purchase_id), staff.remove_chain(trio.id)] {
      expect refused.text_at("code") == "would_strand"
    }

    move_clock_to(june(6))
    expect staff.remove_chain(trio.id).text_at("code") == "would_strand"
    expect staff.withdraw_buyer(trio.bo.purchase_id).text_at("code") == "in_guest_apartment"
    move_clock_to(june(8))
    expect staff.withdraw_buyer(trio.bo.purchase_id).status() == 204
    expect trio.shown().text_at("hold_up.reason") == "no_buyer"
  })
}

test "a complete chain can be deleted" {
  with_server(() => {
    trio = add_trio(own_wait)
    expect staff.close(trio.cy.purchase_id, june(1)).status() == 204
    move_clock_to(june(5))
    for party in [trio.bo, trio.ann] {
      expect staff.close(party.purchase_id, june(5)).status() == 204
    }

    expect staff.remove_chain(trio.id).status() == 204
    expect test_db.rows("select id from household").is_empty()
  })
}
