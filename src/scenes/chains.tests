// Staff record a chain's sales, and it gets its dates.
import keys { KeyChecks }
import server/scenarios { kill, move_clock, start }
import ./support/dates { june }
import ./support/people { TrioTerms, add_member, add_trio, all_on }
import ./support/server { fake_keys, refusal_of, with_server }
import ./support/staff

with scenarios
with Keys, KeyChecks = fake_keys()

// ## Recording sales

test "a new resident waits for a buyer for her house" {
  with_server(() => {
    ann = staff.add_chain("Ann")
    shown = staff.get_chain(ann.int_at("id"))
    expect shown.text_at("status") == "blocked"
    expect shown.json_at("hold_up") == `{"sale_id":2,"reason":"no_buyer","property":"Ann's house"}`
    expect staff.get_chain(99).status() == 404
    expect add_member("Bo").client.get("/chains/{ann.int_at("id")}").status() == 403
  })
}

test "staff see a chain's sales in the order in which they have to close" {
  with_server(() => {
    shown = add_trio().shown()
    for at, property in ["Bo's house", "Ann's house", "Ann's cottage"] {
      expect shown.text_at("sales.{at}.details.property") == property
    }

    expect shown.int_at("sales.0.details.price_cents") == 33_300_000
    expect shown.text_at("households.0.name") == "Cy"
    expect staff.list_chains().json_at("items.0") == shown.body
  })
}

test "chains, and the households that an agent speaks for, are listed a page at a time" {
  with_server(() => {
    (trios, agent) = (["a", "b", "c"].map(family => add_trio(family: family)), add_member("agent"))
    for trio in trios {
      expect staff.add_speaker(trio.ann.id, agent.id).status() == 204
    }

    for (client, path, ids) in [
      (staff.client(), "/chains", trios.map(trio => trio.id)),
      (agent.client, "/households", trios.map(trio => trio.ann.id)),
    ] {
      first = client.get("{path}?limit=2")
      expect first.int_at("items.size") == 2
      expect first.int_at("items.0.id") == ids[0] and first.int_at("items.1.id") == ids[1]

      second = client.get("{path}?limit=2&after={first.text_at("next")}")
      expect second.int_at("items.size") == 1 and second.int_at("items.0.id") == ids[2]
      expect not second.body.contains(`"next"`)
    }
  })
}

test "staff have to say whether a buyer has a home to sell" {
  with_server(() => {
    path = "/sales/{staff.add_chain("Ann").int_at("sale_id")}/buyer"
    expect staff.client().post(path, `{"name":"Bo","price_cents":1}`).status() == 400
    expect staff.client().post(path, `{"name":" ","price_cents":1,"home_to_sell":null}`).status()
      == 400
    expect staff.client().post(path, `{"name":"Bo","price_cents":-1,"home_to_sell":null}`).status()
      == 400
    expect staff.client().post(path, `{"name":"Bo","price_cents":1,"home_to_sell":null}`).status()
      == 201
  })
}

// This runs many times, and loses a different reply inside `simulate` each time.
test "a retry doesn't record a resident twice, even if a reply is lost" {
  with_server(() => {
    client = staff.client().with_header("idempotency-key", "k")
    body = `{"resident":"Ann","home_to_sell":"1 Elm","unit":"A","unit_ready_on":"2027-06-01"}`
    _ = simulate(only: [:lost_reply], () => client.post("/chains", body))
    expect client.post("/chains", body).status() == 201
    expect staff.list_chains().int_at("items.size") == 1
  })
}

test "the database itself refuses sales that don't each pay for the one before" {
  with_server(() => {
    _ = add_trio()  // Households 1, 2 and 3 are the buyers in sales 1, 2 and 3.
    broken = "it broke the rule sales_form_a_line"
    expect refusal_of("update sale set id = 9 where id = 2") == broken
    expect refusal_of("update sale set id = 9 where id = 1") == broken
    expect refusal_of("delete from sale where id = 2") == broken
    expect refusal_of("delete from sale where id = 1") == broken
    expect refusal_of("update sale set buyer_id = null where id = 2") == broken
    expect refusal_of("update sale set seller_id = 3 where id = 3") == broken
    expect refusal_of("insert into sale (chain_id, property) values (1, 'A second unit')") == broken
    expect refusal_of("insert into sale (chain_id, property, seller_id) values (1, 'Flat', 3)")
      is none
    expect refusal_of("delete from sale where id > 1") is none
    expect refusal_of("update sale set buyer_id = null") == broken
  })
}

// ## Dates

test "a chain gets its dates once every household is ready" {
  with_server(() => {
    trio = add_trio()
    trio.ann.set_ready_on([june(5), june(12), june(19)])
    trio.cy.set_ready_on([june(5), june(12), june(19)])
    expect trio.shown().text_at("hold_up.reason") == "seller_not_ready"

    trio.bo.set_ready_on([june(12), june(19)])
    var shown = trio.shown()
    expect shown.text_at("status") == "scheduled" and shown.text_at("shared_date") == june(12)
    for at in 0..3 { expect shown.text_at("sales.{at}.earliest_on") == june(12) }
    expect shown.text_at("hold_up.property") == "Bo's house"
    expect shown.int_at("sales.0.days_added") == 7  // Ann could have moved on the 5th.

    trio.bo.set_ready_on([june(5), june(12)], max_nights: 7, own_nights: 7)
    trio.ann.set_ready_on([june(12)])
    shown = trio.ann.shown()
    expect shown.text_at("chain.sales.0.earliest_on") == june(5)
    expect shown.text_at("chain.move_in_on") == june(12)
    expect shown.text_at("chain.hold_up.property") == "Ann's house"
  })
}

test "a date passes at the village's midnight" {
  with_server(() => {
    trio = add_trio(all_on([june(1), june(8)]))
    move_clock(17h)  // It's now 02:00 UTC on the 2nd.
    expect trio.shown().text_at("move_in_on") == june(8)
    kill()
    start(["TIME_ZONE=America/Chicago"])
    expect trio.shown().text_at("move_in_on") == june(1)
  })
}

test "the night of 29 February counts in a leap year" {
  with_server(() => {
    trio = add_trio(TrioTerms {
      bo_sells_on: ["2028-02-28"],
      bo_buys_on: ["2028-03-01"],
      max_nights: 1,
      own_nights: 1,
    })

    expect trio.shown().text_at("status") == "blocked"
    expect trio.bo.set_terms(`{"max_nights":2,"own_nights":2}`).status() == 200
    expect trio.shown().text_at("status") == "scheduled"
    expect trio.shown().text_at("move_in_on") == "2028-03-01"
  })
}
