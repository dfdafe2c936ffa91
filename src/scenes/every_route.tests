// Searches that find each route by themselves, so they cover those that are added later.
import keys { KeyChecks }
import server/access_test { Customer }
import server/request_search
import server/scenarios
import server/test_db
import ./support/dates { june }
import ./support/people { add_trio }
import ./support/server { fake_keys, with_server }
import ./support/staff

with scenarios
with Keys, KeyChecks = fake_keys()

fn set_up_customer(name: Str) -> Customer {
  trio = add_trio(family: name)
  added = staff.add_sale(trio.cy.id)
  _ = staff.remove_sale(added.int_at("sale_id"))
  _ = trio.bo.set_terms(`{"is_ready":false}`)
  for party in [trio.cy, trio.bo, trio.ann] {
    party.set_ready_on([june(1), june(5)], max_nights: 4)
  }

  _ = staff.list_offers()

  // The customers share the apartment, so each gives it back.
  _ = staff.lend(trio.bo.id, june(1), june(5))
  _ = trio.bo.shown()
  _ = staff.release(trio.bo.id)
  _ = staff.close(trio.cy.purchase_id, june(1))
  _ = trio.bo.accept(staff.propose(trio.id, june(1)).int_at("id"))
  Customer {
    people: [trio.bo.member.client, trio.ann.member.client, trio.cy.member.client],
    staff: [staff.client()],
    staff_only: [
      "/accounts/*",
      "/chains/*",
      "/sales/*",
      "/guest-apartment/*",
      "PATCH /households/:id",
      "/households/:id/accounts/*",
      "/households/:id/guest-stay",
      "/households/:id/sale",
    ],
    never_sees: [
      ([trio.ann.member.client], "select name from household where id = {trio.cy.id}"),
      ([trio.ann.member.client], "select property from sale where id = {trio.cy.purchase_id}"),
    ],
    never_changes: [
      ([trio.ann.member.client], "select * from household where id <> {trio.ann.id} order by id"),
      ([trio.ann.member.client], "select * from sale order by id"),
      (
        [trio.bo.member.client],
        "select count(*) from agreed_sale where is_accepted and buyer_id = {trio.ann.id}",
      ),
    ],
  }
}

// This fails if one chain's people can see or change another's data.
test "each route keeps chains apart, and staff's routes refuse members" {
  set_time_limit(5m)

  // These are counts, so it's no leak if one happens to equal another customer's id.
  counts: List<access_test.Exception> = [
    :shared_input("PATCH /households/:id/terms", "own_nights"),
    :shared_input("PATCH /households/:id/terms", "max_nights"),
  ]
  access_test.run(with_server, set_up_customer, counts, read_rows: test_db.rows)
}

test "no sequence of requests breaks a rule of the database, or panics" (
  seed: request_search.Seed,
) {
  set_time_limit(5m)
  request_search.run(with_server, seed, set_up_customer, requests: 200)
}
