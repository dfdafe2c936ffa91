// A household never sees another link's names or prices.
import json
import keys { KeyChecks }
import server/scenarios { Reply }
import server/two_worlds
import ./support/dates { june, move_clock_to }
import ./support/people { Party, add_parties, add_trio, gap }
import ./support/server { fake_keys, with_server }
import ./support/staff

with scenarios
with Keys, KeyChecks = fake_keys()

test "a household sees other links' progress, without names or prices" {
  with_server(() => {
    trio = add_trio()
    var seen = trio.cy.shown()
    expect seen.int_at("chain.sales.size") == 3
    expect seen.json_at("chain.sales.2")
      == `{"id":1,"progress":"buyer_not_ready","closed_on":null,"earliest_on":null,"days_added":null,"details":null}`
    expect seen.int_at("chain.sales.0.details.price_cents") == 33_300_000
    for secret in ["Ann", "22200000", "11100000"] { expect not seen.contains(secret) }

    seen = trio.ann.shown()
    expect seen.int_at("chain.hold_up.sale_id") == trio.cy.purchase_id
    expect seen.int_at("chain.sales.1.details.price_cents") == 22_200_000
    for secret in ["Bo", "Cy", "33300000"] { expect not seen.body.contains(secret) }
  })
}

// Gives a new name, address and price to all that the household at `viewer_at` mustn't see.
fn change_secrets(parties: [Party], viewer_at: Int, name: Str, price_cents: Int) -> Reply {
  sale = json.object().put("property", "{name}'s place").put("price_cents", price_cents).finish()
  for at, other in parties {
    if at == viewer_at { continue }
    expect staff.rename(other.id, name).status() == 204
    if at + 1 == viewer_at { continue }  // It's buying the viewer's own home.
    expect staff.correct_sale(other.purchase_id, sale).status() == 204
  }

  staff.get_chain(1)
}

test "nothing that a household sees depends on other links' names or prices" {
  with_server(() => {
    trio = add_trio(gap)
    expect staff.lend(trio.bo.id, june(1), june(5)).status() == 204
    parties = [trio.cy, trio.bo, trio.ann]
    for at, viewer in parties {
      before = viewer.shown().body
      _ = change_secrets(parties, at, "Other {at}", at)
      expect viewer.shown().body == before
    }
  })
}

// ## At each stage of a chain of five

type Stage = blocked | scheduled | between_homes | stranded | complete

// Five households in closing order. Di waits in the guest apartment from the 1st to the 5th.
fn add_five(stage: Stage) -> List<Party> {
  five = add_parties(["Ed", "Di", "Cy", "Bo", "Ann"])
  five[0].set_ready_on([june(1)])
  five[1].set_ready_on([june(1), june(5), june(12)], max_nights: 4)
  for party in five[2..4] { party.set_ready_on([june(5), june(12)]) }
  expect staff.lend(five[1].id, june(1), june(5)).status() == 204
  if stage is not :blocked { five[4].set_ready_on([june(5), june(12)]) }
  if stage is :between_homes | :stranded | :complete {
    expect staff.close(five[0].purchase_id, june(1)).status() == 204
  }

  if stage is :stranded | :complete { move_clock_to(june(6)) }
  if stage is :complete {
    for party in five[1..] {
      expect staff.close(party.purchase_id, june(5)).status() == 204
    }
  }

  status = if stage is :between_homes { "scheduled" } else { stage.name }
  expect staff.get_chain(1).text_at("status") == status
  five
}

// Asks for all that a household can, and for much that it's refused. It leaves its terms as they
// were.
fn ask_everything(viewer: Party, parties: [Party]) -> List<Reply> {
  (client, terms) = (viewer.member.client, viewer.shown().json_at("terms"))
  var replies: List<Reply> = [
    client.get("/households"),
    client.get("/chains/1"),
    viewer.set_terms(`{"own_nights":9}`),
  ]
  for other in parties {
    replies.push(client.get("/households/{other.id}"))
    replies.push(client.patch("/households/{other.id}/terms", `{"available_dates":[]}`))
    replies.push(client.patch("/households/{other.id}/terms", `{"is_ready":false}`))
  }

  replies.push(viewer.shown())
  expect viewer.set_terms(terms).status() == 200
  replies
}

test "at no stage does a reply or a refusal to any household depend on other links' secrets" {
  stage = each(Stage.all)
  with_server(() => {
    five = add_five(stage)
    for at, viewer in five {
      before = ask_everything(viewer, five).map(reply => (reply.status(), reply.body))
      _ = change_secrets(five, at, "Somebody {at}", at)
      expect ask_everything(viewer, five).map(reply => (reply.status(), reply.body)) == before

      // These are the refusals that depend on the rest of the chain.
      if stage is :between_homes and at > 0 { expect before.any(reply => reply.0 == 409) }
    }
  })
}

test "no reply or refusal about an agreement depends on other links' secrets" {
  state = each("proposed", "agreed", "overdue")
  with_server(() => {
    five = add_five(:scheduled)
    id = staff.propose(1, june(1)).int_at("id")
    if state != "proposed" {
      for party in five { expect party.accept(id).status() == 204 }
    }

    if state == "overdue" { move_clock_to(june(2)) }
    for at, viewer in five {
      var worlds = List<List<(Int, Text)>>()
      for name in ["Abel", "Zachariah"] {
        expect change_secrets(five, at, name, name.size).text_at("agreement.state") == state
        var replies: List<Reply> = [viewer.shown(), viewer.accept(id + 1)]
        if state != "proposed" { replies += [viewer.accept(id), viewer.list_dates([])] }
        worlds.push(replies.map(reply => (reply.status(), reply.body)))
      }

      expect worlds[0] == worlds[1]
    }
  })
}

// This finds each route by itself, so it covers those that are added later.
test "no route tells the household in the middle of a chain which secrets the others have" {
  set_time_limit(5m)
  stage = each(Stage.all)
  two_worlds.run(with_server, worlds => {
    five = add_five(stage)
    _ = worlds.secretly_either(
      owner: staff.client(),
      outsiders: [five[2].member.client],
      () => change_secrets(five, 2, "Abel", 1),
      () => change_secrets(five, 2, "Zachariah", 999_999_999),
    )

    // It can't make these requests up.
    (client, hidden) = (five[2].member.client, "/sales/{five[0].purchase_id}")
    _ = client.post("/households/{five[0].id}/sale", `{"home_to_sell":"Abel's place"}`)
    _ = client.post("{hidden}/closing", `{"on":"2027-06-01"}`)
    _ = client.delete("{hidden}/closing")
    _ = client.delete("{hidden}/buyer")
    _ = client.post("/chains/1/agreement", `{"not_before":"2027-06-01"}`)
    _ = five[2].set_terms(`{"available_dates":[]}`)
    _ = five[2].set_terms(`{"is_ready":false}`)
  })
}
