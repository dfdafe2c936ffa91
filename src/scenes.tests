// Helpers for the tests that run the real server beside an empty database, on a simulated network
// and clock.
import json
import keys { FakeKeys }
import server/scenarios { Reply, TestClient, as_user }
import ./scenes/support/dates { july, june }
import ./scenes/support/staff

// The test database accepts any client, so its password is empty.
pub fn fake_keys() -> FakeKeys {
  FakeKeys.with_keys([("DATABASE_URL", "".bytes), ("ADMIN_TOKEN", staff.admin_token.bytes)])
}

pub fn with_token(name: Str, token: Str) -> TestClient {
  as_user(name).with_header("authorization", "Bearer {token}")
}

pub data Member { id: Int, client: TestClient }

pub fn add_member(name: Str) -> Member {
  id = staff.add_account(name, "member").int_at("id")
  Member { id, client: with_token(name, staff.issue_token(id).text_at("token")) }
}

// A household, with the sale in which it's the buyer.
pub data Party { id: Int, purchase_id: Int, member: Member }

// Cy has nothing to sell, and buys Bo's house. Bo buys Ann's, and Ann moves into the village.
pub data Trio { id: Int, ann: Party, bo: Party, cy: Party }

pub fn party(name: Str, added: Reply, purchase_id: Int) -> Party {
  (id, member) = (added.int_at("household_id"), add_member(name))
  expect staff.add_speaker(id, member.id).status() == 204
  Party { id, purchase_id, member }
}

pub fn add_trio(family: Str = "") -> Trio {
  ann = staff.add_chain("Ann{family}")
  bo = staff.add_buyer(ann.int_at("sale_id"), "Bo{family}", 22_200_000, has_home: true)
  cy = staff.add_buyer(bo.int_at("sale_id"), "Cy{family}", 33_300_000, has_home: false)
  Trio {
    id: ann.int_at("id"),
    ann: party("Ann{family}", ann, ann.int_at("move_in_id")),
    bo: party("Bo{family}", bo, ann.int_at("sale_id")),
    cy: party("Cy{family}", cy, bo.int_at("sale_id")),
  }
}

// Records a chain with one household for each name, and returns them in closing order. So the last
// is the resident, and the first has nothing to sell.
pub fn add_line(names: [Str]) -> List<Party> {
  var parties = List<Party>(), sale_id = 0
  for at, name in reverse names {
    if parties.is_empty() {
      added = staff.add_chain(name)
      parties.push(party(name, added, added.int_at("move_in_id")))
      sale_id = added.int_at("sale_id")
    } else {
      added = staff.add_buyer(sale_id, name, 50_000_000 + at, has_home: at > 0)
      parties.push(party(name, added, sale_id))
      if at > 0 { sale_id = added.int_at("sale_id") }
    }
  }

  parties.reversed()
}

pub fn Trio.shown(self) -> Reply { staff.get_chain(@id) }

pub fn Party.shown(self) -> Reply { @member.client.get("/households/{@id}") }

pub fn Party.set_terms(self, changes: Str) -> Reply {
  @member.client.patch("/households/{@id}/terms", changes)
}

// Says that the household is ready on these days.
pub fn Party.set_ready_on(self, days: [Text], max_nights: Int = 0, own_nights: Int = 0) {
  terms = json.object()
    .put("is_ready", true)
    .put("available_dates", days)
    .put("max_nights", max_nights)
    .put("own_nights", own_nights)
  expect @set_terms(terms.finish()).status() == 200
}

// Bo sells on the 1st, and has agreed to wait for Ann's house until the 5th.
pub fn add_trio_under_way() -> Trio {
  trio = add_trio()
  trio.cy.set_ready_on([june(1)])
  trio.bo.set_ready_on([june(1), june(5), june(12)], max_nights: 4, own_nights: 4)
  trio.ann.set_ready_on([june(5), june(12)])
  expect staff.close(trio.cy.purchase_id, june(1)).status() == 204
  trio
}

// Cy can only close on the 1st and Ann on the 5th, and Bo has nowhere to stay in between.
pub fn add_trio_with_gap(family: Str = "") -> Trio {
  trio = add_trio(family)
  trio.cy.set_ready_on([june(1)])
  trio.bo.set_ready_on([june(1), june(5)], max_nights: 7)
  trio.ann.set_ready_on([june(5)])
  trio
}

// Bo sells on the 1st, and has the apartment until the 5th. He and Ann can close on `days`.
pub fn add_trio_with_guest(days: List<Text>, max_nights: Int, own_nights: Int) -> Trio {
  trio = add_trio()
  trio.cy.set_ready_on([june(1)])
  trio.bo.set_ready_on([june(1)] + days, max_nights, own_nights)
  trio.ann.set_ready_on(days)
  expect staff.lend(trio.bo.id, june(1), june(5)).status() == 204
  expect staff.close(trio.cy.purchase_id, june(1)).status() == 204
  trio
}

// ## Agreements

pub fn Party.list_dates(self, days: [Text]) -> Reply {
  @set_terms(json.object().put("available_dates", days).finish())
}

// Everyone is ready on these days.
pub fn add_ready_trio(days: [Text], family: Str = "") -> Trio {
  trio = add_trio(family)
  for each_party in [trio.cy, trio.bo, trio.ann] {
    expect each_party.set_terms(`{"is_ready":true}`).status() == 200
    expect each_party.list_dates(days).status() == 200
  }

  trio
}

pub fn Party.accept(self, agreement_id: Int) -> Reply {
  body = json.object().put("agreement_id", agreement_id).finish()
  @member.client.post("/households/{@id}/acceptance", body)
}

// Proposes dates, has everyone accept them, and returns the agreement's id.
pub fn Trio.agree(self, not_before: Str) -> Int {
  id = staff.propose(@id, not_before).int_at("id")
  for each_party in [@ann, @bo, @cy] { expect each_party.accept(id).status() == 204 }
  expect @agreement_state() == "agreed"
  id
}

pub fn Trio.agreement_state(self) -> Text { @shown().text_at("agreement.state") }

// Returns the code of a 409.
pub fn conflict_in(reply: Reply) -> Text {
  expect reply.status() == 409
  reply.text_at("code")
}

// Cy can close on 10 June and Ann on the 14th, or else everyone has to wait for 20 July. Bo has
// nowhere to stay in between.
pub fn add_trio_with_june_gap(family: Str = "") -> Trio {
  trio = add_ready_trio([june(10), june(14), july(20)], family)
  expect trio.cy.list_dates([june(10), july(20)]).status() == 200
  expect trio.ann.list_dates([june(14), july(20)]).status() == 200
  expect trio.bo.set_terms(`{"max_nights":7}`).status() == 200
  trio
}

// The chain is to close on 10 and 14 June, and Bo has the apartment in between.
pub fn add_trio_with_june_stay() -> Trio {
  trio = add_trio_with_june_gap()
  expect staff.lend(trio.bo.id, june(10), june(14)).status() == 204
  trio
}

// Everyone has agreed to 10 and 14 June, and Bo has the apartment in between.
pub fn add_trio_agreed_on_stay() -> Trio {
  trio = add_trio_with_june_stay()
  _ = trio.agree(june(1))
  trio
}
