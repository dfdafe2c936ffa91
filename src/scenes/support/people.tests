// The households in a scene, and the requests that they send.
import json
import server/scenarios { Reply, TestClient, as_user }
import ./dates { july, june }
import ./staff

pub fn with_token(name: Str, token: Str) -> TestClient {
  as_user(name).with_header("authorization", "Bearer {token}")
}

pub data Member { id: Int, client: TestClient }

pub fn add_member(name: Str) -> Member {
  id = staff.add_account(name, "member").int_at("id")
  Member { id, client: with_token(name, staff.issue_token(id).text_at("token")) }
}

// ## One household

// A household, with the sale in which it's the buyer.
pub data Party { id: Int, purchase_id: Int, member: Member }

// Gives the household that staff have just added a member to speak for it.
pub fn party(name: Str, added: Reply, purchase_id: Int) -> Party {
  (id, member) = (added.int_at("household_id"), add_member(name))
  expect staff.add_speaker(id, member.id).status() == 204
  Party { id, purchase_id, member }
}

pub fn Party.shown(self) -> Reply { @member.client.get("/households/{@id}") }

pub fn Party.set_terms(self, changes: Str) -> Reply {
  @member.client.patch("/households/{@id}/terms", changes)
}

pub fn Party.list_dates(self, days: [Text]) -> Reply {
  @set_terms(json.object().put("available_dates", days).finish())
}

pub fn terms_json(is_ready: Bool, days: [Text], max_nights: Int, own_nights: Int) -> Text {
  json.object()
    .put("is_ready", is_ready)
    .put("available_dates", days)
    .put("max_nights", max_nights)
    .put("own_nights", own_nights)
    .finish()
}

// Sets all of its terms, and expects them to be accepted.
pub fn Party.set_ready_on(self, days: [Text], max_nights: Int = 0, own_nights: Int = 0) {
  expect @set_terms(terms_json(true, days, max_nights, own_nights)).status() == 200
}

pub fn Party.accept(self, agreement_id: Int) -> Reply {
  body = json.object().put("agreement_id", agreement_id).finish()
  @member.client.post("/households/{@id}/acceptance", body)
}

// ## A chain of three

// Cy has nothing to sell, and buys Bo's house. Bo buys Ann's, and Ann moves into the village.
pub data Trio { id: Int, ann: Party, bo: Party, cy: Party }

// Cy lists the days on which Bo can sell, Ann those on which he can buy, and Bo all of them. Only
// Bo agrees to any nights.
pub data TrioTerms {
  bo_sells_on: List<Text>,
  bo_buys_on: List<Text>,
  max_nights: Int = 0,
  own_nights: Int = 0,
}

pub fn all_on(days: List<Text>) -> TrioTerms { TrioTerms { bo_sells_on: days, bo_buys_on: days } }

// No dates work unless Bo has the apartment from 1 to 5 June.
pub const gap = TrioTerms { bo_sells_on: [june(1)], bo_buys_on: [june(5)], max_nights: 7 }

// Everyone waits for 20 July unless Bo has the apartment from 10 to 14 June.
pub const gap_or_july = TrioTerms {
  bo_sells_on: [june(10), july(20)],
  bo_buys_on: [june(14), july(20)],
  max_nights: 7,
}

// Like `gap_or_july`, but everyone can also close on 2 June.
pub const early_or_gap = TrioTerms {
  bo_sells_on: [june(2), june(10), july(20)],
  bo_buys_on: [june(2), june(14), july(20)],
  max_nights: 7,
}

// Bo sells on 1 June. He can wait by himself until the 5th, but not until the 12th.
pub const own_wait = TrioTerms {
  bo_sells_on: [june(1)],
  bo_buys_on: [june(5), june(12)],
  max_nights: 4,
  own_nights: 4,
}

// Everyone is ready on these terms, or nobody is if there are none. `family` ends each name.
pub fn add_trio(terms: TrioTerms? = none, family: Str = "") -> Trio {
  ann = staff.add_chain("Ann{family}")
  bo = staff.add_buyer(ann.int_at("sale_id"), "Bo{family}", 22_200_000, has_home: true)
  cy = staff.add_buyer(bo.int_at("sale_id"), "Cy{family}", 33_300_000, has_home: false)
  trio = Trio {
    id: ann.int_at("id"),
    ann: party("Ann{family}", ann, ann.int_at("move_in_id")),
    bo: party("Bo{family}", bo, ann.int_at("sale_id")),
    cy: party("Cy{family}", cy, bo.int_at("sale_id")),
  }

  if terms is some(given) {
    trio.cy.set_ready_on(given.bo_sells_on)
    trio.bo.set_ready_on(given.bo_sells_on + given.bo_buys_on, given.max_nights, given.own_nights)
    trio.ann.set_ready_on(given.bo_buys_on)
  }

  trio
}

pub fn Trio.shown(self) -> Reply { staff.get_chain(@id) }

pub fn Trio.agreement_state(self) -> Text { @shown().text_at("agreement.state") }

// Lends Bo the apartment, and closes the sale of his house on the day that he checks in.
pub fn Trio.check_bo_in(self, check_in: Str, check_out: Str) {
  expect staff.lend(@bo.id, check_in, check_out).status() == 204
  expect staff.close(@cy.purchase_id, check_in).status() == 204
}

// Proposes dates, has everyone accept them, and returns the agreement's id.
pub fn Trio.agree(self, not_before: Str) -> Int {
  id = staff.propose(@id, not_before).int_at("id")
  for each_party in [@ann, @bo, @cy] { expect each_party.accept(id).status() == 204 }
  expect @agreement_state() == "agreed"
  id
}

// ## A longer chain

// Records a chain with one household for each name, and returns them in closing order. So the last
// is the resident, and the first has nothing to sell.
pub fn add_parties(names: [Str]) -> List<Party> {
  var parties = List<Party>(), sale_id = 0
  for at, name in reverse names {
    if parties.is_empty() {
      added = staff.add_chain(name)
      parties.push(party(name, added, added.int_at("move_in_id")))
      sale_id = added.int_at("sale_id")
    } else {
      added = staff.add_buyer(sale_id, name, 50_000_000 + at, has_home: at > 0)
      parties.push(party(name, added, sale_id))
      if at > 0 { sale_id = added.int_at("sale_id") }
    }
  }

  parties.reversed()
}
