// Each household, or its agent, says when it can close and follows its chain.
import error
import json { Json }
import sql { Row }
import server/db { Page, Tx }
import server/http { SignedIn, Staff }
import server/owned
import server/verbs { Verbs }
import ./access { Role }
import ./apartment_routes { Stay }
import ./terms { Terms }
import ./views { ChainView }
import ./writing

pub fn add_routes(edit router: http.Router<Text>) {
  router.change("PUT /households/:id/accounts/:account_id", add_account)
  router.change("DELETE /households/:id/accounts/:account_id", remove_account)
  router.read("GET /households", list_own)
  router.query("GET /households/:id", show_own)
  router.change("PATCH /households/:id/terms", change_terms)
}

// ## Who speaks for a household

data AccountRow is Row { id: Int, role: Role }
data Named is Json, Row { id: Int, name: Text }

// Staff can't be added, so that what a household agreed to comes from the household.
fn add_account(staff: Staff<Text>, edit tx: Tx, id: Int, account_id: Int) {
  _ = error.found(tx.find<Named>(access.households(staff), id))
  account = error.found(tx.find<AccountRow>(access.accounts(staff), account_id))
  if account.role is :staff { fail error.conflict(code: "not_a_member") }
  tx.execute("""
    insert into {access.speakers(staff)} (household_id, account_id) values ({id}, {account_id})
    on conflict do nothing
    """)
}

fn remove_account(staff: Staff<Text>, edit tx: Tx, id: Int, account_id: Int) {
  tx.must_change(
    "delete from {access.speakers(staff)} where household_id = {id} and account_id = {account_id}"
  )
}

// ## What a household sees and says

data OwnHousehold is Row { id: Int, chain_id: Int, name: Text, terms: Terms }
data HouseholdView { id: Int, name: Text, terms: Terms, guest_stay: Stay?, chain: ChainView }
HouseholdView is Json { writes_null = true }

fn list_own(member: SignedIn<Text>, paging: owned.Wanted<100>) -> Page<Named> {
  db.page<Named>(access.own_households(member), "id", paging.page())
}

// Someone else's household gets 404, as if it didn't exist.
fn show_own(member: SignedIn<Text>, edit tx: Tx, id: Int) -> HouseholdView {
  own = error.found(tx.find<OwnHousehold>(access.own_households(member), id))
  chain = views.for_household(member, edit tx, own.chain_id, id)
  guest_stay = tx.one<Stay>("select * from {access.own_stays(member)} where household_id = {id}")
  HouseholdView { id, name: own.name, terms: own.terms, guest_stay, chain }
}

// This is a patch, so that a household and its agent don't overwrite each other's fields.
fn change_terms(member: SignedIn<Text>, edit tx: Tx, id: Int, patch: http.Patch<Terms>) -> Terms {
  own = error.found(tx.find<OwnHousehold>(access.own_households(member), id))
  var terms = patch.applied_to(own.terms)
  if terms.own_nights > terms.max_nights {
    fail error.bad_request("own_nights can't be more than max_nights")
  }

  terms.available_dates = Set.of(terms.available_dates).keys().sorted()
  writing.change(edit tx, own.chain_id, (same, permit) => {
    same.save(access.writable_own_households(member, permit), own, OwnHousehold {
      ..copy own,
      terms,
    })
  })

  terms
}
