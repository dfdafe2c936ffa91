// The requests that staff send. Each returns its reply, and leaves the test to check it.
import json
import server/scenarios { Reply, TestClient, as_user }
import ./dates { june, stay_json }

pub const admin_token: Str = "the admin's token for tests"

pub fn client() -> TestClient {
  as_user("admin").with_header("authorization", "Bearer {admin_token}")
}

// ## Accounts

pub fn add_account(name: Str, role: Str) -> Reply {
  client().post("/accounts", json.object().put("name", name).put("role", role).finish())
}

pub fn issue_token(account_id: Int) -> Reply { client().post("/accounts/{account_id}/token", "") }

pub fn add_speaker(household_id: Int, account_id: Int) -> Reply {
  client().put("/households/{household_id}/accounts/{account_id}", "")
}

// ## Chains

pub fn add_chain(resident: Str) -> Reply {
  body = json.object()
    .put("resident", resident)
    .put("home_to_sell", "{resident}'s house")
    .put("unit", "{resident}'s cottage")
    .put("unit_ready_on", june(1))
    .put("price_cents", 11_100_000)
  client().post("/chains", body.finish())
}

pub fn add_buyer(sale_id: Int, name: Str, price_cents: Int, has_home: Bool) -> Reply {
  home = if has_home { json.quote("{name}'s house") } else { "null" }
  body = "\{\"name\":{json.quote(name)},\"price_cents\":{price_cents},\"home_to_sell\":{home}}"
  client().post("/sales/{sale_id}/buyer", body)
}

pub fn get_chain(chain_id: Int) -> Reply { client().get("/chains/{chain_id}") }

pub fn list_chains() -> Reply { client().get("/chains") }

// ## Corrections and withdrawals

pub fn set_unit_date(chain_id: Int, date: Str) -> Reply {
  client().patch("/chains/{chain_id}", json.object().put("unit_ready_on", date).finish())
}

pub fn correct_sale(sale_id: Int, changes: Str) -> Reply {
  client().patch("/sales/{sale_id}", changes)
}

pub fn rename(household_id: Int, name: Str) -> Reply {
  client().patch("/households/{household_id}", json.object().put("name", name).finish())
}

pub fn add_sale(household_id: Int) -> Reply {
  client().post("/households/{household_id}/sale", `{"home_to_sell":"A flat"}`)
}

pub fn remove_sale(sale_id: Int) -> Reply { client().delete("/sales/{sale_id}") }

pub fn withdraw_buyer(sale_id: Int) -> Reply { client().delete("/sales/{sale_id}/buyer") }

pub fn remove_chain(chain_id: Int) -> Reply { client().delete("/chains/{chain_id}") }

// ## Agreements and closings

pub fn propose(chain_id: Int, not_before: Str) -> Reply {
  body = json.object().put("not_before", not_before).finish()
  client().post("/chains/{chain_id}/agreement", body)
}

pub fn call_off(chain_id: Int) -> Reply { client().delete("/chains/{chain_id}/agreement") }

// `has_happened` is only sent if it's true.
pub fn close(sale_id: Int, on: Str, has_happened: Bool = false) -> Reply {
  usual = json.object().put("on", on)
  body = if has_happened { usual.put("has_happened", true).finish() } else { usual.finish() }
  client().post("/sales/{sale_id}/closing", body)
}

pub fn reopen(sale_id: Int) -> Reply { client().delete("/sales/{sale_id}/closing") }

// ## The guest apartment

pub fn lend(household_id: Int, check_in: Str, check_out: Str) -> Reply {
  client().put("/households/{household_id}/guest-stay", stay_json(check_in, check_out))
}

pub fn release(household_id: Int) -> Reply {
  client().delete("/households/{household_id}/guest-stay")
}

pub fn release_unused() -> Reply { client().post("/guest-apartment/release-unused", "") }

pub fn list_stays() -> Reply { client().get("/guest-apartment/stays") }

pub fn list_offers() -> Reply { client().get("/guest-apartment/offers") }
