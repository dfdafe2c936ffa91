import tasks
import server/db { Schema }
import server/scenarios { anonymous }
import server/test_db
import ./scenes { add_buyer, add_chain, add_member, add_trio, staff }

with scenarios
with Keys, KeyChecks = scenes.fake_keys()

fn with_server(scene: fn()) { test_db.run(main, database.Migrations.steps, scene) }

// ## Accounts

test "only staff hand out tokens, and a new token ends the last one" {
  with_server(() => {
    ann = add_member("ann")
    path = "/accounts/{ann.id}/token"
    expect anonymous().post(path, "").status() == 401
    expect ann.client.post(path, "").status() == 403
    expect staff().post(path, "").status() == 201
    expect ann.client.post(path, "").status() == 401
  })
}

// ## Recording sales

test "a new resident waits for a buyer for her house" {
  with_server(() => {
    ann = add_chain("Ann")
    shown = staff().get("/chains/{ann.int_at("id")}")
    expect shown.text_at("status") == "blocked"
    expect shown.json_at("hold_up") == `{"sale_id":2,"reason":"no_buyer","property":"Ann's house"}`
    expect staff().get("/chains/99").status() == 404
    expect add_member("Bo").client.get("/chains/{ann.int_at("id")}").status() == 403
  })
}

test "staff see a chain's sales in the order in which they have to close" {
  with_server(() => {
    shown = add_trio().shown()
    for at, property in ["Bo's house", "Ann's house", "Ann's cottage"] {
      expect shown.text_at("sales.{at}.details.property") == property
    }

    expect shown.int_at("sales.0.details.price_cents") == 33_300_000
    expect shown.text_at("households.0.name") == "Cy"
    expect staff().get("/chains").json_at("items.0") == shown.body
  })
}

test "staff have to say whether a buyer has a home to sell" {
  with_server(() => {
    path = "/sales/{add_chain("Ann").int_at("sale_id")}/buyer"
    expect staff().post(path, `{"name":"Bo","price_cents":1}`).status() == 400
    expect staff().post(path, `{"name":" ","price_cents":1,"home_to_sell":null}`).status() == 400
    expect staff().post(path, `{"name":"Bo","price_cents":-1,"home_to_sell":null}`).status() == 400
    expect staff().post(path, `{"name":"Bo","price_cents":1,"home_to_sell":null}`).status() == 201
  })
}

test "when two buyers are recorded at once, only one gets the house" {
  with_server(() => {
    sale_id = add_chain("Ann").int_at("sale_id")
    statuses = tasks.map_index(2, i => add_buyer(sale_id, "Bo {i}", 1, has_home: true).status())
    expect statuses.sorted() == [201, 409]
    expect staff().get("/chains/1").int_at("households.size") == 2
  })
}

// This runs many times, and loses a different reply inside `simulate` each time.
test "a retry doesn't record a resident twice, even if a reply is lost" {
  with_server(() => {
    client = staff().with_header("idempotency-key", "k")
    body = `{"resident":"Ann","home_to_sell":"1 Elm","unit":"A","unit_ready_on":"2027-03-01"}`
    _ = simulate(only: [:lost_reply], () => client.post("/chains", body))
    expect client.post("/chains", body).status() == 201
    expect staff().get("/chains").int_at("items.size") == 1
  })
}
