// Tokens, and who speaks for a household.
import keys { KeyChecks }
import server/scenarios { anonymous }
import ./support/people { add_member, add_trio }
import ./support/server { fake_keys, with_server }
import ./support/staff

with scenarios
with Keys, KeyChecks = fake_keys()

test "only staff hand out tokens, and a new token ends the last one" {
  with_server(() => {
    ann = add_member("ann")
    path = "/accounts/{ann.id}/token"
    expect anonymous().post(path, "").status() == 401
    expect ann.client.post(path, "").status() == 403
    expect staff.issue_token(ann.id).status() == 201
    expect ann.client.post(path, "").status() == 401
  })
}

test "a staff account's token is ended by issuing another, even the first account's" {
  with_server(() => {
    added = staff.add_account("Di", "staff")
    for id in [added.int_at("id"), 1] {
      holder = people.with_token("holder", staff.issue_token(id).text_at("token"))
      expect holder.get("/chains").status() == 200
      expect staff.issue_token(id).status() == 201
      expect holder.get("/chains").status() == 401
    }
  })
}

test "an account's name may have 100 characters, however many bytes they take" {
  with_server(() => {
    expect staff.add_account("é".repeat(100), "member").status() == 201
    refused = staff.add_account("é".repeat(101), "member")
    expect refused.status() == 400 and refused.text_at("field") == "name"
  })
}

test "only a household's own accounts speak for it, and only until they're removed" {
  with_server(() => {
    (trio, agent) = (add_trio(), add_member("agent"))
    (path, ready) = ("/households/{trio.bo.id}", `{"is_ready":true}`)
    for other in [trio.ann.member.client, agent.client, staff.client()] {
      expect other.get(path).status() == 404 and other.patch("{path}/terms", ready).status() == 404
    }

    expect agent.client.put("{path}/accounts/{agent.id}", "").status() == 403
    expect staff.add_speaker(trio.bo.id, 1).text_at("code") == "not_a_member"
    expect staff.add_speaker(trio.bo.id, agent.id).status() == 204
    expect trio.shown().int_at("households.1.account_ids.1") == agent.id
    expect agent.client.get("/households").json_at("items") == `[{"id":2,"name":"Bo"}]`
    expect agent.client.patch("{path}/terms", ready).status() == 200

    expect staff.client().delete("{path}/accounts/{agent.id}").status() == 204
    expect agent.client.get(path).status() == 404
    expect agent.client.patch("{path}/terms", ready).status() == 404
  })
}
