// Helpers for the tests that run the real server beside an empty database, on a simulated network
// and clock.
import json
import keys { FakeKeys }
import server/scenarios { TestClient, as_user }

const admin_token: Str = "the admin's token for tests"

// The test database accepts any client, so its password is empty.
pub fn fake_keys() -> FakeKeys {
  FakeKeys.with_keys([("DATABASE_URL", "".bytes), ("ADMIN_TOKEN", admin_token.bytes)])
}

fn with_token(name: Str, token: Str) -> TestClient {
  as_user(name).with_header("authorization", "Bearer {token}")
}

pub fn staff() -> TestClient { with_token("admin", admin_token) }

pub data Member { id: Int, client: TestClient }

pub fn add_member(name: Str) -> Member {
  body = json.object().put("name", name).put("role", "member").finish()
  id = staff().post("/accounts", body).int_at("id")
  Member { id, client: with_token(name, staff().post("/accounts/{id}/token", "").text_at("token")) }
}
