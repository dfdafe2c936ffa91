// Runs the real server beside an empty database, on a simulated network and clock.
import keys { FakeKeys }
import sql
import server/db { Schema }
import server/scenarios { Reply }
import server/test_db
import /src/database
import /src/main
import ./dates { june, move_clock_to }
import ./staff

// The test database accepts any client, so its password is empty.
pub fn fake_keys() -> FakeKeys {
  FakeKeys.with_keys([("DATABASE_URL", "".bytes), ("ADMIN_TOKEN", staff.admin_token.bytes)])
}

// Every scene begins on 1 June 2027, just after 09:00 UTC.
pub fn with_server(scene: fn()) {
  test_db.run(main.main, database.Migrations.steps, () => {
    move_clock_to(june(1))
    scene()
  })
}

// Returns the code of a 409.
pub fn conflict_in(reply: Reply) -> Text {
  expect reply.status() == 409
  reply.text_at("code")
}

// Sends a statement straight to the database, and returns why it was refused, if it was.
pub fn refusal_of(statement: sql.Statement) -> Text? {
  with db.Pool = db.new_pool(), db.Db = test_db.of_scene() {
    db.transaction(tx => tx.execute(statement)) catch e { return e.detail() }
  }

  none
}
