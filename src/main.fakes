// Runs the real server beside an empty database, on a simulated network and clock. The tests that
// do so are in src/scenes, and each of those files says `with main` to get these providers.
import keys { FakeKeys }
import sql { Sql }
import server/db { Schema }
import server/scenarios
import server/test_db

with scenarios

pub const admin_token: Str = "the admin's token for tests"

// The test database accepts any client, so its password is empty.
with Keys, KeyChecks =
  FakeKeys.with_keys([("DATABASE_URL", "".bytes), ("ADMIN_TOKEN", admin_token.bytes)])

pub fn with_server(scene: fn()) { test_db.run(main, database.Migrations.steps, scene) }

// Starts it on the database that an earlier version left, which had run these steps.
pub fn with_server_on(steps: [db.Step], inserts: [Sql], scene: fn()) {
  test_db.run(main, steps, inserts: inserts, scene)
}
