// These tests run the real server beside an empty database, on a simulated network and clock.
import json
import keys { FakeKeys }
import server/db { Schema }
import server/scenarios { TestClient, anonymous, as_user }
import server/test_db

with scenarios

const admin_token: Str = "the admin's token for tests"

// The test database accepts any client, so its password is empty.
with Keys, KeyChecks =
  FakeKeys.with_keys([("DATABASE_URL", "".bytes), ("ADMIN_TOKEN", admin_token.bytes)])

fn with_server(scene: fn()) { test_db.run(main, database.Migrations.steps, scene) }

fn with_token(name: Str, token: Str) -> TestClient {
  as_user(name).with_header("authorization", "Bearer {token}")
}

fn admin() -> TestClient { with_token("admin", admin_token) }

fn register(name: Str, role: Role = :machine) -> TestClient {
  body = json.object().put("name", name).put("role", role).finish()
  with_token(name, admin().post("/accounts", body).text_at("token"))
}

// ## Accounts

test "only maintainers register accounts" {
  with_server(() => {
    body = `{"name":"pi","role":"machine"}`
    expect register("ann", :maintainer).post("/accounts", body).status() == 201
    expect register("rig").post("/accounts", body).status() == 403
    expect anonymous().post("/accounts", body).status() == 401
    expect with_token("guess", "no such token").post("/accounts", body).status() == 401
  })
}

test "a token stops working when it's replaced or revoked" {
  with_server(() => {
    first = register("ann", :maintainer)
    second = with_token("ann", admin().post("/accounts/2/token", "").text_at("token"))
    expect first.get("/accounts").status() == 401
    expect second.get("/accounts").json_at("items.1")
      == `{"id":2,"name":"ann","role":"maintainer","has_token":true}`

    expect admin().delete("/accounts/2/token").status() == 204
    expect second.get("/accounts").status() == 401
    expect admin().get("/accounts").json_at("items.1.has_token") == "false"
    expect admin().delete("/accounts/3/token").status() == 404
  })
}
