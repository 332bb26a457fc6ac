// The calls by which a scene registers accounts, changes their tokens and submits runs.
import json
import server/scenarios { Reply, TestClient, as_user }
import ../../access { Role }
import ../../main { admin_token }
import ../../samples { settings_of }

pub fn with_token(name: Str, token: Str) -> TestClient {
  as_user(name).with_header("authorization", "Bearer {token}")
}

pub fn admin() -> TestClient { with_token("admin", admin_token) }

pub fn new_account(name: Str, role: Role) -> Text {
  json.object().put("name", name).put("role", role).finish()
}

// Returns the new account's token.
pub fn new_token(name: Str, role: Role) -> Text {
  admin().post("/accounts", new_account(name, role)).text_at("token")
}

pub fn register(name: Str, role: Role = :machine) -> TestClient {
  with_token(name, new_token(name, role))
}

// Returns a client with the token that a reply hands out.
pub fn holder_of(name: Str, reply: Reply) -> TestClient {
  expect reply.status() == 201
  with_token(name, reply.text_at("token"))
}

// This retires a machine, or removes a maintainer.
pub fn revoke_token(id: Int) {
  expect admin().delete("/accounts/{id}/token").status() == 204
}

// This replaces the account's token, or brings it back if it had none.
pub fn give_token(id: Int) {
  expect admin().post("/accounts/{id}/token", `{}`).status() == 201
}

// `run` is a line such as "fail cpu=arm size=4096".
pub fn submit(machine: TestClient, key: Str, run: Str, test_name: Str = "generic/475") -> Reply {
  (outcome, settings) = run.cut(' ')
  body = json.object().put("test", test_name).put("key", key).put("outcome", outcome)
  machine.post("/runs", body.put("settings", settings_of(settings else "")).finish())
}

pub fn submit_all(runs: [Str]) {
  rig = register("rig")
  for at, run in runs { expect submit(rig, "run {at}", run).status() == 201 }
}
