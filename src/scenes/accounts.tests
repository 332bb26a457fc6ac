// The routes under /accounts, and PUT /capabilities.
import json
import tasks
import server/db { Schema }
import server/scenarios { Reply, TestClient, anonymous, kill, start }
import server/test_db
import ../access { Role }
import ../database
import ../main { with_server, with_server_on }
import ./helpers/calls { admin, holder_of, new_account, register, revoke_token, submit, with_token }
import ./helpers/replies { listed, saved_rows }

with main

test "only maintainers register accounts" {
  with_server(() => {
    body = `{"name":"pi","role":"machine"}`
    expect register("ann", :maintainer).post("/accounts", body).status() == 201
    expect register("rig").post("/accounts", body).status() == 403
    expect anonymous().post("/accounts", body).status() == 401
    expect with_token("guess", "no such token").post("/accounts", body).status() == 401
  })
}

test "a token stops working when it's replaced or revoked" {
  with_server(() => {
    first = register("ann", :maintainer)
    second = with_token("ann", admin().post("/accounts/2/token", "").text_at("token"))
    expect first.get("/accounts").status() == 401
    expect second.get("/accounts").json_at("items.1")
      == `{"id":2,"name":"ann","role":"maintainer","has_token":true,"capabilities":{}}`

    revoke_token(2)
    expect second.get("/accounts").status() == 401
    expect admin().get("/accounts").json_at("items.1.has_token") == "false"
    expect admin().delete("/accounts/3/token").status() == 404
  })
}

test "of two calls that replace their own token at once, only one succeeds" {
  with_server(() => {
    ann = register("ann", :maintainer).with_slow_body(400ms)
    replies = simulate(only: [], () => tasks.map_index(2, _ => ann.post("/accounts/2/token", `{}`)))

    by_status = replies.sorted_by(reply => reply.status())
    expect by_status.map(reply => reply.status()) == [201, 401]
    expect holder_of("ann", by_status[0]).get("/tests").status() == 200
  })
}

test "a retired machine is refused, and its runs stay" {
  with_server(() => {
    rig = register("rig")
    expect submit(rig, "a", "fail").status() == 201
    revoke_token(2)
    expect submit(rig, "b", "fail").status() == 401
    expect rig.put("/capabilities", `{}`).status() == 401
    expect listed("/runs?test=generic/475") == [1]
  })
}

test "a machine replaces its own capabilities, and no other's" {
  with_server(() => {
    (rig, _) = (register("rig"), register("pi"))
    expect rig.put("/capabilities", `{"cpu":["arm"]}`).status() == 204
    expect rig.put("/capabilities", `{"zip":["none","zstd"]}`).status() == 204
    expect rig.put("/capabilities", `{"zip":[""]}`).status() == 400
    expect admin().put("/capabilities", `{}`).status() == 403

    accounts = admin().get("/accounts")
    expect accounts.json_at("items.1.capabilities") == `{"zip":["none","zstd"]}`
    expect accounts.json_at("items.2.capabilities") == `{}`
  })
}

// ## The admin's token

// Whether each account is listed as having a token, in the order of their ids.
fn listed_has_token() -> List<Bool> {
  json.parse(admin().get("/accounts").body).at("items").items().map(it => it.at("has_token").bool())
}

test "the admin's token can't be replaced or revoked" {
  with_server(() => {
    lead = register("lead", :maintainer)
    _ = (register("helper", :maintainer), register("pi"))
    before = saved_rows()
    for caller in [admin(), lead] {
      for method in ["DELETE", "POST"] {
        reply = caller.call(method, "/accounts/1/token", "")
        expect reply.status() == 409
        expect reply.text_at("error").contains("change ADMIN_TOKEN and restart every copy")
        expect json.parse(reply.body).at("token").opt_text() is none
        expect saved_rows() == before
      }
    }

    expect listed_has_token() == [true; 4]
  })
}

const new_admin_token: Str = "the admin's token after a leak"

test "changing ADMIN_TOKEN and restarting replaces the admin's token, and no other" {
  with_server(() => {
    lead = register("lead", :maintainer)
    kill()
    Keys.put("ADMIN_TOKEN", new_admin_token.bytes)
    start([])

    expect admin().get("/tests").status() == 401
    expect with_token("admin", new_admin_token).get("/tests").status() == 200
    expect lead.get("/tests").status() == 200
  })
}

// An earlier version issued a token for the admin's account, and let `lead` register `helper`.
fn with_old_database(scene: fn()) {
  with_server_on(
    database.Migrations.steps,
    inserts: [
      "update account set token_hash = sha256('issued for the admin') where id = 1",
      """
        insert into account (name, role, token_hash) values
          ('lead', 'maintainer', sha256('issued for lead')),
          ('helper', 'maintainer', sha256('issued for helper')),
          ('pi', 'machine', sha256('issued for pi'))
        """,
    ],
    scene,
  )
}

test "of the tokens that an earlier version issued, only the one for the admin stops working" {
  with_old_database(() => {
    issued = with_token("admin", "issued for the admin")
    expect issued.get("/tests").status() == 401
    expect issued.post("/accounts", `{"name":"rack","role":"machine"}`).status() == 401

    expect admin().get("/tests").status() == 200
    for name in ["lead", "helper"] {
      expect with_token(name, "issued for {name}").get("/tests").status() == 200
    }

    expect submit(with_token("pi", "issued for pi"), "a", "pass").status() == 201
    expect listed_has_token() == [true; 4]
  })
}

// ## Who may manage whom

test "only the admin manages other maintainers, and a removed one's machines go on working" {
  with_server(() => {
    (lead, helper) = (register("lead", :maintainer), register("helper", :maintainer))
    pi = register("pi")
    spare = new_account("spare", :maintainer)

    // A maintainer can't keep a spare, or lock another out.
    expect helper.post("/accounts", spare).status() == 403
    expect helper.post("/accounts/2/token", "").status() == 403
    expect helper.delete("/accounts/2/token").status() == 403
    expect lead.get("/accounts").int_at("items.size") == 4

    // They manage machines, and a machine manages nobody.
    rack = holder_of("rack", helper.post("/accounts", new_account("rack", :machine)))
    new_pi = holder_of("pi", helper.post("/accounts/4/token", ""))
    expect helper.delete("/accounts/999/token").status() == 404
    expect submit(pi, "a", "pass").status() == 401
    expect new_pi.delete("/accounts/1/token").status() == 403
    expect new_pi.post("/accounts/4/token", "").status() == 403

    // Revoking their token ends the one that they replaced it with, and no machine's.
    new_helper = holder_of("helper", helper.post("/accounts/3/token", ""))
    expect helper.get("/tests").status() == 401
    expect new_helper.get("/tests").status() == 200
    revoke_token(3)
    expect new_helper.get("/tests").status() == 401
    for machine in [rack, new_pi] {
      expect submit(machine, "a", "pass").status() == 201
      expect machine.get("/tests").status() == 403
    }

    // Only the admin lets them back in.
    expect lead.post("/accounts/3/token", "").status() == 403
    expect listed_has_token() == [true, true, false, true, true]
    expect holder_of("helper", admin().post("/accounts/3/token", "")).get("/tests").status() == 200

    // A name doesn't make an admin.
    namesake = register("admin", :maintainer)
    expect namesake.post("/accounts", spare).status() == 403
    expect namesake.delete("/accounts/2/token").status() == 403
    revoke_token(6)
    expect namesake.get("/tests").status() == 401

    // A maintainer can leave.
    expect lead.delete("/accounts/2/token").status() == 204
    expect lead.get("/tests").status() == 401
  })
}

fn account_rows() -> List<List<Text?>> {
  test_db.rows("select account::text from account order by id")
}

test "each kind of caller may change just these tokens, and a refusal changes nothing" {
  set_time_limit(120s)
  (method, done) = each(("POST", 201), ("DELETE", 204))
  caller_at = each(0..3)
  with_server(() => {
    callers = [admin(), register("lead", :maintainer), register("pi")]
    for role in [Role.maintainer, :maintainer, :machine] { _ = register("other", role) }
    for id in [5, 6] { revoke_token(id) }

    // Each row has the answers to the admin, to lead and to pi.
    for (id, statuses) in [
      (1, [409, 409, 403]),    // the admin
      (3, [done, done, 403]),  // pi
      (4, [done, 403, 403]),   // another maintainer
      (5, [done, 403, 403]),   // a removed maintainer
      (6, [done, done, 403]),  // a retired machine
      (7, [404, 404, 403]),
      (0, [404, 404, 403]),
      (2, [done, done, 403]),  // lead, whose token this ends
    ] {
      before = account_rows()
      reply = callers[caller_at].call(method, "/accounts/{id}/token", "")
      expect reply.status() == statuses[caller_at]
      for at, row in account_rows() {
        expect row == before[at] or (at + 1 == id and reply.status() == done)
      }
    }
  })
}

test "a maintainer is told what only the admin can do" {
  with_server(() => {
    (lead, _) = (register("lead", :maintainer), register("helper", :maintainer))
    before = account_rows()
    for reply in [
      lead.post("/accounts", new_account("spare", :maintainer)),
      lead.post("/accounts/3/token", ""),
      lead.delete("/accounts/3/token"),
    ] {
      expect reply.status() == 403
      expect reply.text_at("error").starts_with("Only the admin can")
    }

    expect account_rows() == before
  })
}

test "two maintainers who revoke each other's tokens at once are both refused" {
  with_server(() => {
    maintainers = ["ann", "bob"].map(name => register(name, :maintainer))
    replies = simulate(only: [], () => tasks.map_index(2, i => {
      maintainers[i].with_slow_body(400ms).call("DELETE", "/accounts/{3 - i}/token", `{}`)
    }))

    expect replies.map(reply => reply.status()) == [403, 403]
    for maintainer in maintainers { expect maintainer.get("/tests").status() == 200 }
  })
}

// ## Histories of tokens

data Issued {
  client: TestClient,
  account_id: Int,
  obtained_by: Int = 1,    // The account that asked for it.
  is_ended: Bool = false,  // Whether a reply has said that it was revoked or replaced.
}

// It picks one of the tokens, or one of the accounts, that there are so far.
type Pick = Int where 0 <= it < 20

type TokenChange = register(Role) | replace(Pick) | revoke(Pick)
data TokenCall { token: Pick, change: TokenChange }
type TokenCalls = List<TokenCall> where it.size <= 8

// Every token that there has been. It believes each reply, and doesn't know who may do what.
type Tokens { issued: List<Issued>, account_count: Int }

fn Tokens.new() -> Tokens {
  clients = [
    admin(),
    register("lead", :maintainer),
    register("helper", :maintainer),
    register("pi"),
  ]
  Tokens {
    issued: List.filled_by(clients.size, at => Issued { client: clients[at], account_id: at + 1 }),
    account_count: clients.size,
  }
}

fn Tokens.send(edit self, call: TokenCall) {
  caller = @issued[call.token % @issued.size]
  match call.change {
    :register(role) => {
      reply = caller.client.post("/accounts", new_account("admin", role))
      if reply.status() != 201 { return }
      @account_count += 1
      @add(reply, reply.int_at("id"), caller.account_id)
    }
    :replace(account) => {
      id = account % @account_count + 1
      reply = caller.client.post("/accounts/{id}/token", "")
      if reply.status() != 201 { return }
      @end(id)
      @add(reply, id, caller.account_id)
    }
    :revoke(account) => {
      id = account % @account_count + 1
      if caller.client.delete("/accounts/{id}/token").status() == 204 { @end(id) }
    }
  }
}

fn Tokens.add(edit self, reply: Reply, account_id: Int, obtained_by: Int) {
  @issued.push(Issued { client: holder_of("token {@issued.size}", reply), account_id, obtained_by })
}

fn Tokens.end(edit self, account_id: Int) {
  for edit token in @issued {
    if token.account_id == account_id { token.is_ended = true }
  }
}

test "in any history, a token works until it's reported revoked or replaced" (calls: TokenCalls) {
  set_time_limit(120s)
  with_server(() => {
    var tokens = Tokens()
    for call in calls { tokens.send(call) }

    for token in tokens.issued {
      expect (token.client.get("/tests").status() == 401) == token.is_ended
    }

    expect listed_has_token() == List.filled_by(tokens.account_count, at => {
      tokens.issued.any(token => token.account_id == at + 1 and not token.is_ended)
    })
  })
}

test "in any history, a removed maintainer is left with no way in" (calls: TokenCalls) {
  set_time_limit(120s)
  with_server(() => {
    var tokens = Tokens()
    for call in calls {
      // The maintainer who's to be removed tries each change first, with their latest token.
      latest =
        tokens.issued.find_last_where(token => token.account_id == 2) else panic("lead has one")
      tokens.send(TokenCall { ..call, token: latest })
      tokens.send(call)
    }

    // Anyone but the admin who gets a token for another account has got a machine's.
    accounts = admin().get("/accounts")
    for token in tokens.issued {
      if token.obtained_by == 1 or token.obtained_by == token.account_id { continue }
      expect accounts.text_at("items.{token.account_id - 1}.role") == "machine"
    }

    revoke_token(2)
    for token in tokens.issued.filter(token => token.account_id == 2 or token.obtained_by == 2) {
      refusal = if token.is_ended or token.account_id == 2 { 401 } else { 403 }
      expect token.client.get("/tests").status() == refusal
      expect token.client.post("/accounts/4/token", "").status() == refusal
    }
  })
}
