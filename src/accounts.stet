// Maintainers register machines, and the admin registers maintainers. Each account gets a token,
// and each machine says what it's able to try.
import json { Json }
import sql { Row }
import server/auth
import server/db { Page, Tx }
import server/http
import server/owned
import server/row
import server/verbs { Verbs }
import ./access { Identity, Machine, Maintainer, Manager, Role, admin_id }
import ./reads
import ./runs { Capabilities }

pub fn add_routes(edit router: http.Router<Identity>) {
  router.change("POST /accounts", add_account)
  reads.add(edit router, "GET /accounts", list_accounts)
  router.change("POST /accounts/:id/token", replace_token)
  router.change("DELETE /accounts/:id/token", revoke_token)
  router.change("PUT /capabilities", set_capabilities)
}

type AccountName = Text where 1 <= it.char_count() <= 100

data NewAccount is Json { name: AccountName, role: Role }

fn add_account(manager: Manager, edit tx: Tx, new: NewAccount) -> http.Response {
  token = auth.new_token()
  id = row.required(tx.execute_one<Int>("""
    insert into {access.accounts_to_add_to(manager, new.role)} (name, role, token_hash)
    values ({new.name}, {new.role}, {token.hash}) returning id
    """))

  http.json(201, json.object().put("id", id).finish()).with_token("token", token)
}

data Account is Json, Row {
  id: Int,
  name: Text,
  role: Role,
  has_token: Bool,
  capabilities: json.AsText<Capabilities>,
}

fn list_accounts(maintainer: Maintainer, paging: owned.Wanted<100>) -> Page<Account> {
  rows: sql.Rows<Account> = """
    select id, name, role, id = {admin_id} or token_hash is not null as has_token, capabilities
    from {access.accounts(maintainer)}
    """
  db.page<Account>(rows, "id", paging.page())
}

// The account's last token stops working.
fn replace_token(manager: Manager, edit tx: Tx, id: Int) -> http.Response {
  token = auth.new_token()
  account = access.account_to_change(edit tx, manager, id)
  tx.must_change("update {account} set token_hash = {token.hash}")
  http.json_with_token(201, "token", token)
}

// This is how a machine is retired. The account stays, since its runs name it.
fn revoke_token(manager: Manager, edit tx: Tx, id: Int) {
  account = access.account_to_change(edit tx, manager, id)
  tx.must_change("update {account} set token_hash = null")
}

fn set_capabilities(machine: Machine, edit tx: Tx, capabilities: Capabilities) {
  tx.must_change(
    "update {access.own_account(machine)} set capabilities = {json.AsText(capabilities)}"
  )
}
