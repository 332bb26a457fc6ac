// Maintainers register machines and other maintainers, and hand out their tokens.
import json { Json }
import server/auth
import server/db { Tx }
import server/http
import server/row
import server/verbs { Verbs }
import ./access { Maintainer, Role }

pub fn add_routes(edit router: http.Router<Text>) { router.change("POST /accounts", add_account) }

type AccountName = Text where 1 <= it.char_count() <= 100

data NewAccount is Json { name: AccountName, role: Role }

fn add_account(maintainer: Maintainer, edit tx: Tx, new: NewAccount) -> http.Response {
  token = auth.new_token()
  id = row.required(tx.execute_one<Int>("""
    insert into {access.accounts(maintainer)} (name, role, token_hash)
    values ({new.name}, {new.role}, {token.hash}) returning id
    """))

  http.json(201, json.object().put("id", id).finish()).with_token("token", token)
}
