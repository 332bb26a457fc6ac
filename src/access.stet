// Who is calling, and which rows they may reach. A statement takes each table from one of these
// functions, so a handler can't forget the rule.

import error
import json { Json }
import keys
import sql { Row }
import server/auth
import server/http { SignedIn, Staff }
import server/rate
import server/tables
import server/verbs

// ## Callers

// In order of rank, since the library knows a role by its number.
pub type Role = machine | maintainer
pub Role is Json
pub Role is Row

pub type Maintainer = Staff<Text>

pub check Machine { owner: auth.Owner }

// This bounds how fast one volunteer can fill the database.
const machine_rate = rate.Rate { name: "machine", n: 200_000, per: 24h }

pub Machine is verbs.Caller<Text> {
  checks = ["machine"]

  fn enter(by: SignedIn<Text>, _request: http.Request) { rate.enforce(machine_rate, by.id) }

  fn admit(take by: SignedIn<Text>, _given: (), edit _tx: verbs.NoDatabase) -> Machine {
    if by.role != Int(Role.machine) { fail error.forbidden("Only a machine can do that.") }
    Machine { owner: by.owner() }
  }
}

// The first migration adds this account, which is a maintainer's.
const admin_id: Str = "1"

data TokenOwner is Row { id: Int, role: Role }

// The admin's token is a setting. Every other is stored, as its hash.
pub fn sign_in(request: http.SignInRequest, admin_token: keys.Key) -> auth.SignIn<Text> {
  proof = auth.verify_key("ADMIN_TOKEN", request.bearer(), admin_token) catch e {
    return auth.key_unavailable(e)
  }

  if proof is not none {
    return auth.by_proof_lookup(proof, _ => :found(copy admin_id, Int(Role.maintainer)))
  }

  auth.by_hash(request.bearer(), hash => {
    owner = Accounts.whole().find_by_token<TokenOwner>("token_hash", hash) else return :unknown
    :found("{owner.id}", Int(owner.role))
  })
}

// ## Tables

pub type Accounts {}

Accounts is tables.OfMember {
  name = "account"
  member_column = "id"
}

pub fn accounts(maintainer: Maintainer) -> sql.Writable<Accounts, sql.Everyone> {
  Accounts.whole().for_staff(maintainer)
}

pub fn own_account(machine: Machine) -> sql.Writable<Accounts> { Accounts.writable(machine.owner) }

pub type Tests {}

Tests is tables.Shared {
  name = "test"
  fixed = ["name"]
}

pub fn tests(_maintainer: Maintainer) -> sql.Rows<Tests> { Tests.rows().read_only() }

// A machine adds a test by naming it in a run.
pub fn tests_to_add_to(_machine: Machine) -> sql.Writable<Tests, sql.Everyone> { Tests.rows() }

pub type Runs {}

Runs is tables.OfMember {
  name = "run"
  member_column = "machine_id"
}

pub fn own_runs(machine: Machine) -> sql.Writable<Runs> { Runs.writable(machine.owner) }

pub fn runs(maintainer: Maintainer) -> sql.Rows<Runs> {
  Runs.whole().for_staff(maintainer).read_only()
}
