// Who is calling, and which rows they may reach. A statement takes each table from one of these
// functions, so a handler can't forget the rule.

import error
import json { Json }
import keys
import sql { Row }
import server/auth
import server/db { Tx }
import server/http { SignedIn, Staff }
import server/rate
import server/tables
import server/verbs

// ## Signing in

// In order of rank, since the library knows a role by its number.
pub type Role = machine | maintainer
pub Role is Json
pub Role is Row

// The first migration adds this account, which is a maintainer's.
pub const admin_id = 1

// Who signed in, and with which stored token. ADMIN_TOKEN isn't stored, so it has no hash.
pub type Identity { account_id: Int, token_hash: [u8; 32]? }
  // No stored token signs in as the admin, and nobody else signs in without one.
  claim (@account_id == admin_id) == (@token_hash is none)

fn id_of(identity: Identity) -> Text { "{identity.account_id}" }

const admin_identity = Identity { account_id: admin_id, token_hash: none }

data TokenOwner is Row { id: Int, role: Role }

// The admin's token is a setting. Every other is stored, as its hash.
pub fn sign_in(request: http.SignInRequest, admin_token: keys.Key) -> auth.SignIn<Identity> {
  proof = auth.verify_key("ADMIN_TOKEN", request.bearer(), admin_token) catch e {
    return auth.key_unavailable(e)
  }

  if proof is not none {
    return auth.by_proof_lookup_with_id(
      proof,
      _ => :found(admin_identity, Int(Role.maintainer)),
      id_of,
    )
  }

  auth.by_hash_with_id(request.bearer(), find_owner, id_of)
}

fn find_owner(hash: [u8; 32]) -> auth.LookupResult<Identity> {
  claim if succeeds and result is :found(identity, _) { identity.account_id != admin_id }

  owner = Accounts.whole().find_by_token<TokenOwner>("token_hash", hash) else return :unknown

  // An older database may hold a token that was issued for the admin's account.
  if owner.id == admin_id { return :unknown }
  :found(Identity { account_id: owner.id, token_hash: hash }, Int(owner.role))
}

// Any maintainer who has signed in. That's enough to read. To write, they have to be a `Manager`.
pub type Maintainer = Staff<Identity>

// ## The second look at a token
// `sign_in` finds a token when a request's headers arrive, and it may be revoked or replaced before
// the body does. So a write looks again and holds the token, and a read with a body just looks.

// `find` runs the lookup, in a transaction or by itself.
fn confirm_token(
  caller: SignedIn<Identity>,
  find: fn(sql.Statement<Int>) -> Int? fails error.Error,
) {
  hash = caller.id.token_hash else return
  own = Accounts.readable(caller.owner())
  if find("select id from {own} where token_hash = {hash}") is none {
    fail error.new(401, "That token has been revoked or replaced.")
  }
}

// An account's own writes, and changes to its token, take turns in the order that they ask.
//
// It isn't a lock on the row, since the library may also call `admit` in a read-only transaction.
fn lock_account(edit tx: Tx, id: Int) {
  _ = tx.one<Int>("select 1 from pg_advisory_xact_lock(hashtextextended('account', {id}))")
}

// Keeps the token from being revoked or replaced until the commit.
fn hold_token(edit tx: Tx, caller: SignedIn<Identity>) {
  if caller.id.token_hash is not none { lock_account(edit tx, caller.id.account_id) }
  confirm_token(caller, lookup => tx.one<Int>(lookup))
}

// A maintainer whose read may still be arriving.
pub type Arriving { maintainer: Maintainer, has_body: Bool }

pub fn Arriving.new(take maintainer: Maintainer, request: http.Request) -> Arriving {
  Arriving { maintainer, has_body: request.has_body() }
}

// Call this once the whole request is in. It holds nothing, since the read may then finish.
pub fn Arriving.confirm(self) -> read Maintainer {
  if @has_body {
    confirm_token(http.caller_of_staff(@maintainer), lookup => db.one<Int>(lookup))
  }

  @maintainer
}

// ## Callers who write

// A maintainer who writes, and whose token is held until that's done.
pub check Manager { maintainer: Maintainer }

pub Manager is verbs.Caller<Identity> {
  checks = ["token"]

  fn admit(take by: Maintainer, _given: (), edit tx: Tx) -> Manager {
    hold_token(edit tx, http.caller_of_staff(by))
    Manager { maintainer: by }
  }
}

fn Manager.account_id(self) -> Int { @maintainer.id.account_id }

// A machine, whose token is held in the same way.
pub check Machine { owner: auth.Owner }

// This bounds how fast one volunteer can fill the database.
const machine_rate = rate.Rate { name: "machine", n: 200_000, per: 24h }

pub Machine is verbs.Caller<Identity> {
  checks = ["machine", "token"]

  fn enter(by: SignedIn<Identity>, _request: http.Request) {
    rate.enforce(machine_rate, id_of(by.id))
  }

  fn admit(take by: SignedIn<Identity>, _given: (), edit tx: Tx) -> Machine {
    if by.role != Int(Role.machine) { fail error.forbidden("Only a machine can do that.") }
    hold_token(edit tx, by)
    Machine { owner: by.owner() }
  }
}

// ## Tables
// Rows that can be written are only given to a caller whose token is held.

pub type Accounts {}

Accounts is tables.OfMember {
  name = "account"
  member_column = "id"
}

pub fn accounts(maintainer: Maintainer) -> sql.Rows<Accounts> {
  Accounts.whole().for_staff(maintainer).read_only()
}

// It reaches none of the accounts that are already there, and only adds those with this role.
pub fn accounts_to_add_to(manager: Manager, role: Role) -> sql.Writable<Accounts, sql.Everyone> {
  claim succeeds == (role == :machine or manager.account_id() == admin_id)

  if role == :maintainer and manager.account_id() != admin_id {
    fail error.forbidden("Only the admin can register a maintainer.")
  }

  Accounts.whole().for_staff(manager.maintainer).restrict_to("false", after_write: "role = {role}")
}

// An unknown account gets 404. A role never changes, so this needs no lock.
fn role_of(edit tx: Tx, manager: Manager, id: Int) -> Role {
  error.found(tx.one<Role>("select role from {accounts(manager.maintainer)} where id = {id}"))
}

// This waits for any write that holds the account's token.
pub fn account_to_change(
  edit tx: Tx,
  manager: Manager,
  id: Int,
) -> sql.Writable<Accounts, sql.Everyone> {
  // A change to the admin's row wouldn't stop ADMIN_TOKEN.
  claim if succeeds { id != admin_id }

  // Anyone but the admin only reaches their own account, or a machine's.
  claim if succeeds and manager.account_id() != admin_id {
    id == manager.account_id() or role_of(id: id) returned :machine
  }

  if id == admin_id {
    fail error.conflict(
      "To replace or revoke the admin's token, change ADMIN_TOKEN and restart every copy."
    )
  }

  caller_id = manager.account_id()
  if caller_id != admin_id and caller_id != id and role_of(edit tx, manager, id) == :maintainer {
    fail error.forbidden("Only the admin can replace or revoke another maintainer's token.")
  }

  lock_account(edit tx, id)
  Accounts.whole().for_staff(manager.maintainer).where("id = {id}")
}

pub fn own_account(machine: Machine) -> sql.Writable<Accounts> { Accounts.writable(machine.owner) }

pub type RetirementChanges {}

RetirementChanges is tables.OfMember {
  name = "retirement_change"
  member_column = "machine_id"
}

// Only the database's own trigger writes these.
pub fn retirement_changes(maintainer: Maintainer) -> sql.Rows<RetirementChanges> {
  RetirementChanges.whole().for_staff(maintainer).read_only()
}

pub type Tests {}

Tests is tables.Shared {
  name = "test"
  fixed = ["name"]
}

pub fn tests(_maintainer: Maintainer) -> sql.Rows<Tests> { Tests.rows().read_only() }

// A machine adds a test by naming it in a run.
pub fn tests_to_add_to(_machine: Machine) -> sql.Writable<Tests, sql.Everyone> { Tests.rows() }

pub type Runs {}

Runs is tables.OfMember {
  name = "run"
  member_column = "machine_id"
}

pub fn own_runs(machine: Machine) -> sql.Writable<Runs> { Runs.writable(machine.owner) }

pub fn runs(maintainer: Maintainer) -> sql.Rows<Runs> {
  Runs.whole().for_staff(maintainer).read_only()
}
