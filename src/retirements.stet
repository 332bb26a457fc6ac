// Works out which machines were retired at some point in the past, from the database's numbered
// record of each time that one was retired or brought back.
import sql { Row }
import server/db
import server/row
import ./access { Maintainer, Role }

// A change that has been committed, or 0 for before the first. Who was retired just after it is
// settled for good, so it's safe in a link. Only `committed_change` makes one.
pub type CommittedChange { pub readonly number: Int }

// Returns the latest change, unless an earlier one is wanted.
pub fn committed_change(maintainer: Maintainer, wanted: Int?) -> CommittedChange {
  latest = latest_change(maintainer)
  CommittedChange { number: min(wanted else latest, latest) }
}

// Drops the runs of the machines that were retired just after a change.
pub fn without_retired(
  maintainer: Maintainer,
  runs: sql.Rows<access.Runs>,
  change: CommittedChange,
) -> sql.Rows<access.Runs> {
  retired = retired_as_of(maintainer, change.number)
  runs.where("machine_id not in (select retired.id from {retired} retired)")
}

// This is 0 before the first.
fn latest_change(maintainer: Maintainer) -> Int {
  changes = access.retirement_changes(maintainer)
  row.required(db.one<Int>("select coalesce(max(number), 0) from {changes}"))
}

data Change is Row { machine_id: Int, number: Int, was_retired: Bool }

// Reading this many takes about as long as looking up the next change of 20,000 machines.
const max_changes_to_read = 100_000

// Some of the changes that came after this one, including each machine's first.
//
// A lookup for each machine suits any length of history. But Postgres may keep a plan that it made
// while the table was nearly empty, which reads all of it each time. So a few are read in one pass.
fn changes_after(maintainer: Maintainer, change: Int) -> sql.Rows<Change> {
  changes = access.retirement_changes(maintainer)
  if latest_change(maintainer) - change <= max_changes_to_read {
    return "select * from {changes} where number > {change}"
  }

  // Only the index by machine has this order. With `machine_id = account.id` inside, so would the
  // primary key, and Postgres reads through that if a few machines have most of the changes.
  """
    select next.* from {access.accounts(maintainer)}, lateral (
      select * from {changes} where (machine_id, number) > (account.id, {change})
      order by machine_id, number limit 1) next
    where next.machine_id = account.id
    """
}

data Retired is Row { id: Int }

// The machines that were retired just after a change. A machine's next change says how it stood
// until then, and if it has none it still stands that way.
//
// Postgres takes an array to be short, so it hashes these for a `not in`, however many there are.
fn retired_as_of(maintainer: Maintainer, change: Int) -> sql.Rows<Retired> {
  """
    select unnest(array_agg(id)) as id from (
      select distinct on (id) id, was_retired from (
        select later.machine_id as id, later.number, later.was_retired
        from {changes_after(maintainer, change)} later
        union all
        select id, null, true from {access.accounts(maintainer)}
        where role = {Role.machine} and token_hash is null) standings
      order by id, number nulls last) earliest
    where was_retired
    """
}
