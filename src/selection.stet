// Finds the window that a request asks for, and the rows of the runs that are in it.
import error
import json
import sql { Row }
import server/db
import ./access { Maintainer, Role }
import ./filters { Filters }
import ./queries { WantedFilters, WantedRuns }
import ./retirements
import ./window { Window }

data Test is Row { id: Int, name: Text, run_count: Int }

pub fn find_window(maintainer: Maintainer, wanted: WantedRuns, asked: WantedFilters) -> Window {
  // These are read first, so that a malformed one gets its 400 before anything gets a 404.
  without = asked.combinations()
  test =
    error.found(db.one<Test>("select * from {access.tests(maintainer)} where name = {wanted.test}"))
  check_machines(maintainer, asked.named_machines())

  var filters = Filters { machine: asked.machine, without_machines: asked.without_machine, without }
  if asked.drops_retired() {
    filters.without_retired_as_of = retirements.committed_change(maintainer, asked.retired_as_of)
  }

  through = min(wanted.through else test.run_count, test.run_count)
  Window { test_id: test.id, test: test.name, from: wanted.from, through, filters }
}

// A retired machine is still a machine.
fn check_machines(maintainer: Maintainer, ids: [Int]) {
  if ids.is_empty() { return }
  found = db.all<Int>(
    "select id from {access.accounts(maintainer)} where id = any({ids}) and role = {Role.machine}"
  )
  if not ids.all(id => found.has(id)) { fail error.not_found("A filter's ID isn't a machine's.") }
}

pub fn rows_in_range(maintainer: Maintainer, window: Window) -> sql.Rows<access.Runs> {
  access.runs(maintainer)
    .where("test_id = {window.test_id} and number between {window.from} and {window.through}")
}

// Counting and listing both start from these rows, so they agree on which runs are kept.
pub fn kept_rows(maintainer: Maintainer, window: Window) -> sql.Rows<access.Runs> {
  filters = window.filters
  var rows = rows_in_range(maintainer, window)
  if filters.machine is some(id) { rows = rows.where("machine_id = {id}") }
  if not filters.without_machines.is_empty() {
    rows = rows.where("machine_id <> all({filters.without_machines})")
  }

  if filters.without_retired_as_of is some(change) {
    rows = retirements.without_retired(maintainer, rows, change)
  }

  if not filters.without.is_empty() {
    // Adding nothing to `settings` has Postgres unpack it once, and not for each combination.
    dropped = filters.without.map((_, combination) => json.encode(combination))
    rows = rows.where("not (settings || jsonb_build_object()) @> any({dropped}::text[]::jsonb[])")
  }

  rows
}
