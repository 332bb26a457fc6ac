// Maintainers read the tests and their runs.
import error
import json { Json }
import sql { Row }
import server/db { Page, Tx }
import server/http
import server/owned
import server/row
import ./access { Identity, Maintainer, Role }
import ./filters { Filters }
import ./queries { WantedFilters, WantedRuns, WantedSettings }
import ./reads
import ./retirements
import ./runs { MachineNames, Outcome, Run, Settings }
import ./window { Window }

pub fn add_routes(edit router: http.Router<Identity>) {
  reads.add(edit router, "GET /tests", list_tests)
  reads.add(edit router, "GET /runs", list_runs)
}

type Paging = owned.Wanted<1000>

data Test is Row { id: Int, name: Text, run_count: Int }
data ListedTest is Json, Row { name: Text, run_count: Int }

fn list_tests(maintainer: Maintainer, paging: Paging) -> Page<ListedTest> {
  db.page<ListedTest>(access.tests(maintainer), "name", paging.page())
}

pub fn find_window(maintainer: Maintainer, wanted: WantedRuns, asked: WantedFilters) -> Window {
  // These are read first, so that a malformed one gets its 400 before anything gets a 404.
  without = asked.combinations()
  test =
    error.found(db.one<Test>("select * from {access.tests(maintainer)} where name = {wanted.test}"))
  check_machines(maintainer, asked.named_machines())

  var filters = Filters { machine: asked.machine, without_machines: asked.without_machine, without }
  if asked.drops_retired() {
    filters.without_retired_as_of = retirements.committed_change(maintainer, asked.retired_as_of)
  }

  through = min(wanted.through else test.run_count, test.run_count)
  Window { test_id: test.id, test: test.name, from: wanted.from, through, filters }
}

// A retired machine is still a machine.
fn check_machines(maintainer: Maintainer, ids: [Int]) {
  if ids.is_empty() { return }
  found = db.all<Int>(
    "select id from {access.accounts(maintainer)} where id = any({ids}) and role = {Role.machine}"
  )
  if not ids.all(id => found.has(id)) { fail error.not_found("A filter's ID isn't a machine's.") }
}

fn rows_in_range(maintainer: Maintainer, window: Window) -> sql.Rows<access.Runs> {
  access.runs(maintainer)
    .where("test_id = {window.test_id} and number between {window.from} and {window.through}")
}

// Counting and listing both start from these rows, so they agree on which runs are kept.
fn kept_rows(maintainer: Maintainer, window: Window) -> sql.Rows<access.Runs> {
  filters = window.filters
  var rows = rows_in_range(maintainer, window)
  if filters.machine is some(id) { rows = rows.where("machine_id = {id}") }
  if not filters.without_machines.is_empty() {
    rows = rows.where("machine_id <> all({filters.without_machines})")
  }

  if filters.without_retired_as_of is some(change) {
    rows = retirements.without_retired(maintainer, rows, change)
  }

  if not filters.without.is_empty() {
    // Adding nothing to `settings` has Postgres unpack it once, and not for each combination.
    dropped = filters.without.map((_, combination) => json.encode(combination))
    rows = rows.where("not (settings || jsonb_build_object()) @> any({dropped}::text[]::jsonb[])")
  }

  rows
}

// This bounds the time and memory that one request can take.
const max_loaded_runs = 20_000

data StoredRun is Row {
  number: Int,
  machine_id: Int,
  outcome: Outcome,
  settings: json.AsText<Settings>,
}

// Returns all of the window's runs, with the oldest first.
pub fn load(maintainer: Maintainer, window: Window) -> List<Run> {
  claim if succeeds and window.filters.is_empty() {
    result.size == max(window.through - window.from + 1, 0)
      and every at, run in result { run.number == window.from + at }
  }

  claim if succeeds and not window.filters.is_empty() {
    any count_in_range(_, _) returned stored { stored == max(window.through - window.from + 1, 0) }
  }

  if latest_left_out(maintainer, window) is some(number) {
    earliest = number + 1
    fail error.new(
      422,
      "Up to {max_loaded_runs} runs can be compared at once. For the latest, pass from={earliest}.",
      code: "too_many_runs",
    )
  }

  // A run that filled a gap later would be listed for a count that didn't include it. Filters leave
  // gaps of their own, so then the range is counted. That comes first, or such a run could arrive
  // in time to be counted and too late to be loaded.
  is_filtered = not window.filters.is_empty()
  if is_filtered and count_in_range(maintainer, window) != window.range_size() { fail gap_error() }

  var loaded = List<Run>()
  rows = kept_rows(maintainer, window)
  db.each_batch<StoredRun>(
    "select number, machine_id, outcome, settings from {rows} order by number",
    batch => {
      // Decoded text keeps room for its escapes, which can be six times its size. A copy doesn't.
      for run in batch {
        loaded.push(Run {
          number: run.number,
          machine_id: run.machine_id,
          outcome: run.outcome,
          settings: copy run.settings.value,
        })
      }
    },
  )

  if not is_filtered and not fills(loaded, window) { fail gap_error() }
  loaded
}

// If the window has too many runs to load, returns the number of the latest that doesn't fit.
fn latest_left_out(maintainer: Maintainer, window: Window) -> Int? {
  if window.range_size() <= max_loaded_runs { return none }
  if window.filters.is_empty() { return window.through - max_loaded_runs }
  rows = kept_rows(maintainer, window)
  db.one<Int>("select number from {rows} order by number desc offset {max_loaded_runs} limit 1")
}

fn count_in_range(maintainer: Maintainer, window: Window) -> Int {
  row.required(db.one<Int>("select count(*) from {rows_in_range(maintainer, window)}"))
}

fn gap_error() -> error.Error { error.other("a test's runs have a gap in their numbers") }

fn fills(runs: [Run], window: Window) -> Bool {
  runs.size == window.range_size() and every at, run in runs { run.number == window.from + at }
}

data Named is Row { id: Int, name: Text }

// Returns the names of the machines that have a failure among these runs.
pub fn names_of_failing(maintainer: Maintainer, runs: [Run]) -> MachineNames {
  ids = Set.of(runs.filter_map(run => if run.outcome is :fail { run.machine_id } else { none }))
  named =
    db.all<Named>("select id, name from {access.accounts(maintainer)} where id = any({ids.keys()})")
  Map.of(named, machine => (machine.id, machine.name))
}

data WantedOutcome is http.Query { outcome: Outcome? = none }

data ListedRun is Json, Row {
  number: Int,
  machine_id: Int,
  key: Text,
  outcome: Outcome,
  settings: json.AsText<Settings>,
  received_at: Moment,
}

fn list_runs(
  maintainer: Maintainer,
  wanted: WantedRuns,
  filters: WantedFilters,
  settings: WantedSettings,
  only: WantedOutcome,
  paging: Paging,
) -> Page<ListedRun> {
  combination = json.AsText(settings.combination())
  window = find_window(maintainer, wanted, filters)
  through = end_of_page(maintainer, window, paging.page().after)
  var rows = kept_rows(maintainer, Window { ..window, through }).where("settings @> {combination}")
  if only.outcome is some(outcome) { rows = rows.where("outcome = {outcome}") }
  var page = db.page<ListedRun>(rows, "number", paging.page())
  if page.next is none and through < window.through { page.next = cursor_after(through) }
  page
}

// A page looks at no more runs than this, however few it lists. The largest take about 6 s.
const max_runs_per_page = 100_000

data Numbered is Row { number: Int }

// The number of the last run that a page may look at.
fn end_of_page(maintainer: Maintainer, window: Window, after: Text?) -> Int {
  if window.range_size() <= max_runs_per_page { return window.through }
  rows = rows_in_range(maintainer, window)
  [first] = db.page<Numbered>(rows, "number", db.PageRequest { after, limit: 1 }).items
    else return window.through
  first.number + min(window.through - first.number, max_runs_per_page - 1)
}

// The `next` of a page that ends at this number. Only `db.page` can spell one.
fn cursor_after(number: Int) -> Text? {
  two: sql.Rows<Numbered> = "select number from generate_series({number}, {number + 1}) number"
  db.page<Numbered>(two, "number", db.PageRequest { limit: 1 }).next
}
