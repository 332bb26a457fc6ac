// Maintainers read the tests and their runs.
import error
import json { Json }
import sql { Row }
import server/db { Page, Tx }
import server/http
import server/owned
import server/verbs { Verbs }
import ./access { Identity, Maintainer }
import ./queries { WantedRuns, WantedSettings, Window }
import ./runs { Outcome, Run, Settings }

pub fn add_routes(edit router: http.Router<Identity>) {
  router.read("GET /tests", list_tests)
  router.read("GET /runs", list_runs)
}

type Paging = owned.Wanted<1000>

data Test is Row { id: Int, name: Text, run_count: Int }
data ListedTest is Json, Row { name: Text, run_count: Int }

fn list_tests(maintainer: Maintainer, paging: Paging) -> Page<ListedTest> {
  db.page<ListedTest>(access.tests(maintainer), "name", paging.page())
}

pub fn find_window(maintainer: Maintainer, wanted: WantedRuns) -> Window {
  test =
    error.found(db.one<Test>("select * from {access.tests(maintainer)} where name = {wanted.test}"))
  through = min(wanted.through else test.run_count, test.run_count)
  Window { test_id: test.id, test: test.name, from: wanted.from, through }
}

fn rows_in(maintainer: Maintainer, window: Window) -> sql.Rows<access.Runs> {
  access.runs(maintainer)
    .where("test_id = {window.test_id} and number between {window.from} and {window.through}")
}

// This bounds the time and memory that one request can take.
const max_loaded_runs = 20_000

data StoredRun is Row { number: Int, outcome: Outcome, settings: json.AsText<Settings> }

// Returns all of the window's runs, with the oldest first.
pub fn load(maintainer: Maintainer, window: Window) -> List<Run> {
  claim if succeeds { result.size == max(window.through - window.from + 1, 0) }
  claim if succeeds {
    every at, run in result { run.number == window.from + at }
  }

  earliest = window.through - max_loaded_runs + 1
  if window.from < earliest {
    fail error.new(
      422,
      "Up to {max_loaded_runs} runs can be compared at once. For the latest, pass from={earliest}.",
      code: "too_many_runs",
    )
  }

  var loaded = List<Run>()
  rows = rows_in(maintainer, window)
  db.each_batch<StoredRun>(
    "select number, outcome, settings from {rows} order by number",
    batch => {
      // Decoded text keeps room for its escapes, which can be six times its size. A copy doesn't.
      for run in batch {
        loaded.push(Run {
          number: run.number,
          outcome: run.outcome,
          settings: copy run.settings.value,
        })
      }
    },
  )

  // A run that filled a gap later would be listed for a count that didn't include it.
  if not fills(loaded, window) {
    fail error.other("a test's runs have a gap in their numbers")
  }

  loaded
}

fn fills(runs: [Run], window: Window) -> Bool {
  runs.size == max(window.through - window.from + 1, 0)
    and every at, run in runs { run.number == window.from + at }
}

data WantedOutcome is http.Query { outcome: Outcome? = none }

data ListedRun is Json, Row {
  number: Int,
  machine_id: Int,
  key: Text,
  outcome: Outcome,
  settings: json.AsText<Settings>,
  received_at: Moment,
}

fn list_runs(
  maintainer: Maintainer,
  wanted: WantedRuns,
  settings: WantedSettings,
  only: WantedOutcome,
  paging: Paging,
) -> Page<ListedRun> {
  combination = json.AsText(settings.combination())
  var rows = rows_in(maintainer, find_window(maintainer, wanted)).where("settings @> {combination}")
  if only.outcome is some(outcome) { rows = rows.where("outcome = {outcome}") }
  db.page<ListedRun>(rows, "number", paging.page())
}
