// Maintainers read the tests and their runs.
import error
import json { Json }
import sql { Row }
import server/db { Page, Tx }
import server/http
import server/owned
import server/verbs { Verbs }
import ./access { Maintainer }
import ./queries { WantedRuns, WantedSettings }
import ./runs { Outcome, Settings }

pub fn add_routes(edit router: http.Router<Text>) {
  router.read("GET /tests", list_tests)
  router.read("GET /runs", list_runs)
}

type Paging = owned.Wanted<1000>

data Test is Row { id: Int, name: Text, run_count: Int }
data ListedTest is Json, Row { name: Text, run_count: Int }

fn list_tests(maintainer: Maintainer, paging: Paging) -> Page<ListedTest> {
  db.page<ListedTest>(access.tests(maintainer), "name", paging.page())
}

// A range of a test's runs. It ends at a run that's been committed, so what it holds never changes.
pub data Window { test_id: Int, test: Text, from: Int, through: Int }

pub fn find_window(maintainer: Maintainer, wanted: WantedRuns) -> Window {
  test =
    error.found(db.one<Test>("select * from {access.tests(maintainer)} where name = {wanted.test}"))
  through = min(wanted.through else test.run_count, test.run_count)
  Window { test_id: test.id, test: test.name, from: wanted.from, through }
}

fn Window.rows(self, maintainer: Maintainer) -> sql.Rows<access.Runs> {
  access.runs(maintainer).where("test_id = {@test_id} and number between {@from} and {@through}")
}

data WantedOutcome is http.Query { outcome: Outcome? = none }

data ListedRun is Json, Row {
  number: Int,
  machine_id: Int,
  key: Text,
  outcome: Outcome,
  settings: json.AsText<Settings>,
  received_at: Moment,
}

fn list_runs(
  maintainer: Maintainer,
  wanted: WantedRuns,
  settings: WantedSettings,
  only: WantedOutcome,
  paging: Paging,
) -> Page<ListedRun> {
  combination = json.AsText(settings.combination())
  var rows = find_window(maintainer, wanted).rows(maintainer).where("settings @> {combination}")
  if only.outcome is some(outcome) { rows = rows.where("outcome = {outcome}") }
  db.page<ListedRun>(rows, "number", paging.page())
}
