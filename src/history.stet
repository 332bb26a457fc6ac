// The routes by which maintainers list the tests and their runs.
import json { Json }
import sql { Row }
import server/db { Page }
import server/http
import server/owned
import ./access { Identity, Maintainer }
import ./queries { WantedFilters, WantedRuns, WantedSettings }
import ./reads
import ./runs { Outcome, Settings }
import ./selection { find_window, kept_rows }
import ./stretches

pub fn add_routes(edit router: http.Router<Identity>) {
  reads.add(edit router, "GET /tests", list_tests)
  reads.add(edit router, "GET /runs", list_runs)
}

type Paging = owned.Wanted<1000>

data ListedTest is Json, Row { name: Text, run_count: Int }

fn list_tests(maintainer: Maintainer, paging: Paging) -> Page<ListedTest> {
  db.page<ListedTest>(access.tests(maintainer), "name", paging.page())
}

data WantedOutcome is http.Query { outcome: Outcome? = none }

data ListedRun is Json, Row {
  number: Int,
  machine_id: Int,
  key: Text,
  outcome: Outcome,
  settings: json.AsText<Settings>,
  received_at: Moment,
}

fn list_runs(
  maintainer: Maintainer,
  wanted: WantedRuns,
  filters: WantedFilters,
  settings: WantedSettings,
  only: WantedOutcome,
  paging: Paging,
) -> Page<ListedRun> {
  combination = json.AsText(settings.combination())
  window = find_window(maintainer, wanted, filters)
  stretches.page<ListedRun>(maintainer, window, paging.page(), stretch => {
    var rows = kept_rows(maintainer, stretch).where("settings @> {combination}")
    if only.outcome is some(outcome) { rows = rows.where("outcome = {outcome}") }
    rows
  })
}
