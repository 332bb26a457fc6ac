// The routes by which maintainers list the tests and their runs.
import json { Json }
import sql { Row }
import server/db { Page }
import server/http
import server/owned
import ./access { Identity, Maintainer }
import ./queries { WantedFilters, WantedRuns, WantedSettings }
import ./reads
import ./runs { Outcome, Settings }
import ./selection { find_window, kept_rows, rows_in_range }
import ./window { Window }

pub fn add_routes(edit router: http.Router<Identity>) {
  reads.add(edit router, "GET /tests", list_tests)
  reads.add(edit router, "GET /runs", list_runs)
}

type Paging = owned.Wanted<1000>

data ListedTest is Json, Row { name: Text, run_count: Int }

fn list_tests(maintainer: Maintainer, paging: Paging) -> Page<ListedTest> {
  db.page<ListedTest>(access.tests(maintainer), "name", paging.page())
}

data WantedOutcome is http.Query { outcome: Outcome? = none }

data ListedRun is Json, Row {
  number: Int,
  machine_id: Int,
  key: Text,
  outcome: Outcome,
  settings: json.AsText<Settings>,
  received_at: Moment,
}

fn list_runs(
  maintainer: Maintainer,
  wanted: WantedRuns,
  filters: WantedFilters,
  settings: WantedSettings,
  only: WantedOutcome,
  paging: Paging,
) -> Page<ListedRun> {
  combination = json.AsText(settings.combination())
  window = find_window(maintainer, wanted, filters)
  through = end_of_page(maintainer, window, paging.page().after)
  var rows = kept_rows(maintainer, Window { ..window, through }).where("settings @> {combination}")
  if only.outcome is some(outcome) { rows = rows.where("outcome = {outcome}") }
  var page = db.page<ListedRun>(rows, "number", paging.page())
  if page.next is none and through < window.through { page.next = cursor_after(through) }
  page
}

// A page looks at no more runs than this, however few it lists. The largest take about 6 s.
const max_runs_per_page = 100_000

data Numbered is Row { number: Int }

// The number of the last run that a page may look at.
fn end_of_page(maintainer: Maintainer, window: Window, after: Text?) -> Int {
  if window.range_size() <= max_runs_per_page { return window.through }
  rows = rows_in_range(maintainer, window)
  [first] = db.page<Numbered>(rows, "number", db.PageRequest { after, limit: 1 }).items
    else return window.through
  first.number + min(window.through - first.number, max_runs_per_page - 1)
}

// The `next` of a page that ends at this number. Only `db.page` can spell one.
fn cursor_after(number: Int) -> Text? {
  two: sql.Rows<Numbered> = "select number from generate_series({number}, {number + 1}) number"
  db.page<Numbered>(two, "number", db.PageRequest { limit: 1 }).next
}
