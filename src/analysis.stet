// The routes by which maintainers look into a failing test.
import server/http
import server/verbs { Verbs }
import ./access { Maintainer }
import ./history
import ./queries { WantedRuns }
import ./ranking { Limit }
import ./report { Report }

pub fn add_routes(edit router: http.Router<Text>) {
  // These hold a whole window of runs in memory.
  router.with(http.Options { cpu: 20s, memory: 1 << 30 }, group => {
    group.read("GET /explanations", explain)
  })
}

data WantedLimit is http.Query { limit: Limit = 10 }

fn explain(
  maintainer: Maintainer,
  request: http.Request,
  wanted: WantedRuns,
  most: WantedLimit,
) -> Report {
  window = history.find_window(maintainer, wanted)
  runs = history.load(maintainer, window)
  request.compute(() => report.report_on(window, runs, most.limit))
}
