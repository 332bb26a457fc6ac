// The routes by which maintainers look into a failing test.
import json { Json }
import server/http
import ./access { Identity, Maintainer }
import ./causes { Causes }
import ./closest { ClosePass }
import ./loading
import ./queries { WantedFilters, WantedRuns, WantedSettings }
import ./ranking { Limit }
import ./reads
import ./report { Report }
import ./selection { find_window }

pub fn add_routes(edit router: http.Router<Identity>) {
  // These hold a whole window of runs in memory, and the hardest take close to the usual 30 s.
  router.with(http.Options { cpu: 20s, memory: 1 << 30, time_limit: 2m }, group => {
    reads.add(edit group, "GET /explanations", explain)
    reads.add(edit group, "GET /closest-passes", list_closest)
    reads.add(edit group, "GET /causes", list_causes)
  })
}

data WantedLimit is http.Query { limit: Limit = 10 }

fn explain(
  maintainer: Maintainer,
  request: http.Request,
  wanted: WantedRuns,
  filters: WantedFilters,
  most: WantedLimit,
) -> Report {
  window = find_window(maintainer, wanted, filters)
  runs = loading.load(maintainer, window)
  names = loading.names_of_failing(maintainer, runs)
  request.compute(() => report.report_on(window, runs, names, most.limit))
}

data ClosestPasses is Json { passes: List<ClosePass> }

fn list_closest(
  maintainer: Maintainer,
  request: http.Request,
  wanted: WantedRuns,
  filters: WantedFilters,
  settings: WantedSettings,
  most: WantedLimit,
) -> ClosestPasses {
  combination = settings.combination()
  runs = loading.load(maintainer, find_window(maintainer, wanted, filters))
  ClosestPasses {
    passes: request.compute(() => closest.closest_passes(runs, combination, most.limit)),
  }
}

type MinFailures = Int where it >= 1

data WantedFailures is http.Query { min_failures: MinFailures = 5 }

fn list_causes(
  maintainer: Maintainer,
  request: http.Request,
  wanted: WantedRuns,
  filters: WantedFilters,
  least: WantedFailures,
) -> Causes {
  window = find_window(maintainer, wanted, filters)
  runs = loading.load(maintainer, window)
  names = loading.names_of_failing(maintainer, runs)
  causes.find_causes(request, window, runs, names, least.min_failures)
}
