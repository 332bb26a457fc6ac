// Finds a test's causes one at a time, by setting aside the runs that each one selects. As in a
// report, the search only proposes them, and their counts are worked out from the runs themselves.
import format { Flat }
import json { Json }
import server/http
import ./filters { max_groups }
import ./links
import ./ranking { Counts }
import ./report { Count, Explanation, count_of }
import ./runs {
  MachineNames, Outcome, Run, Settings, count_matching, is_within, outcome_count, selected_count,
}
import ./search
import ./window { Window }

// The first explanation of the runs that earlier causes left. In JSON its fields are the cause's
// own.
pub data Cause is Json {
  first: Flat<Explanation>,
  explanations: Text,  // A link to the report on those runs, which has its rivals.
}

pub fn Cause.explanation(self) -> read Explanation { @first.value }

pub data Unexplained is Json { failures: Count, passes: Count }

pub data Causes is Json {
  test: Text,
  from: Int,
  through: Int,
  failures: Count,
  passes: Count,
  causes: List<Cause>,
  unexplained: Unexplained,
}

// The runs that none of these causes selects.
spec fn left_by(causes: [Cause], runs: [Run]) -> [Run] {
  last = causes.last() else return runs
  left_by(causes[..causes.size - 1], runs)
    .filter(run => not is_within(last.explanation().settings, run.settings))
}

spec fn Cause.describes(self, runs: [Run]) -> Bool {
  opaque
  shown = @explanation()
  shown.failures.count == selected_count(runs, :fail, shown.settings)
    and shown.passes.count == selected_count(runs, :pass, shown.settings)
    and shown.top_machine.is_top_for(shown.settings, runs)
}

// `runs` are those in `window`. Each search is computed by itself, since `compute` could only set
// runs aside in a copy of them, which would double the memory.
pub fn find_causes(
  request: http.Request,
  window: Window,
  take runs: List<Run>,
  names: MachineNames,
  min_failures: Int,
) -> Causes {
  // Each cause is worked out on the runs that the earlier ones left, and the rest are unexplained.
  claim if succeeds {
    every at, cause in result.causes {
      cause.describes(left_by(result.causes[..at], old runs))
        and cause.explanation().failures.count >= min_failures
    }
  }

  claim if succeeds {
    result.unexplained.failures.count == outcome_count(left_by(result.causes, old runs), :fail)
      and result.unexplained.passes.count == outcome_count(left_by(result.causes, old runs), :pass)
  }

  // No run is counted twice, or lost.
  claim if succeeds {
    result.failures.count == outcome_count(old runs, :fail)
      and result.failures.count
        == result.causes.sum(cause => cause.explanation().failures.count)
          + result.unexplained.failures.count
  }

  claim if succeeds {
    result.passes.count == outcome_count(old runs, :pass)
      and result.passes.count
        == result.causes.sum(cause => cause.explanation().passes.count)
          + result.unexplained.passes.count
  }

  // The links have no more combinations than a request may.
  claim if succeeds {
    result.causes.size <= max(10 - window.filters.without.size, 0)
  }

  failures = count_of(window, runs, :fail, Settings())
  passes = count_of(window, runs, :pass, Settings())

  var causes = List<Cause>(), left = runs, narrowed = window
  while narrowed.filters.without.size < max_groups {
    invariant identical(left, left_by(causes, old runs))
    invariant narrowed.filters.without.size == window.filters.without.size + causes.size
    invariant causes.is_empty() or narrowed.filters.without.size <= 10
    invariant every at, found in causes {
      found.describes(left_by(causes[..at], old runs))
        and found.explanation().failures.count >= min_failures
    }

    invariant failures.count
      == causes.sum(found => found.explanation().failures.count) + outcome_count(left, :fail)
    invariant passes.count
      == causes.sum(found => found.explanation().passes.count) + outcome_count(left, :pass)

    [best] = request.compute(() => search.best_combinations(left, 1)) else break
    cause = describe(narrowed, left, names, best)
    shown = cause.explanation()
    if shown.failures.count < min_failures { break }

    prove shown.failures.count == selected_count(left, :fail, shown.settings)
    prove shown.passes.count == selected_count(left, :pass, shown.settings)
    proof one_more_cause(causes, cause, old runs)
    proof counts_split(left, shown.settings)
    left.retain(run => not run.matches(shown.settings))
    narrowed.filters.set_aside(shown.settings)
    causes.push(cause)
  }

  Causes {
    test: window.test,
    from: window.from,
    through: window.through,
    failures,
    passes,
    causes,
    unexplained: Unexplained {
      failures: count_of(narrowed, left, :fail, Settings()),
      passes: count_of(narrowed, left, :pass, Settings()),
    },
  }
}

fn describe(window: Window, runs: [Run], names: MachineNames, best: Settings) -> Cause {
  claim result.describes(runs)

  totals = Counts {
    failures: count_matching(runs, :fail, Settings()),
    passes: count_matching(runs, :pass, Settings()),
  }

  Cause {
    first: Flat(report.explain(window, runs, names, totals, best)),
    explanations: links.to_explanations(window),
  }
}

proof fn one_more_cause(causes: [Cause], next: Cause, runs: [Run]) {
  claim every at in 0..=causes.size { identical((causes + [next])[..at], causes[..at]) }
  claim identical(
    left_by(causes + [next], runs),
    left_by(causes, runs).filter(run => not is_within(next.explanation().settings, run.settings)),
  )
}

proof fn counts_split(runs: [Run], combination: Settings) {
  claim every outcome: Outcome {
    outcome_count(runs, outcome)
      == selected_count(runs, outcome, combination)
        + outcome_count(runs.filter(run => not is_within(combination, run.settings)), outcome)
  }

  if runs.size > 0 { counts_split(runs[..runs.size - 1], combination) }
}
