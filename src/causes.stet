// Finds a test's causes one at a time, by setting aside the runs that each one selects.
import json { Json }
import server/http
import ./filters { max_groups }
import ./queries { Window }
import ./report { Count, TopMachine, count_of }
import ./runs { MachineNames, Run, Settings }

// The first explanation of the runs that earlier causes left.
pub data Cause is Json {
  settings: Settings,
  separation: F64,
  failures: Count,
  passes: Count,
  top_machine: TopMachine,
  closest_passes: Text,
  explanations: Text,  // A link to the report on those runs, which has its rivals.
}

pub data Unexplained is Json { failures: Count, passes: Count }

pub data Causes is Json {
  test: Text,
  from: Int,
  through: Int,
  failures: Count,
  passes: Count,
  causes: List<Cause>,
  unexplained: Unexplained,
}

// `runs` are those in `window`. Each step is computed by itself, since `compute` could only set
// runs aside in a copy of them, which would double the memory.
pub fn find_causes(
  request: http.Request,
  window: Window,
  take runs: List<Run>,
  names: MachineNames,
  min_failures: Int,
) -> Causes {
  failures = count_of(window, runs, :fail, Settings())
  passes = count_of(window, runs, :pass, Settings())

  var causes = List<Cause>(), left = runs, narrowed = window
  while narrowed.filters.without.size < max_groups {
    cause = request.compute(() => first_cause(narrowed, left, names)) else break
    if cause.failures.count < min_failures { break }
    left.retain(run => not run.matches(cause.settings))
    narrowed.filters.set_aside(cause.settings)
    causes.push(cause)
  }

  Causes {
    test: window.test,
    from: window.from,
    through: window.through,
    failures,
    passes,
    causes,
    unexplained: Unexplained {
      failures: count_of(narrowed, left, :fail, Settings()),
      passes: count_of(narrowed, left, :pass, Settings()),
    },
  }
}

fn first_cause(window: Window, runs: [Run], names: MachineNames) -> Cause? {
  found = report.report_on(window, runs, names, 1)
  best = try found.explanations.first()
  Cause {
    settings: best.settings,
    separation: best.separation,
    failures: best.failures,
    passes: best.passes,
    top_machine: best.top_machine,
    closest_passes: best.closest_passes,
    explanations: "/explanations?{window.query(Settings())}",
  }
}
