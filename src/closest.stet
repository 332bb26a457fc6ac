// Finds the passing runs that come closest to the failures which a combination selects.
import json { Json }
import ./ranking { Limit }
import ./runs { Name, Run, Settings, Value }

// A side is none if that run didn't record the setting.
pub data Difference { failure: Value?, pass: Value? }
pub Difference is Json { writes_null = true }

pub data ClosePass is Json {
  number: Int,
  settings: Settings,
  mean_shared: F64,  // How many settings it shares with one of the failures, on average.
  closest_failure: Int,
  differences: Map<Name, Difference>,  // from `closest_failure`
}

data Scored { pass: read Run, shared: Int }

// Returns the closest first, and the latest among equals. Machines repeat their runs, so one pass
// stands for all that have the same settings.
pub fn closest_passes(runs: [Run], combination: Settings, limit: Limit) -> List<ClosePass> {
  var failures = List<read Run>()
  for run in runs {
    if run.outcome is :fail and run.matches(combination) { failures.push(run) }
  }

  if failures.is_empty() { return [] }

  var chosen = List<Scored>()
  for next in by_similarity(runs, failures) {
    if chosen.size == limit { break }
    is_repeat = chosen.any(
      earlier => earlier.shared == next.shared and earlier.pass.settings == next.pass.settings
    )
    if not is_repeat { chosen.push(next) }
  }

  chosen.map(scored => compare(scored, failures))
}

// Scores each pass by the settings that it shares with each failure, added up. Counting the
// failures for each setting first avoids comparing every pair of runs.
fn by_similarity(runs: [Run], failures: [read Run]) -> List<Scored> {
  var failures_with = Map<(Str, Str), Int>()
  for failure in failures {
    for name, value in failure.settings { failures_with.increment((name[..], value[..])) }
  }

  var scored = List<Scored>()
  for run in runs {
    if run.outcome is :fail { continue }
    shared =
      run.settings.filter_map((name, value) => failures_with.get((name[..], value[..]))).sum()
    scored.push(Scored { pass: run, shared })
  }

  scored.sort_by(entry => (-entry.shared, -entry.pass.number))
  scored
}

fn compare(scored: Scored, failures: [read Run]) -> ClosePass {
  pass = scored.pass
  closest = failures.max_by(
    failure => (count_shared(failure.settings, pass.settings), failure.number)
  ) else panic("there's a failure to compare with")

  ClosePass {
    number: pass.number,
    settings: pass.settings,
    mean_shared: F64(scored.shared) / F64(failures.size),
    closest_failure: closest.number,
    differences: differences(closest.settings, pass.settings),
  }
}

fn count_shared(a: Settings, b: Settings) -> Int { a.count((name, value) => b.get(name) == value) }

fn differences(failure: Settings, pass: Settings) -> Map<Name, Difference> {
  // A setting that only one of them recorded is a difference too.
  claim every name: Name { result.has(name) == (failure.get(name) != pass.get(name)) }
  claim every name, shown in result {
    shown.failure == failure.get(name) and shown.pass == pass.get(name)
  }

  var found = Map<Name, Difference>()
  for name in failure.keys() + pass.keys() {
    if failure.get(name) != pass.get(name) {
      found[name] = Difference { failure: failure.get(name), pass: pass.get(name) }
    }
  }

  found
}
