// Finds the passing runs that come closest to the failures which a combination selects.
part proofs/closest

import json { Json }
import ./ranking { Limit }
import ./runs { Name, Run, Settings, Value, is_within }

// A side is none if that run didn't record the setting.
pub data Difference { failure: Value?, pass: Value? }
pub Difference is Json { writes_null = true }

pub data ClosePass is Json {
  number: Int,
  settings: Settings,
  mean_shared: F64,  // How many settings it shares with one of the failures, on average.
  closest_failure: Int,
  differences: Map<Name, Difference>,  // from `closest_failure`
}

data Scored { pass: read Run, shared: Int }

spec fn is_selected_failure(run: Run, combination: Settings) -> Bool {
  run.outcome is :fail and is_within(combination, run.settings)
}

// How many settings they both recorded, with the same value.
spec fn overlap(pass: Settings, failure: Settings) -> Int {
  pass.entry_list().count(entry => failure.get(entry.key) == entry.value)
}

spec fn total_overlap(pass: Settings, failures: [read Run]) -> Int {
  failures.sum(failure => overlap(pass, failure.settings))
}

// A setting that only one of them recorded is a difference too.
spec fn are_differences(shown: Map<Name, Difference>, failure: Settings, pass: Settings) -> Bool {
  (every name: Name { shown.has(name) == (failure.get(name) != pass.get(name)) })
    and every name, sides in shown {
      sides.failure == failure.get(name) and sides.pass == pass.get(name)
    }
}

spec fn ClosePass.is_about(self, pass: Run) -> Bool {
  pass.outcome is :pass and @number == pass.number and identical(@settings, pass.settings)
}

spec fn ClosePass.is_compared_with(self, failure: Run) -> Bool {
  @closest_failure == failure.number and are_differences(@differences, failure.settings, @settings)
}

// Returns the closest first, and the latest among equals. Machines repeat their runs, so one pass
// stands for all that have the same settings.
pub fn closest_passes(runs: [Run], combination: Settings, limit: Limit) -> List<ClosePass> {
  claim result.size <= limit
  claim result.is_empty()
    == not (runs.any(run => run.outcome is :pass)
      and runs.any(run => is_selected_failure(run, combination)))

  // Each is one of the passes.
  claim every shown in result {
    any run in runs { shown.is_about(run) }
  }

  // Its differences are from a failure that the combination selects, and no other of those is
  // closer.
  claim every shown in result {
    any failure in runs {
      is_selected_failure(failure, combination)
        and shown.is_compared_with(failure)
        and every other in runs {
          if is_selected_failure(other, combination) {
            overlap(shown.settings, other.settings) <= overlap(shown.settings, failure.settings)
          }
        }
    }
  }

  // The closest comes first, and no two have the same settings.
  spec selected = runs.filter(run => is_selected_failure(run, combination))
  claim every j in 0..result.size {
    every i in 0..j {
      total_overlap(result[i].settings, selected) >= total_overlap(result[j].settings, selected)
        and result[i].settings != result[j].settings
    }
  }

  // A pass's settings are only left out if the list is full of others that are as close.
  claim every pass in runs {
    if pass.outcome is :pass and not selected.is_empty() {
      (any shown in result { shown.settings == pass.settings })
        or (result.size == limit and every shown in result {
          total_overlap(shown.settings, selected) >= total_overlap(pass.settings, selected)
        })
    }
  }

  claim every shown in result {
    identical(shown.mean_shared, F64(total_overlap(shown.settings, selected)) / F64(selected.size))
  }

  failures = selected_failures(runs, combination)
  if failures.is_empty() { return [] }
  chosen = first_distinct(by_similarity(runs, failures), limit)
  prove every a in chosen {
    every b in chosen {
      if a.pass.settings == b.pass.settings { a.shared == b.shared }
    }
  } by {
    equal_settings_are_as_close(a.pass.settings, b.pass.settings, failures)
  }

  chosen.map(scored => compare(scored, failures))
}

fn selected_failures(runs: [Run], combination: Settings) -> List<read Run> {
  claim identical(result, runs.filter(run => is_selected_failure(run, combination)))

  var failures = List<read Run>()
  for run in runs {
    if run.outcome is :fail and run.matches(combination) { failures.push(run) }
  }

  failures
}

fn first_distinct(sorted: [Scored], limit: Limit) -> List<Scored> {
  proved require is_descending(sorted)
  claim result.size <= limit and result.is_empty() == sorted.is_empty()
  claim is_descending(result) and has_no_repeat(result)
  claim every entry in sorted {
    (any kept in result { kept.pass.settings == entry.pass.settings })
      or (result.size == limit and every kept in result { kept.shared >= entry.shared })
  }

  claim every kept in result {
    any entry in sorted { identical(kept, entry) }
  }

  var chosen = List<Scored>()
  for next in sorted {
    if chosen.size == limit { break }
    is_repeat = chosen.any(
      earlier => earlier.shared == next.shared and earlier.pass.settings == next.pass.settings
    )
    if not is_repeat { chosen.push(next) }
  }

  chosen
}

// Scores each pass by the settings that it shares with each failure, added up. Counting the
// failures for each setting first avoids comparing every pair of runs.
fn by_similarity(runs: [Run], failures: [read Run]) -> List<Scored> {
  claim every entry in result {
    entry.pass.outcome is :pass and any run in runs { identical(run, entry.pass) }
  }

  claim every run in runs {
    run.outcome is :fail or any entry in result { identical(run, entry.pass) }
  }

  claim is_descending(result)
  claim every entry in result { entry.shared == total_overlap(entry.pass.settings, failures) }

  failures_with = count_settings(failures)
  var scored = List<Scored>()
  for run in runs {
    if run.outcome is :fail { continue }
    shared = add_up_counts(run.settings, failures_with)
    proof counts_add_up_to_overlap(run.settings, failures)
    prove shared == total_overlap(run.settings, failures)
    scored.push(Scored { pass: run, shared })
  }

  scored.sort_by(entry => (-entry.shared, -entry.pass.number))
  scored
}

fn count_settings(failures: [read Run]) -> Map<(Str, Str), Int> {
  claim every name: Name, value: Value {
    (result.get((name[..], value[..])) else 0) == count_with(failures, name, value)
  }

  var counts = Map<(Str, Str), Int>()
  for done, failure in failures {
    invariant every key: Name, held: Value {
      (counts.get((key[..], held[..])) else 0) == count_with(failures[..done], key, held)
    }

    for name, value in failure.settings {
      invariant every key: Name, held: Value {
        (counts.get((key[..], held[..])) else 0)
          == count_with(failures[..done], key, held)
            + Int(failure.settings.get(key) == held and not _rest.has(key))
      }

      counts.increment((name[..], value[..]))
    }
  }

  counts
}

fn add_up_counts(settings: Settings, counts: Map<(Str, Str), Int>) -> Int {
  claim result
    == settings.entry_list().sum(entry => counts.get((entry.key[..], entry.value[..])) else 0)

  var total = 0
  for name, value in settings { total += counts.get((name[..], value[..])) else 0 }
  total
}

fn compare(scored: Scored, failures: [read Run]) -> ClosePass {
  claim result.number == scored.pass.number and identical(result.settings, scored.pass.settings)
  claim identical(result.mean_shared, F64(scored.shared) / F64(failures.size))
  claim any failure in failures {
    result.is_compared_with(failure) and every other in failures {
      overlap(result.settings, other.settings) <= overlap(result.settings, failure.settings)
    }
  }

  pass = scored.pass
  closest = failures.max_by(
    failure => (count_shared(failure.settings, pass.settings), failure.number)
  ) else panic("there's a failure to compare with")

  ClosePass {
    number: pass.number,
    settings: pass.settings,
    mean_shared: F64(scored.shared) / F64(failures.size),
    closest_failure: closest.number,
    differences: differences(closest.settings, pass.settings),
  }
}

// It looks names up in the pass, which stays in the cache from one failure to the next.
fn count_shared(failure: Settings, pass: Settings) -> Int {
  claim result == overlap(pass, failure)

  proof overlap_is_at_most_its_mirror(pass, failure)

  // It holds the other way too, so the two are equal.
  proof overlap_is_at_most_its_mirror(failure, pass)
  failure.count((name, value) => pass.get(name) == value)
}

fn differences(failure: Settings, pass: Settings) -> Map<Name, Difference> {
  claim are_differences(result, failure, pass)

  var found = Map<Name, Difference>()
  names = failure.keys() + pass.keys()
  for at, name in names {
    invariant every other: Name {
      found.has(other) == (names[..at].has(other) and failure.get(other) != pass.get(other))
    }

    if failure.get(name) != pass.get(name) {
      found[name] = Difference { failure: failure.get(name), pass: pass.get(name) }
    }
  }

  found
}
