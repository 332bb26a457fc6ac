// The report on a test. The search only proposes combinations, and all that's said about them is
// worked out here from the runs themselves.
import json { Json }
import ./links
import ./ranking { Counts, Limit }
import ./runs {
  MachineNames, Outcome, Run, Settings, count_matching, has_no_simpler_form, is_same, is_within,
  outcome_count, selected_count,
}
import ./search { is_as_good, is_shown_or_outranked, is_worth_showing }
import ./window { Window }

// `link` lists the runs that were counted.
pub data Count is Json { count: Int, link: Text }

// The machine that has the most of an explanation's failures, and the lowest id among equals.
pub data TopMachine is Json { id: Int, name: Text, failures: Count }

pub data Explanation is Json {
  settings: Settings,
  separation: F64,
  failures: Count,
  passes: Count,
  top_machine: TopMachine,
  closest_passes: Text,

  // A link to the machines that could tell this one from the best, which has none itself.
  experiments: Text? = none,
}

pub data Report is Json {
  test: Text,
  from: Int,
  through: Int,
  failures: Count,
  passes: Count,
  explanations: List<Explanation>,
}

spec fn failures_on(machine_id: Int, runs: [Run], combination: Settings) -> Int {
  runs.count(run => {
    run.outcome is :fail and is_within(combination, run.settings) and run.machine_id == machine_id
  })
}

pub spec fn TopMachine.is_top_for(self, combination: Settings, runs: [Run]) -> Bool {
  @failures.count == failures_on(@id, runs, combination) and every other: Int {
    (failures_on(other, runs, combination), @id) <= (@failures.count, other)
  }
}

// This is failures / all_failures - passes / all_passes, over one denominator.
spec fn Explanation.has_separation(self, all_failures: Int, all_passes: Int) -> Bool {
  identical(
    @separation,
    F64(@failures.count * all_passes - @passes.count * all_failures)
      / F64(all_failures * all_passes),
  )
}

// `runs` are those in `window`.
pub fn report_on(window: Window, runs: [Run], names: MachineNames, limit: Limit) -> Report {
  claim result.failures.count == outcome_count(runs, :fail)
  claim result.passes.count == outcome_count(runs, :pass)
  claim every shown in result.explanations {
    shown.failures.count == selected_count(runs, :fail, shown.settings)
      and shown.passes.count == selected_count(runs, :pass, shown.settings)
  }

  claim every shown in result.explanations { has_no_simpler_form(shown.settings, runs) }

  // No machine has more of its failures than `top_machine`, and none with a lower id has as many.
  claim every shown in result.explanations { shown.top_machine.is_top_for(shown.settings, runs) }

  // `separation` follows from the counts that are shown.
  claim every shown in result.explanations {
    shown.has_separation(result.failures.count, result.passes.count)
  }

  // Each has one to three settings, and selects a larger share of the failures than of the passes.
  claim every shown in result.explanations {
    1 <= shown.settings.size <= 3
      and shown.failures.count * result.passes.count > shown.passes.count * result.failures.count
  }

  // The best comes first, and none is shown twice.
  spec combinations = result.explanations.map(shown => shown.settings)
  claim every j in 0..combinations.size {
    every i in 0..j {
      is_as_good(combinations[i], combinations[j], runs)
        and not is_same(combinations[i], combinations[j])
    }
  }

  // One that belongs here is only left out if the report is full of others that are as good.
  claim result.explanations.size <= limit
  claim every other: Settings {
    if is_worth_showing(other, runs) { is_shown_or_outranked(other, combinations, runs, limit) }
  }

  failures = count_of(window, runs, :fail, Settings())
  passes = count_of(window, runs, :pass, Settings())
  totals = Counts { failures: failures.count, passes: passes.count }
  best = search.best_combinations(runs, limit)
  explanations = best.map(found => Explanation {
    ..explain(window, runs, names, totals, found),
    experiments: if found == best[0] { none } else { links.to_experiments(best[0], found) },
  })

  Report {
    test: window.test,
    from: window.from,
    through: window.through,
    failures,
    passes,
    explanations,
  }
}

// Describes a combination by itself, so with no link to experiments.
pub fn explain(
  window: Window,
  runs: [Run],
  names: MachineNames,
  totals: Counts,
  combination: Settings,
) -> Explanation {
  claim identical(result.settings, combination)
  claim result.failures.count == selected_count(runs, :fail, combination)
  claim result.passes.count == selected_count(runs, :pass, combination)
  claim result.has_separation(totals.failures, totals.passes)
  claim result.top_machine.is_top_for(combination, runs)

  failed_on = machines_of_failures(runs, combination)
  failures = linked(failed_on.size, window, :fail, combination)
  passes = count_of(window, runs, :pass, combination)
  scaled =
    ranking.scaled_separation(Counts { failures: failures.count, passes: passes.count }, totals)
  separation = F64(scaled) / F64(totals.failures * totals.passes)
  (id, count) = most_frequent(failed_on)
  top_machine = TopMachine {
    id,
    name: names[id],
    failures: linked(count, window.on_machine(id), :fail, combination),
  }

  Explanation {
    settings: combination,
    separation,
    failures,
    passes,
    top_machine,
    closest_passes: links.to_closest_passes(window, combination),
  }
}

// Returns a machine's id for each failure that the combination selects.
fn machines_of_failures(runs: [Run], combination: Settings) -> List<Int> {
  claim result.size == selected_count(runs, :fail, combination)
  claim every id: Int {
    result.count(it => it == id) == failures_on(id, runs, combination)
  }

  runs.filter_map(run => {
    if run.outcome is :fail and run.matches(combination) { run.machine_id } else { none }
  })
}

// Returns the id that comes most often, and how often. The lowest wins a tie.
fn most_frequent(ids: [Int]) -> (Int, Int) {
  claim result.1 == ids.count(id => id == result.0)
  claim every other: Int {
    (ids.count(id => id == other), result.0) <= (result.1, other)
  }

  var counts = Map<Int, Int>()
  for at, id in ids {
    invariant every other: Int {
      (counts.get(other) else 0) == ids[..at].count(it => it == other)
    }

    invariant every _, count in counts { count > 0 }

    counts.increment(id)
  }

  top = counts.keys().min_by(id => (-counts[id], id)) else panic("an explanation selects a failure")
  (top, counts[top])
}

expect most_frequent([2, 9, 3, 9]) == (9, 2)
expect most_frequent([9, 3, 2, 9, 4, 3, 4]) == (3, 2)

pub fn count_of(window: Window, runs: [Run], outcome: Outcome, combination: Settings) -> Count {
  linked(count_matching(runs, outcome, combination), window, outcome, combination)
}

fn linked(count: Int, window: Window, outcome: Outcome, combination: Settings) -> Count {
  Count { count, link: links.to_runs(window, outcome, combination) }
}
