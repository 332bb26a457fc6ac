// Compares filtered reports and causes with a plain model. It drops runs from a list, and asks the
// search and `closest_passes` about what's left. Those two have models of their own.
import random
import ../closest
import ../main { with_server }
import ../report { Explanation }
import ../runs { Outcome, Run, Settings }
import ../samples { line_of, random_runs, settings_of }
import ../search
import ./helpers/calls { register, submit }
import ./helpers/fixtures { change_tokens }
import ./helpers/replies {
  causes_at, closest_at, counted, expect_each_run_to_be_counted_once, report_at, top_of,
  unexplained,
}

with main

fn selects(combination: Settings, run: Run) -> Bool {
  combination.all((name, value) => run.settings.get(name) == value)
}

fn numbers_of(runs: [Run], outcome: Outcome) -> List<Int> {
  runs.filter(run => run.outcome == outcome).map(run => run.number)
}

// Draws a range and some filters. Returns their query string, and the runs that they keep.
fn draw_filters(runs: [Run], retired: Set<Int>, seed: u64) -> (Text, List<Run>) {
  var rng = random.new(seed)
  (from, through) = (1 + rng.below(3), max(runs.size - rng.below(3), 1))
  var query = "test=generic/475&from={from}&through={through}"
  var kept = runs.filter(run => from <= run.number <= through)
  if rng.below(5) == 0 {
    id = 2 + rng.below(3)
    query += "&machine={id}"
    kept.retain(run => run.machine_id == id)
  }

  for id in 2..=4 {
    if rng.below(6) > 0 { continue }
    query += "&without_machine={id}"
    kept.retain(run => run.machine_id != id)
  }

  for group in [7, 1, 3] {
    if rng.below(2) > 0 { continue }
    var names: List<Text> = ["a", "b", "c", "d", "e"]
    rng.shuffle(edit names)
    pairs = names.first_items(1 + rng.below(3)).map(name => "{name}={rng.below(2)}")
    for pair in pairs { query += "&without={group}:{pair}" }
    kept.retain(run => not selects(settings_of(pairs.join(" ")), run))
  }

  if rng.below(3) == 0 {
    query += "&without_retired=true"
    kept.retain(run => not retired.has(run.machine_id))
  }

  (query, kept)
}

// Submits generated runs, retires some machines, and gives the scene a query and the runs that it
// keeps.
fn with_filtered_runs(seed: u64, scene: fn(Str, [Run])) {
  runs = random_runs(seed).first_items(24)
  if runs.is_empty() { return }
  with_server(() => {
    machines = Map.of([2, 3, 4], id => (id, register("rig {id}")))
    for run in runs {
      expect submit(machines[run.machine_id], "{run.number}", line_of(run)).status() == 201
    }

    var retired = Set<Int>(), rng = random.new(~seed)
    change_tokens(edit retired, edit rng)
    (query, kept) = draw_filters(runs, retired, seed)
    scene(query, kept)
  })
}

fn expect_to_describe(shown: Explanation, runs: [Run]) {
  selected = runs.filter(run => selects(shown.settings, run))
  expect counted(shown.failures) == numbers_of(selected, :fail)
  expect counted(shown.passes) == numbers_of(selected, :pass)

  share = [Outcome.fail, :pass].map(outcome => {
    F64(numbers_of(selected, outcome).size) / F64(numbers_of(runs, outcome).size)
  })

  expect (shown.separation - (share[0] - share[1])).abs() < 1e-12

  by_machine = [2, 3, 4].map(id => {
    (id, "rig {id}", numbers_of(selected.filter(run => run.machine_id == id), :fail))
  })

  expect top_of(shown.top_machine) == by_machine.sorted_by(it => -it.2.size)[0]
  expect closest_at(shown.closest_passes)
    == closest.closest_passes(runs, shown.settings, 10).map(it => (it.number, it.closest_failure))
}

test "a filtered report is what it would be if only the kept runs existed" (seed: u64) {
  set_time_limit(120s)
  with_filtered_runs(seed, (query, kept) => {
    report = report_at("/explanations?{query}&limit=3")
    expect counted(report.failures) == numbers_of(kept, :fail)
    expect counted(report.passes) == numbers_of(kept, :pass)
    expect report.explanations.map(it => it.settings) == search.best_combinations(kept, 3)
    for shown in report.explanations { expect_to_describe(shown, kept) }
  })
}

test "each cause is the first explanation of what's left, and no run is counted twice" (seed: u64) {
  set_time_limit(120s)
  min_failures = 1 + Int(seed % 2)
  with_filtered_runs(seed, (query, kept) => {
    found = causes_at("/causes?{query}&min_failures={min_failures}")
    expect_each_run_to_be_counted_once(found)

    var left = copy kept
    var room = 10 - [7, 1, 3].count(group => query.contains("without={group}:"))
    for cause in found.causes {
      shown = cause.explanation()
      expect [shown.settings] == search.best_combinations(left, 1)[..]
      expect room > 0 and shown.failures.count >= min_failures

      first = report_at(cause.explanations).explanations[0]
      expect_to_describe(first, left)
      expect shown == first

      left.retain(run => not selects(shown.settings, run))
      room -= 1
    }

    expect unexplained(found) == (numbers_of(left, :fail), numbers_of(left, :pass))
    if room > 0 and search.best_combinations(left, 1).first() is some(next) {
      expect numbers_of(left.filter(run => selects(next, run)), :fail).size < min_failures
    }
  })
}
