import ./runs { Outcome }
import ./samples { random_runs, runs_of, runs_with_a_cause, settings_of }

fn best(lines: [Str], limit: Limit = 100) -> List<Settings> {
  best_combinations(runs_of(lines), limit)
}

test "a cause that takes three settings comes first" {
  var lines = List<Text>()
  for n in 0..16 {
    outcome = if n % 8 == 7 { "fail" } else { "pass" }
    lines.push("{outcome} a={n % 2} b={n / 2 % 2} c={n / 4 % 2} d={n / 8}")
  }

  expect best(lines.map(line => line[..]), 2) == ["a=1 b=1 c=1", "a=1 b=1"].map(s => settings_of(s))
}

test "settings that always go together are rival explanations, and aren't combined" {
  expect best(["fail cpu=arm page=64k fs=x", "pass cpu=x86 page=4k fs=x"])
    == [settings_of("cpu=arm"), settings_of("page=64k")]
}

test "a setting is needed only if leaving it out selects another run" {
  combination = settings_of("cpu=arm size=4096")
  expect not best(["fail cpu=arm size=4096", "pass size=4096"]).has(combination)
  expect best(["fail cpu=arm size=4096", "pass size=4096", "fail cpu=arm"]).has(combination)
}

test "leaving a setting unrecorded explains nothing" {
  expect best(["fail cpu=arm", "pass cpu=arm zip=on"]) == []
}

test "nothing separates runs that all have one outcome" {
  expect best([]) == [] and best(["fail a=1", "fail a=2"]) == [] and best(["pass a=1"]) == []
}

// ## A plain model
// It tries every combination, and compares the selected runs themselves.

type Pairs = List<(Text, Text)>

// Returns each run's number and outcome.
fn selected_by(pairs: Pairs, runs: [Run]) -> List<(Int, Outcome)> {
  runs.filter_map(run => {
    is_selected = pairs.all(((name, value)) => run.settings.get(name) == value)
    if is_selected { (run.number, run.outcome) } else { none }
  })
}

fn subsets(pairs: Pairs, most: Int) -> List<Pairs> {
  var found: List<Pairs> = [[]]
  for pair in pairs {
    found += found.filter(subset => subset.size < most).map(subset => subset + [pair])
  }

  found
}

fn model(runs: [Run]) -> List<Settings> {
  var pairs = Pairs()
  for run in runs {
    for name, value in run.settings { pairs.push_unique((name, value)) }
  }

  all_failures = runs.count(run => run.outcome is :fail)
  all_passes = runs.size - all_failures
  var ranked = List<(Int, Int, Int, Pairs)>()
  for combination in subsets(pairs.sorted(), 3) {
    selected = selected_by(combination, runs)
    failures = selected.count(((_, outcome)) => outcome is :fail)
    lead = failures * all_passes - (selected.size - failures) * all_failures
    if lead <= 0 { continue }

    simpler = subsets(combination, combination.size - 1)
    if simpler.any(other => selected_by(other, runs) == selected) { continue }
    ranked.push((-lead, combination.size, -failures, combination))
  }

  ranked.sorted().map(entry => Map.of(entry.3, ((name, value)) => (Name(name), Value(value))))
}

fn expect_to_agree_with_model(runs: [Run]) {
  expected = model(runs)
  for limit in [1, 2, 3, 7, 20, 100] {
    expect best_combinations(runs, limit) == expected.first_items(limit)
  }
}

test "the search agrees with trying every combination" (seed: u64) {
  expect_to_agree_with_model(random_runs(seed))
}

test "it also agrees when there's a cause, and more names, values and runs" (seed: u64) {
  set_time_limit(120s)
  expect_to_agree_with_model(runs_with_a_cause(seed))
}

test "a cause is found when none of its settings or pairs separates anything" {
  var lines = List<Text>()
  for n in 0..8 {
    (a, b, c) = (n % 2, n / 2 % 2, n / 4)
    lines.push("{if (a + b + c) % 2 == 1 { "fail" } else { "pass" }} a={a} b={b} c={c}")
  }

  expect best(lines.map(line => line[..]))
    == ["a=0 b=0 c=1", "a=0 b=1 c=0", "a=1 b=0 c=0", "a=1 b=1 c=1"].map(s => settings_of(s))
}
