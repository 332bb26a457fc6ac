import ./samples { random_runs, runs_of, settings_of }

fn best(lines: [Str], limit: Limit = 100) -> List<Settings> {
  best_combinations(runs_of(lines), limit)
}

test "a cause that takes three settings comes first" {
  var lines = List<Text>()
  for n in 0..16 {
    outcome = if n % 8 == 7 { "fail" } else { "pass" }
    lines.push("{outcome} a={n % 2} b={n / 2 % 2} c={n / 4 % 2} d={n / 8}")
  }

  expect best(lines.map(line => line[..]), 2) == ["a=1 b=1 c=1", "a=1 b=1"].map(s => settings_of(s))
}

test "settings that always go together are rival explanations, and aren't combined" {
  expect best(["fail cpu=arm page=64k fs=x", "pass cpu=x86 page=4k fs=x"])
    == [settings_of("cpu=arm"), settings_of("page=64k")]
}

test "leaving a setting unrecorded explains nothing" {
  expect best(["fail cpu=arm", "pass cpu=arm zip=on"]) == []
}

test "nothing separates runs that all have one outcome" {
  expect best([]) == [] and best(["fail a=1", "fail a=2"]) == [] and best(["pass a=1"]) == []
}

// ## A plain model
// It tries every combination, and compares the selected runs themselves.

type Pairs = List<(Text, Text)>

fn selected_by(pairs: Pairs, runs: [Run]) -> List<Run> {
  runs.filter(run => pairs.all(((name, value)) => run.settings.get(name) == value))
}

fn subsets(pairs: Pairs, most: Int) -> List<Pairs> {
  var found: List<Pairs> = [[]]
  for pair in pairs {
    found += found.filter(subset => subset.size < most).map(subset => subset + [pair])
  }

  found
}

fn model(runs: [Run]) -> List<Settings> {
  var pairs = Pairs()
  for run in runs {
    for name, value in run.settings { pairs.push_unique((name, value)) }
  }

  all_failures = runs.count(run => run.outcome is :fail)
  all_passes = runs.size - all_failures
  var ranked = List<(Int, Int, Int, Pairs)>()
  for combination in subsets(pairs.sorted(), 3) {
    selected = selected_by(combination, runs)
    failures = selected.count(run => run.outcome is :fail)
    lead = failures * all_passes - (selected.size - failures) * all_failures
    if lead <= 0 { continue }

    simpler = subsets(combination, combination.size - 1)
    if simpler.any(other => selected_by(other, runs) == selected) { continue }
    ranked.push((-lead, combination.size, -failures, combination))
  }

  ranked.sorted().map(entry => Map.of(entry.3, ((name, value)) => (Name(name), Value(value))))
}

test "the search agrees with trying every combination" (seed: u64) {
  runs = random_runs(seed)
  expected = model(runs)
  for limit in [1, 2, 3, 7, 20, 100] {
    expect best_combinations(runs, limit) == expected.first_items(limit)
  }
}
