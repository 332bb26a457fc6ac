import ./samples { random_runs, runs_of, runs_with_a_cause, settings_of }

fn closest(lines: [Str], combination: Str = "") -> List<Int> {
  closest_passes(runs_of(lines), settings_of(combination), 10).map(pass => pass.number)
}

test "a setting that neither run recorded doesn't bring them closer" {
  expect closest(["fail a=1", "pass a=1 b=1 c=1", "pass", "pass a=2"]) == [2, 4, 3]
}

test "only the failures that the combination selects are compared" {
  lines: List<Str> = ["fail a=1 b=1", "fail a=2 b=2", "pass a=3 b=1", "pass a=3 b=2"]
  expect closest(lines, "a=1") == [3, 4]
  expect closest(lines, "a=2") == [4, 3]
  expect closest(lines, "a=3") == []
}

test "of passes with the same settings, only the latest is shown" {
  expect closest(["pass a=1 b=2", "fail a=1 b=1", "pass b=2 a=1", "pass a=2"]) == [3, 4]
}

fn in_common(a: Run, b: Run) -> Int {
  a.settings.keys().count(name => b.settings.has(name) and a.settings[name] == b.settings[name])
}

fn expect_to_agree_with_every_pair(runs: [Run], combination: Settings) {
  failures = runs.filter(run => {
    run.outcome is :fail and combination.all((name, value) => run.settings.get(name) == value)
  })

  passes = runs.filter(run => run.outcome is :pass and not failures.is_empty())
  latest = passes.filter(a => not passes.any(b => b.settings == a.settings and b.number > a.number))
  expected =
    latest.sorted_by(pass => (-failures.sum(failure => in_common(failure, pass)), -pass.number))

  found = closest_passes(runs, combination, 5)
  expect found.map(shown => shown.number) == expected.first_items(5).map(pass => pass.number)
  for shown in found {
    pass = runs[shown.number - 1]
    shared = failures.map(failure => in_common(failure, pass))
    expect shown.mean_shared == F64(shared.sum()) / F64(failures.size)
    nearest = failures.last_where(failure => shared.max() == in_common(failure, pass))
    expect nearest?.number == shown.closest_failure
  }
}

test "the closest passes agree with comparing every pair of runs" (seed: u64) {
  expect_to_agree_with_every_pair(random_runs(seed), settings_of("a=1"))
}

test "they also agree for more names, values and runs, and up to three settings" (seed: u64) {
  set_time_limit(120s)
  runs = runs_with_a_cause(seed)
  failure = runs.first_where(run => run.outcome is :fail) else return
  names = failure.settings.keys()
  for size in 0..=3 {
    combination = Map.of(names.first_items(size), name => (name, failure.settings[name]))
    expect_to_agree_with_every_pair(runs, combination)
  }
}
