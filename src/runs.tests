import ./samples { runs_of, settings_of }

test "a run matches only the values that it recorded" {
  run = runs_of(["fail cpu=arm size=4096"])[0]
  expect run.matches(settings_of(each("", "cpu=arm", "size=4096 cpu=arm")))
  expect not run.matches(settings_of(each("cpu=x86", "cpu=ARM", "zip=none", "cpu=arm zip=none")))
}

test "a count takes in each matching run with that outcome" {
  runs = runs_of(["fail cpu=arm", "fail cpu=arm", "fail", "pass cpu=arm", "fail cpu=x86"])
  expect count_matching(runs, :fail, settings_of("cpu=arm")) == 2
  expect count_matching(runs, :pass, settings_of("cpu=arm")) == 1
  expect count_matching(runs, :fail, settings_of("")) == 4
}

test "names and values are checked" {
  expect Name.of("mount.block_size-2") is not none and Value.of("Core™ i7 = fast") is not none
  expect Name.of(each("", "a=b", "a b", "é", "n".repeat(65))) is none
  expect Value.of(each("", "v".repeat(129))) is none
}
