// GET /causes.
import json
import tasks
import ../causes { Causes }
import ../main { with_server }
import ../samples { settings_of }
import ./helpers/calls { admin, register, submit, submit_all }
import ./helpers/fixtures { submit_mixed_causes }
import ./helpers/replies {
  SavedLinks, causes_at, closest_at, counted, expect_each_run_to_be_counted_once,
  expect_same_answers, listed, outline, report_at, save_links, top_of, unexplained,
}

with main

test "a second cause is worked out on the runs that the first one leaves" {
  with_server(() => {
    _ = submit_mixed_causes()
    found = causes_at("/causes?test=t&min_failures=2")
    expect (found.test, found.from, found.through) == ("t", 1, 12)
    expect counted(found.failures).size == 7 and counted(found.passes).size == 5
    expect outline(found) == [
      (settings_of("cpu=arm"), 3.0 / 7.0, [2, 5, 6], []),
      (settings_of("block_size=1024 compression=zstd"), 11.0 / 20.0, [1, 3, 4], [11]),
    ]
    expect unexplained(found) == ([12], [7, 8, 9, 10])

    second = found.causes[1].explanation()
    expect top_of(second.top_machine) == (2, "a", [1, 3])
    expect closest_at(second.closest_passes) == [(11, 4), (10, 4), (8, 4), (7, 4), (9, 4)]
    rivals = report_at(found.causes[1].explanations)
    expect counted(rivals.failures) == [1, 3, 4, 12]
    expect rivals.explanations[0].settings == second.settings
  })
}

test "the causes stop at too few failures, at no explanation, or at ten combinations" {
  with_server(() => {
    _ = submit_mixed_causes()
    by_default = causes_at("/causes?test=t")
    expect by_default.causes.is_empty()
    expect unexplained(by_default) == ([1, 2, 3, 4, 5, 6, 12], [7, 8, 9, 10, 11])
    expect causes_at("/causes?test=t&min_failures=3").causes.size == 2
    expect causes_at("/causes?test=t&min_failures=4").causes.is_empty()

    link = "/causes?test=t&min_failures=1"
    all = causes_at(link)
    expect outline(all)
      == outline(causes_at("/causes?test=t&min_failures=2"))
        + [(settings_of("block_size=4096 compression=none"), 3.0 / 4.0, [12], [9])]
    expect unexplained(all) == ([], [7, 8, 10])

    // Nine combinations that select nothing leave room for one more, whichever G is free.
    for free in [1, 4, 10] {
      nine = List
        .filled_by(10, at => at + 1)
        .filter(g => g != free)
        .map(g => "&without={g}:x={g}")
        .join("")
      found = causes_at("{link}{nine}")
      expect outline(found) == [(settings_of("cpu=arm"), 3.0 / 7.0, [2, 5, 6], [])]
      expect unexplained(found) == ([1, 3, 4, 12], [7, 8, 9, 10, 11])
      expect causes_at("{link}{nine}&without={free}:x=0").causes.is_empty()
    }
  })
}

test "a cause needs five failures by default" {
  with_server(() => {
    submit_all(List.filled(5, Str("fail cpu=arm")) + ["pass cpu=x86"])
    expect causes_at("/causes?test=generic/475").causes.size == 1
    expect causes_at("/causes?test=generic/475&from=2").causes.is_empty()
  })
}

test "only maintainers ask for causes, and filters that keep nothing count nothing" {
  with_server(() => {
    machines = submit_mixed_causes()
    expect machines["a"].get("/causes?test=t").status() == 403
    expect admin().get("/causes?test=unknown").status() == 404
    expect admin().get("/causes?test=t&min_failures=0").status() == 400

    found = causes_at("/causes?test=t&machine=2&without_machine=2")
    expect found.causes.is_empty() and unexplained(found) == ([], [])
    expect counted(found.failures) == [] and counted(found.passes) == []
  })
}

test "causes that are found while runs arrive agree with their lists" {
  with_server(() => {
    submit_all(["fail cpu=arm", "pass cpu=x86"])
    machines = [register("pi"), register("mac")]
    link = "/causes?test=generic/475&min_failures=1&without_machine=4"
    replies = simulate(only: [], () => tasks.map_index(3, i => {
      if i == 2 { admin().get(link) } else { submit(machines[i], "a", "fail zip=on") }
    }))

    found = json.decode<Causes>(replies[2].body)
    expect_each_run_to_be_counted_once(found)
    expect counted(found.failures)
      == listed("/runs?test=generic/475&through={found.through}&outcome=fail&without_machine=4")
  })
}

test "every link gives what it gave before, after more runs have arrived" {
  set_time_limit(120s)
  with_server(() => {
    machines = submit_mixed_causes()
    nine = List.filled_by(9, at => "&without={at + 2}:x={at + 2}").join("")
    var saved = SavedLinks()
    for asked in [
      "/explanations?test=t",
      "/explanations?test=t&without_machine=3",
      "/explanations?test=t&without=1:block_size=1024&without=1:compression=zstd",
      "/causes?test=t",
      "/causes?test=t&min_failures=2",
      "/causes?test=t&min_failures=1",
      "/causes?test=t&min_failures=1{nine}",
    ] {
      save_links(edit saved, asked, at_least: 4)
    }

    expect submit(machines["a"], "13", "fail block_size=1024 compression=zstd cpu=x86", "t")
        .int_at("number")
      == 13
    expect submit(machines["c"], "14", "pass block_size=4096 compression=none cpu=x86", "t")
        .int_at("number")
      == 14
    expect_same_answers(saved)
  })
}
