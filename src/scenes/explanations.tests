// GET /explanations.
import json
import tasks
import server/db
import server/test_db
import ../main { with_server }
import ../report { Report }
import ../runs { Settings }
import ../samples { line_of, random_runs, settings_of }
import ./helpers/calls { admin, register, revoke_token, submit, submit_all }
import ./helpers/fixtures { submit_mixed_causes, submit_partly_recorded }
import ./helpers/replies {
  closest_at, counted, expect_counts_to_match_lists, listed, report_at, top_of,
}
import ./helpers/routes { explanations }

with main

test "a report ranks the combinations, with their counts" {
  with_server(() => {
    submit_all([
      "fail size=1024 zip=zstd cpu=arm",
      "fail size=1024 zip=zstd cpu=x86",
      "pass size=1024 zip=none cpu=arm",
      "pass size=1024 cpu=arm",
      "pass size=4096 zip=zstd cpu=arm",
      "pass size=4096 zip=none cpu=x86",
    ])

    report = report_at("{explanations}&limit=3")
    expect (report.failures.count, report.passes.count, report.through) == (2, 4, 6)
    expect report.explanations.map(
      it => (it.settings, it.separation, it.failures.count, it.passes.count)
    )
      == [
        (settings_of("size=1024 zip=zstd"), 1.0, 2, 0),
        (settings_of("zip=zstd"), 0.75, 2, 1),
        (settings_of("size=1024"), 0.5, 2, 2),
      ]
    expect listed(report.explanations[1].passes.link) == [5]

    expect report_at("{explanations}&from=3").explanations.is_empty()
    expect report_at("{explanations}&through=99").through == 6
    expect admin().get("{explanations}&limit={each(0, 101)}").status() == 400
    expect admin().get("/explanations?test=unknown").status() == 404
  })
}

test "among equals the simpler comes first, and only the best has no link to experiments" {
  with_server(() => {
    _ = submit_partly_recorded()
    reply = admin().get("/explanations?test=t")
    expect json.decode<Report>(reply.body).explanations.map(it => (it.settings, it.separation)) == [
      (settings_of("cpu=arm"), 0.75),
      (settings_of("os=6"), 0.5),
      (settings_of("zip=lzo"), 0.5),
      (settings_of("cpu=arm zip=zstd"), 0.5),
    ]
    expect not reply.json_at("explanations.0").contains("experiments")
  })
}

fn top_for(combination: Settings, query: Str) -> (Int, Text, List<Int>) {
  found = report_at("/explanations?test=t&{query}").explanations
  shown = found.first_where(it => it.settings == combination) else panic("it isn't reported")
  top_of(shown.top_machine)
}

test "an explanation names the machine with the most of its failures, or the first among equals" {
  with_server(() => {
    _ = submit_mixed_causes()
    found = report_at("/explanations?test=t").explanations
    expect (found[0].settings, found[0].separation) == (settings_of("cpu=arm"), 3.0 / 7.0)
    expect top_of(found[0].top_machine) == (3, "b", [2, 5, 6])
    expect (found[1].settings, found[1].separation)
      == (settings_of("block_size=1024 compression=zstd"), 13.0 / 35.0)
    expect top_of(found[1].top_machine) == (2, "a", [1, 3])

    // Only the kept runs decide it, and its link keeps to them.
    revoke_token(3)
    expect top_for(found[1].settings, "from=2") == (3, "b", [2, 4])
    expect top_for(found[1].settings, "from=2&without=4:cpu=arm") == (2, "a", [3])
    expect top_for(found[1].settings, "machine=2&without_machine=4") == (2, "a", [1, 3])
  })
}

test "each count lists that many runs, even after more have arrived" (seed: u64) {
  set_time_limit(120s)
  with_server(() => {
    lines = random_runs(seed).first_items(9).map(run => line_of(run))
    (early, late) = (register("early"), register("late"))
    _ = submit(early, "bare", "pass")
    for at, line in lines { _ = submit(early, "{at}", line) }
    report = report_at("{explanations}&limit=4")
    for at, line in lines { _ = submit(late, "{at}", line) }
    expect_counts_to_match_lists(report)
  })
}

test "a report's links keep to its range, and to their own explanation" {
  set_time_limit(120s)
  with_server(() => {
    submit_all([
      "fail cpu=arm", "pass cpu=x86", "fail zip=on", "fail cpu=arm", "pass zip=off", "pass cpu=arm",
    ])
    for (from, through) in [(1, 6), (2, 6), (1, 4), (3, 5)] {
      range = "test=generic/475&from={from}&through={through}"
      report = report_at("/explanations?{range}")
      expect (report.from, report.through, report.explanations.size) == (from, through, 2)
      expect_counts_to_match_lists(report)
      for shown in report.explanations {
        settings = shown.settings.map((name, value) => "&setting={name}={value}").join("")
        expect closest_at(shown.closest_passes) == closest_at("/closest-passes?{range}{settings}")
      }
    }
  })
}

test "a report that's made while runs arrive agrees with its lists" {
  with_server(() => {
    submit_all(["fail cpu=arm", "pass cpu=x86"])
    machines = [register("pi"), register("mac")]
    replies = simulate(only: [], () => tasks.map_index(3, i => {
      if i == 2 { admin().get(explanations) } else { submit(machines[i], "a", "fail cpu=arm") }
    }))

    report = json.decode<Report>(replies[2].body)
    expect report.failures.count + report.passes.count == report.through
    expect_counts_to_match_lists(report)
  })
}

test "a link survives any characters in a test's name or a value" {
  with_server(() => {
    (rig, name, value) = (register("rig"), "a b+c&d=é/%41#?", `x+y&z="é"%41#;2:{,}\`)
    _ = submit(rig, "a", "fail cpu={value}", name)
    _ = submit(rig, "b", "pass cpu=x", name)
    report = report_at("/explanations?test={name.percent_encode()}")
    expect report.explanations[0].settings == settings_of("cpu={value}")
    expect_counts_to_match_lists(report)

    rest =
      report_at("/explanations?test={name.percent_encode()}&without=1:cpu={value.percent_encode()}")
    expect counted(rest.failures) == [] and counted(rest.passes) == [2]
  })
}

test "nothing is counted over a range that a late run could still join" {
  with_server(() => {
    submit_all(["fail cpu=arm", "pass cpu=x86"])
    with db.Pool = db.new_pool(), db.Db = test_db.of_scene() {
      expect db.execute("update test set run_count = 3") == 1
    }

    expect submit(register("pi"), "a", "pass").int_at("number") == 4
    for path in [explanations, "/closest-passes?test=generic/475", "/causes?test=generic/475"] {
      expect admin().get(path).status() == 500
      expect admin().get("{path}&through=3").status() == 500
      for range in ["through=2", "from=4", "from=4&through=1", "from={Int.max_value()}"] {
        expect admin().get("{path}&{range}").status() == 200
        expect admin().get("{path}&{range}&machine=2").status() == 200
      }

      for filter in [
        "machine=2", "without_machine=2", "without=1:cpu=arm", "without_retired=true",
      ] {
        expect admin().get("{path}&{filter}").status() == 500
      }
    }

    expect listed("/runs?test=generic/475&without_machine=2") == [4]
  })
}
