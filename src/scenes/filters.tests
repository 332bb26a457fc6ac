// Ranges, and the filters that set runs aside. retirement.tests has more on `without_retired`.
import ../main { with_server }
import ../samples { settings_of }
import ./helpers/calls { admin, register, revoke_token, submit_all }
import ./helpers/fixtures { submit_mixed_causes, submit_partly_recorded }
import ./helpers/replies {
  causes_at, closest_at, counted, expect_counts_to_match_lists, listed, report_at,
}
import ./helpers/routes { filtered_routes }

with main

test "a range that holds no runs is given back, and counts nothing" {
  with_server(() => {
    _ = submit_partly_recorded()
    for (range, from, through) in [("from=5&through=2", 5, 2), ("from=9", 9, 6)] {
      report = report_at("/explanations?test=t&{range}")
      expect (report.from, report.through) == (from, through) and report.explanations.is_empty()
      expect counted(report.failures) == [] and counted(report.passes) == []

      found = causes_at("/causes?test=t&{range}")
      expect (found.from, found.through) == (from, through) and found.causes.is_empty()
      expect counted(found.failures) == [] and counted(found.passes) == []
    }
  })
}

test "runs are kept or dropped by their machine" {
  with_server(() => {
    _ = submit_mixed_causes()
    expect listed("/runs?test=t&machine=3") == [2, 4, 5, 6]
    expect listed("/runs?test=t&machine=3&from=3&through=5&setting=cpu=arm") == [5]
    expect listed("/runs?test=t&without_machine=2&without_machine=3") == [12]
    expect listed("/runs?test=t&machine=4&without_machine=2") == [12]
    expect listed("/runs?test=t&machine=2&without_machine=2") == []
    expect closest_at("/closest-passes?test=t&machine=2").map(it => it.1) == [3; 5]
    expect closest_at("/closest-passes?test=t&without_machine=2") == []
  })
}

test "a report leaves out a machine's runs, even once it's retired" {
  with_server(() => {
    _ = submit_mixed_causes()
    link = "/explanations?test=t&without_machine=3"
    report = report_at(link)
    expect counted(report.failures) == [1, 3, 12] and counted(report.passes) == [7, 8, 9, 10, 11]
    expect report.explanations.map(it => (it.settings, it.separation)) == [
      (settings_of("block_size=1024 compression=zstd"), 7.0 / 15.0),
      (settings_of("compression=zstd"), 4.0 / 15.0),
      (settings_of("block_size=4096 compression=none"), 2.0 / 15.0),
      (settings_of("block_size=1024"), 1.0 / 15.0),
    ]

    first = report.explanations[0]
    expect counted(first.failures) == [1, 3] and counted(first.passes) == [11]
    expect closest_at(first.closest_passes).map(it => it.1) == [3; 5]

    revoke_token(3)
    expect report_at(link) == report
  })
}

test "the runs that a combination selects are set aside, and those that lack a setting stay" {
  with_server(() => {
    _ = submit_mixed_causes()
    query = "test=t&without=1:block_size=1024&without=1:compression=zstd"
    expect listed("/runs?{query}") == [5, 6, 7, 8, 9, 10, 12]
    expect closest_at("/closest-passes?{query}") == [(9, 12), (7, 12), (8, 12), (10, 12)]

    report = report_at("/explanations?{query}")
    first = report.explanations[0]
    expect (first.settings, first.separation) == (settings_of("cpu=arm"), 2.0 / 3.0)
    expect counted(first.failures) == [5, 6]
    expect_counts_to_match_lists(report)

    expect listed("/runs?test=t&without=1:block_size=1024&without=2:compression=zstd") == [5, 9, 12]
    expect listed("/runs?{query}&without=7:cpu=arm&without_machine=4&from=8") == [8, 9, 10]
  })
}

test "a filter has to be well formed, within its limits, and about a machine" {
  set_time_limit(120s)
  with_server(() => {
    submit_all(["fail cpu=arm"])
    _ = register("ann", :maintainer)
    for (filters, status) in [
      ("machine=2&machine=3", 400),
      ("machine=2&machine=2", 400),
      ("machine=", 400),
      ("machine=rig", 400),
      ("without_machine=b", 400),
      ("without_machine=", 400),
      ("without_machine=2,3", 400),
      ("without_machine=2&".repeat(200), 200),
      ("without_machine=2&".repeat(201), 400),
      ("without=", 400),
      ("without=cpu=arm", 400),
      ("without=:cpu=arm", 400),
      ("without=0:cpu=arm", 400),
      ("without=11:cpu=arm", 400),
      ("without=1", 400),
      ("without=1:cpu", 400),
      ("without=1:cpu=", 400),
      ("without=1:cpu=a%00", 400),
      ("without=1:cpu=arm&without=1:cpu=x86", 400),
      ("without=1:cpu=arm&without=1:cpu=arm", 400),
      ("without=1:cpu=arm&without=10:cpu=x86", 200),
      ("without=1:a=1&without=2:a=1&without=1:b=1&without=1:c=1", 200),
      ("without=1:a=1&without=2:a=1&without=1:b=1&without=1:c=1&without=1:d=1", 400),
      ("without_retired=yes", 400),
      ("without_retired=1", 400),
      ("without_retired=0", 400),
      ("without_retired=on", 400),
      ("without_retired=TRUE", 400),
      ("without_retired=", 400),
      ("without_retired", 400),
      ("without_retired=true&without_retired=true", 400),
      ("without_retired=false&without_retired=false", 400),
      ("without_retired=true&" + "without_machine=2&".repeat(200), 200),
      ("without_retired=true&retired_as_of=", 400),
      ("without_retired=true&retired_as_of=-1", 400),
      ("without_retired=true&retired_as_of=0", 200),
      ("without_machine=999&without=1", 400),
      ("without_machine=999", 404),
      ("without_machine=2&without_machine=3", 404),
      ("machine=1", 404),
      ("machine=0", 404),
      ("machine=999&without_machine=2", 404),
    ] {
      for path in filtered_routes {
        reply = admin().get("{path}?test=generic/475&{filters}")
        expect (path, filters, reply.status()) == (path, filters, status)
      }
    }
  })
}
