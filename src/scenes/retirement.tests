// Retiring machines and bringing them back, and leaving them out with `without_retired`.
import json
import random
import tasks
import server/db { Schema }
import server/test_db
import ../database
import ../main { with_server, with_server_on }
import ../report { Report }
import ../samples { settings_of }
import ./helpers/calls { admin, give_token, register, revoke_token, submit, submit_all }
import ./helpers/fixtures { change_tokens, submit_mixed_causes, submit_partly_recorded }
import ./helpers/replies {
  SavedLinks, causes_at, closest_at, counted, expect_same_answers, explanations_in, listed, outline,
  report_at, save_links, top_of, unexplained,
}
import ./helpers/routes { explanations, filtered_routes }

with main

// ## The record of changes

// Each is like "2 retired" or "2 back", in the order of their numbers.
fn retirement_changes() -> List<Text> {
  rows = test_db.rows("""
    select number, machine_id || case when was_retired then ' back' else ' retired' end
    from retirement_change order by number
    """)
  for at, row in rows { expect row[0] == "{at + 1}" }
  rows.map(row => row[1] else panic("it can't be null"))
}

test "a change is recorded just when a machine is retired or brought back" {
  with_server(() => {
    _ = (register("pi"), register("mac"), register("ann", :maintainer))
    give_token(2)
    revoke_token(4)
    give_token(4)
    expect retirement_changes() == []

    for id in [3, 3, 2] { revoke_token(id) }
    for id in [3, 3] { give_token(id) }
    expect retirement_changes() == ["3 retired", "2 retired", "3 back"]
  })
}

test "machines that are retired at once get a number each" {
  with_server(() => {
    for name in ["pi", "mac", "rig"] { _ = register(name) }
    _ = simulate(only: [], () => tasks.map_index(3, i => revoke_token(i + 2)))
    expect retirement_changes().sorted() == ["2 retired", "3 retired", "4 retired"]
  })
}

// ## Leaving them out

const in_service: Str = "test=t&without_retired=true"

test "a machine's runs are left out just while it has no token" {
  with_server(() => {
    _ = submit_mixed_causes()
    give_token(2)
    report = report_at("/explanations?{in_service}")
    expect counted(report.failures).size == 7 and counted(report.passes).size == 5
    first = report.explanations[0]
    expect (first.settings, first.separation, counted(first.failures))
      == (settings_of("cpu=arm"), 3.0 / 7.0, [2, 5, 6])

    revoke_token(3)
    expect listed("/runs?{in_service}") == [1, 3, 7, 8, 9, 10, 11, 12]
    revoke_token(2)
    expect listed("/runs?{in_service}") == [12]
    give_token(3)
    expect listed("/runs?{in_service}") == [2, 4, 5, 6, 12]
  })
}

test "a report, the causes and the closest passes leave out a retired machine" {
  with_server(() => {
    _ = submit_mixed_causes()
    revoke_token(3)
    report = report_at("/explanations?{in_service}")
    expect counted(report.failures) == [1, 3, 12] and counted(report.passes) == [7, 8, 9, 10, 11]
    expect report.explanations.map(it => (it.settings, it.separation)) == [
      (settings_of("block_size=1024 compression=zstd"), 7.0 / 15.0),
      (settings_of("compression=zstd"), 4.0 / 15.0),
      (settings_of("block_size=4096 compression=none"), 2.0 / 15.0),
      (settings_of("block_size=1024"), 1.0 / 15.0),
    ]

    first = report.explanations[0]
    expect counted(first.failures) == [1, 3] and counted(first.passes) == [11]

    found = causes_at("/causes?{in_service}&min_failures=1")
    expect outline(found) == [
      (settings_of("block_size=1024 compression=zstd"), 7.0 / 15.0, [1, 3], [11]),
      (settings_of("block_size=4096 compression=none"), 3.0 / 4.0, [12], [9]),
    ]
    expect explanations_in(found).map(it => top_of(it.top_machine))
      == [(2, "a", [1, 3]), (4, "c", [12])]
    expect unexplained(found) == ([], [7, 8, 10])

    expect closest_at("/closest-passes?{in_service}")
      == [(11, 3), (8, 12), (7, 12), (10, 3), (9, 12)]
    expect closest_at("/closest-passes?{in_service}&setting=cpu=arm") == []
  })
}

test "a retired machine still counts, unless it's asked to be left out" {
  with_server(() => {
    _ = submit_mixed_causes()
    before = filtered_routes.map(path => admin().get("{path}?test=t").body)
    revoke_token(3)
    for unused in ["", "&without_retired=false", "&retired_as_of=1"] {
      expect filtered_routes.map(path => admin().get("{path}?test=t{unused}").body) == before
      report = report_at("/explanations?test=t{unused}")
      expect (report.failures.count, report.explanations[0].settings) == (7, settings_of("cpu=arm"))
    }
  })
}

test "retired machines are left out along with what the range and the other filters drop" {
  with_server(() => {
    machines = submit_mixed_causes()
    revoke_token(3)
    expect listed("/runs?{in_service}&without_machine=4") == [1, 3, 7, 8, 9, 10, 11]
    expect listed("/runs?{in_service}&without=1:compression=zstd") == [7, 9, 10, 12]
    expect listed("/runs?{in_service}&from=2&through=8") == [3, 7, 8]
    expect listed("/runs?{in_service}&machine=3") == []
    for path in filtered_routes {
      expect admin().get("{path}?{in_service}&machine=3").status() == 200
      expect admin().get("{path}?test=unknown&without_retired=true").status() == 404
      expect machines["c"].get("{path}?{in_service}").status() == 403
    }
  })
}

test "a machine that an earlier version retired is left out, until it's brought back" {
  with_server_on(
    database.Migrations.steps[..6],
    inserts: [
      """
        insert into account (name, role, token_hash)
        values ('pi', 'machine', null), ('mac', 'machine', sha256('issued for mac'))
        """,
      "insert into test (name, run_count) values ('t', 2)",
      """
        insert into run (test_id, number, machine_id, key, outcome, settings)
        select 1, id - 1, id, name, 'fail', jsonb_build_object() from account where id > 1
        """,
    ],
    () => {
      report = report_at("/explanations?{in_service}")
      give_token(2)
      expect counted(report.failures) == [2]
      expect listed("/runs?{in_service}") == [1, 2]
    },
  )
}

// ## Links

test "`retired_as_of` counts the changes, and a link never goes past the latest" {
  with_server(() => {
    (_, tower) = submit_partly_recorded()
    expect submit(tower, "k1", "pass", "t").int_at("number") == 7
    for id in [3, 3, 2] { revoke_token(id) }
    for id in [3, 3] { give_token(id) }

    expect [0, 1, 2, 3, 99].map(change => listed("/runs?{in_service}&retired_as_of={change}"))
      == [[1, 2, 3, 4, 5, 6, 7], [1, 2, 3, 4, 5, 6], [], [7], [7]]
    expect report_at("/explanations?{in_service}&retired_as_of=99").passes.link
      == "/runs?test=t&from=1&through=7&without_retired=true&retired_as_of=3&outcome=pass"
  })
}

test "every link gives what it gave before, after machines are retired and brought back" {
  set_time_limit(120s)
  with_server(() => {
    _ = submit_mixed_causes()
    var saved = SavedLinks()
    for (change, id) in [("retire", 3), ("retire", 4), ("give", 3), ("retire", 3), ("give", 4)] {
      for asked in [
        "/explanations?{in_service}&limit=1",
        "/causes?{in_service}&min_failures=2&retired_as_of=99",
      ] {
        save_links(edit saved, asked, at_least: 6)
      }

      if change == "retire" { revoke_token(id) } else { give_token(id) }
    }

    expect_same_answers(saved)
  })
}

test "a report that's made while machines are retired and brought back agrees with its lists" {
  with_server(() => {
    submit_all(["fail cpu=arm"])
    for name in ["pi", "mac"] {
      expect submit(register(name), "a", "fail cpu=arm").status() == 201
    }

    revoke_token(4)
    replies = simulate(only: [], () => tasks.map_index(3, i => match i {
      0 => admin().delete("/accounts/3/token")
      1 => admin().post("/accounts/4/token", `{}`)
      else => admin().get("{explanations}&without_retired=true")
    }))

    expect replies.map(reply => reply.status()) == [204, 201, 200]
    expect counted(json.decode<Report>(replies[2].body).failures).has(1)
    expect listed("/runs?test=generic/475&without_retired=true") == [1, 3]
  })
}

// A reply's body, with each link replaced by the runs that it lists, if it lists runs.
fn with_links_followed(body: Str) -> List<Text> {
  body.split('"').map(it => {
    if it.starts_with("/runs?") {
      "{listed(it)}"
    } else if it.starts_with("/") {
      ""
    } else {
      Text(it)
    }
  })
}

test "leaving out retired machines is the same as naming them, whatever happens later" (seed: u64) {
  set_time_limit(120s)
  with_server(() => {
    _ = submit_mixed_causes()
    var retired = Set<Int>(), rng = random.new(seed)
    change_tokens(edit retired, edit rng)
    named = retired.map(id => "&without_machine={id}").join("")
    replies = [
      "/runs?", "/explanations?limit=2&", "/closest-passes?", "/causes?min_failures=2&",
    ].map(path => (admin().get("{path}{in_service}"), admin().get("{path}test=t{named}")))

    change_tokens(edit retired, edit rng)
    for (in_one_go, by_name) in replies {
      expect in_one_go.status() == 200
      expect with_links_followed(in_one_go.body) == with_links_followed(by_name.body)
    }
  })
}
