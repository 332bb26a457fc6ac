// These tests run the real server beside an empty database, on a simulated network and clock.
import json
import random
import tasks
import server/access_test { Customer }
import server/db { Schema }
import server/scenarios { anonymous, served_routes, wait }
import server/test_db
import server/two_worlds
import ./closest
import ./report { Explanation, Report }
import ./runs { Outcome, Run, Settings }
import ./samples { line_of, random_runs, settings_of }
import ./scenes/helpers/calls {
  admin, give_token, new_token, register, revoke_token, submit, submit_all,
}
import ./scenes/helpers/fixtures { submit_mixed_causes, submit_with_broken_machine }
import ./scenes/helpers/replies {
  SavedLinks, causes_at, closest_at, counted, expect_counts_to_match_lists,
  expect_each_run_to_be_counted_once, expect_same_answers, expect_to_refuse, links_in, listed,
  outline, report_at, save_links, saved_rows, top_of, unexplained,
}
import ./scenes/helpers/routes {
  explanations, filtered_routes, links_to_every_read, readings, writes,
}
import ./search

with main

// ## Accounts

// Each is like "2 retired" or "2 back", in the order of their numbers.
fn retirement_changes() -> List<Text> {
  rows = test_db.rows("""
    select number, machine_id || case when was_retired then ' back' else ' retired' end
    from retirement_change order by number
    """)
  for at, row in rows { expect row[0] == "{at + 1}" }
  rows.map(row => row[1] else panic("it can't be null"))
}

test "a change is recorded just when a machine is retired or brought back" {
  with_server(() => {
    _ = (register("pi"), register("mac"), register("ann", :maintainer))
    give_token(2)
    revoke_token(4)
    give_token(4)
    expect retirement_changes() == []

    for id in [3, 3, 2] { revoke_token(id) }
    for id in [3, 3] { give_token(id) }
    expect retirement_changes() == ["3 retired", "2 retired", "3 back"]
  })
}

test "machines that are retired at once get a number each" {
  with_server(() => {
    for name in ["pi", "mac", "rig"] { _ = register(name) }
    _ = simulate(only: [], () => tasks.map_index(3, i => revoke_token(i + 2)))
    expect retirement_changes().sorted() == ["2 retired", "3 retired", "4 retired"]
  })
}

// ## Filters

test "runs are kept or dropped by their machine" {
  with_server(() => {
    _ = submit_mixed_causes()
    expect listed("/runs?test=t&machine=3") == [2, 4, 5, 6]
    expect listed("/runs?test=t&machine=3&from=3&through=5&setting=cpu=arm") == [5]
    expect listed("/runs?test=t&without_machine=2&without_machine=3") == [12]
    expect listed("/runs?test=t&machine=4&without_machine=2") == [12]
    expect listed("/runs?test=t&machine=2&without_machine=2") == []
    expect closest_at("/closest-passes?test=t&machine=2").map(it => it.1) == [3; 5]
    expect closest_at("/closest-passes?test=t&without_machine=2") == []
  })
}

test "a report leaves out a machine's runs, even once it's retired" {
  with_server(() => {
    _ = submit_mixed_causes()
    link = "/explanations?test=t&without_machine=3"
    report = report_at(link)
    expect counted(report.failures) == [1, 3, 12] and counted(report.passes) == [7, 8, 9, 10, 11]
    expect report.explanations.map(it => (it.settings, it.separation)) == [
      (settings_of("block_size=1024 compression=zstd"), 7.0 / 15.0),
      (settings_of("compression=zstd"), 4.0 / 15.0),
      (settings_of("block_size=4096 compression=none"), 2.0 / 15.0),
      (settings_of("block_size=1024"), 1.0 / 15.0),
    ]

    first = report.explanations[0]
    expect counted(first.failures) == [1, 3] and counted(first.passes) == [11]
    expect closest_at(first.closest_passes).map(it => it.1) == [3; 5]

    revoke_token(3)
    expect report_at(link) == report
  })
}

test "the runs that a combination selects are set aside, and those that lack a setting stay" {
  with_server(() => {
    _ = submit_mixed_causes()
    query = "test=t&without=1:block_size=1024&without=1:compression=zstd"
    expect listed("/runs?{query}") == [5, 6, 7, 8, 9, 10, 12]
    expect closest_at("/closest-passes?{query}") == [(9, 12), (7, 12), (8, 12), (10, 12)]

    report = report_at("/explanations?{query}")
    first = report.explanations[0]
    expect (first.settings, first.separation) == (settings_of("cpu=arm"), 2.0 / 3.0)
    expect counted(first.failures) == [5, 6]
    expect_counts_to_match_lists(report)

    expect listed("/runs?test=t&without=1:block_size=1024&without=2:compression=zstd") == [5, 9, 12]
    expect listed("/runs?{query}&without=7:cpu=arm&without_machine=4&from=8") == [8, 9, 10]
  })
}

test "a filter has to be well formed, within its limits, and about a machine" {
  set_time_limit(120s)
  with_server(() => {
    submit_all(["fail cpu=arm"])
    _ = register("ann", :maintainer)
    for (filters, status) in [
      ("machine=2&machine=3", 400),
      ("machine=2&machine=2", 400),
      ("machine=", 400),
      ("machine=rig", 400),
      ("without_machine=b", 400),
      ("without_machine=", 400),
      ("without_machine=2,3", 400),
      ("without_machine=2&".repeat(200), 200),
      ("without_machine=2&".repeat(201), 400),
      ("without=", 400),
      ("without=cpu=arm", 400),
      ("without=:cpu=arm", 400),
      ("without=0:cpu=arm", 400),
      ("without=11:cpu=arm", 400),
      ("without=1", 400),
      ("without=1:cpu", 400),
      ("without=1:cpu=", 400),
      ("without=1:cpu=a%00", 400),
      ("without=1:cpu=arm&without=1:cpu=x86", 400),
      ("without=1:cpu=arm&without=1:cpu=arm", 400),
      ("without=1:cpu=arm&without=10:cpu=x86", 200),
      ("without=1:a=1&without=2:a=1&without=1:b=1&without=1:c=1", 200),
      ("without=1:a=1&without=2:a=1&without=1:b=1&without=1:c=1&without=1:d=1", 400),
      ("without_retired=yes", 400),
      ("without_retired=1", 400),
      ("without_retired=0", 400),
      ("without_retired=on", 400),
      ("without_retired=TRUE", 400),
      ("without_retired=", 400),
      ("without_retired", 400),
      ("without_retired=true&without_retired=true", 400),
      ("without_retired=false&without_retired=false", 400),
      ("without_retired=true&" + "without_machine=2&".repeat(200), 200),
      ("without_retired=true&retired_as_of=", 400),
      ("without_retired=true&retired_as_of=-1", 400),
      ("without_retired=true&retired_as_of=0", 200),
      ("without_machine=999&without=1", 400),
      ("without_machine=999", 404),
      ("without_machine=2&without_machine=3", 404),
      ("machine=1", 404),
      ("machine=0", 404),
      ("machine=999&without_machine=2", 404),
    ] {
      for path in filtered_routes {
        reply = admin().get("{path}?test=generic/475&{filters}")
        expect (path, filters, reply.status()) == (path, filters, status)
      }
    }
  })
}

// ## Retired machines

const in_service: Str = "test=t&without_retired=true"

test "a machine's runs are left out just while it has no token" {
  with_server(() => {
    _ = submit_mixed_causes()
    give_token(2)
    report = report_at("/explanations?{in_service}")
    expect counted(report.failures).size == 7 and counted(report.passes).size == 5
    first = report.explanations[0]
    expect (first.settings, first.separation, counted(first.failures))
      == (settings_of("cpu=arm"), 3.0 / 7.0, [2, 5, 6])

    revoke_token(3)
    expect listed("/runs?{in_service}") == [1, 3, 7, 8, 9, 10, 11, 12]
    revoke_token(2)
    expect listed("/runs?{in_service}") == [12]
    give_token(3)
    expect listed("/runs?{in_service}") == [2, 4, 5, 6, 12]
  })
}

test "a report, the causes and the closest passes leave out a retired machine" {
  with_server(() => {
    _ = submit_mixed_causes()
    revoke_token(3)
    report = report_at("/explanations?{in_service}")
    expect counted(report.failures) == [1, 3, 12] and counted(report.passes) == [7, 8, 9, 10, 11]
    expect report.explanations.map(it => (it.settings, it.separation)) == [
      (settings_of("block_size=1024 compression=zstd"), 7.0 / 15.0),
      (settings_of("compression=zstd"), 4.0 / 15.0),
      (settings_of("block_size=4096 compression=none"), 2.0 / 15.0),
      (settings_of("block_size=1024"), 1.0 / 15.0),
    ]

    first = report.explanations[0]
    expect counted(first.failures) == [1, 3] and counted(first.passes) == [11]

    found = causes_at("/causes?{in_service}&min_failures=1")
    expect outline(found) == [
      (settings_of("block_size=1024 compression=zstd"), 7.0 / 15.0, [1, 3], [11]),
      (settings_of("block_size=4096 compression=none"), 3.0 / 4.0, [12], [9]),
    ]
    expect found.causes.map(it => top_of(it.top_machine)) == [(2, "a", [1, 3]), (4, "c", [12])]
    expect unexplained(found) == ([], [7, 8, 10])

    expect closest_at("/closest-passes?{in_service}")
      == [(11, 3), (8, 12), (7, 12), (10, 3), (9, 12)]
    expect closest_at("/closest-passes?{in_service}&setting=cpu=arm") == []
  })
}

test "a retired machine still counts, unless it's asked to be left out" {
  with_server(() => {
    _ = submit_mixed_causes()
    before = filtered_routes.map(path => admin().get("{path}?test=t").body)
    revoke_token(3)
    for unused in ["", "&without_retired=false", "&retired_as_of=1"] {
      expect filtered_routes.map(path => admin().get("{path}?test=t{unused}").body) == before
      report = report_at("/explanations?test=t{unused}")
      expect (report.failures.count, report.explanations[0].settings) == (7, settings_of("cpu=arm"))
    }
  })
}

test "retired machines are left out along with what the range and the other filters drop" {
  with_server(() => {
    machines = submit_mixed_causes()
    revoke_token(3)
    expect listed("/runs?{in_service}&without_machine=4") == [1, 3, 7, 8, 9, 10, 11]
    expect listed("/runs?{in_service}&without=1:compression=zstd") == [7, 9, 10, 12]
    expect listed("/runs?{in_service}&from=2&through=8") == [3, 7, 8]
    expect listed("/runs?{in_service}&machine=3") == []
    for path in filtered_routes {
      expect admin().get("{path}?{in_service}&machine=3").status() == 200
      expect admin().get("{path}?test=unknown&without_retired=true").status() == 404
      expect machines["c"].get("{path}?{in_service}").status() == 403
    }
  })
}

test "every link gives what it gave before, after machines are retired and brought back" {
  set_time_limit(120s)
  with_server(() => {
    _ = submit_mixed_causes()
    var saved = SavedLinks()
    for (change, id) in [("retire", 3), ("retire", 4), ("give", 3), ("retire", 3), ("give", 4)] {
      for asked in [
        "/explanations?{in_service}&limit=1",
        "/causes?{in_service}&min_failures=2&retired_as_of=99",
      ] {
        save_links(edit saved, asked, at_least: 6)
      }

      if change == "retire" { revoke_token(id) } else { give_token(id) }
    }

    expect_same_answers(saved)
  })
}

test "a report that's made while machines are retired and brought back agrees with its lists" {
  with_server(() => {
    submit_all(["fail cpu=arm"])
    for name in ["pi", "mac"] {
      expect submit(register(name), "a", "fail cpu=arm").status() == 201
    }

    revoke_token(4)
    replies = simulate(only: [], () => tasks.map_index(3, i => match i {
      0 => admin().delete("/accounts/3/token")
      1 => admin().post("/accounts/4/token", `{}`)
      else => admin().get("{explanations}&without_retired=true")
    }))

    expect replies.map(reply => reply.status()) == [204, 201, 200]
    expect counted(json.decode<Report>(replies[2].body).failures).has(1)
    expect listed("/runs?test=generic/475&without_retired=true") == [1, 3]
  })
}

test "a machine that an earlier version retired is left out, until it's brought back" {
  with_server_on(
    database.Migrations.steps[..6],
    inserts: [
      """
        insert into account (name, role, token_hash)
        values ('pi', 'machine', null), ('mac', 'machine', sha256('issued for mac'))
        """,
      "insert into test (name, run_count) values ('t', 2)",
      """
        insert into run (test_id, number, machine_id, key, outcome, settings)
        select 1, id - 1, id, name, 'fail', jsonb_build_object() from account where id > 1
        """,
    ],
    () => {
      report = report_at("/explanations?{in_service}")
      give_token(2)
      expect counted(report.failures) == [2]
      expect listed("/runs?{in_service}") == [1, 2]
    },
  )
}

// ## Parameters that a route doesn't take

test "a misspelled parameter, or another route's, is refused by name" {
  with_server(() => {
    _ = submit_with_broken_machine()
    for extra in [
      "without-retired=true", "without_machines=3", "Without_machine=3", "without_machine[]=3",
      "setting=cpu=arm", "min_failures=1", "x=", "x",
    ] {
      expect_to_refuse("/explanations?test=t&{extra}", extra.cut('=').0)
    }

    for (link, parameter) in [
      ("/runs?test=t&outcomes=fail", "outcomes"),
      ("/causes?test=t&limit=1", "limit"),
      ("/closest-passes?test=t&settings=cpu=arm", "settings"),
      ("/experiments?first=cpu=arm&second=cpu=x86&test=t", "test"),
      ("/tests?test=t", "test"),
      ("/accounts?role=machine", "role"),

      // It's named ahead of what's missing or malformed.
      ("/explanations?tset=t", "tset"),
      ("/explanations?test=t&limit=0&x", "x"),

      // A name is decoded once, and only `&` parts it from the last.
      ("/explanations?test=t&without%255Fretired=true", "without%5Fretired"),
      ("/explanations?test=t&limit%3D1", "limit=1"),
      ("/explanations?test=t&limit+=1", "limit "),
      ("/explanations?test=t&%zz=1", "%zz"),
      ("/explanations??test=t", "?test"),
    ] {
      expect_to_refuse(link, parameter)
    }

    for odd in ["=1", "=", "%FF=1", "%00", "x".repeat(20_000)] {
      expect admin().get("/explanations?test=t&{odd}").status() == 400
    }
  })
}

test "a stray ampersand, an escaped name and a report's own links are accepted" {
  with_server(() => {
    _ = submit_with_broken_machine()
    report = report_at("/explanations?&test=t&&without%5Fretired=true&")
    expect (report.failures.count, report.passes.count, report.explanations.size) == (1, 2, 0)

    reply = admin().get("/explanations?test=t&retired_as_of=0")
    whole = json.decode<Report>(reply.body)
    first = whole.explanations[0]
    expect (whole.failures.count, first.settings, first.separation)
      == (3, settings_of("cpu=arm"), 2.0 / 3.0)
    for link in links_in(reply.body) { expect admin().get(link).status() == 200 }

    page = admin().get("/runs?test=t&after=&limit=2")
    expect (page.int_at("items.0.number"), page.int_at("items.1.number")) == (1, 2)
    expect page.int_at("items.size") == 2 and page.text_at("next") != ""
  })
}

test "an unknown parameter is refused after the caller and before the test, and only in a read" {
  with_server(() => {
    a = submit_with_broken_machine()
    expect anonymous().get("/explanations?test=t&x=1").status() == 401
    expect a.get("/explanations?test=t&x=1").status() == 403
    expect_to_refuse("/explanations?test=nope&x=1", "x")
    expect_to_refuse("/explanations?test=t&machine=99&x=1", "x")

    expect anonymous().get("/healthz?x=1").status() == 200
    run = `{"test":"u","key":"a","outcome":"pass","settings":{}}`
    expect a.post("/runs?x=1", run).status() == 201
    expect admin().delete("/accounts/2/token?x=1").status() == 204
  })
}

test "a read takes its own parameters, and no other route's" {
  with_server(() => {
    _ = submit_with_broken_machine()
    for at, link in links_to_every_read() {
      expect admin().get(link).status() == 200
      for param in Set.of(readings.flat_map(reading => reading.1)) {
        if not readings[at].1.has(param) { expect_to_refuse("{link}&{param}", param.cut('=').0) }
      }
    }
  })
}

test "a read refuses any other name, wherever it comes" (extra: Text, seed: u64) {
  set_time_limit(120s)
  with_server(() => {
    _ = submit_with_broken_machine()
    var rng = random.new(seed)
    for (path, params) in readings {
      // It's made up, or it has a real one inside it.
      names = params.map(param => Text(param.cut('=').0))
      real = names[rng.below(names.size)]
      name = [extra, real + extra, extra + real][rng.below(3)]
      if names.has(name) { continue }

      var sent = params + ["{name.percent_encode()}=1"]
      rng.shuffle(edit sent)
      expect admin().get("{path}?{sent.join("&")}").status() == 400
    }
  })
}

// ## Requests that are held back

type Framing = stated_size | chunked

// An HTTP request, as it's sent.
data RawRequest { head: Text, body: Text }

fn raw_request(method: Str, link: Str, token: Str, body: Str, framing: Framing) -> RawRequest {
  (header, framed) = match framing {
    :stated_size => ("Content-Length: {body.size}", Text(body))
    :chunked => {
      chunk = if body.is_empty() { "" } else { "{body.size.hex(2)}\r\n{body}\r\n" }
      ("Transfer-Encoding: chunked", "{chunk}0\r\n\r\n")
    }
  }

  lines = [
    "{method} {link} HTTP/1.1",
    "Host: localhost",
    "Content-Type: application/json",
    "Authorization: Bearer {token}",
    header,
  ]
  RawRequest { head: lines.join("\r\n") + "\r\n\r\n", body: framed }
}

data RawReply { status: Int, body: Text }

// Sends all but the end of a request, does something else, and sends the rest a second later. By
// default it holds back just the body, so the caller has signed in by then.
fn hold_back(request: RawRequest, meanwhile: fn(), held_bytes: Int? = none) -> RawReply {
  whole = request.head + request.body
  cut = whole.size - (held_bytes else request.body.size)
  early = scenarios.write_bytes("held", whole[..cut], 100ms)
  meanwhile()
  wait(1s)
  late = scenarios.write_bytes("held", whole[cut..], 1s)
  scenarios.close("held")

  received = early.body + late.body
  (head, body) = received.cut_text("\r\n\r\n")
  status = head.strip_prefix("HTTP/1.1 ")?.first_bytes(3).to_int() else panic("there's no reply")
  RawReply { status, body: body else panic("the reply was cut short") }
}

type Ending = revoked | replaced

fn end_token(id: Int, ending: Ending) {
  match ending {
    :revoked => revoke_token(id)
    :replaced => give_token(id)
  }
}

test "a maintainer can't undo the revoking of their token by replacing it" {
  with_server(() => {
    token = new_token("ann", :maintainer)
    request = raw_request("POST", "/accounts/2/token", token, `{}`, :stated_size)
    reply = hold_back(request, () => revoke_token(2))
    expect admin().get("/accounts").json_at("items.1.has_token") == "false"
    expect reply.status == 401
  })
}

test "no route saves anything for a token that has been revoked or replaced" {
  set_time_limit(120s)
  (method, pattern, role, body) = writes[each(0..writes.size)]
  ending = each(Ending.all)
  with_server(() => {
    expect served_routes().filter(route => route.0 != "GET").sorted()
      == writes.map(write => (write.0, write.1)).sorted()

    (ann, bob, _) = (new_token("ann", role), new_token("bob", role), register("pi"))
    path = pattern.replace(":id", "4")
    before = saved_rows()
    late = raw_request(method, path, ann, body, :stated_size)
    expect hold_back(late, () => end_token(2, ending)).status == 401
    expect saved_rows() == before

    // The same call works for a caller who keeps their token.
    expect hold_back(raw_request(method, path, bob, body, :stated_size), () => {}).status is 201
      | 204
    expect saved_rows() != before
  })
}

test "a removed maintainer can't read a later run by holding back a body" {
  (framing, body) = each((Framing.chunked, ""), (Framing.stated_size, "x"))
  ending = each(Ending.all)
  with_server(() => {
    a = submit_with_broken_machine()
    token = new_token("ann", :maintainer)
    whole = raw_request("GET", "/runs?test=t", token, "", :stated_size).head
    expect scenarios.write_bytes("whole", whole, 1s).body.starts_with("HTTP/1.1 200")

    reply = hold_back(raw_request("GET", "/runs?test=t", token, body, framing), () => {
      end_token(4, ending)
      expect submit(a, "later", "fail", "t").int_at("number") == 6
    })

    expect reply.status == 401 and not reply.body.contains("machine_id")
  })
}

test "a read with a body is answered while its token is good" {
  with_server(() => {
    _ = submit_with_broken_machine()
    for caller in [admin(), register("ann", :maintainer)] {
      for link in links_to_every_read() {
        reply = caller.with_slow_body(400ms).call("GET", link, `{}`)
        expect reply.status() == 200 and reply.body == caller.get(link).body
      }
    }
  })
}

test "no route answers a request that's still arriving when its token ends" (seed: u64) {
  set_time_limit(120s)
  with_server(() => {
    _ = (submit_with_broken_machine(), register("ann", :maintainer), register("pi"))
    var calls = links_to_every_read().map(link => (Text("GET"), link, Role.maintainer, Text(`{}`)))
    calls += writes.map(write => (write.0, write.1.replace(":id", "2"), write.2, write.3))

    var rng = random.new(seed)
    for (method, link, role, body) in calls {
      id = if role == :maintainer { 4 } else { 5 }
      token = admin().post("/accounts/{id}/token", "").text_at("token")
      request = raw_request(method, link, token, body, Framing.all[rng.below(2)])

      // It stops somewhere in its body, or near the end of its headers.
      held_bytes = 1 + rng.below(body.size + 16)
      ending = Ending.all[rng.below(2)]
      reply = hold_back(request, () => end_token(id, ending), held_bytes)
      expect reply.status == 401
      expect json.decode<Map<Text, Text>>(reply.body).keys() == ["error"]
    }
  })
}

// ## A plain model of filters and causes
// It drops runs from a list, and asks the search and `closest_passes` about what's left. Those two
// have models of their own.

fn selects(combination: Settings, run: Run) -> Bool {
  combination.all((name, value) => run.settings.get(name) == value)
}

fn numbers_of(runs: [Run], outcome: Outcome) -> List<Int> {
  runs.filter(run => run.outcome == outcome).map(run => run.number)
}

// Draws a range and some filters. Returns their query string, and the runs that they keep.
fn draw_filters(runs: [Run], retired: Set<Int>, seed: u64) -> (Text, List<Run>) {
  var rng = random.new(seed)
  (from, through) = (1 + rng.below(3), max(runs.size - rng.below(3), 1))
  var query = "test=generic/475&from={from}&through={through}"
  var kept = runs.filter(run => from <= run.number <= through)
  if rng.below(5) == 0 {
    id = 2 + rng.below(3)
    query += "&machine={id}"
    kept.retain(run => run.machine_id == id)
  }

  for id in 2..=4 {
    if rng.below(6) > 0 { continue }
    query += "&without_machine={id}"
    kept.retain(run => run.machine_id != id)
  }

  for group in [7, 1, 3] {
    if rng.below(2) > 0 { continue }
    var names: List<Text> = ["a", "b", "c", "d", "e"]
    rng.shuffle(edit names)
    pairs = names.first_items(1 + rng.below(3)).map(name => "{name}={rng.below(2)}")
    for pair in pairs { query += "&without={group}:{pair}" }
    kept.retain(run => not selects(settings_of(pairs.join(" ")), run))
  }

  if rng.below(3) == 0 {
    query += "&without_retired=true"
    kept.retain(run => not retired.has(run.machine_id))
  }

  (query, kept)
}

// Revokes or replaces some tokens of the machines 2 to 4, and keeps track of which have none.
fn change_tokens(edit retired: Set<Int>, edit rng: random.Rng) {
  for _ in 0..rng.below(6) {
    id = 2 + rng.below(3)
    if rng.below(2) == 0 {
      revoke_token(id)
      retired.add(id)
    } else {
      give_token(id)
      _ = retired.swap_remove(id)
    }
  }
}

// Submits generated runs, retires some machines, and gives the scene a query and the runs that it
// keeps.
fn with_filtered_runs(seed: u64, scene: fn(Str, [Run])) {
  runs = random_runs(seed).first_items(24)
  if runs.is_empty() { return }
  with_server(() => {
    machines = Map.of([2, 3, 4], id => (id, register("rig {id}")))
    for run in runs {
      expect submit(machines[run.machine_id], "{run.number}", line_of(run)).status() == 201
    }

    var retired = Set<Int>(), rng = random.new(~seed)
    change_tokens(edit retired, edit rng)
    (query, kept) = draw_filters(runs, retired, seed)
    scene(query, kept)
  })
}

fn expect_to_describe(shown: Explanation, runs: [Run]) {
  selected = runs.filter(run => selects(shown.settings, run))
  expect counted(shown.failures) == numbers_of(selected, :fail)
  expect counted(shown.passes) == numbers_of(selected, :pass)

  share = [Outcome.fail, :pass].map(outcome => {
    F64(numbers_of(selected, outcome).size) / F64(numbers_of(runs, outcome).size)
  })

  expect (shown.separation - (share[0] - share[1])).abs() < 1e-12

  by_machine = [2, 3, 4].map(id => {
    (id, "rig {id}", numbers_of(selected.filter(run => run.machine_id == id), :fail))
  })

  expect top_of(shown.top_machine) == by_machine.sorted_by(it => -it.2.size)[0]
  expect closest_at(shown.closest_passes)
    == closest.closest_passes(runs, shown.settings, 10).map(it => (it.number, it.closest_failure))
}

test "a filtered report is what it would be if only the kept runs existed" (seed: u64) {
  set_time_limit(120s)
  with_filtered_runs(seed, (query, kept) => {
    report = report_at("/explanations?{query}&limit=3")
    expect counted(report.failures) == numbers_of(kept, :fail)
    expect counted(report.passes) == numbers_of(kept, :pass)
    expect report.explanations.map(it => it.settings) == search.best_combinations(kept, 3)
    for shown in report.explanations { expect_to_describe(shown, kept) }
  })
}

test "each cause is the first explanation of what's left, and no run is counted twice" (seed: u64) {
  set_time_limit(120s)
  min_failures = 1 + Int(seed % 2)
  with_filtered_runs(seed, (query, kept) => {
    found = causes_at("/causes?{query}&min_failures={min_failures}")
    expect_each_run_to_be_counted_once(found)

    var left = copy kept
    var room = 10 - [7, 1, 3].count(group => query.contains("without={group}:"))
    for cause in found.causes {
      expect [cause.settings] == search.best_combinations(left, 1)[..]
      expect room > 0 and cause.failures.count >= min_failures

      first = report_at(cause.explanations).explanations[0]
      expect_to_describe(first, left)
      expect (cause.settings, cause.separation, cause.failures, cause.passes)
        == (first.settings, first.separation, first.failures, first.passes)
      expect (cause.top_machine, cause.closest_passes) == (first.top_machine, first.closest_passes)

      left.retain(run => not selects(cause.settings, run))
      room -= 1
    }

    expect unexplained(found) == (numbers_of(left, :fail), numbers_of(left, :pass))
    if room > 0 and search.best_combinations(left, 1).first() is some(next) {
      expect numbers_of(left.filter(run => selects(next, run)), :fail).size < min_failures
    }
  })
}

// A reply's body, with each link replaced by the runs that it lists, if it lists runs.
fn with_links_followed(body: Str) -> List<Text> {
  body.split('"').map(it => {
    if it.starts_with("/runs?") {
      "{listed(it)}"
    } else if it.starts_with("/") {
      ""
    } else {
      Text(it)
    }
  })
}

test "leaving out retired machines is the same as naming them, whatever happens later" (seed: u64) {
  set_time_limit(120s)
  with_server(() => {
    _ = submit_mixed_causes()
    var retired = Set<Int>(), rng = random.new(seed)
    change_tokens(edit retired, edit rng)
    named = retired.map(id => "&without_machine={id}").join("")
    replies = [
      "/runs?", "/explanations?limit=2&", "/closest-passes?", "/causes?min_failures=2&",
    ].map(path => (admin().get("{path}{in_service}"), admin().get("{path}test=t{named}")))

    change_tokens(edit retired, edit rng)
    for (in_one_go, by_name) in replies {
      expect in_one_go.status() == 200
      expect with_links_followed(in_one_go.body) == with_links_followed(by_name.body)
    }
  })
}

// ## Access

fn set_up_volunteer(name: Str) -> Customer {
  machine = register(name)
  _ = machine.put("/capabilities", json.object().put("cpu", ["{name} cpu", "arm"]).finish())
  _ = submit(machine, "{name} 1", "fail cpu={name} {name}=on")
  _ = submit(machine, "{name} 2", "pass cpu=arm")

  // The access test makes a second `setting` by varying the volunteer's name in the first. So that
  // has to be in the setting's name, since two values for one name are refused.
  for path in ["/runs", "/closest-passes"] {
    expect admin().get("{path}?test=generic/475&setting={name}=on&setting=cpu={name}").status()
      == 200
  }

  for path in filtered_routes {
    expect admin().get("{path}?test=generic/475&without=1:{name}=off&without=1:cpu={name}").status()
      == 200
  }

  Customer {
    people: [machine],
    staff: [admin()],
    staff_only: [
      "/accounts/*", "/tests", "GET /runs", "/explanations", "/closest-passes", "/causes",
      "/experiments",
    ],
  }
}

// This finds each route by itself, including any that's added later.
test "a machine can't see or change what isn't its own" {
  set_time_limit(5m)

  // Every machine's runs of a test are numbered together.
  access_test.run(with_server, set_up_volunteer, [
    :shared_reply("POST /runs"),
    :shared_table("test"),
  ])
}

// A machine learns how many runs a test has from its own run's number, and nothing else about them.
test "a machine can't tell what another one reported" {
  set_time_limit(5m)
  two_worlds.run(with_server, worlds => {
    (rig, pi) = (register("rig"), register("pi"))
    _ = worlds.secretly_either(
      owner: admin(),
      outsiders: [pi, anonymous()],
      () => submit(rig, "a", "fail cpu=arm"),
      () => submit(rig, "a", "pass cpu=x86 zip=none"),
    )

    // It uses the same key, and then uses it again for the same result and for another.
    for run in ["fail cpu=arm", "fail cpu=arm", "pass cpu=arm"] { _ = submit(pi, "a", run) }
    worlds.also_get([
      "/runs?test=generic/475",
      "/explanations?test=generic/475",
      "/closest-passes?test=generic/475",
      "/causes?test=generic/475&min_failures=1",
    ])
  })
}
