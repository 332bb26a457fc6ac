// These tests run the real server beside an empty database, on a simulated network and clock.
import json
import random
import server/access_test { Customer }
import server/scenarios { anonymous, served_routes, wait }
import server/two_worlds
import ./report { Report }
import ./samples { settings_of }
import ./scenes/helpers/calls { admin, give_token, new_token, register, revoke_token, submit }
import ./scenes/helpers/fixtures { submit_with_broken_machine }
import ./scenes/helpers/replies { expect_to_refuse, links_in, report_at, saved_rows }
import ./scenes/helpers/routes { filtered_routes, links_to_every_read, readings, writes }

with main

// ## Parameters that a route doesn't take

test "a misspelled parameter, or another route's, is refused by name" {
  with_server(() => {
    _ = submit_with_broken_machine()
    for extra in [
      "without-retired=true", "without_machines=3", "Without_machine=3", "without_machine[]=3",
      "setting=cpu=arm", "min_failures=1", "x=", "x",
    ] {
      expect_to_refuse("/explanations?test=t&{extra}", extra.cut('=').0)
    }

    for (link, parameter) in [
      ("/runs?test=t&outcomes=fail", "outcomes"),
      ("/causes?test=t&limit=1", "limit"),
      ("/closest-passes?test=t&settings=cpu=arm", "settings"),
      ("/experiments?first=cpu=arm&second=cpu=x86&test=t", "test"),
      ("/tests?test=t", "test"),
      ("/accounts?role=machine", "role"),

      // It's named ahead of what's missing or malformed.
      ("/explanations?tset=t", "tset"),
      ("/explanations?test=t&limit=0&x", "x"),

      // A name is decoded once, and only `&` parts it from the last.
      ("/explanations?test=t&without%255Fretired=true", "without%5Fretired"),
      ("/explanations?test=t&limit%3D1", "limit=1"),
      ("/explanations?test=t&limit+=1", "limit "),
      ("/explanations?test=t&%zz=1", "%zz"),
      ("/explanations??test=t", "?test"),
    ] {
      expect_to_refuse(link, parameter)
    }

    for odd in ["=1", "=", "%FF=1", "%00", "x".repeat(20_000)] {
      expect admin().get("/explanations?test=t&{odd}").status() == 400
    }
  })
}

test "a stray ampersand, an escaped name and a report's own links are accepted" {
  with_server(() => {
    _ = submit_with_broken_machine()
    report = report_at("/explanations?&test=t&&without%5Fretired=true&")
    expect (report.failures.count, report.passes.count, report.explanations.size) == (1, 2, 0)

    reply = admin().get("/explanations?test=t&retired_as_of=0")
    whole = json.decode<Report>(reply.body)
    first = whole.explanations[0]
    expect (whole.failures.count, first.settings, first.separation)
      == (3, settings_of("cpu=arm"), 2.0 / 3.0)
    for link in links_in(reply.body) { expect admin().get(link).status() == 200 }

    page = admin().get("/runs?test=t&after=&limit=2")
    expect (page.int_at("items.0.number"), page.int_at("items.1.number")) == (1, 2)
    expect page.int_at("items.size") == 2 and page.text_at("next") != ""
  })
}

test "an unknown parameter is refused after the caller and before the test, and only in a read" {
  with_server(() => {
    a = submit_with_broken_machine()
    expect anonymous().get("/explanations?test=t&x=1").status() == 401
    expect a.get("/explanations?test=t&x=1").status() == 403
    expect_to_refuse("/explanations?test=nope&x=1", "x")
    expect_to_refuse("/explanations?test=t&machine=99&x=1", "x")

    expect anonymous().get("/healthz?x=1").status() == 200
    run = `{"test":"u","key":"a","outcome":"pass","settings":{}}`
    expect a.post("/runs?x=1", run).status() == 201
    expect admin().delete("/accounts/2/token?x=1").status() == 204
  })
}

test "a read takes its own parameters, and no other route's" {
  with_server(() => {
    _ = submit_with_broken_machine()
    for at, link in links_to_every_read() {
      expect admin().get(link).status() == 200
      for param in Set.of(readings.flat_map(reading => reading.1)) {
        if not readings[at].1.has(param) { expect_to_refuse("{link}&{param}", param.cut('=').0) }
      }
    }
  })
}

test "a read refuses any other name, wherever it comes" (extra: Text, seed: u64) {
  set_time_limit(120s)
  with_server(() => {
    _ = submit_with_broken_machine()
    var rng = random.new(seed)
    for (path, params) in readings {
      // It's made up, or it has a real one inside it.
      names = params.map(param => Text(param.cut('=').0))
      real = names[rng.below(names.size)]
      name = [extra, real + extra, extra + real][rng.below(3)]
      if names.has(name) { continue }

      var sent = params + ["{name.percent_encode()}=1"]
      rng.shuffle(edit sent)
      expect admin().get("{path}?{sent.join("&")}").status() == 400
    }
  })
}

// ## Requests that are held back

type Framing = stated_size | chunked

// An HTTP request, as it's sent.
data RawRequest { head: Text, body: Text }

fn raw_request(method: Str, link: Str, token: Str, body: Str, framing: Framing) -> RawRequest {
  (header, framed) = match framing {
    :stated_size => ("Content-Length: {body.size}", Text(body))
    :chunked => {
      chunk = if body.is_empty() { "" } else { "{body.size.hex(2)}\r\n{body}\r\n" }
      ("Transfer-Encoding: chunked", "{chunk}0\r\n\r\n")
    }
  }

  lines = [
    "{method} {link} HTTP/1.1",
    "Host: localhost",
    "Content-Type: application/json",
    "Authorization: Bearer {token}",
    header,
  ]
  RawRequest { head: lines.join("\r\n") + "\r\n\r\n", body: framed }
}

data RawReply { status: Int, body: Text }

// Sends all but the end of a request, does something else, and sends the rest a second later. By
// default it holds back just the body, so the caller has signed in by then.
fn hold_back(request: RawRequest, meanwhile: fn(), held_bytes: Int? = none) -> RawReply {
  whole = request.head + request.body
  cut = whole.size - (held_bytes else request.body.size)
  early = scenarios.write_bytes("held", whole[..cut], 100ms)
  meanwhile()
  wait(1s)
  late = scenarios.write_bytes("held", whole[cut..], 1s)
  scenarios.close("held")

  received = early.body + late.body
  (head, body) = received.cut_text("\r\n\r\n")
  status = head.strip_prefix("HTTP/1.1 ")?.first_bytes(3).to_int() else panic("there's no reply")
  RawReply { status, body: body else panic("the reply was cut short") }
}

type Ending = revoked | replaced

fn end_token(id: Int, ending: Ending) {
  match ending {
    :revoked => revoke_token(id)
    :replaced => give_token(id)
  }
}

test "a maintainer can't undo the revoking of their token by replacing it" {
  with_server(() => {
    token = new_token("ann", :maintainer)
    request = raw_request("POST", "/accounts/2/token", token, `{}`, :stated_size)
    reply = hold_back(request, () => revoke_token(2))
    expect admin().get("/accounts").json_at("items.1.has_token") == "false"
    expect reply.status == 401
  })
}

test "no route saves anything for a token that has been revoked or replaced" {
  set_time_limit(120s)
  (method, pattern, role, body) = writes[each(0..writes.size)]
  ending = each(Ending.all)
  with_server(() => {
    expect served_routes().filter(route => route.0 != "GET").sorted()
      == writes.map(write => (write.0, write.1)).sorted()

    (ann, bob, _) = (new_token("ann", role), new_token("bob", role), register("pi"))
    path = pattern.replace(":id", "4")
    before = saved_rows()
    late = raw_request(method, path, ann, body, :stated_size)
    expect hold_back(late, () => end_token(2, ending)).status == 401
    expect saved_rows() == before

    // The same call works for a caller who keeps their token.
    expect hold_back(raw_request(method, path, bob, body, :stated_size), () => {}).status is 201
      | 204
    expect saved_rows() != before
  })
}

test "a removed maintainer can't read a later run by holding back a body" {
  (framing, body) = each((Framing.chunked, ""), (Framing.stated_size, "x"))
  ending = each(Ending.all)
  with_server(() => {
    a = submit_with_broken_machine()
    token = new_token("ann", :maintainer)
    whole = raw_request("GET", "/runs?test=t", token, "", :stated_size).head
    expect scenarios.write_bytes("whole", whole, 1s).body.starts_with("HTTP/1.1 200")

    reply = hold_back(raw_request("GET", "/runs?test=t", token, body, framing), () => {
      end_token(4, ending)
      expect submit(a, "later", "fail", "t").int_at("number") == 6
    })

    expect reply.status == 401 and not reply.body.contains("machine_id")
  })
}

test "a read with a body is answered while its token is good" {
  with_server(() => {
    _ = submit_with_broken_machine()
    for caller in [admin(), register("ann", :maintainer)] {
      for link in links_to_every_read() {
        reply = caller.with_slow_body(400ms).call("GET", link, `{}`)
        expect reply.status() == 200 and reply.body == caller.get(link).body
      }
    }
  })
}

test "no route answers a request that's still arriving when its token ends" (seed: u64) {
  set_time_limit(120s)
  with_server(() => {
    _ = (submit_with_broken_machine(), register("ann", :maintainer), register("pi"))
    var calls = links_to_every_read().map(link => (Text("GET"), link, Role.maintainer, Text(`{}`)))
    calls += writes.map(write => (write.0, write.1.replace(":id", "2"), write.2, write.3))

    var rng = random.new(seed)
    for (method, link, role, body) in calls {
      id = if role == :maintainer { 4 } else { 5 }
      token = admin().post("/accounts/{id}/token", "").text_at("token")
      request = raw_request(method, link, token, body, Framing.all[rng.below(2)])

      // It stops somewhere in its body, or near the end of its headers.
      held_bytes = 1 + rng.below(body.size + 16)
      ending = Ending.all[rng.below(2)]
      reply = hold_back(request, () => end_token(id, ending), held_bytes)
      expect reply.status == 401
      expect json.decode<Map<Text, Text>>(reply.body).keys() == ["error"]
    }
  })
}

// ## Access

fn set_up_volunteer(name: Str) -> Customer {
  machine = register(name)
  _ = machine.put("/capabilities", json.object().put("cpu", ["{name} cpu", "arm"]).finish())
  _ = submit(machine, "{name} 1", "fail cpu={name} {name}=on")
  _ = submit(machine, "{name} 2", "pass cpu=arm")

  // The access test makes a second `setting` by varying the volunteer's name in the first. So that
  // has to be in the setting's name, since two values for one name are refused.
  for path in ["/runs", "/closest-passes"] {
    expect admin().get("{path}?test=generic/475&setting={name}=on&setting=cpu={name}").status()
      == 200
  }

  for path in filtered_routes {
    expect admin().get("{path}?test=generic/475&without=1:{name}=off&without=1:cpu={name}").status()
      == 200
  }

  Customer {
    people: [machine],
    staff: [admin()],
    staff_only: [
      "/accounts/*", "/tests", "GET /runs", "/explanations", "/closest-passes", "/causes",
      "/experiments",
    ],
  }
}

// This finds each route by itself, including any that's added later.
test "a machine can't see or change what isn't its own" {
  set_time_limit(5m)

  // Every machine's runs of a test are numbered together.
  access_test.run(with_server, set_up_volunteer, [
    :shared_reply("POST /runs"),
    :shared_table("test"),
  ])
}

// A machine learns how many runs a test has from its own run's number, and nothing else about them.
test "a machine can't tell what another one reported" {
  set_time_limit(5m)
  two_worlds.run(with_server, worlds => {
    (rig, pi) = (register("rig"), register("pi"))
    _ = worlds.secretly_either(
      owner: admin(),
      outsiders: [pi, anonymous()],
      () => submit(rig, "a", "fail cpu=arm"),
      () => submit(rig, "a", "pass cpu=x86 zip=none"),
    )

    // It uses the same key, and then uses it again for the same result and for another.
    for run in ["fail cpu=arm", "fail cpu=arm", "pass cpu=arm"] { _ = submit(pi, "a", run) }
    worlds.also_get([
      "/runs?test=generic/475",
      "/explanations?test=generic/475",
      "/closest-passes?test=generic/475",
      "/causes?test=generic/475&min_failures=1",
    ])
  })
}
