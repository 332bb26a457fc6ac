// Query parameters that a route doesn't take, and which refusal comes first.
import json
import random
import server/scenarios { anonymous }
import ../main { with_server }
import ../report { Report }
import ../samples { settings_of }
import ./helpers/calls { admin }
import ./helpers/fixtures { submit_partly_recorded, submit_with_broken_machine }
import ./helpers/replies { expect_to_refuse, links_in, report_at }
import ./helpers/routes { links_to_every_read, readings }

with main

test "a misspelled parameter, or another route's, is refused by name" {
  with_server(() => {
    _ = submit_with_broken_machine()
    for extra in [
      "without-retired=true", "without_machines=3", "Without_machine=3", "without_machine[]=3",
      "setting=cpu=arm", "min_failures=1", "x=", "x",
    ] {
      expect_to_refuse("/explanations?test=t&{extra}", extra.cut('=').0)
    }

    for (link, parameter) in [
      ("/runs?test=t&outcomes=fail", "outcomes"),
      ("/causes?test=t&limit=1", "limit"),
      ("/closest-passes?test=t&settings=cpu=arm", "settings"),
      ("/experiments?first=cpu=arm&second=cpu=x86&test=t", "test"),
      ("/tests?test=t", "test"),
      ("/accounts?role=machine", "role"),

      // It's named ahead of what's missing or malformed.
      ("/explanations?tset=t", "tset"),
      ("/explanations?test=t&limit=0&x", "x"),

      // A name is decoded once, and only `&` parts it from the last.
      ("/explanations?test=t&without%255Fretired=true", "without%5Fretired"),
      ("/explanations?test=t&limit%3D1", "limit=1"),
      ("/explanations?test=t&limit+=1", "limit "),
      ("/explanations?test=t&%zz=1", "%zz"),
      ("/explanations??test=t", "?test"),
    ] {
      expect_to_refuse(link, parameter)
    }

    for odd in ["=1", "=", "%FF=1", "%00", "x".repeat(20_000)] {
      expect admin().get("/explanations?test=t&{odd}").status() == 400
    }
  })
}

test "a stray ampersand, an escaped name and a report's own links are accepted" {
  with_server(() => {
    _ = submit_with_broken_machine()
    report = report_at("/explanations?&test=t&&without%5Fretired=true&")
    expect (report.failures.count, report.passes.count, report.explanations.size) == (1, 2, 0)

    reply = admin().get("/explanations?test=t&retired_as_of=0")
    whole = json.decode<Report>(reply.body)
    first = whole.explanations[0]
    expect (whole.failures.count, first.settings, first.separation)
      == (3, settings_of("cpu=arm"), 2.0 / 3.0)
    for link in links_in(reply.body) { expect admin().get(link).status() == 200 }

    page = admin().get("/runs?test=t&after=&limit=2")
    expect (page.int_at("items.0.number"), page.int_at("items.1.number")) == (1, 2)
    expect page.int_at("items.size") == 2 and page.text_at("next") != ""
  })
}

test "an unknown parameter is refused after the caller and before the test, and only in a read" {
  with_server(() => {
    a = submit_with_broken_machine()
    expect anonymous().get("/explanations?test=t&x=1").status() == 401
    expect a.get("/explanations?test=t&x=1").status() == 403
    expect_to_refuse("/explanations?test=nope&x=1", "x")
    expect_to_refuse("/explanations?test=t&machine=99&x=1", "x")

    expect anonymous().get("/healthz?x=1").status() == 200
    run = `{"test":"u","key":"a","outcome":"pass","settings":{}}`
    expect a.post("/runs?x=1", run).status() == 201
    expect admin().delete("/accounts/2/token?x=1").status() == 204
  })
}

test "a malformed parameter is refused before an unknown test or machine, except for `after`" {
  with_server(() => {
    _ = submit_partly_recorded()
    for (link, status) in [
      ("/explanations?test=nope&without=1", 400),
      ("/causes?test=nope&min_failures=0", 400),
      ("/closest-passes?test=nope&setting=cpu", 400),
      ("/runs?test=nope&setting=cpu", 400),
      ("/runs?test=t&machine=99&setting=cpu", 400),
      ("/runs?test=t&after=nonsense", 400),
      ("/runs?test=nope&after=nonsense", 404),
      ("/runs?test=t&from=9&machine=99", 404),
    ] {
      expect (link, admin().get(link).status()) == (link, status)
    }
  })
}

test "a read takes its own parameters, and no other route's" {
  with_server(() => {
    _ = submit_with_broken_machine()
    for at, link in links_to_every_read() {
      expect admin().get(link).status() == 200
      for param in Set.of(readings.flat_map(reading => reading.1)) {
        if not readings[at].1.has(param) { expect_to_refuse("{link}&{param}", param.cut('=').0) }
      }
    }
  })
}

test "a read refuses any other name, wherever it comes" (extra: Text, seed: u64) {
  set_time_limit(120s)
  with_server(() => {
    _ = submit_with_broken_machine()
    var rng = random.new(seed)
    for (path, params) in readings {
      // It's made up, or it has a real one inside it.
      names = params.map(param => Text(param.cut('=').0))
      real = names[rng.below(names.size)]
      name = [extra, real + extra, extra + real][rng.below(3)]
      if names.has(name) { continue }

      var sent = params + ["{name.percent_encode()}=1"]
      rng.shuffle(edit sent)
      expect admin().get("{path}?{sent.join("&")}").status() == 400
    }
  })
}
