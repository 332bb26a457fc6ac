// The routes, for tests that try each of them.
import server/scenarios { served_routes }
import ../../access { Role }

// The report on the test that `submit` names by default.
pub const explanations: Str = "/explanations?test=generic/475"

pub const filtered_routes: List<Text> = ["/runs", "/explanations", "/closest-passes", "/causes"]

const range_and_filters: List<Text> = [
  "test=t", "from=1", "through=5", "machine=2", "without_machine=3", "without=1:cpu=arm",
  "without_retired=true", "retired_as_of=0",
]

// Every route that reads, with a good value for each parameter that README gives it.
pub const readings: List<(Text, List<Text>)> = [
  ("/accounts", ["after=", "limit=1"]),
  ("/causes", range_and_filters + ["min_failures=1"]),
  ("/closest-passes", range_and_filters + ["setting=cpu=arm", "limit=1"]),
  ("/experiments", ["first=cpu=arm", "second=cpu=x86"]),
  ("/explanations", range_and_filters + ["limit=1"]),
  ("/runs", range_and_filters + ["setting=cpu=arm", "outcome=fail", "after=", "limit=1"]),
  ("/tests", ["after=", "limit=1"]),
]

// A link to each of those routes that has all of its parameters. No route is left out.
pub fn links_to_every_read() -> List<Text> {
  expect served_routes()
      .filter(route => route.0 == "GET" and route.1 != "/healthz")
      .map(route => route.1)
      .sorted()
    == readings.map(reading => reading.0)
  readings.map(((path, params)) => "{path}?{params.join("&")}")
}

// Every route that writes, with who may call it and a body that it accepts.
pub const writes: List<(Text, Text, Role, Text)> = [
  ("POST", "/accounts", :maintainer, `{"name":"spare","role":"machine"}`),
  ("POST", "/accounts/:id/token", :maintainer, `{}`),
  ("DELETE", "/accounts/:id/token", :maintainer, `{}`),
  ("PUT", "/capabilities", :machine, `{"cpu":["arm"]}`),
  ("POST", "/runs", :machine, `{"test":"t","key":"a","outcome":"pass","settings":{}}`),
]
