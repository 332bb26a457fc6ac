// How a query string names some of a test's runs.
import error
import server/http
import ./filters { Filters }
import ./runs { Name, Settings, TestName, Value }

pub type RunNumber = Int where it >= 1

// A test, and the range of its runs to look at. By default that's all of them.
pub data WantedRuns is http.Query {
  test: TestName,
  from: RunNumber = 1,
  through: RunNumber? = none,
}

// The runs in a range of a test's that pass some filters. The range ends at a run that's been
// committed, and retired machines are those as of a change that has, so what a window holds never
// changes.
pub data Window { test_id: Int, test: Text, from: Int, through: Int, filters: Filters }

// How many runs it would hold without its filters.
pub fn Window.range_size(self) -> Int { max(@through - @from + 1, 0) }

// `id` has to be a machine whose runs the window keeps.
pub fn Window.on_machine(self, id: Int) -> Window {
  Window { ..self, filters: Filters { ..@filters, machine: id } }
}

// The query string for the runs in this window that a combination selects.
pub fn Window.query(self, combination: Settings) -> Text {
  range = "test={@test.percent_encode()}&from={@from}&through={@through}"
  ([range] + @filters.params() + combination_params("setting", combination)).join("&")
}

pub fn rivals_query(first: Settings, second: Settings) -> Text {
  (combination_params("first", first) + combination_params("second", second)).join("&")
}

fn combination_params(field: Str, combination: Settings) -> List<Text> {
  spell_pairs(combination).map(pair => "{field}={pair}")
}

// Returns each setting's name=value, as it goes in a link.
pub fn spell_pairs(combination: Settings) -> List<Text> {
  combination.map((name, value) => "{name}={value.percent_encode()}")
}

pub data WantedSettings is http.Query { setting: List<Text> = [] }

pub fn WantedSettings.combination(self) -> Settings { read_combination("setting", @setting) }

// Reads the values of the parameter `field`, each of which is like "compression=zstd".
pub fn read_combination(field: Str, pairs: [Text]) -> Settings {
  var combination = Settings()
  for pair in pairs {
    (name, value) = error.check_field(field, read_pair(pair), "must be a setting's name=value")
    if combination.has(name) {
      fail error.bad_request("A combination names each setting once.")
    }

    combination[name] = value
  }

  combination
}

fn read_pair(pair: Str) -> (Name, Value)? {
  (name, value) = pair.cut('=')
  (try Name.of(name), try Value.of(try value))
}

expect read_combination("s", ["a=b=c", "d=e"]) == Map.of_pairs([("a", "b=c"), ("d", "e")])
expect read_combination("s", [each("a", "a=", "=b", "a b=c")]) fails error.Error { status: 400, .. }
expect read_combination("s", ["a=b", "a=c"]) fails error.Error { status: 400, .. }
