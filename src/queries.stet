// Reads the parts of a query string that several routes share. src/links.stet spells them.
import error
import server/http
import ./filters { Group }
import ./runs { Name, Settings, TestName, Value }
import ./search { max_combination_size }

// ## The test and its range

pub type RunNumber = Int where it >= 1

// A test, and the range of its runs to look at. By default that's all of them.
pub data WantedRuns is http.Query {
  test: TestName,
  from: RunNumber = 1,
  through: RunNumber? = none,
}

// ## Combinations

pub data WantedSettings is http.Query { setting: List<Text> = [] }

pub fn WantedSettings.combination(self) -> Settings { read_combination("setting", @setting) }

// Reads the values of the parameter `field`, each of which is like "compression=zstd".
pub fn read_combination(field: Str, pairs: [Text]) -> Settings {
  var combination = Settings()
  for pair in pairs {
    (name, value) = error.check_field(field, read_pair(pair), "must be a setting's name=value")
    if combination.has(name) {
      fail error.bad_request("A combination names each setting once.")
    }

    combination[name] = value
  }

  combination
}

fn read_pair(pair: Str) -> (Name, Value)? {
  (name, value) = pair.cut('=')
  (try Name.of(name), try Value.of(try value))
}

expect read_combination("s", ["a=b=c", "d=e"]) == Map.of_pairs([("a", "b=c"), ("d", "e")])
expect read_combination("s", [each("a", "a=", "=b", "a b=c")]) fails error.Error { status: 400, .. }
expect read_combination("s", ["a=b", "a=c"]) fails error.Error { status: 400, .. }

// ## Filters

const max_dropped_machines = 200

type DroppedMachines = List<Int>
  where it.size <= max_dropped_machines, "may be given up to 200 times"

// A Bool would also take other spellings, such as "yes".
type TrueOrFalse = Text where it == "true" or it == "false", "must be true or false"

type ChangeNumber = Int where it >= 0

pub data WantedFilters {
  machine: Int? = none,
  without_machine: DroppedMachines = [],
  without: List<Text> = [],
  without_retired: TrueOrFalse = "false",
  retired_as_of: ChangeNumber? = none,
}

// An empty `machine=` is refused, and isn't taken to mean every machine.
pub WantedFilters is http.Query { null_is_none = false }

pub fn WantedFilters.named_machines(self) -> List<Int> {
  if @machine is some(id) { @without_machine + [id] } else { @without_machine }
}

pub fn WantedFilters.drops_retired(self) -> Bool { @without_retired == "true" }

// Reads `without`, whose values are like "1:compression=zstd".
pub fn WantedFilters.combinations(self) -> Map<Group, Settings> {
  var pairs_of = Map<Group, List<Text>>()
  for value in @without {
    (group, pair) =
      error.check_field("without", cut_group(value), "must be G:name=value, with G from 1 to 10")
    pairs_of.get_or_insert(group, []).push(pair)
  }

  if pairs_of.any((_, pairs) => pairs.size > max_combination_size) {
    fail error.bad_request("A combination in `without` has up to three settings.")
  }

  Map.of(pairs_of.keys(), group => (group, read_combination("without", pairs_of[group])))
}

fn cut_group(value: Str) -> (Group, Text)? {
  (digits, pair) = value.cut(':')
  (try Group.of(try Int.of(try digits.to_u64())), try pair)
}
