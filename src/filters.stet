// The filters by which a maintainer sets runs aside, and how a query string spells them.
import error
import server/http
import ./queries { read_combination, spell_pairs }
import ./runs { Settings }
import ./search { max_combination_size }

const max_dropped_machines = 200

pub const max_groups = 10

// The G in `without=G:name=value`, which gathers settings into a combination.
type Group = Int where 1 <= it <= max_groups

// A run is kept if it passes all of these.
pub data Filters {
  machine: Int? = none,
  without_machines: List<Int> = [],
  without: Map<Group, Settings> = Map(),  // It's dropped if any of these selects it.

  // It's dropped if its machine was retired once this many retirement changes had been made.
  without_retired_as_of: Int? = none,
}

pub fn Filters.is_empty(self) -> Bool {
  @named_machines().is_empty() and @without.is_empty() and @without_retired_as_of is none
}

pub fn Filters.named_machines(self) -> List<Int> {
  if @machine is some(id) { @without_machines + [id] } else { @without_machines }
}

// Adds a combination to `without`, with the lowest G that's free.
pub fn Filters.set_aside(edit self, take combination: Settings) {
  require @without.size < max_groups

  var group = 1
  while @without.has(Group(group)) { group += 1 }
  @without[Group(group)] = combination
}

// The query parameters that ask for these filters.
pub fn Filters.params(self) -> List<Text> {
  var params = List<Text>()
  if @machine is some(id) { params.push("machine={id}") }
  for id in @without_machines { params.push("without_machine={id}") }
  if @without_retired_as_of is some(change) {
    params += ["without_retired=true", "retired_as_of={change}"]
  }

  for group, combination in @without {
    params += spell_pairs(combination).map(pair => "without={group}:{pair}")
  }

  params
}

type DroppedMachines = List<Int>
  where it.size <= max_dropped_machines, "may be given up to 200 times"

// A Bool would also take other spellings, such as "yes".
type TrueOrFalse = Text where it == "true" or it == "false", "must be true or false"

type ChangeNumber = Int where it >= 0

pub data WantedFilters {
  machine: Int? = none,
  without_machine: DroppedMachines = [],
  without: List<Text> = [],
  without_retired: TrueOrFalse = "false",
  retired_as_of: ChangeNumber = Int.max_value(),  // Any that's past the latest change means now.
}

// An empty `machine=` is refused, and isn't taken to mean every machine.
pub WantedFilters is http.Query { null_is_none = false }

pub fn WantedFilters.read(self) -> Filters {
  Filters {
    machine: @machine,
    without_machines: @without_machine,
    without: read_groups(@without),
    without_retired_as_of: if @without_retired == "true" { @retired_as_of } else { none },
  }
}

// Reads values such as "1:compression=zstd".
fn read_groups(values: [Text]) -> Map<Group, Settings> {
  var pairs_of = Map<Group, List<Text>>()
  for value in values {
    (group, pair) =
      error.check_field("without", cut_group(value), "must be G:name=value, with G from 1 to 10")
    pairs_of.get_or_insert(group, []).push(pair)
  }

  if pairs_of.any((_, pairs) => pairs.size > max_combination_size) {
    fail error.bad_request("A combination in `without` has up to three settings.")
  }

  Map.of(pairs_of.keys(), group => (group, read_combination("without", pairs_of[group])))
}

fn cut_group(value: Str) -> (Group, Text)? {
  (digits, pair) = value.cut(':')
  (try Group.of(try Int.of(try digits.to_u64())), try pair)
}
