// The filters by which a maintainer sets runs aside.
import ./runs { Settings }

pub const max_groups = 10

// The G in `without=G:name=value`, which gathers settings into a combination.
pub type Group = Int where 1 <= it <= max_groups

// A run is kept if it passes all of these.
pub data Filters {
  machine: Int? = none,
  without_machines: List<Int> = [],
  without: Map<Group, Settings> = Map(),  // It's dropped if any of these selects it.

  // It's dropped if its machine was retired once this many retirement changes had been made.
  without_retired_as_of: Int? = none,
}

pub fn Filters.is_empty(self) -> Bool {
  @named_machines().is_empty() and @without.is_empty() and @without_retired_as_of is none
}

pub fn Filters.named_machines(self) -> List<Int> {
  if @machine is some(id) { @without_machines + [id] } else { @without_machines }
}

// Adds a combination to `without`, with the lowest G that's free.
pub fn Filters.set_aside(edit self, take combination: Settings) {
  require @without.size < max_groups

  var group = 1
  while @without.has(Group(group)) { group += 1 }
  @without[Group(group)] = combination
}
