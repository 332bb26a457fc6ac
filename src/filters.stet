// The filters by which a maintainer sets runs aside.
import ./retirements { CommittedChange }
import ./runs { Settings }

pub const max_groups = 10

// The G in `without=G:name=value`, which gathers settings into a combination.
pub type Group = Int where 1 <= it <= max_groups

// A run is kept if it passes all of these.
pub data Filters {
  machine: Int? = none,
  without_machines: List<Int> = [],
  without: Map<Group, Settings> = Map(),  // It's dropped if any of these selects it.

  // It's dropped if its machine was retired just after this change.
  without_retired_as_of: CommittedChange? = none,
}

pub fn Filters.is_empty(self) -> Bool {
  @machine is none
    and @without_machines.is_empty()
    and @without.is_empty()
    and @without_retired_as_of is none
}

// Adds a combination to `without`, with the lowest G that's free.
pub fn Filters.set_aside(edit self, take combination: Settings) {
  require @without.size < max_groups

  var group = 1
  while @without.has(Group(group)) { group += 1 }
  @without[Group(group)] = combination
}
