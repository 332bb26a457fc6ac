// The filters by which a maintainer sets runs aside, and how a query string spells them.
import server/http

const max_dropped_machines = 200

// A run is kept if it passes all of these.
pub data Filters { machine: Int? = none, without_machines: List<Int> = [] }

pub fn Filters.is_empty(self) -> Bool { @named_machines().is_empty() }

pub fn Filters.named_machines(self) -> List<Int> {
  if @machine is some(id) { @without_machines + [id] } else { @without_machines }
}

// The query parameters that ask for these filters.
pub fn Filters.params(self) -> List<Text> {
  var params = List<Text>()
  if @machine is some(id) { params.push("machine={id}") }
  for id in @without_machines { params.push("without_machine={id}") }
  params
}

type DroppedMachines = List<Int>
  where it.size <= max_dropped_machines, "may be given up to 200 times"

pub data WantedFilters { machine: Int? = none, without_machine: DroppedMachines = [] }

// An empty `machine=` is refused, and isn't taken to mean every machine.
pub WantedFilters is http.Query { null_is_none = false }

pub fn WantedFilters.read(self) -> Filters {
  Filters { machine: @machine, without_machines: @without_machine }
}
