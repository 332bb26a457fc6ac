// Maintainers ask which machines could tell two explanations apart.
import error
import json { Json }
import sql { Row }
import server/db
import server/http
import ./access { Identity, Maintainer, Role }
import ./queries { read_combination }
import ./reads
import ./runs { Capabilities, Settings }
import ./trials { has_trial, is_right_plan }

pub fn add_routes(edit router: http.Router<Identity>) {
  reads.add(edit router, "GET /experiments", list_able)
}

data Rivals is http.Query { first: List<Text> = [], second: List<Text> = [] }

data Registered is Row { id: Int, name: Text, capabilities: json.AsText<Capabilities> }

// It has at least one of the two runs.
data AbleMachine { id: Int, name: Text, only_first: Settings?, only_second: Settings? }
AbleMachine is Json { writes_null = true }

data Experiments is Json { machines: List<AbleMachine> }

fn list_able(maintainer: Maintainer, rivals: Rivals) -> Experiments {
  first = read_combination("first", rivals.first)
  second = read_combination("second", rivals.second)
  if first.is_empty() or second.is_empty() {
    fail error.bad_request("Give the settings of both explanations, as `first` and `second`.")
  }

  var machines = List<AbleMachine>()
  registered: sql.Statement<Registered> = """
    select id, name, capabilities from {access.accounts(maintainer)}
    where role = {Role.machine} and token_hash is not null order by id
    """
  db.each_batch<Registered>(registered, batch => machines += able_among(batch, first, second))

  Experiments { machines }
}

spec fn Registered.can_tell(self, first: Settings, second: Settings) -> Bool {
  has_trial(@capabilities.value, first, second) or has_trial(@capabilities.value, second, first)
}

spec fn AbleMachine.describes(
  self,
  machine: Registered,
  first: Settings,
  second: Settings,
) -> Bool {
  @id == machine.id
    and @name == machine.name
    and is_right_plan(@only_first, machine.capabilities.value, first, second)
    and is_right_plan(@only_second, machine.capabilities.value, second, first)
}

fn able_among(machines: [Registered], first: Settings, second: Settings) -> List<AbleMachine> {
  // Each machine that can tell the two apart is listed once, with its own runs, and no other is.
  spec able = machines.filter(machine => machine.can_tell(first, second))
  claim result.size == able.size
  claim every at, shown in result { shown.describes(able[at], first, second) }

  machines.filter_map(machine => machine.able_to_tell(first, second))
}

fn Registered.able_to_tell(self, first: Settings, second: Settings) -> AbleMachine? {
  claim (result is not none) == @can_tell(first, second)
  claim if result is some(shown) { shown.describes(self, first, second) }

  only_first = trials.plan(@capabilities.value, first, second)
  only_second = trials.plan(@capabilities.value, second, first)
  if only_first is none and only_second is none { return none }
  AbleMachine { id: @id, name: @name, only_first, only_second }
}
