// Spells the links in replies. src/queries.stet reads what they ask for.
import ./filters { Filters }
import ./runs { Outcome, Settings }
import ./window { Window }

pub fn to_runs(window: Window, outcome: Outcome, combination: Settings) -> Text {
  "/runs?{query(window, combination)}&outcome={outcome.name}"
}

pub fn to_closest_passes(window: Window, combination: Settings) -> Text {
  "/closest-passes?{query(window, combination)}"
}

pub fn to_explanations(window: Window) -> Text { "/explanations?{query(window, Settings())}" }

pub fn to_experiments(first: Settings, second: Settings) -> Text {
  params = combination_params("first", first) + combination_params("second", second)
  "/experiments?{params.join("&")}"
}

// The query string for the runs in a window that a combination selects.
fn query(window: Window, combination: Settings) -> Text {
  range = "test={window.test.percent_encode()}&from={window.from}&through={window.through}"
  ([range] + filter_params(window.filters) + combination_params("setting", combination)).join("&")
}

fn filter_params(filters: Filters) -> List<Text> {
  var params = List<Text>()
  if filters.machine is some(id) { params.push("machine={id}") }
  for id in filters.without_machines { params.push("without_machine={id}") }
  if filters.without_retired_as_of is some(change) {
    params += ["without_retired=true", "retired_as_of={change.number}"]
  }

  for group, combination in filters.without {
    params += spell_pairs(combination).map(pair => "without={group}:{pair}")
  }

  params
}

fn combination_params(field: Str, combination: Settings) -> List<Text> {
  spell_pairs(combination).map(pair => "{field}={pair}")
}

fn spell_pairs(combination: Settings) -> List<Text> {
  combination.map((name, value) => "{name}={value.percent_encode()}")
}
