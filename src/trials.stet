// Plans a run that would tell two explanations apart.
import ./runs { Capabilities, Name, Settings, Value, is_within }

spec fn can_try(capabilities: Capabilities, run: Settings) -> Bool {
  every name, value in run { capabilities.get(name) is some(values) and values.has(value) }
}

// Leaving a setting unrecorded rules nothing out, since it may still have had that value.
spec fn rules_out(run: Settings, combination: Settings) -> Bool {
  any name, value in combination { run.has(name) and run.get(name) != value }
}

spec fn tells_apart(run: Settings, matched: Settings, other: Settings) -> Bool {
  is_within(matched, run) and rules_out(run, other)
}

// The machine can try a run that matches one explanation and rules out the other.
pub spec fn has_trial(capabilities: Capabilities, matched: Settings, other: Settings) -> Bool {
  any run: Settings {
    can_try(capabilities, run) and tells_apart(run, matched, other)
  }
}

// `planned` is such a run, and it's none only if there's no such run.
pub spec fn is_right_plan(
  planned: Settings?,
  capabilities: Capabilities,
  matched: Settings,
  other: Settings,
) -> Bool {
  run = planned else return not has_trial(capabilities, matched, other)
  can_try(capabilities, run) and tells_apart(run, matched, other)
}

// Returns the settings for a run that matches one explanation and rules out the other, or none if
// the machine can't try any such run.
pub fn plan(capabilities: Capabilities, matched: Settings, other: Settings) -> Settings? {
  claim is_right_plan(result, capabilities, matched, other)

  if not matched.all((name, value) => offers(capabilities, name, value)) { return none }
  if other.any((name, value) => matched.has(name) and matched.get(name) != value) { return matched }

  for name, value in other {
    if matched.has(name) { continue }
    values = capabilities.get(name) else continue
    different = values.first_where(offered => offered != value) else continue

    var run = matched
    run[name] = different
    return run
  }

  none
}

fn offers(capabilities: Capabilities, name: Name, value: Value) -> Bool {
  capabilities.get(name) is some(values) and values.has(value)
}
