// Runs, their settings, and what it means for a combination of settings to select a run.
import json { Json }
import sql { Row }

pub type TestName = Text where 1 <= it.size <= 200, "must be 1 to 200 bytes"

const name_bytes = ascii_set_where(c => c is 'a'..='z' | 'A'..='Z' | '0'..='9' | '_' | '-' | '.')

pub type Name = Text
  where 1 <= it.size <= 64 and it.bytes.all(c => name_bytes.has(c)),
    "must be 1 to 64 letters, digits, dots, hyphens or underscores"

// It can't be empty, or runs that didn't know a setting would seem to agree on it.
pub type Value = Text where 1 <= it.size <= 128, "must be 1 to 128 bytes"

// What a run recorded, or a combination to look for in runs.
pub type Settings = Map<Name, Value>

pub const max_settings = 64

// The values that a machine can try for each setting. It can mix them freely.
pub type Capabilities = Map<Name, List<Value>>

// Machines' names, by their ids.
pub type MachineNames = Map<Int, Text>

pub type Outcome = pass | fail
pub Outcome is Json
pub Outcome is Row

// A test's runs are numbered from 1, in the order that they were accepted.
pub data Run { number: Int, machine_id: Int, outcome: Outcome, settings: Settings }

pub spec fn is_within(part: Settings, whole: Settings) -> Bool {
  every name, value in part { whole.get(name) == value }
}

pub spec fn is_same(a: Settings, b: Settings) -> Bool { is_within(a, b) and is_within(b, a) }

pub fn Run.matches(self, combination: Settings) -> Bool {
  claim result == is_within(combination, @settings)

  // An unrecorded setting never counts as a match.
  claim every name, _ in combination {
    if not @settings.has(name) { not result }
  }

  combination.all((name, value) => @settings.get(name) == value)
}

pub spec fn outcome_count(runs: [Run], outcome: Outcome) -> Int {
  runs.count(run => run.outcome == outcome)
}

pub spec fn selected_count(runs: [Run], outcome: Outcome, combination: Settings) -> Int {
  runs.count(run => run.outcome == outcome and is_within(combination, run.settings))
}

pub fn count_matching(runs: [Run], outcome: Outcome, combination: Settings) -> Int {
  claim result == selected_count(runs, outcome, combination)

  runs.count(run => run.outcome == outcome and run.matches(combination))
}

// Every simpler combination within this one, even the empty one, selects some run that it doesn't.
pub spec fn has_no_simpler_form(combination: Settings, runs: [Run]) -> Bool {
  every simpler: Settings {
    if is_within(simpler, combination) and not is_within(combination, simpler) {
      any run in runs {
        is_within(simpler, run.settings) and not is_within(combination, run.settings)
      }
    }
  }
}
