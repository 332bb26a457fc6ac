// Loads a window's runs into memory, for the analyses.
import error
import json
import sql { Row }
import server/db
import server/row
import ./access { Maintainer }
import ./runs { MachineNames, Outcome, Run, Settings }
import ./selection { kept_rows, rows_in_range }
import ./window { Window }

spec fn is_whole_range(runs: [Run], window: Window) -> Bool {
  runs.size == max(window.through - window.from + 1, 0)
    and every at, run in runs { run.number == window.from + at }
}

// Returns all of the window's runs, with the oldest first.
pub fn load(maintainer: Maintainer, window: Window) -> List<Run> {
  claim if succeeds and window.filters.is_empty() { is_whole_range(result, window) }
  claim if succeeds and not window.filters.is_empty() {
    any count_in_range(_, _) returned stored { stored == max(window.through - window.from + 1, 0) }
  }

  check_size(maintainer, window)

  // A gap in the range is refused, since a run that filled it later would be listed for a count
  // that didn't include it.
  if window.filters.is_empty() {
    load_whole_range(maintainer, window)
  } else {
    load_filtered(maintainer, window)
  }
}

// A gap shows in the runs themselves.
fn load_whole_range(maintainer: Maintainer, window: Window) -> List<Run> {
  claim if succeeds { is_whole_range(result, window) }

  runs = read_kept(maintainer, window)
  if not fills(runs, window) { fail gap_error() }
  runs
}

// Filters leave gaps of their own, so the range is counted. That comes first, or a late run could
// arrive in time to be counted and too late to be loaded.
fn load_filtered(maintainer: Maintainer, window: Window) -> List<Run> {
  if count_in_range(maintainer, window) != window.range_size() { fail gap_error() }
  read_kept(maintainer, window)
}

fn fills(runs: [Run], window: Window) -> Bool {
  runs.size == window.range_size() and every at, run in runs { run.number == window.from + at }
}

fn count_in_range(maintainer: Maintainer, window: Window) -> Int {
  row.required(db.one<Int>("select count(*) from {rows_in_range(maintainer, window)}"))
}

fn gap_error() -> error.Error { error.other("a test's runs have a gap in their numbers") }

data StoredRun is Row {
  number: Int,
  machine_id: Int,
  outcome: Outcome,
  settings: json.AsText<Settings>,
}

fn read_kept(maintainer: Maintainer, window: Window) -> List<Run> {
  var loaded = List<Run>()
  rows = kept_rows(maintainer, window)
  db.each_batch<StoredRun>(
    "select number, machine_id, outcome, settings from {rows} order by number",
    batch => {
      // Decoded text keeps room for its escapes, which can be six times its size. A copy doesn't.
      for run in batch {
        loaded.push(Run {
          number: run.number,
          machine_id: run.machine_id,
          outcome: run.outcome,
          settings: copy run.settings.value,
        })
      }
    },
  )

  loaded
}

// ## The limit on runs

// This bounds the time and memory that one request can take.
const max_loaded_runs = 20_000

fn check_size(maintainer: Maintainer, window: Window) {
  left_out = latest_left_out(maintainer, window) else return
  earliest = left_out + 1
  fail error.new(
    422,
    "Up to {max_loaded_runs} runs can be compared at once. For the latest, pass from={earliest}.",
    code: "too_many_runs",
  )
}

// If the window has too many runs to load, returns the number of the latest that doesn't fit.
fn latest_left_out(maintainer: Maintainer, window: Window) -> Int? {
  if window.range_size() <= max_loaded_runs { return none }
  if window.filters.is_empty() { return window.through - max_loaded_runs }
  rows = kept_rows(maintainer, window)
  db.one<Int>("select number from {rows} order by number desc offset {max_loaded_runs} limit 1")
}

// ## Machines' names

data Named is Row { id: Int, name: Text }

// Returns the names of the machines that have a failure among these runs.
pub fn names_of_failing(maintainer: Maintainer, runs: [Run]) -> MachineNames {
  ids = Set.of(runs.filter_map(run => if run.outcome is :fail { run.machine_id } else { none }))
  named =
    db.all<Named>("select id, name from {access.accounts(maintainer)} where id = any({ids.keys()})")
  Map.of(named, machine => (machine.id, machine.name))
}
