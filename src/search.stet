// Finds the combinations of up to three settings that best separate failures from passes.
//
// The search is exact. It only meets combinations that some run has, so its time is bounded by the
// runs times the triples in each, however many different values there are.
import ./ranking { Candidate, Counts, Limit, Ranking, SettingId }
import ./runs { Name, Run, Settings, Value }

pub const max_combination_size = 3

// Returns them with the best first.
pub fn best_combinations(runs: [Run], limit: Limit) -> List<Settings> {
  catalog = settings_of_failures(runs)
  ids = Map.of_pairs(List.filled_by(catalog.size, id => (catalog[id], SettingId(id))))
  failures = runs.filter_map(run => if run.outcome is :fail { ids_of(run, ids) } else { none })
  passes = runs.filter_map(run => if run.outcome is :pass { ids_of(run, ids) } else { none })

  var search = Search {
    ranking: Ranking(Counts { failures: failures.size, passes: passes.size }, limit),
    scratch: List.filled(catalog.size, Counts {}),
  }

  all = Selected { failures: failures.map(run => run[..]), passes: passes.map(run => run[..]) }
  for size in 1..=max_combination_size { search.extend([], all, size) }

  search.ranking.best.map(
    found => Map.of(found.settings, id => (Name(catalog[id].0), Value(catalog[id].1)))
  )
}

// No other setting can be in a combination that selects a failure.
fn settings_of_failures(runs: [Run]) -> List<(Str, Str)> {
  var seen = Set<(Str, Str)>()
  for run in runs {
    if run.outcome is :pass { continue }
    for name, value in run.settings { seen.add((name[..], value[..])) }
  }

  seen.keys().sorted()
}

fn ids_of(run: Run, ids: Map<(Str, Str), SettingId>) -> List<SettingId> {
  run.settings.filter_map((name, value) => ids.get((name[..], value[..]))).sorted()
}

// The runs that a combination selects. Each is given as just the settings that come after the
// combination's last, so that no combination is reached in two orders.
data Selected { failures: List<[SettingId]> = [], passes: List<[SettingId]> = [] }

// `scratch` has a place for each setting, and is all zeros between calls of `tally`.
type Search { ranking: Ranking, scratch: List<Counts> }

// Offers the ranking each combination of `size` settings that begins with `chosen` and may be kept.
fn Search.extend(edit self, chosen: [SettingId], selected: Selected, size: Int) {
  require chosen.size < size <= max_combination_size
  decreases size - chosen.size

  tallies = @tally(selected)
  if chosen.size + 1 == size {
    for (id, counts) in tallies {
      if @ranking.may_keep(counts, size) {
        @ranking.offer(Candidate { settings: chosen + [id], counts })
      }
    }

    return
  }

  promising = tallies.filter_map(((id, counts)) => {
    if @is_promising(counts.failures, size) { id } else { none }
  })

  for id, narrowed in selected.narrowed_by_each(promising) {
    // The ranking may have improved since.
    if @is_promising(narrowed.failures.size, size) { @extend(chosen + [id], narrowed, size) }
  }
}

// At best, more settings keep all of these failures and lose every pass.
fn Search.is_promising(self, failures: Int, size: Int) -> Bool {
  @ranking.may_keep(Counts { failures, passes: 0 }, size)
}

// Counts the selected runs that have each setting, for the settings that a selected failure has.
fn Search.tally(edit self, selected: Selected) -> List<(SettingId, Counts)> {
  var seen = List<SettingId>()
  for run in selected.failures {
    for id in run {
      if @scratch[id].failures == 0 { seen.push(id) }
      @scratch[id].failures += 1
    }
  }

  for run in selected.passes {
    for id in run {
      if @scratch[id].failures > 0 { @scratch[id].passes += 1 }
    }
  }

  var tallies = List<(SettingId, Counts)>()
  for id in seen { tallies.push((id, replace(edit @scratch[id], Counts {}))) }
  tallies
}

fn Selected.narrowed_by_each(self, ids: [SettingId]) -> Map<SettingId, Selected> {
  var groups = Map.of(ids, id => (id, Selected {}))
  for run in @failures {
    for at, id in run {
      if edit groups.get(id) is some(group) { group.failures.push(run[at + 1..]) }
    }
  }

  for run in @passes {
    for at, id in run {
      if edit groups.get(id) is some(group) { group.passes.push(run[at + 1..]) }
    }
  }

  groups
}
