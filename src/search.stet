// Finds the combinations of up to three settings that best separate failures from passes.
//
// The search is exact. It only meets combinations that some run has, so its time is bounded by the
// runs times the triples in each, however many different values there are.
//
// The proof shows that `rank` covers every list of ids, and then that ids select the same runs as
// their settings. `stet doc src/search.stet --code` prints the code without it.
part proofs/search

import ./ranking { Candidate, Counts, Limit, Ranking, SettingId }
import ./runs {
  Name, Outcome, Run, Settings, Value, has_no_simpler_form, is_same, is_within, outcome_count,
  selected_count,
}

pub const max_combination_size = 3

// The share of the failures that it selects, less the share of the passes, times both totals.
pub spec fn lead_of(combination: Settings, runs: [Run]) -> Int {
  ranking.lead(
    selected_count(runs, :fail, combination),
    selected_count(runs, :pass, combination),
    outcome_count(runs, :fail),
    outcome_count(runs, :pass),
  )
}

// A better lead wins, then fewer settings, and then more failures.
pub spec fn is_as_good(a: Settings, b: Settings, runs: [Run]) -> Bool {
  (lead_of(a, runs), b.size, selected_count(runs, :fail, a))
    >= (lead_of(b, runs), a.size, selected_count(runs, :fail, b))
}

// It belongs in a report that has room for it.
pub spec fn is_worth_showing(combination: Settings, runs: [Run]) -> Bool {
  combination.size <= 3
    and lead_of(combination, runs) > 0
    and has_no_simpler_form(combination, runs)
}

pub spec fn is_shown_or_outranked(
  other: Settings,
  shown: [Settings],
  runs: [Run],
  limit: Int,
) -> Bool {
  (any found in shown { is_same(found, other) })
    or (shown.size == limit and every found in shown { is_as_good(found, other, runs) })
}

// Returns them with the best first.
pub fn best_combinations(runs: [Run], limit: Limit) -> List<Settings> {
  claim result.size <= limit
  claim every found in result { 1 <= found.size <= 3 and lead_of(found, runs) > 0 }
  claim every found in result { has_no_simpler_form(found, runs) }
  claim every j in 0..result.size {
    every i in 0..j {
      is_as_good(result[i], result[j], runs) and not is_same(result[i], result[j])
    }
  }

  claim every other: Settings {
    if is_worth_showing(other, runs) { is_shown_or_outranked(other, result, runs, limit) }
  }

  catalog = Catalog(settings_of_failures(runs))
  failures = catalog.ids_of_each(runs, :fail)
  passes = catalog.ids_of_each(runs, :pass)
  all = Selected { failures: failures.map(run => run[..]), passes: passes.map(run => run[..]) }
  ranked = rank(all, catalog.settings.size, limit)
  prove catalog.encodes_all(all, runs) and are_totals_of(ranked.totals, runs)
  prove every kept in ranked.best { catalog.is_combination(kept.settings) } by {
    kept_is_combination(catalog, all, runs, kept, ranked.totals)
  }

  best = ranked.best.map(found => catalog.combination(found.settings))
  prove every at, kept in ranked.best { catalog.describes(kept, best[at], runs) } by {
    kept_is_combination(catalog, all, runs, kept, ranked.totals)
    ids_select_the_same_runs(catalog, all, runs, kept.settings, best[at])
  }

  proof ranking_carries_over(catalog, runs, ranked, best)
  prove every other: Settings {
    if is_worth_showing(other, runs) { is_shown_or_outranked(other, best, runs, limit) }
  } by {
    nothing_better_is_missing(catalog, all, runs, ranked, best, other)
  }

  prove every at, found in best { has_no_simpler_form(found, runs) } by {
    kept_has_no_simpler_form(catalog, all, runs, ranked, at, found)
  }

  best
}

// No other setting can be in a combination that selects a failure.
fn settings_of_failures(runs: [Run]) -> List<(Str, Str)> {
  claim result.all_distinct(setting => setting)
  claim every run in runs {
    if run.outcome is :fail {
      every name, value in run.settings { result.has((name[..], value[..])) }
    }
  }

  var seen = Set<(Str, Str)>()
  for done, run in runs {
    invariant has_settings_of_failures(seen, runs[..done])

    if run.outcome is :pass { continue }
    for name, value in run.settings {
      invariant has_settings_of_failures(seen, runs[..done])
      invariant every key, held in run.settings { _rest.has(key) or seen.has((key[..], held[..])) }

      seen.add((name[..], value[..]))
    }
  }

  prove every setting in seen { seen.keys().sorted().has(setting) }

  seen.keys().sorted()
}

// A setting's id is its position in `settings`.
type Catalog { settings: List<(Str, Str)>, ids: Map<(Str, Str), SettingId> }
  claim every at, setting in @settings { @ids.get(setting) is some(id) and id == at }
  claim every setting, id in @ids { id < @settings.size and @settings[id] == setting }

fn Catalog.new(take settings: List<(Str, Str)>) -> Catalog {
  proved require settings.all_distinct(setting => setting)
  claim result.settings == old settings

  ids = Map.of_pairs(List.filled_by(settings.size, id => (settings[id], SettingId(id))))
  Catalog { settings, ids }
}

fn Catalog.ids_of_each(self, runs: [Run], outcome: Outcome) -> List<List<SettingId>> {
  claim @encodes_each(result.map(ids => ids[..]), runs.filter(run => run.outcome == outcome))

  runs.filter_map(run => if run.outcome == outcome { @ids_of(run.settings) } else { none })
}

fn Catalog.ids_of(self, recorded: Settings) -> List<SettingId> {
  claim @encodes(result, recorded)

  var found = List<SettingId>()
  for name, value in recorded {
    invariant found.all_distinct(id => id)
    invariant every id in found { @is_in(id, recorded) and not _rest.has(@settings[id].0) }
    invariant every key, held in recorded {
      if not _rest.has(key) and @ids.get((key[..], held[..])) is some(id) { found.has(id) }
    }

    if @ids.get((name[..], value[..])) is some(id) { found.push(id) }
  }

  found.sort()
  found
}

fn Catalog.combination(self, ids: [SettingId]) -> Settings {
  proved require @is_combination(ids)
  claim result.size == ids.size and @spells(ids, result)

  Map.of(ids, id => (Name(@settings[id].0), Value(@settings[id].1)))
}

// The runs that a combination selects. Each is given as just the settings that come after the
// combination's last, so that no combination is reached in two orders.
data Selected { failures: List<[SettingId]> = [], passes: List<[SettingId]> = [] }

fn rank(all: Selected, setting_count: Size, limit: Limit) -> Ranking {
  proved require all.is_ascending()
  claim result.limit == limit
  claim result.totals.failures == all.failures.size and result.totals.passes == all.passes.size
  claim every kept in result.best { 1 <= kept.settings.size <= 3 and all.has_counts(kept) }
  claim every other: Candidate {
    if 1 <= other.settings.size <= 3 and all.has_counts(other) { result.covers(other) }
  }

  var search = Search {
    ranking: Ranking(Counts { failures: all.failures.size, passes: all.passes.size }, limit),
    scratch: List.filled(setting_count, Counts {}),
  }

  for size in 1..=max_combination_size {
    // Smaller ones are offered first, which is how the ranking spots a simpler form.
    invariant every kept in search.ranking.best { kept.settings.size < size }
    invariant every other: Candidate {
      if 1 <= other.settings.size < size and all.has_counts(other) { search.ranking.covers(other) }
    }

    search.extend([], all, size, proof_only(all))
  }

  search.ranking
}

// `scratch` has a place for each setting, for `tally` to count in.
type Search { ranking: Ranking, scratch: List<Counts> }
  claim every counts in @scratch { counts.failures == 0 and counts.passes == 0 }
  claim @ranking.totals.failures >= 0 and @ranking.totals.passes >= 0

// Offers the ranking each combination of `size` settings that begins with `chosen` and may be kept.
// `selected` is what's left of `all` once it's narrowed by `chosen`.
fn Search.extend(
  edit self,
  chosen: [SettingId],
  selected: Selected,
  size: Int,
  all: ProofOnly<Selected>,
) {
  require chosen.size < size <= max_combination_size
  proved require selected.is_ascending() and selected.is_narrowed(all, chosen)
  proved require every kept in @ranking.best { kept.settings.size <= size }
  decreases size - chosen.size

  claim @ranking.limit == old @ranking.limit and @ranking.totals == old @ranking.totals
  claim every other: Candidate {
    if (old @ranking).covers(other) { @ranking.covers(other) }
  }

  claim every kept in @ranking.best {
    (old @ranking.best).has(kept) or (kept.settings.size == size and all.has_counts(kept))
  }

  claim every other: Candidate {
    if all.is_wanted(other, chosen, size) { @ranking.covers(other) }
  }

  // With more settings to come, a poor lead may yet improve.
  is_last = chosen.size + 1 == size
  tallies = @tally(selected, if is_last { @ranking.least_lead() } else { none })
  prove every other: Candidate {
    if all.is_wanted(other, chosen, size) { selected.bounds(other, other.settings[chosen.size]) }
  } by {
    next_setting_bounds(all, selected, chosen, other)
  }

  spec start = @ranking
  prove every other: Candidate {
    if other.counts.failures == 0 and other.counts.passes >= 0 {
      other.counts.lead(start.totals) <= 0
    }
  } by {
    lead_is_at_most(other.counts, 0, start.totals)
  }

  if is_last {
    for at, (id, counts) in tallies {
      invariant @ranking.limit == start.limit and @ranking.totals == start.totals
      invariant every other: Candidate {
        if start.covers(other) { @ranking.covers(other) }
      }

      invariant every kept in @ranking.best {
        start.best.has(kept) or (kept.settings.size == size and all.has_counts(kept))
      }

      invariant every other: Candidate {
        every i in 0..at {
          if all.is_wanted(other, chosen, size) and other.settings[chosen.size] == tallies[i].0 {
            @ranking.covers(other)
          }
        }
      }

      proof narrows_by_one(all, selected, chosen, id)
      prove every other: Candidate {
        if all.is_wanted(other, chosen, size) and other.settings[chosen.size] == id {
          other.settings == chosen + [id] and other.counts == counts
        }
      }

      if @ranking.may_keep(chosen, counts, size) {
        @ranking.offer(Candidate { settings: chosen + [id], counts })
      }
    }

    return
  }

  promising = tallies.filter(((_, counts)) => @is_promising(chosen, counts.failures, size))
  prove every other: Candidate {
    if all.is_wanted(other, chosen, size) {
      (any entry in promising { entry.0 == other.settings[chosen.size] }) or start.covers(other)
    }
  }

  groups = selected.narrowed_by_each(promising)
  for id, narrowed in groups {
    invariant @ranking.limit == start.limit and @ranking.totals == start.totals
    invariant every other: Candidate {
      if start.covers(other) { @ranking.covers(other) }
    }

    invariant every kept in @ranking.best {
      start.best.has(kept) or (kept.settings.size == size and all.has_counts(kept))
    }

    invariant every other: Candidate {
      if all.is_wanted(other, chosen, size) and not _rest.has(other.settings[chosen.size]) {
        @ranking.covers(other)
      }
    }

    proof narrows_by_one(all, selected, chosen, id)
    prove every other: Candidate {
      if all.is_wanted(other, chosen, size) and other.settings[chosen.size] == id {
        all.is_wanted(other, chosen + [id], size)
      }
    }

    // The ranking may have improved since.
    longer = chosen + [id]
    if @is_promising(longer, narrowed.failures.size, size) { @extend(longer, narrowed, size, all) }
  }
}

// At best, more settings keep all of these failures and lose every pass.
fn Search.is_promising(self, chosen: [SettingId], failures: Int, size: Int) -> Bool {
  claim every other: Candidate {
    if not result
        and other.settings.size == size
        and other.counts.failures <= failures
        and other.counts.passes >= 0 {
      @ranking.outranks(other)
    }
  }

  @ranking.may_keep(chosen, Counts { failures, passes: 0 }, size)
}

// Counts the selected runs that have each setting, for the settings that a selected failure has.
// Given a `least_lead`, it leaves out those whose counts fall short of that.
fn Search.tally(edit self, selected: Selected, least_lead: Int?) -> List<(SettingId, Counts)> {
  proved require selected.is_ascending()
  claim identical(@ranking, old @ranking)
  claim every (id, counts) in result {
    counts.failures == count_with(selected.failures, id)
      and counts.passes == count_with(selected.passes, id)
  }

  claim every id: SettingId {
    if count_with(selected.failures, id) > 0 {
      (any entry in result { entry.0 == id })
        or selected.falls_short(id, @ranking.totals, least_lead)
    }
  }

  seen = count_failures(edit @scratch, selected.failures)
  count_passes(edit @scratch, selected.passes)

  spec full = @scratch
  totals = @ranking.totals
  var tallies = List<(SettingId, Counts)>()
  for at, id in seen {
    invariant every i in 0..at {
      (any entry in tallies { entry.0 == seen[i] })
        or selected.falls_short(seen[i], totals, least_lead)
    }

    invariant every i in at..seen.size { @scratch[seen[i]] == full[seen[i]] }
    invariant every i, counts in @scratch {
      counts == Counts {} or any k in at..seen.size { seen[k] == i }
    }

    counts = replace(edit @scratch[id], Counts {})
    if least_lead is some(least) and ranking.scaled_separation(counts, totals) < least { continue }
    tallies.push((id, counts))
  }

  tallies
}

// Returns the settings that it counted. This loop and the next take most of a search's time. They
// don't branch on a count, since the processor can't predict that when a setting has many values.
fn count_failures(edit scratch: [Counts], failures: [[SettingId]]) -> List<SettingId> {
  proved require every run in failures { ascends(run) }
  proved require every counts in scratch { counts.failures == 0 and counts.passes == 0 }
  claim is_list_of_counted(result, scratch)
  claim every id: SettingId { failures_at(scratch, id) == count_with(failures, id) }
  claim every counts in scratch { counts.passes == 0 and counts.failures >= 0 }

  // Each id is written past the end of those that were seen, and stays there if it's new.
  var seen = List.filled(min(failures.sum(run => run.size), scratch.size + 1), SettingId(0))
  var size = 0
  for done, run in failures {
    invariant 0 <= size <= seen.size and is_list_of_counted(seen[..size], scratch)

    for at, id in run {
      invariant 0 <= size <= seen.size and is_list_of_counted(seen[..size], scratch)
      invariant every other: SettingId {
        failures_at(scratch, other)
          == count_with(failures[..done], other) + Int(run[..at].has(other))
      }

      seen[size] = id
      size += Int(scratch[id].failures == 0)
      scratch[id].failures += 1
    }
  }

  seen.truncate(size)
  seen
}

// It only counts them for the settings that a failure has.
fn count_passes(edit scratch: [Counts], passes: [[SettingId]]) {
  proved require every run in passes { ascends(run) }
  proved require every counts in scratch { counts.passes == 0 }
  claim every i, counts in scratch { counts.failures == (old scratch)[i].failures }
  claim every counts in scratch { counts.failures > 0 or counts.passes == 0 }
  claim every id: SettingId {
    if failures_at(scratch, id) > 0 { scratch[id].passes == count_with(passes, id) }
  }

  for run in passes {
    for id in run { scratch[id].passes += Int(scratch[id].failures > 0) }
  }
}

fn Selected.with_room_for(counts: Counts) -> Selected {
  var empty = Selected {}
  empty.failures.reserve(counts.failures)
  empty.passes.reserve(counts.passes)
  empty
}

fn Selected.narrowed_by_each(self, tallies: [(SettingId, Counts)]) -> Map<SettingId, Selected> {
  proved require @is_ascending()
  claim every (id, _) in tallies { result.has(id) }
  claim every id, group in result {
    group.failures == after_each(@failures, id) and group.passes == after_each(@passes, id)
  }

  var groups = Map.of(tallies, ((id, counts)) => (id, Selected.with_room_for(counts)))
  for done, run in @failures {
    invariant every (id, _) in tallies { groups.has(id) }
    invariant every id, group in groups {
      group.failures == after_each(@failures[..done], id) and group.passes.is_empty()
    }

    for at, id in run {
      invariant every (other, _) in tallies { groups.has(other) }
      invariant every other, group in groups {
        group.failures == after_each(@failures[..done + Int(run[..at].has(other))], other)
          and group.passes.is_empty()
      }

      proof after_one_more(@failures, done, at)
      if edit groups.get(id) is some(group) { group.failures.push(run[at + 1..]) }
    }
  }

  for done, run in @passes {
    invariant every (id, _) in tallies { groups.has(id) }
    invariant every id, group in groups {
      group.failures == after_each(@failures, id)
        and group.passes == after_each(@passes[..done], id)
    }

    for at, id in run {
      invariant every (other, _) in tallies { groups.has(other) }
      invariant every other, group in groups {
        group.passes == after_each(@passes[..done + Int(run[..at].has(other))], other)
          and group.failures == after_each(@failures, other)
      }

      proof after_one_more(@passes, done, at)
      if edit groups.get(id) is some(group) { group.passes.push(run[at + 1..]) }
    }
  }

  groups
}
