// The terms and lemmas for the proof that the search misses nothing.
part of search

// ## Narrowing runs

spec fn ascends(ids: [SettingId]) -> Bool {
  every j in 0..ids.size {
    every i in 0..j { ids[i] < ids[j] }
  }
}

spec fn Selected.is_ascending(self) -> Bool {
  (every run in @failures { ascends(run) }) and every run in @passes { ascends(run) }
}

spec fn count_with(runs: [[SettingId]], id: SettingId) -> Int { runs.count(run => run.has(id)) }

// What comes after `id`, in each of the runs that has it.
spec fn after_each(runs: [[SettingId]], id: SettingId) -> [[SettingId]] {
  claim result.size == count_with(runs, id)
  claim if every run in runs { ascends(run) } {
    every rest in result { ascends(rest) }
  }

  last = runs.last() else return []
  earlier = after_each(runs[..runs.size - 1], id)
  at = last.find(id) else return earlier
  earlier + [last[at + 1..]]
}

proof fn after_one_more(runs: [[SettingId]], done: Int, at: Int) {
  require 0 <= done < runs.size, 0 <= at < runs[done].size, ascends(runs[done])
  claim not runs[done][..at].has(runs[done][at])
  claim after_each(runs[..done + 1], runs[done][at])
    == after_each(runs[..done], runs[done][at]) + [runs[done][at + 1..]]
}

// What's left of the runs, once they're narrowed by each of `ids` in turn.
spec fn narrow(runs: [[SettingId]], ids: [SettingId]) -> [[SettingId]] {
  last = ids.last() else return runs
  after_each(narrow(runs, ids[..ids.size - 1]), last)
}

spec fn Selected.is_narrowed(self, all: Selected, chosen: [SettingId]) -> Bool {
  @failures == narrow(all.failures, chosen) and @passes == narrow(all.passes, chosen)
}

// The candidate's counts are the right ones for these runs.
spec fn Selected.has_counts(self, candidate: Candidate) -> Bool {
  candidate.counts.failures == narrow(@failures, candidate.settings).size
    and candidate.counts.passes == narrow(@passes, candidate.settings).size
}

spec fn Selected.is_wanted(self, candidate: Candidate, chosen: [SettingId], size: Int) -> Bool {
  candidate.settings.size == size
    and chosen.is_prefix_of(candidate.settings)
    and @has_counts(candidate)
}

spec fn Selected.bounds(self, candidate: Candidate, next: SettingId) -> Bool {
  0 <= candidate.counts.failures <= count_with(@failures, next) and candidate.counts.passes >= 0
}

proof fn narrows_by_one(all: Selected, selected: Selected, chosen: [SettingId], id: SettingId) {
  require selected.is_narrowed(all, chosen)
  claim narrow(all.failures, chosen + [id]) == after_each(selected.failures, id)
  claim narrow(all.passes, chosen + [id]) == after_each(selected.passes, id)
}

proof fn narrowing_adds_no_run(runs: [[SettingId]], ids: [SettingId], size: Int) {
  require 0 <= size <= ids.size
  claim narrow(runs, ids).size <= narrow(runs, ids[..size]).size

  if size < ids.size { narrowing_adds_no_run(runs, ids[..ids.size - 1], size) }
}

proof fn next_setting_bounds(
  all: Selected,
  selected: Selected,
  chosen: [SettingId],
  other: Candidate,
) {
  require selected.is_narrowed(all, chosen), all.has_counts(other)
  require chosen.is_prefix_of(other.settings), chosen.size < other.settings.size
  claim selected.bounds(other, other.settings[chosen.size])

  narrowing_adds_no_run(all.failures, other.settings, chosen.size + 1)
}

proof fn lead_is_at_most(counts: Counts, failures: Int, totals: Counts) {
  require counts.failures <= failures, counts.passes >= 0, totals.failures >= 0, totals.passes >= 0
  claim counts.lead(totals) <= ranking.lead(failures, 0, totals.failures, totals.passes)
  claim ranking.lead(0, 0, totals.failures, totals.passes) == 0
}

// ## Tallying

spec fn failures_at(scratch: [Counts], id: SettingId) -> Int { scratch.get(id)?.failures else 0 }

spec fn Selected.falls_short(self, id: SettingId, totals: Counts, least_lead: Int?) -> Bool {
  least_lead is some(least)
    and ranking.lead(
      count_with(@failures, id),
      count_with(@passes, id),
      totals.failures,
      totals.passes,
    ) < least
}

// `seen` has each setting with a failure, once.
spec fn is_list_of_counted(seen: [SettingId], scratch: [Counts]) -> Bool {
  seen.all_distinct(id => id)
    and (every id in seen { id < scratch.size and scratch[id].failures > 0 })
    and every i, counts in scratch {
      counts.failures == 0 or any id in seen { id == i }
    }
}

// ## Settings and their ids

spec fn Catalog.is_in(self, id: SettingId, settings: Settings) -> Bool {
  id < @settings.size and any name, value in settings { @settings[id] == (name[..], value[..]) }
}

// `ids` are those of the recorded settings that are in the catalog.
spec fn Catalog.encodes(self, ids: [SettingId], recorded: Settings) -> Bool {
  ascends(ids) and every id: SettingId { ids.has(id) == @is_in(id, recorded) }
}

spec fn Catalog.encodes_each(self, encoded: [[SettingId]], runs: [Run]) -> Bool {
  encoded.size == runs.size and every at, ids in encoded { @encodes(ids, runs[at].settings) }
}

spec fn has_settings_of_failures(seen: Set<(Str, Str)>, runs: [Run]) -> Bool {
  every run in runs {
    if run.outcome is :fail {
      every name, value in run.settings { seen.has((name[..], value[..])) }
    }
  }
}

spec fn Catalog.encodes_all(self, all: Selected, runs: [Run]) -> Bool {
  @encodes_each(all.failures, with_outcome(runs, :fail))
    and @encodes_each(all.passes, with_outcome(runs, :pass))
}

spec fn with_outcome(runs: [Run], outcome: Outcome) -> [Run] {
  runs.filter(run => run.outcome == outcome)
}

spec fn are_totals_of(totals: Counts, runs: [Run]) -> Bool {
  totals.failures == outcome_count(runs, :fail) and totals.passes == outcome_count(runs, :pass)
}

// No two of these settings have the same name.
spec fn Catalog.is_combination(self, ids: [SettingId]) -> Bool {
  (every id in ids { id < @settings.size }) and ids.all_distinct(id => @settings[id].0)
}

// `ids` are those of the combination's settings, and all of those are in the catalog.
spec fn Catalog.spells(self, ids: [SettingId], combination: Settings) -> Bool {
  (every id in ids { @is_in(id, combination) }) and every name, value in combination {
    any id in ids { @settings.get(id) == (name[..], value[..]) }
  }
}

spec fn Catalog.describes(self, candidate: Candidate, combination: Settings, runs: [Run]) -> Bool {
  @spells(candidate.settings, combination)
    and candidate.settings.size == combination.size
    and candidate.counts.failures == selected_count(runs, :fail, combination)
    and candidate.counts.passes == selected_count(runs, :pass, combination)
}

// ## Narrowing by ids selects the runs that have them

spec fn has_in_order(run: [SettingId], ids: [SettingId]) -> Bool {
  ascends(ids) and every id in ids { run.has(id) }
}

proof fn after_each_keeps_count(runs: [[SettingId]], id: SettingId, ids: [SettingId]) {
  require every run in runs { ascends(run) }
  claim after_each(runs, id).count(rest => has_in_order(rest, ids))
    == runs.count(run => has_in_order(run, [id] + ids))

  if runs.last() is some(last) { after_each_keeps_count(runs[..runs.size - 1], id, ids) }
}

proof fn narrow_keeps_count(runs: [[SettingId]], chosen: [SettingId], ids: [SettingId]) {
  require every run in runs { ascends(run) }
  claim every rest in narrow(runs, chosen) { ascends(rest) }
  claim narrow(runs, chosen).count(rest => has_in_order(rest, ids))
    == runs.count(run => has_in_order(run, chosen + ids))

  if chosen.last() is some(last) {
    spec earlier = chosen[..chosen.size - 1]
    narrow_keeps_count(runs, earlier, [last] + ids)
    after_each_keeps_count(narrow(runs, earlier), last, ids)
  }
}

proof fn narrow_counts(runs: [[SettingId]], ids: [SettingId]) {
  require every run in runs { ascends(run) }
  claim narrow(runs, ids).size == runs.count(run => has_in_order(run, ids))

  narrow_keeps_count(runs, ids, [])
}

proof fn ids_match_the_same(
  catalog: Catalog,
  run: [SettingId],
  recorded: Settings,
  ids: [SettingId],
  combination: Settings,
) {
  require catalog.encodes(run, recorded), ascends(ids), catalog.spells(ids, combination)
  claim has_in_order(run, ids) == is_within(combination, recorded)
}

proof fn ids_count_the_same(
  catalog: Catalog,
  encoded: [[SettingId]],
  runs: [Run],
  ids: [SettingId],
  combination: Settings,
) {
  require catalog.encodes_each(encoded, runs), ascends(ids), catalog.spells(ids, combination)
  claim encoded.count(run => has_in_order(run, ids))
    == runs.count(run => is_within(combination, run.settings))

  if runs.size > 0 {
    spec last = runs.size - 1
    ids_count_the_same(catalog, encoded[..last], runs[..last], ids, combination)
    ids_match_the_same(catalog, encoded[last], runs[last].settings, ids, combination)
  }
}

proof fn ids_select_the_same_runs(
  catalog: Catalog,
  all: Selected,
  runs: [Run],
  ids: [SettingId],
  combination: Settings,
) {
  require catalog.encodes_all(all, runs), ascends(ids), catalog.spells(ids, combination)
  claim narrow(all.failures, ids).size == selected_count(runs, :fail, combination)
  claim narrow(all.passes, ids).size == selected_count(runs, :pass, combination)

  narrow_counts(all.failures, ids)
  narrow_counts(all.passes, ids)
  ids_count_the_same(catalog, all.failures, with_outcome(runs, :fail), ids, combination)
  ids_count_the_same(catalog, all.passes, with_outcome(runs, :pass), ids, combination)
}

// ## From the ranking to the answer

proof fn a_lead_needs_a_failure(failures: Int, passes: Int, all_failures: Int, all_passes: Int) {
  require failures >= 0,
    passes >= 0,
    all_failures >= 0,
    ranking.lead(failures, passes, all_failures, all_passes) > 0
  claim failures > 0
  claim failures != all_failures or passes != all_passes
}

proof fn names_differ(catalog: Catalog, ids: [SettingId], settings: Settings) {
  require ascends(ids), every id in ids { catalog.is_in(id, settings) }
  claim catalog.is_combination(ids)
  claim ids.size <= settings.size

  pigeonhole(ids, id => catalog.settings[id].0, settings.entry_list().map(entry => entry.key[..]))
}

// Some failure has all of a kept candidate's settings.
proof fn kept_is_combination(
  catalog: Catalog,
  all: Selected,
  runs: [Run],
  kept: Candidate,
  totals: Counts,
) {
  require catalog.encodes_all(all, runs), are_totals_of(totals, runs)
  require all.has_counts(kept), kept.counts.lead(totals) > 0
  claim ascends(kept.settings) and catalog.is_combination(kept.settings)

  a_lead_needs_a_failure(kept.counts.failures, kept.counts.passes, totals.failures, totals.passes)
  narrow_counts(all.failures, kept.settings)
  if all.failures.find_where(run => has_in_order(run, kept.settings)) is some(at) {
    names_differ(catalog, kept.settings, with_outcome(runs, :fail)[at].settings)
  }
}

spec fn Catalog.describes_each(self, ranked: Ranking, best: [Settings], runs: [Run]) -> Bool {
  are_totals_of(ranked.totals, runs)
    and best.size == ranked.best.size
    and every at, kept in ranked.best { @describes(kept, best[at], runs) }
}

proof fn same_ids_same_settings(
  catalog: Catalog,
  a: [SettingId],
  b: [SettingId],
  first: Settings,
  second: Settings,
) {
  require catalog.spells(a, first), catalog.spells(b, second)
  claim (every id in a { b.has(id) }) == is_within(first, second)
}

// A combination selects all the runs that a longer one does, so equal counts mean the same runs.
proof fn within_selects_more(runs: [Run], outcome: Outcome, part: Settings, whole: Settings) {
  require is_within(part, whole)
  claim selected_count(runs, outcome, part) >= selected_count(runs, outcome, whole)
  claim if selected_count(runs, outcome, part) == selected_count(runs, outcome, whole) {
    every run in runs {
      if run.outcome == outcome and is_within(part, run.settings) { is_within(whole, run.settings) }
    }
  }

  if runs.size > 0 {
    within_selects_more(runs[..runs.size - 1], outcome, part, whole)
  }
}

proof fn within_is_no_larger(part: Settings, whole: Settings) {
  require is_within(part, whole)
  claim part.size <= whole.size
}

proof fn same_stands_for(
  catalog: Catalog,
  runs: [Run],
  a: Candidate,
  b: Candidate,
  first: Settings,
  second: Settings,
) {
  require catalog.describes(a, first, runs),
    catalog.describes(b, second, runs),
    is_same(first, second)
  claim a.stands_for(b)

  within_is_no_larger(first, second)
}

proof fn ranking_carries_over(catalog: Catalog, runs: [Run], ranked: Ranking, best: [Settings]) {
  require catalog.describes_each(ranked, best, runs)
  claim every found in best { lead_of(found, runs) > 0 }
  claim every j in 0..best.size {
    every i in 0..j { is_as_good(best[i], best[j], runs) }
  }

  claim every j in 0..best.size {
    every i in 0..j { not is_same(best[i], best[j]) }
  } by {
    if is_same(best[i], best[j]) {
      same_stands_for(catalog, runs, ranked.best[i], ranked.best[j], best[i], best[j])
      same_stands_for(catalog, runs, ranked.best[j], ranked.best[i], best[j], best[i])
    }
  }
}

spec fn Catalog.ids_within(self, run: [SettingId], combination: Settings) -> [SettingId] {
  claim every id: SettingId { result.has(id) == (run.has(id) and @is_in(id, combination)) }
  claim if ascends(run) { ascends(result) }

  run.filter(id => @is_in(id, combination))
}

spec fn Catalog.has_each(self, settings: Settings) -> Bool {
  every name, value in settings { @settings.has((name[..], value[..])) }
}

// A combination that selects a failure can be spelled with some of that failure's ids.
proof fn failure_spells_it(
  catalog: Catalog,
  run: [SettingId],
  recorded: Settings,
  combination: Settings,
) {
  require catalog.encodes(run, recorded),
    catalog.has_each(recorded),
    is_within(combination, recorded)
  claim catalog.spells(catalog.ids_within(run, combination), combination)
}

proof fn a_spelling_is_not_empty(catalog: Catalog, ids: [SettingId], combination: Settings) {
  require catalog.spells(ids, combination), combination.size > 0
  claim ids.size > 0
}

proof fn covered_is_shown_or_outranked(
  catalog: Catalog,
  runs: [Run],
  ranked: Ranking,
  best: [Settings],
  candidate: Candidate,
  other: Settings,
) {
  require catalog.describes_each(ranked, best, runs), is_worth_showing(other, runs)
  require catalog.is_candidate_for(candidate, other, runs), ranked.covers(candidate)
  claim is_shown_or_outranked(other, best, runs, ranked.limit)

  if ranked.best.find_where(kept => kept.stands_for(candidate)) is some(at) {
    same_ids_same_settings(catalog, ranked.best[at].settings, candidate.settings, best[at], other)
    within_selects_more(runs, :fail, best[at], other)
    within_selects_more(runs, :pass, best[at], other)
  } else {
    prove every i, kept in ranked.best { kept.is_as_good_as(candidate, ranked.totals) }
  }
}

// The catalog has every failure's settings, and the ranking covers every list of their ids.
spec fn Catalog.is_searched(self, all: Selected, runs: [Run], ranked: Ranking) -> Bool {
  @encodes_all(all, runs)
    and are_totals_of(ranked.totals, runs)
    and (every run in runs {
      if run.outcome is :fail { @has_each(run.settings) }
    })
    and every candidate: Candidate {
      if 1 <= candidate.settings.size <= 3 and all.has_counts(candidate) {
        ranked.covers(candidate)
      }
    }
}

spec fn Catalog.is_candidate_for(self, candidate: Candidate, other: Settings, runs: [Run]) -> Bool {
  @spells(candidate.settings, other)
    and candidate.settings.size <= other.size
    and candidate.counts.failures == selected_count(runs, :fail, other)
    and candidate.counts.passes == selected_count(runs, :pass, other)
}

proof fn a_lead_is_covered(
  catalog: Catalog,
  all: Selected,
  runs: [Run],
  ranked: Ranking,
  other: Settings,
) {
  require catalog.is_searched(all, runs, ranked), other.size <= 3, lead_of(other, runs) > 0
  claim any candidate: Candidate {
    catalog.is_candidate_for(candidate, other, runs) and ranked.covers(candidate)
  }

  spec failures = selected_count(runs, :fail, other)
  spec passes = selected_count(runs, :pass, other)
  a_lead_needs_a_failure(failures, passes, ranked.totals.failures, ranked.totals.passes)
  prove other.size > 0
  spec failed = with_outcome(runs, :fail)
  prove any run in failed { is_within(other, run.settings) }
  if failed.find_where(run => is_within(other, run.settings)) is some(at) {
    failure_spells_it(catalog, all.failures[at], failed[at].settings, other)
    spec ids = catalog.ids_within(all.failures[at], other)
    names_differ(catalog, ids, other)
    ids_select_the_same_runs(catalog, all, runs, ids, other)
    spec candidate = Candidate { settings: ids, counts: Counts { failures, passes } }
    a_spelling_is_not_empty(catalog, ids, other)
    prove catalog.is_candidate_for(candidate, other, runs) and ranked.covers(candidate)
  }
}

proof fn nothing_better_is_missing(
  catalog: Catalog,
  all: Selected,
  runs: [Run],
  ranked: Ranking,
  best: [Settings],
  other: Settings,
) {
  require catalog.is_searched(all, runs, ranked), catalog.describes_each(ranked, best, runs)
  require is_worth_showing(other, runs)
  claim is_shown_or_outranked(other, best, runs, ranked.limit)

  a_lead_is_covered(catalog, all, runs, ranked, other)
  prove every candidate: Candidate {
    if catalog.is_candidate_for(candidate, other, runs) and ranked.covers(candidate) {
      is_shown_or_outranked(other, best, runs, ranked.limit)
    }
  } by {
    covered_is_shown_or_outranked(catalog, runs, ranked, best, candidate, other)
  }
}

// ## Nothing that's kept has a simpler form

proof fn same_runs_same_count(runs: [Run], outcome: Outcome, part: Settings, whole: Settings) {
  require every run in runs {
    is_within(part, run.settings) == is_within(whole, run.settings)
  }

  claim selected_count(runs, outcome, part) == selected_count(runs, outcome, whole)
}

proof fn simpler_is_smaller(part: Settings, whole: Settings) {
  require is_within(part, whole), not is_within(whole, part)
  claim part.size < whole.size

  if whole.entry_list().first_where(entry => not part.has(entry.key)) is some(extra) {
    pigeonhole(
      part.entry_list() + [extra],
      entry => entry.key,
      whole.entry_list().map(entry => entry.key),
    )
  }
}

// It would rank above the kept one, so it would have been kept in its place.
proof fn a_simpler_form_is_not_covered(ranked: Ranking, at: Int, form: Candidate) {
  require 0 <= at < ranked.best.size
  require form.stands_for(ranked.best[at]), form.settings.size < ranked.best[at].settings.size
  claim not ranked.covers(form)
}

proof fn simpler_selects_more(
  catalog: Catalog,
  all: Selected,
  runs: [Run],
  ranked: Ranking,
  at: Int,
  found: Settings,
  simpler: Settings,
) {
  require catalog.is_searched(all, runs, ranked), 0 <= at < ranked.best.size
  require catalog.describes(ranked.best[at], found, runs), found.size <= 3
  require is_within(simpler, found), not is_within(found, simpler)
  claim any run in runs {
    is_within(simpler, run.settings) and not is_within(found, run.settings)
  }

  if every run in runs {
    is_within(simpler, run.settings) == is_within(found, run.settings)
  } {
    same_runs_same_count(runs, :fail, simpler, found)
    same_runs_same_count(runs, :pass, simpler, found)
    simpler_is_smaller(simpler, found)
    a_lead_is_covered(catalog, all, runs, ranked, simpler)
    prove every form: Candidate {
      if catalog.is_candidate_for(form, simpler, runs) { not ranked.covers(form) }
    } by {
      same_ids_same_settings(catalog, form.settings, ranked.best[at].settings, simpler, found)
      a_simpler_form_is_not_covered(ranked, at, form)
    }
  }
}

proof fn kept_has_no_simpler_form(
  catalog: Catalog,
  all: Selected,
  runs: [Run],
  ranked: Ranking,
  at: Int,
  found: Settings,
) {
  require catalog.is_searched(all, runs, ranked), 0 <= at < ranked.best.size
  require catalog.describes(ranked.best[at], found, runs), found.size <= 3
  claim has_no_simpler_form(found, runs)

  prove every simpler: Settings {
    if is_within(simpler, found) and not is_within(found, simpler) {
      any run in runs {
        is_within(simpler, run.settings) and not is_within(found, run.settings)
      }
    }
  } by {
    simpler_selects_more(catalog, all, runs, ranked, at, found, simpler)
  }
}
