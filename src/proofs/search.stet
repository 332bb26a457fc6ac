// The terms and lemmas for the proof that the search misses nothing.
part of search

// ## Narrowing runs

spec fn ascends(ids: [SettingId]) -> Bool {
  every j in 0..ids.size {
    every i in 0..j { ids[i] < ids[j] }
  }
}

spec fn Selected.is_ascending(self) -> Bool {
  (every run in @failures { ascends(run) }) and every run in @passes { ascends(run) }
}

spec fn count_with(runs: [[SettingId]], id: SettingId) -> Int { runs.count(run => run.has(id)) }

// What comes after `id`, in each of the runs that has it.
spec fn after_each(runs: [[SettingId]], id: SettingId) -> [[SettingId]] {
  claim result.size == count_with(runs, id)
  claim if every run in runs { ascends(run) } {
    every rest in result { ascends(rest) }
  }

  last = runs.last() else return []
  earlier = after_each(runs[..runs.size - 1], id)
  at = last.find(id) else return earlier
  earlier + [last[at + 1..]]
}

proof fn after_one_more(runs: [[SettingId]], done: Int, at: Int) {
  require 0 <= done < runs.size, 0 <= at < runs[done].size, ascends(runs[done])
  claim not runs[done][..at].has(runs[done][at])
  claim after_each(runs[..done + 1], runs[done][at])
    == after_each(runs[..done], runs[done][at]) + [runs[done][at + 1..]]
}

// What's left of the runs, once they're narrowed by each of `ids` in turn.
spec fn narrow(runs: [[SettingId]], ids: [SettingId]) -> [[SettingId]] {
  last = ids.last() else return runs
  after_each(narrow(runs, ids[..ids.size - 1]), last)
}

spec fn Selected.is_narrowed(self, all: Selected, chosen: [SettingId]) -> Bool {
  @failures == narrow(all.failures, chosen) and @passes == narrow(all.passes, chosen)
}

// The candidate's counts are the right ones for these runs.
spec fn Selected.has_counts(self, candidate: Candidate) -> Bool {
  candidate.counts.failures == narrow(@failures, candidate.settings).size
    and candidate.counts.passes == narrow(@passes, candidate.settings).size
}

spec fn Selected.is_wanted(self, candidate: Candidate, chosen: [SettingId], size: Int) -> Bool {
  candidate.settings.size == size
    and chosen.is_prefix_of(candidate.settings)
    and @has_counts(candidate)
}

spec fn Selected.bounds(self, candidate: Candidate, next: SettingId) -> Bool {
  0 <= candidate.counts.failures <= count_with(@failures, next) and candidate.counts.passes >= 0
}

proof fn narrows_by_one(all: Selected, selected: Selected, chosen: [SettingId], id: SettingId) {
  require selected.is_narrowed(all, chosen)
  claim narrow(all.failures, chosen + [id]) == after_each(selected.failures, id)
  claim narrow(all.passes, chosen + [id]) == after_each(selected.passes, id)
}

proof fn narrowing_adds_no_run(runs: [[SettingId]], ids: [SettingId], size: Int) {
  require 0 <= size <= ids.size
  claim narrow(runs, ids).size <= narrow(runs, ids[..size]).size

  if size < ids.size { narrowing_adds_no_run(runs, ids[..ids.size - 1], size) }
}

proof fn next_setting_bounds(
  all: Selected,
  selected: Selected,
  chosen: [SettingId],
  other: Candidate,
) {
  require selected.is_narrowed(all, chosen), all.has_counts(other)
  require chosen.is_prefix_of(other.settings), chosen.size < other.settings.size
  claim selected.bounds(other, other.settings[chosen.size])

  narrowing_adds_no_run(all.failures, other.settings, chosen.size + 1)
  narrows_by_one(all, selected, chosen, other.settings[chosen.size])
  prove other.settings[..chosen.size + 1] == chosen + [other.settings[chosen.size]]
}

proof fn lead_is_at_most(counts: Counts, failures: Int, totals: Counts) {
  require counts.failures <= failures, counts.passes >= 0, totals.failures >= 0, totals.passes >= 0
  claim counts.lead(totals) <= ranking.lead(failures, 0, totals.failures, totals.passes)
  claim ranking.lead(0, 0, totals.failures, totals.passes) == 0
}

// ## Tallying

spec fn failures_at(scratch: [Counts], id: SettingId) -> Int { scratch.get(id)?.failures else 0 }

// `seen` has each setting with a failure, once.
spec fn is_list_of_counted(seen: [SettingId], scratch: [Counts]) -> Bool {
  seen.all_distinct(id => id)
    and (every id in seen { id < scratch.size and scratch[id].failures > 0 })
    and every i, counts in scratch {
      counts.failures == 0 or any id in seen { id == i }
    }
}

// ## Settings and their ids

spec fn Catalog.is_in(self, id: SettingId, settings: Settings) -> Bool {
  id < @settings.size and any name, value in settings { @settings[id] == (name[..], value[..]) }
}

// `ids` are those of the recorded settings that are in the catalog.
spec fn Catalog.encodes(self, ids: [SettingId], recorded: Settings) -> Bool {
  ascends(ids) and every id: SettingId { ids.has(id) == @is_in(id, recorded) }
}

spec fn Catalog.encodes_each(self, encoded: [[SettingId]], runs: [Run]) -> Bool {
  encoded.size == runs.size and every at, ids in encoded { @encodes(ids, runs[at].settings) }
}

spec fn has_settings_of_failures(seen: Set<(Str, Str)>, runs: [Run]) -> Bool {
  every run in runs {
    if run.outcome is :fail {
      every name, value in run.settings { seen.has((name[..], value[..])) }
    }
  }
}
