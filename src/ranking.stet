// Which combinations separate failures from passes best, and the best that a search has met so far.

pub data Counts { failures: Int = 0, passes: Int = 0 }

// The share of all failures that are selected, less the share of all passes. It's multiplied by
// both totals, so that comparing two of them is exact.
pub fn scaled_separation(selected: Counts, totals: Counts) -> Int {
  selected.failures * totals.passes - selected.passes * totals.failures
}

// A name with a value. Ids are in the order of their names, and then of their values.
pub type SettingId = u32

// Its settings are in ascending order.
pub data Candidate { settings: List<SettingId>, counts: Counts }

pub type Limit = Int where 1 <= it <= 100

// `best` has at most `limit` candidates, with the best first.
pub type Ranking { totals: Counts, limit: Limit, pub readonly best: List<Candidate> = [] }

pub fn Ranking.new(totals: Counts, limit: Limit) -> Ranking { Ranking { totals, limit } }

// Lower is better. The settings themselves break any tie that's left.
fn Ranking.rank(self, counts: Counts, size: Int) -> (Int, Int, Int) {
  (-scaled_separation(counts, @totals), size, -counts.failures)
}

// Returns false if no combination of `size` settings with these counts could be kept.
pub fn Ranking.may_keep(self, counts: Counts, size: Int) -> Bool {
  if scaled_separation(counts, @totals) <= 0 { return false }
  last = @best.get(@limit - 1) else return true
  @rank(counts, size) <= @rank(last.counts, last.settings.size)
}

// Keeps `new` if it's among the best, unless a simpler combination within it selects the same runs.
//
// Smaller combinations have to be offered first. A simpler form ranks above `new`, so it's then in
// `best` whenever `new` would be. It selects all of `new`'s runs, so equal counts mean the same
// runs.
pub fn Ranking.offer(edit self, take new: Candidate) {
  if not @may_keep(new.counts, new.settings.size) { return }
  at = @best.partition_point(kept => @is_before(kept, new))
  if at == @limit or @best[..at].any(kept => kept.is_simpler_form_of(new)) { return }

  @best.insert(at, new)
  @best.truncate(@limit)
}

fn Ranking.is_before(self, a: Candidate, b: Candidate) -> Bool {
  (@rank(a.counts, a.settings.size), a.settings[..])
    < (@rank(b.counts, b.settings.size), b.settings[..])
}

fn Candidate.is_simpler_form_of(self, other: Candidate) -> Bool {
  @counts == other.counts and @settings.all(id => other.settings.has(id))
}
