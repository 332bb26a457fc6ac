// Which combinations separate failures from passes best, and the best that a search has met so far.

pub data Counts { failures: Int = 0, passes: Int = 0 }

// The share of all failures that are selected, less the share of all passes. It's multiplied by
// both totals, so that comparing two of them is exact.
pub fn scaled_separation(selected: Counts, totals: Counts) -> Int {
  claim result == selected.lead(totals)

  selected.failures * totals.passes - selected.passes * totals.failures
}

// The same for claims, in exact arithmetic.
pub spec fn lead(failures: Int, passes: Int, all_failures: Int, all_passes: Int) -> Int {
  opaque
  failures * all_passes - passes * all_failures
}

// A name with a value. Ids are in the order of their names, and then of their values.
pub type SettingId = u32

// Its settings are in ascending order.
pub data Candidate { settings: List<SettingId>, counts: Counts }

pub type Limit = Int where 1 <= it <= 100

// `best` has at most `limit` candidates, with the best first.
pub type Ranking {
  pub readonly totals: Counts,
  pub readonly limit: Limit,
  pub readonly best: List<Candidate> = [],
}
  claim @best.size <= @limit
  claim every kept in @best { kept.counts.lead(@totals) > 0 }
  claim every j in 0..@best.size {
    every i in 0..j { @best[i].is_as_good_as(@best[j], @totals) }
  }
  claim every j in 0..@best.size {
    every i in 0..j {
      not (@best[i].stands_for(@best[j]) and @best[j].stands_for(@best[i]))
    }
  }
  claim every kept in @best {
    every form in @best {
      if form.stands_for(kept) { form.settings.size == kept.settings.size }
    }
  }

pub spec fn Counts.lead(self, totals: Counts) -> Int {
  lead(@failures, @passes, totals.failures, totals.passes)
}

pub spec fn Candidate.is_as_good_as(self, other: Candidate, totals: Counts) -> Bool {
  (@counts.lead(totals), other.settings.size, @counts.failures)
    >= (other.counts.lead(totals), @settings.size, other.counts.failures)
}

// It's `other`, or a simpler form of it.
pub spec fn Candidate.stands_for(self, other: Candidate) -> Bool {
  @counts == other.counts
    and @settings.size <= other.settings.size
    and every id in @settings { other.settings.has(id) }
}

// It separates nothing, or the ranking is full of others that are as good.
pub spec fn Ranking.outranks(self, candidate: Candidate) -> Bool {
  candidate.counts.lead(@totals) <= 0
    or (@best.size == @limit and @best[@limit - 1].is_as_good_as(candidate, @totals))
}

// Nothing is lost if this candidate is never offered again.
pub spec fn Ranking.covers(self, candidate: Candidate) -> Bool {
  @outranks(candidate) or any kept in @best { kept.stands_for(candidate) }
}

pub fn Ranking.new(totals: Counts, limit: Limit) -> Ranking { Ranking { totals, limit } }

// Lower is better. The settings themselves break any tie that's left.
fn Ranking.rank(self, counts: Counts, size: Int) -> (Int, Int, Int) {
  (-scaled_separation(counts, @totals), size, -counts.failures)
}

// No candidate with a lower lead could be kept.
pub fn Ranking.least_lead(self) -> Int {
  claim every other: Candidate {
    if other.counts.lead(@totals) < result { @outranks(other) }
  }

  last = @best.get(@limit - 1) else return 1
  scaled_separation(last.counts, @totals)
}

// Returns false if no combination of `size` settings that begins with `start` and has these counts
// could be kept. Millions can tie with the last one kept, and `start` rules most of those out.
pub fn Ranking.may_keep(self, start: [SettingId], counts: Counts, size: Int) -> Bool {
  claim if result { counts.lead(@totals) > 0 }
  claim every other: Candidate {
    if not result
        and other.settings.size == size
        and other.counts.failures <= counts.failures
        and other.counts.lead(@totals) <= counts.lead(@totals) {
      @outranks(other)
    }
  }

  if scaled_separation(counts, @totals) <= 0 { return false }
  last = @best.get(@limit - 1) else return true
  (@rank(counts, size), start) <= (@rank(last.counts, last.settings.size), last.settings[..])
}

// Keeps `new` if it's among the best, unless a simpler combination within it selects the same runs.
//
// Smaller combinations have to be offered first. A simpler form ranks above `new`, so it's then in
// `best` whenever `new` would be. It selects all of `new`'s runs, so equal counts mean the same
// runs.
pub fn Ranking.offer(edit self, take new: Candidate) {
  proved require every kept in @best { kept.settings.size <= new.settings.size }
  claim @covers(old new)
  claim every other: Candidate {
    if (old self).covers(other) { @covers(other) }
  }

  claim every kept in @best { kept == old new or (old @best).has(kept) }

  if not @may_keep(new.settings, new.counts, new.settings.size) { return }
  at = @best.partition_point(kept => @is_before(kept, new))
  prove every i in 0..at { @best[i].is_as_good_as(new, @totals) }
  prove every i in at..@best.size { new.is_as_good_as(@best[i], @totals) }
  if at == @limit or @best.any(kept => kept.is_form_of(new)) { return }

  @best.insert(at, new)
  @best.truncate(@limit)
}

fn Ranking.is_before(self, a: Candidate, b: Candidate) -> Bool {
  claim if result { a.is_as_good_as(b, @totals) } else { b.is_as_good_as(a, @totals) }

  (@rank(a.counts, a.settings.size), a.settings[..])
    < (@rank(b.counts, b.settings.size), b.settings[..])
}

fn Candidate.is_form_of(self, other: Candidate) -> Bool {
  claim result == @stands_for(other)

  @counts == other.counts
    and @settings.size <= other.settings.size
    and @settings.all(id => other.settings.has(id))
}
