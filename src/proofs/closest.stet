// The terms and lemmas for the proof that no closer pass is left out.
part of closest

spec fn is_descending(scored: [Scored]) -> Bool {
  every j in 0..scored.size {
    every i in 0..j { scored[i].shared >= scored[j].shared }
  }
}

spec fn has_no_repeat(scored: [Scored]) -> Bool {
  every j in 0..scored.size {
    every i in 0..j {
      scored[i].shared != scored[j].shared or scored[i].pass.settings != scored[j].pass.settings
    }
  }
}

spec fn count_with(failures: [read Run], name: Name, value: Value) -> Int {
  failures.count(failure => failure.settings.get(name) == value)
}

// Counting by setting gives the same total as counting by failure.
proof fn counts_add_up_to_overlap(pass: Settings, failures: [read Run]) {
  claim pass.entry_list().sum(entry => count_with(failures, entry.key, entry.value))
    == total_overlap(pass, failures)

  if failures.size > 0 {
    counts_add_up_to_overlap(pass, failures[..failures.size - 1])
  }
}

proof fn equal_settings_are_as_close(a: Settings, b: Settings, failures: [read Run]) {
  claim if a == b { total_overlap(a, failures) == total_overlap(b, failures) }

  if a == b { permutation_of_equal_maps(a, b) }
}

proof fn overlap_is_at_most_its_mirror(a: Settings, b: Settings) {
  claim overlap(a, b) <= overlap(b, a)

  spec in_a = a.entry_list().filter(entry => b.get(entry.key) == entry.value)
  spec in_b = b.entry_list().filter(entry => a.get(entry.key) == entry.value)
  pigeonhole(in_a, entry => entry.key, in_b.map(entry => entry.key))
}
