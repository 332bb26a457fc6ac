// Runs for tests, either written out or generated.
import random
import ./runs { Outcome, Run, Settings }

// Reads a text such as "cpu=arm size=4096".
pub fn settings_of(text: Str) -> Settings {
  var settings = Settings()
  for word in text.words() {
    (name, value) = word.cut('=')
    settings[name] = value else panic("a setting has no value")
  }

  settings
}

// Reads lines such as "fail cpu=arm size=4096", and numbers them from 1.
pub fn runs_of(lines: [Str]) -> List<Run> {
  List.filled_by(lines.size, at => {
    (word, settings) = lines[at].cut(' ')
    outcome = Outcome.from_name(word) else panic("a run has no outcome")
    Run { number: at + 1, outcome, settings: settings_of(settings else "") }
  })
}

// Returns up to 40 runs over five names. They're drawn so that settings often go together, are
// often unrecorded, and often tie.
pub fn random_runs(seed: u64) -> List<Run> {
  var rng = random.new(seed), runs = List<Run>()
  for number in 1..=rng.below(41) {
    var settings = Settings()
    if not runs.is_empty() and rng.below(3) == 0 { settings = runs[rng.below(runs.size)].settings }
    for name in ["e", "a", "d", "b", "c"] {
      if not settings.has(name) and rng.below(4) > 0 { settings[name] = "{rng.below(2)}" }
    }

    runs.push(Run { number, outcome: if rng.below(2) == 0 { :fail } else { :pass }, settings })
  }

  runs
}
