// Runs for tests, either written out or generated.
import random
import ./runs { Outcome, Run, Settings }

// Reads a text such as "cpu=arm size=4096".
pub fn settings_of(text: Str) -> Settings {
  var settings = Settings()
  for word in text.words() {
    (name, value) = word.cut('=')
    settings[name] = value else panic("a setting has no value")
  }

  settings
}

// Reads lines such as "fail cpu=arm size=4096", and numbers them from 1.
pub fn runs_of(lines: [Str]) -> List<Run> {
  List.filled_by(lines.size, at => {
    (word, settings) = lines[at].cut(' ')
    outcome = Outcome.from_name(word) else panic("a run has no outcome")
    Run { number: at + 1, machine_id: 2, outcome, settings: settings_of(settings else "") }
  })
}

// Writes a run as `runs_of` reads it.
pub fn line_of(run: Run) -> Text {
  "{run.outcome.name} " + run.settings.map((name, value) => "{name}={value}").join(" ")
}

// The ids of the first three machines that are registered.
fn random_machine(edit rng: random.Rng) -> Int { 2 + rng.below(3) }

// Returns up to 40 runs over five names. They're drawn so that settings often go together, are
// often unrecorded, and often tie.
pub fn random_runs(seed: u64) -> List<Run> {
  var rng = random.new(seed), runs = List<Run>()
  for number in 1..=rng.below(41) {
    var settings = Settings()
    if not runs.is_empty() and rng.below(3) == 0 { settings = runs[rng.below(runs.size)].settings }
    for name in ["e", "a", "d", "b", "c"] {
      if not settings.has(name) and rng.below(4) > 0 { settings[name] = "{rng.below(2)}" }
    }

    outcome: Outcome = if rng.below(2) == 0 { :fail } else { :pass }
    runs.push(Run { number, machine_id: random_machine(edit rng), outcome, settings })
  }

  runs
}

// Some of these begin with others, or sort differently as bytes than as words or numbers.
const awkward_names: List<Text> = [
  "block", "block.size", "block-size", "Zip", "zip", "10", "9", "_",
]

const awkward_values: List<Text> = ["4k", "4096", "4", "ARM", "arm", "é", "a=b", "size=4k", " "]

// Returns up to 150 runs over up to seven names, each with up to five values. A few settings cause
// the failures, with some noise, so failures may be rare or common and the search can skip a lot.
pub fn runs_with_a_cause(seed: u64) -> List<Run> {
  var rng = random.new(seed), names = copy awkward_names, values = Map<Text, List<Text>>()
  rng.shuffle(edit names)
  for name in names.first_items(3 + rng.below(5)) {
    var shuffled = copy awkward_values
    rng.shuffle(edit shuffled)
    values[name] = shuffled.first_items(1 + rng.below(5))
  }

  causes = copy names.first_items(1 + rng.below(3))
  (noise_percent, unrecorded_percent) = ([0, 3, 30][rng.below(3)], [0, 10, 50][rng.below(3)])
  var runs = List<Run>()
  for number in 1..=rng.below(151) {
    // It leans to the first value, so that a cause of three settings comes up.
    actual = Map.of(values.keys(), name => {
      (name, values[name][rng.below(2) * rng.below(values[name].size)])
    })

    is_caused = causes.all(name => actual[name] == values[name][0])
    has_failed = is_caused != (rng.below(100) < noise_percent)
    var settings = Settings()
    rng.shuffle(edit names)
    for name in names {
      if actual.has(name) and rng.below(100) >= unrecorded_percent { settings[name] = actual[name] }
    }

    outcome: Outcome = if has_failed { :fail } else { :pass }
    runs.push(Run { number, machine_id: random_machine(edit rng), outcome, settings })
  }

  runs
}
