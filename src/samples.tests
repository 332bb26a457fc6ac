// Runs for tests, either written out or generated.
import ./runs { Outcome, Run, Settings }

// Reads a text such as "cpu=arm size=4096".
pub fn settings_of(text: Str) -> Settings {
  var settings = Settings()
  for word in text.words() {
    (name, value) = word.cut('=')
    settings[name] = value else panic("a setting has no value")
  }

  settings
}

// Reads lines such as "fail cpu=arm size=4096", and numbers them from 1.
pub fn runs_of(lines: [Str]) -> List<Run> {
  List.filled_by(lines.size, at => {
    (word, settings) = lines[at].cut(' ')
    outcome = Outcome.from_name(word) else panic("a run has no outcome")
    Run { number: at + 1, outcome, settings: settings_of(settings else "") }
  })
}
