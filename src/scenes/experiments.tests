// GET /experiments.
import json
import ../main { with_server }
import ../links
import ../runs { Capabilities, Settings, Value }
import ../samples { settings_of }
import ./helpers/calls { admin, give_token, register, revoke_token, submit, submit_all }
import ./helpers/fixtures { submit_partly_recorded }
import ./helpers/replies { expect_to_refuse, report_at }
import ./helpers/routes { explanations }

with main

data Suggested is json.Json { id: Int, name: Text, only_first: Settings?, only_second: Settings? }

fn suggested_at(link: Str) -> List<Suggested> {
  json.parse(admin().get(link).body).at("machines").decode<List<Suggested>>()
}

test "rival explanations link to the machines that could tell them apart" {
  with_server(() => {
    submit_all(["fail cpu=arm zip=zstd", "pass cpu=x86 zip=none"])
    for (name, capabilities) in [
      ("pi", `{"cpu":["arm"],"zip":["zstd","none"]}`),
      ("fixed", `{"cpu":["arm"],"zip":["zstd"]}`),
      ("silent", `{"cpu":["arm"]}`),
      ("tower", `{"cpu":["x86"],"zip":["zstd"]}`),
    ] {
      expect register(name).put("/capabilities", capabilities).status() == 204
    }

    found = report_at(explanations).explanations
    expect found.size == 2 and found[0].experiments is none
    link = found[1].experiments else panic("a rival has a link")
    expect admin().get(link).json_at("machines")
      == `[{"id":3,"name":"pi","only_first":{"cpu":"arm","zip":"none"},"only_second":null},`
        + `{"id":6,"name":"tower","only_first":null,"only_second":{"zip":"zstd","cpu":"x86"}}]`

    revoke_token(3)
    expect admin().get(link).int_at("machines.size") == 1
    expect admin().get("/experiments?first=cpu=arm").status() == 400

    // The suggested run settles it.
    _ = submit(register("mac"), "trial", "pass cpu=arm zip=none")
    expect report_at(explanations).explanations.map(it => (it.settings, it.separation))
      == [(settings_of("zip=zstd"), 1.0), (settings_of("cpu=arm"), 0.5)]
  })
}

test "each rival's link sets it against the best explanation" {
  with_server(() => {
    _ = submit_partly_recorded()
    suggestions = report_at("/explanations?test=t").explanations[1..].map(rival => {
      suggested_at(rival.experiments else panic("a rival has a link"))
        .map(it => (it.name, it.only_first, it.only_second))
    })

    expect suggestions.size == 3 and suggestions[0].is_empty()
    expect suggestions[1] == [
      ("pi", settings_of("cpu=arm zip=zstd"), none),
      ("tower", none, settings_of("cpu=x86 zip=lzo")),
    ]
    expect suggestions[2] == [("pi", settings_of("cpu=arm zip=lzo"), none)]
  })
}

test "experiments take no filters" {
  with_server(() => {
    expect register("pi").put("/capabilities", `{"cpu":["arm","x86"]}`).status() == 204
    link = "/experiments?first=cpu=arm&second=cpu=x86"
    expect admin().get(link).int_at("machines.size") == 1
    expect_to_refuse("{link}&without_machine=2&without=1:cpu=arm", "without_machine")
  })
}

// ## Against trying every run

// Each machine lists one of these for `cpu`, and one for `zip`.
const offers: List<List<Text>?> = [none, [], ["0"], ["1"], ["0", "1"], ["2", "0"]]

// Every run that such a machine can try, including those that leave a setting unrecorded.
fn possible_runs(capabilities: Capabilities) -> List<Settings> {
  var found: List<Settings> = [Settings()]
  for name in ["cpu", "zip"] {
    for run in copy found {
      for value in capabilities.get(name) else [] {
        var longer = copy run
        longer[name] = value
        found.push(longer)
      }
    }
  }

  found
}

fn is_trial(run: Settings, matched: Settings, other: Settings) -> Bool {
  matched.all((name, value) => run.get(name) == value)
    and other.any((name, value) => run.has(name) and run[name] != value)
}

test "the machines that are suggested agree with trying every run on every machine" {
  set_time_limit(120s)
  with_server(() => {
    var active = Map<Text, Capabilities>()
    _ = register("ann", :maintainer)
    for at in 0..offers.size * offers.size {
      // The padding spreads the machines over several of the database's batches.
      var capabilities = Capabilities()
      capabilities["padding"] = List.filled(50, Value("x".repeat(128)))
      if offers[at / offers.size] is some(values) {
        capabilities["cpu"] = values.map(it => Value(it))
      }

      if offers[at % offers.size] is some(values) {
        capabilities["zip"] = values.map(it => Value(it))
      }

      machine = register("rig {at}")
      expect machine.put("/capabilities", `{"cpu":["0","1"],"zip":["0","1"]}`).status() == 204
      expect machine.put("/capabilities", json.encode(capabilities)).status() == 204
      active["rig {at}"] = capabilities

      // Some are retired, and some of those are given a new token.
      if at % 4 == 0 { revoke_token(at + 3) }
      if at % 8 == 0 { give_token(at + 3) }
      if at % 8 == 4 { active.retain((name, _) => name != "rig {at}") }
    }

    rivals = ["cpu=0", "cpu=1", "zip=0", "cpu=0 zip=0", "cpu=1 zip=0"].map(it => settings_of(it))
    for first in rivals {
      for second in rivals {
        suggested = suggested_at(links.to_experiments(first, second))
        expect suggested.map(machine => machine.name) == active.keys().filter(name => {
          possible_runs(active[name])
            .any(run => is_trial(run, first, second) or is_trial(run, second, first))
        })

        for machine in suggested {
          expect machine.name == "rig {machine.id - 3}"
          possible = possible_runs(active[machine.name])
          for (shown, matched, other) in [
            (machine.only_first, first, second),
            (machine.only_second, second, first),
          ] {
            trials = possible.filter(run => is_trial(run, matched, other))
            expect if shown is some(run) { trials.has(run) } else { trials.is_empty() }
          }
        }
      }
    }
  })
}
