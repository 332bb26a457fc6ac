// What a machine can reach or learn, on every route.
import json
import server/access_test { Customer }
import server/scenarios { anonymous }
import server/two_worlds
import ../main { with_server }
import ./helpers/calls { admin, register, submit }
import ./helpers/routes { filtered_routes }

with main

fn set_up_volunteer(name: Str) -> Customer {
  machine = register(name)
  _ = machine.put("/capabilities", json.object().put("cpu", ["{name} cpu", "arm"]).finish())
  _ = submit(machine, "{name} 1", "fail cpu={name} {name}=on")
  _ = submit(machine, "{name} 2", "pass cpu=arm")

  // The access test makes a second `setting` by varying the volunteer's name in the first. So that
  // has to be in the setting's name, since two values for one name are refused.
  for path in ["/runs", "/closest-passes"] {
    expect admin().get("{path}?test=generic/475&setting={name}=on&setting=cpu={name}").status()
      == 200
  }

  for path in filtered_routes {
    expect admin().get("{path}?test=generic/475&without=1:{name}=off&without=1:cpu={name}").status()
      == 200
  }

  Customer {
    people: [machine],
    staff: [admin()],
    staff_only: [
      "/accounts/*", "/tests", "GET /runs", "/explanations", "/closest-passes", "/causes",
      "/experiments",
    ],
  }
}

// This finds each route by itself, including any that's added later.
test "a machine can't see or change what isn't its own" {
  set_time_limit(5m)

  // Every machine's runs of a test are numbered together.
  access_test.run(with_server, set_up_volunteer, [
    :shared_reply("POST /runs"),
    :shared_table("test"),
  ])
}

// A machine learns how many runs a test has from its own run's number, and nothing else about them.
test "a machine can't tell what another one reported" {
  set_time_limit(5m)
  two_worlds.run(with_server, worlds => {
    (rig, pi) = (register("rig"), register("pi"))
    _ = worlds.secretly_either(
      owner: admin(),
      outsiders: [pi, anonymous()],
      () => submit(rig, "a", "fail cpu=arm"),
      () => submit(rig, "a", "pass cpu=x86 zip=none"),
    )

    // It uses the same key, and then uses it again for the same result and for another.
    for run in ["fail cpu=arm", "fail cpu=arm", "pass cpu=arm"] { _ = submit(pi, "a", run) }
    worlds.also_get([
      "/runs?test=generic/475",
      "/explanations?test=generic/475",
      "/closest-passes?test=generic/475",
      "/causes?test=generic/475&min_failures=1",
    ])
  })
}
