// GET /runs and GET /tests. test/long_ranges.py has the pages of a long range.
import ../main { with_server }
import ./helpers/calls { admin, register, submit, submit_all }
import ./helpers/replies { listed }

with main

test "runs are listed by outcome, settings and range" {
  with_server(() => {
    submit_all(["fail cpu=arm size=4096", "pass cpu=arm", "pass", "fail cpu=x86 size=4096"])
    _ = submit(register("pi"), "a", "fail cpu=arm", "btrfs/001")

    runs = "/runs?test=generic/475"
    expect listed(runs) == [1, 2, 3, 4]
    expect listed("{runs}&outcome=fail") == [1, 4]
    expect listed("{runs}&setting=cpu=arm") == [1, 2]
    expect listed("{runs}&setting=cpu=arm&setting=size=4096") == [1]
    expect listed("{runs}&from=2&through=3") == [2, 3]
    expect listed("{runs}&from=9") == []

    first = admin().get(runs)
    expect first.int_at("items.0.machine_id") == 2 and first.text_at("items.0.key") == "run 0"
    expect first.json_at("items.0.settings") == `{"cpu":"arm","size":"4096"}`

    expect admin().get("{runs}&setting=cpu").status() == 400
    expect admin().get("/runs?test=unknown").status() == 404
  })
}

test "tests are listed with how many runs they have" {
  with_server(() => {
    rig = register("rig")
    for key in ["a", "b", "a"] { _ = submit(rig, key, "pass") }
    _ = submit(rig, "a", "fail", "btrfs/001")
    expect admin().get("/tests").json_at("items")
      == `[{"name":"btrfs/001","run_count":1},{"name":"generic/475","run_count":2}]`
  })
}
