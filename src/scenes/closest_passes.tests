// GET /closest-passes.
import json
import ../closest { ClosePass }
import ../main { with_server }
import ./helpers/calls { admin, register, submit, submit_all }
import ./helpers/fixtures { submit_partly_recorded }
import ./helpers/replies { closest_at, report_at }
import ./helpers/routes { explanations }

with main

test "an explanation links to the closest passes, and how each differs from a failure" {
  with_server(() => {
    submit_all([
      "fail cpu=arm zip=zstd os=6",
      "pass cpu=x86 zip=zstd ram=8",
      "pass cpu=x86 zip=none",
    ])
    link = report_at(explanations).explanations[0].closest_passes
    expect admin().get(link).int_at("passes.size") == 2

    reply = admin().get("{link}&limit=1")
    expect reply.int_at("passes.size") == 1 and reply.int_at("passes.0.number") == 2
    expect reply.int_at("passes.0.closest_failure") == 1
    expect reply.json_at("passes.0.differences")
      == `{"os":{"failure":"6","pass":null},"cpu":{"failure":"arm","pass":"x86"},`
        + `"ram":{"failure":null,"pass":"8"}}`
  })
}

test "the closest passes keep to the combination and the range that were asked for" {
  with_server(() => {
    submit_all([
      "fail cpu=arm zip=on os=5",
      "fail cpu=arm zip=off os=6",
      "pass cpu=x86 zip=on os=5",
      "pass cpu=x86 zip=off os=6",
    ])
    _ = submit(register("pi"), "a", "pass cpu=arm zip=on os=5", "btrfs/001")

    link = "/closest-passes?test=generic/475"
    expect closest_at(link) == [(4, 2), (3, 1)]
    expect closest_at("{link}&setting=cpu=arm&setting=zip=on") == [(3, 1), (4, 1)]
    expect closest_at("{link}&setting=zip=on&setting=os=6") == []
    expect closest_at("{link}&from=2&through=3") == [(3, 2)]
  })
}

test "a setting that a pass didn't record isn't shared, and is a difference" {
  with_server(() => {
    _ = submit_partly_recorded()
    reply = admin().get("/closest-passes?test=t")
    passes = json.parse(reply.body).at("passes").decode<List<ClosePass>>()
    expect passes.map(it => (it.number, it.mean_shared, it.closest_failure))
      == [(4, 1.0, 2), (5, 0.5, 1), (6, 0.0, 2)]
    expect reply.json_at("passes.0.differences")
      == `{"os":{"failure":"6","pass":null},"zip":{"failure":"lzo","pass":null}}`
  })
}
