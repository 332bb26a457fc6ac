// The limits on sizes and on a machine's requests. The numbers here are README's, so they aren't
// taken from the code.
import json
import server/rate
import server/scenarios { wait }
import ../main { with_server }
import ./helpers/calls { admin, register, submit, submit_all }
import ./helpers/routes { filtered_routes }

with main

// Returns a text of this many bytes, and about half as many characters.
fn text_of_size(bytes: Int) -> Text { "é".repeat(bytes / 2) + "x".repeat(bytes % 2) }

test "a test's name and a key are up to 200 bytes" {
  with_server(() => {
    (rig, longest, too_long) = (register("rig"), text_of_size(200), text_of_size(201))
    expect submit(rig, too_long, "pass", longest).status() == 400
    expect submit(rig, longest, "pass", too_long).status() == 400
    expect admin().get("/tests").int_at("items.size") == 0

    expect submit(rig, longest, "pass", longest).status() == 201
    expect admin().get("/runs?test={longest.percent_encode()}").text_at("items.0.key") == longest
    for path in filtered_routes {
      expect admin().get("{path}?test={longest.percent_encode()}").status() == 200
      expect admin().get("{path}?test={too_long.percent_encode()}").status() == 400
    }
  })
}

test "a setting's name is up to 64 bytes and its value 128, wherever they're sent" {
  with_server(() => {
    rig = register("rig")
    for (name_size, value_size, fits) in [(64, 128, true), (65, 128, false), (64, 129, false)] {
      (name, value) = ("n".repeat(name_size), text_of_size(value_size))
      run = json.object().put("test", "t").put("key", "a").put("outcome", "fail")
      setting = "{name}={value.percent_encode()}"
      statuses = [
        rig.post("/runs", run.object("settings", json.object().put(name, value)).finish()).status(),
        rig.put("/capabilities", json.object().put(name, [value]).finish()).status(),
        admin().get("/runs?test=t&setting={setting}").status(),
        admin().get("/closest-passes?test=t&setting={setting}").status(),
        admin().get("/explanations?test=t&without=1:{setting}").status(),
        admin().get("/experiments?first={setting}&second=a=b").status(),
      ]
      expect statuses == if fits { [201, 204, 200, 200, 200, 200] } else { [400; 6] }
    }
  })
}

test "a body is up to 64 KiB" {
  with_server(() => {
    rig = register("rig")
    for (client, method, path, body, accepted) in [
      (rig, "POST", "/runs", `{"test":"t","key":"a","outcome":"pass","settings":{}}`, 201),
      (rig, "PUT", "/capabilities", `{"cpu":["arm"]}`, 204),
      (admin(), "POST", "/accounts", `{"name":"pi","role":"machine"}`, 201),
    ] {
      expect client.call(method, path, body.pad_end(64 * 1024 + 1)).status() == 413
      expect client.call(method, path, body.pad_end(64 * 1024)).status() == accepted
    }
  })
}

test "ten explanations or closest passes are shown by default, and up to 100 can be asked for" {
  with_server(() => {
    failure = "fail " + List.filled_by(11, at => "s{at}=on").join(" ")
    lines = [failure] + List.filled_by(11, at => "pass s{at}=off")
    submit_all(lines.map(line => line[..]))
    for (path, list) in [("/explanations", "explanations"), ("/closest-passes", "passes")] {
      link = "{path}?test=generic/475"
      expect admin().get(link).int_at("{list}.size") == 10
      expect admin().get("{link}&limit=100").int_at("{list}.size") == 11
      expect admin().get("{link}&limit=101").status() == 400
    }
  })
}

test "a machine makes up to 200,000 requests in a day" with rate.Rates = rate.Meter.new() {
  set_time_limit(120s)
  with_server(() => {
    (rig, pi) = (register("rig"), register("pi"))

    // This stands in for rig's earlier requests. It only counts if the server has the same Rate.
    expect rate.spend(rate.Rate { name: "machine", n: 200_000, per: 24h }, "2", 199_998)
    expect submit(rig, "a", "pass").status() == 201
    expect rig.put("/capabilities", `{}`).status() == 204
    expect submit(rig, "b", "pass").status() == 429
    expect rig.put("/capabilities", `{}`).status() == 429
    expect submit(pi, "b", "pass").int_at("number") == 2

    wait(23h, jumps: 2)
    expect submit(rig, "b", "pass").status() == 429
    wait(1h + 1s, jumps: 2)
    expect submit(rig, "b", "pass").int_at("number") == 3
  })
}
