// POST /runs.
import error
import tasks
import server/db
import server/scenarios { anonymous, kill, set_peer, start, wait }
import server/test_db
import ../main { with_server }
import ./helpers/calls { admin, register, submit, submit_all }
import ./helpers/fixtures { submit_partly_recorded }
import ./helpers/replies { listed }
import ./helpers/routes { explanations }

with main

test "only a machine submits runs" {
  with_server(() => {
    expect submit(register("rig"), "a", "pass").status() == 201
    expect submit(admin(), "a", "pass").status() == 403
    expect submit(anonymous(), "a", "pass").status() == 401
  })
}

test "a result that's sent again is the same run, and can't be changed" {
  with_server(() => {
    rig = register("rig")
    expect submit(rig, "a", "fail cpu=arm size=4096").body == `{"number":1}`
    kill()
    start([])

    again = submit(rig, "a", "fail size=4096 cpu=arm")
    expect again.status() == 200 and again.int_at("number") == 1
    expect submit(rig, "a", "pass cpu=arm size=4096").text_at("code") == "key_reused"
    expect submit(rig, "a", "fail cpu=arm").status() == 409
    expect submit(rig, "b", "fail cpu=arm size=4096").int_at("number") == 2
  })
}

test "a key belongs to one machine and one test" {
  with_server(() => {
    (rig, pi) = (register("rig"), register("pi"))
    expect submit(rig, "a", "pass").int_at("number") == 1
    expect submit(pi, "a", "fail").int_at("number") == 2
    expect submit(rig, "a", "fail", "generic/001").int_at("number") == 1
  })
}

test "a key is reused only if its own machine sends it with another result" {
  with_server(() => {
    (pi, tower) = submit_partly_recorded()
    again = submit(pi, "k1", "fail zip=zstd cpu=arm", "t")
    expect (again.status(), again.int_at("number")) == (200, 1)
    changed = submit(pi, "k1", "fail cpu=arm", "t")
    expect (changed.status(), changed.text_at("code")) == (409, "key_reused")
    other = submit(tower, "k1", "pass", "t")
    expect (other.status(), other.int_at("number")) == (201, 7)
  })
}

test "a malformed run is refused" {
  with_server(() => {
    rig = register("rig")
    for settings in [
      `{"cpu":""}`,
      `{"cpu":null}`,
      `{"size":4096}`,
      `{"a=b":"c"}`,
      `{"cpu":"a\u0000"}`,
      `{"cpu":"arm","cpu":"x86"}`,
    ] {
      body = `{"test":"t","key":"a","outcome":"pass","settings":` + settings + "}"
      expect rig.post("/runs", body).status() == 400
    }

    expect submit(rig, "a", "skip").status() == 400
    expect submit(rig, "", "pass").status() == 400
    expect submit(rig, "a", "pass", "").status() == 400

    most = List.filled_by(64, i => "s{i}=on").join(" ")
    expect submit(rig, "a", "pass {most} extra=on").status() == 400
    expect submit(rig, "a", "pass {most}").int_at("number") == 1
  })
}

test "runs that arrive at once get a number each, and twins share one" {
  with_server(() => {
    machines = [register("rig"), register("pi")]
    replies =
      simulate(only: [], () => tasks.map_index(4, i => submit(machines[i % 2], "a", "pass")))
    expect replies.map(reply => reply.status()).sorted() == [200, 200, 201, 201]
    numbers = replies.map(reply => reply.int_at("number"))
    expect numbers == [1, 2, 1, 2] or numbers == [2, 1, 2, 1]
  })
}

test "a retry after a fault doesn't count a run twice or skip a number" {
  with_server(() => {
    rig = register("rig")
    _ = simulate(() => submit(rig, "a", "fail cpu=arm"))
    expect submit(rig, "a", "fail cpu=arm").int_at("number") == 1
    expect submit(rig, "b", "fail cpu=arm").int_at("number") == 2
  })
}

test "while the database is down, nobody is told that their token or their test is unknown" {
  set_time_limit(120s)
  with_server(() => {
    rig = register("rig")
    expect submit(rig, "a", "fail").status() == 201

    set_peer("sql", :down)
    expect submit(rig, "b", "pass").status() == 503
    for path in [explanations, "/runs?test=generic/475", "/experiments?first=a=1&second=b=1"] {
      expect admin().get(path).status() == 503
    }

    set_peer("sql", :ok)
    wait(1m)
    expect submit(rig, "b", "pass").int_at("number") == 2
  })
}

test "the database refuses to change or delete a run" {
  with_server(() => {
    submit_all(["fail cpu=arm"])
    with db.Pool = db.new_pool(), db.Db = test_db.of_scene() {
      expect db.execute("update run set outcome = 'pass'") fails error.Error {
        reason: "it broke the rule run_is_never_changed",
        ..,
      }

      expect db.execute("delete from run") fails error.Error {
        reason: "it broke the rule run_is_never_deleted",
        ..,
      }
    }

    expect listed("/runs?test=generic/475&outcome=fail") == [1]
  })
}
