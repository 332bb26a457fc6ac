// Histories that several scenes start from.
import random
import server/scenarios { TestClient }
import ./calls { give_token, register, revoke_token, submit }

// Registers the machines a (2), b (3) and c (4), and returns them. Their runs of the test `t` have
// three causes of failure.
pub fn submit_mixed_causes() -> Map<Text, TestClient> {
  machines = Map.of(["a", "b", "c"], name => (Text(name), register(name)))
  for at, (name, run) in [
    ("a", "fail block_size=1024 compression=zstd cpu=x86"),
    ("b", "fail block_size=1024 compression=zstd cpu=arm"),
    ("a", "fail block_size=1024 compression=zstd cpu=x86"),
    ("b", "fail block_size=1024 compression=zstd cpu=x86"),
    ("b", "fail block_size=4096 compression=none cpu=arm"),
    ("b", "fail block_size=1024 compression=none cpu=arm"),
    ("a", "pass block_size=1024 compression=none cpu=x86"),
    ("a", "pass block_size=4096 compression=zstd cpu=x86"),
    ("a", "pass block_size=4096 compression=none cpu=x86"),
    ("a", "pass block_size=1024 cpu=x86"),
    ("a", "pass block_size=1024 compression=zstd cpu=x86"),
    ("c", "fail block_size=4096 compression=none cpu=x86"),
  ] {
    expect submit(machines[name], "run {at}", run, "t").int_at("number") == at + 1
  }

  machines
}

// Registers the machines a (2) and b (3), and returns a. b is broken, and has been retired.
pub fn submit_with_broken_machine() -> TestClient {
  (a, b) = (register("a"), register("b"))
  for at, run in ["fail cpu=x86", "pass cpu=x86", "pass cpu=x86", "fail cpu=arm", "fail cpu=arm"] {
    expect submit(if at < 3 { a } else { b }, "{at}", run, "t").status() == 201
  }

  revoke_token(3)
  a
}

// Registers the machines pi (2) and tower (3), and returns them. pi sends six runs of the test `t`,
// with the keys k1 to k6, and most of those leave a setting unrecorded.
pub fn submit_partly_recorded() -> (TestClient, TestClient) {
  (pi, tower) = (register("pi"), register("tower"))
  expect pi.put("/capabilities", `{"cpu":["arm"],"zip":["zstd","lzo"]}`).status() == 204
  expect tower.put("/capabilities", `{"cpu":["x86"],"zip":["lzo"]}`).status() == 204
  for at, run in [
    "fail cpu=arm zip=zstd",
    "fail cpu=arm zip=lzo os=6",
    "pass cpu=x86 zip=zstd",
    "pass cpu=arm",
    "pass cpu=x86 zip=zstd",
    "pass",
  ] {
    expect submit(pi, "k{at + 1}", run, "t").status() == 201
  }

  (pi, tower)
}

// Revokes or replaces some tokens of the machines 2 to 4, and keeps track of which have none.
pub fn change_tokens(edit retired: Set<Int>, edit rng: random.Rng) {
  for _ in 0..rng.below(6) {
    id = 2 + rng.below(3)
    if rng.below(2) == 0 {
      revoke_token(id)
      retired.add(id)
    } else {
      give_token(id)
      _ = retired.swap_remove(id)
    }
  }
}
