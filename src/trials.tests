import json
import ./samples { settings_of }

fn planned(matched: Str, other: Str) -> Settings? {
  able = json.decode<Capabilities>(`{"cpu":["arm"],"zip":["zstd","none"],"size":["1k","4k"]}`)
  plan(able, settings_of(matched), settings_of(other))
}

test "a trial gives one of the other explanation's settings a different value" {
  expect planned("cpu=arm", "zip=zstd") == settings_of("cpu=arm zip=none")
  expect planned("zip=zstd", "zip=zstd size=1k") == settings_of("zip=zstd size=4k")
  expect planned("size=1k", "size=4k zip=zstd") == settings_of("size=1k")
  expect planned("zip=zstd", "cpu=x86") == settings_of("zip=zstd cpu=arm")
}

test "there's no trial unless the machine can match one and rule out the other" {
  expect planned("cpu=x86", "zip=zstd") is none
  expect planned("zip=zstd", "cpu=arm") is none
  expect planned("zip=zstd", "os=6") is none
  expect planned("zip=zstd size=1k", "zip=zstd") is none
  expect planned("zip=zstd", "zip=zstd") is none
}
