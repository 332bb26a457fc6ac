// Machines submit the results of their runs.
import error
import json { Json }
import sql { Row }
import server/db { Tx }
import server/http
import server/row
import server/verbs { Verbs }
import ./access { Identity, Machine }
import ./runs { Outcome, Settings, TestName, max_settings }

pub fn add_routes(edit router: http.Router<Identity>) { router.change("POST /runs", submit) }

// The machine's own name for a run, by which a repeat is recognized.
type RunKey = Text where 1 <= it.size <= 200, "must be 1 to 200 bytes"

type RecordedSettings = Settings where it.size <= max_settings, "must have at most 64 settings"

data NewRun is Json { test: TestName, key: RunKey, outcome: Outcome, settings: RecordedSettings }
data Test is Row { id: Int, run_count: Int }
data Earlier is Row { number: Int, outcome: Outcome, settings: json.AsText<Settings> }

fn submit(machine: Machine, edit tx: Tx, new: NewRun) -> http.Response {
  (tests, runs) = (access.tests_to_add_to(machine), access.own_runs(machine))

  // This locks the test's row until the commit. So a twin of this request finds our run, and runs
  // are committed in the order of their numbers, with no gaps.
  test = row.required(tx.execute_one<Test>("""
    insert into {tests} (name) values ({new.test})
    on conflict (name) do update set run_count = test.run_count returning *
    """))

  found = tx.one<Earlier>("select * from {runs} where test_id = {test.id} and key = {new.key}")
  if found is some(earlier) {
    if earlier.outcome != new.outcome or earlier.settings.value != new.settings {
      fail error.conflict("That key was used for a different result.", code: "key_reused")
    }

    return receipt(200, earlier.number)
  }

  number = test.run_count + 1
  tx.must_change("update {tests} set run_count = {number} where id = {test.id}")
  tx.execute("""
    insert into {runs} (test_id, number, key, outcome, settings)
    values ({test.id}, {number}, {new.key}, {new.outcome}, {json.AsText<Settings>(new.settings)})
    """)
  receipt(201, number)
}

fn receipt(status: u16, number: Int) -> http.Response {
  http.json(status, json.object().put("number", number).finish())
}
