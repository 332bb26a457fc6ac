# Reviews

## 2027-01-08, at 247ab96
One bug, which only shows on a very long history. No wrong count, lost run or leak was found.

### Bug: a count's link gets 504, although its report was answered
**Input.** The test `wide` has 2,000,000 runs, which is ten days of one machine at its daily limit. Each has 64 settings, about 3.5 KB in all. Every thousandth run has `cpu=x86`, and the rest are a flood of failures with `cpu=arm`. On a fresh database, register two machines (2 and 3), and put the runs in with psql, since that's quicker than sending them:

```sql
insert into test (name, run_count) values ('wide', 2000000);
with base as materialized (
  select jsonb_object_agg('CONFIG_OPTION_' || upper(left(md5(i::text), 8)), md5((i * 7)::text)) options
  from generate_series(1, 62) i)
insert into run (test_id, number, machine_id, key, outcome, settings)
select (select id from test where name = 'wide'), n, case when n % 1000 = 0 then 2 else 3 end, n,
  case when n % 1000 <> 0 or n % 4000 = 0 then 'fail' else 'pass' end,
  options || jsonb_build_object(
    'block_size', case when n % 4000 = 0 then '1024' else '4096' end,
    'cpu', case when n % 1000 = 0 then 'x86' else 'arm' end)
from base, generate_series(1, 2000000) n;
vacuum analyze run;
```

Ask for `/explanations?test=wide&without=1:cpu=arm`. It gets 200 after 40 to 66 seconds, with 500 failures. Then follow that count's link, `/runs?test=wide&from=1&through=2000000&without=1:cpu=arm&outcome=fail`.

**The right answer** is those 500 runs. SPEC.md says that every reported count equals the number of runs that can be listed for it, and rule 1 in NOTES.md says that every link works. README.md allows a test any number of runs, and doesn't count the dropped ones toward the 20,000.

**What it did.** The link got 504, "the request took too long", after 30 seconds, three times out of three, with no other request under way.

The size that it takes depends on the computer. On four cores, the link took 12 seconds with 600,000 runs, and failed once in three tries with 1,200,000. With `&limit=100` added, its first page came in 8 seconds. Dropping the same flood with `without_retired=true` gave a report and a link in under 2 seconds each.

### For the owner to decide
- **A misspelled filter is ignored without a word.** `without-retired=true` and `without_machine[]=2` get 200 with every run counted, so a broken machine's failures are still in the report. Should an unknown parameter get 400, as an unknown field in a body does?
- **A removed maintainer can still send results as a machine that they registered,** if they kept its token. Such a run got 201. README.md warns of it, but `/accounts` doesn't show who got a machine's token, so it can't tell you which to replace.
- **Bringing a machine back also brings back its bad runs.** Once a repaired machine has a new token, `without_retired=true` counts its old failures again, as the ticket asks. To keep them out, it has to be registered as a new machine. Should README.md say so?

These gaps are as NOTES.md describes them, and you've accepted them: a gap in the run numbers gets 500, a restart clears the daily limit, and `/healthz` says ok while the database is down.

### What was tried, and was right
All of it ran against the built program and Postgres 15.
- Reports, causes and closest passes against a brute-force model, on 300 random tests with many ties, ranges, every filter, and machines being retired and brought back. Their 16,362 count links were followed after later retirements and a restart.
- About 550 odd texts as a test's name, a key and a value, through every kind of link. Also malformed bodies, and parameters that were empty, repeated or at the edge of 64 bits.
- Two copies for a minute, with repeated submissions, 3,000 retirements, reports, and three `kill -9`s. No accepted run was lost or doubled, and each link listed as many runs as were counted.
- A stranger, a machine on the maintainers' routes, and revoked tokens.
- Eight analyses at once of 20,000 runs of the largest size, 2,000,000 small runs with each filter, 600,000 retired machines, 15,000 machines that each list 8,000 values, and the daily limit at its edge.
