# Reviews

## 2027-01-08, at 247ab96
One bug, which only shows on a very long history. No wrong count, lost run or leak was found.

### Bug: a count's link gets 504, although its report was answered
**Input.** The test `wide` has 2,000,000 runs, which is ten days of one machine at its daily limit. Each has 64 settings, about 3.5 KB in all. Every thousandth run has `cpu=x86`, and the rest are a flood of failures with `cpu=arm`. On a fresh database, register two machines (2 and 3), and put the runs in with psql, since that's quicker than sending them:

```sql
insert into test (name, run_count) values ('wide', 2000000);
with base as materialized (
  select jsonb_object_agg('CONFIG_OPTION_' || upper(left(md5(i::text), 8)), md5((i * 7)::text)) options
  from generate_series(1, 62) i)
insert into run (test_id, number, machine_id, key, outcome, settings)
select (select id from test where name = 'wide'), n, case when n % 1000 = 0 then 2 else 3 end, n,
  case when n % 1000 <> 0 or n % 4000 = 0 then 'fail' else 'pass' end,
  options || jsonb_build_object(
    'block_size', case when n % 4000 = 0 then '1024' else '4096' end,
    'cpu', case when n % 1000 = 0 then 'x86' else 'arm' end)
from base, generate_series(1, 2000000) n;
vacuum analyze run;
```

Ask for `/explanations?test=wide&without=1:cpu=arm`. It gets 200 after 40 to 66 seconds, with 500 failures. Then follow that count's link, `/runs?test=wide&from=1&through=2000000&without=1:cpu=arm&outcome=fail`.

**The right answer** is those 500 runs. SPEC.md says that every reported count equals the number of runs that can be listed for it, and rule 1 in NOTES.md says that every link works. README.md allows a test any number of runs, and doesn't count the dropped ones toward the 20,000.

**What it did.** The link got 504, "the request took too long", after 30 seconds, three times out of three, with no other request under way.

The size that it takes depends on the computer. On four cores, the link took 12 seconds with 600,000 runs, and failed once in three tries with 1,200,000. With `&limit=100` added, its first page came in 8 seconds. Dropping the same flood with `without_retired=true` gave a report and a link in under 2 seconds each.

### For the owner to decide
- **A misspelled filter is ignored without a word.** `without-retired=true` and `without_machine[]=2` get 200 with every run counted, so a broken machine's failures are still in the report. Should an unknown parameter get 400, as an unknown field in a body does?
- **A removed maintainer can still send results as a machine that they registered,** if they kept its token. Such a run got 201. README.md warns of it, but `/accounts` doesn't show who got a machine's token, so it can't tell you which to replace.
- **Bringing a machine back also brings back its bad runs.** Once a repaired machine has a new token, `without_retired=true` counts its old failures again, as the ticket asks. To keep them out, it has to be registered as a new machine. Should README.md say so?

These gaps are as NOTES.md describes them, and you've accepted them: a gap in the run numbers gets 500, a restart clears the daily limit, and `/healthz` says ok while the database is down.

### What was tried, and was right
All of it ran against the built program and Postgres 15.
- Reports, causes and closest passes against a brute-force model, on 300 random tests with many ties, ranges, every filter, and machines being retired and brought back. Their 16,362 count links were followed after later retirements and a restart.
- About 550 odd texts as a test's name, a key and a value, through every kind of link. Also malformed bodies, and parameters that were empty, repeated or at the edge of 64 bits.
- Two copies for a minute, with repeated submissions, 3,000 retirements, reports, and three `kill -9`s. No accepted run was lost or doubled, and each link listed as many runs as were counted.
- A stranger, a machine on the maintainers' routes, and revoked tokens.
- Eight analyses at once of 20,000 runs of the largest size, 2,000,000 small runs with each filter, 600,000 retired machines, 15,000 machines that each list 8,000 values, and the daily limit at its edge.

## 2027-01-08, a second look, at b6a8791
The code is the same as above, so that bug is still open. This looked elsewhere, and found one more, which also takes an unusual history. No wrong count or lost run was found.

### Bug: a `without_retired` link stops working after one machine is retired and brought back many times
**Input.** There are 20,000 machines, and one of them is retired and brought back 10,000 times, as by a rig that gets a token for each job and has it revoked afterward. On a fresh database, through the API alone:

1. Register 20,000 machines with `POST /accounts`.
2. Machine 2 submits 20 runs of the test `t`: ten failures with `a=1`, and ten passes with `a=0`.
3. Ask for `/explanations?test=t&without_retired=true`. It counts 10 failures, with the link `/runs?test=t&from=1&through=20&without_retired=true&retired_as_of=0&outcome=fail`, which answers in 0.03 seconds.
4. Call `DELETE /accounts/3/token` and then `POST /accounts/3/token`, 10,000 times over. Machine 3 has no runs.
5. Wait 70 seconds, so that Postgres has updated its statistics by itself, and follow the link again.

**The right answer** is the same ten runs. Rule 1 in NOTES.md says that every link works, even if "machines are retired or brought back, before I look", and NOTES.md allows any number of retired machines.

**What it did.** The link got 504, "the request took too long", after 30 seconds, five times out of five, with no other request under way. One of those had `&limit=1`, and one came after a restart. On a like database, `/explanations` with the link's `retired_as_of` took 47 seconds for the 20 runs. A new report's link answered in 0.03 seconds.

Each retiring or bringing back is one change here. Some of these histories were put in with psql.

| Machines | Changes since the report | Machines that changed | The old link |
|-|-|-|-|
| 1,000 | 2,000 | 1 | 0.4 s |
| 5,000 | 5,000 | 1 | 2.6 s |
| 5,000 | 20,000 | 1 | 17 s |
| 20,000 | 20,000 | 1 or 2 | 504 |
| 20,000 | 20,000 | 3, 10, 100 or 10,000 | 0.4 s or less |

### For the owner to decide
- **A removed maintainer can read what arrives in the next few seconds.** README.md says that a read that has begun may finish, but the caller can hold one back. Send the headers of `GET /runs?test=t` with `Transfer-Encoding: chunked`, and end the body after the token is revoked. The reply was 200, with a run that was submitted after the revoking had got its 204. That worked when it was held for 2 seconds, sometimes for 3, and never for 5 or more. Is that within rule 8?
- **During an upgrade, an older copy ignores `without_retired`.** A new copy counted 204 failures, and the build from e882316, on the same database, listed 308 for that count's link, with 200. Should README.md say not to use a new filter until every copy is upgraded?
- **Restoring a backup brings revoked tokens back.** A maintainer who was removed after a `pg_dump` got 200 again after the restore. README.md doesn't mention backups. Should it say to repeat the later revokings?
- **An ADMIN_TOKEN that ends in a newline locks the admin out,** as may happen when it's filled from a file. The service starts with no warning, and the token gets 401. Should it refuse to start?

### What was tried, and was right
All of it ran against the built program and Postgres 15.
- A minute of submissions, token changes and reads, while 4,000 connections to the database were cut, many at a commit. No accepted run was lost or doubled, each token worked or stopped as reported, and no reply was partial. Also a copy that was frozen while it wrote, which held up another for 6 seconds at most.
- An upgrade from e882316 with both builds running. Requests without the new filter kept their answers and about their speed, and machines that the old copy retired were left out. Also four first starts at once, and a dump and restore.
- `/experiments` against brute force, for 1,500 pairs on 150 machines, with retired ones, empty lists and repeated values.
- Nine shapes of 20,000 full-size runs, such as no name in common, 20,000 failing machines, and 2 to 5,000 values for a setting. Each kept within README.md's times and memory.
- Submissions and small reads during 16 large analyses, and while one machine flooded on 400 connections and was then revoked. Submissions kept their speed up to 30,000 runs of a test, and memory stayed level over 24,000 reads.
- Paging through 141 odd test names one at a time, another route's `after`, repeated JSON fields, slow bodies, a request pipelined past a revoking, other spellings of an account's path, and tokens in the log.
- README.md's first example.
