# What Failing Runs Share

A file system test fails on some volunteers' machines and passes on the rest. The machines send this service their results, with settings such as block size, compression and processor type. It finds the combinations of up to three settings that best separate the failures from the passes, the passing runs that come closest, and the machines that could try a run to tell two explanations apart.

## Running it
`stet release` builds it into out/. It needs Postgres 14 or later, and any number of copies can share the database.

    export DATABASE_URL=postgres://user:password@localhost/runs
    export ADMIN_TOKEN=$(openssl rand -hex 16)    # the admin's token
    out/main &                                    # serves http://127.0.0.1:8080

**ADMIN_TOKEN mustn't begin or end with white space, or hold a line break.** If it does, as when it's filled from a file that ends in a newline, the service starts without a warning and the admin gets 401. Mend the value and restart. The service can't check this, since the token is kept where its own code can't read it. So after setting a token, try it on `GET /tests`. Spaces inside it are fine, and it has to be at least 16 bytes.

`HOST` and `PORT` change the address, and `HOSTS` lists the names that it answers to.

## An example
Register a machine, and have it say what it can try and report three runs:

    api=http://127.0.0.1:8080
    maintainer="Authorization: Bearer $ADMIN_TOKEN"
    machine="Authorization: Bearer $(curl -s $api/accounts -H "$maintainer" --json '{"name": "pi", "role": "machine"}' | jq -r .token)"

    curl $api/capabilities -X PUT -H "$machine" --json '{"block_size": ["1024", "4096"], "compression": ["none", "zstd"]}'
    curl $api/runs -H "$machine" --json '{"test": "generic/475", "key": "job-1", "outcome": "fail", "settings": {"block_size": "1024", "compression": "zstd"}}'
    curl $api/runs -H "$machine" --json '{"test": "generic/475", "key": "job-2", "outcome": "pass", "settings": {"block_size": "4096", "compression": "none"}}'
    curl $api/runs -H "$machine" --json '{"test": "generic/475", "key": "job-3", "outcome": "pass", "settings": {"block_size": "4096"}}'

Then ask what the failures share:

    curl -s "$api/explanations?test=generic/475" -H "$maintainer" | jq '.explanations[1]'

`block_size=1024` comes first, and this explanation fits just as well:

```json
{
  "settings": {"compression": "zstd"},
  "separation": 1,
  "failures": {"count": 1, "link": "/runs?test=generic%2F475&from=1&through=3&setting=compression=zstd&outcome=fail"},
  "passes": {"count": 0, "link": "/runs?test=generic%2F475&from=1&through=3&setting=compression=zstd&outcome=pass"},
  "top_machine": {"id": 2, "name": "pi",
    "failures": {"count": 1, "link": "/runs?test=generic%2F475&from=1&through=3&machine=2&setting=compression=zstd&outcome=fail"}},
  "closest_passes": "/closest-passes?test=generic%2F475&from=1&through=3&setting=compression=zstd",
  "experiments": "/experiments?first=block_size=1024&second=compression=zstd"
}
```

`separation` is the share of all failures that it selects, less the share of all passes, so 1 is perfect. Each count's `link` lists the runs that were counted, however many arrive later. `experiments` says who could tell it from the first explanation:

    curl "$api/experiments?first=block_size=1024&second=compression=zstd" -H "$maintainer"

```json
{"machines": [{"id": 2, "name": "pi",
  "only_first": {"block_size": "1024", "compression": "none"},
  "only_second": {"compression": "zstd", "block_size": "4096"}}]}
```

## Finding a second cause
A report is filled with the loudest cause and its variations. `/causes` takes the first explanation, sets aside every run that it selects, and starts again on what's left. Suppose that the test `t` has 7 failures and 5 passes:

    curl -s "$api/causes?test=t&min_failures=2" -H "$maintainer" |
      jq -c '.causes[], .unexplained | [.settings, .failures.count, .passes.count]'

```json
[{"cpu":"arm"},3,0]
[{"block_size":"1024","compression":"zstd"},3,1]
[null,1,4]
```

So there are two causes, and one failure is unexplained. Each run is counted once, under the first cause that selects it. A cause has an explanation's fields, worked out on the runs that were left at its step. In place of `experiments` it has `explanations`, a link to that step's report, which shows its rivals. To set the first cause aside by hand, ask for this:

    curl "$api/explanations?test=t&without=1:cpu=arm" -H "$maintainer"

It stops when there's no explanation, when the first has fewer than `min_failures` failures (5 by default), or when ten combinations are set aside, counting those in your own `without`.

**A cause with few failures may be chance.** Among so many combinations, some will fit a handful of failures by accident, and more so at each later step. Read its counts and its rivals, and confirm it with new runs.

## Leaving out a broken machine
A machine with bad memory makes its own hardware look like the cause. Each explanation's `top_machine` is the machine with the most of its failures, or the one with the lowest ID among equals:

    curl -s "$api/explanations?test=t" -H "$maintainer" |
      jq -c '.explanations[0] | [.settings, .failures.count, .top_machine.id, .top_machine.failures.count]'

```json
[{"cpu":"arm"},3,3,3]
```

All three of these failures come from machine 3, so suspect the machine. Look at its runs alone, and then see whether the explanation survives without them:

    curl "$api/runs?test=t&machine=3" -H "$maintainer"
    curl "$api/explanations?test=t&without_machine=3" -H "$maintainer"

If it's broken, retire it by revoking its token. That stops new runs, but its old ones still count, unless you ask to leave out every retired machine:

    curl -X DELETE $api/accounts/3/token -H "$maintainer"
    curl "$api/explanations?test=t&without_retired=true" -H "$maintainer"

Filters store nothing, so pass them with each request. Giving the machine a new token brings it back. A reply's links keep to the machines that were retired when you asked, so they go on listing the runs that were counted.

## Routes
| A machine calls | To |
|-|-|
| `POST /runs` | Submit a result, and get its `number` among the test's runs. `key` is the machine's own name for the run. Sending it again gets 200 in place of 201, or 409 if the result differs |
| `PUT /capabilities` | Replace the values that it can try for each setting |

| A maintainer calls | To |
|-|-|
| `GET /tests` | List the tests |
| `GET /explanations?test=` | Get the best combinations, with their counts |
| `GET /causes?test=&min_failures=` | Get one cause after another, and the runs that are left unexplained |
| `GET /runs?test=&setting=&outcome=` | List runs. `setting` and `outcome` are optional |
| `GET /closest-passes?test=&setting=` | Get the passes that share the most settings, on average, with the failures that `setting` selects, or with all failures. Each comes with its closest such failure, and how the two differ |
| `GET /experiments?first=&second=` | List the machines that can try a run which matches one combination and rules out the other, with that run's settings |
| `POST /accounts`, `GET /accounts` | Register a `machine` or a `maintainer` and get its token, or list them. Only the admin registers a maintainer |
| `POST /accounts/:id/token`, `DELETE /accounts/:id/token` | Replace or revoke a token. Revoking one retires a machine, and its runs stay. Only the admin changes another maintainer's |

- `setting`, `first` and `second` are each `name=value`, repeated for a combination.
- Wherever there's a `test`, `from` and `through` pick a range of its run numbers.
- Those routes also take these filters, and answer as if only the runs that pass them all existed. Their links to each other carry the range and the filters.
  - `machine=ID`, given once, keeps only that machine's runs.
  - `without_machine=ID`, given up to 200 times, drops those machines' runs.
  - `without_retired=true`, given once, drops the runs of every machine that has no token. `false` is the same as leaving it out. Links add `retired_as_of`, which is how many times a machine had been retired or brought back by then. Take it off a link to go by the machines that are retired now.
  - `without=G:name=value` drops the runs that a combination selects. G is 1 to 10, and the one to three settings with the same G form one combination. A run that didn't record one of them stays.
  - A malformed filter gets 400, and an ID that isn't a machine's gets 404. A retired machine can be named.
- Explanations and closest passes take a `limit` of up to 100, which is 10 by default. Tests, runs and accounts come in pages, so pass a page's `next` as `after`.
- A page of `/runs` looks at up to 100,000 runs. So **if the range has more than that, a page may come short, or even empty, and still have a `next`.** Keep going until there's no `next`.
- A maintainer's `GET` with a parameter that its route doesn't take gets 400, and the reply's `field` names it. Names are compared exactly, after percent-decoding, and a stray `&` is harmless. A 401 or 403 comes before this, and a 404 after. `/healthz` and the routes that write ignore the query.
- `GET /healthz` needs no token. It says that the copy is serving, and doesn't try the database.

## Accounts and tokens
The admin is account 1, a maintainer whom only ADMIN_TOKEN signs in as. To replace that token, change ADMIN_TOKEN and restart every copy. `POST` and `DELETE /accounts/1/token` answer 409 to any maintainer, and the admin is always listed with `has_token` true. A token that an earlier version issued for account 1 gets 401. Another account that's named "admin" is an ordinary one.

Only the admin may register a maintainer, or replace or revoke another maintainer's token. Other maintainers get 403 for those. They may replace or revoke their own token, list the accounts, register machines, and replace or revoke any machine's token.

A request that's still arriving when its token is revoked or replaced is refused, with 401 if nothing else is wrong with it. A read that had wholly arrived may finish.

Revoking a maintainer's token revokes no other. The machines that they registered go on working, since volunteers hold those tokens. **If the maintainer may have kept a machine's token, it has to be replaced.** It can't read results or manage accounts, but it can submit runs and capabilities as that machine.

An earlier version let any maintainer get a token for another, and those tokens go on working. So once every copy is upgraded, look through `GET /accounts`, and revoke or replace any maintainer's token that you aren't sure of.

## Limits
A run has up to 64 settings. A name is up to 64 letters, digits, `.`, `-` or `_`, and a value is a string of 1 to 128 bytes. A test's name and a key are up to 200 bytes, and a body is up to 64 KiB. No stored text may contain U+0000. A machine may call its two routes 200,000 times a day on each copy.

A test can have any number of runs, and up to 20,000 are compared at once, not counting those that the filters drop. Beyond that the reply is a 422 that names the smallest `from` that fits. With every limit reached, a comparison took 3 to 15 seconds, or up to 26 if the values were all control characters, and about 0.6 GB. Ten causes took about 25 seconds among random runs, and 28 to 108 among runs that were made to be hard, with values of control characters. Filters are applied to the whole range, so dropping 3,000,000 large runs by `without` takes over a minute. A comparison is stopped after 2 minutes, even from a link. A page of runs took up to 6 seconds, however long the history, and is stopped after 30. Each comparison that's under way needs its own memory, and gets 503 or 507 if there isn't enough.

## What's proved, and what's tested
The proofs are about what's worked out from runs and machines once they've been loaded from the database, and about the checks on who manages accounts. Loading the right runs for your range and filters is only tested, and so is every link. The proofs cover any input, but don't promise an answer, since a request can still run out of time or memory.

Proved of a report:
- The totals count all the loaded failures and passes, and an explanation's counts are of those that have every one of its settings. A setting that a run didn't record never matches in a count.
- Each explanation has one to three settings, and selects a larger share of the failures than of the passes. Its `separation` is worked out from the counts that are shown. None is shown twice.
- No explanation has a simpler combination within it that selects the same runs.
- `top_machine`'s count is the number of the explanation's failures that have that machine's ID. No machine has more, and none with a lower ID has as many.
- The best comes first: by separation, then by fewer settings, and then by more failures.
- A combination of up to three settings that selects a larger share of the failures than of the passes is left out for only two reasons. Either a simpler one within it selects the same runs, or the report has `limit` others that are at least as good.

Proved of causes:
- A cause's counts and top machine are those of the loaded runs that no earlier cause selects. The unexplained counts are of the runs that no cause selects.
- Those counts add up to the totals, so each loaded run is counted once.
- Each cause has at least `min_failures` failures. There are at most ten causes, less one for each combination in your `without`.

Proved of the closest passes:
- Each is a loaded pass, with that run's number and settings. No two have the same settings.
- Its `closest_failure` is a failure that your `setting` selects, and no other such failure shares more settings with it.
- Its `differences` are exactly the settings that those two runs have different values for, or that only one of them recorded.
- `mean_shared` is how many settings it shares with a selected failure, on average. The highest comes first.
- A pass is only left out if one with the same settings is shown, if `limit` others are at least as close, or if no failure is selected.

Proved of experiments:
- Machines are loaded in batches. Of each batch, exactly those that can try a run to tell the two explanations apart are listed, once each.
- A suggested run is one that the machine can try, matches one explanation and records a different value for a setting of the other. If `only_first` or `only_second` is null, there's no such run.

Proved of access:
- Looking up a stored token never gives the admin.
- The check on registering lets any maintainer register a machine, and only the admin register a maintainer.
- The check on changing a token never lets the admin's be changed. It lets a maintainer other than the admin change only their own, or a machine's.

That the routes obey those two checks is only tested. So is keeping results from machines and strangers, and that a revoked token stops working.

Checked on every call to `/explanations`, `/closest-passes` and `/causes`: the range has a run for every number in it, or the call gets 500. So no later run can join a range that's been counted. `/runs` doesn't check, and lists the runs that are there.

Kept by the database: a machine's key names one run of a test, no run is changed or deleted, and each time that a machine is retired or brought back is recorded.

Only tested:
- That the routes load the right runs, pass on what was asked for and send what was worked out, and that a count's link lists the runs that were counted.
- That the pages of a long range list each run once and in order. They're tried with each filter on 300,000 runs, and with one on 3,000,000.
- Reading the filters, dropping just the runs that they name, and carrying them in links. Filtered reports and their links are compared with a plain model, on generated runs and filters.
- That each read takes its own parameters and refuses any other. Every route is tried with the other routes' names, and with generated ones.
- That `without_retired` gives what naming every retired machine does, and that its links keep their answers when machines are retired or brought back. Those are tried on generated histories, with two copies racing, with up to 600,000 retired machines, and after up to 150,000 changes that are shared among them in several ways.
- That each cause is the first explanation of what's left, with that explanation's `separation`, and that the causes don't stop early. They're compared with plain models too, on generated runs and at the largest size.
- That a top machine has the right name.
- Finding the registered machines and joining their batches, against trying every run on 36 machines, and with 5,000 on the built program.
- The last tie-breaks: by names and values among explanations, and by the latest among runs. The search and the closest passes are compared with plain models, on generated runs and at the largest size.
- That a run is stored once despite retries, crashes, and two copies of the server racing.
- Who may call each route, and that a machine can't tell what another one reported. A run's `number` does tell it how many runs the test has.
- That ADMIN_TOKEN signs in as the admin, that the right account's role is read, and that the routes change just the account that they were given permission for.
- That a token works until it's reported revoked or replaced, and that a removed maintainer is left with none that reads results or manages accounts. Those are tried on generated histories, and with two copies racing.
- That callers get 503 while the database is down.
- That no route saves anything for a token that's revoked or replaced while its request is under way, or gives results to a request that's still arriving then.
- The limits above, at their edges. The daily limit's test starts from a count that's nearly used up. The time and memory were only measured.
