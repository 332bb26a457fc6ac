# What Failing Runs Share

A file system test fails on some volunteers' machines and passes on the rest, and its maintainers want to know why. The machines send this service their results, with settings such as block size, compression and processor type. It finds the combinations of up to three settings that best separate the failures from the passes. It also shows the passing runs that come closest, and the machines that could try a run to tell two explanations apart.

## Running it
You need Postgres 14 or later, and an empty database. Put its address in the first line below. The service makes its own tables, and any number of copies can share them.

```sh
export DATABASE_URL=postgres://user:password@localhost/runs
export ADMIN_TOKEN=$(openssl rand -hex 16)    # Keep this. It's the admin's token.
stet release                                  # This builds out/main.
out/main &
api=http://127.0.0.1:8080
curl -s --retry 10 --retry-connrefused $api/healthz    # This waits until it's serving.
```

`HOST` and `PORT` change the address, and `HOSTS` lists the names that it answers to.

**ADMIN_TOKEN mustn't begin or end with white space, or hold a line break.** If it does, as when it's filled from a file that ends in a newline, the service starts without a warning and the admin gets 401. Mend the value and restart. The service can't check this, since the token is kept where its own code can't read it. So after setting a token, try it on `GET /tests`. Spaces inside it are fine, and it has to be at least 16 bytes.

## Finding what the failures share
The examples from here on go in order, in the same shell, and start from a fresh database. They need curl and jq.

A maintainer registers each machine, and hands its token to the volunteer. The admin is a maintainer, so register the machine `pi` as the admin. Then have it say what it can try, and report three runs:

```sh
maintainer="Authorization: Bearer $ADMIN_TOKEN"
pi="Authorization: Bearer $(curl -s $api/accounts -H "$maintainer" --json '{"name": "pi", "role": "machine"}' | jq -r .token)"

curl $api/capabilities -X PUT -H "$pi" --json '{"block_size": ["1024", "4096"], "compression": ["none", "zstd"]}'
curl $api/runs -H "$pi" --json '{"test": "generic/475", "key": "job-1", "outcome": "fail", "settings": {"block_size": "1024", "compression": "zstd"}}'
curl $api/runs -H "$pi" --json '{"test": "generic/475", "key": "job-2", "outcome": "pass", "settings": {"block_size": "4096", "compression": "none"}}'
curl $api/runs -H "$pi" --json '{"test": "generic/475", "key": "job-3", "outcome": "pass", "settings": {"block_size": "4096"}}'
```

Now ask for the test's report, which lists its explanations with the best first:

```sh
curl -s "$api/explanations?test=generic/475" -H "$maintainer" | jq '.explanations[1]'
```

`block_size=1024` comes first, and this second explanation fits just as well:

```json
{
  "settings": {"compression": "zstd"},
  "separation": 1,
  "failures": {"count": 1, "link": "/runs?test=generic%2F475&from=1&through=3&setting=compression=zstd&outcome=fail"},
  "passes": {"count": 0, "link": "/runs?test=generic%2F475&from=1&through=3&setting=compression=zstd&outcome=pass"},
  "top_machine": {"id": 2, "name": "pi",
    "failures": {"count": 1, "link": "/runs?test=generic%2F475&from=1&through=3&machine=2&setting=compression=zstd&outcome=fail"}},
  "closest_passes": "/closest-passes?test=generic%2F475&from=1&through=3&setting=compression=zstd",
  "experiments": "/experiments?first=block_size=1024&second=compression=zstd"
}
```

A combination *selects* the runs that recorded all of its settings. `separation` is the share of all failures that it selects, less the share of all passes, so 1 is perfect. It makes no allowance for chance, so read the counts when there are few runs. Each count's `link` lists the runs that were counted, however many arrive later.

`experiments` says who could tell this explanation from the first, and with which runs:

```sh
curl "$api/experiments?first=block_size=1024&second=compression=zstd" -H "$maintainer"
```

```json
{"machines": [{"id": 2, "name": "pi",
  "only_first": {"block_size": "1024", "compression": "none"},
  "only_second": {"compression": "zstd", "block_size": "4096"}}]}
```

## Finding a second cause
A test can fail for more than one reason. Register a second machine, which gets the ID 3, and report seven failures and five passes of the test `t`:

```sh
board="Authorization: Bearer $(curl -s $api/accounts -H "$maintainer" --json '{"name": "board", "role": "machine"}' | jq -r .token)"

report() {
  curl $api/runs -H "$1" --json "$(printf '{"test": "t", "key": "%s", "outcome": "%s",
    "settings": {"block_size": "%s", "compression": "%s", "cpu": "%s"}}' $2 $3 $4 $5 $6)"
}

report "$pi"    job-1  fail 1024 zstd x86
report "$pi"    job-2  fail 1024 zstd x86
report "$pi"    job-3  fail 1024 zstd x86
report "$pi"    job-4  fail 4096 none x86
report "$pi"    job-5  pass 1024 zstd x86
report "$pi"    job-6  pass 1024 none x86
report "$pi"    job-7  pass 1024 none x86
report "$pi"    job-8  pass 4096 zstd x86
report "$pi"    job-9  pass 4096 none x86
report "$board" job-10 fail 1024 zstd arm
report "$board" job-11 fail 1024 none arm
report "$board" job-12 fail 4096 none arm
```

A report is filled with the loudest cause and its variations. `/causes` takes the first explanation, sets aside every run that it selects, and starts again on what's left:

```sh
curl -s "$api/causes?test=t&min_failures=2" -H "$maintainer" |
  jq -c '.causes[], .unexplained | [.settings, .failures.count, .passes.count]'
```

```json
[{"cpu":"arm"},3,0]
[{"block_size":"1024","compression":"zstd"},3,1]
[null,1,4]
```

So there are two causes, and one failure is unexplained. Each run is counted once, under the first cause that selects it. A cause has an explanation's fields, worked out on the runs that were left at its step. In place of `experiments` it has `explanations`, a link to that step's report, which shows its rivals.

`/causes` stops when there's no explanation, when the first has fewer than `min_failures` failures (5 by default), or when ten combinations are set aside. You can also set one aside by hand, and those count toward the ten:

```sh
curl -s "$api/explanations?test=t&without=1:cpu=arm" -H "$maintainer" | jq -c '.explanations[0].settings'
```

```json
{"block_size":"1024","compression":"zstd"}
```

**A cause with few failures may be chance.** Among so many combinations, some will fit a handful of failures by accident, and more so at each later step. Read its counts and its rivals, and confirm it with new runs.

## Leaving out a broken machine
A machine with bad memory makes its own hardware look like the cause. Each explanation's `top_machine` is the machine with the most of its failures, or the one with the lowest ID among equals:

```sh
curl -s "$api/explanations?test=t" -H "$maintainer" |
  jq -c '.explanations[0] | [.settings, .failures.count, .top_machine.id, .top_machine.failures.count]'
```

```json
[{"cpu":"arm"},3,3,3]
```

All three of these failures come from machine 3, so suspect the machine. Look at its runs alone, and then see whether the explanation survives without them:

```sh
curl -s "$api/runs?test=t&machine=3" -H "$maintainer" | jq -c '[.items[].outcome]'
curl -s "$api/explanations?test=t&without_machine=3" -H "$maintainer" | jq -c '.explanations[0].settings'
```

```json
["fail","fail","fail"]
{"block_size":"1024","compression":"zstd"}
```

If the machine is broken, retire it by revoking its token. That stops new runs, but its old ones still count, unless you ask to leave out every retired machine. Doing so here leaves four of the seven failures:

```sh
curl -X DELETE $api/accounts/3/token -H "$maintainer"
curl -s "$api/explanations?test=t&without_retired=true" -H "$maintainer" | jq .failures.count
```

```json
4
```

Filters store nothing, so pass them with each request. A reply's links keep to the machines that were retired when you asked, so they go on listing the runs that were counted.

A machine is retired just while it has no token. Replacing its token doesn't retire it, and giving a retired one a new token brings it back, along with all of its old runs. **To keep a repaired machine's old runs out of `without_retired=true`, register it as a new machine,** and leave the old one retired.

## Routes
| A machine calls | To |
|-|-|
| `POST /runs` | Submit a result, and get its `number` among the test's runs. `key` is the machine's own name for the run. Sending it again gets 200 in place of 201, or 409 if the result differs |
| `PUT /capabilities` | Replace the values that it can try for each setting |

| A maintainer calls | To |
|-|-|
| `GET /tests` | List the tests |
| `GET /explanations?test=` | Get the best combinations, with their counts |
| `GET /causes?test=&min_failures=` | Get one cause after another, and the runs that are left unexplained |
| `GET /runs?test=&setting=&outcome=` | List runs. `setting` and `outcome` are optional |
| `GET /closest-passes?test=&setting=` | Get the passes that share the most settings, on average, with the failures that `setting` selects, or with all failures. Each comes with its closest such failure, and how the two differ |
| `GET /experiments?first=&second=` | List the machines that can try a run which matches one combination and rules out the other, with that run's settings |
| `POST /accounts`, `GET /accounts` | Register a `machine` or a `maintainer` and get its token, or list them. Only the admin registers a maintainer |
| `POST /accounts/:id/token`, `DELETE /accounts/:id/token` | Replace or revoke a token. Revoking one retires a machine, and its runs stay. Only the admin changes another maintainer's |

- `setting`, `first` and `second` are each `name=value`, repeated for a combination.
- Wherever there's a `test`, `from` and `through` pick a range of its run numbers.
- Those routes also take these filters, and answer as if only the runs that pass them all existed. Their links to each other carry the range and the filters.
  - `machine=ID`, given once, keeps only that machine's runs.
  - `without_machine=ID`, given up to 200 times, drops those machines' runs.
  - `without_retired=true`, given once, drops the runs of every machine that has no token. `false` is the same as leaving it out. Links add `retired_as_of`, which is how many times a machine had been retired or brought back by then. Take it off a link to go by the machines that are retired now.
  - `without=G:name=value` drops the runs that a combination selects. G is 1 to 10, and the one to three settings with the same G form one combination. A run that didn't record one of them stays.
  - A malformed filter gets 400, and an ID that isn't a machine's gets 404. A retired machine can be named.
- Explanations and closest passes take a `limit` of up to 100, which is 10 by default. Tests, runs and accounts come in pages, so pass a page's `next` as `after`.
- A page of `/runs` looks at up to 100,000 runs. So **if the range has more than that, a page may come short, or even empty, and still have a `next`.** Keep going until there's no `next`.
- A maintainer's `GET` with a parameter that its route doesn't take gets 400, and the reply's `field` names it. Names are compared exactly, after percent-decoding, and a stray `&` is harmless. A 401 or 403 comes before this, and a 404 after. `/healthz` and the routes that write ignore the query.
- `GET /healthz` needs no token. It says that the copy is serving, and doesn't try the database.

## Accounts and tokens
The admin is account 1, a maintainer whom only ADMIN_TOKEN signs in as. To replace that token, change ADMIN_TOKEN and restart every copy. `POST` and `DELETE /accounts/1/token` answer 409 to any maintainer, and the admin is always listed with `has_token` true. Another account that's named "admin" is an ordinary one.

Only the admin may register a maintainer, or replace or revoke another maintainer's token. Other maintainers get 403 for those. They may replace or revoke their own token, list the accounts, register machines, and replace or revoke any machine's token.

A request that's still arriving when its token is revoked or replaced is refused, with 401 if nothing else is wrong with it. A read that had wholly arrived may finish.

Revoking a maintainer's token revokes no other. The machines that they registered go on working, since volunteers hold those tokens. **If the maintainer may have kept a machine's token, it has to be replaced.** It can't read results or manage accounts, but it can submit runs and capabilities as that machine.

## Upgrading and restoring
A new version brings the database's tables up to date when it starts, and that can't be undone.

- **A new filter isn't safe until every copy is upgraded.** An older copy may ignore it and still answer 200, so a count and its link can disagree.
- **After restoring a backup, repeat the later revokings.** The backup holds the tokens of its day, so one that was revoked or replaced since then works again.
- An earlier version let any maintainer get a token for another, and those tokens go on working. So once every copy is upgraded, look through `GET /accounts`, and revoke or replace any maintainer's token that you aren't sure of.
- A token that an earlier version issued for the admin's account gets 401. Use ADMIN_TOKEN in its place.

## Limits
A run has up to 64 settings. A name is up to 64 letters, digits, `.`, `-` or `_`, and a value is a string of 1 to 128 bytes. A test's name and a key are up to 200 bytes, and a body is up to 64 KiB. No stored text may contain U+0000. A machine may call its two routes 200,000 times a day on each copy.

A test can have any number of runs, and up to 20,000 are compared at once, not counting those that the filters drop. Beyond that the reply is a 422 that names the smallest `from` that fits.

These times were measured on one computer, and aren't promises. A comparison is a call to `/explanations`, `/closest-passes` or `/causes`.

| Request | On | Took |
|-|-|-|
| A report, or the closest passes | 20,000 runs of the largest size | 3 to 15 seconds |
| The same | Such runs whose values are all control characters | Up to 26 seconds |
| Ten causes | 20,000 random runs of the largest size | About 25 seconds |
| The same | Runs that were made to be hard, with values of control characters | 28 to 108 seconds |
| A comparison | A range in which `without` drops 3,000,000 large runs, since filters are applied to the whole range | Over a minute |
| A page of runs | A history of any length | Up to 6 seconds |

A comparison is stopped after 2 minutes, even from a link, and a page of runs after 30 seconds. Each comparison that's under way needs its own memory, which was about 0.6 GB at the largest size. It gets 503 or 507 if there isn't enough.

## What's proved, and what's tested
A proof covers every input, and a test covers only those that it tries.

### Proved
The proofs are about what's worked out from runs and machines once they've been loaded from the database, and about the checks on who manages accounts. Loading the right runs for your range and filters is only tested, and so is every link. The proofs don't promise an answer, since a request can still run out of time or memory.

These hold of a report:
- The totals count all the loaded failures and passes, and an explanation's counts are of those that have every one of its settings. A setting that a run didn't record never matches in a count.
- Each explanation has one to three settings, and selects a larger share of the failures than of the passes. Its `separation` is worked out from the counts that are shown. None is shown twice.
- No explanation has a simpler combination within it that selects the same runs.
- `top_machine`'s count is the number of the explanation's failures that have that machine's ID. No machine has more, and none with a lower ID has as many.
- The best comes first: by separation, then by fewer settings, and then by more failures.
- A combination of up to three settings that selects a larger share of the failures than of the passes is left out for only two reasons. Either a simpler one within it selects the same runs, or the report has `limit` others that are at least as good.

These hold of the causes:
- A cause's counts and top machine are those of the loaded runs that no earlier cause selects. The unexplained counts are of the runs that no cause selects.
- Those counts add up to the totals, so each loaded run is counted once.
- Each cause has at least `min_failures` failures. There are at most ten causes, less one for each combination in your `without`.

These hold of the closest passes:
- Each is a loaded pass, with that run's number and settings. No two have the same settings.
- Its `closest_failure` is a failure that your `setting` selects, and no other such failure shares more settings with it.
- Its `differences` are exactly the settings that those two runs have different values for, or that only one of them recorded.
- `mean_shared` is how many settings it shares with a selected failure, on average. The highest comes first.
- A pass is only left out if one with the same settings is shown, if `limit` others are at least as close, or if no failure is selected.

These hold of experiments:
- Machines are loaded in batches. Of each batch, exactly those that can try a run to tell the two explanations apart are listed, once each.
- A suggested run is one that the machine can try, matches one explanation and records a different value for a setting of the other. If `only_first` or `only_second` is null, there's no such run.

These hold of the checks on access:
- Looking up a stored token never gives the admin.
- The check on registering lets any maintainer register a machine, and only the admin register a maintainer.
- The check on changing a token never lets the admin's be changed. It lets a maintainer other than the admin change only their own, or a machine's.

That the routes obey those two checks is only tested.

### Checked as it runs
Every call to `/explanations`, `/closest-passes` and `/causes` checks that its range has a run for every number in it, whatever the filters, and gets 500 if it doesn't. So no later run can join a range that's been counted. A gap could come from an edit to the database by hand. `/runs` doesn't check, and lists the runs that are there.

The database itself makes sure that a machine's key names one run of a test, that no run is changed or deleted, and that each time a machine is retired or brought back is recorded.

### Only tested
None of the following is proved. Where a test has a race, it tries only some of the possible orders.

| Area | What's tested | How |
|-|-|-|
| Storing runs | A run is stored once, despite retries and crashes. | Faults are simulated, and two copies race. |
| Loading and links | The routes load the right runs, pass on what was asked for and send what was worked out. A count's link lists the runs that were counted, and a top machine has the right name. | Links are followed on generated runs, and again after more arrive. |
| Pages | The pages of a long range list each run once and in order. | Each filter is tried on 300,000 runs, and one on 3,000,000. |
| Parameters | Each read takes its own parameters and refuses any other. | Every route is tried with the other routes' names, and with generated ones. |
| Filters | A filter is read, drops just the runs that it names, and is carried in links. | Reports and their links are compared with a plain model, on generated runs and filters. |
| Retired machines | `without_retired` gives what naming every retired machine does. Its links keep their answers when machines are retired or brought back. | It's tried on generated histories, with two copies racing, with up to 600,000 retired machines, and after up to 150,000 changes. |
| Ties | The last ties go by names and values among explanations, and to the latest among runs. | The search and the closest passes are compared with plain models, on generated runs and at the largest size. |
| Causes | Each cause is the first explanation of what's left, with that explanation's `separation`, and the causes don't stop early. | They're compared with plain models, on generated runs and at the largest size. |
| Experiments | All the registered machines are found, and their batches are joined. | The answers are compared with trying every run on 36 machines. A script tries 5,000 machines. |
| Who may call | Results are kept from machines and strangers, and a machine can't tell what another one reported. A run's `number` does tell it how many runs the test has. | Every route is called as each kind of caller. |
| Managing accounts | ADMIN_TOKEN signs in as the admin, and the right account's role is read. The routes change just the account that they were given permission for. | Each kind of caller tries to change each kind of account. |
| Ending a token | A token works until it's reported revoked or replaced. A removed maintainer is left with none that reads results or manages accounts. | It's tried on generated histories, and with two copies racing. |
| Requests under way | Nothing is saved for a token that ends while its request is under way, and no results go to a request that's still arriving then. | A request to each route that takes a token is held back while that token ends. |
| Outages | Callers get 503 while the database is down. | An outage is simulated. |
| Limits | The limits on sizes, on runs and on calls hold. The time and memory were only measured. | Each is tried at its edge. The daily limit's test starts from a count that's nearly used up. |

`stet prove --thorough` checks the proofs, and `stet test --thorough --scripts` runs the tests, including this page's examples. The tests on 3,000,000 runs and on ten causes at the largest size are in slow/, and AGENTS.md says how to run them.
