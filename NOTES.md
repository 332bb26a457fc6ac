# Notes

## What must always hold
1. Every count that I'm shown equals the number of distinct runs that I can list for it. Every link that I'm given works, and each count's link lists exactly the runs counted, even if more runs arrive, or machines are retired or brought back, before I look, and however long the history of runs or of retirements.
2. A result that a machine sends twice is one run, and a run that's been accepted is never changed or lost.
3. A setting that a run didn't record never counts as a match.
4. I'm never shown a combination when a simpler one within it selects exactly the same runs. No other combination that's left out of a report separates failures from passes better than one that's in it.
5. In `/causes`, every kept run is counted exactly once: under one cause, or as unexplained.
6. A run that I've filtered out has no effect on any count, ranking, cause or closest pass. `without_retired=true` filters out just the runs that I would by naming every retired machine myself.
7. A maintainer's read never gets 200 with a parameter that its route doesn't take.
8. A machine is suggested for telling two explanations apart exactly when it's registered and able to try a run that does.
9. A machine can only speak for itself, and only maintainers see the results.
10. Once I'm told that a token has been revoked or replaced, it no longer works, whichever account it's for. Nothing more is saved with it, even by a request that had already begun, and a request that's still arriving gets no results. A read that had wholly arrived may finish.
11. No maintainer but the admin can get a token for any maintainer's account but their own. So once I revoke theirs, no token that they obtained from the service can read results or manage accounts.

## Other rules
These are the ones that neither SPEC.md nor README.md gives.

### Runs and machines
- Names and values are compared byte for byte, so `4k` isn't `4096`. A setting that isn't known is left out: null and "" are refused.
- The revision of the code is a setting like any other. To look only at recent runs, use `from`.
- A key belongs to one machine and one test, so a job can use one key for a whole suite. Runs with different keys are distinct, even if all else is the same.
- A machine is taken to be able to run any test, with any mix of the values that it lists. A setting that it doesn't list can neither match an explanation nor rule one out.
- A machine's daily limit counts its calls in any 24 hours. Past it they get 429, and a restart clears the count.

### What's reported
- A test with no passes, or no failures, has no explanations.
- A combination is still reported if it only narrows a better one, or selects the same runs as another, unless rule 4 omits it.
- Among equally close passes or failures, the latest comes first. Of passes with the same settings, only the latest is shown. A pass that has the combination itself can be among the closest.
- A first explanation with fewer than `min_failures` failures ends the causes, even if a lower one has enough.

### Ranges and filters
- A reply's `through` is never past the test's latest run. Filters don't change its `from` and `through`, so `through` may be the number of a run that was dropped.
- A filter with an empty value, such as `machine=`, is malformed.
- A machine that's named twice in `without_machine` counts twice toward the 200, and two combinations that are alike count as two of the ten. `without_retired=true` drops any number of machines, and they don't count toward the 200.
- A link keeps the G of each combination that was asked for. A cause that's set aside takes the lowest G that's free.
- `retired_as_of` is a whole number from 0, and has no effect without `without_retired=true`. If it's left out or past the latest change, the request goes by who is retired now, and so does each page of its runs.

### Which refusal comes first
- Of several parameters that a route doesn't take, the 400 names the first. It comes ahead of the 400 for one that's missing or malformed.
- A range with too many runs gets its 422 before a gap in its numbers gets a 500.
- The routes that replace or revoke a token give a machine 403 whichever account it names. They give any maintainer 404 for an unknown account.
