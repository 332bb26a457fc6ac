# Notes

## Open questions
- Is README.md's warning enough for an ADMIN_TOKEN with stray white space? The service starts with one, because refusing would guard the token less well. The runtime holds it as a key, which the program can compare with but never read, and Stet won't let one name be both a key and a readable setting. To refuse, the program would have to read the token's text, and could no longer take it from a key file.

## What must always hold
1. Every count that I'm shown equals the number of distinct runs that I can list for it. Every link that I'm given works, and each count's link lists exactly the runs counted, even if more runs arrive, or machines are retired or brought back, before I look, and however long the history of runs or of retirements.
2. A result that a machine sends twice is one run, and a run that's been accepted is never changed or lost.
3. A setting that a run didn't record never counts as a match.
4. I'm never shown a combination when a simpler one within it selects exactly the same runs.
5. No combination that's left out of a report separates failures from passes better than one that's in it, unless rule 4 omits it.
6. A machine is suggested for telling two explanations apart exactly when it's registered and able to try a run that does.
7. A machine can only speak for itself, and only maintainers see the results.
8. Once I'm told that a token has been revoked or replaced, it no longer works, whichever account it's for. Nothing more is saved with it, even by a request that had already begun, and a request that's still arriving gets no results. A read that had wholly arrived may finish.
9. No maintainer but the admin can get a token for any maintainer's account but their own. So once I revoke theirs, no token that they obtained from the service can read results or manage accounts.
10. In `/causes`, every kept run is counted exactly once: under one cause, or as unexplained.
11. A run that I've filtered out has no effect on any count, ranking or closest pass.
12. Asking with `without_retired=true` gives the counts, rankings, causes and closest passes that I'd get by naming every retired machine myself.
13. A maintainer's read never gets 200 with a parameter that its route doesn't take, and no link that I'm given has one.

## Other rules
- A combination is only reported if it selects a larger share of the failures than of the passes. So a test with no passes, or no failures, has no explanations.
- Among combinations that separate equally well, the one with fewer settings comes first, then the one with more failures, and then they go by their names and values.
- Different combinations that select the same runs are all reported, unless one is within another. They're the rivals that an experiment tells apart.
- Names and values are compared byte for byte, so `4k` isn't `4096`. A setting that isn't known is left out: null and "" are refused.
- The revision of the code is a setting like any other. To look only at recent runs, use `from`.
- A key belongs to one machine and one test, so a job can use one key for a whole suite. Runs with different keys are distinct, even if all else is the same.
- Among equally close passes or failures, the latest comes first. Of passes with the same settings, only the latest is shown. A pass that has the combination itself can be among the closest.
- A machine is taken to be able to run any test, with any mix of the values that it lists. A setting that it doesn't list can neither match an explanation nor rule one out.
- A machine's daily limit counts its calls to `POST /runs` and `PUT /capabilities` in any 24 hours. Past it they get 429, and a restart clears the count.
- If a range of runs has a gap in its numbers, as after an edit to the database by hand, asking for its explanations, closest passes or causes gets 500, whatever the filters. A range that also has too many runs gets the 422 first.
- `without_retired=true` drops the runs of any number of retired machines, and they don't count toward the 200 of `without_machine`.
- Its links also carry `retired_as_of`, so they keep to the machines that were retired when I asked. A request without that goes by who is retired now, and so does each page of its runs.
- `retired_as_of` is a whole number from 0, or it gets 400. One that's past the latest change means now, and it has no effect without `without_retired=true`.
- Of several parameters that a route doesn't take, the 400 names the first. It comes ahead of the 400 for one that's missing or malformed.
- The routes that replace or revoke a token give a machine 403 whichever account it names. They give any maintainer 404 for an unknown account.

### Settled by the owner
- "Best separate" means the share of the failures that a combination selects, less the share of the passes. It makes no allowance for chance, so read the counts when there are few runs.
- A combination that only narrows a better one is still reported, unless a simpler one within it selects exactly the same runs.
- A maintainer registers each machine, and hands the volunteer its token.
- A machine is retired while it has no token. Replacing a token doesn't retire it, and giving a retired one a new token brings it back.
- Every accepted run counts, even after its machine is retired, unless a request's range or filters leave it out.
- A filter with an empty value, such as `machine=`, is malformed. A machine that's named twice in `without_machine` counts twice toward the 200, and two combinations that are alike count as two of the ten.
- Filters don't change a reply's `from` and `through`, so `through` may be the number of a run that was dropped.
- A link keeps the G of each combination that was asked for. A cause that's set aside takes the lowest G that's free.
- A first explanation with fewer than `min_failures` failures ends the causes, even if a lower one has enough.
- These are accepted as they are:
  - A removed maintainer having kept a machine's token.
  - Restoring a backup restoring the tokens of that day.
  - Bringing a machine back bringing back its old runs.
  - An older copy ignoring a newer filter.
  - The migration for `without_retired` having no way back, and `retired_as_of` and its pages as they're described above.
  - The 500 for a gap in the run numbers.
  - A daily limit that's per copy, covers only a machine's two routes and is cleared by a restart.
  - A run's number telling its machine how many runs the test has.
  - Each analysis under way needing its own memory, so that some get 503 or 507 when that runs short.
  - `/healthz` not trying the database.
  - The times that README.md gives for the hardest causes.
  - What README.md lists as only tested, with races tried in only some orders.
