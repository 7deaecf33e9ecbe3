# Notes

## Rules that must always hold
1. My matrix gives exactly one job for each combination that I didn't exclude, and no other.
2. A job waits for, is judged by and gets inputs from exactly the jobs that it depends on. An ordinary job never runs on top of a failure among them.
3. My cleanup job becomes ready once the jobs that it depends on have ended, even after a failure or a cancellation, and is never skipped or canceled.
4. A retry keeps every successful result that doesn't depend on a retried job, and keeps none that does.
5. A job goes to one runner at a time, which has all of its labels, and only that runner can report on it.
6. A result or a log that was accepted is never lost or rewritten.
7. Only a project's people see its runs, only its developers and maintainers submit them, and only its maintainers cancel, replace or retry them.
8. Only a maintainer gives up on a job, and only on a ready cleanup job that no registered runner can take. No other job fails without an attempt.
9. With a join code set, nobody gets an account without it, and it's never logged.
10. My new run and the cancellations of the runs that it replaces are saved together or not at all, even across a crash.
11. Replacing touches no run of another name, or of another project.
12. A full server never refuses a small result, or a cancellation, because of the shape of the run's pipeline. README.md lists the exceptions, under [When memory is full](README.md#when-memory-is-full).
13. Deleting a run gives its memory back, however long its logs are and however full the server is.
14. Every run that was accepted can be shown, at every stage.

## Other rules
### Pipelines
- A pipeline is refused if an axis is empty or repeats an option, if an exclusion is empty or names something that isn't in the matrix, if a `match` repeats an axis, or if a cleanup step has a condition, which could skip it after a failure. For any mistaken `match`, the field is `steps[i].needs[k].match`.
- A condition that can never let its step run is accepted, and the step is always skipped, unless it tests for a result of `canceled`. That's refused at any depth, and is false in a run that was saved with it.

### Runs
- A run shows its steps in dependency order. A step's result is `canceled` if any of its jobs was, and none failed. A step with a matched need has no `findings` besides its jobs'.
- In a pipeline that uses `match`, a `why` that names a step as awaited, failed or skipped also gives the options of the first job responsible, in the order that the run shows them.
- A run is `running` or `canceling` until every job has ended. It has then `succeeded` if no job failed or was canceled, even if it was replaced or a maintainer tried to cancel it. Otherwise it's `canceled` if either happened, or else `failed`. A cleanup job's failure counts.
- A job's failure doesn't stop the other jobs of its step.
- Later steps and conditions see the outputs of failed and canceled jobs too. After a retry they see only the new attempt's.
- After a cancellation, a running job keeps whatever result it reports, and its lease is renewed just once more. A waiting job shows as canceled once the jobs that it depends on have ended.
- A retry keeps a successful job even if a cleanup step has removed what it made. So with steps that create a machine, test on it and remove it, a retried test has no machine. Submit a new run to make it again.
- A job that's given up on has no attempt or outputs, and is otherwise like any failed job. The run needn't have been canceled. A job that becomes ready as a result takes another call. A runner counts while it's registered, even if it's silent, so remove a dead one first.
- A submission with `replace` cancels the older runs even if the new one has nothing to do and ends at once. Other writes wait meanwhile, which takes several seconds for 200 of the largest runs. If the server can't hold a few copies of those, the submission gets 503 or 507, so cancel some by hand.

### Runners and people
- A runner belongs to one project, and gets the first job that suits it from that project's oldest run. It may hold several jobs. If it's removed, those fail as their leases end.
- An attempt whose lease ends has the outcome `lost`, and only a retry runs its job again. Leases go on running out while the server is down, so after an outage of five minutes every running job is lost, even one that succeeded.
- A maintainer can give anyone a role without asking them, and only a maintainer can take it away. Projects and accounts can't be deleted.
- A missing or wrong join code gets its 403 whether or not the name is taken, and so does one that isn't text. Each client's address may guess wrong 20 times, and then once a minute. Past that, even the right code gets 429. A restart resets the count.

### Limits
- A pipeline has at most 1 MiB, 100 steps, 1,000 jobs, 10,000 combinations before exclusions, and 250 tests and groups in its conditions, nested 10 deep. A step has at most 16 axes, 16 labels and 1,000 exclusions.
- A step's, axis's or output's name is up to 100 letters, digits, hyphens and underscores. Other names, options and labels take up to 200 bytes, and a value in a condition 1,000.
- An attempt has at most 100 outputs, whose values total 16 KiB, and 64 MiB of log, in pieces of up to 128 KiB.
- A project has at most 100,000 runs, and 1,000 runners with 100 labels each. A person creates at most 1,000 projects. These count runs and not bytes, so anyone who has an account can fill the server.
- On a full server, a runner whose ordinary job is refused for lack of room gets the first ready cleanup job that suits it, oldest run first. With none, it gets 507. A cleanup job can still be given up on.
- A deleted run's logs are removed from disk only while the server is at least 32 MB from full, or an eighth of its memory if that's less.
