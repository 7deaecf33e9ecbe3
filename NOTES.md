# Notes

## Open questions
- **May a deleted run's logs stay on disk while memory is full?** To remove a log, the store has to read it, and it then keeps up to an eighth of memory as a cache, which would take the room that the deletion made. So the logs wait until there's memory to spare, and a server that stays nearly full doesn't get that disk space back.
- **Is it enough that a full server seldom refuses a small result or a cancellation for the very largest runs?** README.md lists the cases. Ruling them out means saving a run's conditions and links apart from its progress, and converting the runs that are saved.

## Rules that must always hold
1. My matrix gives exactly one job for each combination that I didn't exclude, and no other.
2. A job waits for, is judged by and gets inputs from exactly the jobs that it depends on. An ordinary job never runs on top of a failure among them.
3. My cleanup job becomes ready once the jobs that it depends on have ended, even after a failure or a cancellation, and is never skipped or canceled.
4. A retry keeps every successful result that doesn't depend on a retried job, and keeps none that does.
5. A job goes to one runner at a time, which has all of its labels, and only that runner can report on it.
6. A result or a log that was accepted is never lost or rewritten.
7. Only a project's people see its runs, only its developers and maintainers submit them, and only its maintainers cancel, replace or retry them.
8. Only a maintainer gives up on a job, and only on a ready cleanup job that no registered runner can take. No other job fails without an attempt.
9. With a join code set, nobody gets an account without it, and it's never logged.
10. My new run and the cancellations of the runs that it replaces are saved together or not at all, even across a crash.
11. Replacing touches no run of another name, or of another project.
12. A full server never refuses a small result, or a cancellation, because of the shape of the run's pipeline. The second open question has the exceptions.
13. Deleting a run gives its memory back, however long its logs are and however full the server is.
14. Every run that was accepted can be shown, at every stage.

## Other rules
- A plain need is for every job of its step, and a matched need for those that have this job's option on each listed axis. A job depends on the jobs that it needs and on all that those depend on, by any path. So one plain need on the way brings back a whole step.
- A `match` is refused if it's empty, repeats an axis, names one that either step lacks, or leaves one of its step's jobs with no job to need. The field is `steps[i].needs[k].match`.
- A need has succeeded if the jobs needed from it have. Failures, conditions and inputs go by all the jobs that are depended on, which may be more.
- A step, or the part of it that a job sees, has `failed` if any job failed, else is `canceled` if any was, else has `succeeded` if it has jobs and all of them did, and else is `skipped`.
- In a pipeline that uses `match`, a `why` that names a step as awaited, failed or skipped also gives the options of the first job responsible, in the order that the run shows them. In a step with a matched need, each job has its own `findings`, and the step's are empty.
- A job's failure doesn't stop the other jobs of its step.
- A cleanup job waits only for the jobs that it depends on, so one with no `needs` is ready at once.
- A cleanup step with a condition is refused, since it could then be skipped after a failure.
- A step whose combinations are all excluded has no jobs, and counts as skipped. It passes on all of its needs as whole steps, even matched ones.
- A pipeline is refused if an axis is empty or repeats an option, or if an exclusion is empty or names something that isn't in the matrix.
- A condition on a result of `canceled` is refused at any depth, and no error offers it. In a run that was saved with one, that test is false.
- Other conditions that can never let their step run are accepted, and the step is always skipped.
- A run shows its steps in dependency order. A runner gets the first job that suits it from its project's oldest run.
- Later steps and conditions see the outputs of failed and canceled jobs too. After a retry they see only the new attempt's.
- A job whose lease ends fails, and its attempt's outcome is `lost`. Only a retry runs it again.
- Leases go on running out while the server is down, so after an outage of five minutes every running job is lost, even one that succeeded.
- A retry counts a canceled job as a failure, so it resumes a canceled run.
- A retry keeps a successful job even if a cleanup step has removed what it made. So with steps that create a machine, test on it and remove it, a retried test has no machine. Submit a new run to make it again.
- After a cancellation, a running job keeps whatever result it reports, and its lease is renewed just once more. A waiting job shows as canceled once the jobs that it depends on have ended.
- A submission with `replace` cancels each of its project's other `running` runs that has exactly its name, even if the new run has nothing to do and ends at once. One that's refused or repeated cancels nothing, and nor does a retry.
- A replaced run shows `replaced_by` until it's retried, even if the new run is deleted, or its own last jobs succeed and so it has `succeeded`.
- A job that's given up on has no attempt or outputs, and is otherwise like any failed job, for later steps and for a retry. The run needn't have been canceled. A job that becomes ready as a result takes another call. A runner counts while it's registered, even if it's silent, so remove a dead one first.
- A run is `running` or `canceling` until every job has ended. It has then `succeeded` if no job failed or was canceled, even if a maintainer tried to cancel it. Otherwise it's `canceled` if one did, or else `failed`. A cleanup job's failure counts.
- A runner belongs to one project, and works until it's removed, even if whoever registered it has left. It may hold several jobs. If it's removed, those fail as their leases end.
- A missing or wrong join code gets 403 whether or not the name is taken, and so does one that isn't text. Each client's address may guess wrong 20 times, and then once a minute. Past that, even the right code gets 429. A restart resets the count.
- The quotas count runs and not bytes, so anyone who has an account can fill the server.
- A maintainer can give anyone a role without asking them, and only a maintainer can take it away. A project always has a maintainer. Projects and accounts can't be deleted.
- A pipeline has at most 1 MiB, 100 steps, 1,000 jobs, 10,000 combinations before exclusions, and 250 tests and groups in its conditions, nested 10 deep. The conditions of steps with a matched need have at most 2,000 of those in all, counting each once for every job of its step. A step has at most 16 axes, 16 labels and 1,000 exclusions.
- A step's, axis's or output's name is up to 100 letters, digits, hyphens and underscores. Other names, options and labels take up to 200 bytes, and a value in a condition 1,000.
- An attempt has at most 100 outputs, whose values total 16 KiB, and 64 MiB of log, in pieces of up to 128 KiB.
- A project has at most 200 runs under way, 100,000 in all, and 1,000 runners, with 100 labels each. A person creates at most 1,000 projects. A replaced run is under way for as long as it's `canceling`.
- Other writes wait while a submission replaces runs, which takes several seconds for 200 of the largest. If the server can't hold a few copies of those runs meanwhile, the submission gets 503 or 507, so cancel some by hand.
- When the server's memory is full, a runner whose ordinary job is refused for lack of room gets the first ready cleanup job that suits it, oldest run first, while the reserve lasts. With none, it gets 507. A cleanup job can still be given up on.
- A deleted run's logs are removed from disk only while the server is at least 32 MB from full, or an eighth of its memory if that's less. Its outputs and attempts don't wait for that.
