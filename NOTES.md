# Notes

## Open questions
- **Does a job depend on a whole step, or only on the jobs with the same options?** The spec says that steps depend on one another, so a job depends on every job of the steps that it needs, and of the steps that those need. If the Mac build fails, the Linux tests are skipped too, and run after the retry.
- **What if a cleanup step has removed what a kept job made?** A retry keeps that job anyway, as the spec says. Submit a new run to make it again.
- **May a cleanup step have a condition?** It could then be skipped after a failure, so it's refused.
- **Is a canceled job a failure?** For a retry it is, so a retry resumes a canceled run.

## Rules that must always hold
1. My matrix gives exactly one job for each combination that I didn't exclude, and no other.
2. No job starts until everything that it depends on has ended, and an ordinary step never runs on top of a failure.
3. My cleanup steps become ready once the steps before them have ended, even after a failure or a cancellation.
4. A retry keeps every successful result that doesn't depend on a retried job, and keeps none that does.
5. A job goes to one runner at a time, which has all of its labels, and only that runner can report on it.
6. A result or a log that was accepted is never lost or rewritten.
7. Only a project's people see its runs, only its developers and maintainers submit them, and only its maintainers cancel or retry them.
