# Reviews

## 2027-01-07, of 11bc065
Two bugs, both on a server whose memory is full. I found none in scheduling, retries, replacing or access.

### What I tried
All of it was on the built server.
- About 2,500 random runs against a model written from README.md, with matched needs, empty steps, conditions, labels, inputs, cancels, retries, giving up and `replace`. Every status and input agreed, and so did the order of runs.
- 60 replacing submissions, 16 at a time, and 16 runners racing for 500 jobs.
- Strangers, runners' keys and people's tokens on the wrong routes, another project's ids and cursors, repeats, and wrong join codes.
- Odd text, repeated and misspelled fields, very deep conditions, oversized matrices, and odd offsets in a log.
- Six shapes of run with about 1,000 jobs, taken through a cancel and a retry, and five queues of 198 such runs, polled, listed and replaced.
- Full memory, and an outage of five minutes.

### Bugs
To *fill* the server, start it with `STET_MEMORY=128M`. In another project, submit this until it gets 507, first with a command of 60,000 bytes and then with one of 1,000, as test/full_memory.py does:

    {"name": "x", "steps": [{"name": "s", "command": "ccc…", "matrix": {"n": ["1"]}, "exclude": [{"n": "1"}]}]}

A server that's only just full may find room a few seconds later. So fill it again before each call, or restart it with `126M` and fill it once more. I saw both bugs both ways.

**1. A job that succeeded can't report, and is recorded as failed.**
- Input: a run with a step `build`, a cleanup that needs it, and 40 steps like this one, `d0` to `d39`. A runner takes `build`. Fill the server. The runner sends `{"outcome": "succeeded"}`, with no outputs.

      {"name": "d0", "command": "c", "needs": ["build"],
       "condition": {"output": {"step": "build", "name": "changed0", "equals": "yes"}}}

- Right answer: 204, and `build` has succeeded. NOTES.md says that with memory full "a running job can report about 1 KB of outputs". It excepts long conditions only for giving up on a job.
- What it did: 507 `memory`, at each of 30 tries over five minutes. The lease then ended, the attempt was `lost`, `build` was `failed`, and the 40 steps were skipped.
- 25 such steps are enough, and so is one step with an `any_of` of 40 tests. With 20 steps, or 40 that have no condition, the result is accepted. So it is once the run has been canceled.

**2. A run with many matched steps can't be canceled, and so can't be deleted to make room.**
- Input: a step `build` with the matrix `{"os": ["linux", "mac"]}`, and 70 steps like this one, `t0` to `t69`. Both builds succeed, so 140 jobs are ready. Fill the server. A maintainer cancels the run.

      {"name": "t0", "command": "c", "matrix": {"os": ["linux", "mac"]},
       "needs": [{"step": "build", "match": ["os"]}]}

- Right answer: 200, and the run is `canceled`. NOTES.md says that with memory full "a run can still be canceled, cleaned up and deleted".
- What it did: 507 `memory`, each time. With 99 such steps it still did after two minutes, while deleting the run got 409 `run_under_way` and a runner that asked for a job got 507. So the run can't end until room is made elsewhere.
- With 60 such steps, or 70 whose need is plain, the cancel works.

### For the owner to decide
README.md or NOTES.md names each of these gaps. I tried each, and it could hurt a user.
- **Developers can't use `replace` for what it's for.** A developer's second push gets 403 while their own first one is running, and the new run isn't saved. This is NOTES.md's open question.
- **Any one account can fill the server,** and every project's submissions then get 507. That also brings on both bugs above.
- **A retry doesn't remake what a cleanup removed.** With `up`, `test` and a cleanup `down`, a retry of a failed `test` ran `test` and `down`, with no `up`.
- **An outage of five minutes fails every running job.** A runner that reported success just after the restart got 409, and its attempt was `lost`.
- **A removed maintainer's runner key still takes the project's jobs,** until someone removes the runner too.
- **Someone who's given a role can't leave the project.** A viewer who removes themselves gets 403.
- **Replacing very large runs takes more memory than NOTES.md's "second copy" suggests,** and the refusal isn't always its 507. With the runs of test/largest_replace.py, a 128 MB server held 39, and replaced 10, but gave 507 for 15 and 503 `unavailable` for 39. A 1 GB server gave 507 for 199. In the refusals that I followed up, no run was canceled.
