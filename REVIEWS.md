# Reviews

## 2027-01-07, of 11bc065
Two bugs, both on a server whose memory is full. I found none in scheduling, retries, replacing or access.

### What I tried
All of it was on the built server.
- About 2,500 random runs against a model written from README.md, with matched needs, empty steps, conditions, labels, inputs, cancels, retries, giving up and `replace`. Every status and input agreed, and so did the order of runs.
- 60 replacing submissions, 16 at a time, and 16 runners racing for 500 jobs.
- Strangers, runners' keys and people's tokens on the wrong routes, another project's ids and cursors, repeats, and wrong join codes.
- Odd text, repeated and misspelled fields, very deep conditions, oversized matrices, and odd offsets in a log.
- Six shapes of run with about 1,000 jobs, taken through a cancel and a retry, and five queues of 198 such runs, polled, listed and replaced.
- Full memory, and an outage of five minutes.

### Bugs
To *fill* the server, start it with `STET_MEMORY=128M`. In another project, submit this until it gets 507, first with a command of 60,000 bytes and then with one of 1,000, as test/full_memory.py does:

    {"name": "x", "steps": [{"name": "s", "command": "ccc…", "matrix": {"n": ["1"]}, "exclude": [{"n": "1"}]}]}

A server that's only just full may find room a few seconds later. So fill it again before each call, or restart it with `126M` and fill it once more. I saw both bugs both ways.

**1. A job that succeeded can't report, and is recorded as failed.**
- Input: a run with a step `build`, a cleanup that needs it, and 40 steps like this one, `d0` to `d39`. A runner takes `build`. Fill the server. The runner sends `{"outcome": "succeeded"}`, with no outputs.

      {"name": "d0", "command": "c", "needs": ["build"],
       "condition": {"output": {"step": "build", "name": "changed0", "equals": "yes"}}}

- Right answer: 204, and `build` has succeeded. NOTES.md says that with memory full "a running job can report about 1 KB of outputs". It excepts long conditions only for giving up on a job.
- What it did: 507 `memory`, at each of 30 tries over five minutes. The lease then ended, the attempt was `lost`, `build` was `failed`, and the 40 steps were skipped.
- 25 such steps are enough, and so is one step with an `any_of` of 40 tests. With 20 steps, or 40 that have no condition, the result is accepted. So it is once the run has been canceled.

**2. A run with many matched steps can't be canceled, and so can't be deleted to make room.**
- Input: a step `build` with the matrix `{"os": ["linux", "mac"]}`, and 70 steps like this one, `t0` to `t69`. Both builds succeed, so 140 jobs are ready. Fill the server. A maintainer cancels the run.

      {"name": "t0", "command": "c", "matrix": {"os": ["linux", "mac"]},
       "needs": [{"step": "build", "match": ["os"]}]}

- Right answer: 200, and the run is `canceled`. NOTES.md says that with memory full "a run can still be canceled, cleaned up and deleted".
- What it did: 507 `memory`, each time. With 99 such steps it still did after two minutes, while deleting the run got 409 `run_under_way` and a runner that asked for a job got 507. So the run can't end until room is made elsewhere.
- With 60 such steps, or 70 whose need is plain, the cancel works.

### For the owner to decide
README.md or NOTES.md names each of these gaps. I tried each, and it could hurt a user.
- **Developers can't use `replace` for what it's for.** A developer's second push gets 403 while their own first one is running, and the new run isn't saved. This is NOTES.md's open question.
- **Any one account can fill the server,** and every project's submissions then get 507. That also brings on both bugs above.
- **A retry doesn't remake what a cleanup removed.** With `up`, `test` and a cleanup `down`, a retry of a failed `test` ran `test` and `down`, with no `up`.
- **An outage of five minutes fails every running job.** A runner that reported success just after the restart got 409, and its attempt was `lost`.
- **A removed maintainer's runner key still takes the project's jobs,** until someone removes the runner too.
- **Someone who's given a role can't leave the project.** A viewer who removes themselves gets 403.
- **Replacing very large runs takes more memory than NOTES.md's "second copy" suggests,** and the refusal isn't always its 507. With the runs of test/largest_replace.py, a 128 MB server held 39, and replaced 10, but gave 507 for 15 and 503 `unavailable` for 39. A 1 GB server gave 507 for 199. In the refusals that I followed up, no run was canceled.

## 2027-01-07, a second review, of 6c7ec06
Two more bugs. The code hasn't changed since the review above, so its two bugs and its list for the owner still stand.

### What I tried
All of it was on the built server, in places that the first review didn't look. Only the last two lines found a bug.
- 40 kills while two people submitted with `replace` and six runners worked, each repeating any call that got no reply. All 552 runs and 2,186 attempts were there once, with their outputs and logs.
- An upgrade from 02bb465, from before matched needs, with 150 random runs at every stage. Their statuses, explanations, inputs and retries were the same as with no upgrade.
- Each data file cut in half, apart from the tables on disk. The server either kept every run, or said that its journal was damaged and didn't start.
- 16 runners racing for one job, with 199 runs of 1,000 jobs behind it that suit none of them.
- With memory full: leases ending, logging in and out, and removing a person or a runner. Also filling it with each of four shapes of run, restarting, and canceling and deleting them.
- Deleting runs with long logs from a full server, and measuring the room that comes back.
- A long condition on a step with a large matrix.

### Bugs
**1. On a full server, deleting a run that has a long log makes almost no room, and the server can stay full with no runs left.**
- Input: start the server with `STET_MEMORY=128M`. Submit one step with a matrix of 1,000 options. A runner does every job, and reports one output of 16,000 bytes for each. For the first job alone, it also sends a log of 25 MiB, in 200 pieces of 128 KiB. *Fill* the server as the first review says, several times a few seconds apart. Delete the run, which gets 204. Wait two minutes, and count how many more of the filling runs with a command of 60,000 bytes are accepted.
- Right answer: about 230, as when that job sends no log. README.md says that logs are kept on disk, and to delete old runs to free memory. NOTES.md says that a run can be deleted when memory is full.
- What it did: it accepted 19, and the server's log went on repeating `jobs: due is stuck at row …: it ran out of memory`. With `256M` it accepted 16 rather than 231, and with `1G`, 1 rather than 219. With `128M` and a log of 10 MiB, it accepted none.
- The worst case needs no filling runs. With `128M`, submit and do that same run again and again, until a call gets 507, which is during the fifth. Cancel that one, and delete all five. The server now has no runs at all, but a submission of one job got 507 at 18 of 20 tries over five minutes. After a restart the message went on, and that run again got 507. Nothing is left for a maintainer to delete.
- That worst case came in two of four tries. In the other two, and with `256M` and `512M`, the message stopped within half a minute. With the log sent in pieces of 8 KiB, it never appeared.

**2. A run with a long condition on a large matrix can't be shown, even on an empty server.**
- Input: with default settings, submit these steps, where `n` has 999 options, and `none_of` has 249 such tests, each with a different value of 1,000 bytes. That's 270 KB, and within every limit in NOTES.md. A runner reports that `build` succeeded, with no outputs. Then ask for `GET /runs/:run`.

      [{"name": "build", "command": "c"},
       {"name": "test", "command": "c", "needs": ["build"], "matrix": {"n": ["0", "1", …]},
        "condition": {"none_of": [{"output": {"step": "build", "name": "o", "equals": "vvv…0"}}, …]}}]

- Right answer: 200, with each job's `status` and `why`. SPEC.md says that viewers see why each job ran or was skipped. The reply isn't large: with 800 options it's 360 KB, and is sent.
- What it did: 507 `over_memory`, "ask for less at a time", though the route has no way to ask for less. It was 200 until `build` ended. It was still 507 after all 1,000 jobs had succeeded, and after a restart.
- A smaller server needs less. With `STET_MEMORY=128M`, it's enough to have 100 such tests, or 500 options, or values of 400 bytes.
