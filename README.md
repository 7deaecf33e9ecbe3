# Build Matrix Coordinator

An HTTP service that expands a build pipeline into jobs for outside runners, passes outputs between steps, and reruns only what a failure affected.

## Running it
    stet build
    tmp/main

It listens on `HOST`:`PORT` (127.0.0.1:8080), and keeps its data in the folder `DATA` (data). When it's deployed, set `HOSTS` to the names that it answers to. Anyone who can reach it can sign up and create projects. Logs are kept on disk, and everything else in memory as well, so delete old runs: one at every limit takes over 30 MB.

This takes one job through it:

```sh
url=http://127.0.0.1:8080
field() { python3 -c "import json, sys; print(json.load(sys.stdin)['$1'])"; }
call() { who=$1 route=$2; shift 2; curl -sS -H "Authorization: Bearer $who" "$url$route" "$@"; }

ann=$(curl -sS $url/join --json '{"name": "ann", "password": "a long password"}' | field token)
project=/projects/$(call $ann /projects --json '{"name": "app"}' | field id)
runner=$(call $ann $project/runners --json '{"name": "box", "labels": ["linux"]}' | field key)

run=$(call $ann $project/runs --json '{"name": "release", "steps": [
  {"name": "build", "command": "make", "labels": ["{os}"],
   "matrix": {"os": ["linux", "mac"], "cc": ["gcc", "clang"]},
   "exclude": [{"os": "mac", "cc": "gcc"}]},
  {"name": "deploy", "command": "make deploy", "needs": ["build"],
   "condition": {"output": {"step": "build", "name": "changed", "equals": "yes", "jobs": "any"}}},
  {"name": "tidy", "command": "make clean", "needs": ["deploy"], "when": "cleanup"}
]}' | field id)

attempt=/runner/attempts/$(call $runner /runner/attempts -X POST | field id)
call $runner $attempt/log --json '{"offset": 0, "text": "compiled\n"}'
call $runner $attempt/result --json '{"outcome": "succeeded", "outputs": {"changed": "yes"}}'
call $ann $project/runs/$run
```

## Pipelines
A step *depends on* the steps that it needs, and on all that those depend on. It's decided once all of their jobs have ended.

| A step's field | Meaning |
|-|-|
| `name`, `command` | Required. The runner gets the command as it was written |
| `needs` | Names of other steps |
| `matrix` | A list of text options for each axis. Without one, the step has one job |
| `exclude` | Each item gives an option for some axes, and rules out every combination that has them all |
| `labels` | What a runner has to have. `{os}` stands for the job's option on the axis `os` |
| `when` | `success` (the default): its needs succeeded, and nothing that it depends on failed. `failure`: something that it depends on failed. `finished`: either way. `cleanup`: either way, and even after a cancellation |
| `condition` | Has to hold as well as `when`. It may test only steps that this one depends on |

A condition is one of these:
- `{"result": {"step": "lint", "equals": "failed"}}`, or `succeeded` or `skipped`. A step has failed if any of its jobs has.
- `{"output": {"step": "build", "name": "changed", "equals": "yes"}}`, which every job of that step has to have reported. With `"jobs": "any"`, one is enough.
- `{"all_of": […]}`, `{"any_of": […]}` or `{"none_of": […]}`.

## Routes for people
Send the token as `Authorization: Bearer …`. Each role may do all that those before it may: viewer, developer, maintainer.

| Route | Who | What |
|-|-|-|
| `POST /join`, `POST /login` | anyone | `{name, password}`, and returns a `token` |
| `POST /logout` | signed in | |
| `POST /projects`, `GET /projects` | signed in | `{name}`. Its creator is a maintainer |

The rest are under `/projects/:project`.

| Route | Who | What |
|-|-|-|
| `GET /people`, `GET /runners`, `GET /runs` | viewer | |
| `GET /runs/:run` | viewer | Each job's `status` and `why`, and each condition's `findings` |
| `GET /runs/:run/attempts` | viewer | Every try at a job, with its runner, outcome and outputs |
| `GET /attempts/:attempt/log?offset=0` | viewer | Ask again with `next_offset` until `is_complete` |
| `POST /runs` | developer | A pipeline, `{name, steps}` |
| `POST /runs/:run/cancel` | maintainer | Stops everything but the cleanup steps |
| `POST /runs/:run/retry` | maintainer | Once it has ended, reruns its failed and canceled jobs, and decides again the steps that depend on them |
| `DELETE /runs/:run` | maintainer | Once it has ended |
| `POST /people`, `DELETE /people/:id` | maintainer | `{name, role}` gives or changes a role |
| `POST /runners`, `DELETE /runners/:id` | maintainer | `{name, labels}`, and returns its `key` once. Add your `password` if you logged in over ten minutes ago |

A list is `{items, next}`, and takes `?from=NEXT&limit=50`. An error is `{error, message}`, with a `field` if one is at fault. To repeat a write safely, send an `Idempotency-Key` header. `GET /healthz` is a readiness check.

## Routes for runners
A runner sends its key as the bearer token.

| Route | What |
|-|-|
| `POST /runner/attempts` | Takes a job: `{id, run, step, command, matrix, labels, lease_ends_at}`. It's 204 if there's none |
| `GET /runner/attempts/:id/inputs` | `{steps: {NAME: [{matrix, status, outputs}]}}`, for every job that this one depends on |
| `POST /runner/attempts/:id/heartbeat` | Renews the five-minute lease, and returns `{lease_ends_at, should_stop}` |
| `POST /runner/attempts/:id/log` | `{offset, text}`, where `offset` counts the UTF-8 bytes already sent |
| `POST /runner/attempts/:id/result` | `{outcome, outputs}`. The outcome is `succeeded`, `failed` or, if it should stop, `canceled` |

A runner has to stop a job whose lease has ended, since the job then fails and its cleanup may begin. Use an idempotency key to take a job, or a lost reply costs that job its lease.

## What's proved, and what's tested
Proved, for the calls that return:
- Expanding a matrix gives each combination that isn't excluded exactly once, and nothing else.
- In every state of a run, a job waits until the jobs that it depends on have ended, and no longer. A `success` step never runs after one of them failed.
- A cleanup job is never skipped or canceled, and in a canceled run no other job is ready.
- A retry clears the failed and canceled jobs and those that depend on them, and leaves every other job exactly as it was.
- The job that's picked from a run is ready, and the runner has all of its labels. If the run has such a job, one is picked.
- The role check admits only a project's people, and lets only maintainers maintain and viewers only view. The attempt check admits only the attempt's own runner.

Checked on every change: a result or a log isn't rewritten, and only the right role submits, cancels, retries or deletes a run, or changes roles or runners.

Only tested: turning a submitted pipeline into axes, exclusions, labels and dependencies; conditions; passing outputs; the explanations; leases; that each route makes the right check; races; and that accepted work survives crashes and disk faults. Scheduling is also compared with a separate model, and test/largest.py sends the built server its largest requests.
