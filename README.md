# Build Matrix Coordinator

This is an HTTP service that coordinates a team's builds. You tell it which commands to run, on which systems and in what order. It hands each one to a machine of yours, passes results from one to the next, and shows why each ran or was skipped. After a failure, it can rerun just what that failure affected. It never runs a command itself.

## The words that it uses
- A **pipeline** is a JSON description of a build, and is made of steps.
- A **step** is one command, such as `make test`. It may *need* other steps, which then come first. A *cleanup* step runs even after a failure or a cancellation.
- A step's **matrix** lists options on some *axes*, such as two operating systems and two compilers. Each combination becomes a **job**. A step with no matrix has one job.
- A **run** is what you get by submitting a pipeline. It keeps track of all of that pipeline's jobs.
- A **runner** is a program of yours that asks the service for a job, runs its command and reports the result. Its **labels**, such as `linux`, say which jobs it can take.
- An **attempt** is one runner's try at one job. It has a log, and named **outputs** that later steps can read. The runner holds it under a five-minute **lease**, which it renews as it works.
- A **project** holds runs and runners, and gives each of its people a role. A *viewer* can look, a *developer* can also submit pipelines, and a *maintainer* can also cancel, retry and delete runs, and manage the people and runners.

## A first run
Build the server and start it. It listens on 127.0.0.1:8080, and keeps its data in the folder `data`.

    stet build
    tmp/main

The script below takes one pipeline from start to finish. The pipeline builds in three of four combinations, deploys if any build reports a change, and then cleans up. The script also plays the runner, though it only pretends to run the commands. Paste it into another terminal. It needs python3, curl 7.82 or later, and a server where nobody has signed up as `ann` yet.

```sh
url=http://127.0.0.1:8080
field() { python3 -c "import json, sys; print(json.load(sys.stdin)['$1'])"; }
call() { who=$1 route=$2; shift 2; curl -sS -H "Authorization: Bearer $who" "$url$route" "$@"; }

# Sign up, create a project, and register a runner in it.
ann=$(curl -sS $url/join --json '{"name": "ann", "password": "a long password"}' | field token)
project=/projects/$(call $ann /projects --json '{"name": "app"}' | field id)
runner=$(call $ann $project/runners --json '{"name": "box", "labels": ["linux", "mac"]}' | field key)

# Submit the pipeline.
run=$(call $ann $project/runs --json '{"name": "release", "steps": [
  {"name": "build", "command": "make", "labels": ["{os}"],
   "matrix": {"os": ["linux", "mac"], "cc": ["gcc", "clang"]},
   "exclude": [{"os": "mac", "cc": "gcc"}]},
  {"name": "deploy", "command": "make deploy", "needs": ["build"],
   "condition": {"output": {"step": "build", "name": "changed", "equals": "yes", "jobs": "any"}}},
  {"name": "tidy", "command": "make clean", "needs": ["deploy"], "when": "cleanup"}
]}' | field id)

# As the runner, take each job, send its log, and report that it succeeded but changed nothing.
while job=$(call $runner /runner/attempts -X POST) && [ -n "$job" ]; do
  attempt=/runner/attempts/$(printf %s "$job" | field id)
  call $runner $attempt/log --json '{"offset": 0, "text": "done\n"}'
  call $runner $attempt/result --json '{"outcome": "succeeded", "outputs": {"changed": "no"}}'
done

# Show what became of the run and of each job.
call $ann $project/runs/$run | python3 -c '
import json, sys
run = json.load(sys.stdin)
print(run["name"], run["status"])
for step in run["steps"]:
    for job in step["jobs"]:
        print(step["name"], *job["matrix"].values(), job["status"], "-", job["why"], *step["findings"])'
```

It prints the lines below. No build reported a change, so `deploy` was skipped, and the run says what its condition found. The cleanup ran all the same.

```text
release succeeded
build linux gcc succeeded - It needs no other step.
build linux clang succeeded - It needs no other step.
build mac clang succeeded - It needs no other step.
deploy skipped - Its condition was false. changed is "yes" in 0 of 3 jobs of build
tidy succeeded - It's a cleanup step, and the steps that it needs have ended.
```

## Pipelines
A pipeline has a `name` and a list of `steps`. A job *depends on* the jobs that it needs, and on all that those depend on, by any path. It waits until they have ended, if there are any. It's then *decided*: its step's `when` and `condition` either make it ready for a runner, or skip it.

A step whose combinations are all excluded has no jobs, and counts as skipped. It passes on all of its needs as whole steps.

| A step's field | Meaning |
|-|-|
| `name`, `command` | Both are required. The runner gets the command as it was written |
| `needs` | It lists other steps. A name means all of that step's jobs. `{"step": "build", "match": ["os"]}` means just those that have this job's option on each listed axis |
| `matrix` | It has a list of text options for each axis |
| `exclude` | Each item gives an option for some axes, and rules out every combination that has them all |
| `labels` | A runner has to have all of these. `{os}` stands for the job's option on the axis `os` |
| `when` | With `success`, the default, a job runs if the jobs that it needs succeeded, and nothing that it depends on failed. With `failure`, it runs if something that it depends on failed. With `finished`, it runs either way. With `cleanup`, it runs either way, and even after a cancellation |
| `condition` | It has to hold as well as `when`. It may test only steps that this one depends on, and sees only those of their jobs that the job depends on |

A condition is one of these:
- `{"result": {"step": "lint", "equals": "failed"}}` tests how a step ended. It may also name `succeeded` or `skipped`, and nothing else. A step has `failed` if any of those jobs has, has `succeeded` if it has jobs and they all have, and is otherwise `skipped`. **A test for `failed` needs a `when` of `failure` or `finished`.** With the default it's accepted, but can never be true.
- `{"output": {"step": "build", "name": "changed", "equals": "yes"}}` holds if each of those jobs reported that output. With `"jobs": "any"`, one is enough.
- `{"all_of": […]}`, `{"any_of": […]}` and `{"none_of": […]}` are *groups* of other conditions.

When a run is shown, each job has a `why`, and each step's `findings` give the facts that settled its condition.

### Matching
A need with `match` lets each job wait for just its own counterparts in an earlier step. Here a failed Mac build holds up only the Mac tests, the Mac package and `publish`, and a retry runs just those seven jobs.

```json
{"name": "release", "steps": [
  {"name": "build", "command": "make", "labels": ["{os}"],
   "matrix": {"os": ["linux", "mac", "win"]}},
  {"name": "test", "command": "make test", "labels": ["{os}"],
   "matrix": {"os": ["linux", "mac", "win"], "shard": ["1", "2", "3", "4"]},
   "needs": [{"step": "build", "match": ["os"]}]},
  {"name": "package", "command": "make package", "labels": ["{os}"],
   "matrix": {"os": ["linux", "mac", "win"]},
   "needs": [{"step": "test", "match": ["os"]}]},
  {"name": "publish", "command": "make publish", "needs": ["package"]}
]}
```

A `match` names one or more axes that both steps have, and each of this step's jobs has to match at least one job. Each job of such a step shows its own `findings`. Their conditions may have 2,000 tests and groups in all, counting each once for every job of its step. A plain need anywhere on the way still makes a job depend on a whole step.

**If some of a step's jobs are skipped** and the rest succeed, its result is `skipped`, and so a step that needs all of it is skipped too. To go on anyway, give that step a `when` of `finished`. That also runs after a failure, so rule that out for each step that may fail:

```json
{"name": "report", "command": "make report", "needs": ["test"], "when": "finished",
 "condition": {"none_of": [{"result": {"step": "build", "equals": "failed"}},
                           {"result": {"step": "test", "equals": "failed"}}]}}
```

### Replacing older runs
If you name each run after its branch, add `"replace": true`, and only the last push goes on:

```json
{"name": "main", "replace": true, "steps": [{"name": "test", "command": "make test"}]}
```

This cancels the project's other runs that have exactly that name and are `running`, just as the cancel route would, whether or not they were submitted with `replace`. Their cleanups still run, and the new run doesn't wait for them. A run that has ended, or is already `canceling`, is left as it is.

- **Only a maintainer can replace a run,** since only a maintainer can cancel one. A developer's submission gets 403 `not_allowed` if there's a run for it to cancel, and is otherwise accepted.
- A replaced run shows `replaced_by`, the new run's id, in the list and in full. That stays even if the new run is deleted, and goes when the replaced run is retried. Other runs don't have the field.
- A refused submission cancels nothing, and nor does a repeat with the same idempotency key, or a retry.
- The limit of 200 runs under way counts the new run and those that are left, including any that are `canceling`.

## Routes for people
Send the token as `Authorization: Bearer …`. Each role may do all that those before it may: viewer, developer, maintainer.

| Route | Who | What |
|-|-|-|
| `POST /join`, `POST /login` | anyone | Takes `{name, password}`, and returns a `token`. If `JOIN_CODE` is set, joining needs it in `code`, or gets 403 `bad_join_code` |
| `POST /logout` | signed in | Ends that token's session |
| `POST /projects`, `GET /projects` | signed in | Creates one from `{name}`, or lists yours. Its creator is a maintainer |

The rest are under `/projects/:project`.

| Route | Who | What |
|-|-|-|
| `GET /people`, `GET /runners`, `GET /runs` | viewer | Lists them. The newest run comes first |
| `GET /runs/:run` | viewer | Shows each job's `status` and `why`, and each condition's `findings` |
| `GET /runs/:run/attempts` | viewer | Lists every try at a job, with its runner, outcome and outputs |
| `GET /attempts/:attempt/log?offset=0` | viewer | Returns its pieces, from the one that has that byte. Ask again with `next_offset` until `is_complete` |
| `POST /runs` | developer | Submits a pipeline, `{name, steps}`. With `"replace": true`, it [cancels the running runs of that name](#replacing-older-runs), which takes a maintainer |
| `POST /runs/:run/cancel` | maintainer | Stops everything but the cleanup steps |
| `POST /runs/:run/abandon` | maintainer | Gives up on each ready cleanup job that none of the project's runners has all the labels for, which fails it. With none, it's 409 `nothing_to_abandon` |
| `POST /runs/:run/retry` | maintainer | Once it has ended, reruns its failed and canceled jobs, and decides again the jobs that depend on them |
| `DELETE /runs/:run` | maintainer | Deletes it, once it has ended |
| `POST /people`, `DELETE /people/:id` | maintainer | Gives or changes a role by `{name, role}`, or takes it away |
| `POST /runners`, `DELETE /runners/:id` | maintainer | Registers a runner by `{name, labels}` and returns its `key` once, or removes one. To register, add your `password` if you logged in over ten minutes ago |

A runner is shown with `registered_by`, the name of the person who registered it, unless it was saved before that was recorded. Its key goes on working after they leave. So **when a maintainer leaves, replace their runners:** register new ones, and remove theirs, along with any unnamed ones whose keys they may have.

A list is `{items, next}`, and takes `?from=NEXT&limit=50`. An error is `{error, message}`, with a `field` if one is at fault. To repeat a write safely, send an `Idempotency-Key` header. `GET /healthz` is a readiness check.

## Routes for runners
A runner sends its key as the bearer token.

| Route | What |
|-|-|
| `POST /runner/attempts` | Takes a job: `{id, run, step, command, matrix, labels, lease_ends_at}`. It's 204 if there's none |
| `GET /runner/attempts/:id/inputs` | Returns `{steps: {NAME: [{matrix, status, outputs}]}}`, for every job that this one depends on |
| `POST /runner/attempts/:id/heartbeat` | Renews the five-minute lease, and returns `{lease_ends_at, should_stop}` |
| `POST /runner/attempts/:id/log` | Adds `{offset, text}` to the log, where `offset` counts the UTF-8 bytes already sent |
| `POST /runner/attempts/:id/result` | Ends the attempt with `{outcome, outputs}`. The outcome is `succeeded`, `failed` or, if it should stop, `canceled` |

A runner has to stop a job whose lease has ended, since the job then fails and its cleanup may begin. Use an idempotency key to take a job, or a lost reply costs that job its lease. A repeat gets 409 `already_done` if the first reply was too long to keep: over 1 MiB, or over 2,000 bytes once the server is short of room.

## Deploying it
The environment variables `HOST` and `PORT` say where the server listens, and `DATA` names the folder for its data. Set `HOSTS` to the names that it answers to.

**Set `JOIN_CODE`** to a long random text, and give it to the people who may sign up. Without it, anyone who can reach the server can sign up and fill it. If it's set but empty, the server refuses to start. Setting or changing it doesn't affect existing accounts.

Logs are kept on disk, and everything else in memory as well, so delete old runs: one at every limit takes over 30 MB. NOTES.md lists the limits.

### When memory is full
The server is full once three quarters of its memory (`STET_MEMORY`, or else the machine's) is in use. With 128 MB or more, it still shows any run. From a small reserve, it also still takes a cancellation, a heartbeat or a result with about 1 KB of outputs, hands out cleanup jobs, and deletes runs.

Deleting a run gives its memory back within seconds, however long its logs are. Nobody can read those logs from then on, but they stay on disk while the server is full or nearly so, since removing them takes memory.

These can still be refused, with 507 unless it says otherwise:
- New runs, even ones that would replace others, and ordinary jobs, logs, larger results, and anything else that adds data, such as a project or a runner.
- Anything at all once the reserve is used up. It's about 2% of memory, so delete some runs soon.
- A result or a cancellation that closely follows several other changes to very large runs, with hundreds of kilobytes of conditions. Each rewrites its whole run, which takes up the reserve for a few seconds. So **a runner should repeat a result that gets a 5xx,** for as long as its lease lasts.
- Any write, now and then, with 500 or 507, if some run's options, labels and commands come to megabytes over all its jobs. The store then fails as it tries to compact its files. The write works when it's repeated.
- With 128 MB, a result or a cancellation for a run that's near all the limits at once, if its conditions' values are also mostly line breaks. So is handing out a cleanup job with a command of nearly 1 MiB. Delete another run first.
- Giving up on a job, if the project's runners have many thousands of different labels.
- Reading a long log, or a long page of attempts, with 503.

## What's proved, and what's tested
The compiler proves the rules for expanding, scheduling and retrying jobs, and for who may change what's saved. The lists below say just which, and where the proofs stop. What replies show, and how the server copes with crashes and full memory, is only tested. `stet prove` checks the proofs, and `stet test --scripts` runs the tests.

### Proved of a run
- An accepted pipeline gives a run with just its steps, each with the `needs`, `when` and condition that were written for it. Each step has exactly one job for each combination that isn't excluded, and no other.
- Each job needs just the jobs that its step's `needs` say, plain or matched. It depends on those and on all that they depend on, and on no other.
- A job waits until the jobs that it depends on have ended, and no longer. It then becomes ready exactly when its `when` and its condition say so, going by just those jobs, and is otherwise skipped. In a canceled run it's canceled instead, unless it's a cleanup.
- A step, or the part of it that a job sees, has succeeded only if it has jobs and every one of them succeeded.
- A cleanup job is never skipped or canceled, a job of a `success` step never runs after a job that it depends on failed, and a run that hasn't ended always has a job that's ready or running.
- Starting a job changes no other job. Ending one changes no others except those that were waiting. Canceling a run changes only its waiting and ready jobs.
- Giving up picks exactly the ready cleanup jobs that no runner of the project has all the labels for. It fails those with no attempt, and otherwise changes only jobs that were waiting.
- A retry clears the failed and canceled jobs and those that depend on them, decides them again, and leaves every other job exactly as it was.
- A retry marks each job that it clears, as retried or as depending on a retried job, and nothing else changes that mark.
- A runner is given only a ready job that it has all the labels for. The search of one run misses no such job, nor any such cleanup job when it looks for just those. That every run is searched is only tested.
- A submission with `replace` cancels each of its project's `running` runs that has exactly its name, marks it with the new run's id, and changes none of its jobs that had started or ended. It touches no other run, and one without `replace` touches none at all.
- The check of a person's role refuses anyone outside the project, lets a viewer only read, and keeps a maintainer's actions for maintainers. The check on an attempt refuses every runner but its own.

These proofs have three gaps:
- They say what a call does if it goes through, and not that it will. What goes through [when memory is full](#when-memory-is-full) is only tested. Nor do they say that a mistaken pipeline is refused.
- They're about the code that the routes call. That each route reads its request correctly, calls that code and saves the answer is only tested, apart from the rules in the next section.
- They don't cover how `{os}` in a label is filled in, how a condition's outputs are fetched from the store, or what a reply shows, including a run's `status` and a heartbeat's `should_stop`.

### Proved of what's saved, for every route and background task
The server also checks each of these before it saves a change.
- Only a project's developers and maintainers submit a run. Only its maintainers cancel, replace, retry or delete one, or change its roles or runners.
- A run gets `replaced_by` only as it's canceled, in the same change that adds the run with that id, which has its name and project. It keeps that until it's retried, and no longer.
- A job starts only as an attempt at it opens, and stops running only as that attempt ends, with that attempt's outcome. An attempt opens only for a ready job, so a job never has two that are open.
- A job fails without an attempt only if a maintainer gives up on it, while it's a ready cleanup job that no runner registered in its project has all the labels for.
- A new runner is saved with the id of the person who registered it, which never changes.
- An attempt goes to a runner of its project that has all of the job's labels, and never passes to another. Until its lease ends, only that runner can renew it, add to its log or report on it. After that, it can only be lost.
- A run's steps, commands, options and labels never change, and nor does what each job depends on. A job that has ended can change only once its whole run has ended, and only if it failed or was canceled, or depends on a job that did. A run is deleted only once it has ended.
- Until its run is deleted, an attempt's result stays as it is, and its log only grows at the end.

These proofs trust the store and sign-in. They're about changes, so they say nothing of rows saved before the rule existed, and a server that refused every request would keep them. They also rely on four checks that run on every call, and panic if they fail: an attempt that ends is its job's open one, a lost attempt's lease has run out, an attempt is erased only once it has ended and its run is deleted, and a log only once its attempt is.

### Proved of signing up
The one route that signs people up first passes the join code's check. If there's a code, that passes only when the field `code` is exactly the same. Reading the code from `JOIN_CODE` is only tested.

### Only checked as the server runs
A project has a maintainer, and the limits on projects, runs and sizes hold.

### Only tested
Generated pipelines are compared with a separate model, both directly and through the server. That covers matched needs, conditions and their findings, outputs, cancellations, replacements, lost leases, retries and power cuts. Tests also check each of these, and nothing proves them:
- Valid requests are accepted, and replies show what they should, including the explanations and findings that a viewer sees.
- Labels are filled in, outputs are fetched, and a job's inputs are just the jobs that it depends on. The oldest run goes first, and a log can be read from any offset.
- A lease lasts five minutes, and a silent runner's attempt is then lost.
- Only a project's people see its runs. One test calls each route as each kind of caller, and another checks that no reply to an outsider depends on a run.
- A maintainer can end a run whatever labels its runners have.
- A mistaken `match` is refused. So is a condition on `canceled`, which no error offers. Every choice that an error does offer is accepted.
- Guesses at the join code are limited, it isn't logged or saved, and an empty one stops the server.
- A refused or repeated submission cancels nothing, and the limit on runs under way counts those that are left.
- Requests that race get consistent answers, and accepted work survives crashes and disk faults. A new run and its cancellations survive them together or not at all.

The scripts in test/ try these on the built server:
- It handles the largest requests, conditions and replies, and replaces 200 of the largest runs.
- It opens the data of earlier builds.
- When its 128 MB of memory is full, cleanup jobs get past ordinary ones, generated pipelines of many shapes can be reported on, canceled, shown and deleted, and deleting a run makes room whatever its logs.
- The [first run](#a-first-run) prints what this page says.
