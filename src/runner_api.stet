// The routes that runners call.
import error
import json { Json }
import server/http { Created, Reply, Request, Response, SignedIn }
import server/private_rows { Private }
import server/verbs { Verbs }
import ./access { Access }
import ./conditions { no_outputs, OutputMap }
import ./dispatch { JobKind }
import ./names { Label, Name }
import ./run_steps { Outcome, Status }
import ./state { Attempt, AttemptEnd, database, State }
import ./stored_outputs

pub const for_runners = http.Options { caller_kinds: ["team_key"], max_body: 1 << 20 }

pub fn add_routes(edit router: http.Router<Text>) {
  router.with(for_runners, group => {
    group.write("POST /runner/attempts", claim_job)
    group.stream("GET /runner/attempts/:attempt_id/inputs", send_inputs)
    group.write("POST /runner/attempts/:attempt_id/heartbeat", heartbeat)
    group.write("POST /runner/attempts/:attempt_id/result", report_result)
  })
}

data Assignment is Json {
  id: Text,
  run: Text,
  step: Text,
  command: Text,
  matrix: Map<Text, Text>,
  labels: List<Label>,
  lease_ends_at: Moment,
}

fn claim_job(caller: SignedIn<Text>, request: Request) -> Response {
  hand_out(caller, request, :any_job) catch refusal {
    if refusal.status != 507 or not refusal.had_no_effect() { fail refusal }

    // There's no room for an ordinary job, but a cleanup job may use the store's reserve.
    reply = hand_out(caller, request, :cleanup_job)
    if reply.status == 204 { fail refusal }
    reply
  }
}

fn hand_out(caller: SignedIn<Text>, request: Request, kind: JobKind) -> Response {
  // Other writers wait for a change, so a long queue is searched before it. The change searches
  // again from where this stopped, since another runner may take the job meanwhile.
  found = database.read(
    request,
    state => dispatch.find_job(state, access.for_runner(state, caller), kind),
  )

  // This is called even if nothing was found, so that a repeated request gets its first answer.
  database.write(request, caller, (state, tx) => {
    runner = access.for_runner_change(state, tx)
    started = if found is some((run_id, _)) {
      dispatch.start_next(edit state, edit tx, runner, kind, run_id)
    } else {
      none
    }

    id = started else {
      tx.rollback()  // An idle poll then saves nothing, not even its idempotency key.
      return http.empty(204)
    }

    Created(assignment(state, runner.access, id)).respond()
  })
}

fn assignment(state: State, inside: Access, id: Str) -> Assignment {
  Attempt { run_id, which, lease_ends_at, .. } = inside.attempt(state, id)
  progress = inside.run(state, run_id).progress
  planned = inside.work(state, run_id)
  step = progress.steps[which.step].gate.name
  step_work = planned.of_step(step)
  Assignment {
    id,
    run: run_id,
    step,
    command: step_work.command,
    matrix: step_work.matrix_of(which.job),
    labels: step_work.jobs[which.job].labels,
    lease_ends_at,
  }
}

data EarlierJob is Json { matrix: Map<Text, Text>, status: Status, outputs: OutputMap }

// They can come to over 100 MB of JSON, so they aren't part of the assignment, and they're sent one
// job at a time.
fn send_inputs(caller: SignedIn<Text>, edit out: http.Stream, request: Request, attempt_id: Str) {
  now = Clock.now()
  steps = database.read(request, state => {
    runner = access.for_runner(state, caller)
    inputs(state, runner.access, dispatch.open_attempt(state, runner, attempt_id, now))
  })

  out.send_with(http.json(200, ""), to => {
    var body = json.Encoder.new()
    body.open_object()
    body.add_name("steps")
    body.open_object()
    for name, jobs in steps {
      body.add_name(name)
      body.open_list()
      for job in jobs {
        body.add_value(job, json.encode_to<EarlierJob>)
        to.add(body.take_written())
      }

      body.close_list()
    }

    body.close_object()
    body.close_object()
    to.add(body.finish())
  })
}

// Lists each job that this one depends on, by its step's name. A failed job's outputs are there
// too, since a cleanup step may need them.
fn inputs(state: State, inside: Access, attempt: Attempt) -> Map<Text, List<EarlierJob>> {
  progress = inside.run(state, attempt.run_id).progress
  planned = inside.work(state, attempt.run_id)
  scope = progress.links.scope(attempt.which.step, attempt.which.job)

  var steps = Map<Text, List<EarlierJob>>()
  for earlier in progress.steps[attempt.which.step].gate.upstream {
    step = progress.steps[earlier]
    steps[step.gate.name] = scope.upstream(earlier).positions(step.jobs.size).map(at => {
      job = step.jobs[at]
      EarlierJob {
        matrix: planned.of_step(step.gate.name).matrix_of(at),
        status: job.status,
        outputs: job.attempt.map(id => stored_outputs.of_attempt(state, inside, id))
          else no_outputs(),
      }
    })
  }

  steps
}

data Lease is Json { lease_ends_at: Moment, should_stop: Bool }

// The heartbeat that tells a runner to stop is the last to renew its lease, so one that carries on
// can't hold up the cleanup for long.
fn heartbeat(caller: SignedIn<Text>, request: Request, attempt_id: Str) -> Response {
  database.write(request, caller, (state, tx) => {
    runner = access.for_runner_change(state, tx)
    inside = runner.access
    var attempt = dispatch.open_attempt(state, runner, attempt_id, tx.now)
    if not attempt.was_told_to_stop {
      tx.allow_when_full()
      attempt.lease_ends_at = tx.now + dispatch.lease
      attempt.was_told_to_stop =
        inside.run(state, attempt.run_id).progress.should_stop(attempt.which)
      state.attempts.put(inside.key(attempt_id), Private(inside.project(), attempt))
    }

    http.json_of(200, Lease {
      lease_ends_at: attempt.lease_ends_at,
      should_stop: attempt.was_told_to_stop,
    })
  })
}

type Outputs = Map<Name, Text>
  where it.size <= 100 and it.values().sum(value => i128(value.size)) <= 16_384,
    "must be at most 100 values, of 16,384 bytes in all"

// The outcomes that a runner can report. An error offers every case, so `lost` can't be one.
table RunnerOutcome | saved_as: Outcome {
  succeeded         | :succeeded
  failed            | :failed
  canceled          | :canceled
}

data NewResult is Json { outcome: RunnerOutcome, outputs: Outputs = Map() }

fn report_result(
  caller: SignedIn<Text>,
  request: Request,
  attempt_id: Str,
  sent: NewResult,
) -> Response {
  outputs = Frozen.of(Map.of_pairs(sent.outputs.map<(Text, Text)>((name, value) => (name, value))))
  database.write(request, caller, (state, tx) => {
    runner = access.for_runner_change(state, tx)
    attempt = dispatch.open_attempt(state, runner, attempt_id, tx.now)
    if sent.outcome is :canceled
        and not runner.access.run(state, attempt.run_id).progress.should_stop(attempt.which) {
      fail error.conflict("that job wasn't canceled", code: "not_canceled")
    }

    // Otherwise the job would be lost, with outputs that its cleanup may need.
    tx.allow_when_full()
    dispatch.finish(edit state, runner.access, attempt_id, AttemptEnd {
      at: tx.now,
      outcome: sent.outcome.saved_as,
      outputs,
    })

    http.empty(204)
  })
}
