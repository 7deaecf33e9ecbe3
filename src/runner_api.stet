// The routes that runners call.
import error
import json { Json }
import server/http { Created, Reply, Request, Response, SignedIn }
import server/verbs { Verbs }
import ./access { Access, AsRunner }
import ./dispatch
import ./names { Label, Name }
import ./run { Outcome }
import ./state { Attempt, database, Report, State }

pub fn add_routes(edit router: http.Router<Text>) {
  router.with(http.Options { caller_kinds: ["team_key"], max_body: 1 << 20 }, group => {
    group.write("POST /runner/attempts", claim_job)
    group.write("POST /runner/attempts/:attempt_id/result", report_result)
  })
}

data Assignment is Json {
  id: Text,
  run: Text,
  step: Text,
  command: Text,
  matrix: Map<Text, Text>,
  labels: List<Label>,
}

fn claim_job(caller: SignedIn<Text>, request: Request) -> Response {
  database.write(request, caller, (state, tx) => {
    runner = access.for_runner(state, caller)
    id = dispatch.start_next(edit state, edit tx, runner) else {
      tx.rollback()  // An idle poll then saves nothing, not even its idempotency key.
      return http.empty(204)
    }

    Created(assignment(state, runner.access, id)).respond()
  })
}

fn assignment(state: State, inside: Access, id: Str) -> Assignment {
  Attempt { run_id, which, .. } = inside.open(state.attempts.get(inside.key(id)))
  progress = inside.open(state.runs.get(inside.key(run_id))).progress
  planned = inside.open(state.work.get(inside.key(run_id)))
  step = progress.steps[which.step].gate.name
  step_work = planned.of_step(step)
  Assignment {
    id,
    run: run_id,
    step,
    command: step_work.command,
    matrix: step_work.matrix_of(which.job),
    labels: step_work.jobs[which.job].labels,
  }
}

// Returns an attempt of this runner's that it may still work on.
fn open_attempt(state: State, runner: AsRunner, id: Str) -> Attempt {
  attempt = runner.own_attempt(state, id)
  if attempt.report is not none {
    fail error.conflict("that attempt is over", code: "attempt_over")
  }

  attempt
}

type Outputs = Map<Name, Text>
  where it.size <= 100 and it.values().sum(value => i128(value.size)) <= 16_384,
    "must be at most 100 values, of 16,384 bytes in all"

data NewResult is Json { outcome: Outcome, outputs: Outputs = Map() }

fn report_result(
  caller: SignedIn<Text>,
  request: Request,
  attempt_id: Str,
  sent: NewResult,
) -> Response {
  outputs = Frozen.of(Map.of_pairs(sent.outputs.map<(Text, Text)>((name, value) => (name, value))))
  database.write(request, caller, (state, tx) => {
    runner = access.for_runner(state, caller)
    _ = open_attempt(state, runner, attempt_id)
    dispatch.finish(edit state, runner.access, attempt_id, Report {
      at: tx.now,
      outcome: sent.outcome,
      outputs,
    })

    http.empty(204)
  })
}
