// The routes by which people see what runners did.
import json { Json }
import server/http { Request, SignedIn }
import server/verbs { Verbs }
import ./access
import ./paging { Page, Paging }
import ./run { Run }
import ./run_steps { Outcome }
import ./state { Attempt, database }

pub fn add_routes(edit router: http.Router<Text>) {
  router.read("GET /projects/:project/runs/:run_id/attempts", list_attempts)
}

data AttemptView is Json {
  id: Text,
  step: Text,
  job: Int,  // Its position among the step's jobs.
  runner: Text,
  why: Text,
  started_at: Moment,
  ended_at: Moment?,
  outcome: Outcome?,
  outputs: Frozen<Map<Text, Text>>?,
}

// The oldest come first.
fn list_attempts(
  caller: SignedIn<Text>,
  request: Request,
  project: Str,
  run_id: Str,
  wanted: Paging,
) -> Page<AttemptView> {
  database.read(request, state => {
    viewer = access.for_person(state, caller, project, :view)
    progress = viewer.run(state, run_id).progress
    rows = state.attempts.all_with_key(it => it.of_run, viewer.key(run_id))
    Page.of(
      rows.page(
        wanted.from,
        wanted.limit,
        ((_, id), stored) => view(id, viewer.open(stored), progress),
      )
    )
  })
}

fn view(id: Str, attempt: Attempt, progress: Run) -> AttemptView {
  AttemptView {
    id,
    step: progress.steps[attempt.which.step].gate.name,
    job: attempt.which.job,
    runner: attempt.runner_name,
    why: attempt.why,
    started_at: attempt.started_at,
    ended_at: attempt.end?.at,
    outcome: attempt.end?.outcome,
    outputs: attempt.end?.outputs,
  }
}
