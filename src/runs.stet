// The routes by which people submit, follow and manage runs.
import error
import server/http { Created, Reply, Request, Response, SignedIn }
import server/private_rows { Private }
import server/saved_state { Tx }
import server/verbs { Verbs }
import ./abandoning
import ./access
import ./paging { Page, Paging }
import ./pipeline { Pipeline }
import ./replacing
import ./run
import ./run_views { FullView, RunView }
import ./state { database, SavedRun, State }
import ./stored_outputs
import ./submission { Submission }

pub fn add_routes(edit router: http.Router<Text>) {
  // A submission may replace 200 of the largest runs, and has to do it in one change.
  router.with(http.Options { max_body: 1 << 20, cpu: 30s, memory: 2 << 30 }, group => {
    group.write("POST /projects/:project/runs", submit)
  })

  router.read("GET /projects/:project/runs", list)

  // Showing a run evaluates its conditions, which a stream's usual limit may not leave time for.
  router.with(http.Options { cpu: 10s }, group => {
    group.stream("GET /projects/:project/runs/:run_id", show)
  })

  router.write("POST /projects/:project/runs/:run_id/cancel", cancel)
  router.write("POST /projects/:project/runs/:run_id/abandon", abandon)
  router.write("POST /projects/:project/runs/:run_id/retry", retry)
  router.write("DELETE /projects/:project/runs/:run_id", delete)
}

fn submit(
  caller: SignedIn<Text>,
  request: Request,
  project: Str,
  body: http.Later<Pipeline>,
) -> Response {
  sent = body.read() catch refusal { fail pipeline.reword_refusal(refusal) }

  // This is checked first too, so that an outsider can't have the server expand a matrix.
  _ = access.for_person(database.state(), caller, project, :submit)
  prepared = request.compute(() => submission.prepare(sent.steps))

  database.write(request, caller, (state, tx) => {
    _ = access.for_change(state, tx, project, :submit)
    Created(add_run(edit state, edit tx, project, sent, prepared)).respond()
  })
}

fn add_run(
  edit state: State,
  edit tx: Tx,
  project: Str,
  sent: Pipeline,
  prepared: Submission,
) -> RunView {
  // The run is new, has the name that was sent, and hasn't started.
  claim if succeeds {
    key: (Text, Text) = (project, result.id)
    (old state).runs.row(key) is none
      and state.runs.row(key)?.owner == project
      and replacing.saved_in(state.runs.row(key)) is some(added)
      and added.name == sent.name
      and added.replaced_by is none
      and every step in added.progress.steps {
        every job in step.jobs { job.status is :waiting | :ready | :skipped }
      }
  }

  // With `replace`, each of the project's running runs of that name is replaced. No other changes.
  claim if succeeds {
    every key: (Text, Text) {
      (was, now) = ((old state).runs.row(key), state.runs.row(key))
      if sent.replace and key.0 == project and replacing.is_running_as(sent.name, was) {
        replacing.is_replaced(was, now, result.id)
      } else {
        identical(now, was) or (key.0 == project and key.1 == result.id)
      }
    }
  }

  // Only a maintainer's submission changes a run that was there.
  claim every key: (Text, Text) {
    was = (old state).runs.row(key)
    was is none
      or identical(state.runs.row(key), was)
      or state.role(project, tx.user_id) == :maintainer
  }

  Submission { planned, progress } = prepared
  id = tx.new_id()
  if sent.replace {
    replacing.cancel_older(edit state, tx, project, sent.name, id)
  }

  saved = SavedRun { name: sent.name, submitted_by: tx.user_id, submitted_at: tx.now, progress }
  state.work.insert((project, id), Private(project, planned))
  state.runs.insert((project, id), Private(project, saved))
  run_views.summary(id, saved)
}

// The newest come first.
fn list(caller: SignedIn<Text>, request: Request, project: Str, wanted: Paging) -> Page<RunView> {
  database.read(request, state => {
    viewer = access.for_person(state, caller, project, :view)
    rows = state.runs.all().under(project).reversed()
    Page.of(
      rows.page(
        wanted.from,
        wanted.limit,
        ((_, id), stored) => run_views.summary(id, viewer.open(stored)),
      )
    )
  })
}

fn show(
  caller: SignedIn<Text>,
  edit out: http.Stream,
  request: Request,
  project: Str,
  run_id: Str,
) {
  view = database.read(request, state => {
    viewer = access.for_person(state, caller, project, :view)
    saved = viewer.run(state, run_id)
    FullView {
      summary: run_views.summary(run_id, saved),
      progress: saved.progress,
      planned: viewer.work(state, run_id),
      outputs: stored_outputs.Snapshot(state, viewer, saved.progress),
    }
  })

  out.send_with(http.json(200, ""), to => view.write(piece => to.add(piece)))
}

fn cancel(caller: SignedIn<Text>, request: Request, project: Str, run_id: Str) -> Response {
  database.write(request, caller, (state, tx) => {
    var saved = access.for_change(state, tx, project, :maintain).run(state, run_id)
    if saved.progress.has_ended() { fail error.conflict("that run has ended", code: "run_ended") }
    tx.allow_when_full()
    saved.progress.cancel()
    state.runs.put((project, run_id), Private(project, saved))
    http.json_of(200, run_views.summary(run_id, saved))
  })
}

fn abandon(caller: SignedIn<Text>, request: Request, project: Str, run_id: Str) -> Response {
  database.write(request, caller, (state, tx) => {
    maintainer = access.for_change(state, tx, project, :maintain)
    var saved = maintainer.run(state, run_id)
    planned = maintainer.work(state, run_id)
    stranded = abandoning.stranded_jobs(saved.progress, planned, maintainer.fleet(state))
    if stranded.is_empty() {
      fail error.conflict("no ready cleanup job lacks a runner", code: "nothing_to_abandon")
    }

    tx.allow_when_full()
    spec earlier = saved.progress
    saved.progress.abandon(
      stranded,
      attempt => stored_outputs.of_attempt(state, maintainer, attempt),
    )

    // No other job fails, so the store's rule only has these to judge.
    prove every at, step in earlier.steps {
      every index, was in step.jobs {
        now = saved.progress.steps[at].jobs[index]
        now == was or now.status is not :failed or run.is_among(stranded, at, index)
      }
    }

    state.runs.put((project, run_id), Private(project, saved))
    http.json_of(200, run_views.summary(run_id, saved))
  })
}

fn retry(caller: SignedIn<Text>, request: Request, project: Str, run_id: Str) -> Response {
  database.write(request, caller, (state, tx) => {
    maintainer = access.for_change(state, tx, project, :maintain)
    var saved = maintainer.run(state, run_id)

    // Otherwise a retried job could run beside the cleanup that follows its failure.
    if not saved.progress.has_ended() { fail still_under_way() }

    if not saved.progress.has_failures() {
      fail error.conflict("no job failed or was canceled", code: "no_failures")
    }

    saved.progress.retry(attempt => stored_outputs.of_attempt(state, maintainer, attempt))
    saved.replaced_by = none
    state.runs.put((project, run_id), Private(project, saved))
    http.json_of(200, run_views.summary(run_id, saved))
  })
}

fn delete(caller: SignedIn<Text>, request: Request, project: Str, run_id: Str) -> Response {
  database.write(request, caller, (state, tx) => {
    saved = access.for_change(state, tx, project, :maintain).run(state, run_id)
    if not saved.progress.has_ended() { fail still_under_way() }
    tx.allow_when_full()
    state.runs.remove((project, run_id))
    state.work.remove((project, run_id))
    state.purges.insert((project, run_id), tx.now)
    http.empty(204)
  })
}

fn still_under_way() -> error.Error {
  error.conflict("that run hasn't ended", code: "run_under_way")
}
