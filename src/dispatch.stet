// Hands jobs to runners and records how they end, keeping attempts in step with their runs.
import error
import server/private_rows { Private }
import server/saved_state { Tx }
import ./access { Access, AsRunner }
import ./explanations
import ./names { Label }
import ./run { Run }
import ./run_steps { JobRef, RunStep }
import ./state { Attempt, AttemptEnd, State }
import ./stored_outputs
import ./work { Work }

pub const lease = 5m

// Which jobs a runner may be given.
pub type JobKind = any_job | cleanup_job

// Starts the job that `find_job` finds, and returns the new attempt's id.
pub fn start_next(
  edit state: State,
  edit tx: Tx,
  runner: AsRunner,
  kind: JobKind,
  first_run: Str,
) -> Text? {
  claim if succeeds and result is none { identical(state, old state) }
  claim if succeeds and result is some(id) { has_opened(old state, state, runner, id) }

  inside = runner.access
  (run_id, which) = try find_job(state, runner, kind, first_run)
  id = tx.new_id()
  var saved = inside.run(state, run_id)
  saved.progress.start(which, id)

  // A run can't be deleted to make room until its cleanup has ended.
  if saved.progress.steps[which.step].gate.when is :cleanup { tx.allow_when_full() }

  planned = inside.work(state, run_id)
  explanation = explanations.of_job(
    saved.progress,
    planned,
    which,
    each => stored_outputs.of_attempt(state, inside, each),
  )

  attempt = Attempt {
    run_id,
    which,
    runner_id: runner.id,
    runner_name: runner.name,
    why: explanation.why,
    started_at: tx.now,
    lease_ends_at: tx.now + lease,
  }

  state.attempts.insert(inside.key(id), Private(inside.project(), attempt))
  state.runs.put(inside.key(run_id), Private(inside.project(), saved))
  id
}

// The runner has a new attempt at a job that suits it, and that job alone has started. The store's
// rules are proved from this, since their proof gets lost in the code.
spec fn has_opened(before: State, after: State, runner: AsRunner, id: Str) -> Bool {
  inside = runner.access
  attempt = inside.inside(after.attempts.row(inside.key(id))) else return false
  key = inside.key(attempt.run_id)
  earlier = inside.inside(before.runs.row(key)) else return false
  later = inside.inside(after.runs.row(key)) else return false
  planned = inside.inside(before.work.row(key)) else return false
  step = earlier.progress.steps.get(attempt.which.step) else return false
  before.attempts.row(inside.key(id)) is none
    and after.attempts.differs_only_at(before.attempts, inside.key(id))
    and after.runs.differs_only_at(before.runs, key)
    and attempt.runner_id == runner.id
    and attempt.end is none
    and suits(step, attempt.which.job, planned, runner.labels)
    and later.replaced_by == earlier.replaced_by
    and later.progress.is_canceled == earlier.progress.is_canceled
    and identical(later.progress.links, earlier.progress.links)
    and run_steps.has_same_shape(earlier.progress.steps, later.progress.steps)
    and every at, each in earlier.progress.steps {
      every index, was in each.jobs {
        now = later.progress.steps[at].jobs[index]
        if at == attempt.which.step and index == attempt.which.job {
          now.status is :running and now.attempt == id
        } else {
          now == was
        }
      }
    }
}

// Returns the oldest run, from `first_run` on, that has a job for this runner, and that job.
pub fn find_job(
  state: State,
  runner: AsRunner,
  kind: JobKind,
  first_run: Str = "",
) -> (Text, JobRef)? {
  claim if succeeds and result is some((run_id, which)) {
    key = runner.access.key(run_id)
    runner.access.inside(state.runs.row(key)) is some(saved)
      and runner.access.inside(state.work.row(key)) is some(planned)
      and saved.progress.steps.get(which.step) is some(step)
      and suits(step, which.job, planned, runner.labels)
  }

  under_way = state.runs.all_with_key(it => it.under_way, runner.access.project())
  for row in under_way.from(runner.access.key(first_run)) {
    progress = runner.access.open(row.value()).progress
    planned = runner.access.open(state.work.get(row.key()))
    if first_suitable(progress, planned, runner.labels, kind) is some(which) {
      return (row.key().1, which)
    }
  }

  none
}

fn first_suitable(progress: Run, planned: Work, offered: Set<Label>, kind: JobKind) -> JobRef? {
  claim if result is some(which) {
    step = progress.steps[which.step]
    (kind is :any_job or step.gate.when is :cleanup) and suits(step, which.job, planned, offered)
  }

  claim if result is none {
    every step in progress.steps {
      if kind is :any_job or step.gate.when is :cleanup {
        every job in 0..step.jobs.size { not suits(step, job, planned, offered) }
      }
    }
  }

  for position, step in progress.steps {
    if kind is :cleanup_job and step.gate.when is not :cleanup { continue }
    wanted = planned.of_step(step.gate.name).jobs
    for at, job in step.jobs {
      if job.status is :ready and wanted[at].labels.all(label => offered.has(label)) {
        return JobRef { step: position, job: at }
      }
    }
  }

  none
}

// The job is ready, and a runner with these labels could take it.
pub spec fn suits(step: RunStep, job: Int, planned: Work, offered: Set<Label>) -> Bool {
  step_work = planned.steps.get(step.gate.name) else return false
  job_work = step_work.jobs.get(job) else return false
  step.jobs.get(job)?.status == :ready and every label in job_work.labels { offered.has(label) }
}

// Returns an attempt of this runner's that it may still work on.
pub fn open_attempt(state: State, runner: AsRunner, id: Str, now: Moment) -> Attempt {
  attempt = runner.own_attempt(state, id)
  if attempt.end is not none or now >= attempt.lease_ends_at {
    fail error.conflict("that attempt is over", code: "attempt_over")
  }

  attempt
}

// Ends an attempt that's still open, and decides the jobs that were waiting for it.
pub fn finish(edit state: State, inside: Access, id: Str, end: AttemptEnd) {
  var attempt = inside.attempt(state, id)
  var saved = inside.run(state, attempt.run_id)
  if attempt.end is not none or saved.progress.job(attempt.which).attempt != id {
    panic("only a job's open attempt ends")
  }

  attempt.end = end

  // This is saved first, since a condition may read its outputs.
  state.attempts.put(inside.key(id), Private(inside.project(), attempt))

  saved.progress.finish(
    attempt.which,
    end.outcome,
    each => stored_outputs.of_attempt(state, inside, each),
  )
  state.runs.put(inside.key(attempt.run_id), Private(inside.project(), saved))
}
