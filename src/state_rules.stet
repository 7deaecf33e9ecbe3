// What `State.rules` asks of runs, attempts and logs. It compares rows, and never calls the code
// that changes them, since a slip there would then be here too.
part of state

fn contents<T>(stored: Private<T>) -> read T {
  stored.read(private_rows.read_as(stored.owner)) else panic("an owner can read its row")
}

// A run and its work are saved together and removed together, and the work is never edited.
fn keeps_work(before: State, after: State) -> Bool {
  after.work.all_changes(before.work, (key, was, now) => {
    (was is none or now is none) and after.runs.has(key) == (now is not none)
  })
    and after.runs.all_changes(before.runs, (key, was, now) => {
      (was is not none and now is not none) or after.work.has(key) == (now is not none)
    })
}

fn keeps_jobs(before: State, after: State) -> Bool {
  after.runs.all_changes(before.runs, (_, was, now) => {
    earlier = was else return true
    later = now else return contents(earlier).progress.has_ended()
    keeps_jobs_of(contents(earlier).progress, contents(later).progress)
  })
}

// A job that has ended can change only once its whole run has, and only if it failed or was
// canceled, or depends on a job that did.
fn keeps_jobs_of(was: Run, now: Run) -> Bool {
  claim if run_steps.has_same_shape(was.steps, now.steps) and identical(now.links, was.links) {
    result == every at, step in was.steps {
      every index, job in step.jobs {
        now.steps[at].jobs[index] == job
          or not job.status.has_ended
          or (was.has_ended()
            and (job.status is :failed | :canceled
              or retrying.follows_setback(was.steps, step.gate, was.links.scope(at, index))))
      }
    }
  }

  had_ended = was.has_ended()
  now.links == was.links and now.steps.size == was.steps.size and every at, step in was.steps {
    later = now.steps[at]
    later.gate == step.gate
      and later.jobs.size == step.jobs.size
      and every index, job in step.jobs {
        later.jobs[index] == job
          or not job.status.has_ended
          or (had_ended
            and (job.status is :failed | :canceled or depends_on_setback(was, at, index)))
      }
  }
}

fn depends_on_setback(progress: Run, step: Size, job: Size) -> Bool {
  scope = progress.links.scope(step, job)
  progress.steps[step].gate.upstream.any(earlier => {
    seen = scope.upstream(earlier)
    progress.steps[earlier].has(:failed, seen) or progress.steps[earlier].has(:canceled, seen)
  })
}

// A run gets `replaced_by` only as it's canceled, in the change that adds the run with that id.
// Only a retry ends a cancellation.
fn keeps_replacements(before: State, after: State) -> Bool {
  after.runs.all_changes(before.runs, ((project, _), was, now) => {
    later = contents(now else return true)
    earlier = contents(was else return later.replaced_by is none)
    if earlier.progress.is_canceled {
      return later.replaced_by
        == if later.progress.is_canceled { earlier.replaced_by } else { none }
    }

    id = later.replaced_by else return true
    if earlier.replaced_by == id { return true }
    replacement = contents(after.runs.get((project, id)) else return false)
    later.progress.is_canceled
      and not earlier.progress.has_ended()
      and not before.runs.has((project, id))
      and replacement.name == earlier.name
  })
}

fn State.attempt(self, project: Str, id: Str) -> Attempt? {
  contents(try @attempts.get((project, id)))
}

fn State.job(self, project: Str, attempt: Attempt) -> Job? {
  stored = try @runs.get((project, attempt.run_id))
  (try contents(stored).progress.steps.get(attempt.which.step)).jobs.get(attempt.which.job)
}

fn keeps_attempts(before: State, after: State) -> Bool {
  after.attempts.all_changes(before.attempts, (_, was, now) => {
    (earlier, later) = (contents(was else return true), contents(now else return true))
    later.runner_id == earlier.runner_id
      and later.run_id == earlier.run_id
      and later.which == earlier.which
  })
}

// An attempt opens only as its job goes from ready to running, and ends only by giving the job its
// result.
fn attempts_follow_jobs(before: State, after: State) -> Bool {
  after.attempts.all_changes(before.attempts, ((project, id), was, now) => {
    attempt = contents(now else return contents(was else return true).end is not none)
    if was is not none and attempt.end is none { return true }
    job = after.job(project, attempt) else return false
    job.attempt == id and match attempt.end {
      none => before.job(project, attempt)?.status == :ready and job.status is :running
      some(end) => was is not none and job.status == end.outcome.status
    }
  })
}

// A job starts only as an attempt at it opens, and gets a result only as that attempt ends. The
// exception is a job that's given up on, which `abandons_only_stranded` judges.
fn jobs_follow_attempts(before: State, after: State) -> Bool {
  after.runs.all_changes(before.runs, ((project, run_id), was, now) => {
    later = contents(now else return true).progress
    stored = was else return has_no_started_job(later)
    earlier = contents(stored).progress
    moved_jobs(earlier, later).all(which => {
      (from, to) = (job_in(earlier, which), job_in(later, which))
      if is_abandoned(to) { return true }
      attempt = after.attempt(project, to.attempt else return false) else return false
      attempt.run_id == run_id and attempt.which == which and match attempt.end {
        none => from.status is :ready and to.status is :running
        some(end) =>
          from.status is :running and from.attempt == to.attempt and to.status == end.outcome.status
      }
    })
  })
}

fn abandons_only_stranded(before: State, after: State, user_id: Str) -> Bool {
  after.runs.all_changes(before.runs, ((project, run_id), was, now) => {
    earlier = contents(was else return true).progress
    later = contents(now else return true).progress
    if all_abandoned(earlier, later, (_, _) => false) { return true }

    planned = contents(before.work.get((project, run_id)) else return false)
    runners = before.fleet(private_rows.read_as(project))
    before.role(project, user_id) == :maintainer
      and all_abandoned(earlier, later, (step, index) => {
        step_work = planned.steps.get(step.gate.name) else return false
        job_work = step_work.jobs.get(index) else return false
        step.gate.when is :cleanup
          and step.jobs[index].status is :ready
          and not runners.can_take(job_work.labels)
      })
  })
}

// Tests each job that has just been given up on, by its step as it was, and its position there.
fn all_abandoned(was: Run, now: Run, passes: fn(RunStep, Size) -> Bool) -> Bool {
  every at, step in was.steps {
    every index, job in step.jobs {
      is_new = now.steps.get(at) is some(later)
        and later.jobs.get(index) is some(to)
        and is_abandoned(to)
        and to != job
      not is_new or passes(step, index)
    }
  }
}

fn is_abandoned(job: Job) -> Bool { job.status is :failed and job.attempt is none }

fn has_started(job: Job) -> Bool { job.status is :running | :succeeded | :failed }

fn has_no_started_job(progress: Run) -> Bool {
  progress.steps.all(step => step.jobs.all(job => not has_started(job)))
}

fn job_in(progress: Run, which: JobRef) -> read Job { progress.steps[which.step].jobs[which.job] }

// The jobs that have started, stopped running or been given a result. `keeps_jobs` refuses a change
// to a run's shape.
fn moved_jobs(was: Run, now: Run) -> List<JobRef> {
  claim every which in result {
    was.steps.get(which.step) is some(earlier)
      and earlier.jobs.get(which.job) is some(from)
      and now.steps.get(which.step) is some(later)
      and later.jobs.get(which.job) is some(to)
      and to != from
      and (from.status is :running or has_started(to))
  }

  // None is left out, or the rule would allow too much.
  claim if run_steps.has_same_shape(was.steps, now.steps) {
    every step, earlier in was.steps {
      every job, from in earlier.jobs {
        to = now.steps[step].jobs[job]
        if to != from
            and (from.status is :running or to.status is :running | :succeeded | :failed) {
          any which in result { which.step == step and which.job == job }
        }
      }
    }
  }

  var moved = List<JobRef>()
  for step, later in now.steps {
    earlier = was.steps.get(step) else break
    for job, to in later.jobs {
      from = earlier.jobs.get(job) else break
      if to != from and (from.status is :running or has_started(to)) {
        moved.push(JobRef { step, job })
      }
    }
  }

  moved
}

// Until its lease ends, only its runner may touch an attempt. After that, it can only be lost.
fn is_by_holder(before: State, after: State, user_id: Str, time: Moment) -> Bool {
  after.attempts.all_changes(before.attempts, (_, was, now) => {
    attempt = contents(now else return true)
    has_lapsed = was is some(stored) and time >= contents(stored).lease_ends_at
    if attempt.end?.outcome == :lost { return has_lapsed }
    not has_lapsed and user_id.strip_prefix("key:") == attempt.runner_id
  })
}

fn go_to_suitable_runners(before: State, after: State) -> Bool {
  after.attempts.all_changes(before.attempts, ((project, _), was, now) => {
    if was is not none { return true }
    attempt = contents(now else return true)
    runner = before.runners.get(attempt.runner_id) else return false
    stored_run = before.runs.get((project, attempt.run_id)) else return false
    stored_work = before.work.get((project, attempt.run_id)) else return false
    step = contents(stored_run).progress.steps.get(attempt.which.step) else return false
    step_work = contents(stored_work).steps.get(step.gate.name) else return false
    job_work = step_work.jobs.get(attempt.which.job) else return false
    runner.owner == project and job_work.labels.all(label => contents(runner).labels.has(label))
  })
}

fn keeps_results(before: State, after: State) -> Bool {
  after.attempts.all_changes(before.attempts, ((project, _), was, now) => {
    attempt = contents(was else return true)
    if now is none { not after.runs.has((project, attempt.run_id)) } else { attempt.end is none }
  })
}

// A piece is added at the end of its attempt's log, which moves past it. That edits the attempt, so
// the rules about attempts say who may do it, and when. A piece goes only once its attempt has,
// which `keeps_results` allows only after the run is deleted.
fn keeps_logs(before: State, after: State) -> Bool {
  after.logs.all_changes(before.logs, ((project, id, offset), was, now) => {
    piece = now else return not after.attempts.has((project, id))
    attempt = before.attempt(project, id) else return false
    log_size = after.attempt(project, id)?.log_size else return false
    was is none
      and offset == attempt.log_size
      and log_size > offset
      and log_size - offset == contents(piece).size
  })
    and after.attempts.all_changes(before.attempts, (_, was, now) => {
      contents(now else return true).log_size >= contents(was else return true).log_size
    })
}
