// What `State.rules` asks of runs, attempts and logs. None of this calls the code that it checks.
part of state

fn contents<T>(stored: Private<T>) -> read T {
  stored.read(private_rows.read_as(stored.owner)) else panic("an owner can read its row")
}

// A run and its work are saved together and removed together, and the work is never edited.
fn keeps_work(before: State, after: State) -> Bool {
  after.work.all_changes(before.work, (key, was, now) => {
    (was is none or now is none) and after.runs.has(key) == (now is not none)
  })
    and after.runs.all_changes(before.runs, (key, was, now) => {
      (was is not none and now is not none) or after.work.has(key) == (now is not none)
    })
}

fn keeps_jobs(before: State, after: State) -> Bool {
  after.runs.all_changes(before.runs, (_, was, now) => {
    earlier = was else return true
    later = now else return contents(earlier).progress.has_ended()
    keeps_jobs_of(contents(earlier).progress, contents(later).progress)
  })
}

// A job that has ended can change only once its whole run has, and only if it failed or was
// canceled, or depends on a job that did.
fn keeps_jobs_of(was: Run, now: Run) -> Bool {
  claim if run.has_same_shape(was.steps, now.steps) {
    result == every at, step in was.steps {
      every index, job in step.jobs {
        now.steps[at].jobs[index] == job
          or not job.status.has_ended
          or (was.has_ended()
            and (job.status is :failed | :canceled or run.follows_setback(was.steps, step.gate)))
      }
    }
  }

  had_ended = was.has_ended()
  now.steps.size == was.steps.size and every at, step in was.steps {
    later = now.steps[at]
    is_affected = had_ended
      and step.gate.upstream.any(
        earlier => was.steps[earlier].has(:failed) or was.steps[earlier].has(:canceled)
      )
    later.gate == step.gate
      and later.jobs.size == step.jobs.size
      and every index, job in step.jobs {
        later.jobs[index] == job
          or not job.status.has_ended
          or is_affected
          or (had_ended and job.status is :failed | :canceled)
      }
  }
}
