// Which jobs a retry puts back to waiting, and the proof that the rest can stay as they are.
import ./gates { Gate }
import ./links { is_transitive, Links, Scope }
import ./run_steps { Job, Rerun, RunStep }
import ./scheduling { follows, is_sound }

pub fn reset_steps(steps: [RunStep], links: Links) -> List<RunStep> {
  proved require every at in 0..steps.size { is_sound(steps, links, at) }

  claim result.size == steps.size
  claim every at in 0..steps.size { is_reset(steps, links, at, result[at]) }

  // If a job isn't affected, then nor is any that it depends on, so all that it relied on stands.
  claim every at in 0..result.size { is_sound(result, links, at) }

  after = List.filled_by(steps.size, at => reset_step(steps, links, at))
  prove every at in 0..after.size { is_sound(after, links, at) } by {
    stays_sound(steps, after, links, at)
  }

  after
}

fn reset_step(steps: [RunStep], links: Links, at: Size) -> RunStep {
  claim is_reset(steps, links, at, result)

  step = steps[at]
  is_first_affected = is_affected(steps, step.gate, links.scope(at, 0))
  jobs = List.filled_by(step.jobs.size, index => {
    job = step.jobs[index]
    if job.needs_retry() { return Job { rerun: :retried } }
    is_cleared = if links.is_matched(at) {
      is_affected(steps, step.gate, links.scope(at, index))
    } else {
      is_first_affected
    }

    if is_cleared { Job { rerun: :depends_on_retried } } else { job }
  })

  is_kept = not is_first_affected and not step.jobs.any(job => job.needs_retry())
  decision = if is_kept { step.decision } else { none }
  RunStep { gate: step.gate, decision, jobs }
}

fn is_affected(steps: [RunStep], gate: Gate, scope: Scope) -> Bool {
  claim result == follows_setback(steps, gate, scope)

  gate.upstream.any(earlier => {
    any index, job in steps[earlier].jobs {
      job.needs_retry() and scope.upstream(earlier).has(index)
    }
  })
}

// Whether a job with this scope depends on one that a retry would run again.
pub spec fn follows_setback(steps: [RunStep], gate: Gate, scope: Scope) -> Bool {
  opaque
  follows(steps, gate, scope, :failed) or follows(steps, gate, scope, :canceled)
}

spec fn is_reset(before: [RunStep], links: Links, at: Size, now: RunStep) -> Bool {
  was = before[at]
  identical(now.gate, was.gate)
    and now.jobs.size == was.jobs.size
    and (now.decision is none)
      == (was.decision is none
        or follows_setback(before, was.gate, links.scope(at, 0))
        or was.has(:failed)
        or was.has(:canceled))
    and every index, job in was.jobs {
      if job.status is :failed | :canceled
          or follows_setback(before, was.gate, links.scope(at, index)) {
        now.jobs[index].status is :waiting
          and now.jobs[index].attempt is none
          and now.jobs[index].rerun == rerun_after(job)
      } else {
        now.jobs[index] == job
      }
    }
}

pub spec fn rerun_after(was: Job) -> Rerun {
  if was.status is :failed | :canceled { :retried } else { :depends_on_retried }
}

proof fn stays_sound(before: [RunStep], after: [RunStep], links: Links, at: Size) {
  require at < before.size and after.size == before.size and before.size <= 1 << 48
  require every each in 0..before.size { is_sound(before, links, each) }
  require every each in 0..before.size { is_reset(before, links, each, after[each]) }

  claim is_sound(after, links, at)

  keeps_upstream(before, after, links, at, 0)
  prove every index in 0..before[at].jobs.size {
    is_undisturbed(before, after, links, at, index)
  } by {
    keeps_upstream(before, after, links, at, index)
  }
}

// Unless a retry affects this job, it leaves all that the job depends on as it was.
spec fn is_undisturbed(
  before: [RunStep],
  after: [RunStep],
  links: Links,
  at: Size,
  index: Size,
) -> Bool {
  (gate, scope) = (before[at].gate, links.scope(at, index))
  follows_setback(before, gate, scope) or every earlier in gate.upstream {
    every other, job in before[earlier].jobs {
      not scope.upstream(earlier).has(other) or after[earlier].jobs[other] == job
    }
  }
}

proof fn keeps_upstream(before: [RunStep], after: [RunStep], links: Links, at: Size, index: Size) {
  require at < before.size and after.size == before.size and before.size <= 1 << 48
  require every each in 0..before.size { is_sound(before, links, each) }
  require every each in 0..before.size { is_reset(before, links, each, after[each]) }

  claim is_undisturbed(before, after, links, at, index)

  (gate, scope) = (before[at].gate, links.scope(at, index))
  prove every earlier in gate.upstream {
    every other in 0..before[earlier].jobs.size {
      if scope.upstream(earlier).has(other)
          and follows_setback(before, before[earlier].gate, links.scope(earlier, other)) {
        follows_setback(before, gate, scope)
      }
    }
  } by {
    is_transitive(links, at, index, earlier, other)
  }
}
