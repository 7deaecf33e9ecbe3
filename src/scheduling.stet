// Decides each waiting job as it comes due, and says what then holds of a run's steps.
import ./conditions { Finding, OutputMap, TestCache }
import ./decisions { Decision }
import ./gates { Gate }
import ./links { Links, Scope }
import ./run_steps { has_same_shape, Job, RunStep, Status }

// Decides each job that's due. One pass is enough, since a step comes after all that it needs.
pub fn advance(
  edit steps: List<RunStep>,
  links: Links,
  is_canceled: Bool,
  outputs_of: fn(Str) -> OutputMap,
) {
  proved require every at in 0..steps.size { is_sound(steps, links, at) }
  proved require if is_canceled { only_cleanup_is_ready(steps) }

  claim every at in 0..steps.size { is_sound(steps, links, at) }
  claim every at in 0..steps.size { is_up_to_date(steps, links, at) }
  claim only_decides(old steps, steps, is_canceled)
  claim every at, step in old steps {
    every index, was in step.jobs {
      if was.status is :waiting {
        steps[at].jobs[index].status
          == scheduled(steps[..at], step.gate, links.scope(at, index), is_canceled, outputs_of)
      }
    }
  }

  claim if is_canceled { only_cleanup_is_ready(steps) }

  for at in 0..steps.size {
    invariant every each in 0..steps.size { is_sound(steps, links, each) }
    invariant only_decides(old steps, steps, is_canceled)
    invariant if is_canceled { only_cleanup_is_ready(steps) }
    invariant every later in at..steps.size { identical(steps[later], (old steps)[later]) }

    // A decision reads only the steps before it, and the rest of the pass leaves those alone.
    invariant every done in 0..at {
      every index, was in (old steps)[done].jobs {
        if was.status is :waiting {
          steps[done].jobs[index].status == scheduled(
            steps[..done],
            steps[done].gate,
            links.scope(done, index),
            is_canceled,
            outputs_of,
          )
        }
      }
    }

    if links.is_matched(at) {
      steps[at].jobs = decide_each(steps[..at], steps[at], links, is_canceled, outputs_of)
    } else if steps[at].decision is none and is_due(steps, steps[at].gate, links.scope(at, 0)) {
      var known: TestCache = Map()
      (decision, _) =
        decide(steps[..at], steps[at].gate, links.scope(at, 0), is_canceled, edit known, outputs_of)
      follow(edit steps[at], decision)
    }
  }
}

// Returns the jobs of the step that comes after `earlier`, with those that are due decided.
fn decide_each(
  earlier: [RunStep],
  step: RunStep,
  links: Links,
  is_canceled: Bool,
  outputs_of: fn(Str) -> OutputMap,
) -> List<Job> {
  claim result.size == step.jobs.size
  claim every index, was in step.jobs {
    now = result[index]
    now.attempt == was.attempt
      and now.rerun == was.rerun
      and now.status
        == if was.status is :waiting {
          scheduled(earlier, step.gate, links.scope(earlier.size, index), is_canceled, outputs_of)
        } else {
          was.status
        }
  }

  var jobs = copy step.jobs, known: TestCache = Map()
  for index, job in step.jobs {
    scope = links.scope(earlier.size, index)
    if job.status is :waiting and is_due(earlier, step.gate, scope) {
      (decision, _) = decide(earlier, step.gate, scope, is_canceled, edit known, outputs_of)
      jobs[index].status = status_for(decision.reason)
    }
  }

  jobs
}

fn follow(edit step: RunStep, take decision: Decision) {
  status = status_for(decision.reason)
  step.jobs = step.jobs.map(job => if job.status is :waiting { Job { ..job, status } } else { job })
  step.decision = decision
}

fn status_for(reason: decisions.Reason) -> Status {
  match reason {
    :run_canceled => :canceled
    else => if decisions.runs(reason) { :ready } else { :skipped }
  }
}

// Returns the decision for a job that's due, and what its condition found.
pub fn decide(
  steps: [RunStep],
  gate: Gate,
  scope: Scope,
  is_canceled: Bool,
  edit known: TestCache,
  outputs_of: fn(Str) -> OutputMap,
) -> (Decision, List<Finding>) {
  proved require is_due(steps, gate, scope)
  proved require conditions.are_accurate(known, steps, outputs_of)

  claim conditions.are_accurate(known, steps, outputs_of)
  claim status_for(result.0.reason) == scheduled(steps, gate, scope, is_canceled, outputs_of)
  claim if gate.when is :cleanup { decisions.runs(result.0.reason) }
  claim if is_canceled and decisions.runs(result.0.reason) { gate.when is :cleanup }
  claim if decisions.runs(result.0.reason) { not is_barred(steps, gate, scope) }

  if is_canceled and gate.when is not :cleanup { return (Decision { reason: :run_canceled }, []) }
  reason = decisions.reason_for(
    gate,
    upstream: List.filled_by(steps.size, at => steps[at].ending(scope.upstream(at))),
    needed: List.filled_by(steps.size, at => steps[at].ending(scope.needed(at))),
  )

  if not decisions.runs(reason) { return (Decision { reason }, []) }
  condition = gate.condition else return (Decision { reason }, [])
  verdict = condition.evaluate(steps, scope, edit known, outputs_of)
  decision = Decision {
    reason: if verdict.holds { reason } else { :condition_false },
    has_findings: not verdict.findings.is_empty(),
  }

  (decision, verdict.findings)
}

pub fn is_due(steps: [RunStep], gate: Gate, scope: Scope) -> Bool {
  // The other claims use this too, so it has one of its own.
  claim result == every earlier in gate.upstream {
    earlier < steps.size and every index, job in steps[earlier].jobs {
      job.status is not :waiting | :ready | :running or not scope.upstream(earlier).has(index)
    }
  }

  gate.upstream.all(
    earlier => earlier < steps.size and steps[earlier].has_ended(scope.upstream(earlier))
  )
}

// What a job that was waiting has to be now, in README.md's terms. `earlier` has the steps that
// come before its own.
pub spec fn scheduled(
  earlier: [RunStep],
  gate: Gate,
  scope: Scope,
  is_canceled: Bool,
  outputs_of: fn(Str) -> OutputMap,
) -> Status {
  if not is_due(earlier, gate, scope) { return :waiting }
  if gate.when is :cleanup { return :ready }
  if is_canceled { return :canceled }
  if gate.condition is some(condition)
      and not conditions.is_true(condition, earlier, scope, outputs_of) {
    return :skipped
  }

  if meets_when(earlier, gate, scope) { :ready } else { :skipped }
}

spec fn meets_when(earlier: [RunStep], gate: Gate, scope: Scope) -> Bool {
  follows_failure = follows(earlier, gate, scope, :failed)
  match gate.when {
    :success => not follows_failure and every need in gate.needs {
      need < earlier.size and earlier[need].ending(scope.needed(need)) == :succeeded
    }
    :failure => follows_failure
    :finished | :cleanup => true
  }
}

// Whether a job with this scope depends on one that has that status.
pub spec fn follows(steps: [RunStep], gate: Gate, scope: Scope, status: Status) -> Bool {
  any earlier in gate.upstream {
    earlier < steps.size and any index, job in steps[earlier].jobs {
      job.status == status and scope.upstream(earlier).has(index)
    }
  }
}

spec fn is_barred(steps: [RunStep], gate: Gate, scope: Scope) -> Bool {
  gate.when is :success and follows(steps, gate, scope, :failed)
}

// The store tests this at every save, so jobs that share a scope are judged together.
pub spec fn is_sound(steps: [RunStep], links: Links, at: Size) -> Bool {
  opaque
  step = steps[at]
  (every earlier in step.gate.upstream {
    earlier < at
      and every further in steps[earlier].gate.upstream { step.gate.upstream.has(further) }
  })
    // A cleanup job is never passed over.
    and (step.gate.when is not :cleanup or every job in step.jobs { not is_passed_over(job) })
    // A job waits until it's due, and an ordinary one never runs on top of a failure.
    and if links.is_matched(at) {
      every index, job in step.jobs {
        scope = links.scope(at, index)
        job.status is :waiting
          or (is_due(steps, step.gate, scope)
            and (is_passed_over(job) or not is_barred(steps, step.gate, scope)))
      }
    } else {
      scope = links.scope(at, 0)
      (is_due(steps, step.gate, scope)
          or (step.decision is none and every job in step.jobs { job.status is :waiting }))
        and (step.decision is none or not step.has(:waiting))
        and (not is_barred(steps, step.gate, scope)
          or every job in step.jobs { job.status is :waiting or is_passed_over(job) })
    }
}

spec fn is_passed_over(job: Job) -> Bool { job.status is :skipped | :canceled }

pub spec fn is_up_to_date(steps: [RunStep], links: Links, at: Size) -> Bool {
  opaque
  step = steps[at]
  if links.is_matched(at) {
    every index, job in step.jobs {
      job.status is not :waiting or not is_due(steps, step.gate, links.scope(at, index))
    }
  } else {
    step.decision is not none or not is_due(steps, step.gate, links.scope(at, 0))
  }
}

pub spec fn only_cleanup_is_ready(steps: [RunStep]) -> Bool {
  every step in steps { step.gate.when is :cleanup or not step.has(:ready) }
}

// Only waiting jobs have changed, and none of them has started.
spec fn only_decides(before: [RunStep], after: [RunStep], is_canceled: Bool) -> Bool {
  has_same_shape(before, after) and every at, step in before {
    every index, was in step.jobs {
      now = after[at].jobs[index]
      now == was
        or (was.status is :waiting
          and now.attempt == was.attempt
          and now.rerun == was.rerun
          and (now.status is :ready | :skipped or (is_canceled and now.status is :canceled)))
    }
  }
}
