// The progress of one run. Its jobs' statuses change only here.
import server/store
import ./conditions { Ending, Finding, no_outputs, OutputMap, TestCache }
import ./decisions { Decision }
import ./gates { Gate }
import ./links { is_transitive, Links, Part, Scope }
import ./run_steps { has_same_shape, Job, JobRef, Outcome, Rerun, RunStep, Status }

pub type Run {
  pub readonly steps: List<RunStep>,
  pub readonly is_canceled: Bool = false,
  pub readonly links: Frozen<Links> = Frozen.of(Links.new()),
}
  // allow(slow-guard): a run has at most 100 steps and 1,000 jobs.
  claim every at in 0..@steps.size { is_sound(@steps, @links, at) }
  // No job is left waiting once it's due.
  // allow(slow-guard): as above.
  claim every at in 0..@steps.size { is_up_to_date(@steps, @links, at) }
  // allow(slow-guard): as above.
  claim if @is_canceled { only_cleanup_is_ready(@steps) }
  // Nothing adds or removes a job, and only a retry touches one that has ended.
  claim every method {
    has_same_shape(old @steps, @steps) and identical(@links, old @links)
  }
  claim every method except [retry] { keeps_results(old @steps, @steps) }
  // Only a retry changes the mark that says why a job ran again.
  claim every method except [retry] { keeps_reruns(old @steps, @steps) }

pub Run is store.Row

// The store tests this at every save, so jobs that share a scope are judged together.
spec fn is_sound(steps: [RunStep], links: Links, at: Size) -> Bool {
  opaque
  step = steps[at]
  (every earlier in step.gate.upstream {
    earlier < at
      and every further in steps[earlier].gate.upstream { step.gate.upstream.has(further) }
  })
    // A cleanup job is never passed over.
    and (step.gate.when is not :cleanup or every job in step.jobs { not is_passed_over(job) })
    // A job waits until it's due, and an ordinary one never runs on top of a failure.
    and if links.is_matched(at) {
      every index, job in step.jobs {
        scope = links.scope(at, index)
        job.status is :waiting
          or (is_due(steps, step.gate, scope)
            and (is_passed_over(job) or not is_barred(steps, step.gate, scope)))
      }
    } else {
      scope = links.scope(at, 0)
      (is_due(steps, step.gate, scope)
          or (step.decision is none and every job in step.jobs { job.status is :waiting }))
        and (step.decision is none or not step.has(:waiting))
        and (not is_barred(steps, step.gate, scope)
          or every job in step.jobs { job.status is :waiting or is_passed_over(job) })
    }
}

spec fn is_up_to_date(steps: [RunStep], links: Links, at: Size) -> Bool {
  opaque
  step = steps[at]
  if links.is_matched(at) {
    every index, job in step.jobs {
      job.status is not :waiting or not is_due(steps, step.gate, links.scope(at, index))
    }
  } else {
    step.decision is not none or not is_due(steps, step.gate, links.scope(at, 0))
  }
}

spec fn is_barred(steps: [RunStep], gate: Gate, scope: Scope) -> Bool {
  gate.when is :success and follows(steps, gate, scope, :failed)
}

// Whether a job with this scope depends on one that has that status.
pub spec fn follows(steps: [RunStep], gate: Gate, scope: Scope, status: Status) -> Bool {
  any earlier in gate.upstream {
    earlier < steps.size and any index, job in steps[earlier].jobs {
      job.status == status and scope.upstream(earlier).has(index)
    }
  }
}

spec fn keeps_results(before: [RunStep], after: [RunStep]) -> Bool {
  has_same_shape(before, after) and every at, step in before {
    every index, was in step.jobs {
      was.status is :waiting | :ready | :running or after[at].jobs[index] == was
    }
  }
}

spec fn keeps_reruns(before: [RunStep], after: [RunStep]) -> Bool {
  opaque
  has_same_shape(before, after) and every at, step in before {
    every index, was in step.jobs { after[at].jobs[index].rerun == was.rerun }
  }
}

spec fn is_passed_over(job: Job) -> Bool { job.status is :skipped | :canceled }

spec fn only_cleanup_is_ready(steps: [RunStep]) -> Bool {
  every step in steps { step.gate.when is :cleanup or not step.has(:ready) }
}

fn is_due(steps: [RunStep], gate: Gate, scope: Scope) -> Bool {
  // The other claims use this too, so it has one of its own.
  claim result == every earlier in gate.upstream {
    earlier < steps.size and every index, job in steps[earlier].jobs {
      job.status is not :waiting | :ready | :running or not scope.upstream(earlier).has(index)
    }
  }

  gate.upstream.all(
    earlier => earlier < steps.size and steps[earlier].has_ended(scope.upstream(earlier))
  )
}

// `job_count` says how many jobs the step of that name has, and `outputs_of` is given an attempt's
// id.
pub fn Run.new(
  planned: [Gate],
  take links: Frozen<Links>,
  job_count: fn(Str) -> Size,
  outputs_of: fn(Str) -> OutputMap,
) -> Run {
  proved require gates.are_in_order(planned)

  claim not result.is_canceled and result.steps.size == planned.size
  claim identical(result.links, links)
  claim every at, step in result.steps {
    identical(step.gate, planned[at]) and step.jobs.size == job_count(step.gate.name)
  }

  claim every at, step in result.steps {
    every index, job in step.jobs {
      job.attempt is none
        and job.rerun is none
        and job.status == scheduled(
          result.steps[..at],
          step.gate,
          links.scope(at, index),
          is_canceled: false,
          outputs_of,
        )
    }
  }

  var steps = planned.map(gate => RunStep {
    gate: Frozen.of(gate),
    jobs: List.filled(job_count(gate.name), Job {}),
  })

  advance(edit steps, links, is_canceled: false, outputs_of)
  Run { steps, links }
}

pub fn Run.job(self, which: JobRef) -> read Job { @steps[which.step].jobs[which.job] }

pub fn Run.has_ended(self) -> Bool {
  claim result == every step in @steps {
    every job in step.jobs { job.status is not :waiting | :ready | :running }
  }

  @steps.all(step => step.has_ended())
}

// A run never waits on itself: until it ends, some job is running or is ready for a runner.
pub proof fn never_stuck(progress: Run) {
  claim progress.has_ended()
    or any step in progress.steps { step.has(:ready) or step.has(:running) }

  // The first step that hasn't ended is due, so none of its jobs is waiting.
  if progress.steps.find_where(step => not step.has_ended()) is some(first) {
    step = progress.steps[first]
    prove every index in 0..step.jobs.size {
      is_due(progress.steps, step.gate, progress.links.scope(first, index))
    }
  }
}

pub fn Run.start(edit self, which: JobRef, attempt: Str) {
  require @job(which).status is :ready

  claim @is_canceled == old @is_canceled
  claim every at, step in old @steps {
    every index, was in step.jobs {
      now = @steps[at].jobs[index]
      if at == which.step and index == which.job {
        now.status is :running and now.attempt == attempt
      } else {
        now == was
      }
    }
  }

  edit job = @steps[which.step].jobs[which.job]
  job.status = :running
  job.attempt = attempt
}

pub fn Run.finish(edit self, which: JobRef, outcome: Outcome, outputs_of: fn(Str) -> OutputMap) {
  require @job(which).status is :running
  require outcome is not :canceled or @should_stop(which)

  claim @is_canceled == old @is_canceled
  claim every at, step in old @steps {
    every index, was in step.jobs {
      now = @steps[at].jobs[index]
      now.attempt == was.attempt
        and if at == which.step and index == which.job {
          now.status == outcome.status
        } else if was.status is :waiting {
          now.status
            == scheduled(@steps[..at], step.gate, @links.scope(at, index), @is_canceled, outputs_of)
        } else {
          now == was
        }
    }
  }

  @steps[which.step].jobs[which.job].status = outcome.status
  advance(edit @steps, @links, @is_canceled, outputs_of)
}

// Fails these cleanup jobs without an attempt.
pub fn Run.abandon(edit self, jobs: [JobRef], outputs_of: fn(Str) -> OutputMap) {
  require every which in jobs { @is_ready_cleanup(which) }

  claim @is_canceled == old @is_canceled
  claim every at, step in old @steps {
    every index, was in step.jobs {
      now = @steps[at].jobs[index]
      if is_among(jobs, at, index) {
        now.status is :failed and now.attempt is none
      } else if was.status is :waiting {
        now.attempt == was.attempt
          and now.status
            == scheduled(@steps[..at], step.gate, @links.scope(at, index), @is_canceled, outputs_of)
      } else {
        now == was
      }
    }
  }

  for done, which in jobs {
    invariant has_same_shape(old @steps, @steps)
    invariant every at, step in old @steps {
      identical(@steps[at].decision, step.decision) and every index, was in step.jobs {
        is_failed = is_among(jobs[..done], at, index)
        @steps[at].jobs[index] == if is_failed { was.abandoned() } else { was }
      }
    }

    @steps[which.step].jobs[which.job] = @steps[which.step].jobs[which.job].abandoned()
  }

  advance(edit @steps, @links, @is_canceled, outputs_of)
}

pub fn Run.is_ready_cleanup(self, which: JobRef) -> Bool {
  step = @steps.get(which.step) else return false
  step.gate.when is :cleanup and step.jobs.get(which.job)?.status == :ready
}

pub spec fn is_among(jobs: [JobRef], step: Int, job: Int) -> Bool {
  any which in jobs { which.step == step and which.job == job }
}

// A running job stays so until its runner has stopped, and waiting jobs are canceled only as they
// come due. So a cleanup step never overtakes the work that it cleans up after.
pub fn Run.cancel(edit self) {
  claim @is_canceled
  claim every at, step in old @steps {
    every index, was in step.jobs {
      now = @steps[at].jobs[index]
      now.attempt == was.attempt
        and if was.status is :ready and step.gate.when is not :cleanup {
          now.status is :canceled
        } else if was.status is :waiting {
          now.status == scheduled(
            @steps[..at],
            step.gate,
            @links.scope(at, index),
            is_canceled: true,
            _ => no_outputs(),
          )
        } else {
          now == was
        }
    }
  }

  @is_canceled = true
  for at in 0..@steps.size {
    invariant has_same_shape(old @steps, @steps)
    invariant every each, step in old @steps {
      every index, was in step.jobs {
        is_stopped = each < at and was.status is :ready and step.gate.when is not :cleanup
        @steps[each].jobs[index] == if is_stopped { was.stopped() } else { was }
      }
    }

    if @steps[at].gate.when is :cleanup { continue }
    @steps[at].jobs =
      @steps[at].jobs.map(job => if job.status is :ready { job.stopped() } else { job })
  }

  // A canceled run evaluates no conditions.
  advance(edit @steps, @links, is_canceled: true, _ => no_outputs())
}

// Whether this job's runner should stop it.
pub fn Run.should_stop(self, which: JobRef) -> Bool {
  @is_canceled and @steps[which.step].gate.when is not :cleanup
}

// Runs the failed and canceled jobs again, and decides afresh each job that depends on one.
pub fn Run.retry(edit self, outputs_of: fn(Str) -> OutputMap) {
  require @has_ended()

  claim not @is_canceled
  claim every at, step in old @steps {
    every index, was in step.jobs {
      now = @steps[at].jobs[index]
      scope = @links.scope(at, index)
      if was.status is :failed | :canceled or follows_setback(old @steps, step.gate, scope) {
        now.attempt is none
          and now.rerun == rerun_after(was)
          and now.status
            == scheduled(@steps[..at], step.gate, scope, is_canceled: false, outputs_of)
      } else {
        now == was
      }
    }
  }

  @steps = reset_steps(@steps, @links)
  @is_canceled = false
  advance(edit @steps, @links, is_canceled: false, outputs_of)
}

spec fn rerun_after(was: Job) -> Rerun {
  if was.status is :failed | :canceled { :retried } else { :depends_on_retried }
}

pub fn Run.has_failures(self) -> Bool {
  @steps.any(step => step.jobs.any(job => job.needs_retry()))
}

fn reset_steps(steps: [RunStep], links: Links) -> List<RunStep> {
  proved require every at in 0..steps.size { is_sound(steps, links, at) }

  claim result.size == steps.size
  claim every at in 0..steps.size { is_reset(steps, links, at, result[at]) }

  // If a job isn't affected, then nor is any that it depends on, so all that it relied on stands.
  claim every at in 0..result.size { is_sound(result, links, at) }

  after = List.filled_by(steps.size, at => reset_step(steps, links, at))
  prove every at in 0..after.size { is_sound(after, links, at) } by {
    stays_sound(steps, after, links, at)
  }

  after
}

proof fn stays_sound(before: [RunStep], after: [RunStep], links: Links, at: Size) {
  require at < before.size and after.size == before.size and before.size <= 1 << 48
  require every each in 0..before.size { is_sound(before, links, each) }
  require every each in 0..before.size { is_reset(before, links, each, after[each]) }

  claim is_sound(after, links, at)

  keeps_upstream(before, after, links, at, 0)
  prove every index in 0..before[at].jobs.size {
    is_undisturbed(before, after, links, at, index)
  } by {
    keeps_upstream(before, after, links, at, index)
  }
}

// Unless a retry affects this job, it leaves all that the job depends on as it was.
spec fn is_undisturbed(
  before: [RunStep],
  after: [RunStep],
  links: Links,
  at: Size,
  index: Size,
) -> Bool {
  (gate, scope) = (before[at].gate, links.scope(at, index))
  follows_setback(before, gate, scope) or every earlier in gate.upstream {
    every other, job in before[earlier].jobs {
      not scope.upstream(earlier).has(other) or after[earlier].jobs[other] == job
    }
  }
}

proof fn keeps_upstream(before: [RunStep], after: [RunStep], links: Links, at: Size, index: Size) {
  require at < before.size and after.size == before.size and before.size <= 1 << 48
  require every each in 0..before.size { is_sound(before, links, each) }
  require every each in 0..before.size { is_reset(before, links, each, after[each]) }

  claim is_undisturbed(before, after, links, at, index)

  (gate, scope) = (before[at].gate, links.scope(at, index))
  prove every earlier in gate.upstream {
    every other in 0..before[earlier].jobs.size {
      if scope.upstream(earlier).has(other)
          and follows_setback(before, before[earlier].gate, links.scope(earlier, other)) {
        follows_setback(before, gate, scope)
      }
    }
  } by {
    is_transitive(links, at, index, earlier, other)
  }
}

fn reset_step(steps: [RunStep], links: Links, at: Size) -> RunStep {
  claim is_reset(steps, links, at, result)

  step = steps[at]
  is_first_affected = is_affected(steps, step.gate, links.scope(at, 0))
  jobs = List.filled_by(step.jobs.size, index => {
    job = step.jobs[index]
    if job.needs_retry() { return Job { rerun: :retried } }
    is_cleared = if links.is_matched(at) {
      is_affected(steps, step.gate, links.scope(at, index))
    } else {
      is_first_affected
    }

    if is_cleared { Job { rerun: :depends_on_retried } } else { job }
  })

  is_kept = not is_first_affected and not step.jobs.any(job => job.needs_retry())
  decision = if is_kept { step.decision } else { none }
  RunStep { gate: step.gate, decision, jobs }
}

fn is_affected(steps: [RunStep], gate: Gate, scope: Scope) -> Bool {
  claim result == follows_setback(steps, gate, scope)

  gate.upstream.any(earlier => {
    any index, job in steps[earlier].jobs {
      job.needs_retry() and scope.upstream(earlier).has(index)
    }
  })
}

spec fn is_reset(before: [RunStep], links: Links, at: Size, now: RunStep) -> Bool {
  was = before[at]
  identical(now.gate, was.gate)
    and now.jobs.size == was.jobs.size
    and (now.decision is none)
      == (was.decision is none
        or follows_setback(before, was.gate, links.scope(at, 0))
        or was.has(:failed)
        or was.has(:canceled))
    and every index, job in was.jobs {
      if job.status is :failed | :canceled
          or follows_setback(before, was.gate, links.scope(at, index)) {
        now.jobs[index].status is :waiting
          and now.jobs[index].attempt is none
          and now.jobs[index].rerun == rerun_after(job)
      } else {
        now.jobs[index] == job
      }
    }
}

// Whether a job with this scope depends on one that a retry would run again.
pub spec fn follows_setback(steps: [RunStep], gate: Gate, scope: Scope) -> Bool {
  opaque
  follows(steps, gate, scope, :failed) or follows(steps, gate, scope, :canceled)
}

// Only waiting jobs have changed, and none of them has started.
spec fn only_decides(before: [RunStep], after: [RunStep], is_canceled: Bool) -> Bool {
  has_same_shape(before, after) and every at, step in before {
    every index, was in step.jobs {
      now = after[at].jobs[index]
      now == was
        or (was.status is :waiting
          and now.attempt == was.attempt
          and now.rerun == was.rerun
          and (now.status is :ready | :skipped or (is_canceled and now.status is :canceled)))
    }
  }
}

// Decides each job that's due. One pass is enough, since a step comes after all that it needs.
fn advance(
  edit steps: List<RunStep>,
  links: Links,
  is_canceled: Bool,
  outputs_of: fn(Str) -> OutputMap,
) {
  proved require every at in 0..steps.size { is_sound(steps, links, at) }
  proved require if is_canceled { only_cleanup_is_ready(steps) }

  claim every at in 0..steps.size { is_sound(steps, links, at) }
  claim every at in 0..steps.size { is_up_to_date(steps, links, at) }
  claim only_decides(old steps, steps, is_canceled)
  claim every at, step in old steps {
    every index, was in step.jobs {
      if was.status is :waiting {
        steps[at].jobs[index].status
          == scheduled(steps[..at], step.gate, links.scope(at, index), is_canceled, outputs_of)
      }
    }
  }

  claim if is_canceled { only_cleanup_is_ready(steps) }

  for at in 0..steps.size {
    invariant every each in 0..steps.size { is_sound(steps, links, each) }
    invariant only_decides(old steps, steps, is_canceled)
    invariant if is_canceled { only_cleanup_is_ready(steps) }
    invariant every later in at..steps.size { identical(steps[later], (old steps)[later]) }

    // A decision reads only the steps before it, and the rest of the pass leaves those alone.
    invariant every done in 0..at {
      every index, was in (old steps)[done].jobs {
        if was.status is :waiting {
          steps[done].jobs[index].status == scheduled(
            steps[..done],
            steps[done].gate,
            links.scope(done, index),
            is_canceled,
            outputs_of,
          )
        }
      }
    }

    if links.is_matched(at) {
      steps[at].jobs = decide_each(steps[..at], steps[at], links, is_canceled, outputs_of)
    } else if steps[at].decision is none and is_due(steps, steps[at].gate, links.scope(at, 0)) {
      var known: TestCache = Map()
      made =
        decide(steps[..at], steps[at].gate, links.scope(at, 0), is_canceled, edit known, outputs_of)
      follow(edit steps[at], made.decision)
    }
  }
}

// Returns the jobs of the step that comes after `earlier`, with those that are due decided.
fn decide_each(
  earlier: [RunStep],
  step: RunStep,
  links: Links,
  is_canceled: Bool,
  outputs_of: fn(Str) -> OutputMap,
) -> List<Job> {
  claim result.size == step.jobs.size
  claim every index, was in step.jobs {
    now = result[index]
    now.attempt == was.attempt
      and now.rerun == was.rerun
      and now.status
        == if was.status is :waiting {
          scheduled(earlier, step.gate, links.scope(earlier.size, index), is_canceled, outputs_of)
        } else {
          was.status
        }
  }

  var jobs = copy step.jobs, known: TestCache = Map()
  for index, job in step.jobs {
    scope = links.scope(earlier.size, index)
    if job.status is :waiting and is_due(earlier, step.gate, scope) {
      made = decide(earlier, step.gate, scope, is_canceled, edit known, outputs_of)
      jobs[index].status = status_for(made.decision.reason)
    }
  }

  jobs
}

fn follow(edit step: RunStep, take decision: Decision) {
  status = status_for(decision.reason)
  step.jobs = step.jobs.map(job => if job.status is :waiting { Job { ..job, status } } else { job })
  step.decision = decision
}

fn status_for(reason: decisions.Reason) -> Status {
  match reason {
    :run_canceled => :canceled
    else => if decisions.runs(reason) { :ready } else { :skipped }
  }
}

// What a job that was waiting has to be now, in README.md's terms. `earlier` has the steps that
// come before its own.
pub spec fn scheduled(
  earlier: [RunStep],
  gate: Gate,
  scope: Scope,
  is_canceled: Bool,
  outputs_of: fn(Str) -> OutputMap,
) -> Status {
  if not is_due(earlier, gate, scope) { return :waiting }
  if gate.when is :cleanup { return :ready }
  if is_canceled { return :canceled }
  if gate.condition is some(condition)
      and not conditions.is_true(condition, earlier, scope, outputs_of) {
    return :skipped
  }

  if meets_when(earlier, gate, scope) { :ready } else { :skipped }
}

spec fn meets_when(earlier: [RunStep], gate: Gate, scope: Scope) -> Bool {
  follows_failure = follows(earlier, gate, scope, :failed)
  match gate.when {
    :success => not follows_failure and every need in gate.needs {
      need < earlier.size and earlier[need].ending(scope.needed(need)) == :succeeded
    }
    :failure => follows_failure
    :finished | :cleanup => true
  }
}

// A decision, with what its condition found.
pub data Explained { decision: Decision, findings: List<Finding> = [] }

fn without_findings(reason: decisions.Reason) -> Explained {
  Explained { decision: Decision { reason } }
}

fn decide(
  steps: [RunStep],
  gate: Gate,
  scope: Scope,
  is_canceled: Bool,
  edit known: TestCache,
  outputs_of: fn(Str) -> OutputMap,
) -> Explained {
  proved require is_due(steps, gate, scope)
  proved require conditions.are_accurate(known, steps, outputs_of)

  claim conditions.are_accurate(known, steps, outputs_of)
  claim status_for(result.decision.reason) == scheduled(steps, gate, scope, is_canceled, outputs_of)
  claim if gate.when is :cleanup { decisions.runs(result.decision.reason) }
  claim if is_canceled and decisions.runs(result.decision.reason) { gate.when is :cleanup }
  claim if decisions.runs(result.decision.reason) { not is_barred(steps, gate, scope) }

  if is_canceled and gate.when is not :cleanup { return without_findings(:run_canceled) }
  reason = decisions.reason_for(
    gate,
    upstream: List.filled_by(steps.size, at => steps[at].ending(scope.upstream(at))),
    needed: List.filled_by(steps.size, at => steps[at].ending(scope.needed(at))),
  )

  if not decisions.runs(reason) { return without_findings(reason) }
  condition = gate.condition else return without_findings(reason)
  verdict = condition.evaluate(steps, scope, edit known, outputs_of)
  decision = Decision {
    reason: if verdict.holds { reason } else { :condition_false },
    has_findings: not verdict.findings.is_empty(),
  }

  Explained { decision, findings: verdict.findings }
}

// What the condition of a step with no matched need found. It's evaluated again, on the jobs that
// the step depends on, which can't have changed since it was decided.
pub fn Run.findings_of(self, at: Size, outputs_of: fn(Str) -> OutputMap) -> List<Finding> {
  step = @steps[at]
  if step.decision?.has_findings != true { return [] }
  condition = step.gate.condition else panic("only a condition has findings")
  var known: TestCache = Map()
  condition.evaluate(@steps[..at], @links.scope(at, 0), edit known, outputs_of).findings
}

// How each of these jobs of a step was decided, or none for one that waits. With a matched need,
// that's worked out again in the same way. Otherwise the findings are the step's, and are left out.
pub fn Run.decisions_in(
  self,
  at: Size,
  jobs: [Size],
  outputs_of: fn(Str) -> OutputMap,
) -> List<Explained?> {
  claim result.size == jobs.size

  step = @steps[at]
  var known: TestCache = Map()
  jobs.map<Explained?>(index => {
    if not @links.is_matched(at) { return Explained { decision: try step.decision } }
    job = step.jobs[index]
    if job.status is :waiting { return none }
    is_canceled = job.status is :canceled and job.attempt is none and not job.was_stopped
    decide(@steps[..at], step.gate, @links.scope(at, index), is_canceled, edit known, outputs_of)
  })
}
