// The progress of one run. Its jobs' statuses change only here.
import server/store
import ./conditions { Ending }
import ./decisions { Decision }
import ./gates { Gate }

pub table Status | has_ended: Bool {
  waiting        | false
  ready          | false
  running        | false
  succeeded      | true
  failed         | true
  canceled       | true
  skipped        | true
}

// How a job that was started can end.
pub table Outcome | status: Status {
  succeeded       | :succeeded
  failed          | :failed
  canceled        | :canceled
  lost            | :failed  // Its runner fell silent. It may have had effects, so it isn't handed out again.
}

// `attempt` is the id of the attempt that gave it this status, if any.
pub data Job { status: Status = :waiting, attempt: Text? = none }

pub data JobRef { step: Size, job: Size }

pub data RunStep { gate: Gate, decision: Decision? = none, jobs: List<Job> }

pub fn RunStep.has_ended(self) -> Bool { @jobs.all(job => job.status.has_ended) }

pub fn RunStep.has(self, status: Status) -> Bool { @jobs.any(job => job.status == status) }

// A step with no jobs counts as skipped.
pub fn RunStep.ending(self) -> Ending? {
  if not @has_ended() { return none }
  if @has(:failed) { return :failed }
  if @has(:canceled) { return :canceled }
  if @has(:succeeded) { :succeeded } else { :skipped }
}

pub type Run { pub readonly steps: List<RunStep>, pub readonly is_canceled: Bool = false }
  // allow(slow-guard): a run has at most 100 steps and 1,000 jobs.
  claim every at in 0..@steps.size { is_sound(@steps, at) }
  // No step is left waiting once it's due.
  // allow(slow-guard): as above.
  claim every step in @steps { step.decision is not none or not is_due(@steps, step.gate) }
  // allow(slow-guard): as above.
  claim if @is_canceled { only_cleanup_is_ready(@steps) }

pub Run is store.Row

spec fn is_sound(steps: [RunStep], at: Int) -> Bool {
  step = steps[at]
  (every earlier in step.gate.upstream { earlier < at })
    // Jobs wait until their step is decided, and that isn't before it's due.
    and (every job in step.jobs { (job.status is :waiting) == (step.decision is none) })
    and (step.decision is none or is_due(steps, step.gate))
    // A cleanup job is never passed over.
    and (step.gate.when is not :cleanup or every job in step.jobs { not is_passed_over(job) })
    // An ordinary job never runs on top of a failure.
    and (step.gate.when is not :success
      or (every earlier in step.gate.upstream { not steps[earlier].has(:failed) })
      or every job in step.jobs { job.status is :waiting or is_passed_over(job) })
}

spec fn is_passed_over(job: Job) -> Bool { job.status is :skipped | :canceled }

spec fn only_cleanup_is_ready(steps: [RunStep]) -> Bool {
  every step in steps { step.gate.when is :cleanup or not step.has(:ready) }
}

fn is_due(steps: [RunStep], gate: Gate) -> Bool {
  gate.upstream.all(earlier => earlier < steps.size and steps[earlier].has_ended())
}

// `job_count` says how many jobs the step of that name has.
pub fn Run.new(planned: [Gate], job_count: fn(Str) -> Size) -> Run {
  require every at, gate in planned {
    every earlier in gate.upstream { earlier < at }
  }

  var steps = planned.map(gate => RunStep { gate, jobs: List.filled(job_count(gate.name), Job {}) })
  advance(edit steps, is_canceled: false, (_, _) => none)
  Run { steps }
}

pub fn Run.job(self, which: JobRef) -> read Job { @steps[which.step].jobs[which.job] }

pub fn Run.has_ended(self) -> Bool { @steps.all(step => step.has_ended()) }

pub fn Run.has(self, status: Status) -> Bool { @steps.any(step => step.has(status)) }

pub fn Run.start(edit self, which: JobRef, attempt: Str) {
  require @job(which).status is :ready

  @steps[which.step].jobs[which.job] = Job { status: :running, attempt }
}

// `output_of` is given an attempt's id and an output's name.
pub fn Run.finish(edit self, which: JobRef, outcome: Outcome, output_of: fn(Str, Str) -> Text?) {
  require @job(which).status is :running
  require outcome is not :canceled or @should_stop(which)

  @steps[which.step].jobs[which.job].status = outcome.status
  advance(edit @steps, @is_canceled, output_of)
}

// A running job stays so until its runner has stopped, and waiting jobs are canceled only as they
// come due. So a cleanup step never overtakes the work that it cleans up after.
pub fn Run.cancel(edit self) {
  claim @is_canceled

  @is_canceled = true
  for at in 0..@steps.size {
    invariant every each in 0..@steps.size { is_sound(@steps, each) }
    invariant only_cleanup_is_ready(@steps[..at])

    if @steps[at].gate.when is not :cleanup { @steps[at].move_jobs(:ready, :canceled) }
  }

  advance(edit @steps, is_canceled: true, (_, _) => none)
}

// Whether this job's runner should stop it.
pub fn Run.should_stop(self, which: JobRef) -> Bool {
  @is_canceled and @steps[which.step].gate.when is not :cleanup
}

// Decides each step that's due. One pass is enough, since a step comes after all that it needs.
fn advance(edit steps: List<RunStep>, is_canceled: Bool, output_of: fn(Str, Str) -> Text?) {
  proved require every at in 0..steps.size { is_sound(steps, at) }
  proved require if is_canceled { only_cleanup_is_ready(steps) }

  claim every at in 0..steps.size { is_sound(steps, at) }
  claim every step in steps { step.decision is not none or not is_due(steps, step.gate) }
  claim if is_canceled { only_cleanup_is_ready(steps) }

  for at in 0..steps.size {
    invariant every each in 0..steps.size { is_sound(steps, each) }
    invariant if is_canceled { only_cleanup_is_ready(steps) }
    invariant every done in 0..at {
      steps[done].decision is not none or not is_due(steps, steps[done].gate)
    }

    if steps[at].decision is none and is_due(steps, steps[at].gate) {
      decision = decide(steps, steps[at].gate, is_canceled, output_of)
      steps[at].follow(decision)
    }
  }
}

fn RunStep.move_jobs(edit self, from: Status, to: Status) {
  @jobs = @jobs.map(job => if job.status == from { Job { ..job, status: to } } else { job })
}

fn RunStep.follow(edit self, take decision: Decision) {
  status: Status = match decision.reason {
    :run_canceled => :canceled
    else => if decisions.runs(decision.reason) { :ready } else { :skipped }
  }

  @move_jobs(:waiting, status)
  @decision = decision
}

fn decide(
  steps: [RunStep],
  gate: Gate,
  is_canceled: Bool,
  output_of: fn(Str, Str) -> Text?,
) -> Decision {
  proved require is_due(steps, gate)

  claim if gate.when is :cleanup { decisions.runs(result.reason) }
  claim if is_canceled and decisions.runs(result.reason) { gate.when is :cleanup }
  claim if gate.when is :success and decisions.runs(result.reason) {
    every earlier in gate.upstream { not steps[earlier].has(:failed) }
  }

  if is_canceled and gate.when is not :cleanup { return Decision { reason: :run_canceled } }
  reason = decisions.reason_for(gate, steps.map(step => step.ending()))
  if not decisions.runs(reason) { return Decision { reason } }
  condition = gate.condition else return Decision { reason }
  verdict = condition.evaluate(
    name => step_named(steps, name).ending() else panic("a condition tests only upstream steps"),
    (name, output) => step_named(steps, name).jobs.map(job => output_of(try job.attempt, output)),
  )

  Decision {
    reason: if verdict.holds { reason } else { :condition_false },
    findings: verdict.findings,
  }
}

fn step_named(steps: [RunStep], name: Str) -> read RunStep {
  steps.first_where(step => step.gate.name == name)
    else panic("a condition tests only upstream steps")
}
