// A run's steps and their jobs, as they're saved.
import bitset { BitSet }
import server/store
import ./conditions { Ending }
import ./decisions { Decision }
import ./gates { Gate }
import ./links { Part }

pub table Status | has_ended: Bool {
  waiting        | false
  ready          | false
  running        | false
  succeeded      | true
  failed         | true
  canceled       | true
  skipped        | true
}

// How a job that was started can end. It's lost if its runner falls silent. That counts as a
// failure, since the job may have had effects, and so isn't safe to hand out again.
pub table Outcome | status: Status {
  succeeded       | :succeeded
  failed          | :failed
  canceled        | :canceled
  lost            | :failed
}

// Only a success counts as one, and only a runner that stopped gets its job canceled.
claim every outcome: Outcome {
  outcome.status is :succeeded | :failed | :canceled
    and (outcome.status is :succeeded) == (outcome is :succeeded)
    and (outcome.status is :canceled) == (outcome is :canceled)
}

// `attempt` is the id of the attempt that gave it this status, if any. A failed job has none only
// if a maintainer gave up on it.
pub data Job {
  status: Status = :waiting,
  attempt: Text? = none,
  rerun: Rerun? = none,
  was_stopped: Bool = false,  // It was ready, and then its run was canceled.
}

pub fn Job.abandoned(self) -> Job { Job { ..self, status: :failed, attempt: none } }

pub fn Job.stopped(self) -> Job { Job { ..self, status: :canceled, was_stopped: true } }

pub fn Job.needs_retry(self) -> Bool { @status is :failed | :canceled }

// Why a retry last put a job back to waiting.
pub type Rerun = retried | depends_on_retried

pub data JobRef { step: Size, job: Size }

// A step with a matched need has no `decision`, since its jobs are decided one by one. The gate is
// shared, since each change copies its run, and may have little memory.
pub data RunStep { gate: Frozen<Gate>, decision: Decision? = none, jobs: List<Job> }

pub RunStep is store.Row {
  version = 2

  fn upgrade(take old: RunStepV1) -> RunStep {
    jobs =
      List.filled_by(old.jobs.size, at => Job { ..old.jobs[at], was_stopped: old.stopped.has(at) })
    RunStep { gate: old.gate, decision: old.decision, jobs }
  }
}

// `stopped` has the positions of the jobs that were stopped, if the step has a matched need.
data RunStepV1 {
  gate: Frozen<Gate>,
  decision: Decision? = none,
  jobs: List<Job>,
  stopped: BitSet = BitSet.new(),
}

pub RunStepV1 is store.Row

pub fn RunStep.has_ended(self, part: Part = :whole) -> Bool {
  every index, job in @jobs { job.status.has_ended or not part.has(index) }
}

pub fn RunStep.has(self, status: Status, part: Part = :whole) -> Bool {
  any index, job in @jobs { job.status == status and part.has(index) }
}

// How that part of the step ended. One with no jobs counts as skipped.
pub fn RunStep.ending(self, part: Part = :whole) -> Ending? {
  claim (result is none) == (@has(:waiting, part) or @has(:ready, part) or @has(:running, part))
  claim if result is some(ending) {
    (ending is :failed) == (any index, job in @jobs { part.has(index) and job.status is :failed })
      and (ending is :canceled) == (@has(:canceled, part) and not @has(:failed, part))
      and (ending is :succeeded)
        == ((any index in 0..@jobs.size { part.has(index) })
          and every index, job in @jobs { not part.has(index) or job.status is :succeeded })
  }

  if not @has_ended(part) { return none }
  if @has(:failed, part) { return :failed }
  if @has(:canceled, part) { return :canceled }
  if @has(:succeeded, part) and not @has(:skipped, part) { :succeeded } else { :skipped }
}

pub spec fn has_same_shape(before: [RunStep], after: [RunStep]) -> Bool {
  after.size == before.size and every at, step in before {
    identical(after[at].gate, step.gate) and after[at].jobs.size == step.jobs.size
  }
}
