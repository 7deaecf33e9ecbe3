// Says why a job has its status, and what its condition found.
//
// A run saves no findings, and no decisions for a step with a matched need. Those are worked out
// again here, from jobs that can't have changed since.
import ./conditions { Finding, OutputMap, TestCache }
import ./decisions { Decision }
import ./links { Part }
import ./run { Run }
import ./run_steps { Job, JobRef, Status }
import ./scheduling
import ./work { Work }

// Only a job with a matched need has its own `findings`. Any other's are its step's.
pub data Explanation { why: Text, findings: List<Finding>? }

// What the condition of a step with no matched need found.
pub fn step_findings(progress: Run, at: Size, outputs_of: fn(Str) -> OutputMap) -> List<Finding> {
  step = progress.steps[at]
  if step.decision?.has_findings != true { return [] }
  condition = step.gate.condition else panic("only a condition has findings")
  scope = progress.links.scope(at, 0)
  var known: TestCache = Map()
  condition.evaluate(progress.steps[..at], scope, edit known, outputs_of).findings
}

pub fn of_job(
  progress: Run,
  planned: Work,
  which: JobRef,
  outputs_of: fn(Str) -> OutputMap,
) -> Explanation {
  var known: TestCache = Map()
  explain(progress, planned, which, edit known, outputs_of)
}

// The same for all of a step's jobs. They come one at a time, since together they may take
// megabytes.
pub fn for_each_job<E>(
  progress: Run,
  planned: Work,
  at: Size,
  outputs_of: fn(Str) -> OutputMap,
  visit: fn(JobRef, Explanation) fails E,
) fails E {
  var known: TestCache = Map()
  for job in 0..progress.steps[at].jobs.size {
    which = JobRef { step: at, job }
    visit(which, explain(progress, planned, which, edit known, outputs_of))
  }
}

// What has to be explained about a job. One that was `decided` was skipped or made ready, and may
// since have run.
type Fate = waiting | decided | canceled_while_waiting | canceled_while_ready | abandoned

fn fate_of(job: Job) -> Fate {
  if job.status is :waiting { return :waiting }
  if job.attempt is not none { return :decided }
  match job.status {
    :canceled => if job.was_stopped { :canceled_while_ready } else { :canceled_while_waiting }
    :failed => :abandoned
    else => :decided
  }
}

const canceled_sentence = "The run was canceled before it could start."

fn explain(
  progress: Run,
  planned: Work,
  which: JobRef,
  edit known: TestCache,
  outputs_of: fn(Str) -> OutputMap,
) -> Explanation {
  proved require conditions.are_accurate(known, progress.steps[..which.step], outputs_of)

  claim conditions.are_accurate(known, progress.steps[..which.step], outputs_of)

  job = progress.job(which)
  nothing_found: List<Finding>? = if progress.links.is_matched(which.step) { [] } else { none }
  match fate_of(job) {
    :waiting => Explanation {
      why: after_any_retry(job, why_it_waits(progress, planned, which)),
      findings: nothing_found,
    }
    :decided => {
      (decision, findings) = recall_decision(progress, which, edit known, outputs_of)
      Explanation {
        why: after_any_retry(job, why_it_was_decided(progress, planned, which, decision)),
        findings,
      }
    }
    :canceled_while_waiting => Explanation { why: canceled_sentence, findings: nothing_found }
    :canceled_while_ready => {
      (_, findings) = recall_decision(progress, which, edit known, outputs_of)
      Explanation { why: canceled_sentence, findings }
    }
    :abandoned => Explanation {
      why: "A maintainer gave up on it because no runner could take it.",
      findings: nothing_found,
    }
  }
}

// The decision that skipped this job or made it ready, and the job's own findings.
fn recall_decision(
  progress: Run,
  which: JobRef,
  edit known: TestCache,
  outputs_of: fn(Str) -> OutputMap,
) -> (Decision, List<Finding>?) {
  require progress.job(which).status is not :waiting
  proved require conditions.are_accurate(known, progress.steps[..which.step], outputs_of)

  claim conditions.are_accurate(known, progress.steps[..which.step], outputs_of)

  step = progress.steps[which.step]
  if not progress.links.is_matched(which.step) {
    return (step.decision else panic("a step that's due has been decided"), none)
  }

  (earlier, scope) = (progress.steps[..which.step], progress.links.scope(which.step, which.job))
  (decision, findings) =
    scheduling.decide(earlier, step.gate, scope, is_canceled: false, edit known, outputs_of)
  (decision, findings)
}

fn after_any_retry(job: Job, take why: Text) -> Text {
  match job.rerun {
    none => why
    some(:retried) => "A maintainer retried it. {why}"
    some(:depends_on_retried) => "A job that it depends on was retried. {why}"
  }
}

fn why_it_waits(progress: Run, planned: Work, which: JobRef) -> Text {
  scope = progress.links.scope(which.step, which.job)
  pending = progress.steps[which.step].gate.upstream.first_where(
    earlier => not progress.steps[earlier].has_ended(scope.upstream(earlier))
  ) else panic("a job that's due has been decided")
  awaited =
    blame(progress, planned, pending, scope.upstream(pending), status => not status.has_ended)
  "It's waiting for {awaited} to end."
}

fn why_it_was_decided(progress: Run, planned: Work, which: JobRef, decision: Decision) -> Text {
  scope = progress.links.scope(which.step, which.job)
  in_words(decision, is_matched: progress.links.is_matched(which.step), step => {
    if decision.reason is :need_skipped(_) {
      blame(progress, planned, step, scope.needed(step), status => status is :skipped)
    } else {
      blame(progress, planned, step, scope.upstream(step), status => status is :failed)
    }
  })
}

// A job with a matched need doesn't need whole steps. `name_of` is given a step's position.
fn in_words(decision: Decision, is_matched: Bool, name_of: fn(Size) -> Text) -> Text {
  needed = if is_matched { "jobs" } else { "steps" }
  sentence: Text = match decision.reason {
    :no_needs => "It needs no other step."
    :needs_succeeded => "The {needed} that it needs succeeded."
    :needs_ended => "The {needed} that it needs have ended."
    :handles_failure(step) => "It runs after a failure, and {name_of(step)} failed."
    :is_cleanup => "It's a cleanup step, and the {needed} that it needs have ended."
    :earlier_failure(step) => "It depends on {name_of(step)}, which failed."
    :need_skipped(step) => "It needs {name_of(step)}, which was skipped."
    :nothing_failed => "It runs only after a failure, and nothing that it depends on failed."
    :condition_false => "Its condition was false."
    :run_canceled => canceled_sentence
  }

  if decisions.runs(decision.reason) and decision.has_findings {
    "{sentence} Its condition held."
  } else {
    sentence
  }
}

// Names a step. In a pipeline that uses `match`, this adds the options of the first job in that
// part of it that's responsible.
fn blame(
  progress: Run,
  planned: Work,
  at: Size,
  part: Part,
  is_responsible: fn(Status) -> Bool,
) -> Text {
  step = progress.steps[at]
  name = step.gate.name
  if progress.links.is_empty() or step.jobs.is_empty() { return name }
  job = part.positions(step.jobs.size).first_where(index => is_responsible(step.jobs[index].status))
    else panic("a step is only named for one of its jobs")
  options = planned.of_step(name).matrix_of(job).map((axis, option) => "{axis}: {option}")
  if options.is_empty() { name } else { "{name} ({options.join(", ")})" }
}
