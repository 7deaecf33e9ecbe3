// What a viewer sees of a run, including why each job ran or didn't.
import json { Json }
import ./conditions { Finding, OutputMap }
import ./decisions { Decision }
import ./links { Part }
import ./names { Label, Name }
import ./pipeline { Need, When }
import ./run { JobRef, Run, RunStep, Status }
import ./state { SavedRun }
import ./work { StepWork, Work }

pub type RunStatus = running | canceling | succeeded | failed | canceled

// A list of runs leaves out their steps.
pub data RunView {
  id: Text,
  name: Text,
  submitted_by: Text,
  submitted_at: Moment,
  status: RunStatus,
  replaced_by: Text?,
  steps: List<StepView>? = none,
}

pub RunView is Json

pub data StepView {
  name: Text,
  command: Text,
  needs: List<Need>,
  when: When,
  result: conditions.Ending?,
  findings: List<Text>,
  jobs: List<JobView>,
}

pub data JobView {
  matrix: Map<Text, Text>,
  labels: List<Label>,
  status: Status,
  why: Text,
  findings: List<Text>?,  // Only in a step with a matched need.
  attempt: Text?,
}

pub fn summary(id: Str, saved: SavedRun) -> RunView {
  SavedRun { name, submitted_by, submitted_at, progress, replaced_by } = saved
  RunView { id, name, submitted_by, submitted_at, status: status_of(progress), replaced_by }
}

pub fn in_full(
  id: Str,
  saved: SavedRun,
  planned: Work,
  outputs_of: fn(Str) -> OutputMap,
) -> RunView {
  steps = List.filled_by(
    saved.progress.steps.size,
    at => step_view(saved.progress, planned, at, outputs_of),
  )
  RunView { ..summary(id, saved), steps }
}

fn status_of(progress: Run) -> RunStatus {
  if not progress.has_ended() {
    return if progress.is_canceled { :canceling } else { :running }
  }

  if not progress.has_failures() { return :succeeded }
  if progress.is_canceled { :canceled } else { :failed }
}

fn step_view(
  progress: Run,
  all_work: Work,
  position: Size,
  outputs_of: fn(Str) -> OutputMap,
) -> StepView {
  step = progress.steps[position]
  planned = all_work.of_step(step.gate.name)
  decided = progress.decisions_in(position, Part.whole.positions(step.jobs.size), outputs_of)
  jobs = List.filled_by(step.jobs.size, at => {
    job = step.jobs[at]
    JobView {
      matrix: planned.matrix_of(at),
      labels: planned.jobs[at].labels,
      status: job.status,
      why: explain_job(
        progress,
        all_work,
        JobRef { step: position, job: at },
        decided[at]?.decision,
      ),
      findings: if progress.links.is_matched(position) {
        in_words(decided[at]?.findings else [])
      } else {
        none
      },
      attempt: job.attempt,
    }
  })

  StepView {
    name: step.gate.name,
    command: planned.command,
    needs: step.gate.needs.map(need => as_written(progress.steps[need].gate.name, planned)),
    when: step.gate.when,
    result: step.ending(),
    findings: in_words(progress.findings_of(position, outputs_of)),
    jobs,
  }
}

fn in_words(findings: [Finding]) -> List<Text> { findings.map(finding => finding.text()) }

fn as_written(need: Name, planned: StepWork) -> Need {
  :matched(planned.matches.first_where(each => each.step == need) else return :whole(need))
}

pub fn explain_job(progress: Run, planned: Work, which: JobRef, decision: Decision?) -> Text {
  job = progress.job(which)
  if job.status is :canceled and job.attempt is none {
    return Decision { reason: :run_canceled }.explain(false, _ => "")
  }

  if job.status is :failed and job.attempt is none {
    return "A maintainer gave up on it because no runner could take it."
  }

  why = explain_decision(progress, planned, which, decision)
  match job.rerun {
    none => why
    some(:retried) => "A maintainer retried it. {why}"
    some(:depends_on_retried) => "A job that it depends on was retried. {why}"
  }
}

fn explain_decision(progress: Run, planned: Work, which: JobRef, decision: Decision?) -> Text {
  scope = progress.links.scope(which.step, which.job)
  made = decision else {
    pending = progress.steps[which.step].gate.upstream.first_where(
      earlier => not progress.steps[earlier].has_ended(scope.upstream(earlier))
    ) else panic("a job that's due has been decided")
    awaited =
      blame(progress, planned, pending, scope.upstream(pending), status => not status.has_ended)
    return "It's waiting for {awaited} to end."
  }

  made.explain(progress.links.is_matched(which.step), step => {
    if made.reason is :need_skipped(_) {
      blame(progress, planned, step, scope.needed(step), status => status is :skipped)
    } else {
      blame(progress, planned, step, scope.upstream(step), status => status is :failed)
    }
  })
}

// Names a step. In a pipeline that uses `match`, this adds the options of the first job in that
// part of it that's responsible.
fn blame(
  progress: Run,
  planned: Work,
  at: Size,
  part: Part,
  is_responsible: fn(Status) -> Bool,
) -> Text {
  step = progress.steps[at]
  name = step.gate.name
  if progress.links.is_empty() or step.jobs.is_empty() { return name }
  job = part.positions(step.jobs.size).first_where(index => is_responsible(step.jobs[index].status))
    else panic("a step is only named for one of its jobs")
  options = planned.of_step(name).matrix_of(job).map((axis, option) => "{axis}: {option}")
  if options.is_empty() { name } else { "{name} ({options.join(", ")})" }
}
