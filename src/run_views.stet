// What a viewer sees of a run, including why each job ran or didn't.
import json { Json }
import ./conditions { OutputMap }
import ./decisions { Decision }
import ./links { Part }
import ./names { Label, Name }
import ./pipeline { Need, When }
import ./run { JobRef, Run, RunStep, Status }
import ./state { SavedRun }
import ./work { StepWork, Work }

pub type RunStatus = running | canceling | succeeded | failed | canceled

// A list of runs leaves out their steps.
pub data RunView {
  id: Text,
  name: Text,
  submitted_by: Text,
  submitted_at: Moment,
  status: RunStatus,
  steps: List<StepView>? = none,
}

pub RunView is Json

pub data StepView {
  name: Text,
  command: Text,
  needs: List<Need>,
  when: When,
  result: conditions.Ending?,
  findings: List<Text>,
  jobs: List<JobView>,
}

pub data JobView {
  matrix: Map<Text, Text>,
  labels: List<Label>,
  status: Status,
  why: Text,
  attempt: Text?,
}

pub fn summary(id: Str, saved: SavedRun) -> RunView {
  SavedRun { name, submitted_by, submitted_at, progress } = saved
  RunView { id, name, submitted_by, submitted_at, status: status_of(progress) }
}

pub fn in_full(
  id: Str,
  saved: SavedRun,
  planned: Work,
  outputs_of: fn(Str) -> OutputMap,
) -> RunView {
  steps = List.filled_by(
    saved.progress.steps.size,
    at => step_view(saved.progress, planned, at, outputs_of),
  )
  RunView { ..summary(id, saved), steps }
}

fn status_of(progress: Run) -> RunStatus {
  if not progress.has_ended() {
    return if progress.is_canceled { :canceling } else { :running }
  }

  if not progress.has_failures() { return :succeeded }
  if progress.is_canceled { :canceled } else { :failed }
}

fn step_view(
  progress: Run,
  all_work: Work,
  position: Size,
  outputs_of: fn(Str) -> OutputMap,
) -> StepView {
  step = progress.steps[position]
  planned = all_work.of_step(step.gate.name)
  decided = progress.decisions_in(position, Part.whole.positions(step.jobs.size), outputs_of)
  jobs = List.filled_by(step.jobs.size, at => {
    job = step.jobs[at]
    JobView {
      matrix: planned.matrix_of(at),
      labels: planned.jobs[at].labels,
      status: job.status,
      why: explain_job(progress, JobRef { step: position, job: at }, decided[at]),
      attempt: job.attempt,
    }
  })

  StepView {
    name: step.gate.name,
    command: planned.command,
    needs: step.gate.needs.map(need => as_written(progress.steps[need].gate.name, planned)),
    when: step.gate.when,
    result: step.ending(),
    findings: step.decision?.findings else [],
    jobs,
  }
}

fn as_written(need: Name, planned: StepWork) -> Need {
  :matched(planned.matches.first_where(each => each.step == need) else return :whole(need))
}

pub fn explain_job(progress: Run, which: JobRef, decision: Decision?) -> Text {
  job = progress.job(which)
  if job.status is :canceled and job.attempt is none {
    return Decision { reason: :run_canceled }.explain([])
  }

  if job.status is :failed and job.attempt is none {
    return "A maintainer gave up on it because no runner could take it."
  }

  why = explain_decision(progress, which, decision)
  match job.rerun {
    none => why
    some(:retried) => "A maintainer retried it. {why}"
    some(:depends_on_retried) => "A job that it depends on was retried. {why}"
  }
}

fn explain_decision(progress: Run, which: JobRef, decision: Decision?) -> Text {
  step_names = progress.steps.map<Text>(each => each.gate.name)
  if decision is some(made) { return made.explain(step_names) }
  scope = progress.links.scope(which.step, which.job)
  pending = progress.steps[which.step].gate.upstream.first_where(
    earlier => not progress.steps[earlier].has_ended(scope.upstream(earlier))
  ) else panic("a job that's due has been decided")
  "It's waiting for {step_names[pending]} to end."
}
