// What a viewer sees of a run, including why each job ran or didn't.
import json { Json }
import ./names { Label }
import ./pipeline { When }
import ./run { Run, RunStep, Status }
import ./state { SavedRun }
import ./work { StepWork, Work }
import ./conditions

pub type RunStatus = running | succeeded | failed

// A list of runs leaves out their steps.
pub data RunView {
  id: Text,
  name: Text,
  submitted_by: Text,
  submitted_at: Moment,
  status: RunStatus,
  steps: List<StepView>? = none,
}

pub RunView is Json

pub data StepView {
  name: Text,
  command: Text,
  needs: List<Text>,
  when: When,
  result: conditions.Ending?,
  findings: List<Text>,
  jobs: List<JobView>,
}

pub data JobView {
  matrix: Map<Text, Text>,
  labels: List<Label>,
  status: Status,
  why: Text,
  attempt: Text?,
}

pub fn summary(id: Str, saved: SavedRun) -> RunView {
  SavedRun { name, submitted_by, submitted_at, progress } = saved
  RunView { id, name, submitted_by, submitted_at, status: status_of(progress) }
}

pub fn in_full(id: Str, saved: SavedRun, planned: Work) -> RunView {
  steps = saved.progress.steps.map(
    step => step_view(saved.progress, step, planned.of_step(step.gate.name))
  )
  RunView { ..summary(id, saved), steps }
}

fn status_of(progress: Run) -> RunStatus {
  if not progress.has_ended() { return :running }
  if progress.has(:failed) { :failed } else { :succeeded }
}

fn step_view(progress: Run, step: RunStep, planned: StepWork) -> StepView {
  why = explain_step(progress, step)
  jobs = List.filled_by(step.jobs.size, at => {
    job = step.jobs[at]
    JobView {
      matrix: planned.matrix_of(at),
      labels: planned.jobs[at].labels,
      status: job.status,
      why,
      attempt: job.attempt,
    }
  })

  StepView {
    name: step.gate.name,
    command: planned.command,
    needs: step.gate.needs.map<Text>(need => progress.steps[need].gate.name),
    when: step.gate.when,
    result: step.ending(),
    findings: step.decision?.findings else [],
    jobs,
  }
}

fn explain_step(progress: Run, step: RunStep) -> Text {
  step_names = progress.steps.map<Text>(each => each.gate.name)
  if step.decision is some(decision) { return decision.explain(step_names) }
  pending = step.gate.upstream.first_where(earlier => not progress.steps[earlier].has_ended())
    else panic("a step that's due has been decided")
  "It's waiting for {step_names[pending]} to end."
}
