// What a viewer sees of a run, including why each job ran or didn't.
import json { Json }
import ./conditions { Finding }
import ./explanations { Explanation }
import ./json_pieces { members, write_text }
import ./names { Label, Name }
import ./pipeline { Need, When }
import ./run { Run }
import ./run_steps { JobRef, Status }
import ./state { SavedRun }
import ./stored_outputs
import ./work { StepWork, Work }

pub type RunStatus = running | canceling | succeeded | failed | canceled

// A run without its steps.
pub data RunView {
  id: Text,
  name: Text,
  submitted_by: Text,
  submitted_at: Moment,
  status: RunStatus,
  replaced_by: Text?,
}

pub RunView is Json

pub fn summary(id: Str, saved: SavedRun) -> RunView {
  SavedRun { name, submitted_by, submitted_at, progress, replaced_by } = saved
  RunView { id, name, submitted_by, submitted_at, status: status_of(progress), replaced_by }
}

fn status_of(progress: Run) -> RunStatus {
  if not progress.has_ended() {
    return if progress.is_canceled { :canceling } else { :running }
  }

  if not progress.has_failures() { return :succeeded }
  if progress.is_canceled { :canceled } else { :failed }
}

// All that it takes to show a run with its steps. That can come to over 60 MB of JSON, and a full
// server gives a request under 2 MB. So this has none of the words, and `write` makes them as it
// goes.
pub data FullView {
  summary: RunView,
  progress: Run,
  planned: Frozen<Work>,
  outputs: stored_outputs.Snapshot,
}

// Passes its JSON to `add`, a little at a time.
pub fn FullView.write<E>(self, add: fn(Str) fails E) fails E {
  add("\{{members(@summary)},\"steps\":[")
  for at in 0..@progress.steps.size {
    if at > 0 { add(",") }
    @write_step(at, add)
  }

  add("]}")
}

// The fields of a step and of a job that are short enough to write in one go.
data StepView is Json { needs: List<Need>, when: When, result: conditions.Ending? }
data JobView is Json { matrix: Map<Text, Text>, labels: List<Label>, status: Status, why: Text }

fn FullView.write_step<E>(self, at: Size, add: fn(Str) fails E) fails E {
  step = @progress.steps[at]
  planned = @planned.of_step(step.gate.name)
  view = StepView {
    needs: step.gate.needs.map(need => as_written(@progress.steps[need].gate.name, planned)),
    when: step.gate.when,
    result: step.ending(),
  }

  add("\{\"name\":{json.quote(step.gate.name)},\"command\":")
  write_text(planned.command, add)
  add(",{members(view)}")
  write_findings(explanations.step_findings(@progress, at, id => @outputs.of_attempt(id)), add)
  add(`,"jobs":[`)
  explanations.for_each_job(
    @progress,
    @planned,
    at,
    id => @outputs.of_attempt(id),
    (which, explanation) => {
      if which.job > 0 { add(",") }
      @write_job(which, explanation, add)
    },
  )

  add("]}")
}

fn FullView.write_job<E>(self, which: JobRef, explanation: Explanation, add: fn(Str) fails E)
    fails E {
  job = @progress.job(which)
  planned = @planned.of_step(@progress.steps[which.step].gate.name)
  view = JobView {
    matrix: planned.matrix_of(which.job),
    labels: planned.jobs[which.job].labels,
    status: job.status,
    why: explanation.why,
  }

  add("\{{members(view)}")
  if explanation.findings is some(findings) { write_findings(findings, add) }
  if job.attempt is some(id) { add(",\"attempt\":{json.quote(id)}") }
  add("}")
}

fn write_findings<E>(findings: [Finding], add: fn(Str) fails E) fails E {
  add(`,"findings":[`)
  for at, finding in findings {
    if at > 0 { add(",") }
    add(json.quote(finding.text()))
  }

  add("]")
}

fn as_written(need: Name, planned: StepWork) -> Need {
  :matched(planned.matches.first_where(each => each.step == need) else return :whole(need))
}
