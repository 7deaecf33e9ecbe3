// What a viewer sees of a run, including why each job ran or didn't.
import json { Json }
import ./conditions { Finding }
import ./decisions { Decision }
import ./json_pieces { members, write_text }
import ./links { Part }
import ./names { Label, Name }
import ./pipeline { Need, When }
import ./run { Run }
import ./run_steps { JobRef, RunStep, Status }
import ./scheduling { Explained }
import ./state { SavedRun }
import ./stored_outputs
import ./work { StepWork, Work }

pub type RunStatus = running | canceling | succeeded | failed | canceled

// A run without its steps.
pub data RunView {
  id: Text,
  name: Text,
  submitted_by: Text,
  submitted_at: Moment,
  status: RunStatus,
  replaced_by: Text?,
}

pub RunView is Json

pub fn summary(id: Str, saved: SavedRun) -> RunView {
  SavedRun { name, submitted_by, submitted_at, progress, replaced_by } = saved
  RunView { id, name, submitted_by, submitted_at, status: status_of(progress), replaced_by }
}

fn status_of(progress: Run) -> RunStatus {
  if not progress.has_ended() {
    return if progress.is_canceled { :canceling } else { :running }
  }

  if not progress.has_failures() { return :succeeded }
  if progress.is_canceled { :canceled } else { :failed }
}

// All that it takes to show a run with its steps. That can come to over 60 MB of JSON, and a full
// server gives a request under 2 MB. So this has none of the words, and `write` makes them as it
// goes.
pub data FullView {
  summary: RunView,
  progress: Run,
  planned: Frozen<Work>,
  outputs: stored_outputs.Snapshot,
}

// Passes its JSON to `add`, a little at a time.
pub fn FullView.write<E>(self, add: fn(Str) fails E) fails E {
  add("\{{members(@summary)},\"steps\":[")
  for at in 0..@progress.steps.size {
    if at > 0 { add(",") }
    @write_step(at, add)
  }

  add("]}")
}

// The fields of a step and of a job that are short enough to write in one go.
data StepView is Json { needs: List<Need>, when: When, result: conditions.Ending? }
data JobView is Json { matrix: Map<Text, Text>, labels: List<Label>, status: Status, why: Text }

fn FullView.write_step<E>(self, at: Size, add: fn(Str) fails E) fails E {
  step = @progress.steps[at]
  planned = @planned.of_step(step.gate.name)
  view = StepView {
    needs: step.gate.needs.map(need => as_written(@progress.steps[need].gate.name, planned)),
    when: step.gate.when,
    result: step.ending(),
  }

  add("\{\"name\":{json.quote(step.gate.name)},\"command\":")
  write_text(planned.command, add)
  add(",{members(view)}")
  write_findings(@progress.findings_of(at, id => @outputs.of_attempt(id)), add)
  add(`,"jobs":[`)
  all_jobs = Part.whole.positions(step.jobs.size)
  for job, decided in @progress.decisions_in(at, all_jobs, id => @outputs.of_attempt(id)) {
    if job > 0 { add(",") }
    @write_job(JobRef { step: at, job }, decided, add)
  }

  add("]}")
}

fn FullView.write_job<E>(self, which: JobRef, decided: Explained?, add: fn(Str) fails E) fails E {
  job = @progress.job(which)
  planned = @planned.of_step(@progress.steps[which.step].gate.name)
  view = JobView {
    matrix: planned.matrix_of(which.job),
    labels: planned.jobs[which.job].labels,
    status: job.status,
    why: explain_job(@progress, @planned, which, decided?.decision),
  }

  add("\{{members(view)}")
  if @progress.links.is_matched(which.step) { write_findings(decided?.findings else [], add) }
  if job.attempt is some(id) { add(",\"attempt\":{json.quote(id)}") }
  add("}")
}

fn write_findings<E>(findings: [Finding], add: fn(Str) fails E) fails E {
  add(`,"findings":[`)
  for at, finding in findings {
    if at > 0 { add(",") }
    add(json.quote(finding.text()))
  }

  add("]")
}

fn as_written(need: Name, planned: StepWork) -> Need {
  :matched(planned.matches.first_where(each => each.step == need) else return :whole(need))
}

pub fn explain_job(progress: Run, planned: Work, which: JobRef, decision: Decision?) -> Text {
  job = progress.job(which)
  if job.status is :canceled and job.attempt is none {
    return Decision { reason: :run_canceled }.explain(false, _ => "")
  }

  if job.status is :failed and job.attempt is none {
    return "A maintainer gave up on it because no runner could take it."
  }

  why = explain_decision(progress, planned, which, decision)
  match job.rerun {
    none => why
    some(:retried) => "A maintainer retried it. {why}"
    some(:depends_on_retried) => "A job that it depends on was retried. {why}"
  }
}

fn explain_decision(progress: Run, planned: Work, which: JobRef, decision: Decision?) -> Text {
  scope = progress.links.scope(which.step, which.job)
  made = decision else {
    pending = progress.steps[which.step].gate.upstream.first_where(
      earlier => not progress.steps[earlier].has_ended(scope.upstream(earlier))
    ) else panic("a job that's due has been decided")
    awaited =
      blame(progress, planned, pending, scope.upstream(pending), status => not status.has_ended)
    return "It's waiting for {awaited} to end."
  }

  made.explain(progress.links.is_matched(which.step), step => {
    if made.reason is :need_skipped(_) {
      blame(progress, planned, step, scope.needed(step), status => status is :skipped)
    } else {
      blame(progress, planned, step, scope.upstream(step), status => status is :failed)
    }
  })
}

// Names a step. In a pipeline that uses `match`, this adds the options of the first job in that
// part of it that's responsible.
fn blame(
  progress: Run,
  planned: Work,
  at: Size,
  part: Part,
  is_responsible: fn(Status) -> Bool,
) -> Text {
  step = progress.steps[at]
  name = step.gate.name
  if progress.links.is_empty() or step.jobs.is_empty() { return name }
  job = part.positions(step.jobs.size).first_where(index => is_responsible(step.jobs[index].status))
    else panic("a step is only named for one of its jobs")
  options = planned.of_step(name).matrix_of(job).map((axis, option) => "{axis}: {option}")
  if options.is_empty() { name } else { "{name} ({options.join(", ")})" }
}
