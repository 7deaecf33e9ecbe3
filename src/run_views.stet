// What a viewer sees of a run, including why each job ran or didn't.
import json { Json }
import ./conditions { Finding }
import ./explanations { Explanation }
import ./json_pieces { add_field, send_long_field }
import ./names { Name }
import ./pipeline { Need }
import ./run { Run }
import ./run_steps { JobRef }
import ./state { SavedRun }
import ./stored_outputs
import ./work { StepWork, Work }

pub type RunStatus = running | canceling | succeeded | failed | canceled

// A run without its steps.
pub data RunView {
  id: Text,
  name: Text,
  submitted_by: Text,
  submitted_at: Moment,
  status: RunStatus,
  replaced_by: Text?,
}

pub RunView is Json

pub fn summary(id: Str, saved: SavedRun) -> RunView {
  SavedRun { name, submitted_by, submitted_at, progress, replaced_by } = saved
  RunView { id, name, submitted_by, submitted_at, status: status_of(progress), replaced_by }
}

fn status_of(progress: Run) -> RunStatus {
  if not progress.has_ended() {
    return if progress.is_canceled { :canceling } else { :running }
  }

  if not progress.has_failures() { return :succeeded }
  if progress.is_canceled { :canceled } else { :failed }
}

// All that it takes to show a run with its steps. That can come to over 60 MB of JSON, and a full
// server gives a request under 2 MB. So this has none of the words, and `write` makes them as it
// goes.
pub data FullView {
  summary: RunView,
  progress: Run,
  planned: Frozen<Work>,
  outputs: stored_outputs.Snapshot,
}

// Passes its JSON to `send`, a little at a time. This and the next two functions give every field
// of the reply, in order.
pub fn FullView.write<E>(self, send: fn(Str) fails E) fails E {
  RunView { id, name, submitted_by, submitted_at, status, replaced_by } = @summary
  var out = json.Encoder.new()
  out.open_object()
  add_field(edit out, "id", id)
  add_field(edit out, "name", name)
  add_field(edit out, "submitted_by", submitted_by)
  add_field(edit out, "submitted_at", submitted_at)
  add_field(edit out, "status", status.name)
  if replaced_by is some(newer) { add_field(edit out, "replaced_by", newer) }

  out.add_name("steps")
  out.open_list()
  for at in 0..@progress.steps.size { @write_step(edit out, at, send) }
  out.close_list()
  out.close_object()
  send(out.finish())
}

fn FullView.write_step<E>(self, edit out: json.Encoder, at: Size, send: fn(Str) fails E) fails E {
  step = @progress.steps[at]
  planned = @planned.of_step(step.gate.name)
  needs = step.gate.needs.map(need => as_written(@progress.steps[need].gate.name, planned))
  findings = explanations.step_findings(@progress, at, id => @outputs.of_attempt(id))

  out.open_object()
  add_field(edit out, "name", step.gate.name)
  send_long_field(edit out, "command", planned.command, send)
  add_field(edit out, "needs", needs)
  add_field(edit out, "when", step.gate.when.name)
  if step.ending() is some(ending) { add_field(edit out, "result", ending.name) }
  send_findings(edit out, "findings", findings, send)

  out.add_name("jobs")
  out.open_list()
  explanations.for_each_job(
    @progress,
    @planned,
    at,
    id => @outputs.of_attempt(id),
    (which, explanation) => @write_job(edit out, which, explanation, send),
  )

  out.close_list()
  out.close_object()
}

fn FullView.write_job<E>(
  self,
  edit out: json.Encoder,
  which: JobRef,
  explanation: Explanation,
  send: fn(Str) fails E,
) fails E {
  job = @progress.job(which)
  planned = @planned.of_step(@progress.steps[which.step].gate.name)

  out.open_object()
  add_field(edit out, "matrix", planned.matrix_of(which.job))
  add_field(edit out, "labels", planned.jobs[which.job].labels)
  add_field(edit out, "status", job.status.name)
  add_field(edit out, "why", explanation.why)
  if explanation.findings is some(findings) { send_findings(edit out, "findings", findings, send) }
  if job.attempt is some(id) { add_field(edit out, "attempt", id) }
  out.close_object()
  send(out.take_written())
}

fn send_findings<E>(edit out: json.Encoder, name: Str, findings: [Finding], send: fn(Str) fails E)
    fails E {
  out.add_name(name)
  out.open_list()
  for finding in findings {
    out.add_text(finding.text())
    send(out.take_written())
  }

  out.close_list()
}

fn as_written(need: Name, planned: StepWork) -> Need {
  :matched(planned.matches.first_where(each => each.step == need) else return :whole(need))
}
