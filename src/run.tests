import json
import ./pipeline { Step }

// The step called build has two jobs, and any other has one.
fn run_of(steps: [Str]) -> Run {
  written = steps.map(fields => json.decode<Step>(`{"command":"",` + fields + "}"))
  Run(gates.plan(written), name => if name == "build" { 2 } else { 1 }, no_outputs)
}

const build = `"name":"build"`
const deploy = `"name":"deploy","needs":["build"]`
const tidy = `"name":"tidy","needs":["deploy"],"when":"cleanup"`

fn Run.summary(self) -> Text {
  @steps.map(step => step.jobs.map(job => job.status.name).join(",")).join(" ")
}

// Every job reports that "go" is "yes".
fn Run.play(edit self, step: Size, job: Size, outcome: Outcome) {
  which = JobRef { step, job }
  if @job(which).status is :ready { @start(which, "{step}.{job}") }
  @finish(which, outcome, _ => Frozen.of(Map.of_pairs<Text, Text>([("go", "yes")])))
}

test "a step waits for every job of the steps that it needs" {
  var run = run_of([build, deploy, tidy])
  run.play(0, 0, :succeeded)
  expect run.summary() == "succeeded,ready waiting waiting"
  run.play(0, 1, :succeeded)
  expect run.summary() == "succeeded,succeeded ready waiting"
}

test "a failure skips later steps, but not its siblings or the cleanup" {
  var run = run_of([build, deploy, tidy])
  run.play(0, 0, :failed)
  expect run.summary() == "failed,ready waiting waiting"
  run.play(0, 1, :succeeded)
  expect run.summary() == "failed,succeeded skipped ready" and not run.has_ended()
  run.play(2, 0, :succeeded)
  expect run.has_ended()
}

test "a condition reads the outputs of earlier jobs" {
  (value, status) = each(("yes", "ready"), ("no", "skipped"))
  condition = `,"condition":{"output":{"step":"build","name":"go","equals":"` + value + `"}}`
  var run = run_of([build, deploy + condition])
  for job in 0..2 { run.play(0, job, :succeeded) }
  expect run.summary() == "succeeded,succeeded {status}"
}

test "a cancellation leaves only the cleanup to do" {
  var run = run_of([build, deploy, tidy, `"name":"report","needs":["tidy"],"when":"finished"`])
  run.cancel()
  expect run.summary() == "canceled,canceled canceled ready waiting"
  run.play(2, 0, :succeeded)
  expect run.summary() == "canceled,canceled canceled succeeded canceled"
}

test "after a cancellation, the cleanup waits for jobs that are still running" {
  var run = run_of([build, deploy, tidy])
  run.start(JobRef { step: 0, job: 0 }, "first")
  run.cancel()
  expect run.summary() == "running,canceled waiting waiting"
  run.play(0, 0, :succeeded)
  expect run.summary() == "succeeded,canceled canceled ready"
}

test "a retry reruns what a failure affected, and keeps the rest" {
  var run = run_of([build, deploy, tidy, `"name":"docs"`])
  run.play(0, 0, :failed)
  for (step, job) in [(0, 1), (2, 0), (3, 0)] { run.play(step, job, :succeeded) }
  expect run.summary() == "failed,succeeded skipped succeeded succeeded"

  run.retry(no_outputs)
  expect run.summary() == "ready,succeeded waiting waiting succeeded"
  run.play(0, 0, :succeeded)
  expect run.summary() == "succeeded,succeeded ready waiting succeeded"
}

test "a retry resumes a canceled run" {
  var run = run_of([build, deploy])
  run.play(0, 0, :succeeded)
  run.cancel()
  run.retry(no_outputs)
  expect run.summary() == "succeeded,ready waiting"
}
