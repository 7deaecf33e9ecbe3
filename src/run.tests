import ./samples { on_both, on_linux, on_os, steps_of }
import ./submission

fn run_of(steps: [Str]) -> Run { submission.prepare(steps_of(steps)).progress }

const build = on_both("build")
const deploy = `"name":"deploy","needs":["build"]`
const tidy = `"name":"tidy","needs":["deploy"],"when":"cleanup"`

fn Run.summary(self) -> Text {
  @steps.map(step => step.jobs.map(job => job.status.name).join(",")).join(" ")
}

// Every job reports that "go" is "yes".
fn Run.play(edit self, step: Size, job: Size, outcome: Outcome) {
  which = JobRef { step, job }
  if @job(which).status is :ready { @start(which, "{step}.{job}") }
  @finish(which, outcome, _ => Frozen.of(Map.of_pairs<Text, Text>([("go", "yes")])))
}

test "a step waits for every job of the steps that it needs" {
  var run = run_of([build, deploy, tidy])
  run.play(0, 0, :succeeded)
  expect run.summary() == "succeeded,ready waiting waiting"
  run.play(0, 1, :succeeded)
  expect run.summary() == "succeeded,succeeded ready waiting"
}

test "a failure skips later steps, but not its siblings or the cleanup" {
  var run = run_of([build, deploy, tidy])
  run.play(0, 0, :failed)
  expect run.summary() == "failed,ready waiting waiting"
  run.play(0, 1, :succeeded)
  expect run.summary() == "failed,succeeded skipped ready" and not run.has_ended()
  run.play(2, 0, :succeeded)
  expect run.has_ended()
}

test "a condition reads the outputs of earlier jobs" {
  (value, status) = each(("yes", "ready"), ("no", "skipped"))
  condition = `,"condition":{"output":{"step":"build","name":"go","equals":"` + value + `"}}`
  var run = run_of([build, deploy + condition])
  for job in 0..2 { run.play(0, job, :succeeded) }
  expect run.summary() == "succeeded,succeeded {status}"
}

test "a cancellation leaves only the cleanup to do" {
  var run = run_of([build, deploy, tidy, `"name":"report","needs":["tidy"],"when":"finished"`])
  run.cancel()
  expect run.summary() == "canceled,canceled canceled ready waiting"
  run.play(2, 0, :succeeded)
  expect run.summary() == "canceled,canceled canceled succeeded canceled"
}

test "after a cancellation, the cleanup waits for jobs that are still running" {
  var run = run_of([build, deploy, tidy])
  run.start(JobRef { step: 0, job: 0 }, "first")
  run.cancel()
  expect run.summary() == "running,canceled waiting waiting"
  run.play(0, 0, :succeeded)
  expect run.summary() == "succeeded,canceled canceled ready"
}

test "a retry reruns what a failure affected, and keeps the rest" {
  var run = run_of([build, deploy, tidy, `"name":"docs"`])
  run.play(0, 0, :failed)
  for (step, job) in [(0, 1), (2, 0), (3, 0)] { run.play(step, job, :succeeded) }
  expect run.summary() == "failed,succeeded skipped succeeded succeeded"

  run.retry(_ => no_outputs())
  expect run.summary() == "ready,succeeded waiting waiting succeeded"
  run.play(0, 0, :succeeded)
  expect run.summary() == "succeeded,succeeded ready waiting succeeded"
}

test "a retry resumes a canceled run" {
  var run = run_of([build, deploy])
  run.play(0, 0, :succeeded)
  run.cancel()
  run.retry(_ => no_outputs())
  expect run.summary() == "succeeded,ready waiting"
}

test "a canceled run is cleaned up and retried job by job" {
  down = on_both("down", on_os("test")) + `,"when":"cleanup"`
  var run = run_of([on_both("up"), on_both("test", on_os("up")), down])
  run.play(0, 0, :succeeded)
  run.start(JobRef { step: 0, job: 1 }, "mac")
  run.cancel()
  expect run.summary() == "succeeded,running canceled,waiting ready,waiting"
  run.play(0, 1, :canceled)
  expect run.summary() == "succeeded,canceled canceled,canceled ready,ready"

  for job in 0..2 { run.play(2, job, :succeeded) }
  run.retry(_ => no_outputs())
  expect run.summary() == "succeeded,ready ready,waiting waiting,waiting"
  expect run.steps[0].jobs[0].attempt == "0.0"
}

const ship = `"name":"ship","needs":["test"]`

test "a failure that nothing matches holds up nothing" {
  var run = run_of([build, on_linux("test", on_os("build")), ship])
  run.play(0, 0, :succeeded)
  run.play(0, 1, :failed)
  for step in 1..3 { run.play(step, 0, :succeeded) }
  expect run.summary() == "succeeded,failed succeeded succeeded" and run.has_failures()
}

test "a job depends on another by any path" {
  docs = `"name":"docs","needs":["build"]`
  var run = run_of([build, docs, on_linux("test", on_os("build") + `,"docs"`), ship])
  run.play(0, 0, :succeeded)
  expect run.summary() == "succeeded,ready waiting waiting waiting"
  run.play(0, 1, :failed)
  expect run.summary() == "succeeded,failed skipped skipped skipped"
}

test "a job depends on what a step with no jobs needs" {
  docs = `"name":"docs","needs":["build"],"matrix":{"n":["1"]},"exclude":[{"n":"1"}]`
  tests = on_linux("test", on_os("build") + `,"docs"`) + `,"when":"finished"`
  var run = run_of([build, docs, tests, ship])
  run.play(0, 0, :succeeded)
  expect run.summary() == "succeeded,ready  waiting waiting"
  run.play(0, 1, :failed)
  run.play(2, 0, :succeeded)
  expect run.summary() == "succeeded,failed  succeeded skipped"
}

test "a need has succeeded if the needed jobs have, though another that's depended on was skipped" {
  var run = run_of([
    on_both("lint"),
    on_both("fix", on_os("lint"))
      + `,"condition":{"output":{"step":"lint","name":"go","equals":"yes"}}`,
    `"name":"docs","needs":["fix"],"when":"finished"`,
    on_both("test", on_os("fix") + `,"docs"`),
  ])

  mac = JobRef { step: 0, job: 1 }
  run.start(mac, "mac")
  run.finish(mac, :succeeded, _ => no_outputs())
  for step in 0..3 { run.play(step, 0, :succeeded) }
  expect run.summary() == "succeeded,succeeded succeeded,skipped succeeded ready,skipped"
  expect run.steps[1].ending() == :skipped
}
