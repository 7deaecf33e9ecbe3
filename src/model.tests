// Compares runs of generated pipelines with a slow model, which is written from the words of
// SPEC.md and README.md. It stores only what runners and maintainers did, and derives the rest.
import ./conditions
import ./gates
import ./names
import ./pipeline { Step, When }
import ./run { JobRef, Outcome, Run }

type Few = Int where 0 <= it <= 2

// A step. It needs each earlier one whose bit is set, and may test that the first of them
// succeeded.
data Sketch { need_bits: u8, when: When, jobs: Few, tests_first_need: Bool }

type Event = start(u8) | succeed(u8) | break_down(u8) | finish_all | cancel | retry

type Model { steps: List<Sketch>, done: Map<(Int, Int), Text> = Map(), is_canceled: Bool = false }

fn Model.needs(self, step: Int) -> List<Int> {
  List.filled_by<Int>(step, i => i)
    .filter(earlier => ((@steps[step].need_bits >> earlier) & 1) == 1)
}

fn Model.tested_need(self, step: Int) -> Int? {
  if @steps[step].tests_first_need and @steps[step].when is not :cleanup {
    @needs(step).first()
  } else {
    none
  }
}

fn Model.depends_on(self, step: Int, other: Int) -> Bool {
  @needs(step).any(need => need == other or @depends_on(need, other))
}

fn Model.jobs(self) -> List<(Int, Int)> {
  var found = List<(Int, Int)>()
  for step, sketch in @steps {
    for job in 0..sketch.jobs { found.push((step, job)) }
  }

  found
}

fn is_over(status: Str) -> Bool { not ["waiting", "ready", "running"].has(status) }

fn Model.has_succeeded(self, step: Int) -> Bool {
  @steps[step].jobs > 0 and @jobs().all(job => job.0 != step or @status(job) == "succeeded")
}

fn Model.status(self, job: (Int, Int)) -> Text {
  if @done.get(job) is some(status) { return status }
  step = job.0
  earlier = @jobs().filter(other => @depends_on(step, other.0)).map(other => @status(other))
  if not earlier.all(status => is_over(status)) { return "waiting" }
  is_wanted = match @steps[step].when {
    :cleanup => return "ready"
    :finished => true
    :failure => earlier.has("failed")
    :success => not earlier.has("failed") and @needs(step).all(need => @has_succeeded(need))
  }

  if @is_canceled { return "canceled" }
  is_allowed = @tested_need(step).map(need => @has_succeeded(need)) else true
  if is_wanted and is_allowed { "ready" } else { "skipped" }
}

fn Model.cancel(edit self) {
  for job in @jobs() {
    if @status(job) == "skipped" { @done[job] = "skipped" }
  }

  @is_canceled = true
}

fn Model.retry(edit self) {
  retried = @jobs().filter(job => @status(job) == "failed" or @status(job) == "canceled")
  for job in @jobs() {
    if retried.any(other => other == job or @depends_on(job.0, other.0)) {
      _ = @done.swap_remove(job)
    }
  }

  @is_canceled = false
}

fn Model.pick(self, status: Str, choice: u8) -> (Int, Int)? {
  found = @jobs().filter(job => @status(job) == status)
  if found.is_empty() { none } else { found[Int(choice) % found.size] }
}

// The steps are submitted backward, so that they have to be put in order.
fn real_run(model: Model) -> Run {
  steps = List.filled_by(model.steps.size, at => Step {
    name: "{at}",
    command: "",
    needs: model.needs(at).map<names.Name>(need => "{need}"),
    when: model.steps[at].when,
    condition: model.tested_need(at).map<conditions.Condition>(
      need => :result(conditions.ResultTest { step: "{need}", equals: :succeeded })
    ),
  })

  Run(
    gates.plan(steps.reversed()),
    name => model.steps[name.to_int() else panic("a name is a number")].jobs,
  )
}

fn locate(real: Run, job: (Int, Int)) -> JobRef {
  step =
    real.steps.find_where(found => found.gate.name == "{job.0}") else panic("a step is missing")
  JobRef { step, job: job.1 }
}

// Starts a ready job in both, if there is one.
fn start_one(edit model: Model, edit real: Run, choice: u8) -> (Int, Int)? {
  job = try model.pick("ready", choice)
  model.done[job] = "running"
  real.start(locate(real, job), "attempt")
  job
}

fn end_one(edit model: Model, edit real: Run, choice: u8, outcome: Outcome) -> Bool {
  job = model.pick("running", choice)
    else start_one(edit model, edit real, choice)
    else return false
  model.done[job] = outcome.name
  real.finish(locate(real, job), outcome, (_, _) => none)
  true
}

test "a run agrees with the model" (sketches: [Sketch; 5], events: List<Event>) {
  var model = Model { steps: sketches.map(sketch => sketch) }
  var real = real_run(model)
  for event in events {
    match event {
      :start(choice) => _ = start_one(edit model, edit real, choice)
      :succeed(choice) => _ = end_one(edit model, edit real, choice, :succeeded)
      :break_down(choice) => _ = end_one(edit model, edit real, choice, :failed)
      :finish_all => {
        while end_one(edit model, edit real, 0, :succeeded) {}
        expect real.has_ended()
      }
      :cancel => if not real.has_ended() {
        model.cancel()
        real.cancel()
      }
      :retry => if real.has_ended() {
        model.retry()
        real.retry((_, _) => none)
      }
    }

    for job in model.jobs() {
      expect real.job(locate(real, job)).status.name == model.status(job)
    }
  }
}
