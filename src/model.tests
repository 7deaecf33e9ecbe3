// Compares runs of generated pipelines with a slow model, which is written from the words of
// SPEC.md, README.md and NOTES.md. It stores what runners and maintainers did, and derives the
// rest.
import json
import ./conditions { Ending, OutputMap }
import ./pipeline { Match, Need, Step, When }
import ./run { Run }
import ./run_steps { JobRef, Outcome }
import ./submission

pub type Few = Int where 0 <= it <= 2

// A step. It needs each earlier one whose bit is set.
pub data Sketch { need_bits: u8, when: When, jobs: Few, check: Check? }

// A condition. Only a group's first two parts count, and only down to `deepest_group`.
pub type Check = of_result(ResultCheck) | of_output(OutputCheck) | group(Group, List<Check>)
pub type Group = all_of | any_of | none_of

const deepest_group = 3

// `choice` picks one of the steps that the condition's own step depends on.
pub data ResultCheck { choice: u8, equals: TestedResult }
pub data OutputCheck { choice: u8, name: OutputName, equals: Answer, is_one_enough: Bool }

pub type TestedResult = Ending where it is not :canceled
pub type OutputName = go | vm
pub type Answer = yes | no
pub data Outputs { go: Answer?, vm: Answer? }

pub fn Outputs.get(self, name: OutputName) -> Answer? {
  if name is :go { @go } else { @vm }
}

pub fn Outputs.to_map(self) -> Map<Text, Text> {
  Map.of_pairs(OutputName.all.filter_map<(Text, Text)>(name => (name.name, (try @get(name)).name)))
}

pub const no_outputs = Outputs { go: none, vm: none }

// A step's position, and a job's among that step's.
pub type JobId = (Int, Int)

pub data Model {
  steps: List<Sketch>,
  match_bits: List<u8> = [],  // For each step, which of its needs are matched, if they can be.
  done: Map<JobId, Text> = Map(),
  outputs: Map<JobId, Outputs> = Map(),
  is_canceled: Bool = false,
}

fn Model.needs(self, step: Int) -> List<Int> {
  List.filled_by<Int>(step, i => i)
    .filter(earlier => ((@steps[step].need_bits >> earlier) & 1) == 1)
}

fn Model.is_upstream(self, step: Int, other: Int) -> Bool {
  @needs(step).any(need => need == other or @is_upstream(need, other))
}

fn Model.matches(self, step: Int, need: Int) -> Bool {
  bits = @match_bits.get(step) else return false
  ((bits >> need) & 1) == 1 and @steps[step].jobs <= @steps[need].jobs
}

fn Model.jobs_of(self, step: Int) -> List<JobId> { @jobs().filter(job => job.0 == step) }

fn Model.needed_from(self, job: JobId, need: Int) -> List<JobId> {
  @jobs_of(need).filter(other => other.1 == job.1 or not @matches(job.0, need))
}

pub fn Model.depends_on(self, job: JobId, other: JobId) -> Bool {
  @needs(job.0).any(need => @leads_to(need, @needed_from(job, need), other))
}

// Whether needing these jobs of a step means depending on `other`.
fn Model.leads_to(self, step: Int, needed: [JobId], other: JobId) -> Bool {
  if @steps[step].jobs == 0 {
    return @needs(step).any(need => @leads_to(need, @jobs_of(need), other))
  }

  needed.any(job => job == other or @depends_on(job, other))
}

fn Model.seen_by(self, job: JobId, step: Int) -> List<JobId> {
  @jobs_of(step).filter(other => @depends_on(job, other))
}

pub fn Model.jobs(self) -> List<JobId> {
  var found = List<JobId>()
  for step, sketch in @steps {
    for job in 0..sketch.jobs { found.push((step, job)) }
  }

  found
}

fn is_over(status: Str) -> Bool { not ["waiting", "ready", "running"].has(status) }

pub fn Model.has_ended(self) -> Bool { @jobs().all(job => is_over(@status(job))) }

pub fn Model.run_status(self) -> Text {
  if not @has_ended() {
    return if @is_canceled { "canceling" } else { "running" }
  }

  if (@jobs_that_are("failed") + @jobs_that_are("canceled")).is_empty() { return "succeeded" }
  if @is_canceled { "canceled" } else { "failed" }
}

// How these jobs ended, once they have.
fn Model.result(self, jobs: [JobId]) -> Ending {
  statuses = jobs.map(job => @status(job))
  if statuses.has("failed") { return :failed }
  if statuses.has("canceled") { return :canceled }
  if statuses.is_empty() or statuses.has("skipped") { :skipped } else { :succeeded }
}

fn Model.check_of(self, step: Int) -> Check? {
  if @steps[step].when is :cleanup or @needs(step).is_empty() { none } else { @steps[step].check }
}

fn Model.tested_step(self, step: Int, choice: u8) -> Int {
  earlier = List.filled_by<Int>(step, i => i).filter(other => @is_upstream(step, other))
  earlier[Int(choice) % earlier.size]
}

fn parts_that_count(parts: [Check], depth: Int) -> [Check] {
  parts.first_items(if depth < deepest_group { 2 } else { 0 })
}

fn Model.passes(self, job: JobId, check: Check, depth: Int = 0) -> Bool {
  match check {
    :of_result(wanted) =>
      @result(@seen_by(job, @tested_step(job.0, wanted.choice))) == wanted.equals
    :of_output(wanted) => {
      answers = @seen_by(job, @tested_step(job.0, wanted.choice))
        .map(other => (@outputs.get(other) else no_outputs).get(wanted.name) == wanted.equals)

      answers.has(true) and (wanted.is_one_enough or not answers.has(false))
    }
    :group(group, parts) => {
      answers = parts_that_count(parts, depth).map(part => @passes(job, part, depth + 1))
      match group {
        :all_of => not answers.has(false)
        :any_of => answers.has(true)
        :none_of => not answers.has(true)
      }
    }
  }
}

// The facts that settle a check. In a group, those are of its first part that's enough alone, or
// else of all its parts.
fn Model.facts(self, job: JobId, check: Check, depth: Int = 0) -> List<Text> {
  match check {
    :of_result(wanted) => {
      step = @tested_step(job.0, wanted.choice)
      ["the result of {step} is {@result(@seen_by(job, step)).name}"]
    }
    :of_output(wanted) => {
      step = @tested_step(job.0, wanted.choice)
      seen = @seen_by(job, step)
      matches =
        seen.count(other => (@outputs.get(other) else no_outputs).get(wanted.name) == wanted.equals)
      ["{wanted.name.name} is \"{wanted.equals.name}\" in {matches} of {seen.size} jobs of {step}"]
    }
    :group(group, parts) => {
      counted = parts_that_count(parts, depth)
      if counted.first_where(part => @passes(job, part, depth + 1) != (group is :all_of))
          is some(enough) {
        return @facts(job, enough, depth + 1)
      }

      counted.flat_map(part => @facts(job, part, depth + 1))
    }
  }
}

// What the job's condition found. Returns none if it was canceled before it started, since that
// depends on when.
pub fn Model.findings(self, job: JobId) -> List<Text>? {
  status = @status(job)
  if status == "canceled" and not @has_started(job) { return none }
  if status == "waiting" or not @meets_when(job, @earlier_statuses(job)) { return [] }
  @check_of(job.0).map(check => @facts(job, check)) else []
}

fn Model.earlier_statuses(self, job: JobId) -> List<Text> {
  @jobs().filter(other => @depends_on(job, other)).map(other => @status(other))
}

fn Model.meets_when(self, job: JobId, earlier: [Text]) -> Bool {
  match @steps[job.0].when {
    :cleanup | :finished => true
    :failure => earlier.has("failed")
    :success => not earlier.has("failed")
      and @needs(job.0).all(need => @result(@needed_from(job, need)) == :succeeded)
  }
}

pub fn Model.status(self, job: JobId) -> Text {
  if @done.get(job) is some(status) { return status }
  step = job.0
  earlier = @earlier_statuses(job)
  if not earlier.all(status => is_over(status)) { return "waiting" }
  if @steps[step].when is :cleanup { return "ready" }
  if @is_canceled { return "canceled" }
  is_allowed = @check_of(step).map(check => @passes(job, check)) else true
  if @meets_when(job, earlier) and is_allowed { "ready" } else { "skipped" }
}

// What the job's explanation has to say of a job that's awaited, failed or skipped. `order` has the
// steps as the run shows them.
pub fn Model.blame(self, job: JobId, order: [Int]) -> Text? {
  (status, when) = (@status(job), @steps[job.0].when)
  earlier = order.flat_map(step => @seen_by(job, step))
  if status == "waiting" {
    return "for {@name_of(try earlier.first_where(other => not is_over(@status(other))))} to end"
  }

  failed = earlier.first_where(other => @status(other) == "failed")
  if when is :failure and (status == "ready" or @has_started(job)) {
    return "and {@name_of(try failed)} failed"
  }

  if when is not :success or status != "skipped" { return none }
  if failed is some(other) { return "on {@name_of(other)}, which failed" }
  need = try @needs(job.0).first_where(step => @result(@needed_from(job, step)) != :succeeded)
  skipped = @needed_from(job, need).first_where(other => @status(other) == "skipped")
  "needs {skipped.map(other => @name_of(other)) else "{need}"}, which was skipped"
}

fn Model.name_of(self, job: JobId) -> Text {
  uses_match = any step in 0..@steps.size { @needs(step).any(need => @matches(step, need)) }
  if uses_match { "{job.0} (n: {job.1})" } else { "{job.0}" }
}

pub fn Model.has_started(self, job: JobId) -> Bool {
  @outputs.has(job) or @status(job) == "running"
}

pub fn Model.should_stop(self, job: JobId) -> Bool {
  @is_canceled and @steps[job.0].when is not :cleanup
}

pub fn Model.end(edit self, job: JobId, outcome: Outcome, outputs: Outputs) {
  @done[job] = if outcome is :lost { "failed" } else { outcome.name }
  @outputs[job] = if outcome is :lost { no_outputs } else { outputs }
}

pub fn Model.cancel(edit self) {
  for job in @jobs() {
    if @status(job) == "skipped" { @done[job] = "skipped" }
  }

  @is_canceled = true
}

pub fn Model.ready_cleanups(self) -> List<JobId> {
  @jobs_that_are("ready").filter(job => @steps[job.0].when is :cleanup)
}

// They fail with no attempt or outputs.
pub fn Model.give_up(edit self, jobs: [JobId]) {
  for job in jobs { @done[job] = "failed" }
}

pub fn Model.retry(edit self) {
  retried = @jobs_that_are("failed") + @jobs_that_are("canceled")
  for job in @jobs() {
    if retried.any(other => other == job or @depends_on(job, other)) {
      _ = @done.swap_remove(job)
      _ = @outputs.swap_remove(job)
    }
  }

  @is_canceled = false
}

pub fn Model.jobs_that_are(self, status: Str) -> List<JobId> {
  @jobs().filter(job => @status(job) == status)
}

pub fn Model.pick(self, status: Str, choice: u8) -> JobId? {
  found = @jobs_that_are(status)
  if found.is_empty() { none } else { found[Int(choice) % found.size] }
}

// The steps as a developer would write them, but backward, so that they have to be put in order. A
// step is named by its position. So is a job's option on the axis "n", and that's its label too.
pub fn Model.written_steps(self) -> List<Step> {
  List
    .filled_by(@steps.size, at => {
      sketch = @steps[at]
      excluded = List.filled_by(3 - sketch.jobs, i => Map.of_pairs<Text, Text>([("n", "{2 - i}")]))
      var written = json.decode<Step>(
        json.object()
          .put("name", "{at}")
          .put("command", "")
          .put("needs", @needs(at).map(need => @written_need(at, need)))
          .put("when", sketch.when.name)
          .object("matrix", json.object().put("n", List.filled_by(3, n => "{n}")))
          .put("exclude", excluded)
          .put("labels", List.filled<Text>(1, `{n}`))
          .finish()
      )

      written.condition = @check_of(at).map(check => @written_check(at, check))
      written
    })
    .reversed()
}

fn Model.written_need(self, step: Int, need: Int) -> Need {
  if @matches(step, need) {
    :matched(Match { step: "{need}", axes: ["n"] })
  } else {
    :whole("{need}")
  }
}

fn Model.written_check(self, step: Int, check: Check, depth: Int = 0) -> conditions.Condition {
  match check {
    :of_result(wanted) => :result(conditions.ResultTest {
      step: "{@tested_step(step, wanted.choice)}",
      equals: wanted.equals,
    })
    :of_output(wanted) => :output(conditions.OutputTest {
      step: "{@tested_step(step, wanted.choice)}",
      name: wanted.name.name,
      equals: wanted.equals.name,
      jobs: if wanted.is_one_enough { :any } else { :all },
    })
    :group(group, parts) => {
      written = parts_that_count(parts, depth).map(part => @written_check(step, part, depth + 1))
      match group {
        :all_of => :all_of(written)
        :any_of => :any_of(written)
        :none_of => :none_of(written)
      }
    }
  }
}

// The model beside a real run. Like the store, `reported` keeps the outputs of every attempt, whose
// id is its position there.
type Pair { model: Model, real: Run, reported: List<Map<Text, Text>> = [] }

fn outputs_in(reported: [Map<Text, Text>], attempt: Str) -> OutputMap {
  Frozen.of(reported[attempt.to_int() else panic("an attempt's id is a number")])
}

fn Pair.locate(self, job: JobId) -> JobRef {
  step =
    @real.steps.find_where(found => found.gate.name == "{job.0}") else panic("a step is missing")
  JobRef { step, job: job.1 }
}

fn Pair.compare(self) {
  expect @real.steps.sum(step => step.jobs.size) == @model.jobs().size
  for job in @model.jobs() {
    expect @real.job(@locate(job)).status.name == @model.status(job)
    expect (@real.job(@locate(job)).attempt is not none) == @model.has_started(job)
    expect @real.should_stop(@locate(job)) == @model.should_stop(job)
  }
}

// Starts a ready job in both, if there is one.
fn Pair.start_one(edit self, choice: u8) -> JobId? {
  job = try @model.pick("ready", choice)
  @model.done[job] = "running"
  @real.start(@locate(job), "{@reported.size}")
  @reported.push(Map())
  job
}

// Only a job that was told to stop can report that it was canceled, so any other succeeds instead.
fn Pair.end_one(edit self, choice: u8, wanted: Outcome, outputs: Outputs) -> Bool {
  job = @model.pick("running", choice) else @start_one(choice) else return false
  outcome: Outcome = if wanted is :canceled and not @model.should_stop(job) {
    :succeeded
  } else {
    wanted
  }

  @model.end(job, outcome, outputs)

  which = @locate(job)
  id = @real.job(which).attempt?.to_int() else panic("a running job has an attempt")
  if outcome is not :lost { @reported[id] = outputs.to_map() }
  @real.finish(which, outcome, attempt => outputs_in(@reported, attempt))
  @compare()
  true
}

fn Pair.finish_all(edit self, outputs: Outputs) {
  while @end_one(0, :succeeded, outputs) {}
  expect @real.has_ended()
}

fn Pair.retry(edit self) {
  @model.retry()
  @real.retry(attempt => outputs_in(@reported, attempt))
}

type Event = start(u8) | end(u8, Outcome, Outputs) | finish_all(Outputs) | cancel | retry

// After a round's events, the other jobs succeed with `last_outputs`, and the run is retried.
data Round { events: List<Event>, last_outputs: Outputs }

fn try_directly(model: Model, rounds: [Round]) {
  var pair = Pair { model, real: submission.prepare(model.written_steps()).progress }
  pair.compare()
  for round in rounds {
    for event in round.events + [:finish_all(round.last_outputs), :retry] {
      match event {
        :start(choice) => _ = pair.start_one(choice)
        :end(choice, outcome, outputs) => _ = pair.end_one(choice, outcome, outputs)
        :finish_all(outputs) => pair.finish_all(outputs)
        :cancel => if not pair.real.has_ended() {
          pair.model.cancel()
          pair.real.cancel()
        }
        :retry => if pair.real.has_ended() { pair.retry() }
      }

      pair.compare()
    }
  }
}

test "a run agrees with the model" (sketches: [Sketch; 5], rounds: [Round; 3]) {
  try_directly(Model { steps: sketches.map(sketch => sketch) }, rounds)
}

// Draws of a step with matched needs. Most get two jobs, since matching fewer seldom matters.
pub data MatchedSketch { sketch: Sketch, plain_bits: u8, keeps_size: [Bool; 2] }

pub fn with_matches(drawn: [MatchedSketch]) -> Model {
  Model {
    steps: drawn.map(it => if it.keeps_size == [true, true] {
      it.sketch
    } else {
      Sketch { ..it.sketch, jobs: 2 }
    }),
    match_bits: drawn.map(it => ~it.plain_bits),
  }
}

test "a run with matched needs agrees with the model" (
  drawn: [MatchedSketch; 5],
  rounds: [Round; 3],
) {
  set_time_limit(120s)
  try_directly(with_matches(drawn), rounds)
}
