// Makes drawn moves on the real server and in the model of src/model.tests, and compares the two.
import json
import server/scenarios { power_loss, start, TestClient, wait }
import /src/main { with_server }
import /src/model {
  JobId, MatchedSketch, Model, no_outputs, OutputCheck, Outputs, Sketch, with_matches,
}
import /src/pipeline { Pipeline }
import /src/run_steps { Outcome }
import /src/samples { named, number_in, pipeline_of }
import ./team { claim_job, id_of, new_team, success, Team }

with scenarios

// Whether each of two runners has the labels "0" and "1".
type Offers = [[Bool; 2]; 2]

const small_and_large: Offers = [[true, false], [true, true]]

// The model, beside a run on the real server.
type Trial {
  model: Model,
  team: Team,
  run: Text,
  runners: List<TestClient>,
  offers: Offers,
  held: Map<JobId, Held> = Map(),
  replaced_by: Text? = none,
}

// An open attempt. Its lease outlasts one `pause` and not two.
data Held { runner: Size, path: Text, is_aging: Bool = false, was_told_to_stop: Bool = false }

const pause = 3m

fn Trial.compare(self) {
  shown = json.parse(@team.maintainer.get(@run).body)
  order = shown.at("steps").items().map(step => number_in(step.at("name").text()))
  var statuses = Map<JobId, Text>()
  for step in shown.at("steps").items() {
    for job in step.at("jobs").items() {
      id = (number_in(step.at("name").text()), number_in(job.at("matrix").at("n").text()))
      expect statuses.put(id, job.at("status").text()) is none
      if @model.blame(id, order) is some(words) { expect job.at("why").text().contains(words) }
      if @model.findings(id) is some(expected) {
        owner = if job.at("findings").has_value() { job } else { step }
        expect owner.at("findings").decode<List<Text>>() == expected
      }
    }
  }

  expect statuses == Map.of(@model.jobs(), job => (job, @model.status(job)))
  expect shown.at("status").text() == @model.run_status()
  expect shown.at("replaced_by").opt_text() == @replaced_by
}

// The runner gets a job if one suits it, and that job's inputs are all that it depends on.
fn Trial.take_job(edit self, runner: Size) -> Bool {
  suitable = @model.jobs_that_are("ready").filter(job => @offers[runner][job.1])
  reply = claim_job(@runners[runner])
  expect reply.status() == if suitable.is_empty() { 204 } else { 201 }
  if suitable.is_empty() { return false }

  job = (number_in(reply.text_at("step")), number_in(reply.text_at("matrix.n")))
  expect suitable.has(job)
  path = "/runner/attempts/{reply.text_at("id")}"
  @model.done[job] = "running"
  @held[job] = Held { runner, path }

  var inputs = Map<JobId, (Text, Map<Text, Text>)>()
  for step in json.parse(@runners[runner].get("{path}/inputs").body).at("steps").entries() {
    for earlier in step.value.items() {
      id = (number_in(step.name), number_in(earlier.at("matrix").at("n").text()))
      inputs[id] = (earlier.at("status").text(), earlier.at("outputs").decode<Map<Text, Text>>())
    }
  }

  expect inputs == Map.of(
    @model.jobs().filter(other => @model.depends_on(job, other)),
    other => (other, (@model.status(other), (@model.outputs.get(other) else no_outputs).to_map())),
  )

  true
}

fn Trial.report(edit self, choice: u8, outcome: Outcome, outputs: Outputs) {
  if @held.is_empty() and not @take_job(1) { _ = @take_job(0) }
  job = @model.pick("running", choice) else return
  Held { runner, path, .. } = @held[job]
  body = json.object().put("outcome", outcome.name).put("outputs", outputs.to_map()).finish()
  expected = match outcome {
    :lost => 400
    :canceled if not @model.should_stop(job) => 409
    else => 204
  }

  expect @runners[1 - runner].post("{path}/result", success).status() == 404
  expect @runners[runner].post("{path}/result", body).status() == expected
  if expected == 204 {
    @model.end(job, outcome, outputs)
    _ = @held.swap_remove(job)
  }
}

fn Trial.heartbeat(edit self, choice: u8) {
  job = @model.pick("running", choice) else return
  edit held = @held[job]
  if not held.was_told_to_stop { held.is_aging = false }
  held.was_told_to_stop = @model.should_stop(job)
  expect @runners[held.runner].post("{held.path}/heartbeat", "").json_at("should_stop")
    == "{held.was_told_to_stop}"
}

fn Trial.let_time_pass(edit self) {
  wait(pause)
  for job, held in @held {
    if held.is_aging {
      @model.end(job, :lost, no_outputs)
      expect @runners[held.runner].post("{held.path}/result", success).status() == 409
    }
  }

  @held.retain((_, held) => not held.is_aging)
  for job in @held.keys() { @held[job].is_aging = true }
}

fn Trial.ask_to(self, action: Str, is_allowed: Bool) -> Bool {
  expect @team.maintainer.post("{@run}/{action}", "").status() == if is_allowed { 200 } else { 409 }
  is_allowed
}

// No runner can take the new run's job, so the model needn't know of it.
fn Trial.replace(edit self) {
  new = @team.submit(named("drawn", "true", pipeline_of([`"name":"a","labels":["nobody"]`])))
  if @model.run_status() == "running" {
    @model.cancel()
    @replaced_by = id_of(new)
  }
}

fn Trial.has_runner_for(self, job: JobId) -> Bool { @offers.any(offer => offer[job.1]) }

fn Trial.abandon(edit self) -> Bool {
  stranded = @model.ready_cleanups().filter(job => not @has_runner_for(job))
  @model.give_up(stranded)
  @ask_to("abandon", not stranded.is_empty())
}

// The runners do what they can, and the maintainer ends the rest.
fn Trial.finish_all(edit self, outputs: Outputs) {
  while not @model.has_ended() {
    if not @held.is_empty() or @model.jobs_that_are("ready").any(job => @has_runner_for(job)) {
      @report(0, :succeeded, outputs)
    } else if not @abandon() {
      expect not @model.is_canceled and @ask_to("cancel", true)
      @model.cancel()
    }
  }
}

type Move =
  | take_job(Bool)
  | report(u8, Outcome, Outputs)
  | heartbeat(u8)
  | let_time_pass
  | finish_all(Outputs)
  | cancel
  | replace
  | abandon
  | retry
  | crash

fn Trial.make(edit self, move: Move) {
  match move {
    :take_job(is_second) => _ = @take_job(Int(is_second))
    :report(choice, outcome, outputs) => @report(choice, outcome, outputs)
    :heartbeat(choice) => @heartbeat(choice)
    :let_time_pass => @let_time_pass()
    :finish_all(outputs) => @finish_all(outputs)
    :cancel => if @ask_to("cancel", not @model.has_ended()) { @model.cancel() }
    :replace => @replace()
    :abandon => _ = @abandon()
    :retry => if @ask_to("retry", ["failed", "canceled"].has(@model.run_status())) {
      @model.retry()
      @replaced_by = none
    }
    :crash => {
      power_loss()
      start([])
    }
  }

  @compare()
}

// After a stage's moves, the other jobs succeed with `last_outputs`, and the run is retried.
data Stage { moves: [Move; 8], last_outputs: Outputs }

fn try_on_server(model: Model, stages: [Stage], offers: Offers = small_and_large) {
  with_server(() => {
    team = new_team("ann")
    var trial = Trial {
      model,
      team,
      run: team.submit(json.encode_deep(Pipeline { name: "drawn", steps: model.written_steps() })),
      runners: List.filled_by(2, at => {
        team.add_runner("r{at}", [0, 1].filter(label => offers[at][label]).map(label => "{label}"))
      }),
      offers,
    }

    for stage in stages {
      for move in stage.moves { trial.make(move) }
      trial.make(:finish_all(stage.last_outputs))
      trial.make(:retry)
    }
  })
}

test "the server agrees with the model" (sketches: [Sketch; 4], stages: [Stage; 3]) {
  set_time_limit(10m)
  try_on_server(Model { steps: sketches.map(sketch => sketch) }, stages)
}

test "the server agrees with the model on matched needs" (
  drawn: [MatchedSketch; 4],
  stages: [Stage; 3],
) {
  set_time_limit(10m)
  try_on_server(with_matches(drawn), stages)
}

test "whatever labels the runners have, a maintainer can end a run" (
  sketches: [Sketch; 4],
  are_cleanups: [Bool; 4],
  stages: [Stage; 2],
  offers: Offers,
) {
  set_time_limit(10m)
  steps = List.filled_by(4, at => {
    if are_cleanups[at] { Sketch { ..sketches[at], when: :cleanup } } else { sketches[at] }
  })

  try_on_server(Model { steps }, stages, offers)
}

// Few drawn pipelines have a condition that turns on the outputs of several jobs.
test "the server agrees with the model on what conditions read" (stages: [Stage; 3]) {
  set_time_limit(10m)
  first_says_go = OutputCheck { choice: 0, name: :go, equals: :yes, is_one_enough: true }
  second_has_vm = OutputCheck { choice: 1, name: :vm, equals: :yes, is_one_enough: false }
  steps: List<Sketch> = [
    Sketch { need_bits: 0, when: :success, jobs: 2, check: none },
    Sketch { need_bits: 1, when: :finished, jobs: 2, check: :of_output(first_says_go) },
    Sketch {
      need_bits: 2,
      when: :finished,
      jobs: 1,
      check: :group(:none_of, [:of_output(second_has_vm)]),
    },
    Sketch { need_bits: 4, when: :cleanup, jobs: 1, check: none },
  ]

  try_on_server(Model { steps, match_bits: each<List<u8>>([], [0, 1, 0, 4]) }, stages)
}
