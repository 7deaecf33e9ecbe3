// These tests run the real server on a simulated network, disk and clock.
import json
import tasks
import server/access_test { Customer }
import server/request_search
import server/scenarios { anonymous, power_loss, start, TestClient, wait }
import server/two_worlds
import ./model {
  JobId, MatchedSketch, Model, no_outputs, OutputCheck, Outputs, Sketch, with_matches,
}
import ./pipeline { Pipeline }
import ./run { Outcome }
import ./samples { named, number_in, pipeline_of, platforms, release, replacing }
import ./scenes/team {
  begin, changed, claim_job, failure, id_of, new_team, play, send_log, sign_up, success, Team,
  work_through,
}

with scenarios

pub fn with_server(scene: fn()) { with_settings([], scene) }

// Each setting is an environment variable, as in "JOIN_CODE=sesame".
pub fn with_settings(settings: [Str], scene: fn()) {
  scenarios.run(main, settings: settings, scene)
}

// The run's status and any `replaced_by`, which have to be the same in the list as in full.
fn Team.fate(self, run: Str) -> Text {
  listed = json.parse(@maintainer.get("{@path}/runs?limit=200").body)
  in_full = json.parse(@maintainer.get(run).body)
  item = listed.at("items").items().first_where(each => each.at("id").as_text() == id_of(run))
    else panic("the run isn't listed")
  expect fate_in(item) == fate_in(in_full.root())
  fate_in(item)
}

fn fate_in(run: json.Node) -> Text {
  status = run.at("status").text()
  if not run.entries().any(field => field.name == "replaced_by") { return status }
  "{status} by {run.at("replaced_by").text()}"
}

test "of three pushes, runners get only the last one's jobs" {
  with_server(() => {
    team = new_team("ann")
    runs = List.filled_by(3, _ => team.submit(replacing(platforms())))
    for at in 0..2 {
      expect team.fate(runs[at]) == "canceled by {id_of(runs[at + 1])}"
    }

    expect team.fate(runs[2]) == "running"

    expect work_through(team.add_runner("box", [])) == 19
    expect team.maintainer.get("{runs[2]}/attempts").int_at("items.size") == 19
  })
}

test "a replaced run stops and cleans up, and the new one doesn't wait for it" {
  with_server(() => {
    team = new_team("ann")
    pipeline = pipeline_of([
      `"name":"up"`,
      `"name":"test","needs":["up"]`,
      `"name":"down","needs":["test"],"when":"cleanup"`,
    ])

    (runner, a) = (team.add_runner("box", []), team.submit(named("main", none, pipeline)))
    play(runner, "up", success)
    attempt = begin(runner, "test")

    b = team.submit(replacing(pipeline))
    expect team.statuses(a) == "canceling: succeeded running waiting"
    expect runner.post("{attempt}/heartbeat", "").json_at("should_stop") == "true"
    expect team.statuses(b) == "running: ready waiting waiting"

    c = team.submit(replacing(pipeline))
    expect team.statuses(b) == "canceling: canceled canceled ready"
    expect team.fate(b) == "canceling by {id_of(c)}" and team.fate(a) == "canceling by {id_of(b)}"

    expect runner.post("{attempt}/result", `{"outcome":"canceled"}`).status() == 204
    next = claim_job(runner)
    expect next.text_at("run") == id_of(a) and next.text_at("step") == "down"
  })
}

test "just the project's running runs of exactly that name are replaced" {
  with_server(() => {
    (team, other) = (new_team("ann"), new_team("bo"))
    (runner, failed) = (team.add_runner("box", []), team.submit(named("main")))
    play(runner, "only", failure)
    canceling = team.submit(named("main"))
    _ = begin(runner, "only")
    _ = team.maintainer.post("{canceling}/cancel", "")

    older = [named("main"), named("main"), named("main", "false")].map(sent => team.submit(sent))
    unlike = ["Main", "main-2", "main ", "mai"].map(name => team.submit(named(name)))
    foreign = other.submit(named("main"))
    for run in older { expect team.fate(run) == "running" }

    new = team.submit(replacing())
    for run in older { expect team.fate(run) == "canceled by {id_of(new)}" }
    for run in unlike + [new] { expect team.fate(run) == "running" }
    expect other.fate(foreign) == "running"
    expect team.fate(failed) == "failed" and team.fate(canceling) == "canceling"
  })
}

test "a submission that's refused replaces nothing" {
  with_server(() => {
    team = new_team("ann")
    run = team.submit(named("main"))
    for (sent, field) in [
      (replacing(pipeline_of([`"name":"a","needs":["a"]`])), "steps[0].needs"),
      (named("main", `"yes"`), "replace"),
      (named("main", `"true"`), "replace"),
      (named("main", "1"), "replace"),
      (named("main", "null"), "replace"),
    ] {
      reply = team.maintainer.post("{team.path}/runs", sent)
      expect reply.status() == 400 and reply.text_at("field") == field
    }

    expect team.fate(run) == "running" and team.run_count() == 1
  })
}

test "a developer may send replace, but not if it would cancel a run" {
  with_server(() => {
    team = new_team("ann")
    (developer, runs) = (team.add_person("bo", "developer"), "{team.path}/runs")
    _ = team.submit(named("other"))
    own = "{runs}/{developer.post(runs, replacing()).text_at("id")}"

    refused = developer.post(runs, replacing())
    expect refused.status() == 403 and refused.text_at("error") == "not_allowed"
    expect refused.text_at("message") == "replace would cancel a run, which takes a maintainer"
    expect team.add_person("cy", "viewer").post(runs, replacing()).status() == 403
    expect sign_up("di").post(runs, replacing()).status() == 404
    expect team.fate(own) == "running" and team.run_count() == 2

    runner = team.add_runner("box", [])
    for _ in 0..2 { _ = begin(runner, "only") }
    expect team.maintainer.post("{own}/cancel", "").text_at("status") == "canceling"
    expect developer.post(runs, replacing()).status() == 201
  })
}

test "the limit on runs under way counts those that are left after replacing" {
  with_server(() => {
    team = new_team("ann")
    (runner, runs) = (team.add_runner("box", []), "{team.path}/runs")
    for i in 0..199 {
      _ = team.submit(named("{i}", none, pipeline_of([`"name":"only","labels":["other"]`])))
    }

    first = team.submit(named("main"))
    expect team.maintainer.post(runs, named("new", "true")).status() == 409
    second = team.submit(replacing())
    expect team.fate(first) == "canceled by {id_of(second)}"

    attempt = begin(runner, "only")
    expect team.maintainer.post(runs, replacing()).status() == 409
    expect runner.post("{attempt}/heartbeat", "").json_at("should_stop") == "false"
    expect team.fate(second) == "running"
  })
}

test "neither a retry nor a repeated submission replaces a run" {
  with_server(() => {
    team = new_team("ann")
    (a, keyed) = (team.submit(replacing()), team.maintainer.with_header("idempotency-key", "k"))
    first = keyed.post("{team.path}/runs", replacing())
    b = "{team.path}/runs/{first.text_at("id")}"
    expect team.fate(a) == "canceled by {id_of(b)}"

    expect not team.maintainer.post("{a}/retry", "").contains("replaced_by")
    expect team.fate(a) == "running" and team.fate(b) == "running"

    repeat = keyed.post("{team.path}/runs", replacing())
    expect repeat.status() == 201 and repeat.body == first.body
    expect team.fate(a) == "running" and team.fate(b) == "running" and team.run_count() == 2
  })
}

test "a run that ends at once still replaces, and a replaced run may still succeed" {
  with_server(() => {
    team = new_team("ann")
    (runner, run) = (team.add_runner("box", []), team.submit(named("main")))
    attempt = begin(runner, "only")
    idle = team.submit(replacing(pipeline_of([`"name":"a","when":"failure"`])))
    expect team.fate(idle) == "succeeded" and team.fate(run) == "canceling by {id_of(idle)}"

    expect team.maintainer.post("{run}/cancel", "").text_at("replaced_by") == id_of(idle)
    expect runner.post("{attempt}/result", success).status() == 204
    expect team.fate(run) == "succeeded by {id_of(idle)}"
  })
}

test "whatever fails, a new run and its cancellations are saved together or not at all" {
  set_time_limit(10m)
  with_server(() => {
    team = new_team("ann")
    older = List.filled_by(2, _ => team.submit(named("main")))
    _ = begin(team.add_runner("box", []), "only")
    keyed = team.maintainer.with_header("idempotency-key", "k")
    was_accepted = simulate(() => keyed.post("{team.path}/runs", replacing()).end is :status(201))

    if team.run_count() == 2 {
      expect not was_accepted
      for run in older { expect team.fate(run) == "running" }
    } else {
      new_id = team.maintainer.get("{team.path}/runs").text_at("items.0.id")
      expect older.map(run => team.fate(run)) == ["canceling by {new_id}", "canceled by {new_id}"]
    }

    id = keyed.post("{team.path}/runs", replacing()).text_at("id")
    expect older.map(run => team.fate(run)) == ["canceling by {id}", "canceled by {id}"]
    expect team.fate("{team.path}/runs/{id}") == "running" and team.run_count() == 3
  })
}

test "of three pushes at the same time, each replaces the one before, as a runner asks for a job" {
  with_server(() => {
    team = new_team("ann")
    runner = team.add_runner("box", [])
    _ = team.submit(named("main"))
    replies = simulate(only: [], () => tasks.map_index(4, i => {
      if i == 3 { claim_job(runner) } else { team.maintainer.post("{team.path}/runs", replacing()) }
    }))

    expect replies.all(reply => reply.status() == 201)
    listed = team.maintainer.get("{team.path}/runs")
    ids = List.filled_by(4, at => listed.text_at("items.{at}.id"))
    expect team.fate("{team.path}/runs/{ids[0]}") == "running"
    for at in 1..4 {
      status = if replies[3].text_at("run") == ids[at] { "canceling" } else { "canceled" }
      expect team.fate("{team.path}/runs/{ids[at]}") == "{status} by {ids[at - 1]}"
    }
  })
}

// Whether each of two runners has the labels "0" and "1".
type Offers = [[Bool; 2]; 2]

const small_and_large: Offers = [[true, false], [true, true]]

// The model from src/model.tests, beside a run on the real server.
type Trial {
  model: Model,
  team: Team,
  run: Text,
  runners: List<TestClient>,
  offers: Offers,
  held: Map<JobId, Held> = Map(),
  replaced_by: Text? = none,
}

// An open attempt. Its lease outlasts one `pause` and not two.
data Held { runner: Size, path: Text, is_aging: Bool = false, was_told_to_stop: Bool = false }

const pause = 3m

fn Trial.compare(self) {
  shown = json.parse(@team.maintainer.get(@run).body)
  order = shown.at("steps").items().map(step => number_in(step.at("name").text()))
  var statuses = Map<JobId, Text>()
  for step in shown.at("steps").items() {
    for job in step.at("jobs").items() {
      id = (number_in(step.at("name").text()), number_in(job.at("matrix").at("n").text()))
      expect statuses.put(id, job.at("status").text()) is none
      if @model.blame(id, order) is some(words) { expect job.at("why").text().contains(words) }
      if @model.findings(id) is some(expected) {
        owner = if job.at("findings").has_value() { job } else { step }
        expect owner.at("findings").decode<List<Text>>() == expected
      }
    }
  }

  expect statuses == Map.of(@model.jobs(), job => (job, @model.status(job)))
  expect shown.at("status").text() == @model.run_status()
  expect shown.at("replaced_by").opt_text() == @replaced_by
}

// The runner gets a job if one suits it, and that job's inputs are all that it depends on.
fn Trial.take_job(edit self, runner: Size) -> Bool {
  suitable = @model.jobs_that_are("ready").filter(job => @offers[runner][job.1])
  reply = claim_job(@runners[runner])
  expect reply.status() == if suitable.is_empty() { 204 } else { 201 }
  if suitable.is_empty() { return false }

  job = (number_in(reply.text_at("step")), number_in(reply.text_at("matrix.n")))
  expect suitable.has(job)
  path = "/runner/attempts/{reply.text_at("id")}"
  @model.done[job] = "running"
  @held[job] = Held { runner, path }

  var inputs = Map<JobId, (Text, Map<Text, Text>)>()
  for step in json.parse(@runners[runner].get("{path}/inputs").body).at("steps").entries() {
    for earlier in step.value.items() {
      id = (number_in(step.name), number_in(earlier.at("matrix").at("n").text()))
      inputs[id] = (earlier.at("status").text(), earlier.at("outputs").decode<Map<Text, Text>>())
    }
  }

  expect inputs == Map.of(
    @model.jobs().filter(other => @model.depends_on(job, other)),
    other => (other, (@model.status(other), (@model.outputs.get(other) else no_outputs).to_map())),
  )

  true
}

fn Trial.report(edit self, choice: u8, outcome: Outcome, outputs: Outputs) {
  if @held.is_empty() and not @take_job(1) { _ = @take_job(0) }
  job = @model.pick("running", choice) else return
  Held { runner, path, .. } = @held[job]
  body = json.object().put("outcome", outcome.name).put("outputs", outputs.to_map()).finish()
  expected = match outcome {
    :lost => 400
    :canceled if not @model.should_stop(job) => 409
    else => 204
  }

  expect @runners[1 - runner].post("{path}/result", success).status() == 404
  expect @runners[runner].post("{path}/result", body).status() == expected
  if expected == 204 {
    @model.end(job, outcome, outputs)
    _ = @held.swap_remove(job)
  }
}

fn Trial.heartbeat(edit self, choice: u8) {
  job = @model.pick("running", choice) else return
  edit held = @held[job]
  if not held.was_told_to_stop { held.is_aging = false }
  held.was_told_to_stop = @model.should_stop(job)
  expect @runners[held.runner].post("{held.path}/heartbeat", "").json_at("should_stop")
    == "{held.was_told_to_stop}"
}

fn Trial.let_time_pass(edit self) {
  wait(pause)
  for job, held in @held {
    if held.is_aging {
      @model.end(job, :lost, no_outputs)
      expect @runners[held.runner].post("{held.path}/result", success).status() == 409
    }
  }

  @held.retain((_, held) => not held.is_aging)
  for job in @held.keys() { @held[job].is_aging = true }
}

fn Trial.ask_to(self, action: Str, is_allowed: Bool) -> Bool {
  expect @team.maintainer.post("{@run}/{action}", "").status() == if is_allowed { 200 } else { 409 }
  is_allowed
}

// No runner can take the new run's job, so the model needn't know of it.
fn Trial.replace(edit self) {
  new = @team.submit(named("drawn", "true", pipeline_of([`"name":"a","labels":["nobody"]`])))
  if @model.run_status() == "running" {
    @model.cancel()
    @replaced_by = id_of(new)
  }
}

fn Trial.has_runner_for(self, job: JobId) -> Bool { @offers.any(offer => offer[job.1]) }

fn Trial.abandon(edit self) -> Bool {
  stranded = @model.ready_cleanups().filter(job => not @has_runner_for(job))
  @model.give_up(stranded)
  @ask_to("abandon", not stranded.is_empty())
}

// The runners do what they can, and the maintainer ends the rest.
fn Trial.finish_all(edit self, outputs: Outputs) {
  while not @model.has_ended() {
    if not @held.is_empty() or @model.jobs_that_are("ready").any(job => @has_runner_for(job)) {
      @report(0, :succeeded, outputs)
    } else if not @abandon() {
      expect not @model.is_canceled and @ask_to("cancel", true)
      @model.cancel()
    }
  }
}

type Move =
  | take_job(Bool)
  | report(u8, Outcome, Outputs)
  | heartbeat(u8)
  | let_time_pass
  | finish_all(Outputs)
  | cancel
  | replace
  | abandon
  | retry
  | crash

fn Trial.make(edit self, move: Move) {
  match move {
    :take_job(is_second) => _ = @take_job(Int(is_second))
    :report(choice, outcome, outputs) => @report(choice, outcome, outputs)
    :heartbeat(choice) => @heartbeat(choice)
    :let_time_pass => @let_time_pass()
    :finish_all(outputs) => @finish_all(outputs)
    :cancel => if @ask_to("cancel", not @model.has_ended()) { @model.cancel() }
    :replace => @replace()
    :abandon => _ = @abandon()
    :retry => if @ask_to("retry", ["failed", "canceled"].has(@model.run_status())) {
      @model.retry()
      @replaced_by = none
    }
    :crash => {
      power_loss()
      start([])
    }
  }

  @compare()
}

// After a stage's moves, the other jobs succeed with `last_outputs`, and the run is retried.
data Stage { moves: [Move; 8], last_outputs: Outputs }

fn try_on_server(model: Model, stages: [Stage], offers: Offers = small_and_large) {
  with_server(() => {
    team = new_team("ann")
    var trial = Trial {
      model,
      team,
      run: team.submit(json.encode_deep(Pipeline { name: "drawn", steps: model.written_steps() })),
      runners: List.filled_by(2, at => {
        team.add_runner("r{at}", [0, 1].filter(label => offers[at][label]).map(label => "{label}"))
      }),
      offers,
    }

    for stage in stages {
      for move in stage.moves { trial.make(move) }
      trial.make(:finish_all(stage.last_outputs))
      trial.make(:retry)
    }
  })
}

test "the server agrees with the model" (sketches: [Sketch; 4], stages: [Stage; 3]) {
  set_time_limit(10m)
  try_on_server(Model { steps: sketches.map(sketch => sketch) }, stages)
}

test "the server agrees with the model on matched needs" (
  drawn: [MatchedSketch; 4],
  stages: [Stage; 3],
) {
  set_time_limit(10m)
  try_on_server(with_matches(drawn), stages)
}

test "whatever labels the runners have, a maintainer can end a run" (
  sketches: [Sketch; 4],
  are_cleanups: [Bool; 4],
  stages: [Stage; 2],
  offers: Offers,
) {
  set_time_limit(10m)
  steps = List.filled_by(4, at => {
    if are_cleanups[at] { Sketch { ..sketches[at], when: :cleanup } } else { sketches[at] }
  })

  try_on_server(Model { steps }, stages, offers)
}

// Few drawn pipelines have a condition that turns on the outputs of several jobs.
test "the server agrees with the model on what conditions read" (stages: [Stage; 3]) {
  set_time_limit(10m)
  first_says_go = OutputCheck { choice: 0, name: :go, equals: :yes, is_one_enough: true }
  second_has_vm = OutputCheck { choice: 1, name: :vm, equals: :yes, is_one_enough: false }
  steps: List<Sketch> = [
    Sketch { need_bits: 0, when: :success, jobs: 2, check: none },
    Sketch { need_bits: 1, when: :finished, jobs: 2, check: :of_output(first_says_go) },
    Sketch {
      need_bits: 2,
      when: :finished,
      jobs: 1,
      check: :group(:none_of, [:of_output(second_has_vm)]),
    },
    Sketch { need_bits: 4, when: :cleanup, jobs: 1, check: none },
  ]

  try_on_server(Model { steps, match_bits: each<List<u8>>([], [0, 1, 0, 4]) }, stages)
}

fn set_up_customer(name: Str) -> Customer {
  team = new_team(name)
  developer = team.add_person("{name}-developer", "developer")
  viewer = team.add_person("{name}-viewer", "viewer")
  spare = sign_up("{name}-spare")
  spare_id = team.set_role("{name}-spare", "maintainer").text_at("id")
  _ = team.submit(release.replace("release", name).replace("make", name))
  runner = team.add_runner("{name}-runner", ["linux", "mac"])
  for result in [changed, changed.replace("yes", name)] {
    build = begin(runner, "build")
    expect send_log(runner, build, 0, "building {name} now").status() == 204
    expect runner.post("{build}/result", result).status() == 204
  }

  attempt = begin(runner, "deploy")
  expect send_log(runner, attempt, 0, "compiling {name} now").status() == 204
  expect runner.get("{attempt}/inputs").contains(name)
  expect team.log_of(attempt, "?offset=0&limit=1").contains(name)
  for is_retried in [false, true] {
    run = team.submit(`{"name":"one","steps":[{"name":"only","command":"make"}]}`)
    expect team.maintainer.post("{run}/cancel", "").status() == 200
    if is_retried {
      expect team.maintainer.post("{run}/retry", "").status() == 200
    }
  }

  for _ in 0..2 { _ = team.submit(replacing()) }
  stranded = team.submit(pipeline_of([`"name":"tidy","when":"cleanup","labels":["linx"]`]))
  expect team.maintainer.post("{stranded}/abandon", "").status() == 200

  Customer {
    people: [team.maintainer, developer, viewer, runner],
    refused: [
      (viewer, "POST PUT DELETE /projects/:project/*"),
      (developer, "POST PUT DELETE /projects/:project/* except /projects/:project/runs"),
    ],
    leavers: [(spare, team.maintainer.new_request("DELETE", "{team.path}/people/{spare_id}", ""))],
  }
}

test "each route keeps projects apart, and refuses the roles that may not use it" {
  set_time_limit(10m)

  // Accounts belong to no project, so a maintainer may give a role to anyone by name.
  access_test.run(with_server, set_up_customer, [
    :shared_input("POST /projects/:project/people", "name"),
  ])
}

test "outsiders can't tell that a project has a run, or what became of it" {
  set_time_limit(10m)
  two_worlds.run(with_server, worlds => {
    (team, other) = (new_team("ann"), new_team("bo"))
    runner = team.add_runner("mini", ["mac"])
    outsiders = [other.maintainer, other.add_runner("spy", ["linux", "mac"]), anonymous()]
    _ = other.submit()
    _ = worlds.secretly(owner: team.maintainer, outsiders, () => {
      submitted = team.maintainer.post("{team.path}/runs", release)
      attempt = begin(runner, "build")
      _ = send_log(runner, attempt, 0, "a password")
      _ = runner.post("{attempt}/result", changed)
      submitted
    })

    ann = team.maintainer.get("{team.path}/people").text_at("items.0.id")
    for outsider in outsiders { _ = outsider.delete("{team.path}/people/{ann}") }
  })
}

test "no sequence of requests breaks a rule" (seed: request_search.Seed) {
  set_time_limit(10m)
  request_search.run(with_server, seed, set_up_customer)
}
