// These tests run the real server on a simulated network, disk and clock.
import json
import tasks
import server/access_test { Customer }
import server/request_search
import server/scenarios { anonymous, power_loss, start, TestClient, wait }
import server/two_worlds
import ./model {
  JobId, MatchedSketch, Model, no_outputs, OutputCheck, Outputs, Sketch, with_matches,
}
import ./pipeline { Pipeline }
import ./run { Outcome }
import ./samples {
  named, number_in, on_both, on_os, pipeline_of, platforms, release, replacing, result_of_a_is,
}
import ./scenes/team {
  begin, changed, claim_job, failure, id_of, new_team, play, send_log, sign_up, success, Team,
  work_through,
}

with scenarios

pub fn with_server(scene: fn()) { with_settings([], scene) }

// Each setting is an environment variable, as in "JOIN_CODE=sesame".
pub fn with_settings(settings: [Str], scene: fn()) {
  scenarios.run(main, settings: settings, scene)
}

const mistyped = `{"name":"x","steps":[{"name":"build","command":"","labels":["linux"]},`
  + `{"name":"tidy","command":"","needs":["build"],"when":"cleanup","labels":["linx"]}]}`

test "a maintainer gives up on a cleanup whose label is mistyped" {
  with_server(() => {
    team = new_team("ann")
    (runner, run) = (team.add_runner("box", ["linux"]), team.submit(mistyped))
    play(runner, "build", failure)
    expect team.add_person("bo", "developer").post("{run}/abandon", "").status() == 403
    expect sign_up("cy").post("{run}/abandon", "").status() == 404
    abandoned = team.maintainer.post("{run}/abandon", "")
    expect abandoned.status() == 200 and abandoned.text_at("status") == "failed"
    expect team.statuses(run) == "failed: failed failed"
    expect team.maintainer.get(run).text_at("steps.1.jobs.0.why")
      == "A maintainer gave up on it because no runner could take it."
    expect team.maintainer.get("{run}/attempts").int_at("items.size") == 1
    again = team.maintainer.post("{run}/abandon", "")
    expect again.status() == 409 and again.text_at("error") == "nothing_to_abandon"

    expect team.maintainer.post("{run}/retry", "").status() == 200
    expect team.statuses(run) == "running: ready waiting"
    expect team.maintainer.get(run).text_at("steps.1.jobs.0.why")
      == "A maintainer retried it. It's waiting for build to end."
    play(runner, "build", success)
    expect team.statuses(run) == "running: succeeded ready"

    expect team.maintainer.post("{run}/cancel", "").text_at("status") == "canceling"
    expect team.maintainer.post("{run}/abandon", "").text_at("status") == "canceled"
    expect team.maintainer.delete(run).status() == 204
  })
}

const tidy_each_os =
  `"name":"tidy","when":"cleanup","matrix":{"os":["linux","mac"]},"labels":["{os}"]`

test "a cleanup job that a runner of its project can take, or has taken, isn't given up on" {
  with_server(() => {
    team = new_team("ann")
    (runner, _) = (team.add_runner("box", ["linux"]), new_team("bo").add_runner("mini", ["mac"]))
    run = team.submit(pipeline_of([tidy_each_os]))
    expect team.maintainer.post("{run}/abandon", "").status() == 200
    expect team.statuses(run) == "running: ready,failed"

    _ = begin(runner, "tidy")
    id = team.maintainer.get("{team.path}/runners").text_at("items.0.id")
    expect team.maintainer.delete("{team.path}/runners/{id}").status() == 204
    expect team.maintainer.post("{run}/abandon", "").status() == 409
    expect team.statuses(run) == "running: running,failed"
  })
}

test "giving up decides the later steps, and leaves the cleanups that it makes ready" {
  with_server(() => {
    team = new_team("ann")
    for label in ["linux", "gpu"] { _ = team.add_runner(label, [label]) }
    run = team.submit(pipeline_of([
      `"name":"a","when":"cleanup","labels":["linux","gpu"]`,
      `"name":"b","needs":["a"],"when":"cleanup","labels":["linux","gpu"]`,
      `"name":"alert","needs":["a"],"when":"failure"`,
      `"name":"ship","needs":["a"],"when":"finished",`
        + `"condition":{"output":{"step":"a","name":"ok","equals":"yes"}}`,
    ]))

    for b in ["ready", "failed"] {
      expect team.maintainer.post("{run}/abandon", "").status() == 200
      expect team.statuses(run) == "running: failed {b} ready skipped"
      power_loss()
      start([])
      expect team.statuses(run) == "running: failed {b} ready skipped"
    }
  })
}

test "a cleanup that's given up on as a runner for it arrives either fails or runs" {
  with_server(() => {
    team = new_team("ann")
    (_, run) = (team.add_runner("box", ["linux"]), team.submit(pipeline_of([tidy_each_os])))
    statuses = simulate(only: [], () => tasks.map_index(3, i => {
      if i == 2 { return claim_job(team.add_runner("mini", ["mac"])).status() }
      team.maintainer.post("{run}/abandon", "").status()
    }))

    if statuses[2] == 201 {
      expect statuses == [409, 409, 201] and team.statuses(run) == "running: ready,running"
    } else {
      expect statuses.sorted() == [200, 204, 409] and team.statuses(run) == "running: ready,failed"
    }
  })
}

test "a run shows its needs as they were written" {
  with_server(() => {
    team = new_team("ann")
    needs = `{"step":"b","match":["os"]},"a"`
    run = team.submit(pipeline_of([on_both("a"), on_both("b", on_os("a")), on_both("c", needs)]))

    start([])
    expect team.maintainer.get(run).json_at("steps.2.needs") == "[{needs}]"
  })
}

const no_mac_gcc = `,"exclude":[{"os":"mac","cc":"gcc"}]`

fn compilers(test_exclusion: Str, package_needs: Str) -> Text {
  pipeline_of([
    `"name":"build","matrix":{"os":["linux","mac"],"cc":["gcc","clang"]},"labels":["{os}"]`
      + no_mac_gcc,
    `"name":"test","matrix":{"cc":["clang","gcc"],"os":["mac","linux"]},`
      + `"needs":[{"step":"build","match":["os","cc"]}]`
      + test_exclusion,
    on_both("package", package_needs),
  ])
}

test "a job's inputs are just the jobs that it depends on, while others still run" {
  with_server(() => {
    team = new_team("ann")
    (linux, _) =
      (team.add_runner("box", ["linux"]), team.submit(compilers(no_mac_gcc, on_os("test"))))
    _ = begin(team.add_runner("mini", ["mac"]), "build")
    for step in ["build", "build", "test", "test"] { play(linux, step, success) }

    inputs = json.parse(linux.get("{begin(linux, "package")}/inputs").body)
    var listed = List<Text>()
    for step in inputs.at("steps").entries() {
      for job in step.value.items() {
        listed.push(
          "{step.name} {job.at("matrix").at("os").text()} {job.at("matrix").at("cc").text()}"
        )
      }
    }

    expect listed == ["build linux gcc", "build linux clang", "test linux clang", "test linux gcc"]
  })
}

test "a mistaken match is refused, with the field that's at fault" {
  with_server(() => {
    team = new_team("ann")
    for (exclusion, needs, field) in [
      ("", on_os("test"), "steps[1].needs[0].match"),
      (no_mac_gcc, `{"step":"test","match":[]}`, "steps[2].needs[0].match"),
      (no_mac_gcc, `{"step":"test","match":["os","os"]}`, "steps[2].needs[0].match"),
      (no_mac_gcc, `"build",{"step":"test","match":["cc"]}`, "steps[2].needs[1].match"),
      (no_mac_gcc, `"test",{"step":"test","match":["os"]}`, "steps[2].needs"),
    ] {
      reply = team.maintainer.post("{team.path}/runs", compilers(exclusion, needs))
      expect reply.status() == 400 and reply.text_at("field") == field
    }
  })
}

test "a matched step's conditions are limited" {
  with_server(() => {
    team = new_team("ann")
    matrix = `"matrix":{"os":` + json.encode(List.filled_by(500, n => "{n}")) + "}"
    for (tests, status) in [(3, 201), (4, 400)] {
      parts = List.filled(tests, result_of_a_is("succeeded")).join(",")
      condition = `"condition":{"all_of":[` + parts + "]}"
      b = `"name":"b","needs":[` + "{on_os("a")}],{matrix},{condition}"
      expect team.maintainer.post("{team.path}/runs", pipeline_of([`"name":"a",` + matrix, b]))
          .status()
        == status
    }
  })
}

// The run's jobs, one step after another.
fn Team.jobs_of(self, run: Str) -> List<json.Tree> {
  var found = List<json.Tree>()
  for step in json.parse(@maintainer.get(run).body).at("steps").items() {
    for job in step.at("jobs").items() { found.push(job.tree()) }
  }

  found
}

fn shards(linux: Str, mac: Str, win: Str) -> Text {
  [linux, mac, win].map(status => List.filled<Text>(4, status).join(",")).join(",")
}

test "one platform's failure holds up no other, and a retry runs just its jobs" {
  with_server(() => {
    team = new_team("ann")
    (runner, run) = (team.add_runner("box", []), team.submit(platforms()))
    play(runner, "build", success)
    expect team.statuses(run)
      == "running: succeeded,ready,ready {shards("ready", "waiting", "waiting")} waiting,waiting,waiting waiting"
    waiting = team.maintainer.get(run)
    expect waiting.text_at("steps.1.jobs.0.why") == "The jobs that it needs succeeded."
    expect waiting.text_at("steps.1.jobs.8.why") == "It's waiting for build (os: win) to end."
    expect waiting.text_at("steps.2.jobs.0.why")
      == "It's waiting for test (os: linux, shard: 1) to end."

    play(runner, "build", failure)
    expect work_through(runner) == 11
    expect team.statuses(run)
      == "failed: succeeded,failed,succeeded {shards("succeeded", "skipped", "succeeded")} succeeded,skipped,succeeded skipped"
    shown = team.maintainer.get(run)
    expect shown.text_at("steps.1.result") == "skipped"
    for job in ["steps.2.jobs.1", "steps.3.jobs.0"] {
      expect shown.text_at("{job}.why") == "It depends on build (os: mac), which failed."
    }

    before = team.jobs_of(run)
    power_loss()
    start([])
    expect team.maintainer.post("{run}/retry", "").status() == 200
    expect work_through(runner) == 7
    expect team.statuses(run).starts_with("succeeded:")
    for at, job in team.jobs_of(run) {
      expect (job == before[at]) == (before[at].at("status").text() == "succeeded")
    }
  })
}

fn only_if_changed() -> Text {
  pipeline_of([
    on_both("build"),
    on_both("test", on_os("build"))
      + `,"condition":{"output":{"step":"build","name":"changed","equals":"yes"}}`,
    on_both("alert", on_os("test")) + `,"when":"failure"`,
    `"name":"publish","needs":["test"]`,
    `"name":"report","needs":["test"],"when":"finished",`
      + `"condition":{"result":{"step":"test","equals":"skipped"}}`,
  ])
}

test "each job's condition sees its own jobs, and a partly skipped step counts as skipped" {
  (result, statuses, job, why) = each(
    (
      success,
      "succeeded,skipped skipped,skipped skipped ready",
      "steps.3.jobs.0",
      "It needs test (os: mac), which was skipped.",
    ),
    (
      failure,
      "failed,skipped ready,skipped skipped skipped",
      "steps.2.jobs.0",
      "It runs after a failure, and test (os: linux) failed.",
    ),
  )

  with_server(() => {
    team = new_team("ann")
    (runner, run) = (team.add_runner("box", []), team.submit(only_if_changed()))
    for outputs in [changed, changed.replace("yes", "no")] { play(runner, "build", outputs) }
    expect team.statuses(run)
      == "running: succeeded,succeeded ready,skipped waiting,skipped waiting waiting"

    shown = team.maintainer.get(run)
    expect shown.text_at("steps.1.jobs.0.findings.0") == `changed is "yes" in 1 of 1 jobs of build`
    expect shown.text_at("steps.1.jobs.1.findings.0") == `changed is "yes" in 0 of 1 jobs of build`
    expect shown.text_at("steps.1.jobs.1.why") == "Its condition was false."
    expect shown.json_at("steps.1.findings") == "[]"
    expect shown.json_at("steps.2.jobs.0.findings") == "[]"
    expect not shown.json_at("steps.3.jobs.0").contains("findings")

    play(runner, "test", result)
    expect team.statuses(run) == "running: succeeded,succeeded {statuses}"
    expect team.maintainer.get(run).text_at("{job}.why") == why
    expect team.maintainer.get(run).int_at("steps.4.findings.size") == 1
    expect team.maintainer.get("{run}/attempts").text_at("items.2.why")
      == "The jobs that it needs succeeded. Its condition held."
  })
}

test "a canceled job has findings only if its condition was evaluated" {
  with_server(() => {
    team = new_team("ann")
    (runner, run) = (team.add_runner("box", []), team.submit(only_if_changed()))
    play(runner, "build", changed)
    mac = begin(runner, "build")
    for _ in 0..2 {
      expect team.maintainer.post("{run}/cancel", "").status() == 200
    }

    expect runner.post("{mac}/result", changed).status() == 204

    shown = team.maintainer.get(run)
    for job in 0..2 {
      expect shown.text_at("steps.1.jobs.{job}.why")
        == "The run was canceled before it could start."
      expect shown.int_at("steps.1.jobs.{job}.findings.size") == 1 - job
    }
  })
}

// The run's status and any `replaced_by`, which have to be the same in the list as in full.
fn Team.fate(self, run: Str) -> Text {
  listed = json.parse(@maintainer.get("{@path}/runs?limit=200").body)
  in_full = json.parse(@maintainer.get(run).body)
  item = listed.at("items").items().first_where(each => each.at("id").as_text() == id_of(run))
    else panic("the run isn't listed")
  expect fate_in(item) == fate_in(in_full.root())
  fate_in(item)
}

fn fate_in(run: json.Node) -> Text {
  status = run.at("status").text()
  if not run.entries().any(field => field.name == "replaced_by") { return status }
  "{status} by {run.at("replaced_by").text()}"
}

test "of three pushes, runners get only the last one's jobs" {
  with_server(() => {
    team = new_team("ann")
    runs = List.filled_by(3, _ => team.submit(replacing(platforms())))
    for at in 0..2 {
      expect team.fate(runs[at]) == "canceled by {id_of(runs[at + 1])}"
    }

    expect team.fate(runs[2]) == "running"

    expect work_through(team.add_runner("box", [])) == 19
    expect team.maintainer.get("{runs[2]}/attempts").int_at("items.size") == 19
  })
}

test "a replaced run stops and cleans up, and the new one doesn't wait for it" {
  with_server(() => {
    team = new_team("ann")
    pipeline = pipeline_of([
      `"name":"up"`,
      `"name":"test","needs":["up"]`,
      `"name":"down","needs":["test"],"when":"cleanup"`,
    ])

    (runner, a) = (team.add_runner("box", []), team.submit(named("main", none, pipeline)))
    play(runner, "up", success)
    attempt = begin(runner, "test")

    b = team.submit(replacing(pipeline))
    expect team.statuses(a) == "canceling: succeeded running waiting"
    expect runner.post("{attempt}/heartbeat", "").json_at("should_stop") == "true"
    expect team.statuses(b) == "running: ready waiting waiting"

    c = team.submit(replacing(pipeline))
    expect team.statuses(b) == "canceling: canceled canceled ready"
    expect team.fate(b) == "canceling by {id_of(c)}" and team.fate(a) == "canceling by {id_of(b)}"

    expect runner.post("{attempt}/result", `{"outcome":"canceled"}`).status() == 204
    next = claim_job(runner)
    expect next.text_at("run") == id_of(a) and next.text_at("step") == "down"
  })
}

test "just the project's running runs of exactly that name are replaced" {
  with_server(() => {
    (team, other) = (new_team("ann"), new_team("bo"))
    (runner, failed) = (team.add_runner("box", []), team.submit(named("main")))
    play(runner, "only", failure)
    canceling = team.submit(named("main"))
    _ = begin(runner, "only")
    _ = team.maintainer.post("{canceling}/cancel", "")

    older = [named("main"), named("main"), named("main", "false")].map(sent => team.submit(sent))
    unlike = ["Main", "main-2", "main ", "mai"].map(name => team.submit(named(name)))
    foreign = other.submit(named("main"))
    for run in older { expect team.fate(run) == "running" }

    new = team.submit(replacing())
    for run in older { expect team.fate(run) == "canceled by {id_of(new)}" }
    for run in unlike + [new] { expect team.fate(run) == "running" }
    expect other.fate(foreign) == "running"
    expect team.fate(failed) == "failed" and team.fate(canceling) == "canceling"
  })
}

test "a submission that's refused replaces nothing" {
  with_server(() => {
    team = new_team("ann")
    run = team.submit(named("main"))
    for (sent, field) in [
      (replacing(pipeline_of([`"name":"a","needs":["a"]`])), "steps[0].needs"),
      (named("main", `"yes"`), "replace"),
      (named("main", `"true"`), "replace"),
      (named("main", "1"), "replace"),
      (named("main", "null"), "replace"),
    ] {
      reply = team.maintainer.post("{team.path}/runs", sent)
      expect reply.status() == 400 and reply.text_at("field") == field
    }

    expect team.fate(run) == "running" and team.run_count() == 1
  })
}

test "a developer may send replace, but not if it would cancel a run" {
  with_server(() => {
    team = new_team("ann")
    (developer, runs) = (team.add_person("bo", "developer"), "{team.path}/runs")
    _ = team.submit(named("other"))
    own = "{runs}/{developer.post(runs, replacing()).text_at("id")}"

    refused = developer.post(runs, replacing())
    expect refused.status() == 403 and refused.text_at("error") == "not_allowed"
    expect refused.text_at("message") == "replace would cancel a run, which takes a maintainer"
    expect team.add_person("cy", "viewer").post(runs, replacing()).status() == 403
    expect sign_up("di").post(runs, replacing()).status() == 404
    expect team.fate(own) == "running" and team.run_count() == 2

    runner = team.add_runner("box", [])
    for _ in 0..2 { _ = begin(runner, "only") }
    expect team.maintainer.post("{own}/cancel", "").text_at("status") == "canceling"
    expect developer.post(runs, replacing()).status() == 201
  })
}

test "the limit on runs under way counts those that are left after replacing" {
  with_server(() => {
    team = new_team("ann")
    (runner, runs) = (team.add_runner("box", []), "{team.path}/runs")
    for i in 0..199 {
      _ = team.submit(named("{i}", none, pipeline_of([`"name":"only","labels":["other"]`])))
    }

    first = team.submit(named("main"))
    expect team.maintainer.post(runs, named("new", "true")).status() == 409
    second = team.submit(replacing())
    expect team.fate(first) == "canceled by {id_of(second)}"

    attempt = begin(runner, "only")
    expect team.maintainer.post(runs, replacing()).status() == 409
    expect runner.post("{attempt}/heartbeat", "").json_at("should_stop") == "false"
    expect team.fate(second) == "running"
  })
}

test "neither a retry nor a repeated submission replaces a run" {
  with_server(() => {
    team = new_team("ann")
    (a, keyed) = (team.submit(replacing()), team.maintainer.with_header("idempotency-key", "k"))
    first = keyed.post("{team.path}/runs", replacing())
    b = "{team.path}/runs/{first.text_at("id")}"
    expect team.fate(a) == "canceled by {id_of(b)}"

    expect not team.maintainer.post("{a}/retry", "").contains("replaced_by")
    expect team.fate(a) == "running" and team.fate(b) == "running"

    repeat = keyed.post("{team.path}/runs", replacing())
    expect repeat.status() == 201 and repeat.body == first.body
    expect team.fate(a) == "running" and team.fate(b) == "running" and team.run_count() == 2
  })
}

test "a run that ends at once still replaces, and a replaced run may still succeed" {
  with_server(() => {
    team = new_team("ann")
    (runner, run) = (team.add_runner("box", []), team.submit(named("main")))
    attempt = begin(runner, "only")
    idle = team.submit(replacing(pipeline_of([`"name":"a","when":"failure"`])))
    expect team.fate(idle) == "succeeded" and team.fate(run) == "canceling by {id_of(idle)}"

    expect team.maintainer.post("{run}/cancel", "").text_at("replaced_by") == id_of(idle)
    expect runner.post("{attempt}/result", success).status() == 204
    expect team.fate(run) == "succeeded by {id_of(idle)}"
  })
}

test "whatever fails, a new run and its cancellations are saved together or not at all" {
  set_time_limit(10m)
  with_server(() => {
    team = new_team("ann")
    older = List.filled_by(2, _ => team.submit(named("main")))
    _ = begin(team.add_runner("box", []), "only")
    keyed = team.maintainer.with_header("idempotency-key", "k")
    was_accepted = simulate(() => keyed.post("{team.path}/runs", replacing()).end is :status(201))

    if team.run_count() == 2 {
      expect not was_accepted
      for run in older { expect team.fate(run) == "running" }
    } else {
      new_id = team.maintainer.get("{team.path}/runs").text_at("items.0.id")
      expect older.map(run => team.fate(run)) == ["canceling by {new_id}", "canceled by {new_id}"]
    }

    id = keyed.post("{team.path}/runs", replacing()).text_at("id")
    expect older.map(run => team.fate(run)) == ["canceling by {id}", "canceled by {id}"]
    expect team.fate("{team.path}/runs/{id}") == "running" and team.run_count() == 3
  })
}

test "of three pushes at the same time, each replaces the one before, as a runner asks for a job" {
  with_server(() => {
    team = new_team("ann")
    runner = team.add_runner("box", [])
    _ = team.submit(named("main"))
    replies = simulate(only: [], () => tasks.map_index(4, i => {
      if i == 3 { claim_job(runner) } else { team.maintainer.post("{team.path}/runs", replacing()) }
    }))

    expect replies.all(reply => reply.status() == 201)
    listed = team.maintainer.get("{team.path}/runs")
    ids = List.filled_by(4, at => listed.text_at("items.{at}.id"))
    expect team.fate("{team.path}/runs/{ids[0]}") == "running"
    for at in 1..4 {
      status = if replies[3].text_at("run") == ids[at] { "canceling" } else { "canceled" }
      expect team.fate("{team.path}/runs/{ids[at]}") == "{status} by {ids[at - 1]}"
    }
  })
}

// Whether each of two runners has the labels "0" and "1".
type Offers = [[Bool; 2]; 2]

const small_and_large: Offers = [[true, false], [true, true]]

// The model from src/model.tests, beside a run on the real server.
type Trial {
  model: Model,
  team: Team,
  run: Text,
  runners: List<TestClient>,
  offers: Offers,
  held: Map<JobId, Held> = Map(),
  replaced_by: Text? = none,
}

// An open attempt. Its lease outlasts one `pause` and not two.
data Held { runner: Size, path: Text, is_aging: Bool = false, was_told_to_stop: Bool = false }

const pause = 3m

fn Trial.compare(self) {
  shown = json.parse(@team.maintainer.get(@run).body)
  order = shown.at("steps").items().map(step => number_in(step.at("name").text()))
  var statuses = Map<JobId, Text>()
  for step in shown.at("steps").items() {
    for job in step.at("jobs").items() {
      id = (number_in(step.at("name").text()), number_in(job.at("matrix").at("n").text()))
      expect statuses.put(id, job.at("status").text()) is none
      if @model.blame(id, order) is some(words) { expect job.at("why").text().contains(words) }
      if @model.findings(id) is some(expected) {
        owner = if job.at("findings").has_value() { job } else { step }
        expect owner.at("findings").decode<List<Text>>() == expected
      }
    }
  }

  expect statuses == Map.of(@model.jobs(), job => (job, @model.status(job)))
  expect shown.at("status").text() == @model.run_status()
  expect shown.at("replaced_by").opt_text() == @replaced_by
}

// The runner gets a job if one suits it, and that job's inputs are all that it depends on.
fn Trial.take_job(edit self, runner: Size) -> Bool {
  suitable = @model.jobs_that_are("ready").filter(job => @offers[runner][job.1])
  reply = claim_job(@runners[runner])
  expect reply.status() == if suitable.is_empty() { 204 } else { 201 }
  if suitable.is_empty() { return false }

  job = (number_in(reply.text_at("step")), number_in(reply.text_at("matrix.n")))
  expect suitable.has(job)
  path = "/runner/attempts/{reply.text_at("id")}"
  @model.done[job] = "running"
  @held[job] = Held { runner, path }

  var inputs = Map<JobId, (Text, Map<Text, Text>)>()
  for step in json.parse(@runners[runner].get("{path}/inputs").body).at("steps").entries() {
    for earlier in step.value.items() {
      id = (number_in(step.name), number_in(earlier.at("matrix").at("n").text()))
      inputs[id] = (earlier.at("status").text(), earlier.at("outputs").decode<Map<Text, Text>>())
    }
  }

  expect inputs == Map.of(
    @model.jobs().filter(other => @model.depends_on(job, other)),
    other => (other, (@model.status(other), (@model.outputs.get(other) else no_outputs).to_map())),
  )

  true
}

fn Trial.report(edit self, choice: u8, outcome: Outcome, outputs: Outputs) {
  if @held.is_empty() and not @take_job(1) { _ = @take_job(0) }
  job = @model.pick("running", choice) else return
  Held { runner, path, .. } = @held[job]
  body = json.object().put("outcome", outcome.name).put("outputs", outputs.to_map()).finish()
  expected = match outcome {
    :lost => 400
    :canceled if not @model.should_stop(job) => 409
    else => 204
  }

  expect @runners[1 - runner].post("{path}/result", success).status() == 404
  expect @runners[runner].post("{path}/result", body).status() == expected
  if expected == 204 {
    @model.end(job, outcome, outputs)
    _ = @held.swap_remove(job)
  }
}

fn Trial.heartbeat(edit self, choice: u8) {
  job = @model.pick("running", choice) else return
  edit held = @held[job]
  if not held.was_told_to_stop { held.is_aging = false }
  held.was_told_to_stop = @model.should_stop(job)
  expect @runners[held.runner].post("{held.path}/heartbeat", "").json_at("should_stop")
    == "{held.was_told_to_stop}"
}

fn Trial.let_time_pass(edit self) {
  wait(pause)
  for job, held in @held {
    if held.is_aging {
      @model.end(job, :lost, no_outputs)
      expect @runners[held.runner].post("{held.path}/result", success).status() == 409
    }
  }

  @held.retain((_, held) => not held.is_aging)
  for job in @held.keys() { @held[job].is_aging = true }
}

fn Trial.ask_to(self, action: Str, is_allowed: Bool) -> Bool {
  expect @team.maintainer.post("{@run}/{action}", "").status() == if is_allowed { 200 } else { 409 }
  is_allowed
}

// No runner can take the new run's job, so the model needn't know of it.
fn Trial.replace(edit self) {
  new = @team.submit(named("drawn", "true", pipeline_of([`"name":"a","labels":["nobody"]`])))
  if @model.run_status() == "running" {
    @model.cancel()
    @replaced_by = id_of(new)
  }
}

fn Trial.has_runner_for(self, job: JobId) -> Bool { @offers.any(offer => offer[job.1]) }

fn Trial.abandon(edit self) -> Bool {
  stranded = @model.ready_cleanups().filter(job => not @has_runner_for(job))
  @model.give_up(stranded)
  @ask_to("abandon", not stranded.is_empty())
}

// The runners do what they can, and the maintainer ends the rest.
fn Trial.finish_all(edit self, outputs: Outputs) {
  while not @model.has_ended() {
    if not @held.is_empty() or @model.jobs_that_are("ready").any(job => @has_runner_for(job)) {
      @report(0, :succeeded, outputs)
    } else if not @abandon() {
      expect not @model.is_canceled and @ask_to("cancel", true)
      @model.cancel()
    }
  }
}

type Move =
  | take_job(Bool)
  | report(u8, Outcome, Outputs)
  | heartbeat(u8)
  | let_time_pass
  | finish_all(Outputs)
  | cancel
  | replace
  | abandon
  | retry
  | crash

fn Trial.make(edit self, move: Move) {
  match move {
    :take_job(is_second) => _ = @take_job(Int(is_second))
    :report(choice, outcome, outputs) => @report(choice, outcome, outputs)
    :heartbeat(choice) => @heartbeat(choice)
    :let_time_pass => @let_time_pass()
    :finish_all(outputs) => @finish_all(outputs)
    :cancel => if @ask_to("cancel", not @model.has_ended()) { @model.cancel() }
    :replace => @replace()
    :abandon => _ = @abandon()
    :retry => if @ask_to("retry", ["failed", "canceled"].has(@model.run_status())) {
      @model.retry()
      @replaced_by = none
    }
    :crash => {
      power_loss()
      start([])
    }
  }

  @compare()
}

// After a stage's moves, the other jobs succeed with `last_outputs`, and the run is retried.
data Stage { moves: [Move; 8], last_outputs: Outputs }

fn try_on_server(model: Model, stages: [Stage], offers: Offers = small_and_large) {
  with_server(() => {
    team = new_team("ann")
    var trial = Trial {
      model,
      team,
      run: team.submit(json.encode_deep(Pipeline { name: "drawn", steps: model.written_steps() })),
      runners: List.filled_by(2, at => {
        team.add_runner("r{at}", [0, 1].filter(label => offers[at][label]).map(label => "{label}"))
      }),
      offers,
    }

    for stage in stages {
      for move in stage.moves { trial.make(move) }
      trial.make(:finish_all(stage.last_outputs))
      trial.make(:retry)
    }
  })
}

test "the server agrees with the model" (sketches: [Sketch; 4], stages: [Stage; 3]) {
  set_time_limit(10m)
  try_on_server(Model { steps: sketches.map(sketch => sketch) }, stages)
}

test "the server agrees with the model on matched needs" (
  drawn: [MatchedSketch; 4],
  stages: [Stage; 3],
) {
  set_time_limit(10m)
  try_on_server(with_matches(drawn), stages)
}

test "whatever labels the runners have, a maintainer can end a run" (
  sketches: [Sketch; 4],
  are_cleanups: [Bool; 4],
  stages: [Stage; 2],
  offers: Offers,
) {
  set_time_limit(10m)
  steps = List.filled_by(4, at => {
    if are_cleanups[at] { Sketch { ..sketches[at], when: :cleanup } } else { sketches[at] }
  })

  try_on_server(Model { steps }, stages, offers)
}

// Few drawn pipelines have a condition that turns on the outputs of several jobs.
test "the server agrees with the model on what conditions read" (stages: [Stage; 3]) {
  set_time_limit(10m)
  first_says_go = OutputCheck { choice: 0, name: :go, equals: :yes, is_one_enough: true }
  second_has_vm = OutputCheck { choice: 1, name: :vm, equals: :yes, is_one_enough: false }
  steps: List<Sketch> = [
    Sketch { need_bits: 0, when: :success, jobs: 2, check: none },
    Sketch { need_bits: 1, when: :finished, jobs: 2, check: :of_output(first_says_go) },
    Sketch {
      need_bits: 2,
      when: :finished,
      jobs: 1,
      check: :group(:none_of, [:of_output(second_has_vm)]),
    },
    Sketch { need_bits: 4, when: :cleanup, jobs: 1, check: none },
  ]

  try_on_server(Model { steps, match_bits: each<List<u8>>([], [0, 1, 0, 4]) }, stages)
}

fn set_up_customer(name: Str) -> Customer {
  team = new_team(name)
  developer = team.add_person("{name}-developer", "developer")
  viewer = team.add_person("{name}-viewer", "viewer")
  spare = sign_up("{name}-spare")
  spare_id = team.set_role("{name}-spare", "maintainer").text_at("id")
  _ = team.submit(release.replace("release", name).replace("make", name))
  runner = team.add_runner("{name}-runner", ["linux", "mac"])
  for result in [changed, changed.replace("yes", name)] {
    build = begin(runner, "build")
    expect send_log(runner, build, 0, "building {name} now").status() == 204
    expect runner.post("{build}/result", result).status() == 204
  }

  attempt = begin(runner, "deploy")
  expect send_log(runner, attempt, 0, "compiling {name} now").status() == 204
  expect runner.get("{attempt}/inputs").contains(name)
  expect team.log_of(attempt, "?offset=0&limit=1").contains(name)
  for is_retried in [false, true] {
    run = team.submit(`{"name":"one","steps":[{"name":"only","command":"make"}]}`)
    expect team.maintainer.post("{run}/cancel", "").status() == 200
    if is_retried {
      expect team.maintainer.post("{run}/retry", "").status() == 200
    }
  }

  for _ in 0..2 { _ = team.submit(replacing()) }
  stranded = team.submit(pipeline_of([`"name":"tidy","when":"cleanup","labels":["linx"]`]))
  expect team.maintainer.post("{stranded}/abandon", "").status() == 200

  Customer {
    people: [team.maintainer, developer, viewer, runner],
    refused: [
      (viewer, "POST PUT DELETE /projects/:project/*"),
      (developer, "POST PUT DELETE /projects/:project/* except /projects/:project/runs"),
    ],
    leavers: [(spare, team.maintainer.new_request("DELETE", "{team.path}/people/{spare_id}", ""))],
  }
}

test "each route keeps projects apart, and refuses the roles that may not use it" {
  set_time_limit(10m)

  // Accounts belong to no project, so a maintainer may give a role to anyone by name.
  access_test.run(with_server, set_up_customer, [
    :shared_input("POST /projects/:project/people", "name"),
  ])
}

test "outsiders can't tell that a project has a run, or what became of it" {
  set_time_limit(10m)
  two_worlds.run(with_server, worlds => {
    (team, other) = (new_team("ann"), new_team("bo"))
    runner = team.add_runner("mini", ["mac"])
    outsiders = [other.maintainer, other.add_runner("spy", ["linux", "mac"]), anonymous()]
    _ = other.submit()
    _ = worlds.secretly(owner: team.maintainer, outsiders, () => {
      submitted = team.maintainer.post("{team.path}/runs", release)
      attempt = begin(runner, "build")
      _ = send_log(runner, attempt, 0, "a password")
      _ = runner.post("{attempt}/result", changed)
      submitted
    })

    ann = team.maintainer.get("{team.path}/people").text_at("items.0.id")
    for outsider in outsiders { _ = outsider.delete("{team.path}/people/{ann}") }
  })
}

test "no sequence of requests breaks a rule" (seed: request_search.Seed) {
  set_time_limit(10m)
  request_search.run(with_server, seed, set_up_customer)
}
