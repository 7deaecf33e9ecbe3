// What people and runners do in every scene. The other files here each have one subject's scenes.
import json
import server/scenarios { anonymous, as_user, Reply, TestClient }
import /src/samples { release }

pub fn sign_up(name: Str) -> TestClient {
  as_user(name).with_login(anonymous().post("/join", "name={name}&password={name}+password", :form))
}

// A project, and the maintainer who created it.
pub data Team { maintainer: TestClient, path: Text }

pub fn new_team(name: Str) -> Team {
  maintainer = sign_up(name)
  id = maintainer.post("/projects", json.object().put("name", name).finish()).text_at("id")
  Team { maintainer, path: "/projects/{id}" }
}

pub fn Team.set_role(self, name: Str, role: Str) -> Reply {
  @maintainer.post("{@path}/people", json.object().put("name", name).put("role", role).finish())
}

pub fn Team.add_person(self, name: Str, role: Str) -> TestClient {
  person = sign_up(name)
  expect @set_role(name, role).status() == 200
  person
}

pub fn Team.add_runner(self, name: Str, labels: List<Text>) -> TestClient {
  body = json.object().put("name", name).put("labels", labels).finish()
  as_user(name).with_login(@maintainer.post("{@path}/runners", body), token_at: "key")
}

// Returns the run's path.
pub fn Team.submit(self, pipeline: Str = release) -> Text {
  "{@path}/runs/{@maintainer.post("{@path}/runs", pipeline).text_at("id")}"
}

// The id of the run or the attempt that has this path.
pub fn id_of(path: Str) -> Str { path.cut_last('/').1 else panic("a path ends with an id") }

pub fn Team.run_count(self) -> Int { @maintainer.get("{@path}/runs").int_at("items.size") }

// The run's status, and then those of each step's jobs, as in "running: ready,failed waiting".
pub fn Team.statuses(self, run: Str) -> Text {
  shown = json.parse(@maintainer.get(run).body)
  var summary = "{shown.at("status").text()}:"
  for step in shown.at("steps").items() {
    summary.add(" {step.at("jobs").items().map<Text>(job => job.at("status").text()).join(",")}")
  }

  summary
}

pub fn claim_job(runner: TestClient) -> Reply { runner.post("/runner/attempts", "") }

// Claims a job of that step, and returns the attempt's path.
pub fn begin(runner: TestClient, step: Str) -> Text {
  reply = claim_job(runner)
  expect reply.text_at("step") == step
  "/runner/attempts/{reply.text_at("id")}"
}

pub const success = `{"outcome":"succeeded"}`
pub const changed = `{"outcome":"succeeded","outputs":{"changed":"yes"}}`
pub const failure = `{"outcome":"failed"}`

// Claims a job of that step, and reports this result for it.
pub fn play(runner: TestClient, step: Str, result: Str) {
  expect runner.post("{begin(runner, step)}/result", result).status() == 204
}

// Has every job that suits the runner succeed, and returns how many there were.
pub fn work_through(runner: TestClient) -> Int {
  var count = 0
  loop {
    reply = claim_job(runner)
    if reply.status() == 204 { return count }
    expect runner.post("/runner/attempts/{reply.text_at("id")}/result", success).status() == 204
    count += 1
  }
}

pub fn send_log(runner: TestClient, attempt: Str, offset: Int, text: Str) -> Reply {
  runner.post("{attempt}/log", json.object().put("offset", offset).put("text", text).finish())
}

pub fn Team.log_of(self, attempt: Str, query: Str = "") -> Reply {
  @maintainer.get("{attempt.replace("/runner", @path)}/log{query}")
}
