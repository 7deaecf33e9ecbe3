import ./gates { Gate }
import ./run_steps { Status }

// Each job's attempt is named after its step and its position.
fn ended(name: Name, statuses: [Status]) -> RunStep {
  RunStep {
    gate: Frozen.of(Gate { name, needs: [], upstream: [], when: :success, condition: none }),
    jobs: List.filled_by(statuses.size, at => Job { status: statuses[at], attempt: "{name}.{at}" }),
  }
}

fn reported_by(attempt: Str) -> OutputMap {
  var outputs = Map<Text, Text>()
  if attempt.starts_with("build.") { outputs["version"] = "1.0" }
  if attempt == "build.0" { outputs["changed"] = "yes" }
  Frozen.of(outputs)
}

data Worded { holds: Bool, findings: List<Text> }

// Here lint has failed, and of build's two jobs both report `version`, and one reports `changed`.
fn verdict(text: Str) -> Worded {
  var known: TestCache = Map()
  condition = json.decode<Condition>(text)
  found = condition.evaluate(
    [ended("lint", [:failed]), ended("build", [:succeeded, :succeeded]), ended("empty", [])],
    links.Links.new().scope(3, 0),
    edit known,
    reported_by,
  )

  Worded { holds: found.holds, findings: found.findings.map(finding => finding.text()) }
}

const lint_failed = `{"result":{"step":"lint","equals":"failed"}}`
const build_failed = `{"result":{"step":"build","equals":"failed"}}`

fn group(kind: Str, parts: [Str]) -> Worded { verdict("\{\"{kind}\":[{parts.join(",")}]\}") }

test "a result is compared with the step's" {
  expect verdict(lint_failed) == Worded { holds: true, findings: ["the result of lint is failed"] }
  expect not verdict(build_failed).holds
}

test "an output has to match in every job, unless any will do" {
  expect verdict(`{"output":{"step":"build","name":"version","equals":"1.0"}}`).holds
  expect verdict(`{"output":{"step":"build","name":"changed","equals":"yes","jobs":"any"}}`).holds
  expect verdict(`{"output":{"step":"build","name":"changed","equals":"yes"}}`)
    == Worded { holds: false, findings: [`changed is "yes" in 1 of 2 jobs of build`] }
}

test "a missing output equals nothing, even in a step with no jobs" {
  expect not verdict(`{"output":{"step":"build","name":"other","equals":""}}`).holds
  expect not verdict(`{"output":{"step":"empty","name":"other","equals":""}}`).holds
}

test "groups follow their truth tables" {
  (a, b) = (each(false, true), each(false, true))
  parts = [a, b].map(holds => if holds { lint_failed } else { build_failed })
  expect group("all_of", parts).holds == (a and b)
  expect group("any_of", parts).holds == (a or b)
  expect group("none_of", parts).holds == not (a or b)
}

test "a group gives just the facts that settled it" {
  expect group("all_of", [lint_failed, build_failed]).findings
    == ["the result of build is succeeded"]
  expect group("none_of", [build_failed, lint_failed]).findings == ["the result of lint is failed"]
  expect group("any_of", [build_failed, build_failed]).findings.size == 2
}
