// What a viewer is shown of runs.
import json
import server/scenarios
import /src/main { with_server }
import /src/samples { named, on_linux, on_os, pipeline_of }
import ./team { begin, failure, id_of, new_team, play, success }

with scenarios

test "a run is shown with just these fields, in this order" {
  with_server(() => {
    team = new_team("ann")
    runner = team.add_runner("box", [])
    run = team.submit(pipeline_of([
      on_linux("a"),
      on_linux("b", on_os("a")) + `,"labels":["{os}"]`,
    ]))
    attempt = begin(runner, "a")
    expect runner.post("{attempt}/result", success).status() == 204

    steps = `[{"name":"a","command":"c","needs":[],"when":"success",`
      + `"result":"succeeded","findings":[],"jobs":[`
      + `{"matrix":{"os":"linux"},"labels":[],"status":"succeeded",`
      + `"why":"It needs no other step.","attempt":"ID"}]},`
      + `{"name":"b","command":"c","needs":[{"step":"a","match":["os"]}],"when":"success",`
      + `"findings":[],"jobs":[`
      + `{"matrix":{"os":"linux"},"labels":["linux"],"status":"ready",`
      + `"why":"The jobs that it needs succeeded.","findings":[]}]}]`

    shown = team.maintainer.get(run).body
    expect json.parse(shown).root().entries().map<Text>(field => field.name)
      == ["id", "name", "submitted_by", "submitted_at", "status", "steps"]
    expect shown.cut_text(`"steps":`).1 == steps.replace("ID", id_of(attempt)) + "}"
  })
}

test "a job that runs whatever happened says whether it needed whole steps or some jobs" {
  with_server(() => {
    team = new_team("ann")
    run = team.submit(pipeline_of([
      on_linux("a"),
      `"name":"b","needs":["a"],"when":"finished"`,
      on_linux("c", on_os("a")) + `,"when":"finished"`,
      `"name":"d","needs":["a"],"when":"cleanup"`,
      on_linux("e", on_os("a")) + `,"when":"cleanup"`,
    ]))

    play(team.add_runner("box", []), "a", failure)
    expect team.statuses(run) == "running: failed ready ready ready ready"
    shown = team.maintainer.get(run)
    expect List.filled_by(4, at => shown.text_at("steps.{at + 1}.jobs.0.why")) == [
      "The steps that it needs have ended.",
      "The jobs that it needs have ended.",
      "It's a cleanup step, and the steps that it needs have ended.",
      "It's a cleanup step, and the jobs that it needs have ended.",
    ]
  })
}

test "a step with no jobs is skipped from the start, and still shows what its condition found" {
  with_server(() => {
    team = new_team("ann")
    runner = team.add_runner("box", [])
    run = team.submit(pipeline_of([
      `"name":"a"`,
      on_linux("b", `"a"`)
        + `,"exclude":[{"os":"linux"}],`
        + `"condition":{"output":{"step":"a","name":"go","equals":"yes"}}`,
      `"name":"c","needs":["b"],"when":"finished"`,
    ]))

    attempt = begin(runner, "a")
    expect runner.get("{attempt}/inputs").body == `{"steps":{}}`
    before = team.maintainer.get(run)
    expect before.text_at("steps.1.result") == "skipped"
    expect before.json_at("steps.1.jobs") == "[]" and before.json_at("steps.1.findings") == "[]"

    result = `{"outcome":"succeeded","outputs":{"go":"yes"}}`
    expect runner.post("{attempt}/result", result).status() == 204
    late = runner.get("{attempt}/inputs")
    expect late.status() == 409 and late.text_at("error") == "attempt_over"

    after = team.maintainer.get(run)
    expect after.text_at("steps.1.result") == "skipped"
    expect after.json_at("steps.1.findings") == `["go is \"yes\" in 1 of 1 jobs of a"]`
    expect runner.get("{begin(runner, "c")}/inputs").body
      == `{"steps":{"a":[{"matrix":{},"status":"succeeded","outputs":{"go":"yes"}}],"b":[]}}`
  })
}

test "a false condition skips a step, and shows what it found" {
  with_server(() => {
    team = new_team("ann")
    (runner, run) = (team.add_runner("both", ["linux", "mac"]), team.submit())
    for step in ["build", "build", "tidy"] { play(runner, step, success) }
    expect team.statuses(run) == "succeeded: succeeded,succeeded skipped succeeded"

    shown = team.maintainer.get(run)
    expect shown.text_at("steps.1.jobs.0.why") == "Its condition was false."
    expect shown.text_at("steps.1.findings.0") == `changed is "yes" in 0 of 2 jobs of build`
  })
}

test "runs are listed newest first, and a new one doesn't shift the next page" {
  with_server(() => {
    team = new_team("ann")
    for name in ["a", "b", "c"] { _ = team.submit(named(name)) }
    first = team.maintainer.get("{team.path}/runs?limit=2")
    expect first.int_at("items.size") == 2
    expect first.text_at("items.0.name") == "c" and first.text_at("items.1.name") == "b"

    _ = team.submit(named("d"))
    second = team.maintainer.get("{team.path}/runs?limit=2&from={first.text_at("next")}")
    expect second.int_at("items.size") == 1 and second.text_at("items.0.name") == "a"
    expect second.json_at("next") == "null"

    for limit in [0, 201] {
      refused = team.maintainer.get("{team.path}/runs?limit={limit}")
      expect refused.status() == 400 and refused.text_at("field") == "limit"
    }
  })
}
