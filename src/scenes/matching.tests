// Pipelines with matched needs.
import json
import server/scenarios { power_loss, start }
import /src/main { with_server }
import /src/samples { on_both, on_os, pipeline_of, platforms, result_of_a_is }
import ./team { begin, changed, failure, new_team, play, success, Team, work_through }

with scenarios

test "a run shows its needs as they were written" {
  with_server(() => {
    team = new_team("ann")
    needs = `{"step":"b","match":["os"]},"a"`
    run = team.submit(pipeline_of([on_both("a"), on_both("b", on_os("a")), on_both("c", needs)]))

    start([])
    expect team.maintainer.get(run).json_at("steps.2.needs") == "[{needs}]"
  })
}

const no_mac_gcc = `,"exclude":[{"os":"mac","cc":"gcc"}]`

fn compilers(test_exclusion: Str, package_needs: Str) -> Text {
  pipeline_of([
    `"name":"build","matrix":{"os":["linux","mac"],"cc":["gcc","clang"]},"labels":["{os}"]`
      + no_mac_gcc,
    `"name":"test","matrix":{"cc":["clang","gcc"],"os":["mac","linux"]},`
      + `"needs":[{"step":"build","match":["os","cc"]}]`
      + test_exclusion,
    on_both("package", package_needs),
  ])
}

test "a job's inputs are just the jobs that it depends on, while others still run" {
  with_server(() => {
    team = new_team("ann")
    (linux, _) =
      (team.add_runner("box", ["linux"]), team.submit(compilers(no_mac_gcc, on_os("test"))))
    _ = begin(team.add_runner("mini", ["mac"]), "build")
    for step in ["build", "build", "test", "test"] { play(linux, step, success) }

    inputs = json.parse(linux.get("{begin(linux, "package")}/inputs").body)
    var listed = List<Text>()
    for step in inputs.at("steps").entries() {
      for job in step.value.items() {
        listed.push(
          "{step.name} {job.at("matrix").at("os").text()} {job.at("matrix").at("cc").text()}"
        )
      }
    }

    expect listed == ["build linux gcc", "build linux clang", "test linux clang", "test linux gcc"]
  })
}

test "a mistaken match is refused, with the field that's at fault" {
  with_server(() => {
    team = new_team("ann")
    for (exclusion, needs, field) in [
      ("", on_os("test"), "steps[1].needs[0].match"),
      (no_mac_gcc, `{"step":"test","match":[]}`, "steps[2].needs[0].match"),
      (no_mac_gcc, `{"step":"test","match":["os","os"]}`, "steps[2].needs[0].match"),
      (no_mac_gcc, `"build",{"step":"test","match":["cc"]}`, "steps[2].needs[1].match"),
      (no_mac_gcc, `"test",{"step":"test","match":["os"]}`, "steps[2].needs"),
    ] {
      reply = team.maintainer.post("{team.path}/runs", compilers(exclusion, needs))
      expect reply.status() == 400 and reply.text_at("field") == field
    }
  })
}

test "a matched step's conditions are limited" {
  with_server(() => {
    team = new_team("ann")
    matrix = `"matrix":{"os":` + json.encode(List.filled_by(500, n => "{n}")) + "}"
    for (tests, status) in [(3, 201), (4, 400)] {
      parts = List.filled(tests, result_of_a_is("succeeded")).join(",")
      condition = `"condition":{"all_of":[` + parts + "]}"
      b = `"name":"b","needs":[` + "{on_os("a")}],{matrix},{condition}"
      expect team.maintainer.post("{team.path}/runs", pipeline_of([`"name":"a",` + matrix, b]))
          .status()
        == status
    }
  })
}

// The run's jobs, one step after another.
fn Team.jobs_of(self, run: Str) -> List<json.Tree> {
  var found = List<json.Tree>()
  for step in json.parse(@maintainer.get(run).body).at("steps").items() {
    for job in step.at("jobs").items() { found.push(job.tree()) }
  }

  found
}

fn shards(linux: Str, mac: Str, win: Str) -> Text {
  [linux, mac, win].map(status => List.filled<Text>(4, status).join(",")).join(",")
}

test "one platform's failure holds up no other, and a retry runs just its jobs" {
  with_server(() => {
    team = new_team("ann")
    (runner, run) = (team.add_runner("box", []), team.submit(platforms()))
    play(runner, "build", success)
    expect team.statuses(run)
      == "running: succeeded,ready,ready {shards("ready", "waiting", "waiting")} waiting,waiting,waiting waiting"
    waiting = team.maintainer.get(run)
    expect waiting.text_at("steps.1.jobs.0.why") == "The jobs that it needs succeeded."
    expect waiting.text_at("steps.1.jobs.8.why") == "It's waiting for build (os: win) to end."
    expect waiting.text_at("steps.2.jobs.0.why")
      == "It's waiting for test (os: linux, shard: 1) to end."

    play(runner, "build", failure)
    expect work_through(runner) == 11
    expect team.statuses(run)
      == "failed: succeeded,failed,succeeded {shards("succeeded", "skipped", "succeeded")} succeeded,skipped,succeeded skipped"
    shown = team.maintainer.get(run)
    expect shown.text_at("steps.1.result") == "skipped"
    for job in ["steps.2.jobs.1", "steps.3.jobs.0"] {
      expect shown.text_at("{job}.why") == "It depends on build (os: mac), which failed."
    }

    before = team.jobs_of(run)
    power_loss()
    start([])
    expect team.maintainer.post("{run}/retry", "").status() == 200
    expect work_through(runner) == 7
    expect team.statuses(run).starts_with("succeeded:")
    for at, job in team.jobs_of(run) {
      expect (job == before[at]) == (before[at].at("status").text() == "succeeded")
    }
  })
}

fn only_if_changed() -> Text {
  pipeline_of([
    on_both("build"),
    on_both("test", on_os("build"))
      + `,"condition":{"output":{"step":"build","name":"changed","equals":"yes"}}`,
    on_both("alert", on_os("test")) + `,"when":"failure"`,
    `"name":"publish","needs":["test"]`,
    `"name":"report","needs":["test"],"when":"finished",`
      + `"condition":{"result":{"step":"test","equals":"skipped"}}`,
  ])
}

test "each job's condition sees its own jobs, and a partly skipped step counts as skipped" {
  (result, statuses, job, why) = each(
    (
      success,
      "succeeded,skipped skipped,skipped skipped ready",
      "steps.3.jobs.0",
      "It needs test (os: mac), which was skipped.",
    ),
    (
      failure,
      "failed,skipped ready,skipped skipped skipped",
      "steps.2.jobs.0",
      "It runs after a failure, and test (os: linux) failed.",
    ),
  )

  with_server(() => {
    team = new_team("ann")
    (runner, run) = (team.add_runner("box", []), team.submit(only_if_changed()))
    for outputs in [changed, changed.replace("yes", "no")] { play(runner, "build", outputs) }
    expect team.statuses(run)
      == "running: succeeded,succeeded ready,skipped waiting,skipped waiting waiting"

    shown = team.maintainer.get(run)
    expect shown.text_at("steps.1.jobs.0.findings.0") == `changed is "yes" in 1 of 1 jobs of build`
    expect shown.text_at("steps.1.jobs.1.findings.0") == `changed is "yes" in 0 of 1 jobs of build`
    expect shown.text_at("steps.1.jobs.1.why") == "Its condition was false."
    expect shown.json_at("steps.1.findings") == "[]"
    expect shown.json_at("steps.2.jobs.0.findings") == "[]"
    expect not shown.json_at("steps.3.jobs.0").contains("findings")

    play(runner, "test", result)
    expect team.statuses(run) == "running: succeeded,succeeded {statuses}"
    expect team.maintainer.get(run).text_at("{job}.why") == why
    expect team.maintainer.get(run).int_at("steps.4.findings.size") == 1
    expect team.maintainer.get("{run}/attempts").text_at("items.2.why")
      == "The jobs that it needs succeeded. Its condition held."
  })
}

test "a canceled job has findings only if its condition was evaluated" {
  with_server(() => {
    team = new_team("ann")
    (runner, run) = (team.add_runner("box", []), team.submit(only_if_changed()))
    play(runner, "build", changed)
    mac = begin(runner, "build")
    for _ in 0..2 {
      expect team.maintainer.post("{run}/cancel", "").status() == 200
    }

    expect runner.post("{mac}/result", changed).status() == 204

    shown = team.maintainer.get(run)
    for job in 0..2 {
      expect shown.text_at("steps.1.jobs.{job}.why")
        == "The run was canceled before it could start."
      expect shown.int_at("steps.1.jobs.{job}.findings.size") == 1 - job
    }
  })
}
