// A maintainer gives up on cleanup jobs that no runner can take.
import tasks
import server/scenarios { power_loss, start }
import /src/main { with_server }
import /src/samples { pipeline_of }
import ./team { begin, claim_job, failure, new_team, play, sign_up, success }

with scenarios

const mistyped = `{"name":"x","steps":[{"name":"build","command":"","labels":["linux"]},`
  + `{"name":"tidy","command":"","needs":["build"],"when":"cleanup","labels":["linx"]}]}`

test "a maintainer gives up on a cleanup whose label is mistyped" {
  with_server(() => {
    team = new_team("ann")
    (runner, run) = (team.add_runner("box", ["linux"]), team.submit(mistyped))
    play(runner, "build", failure)
    expect team.add_person("bo", "developer").post("{run}/abandon", "").status() == 403
    expect sign_up("cy").post("{run}/abandon", "").status() == 404
    abandoned = team.maintainer.post("{run}/abandon", "")
    expect abandoned.status() == 200 and abandoned.text_at("status") == "failed"
    expect team.statuses(run) == "failed: failed failed"
    expect team.maintainer.get(run).text_at("steps.1.jobs.0.why")
      == "A maintainer gave up on it because no runner could take it."
    expect team.maintainer.get("{run}/attempts").int_at("items.size") == 1
    again = team.maintainer.post("{run}/abandon", "")
    expect again.status() == 409 and again.text_at("error") == "nothing_to_abandon"

    expect team.maintainer.post("{run}/retry", "").status() == 200
    expect team.statuses(run) == "running: ready waiting"
    expect team.maintainer.get(run).text_at("steps.1.jobs.0.why")
      == "A maintainer retried it. It's waiting for build to end."
    play(runner, "build", success)
    expect team.statuses(run) == "running: succeeded ready"

    expect team.maintainer.post("{run}/cancel", "").text_at("status") == "canceling"
    expect team.maintainer.post("{run}/abandon", "").text_at("status") == "canceled"
    expect team.maintainer.delete(run).status() == 204
  })
}

const tidy_each_os =
  `"name":"tidy","when":"cleanup","matrix":{"os":["linux","mac"]},"labels":["{os}"]`

test "a cleanup job that a runner of its project can take, or has taken, isn't given up on" {
  with_server(() => {
    team = new_team("ann")
    (runner, _) = (team.add_runner("box", ["linux"]), new_team("bo").add_runner("mini", ["mac"]))
    run = team.submit(pipeline_of([tidy_each_os]))
    expect team.maintainer.post("{run}/abandon", "").status() == 200
    expect team.statuses(run) == "running: ready,failed"

    _ = begin(runner, "tidy")
    id = team.maintainer.get("{team.path}/runners").text_at("items.0.id")
    expect team.maintainer.delete("{team.path}/runners/{id}").status() == 204
    expect team.maintainer.post("{run}/abandon", "").status() == 409
    expect team.statuses(run) == "running: running,failed"
  })
}

test "giving up decides the later steps, and leaves the cleanups that it makes ready" {
  with_server(() => {
    team = new_team("ann")
    for label in ["linux", "gpu"] { _ = team.add_runner(label, [label]) }
    run = team.submit(pipeline_of([
      `"name":"a","when":"cleanup","labels":["linux","gpu"]`,
      `"name":"b","needs":["a"],"when":"cleanup","labels":["linux","gpu"]`,
      `"name":"alert","needs":["a"],"when":"failure"`,
      `"name":"ship","needs":["a"],"when":"finished",`
        + `"condition":{"output":{"step":"a","name":"ok","equals":"yes"}}`,
    ]))

    for b in ["ready", "failed"] {
      expect team.maintainer.post("{run}/abandon", "").status() == 200
      expect team.statuses(run) == "running: failed {b} ready skipped"
      power_loss()
      start([])
      expect team.statuses(run) == "running: failed {b} ready skipped"
    }
  })
}

test "a cleanup that's given up on as a runner for it arrives either fails or runs" {
  with_server(() => {
    team = new_team("ann")
    (_, run) = (team.add_runner("box", ["linux"]), team.submit(pipeline_of([tidy_each_os])))
    statuses = simulate(only: [], () => tasks.map_index(3, i => {
      if i == 2 { return claim_job(team.add_runner("mini", ["mac"])).status() }
      team.maintainer.post("{run}/abandon", "").status()
    }))

    if statuses[2] == 201 {
      expect statuses == [409, 409, 201] and team.statuses(run) == "running: ready,running"
    } else {
      expect statuses.sorted() == [200, 204, 409] and team.statuses(run) == "running: ready,failed"
    }
  })
}
