// A maintainer cancels, retries and deletes runs.
import runtime
import tasks
import server/scenarios { start, wait }
import /src/main { with_server }
import /src/samples { one_job }
import ./team { begin, changed, claim_job, failure, new_team, play, send_log, success }

with scenarios

test "a maintainer cancels a run, its runner stops, and the cleanup runs" {
  with_server(() => {
    team = new_team("ann")
    (runner, run) = (team.add_runner("mini", ["mac"]), team.submit())
    attempt = begin(runner, "build")
    expect runner.post("{attempt}/result", `{"outcome":"canceled"}`).status() == 409
    expect team.add_person("bo", "developer").post("{run}/cancel", "").status() == 403
    expect team.maintainer.post("{run}/cancel", "").status() == 200
    expect team.statuses(run) == "canceling: canceled,running waiting waiting"

    expect runner.post("{attempt}/heartbeat", "").json_at("should_stop") == "true"
    expect runner.post("{attempt}/result", `{"outcome":"canceled"}`).status() == 204
    tidy = begin(runner, "tidy")
    expect runner.post("{tidy}/heartbeat", "").json_at("should_stop") == "false"
    expect runner.post("{tidy}/result", success).status() == 204

    expect team.statuses(run) == "canceled: canceled,canceled canceled succeeded"
    expect team.maintainer.get(run).text_at("steps.0.jobs.0.why")
      == "The run was canceled before it could start."
    expect team.maintainer.post("{run}/cancel", "").status() == 409
  })
}

test "a runner that ignores a cancellation can't hold up the cleanup" {
  with_server(() => {
    team = new_team("ann")
    (runner, run) = (team.add_runner("mini", ["mac"]), team.submit())
    attempt = begin(runner, "build")
    _ = team.maintainer.post("{run}/cancel", "")
    for status in [200, 200, 409] {
      wait(4m)
      expect runner.post("{attempt}/heartbeat", "").status() == status
    }

    expect team.statuses(run) == "canceling: canceled,failed canceled ready"
  })
}

test "a result that races with a cancellation is kept, and the cleanup follows" {
  with_server(() => {
    team = new_team("ann")
    (runner, run) = (team.add_runner("both", ["linux", "mac"]), team.submit())
    attempts = List.filled_by(2, _ => begin(runner, "build"))
    statuses = simulate(only: [], () => tasks.map_index(3, i => {
      if i == 2 { return team.maintainer.post("{run}/cancel", "").status() }
      runner.post("{attempts[i]}/result", changed).status()
    }))

    expect statuses == [204, 204, 200]
    expect team.statuses(run) == "canceling: succeeded,succeeded canceled ready"
  })
}

test "a retry keeps a successful job's outputs, and the history of every attempt" {
  with_server(() => {
    team = new_team("ann")
    (runner, run) = (team.add_runner("both", ["linux", "mac"]), team.submit())
    play(runner, "build", changed)
    play(runner, "build", `{"outcome":"failed","outputs":{"stale":"yes"}}`)
    expect team.maintainer.post("{run}/retry", "").text_at("error") == "run_under_way"
    play(runner, "tidy", success)
    expect team.statuses(run) == "failed: succeeded,failed skipped succeeded"

    expect team.add_person("bo", "developer").post("{run}/retry", "").status() == 403
    expect team.maintainer.post("{run}/retry", "").status() == 200
    expect team.statuses(run) == "running: succeeded,ready waiting waiting"
    expect team.maintainer.get(run).text_at("steps.0.jobs.1.why")
      == "A maintainer retried it. It needs no other step."

    play(runner, "build", success)
    deploy = begin(runner, "deploy")
    inputs = runner.get("{deploy}/inputs")
    expect inputs.json_at("steps.build.0.outputs") == `{"changed":"yes"}`
    expect inputs.json_at("steps.build.1.outputs") == `{}`
    _ = runner.post("{deploy}/result", success)
    play(runner, "tidy", success)
    expect team.statuses(run) == "succeeded: succeeded,succeeded succeeded succeeded"
    expect team.maintainer.get("{run}/attempts").int_at("items.size") == 6
    expect team.maintainer.post("{run}/retry", "").text_at("error") == "no_failures"
  })
}

test "a job that a retry ran again still says so once it has run" {
  with_server(() => {
    team = new_team("ann")
    (runner, run) = (team.add_runner("both", ["linux", "mac"]), team.submit())
    for (step, result) in [("build", changed), ("build", failure), ("tidy", success)] {
      play(runner, step, result)
    }

    _ = team.maintainer.post("{run}/retry", "")
    for step in ["build", "deploy", "tidy"] { play(runner, step, success) }

    (shown, attempts) = (team.maintainer.get(run), team.maintainer.get("{run}/attempts"))
    expect shown.text_at("steps.0.jobs.0.why") == "It needs no other step."
    expect shown.text_at("steps.0.jobs.1.why") == "A maintainer retried it. It needs no other step."
    expect attempts.text_at("items.1.why") == "It needs no other step."
    expect attempts.text_at("items.3.why") == "A maintainer retried it. It needs no other step."
    expect attempts.text_at("items.5.why").starts_with("A job that it depends on was retried.")
  })
}

test "a retried job's condition still reads the outputs that were kept" {
  with_server(() => {
    team = new_team("ann")
    (runner, run) = (team.add_runner("both", ["linux", "mac"]), team.submit())
    for _ in 0..2 { play(runner, "build", changed) }
    for step in ["deploy", "tidy"] { play(runner, step, failure) }
    _ = team.maintainer.post("{run}/retry", "")
    expect team.statuses(run) == "running: succeeded,succeeded ready waiting"
  })
}

test "a run can be deleted once its cleanup has ended" {
  with_server(() => {
    team = new_team("ann")
    (runner, run) = (team.add_runner("bare", []), team.submit())
    _ = team.maintainer.post("{run}/cancel", "")
    attempt = begin(runner, "tidy")
    _ = send_log(runner, attempt, 0, "a leaked password")
    expect team.maintainer.delete(run).status() == 409

    _ = runner.post("{attempt}/result", success)
    expect team.maintainer.delete(run).status() == 204
    expect team.maintainer.get(run).status() == 404 and team.log_of(attempt).status() == 404
    wait(1m)
    expect runner.post("{attempt}/heartbeat", "").status() == 404
  })
}

test "a deleted run's log is removed once there's memory to spare, even after a restart" {
  with_server(() => {
    team = new_team("ann")
    (runner, run) = (team.add_runner("box", []), team.submit(one_job))
    attempt = begin(runner, "only")
    _ = send_log(runner, attempt, 0, "a leaked password")
    _ = runner.post("{attempt}/result", success)

    runtime.simulate_memory_shortage(true)
    expect team.maintainer.delete(run).status() == 204
    wait(48h)  // The store erases what was removed within a day.
    expect runner.post("{attempt}/heartbeat", "").status() == 404
    expect scenarios.count_files_containing("a leaked password") > 0

    runtime.simulate_memory_shortage(false)
    if each(false, true) { start([]) }
    wait(48h)
    expect scenarios.count_files_containing("a leaked password") == 0
  })
}

test "of two retries and a deletion at the same time, just one takes effect" {
  with_server(() => {
    team = new_team("ann")
    (runner, run) = (team.add_runner("both", ["linux", "mac"]), team.submit())
    for (step, result) in [("build", changed), ("build", failure), ("tidy", success)] {
      play(runner, step, result)
    }

    statuses = simulate(only: [], () => tasks.map_index(3, i => {
      if i == 2 { return team.maintainer.delete(run).status() }
      team.maintainer.post("{run}/retry", "").status()
    }))

    if statuses[2] == 204 {
      expect statuses == [404, 404, 204] and claim_job(runner).status() == 204
    } else {
      expect statuses.sorted() == [200, 409, 409]
      expect team.statuses(run) == "running: succeeded,ready waiting waiting"
    }
  })
}
