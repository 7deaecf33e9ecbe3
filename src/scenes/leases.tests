// A runner keeps a job only while it renews its lease.
import json
import tasks
import server/scenarios { kill, start, wait }
import /src/main { with_server }
import ./team { begin, claim_job, new_team, success }

with scenarios

test "heartbeats keep a job, and silence fails it so that the cleanup can run" {
  with_server(() => {
    team = new_team("ann")
    (runner, run) = (team.add_runner("both", ["linux", "mac"]), team.submit())
    (kept, silent) = (begin(runner, "build"), begin(runner, "build"))
    for _ in 0..3 {
      wait(4m)
      expect runner.post("{kept}/heartbeat", "").status() == 200
    }

    expect team.statuses(run) == "running: running,failed waiting waiting"
    expect runner.post("{silent}/heartbeat", "").status() == 409
    expect runner.post("{silent}/result", success).status() == 409
    expect team.maintainer.get("{run}/attempts").text_at("items.1.outcome") == "lost"

    expect runner.post("{kept}/result", `{"outcome":"lost"}`).status() == 400
    expect runner.post("{kept}/result", success).status() == 204
    expect team.statuses(run) == "running: succeeded,failed skipped ready"
  })
}

test "a removed runner is shut out, and its job is lost even after a restart" {
  with_server(() => {
    team = new_team("ann")
    (runner, run) = (team.add_runner("mini", ["mac"]), team.submit())
    attempt = begin(runner, "build")
    id = team.maintainer.get("{team.path}/runners").text_at("items.0.id")
    expect team.maintainer.delete("{team.path}/runners/{id}").status() == 204
    expect runner.post("{attempt}/result", success).status() == 401

    kill()
    start([])
    wait(6m)
    expect team.statuses(run) == "running: ready,failed waiting waiting"
  })
}

test "a lease goes on running out while the server is down" {
  (outage, status, job) = each((4m, 204, "succeeded"), (6m, 409, "failed"))
  with_server(() => {
    team = new_team("ann")
    (runner, run) = (team.add_runner("mini", ["mac"]), team.submit())
    attempt = begin(runner, "build")
    kill()
    wait(outage)
    start([])
    expect runner.post("{attempt}/result", success).status() == status
    wait(1s)
    expect team.statuses(run) == "running: ready,{job} waiting waiting"
  })
}

test "a runner that calls just as its lease ends either keeps its job or loses it" {
  set_time_limit(10m)
  (raced, late_ms) = (each(0, 1), each(-1, 0, 1, 2))
  with_server(() => {
    team = new_team("ann")
    (runner, run) = (team.add_runner("both", ["linux", "mac"]), team.submit())
    given = List.filled_by(2, _ => claim_job(runner))
    paths = given.map(reply => "/runner/attempts/{reply.text_at("id")}")
    ends = given.map(reply => json.decode<Moment>(reply.json_at("lease_ends_at")))
    wait(ends[raced] - Clock.now() + Duration.from_ms(late_ms))
    replies = simulate(only: [], () => tasks.map_index(2, i => {
      if i == 0 {
        runner.post("{paths[0]}/result", success)
      } else {
        runner.post("{paths[1]}/heartbeat", "")
      }
    }))

    wait(1m)
    expect replies[0].status() is 204 | 409 and replies[1].status() is 200 | 409
    (was_reported, was_renewed) = (replies[0].status() == 204, replies[1].status() == 200)
    first = if was_reported { "succeeded" } else { "failed" }
    second = if was_renewed { "running" } else { "failed" }
    expect team.statuses(run).starts_with("running: {first},{second} ")

    // The scene's clock isn't quite the server's, so this goes by the times that the server gives.
    ended_at =
      json.decode<Moment>(team.maintainer.get("{run}/attempts").json_at("items.0.ended_at"))
    expect was_reported == (ended_at < ends[0])
    if was_renewed {
      expect json.decode<Moment>(replies[1].json_at("lease_ends_at")) < ends[1] + 5m
    }
  })
}
