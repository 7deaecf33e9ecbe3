// Runners take jobs, read their inputs and report their results.
import json
import tasks
import server/scenarios { Reply, TestClient }
import /src/main { with_server }
import /src/samples { one_job }
import ./team { begin, changed, claim_job, failure, new_team, play, send_log, success }

with scenarios

test "jobs go to runners with the right labels, as they become ready" {
  with_server(() => {
    team = new_team("ann")
    (mac, linux) = (team.add_runner("mini", ["mac"]), team.add_runner("box", ["linux", "big"]))
    run = team.submit()
    expect claim_job(team.add_runner("bare", [])).status() == 204
    expect claim_job(new_team("bo").add_runner("other", ["mac"])).status() == 204

    play(mac, "build", changed)
    expect team.statuses(run) == "running: ready,succeeded waiting waiting"
    expect claim_job(mac).status() == 204

    for step in ["build", "deploy", "tidy"] { play(linux, step, success) }
    expect team.statuses(run) == "succeeded: succeeded,succeeded succeeded succeeded"
    expect team.maintainer.get(run).text_at("steps.1.jobs.0.why")
      == "The steps that it needs succeeded. Its condition held."
  })
}

test "only the runner that has a job reports on it, and only once" {
  with_server(() => {
    team = new_team("ann")
    (first, second) = (team.add_runner("a", ["mac"]), team.add_runner("b", ["mac"]))
    run = team.submit()
    attempt = begin(first, "build")
    expect second.post("{attempt}/result", success).status() == 404
    expect team.maintainer.post("{attempt}/result", success).status() == 401
    expect first.get(run).status() == 401
    expect first.post("{attempt}/result", failure).status() == 204
    expect first.post("{attempt}/result", success).status() == 409
    expect team.statuses(run) == "running: ready,failed waiting waiting"
  })
}

test "a runner isn't offered the outcome lost, which it can't report" {
  with_server(() => {
    team = new_team("ann")
    (runner, run) = (team.add_runner("box", []), team.submit(one_job))
    attempt = begin(runner, "only")
    for outcome in [`"nope"`, "3", `"lost"`] {
      reply = runner.post("{attempt}/result", `{"outcome":` + outcome + "}")
      expect reply.status() == 400 and reply.text_at("field") == "outcome"
      expect not reply.body.contains("lost")
    }

    expect team.statuses(run) == "running: running"
    expect runner.post("{attempt}/result", success).status() == 204
  })
}

test "the oldest run goes first, and a repeated claim gets the same job" {
  with_server(() => {
    team = new_team("ann")
    (runner, first, second) = (team.add_runner("mini", ["mac"]), team.submit(), team.submit())
    expect first.ends_with(claim_job(runner).text_at("run"))

    keyed = runner.with_header("idempotency-key", "k")
    given = claim_job(keyed)
    expect second.ends_with(given.text_at("run"))
    expect claim_job(runner).status() == 204 and claim_job(keyed).body == given.body
  })
}

test "runners that ask at the same time get different jobs" {
  with_server(() => {
    team = new_team("ann")
    pool = List.filled_by(3, i => team.add_runner("r{i}", ["linux", "mac"]))
    _ = team.submit()
    replies = simulate(only: [], () => tasks.map_index(3, i => claim_job(pool[i])))
    given = replies.filter(reply => reply.status() != 204).map(reply => reply.text_at("matrix.os"))
    expect given.sorted() == ["linux", "mac"]
  })
}

test "outputs reach every later step, even from a job that failed" {
  with_server(() => {
    team = new_team("ann")
    (runner, run) = (team.add_runner("both", ["linux", "mac"]), team.submit())
    play(runner, "build", changed)
    play(runner, "build", `{"outcome":"failed","outputs":{"vm":"i-7"}}`)
    inputs = runner.get("{begin(runner, "tidy")}/inputs")
    expect inputs.json_at("steps.build.0.outputs") == `{"changed":"yes"}`
    expect inputs.json_at("steps.build.1")
      == `{"matrix":{"os":"mac"},"status":"failed","outputs":{"vm":"i-7"}}`
    expect inputs.json_at("steps.deploy") == `[{"matrix":{},"status":"skipped","outputs":{}}]`

    attempts = team.maintainer.get("{run}/attempts")
    expect attempts.text_at("items.1.outcome") == "failed" and attempts.int_at("items.1.job") == 1
    expect attempts.text_at("items.1.outputs.vm") == "i-7"
    expect attempts.text_at("items.2.why").starts_with("It's a cleanup step")
  })
}

fn send_outputs(runner: TestClient, attempt: Str, outputs: [(Text, Text)]) -> Reply {
  body = json.object().put("outcome", "succeeded").put("outputs", Map.of_pairs(outputs))
  runner.post("{attempt}/result", body.finish())
}

test "a result's outputs are limited in number, in bytes and in their names" {
  with_server(() => {
    team = new_team("ann")
    (runner, _) = (team.add_runner("box", []), team.submit(one_job))
    (attempt, longest) = (begin(runner, "only"), "é".repeat(8_192))
    for refused in [
      send_outputs(runner, attempt, List.filled_by<(Text, Text)>(101, i => ("o{i}", ""))),
      send_outputs(runner, attempt, [("a", longest), ("b", "x")]),
    ] {
      expect refused.status() == 400 and refused.text_at("field") == "outputs"
    }

    expect send_outputs(runner, attempt, [("a b", "")]).status() == 400
    expect send_outputs(runner, attempt, [("a", longest)]).status() == 204
  })
}

// Does one job, with keys that make it safe to start over. Returns whether it got to the end.
fn work_with_keys(runner: TestClient) -> Bool {
  given = claim_job(runner.with_header("idempotency-key", "claim"))
  if given.end is not :status(201) { return false }
  attempt = "/runner/attempts/{given.text_at("id")}"
  send_log(runner, attempt, 0, "built").end is :status(204)
    and runner.with_header("idempotency-key", "result").post("{attempt}/result", changed).end
      is :status(204)
}

test "whatever fails, accepted work is kept, and repeated requests don't do it twice" {
  set_time_limit(10m)
  with_server(() => {
    team = new_team("ann")
    (runner, run) = (team.add_runner("both", ["linux", "mac"]), team.submit())
    was_accepted = simulate(() => work_with_keys(runner))
    if not was_accepted { expect work_with_keys(runner) }

    expect team.statuses(run) == "running: succeeded,ready waiting waiting"
    attempts = team.maintainer.get("{run}/attempts")
    expect attempts.int_at("items.size") == 1
      and attempts.text_at("items.0.outputs.changed") == "yes"
    log = team.log_of("/runner/attempts/{attempts.text_at("items.0.id")}")
    expect log.json_at("pieces") == `[{"offset":0,"text":"built"}]`
  })
}
