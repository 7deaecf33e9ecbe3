// A submission with `replace` cancels the older runs of its name.
import json
import tasks
import server/scenarios
import /src/main { with_server }
import /src/samples { named, pipeline_of, platforms, replacing }
import ./team {
  begin, claim_job, failure, id_of, new_team, play, sign_up, success, Team, work_through,
}

with scenarios

fn fate_in(run: json.Node) -> Text {
  status = run.at("status").text()
  if not run.entries().any(field => field.name == "replaced_by") { return status }
  "{status} by {run.at("replaced_by").text()}"
}

// The run's status and any `replaced_by`, which have to be the same in the list as in full.
fn Team.fate(self, run: Str) -> Text {
  listed = json.parse(@maintainer.get("{@path}/runs?limit=200").body)
  in_full = json.parse(@maintainer.get(run).body)
  item = listed.at("items").items().first_where(each => each.at("id").as_text() == id_of(run))
    else panic("the run isn't listed")
  expect fate_in(item) == fate_in(in_full.root())
  fate_in(item)
}

test "of three pushes, runners get only the last one's jobs" {
  with_server(() => {
    team = new_team("ann")
    runs = List.filled_by(3, _ => team.submit(replacing(platforms())))
    for at in 0..2 {
      expect team.fate(runs[at]) == "canceled by {id_of(runs[at + 1])}"
    }

    expect team.fate(runs[2]) == "running"

    expect work_through(team.add_runner("box", [])) == 19
    expect team.maintainer.get("{runs[2]}/attempts").int_at("items.size") == 19
  })
}

test "a replaced run stops and cleans up, and the new one doesn't wait for it" {
  with_server(() => {
    team = new_team("ann")
    pipeline = pipeline_of([
      `"name":"up"`,
      `"name":"test","needs":["up"]`,
      `"name":"down","needs":["test"],"when":"cleanup"`,
    ])

    (runner, a) = (team.add_runner("box", []), team.submit(named("main", none, pipeline)))
    play(runner, "up", success)
    attempt = begin(runner, "test")

    b = team.submit(replacing(pipeline))
    expect team.statuses(a) == "canceling: succeeded running waiting"
    expect runner.post("{attempt}/heartbeat", "").json_at("should_stop") == "true"
    expect team.statuses(b) == "running: ready waiting waiting"

    c = team.submit(replacing(pipeline))
    expect team.statuses(b) == "canceling: canceled canceled ready"
    expect team.fate(b) == "canceling by {id_of(c)}" and team.fate(a) == "canceling by {id_of(b)}"

    expect runner.post("{attempt}/result", `{"outcome":"canceled"}`).status() == 204
    next = claim_job(runner)
    expect next.text_at("run") == id_of(a) and next.text_at("step") == "down"
  })
}

test "just the project's running runs of exactly that name are replaced" {
  with_server(() => {
    (team, other) = (new_team("ann"), new_team("bo"))
    (runner, failed) = (team.add_runner("box", []), team.submit(named("main")))
    play(runner, "only", failure)
    canceling = team.submit(named("main"))
    _ = begin(runner, "only")
    _ = team.maintainer.post("{canceling}/cancel", "")

    older = [named("main"), named("main"), named("main", "false")].map(sent => team.submit(sent))
    unlike = ["Main", "main-2", "main ", "mai"].map(name => team.submit(named(name)))
    foreign = other.submit(named("main"))
    for run in older { expect team.fate(run) == "running" }

    new = team.submit(replacing())
    for run in older { expect team.fate(run) == "canceled by {id_of(new)}" }
    for run in unlike + [new] { expect team.fate(run) == "running" }
    expect other.fate(foreign) == "running"
    expect team.fate(failed) == "failed" and team.fate(canceling) == "canceling"
  })
}

test "a submission that's refused replaces nothing" {
  with_server(() => {
    team = new_team("ann")
    run = team.submit(named("main"))
    for (sent, field) in [
      (replacing(pipeline_of([`"name":"a","needs":["a"]`])), "steps[0].needs"),
      (named("main", `"yes"`), "replace"),
      (named("main", `"true"`), "replace"),
      (named("main", "1"), "replace"),
      (named("main", "null"), "replace"),
    ] {
      reply = team.maintainer.post("{team.path}/runs", sent)
      expect reply.status() == 400 and reply.text_at("field") == field
    }

    expect team.fate(run) == "running" and team.run_count() == 1
  })
}

test "a developer may send replace, but not if it would cancel a run" {
  with_server(() => {
    team = new_team("ann")
    (developer, runs) = (team.add_person("bo", "developer"), "{team.path}/runs")
    _ = team.submit(named("other"))
    own = "{runs}/{developer.post(runs, replacing()).text_at("id")}"

    refused = developer.post(runs, replacing())
    expect refused.status() == 403 and refused.text_at("error") == "not_allowed"
    expect refused.text_at("message") == "replace would cancel a run, which takes a maintainer"
    expect team.add_person("cy", "viewer").post(runs, replacing()).status() == 403
    expect sign_up("di").post(runs, replacing()).status() == 404
    expect team.fate(own) == "running" and team.run_count() == 2

    runner = team.add_runner("box", [])
    for _ in 0..2 { _ = begin(runner, "only") }
    expect team.maintainer.post("{own}/cancel", "").text_at("status") == "canceling"
    expect developer.post(runs, replacing()).status() == 201
  })
}

test "the limit on runs under way counts those that are left after replacing" {
  with_server(() => {
    team = new_team("ann")
    (runner, runs) = (team.add_runner("box", []), "{team.path}/runs")
    for i in 0..199 {
      _ = team.submit(named("{i}", none, pipeline_of([`"name":"only","labels":["other"]`])))
    }

    first = team.submit(named("main"))
    expect team.maintainer.post(runs, named("new", "true")).status() == 409
    second = team.submit(replacing())
    expect team.fate(first) == "canceled by {id_of(second)}"

    attempt = begin(runner, "only")
    expect team.maintainer.post(runs, replacing()).status() == 409
    expect runner.post("{attempt}/heartbeat", "").json_at("should_stop") == "false"
    expect team.fate(second) == "running"
  })
}

test "neither a retry nor a repeated submission replaces a run" {
  with_server(() => {
    team = new_team("ann")
    (a, keyed) = (team.submit(replacing()), team.maintainer.with_header("idempotency-key", "k"))
    first = keyed.post("{team.path}/runs", replacing())
    b = "{team.path}/runs/{first.text_at("id")}"
    expect team.fate(a) == "canceled by {id_of(b)}"

    expect not team.maintainer.post("{a}/retry", "").contains("replaced_by")
    expect team.fate(a) == "running" and team.fate(b) == "running"

    repeat = keyed.post("{team.path}/runs", replacing())
    expect repeat.status() == 201 and repeat.body == first.body
    expect team.fate(a) == "running" and team.fate(b) == "running" and team.run_count() == 2
  })
}

test "a run that ends at once still replaces, and a replaced run may still succeed" {
  with_server(() => {
    team = new_team("ann")
    (runner, run) = (team.add_runner("box", []), team.submit(named("main")))
    attempt = begin(runner, "only")
    idle = team.submit(replacing(pipeline_of([`"name":"a","when":"failure"`])))
    expect team.fate(idle) == "succeeded" and team.fate(run) == "canceling by {id_of(idle)}"

    expect team.maintainer.post("{run}/cancel", "").text_at("replaced_by") == id_of(idle)
    expect runner.post("{attempt}/result", success).status() == 204
    expect team.fate(run) == "succeeded by {id_of(idle)}"
  })
}

test "whatever fails, a new run and its cancellations are saved together or not at all" {
  set_time_limit(10m)
  with_server(() => {
    team = new_team("ann")
    older = List.filled_by(2, _ => team.submit(named("main")))
    _ = begin(team.add_runner("box", []), "only")
    keyed = team.maintainer.with_header("idempotency-key", "k")
    was_accepted = simulate(() => keyed.post("{team.path}/runs", replacing()).end is :status(201))

    if team.run_count() == 2 {
      expect not was_accepted
      for run in older { expect team.fate(run) == "running" }
    } else {
      new_id = team.maintainer.get("{team.path}/runs").text_at("items.0.id")
      expect older.map(run => team.fate(run)) == ["canceling by {new_id}", "canceled by {new_id}"]
    }

    id = keyed.post("{team.path}/runs", replacing()).text_at("id")
    expect older.map(run => team.fate(run)) == ["canceling by {id}", "canceled by {id}"]
    expect team.fate("{team.path}/runs/{id}") == "running" and team.run_count() == 3
  })
}

test "of three pushes at the same time, each replaces the one before, as a runner asks for a job" {
  with_server(() => {
    team = new_team("ann")
    runner = team.add_runner("box", [])
    _ = team.submit(named("main"))
    replies = simulate(only: [], () => tasks.map_index(4, i => {
      if i == 3 { claim_job(runner) } else { team.maintainer.post("{team.path}/runs", replacing()) }
    }))

    expect replies.all(reply => reply.status() == 201)
    listed = team.maintainer.get("{team.path}/runs")
    ids = List.filled_by(4, at => listed.text_at("items.{at}.id"))
    expect team.fate("{team.path}/runs/{ids[0]}") == "running"
    for at in 1..4 {
      status = if replies[3].text_at("run") == ids[at] { "canceling" } else { "canceled" }
      expect team.fate("{team.path}/runs/{ids[at]}") == "{status} by {ids[at - 1]}"
    }
  })
}
