// A scene runs the real server on a simulated network, disk and clock. These ones try every route,
// and those in scenes/ each have one subject.
import server/access_test { Customer }
import server/request_search
import server/scenarios { anonymous }
import server/two_worlds
import ./samples { pipeline_of, release, replacing }
import ./scenes/team { begin, changed, new_team, send_log, sign_up }

with scenarios

pub fn with_server(scene: fn()) { with_settings([], scene) }

// Each setting is an environment variable, as in "JOIN_CODE=sesame".
pub fn with_settings(settings: [Str], scene: fn()) {
  scenarios.run(main, settings: settings, scene)
}

fn set_up_customer(name: Str) -> Customer {
  team = new_team(name)
  developer = team.add_person("{name}-developer", "developer")
  viewer = team.add_person("{name}-viewer", "viewer")
  spare = sign_up("{name}-spare")
  spare_id = team.set_role("{name}-spare", "maintainer").text_at("id")
  _ = team.submit(release.replace("release", name).replace("make", name))
  runner = team.add_runner("{name}-runner", ["linux", "mac"])
  for result in [changed, changed.replace("yes", name)] {
    build = begin(runner, "build")
    expect send_log(runner, build, 0, "building {name} now").status() == 204
    expect runner.post("{build}/result", result).status() == 204
  }

  attempt = begin(runner, "deploy")
  expect send_log(runner, attempt, 0, "compiling {name} now").status() == 204
  expect runner.get("{attempt}/inputs").contains(name)
  expect team.log_of(attempt, "?offset=0&limit=1").contains(name)
  for is_retried in [false, true] {
    run = team.submit(`{"name":"one","steps":[{"name":"only","command":"make"}]}`)
    expect team.maintainer.post("{run}/cancel", "").status() == 200
    if is_retried {
      expect team.maintainer.post("{run}/retry", "").status() == 200
    }
  }

  for _ in 0..2 { _ = team.submit(replacing()) }
  stranded = team.submit(pipeline_of([`"name":"tidy","when":"cleanup","labels":["linx"]`]))
  expect team.maintainer.post("{stranded}/abandon", "").status() == 200

  Customer {
    people: [team.maintainer, developer, viewer, runner],
    refused: [
      (viewer, "POST PUT DELETE /projects/:project/*"),
      (developer, "POST PUT DELETE /projects/:project/* except /projects/:project/runs"),
    ],
    leavers: [(spare, team.maintainer.new_request("DELETE", "{team.path}/people/{spare_id}", ""))],
  }
}

test "each route keeps projects apart, and refuses the roles that may not use it" {
  set_time_limit(10m)

  // Accounts belong to no project, so a maintainer may give a role to anyone by name.
  access_test.run(with_server, set_up_customer, [
    :shared_input("POST /projects/:project/people", "name"),
  ])
}

test "outsiders can't tell that a project has a run, or what became of it" {
  set_time_limit(10m)
  two_worlds.run(with_server, worlds => {
    (team, other) = (new_team("ann"), new_team("bo"))
    runner = team.add_runner("mini", ["mac"])
    outsiders = [other.maintainer, other.add_runner("spy", ["linux", "mac"]), anonymous()]
    _ = other.submit()
    _ = worlds.secretly(owner: team.maintainer, outsiders, () => {
      submitted = team.maintainer.post("{team.path}/runs", release)
      attempt = begin(runner, "build")
      _ = send_log(runner, attempt, 0, "a password")
      _ = runner.post("{attempt}/result", changed)
      submitted
    })

    ann = team.maintainer.get("{team.path}/people").text_at("items.0.id")
    for outsider in outsiders { _ = outsider.delete("{team.path}/people/{ann}") }
  })
}

test "no sequence of requests breaks a rule" (seed: request_search.Seed) {
  set_time_limit(10m)
  request_search.run(with_server, seed, set_up_customer)
}
