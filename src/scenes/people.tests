// A project's people and their roles, and the runners that they register.
import server/scenarios { anonymous, as_user, start, wait }
import /src/main { with_server }
import ./team { new_team, play, sign_up, success }

with scenarios

test "a person sees a project only while they have a role in it" {
  with_server(() => {
    (team, bo) = (new_team("ann"), sign_up("bo"))
    expect anonymous().post("/projects", `{"name":"app"}`).status() == 401
    expect bo.get("{team.path}/people").status() == 404

    id = team.set_role("bo", "viewer").text_at("id")
    expect bo.get("/projects").text_at("items.0.name") == "ann"
    expect bo.get("{team.path}/people").int_at("items.size") == 2
    expect bo.post("{team.path}/people", `{"name":"bo","role":"maintainer"}`).status() == 403

    expect team.maintainer.delete("{team.path}/people/{id}").status() == 204
    expect bo.get("/projects").int_at("items.size") == 0
  })
}

test "the last maintainer can't step down" {
  with_server(() => {
    team = new_team("ann")
    expect team.set_role("ann", "viewer").status() == 409
    _ = team.add_person("bo", "maintainer")
    expect team.set_role("ann", "viewer").status() == 200
  })
}

test "a role can't go to someone with no account, and the last maintainer can't leave" {
  with_server(() => {
    team = new_team("ann")
    refused = team.set_role("nobody", "viewer")
    expect refused.status() == 400 and refused.text_at("field") == "name"

    ann = team.maintainer.get("{team.path}/people").text_at("items.0.id")
    expect team.maintainer.delete("{team.path}/people/{ann}").status() == 409
  })
}

test "a maintainer registers and removes runners" {
  with_server(() => {
    (team, other) = (new_team("ann"), new_team("bo"))
    _ = team.add_runner("mini", ["mac"])
    listed = team.maintainer.get("{team.path}/runners")
    expect listed.json_at("items.0.labels") == `["mac"]`

    id = listed.text_at("items.0.id")
    expect other.maintainer.delete("{other.path}/runners/{id}").status() == 404
    expect team.maintainer.delete("{team.path}/runners/{id}").status() == 204
    expect team.maintainer.get("{team.path}/runners").int_at("items.size") == 0
  })
}

test "an old session needs the password to register a runner" {
  with_server(() => {
    team = new_team("ann")
    wait(11m)
    expect team.maintainer.post("{team.path}/runners", `{"name":"a"}`).status() == 403
    expect team.maintainer.post("{team.path}/runners", `{"name":"a","password":"ann password"}`)
        .status()
      == 201
  })
}

test "a runner shows who registered it, and goes on working, after they have left" {
  with_server(() => {
    team = new_team("ann")
    bo = sign_up("bo")
    id = team.set_role("bo", "maintainer").text_at("id")
    registered = bo.post("{team.path}/runners", `{"name":"mini","labels":["mac"]}`)
    expect registered.text_at("registered_by") == "bo"
    expect team.maintainer.delete("{team.path}/people/{id}").status() == 204

    start([])
    expect team.maintainer.get("{team.path}/runners").text_at("items.0.registered_by") == "bo"
    _ = team.submit()
    play(as_user("mini").with_login(registered, token_at: "key"), "build", success)
  })
}
