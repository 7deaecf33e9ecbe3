// Signing up with a join code, and logging in and out.
import json
import tasks
import server/scenarios { anonymous, as_user, Reply, start, wait }
import /src/main { with_server, with_settings }
import ./team { new_team, sign_up }

with scenarios

const sesame = "open sesame 42"

fn with_join_code(scene: fn()) { with_settings(["JOIN_CODE={sesame}"], scene) }

fn send_login(route: Str, name: Str, code: Str? = none) -> Reply {
  var body = json.object().put("name", name).put("password", "{name} password")
  if code is some(text) { body = body.put("code", text) }
  anonymous().post(route, body.finish())
}

fn is_bad_code(reply: Reply) -> Bool {
  reply.status() == 403 and reply.text_at("error") == "bad_join_code"
}

test "once a join code is set, signing up takes it, and logging in doesn't" {
  with_server(() => {
    _ = sign_up("ann")
    start(["JOIN_CODE={sesame}"])
    expect is_bad_code(send_login("/join", "bo"))
    expect is_bad_code(send_login("/join", "bo", "open sesame 4"))
    expect send_login("/login", "bo").status() == 401

    expect send_login("/join", "bo", sesame).status() == 200
    for name in ["ann", "bo"] { expect send_login("/login", name).status() == 200 }
  })
}

type PartOfCode = Int where 0 <= it <= 14

test "nothing but the join code makes an account, or shows that a name is taken" (
  prefix: Text,
  kept: PartOfCode,
  suffix: Text,
) {
  with_join_code(() => {
    expect send_login("/join", "ann", sesame).status() == 200
    part = sesame[..kept]
    guesses: List<Text> = [part, prefix + part, part + suffix, "{sesame} ", sesame.upper_ascii()]
    for guess in guesses.filter(each => each != sesame) {
      for name in ["ann", "bo"] { expect is_bad_code(send_login("/join", name, guess)) }
    }

    for value in ["null", "true", "42", "[]"] {
      body = `{"name":"bo","password":"bo password","code":` + value + "}"
      expect is_bad_code(anonymous().post("/join", body))
    }

    expect send_login("/login", "bo").status() == 401
    expect send_login("/join", "ann", sesame).status() == 409
    form = "name=bo&password=bo+password&code=open+sesame+42"
    expect anonymous().post("/join", form, :form).status() == 200
  })
}

test "wrong guesses at the join code are limited, even if they come together" {
  with_join_code(() => {
    expect send_login("/join", "ann", sesame).status() == 200
    statuses = tasks.map_index(30, i => send_login("/join", "bo", "guess {i}").status())
    expect statuses.sorted() == List.filled(20, 403) + List.filled(10, 429)

    // Otherwise a guesser could carry on, and look for the reply that differs.
    expect send_login("/join", "bo", sesame).status() == 429
    expect send_login("/login", "ann").status() == 200
    wait(1m)
    expect send_login("/join", "bo", sesame).status() == 200
  })
}

test "the join code isn't logged, saved or sent back" {
  with_server(() => {
    since = scenarios.checkpoint()
    start(["JOIN_CODE={sesame}"])
    for (name, code) in [("ann", sesame), ("ann", sesame), ("", sesame), ("bo", "open sesame 4")] {
      expect not send_login("/join", name, code).contains("sesame")
    }

    wait(1m)
    expect since.was_logged("/join") and since.places_reached("sesame").is_empty()
    expect scenarios.count_writes_containing("sesame") == 0
  })
}

test "logging out ends just that session" {
  with_server(() => {
    first = new_team("ann").maintainer
    second = as_user("ann").with_login(send_login("/login", "ann"))
    expect first.post("/logout", "").status() == 204
    expect first.get("/projects").status() == 401 and second.get("/projects").status() == 200
  })
}
