// Submitting a pipeline, and what's said of a request that's refused.
import server/scenarios { kill, Reply, start }
import /src/main { with_server }
import /src/model
import /src/run_steps { Status }
import /src/samples { one_job, pipeline_of, release, result_of_a_is }
import ./team { begin, new_team, sign_up, Team }

with scenarios

test "a developer submits a pipeline, and a viewer sees its jobs" {
  with_server(() => {
    team = new_team("ann")
    (developer, viewer) = (team.add_person("bo", "developer"), team.add_person("cy", "viewer"))
    expect viewer.post("{team.path}/runs", release).status() == 403
    expect developer.post("{team.path}/runs", release).status() == 201

    run = "{team.path}/runs/{viewer.get("{team.path}/runs").text_at("items.0.id")}"
    expect team.statuses(run) == "running: ready,ready waiting waiting"
    expect viewer.get(run).json_at("steps.0.jobs.1.matrix") == `{"os":"mac"}`
    expect viewer.get(run).text_at("steps.2.jobs.0.why") == "It's waiting for build to end."
  })
}

fn nested_pipeline(depth: Size) -> Text {
  condition = `{"all_of":[`.repeat(depth) + "]}".repeat(depth)
  `{"name":"x","steps":[{"name":"a","command":"","condition":` + condition + "}]}"
}

test "the deepest condition outlasts a restart, and a far deeper one is refused" {
  with_server(() => {
    team = new_team("ann")
    expect team.maintainer.post("{team.path}/runs", nested_pipeline(50_000)).status() == 400
    run = team.submit(nested_pipeline(10))
    kill()
    start([])
    expect team.statuses(run) == "running: ready"
  })
}

test "a bad pipeline is refused, with the field that's at fault" {
  with_server(() => {
    team = new_team("ann")
    for (extra, field) in [
      (`"needs":["a"]`, "steps[0].needs"),
      (`"needs":["a b"]`, "steps[0].needs[0]"),
      (`"needs":[{"step":"b"}]`, "steps[0].needs[0].match"),
      (`"needs":[{"step":"b","match":["os"],"mtach":[]}]`, "steps[0].needs[0].mtach"),
      (`"matrix":{"os":[]}`, "steps[0].matrix.os"),
      (`"matrix":{"os":["mac"],"os":["bsd"]}`, "steps[0].matrix.os"),
      (`"conditon":{"any_of":[]}`, "steps[0].conditon"),
    ] {
      reply = team.maintainer.post(
        "{team.path}/runs",
        `{"name":"x","steps":[{"name":"a","command":"",` + extra + "}]}",
      )
      expect reply.status() == 400 and reply.text_at("field") == field
    }

    expect team.maintainer.get("{team.path}/runs").int_at("items.size") == 0
  })
}

fn Team.send_condition(self, condition: Str) -> Reply {
  tester = `"name":"b","needs":["a"],"when":"finished","condition":` + condition
  @maintainer.post("{@path}/runs", pipeline_of([`"name":"a"`, tester]))
}

test "a condition on a result of canceled is refused" {
  with_server(() => {
    (team, alone) = (new_team("ann"), result_of_a_is("canceled"))
    expect team.send_condition(alone).status() == 400
    expect team.send_condition(`{"none_of":[` + alone + "]}").status() == 400
    expect team.maintainer.get("{team.path}/runs").int_at("items.size") == 0
  })
}

test "at any depth, just the results that a condition can find are accepted or offered" (
  groups: List<model.Group>,
) {
  with_server(() => {
    team = new_team("ann")
    for word in Status.all.map<Text>(status => status.name) + ["lost", ""] {
      var condition = result_of_a_is(word), field = "result.equals"
      for group in groups.first_items(9) {
        condition = "\{\"{group.name}\":[{result_of_a_is("failed")},{condition}]\}"
        field = "{group.name}[1].{field}"
      }

      reply = team.send_condition(condition)
      if ["succeeded", "failed", "skipped"].has(word) {
        expect reply.status() == 201
      } else {
        expect reply.status() == 400 and reply.text_at("field") == "steps[1].condition.{field}"
        expect reply.text_at("message").ends_with(": must be succeeded, failed or skipped")

        // Nor is it offered beside another fault.
        other_fault = team.send_condition(`{"all_of":[{"x":1},` + condition + "]}")
        expect other_fault.status() == 400
        expect not reply.contains("canceled") and not other_fault.contains("canceled")
      }
    }
  })
}

// The words in a message such as "when: must be a, b or c".
fn choices_in(reply: Reply) -> List<Text> {
  message = reply.text_at("message")
  listed = message.cut_text("must be ").1 else panic("the message offers nothing")
  listed.replace(" or ", ", ").split_text(", ").map<Text>(word => word)
}

test "in every field that has choices, each one that an error offers is accepted" {
  with_server(() => {
    team = new_team("ann")
    (runner, _, _) = (team.add_runner("box", []), team.submit(one_job), sign_up("bo"))
    (attempt, runs) = (begin(runner, "only"), "{team.path}/runs")
    tester = `"name":"b","needs":["a"],"condition":`
    output_test = `{"output":{"step":"a","name":"o","equals":"","jobs":"WORD"}}`
    (caller, path, body) = each(
      (runner, "{attempt}/result", `{"outcome":"WORD"}`),
      (team.maintainer, "{team.path}/people", `{"name":"bo","role":"WORD"}`),
      (team.maintainer, runs, pipeline_of([`"name":"a","when":"WORD"`])),
      (team.maintainer, runs, pipeline_of([`"name":"a"`, tester + result_of_a_is("WORD")])),
      (team.maintainer, runs, pipeline_of([`"name":"a"`, tester + output_test])),
    )

    offered = choices_in(caller.post(path, body))
    expect offered.size >= 2

    // An attempt takes one result, so the later ones conflict with it.
    for word in offered {
      expect caller.post(path, body.replace("WORD", word)).status() is 200 | 201 | 204 | 409
    }
  })
}
