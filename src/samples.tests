// The pieces that tests build their pipelines from. A step is written as the fields of its JSON
// object, without the braces. Its command is "c".
import json
import ./pipeline { Step }

fn step_json(fields: Str) -> Text { `{"command":"c",` + fields + "}" }

pub fn step_of(fields: Str) -> Step { json.decode<Step>(step_json(fields)) }

pub fn steps_of(steps: [Str]) -> List<Step> { steps.map(fields => step_of(fields)) }

// The body of a submission, for a run that's named "x".
pub fn pipeline_of(steps: [Str]) -> Text {
  `{"name":"x","steps":[` + steps.map(fields => step_json(fields)).join(",") + "]}"
}

// A step with a job for Linux and one for the Mac. `needs` has the items of its list.
pub fn on_both(name: Str, needs: Str = "") -> Text {
  `"name":"` + name + `","matrix":{"os":["linux","mac"]},"needs":[` + needs + "]"
}

// The same, with just the job for Linux.
pub fn on_linux(name: Str, needs: Str = "") -> Text {
  `"name":"` + name + `","matrix":{"os":["linux"]},"needs":[` + needs + "]"
}

// A need that matches that step on "os".
pub fn on_os(step: Str) -> Text { `{"step":"` + step + `","match":["os"]}` }

// Drawn pipelines have numbers for their steps' names and their options.
pub fn number_in(text: Str) -> Int { text.to_int() else panic("a drawn name is a number") }

pub const one_job = `{"name":"x","steps":[{"name":"only","command":""}]}`

// Builds on Linux and the Mac, deploys if either build reports a change, and then cleans up.
pub const release = `{"name":"release","steps":[`
  + `{"name":"build","command":"make","matrix":{"os":["linux","mac","bsd"]},`
  + `"exclude":[{"os":"bsd"}],"labels":["{os}"]},`
  + `{"name":"deploy","command":"ship","needs":["build"],`
  + `"condition":{"output":{"step":"build","name":"changed","equals":"yes","jobs":"any"}}},`
  + `{"name":"tidy","command":"rm","needs":["deploy"],"when":"cleanup"}]}`

// The example of matching in README.md, without its labels.
pub fn platforms() -> Text {
  systems = `"matrix":{"os":["linux","mac","win"]`
  pipeline_of([
    `"name":"build",` + systems + "}",
    `"name":"test",` + systems + `,"shard":["1","2","3","4"]},"needs":[` + on_os("build") + "]",
    `"name":"package",` + systems + `},"needs":[` + on_os("test") + "]",
    `"name":"publish","needs":["package"]`,
  ])
}

// A pipeline that's named "x", under another name, and with this JSON for `replace`, if any.
pub fn named(name: Str, replace: Str? = none, pipeline: Str = one_job) -> Text {
  field = replace.map<Text>(value => `,"replace":` + value) else ""
  pipeline.replace(`{"name":"x"`, `{"name":` + json.quote(name) + field)
}

pub fn replacing(pipeline: Str = one_job) -> Text { named("main", "true", pipeline) }

pub fn result_of_a_is(word: Str) -> Text {
  `{"result":{"step":"a","equals":` + json.quote(word) + "}}"
}
