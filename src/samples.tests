// The pieces that tests build their pipelines from. A step is written as the fields of its JSON
// object, without the braces or a command.
import json
import ./pipeline { Step }

fn step_json(fields: Str) -> Text { `{"command":"",` + fields + "}" }

pub fn step_of(fields: Str) -> Step { json.decode<Step>(step_json(fields)) }

pub fn steps_of(steps: [Str]) -> List<Step> { steps.map(fields => step_of(fields)) }

// The body of a submission, for a run that's named "x".
pub fn pipeline_of(steps: [Str]) -> Text {
  `{"name":"x","steps":[` + steps.map(fields => step_json(fields)).join(",") + "]}"
}

// A step with a job for Linux and one for the Mac. `needs` has the items of its list.
pub fn on_both(name: Str, needs: Str = "") -> Text {
  `"name":"` + name + `","matrix":{"os":["linux","mac"]},"needs":[` + needs + "]"
}

// A need that matches that step on "os".
pub fn on_os(step: Str) -> Text { `{"step":"` + step + `","match":["os"]}` }

// Drawn pipelines have numbers for their steps' names and their options.
pub fn number_in(text: Str) -> Int { text.to_int() else panic("a drawn name is a number") }
