// A pipeline, as a developer submits it.
import error
import json { Json }
import ./conditions { Condition }
import ./names { Name, Title }

// With `replace`, the new run cancels those of the same name that are still running.
pub data Pipeline { name: Title, steps: Steps, replace: Bool = false }
pub Pipeline is Json

pub type Steps = List<Step> where 1 <= it.size <= 100, "must have 1 to 100 steps"

pub data Step {
  name: Name,
  command: Text,  // Runners get this as it is.
  needs: List<Need> = [],
  when: When = :success,
  condition: Condition? = none,
  matrix: Axes = Map(),
  exclude: Exclusions = [],
  labels: LabelPatterns = [],  // `{os}` in one stands for the job's option on the axis "os".
}

pub Step is Json

pub type Need = whole(Name) | matched(Match)
pub Need is Json { tag = :untagged }

// Each job needs only the jobs of `step` that have its own option on all of these axes.
pub data Match { step: Name, axes: List<Name> }
pub Match is Json { axes as "match" }

pub fn Need.step(self) -> Str {
  match self {
    :whole(name) => name
    :matched(wanted) => wanted.step
  }
}

pub fn Step.has_matched_need(self) -> Bool { @needs.any(need => need is :matched(_)) }

pub type Axes = Map<Name, Options> where it.size <= 16, "must have at most 16 axes"
pub type Options = List<ShortText> where it.size >= 1, "must have an option"

pub type Exclusions = List<Map<Name, ShortText>>
  where it.size <= 1_000, "must have at most 1,000 items"

pub type LabelPatterns = List<ShortText> where it.size <= 16, "must have at most 16 labels"
pub type ShortText = Text where it.size <= 200

// What has to have happened in the earlier steps. Only `cleanup` outlives a cancellation.
pub type When = success | failure | finished | cleanup

// The 400 for a fault in a field of the step at `position`.
pub fn invalid(position: Int, field: Str, reason: error.Sentence) -> error.Error {
  error.with_field(error.bad_request(reason, code: "bad_pipeline"), "steps[{position}].{field}")
}

pub const result_choices: error.Sentence = "must be succeeded, failed or skipped"

// Saved runs may have a condition on a result of `canceled`, so its type still has that case, and
// the JSON reader's error would offer it. `gates.plan` refuses it in a new pipeline.
pub fn reword_refusal(refusal: error.Error) -> error.Error {
  field = error.field_of(refusal)
  if not (field.contains("].condition.") and field.ends_with(".result.equals")) { return refusal }
  error.with_field(error.bad_request(result_choices), field)
}

pub spec fn have_own_names(steps: [Step]) -> Bool {
  every at, step in steps {
    every earlier in 0..at { steps[earlier].name != step.name }
  }
}
