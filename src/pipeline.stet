// A pipeline, as a developer submits it.
import error
import json { Json }
import ./conditions { Condition }
import ./names { Name, Title }

pub data Pipeline { name: Title, steps: Steps }
pub Pipeline is Json

pub type Steps = List<Step> where 1 <= it.size <= 100, "must have 1 to 100 steps"

pub data Step {
  name: Name,
  command: Text,  // Runners get this as it is.
  needs: List<Name> = [],
  when: When = :success,
  condition: Condition? = none,
}

pub Step is Json

// What has to have happened in the earlier steps. Only `cleanup` outlives a cancellation.
pub type When = success | failure | finished | cleanup

// The 400 for a fault in a field of the step at `position`.
pub fn invalid(position: Int, field: Str, reason: error.Sentence) -> error.Error {
  error.with_field(error.bad_request(reason, code: "bad_pipeline"), "steps[{position}].{field}")
}
