// Works out which jobs each job needs, in a pipeline that uses `match`.
import error
import ./gates { Gate }
import ./links { Links }
import ./names { Name }
import ./pipeline { invalid, Need, Step }
import ./run { JobRef }
import ./work { StepWork, Work }

// A condition in a step with a matched need is evaluated for each job, and counts once for each.
const max_condition_parts = 2_000

// `ordered` has the steps' gates. Fails with 400.
pub fn plan(steps: [Step], ordered: [Gate], planned: Work) -> Links {
  var found = Links.new()
  if not steps.any(step => step.has_matched_need()) { return found }

  var condition_parts = 0
  for gate in ordered {
    position = steps.find_where(step => step.name == gate.name) else panic("a gate has a step")
    (step, own) = (steps[position], planned.of_step(gate.name))
    pairings = List.filled_by(step.needs.size, at => {
      need = step.needs[at]
      pair_up(need, own, gate.needs[at], planned.of_step(need.step())) catch mistake {
        fail invalid(position, "needs[{at}].match", mistake.reason)
      }
    })

    is_matched = step.has_matched_need()
    if is_matched {
      count_condition(step, position, own.jobs.size, edit condition_parts)
    }

    needed =
      List.filled_by(if is_matched { job_count(own) } else { 1 }, job => needed_by(job, pairings))
    found.add_step(job_count(own), is_matched, needed)
  }

  found
}

fn count_condition(step: Step, position: Int, jobs: Size, edit parts_so_far: Int) {
  condition = step.condition else return
  condition.walk("condition", 1, (_, _, _) => parts_so_far += jobs)
  if parts_so_far > max_condition_parts {
    fail invalid(
      position,
      "condition",
      "takes the steps with a matched need past {max_condition_parts} tests and groups, counting each once for every job",
    )
  }
}

// A step with no jobs is linked as if it had one, which needs whole steps. That passes them on.
fn job_count(planned: StepWork) -> Size { max(planned.jobs.size, 1) }

// A job's options on the axes that are matched.
type Key = List<Text?>

// A need for the step at `step`. A job needs those of its jobs that have the same key.
data Pairing { step: Size, own_keys: List<Key>, their_keys: List<Key> }

table Mistake   | reason: error.Sentence {
  no_axis       | "must have an axis"
  repeated_axis | "names an axis twice"
  unknown_axis  | "must name axes that both steps have"
  unmatched_job | "leaves one of this step's jobs with no job to need"
}

fn pair_up(need: Need, own: StepWork, step: Size, theirs: StepWork) -> Pairing {
  if need is :matched(wanted) {
    if wanted.axes.is_empty() { fail Mistake.no_axis }
    if Set.of(wanted.axes).size < wanted.axes.size { fail Mistake.repeated_axis }
    if not wanted.axes.all(axis => own.axes.has(axis) and theirs.axes.has(axis)) {
      fail Mistake.unknown_axis
    }
  }

  // With no axes, all the keys are the same.
  axes: [Name] = if need is :matched(wanted) and not own.jobs.is_empty() { wanted.axes } else { [] }
  (own_keys, their_keys) = (keys_of(own, axes), keys_of(theirs, axes))
  if not own_keys.all(key => their_keys.has(key)) { fail Mistake.unmatched_job }
  Pairing { step, own_keys, their_keys }
}

fn keys_of(planned: StepWork, axes: [Name]) -> List<Key> {
  List.filled_by(job_count(planned), job => axes.map<Text?>(axis => planned.option_of(job, axis)))
}

fn needed_by(job: Size, pairings: [Pairing]) -> List<JobRef> {
  var needed = List<JobRef>()
  for pairing in pairings {
    for other, key in pairing.their_keys {
      if key == pairing.own_keys[job] { needed.push(JobRef { step: pairing.step, job: other }) }
    }
  }

  needed
}
