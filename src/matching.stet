// Works out which jobs each job needs, in a pipeline that uses `match`.
import error
import ./gates { Gate }
import ./links { Links }
import ./names { Name }
import ./pipeline { invalid, Need, Step }
import ./run_steps { JobRef }
import ./work { StepWork, Work }

// A condition in a step with a matched need is evaluated for each job, and counts once for each.
const max_evaluated_parts = 2_000

// `ordered` has the steps' gates. Fails with 400.
pub fn plan(steps: [Step], ordered: [Gate], planned: Work) -> Links {
  proved require gates.are_gates_of(steps, ordered)
  proved require gates.are_in_order(ordered) and gates.are_linked_by_needs(ordered)

  claim if succeeds { are_links_of(steps, ordered, planned, result) }

  var found = Links.new()
  if not steps.any(step => step.has_matched_need()) { return found }

  var condition_parts = 0
  for done, gate in ordered {
    invariant found.step_count() == done and found.follows_needs()
    invariant has_jobs_of(ordered, planned, found)
    invariant has_needs_of(steps, ordered, planned, found)
    invariant stays_upstream(ordered, found)

    position = steps.find_where(step => step.name == gate.name) else panic("a gate has a step")
    (step, own) = (steps[position], planned.of_step(gate.name))
    needed = needed_by_each(step, position, gate, planned)
    if step.has_matched_need() {
      count_condition(step, position, own.jobs.size, edit condition_parts)
    }

    prove every jobs in needed {
      every other in jobs { found.has_job(other) and gate.upstream.has(other.step) }
    }

    prove every jobs in needed {
      every other: JobRef {
        if found.leads_to(jobs, other) { gate.upstream.has(other.step) }
      }
    }

    found.add_step(job_count(own), step.has_matched_need(), needed)
  }

  found
}

// Each job needs what its step's `needs` say, and depends on what follows from that. Without a
// `match`, the gates say it all.
pub spec fn are_links_of(steps: [Step], ordered: [Gate], planned: Work, found: Links) -> Bool {
  if every step in steps {
    every need in step.needs { need is :whole(_) }
  } {
    return found.is_empty()
  }

  found.step_count() == ordered.size
    and has_jobs_of(ordered, planned, found)
    and has_needs_of(steps, ordered, planned, found)
    and found.follows_needs()
    and stays_upstream(ordered, found)
}

spec fn has_jobs_of(ordered: [Gate], planned: Work, found: Links) -> Bool {
  every job: JobRef {
    found.has_job(job)
      == (job.step < found.step_count()
        and job.step < ordered.size
        and is_job_of(planned, ordered[job.step].name, job.job))
  }
}

spec fn is_job_of(planned: Work, name: Str, job: Size) -> Bool {
  planned.steps.get(name) is some(step_work) and (job == 0 or job < step_work.jobs.size)
}

spec fn has_needs_of(steps: [Step], ordered: [Gate], planned: Work, found: Links) -> Bool {
  every job: JobRef {
    not found.has_job(job) or every step in steps {
      step.name != ordered[job.step].name or every other: JobRef {
        found.needs(job, other) == is_needed(step, ordered[job.step], planned, job.job, other)
      }
    }
  }
}

// A run only looks for what a job depends on in the steps upstream of its own.
spec fn stays_upstream(ordered: [Gate], found: Links) -> Bool {
  every job: JobRef {
    not found.has_job(job) or every other: JobRef {
      not found.depends_on(job, other) or ordered[job.step].upstream.has(other.step)
    }
  }
}

spec fn is_needed(step: Step, gate: Gate, planned: Work, job: Size, other: JobRef) -> Bool {
  own = planned.steps.get(step.name) else return false
  any at, need in step.needs {
    gate.needs.get(at) == other.step and has_pair(need, own, planned, job, other.job)
  }
}

spec fn has_pair(need: Need, own: StepWork, planned: Work, job: Size, other: Size) -> Bool {
  theirs = planned.steps.get(need.step()) else return false
  is_job_of(planned, need.step(), other) and is_paired(need, own, job, theirs, other)
}

spec fn is_paired(need: Need, own: StepWork, job: Size, theirs: StepWork, other: Size) -> Bool {
  :matched(wanted) = need else return true
  own.jobs.is_empty()
    or every axis in wanted.axes { own.option_of(job, axis) == theirs.option_of(other, axis) }
}

// Returns the jobs that each of the step's needs, or one list for all if it has no matched need.
fn needed_by_each(step: Step, position: Int, gate: Gate, planned: Work) -> List<List<JobRef>> {
  claim if succeeds {
    every job: Size {
      if is_job_of(planned, step.name, job) {
        result.get(if step.has_matched_need() { job } else { 0 }) is some(needed)
          and every other: JobRef {
            needed.has(other) == is_needed(step, gate, planned, job, other)
          }
      }
    }
  }

  claim if succeeds {
    every needed in result {
      every other in needed {
        any at, need in step.needs {
          gate.needs.get(at) == other.step and is_job_of(planned, need.step(), other.job)
        }
      }
    }
  }

  pairings = pairings_of(step, position, gate, planned)
  if step.has_matched_need() {
    return List.filled_by(job_count(planned.of_step(step.name)), job => needed_by(job, pairings))
  }

  // With plain needs, it doesn't matter which job asks.
  prove every job: Size {
    every other: JobRef {
      is_needed(step, gate, planned, job, other) == is_needed(step, gate, planned, 0, other)
    }
  }

  [needed_by(0, pairings)]
}

fn pairings_of(step: Step, position: Int, gate: Gate, planned: Work) -> List<Pairing> {
  claim if succeeds { is_job_of(planned, step.name, 0) }
  claim if succeeds {
    every job: Size {
      if is_job_of(planned, step.name, job) {
        every other: JobRef {
          has_same_key(result, job, other) == is_needed(step, gate, planned, job, other)
        }
      }
    }
  }

  own = planned.of_step(step.name)
  var pairings = List<Pairing>()
  for at, need in step.needs {
    invariant pairings.size == at and every done, pairing in pairings {
      gate.needs.get(done) == pairing.step
        and planned.steps.get(step.needs[done].step()) is some(theirs)
        and is_pairing_of(step.needs[done], own, theirs, pairing)
    }

    pairing = pair_up(need, own, gate.needs[at], planned.of_step(need.step())) catch mistake {
      fail invalid(position, "needs[{at}].match", mistake.reason)
    }

    pairings.push(pairing)
  }

  pairings
}

fn count_condition(step: Step, position: Int, jobs: Size, edit parts_so_far: Int) {
  condition = step.condition else return
  condition.walk("condition", 1, (_, _, _) => parts_so_far += jobs)
  if parts_so_far > max_evaluated_parts {
    fail invalid(
      position,
      "condition",
      "takes the steps with a matched need past {max_evaluated_parts} tests and groups, counting each once for every job",
    )
  }
}

// A step with no jobs is linked as if it had one, which needs whole steps. That passes them on.
fn job_count(planned: StepWork) -> Size { max(planned.jobs.size, 1) }

// A job's options on the axes that are matched.
type Key = List<Text?>

// A need for the step at `step`. A job needs those of its jobs that have the same key.
data Pairing { step: Size, own_keys: List<Key>, their_keys: List<Key> }

table Mistake   | reason: error.Sentence {
  no_axis       | "must have an axis"
  repeated_axis | "names an axis twice"
  unknown_axis  | "must name axes that both steps have"
  unmatched_job | "leaves one of this step's jobs with no job to need"
}

spec fn is_pairing_of(need: Need, own: StepWork, theirs: StepWork, pairing: Pairing) -> Bool {
  pairing.own_keys.size == max(own.jobs.size, 1)
    and pairing.their_keys.size == max(theirs.jobs.size, 1)
    and every job, own_key in pairing.own_keys {
      every other, key in pairing.their_keys {
        (key == own_key) == is_paired(need, own, job, theirs, other)
      }
    }
}

fn pair_up(need: Need, own: StepWork, step: Size, theirs: StepWork) -> Pairing {
  claim if succeeds {
    result.step == step and is_pairing_of(need, own, theirs, result)
  }

  if need is :matched(wanted) {
    if wanted.axes.is_empty() { fail Mistake.no_axis }
    if Set.of(wanted.axes).size < wanted.axes.size { fail Mistake.repeated_axis }
    if not wanted.axes.all(axis => own.axes.has(axis) and theirs.axes.has(axis)) {
      fail Mistake.unknown_axis
    }
  }

  // With no axes, all the keys are the same.
  axes: [Name] = if need is :matched(wanted) and not own.jobs.is_empty() { wanted.axes } else { [] }
  (own_keys, their_keys) = (keys_of(own, axes), keys_of(theirs, axes))
  if not own_keys.all(key => their_keys.has(key)) { fail Mistake.unmatched_job }
  Pairing { step, own_keys, their_keys }
}

fn keys_of(planned: StepWork, axes: [Name]) -> List<Key> {
  List.filled_by(job_count(planned), job => axes.map<Text?>(axis => planned.option_of(job, axis)))
}

spec fn Pairing.pairs(self, job: Size, other: Size) -> Bool {
  job < @own_keys.size and other < @their_keys.size and @their_keys[other] == @own_keys[job]
}

spec fn has_same_key(pairings: [Pairing], job: Size, other: JobRef) -> Bool {
  any pairing in pairings { pairing.step == other.step and pairing.pairs(job, other.job) }
}

fn needed_by(job: Size, pairings: [Pairing]) -> List<JobRef> {
  claim every other: JobRef { result.has(other) == has_same_key(pairings, job, other) }

  var needed = List<JobRef>()
  for pairing in pairings {
    for other, key in pairing.their_keys {
      if key == pairing.own_keys[job] { needed.push(JobRef { step: pairing.step, job: other }) }
    }
  }

  needed
}
