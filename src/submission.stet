// Turns a submitted pipeline into a new run.
import ./conditions { no_outputs }
import ./gates
import ./matching
import ./pipeline { Step }
import ./run { Run }
import ./work { Work }

pub type Submission { pub readonly planned: Frozen<Work>, pub readonly progress: Run }
  claim every step in @progress.steps {
    every job in step.jobs { job.status is :waiting | :ready | :skipped }
  }

// Fails with 400.
pub fn prepare(steps: [Step]) -> Submission {
  // The run has the submitted steps and no others, each with the needs, `when` and condition that
  // were written for it.
  claim if succeeds {
    found = result.progress.steps.map(step => step.gate)
    gates.are_gates_of(steps, found) and gates.are_linked_by_needs(found)
  }

  // Each has one job for each combination of its matrix that isn't excluded, and no other.
  claim if succeeds {
    every written in steps {
      every step in result.progress.steps {
        if step.gate.name == written.name {
          result.planned.steps.get(written.name) is some(step_work)
            and work.is_work_of(written, step_work)
            and step.jobs.size == step_work.jobs.size
        }
      }
    }
  }

  // Each job needs the jobs that were written for it, and depends on just what follows from that.
  claim if succeeds {
    found = result.progress.steps.map(step => step.gate)
    matching.are_links_of(steps, found, result.planned, result.progress.links)
  }

  planned = Frozen.of(work.plan(steps))
  ordered = gates.plan(steps)
  linked = Frozen.of(matching.plan(steps, ordered, planned))

  // No job has had an attempt yet.
  progress = Run(ordered, linked, name => planned.of_step(name).jobs.size, _ => no_outputs())
  Submission { planned, progress }
}
