// Looks up the outputs of a job's attempt. Only one that has ended is ever asked about, so any
// other is a bug.
import ./access { Access }
import ./conditions { OutputMap }
import ./run { Run }
import ./state { State }

pub fn of_attempt(state: State, inside: Access, id: Str) -> OutputMap {
  attempt = inside.attempt(state, id) catch _ { panic("a job's attempt is stored") }

  (attempt.end else not_ended()).outputs
}

// The outputs that a run's conditions may read. A reply that outlasts its read of the store takes
// these with it.
pub type Snapshot { by_attempt: Map<Text, OutputMap> }

pub fn Snapshot.new(state: State, inside: Access, progress: Run) -> Snapshot {
  var by_attempt = Map<Text, OutputMap>()
  if progress.steps.all(step => step.gate.condition is none) { return Snapshot { by_attempt } }
  for step in progress.steps {
    for job in step.jobs {
      if job.status.has_ended and job.attempt is some(id) {
        by_attempt[id] = of_attempt(state, inside, id)
      }
    }
  }

  Snapshot { by_attempt }
}

pub fn Snapshot.of_attempt(self, id: Str) -> OutputMap { @by_attempt.get(id) else not_ended() }

fn not_ended() -> never { panic("only an attempt that has ended has its outputs read") }
