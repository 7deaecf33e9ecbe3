// The changes that the server makes by itself.
import server/http
import server/jobs
import server/saved_state { Tx }
import ./access
import ./dispatch
import ./state { Attempt, database, Report, State }

const log_pieces_per_purge = 200

pub fn add_tasks(edit router: http.Router<Text>) {
  router.background(() => jobs.when_due(database, state => state.purges.times(it => it.due), purge))
  router.background(
    () => jobs.when_due(database, state => state.attempts.times(it => it.lapses), give_up_on)
  )
}

// Without this, a runner that crashed would hold up its run's cleanup forever.
fn give_up_on(edit state: State, edit tx: Tx, attempt: (Text, Text)) {
  (project, id) = attempt
  inside = access.for_upkeep(project)
  if tx.now < inside.attempt(state, id).lease_ends_at { panic("only a lapsed attempt is lost") }
  tx.allow_when_full()
  report = Report { at: tx.now, outcome: :lost, outputs: Frozen.of(Map()) }
  dispatch.finish(edit state, inside, id, report)
}

// Removes a little of what a deleted run left behind, which may be too much for one change.
fn purge(edit state: State, edit tx: Tx, run_key: (Text, Text)) {
  tx.allow_when_full()
  [attempt] = state.attempts.all_with_key(it => it.of_run, run_key).limit(1).keys() else {
    state.purges.remove(run_key)
    return
  }

  // Nothing else may cost an attempt its result or its log.
  Attempt { run_id, report, .. } = access.for_upkeep(attempt.0).attempt(state, attempt.1)
  if report is none or state.runs.has((attempt.0, run_id)) { panic("only a deleted run is purged") }

  removed = state.logs.remove_range(:under(attempt), log_pieces_per_purge)
  if removed.size < log_pieces_per_purge { state.attempts.remove(attempt) }
  _ = state.purges.update(run_key, due => { due += 1ms })
}
