// The changes that the server makes by itself.
import server/http
import server/jobs
import server/saved_state { Tx }
import ./access
import ./dispatch
import ./state { database, Report, State }

pub fn add_tasks(edit router: http.Router<Text>) {
  router.background(
    () => jobs.when_due(database, state => state.attempts.times(it => it.lapses), give_up_on)
  )
}

// Without this, a runner that crashed would hold up its run's cleanup forever.
fn give_up_on(edit state: State, edit tx: Tx, attempt: (Text, Text)) {
  (project, id) = attempt
  tx.allow_when_full()
  report = Report { at: tx.now, outcome: :lost, outputs: Frozen.of(Map()) }
  dispatch.finish(edit state, access.for_upkeep(project), id, report)
}
