// The changes that the server makes by itself.
import runtime
import serving
import tasks
import server/http
import server/jobs
import server/rules
import server/saved_state { Tx }
import ./access
import ./conditions { no_outputs }
import ./dispatch
import ./state { Attempt, AttemptEnd, database, DeadLog, State }

// A change holds the pieces that it removes. So it takes no more than this many, and just those
// that start within this many bytes.
const log_pieces_per_purge = 200
const log_bytes_per_purge = 1 << 20

// The share of the memory limit at which the store refuses new data.
const percent_when_full = 75

pub fn add_tasks(edit router: http.Router<Text>) {
  router.background(() => jobs.when_due(database, state => state.purges.times(it => it.due), purge))
  router.background(purge_logs)
  router.background(
    () => jobs.when_due(database, state => state.attempts.times(it => it.lapses), lose_attempt)
  )
}

// Ends an attempt whose lease has run out. Without this, a runner that crashed would hold up its
// run's cleanup forever.
fn lose_attempt(edit state: State, edit tx: Tx, attempt: (Text, Text)) {
  (project, id) = attempt
  inside = access.for_upkeep(project)
  if tx.now < inside.attempt(state, id).lease_ends_at { panic("only a lapsed attempt is lost") }
  tx.allow_when_full()
  end = AttemptEnd { at: tx.now, outcome: :lost, outputs: no_outputs() }
  dispatch.finish(edit state, inside, id, end)
}

// Removes one of a deleted run's attempts. They take the memory, so they don't wait for their logs.
fn purge(edit state: State, edit tx: Tx, run_key: (Text, Text)) {
  tx.allow_when_full()
  [attempt] = state.attempts.all_with_key(it => it.of_run, run_key).limit(1).keys() else {
    state.purges.remove(run_key)
    return
  }

  // Nothing else may cost an attempt its result or its log.
  Attempt { run_id, end, log_size, .. } = access.for_upkeep(attempt.0).attempt(state, attempt.1)
  if end is none or state.runs.has((attempt.0, run_id)) { panic("only a deleted run is purged") }

  state.attempts.remove(attempt)
  if log_size > 0 {
    state.dead_logs.insert(attempt, DeadLog { start: 0, end: log_size })
  }

  _ = state.purges.update(run_key, due => { due += 1ms })
}

fn purge_logs() {
  loop {
    if has_memory_to_spare() and database.state().dead_logs.all().limit(1).keys() is [attempt] {
      database.change(rules.no_caller(), (state, tx) => purge_log(edit state, edit tx, attempt))
    } else if tasks.sleep(10s) is not :woke {
      return
    }
  }
}

// To remove a piece, the store reads it, and may then keep it in its cache for good. On a server
// that's nearly full, that would take up the room that deleting the run had made.
fn has_memory_to_spare() -> Bool {
  limit = runtime.read(:memory_limit) else return true
  cache_bytes = min(limit / 8, 32 << 20)
  not serving.lasts_past(percent_when_full, pages: cache_bytes / 4_096)
}

// Removes the next few pieces of an erased attempt's log.
fn purge_log(edit state: State, edit tx: Tx, attempt: (Text, Text)) {
  tx.allow_when_full()
  (project, id) = attempt
  if state.attempts.has((project, id)) { panic("only an erased attempt's log is purged") }

  var left = state.dead_logs.get(attempt) else return
  stop = min(left.start + log_bytes_per_purge, left.end)
  pieces = state.logs.all().from((project, id, left.start)).before((project, id, stop))
  offsets = pieces.limit(log_pieces_per_purge).keys().map(key => key.2)
  for offset in offsets {
    invariant every key: (Text, Text, Int) {
      identical(state.logs.row(key), (old state).logs.row(key))
        or (state.logs.row(key) is none and key.0 == project and key.1 == id)
    }

    state.logs.remove((project, id, offset))
  }

  left.start = offsets.get(log_pieces_per_purge - 1).map(last => last + 1) else stop
  if left.start < left.end {
    state.dead_logs.put(attempt, left)
  } else {
    state.dead_logs.remove(attempt)
  }
}
