import server/private_rows { Private }
import ./run { JobRef }

fn add_attempt(edit state: State, run_id: Str, id: Str, pieces: Int) {
  attempt = Attempt {
    run_id,
    which: JobRef { step: 0, job: 0 },
    runner_id: "r",
    runner_name: "r",
    why: "",
    started_at: Moment.epoch(),
    lease_ends_at: Moment.epoch(),
    report: Report { at: Moment.epoch(), outcome: :failed, outputs: Frozen.of(Map()) },
  }

  state.attempts.insert(("p", id), Private("p", attempt))
  for offset in 0..pieces {
    state.logs.insert(("p", id, offset), Private<Text>("p", "x"))
  }
}

test "a purge removes all of a run's attempts and logs, and no others" {
  var state = State {}, tx = saved_state.fake_tx("", Moment.epoch())
  add_attempt(edit state, "deleted", "a", 450)
  add_attempt(edit state, "kept", "b", 3)
  add_attempt(edit state, "deleted", "c", 0)
  state.purges.insert(("p", "deleted"), Moment.epoch())
  while state.purges.size() > 0 { purge(edit state, edit tx, ("p", "deleted")) }
  expect state.attempts.all().keys() == [("p", "b")] and state.logs.size() == 3
}
