import server/private_rows { Private }
import ./run_steps { JobRef }

fn add_attempt(edit state: State, run_id: Str, id: Str, pieces: [Size]) {
  attempt = Attempt {
    run_id,
    which: JobRef { step: 0, job: 0 },
    runner_id: "r",
    runner_name: "r",
    why: "",
    started_at: Moment.epoch(),
    lease_ends_at: Moment.epoch(),
    log_size: pieces.sum(),
    end: AttemptEnd { at: Moment.epoch(), outcome: :failed, outputs: no_outputs() },
  }

  state.attempts.insert(("p", id), Private("p", attempt))
  var offset = 0
  for size in pieces {
    state.logs.insert(("p", id, offset), Private<Text>("p", "x".repeat(size)))
    offset += size
  }
}

fn log_bytes(state: State) -> Int {
  state.logs.all().values().sum(piece => access.for_upkeep("p").open(piece).size)
}

test "a purge removes all of a run's attempts and logs, and no others" {
  (small, large) = (List.filled<Size>(450, 1), List.filled<Size>(20, 128 << 10))
  var state = State {}, tx = saved_state.fake_tx("", Moment.epoch())
  add_attempt(edit state, "deleted", "a", each(small, large, small + large, large + small + [1]))
  add_attempt(edit state, "kept", "b", [1, 1, 1])
  add_attempt(edit state, "deleted", "c", [])

  // An earlier build may have been stopped when it had removed the start of a log.
  _ = state.logs.remove_range(:under(("p", "a")), each(0, 10, 200, 1_000))

  state.purges.insert(("p", "deleted"), Moment.epoch())
  while state.purges.size() > 0 { purge(edit state, edit tx, ("p", "deleted")) }
  expect state.attempts.all().keys() == [("p", "b")]

  while state.dead_logs.all().keys() is [attempt, ..] {
    before = log_bytes(state)
    purge_log(edit state, edit tx, attempt)
    expect before - log_bytes(state) < 1_200_000
  }

  expect state.logs.size() == 3
}
