// These break each rule on purpose. The routes never do, so nothing else would notice if one were
// weakened.
import ./gates
import ./pipeline { Step }

fn new_run(change: fn(edit Run)) -> Private<SavedRun> {
  var progress = Run(gates.plan([Step { name: "a", command: "" }]), _ => 1)
  change(edit progress)
  Private("p", SavedRun { name: "ci", submitted_by: "ann", submitted_at: Moment.epoch(), progress })
}

fn ended_attempt(outcome: Outcome) -> Private<Attempt> {
  at = Moment.epoch()
  Private("p", Attempt {
    run_id: "ended",
    which: JobRef { step: 0, job: 0 },
    runner_id: "r",
    runner_name: "r",
    why: "",
    started_at: at,
    lease_ends_at: at,
    report: Report { at, outcome, outputs: Frozen.of(Map()) },
  })
}

// The project has a member who is named after each role, an open run, and one that has ended.
fn is_allowed<E>(user_id: Str, make_edit: fn(edit State) fails E) -> Bool {
  var before = State {}
  before.projects.put("p", Private("p", Project { name: "p", creator: "maintainer" }))
  for role in Role.all { before.roles.put(("p", role.name), role) }
  before.runs.put(("p", "open"), new_run(_ => {}))
  before.runs.put(("p", "ended"), new_run(progress => progress.cancel()))
  before.attempts.put(("p", "a"), ended_attempt(:failed))
  before.logs.put(("p", "a", 0), Private<Text>("p", "x"))

  var after = copy before, tx = saved_state.fake_tx(user_id, Moment.epoch())
  make_edit(edit after)
  saved_state.run_rules(before, after, edit tx)
  tx.broken_rule is none
}

test "only the right roles change runs, roles and runners" {
  who = each("outsider", "viewer", "developer", "maintainer")
  is_maintainer = who == "maintainer"
  (open, canceled) = (new_run(_ => {}), new_run(progress => progress.cancel()))
  runner = Private("p", Runner { name: "r", labels: Set() })
  expect is_allowed(who, state => state.runs.put(("p", "new"), open))
    == (is_maintainer or who == "developer")
  expect is_allowed(who, state => state.runs.put(("p", "open"), canceled)) == is_maintainer
  expect is_allowed(who, state => state.runs.put(("p", "ended"), open)) == is_maintainer
  expect is_allowed(who, state => state.runs.remove(("p", "ended"))) == is_maintainer
  expect is_allowed(who, state => state.roles.put(("p", "new"), :viewer)) == is_maintainer
  expect is_allowed(who, state => state.runners.put("r", runner)) == is_maintainer
}

test "not even a maintainer rewrites a result or a log" {
  expect not is_allowed(
    "maintainer",
    state => state.attempts.put(("p", "a"), ended_attempt(:succeeded)),
  )
  expect not is_allowed("maintainer", state => state.attempts.remove(("p", "a")))
  expect not is_allowed(
    "maintainer",
    state => state.logs.put(("p", "a", 0), Private<Text>("p", "y")),
  )
  expect not is_allowed("maintainer", state => state.logs.remove(("p", "a", 0)))
}

test "a project has at most 200 runs under way" {
  (added, open) = (each(199, 200), new_run(_ => {}))
  expect is_allowed("developer", state => for i in 0..added { state.runs.put(("p", "{i}"), open) })
    == (added == 199)
}
