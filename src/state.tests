// These break each rule on purpose. The routes never do, so nothing else would notice if one were
// weakened.
import ./conditions { no_outputs }
import ./pipeline { Match, Need, Step }
import ./submission { Submission }

// Each step has one job, which needs the label "mac". The last is a cleanup after the first.
fn prepared(command: Str = "make") -> Submission {
  first = Step { name: "a", command, labels: ["mac"] }
  submission.prepare([
    first,
    Step { ..first, name: "b" },
    Step { ..first, name: "c", needs: [:whole("a")], when: :cleanup },
  ])
}

fn job(step: Size) -> JobRef { JobRef { step, job: 0 } }

fn new_run(change: fn(edit Run)) -> Private<SavedRun> {
  var progress = prepared().progress
  change(edit progress)
  Private("p", SavedRun { name: "ci", submitted_by: "ann", submitted_at: Moment.epoch(), progress })
}

// A run whose first steps have ended in these ways.
fn played(outcomes: [Outcome]) -> Private<SavedRun> {
  new_run(
    progress => for step, outcome in outcomes {
      progress.start(job(step), "played")
      progress.finish(job(step), outcome, _ => no_outputs())
    }
  )
}

fn retried(stored: Private<SavedRun>) -> Private<SavedRun> {
  var saved = copy contents(stored)
  saved.progress.retry(_ => no_outputs())
  Private("p", saved)
}

fn State.add_run(edit self, id: Str, stored: Private<SavedRun>) {
  @runs.put(("p", id), stored)
  @work.put(("p", id), Private("p", prepared().planned))
}

fn State.remove_run(edit self, id: Str) {
  @runs.remove(("p", id))
  @work.remove(("p", id))
}

// Most edits are made at `now`, which is a minute before a new attempt's lease ends.
const now = Moment.epoch() + 1h

fn attempt_at(run_id: Str, step: Size) -> Attempt {
  Attempt {
    run_id,
    which: job(step),
    runner_id: "mini",
    runner_name: "mini",
    why: "",
    started_at: now,
    lease_ends_at: now + 1m,
  }
}

fn end_with(outcome: Outcome) -> AttemptEnd {
  AttemptEnd { at: now, outcome, outputs: no_outputs() }
}

fn ended_attempt(outcome: Outcome) -> Private<Attempt> {
  Private("p", Attempt { ..attempt_at("ended", 0), end: end_with(outcome) })
}

fn State.edit_run(edit self, id: Str, change: fn(edit Run)) {
  var saved = copy contents(@runs.get(("p", id)) else panic("there's no such run"))
  change(edit saved.progress)
  @runs.put(("p", id), Private("p", saved))
}

// The attempt "held" is at b in the run "half".
fn State.edit_held(edit self, change: fn(edit Attempt)) {
  var held = @attempt("p", "held") else attempt_at("half", 1)
  change(edit held)
  @attempts.put(("p", "held"), Private("p", held))
}

fn State.end_held_job(edit self, outcome: Outcome) {
  @edit_run("half", progress => progress.finish(job(1), outcome, _ => no_outputs()))
}

fn State.end_held(edit self, outcome: Outcome) {
  @edit_held(held => held.end = end_with(outcome))
  @end_held_job(outcome)
}

fn State.add_piece(edit self, offset: Int, text: Str, log_size: Size) {
  @logs.put(("p", "held", offset), Private<Text>("p", text))
  @edit_held(held => held.log_size = log_size)
}

// Starts a in the run "open", and saves this as its attempt.
fn State.start_with(edit self, attempt: Attempt) {
  @edit_run("open", progress => progress.start(job(0), "new"))
  @attempts.put(("p", "new"), Private("p", attempt))
}

const ended = [Outcome.failed, Outcome.succeeded, Outcome.succeeded]

// The project has a member who is named after each role, two runners, a run that's new, one that's
// half done, and one that has ended. Another project has a runner too.
fn usual_state() -> State {
  var before = State {}
  before.projects.put("p", Private("p", Project { name: "p", creator: "maintainer" }))
  for role in Role.all { before.roles.put(("p", role.name), role) }
  before.runners.put("mini", Private("p", Runner {
    name: "mini",
    labels: Set.of<Label>(["big", "mac"]),
  }))

  before.runners.put("box", Private("p", Runner { name: "box", labels: Set.of<Label>(["big"]) }))
  before.runners.put("foreign", Private("q", Runner {
    name: "foreign",
    labels: Set.of<Label>(["mac"]),
  }))

  before.add_run("open", played([]))
  before.add_run("half", played([:failed]))
  before.edit_run("half", progress => progress.start(job(1), "held"))
  before.edit_held(_ => {})
  before.add_piece(0, "abc", 3)
  before.add_run("ended", played(ended))
  before.attempts.put(("p", "a"), ended_attempt(:failed))
  before.logs.put(("p", "a", 0), Private<Text>("p", "x"))
  before
}

fn broken_rule<E>(user_id: Str, at: Moment, make_edit: fn(edit State) fails E) -> Text {
  rule_broken_in(usual_state(), user_id, at, make_edit)
}

// Returns the name of the first rule that the edit breaks, or "".
fn rule_broken_in<E>(
  before: State,
  user_id: Str,
  at: Moment,
  make_edit: fn(edit State) fails E,
) -> Text {
  var after = copy before, tx = saved_state.fake_tx(user_id, at)
  make_edit(edit after)
  saved_state.run_rules(before, after, edit tx)
  tx.broken_rule.map<Text>(broken => "{broken.text()}") else ""
}

fn is_allowed<E>(user_id: Str, make_edit: fn(edit State) fails E) -> Bool {
  broken_rule(user_id, now, make_edit).is_empty()
}

// Whether even a maintainer's edit breaks the rule that has these words in its name.
fn breaks<E>(words: Str, make_edit: fn(edit State) fails E) -> Bool {
  broken_rule("maintainer", now, make_edit).contains(words)
}

test "only the right roles change runs, roles and runners" {
  who = each("outsider", "viewer", "developer", "maintainer")
  is_maintainer = who == "maintainer"
  canceled = new_run(progress => progress.cancel())
  runner = Private("p", Runner { name: "r", labels: Set(), registered_by: who })
  expect is_allowed(who, state => state.add_run("new", played([])))
    == (is_maintainer or who == "developer")
  expect is_allowed(who, state => state.runs.put(("p", "open"), canceled)) == is_maintainer
  expect is_allowed(who, state => state.runs.put(("p", "ended"), retried(played(ended))))
    == is_maintainer
  expect is_allowed(who, state => state.remove_run("ended")) == is_maintainer
  expect is_allowed(who, state => state.roles.put(("p", "new"), :viewer)) == is_maintainer
  expect is_allowed(who, state => state.runners.put("r", runner)) == is_maintainer
}

test "a runner is saved with who registered it, which never changes" {
  rule = "who registered it"
  runner = Runner { name: "r", labels: Set() }
  expect breaks(rule, state => state.runners.put("new", Private("p", runner)))

  (id, registered_by) = each(("new", "developer"), ("mini", "maintainer"))
  expect breaks(rule, state => state.runners.put(id, Private("p", Runner {
    ..runner,
    registered_by,
  })))
}

test "not even a maintainer rewrites a result or a log" {
  expect breaks(
    "a result stays",
    state => state.attempts.put(("p", "a"), ended_attempt(:succeeded)),
  )
  expect breaks("a result stays", state => state.attempts.remove(("p", "a")))
  expect breaks("a log only grows", state => state.logs.put(("p", "a", 0), Private<Text>("p", "y")))
  expect breaks("a log only grows", state => state.logs.remove(("p", "a", 0)))
  expect breaks("a result stays", state => {
    state.attempts.remove(("p", "a"))
    state.logs.remove(("p", "a", 0))
  })
}

test "a run's work isn't edited, and comes and goes with the run" {
  other = Private("p", prepared("rm").planned)
  expect breaks("its work", state => state.work.put(("p", "open"), other))
  expect breaks("its work", state => state.work.put(("p", "new"), other))
  expect breaks("its work", state => state.work.remove(("p", "open")))
  expect breaks("its work", state => state.runs.put(("p", "new"), played([])))
  expect breaks("its work", state => state.runs.remove(("p", "ended")))
}

test "a run isn't started over, swapped for another, or deleted while it's under way" {
  // This loses b's success, which the failure didn't affect.
  expect breaks("keeps its jobs", state => state.runs.put(("p", "ended"), played([])))
  expect breaks("keeps its jobs", state => state.runs.put(("p", "half"), played([])))
  expect breaks("keeps its jobs", state => state.remove_run("half"))

  var other = copy contents(played([]))
  other.progress =
    submission.prepare(["a", "b", "c"].map(name => Step { name, command: "" })).progress
  expect breaks("keeps its jobs", state => state.runs.put(("p", "open"), Private("p", other)))
}

// Steps a and b have a job for each of two systems. The outcomes are those of a's jobs, and then
// b's.
fn two_systems(need: Need, outcomes: [Outcome]) -> Private<SavedRun> {
  var a = Step { name: "a", command: "" }
  a.matrix["os"] = ["linux", "mac"]
  steps = [a, Step { ..a, name: "b", needs: [need] }]
  new_run(progress => {
    progress = submission.prepare(steps).progress
    for at, outcome in outcomes {
      which = JobRef { step: at / 2, job: at % 2 }
      progress.start(which, "played")
      progress.finish(which, outcome, _ => no_outputs())
    }
  })
}

fn rule_broken_by_swap(was: Private<SavedRun>, saved: Private<SavedRun>) -> Text {
  var before = usual_state()
  before.add_run("two", was)
  rule_broken_in(before, "maintainer", now, state => state.runs.put(("p", "two"), saved))
}

test "a run keeps what its jobs depend on, and a retry keeps another system's success" {
  matched = Need.matched(Match { step: "a", axes: ["os"] })
  expect rule_broken_by_swap(two_systems(matched, []), two_systems(:whole("a"), []))
    .contains("keeps its jobs")

  mac_failed = two_systems(matched, [:succeeded, :failed, :succeeded])
  expect rule_broken_by_swap(mac_failed, retried(mac_failed)) == ""

  clears_linux = retried(two_systems(matched, [:succeeded, :failed, :failed]))
  expect rule_broken_by_swap(mac_failed, clears_linux).contains("keeps its jobs")
}

test "an attempt keeps its job and its runner" {
  expect breaks("keeps its job and", state => state.edit_held(held => held.runner_id = "box"))
  expect breaks("keeps its job and", state => state.edit_held(held => held.run_id = "open"))
  expect breaks("keeps its job and", state => state.edit_held(held => held.which = job(2)))
}

test "an attempt opens and ends only along with its job" {
  rule = "an attempt is open only"
  second = Private("p", attempt_at("half", 1))
  expect breaks(rule, state => state.attempts.put(("p", "second"), second))
  expect breaks(
    rule,
    state => state.attempts.put(("p", "early"), Private("p", attempt_at("open", 0))),
  )
  expect breaks(rule, state => state.start_with(attempt_at("open", 1)))
  expect breaks(rule, state => state.start_with(Attempt {
    ..attempt_at("open", 0),
    end: end_with(:failed),
  }))

  expect breaks(rule, state => state.edit_held(held => held.end = end_with(:failed)))
  expect breaks(rule, state => {
    state.edit_held(held => held.end = end_with(:failed))
    state.end_held_job(:succeeded)
  })
}

test "a job starts and ends only along with its attempt" {
  rule = "a job runs only"
  expect breaks(
    rule,
    state => state.edit_run(
      "open",
      progress => progress.start(job(0), each("missing", "held", "a")),
    ),
  )
  expect breaks(rule, state => state.end_held_job(:succeeded))
  expect breaks(rule, state => state.runs.put(("p", "open"), played([:succeeded])))
  expect breaks(rule, state => state.add_run("new", played([:succeeded])))

  // This is the run as it was before b started, so b would go to a second runner.
  expect breaks(rule, state => state.runs.put(("p", "half"), played([:failed])))
}

// The runner "mini" is the only one of this project's that has c's label.
fn rule_broken_without_mini(user_id: Str, make_edit: fn(edit State)) -> Text {
  var before = usual_state()
  before.runners.remove("mini")
  rule_broken_in(before, user_id, now, make_edit)
}

fn State.abandon_c(edit self) {
  @edit_run("half", progress => progress.abandon([job(2)], _ => no_outputs()))
}

test "only a maintainer gives up on a cleanup, and only if no runner of the project can take it" {
  rule = "gives up on a job"
  expect rule_broken_without_mini("maintainer", state => state.abandon_c()) == ""
  expect breaks(rule, state => state.abandon_c())

  who = each("developer", "viewer", "outsider", "key:box", "")
  expect rule_broken_without_mini(who, state => state.abandon_c()).contains(rule)
}

test "a cleanup that's running isn't given up on, even if its runner has been removed" {
  var before = usual_state(), abandoned = usual_state()
  abandoned.abandon_c()
  before.edit_run("half", progress => progress.start(job(2), "other"))
  before.runners.remove("mini")
  saved = abandoned.runs.get(("p", "half")) else panic("there's no such run")
  expect rule_broken_in(before, "maintainer", now, state => state.runs.put(("p", "half"), saved))
    .contains("gives up on a job")
}

// Marks a run as replaced by the one with that id, and may cancel it.
fn State.mark_replaced(edit self, id: Str, by: Text?, cancels: Bool = true) {
  var saved = copy contents(@runs.get(("p", id)) else panic("there's no such run"))
  if cancels { saved.progress.cancel() }
  saved.replaced_by = by
  @runs.put(("p", id), Private("p", saved))
}

fn State.replace_run(edit self, id: Str, new_name: Title = "ci", cancels: Bool = true) {
  @add_run("new", Private("p", SavedRun { ..contents(played([])), name: new_name }))
  @mark_replaced(id, "new", cancels)
}

test "only a maintainer replaces a run, and only by adding one of its name to its project" {
  rule = "a run is replaced only"
  expect is_allowed("maintainer", state => state.replace_run("open"))
  expect broken_rule("developer", now, state => state.replace_run("open")).contains("right role")

  expect breaks(rule, state => state.replace_run("open", "CI"))
  expect breaks(rule, state => state.replace_run("open", cancels: false))
  expect breaks(rule, state => state.replace_run("ended"))
  expect breaks(rule, state => state.replace_run("new"))
  expect breaks(rule, state => state.mark_replaced("open", each("half", "missing")))
}

test "a replaced run shows what replaced it until it's retried" {
  rule = "a run is replaced only"
  var before = usual_state()
  before.mark_replaced("ended", "gone")
  before.mark_replaced("open", "gone")
  expect rule_broken_in(before, "maintainer", now, state => state.replace_run("open"))
    .contains(rule)
  expect rule_broken_in(before, "maintainer", now, state => state.mark_replaced("open", none))
    .contains(rule)

  (kept, is_refused) = each<(Text?, Bool)>(("gone", true), (none, false))
  broken = rule_broken_in(before, "maintainer", now, state => {
    state.edit_run("ended", progress => progress.retry(_ => no_outputs()))
    state.mark_replaced("ended", kept, cancels: false)
  })

  expect if is_refused { broken.contains(rule) } else { broken.is_empty() }
}

test "a runner may take a job, and report on it" {
  expect is_allowed("key:mini", state => state.start_with(attempt_at("open", 0)))
  expect is_allowed("key:mini", state => state.end_held(each(:succeeded, :failed)))
}

test "a job goes only to a runner of its project that has its labels" {
  runner_id = each("box", "foreign", "missing")
  attempt = Attempt { ..attempt_at("open", 0), runner_id }
  expect broken_rule("key:{runner_id}", now, state => state.start_with(attempt)).contains("labels")
}

test "nobody but its runner opens, renews or reports on an attempt" {
  (who, rule) = (each("key:box", "mini", "maintainer", ""), "only its runner")
  expect broken_rule(who, now, state => state.start_with(attempt_at("open", 0))).contains(rule)
  expect broken_rule(who, now, state => state.edit_held(held => held.lease_ends_at += 1m))
    .contains(rule)
  expect broken_rule(who, now, state => state.end_held(:succeeded)).contains(rule)
}

test "an attempt is its runner's until its lease ends, and can then only be lost" {
  (at, has_lapsed) = each((now + 1m - 1ms, false), (now + 1m, true))
  expect broken_rule("key:mini", at, state => state.end_held(:succeeded)).is_empty() != has_lapsed
  expect broken_rule("key:mini", at, state => state.edit_held(held => held.lease_ends_at += 5m))
      .is_empty()
    != has_lapsed
  expect broken_rule("", at, state => state.end_held(:lost)).is_empty() == has_lapsed
}

test "only its runner adds to a log, and only at the end" {
  expect is_allowed("key:mini", state => state.add_piece(3, "de", 5))
  expect not is_allowed("key:box", state => state.add_piece(3, "de", 5))

  (offset, log_size) = each((0, 2), (2, 4), (4, 6), (3, 3), (3, 6))
  expect breaks("a log only grows", state => state.add_piece(offset, "de", log_size))
  expect breaks("a log only grows", state => state.edit_held(held => held.log_size = 1))
  expect breaks(
    "a log only grows",
    state => state.logs.put(("p", "a", 1), Private<Text>("p", "late")),
  )
}

test "a project has at most 200 runs under way" {
  (added, open) = (each(198, 199), played([]))
  expect is_allowed("developer", state => for i in 0..added { state.add_run("{i}", open) })
    == (added == 198)
}

test "a member creates at most 1,000 projects" {
  added = each(1_000, 1_001)
  project = Project { name: "app", creator: "developer" }
  expect is_allowed(
    "developer",
    state => for i in 0..added { state.projects.insert("{i}", Private("{i}", project)) },
  ) == (added == 1_000)
}

test "a project keeps at most 100,000 runs" {
  set_time_limit(120s)
  added = each(99_997, 99_998)
  one_job = submission.prepare([Step { name: "a", command: "" }])
  var saved = SavedRun {
    name: "ci",
    submitted_by: "ann",
    submitted_at: now,
    progress: one_job.progress,
  }

  saved.progress.cancel()
  broken = broken_rule(
    "developer",
    now,
    state => for i in 0..added {
      state.runs.insert(("p", "{i}"), Private("p", saved))
      state.work.insert(("p", "{i}"), Private("p", one_job.planned))
    },
  )

  expect broken
    == if added == 99_997 { "" } else { "This project has too many runs. Delete some old ones." }
}
