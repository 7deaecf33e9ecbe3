// The stored data, and the rules that every change to it follows.
part state_rules

import server/private_rows { Private, Reader }
import server/saved_state { Tx }
import server/store
import ./fleet { Fleet }
import ./names { Label, Title }
import ./retrying
import ./run { Run }
import ./run_steps { Job, JobRef, Outcome, RunStep }
import ./work { Work }

pub data Project { name: Title, creator: Text }
pub data ProjectIndexes { creator: store.Index<Text> }

pub ProjectIndexes is store.Indexes<Text, Private<Project>> {
  fn add_keys(edit self, _id: Text, stored: Private<Project>) {
    @creator.add(stored.read_for_index(@creator).creator)
  }
}

pub type Role = viewer | developer | maintainer
pub data RoleIndexes { member: store.Index<Text>, maintained: store.Index<Text> }

pub RoleIndexes is store.Indexes<(Text, Text), Role> {
  fn add_keys(edit self, key: (Text, Text), role: Role) {
    (project, member) = key
    @member.add(member)
    if role is :maintainer { @maintained.add(project) }
  }
}

// `registered_by` is a member's id. Runners from before that was saved have none.
pub data Runner { name: Title, labels: Set<Label>, registered_by: Text? = none }

pub data RunnerIndexes { project: store.Index<Text> }

pub RunnerIndexes is store.Indexes<Text, Private<Runner>> {
  fn add_keys(edit self, _id: Text, stored: Private<Runner>) { @project.add(stored.owner) }
}

pub data SavedRun {
  name: Title,
  submitted_by: Text,
  submitted_at: Moment,
  progress: Run,
  replaced_by: Text? = none,  // The run whose submission canceled it, which may since be deleted.
}

pub data RunIndexes { under_way: store.Index<Text> }

pub RunIndexes is store.Indexes<(Text, Text), Private<SavedRun>> {
  fn add_keys(edit self, key: (Text, Text), stored: Private<SavedRun>) {
    if not stored.read_for_index(@under_way).progress.has_ended() { @under_way.add(key.0) }
  }
}

// One runner's try at one job.
pub data Attempt {
  run_id: Text,
  which: JobRef,
  runner_id: Text,
  runner_name: Text,
  why: Text,  // Why the job ran this time.
  started_at: Moment,
  lease_ends_at: Moment,  // The attempt is lost unless its runner renews this or reports by then.
  was_told_to_stop: Bool = false,
  log_size: Size = 0,
  end: AttemptEnd? = none,
}

pub Attempt is store.Row { end as "report" }

// How an attempt ended: as its runner reported, or as lost.
pub data AttemptEnd { at: Moment, outcome: Outcome, outputs: Frozen<Map<Text, Text>> }
pub data AttemptIndexes { of_run: store.Index<(Text, Text)>, lapses: store.Due }

pub AttemptIndexes is store.Indexes<(Text, Text), Private<Attempt>> {
  fn add_keys(edit self, key: (Text, Text), stored: Private<Attempt>) {
    attempt = stored.read_for_index(@of_run)
    @of_run.add((key.0, attempt.run_id))
    if attempt.end is none { @lapses.add(attempt.lease_ends_at) }
  }
}

pub data PurgeIndexes { due: store.Due }

pub PurgeIndexes is store.Indexes<(Text, Text), Moment> {
  fn add_keys(edit self, _key: (Text, Text), at: Moment) { @due.add(at) }
}

// What's left of an erased attempt's log: the pieces that start from `start`, and before `end`.
pub data DeadLog { start: Int, end: Int }

// Each private row is owned by its project.
pub type State {
  pub projects: store.Table<Text, Private<Project>, store.InMemory, ProjectIndexes> = store.Table(),
  // By project and member.
  pub roles: store.Table<(Text, Text), Role, store.InMemory, RoleIndexes> = store.Table(),
  // By the id of the runner's API key.
  pub runners: store.Table<Text, Private<Runner>, store.InMemory, RunnerIndexes> = store.Table(),
  // Both by project and run. The work is kept apart, so that it isn't rewritten as each job ends.
  pub runs: store.Table<(Text, Text), Private<SavedRun>, store.InMemory, RunIndexes> =
    store.Table(),
  pub work: store.Table<(Text, Text), Private<Frozen<Work>>> = store.Table(),
  // By project and attempt.
  pub attempts: store.Table<(Text, Text), Private<Attempt>, store.InMemory, AttemptIndexes> =
    store.Table(),
  // By project, attempt and offset.
  pub logs: store.Table<(Text, Text, Int), Private<Text>, store.OnDisk> = store.Table(),
  // By project and deleted run: when to remove another of its attempts.
  pub purges: store.Table<(Text, Text), Moment, store.InMemory, PurgeIndexes> = store.Table(),
  // By project and erased attempt.
  pub dead_logs: store.Table<(Text, Text), DeadLog> = store.Table(),
}

pub State is store.Tables

pub const database = saved_state.Database<State>.new()

pub fn State.role(self, project: Str, member: Str) -> Role? { @roles.get((project, member)) }

// The runners that are registered in the reader's project.
pub fn State.fleet(self, reader: Reader) -> Fleet {
  // The routes and the rules both use this, so it has a claim of its own.
  claim every id: Text {
    if @runners.row(id)?.read(reader) is some(runner) {
      any offer in result.offers { identical(offer, runner.labels) }
    }
  }

  claim every offer in result.offers {
    any id: Text {
      @runners.row(id)?.read(reader) is some(runner) and identical(offer, runner.labels)
    }
  }

  var found = Fleet.new()
  for row in @runners.all_with_key(it => it.project, reader.owner) {
    stored = row.value()
    found.add_runner((stored.read(reader) else panic("a project owns its runners")).labels)
  }

  found
}

pub State is saved_state.Stored {
  keeps_members = true

  fn rules(before: State, after: State, edit tx: Tx) {
    State {
      projects,
      roles,
      runners,
      runs,
      work: _,
      attempts: _,
      logs: _,
      purges: _,
      dead_logs: _,
    } = after

    tx.guard_rule(
      "a member creates at most 1,000 projects",
      projects.count_by(it => it.creator, tx.user_id) <= 1_000,
      message: "You have created too many projects.",
    )

    by_maintainer = roles.all_changes(before.roles, ((project, _), _, _) => {
      before.role(project, tx.user_id) == :maintainer or not before.projects.has(project)
    })

    kept_roles = tx.keeps_rule("only a maintainer changes a project's roles", by_maintainer)
    proved require kept_roles

    kept_runners = tx.keeps_rule(
      "only a maintainer changes a project's runners",
      runners.all_old_rows(before.runners, row => before.role(row.owner, tx.user_id) == :maintainer)
        and runners.all_new_values(
          before.runners,
          row => row.owner,
          project => before.role(project, tx.user_id) == :maintainer,
        ),
    )
    proved require kept_runners

    kept_registrants = tx.keeps_rule(
      "a runner says who registered it",
      runners.all_changes(before.runners, (_, was, now) => {
        registered_by = contents(now else return true).registered_by
        earlier = was else return registered_by == tx.user_id
        registered_by == contents(earlier).registered_by
      }),
    )
    proved require kept_registrants

    tx.guard_rule(
      "a project has a maintainer",
      roles.all_changes(
        before.roles,
        ((project, _), _, _) => roles.count_by(it => it.maintained, project) > 0,
      ),
      message: "A project needs a maintainer.",
    )

    tx.guard_rule(
      "a project has at most 200 runs under way",
      runs.all_changes(
        before.runs,
        ((project, _), _, _) => runs.count_by(it => it.under_way, project) <= 200,
      ),
      message: "This project has too many runs under way.",
    )

    tx.guard_rule(
      "a project keeps at most 100,000 runs",
      runs.all_changes(before.runs, ((project, _), _, _) => runs.count_under(project) <= 100_000),
      message: "This project has too many runs. Delete some old ones.",
    )

    has_role_for_runs = runs.all_changes(before.runs, ((project, _), was, now) => {
      reader = private_rows.read_as(project)
      may_change_run(before.role(project, tx.user_id), was?.read(reader), now?.read(reader))
    })

    kept_run_roles = tx.keeps_rule(
      "a run is submitted, canceled, retried or deleted only by the right role",
      has_role_for_runs,
    )
    proved require kept_run_roles

    kept_work = tx.keeps_rule("a run has its work, which never changes", keeps_work(before, after))
    proved require kept_work

    kept_jobs = tx.keeps_rule(
      "a run keeps its jobs, and a retry keeps the results that no failure affected",
      keeps_jobs(before, after),
    )
    proved require kept_jobs

    kept_results = tx.keeps_rule(
      "a result stays as it is until its run is deleted",
      keeps_results(before, after),
    )
    proved require kept_results

    kept_logs =
      tx.keeps_rule("a log only grows until its run is deleted", keeps_logs(before, after))
    proved require kept_logs

    kept_attempts =
      tx.keeps_rule("an attempt keeps its job and its runner", keeps_attempts(before, after))
    proved require kept_attempts

    kept_open_attempts = tx.keeps_rule(
      "an attempt is open only while its job runs",
      attempts_follow_jobs(before, after),
    )
    proved require kept_open_attempts

    kept_running_jobs = tx.keeps_rule(
      "a job runs only while its attempt is open",
      jobs_follow_attempts(before, after),
    )
    proved require kept_running_jobs

    kept_holder = tx.keeps_rule(
      "only its runner works on an attempt, and only within its lease",
      is_by_holder(before, after, tx.user_id, tx.now),
    )
    proved require kept_holder

    kept_labels = tx.keeps_rule(
      "a job goes to a runner of its project that has all of its labels",
      go_to_suitable_runners(before, after),
    )
    proved require kept_labels

    kept_cleanups = tx.keeps_rule(
      "only a maintainer gives up on a job, and only on a ready cleanup that no runner can take",
      abandons_only_stranded(before, after, tx.user_id),
    )
    proved require kept_cleanups

    kept_replacements = tx.keeps_rule(
      "a run is replaced only by a new run of its name, and says so until it's retried",
      keeps_replacements(before, after),
    )
    proved require kept_replacements
  }
}

fn may_change_run(role: Role?, was: SavedRun?, now: SavedRun?) -> Bool {
  before = was?.progress else return role is some(:developer | :maintainer)
  after = now?.progress else return role == :maintainer
  role == :maintainer or (not before.has_ended() and after.is_canceled == before.is_canceled)
}
