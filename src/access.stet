// Who may do what. A handler can look inside a project's rows only with an `Access` from here.
import error
import server/http { SignedIn }
import server/private_rows { Private, Reader }
import server/saved_state { Tx }
import ./fleet { Fleet }
import ./names { Label }
import ./state { Attempt, Role, SavedRun, State }
import ./work { Work }

// To maintain a project is to cancel, retry and delete its runs, to give up on their cleanup jobs,
// and to manage its people and runners.
pub type Action = view | submit | maintain

table may(role: Role, action: Action) -> Bool {
  :maintainer | _                => true
  :developer  | :view or :submit => true
  :viewer     | :view            => true
  _           | _                => false
}

// The right to work with one project's rows.
pub check Access { reader: Reader }

// An outsider gets 404, as if the project didn't exist.
pub fn for_person(state: State, caller: SignedIn<Text>, project: Str, action: Action) -> Access {
  claim succeeds == (state.role(project, caller.id) is some(role) and may(role, action))
  claim if succeeds { result.reader.owner == project }
  claim if succeeds and action is :maintain { state.role(project, caller.id) == :maintainer }
  claim if succeeds and state.role(project, caller.id) == :viewer { action is :view }

  admit_person(state, caller.id, project, action)
}

// The same for a change. It asks about the person whom `State.rules` will hold responsible.
pub fn for_change(state: State, tx: Tx, project: Str, action: Action) -> Access {
  claim succeeds == (state.role(project, tx.user_id) is some(role) and may(role, action))

  admit_person(state, tx.user_id, project, action)
}

fn admit_person(state: State, person: Str, project: Str, action: Action) -> Access {
  held = error.found(state.role(project, person))
  if not may(held, action) {
    fail error.forbidden("your role can't do that", code: "not_allowed")
  }

  Access { reader: private_rows.read_as(project) }
}

// For the server's own background work. package.stet keeps the routes from using it.
pub fn for_upkeep(project: Str) -> Access { Access { reader: private_rows.read_as(project) } }

pub fn Access.project(self) -> Str { @reader.owner }

// The key of one of the project's rows.
pub fn Access.key(self, id: Str) -> (Text, Text) { (@project(), id) }

// What `open` returns, for claims.
pub spec fn Access.inside<T: Copy + Owned>(self, stored: Private<T>?) -> T? {
  (try stored).read(@reader)
}

// Returns what's in a row. One that's missing, or is another project's, gets 404.
pub fn Access.open<T: Copy + Owned>(self, stored: Private<T>?) -> T {
  row = error.found(stored)
  row.read(@reader) else fail error.not_found()
}

pub fn Access.run(self, state: State, id: Str) -> SavedRun { @open(state.runs.get(@key(id))) }

pub fn Access.work(self, state: State, run_id: Str) -> Frozen<Work> {
  @open(state.work.get(@key(run_id)))
}

pub fn Access.attempt(self, state: State, id: Str) -> Attempt {
  @open(state.attempts.get(@key(id)))
}

pub fn Access.fleet(self, state: State) -> Fleet { state.fleet(@reader) }

// A registered runner. Its labels are the ones that a maintainer gave it.
pub check AsRunner { pub access: Access, pub id: Text, pub name: Text, pub labels: Set<Label> }

pub fn for_runner(state: State, caller: SignedIn<Text>) -> AsRunner {
  claim if succeeds { caller.id.strip_prefix("key:") == result.id }
  claim if succeeds {
    state.runners.row(result.id)?.owner == result.access.reader.owner
  }

  admit_runner(state, caller.id)
}

// The same for a change. It asks about the runner that `State.rules` will hold responsible.
pub fn for_runner_change(state: State, tx: Tx) -> AsRunner { admit_runner(state, tx.user_id) }

fn admit_runner(state: State, caller_id: Str) -> AsRunner {
  id = error.found(caller_id.strip_prefix("key:"))
  stored = error.found(state.runners.get(id))
  access = Access { reader: private_rows.read_as(stored.owner) }
  runner = access.open(stored)
  AsRunner { access, id, name: runner.name, labels: runner.labels }
}

// Another runner's attempt gets 404.
pub fn AsRunner.own_attempt(self, state: State, id: Str) -> Attempt {
  claim if succeeds { result.runner_id == @id }

  attempt = @access.attempt(state, id)
  if attempt.runner_id != @id { fail error.not_found() }
  attempt
}
