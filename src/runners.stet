// The routes by which maintainers register runners.
import json { Json }
import server/account
import server/api_keys
import server/http { Created, Reply, Request, Response, SignedIn }
import server/members
import server/private_rows { Private }
import server/verbs { Verbs }
import ./access
import ./names { Label, Title }
import ./paging { Page, Paging }
import ./state { database, Runner }

pub fn add_routes(edit router: http.Router<Text>) {
  router.with(members.slow, group => group.write("POST /projects/:project/runners", register))
  router.read("GET /projects/:project/runners", list)
  router.write("DELETE /projects/:project/runners/:runner_id", remove)
}

type Labels = List<Label> where it.size <= 100, "must have at most 100 labels"
data NewRunner is Json { name: Title, labels: Labels = [], password: account.Password? = none }
data RunnerView is Json { id: Text, name: Text, labels: List<Label>, registered_by: Text? }

// The runner's key outlasts the session that makes it, so an old session has to send its password.
fn register(caller: SignedIn<Text>, request: Request, project: Str, new: NewRunner) -> Response {
  // This is checked first too, or the limit on keys could tell an outsider about the project.
  _ = access.for_person(database.state(), caller, project, :maintain)
  api_keys.create(
    request,
    caller,
    new.password,
    new.name,
    database,
    password_grace: 10m,
    (state, tx, key) => {
      _ = access.for_change(state, tx, project, :maintain)
      runner = Runner { name: new.name, labels: Set.of(new.labels), registered_by: tx.user_id }
      state.runners.insert(key.id, Private(project, runner))
      Created(view(key.id, runner, tx.members)).respond()
    },
    rights: :team(project),
    max_keys: 1_000,
  )
}

fn list(
  caller: SignedIn<Text>,
  request: Request,
  project: Str,
  wanted: Paging,
) -> Page<RunnerView> {
  runners = database.read(request, state => {
    viewer = access.for_person(state, caller, project, :view)
    rows = state.runners.all_with_key(it => it.project, project)
    rows.page<(Text, Runner)>(wanted.from, wanted.limit, (id, stored) => (id, viewer.open(stored)))
  })

  accounts = database.members()
  Page {
    items: runners.items.map(((id, runner)) => view(id, runner, accounts)),
    next: runners.next,
  }
}

fn remove(caller: SignedIn<Text>, request: Request, project: Str, runner_id: Str) -> Response {
  database.write(request, caller, (state, tx) => {
    _ = access.for_change(state, tx, project, :maintain).open(state.runners.get(runner_id))
    state.runners.remove(runner_id)
    api_keys.revoke(edit tx, :team(project), runner_id)
    http.empty(204)
  })
}

fn view(id: Str, runner: Runner, accounts: members.Members) -> RunnerView {
  registered_by = runner.registered_by.map<Text>(member => {
    (accounts.get(member) else panic("accounts are never removed")).name
  })

  RunnerView { id, name: runner.name, labels: runner.labels.keys(), registered_by }
}
