// The routes for projects, and for the roles that people have in them.
import error
import json { Json }
import server/http { Created, Reply, Request, Response, SignedIn }
import server/private_rows { Private }
import server/verbs { Verbs }
import ./access
import ./names { Title }
import ./paging { Page, Paging }
import ./state { database, Project, Role, State }

pub fn add_routes(edit router: http.Router<Text>) {
  router.write("POST /projects", create)
  router.read("GET /projects", list)
  router.read("GET /projects/:project/people", list_people)
  router.write("POST /projects/:project/people", set_role)
  router.write("DELETE /projects/:project/people/:person", remove_person)
}

data NewProject is Json { name: Title }
data ProjectView is Json { id: Text, name: Text, role: Role }

fn create(caller: SignedIn<Text>, request: Request, new: NewProject) -> Response {
  database.write(request, caller, (state, tx) => {
    id = tx.new_id()
    state.projects.insert(id, Private(id, Project { name: new.name, creator: tx.user_id }))
    state.roles.insert((id, tx.user_id), :maintainer)
    Created(ProjectView { id, name: new.name, role: :maintainer }).respond()
  })
}

fn list(caller: SignedIn<Text>, request: Request, wanted: Paging) -> Page<ProjectView> {
  database.read(request, state => {
    rows = state.roles.all_with_key(it => it.member, caller.id)
    Page.of(rows.page(wanted.from, wanted.limit, ((id, _), role) => {
      project = access.for_person(state, caller, id, :view).open(state.projects.get(id))
      ProjectView { id, name: project.name, role }
    }))
  })
}

data PersonView is Json { id: Text, name: Text, role: Role }

fn list_people(
  caller: SignedIn<Text>,
  request: Request,
  project: Str,
  wanted: Paging,
) -> Page<PersonView> {
  roles = database.read(request, state => {
    _ = access.for_person(state, caller, project, :view)
    rows = state.roles.all().under(project)
    rows.page<(Text, Role)>(wanted.from, wanted.limit, ((_, id), role) => (id, role))
  })

  accounts = database.members()
  items = roles.items.map(((id, role)) => {
    member = accounts.get(id) else panic("accounts are never removed")
    PersonView { id, name: member.name, role }
  })

  Page { items, next: roles.next }
}

data NewRole is Json { name: Title, role: Role }

fn set_role(caller: SignedIn<Text>, request: Request, project: Str, new: NewRole) -> Response {
  database.write(request, caller, (state, tx) => {
    _ = access.for_change(state, tx, project, :maintain)
    member = error.check_field("name", tx.members.by_name(new.name), "isn't anyone's name")
    state.roles.put((project, member.id), new.role)
    http.json_of(200, PersonView { id: member.id, name: member.name, role: new.role })
  })
}

fn remove_person(caller: SignedIn<Text>, request: Request, project: Str, person: Str) -> Response {
  database.write(request, caller, (state, tx) => {
    _ = access.for_change(state, tx, project, :maintain)
    _ = error.found(state.role(project, person))
    state.roles.remove((project, person))
    http.empty(204)
  })
}
