// A service that expands build pipelines into jobs, and hands them to outside runners.

import cores
import settings
import system
import server/account
import server/auth
import server/config
import server/http
import server/members
import server/private_rows
import server/saved_state
import server/saved_state_disk
import ./access
import ./accounts
import ./history
import ./join_code
import ./logs
import ./projects
import ./runner_api
import ./runners
import ./runs
import ./state { database }
import ./upkeep

// A project's rows can only be read by way of src/access.stet, or by the store's rules.
claim never uses private_rows.read_as except [
  access.for_person,
  access.for_change,
  access.for_runner,
  access.for_runner_change,
  access.for_upkeep,
  state.State.rules,
]

// Nobody signs up unless their own request has passed the join code's check.
claim before members.sign_up_by_name(request, _) inside accounts.join {
  join_code.JoinCode.check(_, request) returned _
}

claim never uses account.sign_up_with_rules except [members.sign_up_by_name]

fn add_routes(edit router: http.Router<Text>) {
  accounts.add_routes(edit router)
  projects.add_routes(edit router)
  runners.add_routes(edit router)
  runs.add_routes(edit router)
  history.add_routes(edit router)
  runner_api.add_routes(edit router)
  logs.add_routes(edit router)
  upkeep.add_tasks(edit router)
  router.health("/healthz", () => true)
}

fn sign_in(request: http.SignInRequest) -> auth.SignIn<Text> {
  members.identify_caller(request, database.members())
}

// HOSTS lists the names that the server answers to, DATA is the folder for its data, and JOIN_CODE
// is what people need to sign up.
fn main() {
  system.private_file_modes()  // so that this machine's other users can't read what it saves
  host = settings.host("HOST") else "127.0.0.1"
  port = settings.port("PORT") else 8080
  code = join_code.from_settings()

  http_config = http.Config {
    max_body: 65_536,
    logged_params: ["project", "run_id", "runner_id", "attempt_id"],
  }

  // A submission may replace 200 runs, each of which takes up to about 2 MB.
  store_options = saved_state.Options { max_change_bytes: 512 << 20 }

  // Check the settings first, since opening the data may upgrade it, and that can't be undone.
  http_config.validate(host)
  with saved_state.Store = saved_state_disk.open(database, store_options),
      settings.Given = settings.give(code) {
    cores.each(config.core_count(port), _ => {
      http.serve(
        host,
        port,
        http_config,
        sign_in,
        http.coded_errors,
        add_routes,
        store: database.upkeep(),
      )
    })
  }
}
