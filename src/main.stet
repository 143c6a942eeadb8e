// A file server for a village's mesh network, which sends each household to its neighbors for the
// pieces of a file. NOTES.md lists the rules that must always hold.
import cores
import settings
import system
import server/attachments
import server/auth
import server/config
import server/http
import server/members
import server/saved_state
import ./access { Role }
import ./backlog
import ./routes/accounts
import ./routes/files
import ./routes/holdings
import ./routes/households
import ./routes/keepers
import ./routes/links
import ./routes/plans
import ./routes/sharing
import ./state { database }

fn add_routes(edit router: http.Router<Text>) {
  accounts.add_routes(edit router)
  backlog.add_jobs(edit router)
  files.add_routes(edit router)
  holdings.add_routes(edit router)
  households.add_routes(edit router)
  keepers.add_routes(edit router)
  links.add_routes(edit router)
  plans.add_routes(edit router)
  sharing.add_routes(edit router)
  router.health("/healthz", () => true)
}

fn sign_in(request: http.SignInRequest) -> auth.SignIn<Text> {
  members.identify_caller(request, database.members())
}

// Only librarians upload, so the disk is the limit.
const no_quota = attachments.Options {
  max_bytes_per_owner: system.no_limit,
  max_files_per_owner: system.no_limit,
}

fn main() {
  system.private_file_modes()  // so that this machine's other users can't read what it saves
  host = settings.host("HOST") else "127.0.0.1"
  port = settings.port("PORT") else 8080
  http_config = http.Config { max_body: 65_536, staff_role: Role.operator.rank }

  // Check the settings first, since opening the data may upgrade it, and that can't be undone.
  http_config.validate(host)
  with saved_state.Store = database.open(saved_state.Options { files: no_quota }) {
    members.add_admin_from_env("OPERATOR_NAME", "OPERATOR_PASSWORD", database, Role.operator.rank)

    // The first request after a power cut would otherwise have to do this. It still will if this
    // fails.
    backlog.catch_up() catch e { Log.line("couldn't catch up: {e}") }
    cores.each(config.core_count(port), _ => {
      http.serve(
        host,
        port,
        http_config,
        sign_in,
        http.coded_errors,
        add_routes,
        store: database.upkeep(),
      )
    })
  }
}
