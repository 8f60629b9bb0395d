// An HTTP service that gives a wind tunnel's crew its next run and the parts changes for it.
// NOTES.md lists the rules that must always hold, and README.md says how each one is checked.
import cores
import settings
import system
import server/auth
import server/config
import server/http
import server/members
import server/saved_state
import ./catalog
import ./crew
import ./refusals
import ./requests { PassLimit }
import ./state { admin_role, database }
import ./tunnel
import ./workshop

// No route gets around the claims on `workshop.start`.
claim never uses tunnel.Tunnel.start except [workshop.start]

fn add_routes(edit router: http.Router<Text>) {
  crew.add_routes(edit router)
  catalog.add_routes(edit router)
  requests.add_routes(edit router)
  workshop.add_routes(edit router)
  router.health("/healthz", () => true)
}

fn sign_in(request: http.SignInRequest) -> auth.SignIn<Text> {
  members.identify_caller(request, database.members())
}

fn main() {
  system.private_file_modes()  // so that this machine's other users can't read what it saves
  host = settings.host("HOST") else "127.0.0.1"
  port = settings.port("PORT") else 8080
  pass_limit = PassLimit { times: settings.int("PASS_LIMIT", 0, 1_000_000) else 3 }
  http_config = http.Config { max_body: 65_536, staff_role: admin_role, logged_params: ["id"] }

  // Check the settings first, since opening the data may upgrade it, and that can't be undone.
  http_config.validate(host)
  with saved_state.Store = database.open(), settings.Given = settings.give(pass_limit) {
    crew.add_admin()
    for name in catalog.stray_covers(database.state()) {
      Log.line("WARNING: part {name} covers a slot that no part goes in, so correct it")
    }

    cores.each(config.core_count(port), _ => {
      http.serve(
        host,
        port,
        http_config,
        sign_in,
        refusals.respond,
        add_routes,
        store: database.upkeep(),
      )
    })
  }
}
