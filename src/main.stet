// An HTTP service that gives a wind tunnel's crew its next run and the parts changes for it.
// NOTES.md lists the rules that must always hold, and README.md says how each one is checked.
import cores
import settings
import system
import server/auth
import server/config
import server/http
import server/members
import server/saved_state
import ./catalog
import ./crew
import ./refusals
import ./requests { PassLimit }
import ./state { admin_role, database }
import ./tunnel
import ./workshop

// No route gets around the claims on `workshop.start`.
claim never uses tunnel.Tunnel.start except [workshop.start]

fn add_routes(edit router: http.Router<Text>) {
  crew.add_routes(edit router)
  catalog.add_routes(edit router)
  requests.add_routes(edit router)
  workshop.add_routes(edit router)
  router.health("/healthz", () => true)
}

fn sign_in(request: http.SignInRequest) -> auth.SignIn<Text> {
  members.identify_caller(request, database.members())
}

// The library's usual order, with a log line for the run or account that a write is about. The
// library's own `logged_params` would log whatever was sent as the id, even a token.
data LogsStoredIds {}

LogsStoredIds is http.Order<Text> {
  fn answer(self, edit arrived: http.Arrived<Text>, steps: http.OrderSteps<Text>) -> http.Response {
    arrived.require_path()
    route = arrived.require_route()

    // This comes before the write, so that a crash can't save the change and lose the line.
    if route.writes and stored_id(arrived.values(route)) is some(id) {
      sender = arrived.caller() catch _ { none }  // `run` refuses those.
      if sender is some(caller) {
        (attempt, path) = (arrived.request().audit_id(), arrived.pattern(route))
        Log.line("target: attempt {attempt} {route.method} {path} caller {caller} on {id}")
      }
    }

    arrived.run(steps, route)
  }
}

// Returns the path's `:id` if it's a run's or an account's. Anything else may be a secret.
fn stored_id(path_values: [(Str, Str)]) -> Text? {
  (_, id) = try path_values.first_where(((name, _)) => name == "id")
  if database.state().runs.has(id) or database.members().get(id) is not none { id } else { none }
}

fn main() {
  system.private_file_modes()  // so that this machine's other users can't read what it saves
  host = settings.host("HOST") else "127.0.0.1"
  port = settings.port("PORT") else 8080
  pass_limit = PassLimit { times: settings.int("PASS_LIMIT", 0, 1_000_000) else 3 }
  http_config = http.Config { max_body: 65_536, staff_role: admin_role }

  // Check the settings first, since opening the data may upgrade it, and that can't be undone.
  http_config.validate(host)
  with saved_state.Store = database.open(), settings.Given = settings.give(pass_limit) {
    crew.add_admin()
    for name in catalog.stray_covers(database.state()) {
      Log.line("WARNING: part {name} covers a slot that no part goes in, so correct it")
    }

    cores.each(config.core_count(port), _ => {
      http.serve(
        host,
        port,
        http_config,
        sign_in,
        refusals.respond,
        add_routes,
        store: database.upkeep(),
        order: LogsStoredIds {},
      )
    })
  }
}
