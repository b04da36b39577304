// A service that keeps agencies', employers', companions' and partner airlines' rights attached to
// the right passengers and flights. NOTES.md lists the rules that must always hold.

import cores
import settings
import system
import server/config
import server/http
import server/saved_state
import ./codes
import ./privacy
import ./query
import ./routes/flights
import ./routes/grants
import ./routes/parties
import ./routes/passengers
import ./routes/reservations
import ./routes/views
import ./sign_in { staff_role }
import ./state { database }

// No route saves anything while ignoring a query, which may have been meant to narrow the change.
// Only a revocation may have one, and its names and its body are checked first.
claim before saved_state.Database.write(_, request, _, _) inside http.run_route {
  request.target().cut('?').1 is none | some("")
    or (grants.refuse_body returned _ and query.refuse returned _)
}

fn add_routes(edit router: http.Router<Text>) {
  flights.add_routes(edit router)
  parties.add_routes(edit router)
  reservations.add_routes(edit router)
  grants.add_routes(edit router)
  views.add_routes(edit router)
  passengers.add_routes(edit router)
  router.health("/healthz", () => true)
  router.background(codes.remove_expired)
}

fn main() {
  system.private_file_modes()  // so that this machine's other users can't read what it saves
  host = settings.host("HOST") else "127.0.0.1"
  port = settings.port("PORT") else 8080
  staff = config.tokens_from_env("STAFF_TOKENS")
  http_config = http.Config { max_body: 65_536, staff_role }

  // Check the settings first, since opening the data may upgrade it, and that can't be undone.
  http_config.validate(host)
  with saved_state.Store = database.open() {
    cores.each(config.core_count(port), _ => {
      http.serve(
        host,
        port,
        http_config,
        request => sign_in.identify(staff, request),
        http.coded_errors,
        add_routes,
        store: database.upkeep(),
      )
    })
  }
}
