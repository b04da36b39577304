// Each caller's view. A reservation or a flight that the caller can see nothing of gets 404.
import error
import json { Json }
import server/http { Anyone, MaybeStaff, Request, Response, SignedIn }
import server/rate
import server/store
import server/verbs { Verbs }
import ../codes
import ../ids { Id }
import ../manifest { Manifest }
import ../query
import ../registry
import ../reservation { Reservation }
import ../sign_in { staff_role }
import ../state { State, database }
import ../stored_views
import ../view { CodeView }

pub fn add_routes(edit router: http.Router<Text>) {
  router.read("GET /reservations", list)
  router.read("GET /reservations/:id", show)
  router.read("GET /flights/:id", show_flight)
  router.read("POST /lookup", look_up)  // A POST keeps the code out of URLs, and so out of logs.
}

fn show(asker: MaybeStaff<Text>, request: Request, id: Id) -> Response {
  now = Clock.now()
  database.read(request, state => {
    if asker.staff is some(staff) {
      return http.json_of(200, stored_views.staff_view(state, staff, id, now))
    }

    booked = error.found(state.reservations.get(id))
    http.json_of(200, error.found(stored_views.view_for(state, asker.caller, id, booked, now)))
  })
}

fn show_flight(caller: SignedIn<Text>, request: Request, id: Id) -> Manifest {
  now = Clock.now()
  error.found(database.read(request, state => manifest.of_flight(state, caller, id, now)))
}

type PageSize = Int where 1 <= it <= 100
type Sought = Text where not it.is_empty(), "can't be empty"
data Wanted { party: Sought?, from: Text = "", limit: PageSize = 50 }
Wanted is http.Query { null_is_none = false }

data Named { id: Text, name: Text }
data Summary { id: Text, passengers: List<Named> }
data Listing is Json { reservations: List<Summary>, next: Text? }

fn summarize(
  state: State,
  caller: SignedIn<Text>,
  id: Str,
  booked: Reservation,
  now: Moment,
) -> Summary? {
  shown = try stored_views.view_for(state, caller, id, booked, now)
  Summary {
    id,
    passengers: shown.passengers.map(traveler => Named { id: traveler.id, name: traveler.name }),
  }
}

// One page of these reservations, without those that the caller can see nothing of.
fn page_of<O: store.Order<Text, Reservation, store.InMemory>>(
  take rows: store.Iter<Text, Reservation, store.InMemory, O>,
  wanted: Wanted,
  state: State,
  caller: SignedIn<Text>,
  now: Moment,
) -> Listing {
  require not rows.has_started

  page =
    rows.page(wanted.from, wanted.limit, (id, booked) => summarize(state, caller, id, booked, now))
  Listing { reservations: page.items, next: page.next }
}

fn list(caller: SignedIn<Text>, request: Request, wanted: Wanted) -> Listing {
  // Ignoring a mistyped `party` would pass everyone's reservations off as that party's.
  query.refuse(
    request,
    allowing: ["party", "limit", "from"],
    message: "This list's query takes no names but party, limit and from.",
  )
  error.check(wanted.party is none or caller.role >= staff_role, "Only staff may send party.")
  now = Clock.now()
  database.read(request, state => {
    if sign_in.party_id(caller) is some(party) {
      // A party sees only what it was granted, so even an agency's own list reads just those.
      page_of(state.reservations_granted_to(party), wanted, state, caller, now)
    } else if wanted.party is some(sought) {
      // Staff also need what an agency manages without a grant, so that they can transfer it.
      rows = state.reservations_of(sought, registry.kind_of(state, sought))
      page_of(rows, wanted, state, caller, now)
    } else {
      page_of(state.reservations.all(), wanted, state, caller, now)
    }
  })
}

type Lookups {}
Lookups is http.Limit { rate = rate.Rate { name: "lookups", n: 600, per: 1m } }

data Lookup is Json { code: Text }

fn look_up(_: Anyone<Lookups>, request: Request, typed: Lookup) -> CodeView {
  (code, now) = (codes.normalize(typed.code), Clock.now())
  error.found(database.read(request, state => stored_views.view_by_code(state, code, now)))
}
