// Staff record flights, report their new times, and cancel them.
import error
import server/http { Request, Response, Staff }
import server/verbs { Verbs }
import ../flight { Flight }
import ../ids { Id }
import ../manifest
import ../query
import ../refusal
import ../room
import ../state { database }

pub fn add_routes(edit router: http.Router<Text>) {
  // allow(mass-assignment): staff report every field of a flight.
  router.write("PUT /flights/:id", record)
  router.write("POST /flights/:id/cancel", cancel)
}

fn record(staff: Staff<Text>, request: Request, id: Id, reported: Flight) -> Response {
  query.refuse(request)
  space = room.measure()
  database.write(request, staff, (state, tx) => {
    known = state.flights.get(id)
    if known is some(was) {
      was.check_report(reported, state.cancellations.has(id), tx.now)
    } else {
      space.check()
    }

    state.flights.put(id, reported)
    http.json_of(if known is none { 201 } else { 200 }, reported)
  })
}

// Its travelers stay on it, with all that they have, until they're rerouted.
fn cancel(staff: Staff<Text>, request: Request, id: Id, body: http.Body) -> Response {
  query.refuse(request)
  error.check(body.bytes.is_empty(), "A cancellation takes no body.")
  database.write(request, staff, (state, tx) => {
    known = error.found(state.flights.get(id))
    if not state.cancellations.has(id) {
      if known.is_closed(tx.now) { fail refusal.flight_closed() }
      state.cancellations.insert(id, tx.now)
    }

    listed = manifest.of_flight(state, http.caller_of_staff(staff), id, tx.now)
    http.json_of(200, listed else panic("staff have a list of every recorded flight"))
  })
}
