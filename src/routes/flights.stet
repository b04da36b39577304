// Staff record flights, report their new times, cancel them and move their travelers.
import error
import json { Json }
import server/http { Request, Response, Staff }
import server/verbs { Verbs }
import ../flight { Flight }
import ../flight_reroute { Blocked, Moved }
import ../ids { Id }
import ../manifest
import ../query
import ../refusal
import ../room
import ../state { database }

pub fn add_routes(edit router: http.Router<Text>) {
  // allow(mass-assignment): staff report every field of a flight.
  router.write("PUT /flights/:id", record)
  router.write("POST /flights/:id/cancel", cancel)

  // It's all one change, and on a full flight with many grants that can outlast the usual second.
  router.with(
    http.Options { max_body: 1 << 20, cpu: 10s },
    group => group.write("POST /flights/:id/reroute", reroute),
  )
}

fn record(staff: Staff<Text>, request: Request, id: Id, reported: Flight) -> Response {
  query.refuse(request)
  space = room.measure()
  database.write(request, staff, (state, tx) => {
    known = state.flights.get(id)
    if known is some(was) {
      was.check_report(reported, state.cancellations.has(id), tx.now)
    } else {
      space.check()
    }

    state.flights.put(id, reported)
    http.json_of(if known is none { 201 } else { 200 }, reported)
  })
}

// Its travelers stay on it, with all that they have, until they're rerouted.
fn cancel(staff: Staff<Text>, request: Request, id: Id, body: http.Body) -> Response {
  query.refuse(request)
  error.check(body.bytes.is_empty(), "A cancellation takes no body.")
  database.write(request, staff, (state, tx) => {
    known = error.found(state.flights.get(id))
    if not state.cancellations.has(id) {
      if known.is_closed(tx.now) { fail refusal.flight_closed() }
      state.cancellations.insert(id, tx.now)
    }

    listed = manifest.of_flight(state, http.caller_of_staff(staff), id, tx.now)
    http.json_of(200, listed else panic("staff have a list of every recorded flight"))
  })
}

type Names = List<Id> where it.size >= 1

// It's for everyone on the flight only if `passengers` is left out, since a null may be a slip.
data Reroute { replacements: List<Id>, passengers: Names? }
Reroute is Json { null_is_none = false }

data Rerouted is Json { reservations: List<Moved> }
data BlockedError is Json { error: Text, message: Text, blocked: List<Blocked> }

fn reroute(staff: Staff<Text>, request: Request, id: Id, wanted: Reroute) -> Response {
  query.refuse(request)
  database.write(request, staff, (state, tx) => {
    named = wanted.passengers.map(ids => Set.of(ids))
    match take flight_reroute.decide(state, id, wanted.replacements, named, tx.now) {
      :allowed(plan) =>
        http.json_of(200, Rerouted { reservations: plan.carry_out(edit state, tx.now) })
      :blocked(blocked) => {
        message = "Some passengers can't be rerouted, so none were."
        http.json(409, json.encode(BlockedError { error: "blocked", message, blocked }))
      }
    }
  })
}
