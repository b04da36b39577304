// Staff record reservations, and report what happens to them.
import error
import json { Json }
import server/http { Request, Response, Staff }
import server/verbs { Verbs }
import ../bookings
import ../codes
import ../ids { Id }
import ../passenger { FlightIds, Line, Passenger }
import ../query
import ../registry
import ../reservation { PassengerIds, Reservation, max_passengers }
import ../room
import ../state { State, database }
import ../stored_views
import ../view { StaffView }

pub fn add_routes(edit router: http.Router<Text>) {
  router.with(http.Options { max_body: 1 << 20 }, group => group.write("POST /reservations", book))
  router.write("POST /reservations/:id/code", replace_code)
  router.write("POST /reservations/:id/split", split)
  router.write("POST /reservations/:id/reroute", reroute)
  router.write("POST /reservations/:id/transfer", transfer)
}

data NewPassenger { id: Id, name: Line, contact: Line?, document: Line?, flights: FlightIds }
type NewPassengers = List<NewPassenger> where 1 <= it.size <= max_passengers
data NewReservation is Json { agency: Id?, passengers: NewPassengers }

spec fn avoids_cancelled(traveler: Passenger, state: State) -> Bool {
  every segment in traveler.segments { not state.cancellations.has(segment.flight) }
}

fn NewPassenger.to_passenger(self, state: State) -> Passenger {
  claim if succeeds {
    state.records_trip_of(result) and avoids_cancelled(result, state)
  }

  var traveler = Passenger(@id, @name)
  traveler.contact = @contact
  traveler.document = @document
  for next in registry.bookable(state, @flights) { traveler.add_flight(next.flight, next.carrier) }

  traveler
}

fn book(staff: Staff<Text>, request: Request, new: NewReservation) -> Response {
  query.refuse(request)
  space = room.measure()
  database.write(request, staff, (state, tx) => {
    space.check()
    if new.agency is some(agency) { registry.check_agency(state, agency) }
    var booked = Reservation(new.agency)
    for listed in new.passengers {
      invariant state.records_trips_of(booked)
      invariant every traveler in booked.passengers { avoids_cancelled(traveler, state) }

      booked.add_passenger(listed.to_passenger(state))
    }

    id = tx.new_id()
    bookings.save(edit state, id, booked, tx.now)
    http.json_of(201, stored_views.staff_view(state, staff, id, tx.now))
  })
}

// For a code that has been lost or has leaked.
fn replace_code(staff: Staff<Text>, request: Request, id: Id) -> Response {
  query.refuse(request)
  database.write(request, staff, (state, tx) => {
    if not state.reservations.has(id) { fail error.not_found() }
    codes.reset(edit state, id)
    http.json_of(200, stored_views.staff_view(state, staff, id, tx.now))
  })
}

data Split is Json { passengers: PassengerIds }
data BothSides is Json { stayed: StaffView, moved: StaffView }

fn split(staff: Staff<Text>, request: Request, id: Id, wanted: Split) -> Response {
  query.refuse(request)
  database.write(request, staff, (state, tx) => {
    new_id = tx.new_id()

    // allow(slow-guard): the test that the id is unused is one lookup by key.
    bookings.split(edit state, id, wanted.passengers, new_id, tx.now)
    stayed = stored_views.staff_view(state, staff, id, tx.now)
    moved = stored_views.staff_view(state, staff, new_id, tx.now)
    http.json_of(201, BothSides { stayed, moved })
  })
}

// With no replacements, the flight is just removed. It's for everyone on it only if `passengers` is
// left out, since a null may be a slip.
data Reroute { flight: Id, replacements: List<Id>, passengers: PassengerIds? }
Reroute is Json { null_is_none = false }

fn Reroute.apply_to(self, edit booked: Reservation, state: State) {
  claim if state.records_trips_of(old booked) { state.records_trips_of(booked) }

  replacements = registry.bookable(state, @replacements)
  passengers: List<Id> = @passengers else booked.passengers_on(@flight)
  booked.reroute(passengers, @flight, replacements)
}

fn reroute(staff: Staff<Text>, request: Request, id: Id, wanted: Reroute) -> Response {
  query.refuse(request)
  database.write(request, staff, (state, tx) => {
    var booked = error.found(state.reservations.get(id))
    wanted.apply_to(edit booked, state)
    bookings.save(edit state, id, booked, tx.now)
    http.json_of(200, stored_views.staff_view(state, staff, id, tx.now))
  })
}

data Transfer is Json { agency: Id }

fn transfer(staff: Staff<Text>, request: Request, id: Id, wanted: Transfer) -> Response {
  query.refuse(request)
  database.write(request, staff, (state, tx) => {
    var booked = error.found(state.reservations.get(id))
    registry.check_agency(state, wanted.agency)
    booked.transfer(wanted.agency)
    bookings.save(edit state, id, booked, tx.now)
    http.json_of(200, stored_views.staff_view(state, staff, id, tx.now))
  })
}
