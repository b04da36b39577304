// Reservations in the store.
import error
import ./ids { CarrierCode }
import ./party { Kind }
import ./refusal
import ./reservation { Reservation }
import ./state { State }
import ./timetable { Timetable }
import ./view { ReservationView }

pub fn carrier_of(state: State, flight: Str) -> CarrierCode {
  (state.flights.get(flight) else fail refusal.unknown_flight()).carrier
}

pub fn kind_of(state: State, party: Str) -> Kind {
  (state.parties.get(party) else fail refusal.unknown_party()).kind
}

pub fn check_agency(state: State, party: Str) {
  if kind_of(state, party) is not :agency { fail refusal.not_an_agency() }
}

pub fn timetable_of(state: State, booked: Reservation, now: Moment) -> Timetable {
  var times = Timetable { flights: Map(), now }
  for traveler in booked.passengers {
    for segment in traveler.segments {
      if times.flights.has(segment.flight) { continue }
      times.flights[segment.flight] =
        state.flights.get(segment.flight) else panic("a booked flight is never removed")
    }
  }

  times
}

pub fn save(edit state: State, id: Str, take booked: Reservation) {
  if state.reservations.has_conflict(id, booked) { fail refusal.already_booked() }
  state.reservations.put(id, booked)
}

pub fn staff_view(state: State, id: Str, now: Moment) -> ReservationView {
  booked = error.found(state.reservations.get(id))
  view.of_reservation(id, booked, timetable_of(state, booked, now))
}
