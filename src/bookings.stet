// Reservations in the store.
import ./ids { CarrierCode }
import ./refusal
import ./reservation { Reservation }
import ./state { State }
import ./timetable { Timetable }

pub fn carrier_of(state: State, flight: Str) -> CarrierCode {
  (state.flights.get(flight) else fail refusal.unknown_flight()).carrier
}

pub fn timetable_of(state: State, booked: Reservation, now: Moment) -> Timetable {
  var times = Timetable { flights: Map(), now }
  for traveler in booked.passengers {
    for segment in traveler.segments {
      if times.flights.has(segment.flight) { continue }
      times.flights[segment.flight] =
        state.flights.get(segment.flight) else panic("a booked flight is never removed")
    }
  }

  times
}

pub fn save(edit state: State, id: Str, take booked: Reservation) {
  if state.reservations.has_conflict(id, booked) { fail refusal.already_booked() }
  state.reservations.put(id, booked)
}
