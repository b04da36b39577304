// One reservation's flights, as they stand at one moment.
import ./flight { Flight }
import ./reservation { Reservation }
import ./state { State }

pub data Timetable { flights: Map<Text, Flight>, cancelled: Set<Text>, now: Moment }

pub fn Timetable.flight(self, id: Str) -> read Flight {
  @flights.get(id) else panic("the timetable is for another reservation")
}

pub fn Timetable.arrival(self, id: Str) -> Moment { @flight(id).arrives }

pub fn timetable_of(state: State, booked: Reservation, now: Moment) -> Timetable {
  // Rights fade by each flight's latest report.
  claim result.now == now
  claim every id, reported in result.flights { state.flights.row(id) == reported }
  claim every id: Text {
    result.cancelled.has(id) == (result.flights.has(id) and state.cancellations.has(id))
  }

  claim every traveler in booked.passengers {
    every segment in traveler.segments { result.flights.has(segment.flight) }
  }

  var times = Timetable { flights: Map(), cancelled: Set(), now }
  for traveler in booked.passengers {
    for segment in traveler.segments {
      if times.flights.has(segment.flight) { continue }
      times.flights[segment.flight] =
        state.flights.get(segment.flight) else panic("a booked flight is never removed")
      if state.cancellations.has(segment.flight) { times.cancelled.add(segment.flight) }
    }
  }

  times
}
