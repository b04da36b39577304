// One reservation's flights, as they stand at one moment.
import ./flight { Flight }

pub data Timetable { flights: Map<Text, Flight>, cancelled: Set<Text>, now: Moment }

pub fn Timetable.flight(self, id: Str) -> read Flight {
  @flights.get(id) else panic("the timetable is for another reservation")
}

pub fn Timetable.arrival(self, id: Str) -> Moment { @flight(id).arrives }
