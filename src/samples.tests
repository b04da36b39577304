// Values that several files' tests share.
import ./flight { Flight }
import ./ids { Id }
import ./passenger { Passenger }
import ./reservation { Reservation }

// 2027-03-01 at 09:00 UTC, which is when a scene starts.
pub const today = Moment.from_seconds(1_803_891_600)

// A sample flight's id describes it: "LH3" is operated by LH, and arrives three days from today.
pub fn flight(id: Str) -> Flight {
  arrives = today + 24h * (id[2..].to_int() else panic("the id has no day"))
  Flight {
    carrier: id[..2],
    number: id[2..],
    origin: "FRA",
    destination: "JFK",
    departs: arrives - 8h,
    arrives,
  }
}

// A flight of LH's.
pub fn flight_arriving(arrives: Moment) -> Flight {
  Flight { ..flight("LH1"), departs: arrives - 8h, arrives }
}

// A reservation that the agency "globe" manages, with each passenger on their flights.
pub fn reservation(trips: [(Id, List<Id>)]) -> Reservation {
  var booked = Reservation("globe")
  for (id, flights) in trips {
    var traveler = Passenger(id, "{id}-name")
    for flight_id in flights { traveler.add_flight(flight_id, flight(flight_id).carrier) }
    booked.add_passenger(traveler)
  }

  booked
}
