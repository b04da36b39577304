// The ways in which a well-formed request can conflict with what's stored. Each is a 409.
import error { Error, conflict }

pub fn unknown_flight() -> Error {
  conflict("That flight hasn't been recorded.", code: "unknown_flight")
}

pub fn carrier_is_fixed() -> Error {
  conflict("Record a new flight, and reroute to it.", code: "carrier_is_fixed")
}

pub fn flight_closed() -> Error {
  conflict("The recorded or the reported arrival was 72 hours ago or more.", code: "flight_closed")
}

pub fn names_needed() -> Error {
  conflict("That flight has closed, so name the passengers to reroute.", code: "flight_closed")
}

pub fn flight_cancelled() -> Error {
  conflict("That flight has been cancelled.", code: "flight_cancelled")
}

pub fn already_booked() -> Error {
  conflict("A passenger is already booked on that flight.", code: "already_booked")
}

pub fn repeated_passenger() -> Error {
  conflict("A passenger is listed twice.", code: "repeated_passenger")
}

pub fn too_many_flights() -> Error {
  conflict("A passenger would have too many flights.", code: "too_many_flights")
}

pub fn unknown_party() -> Error {
  conflict("That party hasn't been registered.", code: "unknown_party")
}

pub fn party_exists() -> Error { conflict("That id is in use.", code: "party_exists") }

pub fn not_an_agency() -> Error {
  conflict("That party isn't an agency.", code: "not_an_agency")
}

pub fn other_agency() -> Error {
  conflict("That agency doesn't manage this reservation.", code: "other_agency")
}

pub fn not_booked() -> Error {
  conflict("This reservation doesn't have those passengers on those flights.", code: "not_booked")
}

pub fn not_on_flight() -> Error {
  conflict("That flight doesn't have those passengers, or has none.", code: "not_booked")
}

pub fn partner_not_flying() -> Error {
  conflict("That partner operates none of a passenger's flights.", code: "partner_not_flying")
}

pub fn too_many_grants() -> Error {
  conflict("A passenger's flight would have too many grants.", code: "too_many_grants")
}

pub fn no_such_grant() -> Error {
  conflict("That party has no such grant here.", code: "no_such_grant")
}

pub fn one_sided_split() -> Error {
  conflict("A split has to leave someone on each side.", code: "one_sided_split")
}
