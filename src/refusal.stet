// The ways in which a well-formed request can conflict with what's stored. Each is a 409.
import error { Error, conflict }

pub fn unknown_flight() -> Error {
  conflict("That flight hasn't been recorded.", code: "unknown_flight")
}

pub fn already_booked() -> Error {
  conflict("A passenger is already booked on that flight.", code: "already_booked")
}

pub fn repeated_passenger() -> Error {
  conflict("A passenger is listed twice.", code: "repeated_passenger")
}

pub fn too_many_flights() -> Error {
  conflict("A passenger would have too many flights.", code: "too_many_flights")
}
