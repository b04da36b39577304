// A traveler and their trip.
import json { Json }
import server/store
import ./refusal
import ./ids { CarrierCode, Id, is_capitals_and_digits }

pub const max_flights = 16

pub type Line = Text
  where it.size <= 200 and not it.is_blank(), "must have 1 to 200 bytes, and not be blank"

pub type Seat = Text
  where 1 <= it.size <= 4 and is_capitals_and_digits(it), "must be a seat, such as 12A"

pub type Currency = Text
  where it.size == 3 and is_capitals_and_digits(it), "must be a currency's code, such as EUR"

pub type MinorUnits = Int where 0 <= it < 1_000_000_000_000_000  // exact in any reader of JSON
pub data Fare is Json { amount: MinorUnits, currency: Currency }

// One pairing of a passenger and a flight.
pub data Segment {
  flight: Id,
  carrier: CarrierCode,  // a copy of the flight's, which never changes
  seat: Seat? = none,
  fare: Fare? = none,
}

pub type Passenger {
  pub readonly id: Id,
  pub readonly name: Line,
  pub contact: Line? = none,
  pub document: Line? = none,
  pub readonly segments: List<Segment> = [],
}
  // Nobody is on one flight twice.
  // allow(slow-guard): there are at most max_flights.
  claim every segment in @segments {
    @segments.count(other => other.flight == segment.flight) == 1
  }

pub Passenger is store.Row

pub fn Passenger.new(take id: Id, take name: Line) -> Passenger { Passenger { id, name } }

pub fn Passenger.is_on(self, flight: Str) -> Bool {
  @segments.any(segment => segment.flight == flight)
}

pub fn Passenger.add_flight(edit self, take flight: Id, take carrier: CarrierCode) {
  if @is_on(flight) { fail refusal.already_booked() }
  if @segments.size >= max_flights { fail refusal.too_many_flights() }
  @segments.push(Segment { flight, carrier })
}
