// A traveler and their trip. Each grant is kept on the pairing that it covers, so it goes wherever
// that does.
import json { Json }
import server/store
import ./ids { CarrierCode, Id, is_capitals_and_digits }
import ./refusal
import ./rights { Holder, Rights }

pub const max_flights = 16
pub const max_holders = 16  // on one pairing

pub type FlightIds = List<Id> where 1 <= it.size <= max_flights

pub type Line = Text
  where it.size <= 200 and not it.is_blank(), "must have 1 to 200 bytes, and not be blank"

pub type Seat = Text
  where 1 <= it.size <= 4 and is_capitals_and_digits(it), "must be a seat, such as 12A"

pub type Currency = Text
  where it.size == 3 and is_capitals_and_digits(it), "must be a currency's code, such as EUR"

pub type MinorUnits = Int where 0 <= it < 1_000_000_000_000_000  // exact in any reader of JSON
pub data Fare is Json { amount: MinorUnits, currency: Currency }

// One pairing of a passenger and a flight.
pub data Segment {
  flight: Id,
  carrier: CarrierCode,  // a copy of the flight's, which never changes
  seat: Seat? = none,
  fare: Fare? = none,
  grants: Map<Holder, Rights> = Map(),
}

pub type Passenger {
  pub readonly id: Id,
  pub readonly name: Line,
  pub contact: Line? = none,
  pub document: Line? = none,
  pub readonly segments: List<Segment> = [],
}
  // Nobody is on one flight twice.
  // allow(slow-guard): there are at most max_flights.
  claim every segment in @segments {
    @segments.count(other => other.flight == segment.flight) == 1
  }
  // A partner has no grant on a trip in which it operates no flight.
  // allow(slow-guard): there are at most max_flights, each with max_holders.
  claim every segment in @segments {
    every holder, _ in segment.grants {
      if holder is :partner(airline) { @segments.any(own => own.carrier == airline) }
    }
  }

pub Passenger is store.Row

pub fn Passenger.new(take id: Id, take name: Line) -> Passenger { Passenger { id, name } }

pub fn Passenger.is_on(self, flight: Str) -> Bool {
  @segments.any(segment => segment.flight == flight)
}

pub fn Passenger.add_flight(edit self, take flight: Id, take carrier: CarrierCode) {
  if @is_on(flight) { fail refusal.already_booked() }
  if @segments.size >= max_flights { fail refusal.too_many_flights() }
  @segments.push(Segment { flight, carrier })
}

pub fn Passenger.position_of(self, flight: Str) -> Size? {
  @segments.find_where(segment => segment.flight == flight)
}

pub fn Passenger.set_seat(edit self, position: Size, take seat: Seat?) {
  @segments[position].seat = seat
}

pub fn Passenger.set_fare(edit self, position: Size, take fare: Fare?) {
  @segments[position].fare = fare
}

fn may_hold(holder: Holder, trip: [Segment]) -> Bool {
  :partner(airline) = holder else return true
  trip.any(segment => segment.carrier == airline)
}

// Sets the holder's rights on each of these flights that the passenger is on.
pub fn Passenger.grant(edit self, holder: Holder, flights: [Id], rights: Rights) {
  if not may_hold(holder, @segments) { fail refusal.partner_not_flying() }
  for edit segment in @segments {
    if not flights.has(segment.flight) { continue }
    if segment.grants.size >= max_holders and not segment.grants.has(holder) {
      fail refusal.too_many_grants()
    }

    segment.grants[holder] = rights
  }
}

// Revokes the holder's grant on one flight, or on all. Returns false if there was none.
pub fn Passenger.revoke(edit self, holder: Holder, only_flight: Id?) -> Bool {
  var was_held = false
  for edit segment in @segments {
    if only_flight is some(flight) and flight != segment.flight { continue }
    if segment.grants.swap_remove(holder) is not none { was_held = true }
  }

  was_held
}
