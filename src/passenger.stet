// A traveler and their trip. Each grant is kept on the pairing that it covers, so it goes wherever
// that does.
import json { Json }
import server/store
import ./ids { CarrierCode, Id, is_capitals_and_digits }
import ./refusal
import ./rights { Holder, Rights }

pub const max_flights = 16
pub const max_holders = 16  // on one pairing

pub type FlightIds = List<Id> where 1 <= it.size <= max_flights

pub type Line = Text
  where it.size <= 200 and not it.is_blank(), "must have 1 to 200 bytes, and not be blank"

pub type Seat = Text
  where 1 <= it.size <= 4 and is_capitals_and_digits(it), "must be a seat, such as 12A"

pub type Currency = Text
  where it.size == 3 and is_capitals_and_digits(it), "must be a currency's code, such as EUR"

pub type MinorUnits = Int where 0 <= it < 1_000_000_000_000_000  // exact in any reader of JSON
pub data Fare is Json { amount: MinorUnits, currency: Currency }

// One pairing of a passenger and a flight.
pub data Segment {
  flight: Id,
  carrier: CarrierCode,  // a copy of the flight's, which never changes
  seat: Seat? = none,
  fare: Fare? = none,
  grants: Map<Holder, Rights> = Map(),
}

pub type Passenger {
  pub readonly id: Id,
  pub readonly name: Line,
  pub contact: Line? = none,
  pub document: Line? = none,
  pub readonly segments: List<Segment> = [],
}
  // Nobody is on one flight twice.
  // allow(slow-guard): there are at most max_flights.
  claim every segment in @segments {
    @segments.count(other => other.flight == segment.flight) == 1
  }
  // A partner has no grant on a trip in which it operates no flight.
  // allow(slow-guard): there are at most max_flights, each with max_holders.
  claim every segment in @segments {
    every holder, _ in segment.grants {
      if holder is :partner(airline) { @segments.any(own => own.carrier == airline) }
    }
  }

pub Passenger is store.Row

pub fn Passenger.new(take id: Id, take name: Line) -> Passenger { Passenger { id, name } }

pub fn Passenger.is_on(self, flight: Str) -> Bool {
  @segments.any(segment => segment.flight == flight)
}

pub fn Passenger.add_flight(edit self, take flight: Id, take carrier: CarrierCode) {
  if @is_on(flight) { fail refusal.already_booked() }
  if @segments.size >= max_flights { fail refusal.too_many_flights() }
  @segments.push(Segment { flight, carrier })
}

pub fn Passenger.position_of(self, flight: Str) -> Size? {
  @segments.find_where(segment => segment.flight == flight)
}

pub fn Passenger.set_seat(edit self, position: Size, take seat: Seat?) {
  @segments[position].seat = seat
}

pub fn Passenger.set_fare(edit self, position: Size, take fare: Fare?) {
  @segments[position].fare = fare
}

fn may_hold(holder: Holder, trip: [Segment]) -> Bool {
  :partner(airline) = holder else return true
  trip.any(segment => segment.carrier == airline)
}

// Whether two travelers differ only in their trips.
pub spec fn has_same_details(now: Passenger, was: Passenger) -> Bool {
  now.id == was.id
    and now.name == was.name
    and now.contact == was.contact
    and now.document == was.document
}

// Whether two travelers differ only in their grants.
pub spec fn has_same_booking(now: Passenger, was: Passenger) -> Bool {
  has_same_details(now, was)
    and now.segments.size == was.segments.size
    and every at, segment in was.segments {
      kept = now.segments[at]
      kept.flight == segment.flight
        and kept.carrier == segment.carrier
        and kept.seat == segment.seat
        and kept.fare == segment.fare
    }
}

// Whether `now` is `was` with just these rights for the holder on these flights, and no other
// change.
pub spec fn is_granted(
  now: Passenger,
  was: Passenger,
  holder: Holder,
  flights: [Id],
  rights: Rights,
) -> Bool {
  has_same_booking(now, was) and every at, segment in was.segments {
    every party: Holder {
      is_named = party == holder and flights.has(segment.flight)
      now.segments[at].grants.get(party)
        == if is_named { some(rights) } else { segment.grants.get(party) }
    }
  }
}

// A partner has to fly the traveler, and each pairing has to have room for the holder.
pub spec fn can_grant(traveler: Passenger, holder: Holder, flights: [Id]) -> Bool {
  (if holder is :partner(airline) {
    any own in traveler.segments { own.carrier == airline }
  })
    and every segment in traveler.segments {
      if flights.has(segment.flight) { segment.grants.size < 16 or segment.grants.has(holder) }
    }
}

// Sets the holder's rights on each of these flights that the passenger is on.
pub fn Passenger.grant(edit self, holder: Holder, flights: [Id], rights: Rights) {
  claim succeeds == can_grant(old self, holder, flights)
  claim if succeeds { is_granted(self, old self, holder, flights, rights) }

  if not may_hold(holder, @segments) { fail refusal.partner_not_flying() }
  for edit segment in @segments {
    if not flights.has(segment.flight) { continue }
    if segment.grants.size >= max_holders and not segment.grants.has(holder) {
      fail refusal.too_many_grants()
    }

    segment.grants[holder] = rights
  }
}

// Whether `now` is `was` without the holder's grant on that flight, or on all, and no other change.
pub spec fn is_revoked(now: Passenger, was: Passenger, holder: Holder, only_flight: Id?) -> Bool {
  has_same_booking(now, was) and every at, segment in was.segments {
    every party: Holder {
      is_named = party == holder and (only_flight is none or only_flight == segment.flight)
      now.segments[at].grants.get(party) == if is_named { none } else { segment.grants.get(party) }
    }
  }
}

// Whether the holder has a grant on that flight of the traveler's, or on any.
pub spec fn has_grant(traveler: Passenger, holder: Holder, only_flight: Id?) -> Bool {
  any segment in traveler.segments {
    (only_flight is none or only_flight == segment.flight) and segment.grants.has(holder)
  }
}

// Revokes the holder's grant on one flight, or on all. Returns false if there was none.
pub fn Passenger.revoke(edit self, holder: Holder, only_flight: Id?) -> Bool {
  claim is_revoked(self, old self, holder, only_flight)
  claim result == has_grant(old self, holder, only_flight)

  var was_held = false
  for edit segment in @segments {
    if only_flight is some(flight) and flight != segment.flight { continue }
    if segment.grants.swap_remove(holder) is not none { was_held = true }
  }

  was_held
}

pub data Replacement { flight: Id, carrier: CarrierCode }

// Whether a pairing has the same grants as another, except that partners' may be missing.
spec fn has_grants_of(now: Segment, was: Segment) -> Bool {
  every holder: Holder {
    now.grants.get(holder) == was.grants.get(holder)
      or (holder is :partner(_) and not now.grants.has(holder))
  }
}

// The seat doesn't carry over to another aircraft. Nor does what a partner was granted on its own
// flight carry over to another airline's.
fn Segment.carried_to(self, next: Replacement, keeps_fare: Bool) -> Segment {
  claim result.flight == next.flight and has_grants_of(result, self)

  var grants = copy @grants
  if next.carrier != @carrier { _ = grants.swap_remove(:partner(@carrier)) }
  Segment {
    flight: next.flight,
    carrier: next.carrier,
    fare: if keeps_fare { @fare } else { none },
    grants,
  }
}

// Whether `now` is the trip `was` with these flights in place of the one at `position`, and each
// pairing has the grants of the one that it came from.
spec fn is_rerouted(
  now: [Segment],
  was: [Segment],
  position: Int,
  replacements: [Replacement],
) -> Bool {
  now.size == was.size - 1 + replacements.size
    and 0 <= position < was.size
    and every at, segment in now {
      if position <= at < position + replacements.size {
        segment.flight == replacements[at - position].flight
          and has_grants_of(segment, was[position])
      } else {
        source = was[if at < position { at } else { at + 1 - replacements.size }]
        segment.flight == source.flight and has_grants_of(segment, source)
      }
    }
}

// Replaces one flight with any number of others. Its fare goes to just the first, so that it isn't
// counted twice.
pub fn Passenger.reroute(edit self, flight: Str, replacements: [Replacement]) {
  claim if succeeds {
    (old self).position_of(flight) is some(at)
      and is_rerouted(@segments, old @segments, at, replacements)
  }

  position = @position_of(flight) else fail refusal.not_booked()
  if @segments.size - 1 + replacements.size > max_flights { fail refusal.too_many_flights() }
  var trip = copy @segments
  replaced = trip.remove(position)
  for offset, next in replacements {
    invariant is_rerouted(trip, @segments, position, replacements[..offset])

    if next.flight == flight or trip.any(segment => segment.flight == next.flight) {
      fail refusal.already_booked()
    }

    trip.insert(position + offset, replaced.carried_to(next, keeps_fare: offset == 0))
  }

  @segments = without_former_partners(trip)
}

fn without_former_partners(trip: [Segment]) -> List<Segment> {
  claim result.size == trip.size
  claim every at, kept in result {
    kept.flight == trip[at].flight and has_grants_of(kept, trip[at])
  }

  claim every kept in result {
    every holder, _ in kept.grants { may_hold(holder, result) }
  }

  trip.map(segment => {
    var grants = copy segment.grants
    grants.retain((holder, _) => may_hold(holder, trip))
    Segment { ..segment, grants }
  })
}
