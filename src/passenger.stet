// A traveler and their trip. Each grant is kept on the pairing that it covers, so it goes wherever
// that does.
import json { Json }
import server/store
import ./ids { CarrierCode, Id, is_capitals_and_digits }
import ./refusal
import ./rights { Holder, Rights }

pub const max_flights = 16
pub const max_holders = 16  // on one pairing

pub type FlightIds = List<Id> where 1 <= it.size <= max_flights

pub type Line = Text
  where it.size <= 200 and not it.is_blank(), "must have 1 to 200 bytes, and not be blank"

pub type Seat = Text
  where 1 <= it.size <= 4 and is_capitals_and_digits(it), "must be a seat, such as 12A"

pub type Currency = Text
  where it.size == 3 and is_capitals_and_digits(it), "must be a currency's code, such as EUR"

pub type MinorUnits = Int where 0 <= it < 1_000_000_000_000_000  // exact in any reader of JSON
pub data Fare is Json { amount: MinorUnits, currency: Currency }

// One pairing of a passenger and a flight.
pub data Segment {
  flight: Id,
  carrier: CarrierCode,  // a copy of the flight's, which never changes
  seat: Seat? = none,
  fare: Fare? = none,
  grants: Map<Holder, Rights> = Map(),
}

pub type Passenger {
  pub readonly id: Id,
  pub readonly name: Line,
  pub contact: Line? = none,
  pub document: Line? = none,
  pub readonly segments: List<Segment> = [],
}
  // Nobody is on one flight twice.
  // allow(slow-guard): there are at most max_flights.
  claim every segment in @segments {
    @segments.count(other => other.flight == segment.flight) == 1
  }
  // A partner has no grant on a trip in which it operates no flight.
  // allow(slow-guard): there are at most max_flights, each with max_holders.
  claim every segment in @segments {
    every holder, _ in segment.grants {
      if holder is :partner(airline) { @segments.any(own => own.carrier == airline) }
    }
  }

pub Passenger is store.Row

pub fn Passenger.new(take id: Id, take name: Line) -> Passenger { Passenger { id, name } }

pub fn Passenger.is_on(self, flight: Str) -> Bool {
  @segments.any(segment => segment.flight == flight)
}

pub fn Passenger.add_flight(edit self, take flight: Id, take carrier: CarrierCode) {
  if @is_on(flight) { fail refusal.already_booked() }
  if @segments.size >= max_flights { fail refusal.too_many_flights() }
  @segments.push(Segment { flight, carrier })
}

pub fn Passenger.position_of(self, flight: Str) -> Size? {
  @segments.find_where(segment => segment.flight == flight)
}

pub fn Passenger.set_seat(edit self, position: Size, take seat: Seat?) {
  @segments[position].seat = seat
}

pub fn Passenger.set_fare(edit self, position: Size, take fare: Fare?) {
  @segments[position].fare = fare
}

// Whether the holder is a partner that operates no flight of this trip.
spec fn is_absent_partner(holder: Holder, trip: [Segment]) -> Bool {
  holder is :partner(airline) and every segment in trip { segment.carrier != airline }
}

fn may_hold(holder: Holder, trip: [Segment]) -> Bool {
  :partner(airline) = holder else return true
  trip.any(segment => segment.carrier == airline)
}

// Whether two travelers differ only in their trips.
pub spec fn has_same_details(now: Passenger, was: Passenger) -> Bool {
  now.id == was.id
    and now.name == was.name
    and now.contact == was.contact
    and now.document == was.document
}

// Whether two pairings differ only in their grants.
spec fn is_same_pairing(now: Segment, was: Segment) -> Bool {
  now.flight == was.flight
    and now.carrier == was.carrier
    and now.seat == was.seat
    and now.fare == was.fare
}

// The same for two travelers.
spec fn has_same_booking(now: Passenger, was: Passenger) -> Bool {
  has_same_details(now, was)
    and now.segments.size == was.segments.size
    and every at, segment in was.segments { is_same_pairing(now.segments[at], segment) }
}

// Whether `now` is `was` with just these rights for the holder on these flights, and no other
// change.
pub spec fn is_granted(
  now: Passenger,
  was: Passenger,
  holder: Holder,
  flights: [Id],
  rights: Rights,
) -> Bool {
  has_same_booking(now, was) and every at, segment in was.segments {
    every party: Holder {
      is_named = party == holder and flights.has(segment.flight)
      now.segments[at].grants.get(party)
        == if is_named { some(rights) } else { segment.grants.get(party) }
    }
  }
}

// A partner has to fly the traveler, and each pairing has to have room for the holder.
pub spec fn can_grant(traveler: Passenger, holder: Holder, flights: [Id]) -> Bool {
  not is_absent_partner(holder, traveler.segments) and every segment in traveler.segments {
    if flights.has(segment.flight) { segment.grants.size < 16 or segment.grants.has(holder) }
  }
}

// Sets the holder's rights on each of these flights that the passenger is on.
pub fn Passenger.grant(edit self, holder: Holder, flights: [Id], rights: Rights) {
  claim succeeds == can_grant(old self, holder, flights)
  claim if succeeds { is_granted(self, old self, holder, flights, rights) }

  if not may_hold(holder, @segments) { fail refusal.partner_not_flying() }
  for edit segment in @segments {
    invariant has_same_booking(self, old self)

    if not flights.has(segment.flight) { continue }
    if segment.grants.size >= max_holders and not segment.grants.has(holder) {
      fail refusal.too_many_grants()
    }

    segment.grants[holder] = rights
  }
}

// Whether `now` is `was` without the holder's grant on that flight, or on all, and no other change.
pub spec fn is_revoked(now: Passenger, was: Passenger, holder: Holder, only_flight: Id?) -> Bool {
  has_same_booking(now, was) and every at, segment in was.segments {
    every party: Holder {
      is_named = party == holder and (only_flight is none or only_flight == segment.flight)
      now.segments[at].grants.get(party) == if is_named { none } else { segment.grants.get(party) }
    }
  }
}

// Whether the holder has a grant on that flight of the trip, or with none, on any.
pub spec fn has_grant(trip: [Segment], holder: Holder, only_flight: Text?) -> Bool {
  any segment in trip {
    (only_flight is none or only_flight == segment.flight) and segment.grants.has(holder)
  }
}

// Revokes the holder's grant on one flight, or on all. Returns false if there was none.
pub fn Passenger.revoke(edit self, holder: Holder, only_flight: Id?) -> Bool {
  claim is_revoked(self, old self, holder, only_flight)
  claim result == has_grant(old @segments, holder, only_flight)

  var was_held = false
  for edit segment in @segments {
    if only_flight is some(flight) and flight != segment.flight { continue }
    if segment.grants.swap_remove(holder) is not none { was_held = true }
  }

  was_held
}

pub data Replacement { flight: Id, carrier: CarrierCode }

// Whether `now` is on the flight `next` with no seat, and has the fare of `was` if it comes first.
spec fn is_rebooked(now: Segment, was: Segment, next: Replacement, is_first: Bool) -> Bool {
  now.flight == next.flight
    and now.carrier == next.carrier
    and now.seat is none
    and now.fare == if is_first { was.fare } else { none }
}

// What the holder's grant on `was` becomes on a flight that replaces it.
spec fn carried_grant(was: Segment, next: Replacement, holder: Holder) -> Rights? {
  is_handed_over =
    holder is :partner(airline) and airline == was.carrier and airline != next.carrier
  if is_handed_over { none } else { was.grants.get(holder) }
}

spec fn is_carried(now: Segment, was: Segment, next: Replacement, is_first: Bool) -> Bool {
  is_rebooked(now, was, next, is_first)
    and every holder: Holder { now.grants.get(holder) == carried_grant(was, next, holder) }
}

// The seat doesn't carry over to another aircraft. Nor does what a partner was granted on its own
// flight carry over to another airline's.
fn Segment.carried_to(self, next: Replacement, keeps_fare: Bool) -> Segment {
  claim is_carried(result, self, next, keeps_fare)

  var grants = copy @grants
  if next.carrier != @carrier { _ = grants.swap_remove(:partner(@carrier)) }
  Segment {
    flight: next.flight,
    carrier: next.carrier,
    fare: if keeps_fare { @fare } else { none },
    grants,
  }
}

// Whether a pairing of this trip is just as it was, but for the grants of partners that have left.
spec fn is_kept(now: Segment, was: Segment, trip: [Segment]) -> Bool {
  is_same_pairing(now, was) and every holder: Holder {
    now.grants.get(holder)
      == if is_absent_partner(holder, trip) { none } else { was.grants.get(holder) }
  }
}

// Whether `now` is the trip `was` with these flights in place of the one at `position`. This fixes
// every pairing's seat, fare and grants.
spec fn is_replaced_at(
  now: [Segment],
  was: [Segment],
  position: Int,
  replacements: [Replacement],
) -> Bool {
  now.size == was.size - 1 + replacements.size
    and 0 <= position < was.size
    and every at, segment in now {
      if position <= at < position + replacements.size {
        next = replacements[at - position]
        is_rebooked(segment, was[position], next, at == position) and every holder: Holder {
          segment.grants.get(holder)
            == if is_absent_partner(holder, now) {
              none
            } else {
              carried_grant(was[position], next, holder)
            }
        }
      } else {
        is_kept(segment, was[if at < position { at } else { at + 1 - replacements.size }], now)
      }
    }
}

pub spec fn is_rerouted(
  now: Passenger,
  was: Passenger,
  flight: Str,
  replacements: [Replacement],
) -> Bool {
  has_same_details(now, was)
    and was.segments.find_where(segment => segment.flight == flight) is some(position)
    and is_replaced_at(now.segments, was.segments, position, replacements)
}

// The traveler has to be on the flight, and each replacement has to be new to the trip, and fit.
pub spec fn can_reroute(traveler: Passenger, flight: Str, replacements: [Replacement]) -> Bool {
  (any segment in traveler.segments { segment.flight == flight })
    and traveler.segments.size - 1 + replacements.size <= 16
    and every at, next in replacements {
      (every segment in traveler.segments { segment.flight != next.flight })
        and every earlier in 0..at { replacements[earlier].flight != next.flight }
    }
}

// Whether each flight of `now`, with its carrier, is one of these replacements or one that `was`
// has.
pub spec fn has_only_flights_of(
  now: Passenger,
  was: Passenger,
  replacements: [Replacement],
) -> Bool {
  every segment in now.segments {
    (any kept in was.segments {
      kept.flight == segment.flight and kept.carrier == segment.carrier
    })
      or any next in replacements {
        next.flight == segment.flight and next.carrier == segment.carrier
      }
  }
}

// Replaces one flight with any number of others. Its fare goes to just the first, so that it isn't
// counted twice.
pub fn Passenger.reroute(edit self, flight: Str, replacements: [Replacement]) {
  claim succeeds == can_reroute(old self, flight, replacements)
  claim if succeeds { is_rerouted(self, old self, flight, replacements) }
  claim has_only_flights_of(self, old self, replacements)

  // Nobody gets a right to one of my flights unless they had it there, or on the one it replaced.
  claim every segment in @segments {
    every holder, rights in segment.grants {
      any was in old @segments {
        (was.flight == segment.flight or was.flight == flight) and was.grants.get(holder) == rights
      }
    }
  }

  position = @position_of(flight) else fail refusal.not_booked()
  if @segments.size - 1 + replacements.size > max_flights { fail refusal.too_many_flights() }
  var trip = copy @segments
  replaced = trip.remove(position)
  for offset, next in replacements {
    invariant trip.size == @segments.size - 1 + offset
    invariant every at in 0..position { identical(trip[at], @segments[at]) }
    invariant every at in position..position + offset {
      is_carried(trip[at], replaced, replacements[at - position], at == position)
    }

    invariant every at in position + offset..trip.size {
      identical(trip[at], @segments[at + 1 - offset])
    }

    invariant every at in 0..offset { trip[position + at].flight == replacements[at].flight }
    invariant every at in position + 1..@segments.size {
      trip[at - 1 + offset].flight == @segments[at].flight
    }

    invariant can_reroute(self, flight, replacements[..offset])

    if next.flight == flight or trip.any(segment => segment.flight == next.flight) {
      fail refusal.already_booked()
    }

    trip.insert(position + offset, replaced.carried_to(next, keeps_fare: offset == 0))
  }

  @segments = without_former_partners(trip)
}

fn without_former_partners(trip: [Segment]) -> List<Segment> {
  claim result.size == trip.size
  claim every at, kept in result { is_kept(kept, trip[at], result) }

  claim every kept in result {
    every holder, _ in kept.grants { may_hold(holder, result) }
  }

  trip.map(segment => {
    var grants = copy segment.grants
    grants.retain((holder, _) => may_hold(holder, trip))
    Segment { ..segment, grants }
  })
}
