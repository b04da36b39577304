// The travelers who are booked together.
import server/store
import ./ids { Id }
import ./party { Kind }
import ./passenger {
  Passenger, Replacement, Segment, can_grant, can_reroute, has_grant, has_only_flights_of,
  is_granted, is_rerouted, is_revoked,
}
import ./refusal
import ./rights { Holder, Rights }

pub const max_passengers = 99

pub type PassengerIds = List<Id> where 1 <= it.size <= max_passengers

// A reservation that was booked directly with the airline has no agency.
pub type Reservation { pub readonly agency: Id?, pub readonly passengers: List<Passenger> = [] }
  // Nobody is listed twice.
  // allow(slow-guard): there are at most max_passengers.
  claim every traveler in @passengers { @passengers.count(other => other.id == traveler.id) == 1 }

pub Reservation is store.Row

pub fn Reservation.new(take agency: Id?) -> Reservation { Reservation { agency } }

pub fn Reservation.has_passenger(self, id: Str) -> Bool {
  @passengers.any(traveler => traveler.id == id)
}

pub fn Reservation.add_passenger(edit self, take traveler: Passenger) {
  if @has_passenger(traveler.id) { fail refusal.repeated_passenger() }
  @passengers.push(traveler)
}

pub fn Reservation.replace_passenger(edit self, take traveler: Passenger) {
  claim if succeeds {
    @lists(old traveler) and @changes_only(old self, [(old traveler).id])
  }

  position =
    @passengers.find_where(listed => listed.id == traveler.id) else fail refusal.not_booked()
  @passengers[position] = traveler
}

// Who a party is on this reservation. An agency that doesn't manage it is nobody.
pub fn Reservation.holder_for(self, party: Id, kind: Kind) -> Holder? {
  claim (result is none) == (kind is :agency and @agency != party)
  claim if result is some(holder) {
    @party_of(holder) == party and (holder is :partner(_)) == (kind is :partner)
  }

  match kind {
    :agency => if @agency == party { :agency } else { none }
    :employer => :employer(party)
    :companion => :companion(party)
    :partner => :partner(party)
  }
}

pub fn Reservation.party_of(self, holder: Holder) -> Text {
  match holder {
    :agency => @agency else panic("an agency has a grant only while it manages the reservation")
    :employer(party) | :companion(party) | :partner(party) => party
  }
}

// `party_of`, for claims. Where there's no agency it's false, and doesn't panic.
pub spec fn Reservation.is_same_party(self, holder: Holder, party: Str) -> Bool {
  match holder {
    :agency => @agency == party
    :employer(id) | :companion(id) | :partner(id) => id == party
  }
}

// Whether the holder has a grant on that flight of any traveler's, or with none, on any flight.
pub spec fn Reservation.has_grant(self, holder: Holder, only_flight: Text?) -> Bool {
  any traveler in @passengers { has_grant(traveler.segments, holder, only_flight) }
}

// The same for a party's id, on any flight and as a holder of any kind.
pub spec fn Reservation.party_has_grant(self, party: Str) -> Bool {
  any holder: Holder, flight: Text { @has_grant(holder, flight) and @is_same_party(holder, party) }
}

// Everyone who has a grant on any pairing.
pub fn Reservation.holders(self) -> Set<Holder> {
  claim every holder: Holder { result.has(holder) == @has_grant(holder, none) }

  var holders = Set<Holder>()
  for traveler in @passengers {
    for segment in traveler.segments {
      for holder, _ in segment.grants { holders.add(holder) }
    }
  }

  holders
}

pub spec fn Reservation.has_flight(self, flight: Str) -> Bool {
  any traveler in @passengers {
    any segment in traveler.segments { segment.flight == flight }
  }
}

// Each flight that anyone is on, with everyone who has a grant on it.
pub fn Reservation.holders_by_flight(self) -> Map<Text, Set<Holder>> {
  claim every flight: Text { result.has(flight) == @has_flight(flight) }
  claim every flight: Text, holder: Holder {
    is_noted(result, flight, holder) == @has_grant(holder, flight)
  }

  var flights = Map<Text, Set<Holder>>()
  for done, traveler in @passengers {
    invariant every flight: Text, holder: Holder {
      is_noted(flights, flight, holder)
        == any earlier in @passengers[..done] { has_grant(earlier.segments, holder, flight) }
    }

    spec before = flights
    for at, segment in traveler.segments {
      invariant every flight: Text, holder: Holder {
        is_noted(flights, flight, holder)
          == (is_noted(before, flight, holder)
            or has_grant(traveler.segments[..at], holder, flight))
      }

      note_holders(edit flights, segment)
    }
  }

  flights
}

fn note_holders(edit flights: Map<Text, Set<Holder>>, segment: Segment) {
  claim every flight: Text {
    flights.has(flight) == ((old flights).has(flight) or flight == segment.flight)
  }

  claim every flight: Text, holder: Holder {
    is_noted(flights, flight, holder)
      == (is_noted(old flights, flight, holder)
        or (flight == segment.flight and segment.grants.has(holder)))
  }

  collect_holders(edit flights.get_or_insert(segment.flight, Set()), segment)
}

fn collect_holders(edit holders: Set<Holder>, segment: Segment) {
  claim every holder: Holder {
    holders.has(holder) == ((old holders).has(holder) or segment.grants.has(holder))
  }

  for holder, _ in segment.grants { holders.add(holder) }
}

spec fn is_noted(flights: Map<Text, Set<Holder>>, flight: Text, holder: Holder) -> Bool {
  flights.get(flight) is some(holders) and holders.has(holder)
}

pub fn has_agency_left(was: Reservation, now: Reservation) -> Bool {
  was.agency is not none and now.agency != was.agency
}

// Whether a traveler or a party has lost their place on the reservation. Any of them may have been
// told its lookup code.
pub fn has_anyone_left(was: Reservation, now: Reservation) -> Bool {
  // Whoever is counted as staying really has.
  claim result or (every traveler in was.passengers { now.has_passenger(traveler.id) })
  claim result or was.agency is none or now.agency == was.agency
  claim result or every holder: Holder {
    if was.has_grant(holder, none) { now.has_grant(holder, none) }
  }

  // Travelers don't lose their code for nothing.
  claim if result {
    (any traveler in was.passengers { not now.has_passenger(traveler.id) })
      or (was.agency is not none and now.agency != was.agency)
      or any holder: Holder {
        was.has_grant(holder, none) and not now.has_grant(holder, none)
      }
  }

  was.passengers.any(traveler => not now.has_passenger(traveler.id))
    or has_agency_left(was, now)
    or not now.holders().has_all(was.holders())
}

// Whether each of these passengers is on one of these flights, and each flight has one of them.
spec fn Reservation.books(self, passengers: [Id], flights: [Id]) -> Bool {
  (every id in passengers {
    any flight in flights { @has_pairing(id, flight) }
  })
    and every flight in flights {
      any id in passengers { @has_pairing(id, flight) }
    }
}

// A name that matches no pairing is probably mistyped, so it's refused and not ignored.
fn Reservation.check_booked(self, passengers: [Id], flights: [Id]) {
  claim succeeds == @books(passengers, flights)

  is_booked = passengers.all(id => flights.any(flight => @has_pairing(id, flight)))
    and flights.all(flight => passengers.any(id => @has_pairing(id, flight)))

  if not is_booked { fail refusal.not_booked() }
}

pub fn Reservation.has_pairing(self, passenger: Str, flight: Str) -> Bool {
  claim result == any traveler in @passengers {
    traveler.id == passenger and any segment in traveler.segments { segment.flight == flight }
  }

  @passengers.any(traveler => traveler.id == passenger and traveler.is_on(flight))
}

// Whether it has the agency that `was` has, and everyone but these passengers is just as they were.
spec fn Reservation.changes_only(self, was: Reservation, passengers: [Id]) -> Bool {
  @agency == was.agency
    and @passengers.size == was.passengers.size
    and every at, traveler in was.passengers {
      passengers.has(traveler.id) or identical(@passengers[at], traveler)
    }
}

// Sets the holder's rights on every pairing of one of these passengers with one of these flights.
pub fn Reservation.grant(
  edit self,
  holder: Holder,
  passengers: [Id],
  flights: [Id],
  rights: Rights,
) {
  claim succeeds
    == ((old self).books(passengers, flights) and every was in old @passengers {
      if passengers.has(was.id) { can_grant(was, holder, flights) }
    })

  claim if succeeds {
    every at, was in old @passengers {
      if passengers.has(was.id) { is_granted(@passengers[at], was, holder, flights, rights) }
    }
  }

  // A grant on my companions never gives anyone a right to me.
  claim @changes_only(old self, passengers)

  @check_booked(passengers, flights)
  for edit traveler in @passengers {
    if passengers.has(traveler.id) { traveler.grant(holder, flights, rights) }
  }
}

pub fn Reservation.revoke(edit self, holder: Holder, only_passenger: Id?, only_flight: Id?) {
  claim succeeds == any was in old @passengers {
    (only_passenger is none or only_passenger == was.id)
      and has_grant(was.segments, holder, only_flight)
  }

  // It takes all that was asked for, and nothing from another traveler, flight or party.
  claim @agency == old @agency and @passengers.size == old @passengers.size
  claim every at, was in old @passengers {
    if only_passenger is none or only_passenger == was.id {
      is_revoked(@passengers[at], was, holder, only_flight)
    } else {
      identical(@passengers[at], was)
    }
  }

  var was_held = false
  for edit traveler in @passengers {
    if only_passenger is some(id) and id != traveler.id { continue }
    if traveler.revoke(holder, only_flight) { was_held = true }
  }

  if not was_held { fail refusal.no_such_grant() }
}

// Moves these passengers to a new reservation, which the same agency manages.
pub fn Reservation.split_off(edit self, moving: [Id]) -> Reservation {
  claim succeeds
    == (moving.size > 0
      and (every id in moving { (old self).has_passenger(id) })
      and any traveler in old @passengers { not moving.has(traveler.id) })

  // Each traveler ends up on just their own side, with all of their flights and grants.
  claim if succeeds {
    every traveler in old @passengers {
      if moving.has(traveler.id) {
        result.lists(traveler) and not @has_passenger(traveler.id)
      } else {
        @lists(traveler) and not result.has_passenger(traveler.id)
      }
    }
  }

  // Neither side gains a traveler, a flight, a grant or another agency.
  claim if succeeds {
    (every traveler in @passengers { (old self).lists(traveler) })
      and (every traveler in result.passengers { (old self).lists(traveler) })
      and @agency == old @agency
      and result.agency == @agency
  }

  if not moving.all(id => @has_passenger(id)) { fail refusal.not_booked() }
  moved = @passengers.filter(traveler => moving.has(traveler.id))
  staying = @passengers.filter(traveler => not moving.has(traveler.id))
  if moved.is_empty() or staying.is_empty() { fail refusal.one_sided_split() }
  @passengers = staying
  Reservation { agency: @agency, passengers: moved }
}

pub spec fn Reservation.lists(self, traveler: Passenger) -> Bool {
  any listed in @passengers { identical(listed, traveler) }
}

pub fn Reservation.passengers_on(self, flight: Str) -> List<Id> {
  claim every id: Id { result.has(id) == @has_pairing(id, flight) }

  @passengers.filter_map(traveler => if traveler.is_on(flight) { some(traveler.id) } else { none })
}

// If this fails, some of the passengers may have been rerouted, so don't save the reservation.
pub fn Reservation.reroute(edit self, passengers: [Id], flight: Id, replacements: [Replacement]) {
  claim succeeds
    == ((old self).books(passengers, [flight]) and every was in old @passengers {
      if passengers.has(was.id) { can_reroute(was, flight, replacements) }
    })

  claim if succeeds {
    every at, was in old @passengers {
      if passengers.has(was.id) { is_rerouted(@passengers[at], was, flight, replacements) }
    }
  }

  claim every at, was in old @passengers { has_only_flights_of(@passengers[at], was, replacements) }

  // Rerouting my companions never touches my flights, my seats or anyone's rights to them.
  claim @changes_only(old self, passengers)

  @check_booked(passengers, [flight])
  for edit traveler in @passengers {
    if passengers.has(traveler.id) { traveler.reroute(flight, replacements) }
  }
}

// The agency's grants belong to the role, so they all pass to the new one.
pub fn Reservation.transfer(edit self, agency: Id) {
  claim every party: Id {
    (@holder_for(party, :agency) is not none) == (party == agency)
  }

  claim identical(@passengers, old @passengers)

  @agency = agency
}
