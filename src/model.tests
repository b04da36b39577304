// A slow, plain model of the service, written from README.md. It keeps flat lists of pairings and
// grants, and uses the server's records but none of its code. comparison.tests compares the two.
import ./access { Stage }
import ./edits { DetailsEdit, SegmentEdit }
import ./flight { Flight }
import ./party { Kind }
import ./passenger { Fare }
import ./rights { Level, Rights }
import ./samples
import ./view { GrantView, PassengerView, SegmentView }

pub type Person = ann | bo | cy

pub table Leg | id: Str | carrier: Str | arrival_day: Int {
  home_1      | "ZZ1"   | "ZZ"         | 1
  lh_2        | "LH2"   | "LH"         | 2
  ua_3        | "UA3"   | "UA"         | 3
  lh_6        | "LH6"   | "LH"         | 6
  home_95     | "ZZ95"  | "ZZ"         | 95
}

pub table Outsider | id: Str  | first_kind: Kind {
  globe            | "globe"  | :agency
  rival            | "rival"  | :agency
  acme             | "acme"   | :employer
  friend           | "friend" | :companion
  lh               | "LH"     | :partner
  ua               | "UA"     | :partner
}

pub type Caller = staff | code | party(Outsider)

// How a flight's reroute ends. Those who moved are listed by reservation.
pub type Outcome = moved(List<(Int, List<Person>)>) | blocked(List<Person>) | refused(Text)

// A `home` is a reservation. They're numbered from 0, in the order that they were made.
data Place { home: Int, person: Person, contact: Text?, document: Text? }
data Pairing { home: Int, person: Person, leg: Leg, seat: Text? = none, fare: Fare? = none }
data Grant { home: Int, person: Person, leg: Leg, party: Outsider, rights: Rights }

pub type Model {
  pub readonly agencies: List<Outsider?> = [],  // by reservation
  places: List<Place> = [],                     // in the order booked
  pairings: List<Pairing> = [],                 // in each trip's order
  grants: List<Grant> = [],
  arrival_days: List<Int> = Leg.all.map(leg => leg.arrival_day),    // by Leg, as last reported
  kinds: List<Kind> = Outsider.all.map(party => party.first_kind),  // by Outsider
  pub readonly cancelled: Set<Leg> = Set(),
  pub today: Int = 0,
}

pub fn Model.new() -> Model { Model {} }

fn Model.kind(self, party: Outsider) -> Kind { @kinds[Int(party)] }

pub fn Model.people(self, home: Int) -> List<Person> {
  @places.filter(place => place.home == home).map(place => place.person)
}

fn Model.trip(self, home: Int, person: Person) -> List<Pairing> {
  @pairings.filter(pairing => pairing.home == home and pairing.person == person)
}

pub fn Model.legs(self, home: Int, person: Person) -> List<Leg> {
  @trip(home, person).map(pairing => pairing.leg)
}

pub fn Model.is_booked(self, person: Person, leg: Leg) -> Bool {
  @pairings.any(pairing => pairing.person == person and pairing.leg == leg)
}

pub fn Model.home_of(self, person: Person, leg: Leg) -> Int? {
  @pairings.first_where(pairing => pairing.person == person and pairing.leg == leg)?.home
}

// Whether none of these flights is repeated, or is already the person's on any reservation.
fn Model.are_free(self, person: Person, legs: [Leg]) -> Bool {
  Set.of(legs).size == legs.size and not legs.any(leg => @is_booked(person, leg))
}

pub fn Model.has_cancelled(self, legs: [Leg]) -> Bool { legs.any(leg => @cancelled.has(leg)) }

fn Model.may_hold(self, home: Int, party: Outsider, person: Person) -> Bool {
  match @kind(party) {
    :agency => @agencies[home] == party
    :partner => @legs(home, person).any(leg => leg.carrier == party.id)
    else => true
  }
}

// This and the next eight return whether the server should accept the request.
pub fn Model.book(edit self, agency: Outsider?, trips: [(Person, List<Leg>)]) -> Bool {
  is_valid = (agency.map(party => @kind(party)) else :agency) is :agency
    and Set.of(trips.map(trip => trip.0)).size == trips.size
    and trips.all(((person, legs)) => @are_free(person, legs))
    and not trips.any(((_, legs)) => @has_cancelled(legs))

  if not is_valid { return false }
  home = @agencies.size
  @agencies.push(agency)
  for (person, legs) in trips {
    @places.push(Place { home, person, contact: "{person}-contact", document: "{person}-document" })
    for leg in legs { @pairings.push(Pairing { home, person, leg }) }
  }

  true
}

pub fn Model.grant(
  edit self,
  home: Int,
  party: Outsider,
  people: [Person],
  legs: [Leg],
  rights: Rights,
) -> Bool {
  named = @pairings.filter(
    pairing => pairing.home == home and people.has(pairing.person) and legs.has(pairing.leg)
  )
  is_valid = Set.of(named.map(pairing => pairing.person)) == Set.of(people)
    and Set.of(named.map(pairing => pairing.leg)) == Set.of(legs)
    and people.all(person => @may_hold(home, party, person))

  if not is_valid { return false }
  for Pairing { person, leg, .. } in named {
    @grants.retain(held => (held.party, held.person, held.leg) != (party, person, leg))
    @grants.push(Grant { home, person, leg, party, rights })
  }

  true
}

pub fn Model.revoke(edit self, home: Int, party: Outsider, person: Person?, leg: Leg?) -> Bool {
  count = @grants.size
  @grants.retain(held => {
    (held.home, held.party, held.person, held.leg)
      != (home, party, person else held.person, leg else held.leg)
  })

  @grants.size < count
}

pub fn Model.split(edit self, from: Int, moving: [Person]) -> Bool {
  here = @people(from)
  if not moving.all(person => here.has(person)) or here.all(person => moving.has(person)) {
    return false
  }

  to = @agencies.size
  @agencies.push(@agencies[from])
  for edit place in @places {
    if place.home == from and moving.has(place.person) { place.home = to }
  }

  for edit pairing in @pairings {
    if pairing.home == from and moving.has(pairing.person) { pairing.home = to }
  }

  for edit held in @grants {
    if held.home == from and moving.has(held.person) { held.home = to }
  }

  true
}

pub fn Model.transfer(edit self, home: Int, to: Outsider) -> Bool {
  if @kind(to) is not :agency { return false }
  from = @agencies[home]
  for edit held in @grants {
    if held.home == home and from == held.party { held.party = to }
  }

  @agencies[home] = to
  true
}

// The party's key has been revoked.
pub fn Model.register_again(edit self, party: Outsider, kind: Kind) -> Bool {
  if kind == @kind(party) or @agencies.has(party) or @grants.any(held => held.party == party) {
    return false
  }

  @kinds[Int(party)] = kind
  true
}

pub fn Model.retime(edit self, leg: Leg, arrival_day: Int) -> Bool {
  stored = @arrival_days[Int(leg)]
  if arrival_day != stored and @today - min(stored, arrival_day) >= 3 { return false }
  if arrival_day != stored and @cancelled.has(leg) { return false }
  @arrival_days[Int(leg)] = arrival_day
  true
}

pub fn Model.cancel(edit self, leg: Leg) -> Bool {
  if @today - @arrival_days[Int(leg)] < 3 { @cancelled.add(leg) }
  @cancelled.has(leg)
}

pub fn Model.reroute(edit self, home: Int, named: List<Person>?, leg: Leg, onto: [Leg]) -> Bool {
  if @has_cancelled(onto) { return false }
  aboard = @people(home).filter(person => @legs(home, person).has(leg))
  people = named else aboard
  if people.is_empty() or not people.all(person => aboard.has(person) and @are_free(person, onto)) {
    return false
  }

  for person in Set.of(people) { @reroute_person(person, leg, onto) }
  @grants = @grants.filter(
    held => @is_booked(held.person, held.leg) and @may_hold(held.home, held.party, held.person)
  )
  true
}

// A flight's reroute is one reroute for each reservation, unless any traveler's own is refused.
pub fn Model.reroute_flight(edit self, leg: Leg, named: List<Person>?, onto: [Leg]) -> Outcome {
  if @has_cancelled(onto) { return :refused("flight_cancelled") }
  if named is none and @today - @arrival_days[Int(leg)] >= 3 { return :refused("flight_closed") }
  people = Person.all.filter(person => named?.has(person) else @is_booked(person, leg))
  if people.is_empty() or not people.all(person => @is_booked(person, leg)) {
    return :refused("not_booked")
  }

  stuck = people.filter(person => not @are_free(person, onto))
  if not stuck.is_empty() { return :blocked(stuck) }
  groups = List
    .filled_by(
      @agencies.size,
      home => (home, people.filter(person => @home_of(person, leg) == home)),
    )
    .filter(((_, group)) => not group.is_empty())
  for (home, group) in groups { expect @reroute(home, group, leg, onto) }
  :moved(groups)
}

fn Model.reroute_person(edit self, person: Person, leg: Leg, onto: [Leg]) {
  at = @pairings.find_where(pairing => pairing.person == person and pairing.leg == leg)
    else panic("they're aboard")
  Pairing { home, fare, .. } = @pairings.remove(at)
  carried = @grants.filter(held => held.person == person and held.leg == leg)
  for offset, new in onto {
    @pairings.insert(at + offset, Pairing { home, person, leg: new })
    if offset == 0 { @pairings[at].fare = fare }
    for held in carried {
      was_its_own = @kind(held.party) is :partner and held.party.id == leg.carrier
      if not was_its_own or held.party.id == new.carrier {
        @grants.push(Grant { ..held, leg: new })
      }
    }
  }
}

// This and the next return the status that the server should send.
pub fn Model.edit_details(
  edit self,
  home: Int,
  caller: Caller,
  person: Person,
  wanted: DetailsEdit,
) -> Int {
  if not @view(home, caller).any(shown => shown.id == person.name) { return 404 }
  held = @trip(home, person).filter_map(pairing => @rights(caller, pairing))
  is_allowed = (wanted.contact is none or held.any(rights => rights.contact is :change))
    and (wanted.document is none or held.any(rights => rights.document is :change))

  if caller is not :staff and not is_allowed { return 403 }
  for edit place in @places {
    if (place.home, place.person) != (home, person) { continue }
    if wanted.contact is some(contact) { place.contact = contact }
    if wanted.document is some(document) { place.document = document }
  }

  204
}

pub fn Model.edit_pairing(
  edit self,
  home: Int,
  caller: Caller,
  person: Person,
  leg: Leg,
  wanted: SegmentEdit,
) -> Int {
  at = @pairings.find_where(it => (it.home, it.person, it.leg) == (home, person, leg))
    else return 404
  held = @rights(caller, @pairings[at]) else return 404
  if wanted.seat is not none and held.seat is not :change { return 403 }
  if wanted.fare is not none and held.fare is not :change { return 403 }
  if wanted.seat is some(seat) { @pairings[at].seat = seat }
  if wanted.fare is some(fare) { @pairings[at].fare = fare }
  204
}

// Everyone who has a place on a reservation. Its code should change when one of them goes.
pub fn Model.insiders(self, home: Int) -> Set<Text> {
  var names = Set<Text>()
  if @agencies[home] is some(agency) { names.add("managed by {agency}") }
  for person in @people(home) { names.add(person.name) }
  for held in @grants_on(home) { names.add(held.party) }
  names
}

// Whether the party manages the reservation, or has any grant there, however old.
pub fn Model.involves(self, home: Int, party: Outsider) -> Bool {
  @agencies[home] == party or @grants.any(held => held.home == home and held.party == party)
}

pub fn Model.grants_on(self, home: Int) -> List<GrantView> {
  @grants.filter(held => held.home == home).map(held => GrantView {
    party: held.party.id,
    passenger: held.person.name,
    flight: held.leg.id,
    rights: held.rights,
  })
}

pub fn Leg.flight(self, arrival_day: Int) -> Flight {
  arrives = samples.today + 24h * arrival_day
  Flight { ..samples.flight(@id), departs: arrives - 8h, arrives }
}

pub fn Model.flight(self, leg: Leg) -> Flight { leg.flight(@arrival_days[Int(leg)]) }

fn Model.stage(self, caller: Caller, pairing: Pairing) -> Stage {
  var arrival = @arrival_days[Int(pairing.leg)]
  if caller is :party(party) and @kind(party) is :partner {
    own = @legs(pairing.home, pairing.person).filter(leg => leg.carrier == party.id)
    last = own.map(leg => @arrival_days[Int(leg)]).max()
      else panic("a partner with a grant has a flight")
    arrival = min(arrival, last)
  }

  days = @today - arrival
  if days < 0 {
    :active
  } else if days < 3 {
    :read_only
  } else if days < 90 {
    :records
  } else {
    :ended
  }
}

fn Model.rights(self, caller: Caller, pairing: Pairing) -> Rights? {
  given = match caller {
    :staff => return Rights { contact: :change, document: :change, seat: :change, fare: :change }
    :code => Rights { seat: :see }
    :party(party) => {
      key = (party, pairing.person, pairing.leg)
      (try @grants.first_where(held => (held.party, held.person, held.leg) == key)).rights
    }
  }

  (most_private, most_fare): (Level, Level) = match @stage(caller, pairing) {
    :active => (:change, :change)
    :read_only => (:see, :see)
    :records => (:hidden, :see)
    :ended => return none
  }

  Rights {
    contact: lower(given.contact, most_private),
    document: lower(given.document, most_private),
    seat: lower(given.seat, most_private),
    fare: lower(given.fare, most_fare),
  }
}

fn lower(one: Level, other: Level) -> Level { Level.all[min(Int(one), Int(other))] }

fn Model.view_of_pairing(self, caller: Caller, pairing: Pairing) -> SegmentView? {
  rights = try @rights(caller, pairing)
  SegmentView {
    id: pairing.leg.id,
    flight: @flight(pairing.leg),
    seat: if rights.seat is :hidden { none } else { pairing.seat },
    fare: if rights.fare is :hidden { none } else { pairing.fare },
    stage: @stage(caller, pairing),
    cancelled: @cancelled.has(pairing.leg),
    rights,
  }
}

// All that the caller should be shown of a reservation.
pub fn Model.view(self, home: Int, caller: Caller) -> List<PassengerView> {
  var shown = List<PassengerView>()
  for Place { person, contact, document, .. } in @places.filter(place => place.home == home) {
    flights = @trip(home, person).filter_map(pairing => @view_of_pairing(caller, pairing))
    var whole = PassengerView { id: person.name, name: "{person}-name", contact, document, flights }
    if caller is not :staff {
      if flights.is_empty() { continue }
      if flights.all(leg => leg.rights.contact is :hidden) { whole.contact = none }
      if flights.all(leg => leg.rights.document is :hidden) { whole.document = none }
    }

    shown.push(whole)
  }

  shown
}
