// A slow, plain model of the service, written from README.md. It keeps flat lists of pairings and
// grants, and calls nothing of the server's. main.tests compares the two.

pub type Person = ann | bo | cy

pub table Leg | id: Str | carrier: Str | arrival_day: Int {
  home_1      | "ZZ1"   | "ZZ"         | 1
  lh_2        | "LH2"   | "LH"         | 2
  ua_3        | "UA3"   | "UA"         | 3
  lh_6        | "LH6"   | "LH"         | 6
  home_95     | "ZZ95"  | "ZZ"         | 95
}

pub table Outsider | id: Str  | kind: Str {
  globe            | "globe"  | "agency"
  rival            | "rival"  | "agency"
  acme             | "acme"   | "employer"
  friend           | "friend" | "companion"
  lh               | "LH"     | "partner"
  ua               | "UA"     | "partner"
}

// Grants differ only in whether they let the party change the passenger's document.
data Grant { party: Outsider, person: Person, leg: Leg, has_document: Bool }

// Reservations are numbered from 0, in the order that they were made.
pub type Model {
  pub readonly agencies: List<Outsider> = [:globe],  // by reservation
  homes: List<Int> = [0, 0, 0],                      // each person's reservation
  pairings: List<(Person, Leg)> = [
    (:ann, :home_1),
    (:ann, :lh_2),
    (:bo, :lh_2),
    (:bo, :ua_3),
    (:bo, :home_95),
    (:cy, :home_1),
  ],
  grants: List<Grant> = [],
  pub today: Int = 0,
}

pub fn Model.new() -> Model { Model {} }

pub fn Model.home(self, person: Person) -> Int { @homes[Int(person)] }

pub fn Model.legs(self, person: Person) -> List<Leg> {
  Leg.all.filter(leg => @pairings.has((person, leg)))
}

fn Model.may_hold(self, party: Outsider, person: Person) -> Bool {
  match party.kind {
    "agency" => @agencies[@home(person)] == party
    "partner" => @legs(person).any(leg => leg.carrier == party.id)
    else => true
  }
}

// This and the next three return whether the server should accept the request.
pub fn Model.grant(
  edit self,
  party: Outsider,
  person: Person,
  leg: Leg,
  has_document: Bool,
) -> Bool {
  if not @pairings.has((person, leg)) or not @may_hold(party, person) { return false }
  @grants.retain(held => (held.party, held.person, held.leg) != (party, person, leg))
  @grants.push(Grant { party, person, leg, has_document })
  true
}

pub fn Model.revoke(edit self, party: Outsider, person: Person) -> Bool {
  count = @grants.size
  @grants.retain(held => (held.party, held.person) != (party, person))
  @grants.size < count
}

pub fn Model.split(edit self, from: Int, moving: [Person]) -> Bool {
  here = Person.all.filter(person => @home(person) == from)
  if not moving.all(person => here.has(person)) or here.all(person => moving.has(person)) {
    return false
  }

  for person in moving { @homes[Int(person)] = @agencies.size }
  @agencies.push(@agencies[from])
  true
}

pub fn Model.reroute(edit self, person: Person, leg: Leg, onto: [Leg]) -> Bool {
  is_repeat = onto.any(new => @pairings.has((person, new)) or onto.count(other => other == new) > 1)
  if is_repeat or not @pairings.has((person, leg)) { return false }
  carried = @grants.filter(held => held.person == person and held.leg == leg)
  @pairings.retain(pairing => pairing != (person, leg))
  for new in onto {
    @pairings.push((person, new))
    for held in carried {
      if held.party.id != leg.carrier or held.party.id == new.carrier {
        @grants.push(Grant { ..held, leg: new })
      }
    }
  }

  @grants = @grants.filter(
    held => @pairings.has((held.person, held.leg)) and @may_hold(held.party, held.person)
  )
  true
}

pub fn Model.transfer(edit self, home: Int, to: Outsider) {
  @grants = @grants.map(held => {
    if @home(held.person) == home and held.party == @agencies[home] {
      Grant { ..held, party: to }
    } else {
      held
    }
  })

  @agencies[home] = to
}

// Everyone who has a place on a reservation. Its code should change when one of them goes.
pub fn Model.insiders(self, home: Int) -> Set<Text> {
  var names = Set<Text>()
  names.add("managed by {@agencies[home]}")
  for person in Person.all {
    if @home(person) == home { names.add(person.name) }
  }

  for held in @grants {
    if @home(held.person) == home { names.add(held.party.id) }
  }

  names
}

// The party's grants whose flights, and a partner's own, have been over for fewer days than this.
fn Model.grants_within(self, days: Int, party: Outsider) -> List<Grant> {
  @grants.filter(held => {
    recent = @legs(held.person).filter(leg => @today < leg.arrival_day + days)
    held.party == party
      and recent.has(held.leg)
      and (party.kind != "partner" or recent.any(leg => leg.carrier == party.id))
  })
}

pub fn Model.seen_by(self, party: Outsider, home: Int) -> List<Text> {
  @grants_within(90, party)
    .filter(held => @home(held.person) == home)
    .map(held => "{held.person}/{held.leg.id}")
}

pub fn Model.seen_by_code(self, home: Int) -> List<Text> {
  @pairings
    .filter(((person, leg)) => @home(person) == home and @today < leg.arrival_day + 90)
    .map(((person, leg)) => "{person}/{leg.id}")
}

// Staff see everyone, in the order that they were booked.
pub fn Model.seen_by_staff(self, home: Int) -> List<Person> {
  Person.all.filter(person => @home(person) == home)
}

pub fn Model.sees_document(self, party: Outsider, person: Person) -> Bool {
  @grants_within(3, party).any(held => held.person == person and held.has_document)
}

pub fn Model.changes_document(self, party: Outsider, person: Person) -> Bool {
  @grants_within(0, party).any(held => held.person == person and held.has_document)
}
