// Takes each step on both the server and the plain model, and compares what every caller then sees.
import json
import server/scenarios { Reply, TestClient, day, kill, start, wait }
import ./desk { code_of, look_up, pairings, staff, traveler, travelers_in }
import ./model { Leg, Model, Outsider, Person }
import ./rights { Rights }

pub type FewLegs = List<Leg> where it.size <= 2

pub table Pause | days: Int {
  short         | 1
  medium        | 3
  long          | 89
}

pub type Step =
  | grant(Outsider, Person, Leg, Bool)
  | revoke(Outsider, Person)
  | split(Person, Person)
  | reroute(Person, Leg, FewLegs)
  | cancel_trip(Person)  // Drawn reroutes seldom remove all of someone's flights.
  | transfer(Person, Bool)
  | change_document(Outsider, Person)
  | pause(Pause)
  | crash

// The server, and the model that it should agree with.
pub type Comparison {
  expected: Model = Model(),
  clients: List<TestClient>,  // by Outsider
  paths: List<Text>,          // by the model's number for the reservation
  retired_codes: List<Text> = [],
}

// Everyone starts with every grant that they may hold, so that each step has some to carry.
pub fn Comparison.new() -> Comparison {
  desk.record_flights(Leg.all.map(leg => leg.id))
  clients = Outsider.all.map(party => desk.register(party.id, party.kind))
  travelers =
    Person.all.map(person => traveler(person.name, Model().legs(person).map(leg => "{leg.id}")))
  var both = Comparison { clients, paths: [desk.path_of(desk.book_through("globe", travelers))] }
  for party in Outsider.all {
    for person in Person.all {
      for leg in Model().legs(person) { both.apply(:grant(party, person, leg, true)) }
    }
  }

  both
}

fn Comparison.path(self, person: Person) -> Text { @paths[@expected.home(person)] }

fn Comparison.apply(edit self, step: Step) {
  match step {
    :grant(party, person, leg, has_document) => {
      given = Rights { document: if has_document { :change } else { :hidden } }
      reply = desk.grant(@path(person), party.id, [person.name], [leg.id], given)
      expect reply.status()
        == if @expected.grant(party, person, leg, has_document) { 200 } else { 409 }
    }
    :revoke(party, person) => {
      reply = staff().delete("{@path(person)}/grants/{party.id}?passenger={person}")
      expect reply.status() == if @expected.revoke(party, person) { 200 } else { 409 }
    }
    :split(first, second) => {
      reply = desk.split(@path(first), [first.name, second.name])
      is_split = @expected.split(@expected.home(first), [first, second])
      expect reply.status() == if is_split { 201 } else { 409 }
      if is_split { @paths.push("/reservations/{reply.text_at("moved.id")}") }
    }
    :reroute(person, leg, onto) => {
      body = json.object()
        .put("flight", leg.id)
        .put("replacements", onto.map(new => "{new.id}"))
        .put("passengers", List.filled(1, "{person}"))
      reply = staff().post("{@path(person)}/reroute", body.finish())
      expect reply.status() == if @expected.reroute(person, leg, onto) { 200 } else { 409 }
    }
    :cancel_trip(person) => {
      for leg in @expected.legs(person) { @apply(:reroute(person, leg, [])) }
    }
    :transfer(person, to_rival) => {
      agency: Outsider = if to_rival { :rival } else { :globe }
      expect desk.transfer(@path(person), agency.id).status() == 200
      @expected.transfer(@expected.home(person), agency)
    }
    :change_document(party, person) => {
      body = json.object().put("document", "new-{person}-document").finish()
      reply = @clients[Int(party)].patch("{@path(person)}/passengers/{person}", body)
      is_visible =
        @expected.seen_by(party, @expected.home(person)).any(seen => seen.starts_with(person.name))
      refusal = if is_visible { 403 } else { 404 }
      expect reply.status() == if @expected.changes_document(party, person) { 204 } else { refusal }
    }
    :pause(length) => {
      wait(day * length.days)
      @expected.today += length.days
    }
    :crash => {
      kill()
      start([])
    }
  }
}

fn expect_shows(reply: Reply, expected: List<Text>) {
  shown = pairings(reply).words().map(word => "{word}").sorted()
  expect shown.join(" ") == if expected.is_empty() { "404" } else { expected.sorted().join(" ") }
  if reply.status() == 200 {
    people = Person.all.filter(person => expected.any(seen => seen.starts_with("{person}/")))
    expect travelers_in(reply) == people.map(person => person.name).join(" ")
  }
}

fn Comparison.check_staff_views(self) {
  listed = staff().get("/reservations")
  expect listed.int_at("reservations.size") == @paths.size
  for home, path in @paths {
    (people, reply) = (@expected.seen_by_staff(home), staff().get(path))
    expect travelers_in(reply) == people.map(person => person.name).join(" ")
    expect listed.int_at("reservations.{home}.passengers.size") == people.size
    for at, person in people {
      expect listed.text_at("reservations.{home}.passengers.{at}.id") == person.name
      expect reply.contains("{person}-contact") and reply.contains("{person}-document")
      expect reply.int_at("passengers.{at}.flights.size") == @expected.legs(person).size
    }
  }
}

fn Comparison.check_views(self) {
  for code in @retired_codes { expect look_up(code).status() == 404 }
  for home, path in @paths {
    expect_shows(look_up(code_of(path)), @expected.seen_by_code(home))
    for party in Outsider.all {
      reply = @clients[Int(party)].get(path)
      expect_shows(reply, @expected.seen_by(party, home))
      for person in Person.all {
        is_shown = @expected.home(person) == home and @expected.sees_document(party, person)
        expect reply.contains("{person}-document") == is_shown
      }
    }
  }
}

pub fn Comparison.take_step(edit self, step: Step) {
  (earlier, codes) = (@expected, @paths.map(path => code_of(path)))
  @apply(step)
  for home, code in codes {
    is_kept = @expected.insiders(home).has_all(earlier.insiders(home))
    expect (code_of(@paths[home]) == code) == is_kept
    if not is_kept { @retired_codes.push(code) }
  }

  @check_views()
  @check_staff_views()
}
