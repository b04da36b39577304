// Takes each step on both the server and the plain model, and compares what every caller then sees.
import json { Json }
import server/scenarios { Reply, TestClient, day, wait }
import ./desk { code_of, conflict_in, look_up, restart, staff, traveler }
import ./edits { DetailsEdit, SegmentEdit }
import ./flight_reroute { Blocked, Moved }
import ./ids { Id }
import ./manifest { Entry, Manifest }
import ./model { Caller, Leg, Model, Outsider, Person }
import ./party { Kind }
import ./passenger { Fare, Line, Seat }
import ./rights { Rights }
import ./view { CodeView, GrantView, ReservationView, StaffView }

pub type People = List<Person> where 1 <= it.size <= 3
pub type Legs = List<Leg> where 1 <= it.size <= 3
pub type FewLegs = List<Leg> where it.size <= 2
pub type Trips = List<(Person, Legs)> where 1 <= it.size <= 3
pub type DaysFromNow = Int where -91 <= it <= 91

pub table Pause | days: Int {
  short         | 1
  medium        | 3
  long          | 89
}

// What an edit sends for one part.
pub type Sent = value | null | left_out

fn field<T: Owned>(sent: Sent, take value: T) -> T?? {
  match sent {
    :value => some(some(value))
    :null => some(none)
    :left_out => none
  }
}

// A request about one reservation. An edit that has no party is staff's.
pub type Action =
  | grant(Outsider, People, Legs, Rights)
  | revoke(Outsider, Person?, Leg?)
  | split(People)
  | reroute(People?, Leg, FewLegs)
  | remove_flights(Person)  // Drawn reroutes seldom remove all of someone's flights.
  | transfer(Outsider)
  | replace_code
  | edit_details(Outsider?, Person, Sent, Sent)
  | edit_pairing(Outsider?, Person, Leg, Sent, Sent)

pub type Step =
  | act(u8, Action)  // The reservation's number wraps around.
  | book(Outsider?, Trips)
  | retime(Leg, DaysFromNow)
  | cancel(Leg)
  | reroute_flight(People?, Leg, FewLegs)
  | dismiss(Outsider)  // Drawn revocations seldom take all of a party's grants.
  | register_again(Outsider, Kind)
  | pause(Pause)
  | crash

// A code that the server replaced by itself today, in a step that began and ended at these times.
data OldCode { home: Int, code: Text, began: Moment, ended: Moment }

// The server, and the model that it should agree with.
pub type Comparison {
  pub readonly expected: Model = Model(),
  clients: List<TestClient>,  // by Outsider
  ids: List<Text> = [],       // by the model's number for the reservation
  not_found: Text,            // the body for a reservation that was never made
  old_codes: List<OldCode> = [],
  retired_codes: List<Text> = [],
  retired_clients: List<TestClient> = [],
  edit_count: Int = 0,  // so that each edit sends new values
}

// Everyone starts with every grant that they may hold, and every pairing with a seat and a fare, so
// that each step has some to carry.
pub fn Comparison.new() -> Comparison {
  desk.record_flights(Leg.all.map(leg => leg.id))
  var both = Comparison {
    clients: Outsider.all.map(party => desk.register(party.id, party.first_kind.name)),
    not_found: staff().get("/reservations/missing").body,
  }

  trips: List<(Person, List<Leg>)> = [
    (:ann, [:home_1, :lh_2]),
    (:bo, [:lh_2, :ua_3, :home_95]),
    (:cy, [:home_1]),
  ]
  both.book(:globe, trips)
  for (person, legs) in trips {
    for party in Outsider.all { both.act(0, :grant(party, [person], legs, desk.everything)) }
    for leg in legs {
      both.act(0, :edit_pairing(none, person, leg, :value, :value))
    }
  }

  both
}

fn Comparison.path(self, home: Int) -> Text { "/reservations/{@ids[home]}" }

fn Comparison.client(self, party: Outsider?) -> TestClient {
  if party is some(outsider) { @clients[Int(outsider)] } else { staff() }
}

fn caller_for(party: Outsider?) -> Caller {
  if party is some(outsider) { :party(outsider) } else { :staff }
}

fn names(people: [Person]) -> List<Text> { people.map(person => "{person}") }
fn flight_ids(legs: [Leg]) -> List<Text> { legs.map(leg => "{leg.id}") }

// A refusal has the same body whatever it hides.
fn Comparison.check_status(self, reply: Reply, status: Int) {
  expect reply.status() == status
  if status == 404 { expect reply.body == @not_found }

  if status == 403 {
    expect reply.body == `{"error":"not_allowed","message":"You may not change that now."}`
  }
}

fn Comparison.book(edit self, agency: Outsider?, trips: [(Person, List<Leg>)]) {
  travelers = trips.map(((person, legs)) => traveler(person.name, flight_ids(legs)))
  reply = if agency is some(party) {
    desk.book_through(party.id, travelers)
  } else {
    desk.book(travelers)
  }

  expect reply.status() == if @expected.book(agency, trips) { 201 } else { 409 }
  if reply.status() == 201 { @ids.push(reply.text_at("id")) }
}

fn Comparison.act(edit self, home: Int, action: Action) {
  path = @path(home)
  match action {
    :grant(party, people, legs, rights) => {
      reply = desk.grant(path, party.id, names(people), flight_ids(legs), rights)
      is_valid = @expected.grant(home, party, people, legs, rights)
      @check_staff_reply(home, reply, is_valid)
    }
    :revoke(party, person, leg) => {
      var terms = List<Text>()
      if person is some(only) { terms.push("passenger={only}") }
      if leg is some(only) { terms.push("flight={only.id}") }
      reply = staff().delete("{path}/grants/{party.id}?{terms.join("&")}")
      is_valid = @expected.revoke(home, party, person, leg)
      @check_staff_reply(home, reply, is_valid)
    }
    :split(people) => {
      reply = desk.split(path, names(people))
      expect reply.status() == if @expected.split(home, people) { 201 } else { 409 }
      if reply.status() == 201 {
        @ids.push(reply.text_at("moved.id"))
        @check_staff_view(home, reply.json_at("stayed"))
        @check_staff_view(@ids.size - 1, reply.json_at("moved"))
      }
    }
    :reroute(people, leg, onto) => {
      var body = json.object().put("flight", leg.id).put("replacements", flight_ids(onto))
      if people is some(named) { body = body.put("passengers", names(named)) }
      reply = staff().post("{path}/reroute", body.finish())
      is_valid = @expected.reroute(home, people, leg, onto)
      @check_staff_reply(home, reply, is_valid)
    }
    :remove_flights(person) => {
      for leg in @expected.legs(home, person) { @act(home, :reroute([person], leg, [])) }
    }
    :transfer(party) => {
      is_valid = @expected.transfer(home, party)
      @check_staff_reply(home, desk.transfer(path, party.id), is_valid)
    }
    :replace_code => @check_staff_reply(home, staff().post("{path}/code", ""), true)
    :edit_details(party, person, :left_out, :left_out) => {
      @check_status(@client(party).patch("{path}/passengers/{person}", `{}`), 400)
    }
    :edit_details(party, person, contact, document) => {
      @edit_count += 1
      wanted = DetailsEdit {
        contact: field(contact, Line("contact {@edit_count}")),
        document: field(document, Line("document {@edit_count}")),
      }

      reply = @client(party).patch("{path}/passengers/{person}", json.encode(wanted))
      @check_status(reply, @expected.edit_details(home, caller_for(party), person, wanted))
    }
    :edit_pairing(party, person, leg, :left_out, :left_out) => {
      target = "{path}/passengers/{person}/flights/{leg.id}"
      @check_status(@client(party).patch(target, `{}`), 400)
    }
    :edit_pairing(party, person, leg, seat, fare) => {
      @edit_count += 1
      wanted = SegmentEdit {
        seat: field(seat, Seat("{@edit_count}A")),
        fare: field(fare, Fare { amount: @edit_count, currency: "EUR" }),
      }

      target = "{path}/passengers/{person}/flights/{leg.id}"
      reply = @client(party).patch(target, json.encode(wanted))
      @check_status(reply, @expected.edit_pairing(home, caller_for(party), person, leg, wanted))
    }
  }
}

fn Comparison.codes(self) -> List<Text> { List.filled_by(@ids.size, home => code_of(@path(home))) }

fn Comparison.retire_old_codes(edit self, home: Int) {
  for replaced in @old_codes {
    if replaced.home == home { @retired_codes.push(replaced.code) }
  }

  @old_codes.retain(replaced => replaced.home != home)
}

fn Comparison.reroute_flight(edit self, named: List<Person>?, leg: Leg, onto: [Leg]) {
  old_codes = @codes()
  reply = desk.reroute_flight(leg.id, flight_ids(onto), named.map(people => names(people)))
  outcome = @expected.reroute_flight(leg, named, onto)
  expect reply.status() == if outcome is :moved(_) { 200 } else { 409 }
  match outcome {
    :refused(code) => expect conflict_in(reply) == code
    :blocked(people) => {
      blocked = people.map(person => Blocked {
        reservation: @ids[@expected.home_of(person, leg) else panic("they're aboard")],
        passenger: person.name,
        reason: "already_booked",  // Five flights are never too many.
      })

      expect reply.json_at("blocked") == json.encode(blocked)
    }
    :moved(groups) => {
      codes = @codes()
      moved = groups.map(((home, people)) => Moved {
        id: @ids[home],
        passengers: people.map(person => Id(person.name)),
        new_code: if codes[home] == old_codes[home] { none } else { codes[home] },
      })

      expect reply.body == json.object().put("reservations", moved).finish()
    }
  }
}

// Staff try it while the party's key works, and again once that's revoked. It ends with a new key.
fn Comparison.register_again(edit self, party: Outsider, kind: Kind) {
  is_well_formed = kind is not :partner or party is :lh | :ua
  refusal = if is_well_formed { 409 } else { 400 }
  expect desk.post_party(party.id, kind.name).status() == refusal
  desk.revoke_key(party.id)
  @retired_clients.push(@client(party))

  reply = desk.post_party(party.id, kind.name)
  is_valid = is_well_formed and @expected.register_again(party, kind)
  expect reply.status() == if is_valid { 201 } else { refusal }
  issued = if is_valid { reply } else { staff().post("/parties/{party.id}/key", "") }
  @clients[Int(party)] = desk.key_holder(party.id, issued)
}

fn Comparison.apply(edit self, step: Step) {
  match step {
    :act(number, action) => @act(Int(number) % @ids.size, action)
    :book(agency, trips) => @book(agency, trips.map(((person, legs)) => (person, copy legs[..])))
    :retime(leg, days) => {
      arrival_day = @expected.today + days
      reply = desk.put_flight(leg.id, leg.flight(arrival_day))
      expect reply.status() == if @expected.retime(leg, arrival_day) { 200 } else { 409 }
    }
    :cancel(leg) => {
      reply = desk.cancel(leg.id)
      if @expected.cancel(leg) {
        @check_manifest(none, leg, reply)
      } else {
        @check_status(reply, 409)
      }
    }
    :reroute_flight(people, leg, onto) => @reroute_flight(people, leg, onto)
    :dismiss(party) => {
      for home in 0..@ids.size { @act(home, :revoke(party, none, none)) }
    }
    :register_again(party, kind) => @register_again(party, kind)
    :pause(length) => {
      wait(day * length.days)
      @expected.today += length.days
      for home in 0..@ids.size { @retire_old_codes(home) }
    }
    :crash => restart()
  }
}

fn Comparison.check_staff_reply(self, home: Int, reply: Reply, is_valid: Bool) {
  expect reply.status() == if is_valid { 200 } else { 409 }
  if is_valid { @check_staff_view(home, reply.body) }
}

fn in_order(grants: [GrantView]) -> List<Text> { grants.map(held => json.encode(held)).sorted() }

fn Comparison.check_staff_view(self, home: Int, body: Str) {
  shown = json.decode<StaffView>(body)
  expect shown.id == @ids[home]
  expect shown.agency == @expected.agencies[home].map(agency => "{agency.id}")
  expect shown.passengers == @expected.view(home, :staff)
  expect in_order(shown.grants) == in_order(@expected.grants_on(home))
}

// This compares whole bodies, so that nothing more can be in them.
fn Comparison.check_view(self, home: Int, party: Outsider) {
  (passengers, reply) = (@expected.view(home, :party(party)), @client(party).get(@path(home)))
  if passengers.is_empty() { return @check_status(reply, 404) }
  expect reply.status() == 200
  expect reply.body == json.encode(ReservationView { id: @ids[home], passengers })
}

fn Comparison.check_lookup(self, home: Int, code: Str, replaced: OldCode?) {
  (passengers, reply) = (@expected.view(home, :code), look_up(code))
  if passengers.is_empty() { return @check_status(reply, 404) }
  expect reply.status() == 200
  code_expires = json.decode<CodeView>(reply.body).code_expires
  if replaced is some(step) {
    expect code_expires is some(end) and step.began.round_down(1ms) <= end - day <= step.ended
  } else {
    expect code_expires is none
  }

  expect reply.body == json.encode(CodeView { id: @ids[home], code_expires, passengers })
}

data Named { id: Text, name: Text }
data Summary is Json { id: Text, passengers: List<Named> }

// Reads the list two at a time. A `next` on its last page would give a hidden reservation away.
fn Comparison.check_list(self, party: Outsider?, about: Outsider? = none) {
  query = if about is some(sought) { "party={sought.id}&limit=2" } else { "limit=2" }
  var left = List<Summary>(), cursor = ""
  for home, id in @ids {
    if about is some(sought) and not @expected.involves(home, sought) { continue }
    passengers =
      @expected.view(home, caller_for(party)).map(shown => Named { id: shown.id, name: shown.name })
    if not passengers.is_empty() { left.push(Summary { id, passengers }) }
  }

  while left.size > 2 {
    page = @client(party).get("/reservations?{query}&from={cursor}")
    expect page.json_at("reservations") == json.encode(left[..2])
    cursor = page.text_at("next")
    left.remove_range(0, 2)
  }

  last = @client(party).get("/reservations?{query}&from={cursor}")
  expect last.body == json.object().put("reservations", left).finish()
}

// A flight's list has what the caller's views of all the reservations have of that flight.
fn Comparison.check_manifest(self, party: Outsider?, leg: Leg, reply: Reply) {
  var passengers = List<Entry>()
  for person in Person.all {
    home = @expected.home_of(person, leg) else continue
    whole = @expected.view(home, caller_for(party))
    shown = whole.first_where(listed => listed.id == person.name) else continue
    pairing = shown.flights.first_where(listed => listed.id == leg.id) else continue
    passengers.push(Entry {
      reservation: @ids[home],
      id: shown.id,
      name: shown.name,
      contact: shown.contact,
      document: shown.document,
      seat: pairing.seat,
      fare: pairing.fare,
      stage: pairing.stage,
      rights: pairing.rights,
    })
  }

  if passengers.is_empty() and party is not none { return @check_status(reply, 404) }
  expect reply.status() == 200
  (flight, cancelled) = (@expected.flight(leg), @expected.cancelled.has(leg))
  expect reply.body == json.encode(Manifest { id: leg.id, flight, cancelled, passengers })
}

fn Comparison.check_lists(self, party: Outsider?) {
  @check_list(party)
  for leg in Leg.all {
    @check_manifest(party, leg, @client(party).get("/flights/{leg.id}"))
  }
}

fn Comparison.check_views(self) {
  for client in @retired_clients { expect client.get("/me").status() == 401 }
  for code in @retired_codes { @check_status(look_up(code), 404) }
  for replaced in @old_codes { @check_lookup(replaced.home, replaced.code, replaced) }
  for home in 0..@ids.size {
    whole = staff().get(@path(home))
    @check_staff_view(home, whole.body)
    @check_lookup(home, whole.text_at("code"), none)
    for party in Outsider.all { @check_view(home, party) }
  }

  @check_lists(none)
  for party in Outsider.all {
    @check_lists(party)
    @check_list(none, about: party)
  }
}

pub fn Comparison.take_step(edit self, step: Step) {
  (earlier, codes, began) = (@expected, @codes(), Clock.now())
  @apply(step)
  ended = Clock.now()
  for home, code in codes {
    was_asked = step is :act(number, :replace_code) and Int(number) % codes.size == home
    is_kept = not was_asked and @expected.insiders(home).has_all(earlier.insiders(home))
    expect (code_of(@path(home)) == code) == is_kept
    if not is_kept { @old_codes.push(OldCode { home, code, began, ended }) }
    lost_agency = earlier.agencies[home] is some(agency) and @expected.agencies[home] != agency
    if was_asked or lost_agency { @retire_old_codes(home) }
  }

  @check_views()
}
