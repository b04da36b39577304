// These tests run the real server on a simulated network, disk and clock.
import json
import random
import server/access_test { Customer }
import server/request_search
import server/scenarios { Reply, TestClient, anonymous, day, set_disk_fault, wait }
import server/two_worlds
import ./comparison { Comparison, Step }
import ./desk {
  aboard, code_of, conflict_in, look_up, pairings, restart, staff, traveler, travelers_in,
  with_server,
}
import ./flight { Flight }
import ./likely
import ./rights { Rights }
import ./samples
import ./scenes/set_ups { book_pair }

with scenarios

test "a party signs in with its latest key, until that's revoked" {
  with_server(() => {
    first = desk.register("globe", "agency")
    expect first.get("/me").body == `{"id":"globe","kind":"agency"}`
    second = desk.key_holder("globe", staff().post("/parties/globe/key", ""))
    expect first.get("/me").status() == 401
    expect second.get("/me").status() == 200
    expect staff().delete("/parties/globe/key").status() == 204
    expect second.get("/me").status() == 401
  })
}

test "only staff register parties, each id once, and a partner by its carrier code" {
  with_server(() => {
    agency = desk.register("globe", "agency")
    expect agency.post("/parties", `{"id":"LH","kind":"partner"}`).status() == 403
    expect conflict_in(desk.post_party("globe", "employer")) == "party_exists"
    expect staff().post("/parties", `{"id":"lufthansa","kind":"partner"}`).status() == 400
    expect staff().post("/parties/nobody/key", "").status() == 404
  })
}

test "each party sees only the pairings and the parts that it was granted" {
  with_server(() => {
    trip = desk.set_up_trip()
    expect pairings(trip.agency.get(trip.path)) == "ann/ZZ1 ann/LH9 bo/ZZ1 bo/ZZ9"
    expect pairings(trip.employer.get(trip.path)) == "ann/ZZ1 ann/LH9"
    expect pairings(trip.companion.get(trip.path)) == "bo/ZZ1 bo/ZZ9"
    expect not trip.employer.get(trip.path).contains("ann-document")

    shown = trip.partner.get(trip.path)
    expect shown.contains("ann-document")
    for secret in ["ann-contact", "bo-name", "globe", "acme"] { expect not shown.contains(secret) }

    rival = desk.register("rival", "agency")
    expect rival.get(trip.path).status() == 404
    expect rival.get(trip.path).body == rival.get("/reservations/missing").body
  })
}

test "a caller's list has only what they may see, a page at a time" {
  with_server(() => {
    trip = desk.set_up_trip()
    _ = desk.book([traveler("di", ["ZZ1"])])
    listed = trip.companion.get("/reservations")
    expect listed.int_at("reservations.size") == 1
    expect listed.json_at("reservations.0.passengers") == `[{"id":"bo","name":"bo-name"}]`

    first = staff().get("/reservations?limit=1")
    expect first.contains("ann-name") and not first.contains("di-name")
    expect staff().get("/reservations?limit=1&from={first.text_at("next")}").contains("di-name")
  })
}

test "a member of staff isn't taken for a party, whatever their name" {
  name = each("acme", "party:acme", "party:nobody")
  tokens = json.object().put("a-long-token-for-the-desk", name).finish()
  scenarios.run(main, settings: ["STAFF_TOKENS={tokens}"], () => {
    _ = desk.set_up_trip()
    _ = desk.book([traveler("di", ["ZZ1"])])
    expect staff().get("/reservations").int_at("reservations.size") == 2
    expect aboard(staff(), "ZZ1") == "ann bo di"
    expect staff().get("/me").status() == 404
  })
}

test "rights fade in stages, counted from the latest reported arrival" {
  with_server(() => {
    trip = desk.set_up_trip()
    _ = desk.put_flight("LH9", Flight { ..samples.flight("LH10"), number: "9" })
    wait(day * 9)
    expect trip.partner.get(trip.path).text_at("passengers.0.flights.1.stage") == "active"
    wait(day)
    expect trip.partner.get(trip.path).text_at("passengers.0.flights.1.stage") == "read_only"
    expect trip.partner.get(trip.path).contains("ann-document")
    wait(day * 3)
    expect trip.partner.get(trip.path).text_at("passengers.0.flights.1.stage") == "records"
    expect not trip.partner.get(trip.path).contains("ann-document")
    wait(day * 86)
    expect pairings(trip.partner.get(trip.path)) == "ann/LH9"
    wait(day)
    expect trip.partner.get(trip.path).status() == 404
    expect trip.agency.get("/reservations").int_at("reservations.size") == 0
    expect staff().get(trip.path).contains("ann-document")
  })
}

test "a party changes only the parts that it may, and a refused edit changes nothing" {
  with_server(() => {
    trip = desk.set_up_trip()
    (ann, seat) = ("{trip.path}/passengers/ann", `{"seat":"12A"}`)
    both = `{"seat":"30C","fare":{"amount":45678,"currency":"EUR"}}`
    expect trip.partner.patch("{ann}/flights/LH9", seat).status() == 204
    expect trip.partner.patch("{ann}/flights/LH9", both).status() == 403
    expect trip.partner.patch("{ann}/flights/ZZ1", seat).status() == 403
    expect trip.partner.patch(ann, `{"document":null}`).status() == 403
    expect trip.companion.patch("{ann}/flights/ZZ1", seat).status() == 404
    expect trip.companion.patch(ann, `{"contact":null}`).status() == 404
    expect trip.agency.get(trip.path).text_at("passengers.0.flights.1.seat") == "12A"

    expect trip.agency.patch("{ann}/flights/LH9", both).status() == 204
    expect trip.employer.get(trip.path).int_at("passengers.0.flights.1.fare.amount") == 45678
    expect not trip.employer.get(trip.path).body.contains("30C")
    expect not trip.partner.get(trip.path).body.contains("EUR")

    expect trip.agency.patch(ann, `{"contact":null}`).status() == 204
    expect not staff().get(trip.path).contains("ann-contact")
    expect staff().get(trip.path).contains("ann-document")
  })
}

test "nothing is written for a party that may change nothing, or an edit that changes nothing" {
  with_server(() => {
    trip = desk.set_up_trip()
    set_disk_fault(:full, optional: true)  // so that any write is a 507
    employer = trip.employer.with_header("idempotency-key", "1")
    for (target, unchanged) in [
      ("ann", `{"contact":"ann-contact"}`),
      ("ann/flights/LH9", `{"fare":null}`),
    ] {
      path = "{trip.path}/passengers/{target}"
      expect employer.patch(path, `{}`).status() == 400
      expect employer.patch(path, unchanged).status() == 403
      expect trip.agency.patch(path, unchanged).status() == 204
    }
  })
}

test "an edit with no field is refused, whoever sends it and whatever is stored" {
  with_server(() => {
    trip = desk.set_up_trip()
    (ann, missing) = ("{trip.path}/passengers/ann", "/reservations/missing/passengers/ann")
    expect desk.grant(trip.path, "acme", ["ann"], ["LH9"], Rights { contact: :change }).status()
      == 200
    for target in [ann, "{ann}/flights/LH9", "{missing}", "{missing}/flights/LH9"] {
      for client in [trip.employer, trip.partner, trip.companion, staff()] {
        expect client.patch(target, `{}`).status() == 400
        expect client.with_header("idempotency-key", "1").patch(target, `{}`).status() == 400
      }

      expect anonymous().patch(target, `{}`).status() == 401
    }

    // A null is a field, and the refusals stored nothing under their key.
    expect trip.employer.with_header("idempotency-key", "1").patch(ann, `{"contact":null}`).status()
      == 204
    expect trip.partner.patch("{ann}/flights/LH9", `{"seat":null}`).status() == 204
  })
}

test "only staff can change a flight that's over" {
  with_server(() => {
    trip = desk.set_up_trip()
    (legs, seat) = ("{trip.path}/passengers/bo/flights", `{"seat":"12A"}`)
    wait(day)
    expect trip.companion.patch("{legs}/ZZ1", seat).status() == 403
    expect trip.companion.patch("{legs}/ZZ9", seat).status() == 204
    expect staff().patch("{legs}/ZZ1", seat).status() == 204
  })
}

test "a lookup code shows the itinerary and nothing private, until it's replaced or has faded" {
  with_server(() => {
    path = desk.set_up_trip().path
    first = code_of(path)
    shown = look_up(first.lower_ascii())
    expect pairings(shown) == "ann/ZZ1 ann/LH9 bo/ZZ1 bo/ZZ9"
    for secret in ["ann-contact", "ann-document", "acme"] { expect not shown.contains(secret) }

    second = staff().post("{path}/code", "").text_at("code")
    expect look_up(first).status() == 404
    expect look_up(first).body == look_up("").body
    wait(day * 91)
    expect pairings(look_up(second)) == "ann/LH9 bo/ZZ9"
    wait(day * 8)
    expect look_up(second).status() == 404
  })
}

test "guessing at codes is slowed down" {
  with_server(() => {
    for i in 0..600 { expect look_up("GUESS{i}").status() == 404 }
    expect look_up("ONEMORE").status() == 429
  })
}

test "behind a proxy, someone who guesses at codes doesn't lock the travelers out" {
  scenarios.run(main, settings: [desk.staff_setting, "STET_BEHIND_PROXY=https"], () => {
    body = json.object().put("code", code_of(desk.set_up_trip().path)).finish()
    guesser = anonymous().with_header("x-forwarded-for", "203.0.113.1")
    ann = anonymous().with_header("x-forwarded-for", "198.51.100.1")
    for _ in 0..600 {
      expect guesser.post("/lookup", `{"code":"GUESS"}`).status() == 404
    }

    expect guesser.post("/lookup", body).status() == 429
    expect ann.post("/lookup", body).status() == 200
  })
}

test "every other write but a revocation refuses a query too, and takes a bare ?" {
  with_server(() => {
    (path, _) = book_pair()
    (_, employer) = (desk.register("orbit", "agency"), desk.register("acme", "employer"))
    new_grant = `{"party":"globe","passengers":["ann","bo"],"flights":["LH1"],"rights":{}}`
    writes: List<(Text, Text, Text, Int)> = [
      ("POST", "{path}/grants", new_grant, 200),
      ("POST", "{path}/transfer", `{"agency":"orbit"}`, 200),
      ("POST", "{path}/code", "", 200),
      ("PATCH", "{path}/passengers/bo", `{"contact":"555-0100"}`, 204),
      ("PATCH", "{path}/passengers/bo/flights/LH1", `{"seat":"12A"}`, 204),
      ("PUT", "/flights/LH1", json.encode(Flight { ..samples.flight("LH2"), number: "1" }), 200),
      ("POST", "{path}/split", `{"passengers":["ann"]}`, 201),
      ("POST", "/reservations", `{"passengers":[` + traveler("cy", ["LH1"]) + "]}", 201),
      ("POST", "/flights/LH1/cancel", "", 200),
      ("POST", "/flights/LH1/reroute", `{"replacements":[],"passengers":["cy"]}`, 200),
      ("POST", "/reservations/missing/code", "", 404),
      ("POST", "/parties", `{"id":"LH","kind":"partner"}`, 201),
      ("POST", "/parties", `{"id":"LH","kind":"partner"}`, 409),
      ("POST", "/parties/globe/key", "", 200),
      ("DELETE", "/parties/acme/key", "", 204),
    ]

    for (method, target, body, status) in writes {
      (before, slip) = (staff().get(path).body, "{target}?passenger=ann")
      expect staff().call(method, slip, body).status() == 400
      expect anonymous().call(method, slip, body).status() == 401
      expect employer.call(method, slip, body).status() == if method == "PATCH" { 400 } else { 403 }
      expect staff().get(path).body == before
      expect staff().call(method, "{target}?", body).status() == status
    }
  })
}

test "a query is refused after the caller's role, and before a retry's stored reply" {
  with_server(() => {
    (path, agency) = book_pair()
    _ = desk.register("orbit", "agency")
    (clerk, body) = (staff().with_header("idempotency-key", "transfer-1"), `{"agency":"orbit"}`)
    expect agency.post("{path}/transfer?passenger=ann", body).status() == 403
    for _ in 0..2 {
      expect clerk.post("{path}/transfer?passenger=ann", body).status() == 400
      expect clerk.post("{path}/transfer", body).status() == 200
    }
  })
}

test "reads other than the list of reservations ignore a query that they don't know" {
  with_server(() => {
    (path, agency) = book_pair()
    expect staff().get("{path}?x=1").body == staff().get(path).body
    expect staff().get("/flights/LH1?x=1").body == staff().get("/flights/LH1").body
    expect agency.get("/me?x=1").status() == 200
    expect agency.get("/reservations?x=1").status() == 400
    typed = json.object().put("code", code_of(path)).finish()
    expect pairings(anonymous().post("/lookup?x=1", typed)) == "ann/LH1 bo/LH1"
  })
}

const ann_without_flights =
  `{"id":"ann","name":"ann-name","contact":"ann-contact","document":"ann-document","flights":[]}`

// Books Ann alone on LH1, and returns the reply to removing that flight.
fn remove_only_flight() -> Reply {
  desk.record_flights(["LH1"])
  desk.reroute(desk.path_of(desk.book([traveler("ann", ["LH1"])])), "LH1", [])
}

test "staff still read and list a reservation that's left without flights" {
  with_server(() => {
    emptied = remove_only_flight()
    expect emptied.json_at("passengers") == "[{ann_without_flights}]"
    for restarts in [false, true] {
      if restarts { restart() }

      expect staff().get(desk.path_of(emptied)).body == emptied.body
      listed = staff().get("/reservations")
      expect listed.text_at("reservations.0.id") == emptied.text_at("id")
      expect listed.json_at("reservations.0.passengers") == `[{"id":"ann","name":"ann-name"}]`
      expect look_up(emptied.text_at("code")).status() == 404
    }
  })
}

test "staff change and clear the details of a traveler without flights" {
  with_server(() => {
    path = desk.path_of(remove_only_flight())
    ann = "{path}/passengers/ann"
    expect staff().patch(ann, `{"contact":"555-0100","document":null}`).status() == 204
    expect staff().get(path).json_at("passengers.0")
      == `{"id":"ann","name":"ann-name","contact":"555-0100","flights":[]}`
    expect staff().patch("{ann}/flights/LH1", `{"seat":"1A"}`).status() == 404
  })
}

// Books Ann on LH1 and Bo on LH2, lets their agency change both contacts, and then removes LH1.
// Returns the reservation's path and the agency.
fn remove_one_of_two_flights() -> (Text, TestClient) {
  desk.record_flights(["LH1", "LH2"])
  agency = desk.register("globe", "agency")
  path =
    desk.path_of(desk.book_through("globe", [traveler("ann", ["LH1"]), traveler("bo", ["LH2"])]))
  contacts = Rights { contact: :change }
  expect desk.grant(path, "globe", ["ann", "bo"], ["LH1", "LH2"], contacts).status() == 200
  expect desk.reroute(path, "LH1", []).status() == 200
  (path, agency)
}

test "a traveler without flights keeps her place for staff, and is gone for everyone else" {
  with_server(() => {
    (path, agency) = remove_one_of_two_flights()
    expect travelers_in(staff().get(path)) == "ann bo"
    expect travelers_in(agency.get(path)) == "bo"
    expect travelers_in(look_up(code_of(path))) == "bo"
    expect agency.get("/reservations").json_at("reservations.0.passengers")
      == `[{"id":"bo","name":"bo-name"}]`

    contact = `{"contact":"555-0100"}`
    refused = agency.patch("{path}/passengers/ann", contact)
    expect refused.status() == 404
    expect refused.body == agency.patch("{path}/passengers/nobody", contact).body
    expect agency.patch("{path}/passengers/bo", contact).status() == 204
  })
}

test "a traveler without flights is split into a reservation that only staff see" {
  with_server(() => {
    (path, agency) = remove_one_of_two_flights()
    sides = desk.split(path, ["ann"])
    expect sides.status() == 201
    expect sides.json_at("moved.passengers") == "[{ann_without_flights}]"
    expect sides.int_at("stayed.passengers.size") == 1
    expect sides.text_at("stayed.passengers.0.id") == "bo"
    expect staff().get("/reservations").int_at("reservations.size") == 2

    listed = agency.get("/reservations")
    expect listed.int_at("reservations.size") == 1
    expect listed.text_at("reservations.0.id") == sides.text_at("stayed.id")
    expect agency.get("/reservations/{sides.text_at("moved.id")}").status() == 404
  })
}

// One agency's business, taken through every route so that the generated tests can copy it. It
// lists no `leavers`, since the access test wants those to have had the use of a staff route. The
// scenes above and the model below test each way of losing access.
fn set_up_customer(name: Str) -> Customer {
  (first, second, third) = ("{name}-ZZ1", "{name}-ZZ2", "{name}-ZZ3")
  spares: List<Text> = ["{name}-ZZ4", "{name}-ZZ5"]
  for id in [first, second, third, spares[0], spares[1]] {
    _ = desk.put_flight(id, samples.flight("ZZ9"))
  }

  (agency, employer) =
    (desk.register("{name}-agency", "agency"), desk.register("{name}-employer", "employer"))

  _ = desk.register(name[..3].upper_ascii(), "partner")
  people: List<Text> = ["{name}-mother", "{name}-father", "{name}-child"]
  path = desk.path_of(desk.book(people.map(id => traveler(id, [first, second]))))
  _ = desk.transfer(path, agency.name)
  for party in [agency, employer] {
    _ = desk.grant(path, party.name, people, [first, second], desk.everything)
  }

  _ = staff().delete("{path}/grants/{employer.name}?passenger={people[2]}&flight={first}")
  _ = desk.reroute(path, second, [third])
  _ = desk.split(path, [people[1], people[2]])
  _ = agency.patch(
    "{path}/passengers/{people[0]}",
    json.object().put("contact", "{name}-phone").put("document", "{name}-passport").finish(),
  )
  _ = agency.patch(
    "{path}/passengers/{people[0]}/flights/{first}",
    `{"seat":"1A","fare":{"amount":100,"currency":"EUR"}}`,
  )
  _ = desk.cancel(second)
  _ = desk.reroute_flight(third, spares, [people[1], people[2]])
  _ = agency.post("/lookup", json.object().put("code", code_of(path)).finish())
  Customer {
    people: [agency, employer],
    staff: [staff()],
    staff_only: ["PUT POST /flights/*", "/parties/*", "POST DELETE /reservations/*"],
  }
}

test "each route keeps customers apart, and staff's routes refuse everyone else" {
  set_time_limit(5m)
  access_test.run(with_server, set_up_customer, [:shared_input("POST /lookup", "code")])
}

test "no sequence of requests breaks a rule or causes a panic" (seed: request_search.Seed) {
  set_time_limit(120s)
  request_search.run(with_server, seed, set_up_customer)
}

// The id serves as the name and the contact too, since two_worlds has room for only so many words.
fn terse_traveler(id: Str, flights: List<Text>) -> Text {
  traveler(id, flights).replace("-name", "").replace("-contact", "")
}

test "nobody without the right can tell that a document has changed" {
  set_time_limit(5m)
  two_worlds.run(with_server, worlds => {
    trip = desk.set_up_trip_of(terse_traveler)
    _ = worlds.secretly(
      owner: trip.agency,
      outsiders: [trip.companion, trip.employer, trip.partner, anonymous()],
      () => trip.agency.patch("{trip.path}/passengers/bo", `{"document":"P1234567"}`),
    )
  })
}

// Ann flies ZZ1 and LH9, and her agency may change everything. It's this small because two_worlds
// tries each of a scene's words in each input, and runs out of room on a larger one.
data SmallTrip { path: Text, agency: TestClient, partner: TestClient }

fn SmallTrip.new(partner_flights: List<Text>, partner_rights: Rights) -> SmallTrip {
  desk.record_flights(["ZZ1", "LH9"])
  (agency, partner) = (desk.register("globe", "agency"), desk.register("LH", "partner"))
  path = desk.path_of(desk.book_through("globe", [traveler("ann", ["ZZ1", "LH9"])]))
  expect desk.grant(path, "globe", ["ann"], ["ZZ1", "LH9"], desk.everything).status() == 200
  expect desk.grant(path, "LH", ["ann"], partner_flights, partner_rights).status() == 200
  SmallTrip { path, agency, partner }
}

// The writes that two_worlds makes up vary one input at a time, so they may not reach the pairing
// that has the secret.
fn try_edits(outsider: TestClient, path: Str, person: Str, flight: Str) {
  _ = outsider.patch("{path}/passengers/{person}", `{"contact":null}`)
  _ = outsider.patch("{path}/passengers/{person}/flights/{flight}", `{"seat":"12A","fare":null}`)
}

test "a party with every other right can't tell that a contact, a seat or a fare has changed" {
  set_time_limit(5m)
  (others, target, body) = each(
    (Rights { ..desk.everything, contact: :hidden }, "ann", `{"contact":null}`),
    (Rights { ..desk.everything, seat: :hidden }, "ann/flights/LH9", `{"seat":"12A"}`),
    (
      Rights { ..desk.everything, fare: :hidden },
      "ann/flights/LH9",
      `{"fare":{"amount":45678,"currency":"EUR"}}`,
    ),
  )

  two_worlds.run(with_server, worlds => {
    trip = SmallTrip(["ZZ1", "LH9"], others)
    _ = worlds.secretly(
      owner: trip.agency,
      outsiders: [trip.partner],
      () => trip.agency.patch("{trip.path}/passengers/{target}", body),
    )
    if others.seat is :hidden { withhold_code(trip.path) }
    try_edits(trip.partner, trip.path, "ann", "LH9")
  })
}

// two_worlds gives outsiders every word in a scene, even a code that only staff were sent. So if
// the secret is one that a code is meant to show, this replaces it, and hangs up before the reply.
fn withhold_code(path: Str) {
  code = code_of(path)
  set_disk_fault(:slow(2s))
  expect staff().with_timeout(1s).post("{path}/code", "").body.is_empty()
  set_disk_fault(:ok)
  wait(10s)
  expect look_up(code).status() == 404
}

test "a party can't tell that a traveler it has no grant on is booked" {
  set_time_limit(5m)
  two_worlds.run(with_server, worlds => {
    desk.record_flights(["ZZ1"])
    (agency, employer) = (desk.register("globe", "agency"), desk.register("acme", "employer"))
    ann = traveler("ann", ["ZZ1"])
    booked = worlds.secretly_either(
      owner: employer,
      outsiders: [agency],
      () => {
        both = desk.book_through("globe", [traveler("di", ["ZZ1"]), ann])
        desk.grant(desk.path_of(both), "acme", ["di"], ["ZZ1"], Rights {})
      },
      () => desk.book_through("globe", [ann]),
    )

    path = desk.path_of(booked)
    expect desk.grant(path, "globe", ["ann"], ["ZZ1"], desk.everything).status() == 200
    withhold_code(path)
    try_edits(agency, path, "di", "ZZ1")
  })
}

test "a party can't tell that a traveler it sees has a flight that it doesn't" {
  set_time_limit(5m)
  two_worlds.run(with_server, worlds => {
    trip = SmallTrip(["LH9"], desk.everything)
    _ = worlds.secretly(
      owner: trip.agency,
      outsiders: [trip.partner],
      () => desk.reroute(trip.path, "ZZ1", []),
    )
    withhold_code(trip.path)
    try_edits(trip.partner, trip.path, "ann", "ZZ1")
  })
}

test "a party can't tell that another has been given a grant" {
  set_time_limit(5m)
  two_worlds.run(with_server, worlds => {
    trip = SmallTrip(["LH9"], Rights {})
    _ = worlds.secretly(
      owner: trip.partner,
      outsiders: [trip.agency],
      () => desk.grant(trip.path, "LH", ["ann"], ["ZZ1", "LH9"], desk.everything),
    )
    try_edits(trip.agency, trip.path, "ann", "ZZ1")
  })
}

test "a party whose rights have faded can't tell that a contact, a document or a seat has changed" {
  set_time_limit(5m)
  two_worlds.run(with_server, worlds => {
    trip = SmallTrip(["ZZ1", "LH9"], desk.everything)
    ann = "{trip.path}/passengers/ann"
    wait(day * 12)
    _ = worlds.secretly(owner: staff(), outsiders: [trip.partner], () => {
      expect staff().patch(ann, `{"contact":null,"document":null}`).status() == 204
      staff().patch("{ann}/flights/LH9", `{"seat":"12A"}`)
    })

    try_edits(trip.partner, trip.path, "ann", "LH9")
    expect trip.partner.post("{trip.path}/split", `{"passengers":["ann"]}`).status() == 403
    expect trip.partner.post("{trip.path}/reroute", `{"flight":"LH9","replacements":[]}`).status()
      == 403
    expect trip.partner.delete("{trip.path}/grants/LH").status() == 403
    expect trip.partner.post("/flights/LH9/cancel", "").status() == 403
    expect trip.partner.post("/flights/LH9/reroute", `{"replacements":[]}`).status() == 403
  })
}

type Steps = List<Step> where it.size <= 16

test "every view and code agrees with a plain model, whatever happens" (steps: Steps) {
  set_time_limit(5m)
  with_server(() => {
    var both = Comparison()
    for step in steps { both.take_step(step) }
  })
}

test "long runs of likely steps agree with the plain model" (seed: u64) {
  set_time_limit(5m)
  with_server(() => {
    var both = Comparison(), rng = random.new(seed)
    for _ in 0..45 {
      both.take_step(likely.next_step(edit rng, both.expected))
      wait(10s)  // This keeps the checks' lookups under their rate limit.
    }
  })
}
