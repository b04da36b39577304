// Each of these runs the server twice, with one secret changed, and expects outsiders to get the
// same replies.
import server/scenarios { TestClient, anonymous, day, set_disk_fault, wait }
import server/two_worlds
import ../desk { code_of, look_up, staff, traveler, with_server }
import ../rights { Rights }

with scenarios

// Ann flies ZZ1 and LH9, and her agency may change everything. It's this small because two_worlds
// tries each of a scene's words in each input, and runs out of room on a larger one.
data SmallTrip { path: Text, agency: TestClient, partner: TestClient }

fn SmallTrip.new(partner_flights: List<Text>, partner_rights: Rights) -> SmallTrip {
  desk.record_flights(["ZZ1", "LH9"])
  (agency, partner) = (desk.register("globe", "agency"), desk.register("LH", "partner"))
  path = desk.path_of(desk.book_through("globe", [traveler("ann", ["ZZ1", "LH9"])]))
  expect desk.grant(path, "globe", ["ann"], ["ZZ1", "LH9"], desk.everything).status() == 200
  expect desk.grant(path, "LH", ["ann"], partner_flights, partner_rights).status() == 200
  SmallTrip { path, agency, partner }
}

// The writes that two_worlds makes up vary one input at a time, so they may not reach the pairing
// that has the secret.
fn try_edits(outsider: TestClient, path: Str, person: Str, flight: Str) {
  _ = outsider.patch("{path}/passengers/{person}", `{"contact":null}`)
  _ = outsider.patch("{path}/passengers/{person}/flights/{flight}", `{"seat":"12A","fare":null}`)
}

// two_worlds gives outsiders every word in a scene, even a code that only staff were sent. So if
// the secret is one that a code is meant to show, this replaces it, and hangs up before the reply.
fn withhold_code(path: Str) {
  code = code_of(path)
  set_disk_fault(:slow(2s))
  expect staff().with_timeout(1s).post("{path}/code", "").body.is_empty()
  set_disk_fault(:ok)
  wait(10s)
  expect look_up(code).status() == 404
}

// The id serves as the name and the contact too, since two_worlds has room for only so many words.
fn terse_traveler(id: Str, flights: List<Text>) -> Text {
  traveler(id, flights).replace("-name", "").replace("-contact", "")
}

test "nobody without the right can tell that a document has changed" {
  set_time_limit(5m)
  two_worlds.run(with_server, worlds => {
    trip = desk.set_up_trip_of(terse_traveler)
    _ = worlds.secretly(
      owner: trip.agency,
      outsiders: [trip.companion, trip.employer, trip.partner, anonymous()],
      () => trip.agency.patch("{trip.path}/passengers/bo", `{"document":"P1234567"}`),
    )
  })
}

test "a party with every other right can't tell that a contact, a seat or a fare has changed" {
  set_time_limit(5m)
  (others, target, body) = each(
    (Rights { ..desk.everything, contact: :hidden }, "ann", `{"contact":null}`),
    (Rights { ..desk.everything, seat: :hidden }, "ann/flights/LH9", `{"seat":"12A"}`),
    (
      Rights { ..desk.everything, fare: :hidden },
      "ann/flights/LH9",
      `{"fare":{"amount":45678,"currency":"EUR"}}`,
    ),
  )

  two_worlds.run(with_server, worlds => {
    trip = SmallTrip(["ZZ1", "LH9"], others)
    _ = worlds.secretly(
      owner: trip.agency,
      outsiders: [trip.partner],
      () => trip.agency.patch("{trip.path}/passengers/{target}", body),
    )
    if others.seat is :hidden { withhold_code(trip.path) }
    try_edits(trip.partner, trip.path, "ann", "LH9")
  })
}

test "a party can't tell that a traveler it has no grant on is booked" {
  set_time_limit(5m)
  two_worlds.run(with_server, worlds => {
    desk.record_flights(["ZZ1"])
    (agency, employer) = (desk.register("globe", "agency"), desk.register("acme", "employer"))
    ann = traveler("ann", ["ZZ1"])
    booked = worlds.secretly_either(
      owner: employer,
      outsiders: [agency],
      () => {
        both = desk.book_through("globe", [traveler("di", ["ZZ1"]), ann])
        desk.grant(desk.path_of(both), "acme", ["di"], ["ZZ1"], Rights {})
      },
      () => desk.book_through("globe", [ann]),
    )

    path = desk.path_of(booked)
    expect desk.grant(path, "globe", ["ann"], ["ZZ1"], desk.everything).status() == 200
    withhold_code(path)
    try_edits(agency, path, "di", "ZZ1")
  })
}

test "a party can't tell that a traveler it sees has a flight that it doesn't" {
  set_time_limit(5m)
  two_worlds.run(with_server, worlds => {
    trip = SmallTrip(["LH9"], desk.everything)
    _ = worlds.secretly(
      owner: trip.agency,
      outsiders: [trip.partner],
      () => desk.reroute(trip.path, "ZZ1", []),
    )
    withhold_code(trip.path)
    try_edits(trip.partner, trip.path, "ann", "ZZ1")
  })
}

test "a party can't tell that another has been given a grant" {
  set_time_limit(5m)
  two_worlds.run(with_server, worlds => {
    trip = SmallTrip(["LH9"], Rights {})
    _ = worlds.secretly(
      owner: trip.partner,
      outsiders: [trip.agency],
      () => desk.grant(trip.path, "LH", ["ann"], ["ZZ1", "LH9"], desk.everything),
    )
    try_edits(trip.agency, trip.path, "ann", "ZZ1")
  })
}

test "a party whose rights have faded can't tell that a contact, a document or a seat has changed" {
  set_time_limit(5m)
  two_worlds.run(with_server, worlds => {
    trip = SmallTrip(["ZZ1", "LH9"], desk.everything)
    ann = "{trip.path}/passengers/ann"
    wait(day * 12)
    _ = worlds.secretly(owner: staff(), outsiders: [trip.partner], () => {
      expect staff().patch(ann, `{"contact":null,"document":null}`).status() == 204
      staff().patch("{ann}/flights/LH9", `{"seat":"12A"}`)
    })

    try_edits(trip.partner, trip.path, "ann", "LH9")
    expect trip.partner.post("{trip.path}/split", `{"passengers":["ann"]}`).status() == 403
    expect trip.partner.post("{trip.path}/reroute", `{"flight":"LH9","replacements":[]}`).status()
      == 403
    expect trip.partner.delete("{trip.path}/grants/LH").status() == 403
    expect trip.partner.post("/flights/LH9/cancel", "").status() == 403
    expect trip.partner.post("/flights/LH9/reroute", `{"replacements":[]}`).status() == 403
  })
}
