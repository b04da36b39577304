// What scenes share: running the server, sending staff's requests, and reading the replies.
import json
import server/scenarios { Reply, TestClient, anonymous, as_user, kill, move_clock, start }
import ./flight { Flight }
import ./main
import ./manifest { Manifest }
import ./rights { Rights }
import ./samples
import ./view { ReservationView }

pub const staff_setting = "STAFF_TOKENS=desk:[REDACTED]"

pub const everything = Rights { contact: :change, document: :change, seat: :change, fare: :change }

// Runs the real server on a simulated network, disk and clock.
pub fn with_server(scene: fn()) { scenarios.run(main.main, settings: [staff_setting], scene) }

// The same on the files that an earlier build saved.
pub fn with_old_data(files: [(Str, [u8])], starts_at: Moment, scene: fn()) {
  scenarios.run(main.main, autostart: false, settings: [staff_setting], () => {
    for (name, contents) in files { scenarios.write_file("data/{name}", contents) }
    set_clock(starts_at)
    start([])
    scene()
  })
}

// Starts the server again after a crash.
pub fn restart() {
  kill()
  start([])
}

pub fn set_clock(to: Moment) { move_clock(to - Clock.now().round_down(1ms)) }

pub fn staff() -> TestClient {
  as_user("desk").with_header("authorization", "Bearer [REDACTED]")
}

pub fn put_flight(id: Str, reported: Flight) -> Reply {
  staff().put("/flights/{id}", json.encode(reported))
}

pub fn cancel(flight: Str) -> Reply { staff().post("/flights/{flight}/cancel", "") }

// The client who signs in with the key in this reply.
pub fn key_holder(id: Str, issued: Reply) -> TestClient {
  as_user(id).with_header("authorization", "Bearer {issued.text_at("key")}")
}

pub fn post_party(id: Str, kind: Str) -> Reply {
  staff().post("/parties", json.object().put("id", id).put("kind", kind).finish())
}

pub fn register(id: Str, kind: Str) -> TestClient { key_holder(id, post_party(id, kind)) }

pub fn revoke_key(id: Str) { expect staff().delete("/parties/{id}/key").status() == 204 }

pub fn record_flights(ids: [Str]) {
  for id in ids { expect put_flight(id, samples.flight(id)).status() == 201 }
}

// A passenger's part of a booking. Each private text is the id and then the name of its field.
pub fn traveler(id: Str, flights: List<Text>) -> Text {
  json.object()
    .put("id", id)
    .put("name", "{id}-name")
    .put("contact", "{id}-contact")
    .put("document", "{id}-document")
    .put("flights", flights)
    .finish()
}

pub fn book(travelers: [Text]) -> Reply {
  staff().post("/reservations", `{"passengers":[` + travelers.join(",") + "]}")
}

// The path of the reservation in this reply.
pub fn path_of(reply: Reply) -> Text { "/reservations/{reply.text_at("id")}" }

pub fn book_through(agency: Str, travelers: [Text]) -> Reply {
  staff().post("/reservations", "\{\"agency\":\"{agency}\",\"passengers\":[{travelers.join(",")}]}")
}

pub fn grant(
  path: Str,
  party: Str,
  passengers: List<Text>,
  flights: List<Text>,
  rights: Rights,
) -> Reply {
  body = json.object()
    .put("party", party)
    .put("passengers", passengers)
    .put("flights", flights)
    .put("rights", rights)
  staff().post("{path}/grants", body.finish())
}

// A reservation with a party of each kind. ZZ is the airline that runs the service.
// - Ann flies ZZ1 and LH9, and Bo flies ZZ1 and ZZ9.
// - The agency may change everything, and the employer sees Ann's fares.
// - The companion may change Bo's seats.
// - The partner sees Ann's document and connection, and may change her seat on its own flight.
pub data Trip {
  path: Text,
  agency: TestClient,
  employer: TestClient,
  companion: TestClient,
  partner: TestClient,
}

pub fn set_up_trip() -> Trip { set_up_trip_of(traveler) }

pub fn set_up_trip_of(describe: fn(Str, List<Text>) -> Text) -> Trip {
  record_flights(["ZZ1", "ZZ9", "LH9"])
  (agency, employer) = (register("globe", "agency"), register("acme", "employer"))
  (companion, partner) = (register("cy", "companion"), register("LH", "partner"))
  path = path_of(book_through("globe", [
    describe("ann", ["ZZ1", "LH9"]),
    describe("bo", ["ZZ1", "ZZ9"]),
  ]))
  granted = [
    grant(path, "globe", ["ann", "bo"], ["ZZ1", "ZZ9", "LH9"], everything),
    grant(path, "acme", ["ann"], ["ZZ1", "LH9"], Rights { fare: :see }),
    grant(path, "cy", ["bo"], ["ZZ1", "ZZ9"], Rights { seat: :change }),
    grant(path, "LH", ["ann"], ["ZZ1"], Rights {}),
    grant(path, "LH", ["ann"], ["LH9"], Rights { document: :see, seat: :change }),
  ]

  expect granted.all(reply => reply.status() == 200)
  Trip { path, agency, employer, companion, partner }
}

// The error in a reply that has to be a 409.
pub fn conflict_in(reply: Reply) -> Text {
  expect reply.status() == 409
  reply.text_at("error")
}

// The pairings that a reply shows, such as "ann/ZZ1 bo/ZZ1", or its status if it was refused.
pub fn pairings(reply: Reply) -> Text {
  if reply.status() >= 400 { return "{reply.status()}" }
  shown = json.decode<ReservationView>(reply.body)
  shown.passengers.flat_map(person => person.flights.map(leg => "{person.id}/{leg.id}")).join(" ")
}

// The travelers that a reply shows, in order, such as "ann bo".
pub fn travelers_in(reply: Reply) -> Text {
  json.decode<ReservationView>(reply.body).passengers.map(person => person.id).join(" ")
}

// Whom the client's list for a flight has, such as "ann bo", or its status if it was refused.
pub fn aboard(client: TestClient, flight: Str) -> Text {
  reply = client.get("/flights/{flight}")
  if reply.status() >= 400 { return "{reply.status()}" }
  json.decode<Manifest>(reply.body).passengers.map(entry => entry.id).join(" ")
}

pub fn code_of(path: Str) -> Text { staff().get(path).text_at("code") }

pub fn look_up(code: Str) -> Reply {
  anonymous().post("/lookup", json.object().put("code", code).finish())
}

pub fn split(path: Str, moving: List<Text>) -> Reply {
  staff().post("{path}/split", json.object().put("passengers", moving).finish())
}

pub fn reroute(path: Str, flight: Str, replacements: List<Text>) -> Reply {
  staff().post(
    "{path}/reroute",
    json.object().put("flight", flight).put("replacements", replacements).finish(),
  )
}

// With no names, it's for everyone on the flight.
pub fn reroute_flight(flight: Str, replacements: List<Text>, named: List<Text>? = none) -> Reply {
  var body = json.object().put("replacements", replacements)
  if named is some(passengers) { body = body.put("passengers", passengers) }
  staff().post("/flights/{flight}/reroute", body.finish())
}

pub fn transfer(path: Str, agency: Str) -> Reply {
  staff().post("{path}/transfer", json.object().put("agency", agency).finish())
}
