// The requests that staff send in scenes.
import json
import server/scenarios { Reply, TestClient, as_user }
import ./flight { Flight }
import ./rights { Rights }
import ./samples

pub const staff_setting = "STAFF_TOKENS=desk:[REDACTED]"

pub fn staff() -> TestClient {
  as_user("desk").with_header("authorization", "Bearer [REDACTED]")
}

pub fn put_flight(id: Str, reported: Flight) -> Reply {
  staff().put("/flights/{id}", json.encode(reported))
}

// The client who signs in with the key in this reply.
pub fn key_holder(id: Str, issued: Reply) -> TestClient {
  as_user(id).with_header("authorization", "Bearer {issued.text_at("key")}")
}

pub fn register(id: Str, kind: Str) -> TestClient {
  key_holder(id, staff().post("/parties", json.object().put("id", id).put("kind", kind).finish()))
}

pub fn record_flights(ids: [Str]) {
  for id in ids { expect put_flight(id, samples.flight(id)).status() == 201 }
}

// A passenger's part of a booking. Each private text is the id and then the name of its field.
pub fn traveler(id: Str, flights: List<Text>) -> Text {
  json.object()
    .put("id", id)
    .put("name", "{id}-name")
    .put("contact", "{id}-contact")
    .put("document", "{id}-document")
    .put("flights", flights)
    .finish()
}

pub fn book(travelers: [Text]) -> Reply {
  staff().post("/reservations", `{"passengers":[` + travelers.join(",") + "]}")
}

// The path of the reservation in this reply.
pub fn path_of(reply: Reply) -> Text { "/reservations/{reply.text_at("id")}" }

pub fn book_through(agency: Str, travelers: [Text]) -> Reply {
  staff().post("/reservations", "\{\"agency\":\"{agency}\",\"passengers\":[{travelers.join(",")}]}")
}

pub fn grant(
  path: Str,
  party: Str,
  passengers: List<Text>,
  flights: List<Text>,
  rights: Rights,
) -> Reply {
  body = json.object()
    .put("party", party)
    .put("passengers", passengers)
    .put("flights", flights)
    .put("rights", rights)
  staff().post("{path}/grants", body.finish())
}
