// The requests that staff send in scenes.
import json
import server/scenarios { Reply, TestClient, as_user }
import ./flight { Flight }

pub const staff_setting = "STAFF_TOKENS=desk:[REDACTED]"

pub fn staff() -> TestClient {
  as_user("desk").with_header("authorization", "Bearer [REDACTED]")
}

pub fn put_flight(id: Str, reported: Flight) -> Reply {
  staff().put("/flights/{id}", json.encode(reported))
}

// The client who signs in with the key in this reply.
pub fn key_holder(id: Str, issued: Reply) -> TestClient {
  as_user(id).with_header("authorization", "Bearer {issued.text_at("key")}")
}

pub fn register(id: Str, kind: Str) -> TestClient {
  key_holder(id, staff().post("/parties", json.object().put("id", id).put("kind", kind).finish()))
}
