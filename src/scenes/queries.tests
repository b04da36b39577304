// Which routes refuse a query. grants.tests, reroutes.tests and lists.tests have more for theirs.
import json
import server/scenarios { anonymous }
import ../desk { code_of, pairings, staff, traveler, with_server }
import ../flight { Flight }
import ../samples
import ./set_ups { book_pair }

with scenarios

test "every other write but a revocation refuses a query too, and takes a bare ?" {
  with_server(() => {
    (path, _) = book_pair()
    (_, employer) = (desk.register("orbit", "agency"), desk.register("acme", "employer"))
    new_grant = `{"party":"globe","passengers":["ann","bo"],"flights":["LH1"],"rights":{}}`
    writes: List<(Text, Text, Text, Int)> = [
      ("POST", "{path}/grants", new_grant, 200),
      ("POST", "{path}/transfer", `{"agency":"orbit"}`, 200),
      ("POST", "{path}/code", "", 200),
      ("PATCH", "{path}/passengers/bo", `{"contact":"555-0100"}`, 204),
      ("PATCH", "{path}/passengers/bo/flights/LH1", `{"seat":"12A"}`, 204),
      ("PUT", "/flights/LH1", json.encode(Flight { ..samples.flight("LH2"), number: "1" }), 200),
      ("POST", "{path}/split", `{"passengers":["ann"]}`, 201),
      ("POST", "/reservations", `{"passengers":[` + traveler("cy", ["LH1"]) + "]}", 201),
      ("POST", "/flights/LH1/cancel", "", 200),
      ("POST", "/flights/LH1/reroute", `{"replacements":[],"passengers":["cy"]}`, 200),
      ("POST", "/reservations/missing/code", "", 404),
      ("POST", "/parties", `{"id":"LH","kind":"partner"}`, 201),
      ("POST", "/parties", `{"id":"LH","kind":"partner"}`, 409),
      ("POST", "/parties/globe/key", "", 200),
      ("DELETE", "/parties/acme/key", "", 204),
    ]

    for (method, target, body, status) in writes {
      (before, slip) = (staff().get(path).body, "{target}?passenger=ann")
      expect staff().call(method, slip, body).status() == 400
      expect anonymous().call(method, slip, body).status() == 401
      expect employer.call(method, slip, body).status() == if method == "PATCH" { 400 } else { 403 }
      expect staff().get(path).body == before
      expect staff().call(method, "{target}?", body).status() == status
    }
  })
}

test "a query is refused after the caller's role, and before a retry's stored reply" {
  with_server(() => {
    (path, agency) = book_pair()
    _ = desk.register("orbit", "agency")
    (clerk, body) = (staff().with_header("idempotency-key", "transfer-1"), `{"agency":"orbit"}`)
    expect agency.post("{path}/transfer?passenger=ann", body).status() == 403
    for _ in 0..2 {
      expect clerk.post("{path}/transfer?passenger=ann", body).status() == 400
      expect clerk.post("{path}/transfer", body).status() == 200
    }
  })
}

test "reads other than the list of reservations ignore a query that they don't know" {
  with_server(() => {
    (path, agency) = book_pair()
    expect staff().get("{path}?x=1").body == staff().get(path).body
    expect staff().get("/flights/LH1?x=1").body == staff().get("/flights/LH1").body
    expect agency.get("/me?x=1").status() == 200
    expect agency.get("/reservations?x=1").status() == 400
    typed = json.object().put("code", code_of(path)).finish()
    expect pairings(anonymous().post("/lookup?x=1", typed)) == "ann/LH1 bo/LH1"
  })
}

test "a refused query's message says what its route takes" {
  with_server(() => {
    (path, _) = book_pair()
    expect staff().post("{path}/code?x=1", "").text_at("message") == "This route takes no query."
    expect staff().get("/reservations?x=1").text_at("message")
      == "This list's query takes no names but party, limit and from."

    revocation = "{path}/grants/globe?x=1"
    expect staff().delete(revocation).text_at("message")
      == "A revocation's query takes no names but passenger and flight."
    expect staff().call("DELETE", revocation, `{}`).text_at("message")
      == "A revocation takes no body. Narrow it in the query."
  })
}
