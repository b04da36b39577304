// Registering a party, signing in, and correcting a party's kind.
import json
import tasks
import server/scenarios { TestClient }
import ../desk { aboard, code_of, conflict_in, look_up, restart, staff, traveler, with_server }
import ../main
import ../rights { Rights }
import ./set_ups { book_with_grant, listed_for, with_parties }

with scenarios

test "only staff register parties, each id once, and a partner by its carrier code" {
  with_server(() => {
    agency = desk.register("globe", "agency")
    expect agency.post("/parties", `{"id":"LH","kind":"partner"}`).status() == 403
    expect conflict_in(desk.post_party("globe", "employer")) == "party_exists"
    expect staff().post("/parties", `{"id":"lufthansa","kind":"partner"}`).status() == 400
    expect staff().post("/parties/nobody/key", "").status() == 404
  })
}

test "a party signs in with its latest key, until that's revoked" {
  with_server(() => {
    first = desk.register("globe", "agency")
    expect first.get("/me").body == `{"id":"globe","kind":"agency"}`
    second = desk.key_holder("globe", staff().post("/parties/globe/key", ""))
    expect first.get("/me").status() == 401
    expect second.get("/me").status() == 200
    expect staff().delete("/parties/globe/key").status() == 204
    expect second.get("/me").status() == 401
  })
}

test "revoking a party's key and issuing another leaves its grants, and the code, as they were" {
  with_parties(parties => {
    path = book_with_grant("acme", ["ann"], "F1")
    code = code_of(path)
    for _ in 0..2 { expect staff().delete("/parties/acme/key").status() == 204 }
    expect staff().delete("/parties/nobody/key").status() == 404

    clerk = staff().with_header("idempotency-key", "1")
    issued = clerk.post("/parties/acme/key", "")
    expect issued.status() == 200
    expect conflict_in(clerk.post("/parties/acme/key", "")) == "already_done"
    expect desk.key_holder("acme", issued).get(path).text_at("passengers.0.document")
      == "ann-document"
    expect parties.acme.get(path).status() == 401
    expect code_of(path) == code
    expect look_up(code).status() == 200 and not look_up(code).contains("code_expires")
  })
}

test "a member of staff isn't taken for a party, whatever their name" {
  name = each("acme", "party:acme", "party:nobody")
  tokens = json.object().put("a-long-token-for-the-desk", name).finish()
  scenarios.run(main.main, settings: ["STAFF_TOKENS={tokens}"], () => {
    _ = desk.set_up_trip()
    _ = desk.book([traveler("di", ["ZZ1"])])
    expect staff().get("/reservations").int_at("reservations.size") == 2
    expect aboard(staff(), "ZZ1") == "ann bo di"
    expect staff().get("/me").status() == 404
  })
}

fn register_again(id: Str, kind: Str) -> TestClient {
  reply = desk.post_party(id, kind)
  expect reply.status() == 201
  desk.key_holder(id, reply)
}

test "an airline under the wrong kind becomes a partner once it has no key and no grant" {
  with_parties(_ => {
    employer = desk.register("UA", "employer")
    (ann, hal) = (book_with_grant("UA", ["ann"], "U1"), book_with_grant("UA", ["hal"], "OLD"))
    expect conflict_in(desk.post_party("UA", "partner")) == "party_exists"
    desk.revoke_key("UA")
    for path in [ann, hal] {
      expect conflict_in(desk.post_party("UA", "partner")) == "party_exists"
      expect conflict_in(desk.post_party("UA", "agency")) == "party_exists"
      expect staff().delete("{path}/grants/UA").status() == 200
    }

    expect conflict_in(desk.post_party("UA", "employer")) == "party_exists"
    partner = register_again("UA", "partner")
    restart()
    expect employer.get("/me").status() == 401
    expect partner.get("/me").text_at("kind") == "partner"
    expect partner.get(ann).status() == 404

    expect desk.grant(ann, "UA", ["ann"], ["U1"], Rights { document: :see }).status() == 200
    expect partner.get(ann).text_at("passengers.0.document") == "ann-document"
    expect desk.reroute_flight("U1", ["F1"]).status() == 200
    expect partner.get(ann).status() == 404
  })
}

test "a party keeps its kind while it manages a reservation, or has a key" {
  with_parties(_ => {
    path = desk.path_of(desk.book_through("globe", [traveler("ann", ["F1"])]))
    desk.revoke_key("globe")
    expect conflict_in(desk.post_party("globe", "employer")) == "party_exists"
    expect desk.reroute(path, "F1", []).status() == 200
    expect conflict_in(desk.post_party("globe", "employer")) == "party_exists"
    expect desk.transfer(path, "orbit").status() == 200
    expect desk.post_party("globe", "partner").status() == 400
    expect register_again("globe", "employer").get("/me").text_at("kind") == "employer"
    expect conflict_in(desk.post_party("acme", "companion")) == "party_exists"
  })
}

test "a party that's registered again isn't sent the stored reply to an earlier edit" {
  with_parties(parties => {
    path = desk.path_of(desk.book([traveler("ann", ["F1"])]))
    expect desk.grant(path, "acme", ["ann"], ["F1"], desk.everything).status() == 200
    (ann, body) = ("{path}/passengers/ann", `{"contact":null}`)
    expect parties.acme.with_header("idempotency-key", "1").patch(ann, body).status() == 204
    expect staff().delete("{path}/grants/acme").status() == 200
    desk.revoke_key("acme")
    companion = register_again("acme", "companion")
    repeated = companion.with_header("idempotency-key", "1").patch(ann, body)
    expect conflict_in(repeated) == "already_done"

    later = companion.with_header("idempotency-key", "2")
    expect later.patch(ann, body).status() == 404
    expect desk.grant(path, "acme", ["ann"], ["F1"], desk.everything).status() == 200
    for _ in 0..2 { expect later.patch(ann, body).status() == 204 }
  })
}

test "a grant that races two corrections never outlasts the kind that it was made for" {
  with_parties(_ => {
    path = desk.path_of(desk.book([traveler("ann", ["U1"])]))
    _ = desk.register("UA", "employer")
    desk.revoke_key("UA")
    statuses = simulate(only: [], () => tasks.map_index(3, i => match i {
      0 => desk.grant(path, "UA", ["ann"], ["U1"], Rights {}).status()
      else => desk.post_party("UA", "partner").status()
    }))

    is_partner = statuses.has(201)
    expect statuses.sorted() == if is_partner { [200, 201, 409] } else { [200, 409, 409] }
    expect desk.reroute(path, "U1", ["F1"]).status() == 200
    expect listed_for("UA") == if is_partner { "" } else { "ann" }
  })
}
