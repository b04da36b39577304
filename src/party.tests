// Finding a party's reservations, and correcting its kind, on the real server.
import tasks
import server/scenarios { TestClient, anonymous, day }
import ./desk { conflict_in, restart, staff, traveler, with_server }
import ./rights { Rights }
import ./samples

with scenarios

data Parties { acme: TestClient, globe: TestClient }

// F1 is LH's and U1 is UA's, both a month away. OLD is LH's, and arrived a year ago. Acme is an
// employer, and globe and orbit are agencies.
fn with_parties(scene: fn(Parties)) {
  with_server(() => {
    for (id, reported) in [
      ("F1", samples.flight("LH30")),
      ("U1", samples.flight("UA30")),
      ("OLD", samples.flight_arriving(samples.today - day * 365)),
    ] {
      expect desk.put_flight(id, reported).status() == 201
    }

    _ = desk.register("orbit", "agency")
    scene(Parties {
      acme: desk.register("acme", "employer"),
      globe: desk.register("globe", "agency"),
    })
  })
}

// Books these people together, and lets the party see their documents. Returns the path.
fn book_with_grant(party: Str, people: List<Text>, flight: Text) -> Text {
  path = desk.path_of(desk.book(people.map(id => traveler(id, [flight]))))
  expect desk.grant(path, party, people, [flight], Rights { document: :see }).status() == 200
  path
}

// The first traveler of each reservation on staff's list for the party, such as "bo hal".
fn listed_for(party: Str) -> Text {
  page = staff().get("/reservations?party={party}")
  List
    .filled_by(
      page.int_at("reservations.size"),
      i => page.text_at("reservations.{i}.passengers.0.id"),
    )
    .join(" ")
}

test "staff find a party's grants after a split, even those that have faded" {
  with_parties(_ => {
    path = book_with_grant("acme", ["ida", "bo"], "F1")
    _ = desk.book([traveler("cy", ["F1"])])
    _ = book_with_grant("acme", ["hal"], "OLD")
    expect desk.split(path, ["ida"]).status() == 201
    expect listed_for("acme") == "bo hal ida"

    whole = staff().get("/reservations")
    var cursor = ""
    for at in [0, 2, 3] {
      page = staff().get("/reservations?party=acme&limit=1&from={cursor}")
      expect page.json_at("reservations") == "[{whole.json_at("reservations.{at}")}]"
      if at == 3 { expect not page.body.contains("next") } else { cursor = page.text_at("next") }
    }

    expect staff().delete("{path}/grants/acme").status() == 200
    expect listed_for("acme") == "hal ida"
    restart()
    expect listed_for("acme") == "hal ida"
    desk.revoke_key("acme")
    expect listed_for("acme") == "hal ida"
  })
}

test "staff find what an agency manages, though it has no grant there" {
  with_parties(parties => {
    path = desk.path_of(desk.book_through("globe", ["ida", "bo"].map(id => traveler(id, ["F1"]))))
    expect desk.split(path, ["ida"]).status() == 201
    expect desk.transfer(path, "orbit").status() == 200
    expect ["globe", "orbit", "acme"].map(listed_for) == ["ida", "bo", ""]
    expect parties.globe.get("/reservations").body == `{"reservations":[]}`
  })
}

// What the last build without a list by party saved of the scene above.
const old_transfer = embed "../test/old_transfer/"

test "staff find what an agency manages in data from before they could" {
  desk.with_old_data(old_transfer, samples.today, () => {
    expect ["globe", "orbit", "acme"].map(listed_for) == ["ida", "bo", ""]
    globe = desk.key_holder("globe", staff().post("/parties/globe/key", ""))
    expect globe.get("/reservations").body == `{"reservations":[]}`
  })
}

test "the list refuses a party that's unknown or empty, and a name that it doesn't read" {
  with_parties(parties => {
    for party in ["nobody", "ACME", "acme%20"] {
      expect conflict_in(staff().get("/reservations?party={party}")) == "unknown_party"
    }

    for client in [staff(), parties.acme] {
      for query in [
        "party=", "party", "partie=acme", "Party=acme", "party%3Dacme", "?party=acme",
        "party=acme&party=globe", "party=acme&x=", "limt=1",
      ] {
        expect client.get("/reservations?{query}").status() == 400
      }

      for query in ["", "from=", "limit=1&"] {
        expect client.get("/reservations?{query}").status() == 200
      }
    }
  })
}

test "a party that asks for any party's list gets the same refusal" {
  with_parties(parties => {
    _ = book_with_grant("acme", ["ann"], "F1")
    replies = ["acme", "globe", "nobody"].map(id => parties.acme.get("/reservations?party={id}"))
    expect replies.all(reply => reply.status() == 400 and reply.body == replies[0].body)
    expect anonymous().get("/reservations?party=acme").status() == 401
  })
}

fn register_again(id: Str, kind: Str) -> TestClient {
  reply = desk.post_party(id, kind)
  expect reply.status() == 201
  desk.key_holder(id, reply)
}

test "an airline under the wrong kind becomes a partner once it has no key and no grant" {
  with_parties(_ => {
    employer = desk.register("UA", "employer")
    (ann, hal) = (book_with_grant("UA", ["ann"], "U1"), book_with_grant("UA", ["hal"], "OLD"))
    expect conflict_in(desk.post_party("UA", "partner")) == "party_exists"
    desk.revoke_key("UA")
    for path in [ann, hal] {
      expect conflict_in(desk.post_party("UA", "partner")) == "party_exists"
      expect conflict_in(desk.post_party("UA", "agency")) == "party_exists"
      expect staff().delete("{path}/grants/UA").status() == 200
    }

    expect conflict_in(desk.post_party("UA", "employer")) == "party_exists"
    partner = register_again("UA", "partner")
    restart()
    expect employer.get("/me").status() == 401
    expect partner.get("/me").text_at("kind") == "partner"
    expect partner.get(ann).status() == 404

    expect desk.grant(ann, "UA", ["ann"], ["U1"], Rights { document: :see }).status() == 200
    expect partner.get(ann).text_at("passengers.0.document") == "ann-document"
    expect desk.reroute_flight("U1", ["F1"]).status() == 200
    expect partner.get(ann).status() == 404
  })
}

test "a party keeps its kind while it manages a reservation, or has a key" {
  with_parties(_ => {
    path = desk.path_of(desk.book_through("globe", [traveler("ann", ["F1"])]))
    desk.revoke_key("globe")
    expect conflict_in(desk.post_party("globe", "employer")) == "party_exists"
    expect desk.reroute(path, "F1", []).status() == 200
    expect conflict_in(desk.post_party("globe", "employer")) == "party_exists"
    expect desk.transfer(path, "orbit").status() == 200
    expect desk.post_party("globe", "partner").status() == 400
    expect register_again("globe", "employer").get("/me").text_at("kind") == "employer"
    expect conflict_in(desk.post_party("acme", "companion")) == "party_exists"
  })
}

test "a party that's registered again isn't sent the stored reply to an earlier edit" {
  with_parties(parties => {
    path = desk.path_of(desk.book([traveler("ann", ["F1"])]))
    expect desk.grant(path, "acme", ["ann"], ["F1"], desk.everything).status() == 200
    (ann, body) = ("{path}/passengers/ann", `{"contact":null}`)
    expect parties.acme.with_header("idempotency-key", "1").patch(ann, body).status() == 204
    expect staff().delete("{path}/grants/acme").status() == 200
    desk.revoke_key("acme")
    companion = register_again("acme", "companion")
    repeated = companion.with_header("idempotency-key", "1").patch(ann, body)
    expect conflict_in(repeated) == "already_done"

    later = companion.with_header("idempotency-key", "2")
    expect later.patch(ann, body).status() == 404
    expect desk.grant(path, "acme", ["ann"], ["F1"], desk.everything).status() == 200
    for _ in 0..2 { expect later.patch(ann, body).status() == 204 }
  })
}

test "a grant that races two corrections never outlasts the kind that it was made for" {
  with_parties(_ => {
    path = desk.path_of(desk.book([traveler("ann", ["U1"])]))
    _ = desk.register("UA", "employer")
    desk.revoke_key("UA")
    statuses = simulate(only: [], () => tasks.map_index(3, i => match i {
      0 => desk.grant(path, "UA", ["ann"], ["U1"], Rights {}).status()
      else => desk.post_party("UA", "partner").status()
    }))

    is_partner = statuses.has(201)
    expect statuses.sorted() == if is_partner { [200, 201, 409] } else { [200, 409, 409] }
    expect desk.reroute(path, "U1", ["F1"]).status() == 200
    expect listed_for("UA") == if is_partner { "" } else { "ann" }
  })
}
