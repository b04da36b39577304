// Finding a party's reservations, on the real server.
import server/scenarios { TestClient, anonymous, day, kill, start }
import ./desk { staff, traveler }
import ./main
import ./rights { Rights }
import ./samples

with scenarios

data Parties { acme: TestClient, globe: TestClient }

// F1 is LH's and U1 is UA's, both a month away. OLD is LH's, and arrived a year ago. Acme is an
// employer, and globe and orbit are agencies.
fn with_parties(scene: fn(Parties)) {
  scenarios.run(main.main, settings: [desk.staff_setting], () => {
    for (id, reported) in [
      ("F1", samples.flight("LH30")),
      ("U1", samples.flight("UA30")),
      ("OLD", samples.flight_arriving(samples.today - day * 365)),
    ] {
      expect desk.put_flight(id, reported).status() == 201
    }

    _ = desk.register("orbit", "agency")
    scene(Parties {
      acme: desk.register("acme", "employer"),
      globe: desk.register("globe", "agency"),
    })
  })
}

// Books these people together, and lets the party see their documents. Returns the path.
fn book_with_grant(party: Str, people: List<Text>, flight: Text) -> Text {
  path = desk.path_of(desk.book(people.map(id => traveler(id, [flight]))))
  expect desk.grant(path, party, people, [flight], Rights { document: :see }).status() == 200
  path
}

// The first traveler of each reservation on staff's list for the party, such as "bo hal".
fn listed_for(party: Str) -> Text {
  page = staff().get("/reservations?party={party}")
  List
    .filled_by(
      page.int_at("reservations.size"),
      i => page.text_at("reservations.{i}.passengers.0.id"),
    )
    .join(" ")
}

test "staff find a party's grants after a split, even those that have faded" {
  with_parties(_ => {
    path = book_with_grant("acme", ["ida", "bo"], "F1")
    _ = desk.book([traveler("cy", ["F1"])])
    _ = book_with_grant("acme", ["hal"], "OLD")
    expect desk.split(path, ["ida"]).status() == 201
    expect listed_for("acme") == "bo hal ida"

    whole = staff().get("/reservations")
    var cursor = ""
    for at in [0, 2, 3] {
      page = staff().get("/reservations?party=acme&limit=1&from={cursor}")
      expect page.json_at("reservations") == "[{whole.json_at("reservations.{at}")}]"
      if at == 3 { expect not page.body.contains("next") } else { cursor = page.text_at("next") }
    }

    expect staff().delete("{path}/grants/acme").status() == 200
    expect listed_for("acme") == "hal ida"
    kill()
    start([])
    expect listed_for("acme") == "hal ida"
    expect staff().delete("/parties/acme/key").status() == 204
    expect listed_for("acme") == "hal ida"
  })
}

test "staff find what an agency manages, though it has no grant there" {
  with_parties(parties => {
    path = desk.path_of(desk.book_through("globe", ["ida", "bo"].map(id => traveler(id, ["F1"]))))
    expect desk.split(path, ["ida"]).status() == 201
    expect desk.transfer(path, "orbit").status() == 200
    expect ["globe", "orbit", "acme"].map(listed_for) == ["ida", "bo", ""]
    expect parties.globe.get("/reservations").body == `{"reservations":[]}`
  })
}

// What the last build without a list by party saved of the scene above.
const old_transfer = embed "../test/old_transfer/"

test "staff find what an agency manages in data from before they could" {
  scenarios.run(main.main, autostart: false, settings: [desk.staff_setting], () => {
    for (name, contents) in old_transfer { scenarios.write_file("data/{name}", contents) }
    start([])
    expect ["globe", "orbit", "acme"].map(listed_for) == ["ida", "bo", ""]
    globe = desk.key_holder("globe", staff().post("/parties/globe/key", ""))
    expect globe.get("/reservations").body == `{"reservations":[]}`
  })
}

test "the list refuses a party that's unknown or empty, and a name that it doesn't read" {
  with_parties(parties => {
    for party in ["nobody", "ACME", "acme%20"] {
      unknown = staff().get("/reservations?party={party}")
      expect unknown.status() == 409 and unknown.text_at("error") == "unknown_party"
    }

    for client in [staff(), parties.acme] {
      for query in [
        "party=", "party", "partie=acme", "Party=acme", "party%3Dacme", "?party=acme",
        "party=acme&party=globe", "party=acme&x=", "limt=1",
      ] {
        expect client.get("/reservations?{query}").status() == 400
      }

      for query in ["", "from=", "limit=1&"] {
        expect client.get("/reservations?{query}").status() == 200
      }
    }
  })
}

test "a party that asks for any party's list gets the same refusal" {
  with_parties(parties => {
    _ = book_with_grant("acme", ["ann"], "F1")
    replies = ["acme", "globe", "nobody"].map(id => parties.acme.get("/reservations?party={id}"))
    expect replies.all(reply => reply.status() == 400 and reply.body == replies[0].body)
    expect anonymous().get("/reservations?party=acme").status() == 401
  })
}
