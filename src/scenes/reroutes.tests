// Rerouting within one reservation, and what that does to a partner's grants.
import server/scenarios { day, wait }
import ../desk { code_of, conflict_in, pairings, staff, traveler, with_server }
import ../flight { Flight }
import ../rights { Rights }
import ./set_ups { Narrowing, arriving_in, book_pair, expect_last_day }

with scenarios

test "a partner whose last flight is removed can't read, list or edit, and the code is replaced" {
  with_server(() => {
    trip = desk.set_up_trip()
    desk.record_flights(["LH10"])
    code = code_of(trip.path)
    expect desk.reroute(trip.path, "LH9", ["LH10"]).text_at("code") == code
    expect pairings(trip.partner.get(trip.path)) == "ann/ZZ1 ann/LH10"

    expect pairings(desk.reroute(trip.path, "LH10", ["ZZ9"])) == "ann/ZZ1 ann/ZZ9 bo/ZZ1 bo/ZZ9"
    expect trip.partner.get(trip.path).status() == 404
    expect trip.partner.get("/reservations").int_at("reservations.size") == 0
    expect trip.partner.patch("{trip.path}/passengers/ann/flights/ZZ9", `{"seat":"1A"}`).status()
      == 404
    expect_last_day(code, "ann/ZZ1 ann/ZZ9 bo/ZZ1 bo/ZZ9")
    expect pairings(trip.employer.get(trip.path)) == "ann/ZZ1 ann/ZZ9"
  })
}

test "grants that a partner lost with its last flight don't come back with another" {
  with_server(() => {
    trip = desk.set_up_trip()
    expect desk.reroute(trip.path, "LH9", ["ZZ9"]).status() == 200
    expect desk.reroute(trip.path, "ZZ9", ["LH9"]).status() == 200
    expect trip.partner.get(trip.path).status() == 404
  })
}

test "a later flight brings back a partner's faded rights, as far as each flight's arrival allows" {
  with_server(() => {
    expect desk.put_flight("OUT", arriving_in(day * -10)).status() == 201
    expect desk.put_flight("HOME2", arriving_in(day)).status() == 201
    for id in ["BACK", "HOME"] {
      expect desk.put_flight(id, Flight { ..arriving_in(day), carrier: "XX" }).status() == 201
    }

    partner = desk.register("LH", "partner")
    path = desk.path_of(desk.book([traveler("cy", ["OUT", "BACK", "HOME"])]))
    expect desk.grant(path, "LH", ["cy"], ["OUT", "BACK"], Rights { document: :see }).status()
      == 200
    faded = partner.get(path)
    expect [0, 1].map(i => faded.text_at("passengers.0.flights.{i}.stage"))
      == ["records", "records"]
    expect not faded.contains("cy-document")

    expect desk.reroute(path, "HOME", ["HOME2"]).status() == 200
    back = partner.get(path)
    expect pairings(back) == "cy/OUT cy/BACK"
    expect [0, 1].map(i => back.text_at("passengers.0.flights.{i}.stage")) == ["records", "active"]
    expect back.text_at("passengers.0.document") == "cy-document"
  })
}

test "when a missed flight is replaced, its grants apply in full to the new one" {
  with_server(() => {
    trip = desk.set_up_trip()
    desk.record_flights(["ZZ2"])
    wait(day)
    expect desk.reroute(trip.path, "ZZ1", ["ZZ2"]).status() == 200
    expect trip.companion.get(trip.path).text_at("passengers.0.flights.0.rights.seat") == "change"
  })
}

test "a reroute can't take another reservation's pairing until that one has let it go" {
  with_server(() => {
    path = desk.set_up_trip().path
    other = desk.path_of(desk.book([traveler("ann", ["ZZ9"])]))
    before = staff().get(path).body
    expect conflict_in(desk.reroute(path, "LH9", ["ZZ9"])) == "already_booked"
    expect conflict_in(desk.reroute(other, "LH9", [])) == "not_booked"
    expect staff().get(path).body == before
    expect desk.reroute(other, "ZZ9", []).status() == 200
    expect desk.reroute(path, "LH9", ["ZZ9"]).status() == 200
  })
}

// The body of a reroute that removes LH1, with these members added.
fn removal(members: [Text]) -> Text {
  `{"flight":"LH1","replacements":[]` + members.map(member => ",{member}").join("") + "}"
}

test "a reroute with a query or null passengers is refused, and changes nobody" {
  with_server(() => {
    (path, _) = book_pair()
    before = staff().get(path).body
    for (query, body) in [
      ("?passenger=ann", removal([])),
      ("?passengers=ann", removal([])),
      ("", removal([`"passengers":null`])),
    ] {
      expect staff().post("{path}/reroute{query}", body).status() == 400
      expect staff().get(path).body == before
    }

    expect pairings(staff().post("{path}/reroute", removal([`"passengers":["ann"]`]))) == "bo/LH1"
    everyone = staff().post("{path}/reroute?", removal([]))
    expect everyone.status() == 200 and pairings(everyone) == ""
  })
}

test "whatever a reroute sends, it changes just the travelers that it names, or nobody" {
  set_time_limit(120s)
  tries = List.filled_by(each(1, 2), _ => each(Narrowing.all))
  body = removal(tries.map(narrowing => "{narrowing.member}"))
  with_server(() => {
    (path, _) = book_pair()
    before = staff().get(path).body
    for query in ["passenger=bo", "passenger%3Dbo", "x=", "bo", "=bo", "&", "?", "%20"] {
      expect staff().post("{path}/reroute?{query}", body).status() == 400
    }

    reply = staff().post("{path}/reroute", body)
    expect pairings(reply) == if tries is [only] { only.outcome } else { "400" }
    expect staff().get(path).body == if reply.status() == 200 { reply.body } else { before }
  })
}
