// Rerouting a whole flight, across reservations. closed_flights.tests has the cases for one that
// has closed.
import json
import tasks
import server/scenarios
import ../desk {
  aboard, code_of, conflict_in, look_up, pairings, restart, staff, traveler, with_server,
}
import ../rights { Rights }
import ../view { StaffView }
import ./set_ups { Narrowing, book_pair }

with scenarios

test "a flight's reroute treats each reservation as its own would, and says whom to tell" {
  with_server(() => {
    desk.record_flights(["LH1", "LH2", "UA1", "UA2"])
    (employer, partner) = (desk.register("acme", "employer"), desk.register("LH", "partner"))
    couple = desk.book(["bo", "ann"].map(id => traveler(id, ["LH1"])))
    (single, other) = (desk.book([traveler("cy", ["LH1"])]), desk.book([traveler("di", ["LH2"])]))
    path = desk.path_of(couple)
    ticket = `{"seat":"1A","fare":{"amount":100,"currency":"EUR"}}`
    expect staff().patch("{path}/passengers/ann/flights/LH1", ticket).status() == 204
    for party in ["LH", "acme"] { _ = desk.grant(path, party, ["ann"], ["LH1"], Rights {}) }
    _ = desk.grant(desk.path_of(single), "acme", ["cy"], ["LH1"], Rights {})
    expect desk.cancel("LH1").status() == 200

    (clerk, body) = (staff().with_header("idempotency-key", "1"), `{"replacements":["UA1","UA2"]}`)
    moved = clerk.post("/flights/LH1/reroute", body)
    expect moved.status() == 200 and moved.int_at("reservations.size") == 2
    expect moved.json_at("reservations.0")
      == `{"id":"`
        + couple.text_at("id")
        + `","passengers":["ann","bo"],"new_code":"`
        + code_of(path)
        + `"}`
    expect moved.json_at("reservations.1")
      == `{"id":"` + single.text_at("id") + `","passengers":["cy"]}`
    expect pairings(look_up(couple.text_at("code"))) == "bo/UA1 bo/UA2 ann/UA1 ann/UA2"
    expect pairings(look_up(single.text_at("code"))) == "cy/UA1 cy/UA2"

    shown = staff().get(path)
    expect not shown.body.contains(`"1A"`) and shown.body.count(`"EUR"`) == 1
    expect shown.int_at("passengers.1.flights.0.fare.amount") == 100
    expect partner.get(path).status() == 404
    for flight in ["LH1", "UA1", "UA2"] { expect aboard(partner, flight) == "404" }
    for flight in ["UA1", "UA2"] { expect aboard(employer, flight) == "ann cy" }
    expect aboard(staff(), "LH1") == "" and staff().get(desk.path_of(other)).body == other.body

    expect clerk.post("/flights/LH1/reroute", body).body == moved.body
    again = staff().with_header("idempotency-key", "2").post("/flights/LH1/reroute", body)
    expect conflict_in(again) == "not_booked"
  })
}

test "a full flight is shared among others, by more names than a reservation holds" {
  with_server(() => {
    desk.record_flights(["LH1", "LH2"])
    ids = List.filled_by(150, i => "p{i.zero_pad(3)}")
    paths = ids.chunks(2).map(two => desk.path_of(desk.book(two.map(id => traveler(id, ["LH1"])))))
    expect desk.reroute_flight("LH1", ["LH2"], copy ids[..101]).int_at("reservations.size") == 51
    expect desk.reroute_flight("LH1", []).int_at("reservations.size") == 25
    restart()
    expect aboard(staff(), "LH2") == ids[..101].join(" ") and aboard(staff(), "LH1") == ""
    everyone = paths.flat_map(path => json.decode<StaffView>(staff().get(path).body).passengers)
    expect everyone.filter(shown => shown.flights.is_empty()).map(shown => shown.id) == ids[101..]
  })
}

test "a flight's reroute is refused for its id, its replacements, its names and then its travelers" {
  with_server(() => {
    (_, agency) = book_pair()
    desk.record_flights(["LH2"])
    expect desk.cancel("LH2").status() == 200
    expect agency.post("/flights/LH1/reroute", `{"replacements":[]}`).status() == 403
    expect desk.reroute_flight("NOPE", ["NOPE"]).status() == 404
    named: List<Text> = ["ann", "zed"]
    expect conflict_in(desk.reroute_flight("LH1", ["LH1", "LH2", "NOPE"], named))
      == "unknown_flight"
    expect conflict_in(desk.reroute_flight("LH1", ["LH1", "LH2"], named)) == "flight_cancelled"
    expect conflict_in(desk.reroute_flight("LH1", ["LH1"], named)) == "not_booked"
    expect conflict_in(desk.reroute_flight("LH1", ["LH1"], ["ann"])) == "blocked"
  })
}

test "a flight's reroute lists everyone who blocks it, and moves nobody" {
  with_server(() => {
    others = List.filled_by(15, i => "ZZ{i + 1}")
    desk.record_flights(["LH1", "LH2", "LH3"])
    desk.record_flights(others)
    di = desk.book([traveler("di", others + ["LH1"])])
    (ann, bo) = (desk.book([traveler("ann", ["LH1"])]), desk.book([traveler("bo", ["LH1", "LH2"])]))
    (elsewhere, cy) = (desk.book([traveler("cy", ["LH3"])]), desk.book([traveler("cy", ["LH1"])]))

    refused = desk.reroute_flight("LH1", ["LH2", "LH3"])
    expect conflict_in(refused) == "blocked" and not refused.text_at("message").is_empty()
    expect refused.int_at("blocked.size") == 3
    for i, (booked, id, reason) in [
      (bo, "bo", "already_booked"),
      (cy, "cy", "already_booked"),
      (di, "di", "too_many_flights"),
    ] {
      expected = json.object()
        .put("reservation", booked.text_at("id"))
        .put("passenger", id)
        .put("reason", reason)
      expect refused.json_at("blocked.{i}") == expected.finish()
    }

    for repeated in [["LH2", "LH1"], ["LH2", "LH2"]] {
      stuck = desk.reroute_flight("LH1", repeated.map(id => "{id}"), ["ann", "di"])
      expect [0, 1].map(i => stuck.text_at("blocked.{i}.reason"))
        == ["already_booked", "too_many_flights"]
    }

    expect conflict_in(desk.reroute_flight("LH1", ["LH2", "LH3"], ["ann", "zed"])) == "not_booked"
    for booked in [ann, bo, cy, di, elsewhere] {
      expect staff().get(desk.path_of(booked)).body == booked.body
    }

    moved = desk.reroute_flight("LH1", ["LH2", "LH3"], ["ann", "ann"])
    expect moved.json_at("reservations.0.passengers") == `["ann"]`
    expect aboard(staff(), "LH1") == "bo cy di"
  })
}

test "whatever a flight's reroute sends, it changes just the travelers that it names, or nobody" {
  set_time_limit(120s)
  tries = List.filled_by(each(1, 2), _ => each(Narrowing.all))
  body = `{"replacements":[]` + tries.map(narrowing => ",{narrowing.member}").join("") + "}"
  with_server(() => {
    (path, _) = book_pair()
    before = staff().get(path).body
    status = staff().post("/flights/LH1/reroute", body).status()
    outcome = if status == 200 { pairings(staff().get(path)) } else { "{status}" }
    expect outcome == if tries is [only] { only.outcome } else { "400" }
    if status != 200 { expect staff().get(path).body == before }
  })
}

test "whatever fails, a flight's reroute moves everyone or nobody, and a retry doesn't repeat it" {
  with_server(() => {
    trip = desk.set_up_trip()
    desk.record_flights(["UA1"])
    _ = desk.book([traveler("di", ["LH9"])])
    (old_code, clerk) = (code_of(trip.path), staff().with_header("idempotency-key", "move-1"))
    first = simulate(() => clerk.post("/flights/LH9/reroute", `{"replacements":["UA1"]}`))

    is_moved = aboard(staff(), "UA1") != ""
    expect ["LH9", "UA1"].map(flight => aboard(staff(), flight))
      == if is_moved { ["", "ann di"] } else { ["ann di", ""] }
    expect look_up(old_code).text_at("passengers.0.flights.1.id")
      == if is_moved { "UA1" } else { "LH9" }
    expect (code_of(trip.path) != old_code) == is_moved
    if first.end is :status(200) { expect is_moved }

    retry = clerk.post("/flights/LH9/reroute", `{"replacements":["UA1"]}`)
    expect retry.int_at("reservations.size") == 2
    expect retry.text_at("reservations.0.new_code") == code_of(trip.path)
    expect aboard(staff(), "UA1") == "ann di"
  })
}

test "a flight's reroute that races a split and a booking moves everyone or nobody" {
  with_server(() => {
    (path, _) = book_pair()
    desk.record_flights(["LH2"])
    replies = simulate(only: [], () => tasks.map_index(3, i => match i {
      0 => desk.reroute_flight("LH1", ["LH2"])
      1 => desk.book([traveler("bo", ["LH2"])])
      else => desk.split(path, ["bo"])
    }))

    is_moved = replies[0].status() == 200
    expect replies[2].status() == 201
    expect replies[1].status() == if is_moved { 409 } else { 201 }
    if not is_moved { expect conflict_in(replies[0]) == "blocked" }
    expect ["LH1", "LH2"].map(flight => aboard(staff(), flight))
      == if is_moved { ["", "ann bo"] } else { ["ann bo", "bo"] }
  })
}
