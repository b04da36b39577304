// An old code's last day, on the real server. F1 and F2 are LH's, U1 is UA's and X1 is XX's.
import json
import tasks
import server/scenarios { TestClient, day, move_clock, set_disk_fault, wait }
import ../desk { code_of, look_up, pairings, restart, set_clock, staff, traveler, with_server }
import ../rights { Rights }
import ../samples
import ../view { CodeView }

with scenarios

// Ann and Bo's direct booking on F1. LH has a grant on Ann's flight.
data Couple { path: Text, first_code: Text, partner: TestClient }

fn with_couple(scene: fn(Couple)) {
  with_server(() => {
    for (id, carrier) in [("F1", "LH"), ("F2", "LH"), ("U1", "UA"), ("X1", "XX")] {
      expect desk.put_flight(id, samples.flight("{carrier}40")).status() == 201
    }

    for (id, kind) in [("UA", "partner"), ("globe", "agency"), ("rival", "agency")] {
      _ = desk.register(id, kind)
    }

    partner = desk.register("LH", "partner")
    path = desk.path_of(desk.book(["ann", "bo"].map(id => traveler(id, ["F1"]))))
    expect desk.grant(path, "LH", ["ann"], ["F1"], Rights {}).status() == 200
    scene(Couple { path, first_code: code_of(path), partner })
  })
}

// This and the next return the reservation's new code.
fn Couple.leave_lh(self) -> Text { desk.reroute(@path, "F1", ["U1"]).text_at("code") }

fn Couple.grant_and_leave(self, partner: Str, flight: Str, replacement: Str) -> Text {
  expect desk.grant(@path, partner, ["ann"], [flight], Rights {}).status() == 200
  desk.reroute(@path, flight, [replacement]).text_at("code")
}

fn shown_by(codes: [Text]) -> List<Text> { codes.map(code => pairings(look_up(code))) }

// Whether each gets the same 404 as a code that was never issued.
fn are_dead(codes: [Text]) -> Bool {
  unknown = look_up("222222222222")
  codes
    .map(code => look_up(code))
    .all(reply => reply.status() == 404 and reply.body == unknown.body)
}

fn expiry_of(code: Str) -> Moment? { json.decode<CodeView>(look_up(code).body).code_expires }

const ten_on_10_march = samples.today + 24h * 9 + 1h

// Returns the exact time, which is later by the milliseconds that the request took to arrive.
fn expiry_at_ten_on_11_march(code: Str) -> Moment {
  expect look_up(code).text_at("code_expires").starts_with("2027-03-11T10:00:00.")
  expiry_of(code) else panic("it has the field")
}

test "an old code shows just what the new one does, and when it expires" {
  with_couple(couple => {
    expect not look_up(couple.first_code).contains("code_expires")
    set_clock(ten_on_10_march)
    second = couple.leave_lh()
    ann = "{couple.path}/passengers/ann"
    ticket = `{"seat":"2C","fare":{"amount":100,"currency":"EUR"}}`
    expect staff().patch("{ann}/flights/U1", ticket).status() == 204
    expect staff().patch(ann, `{"document":"P1234567"}`).status() == 204

    (by_old, by_new) = (look_up(couple.first_code), look_up(second))
    expect pairings(by_new) == "ann/U1 bo/U1"
    expect by_new.text_at("passengers.0.flights.0.seat") == "2C"
    expiry = "\"code_expires\":{json.encode(expiry_at_ten_on_11_march(couple.first_code))},"
    expect by_old.body == by_new.body.replace(`"passengers"`, expiry + `"passengers"`)
    for secret in ["EUR", "P1234567", couple.first_code, second] {
      expect not by_old.contains(secret) and not by_new.contains(secret)
    }

    expect couple.partner.get(couple.path).status() == 404
  })
}

test "an old code works to its last second, and no lookup or restart gives it longer" {
  with_couple(couple => {
    set_clock(ten_on_10_march)
    (first, second) = (couple.first_code, couple.leave_lh())
    typed = "{first[..4]}-{first[4..8]}-{first[8..]}".lower_ascii()
    expires = expiry_at_ten_on_11_march(first)
    set_clock(expires - 1s)
    expect expiry_of(first) == expires and expiry_of(typed) == expires
    restart()
    expect expiry_of(first) == expires
    set_clock(expires)
    expect are_dead([first, typed])
    expect expiry_of(second) is none
  })
}

test "a flight's reroute gives a day to just the codes that it replaces, and a retry adds none" {
  with_couple(couple => {
    single = desk.book([traveler("cy", ["F1"])]).text_at("code")
    expect desk.cancel("F1").status() == 200
    (clerk, body) = (staff().with_header("idempotency-key", "1"), `{"replacements":["U1"]}`)
    set_clock(ten_on_10_march)
    moved = clerk.post("/flights/F1/reroute", body)
    expect moved.body.count("new_code") == 1
    expect moved.text_at("reservations.0.new_code") == code_of(couple.path)
    expect shown_by([couple.first_code, single]) == ["ann/U1 bo/U1", "cy/U1"]
    expires = expiry_at_ten_on_11_march(couple.first_code)
    expect expiry_of(single) is none

    wait(1h)
    expect clerk.post("/flights/F1/reroute", body).body == moved.body
    expect expiry_of(couple.first_code) == expires
  })
}

test "each old code has its own 24 hours" {
  with_couple(couple => {
    second = couple.leave_lh()
    wait(10h)
    codes = [couple.first_code, second, couple.grant_and_leave("UA", "U1", "X1")]
    trip = "ann/X1 bo/X1"
    expect shown_by(codes) == [trip, trip, trip]
    wait(14h)
    expect shown_by(codes) == ["404", trip, trip]
    wait(10h)
    expect shown_by(codes) == ["404", "404", trip]
  })
}

test "setting the clock back doesn't revive a code that has expired" {
  with_couple(couple => {
    second = couple.leave_lh()
    wait(10h)
    _ = couple.grant_and_leave("UA", "U1", "X1")
    wait(14h)
    wait(5s)
    move_clock(-1h)
    restart()
    expect shown_by([couple.first_code, second]) == ["404", "ann/X1 bo/X1"]
  })
}

test "a code expires on time even if nothing can be saved" {
  with_couple(couple => {
    _ = couple.leave_lh()
    set_disk_fault(:full)
    wait(day)
    wait(5s)
    expect scenarios.stored_rows("expiring_codes").size == 1
    expect are_dead([couple.first_code])
  })
}

test "replacing a code by hand ends all the earlier ones, for good" {
  with_couple(couple => {
    earlier = [couple.first_code, couple.leave_lh(), couple.grant_and_leave("UA", "U1", "X1")]
    by_hand = staff().post("{couple.path}/code", "").text_at("code")
    expect are_dead(earlier)
    restart()
    expect are_dead(earlier)

    expect desk.reroute(couple.path, "X1", ["F2"]).text_at("code") == by_hand
    set_clock(ten_on_10_march)
    expect couple.grant_and_leave("LH", "F2", "U1") != by_hand
    expect pairings(look_up(by_hand)) == "ann/U1 bo/U1"
    _ = expiry_at_ten_on_11_march(by_hand)
    expect are_dead(earlier)
  })
}

test "an old code that has nothing to show gets 404" {
  with_couple(couple => {
    second = desk.reroute(couple.path, "F1", []).text_at("code")
    expect second != couple.first_code
    expect are_dead([couple.first_code, second])
  })
}

test "after a split, old codes show just those who stayed, whatever the others' code does" {
  with_couple(couple => {
    earlier = [couple.first_code, couple.leave_lh()]
    moved = desk.split(couple.path, ["bo"]).text_at("moved.id")
    expect shown_by(earlier) == ["ann/U1", "ann/U1"]
    expect staff().post("/reservations/{moved}/code", "").status() == 200
    expect shown_by(earlier) == ["ann/U1", "ann/U1"]
  })
}

test "a transfer ends every earlier code, but only if it replaces an agency" {
  with_couple(couple => {
    earlier = [couple.first_code, couple.leave_lh()]
    for _ in 0..2 {
      expect desk.transfer(couple.path, "globe").text_at("code") == earlier[1]
      expect shown_by(earlier) == ["ann/U1 bo/U1", "ann/U1 bo/U1"]
    }

    latest = desk.transfer(couple.path, "rival").text_at("code")
    expect are_dead(earlier)
    expect pairings(look_up(latest)) == "ann/U1 bo/U1"
  })
}

test "a leaked code ends even if a reroute and a split replace it at the same time" {
  with_couple(couple => {
    replies = simulate(only: [], () => tasks.map_index(3, i => match i {
      0 => desk.reroute_flight("F1", ["U1"])
      1 => desk.split(couple.path, ["bo"])
      else => staff().post("{couple.path}/code", "")
    }))

    expect replies.map(reply => reply.status()) == [200, 201, 200]
    expect are_dead([couple.first_code])
    expect pairings(look_up(replies[2].text_at("code"))) == "ann/U1"
  })
}

// What the last build without old codes saved when it rerouted Ann and Bo from F1 to U1, and when.
const old_store = embed "../../test/old_store/"
const old_reroute = Moment.from_seconds(1_799_370_395)

test "data from before old codes had a day still opens, and its replaced codes stay dead" {
  desk.with_old_data(old_store, old_reroute + 1m, () => {
    expect are_dead(["HZ7D2D6MSAGY"])
    expect pairings(look_up("HRRQTQQFCL3D")) == "ann/U1 bo/U1"
    expect expiry_of("HRRQTQQFCL3D") is none
  })
}
