// An old code's last day, on the real server. F1 and F2 are LH's, U1 is UA's and X1 is XX's.
import tasks
import server/scenarios { TestClient, day, kill, move_clock, start, wait }
import ./desk { code_of, look_up, pairings, staff, traveler }
import ./main
import ./rights { Rights }
import ./samples

with scenarios

// Ann and Bo's direct booking on F1. LH has a grant on Ann's flight.
data Couple { path: Text, first_code: Text, partner: TestClient }

fn with_couple(scene: fn(Couple)) {
  scenarios.run(main.main, settings: [desk.staff_setting], () => {
    for (id, carrier) in [("F1", "LH"), ("F2", "LH"), ("U1", "UA"), ("X1", "XX")] {
      expect desk.put_flight(id, samples.flight("{carrier}40")).status() == 201
    }

    for (id, kind) in [("UA", "partner"), ("globe", "agency"), ("rival", "agency")] {
      _ = desk.register(id, kind)
    }

    partner = desk.register("LH", "partner")
    path = desk.path_of(desk.book(["ann", "bo"].map(id => traveler(id, ["F1"]))))
    expect desk.grant(path, "LH", ["ann"], ["F1"], Rights {}).status() == 200
    scene(Couple { path, first_code: code_of(path), partner })
  })
}

// This and the next return the reservation's new code.
fn Couple.leave_lh(self) -> Text { desk.reroute(@path, "F1", ["U1"]).text_at("code") }

fn Couple.grant_and_leave(self, partner: Str, flight: Str, replacement: Str) -> Text {
  expect desk.grant(@path, partner, ["ann"], [flight], Rights {}).status() == 200
  desk.reroute(@path, flight, [replacement]).text_at("code")
}

fn shown_by(codes: [Text]) -> List<Text> { codes.map(code => pairings(look_up(code))) }

// Whether each gets the same 404 as a code that was never issued.
fn are_dead(codes: [Text]) -> Bool {
  unknown = look_up("222222222222")
  codes
    .map(code => look_up(code))
    .all(reply => reply.status() == 404 and reply.body == unknown.body)
}

fn restart() {
  kill()
  start([])
}

test "each old code has its own 24 hours" {
  with_couple(couple => {
    second = couple.leave_lh()
    wait(10h)
    codes = [couple.first_code, second, couple.grant_and_leave("UA", "U1", "X1")]
    trip = "ann/X1 bo/X1"
    expect shown_by(codes) == [trip, trip, trip]
    wait(14h)
    expect shown_by(codes) == ["404", trip, trip]
    wait(10h)
    expect shown_by(codes) == ["404", "404", trip]
  })
}

test "replacing a code by hand ends all the earlier ones, for good" {
  with_couple(couple => {
    earlier = [couple.first_code, couple.leave_lh(), couple.grant_and_leave("UA", "U1", "X1")]
    by_hand = staff().post("{couple.path}/code", "").text_at("code")
    expect are_dead(earlier)
    restart()
    expect are_dead(earlier)

    expect desk.reroute(couple.path, "X1", ["F2"]).text_at("code") == by_hand
    expect couple.grant_and_leave("LH", "F2", "U1") != by_hand
    expect pairings(look_up(by_hand)) == "ann/U1 bo/U1"
    expect are_dead(earlier)
  })
}

test "an old code that has nothing to show gets 404" {
  with_couple(couple => {
    second = desk.reroute(couple.path, "F1", []).text_at("code")
    expect second != couple.first_code
    expect are_dead([couple.first_code, second])
  })
}

test "after a split, old codes show just those who stayed, whatever the others' code does" {
  with_couple(couple => {
    earlier = [couple.first_code, couple.leave_lh()]
    moved = desk.split(couple.path, ["bo"]).text_at("moved.id")
    expect shown_by(earlier) == ["ann/U1", "ann/U1"]
    expect staff().post("/reservations/{moved}/code", "").status() == 200
    expect shown_by(earlier) == ["ann/U1", "ann/U1"]
  })
}

test "a transfer ends every earlier code, but only if it replaces an agency" {
  with_couple(couple => {
    earlier = [couple.first_code, couple.leave_lh()]
    for _ in 0..2 {
      expect desk.transfer(couple.path, "globe").text_at("code") == earlier[1]
      expect shown_by(earlier) == ["ann/U1 bo/U1", "ann/U1 bo/U1"]
    }

    latest = desk.transfer(couple.path, "rival").text_at("code")
    expect are_dead(earlier)
    expect pairings(look_up(latest)) == "ann/U1 bo/U1"
  })
}

test "a leaked code ends even if a reroute and a split replace it at the same time" {
  with_couple(couple => {
    replies = simulate(only: [], () => tasks.map_index(3, i => match i {
      0 => desk.reroute_flight("F1", ["U1"])
      1 => desk.split(couple.path, ["bo"])
      else => staff().post("{couple.path}/code", "")
    }))

    expect replies.map(reply => reply.status()) == [200, 201, 200]
    expect are_dead([couple.first_code])
    expect pairings(look_up(replies[2].text_at("code"))) == "ann/U1"
  })
}
