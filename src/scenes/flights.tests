// Recording, retiming and cancelling a flight.
import json
import tasks
import server/scenarios { anonymous }
import ../desk { aboard, code_of, conflict_in, look_up, restart, staff, traveler, with_server }
import ../flight { Flight }
import ../rights { Rights }
import ../samples
import ./set_ups { arriving_in }

with scenarios

test "a flight survives a crash, and can be retimed but not given to another carrier" {
  with_server(() => {
    planned = samples.flight("LH1")
    expect desk.put_flight("LH1", planned).status() == 201
    restart()
    expect desk.put_flight("LH1", Flight { ..planned, arrives: planned.arrives + 1h }).status()
      == 200
    expect conflict_in(desk.put_flight("LH1", samples.flight("UA1"))) == "carrier_is_fixed"
  })
}

test "a flight is refused from a stranger, or if it makes no sense" {
  with_server(() => {
    body = json.encode(samples.flight("LH1"))
    expect anonymous().put("/flights/LH1", body).status() == 401
    for (good, bad) in [("T01:", "T09:"), ("FRA", "fra"), ("LH", "L")] {
      expect staff().put("/flights/LH1", body.replace(good, bad)).status() == 400
    }
  })
}

test "cancelling a flight marks it in every view, and changes nothing else" {
  with_server(() => {
    desk.record_flights(["LH1", "LH2"])
    employer = desk.register("acme", "employer")
    path = desk.path_of(desk.book(["ann", "bo"].map(id => traveler(id, ["LH1", "LH2"]))))
    _ = desk.grant(path, "acme", ["ann", "bo"], ["LH1", "LH2"], Rights { seat: :change })
    (before, code) = (staff().get(path).body, code_of(path))
    expect employer.post("/flights/LH1/cancel", "").status() == 403
    expect anonymous().post("/flights/LH1/cancel", "").status() == 401
    expect staff().post("/flights/LH1/cancel?passenger=ann", "").status() == 400
    for body in [`{}`, " ", "null"] {
      expect staff().post("/flights/LH1/cancel", body).status() == 400
    }

    expect desk.cancel("NOPE").status() == 404
    expect staff().get(path).body == before
    expect not before.contains("cancelled")
      and not staff().get("/flights/LH1").contains("cancelled")

    for _ in 0..2 {
      cancelled = desk.cancel("LH1")
      expect cancelled.status() == 200 and cancelled.body == staff().get("/flights/LH1").body
      expect cancelled.json_at("cancelled") == "true" and cancelled.body.count("cancelled") == 1
    }

    expect staff().get(path).body.replace(`"cancelled":true,`, "") == before
    for shown in [staff().get(path), employer.get(path), look_up(code)] {
      for i in 0..2 {
        expect shown.json_at("passengers.{i}.flights.0.cancelled") == "true"
      }

      expect shown.body.count("cancelled") == 2
    }

    expect employer.patch("{path}/passengers/ann/flights/LH1", `{"seat":"1A"}`).status() == 204
    expect desk.split(path, ["bo"]).status() == 201
    expect aboard(employer, "LH1") == "ann bo"
  })
}

test "nobody is booked or rerouted onto a cancelled flight, and no report changes it" {
  with_server(() => {
    desk.record_flights(["LH1", "LH2", "LH3"])
    path = desk.path_of(desk.book([traveler("ann", ["LH2"])]))
    (planned, before) = (samples.flight("LH1"), staff().get(path).body)
    expect desk.cancel("LH1").status() == 200
    for restarts in [false, true] {
      if restarts { restart() }

      expect conflict_in(desk.book([traveler("bo", ["LH3", "LH1"])])) == "flight_cancelled"
      expect conflict_in(desk.reroute(path, "LH2", ["LH1"])) == "flight_cancelled"
      expect conflict_in(desk.reroute(path, "LH2", ["LH1", "NOPE"])) == "unknown_flight"
      expect conflict_in(desk.reroute_flight("LH2", ["LH3", "LH1"])) == "flight_cancelled"
      for (changed, code) in [
        (Flight { ..planned, arrives: planned.arrives + 1h }, "flight_cancelled"),
        (Flight { ..planned, carrier: "UA" }, "carrier_is_fixed"),
        (arriving_in(-73h), "flight_closed"),
      ] {
        expect conflict_in(desk.put_flight("LH1", changed)) == code
      }

      expect desk.put_flight("LH1", planned).status() == 200
      expect staff().get("/flights/LH1").json_at("cancelled") == "true"
      expect aboard(staff(), "LH1") == "" and staff().get(path).body == before
    }
  })
}

test "those who book a flight as it's cancelled are refused, or are on the cancellation's list" {
  with_server(() => {
    desk.record_flights(["LH1", "LH2"])
    path = desk.path_of(desk.book([traveler("bo", ["LH2"])]))
    replies = simulate(only: [], () => tasks.map_index(3, i => match i {
      0 => desk.book([traveler("ann", ["LH1"])])
      1 => desk.reroute(path, "LH2", ["LH1"])
      else => desk.cancel("LH1")
    }))

    expect replies[2].body == staff().get("/flights/LH1").body
    for i, name in ["ann-name", "bo-name"] {
      if replies[2].contains(name) {
        expect replies[i].status() == [201, 200][i]
      } else {
        expect conflict_in(replies[i]) == "flight_cancelled"
      }
    }
  })
}
