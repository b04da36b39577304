// What can and can't be done to a flight once it has been over for 72 hours.
import server/scenarios { TestClient, day, wait }
import ../desk {
  aboard, code_of, conflict_in, look_up, pairings, restart, staff, traveler, with_server,
}
import ../flight { Flight }
import ../rights { Rights }
import ./set_ups { arriving_in, book_pair, book_past_flights }

with scenarios

// Books Ann on OLD, which arrived 100 days ago, and grants acme the right to change her document.
// Returns the reservation's path and that employer.
fn book_old_flight() -> (Text, TestClient) {
  expect desk.put_flight("OLD", arriving_in(day * -100)).status() == 201
  employer = desk.register("acme", "employer")
  path = desk.path_of(desk.book([traveler("ann", ["OLD"])]))
  expect desk.grant(path, "acme", ["ann"], ["OLD"], Rights { document: :change }).status() == 200
  (path, employer)
}

test "a flight closes 72 hours after it arrives, to all but a report that changes nothing" {
  with_server(() => {
    closed = arriving_in(-73h - 123us)
    expect desk.put_flight("OLD", closed).status() == 201
    restart()
    for (changed, code) in [
      (Flight { ..closed, destination: "BOS" }, "flight_closed"),
      (Flight { ..closed, origin: "MUC" }, "flight_closed"),
      (Flight { ..closed, number: "2" }, "flight_closed"),
      (Flight { ..closed, departs: closed.departs - 1h }, "flight_closed"),
      (Flight { ..closed, carrier: "UA" }, "carrier_is_fixed"),
    ] {
      refused = desk.put_flight("OLD", changed)
      expect conflict_in(refused) == code
      expect desk.put_flight("OLD", closed).status() == 200
    }

    expect desk.put_flight("LATE", arriving_in(-71h)).status() == 201
    expect desk.put_flight("LATE", arriving_in(day)).status() == 200
  })
}

test "using an old flight's id again is refused, and gives nobody a right back" {
  with_server(() => {
    (path, employer) = book_old_flight()
    for restarts in [false, true] {
      if restarts { restart() }

      refused = desk.put_flight("OLD", arriving_in(day))
      expect employer.get(path).status() == 404
      expect employer.patch("{path}/passengers/ann", `{"document":"P1234567"}`).status() == 404
      expect look_up(code_of(path)).status() == 404
      expect conflict_in(refused) == "flight_closed"
    }
  })
}

test "a mistyped year can't close a flight that's still to fly" {
  with_server(() => {
    code = code_of(book_pair().0)
    refused = desk.put_flight("LH1", arriving_in(day * -365))
    expect conflict_in(refused) == "flight_closed"
    expect look_up(code).text_at("passengers.0.flights.0.stage") == "active"
    expect desk.put_flight("LH1", arriving_in(-1h)).status() == 200
    expect look_up(code).text_at("passengers.0.flights.0.stage") == "read_only"
  })
}

test "a closed flight can't be cancelled, but a cancellation can always be repeated" {
  with_server(() => {
    _ = book_past_flights()
    refused = desk.cancel("RECENT")
    expect conflict_in(refused) == "flight_closed"

    expect desk.put_flight("LATE", arriving_in(-71h)).status() == 201
    expect desk.cancel("LATE").json_at("passengers") == "[]"
    wait(2h)
    expect desk.cancel("LATE").status() == 200
  })
}

test "staff correct a closed flight by rerouting to another, and its grants carry" {
  with_server(() => {
    (path, employer) = book_old_flight()
    expect desk.put_flight("NEW", arriving_in(day)).status() == 201
    expect desk.reroute(path, "OLD", ["NEW"]).status() == 200
    shown = employer.get(path)
    expect pairings(shown) == "ann/NEW"
    expect shown.text_at("passengers.0.document") == "ann-document"
    expect shown.text_at("passengers.0.flights.0.stage") == "active"
  })
}

test "a closed flight's travelers can be rerouted by name, and its grants carry" {
  with_server(() => {
    employer = book_past_flights()
    desk.record_flights(["LH1"])
    expect desk.reroute_flight("RECENT", ["LH1"], ["ann"]).status() == 200
    listed = employer.get("/flights/LH1")
    expect listed.text_at("passengers.0.stage") == "active"
    expect listed.text_at("passengers.0.document") == "ann-document"
  })
}

test "a flight's reroute needs names once the flight has closed, and a reservation's never does" {
  with_server(() => {
    desk.record_flights(["LH30"])
    for (id, ago) in [("LATE", 71h), ("GONE", 73h), ("OLD", day * 365)] {
      expect desk.put_flight(id, arriving_in(-ago)).status() == 201
    }

    _ = desk.book([traveler("bo", ["LATE"])])
    cy = desk.path_of(desk.book([traveler("cy", ["GONE"])]))
    (clerk, body) = (staff().with_header("idempotency-key", "1"), `{"replacements":["LH30"]}`)
    moved = clerk.post("/flights/LATE/reroute", body)
    expect moved.status() == 200
    for flight in ["GONE", "OLD"] {
      expect conflict_in(desk.reroute_flight(flight, ["LH30"])) == "flight_closed"
    }

    expect pairings(desk.reroute(cy, "GONE", ["LH30"])) == "cy/LH30"
    expect desk.reroute_flight("LH30", ["OLD"]).status() == 200

    wait(2h)  // LATE closes, and a retry still gets its first reply.
    expect clerk.post("/flights/LATE/reroute", body).body == moved.body
  })
}

test "undoing a reroute onto last year's flight leaves last year's travelers alone" {
  with_server(() => {
    desk.record_flights(["LH30", "LH31"])
    expect desk.cancel("LH31").status() == 200
    expect desk.put_flight("OLD", arriving_in(day * -365)).status() == 201
    employer = desk.register("acme", "employer")
    hal = desk.path_of(desk.book([traveler("hal", ["OLD"])]))
    expect desk.grant(hal, "acme", ["hal"], ["OLD"], Rights { document: :change }).status() == 200
    ann = desk.path_of(desk.book([traveler("ann", ["LH30"])]))
    expect desk.reroute(ann, "LH30", ["OLD"]).status() == 200
    before = [hal, ann].map(path => staff().get(path).body)

    choices: List<List<Text>> = [["LH30"], [], ["OLD"]]
    for replacements in choices {
      refused = desk.reroute_flight("OLD", replacements)
      expect employer.get(hal).status() == 404
      expect conflict_in(refused) == "flight_closed"
      expect refused.text_at("message").contains("name the passengers")
    }

    expect conflict_in(desk.reroute_flight("OLD", ["NOPE"])) == "unknown_flight"
    expect conflict_in(desk.reroute_flight("OLD", ["LH31"])) == "flight_cancelled"
    expect [hal, ann].map(path => staff().get(path).body) == before

    expect desk.reroute_flight("OLD", ["LH30"], ["ann"]).status() == 200
    expect aboard(staff(), "LH30") == "ann" and staff().get(hal).body == before[0]
    expect look_up(code_of(hal)).status() == 404 and employer.get(hal).status() == 404
  })
}
