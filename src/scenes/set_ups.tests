// The set-ups and checks that scenes on more than one subject use.
import server/scenarios { TestClient, day, wait }
import ../desk { look_up, pairings, staff, traveler, with_server }
import ../flight { Flight }
import ../rights { Rights }
import ../samples

pub fn arriving_in(time_left: Duration) -> Flight {
  samples.flight_arriving(Clock.now() + time_left)
}

// Books Ann and Bo on LH1 through globe, and returns the reservation's path and that agency.
pub fn book_pair() -> (Text, TestClient) {
  desk.record_flights(["LH1"])
  agency = desk.register("globe", "agency")
  (desk.path_of(desk.book_through("globe", ["ann", "bo"].map(id => traveler(id, ["LH1"])))), agency)
}

// Books Ann, with a fare, on RECENT, which arrived 73 hours ago, and on OLD, which arrived 91 days
// ago. Returns an employer that was granted her document and fare on both.
pub fn book_past_flights() -> TestClient {
  expect desk.put_flight("RECENT", arriving_in(-73h)).status() == 201
  expect desk.put_flight("OLD", arriving_in(day * -91)).status() == 201
  employer = desk.register("acme", "employer")
  path = desk.path_of(desk.book([traveler("ann", ["RECENT", "OLD"])]))
  fare = `{"fare":{"amount":100,"currency":"EUR"}}`
  expect staff().patch("{path}/passengers/ann/flights/RECENT", fare).status() == 204
  rights = Rights { document: :see, fare: :see }
  expect desk.grant(path, "acme", ["ann"], ["RECENT", "OLD"], rights).status() == 200
  employer
}

// A member by which staff may try to say whom a reroute is for, and the `pairings` of the reply.
pub table Narrowing | member: Str            | outcome: Str {
  ann               | `"passengers":["ann"]` | "bo/LH1"
  bo                | `"passengers":["bo"]`  | "ann/LH1"
  stranger          | `"passengers":["cy"]`  | "409"
  null              | `"passengers":null`    | "400"
  empty             | `"passengers":[]`      | "400"
  not_a_list        | `"passengers":"ann"`   | "400"
  misspelled        | `"passenger":["ann"]`  | "400"
}

// Checks that a code shows these pairings now, and then waits a day to see that it's dead.
pub fn expect_last_day(code: Str, shown: Str) {
  expect pairings(look_up(code)) == shown
  wait(day)
  expect look_up(code).status() == 404
}

pub data Parties { acme: TestClient, globe: TestClient }

// F1 is LH's and U1 is UA's, both a month away. OLD is LH's, and arrived a year ago. Acme is an
// employer, and globe and orbit are agencies.
pub fn with_parties(scene: fn(Parties)) {
  with_server(() => {
    for (id, reported) in [
      ("F1", samples.flight("LH30")),
      ("U1", samples.flight("UA30")),
      ("OLD", samples.flight_arriving(samples.today - day * 365)),
    ] {
      expect desk.put_flight(id, reported).status() == 201
    }

    _ = desk.register("orbit", "agency")
    scene(Parties {
      acme: desk.register("acme", "employer"),
      globe: desk.register("globe", "agency"),
    })
  })
}

// Books these people together, and lets the party see their documents. Returns the path.
pub fn book_with_grant(party: Str, people: List<Text>, flight: Text) -> Text {
  path = desk.path_of(desk.book(people.map(id => traveler(id, [flight]))))
  expect desk.grant(path, party, people, [flight], Rights { document: :see }).status() == 200
  path
}

// The first traveler of each reservation on staff's list for the party, such as "bo hal".
pub fn listed_for(party: Str) -> Text {
  page = staff().get("/reservations?party={party}")
  List
    .filled_by(
      page.int_at("reservations.size"),
      i => page.text_at("reservations.{i}.passengers.0.id"),
    )
    .join(" ")
}
