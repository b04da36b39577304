// The set-ups and checks that scenes on more than one subject use.
import server/scenarios { TestClient, day, wait }
import ../desk { look_up, pairings, staff, traveler }
import ../flight { Flight }
import ../rights { Rights }
import ../samples

pub fn arriving_in(time_left: Duration) -> Flight {
  samples.flight_arriving(Clock.now() + time_left)
}

// Books Ann and Bo on LH1 through globe, and returns the reservation's path and that agency.
pub fn book_pair() -> (Text, TestClient) {
  desk.record_flights(["LH1"])
  agency = desk.register("globe", "agency")
  (desk.path_of(desk.book_through("globe", ["ann", "bo"].map(id => traveler(id, ["LH1"])))), agency)
}

// Books Ann, with a fare, on RECENT, which arrived 73 hours ago, and on OLD, which arrived 91 days
// ago. Returns an employer that was granted her document and fare on both.
pub fn book_past_flights() -> TestClient {
  expect desk.put_flight("RECENT", arriving_in(-73h)).status() == 201
  expect desk.put_flight("OLD", arriving_in(day * -91)).status() == 201
  employer = desk.register("acme", "employer")
  path = desk.path_of(desk.book([traveler("ann", ["RECENT", "OLD"])]))
  fare = `{"fare":{"amount":100,"currency":"EUR"}}`
  expect staff().patch("{path}/passengers/ann/flights/RECENT", fare).status() == 204
  rights = Rights { document: :see, fare: :see }
  expect desk.grant(path, "acme", ["ann"], ["RECENT", "OLD"], rights).status() == 200
  employer
}

// A member by which staff may try to say whom a reroute is for, and the `pairings` of the reply.
pub table Narrowing | member: Str            | outcome: Str {
  ann               | `"passengers":["ann"]` | "bo/LH1"
  bo                | `"passengers":["bo"]`  | "ann/LH1"
  stranger          | `"passengers":["cy"]`  | "409"
  null              | `"passengers":null`    | "400"
  empty             | `"passengers":[]`      | "400"
  not_a_list        | `"passengers":"ann"`   | "400"
  misspelled        | `"passenger":["ann"]`  | "400"
}

// Checks that a code shows these pairings now, and then waits a day to see that it's dead.
pub fn expect_last_day(code: Str, shown: Str) {
  expect pairings(look_up(code)) == shown
  wait(day)
  expect look_up(code).status() == 404
}
