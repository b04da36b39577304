import error { Error }
import ./passenger { Fare, max_flights, max_holders }
import ./samples

const seats = Rights { seat: :change }

// Ann flies LH on the way back, and Bo doesn't.
fn couple() -> Reservation {
  samples.reservation([("ann", ["ZZ1", "LH2"]), ("bo", ["ZZ1", "UA2"])])
}

// The pairings on which the holder has a grant, such as "ann/ZZ1 bo/ZZ1".
fn Reservation.held_by(self, holder: Holder) -> Text {
  @passengers
    .flat_map(
      traveler => traveler.segments
        .filter(segment => segment.grants.has(holder))
        .map(segment => "{traveler.id}/{segment.flight}")
    )
    .join(" ")
}

test "a grant covers the named passengers on the named flights" {
  var booked = couple()
  booked.grant(:agency, ["ann", "bo"], ["LH2", "UA2"], seats)
  booked.grant(:employer("acme"), ["bo"], ["ZZ1"], seats)
  expect booked.held_by(:agency) == "ann/LH2 bo/UA2"
  expect booked.held_by(:employer("acme")) == "bo/ZZ1"
}

test "a grant is refused if a passenger or a flight in it matches nothing" {
  var booked = couple()
  expect booked.grant(:agency, ["ann", "cy"], ["ZZ1"], seats) fails Error { code: "not_booked", .. }
  expect booked.grant(:agency, ["ann", "bo"], ["LH2"], seats) fails Error { code: "not_booked", .. }
  expect booked.grant(:agency, ["bo"], ["ZZ1", "LH2"], seats) fails Error { code: "not_booked", .. }
}

test "a partner may be granted a connecting flight, but only of a passenger that it carries" {
  var booked = couple()
  booked.grant(:partner("LH"), ["ann"], ["ZZ1"], seats)
  expect booked.grant(:partner("LH"), ["bo"], ["ZZ1"], seats) fails Error {
    code: "partner_not_flying",
    ..,
  }
}

test "a pairing that has its most holders can still have their rights changed" {
  var booked = couple()
  for i in 0..max_holders { booked.grant(:companion("c{i}"), ["ann"], ["ZZ1"], seats) }
  booked.grant(:companion("c0"), ["ann"], ["ZZ1"], Rights {})
  expect booked.grant(:agency, ["ann"], ["ZZ1"], seats) fails Error { code: "too_many_grants", .. }
}

test "grants are revoked by pairing, by flight or altogether" {
  var booked = couple()
  booked.grant(:agency, ["ann", "bo"], ["ZZ1", "LH2", "UA2"], seats)
  booked.grant(:employer("acme"), ["bo"], ["ZZ1"], seats)
  booked.revoke(:agency, "bo", "ZZ1")
  expect booked.held_by(:agency) == "ann/ZZ1 ann/LH2 bo/UA2"
  booked.revoke(:agency, none, "LH2")
  expect booked.held_by(:agency) == "ann/ZZ1 bo/UA2"
  booked.revoke(:agency, none, none)
  expect booked.held_by(:agency) == ""
  expect booked.held_by(:employer("acme")) == "bo/ZZ1"
  expect booked.revoke(:agency, none, none) fails Error { code: "no_such_grant", .. }
}

fn onto(flights: [Id]) -> List<Replacement> {
  flights.map(flight => Replacement { flight, carrier: flight[..2] })
}

test "a reroute carries grants to each new flight, the fare to the first, and the seat to none" {
  var ann = copy couple().passengers[0]
  fare = Fare { amount: 100, currency: "EUR" }
  ann.set_fare(0, fare)
  ann.set_seat(0, "1A")
  ann.grant(:agency, ["ZZ1"], seats)
  ann.reroute("ZZ1", onto(["ZZ3", "UA4"]))
  expect ann.segments.map(segment => "{segment.flight}") == ["ZZ3", "UA4", "LH2"]
  expect ann.segments.map(segment => segment.grants.has(:agency)) == [true, true, false]
  expect ann.segments.map(segment => segment.fare) == [fare, none, none]
  expect ann.segments.all(segment => segment.seat is none)
}

test "a partner's grants go with its last flight, and don't return with a later one" {
  var booked = couple()
  booked.grant(:partner("LH"), ["ann"], ["ZZ1", "LH2"], seats)
  booked.reroute(["ann"], "LH2", onto(["LH3", "UA4", "LH5"]))
  expect booked.held_by(:partner("LH")) == "ann/ZZ1 ann/LH3 ann/LH5"
  booked.reroute(["ann"], "LH3", [])
  expect booked.held_by(:partner("LH")) == "ann/ZZ1 ann/LH5"
  booked.reroute(["ann"], "LH5", onto(["ZZ6"]))
  expect booked.held_by(:partner("LH")) == ""
  booked.reroute(["ann"], "ZZ6", onto(["LH5"]))
  expect booked.held_by(:partner("LH")) == ""
}

test "a partner that still carries one traveler loses the other" {
  var booked = samples.reservation([("ann", ["ZZ1", "LH2"]), ("bo", ["ZZ1", "LH2"])])
  booked.grant(:partner("LH"), ["ann", "bo"], ["ZZ1", "LH2"], seats)
  booked.reroute(["bo"], "LH2", onto(["UA2"]))
  expect booked.held_by(:partner("LH")) == "ann/ZZ1 ann/LH2"
}

test "a reroute can't repeat a flight, or make a trip too long" {
  var booked = couple()
  for repeated in [onto(["ZZ1"]), onto(["LH2"]), onto(["UA3", "UA3"])] {
    expect booked.reroute(["ann"], "ZZ1", repeated) fails Error { code: "already_booked", .. }
  }

  expect booked.reroute(["bo"], "LH2", []) fails Error { code: "not_booked", .. }
  many = onto(List.filled_by(max_flights, i => Id("UA{i}")))
  expect booked.reroute(["ann"], "ZZ1", many) fails Error { code: "too_many_flights", .. }
  booked.reroute(["ann"], "ZZ1", many[1..])
}
