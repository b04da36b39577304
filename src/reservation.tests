import error { Error }
import ./passenger { max_holders }
import ./samples

const seats = Rights { seat: :change }

// Ann flies LH on the way back, and Bo doesn't.
fn couple() -> Reservation {
  samples.reservation([("ann", ["ZZ1", "LH2"]), ("bo", ["ZZ1", "UA2"])])
}

// The pairings on which the holder has a grant, such as "ann/ZZ1 bo/ZZ1".
fn Reservation.held_by(self, holder: Holder) -> Text {
  @passengers
    .flat_map(
      traveler => traveler.segments
        .filter(segment => segment.grants.has(holder))
        .map(segment => "{traveler.id}/{segment.flight}")
    )
    .join(" ")
}

test "a grant covers the named passengers on the named flights" {
  var booked = couple()
  booked.grant(:agency, ["ann", "bo"], ["LH2", "UA2"], seats)
  booked.grant(:employer("acme"), ["bo"], ["ZZ1"], seats)
  expect booked.held_by(:agency) == "ann/LH2 bo/UA2"
  expect booked.held_by(:employer("acme")) == "bo/ZZ1"
}

test "a grant is refused if a passenger or a flight in it matches nothing" {
  var booked = couple()
  expect booked.grant(:agency, ["ann", "cy"], ["ZZ1"], seats) fails Error { code: "not_booked", .. }
  expect booked.grant(:agency, ["ann", "bo"], ["LH2"], seats) fails Error { code: "not_booked", .. }
  expect booked.grant(:agency, ["bo"], ["ZZ1", "LH2"], seats) fails Error { code: "not_booked", .. }
}

test "a partner may be granted a connecting flight, but only of a passenger that it carries" {
  var booked = couple()
  booked.grant(:partner("LH"), ["ann"], ["ZZ1"], seats)
  expect booked.grant(:partner("LH"), ["bo"], ["ZZ1"], seats) fails Error {
    code: "partner_not_flying",
    ..,
  }
}

test "a pairing that has its most holders can still have their rights changed" {
  var booked = couple()
  for i in 0..max_holders { booked.grant(:companion("c{i}"), ["ann"], ["ZZ1"], seats) }
  booked.grant(:companion("c0"), ["ann"], ["ZZ1"], Rights {})
  expect booked.grant(:agency, ["ann"], ["ZZ1"], seats) fails Error { code: "too_many_grants", .. }
}

test "grants are revoked by pairing, by flight or altogether" {
  var booked = couple()
  booked.grant(:agency, ["ann", "bo"], ["ZZ1", "LH2", "UA2"], seats)
  booked.grant(:employer("acme"), ["bo"], ["ZZ1"], seats)
  booked.revoke(:agency, "bo", "ZZ1")
  expect booked.held_by(:agency) == "ann/ZZ1 ann/LH2 bo/UA2"
  booked.revoke(:agency, none, "LH2")
  expect booked.held_by(:agency) == "ann/ZZ1 bo/UA2"
  booked.revoke(:agency, none, none)
  expect booked.held_by(:agency) == ""
  expect booked.held_by(:employer("acme")) == "bo/ZZ1"
  expect booked.revoke(:agency, none, none) fails Error { code: "no_such_grant", .. }
}
