import ./samples { today }

// The holder's rights on each of Ann's flights, so long from today, if it was granted everything.
fn rights_after(holder: Holder, elapsed: Duration) -> List<Rights?> {
  var booked = samples.reservation([("ann", ["ZZ1", "LH2", "ZZ200"])])
  booked.grant(holder, ["ann"], ["ZZ1", "LH2", "ZZ200"], everything)
  ann = booked.passengers[0]
  flights = Map.of(ann.segments, segment => ("{segment.flight}", samples.flight(segment.flight)))
  times = Timetable { flights, cancelled: Set(), now: today + elapsed }
  ann.segments.map(segment => rights_now(:party(holder), ann, segment, times))
}

const reading = Rights { contact: :see, document: :see, seat: :see, fare: :see }
const fares = Rights { fare: :see }
const day = 24h

test "each flight's rights fade by themselves, exactly on time" {
  holder = each(Holder.agency, :employer("acme"), :companion("cy"))
  expect rights_after(holder, day - 1ms) == [everything, everything, everything]
  expect rights_after(holder, day) == [reading, everything, everything]
  expect rights_after(holder, day * 4 - 1ms) == [reading, reading, everything]
  expect rights_after(holder, day * 4) == [fares, reading, everything]
  expect rights_after(holder, day * 91 - 1ms) == [fares, fares, everything]
  expect rights_after(holder, day * 91) == [none, fares, everything]
}

test "a partner's rights on a later flight fade with its own" {
  expect rights_after(:partner("LH"), day) == [reading, everything, everything]
  expect rights_after(:partner("LH"), day * 2) == [reading, reading, reading]
  expect rights_after(:partner("LH"), day * 92) == [none, none, none]
}
