// These tests break each rule in `State.rules` on purpose. The routes never do, so nothing else
// would notice if a rule were weakened.
import ./rights { Rights }
import ./samples

fn arrived(ago: Duration) -> Flight { samples.flight_arriving(samples.today - ago) }

fn saved() -> State {
  var state = State {}
  state.flights.put("closed", arrived(72h))
  state.flights.put("closing", arrived(72h - 1ms))
  state.flights.put("LH1", samples.flight("LH1"))
  state.flights.put("LH5", samples.flight("LH5"))
  state.cancellations.put("LH5", samples.today)
  state.parties.put("globe", Party { kind: :agency, key_hash: none })
  state.parties.put("LH", Party { kind: :partner, key_hash: none })
  state.parties.put("keyless", Party { kind: :employer, key_hash: none })
  state.parties.put("keyed", Party { kind: :employer, key_hash: "old" })
  var booked = samples.reservation([("ann", ["LH1"]), ("bo", ["LH1", "LH5"])])
  booked.grant(:partner("LH"), ["ann"], ["LH1"], Rights { seat: :change })
  state.reservations.put("r1", booked)
  for code in ["OLD", "EXPIRED", "EXPIRING", "CURRENT"] { state.give_code(code) }
  state.expire_in(0s, "EXPIRED")
  state.expire_in(1ms, "EXPIRING")
  state
}

fn State.give_code(edit self, code: Str) {
  @issued_codes.put(code, "r1")
  @current_codes.put("r1", code)
}

fn State.expire_in(edit self, time_left: Duration, code: Str) {
  @expiring_codes.put(("r1", code), samples.today + time_left)
}

fn State.revise(edit self, change: fn(edit Reservation) fails error.Error) {
  expect @reservations.update("r1", change)
}

fn staff_may(make_edit: fn(edit State) fails error.Error) -> Bool {
  is_allowed("desk", staff_role, make_edit)
}

fn party_may(id: Str, make_edit: fn(edit State) fails error.Error) -> Bool {
  is_allowed("party:{id}", sign_in.party_role, make_edit)
}

fn is_allowed(user_id: Str, role: Int, make_edit: fn(edit State) fails error.Error) -> Bool {
  before = saved()
  var after = copy before, tx = saved_state.fake_tx(user_id, samples.today, role)
  make_edit(edit after)
  saved_state.run_rules(before, after, edit tx)
  tx.broken_rule is none
}

test "a party is never removed, and takes no key or right into a new kind" {
  id = each("keyless", "keyed", "globe", "LH")
  companion = Party { kind: :companion, key_hash: "new" }
  expect staff_may(state => state.parties.put(id, companion)) == (id == "keyless")
  expect not staff_may(state => state.parties.remove(id))
}

test "a flight is never removed, and keeps its carrier" {
  expect staff_may(state => state.flights.put("LH1", samples.flight("LH2")))
  expect not staff_may(state => state.flights.put("LH1", samples.flight("UA1")))
  expect not staff_may(state => state.flights.remove("LH1"))
}

test "a closed flight never changes" {
  expect staff_may(state => state.flights.put("closing", arrived(0s)))
  expect not staff_may(state => state.flights.put("closed", arrived(0s)))
  expect staff_may(state => state.flights.put("closed", arrived(72h)))
}

test "only time closes a recorded flight" {
  expect staff_may(state => state.flights.put("LH1", arrived(72h - 1ms)))
  expect not staff_may(state => state.flights.put("LH1", arrived(72h)))
  expect staff_may(state => state.flights.put("new", arrived(72h)))
}

test "only an open flight is cancelled, and that's final" {
  expect staff_may(state => state.cancellations.put("closing", samples.today))
  expect not staff_may(state => state.cancellations.put("closed", samples.today))
  expect not staff_may(state => state.cancellations.put("unrecorded", samples.today))
  expect not staff_may(state => state.cancellations.remove("LH5"))
}

test "a cancelled flight never changes" {
  expect staff_may(state => state.flights.put("LH5", samples.flight("LH5")))
  expect not staff_may(state => state.flights.put("LH5", samples.flight("LH6")))
}

test "nobody is added to a cancelled flight, though those on it can change reservations" {
  (id, flight, is_fine) = each(
    (Id("cy"), Id("LH5"), false),
    ("ann", "LH5", false),
    ("cy", "LH1", true),
    ("bo", "LH5", true),
  )
  expect is_fine == staff_may(state => {
    state.reservations.put("r1", samples.reservation([("di", ["LH1"])]))
    state.give_code("NEW")
    state.reservations.put("r2", samples.reservation([(id, [flight])]))
    state.issued_codes.put("OTHER", "r2")
    state.current_codes.put("r2", "OTHER")
  })
}

test "only staff change flights, parties and codes" {
  expect not party_may("LH", state => state.give_code("NEW"))
  expect not party_may("LH", state => state.cancellations.put("LH1", samples.today))
  expect party_may("LH", state => state.expiring_codes.remove(("r1", "EXPIRED")))
  expect not party_may("LH", state => state.expiring_codes.remove(("r1", "EXPIRING")))
  agency = Party { kind: :agency, key_hash: none }
  expect staff_may(state => state.parties.put("rival", agency))
  expect not party_may("LH", state => state.parties.put("rival", agency))
  expect not party_may("LH", state => state.flights.put("LH1", samples.flight("LH2")))
}

test "only staff change who is booked on what, and who has rights to it" {
  var ann = copy saved().reservations.all().values()[0].passengers[0]
  ann.set_seat(0, "1A")
  expect party_may("LH", state => state.revise(booked => booked.replace_passenger(ann)))

  ann.grant(:partner("LH"), ["LH1"], Rights { fare: :see })
  expect staff_may(state => state.revise(booked => booked.replace_passenger(ann)))
  expect not party_may("LH", state => state.revise(booked => booked.replace_passenger(ann)))
  expect not party_may(
    "LH",
    state => state.revise(booked => booked.add_passenger(passenger.Passenger("cy", "Cy"))),
  )
}

test "a lookup code is never used again" {
  expect staff_may(state => state.give_code("NEW"))
  expect not staff_may(state => state.give_code("OLD"))
  expect not staff_may(state => state.issued_codes.remove("OLD"))
}

test "a reservation that anyone leaves gets a new code" {
  without_partner = samples.reservation([("ann", ["LH1"]), ("bo", ["LH1"])])
  var without_bo = samples.reservation([("ann", ["LH1"])])
  without_bo.grant(:partner("LH"), ["ann"], ["LH1"], Rights {})

  smaller = each(without_partner, without_bo)
  expect not staff_may(state => state.reservations.put("r1", smaller))
  expect staff_may(state => {
    state.reservations.put("r1", smaller)
    state.give_code("NEW")
  })
}

test "a code's last day starts only as it's replaced" {
  expect not staff_may(state => state.expire_in(24h, "CURRENT"))
  (code, time_left) = (each("CURRENT", "EXPIRING", "EXPIRED", "OLD"), each(24h, 24h + 1ms, 23h))
  is_fine = code == "CURRENT" and time_left == 24h
  expect is_fine == staff_may(state => {
    state.give_code("NEW")
    state.expire_in(time_left, code)
  })
}

test "no old code outlasts a replaced agency" {
  (ends_earlier, gives_day) = (each(true, false), each(true, false))
  expect (ends_earlier and not gives_day) == staff_may(state => {
    state.revise(booked => booked.transfer("rival"))
    state.give_code("NEW")
    if ends_earlier { state.expiring_codes.clear() }
    if gives_day { state.expire_in(24h, "CURRENT") }
  })
}
