// Lookup codes, which show a reservation's itinerary to anyone who has one.
import server/jobs
import ./state { State, database }

// It has no 0, O, 1 or I, which people misread. Its 32 symbols divide a random byte evenly.
const alphabet = "23456789ABCDEFGHJKLMNPQRSTUVWXYZ"

// A code is the only credential that a lookup takes, so it's too long to guess: 60 bits.
const code_size = 12

fn random_code() -> Text {
  var code = ""
  for byte in Random.bytes(code_size) { code.push_char(Char(alphabet[byte % 32])) }
  code
}

// Forgives the ways in which people type a code.
pub fn normalize(typed: Str) -> Text { typed.upper_ascii().replace("-", "").replace(" ", "") }

expect normalize(" abcd-2345 wxyz") == "ABCD2345WXYZ"

pub fn has_new_code(before: State, after: State, reservation: Str) -> Bool {
  code = after.current_codes.get(reservation) else return false
  after.issued_codes.has(code) and not before.issued_codes.has(code)
}

// Whether every code that had been issued still belongs to the same reservation.
pub spec fn keeps_issued(before: State, after: State) -> Bool {
  every code: Text {
    before.issued_codes.row(code) is none
      or after.issued_codes.row(code) == before.issued_codes.row(code)
  }
}

// Whether every code that's kept was issued, and no current one is due to expire.
pub spec fn are_sound(state: State) -> Bool {
  (every id: Text {
    if state.current_codes.row(id) is some(code) { state.issued_codes.has(code) }
  })
    and every id: Text, code: Text {
      if expiry(state, id, code) is not none {
        state.issued_codes.has(code) and state.current_codes.row(id) != code
      }
    }
}

pub proof fn new_state_has_sound_codes() { claim are_sound(State {}) }

pub spec fn expiry(state: State, reservation: Text, code: Text) -> Moment? {
  state.expiring_codes.row((reservation, code))
}

// Whether the reservation has the same current code and the same old ones as before.
pub spec fn has_same_codes(before: State, after: State, reservation: Text) -> Bool {
  after.current_codes.row(reservation) == before.current_codes.row(reservation)
    and every code: Text {
      expiry(after, reservation, code) == expiry(before, reservation, code)
    }
}

// Whether it has a new code, its last one has a day from now, and earlier ones keep their times.
pub spec fn is_renewed(before: State, after: State, reservation: Text, now: Moment) -> Bool {
  has_new_code(before, after, reservation) and every code: Text {
    if before.current_codes.row(reservation) == code {
      expiry(before, reservation, code) is none and expiry(after, reservation, code) == now + 24h
    } else {
      expiry(after, reservation, code) == expiry(before, reservation, code)
    }
  }
}

// Whether it has a new code, and no old ones.
pub spec fn is_reset(before: State, after: State, reservation: Text) -> Bool {
  has_new_code(before, after, reservation)
    and every code: Text { expiry(after, reservation, code) is none }
}

// Whether a change that's made now leaves no earlier code working at a time when it wouldn't have,
// and none that it replaces working a day from now or later.
pub spec fn none_outstays(before: State, after: State, now: Moment) -> Bool {
  every code: Text, time: Moment {
    if opened_by(after, code, time) is some(id) {
      (opened_by(before, code, time) == id or not before.issued_codes.has(code))
        and (time < now + 24h
          or after.current_codes.row(id) == code
          or expiry(before, id, code) is not none)
    }
  }
}

fn issue(edit state: State, reservation: Str) {
  claim every now: Moment {
    state.current_codes.row(reservation) is some(issued)
      and opened_by(state, issued, now) == reservation
  }

  claim has_new_code(old state, state, reservation) and keeps_issued(old state, state)
  claim state.current_codes.differs_only_at((old state).current_codes, reservation)

  var code = random_code()
  while state.issued_codes.has(code) { code = random_code() }
  state.issued_codes.insert(code, reservation)
  state.current_codes.put(reservation, code)
}

// Gives a reservation a code that none has ever had, and lets its last one work for another day.
pub fn renew(edit state: State, reservation: Str, now: Moment) {
  claim is_renewed(old state, state, reservation, now)
  claim every other: Text {
    other == reservation or has_same_codes(old state, state, other)
  }

  claim state.current_codes.differs_only_at((old state).current_codes, reservation)
  claim keeps_issued(old state, state)

  replaced = state.current_codes.get(reservation) else panic("a reservation is saved with a code")
  state.expiring_codes.insert((reservation, replaced), now + 24h)
  issue(edit state, reservation)
}

// Gives a reservation a code that none has ever had, and ends all of its earlier ones at once.
pub fn reset(edit state: State, reservation: Str) {
  claim is_reset(old state, state, reservation)
  claim every other: Text {
    other == reservation or has_same_codes(old state, state, other)
  }

  claim state.current_codes.differs_only_at((old state).current_codes, reservation)
  claim keeps_issued(old state, state)

  // No code that may have leaked opens it, whatever the clock says.
  claim every code: Text, time: Moment {
    if (old state).issued_codes.has(code) { opened_by(state, code, time) != reservation }
  }

  _ = state.expiring_codes.remove_range(:under(reservation))
  issue(edit state, reservation)
}

// Runs until the server stops. Lookups go by the clock and don't wait for this, but once a code's
// row is gone, setting the clock back can't revive it.
pub fn remove_expired() {
  jobs.when_due(
    database,
    state => state.expiring_codes.times(it => it.expires),
    (state, _, key) => state.expiring_codes.remove(key),
  )
}

// The id of the reservation that this code opens.
pub fn opened_by(state: State, code: Str, now: Moment) -> Text? {
  claim if result is some(opened) {
    state.current_codes.row(opened) == code
      or (expiry(state, opened, code) is some(end) and now < end)
  }

  // An old code has all of its day.
  claim if state.issued_codes.row(code) is some(id) and expiry(state, id, code) is some(end) {
    if now < end { result == id }
  }

  reservation = try state.issued_codes.get(code)
  if state.current_codes.get(reservation) == code { return reservation }
  expires = try state.expiring_codes.get((reservation, code))
  if now < expires { reservation } else { none }
}
