// Lookup codes, which show a reservation's itinerary to anyone who has one.
import server/jobs
import ./state { State, database }

// It has no 0, O, 1 or I, which people misread. Its 32 symbols divide a random byte evenly.
const alphabet = "23456789ABCDEFGHJKLMNPQRSTUVWXYZ"

// A code is the only credential that a lookup takes, so it's too long to guess: 60 bits.
const code_size = 12

fn random_code() -> Text {
  var code = ""
  for byte in Random.bytes(code_size) { code.push_char(Char(alphabet[byte % 32])) }
  code
}

// Forgives the ways in which people type a code.
pub fn normalize(typed: Str) -> Text { typed.upper_ascii().replace("-", "").replace(" ", "") }

expect normalize(" abcd-2345 wxyz") == "ABCD2345WXYZ"

fn issue(edit state: State, reservation: Str) {
  claim every now: Moment {
    state.current_codes.row(reservation) is some(issued)
      and opened_by(state, issued, now) == reservation
  }

  var code = random_code()
  while state.issued_codes.has(code) { code = random_code() }
  state.issued_codes.insert(code, reservation)
  state.current_codes.put(reservation, code)
}

// Gives a reservation a code that none has ever had, and lets its last one work for another day.
pub fn renew(edit state: State, reservation: Str, now: Moment) {
  replaced = state.current_codes.get(reservation) else panic("a reservation is saved with a code")
  state.expiring_codes.insert((reservation, replaced), now + 24h)
  issue(edit state, reservation)
}

// Gives a reservation a code that none has ever had, and ends all of its earlier ones at once.
pub fn reset(edit state: State, reservation: Str) {
  _ = state.expiring_codes.remove_range(:under(reservation))
  issue(edit state, reservation)
}

// Runs until the server stops. Lookups go by the clock and don't wait for this, but once a code's
// row is gone, setting the clock back can't revive it.
pub fn remove_expired() {
  jobs.when_due(
    database,
    state => state.expiring_codes.times(it => it.expires),
    (state, _, key) => state.expiring_codes.remove(key),
  )
}

// The id of the reservation that this code opens.
pub fn opened_by(state: State, code: Str, now: Moment) -> Text? {
  claim if result is some(opened) {
    state.current_codes.row(opened) == code
      or (state.expiring_codes.row((opened, code)) is some(end) and now < end)
  }

  reservation = try state.issued_codes.get(code)
  if state.current_codes.get(reservation) == code { return reservation }
  expires = try state.expiring_codes.get((reservation, code))
  if now < expires { reservation } else { none }
}
