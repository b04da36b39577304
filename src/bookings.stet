// Saving reservations, along with the lookup codes that a change to one calls for.
import error
import ./codes { has_new_code, has_same_codes, is_renewed, is_reset }
import ./ids { Id }
import ./refusal
import ./reservation { Reservation, has_agency_left, has_anyone_left }
import ./state { State }

// Saves a reservation, with a new lookup code if it needs one.
pub fn save(edit state: State, id: Str, take booked: Reservation, now: Moment) {
  claim if succeeds {
    state.reservations.row(id) is some(saved)
      and identical(saved, old booked)
      and state.reservations.differs_only_at((old state).reservations, id)
  }

  claim if succeeds {
    if (old state).reservations.row(id) is some(was) and not has_anyone_left(was, old booked) {
      identical(state.current_codes, (old state).current_codes)
    } else {
      has_new_code(old state, state, id)
        and state.current_codes.differs_only_at((old state).current_codes, id)
    }
  }

  // The code that it replaces gets a day, unless the agency has left.
  claim if succeeds {
    if (old state).reservations.row(id) is some(was)
        and (was.agency is none or was.agency == (old booked).agency) {
      if has_anyone_left(was, old booked) {
        is_renewed(old state, state, id, now)
      } else {
        has_same_codes(old state, state, id)
      }
    } else {
      is_reset(old state, state, id)
    }
  }

  claim every other: Text { other == id or has_same_codes(old state, state, other) }
  claim codes.keeps_issued(old state, state)

  if state.reservations.has_conflict(id, booked) { fail refusal.already_booked() }

  // A replaced agency may know any of the codes so far, and mustn't have even a day's use of them.
  if state.reservations.get(id) is some(was) and not has_agency_left(was, booked) {
    if has_anyone_left(was, booked) { codes.renew(edit state, id, now) }
  } else {
    codes.reset(edit state, id)
  }

  state.reservations.put(id, booked)
}

// Moves these passengers from the reservation `id` to a new one.
pub fn split(edit state: State, id: Str, moving: [Id], new_id: Str, now: Moment) {
  require not state.reservations.has(new_id)

  // No code from before the split opens the reservation of those who moved, at any time.
  claim if succeeds {
    every code: Text, time: Moment {
      if (old state).issued_codes.row(code) is not none {
        codes.opened_by(state, code, time) != new_id
      }
    }
  }

  // Both sides are saved, so no traveler is lost, or left on both.
  claim if succeeds {
    (old state).reservations.row(id) is some(was)
      and state.reservations.row(id) is some(stayed)
      and state.reservations.row(new_id) is some(went)
      and every traveler in was.passengers {
        if moving.has(traveler.id) {
          went.lists(traveler) and not stayed.has_passenger(traveler.id)
        } else {
          stayed.lists(traveler) and not went.has_passenger(traveler.id)
        }
      }
  }

  // An agency's grants go to whoever manages the reservation, so a split mustn't change that.
  claim if succeeds {
    (old state).reservations.row(id) is some(was)
      and state.reservations.row(id)?.agency == was.agency
      and state.reservations.row(new_id)?.agency == was.agency
  }

  claim if succeeds {
    every other: Text {
      other == id
        or other == new_id
        or identical(state.reservations.row(other), (old state).reservations.row(other))
    }
  }

  var staying = error.found(state.reservations.get(id))
  moved = staying.split_off(moving)
  save(edit state, id, staying, now)  // This comes first, to release the pairings that move.
  save(edit state, new_id, moved, now)
}
