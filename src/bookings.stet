// Saving reservations, along with the lookup codes that a change to one calls for.
import error
import ./codes { has_same_codes, is_renewed, is_reset }
import ./ids { Id }
import ./refusal
import ./reservation { Reservation, has_agency_left, has_anyone_left }
import ./state { State }

// Saves a reservation, with a new lookup code if it needs one.
pub fn save(edit state: State, id: Str, take booked: Reservation, now: Moment) {
  claim if succeeds {
    state.reservations.row(id) is some(saved)
      and identical(saved, old booked)
      and state.reservations.differs_only_at((old state).reservations, id)
  }

  // The code changes just when someone leaves, and the old one gets a day unless that's the agency.
  claim if succeeds {
    match (old state).reservations.row(id) {
      none => is_reset(old state, state, id)
      some(was) => if was.agency is not none and was.agency != (old booked).agency {
        is_reset(old state, state, id)
      } else if has_anyone_left(was, old booked) {
        is_renewed(old state, state, id, now)
      } else {
        has_same_codes(old state, state, id)
      }
    }
  }

  claim every other: Text { other == id or has_same_codes(old state, state, other) }
  claim codes.keeps_issued(old state, state)

  if state.reservations.has_conflict(id, booked) { fail refusal.already_booked() }
  match state.reservations.get(id) {
    none => codes.reset(edit state, id)  // A new reservation gets its first code.

    // A replaced agency may know any code so far, and mustn't have even a day's use of one.
    some(was) if has_agency_left(was, booked) => codes.reset(edit state, id)
    some(was) => if has_anyone_left(was, booked) { codes.renew(edit state, id, now) }
  }

  state.reservations.put(id, booked)
}

// Moves these passengers from the reservation `id` to a new one.
pub fn split(edit state: State, id: Str, moving: [Id], new_id: Str, now: Moment) {
  require not state.reservations.has(new_id)

  // No code from before the split opens the reservation of those who moved, at any time.
  claim if succeeds {
    every code: Text, time: Moment {
      if (old state).issued_codes.row(code) is not none {
        codes.opened_by(state, code, time) != new_id
      }
    }
  }

  // Both sides are saved, so no traveler is lost, or left on both.
  claim if succeeds {
    (old state).reservations.row(id) is some(was)
      and state.reservations.row(id) is some(stayed)
      and state.reservations.row(new_id) is some(went)
      and every traveler in was.passengers {
        if moving.has(traveler.id) {
          went.lists(traveler) and not stayed.has_passenger(traveler.id)
        } else {
          stayed.lists(traveler) and not went.has_passenger(traveler.id)
        }
      }
  }

  // An agency's grants go to whoever manages the reservation, so a split mustn't change that.
  claim if succeeds {
    (old state).reservations.row(id) is some(was)
      and state.reservations.row(id)?.agency == was.agency
      and state.reservations.row(new_id)?.agency == was.agency
  }

  claim if succeeds {
    every other: Text {
      other == id
        or other == new_id
        or identical(state.reservations.row(other), (old state).reservations.row(other))
    }
  }

  var staying = error.found(state.reservations.get(id))
  moved = staying.split_off(moving)
  save(edit state, id, staying, now)  // This comes first, to release the pairings that move.
  save(edit state, new_id, moved, now)
}
