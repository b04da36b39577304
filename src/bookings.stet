// Reservations in the store.
import error
import server/http { SignedIn, Staff }
import ./access { Viewer }
import ./codes { has_new_code, has_same_codes, is_renewed, is_reset }
import ./edits { Edit }
import ./ids { CarrierCode, Id }
import ./party { Kind }
import ./passenger { Replacement }
import ./refusal
import ./reservation { Reservation, has_agency_left, has_anyone_left }
import ./sign_in { staff_role }
import ./state { State }
import ./timetable { Timetable }
import ./view { CodeView, ReservationView, StaffView, are_due, visible_passengers }

fn carrier_of(state: State, flight: Str) -> CarrierCode {
  (state.flights.get(flight) else fail refusal.unknown_flight()).carrier
}

// The flights with their carriers, if travelers may be added to all of them.
pub fn bookable(state: State, flights: [Id]) -> List<Replacement> {
  claim succeeds == every flight in flights {
    state.flights.has(flight) and not state.cancellations.has(flight)
  }

  claim if succeeds {
    result.size == flights.size and every at, next in result {
      next.flight == flights[at] and state.flights.row(next.flight)?.carrier == next.carrier
    }
  }

  found = flights.map(flight => Replacement { flight, carrier: carrier_of(state, flight) })
  if flights.any(flight => state.cancellations.has(flight)) { fail refusal.flight_cancelled() }
  found
}

pub fn kind_of(state: State, party: Str) -> Kind {
  (state.parties.get(party) else fail refusal.unknown_party()).kind
}

pub fn check_agency(state: State, party: Str) {
  if kind_of(state, party) is not :agency { fail refusal.not_an_agency() }
}

pub fn timetable_of(state: State, booked: Reservation, now: Moment) -> Timetable {
  // Rights fade by each flight's latest report.
  claim result.now == now
  claim every id, reported in result.flights { state.flights.row(id) == reported }
  claim every id: Text {
    result.cancelled.has(id) == (result.flights.has(id) and state.cancellations.has(id))
  }

  claim every traveler in booked.passengers {
    every segment in traveler.segments { result.flights.has(segment.flight) }
  }

  var times = Timetable { flights: Map(), cancelled: Set(), now }
  for traveler in booked.passengers {
    for segment in traveler.segments {
      if times.flights.has(segment.flight) { continue }
      times.flights[segment.flight] =
        state.flights.get(segment.flight) else panic("a booked flight is never removed")
      if state.cancellations.has(segment.flight) { times.cancelled.add(segment.flight) }
    }
  }

  times
}

// Saves a reservation, with a new lookup code if it needs one.
pub fn save(edit state: State, id: Str, take booked: Reservation, now: Moment) {
  claim if succeeds {
    state.reservations.row(id) is some(saved)
      and identical(saved, old booked)
      and state.reservations.differs_only_at((old state).reservations, id)
  }

  claim if succeeds {
    if (old state).reservations.row(id) is some(was) and not has_anyone_left(was, old booked) {
      identical(state.current_codes, (old state).current_codes)
    } else {
      has_new_code(old state, state, id)
        and state.current_codes.differs_only_at((old state).current_codes, id)
    }
  }

  // The code that it replaces gets a day, unless the agency has left.
  claim if succeeds {
    if (old state).reservations.row(id) is some(was)
        and (was.agency is none or was.agency == (old booked).agency) {
      if has_anyone_left(was, old booked) {
        is_renewed(old state, state, id, now)
      } else {
        has_same_codes(old state, state, id)
      }
    } else {
      is_reset(old state, state, id)
    }
  }

  claim every other: Text { other == id or has_same_codes(old state, state, other) }
  claim codes.keeps_issued(old state, state)

  if state.reservations.has_conflict(id, booked) { fail refusal.already_booked() }

  // A replaced agency may know any of the codes so far, and mustn't have even a day's use of them.
  if state.reservations.get(id) is some(was) and not has_agency_left(was, booked) {
    if has_anyone_left(was, booked) { codes.renew(edit state, id, now) }
  } else {
    codes.reset(edit state, id)
  }

  state.reservations.put(id, booked)
}

pub fn staff_view(state: State, _staff: Staff<Text>, id: Str, now: Moment) -> StaffView {
  claim if state.reservations.row(id) is some(stored)
      and timetable_of(state, stored, now) returns times {
    succeeds and are_due(result.passengers, :staff, stored, times)
  }

  booked = error.found(state.reservations.get(id))
  code = state.current_codes.get(id) else panic("a reservation is saved with a code")
  view.for_staff(id, code, booked, timetable_of(state, booked, now))
}

pub fn viewer_for(state: State, caller: SignedIn<Text>, booked: Reservation) -> Viewer? {
  claim (result == :staff) == (caller.role >= 1)
  claim result != :code_holder

  // A party is only ever taken for itself.
  claim if result is some(:party(holder)) {
    sign_in.party_id(caller) is some(party) and booked.party_of(holder) == party
  }

  // The only party that's turned away is an agency that doesn't manage the reservation.
  claim if result is none and sign_in.party_id(caller) is some(party) {
    state.parties.row(party)?.kind == :agency and booked.agency != party
  }

  if caller.role >= staff_role { return :staff }
  id = try sign_in.party_id(caller)
  registered = state.parties.get(id) else panic("a party is never removed")
  :party(try booked.holder_for(id, registered.kind))
}

pub fn view_for(
  state: State,
  caller: SignedIn<Text>,
  id: Str,
  booked: Reservation,
  now: Moment,
) -> ReservationView? {
  claim if viewer_for(state, caller, booked) is none { result is none }
  claim if viewer_for(state, caller, booked) is some(asker)
      and timetable_of(state, booked, now) returns times {
    match result {
      some(whole) => whole.id == id and are_due(whole.passengers, asker, booked, times)
      none => asker is not :staff and visible_passengers(asker, booked, times).size == 0
    }
  }

  viewer = try viewer_for(state, caller, booked)
  view.of_reservation(viewer, id, booked, timetable_of(state, booked, now))
}

pub proof fn sees_only_where_involved(state: State, caller: SignedIn<Text>, id: Str, now: Moment) {
  // Staff's list for a party misses no reservation that the party can see.
  claim if sign_in.party_id(caller) is some(party)
      and state.parties.row(party) is some(registered)
      and state.reservations.row(id) is some(booked)
      and view_for(state, caller, id, booked, now) returns some(_)
      and state.reservations_of(party, registered.kind).keys() returns ids {
    ids.has(id)
  }

  // A party that has just changed its kind, and so by `State.rules` isn't involved, sees nothing.
  claim if sign_in.party_id(caller) is some(party)
      and state.reservations.row(id) is some(booked)
      and view_for(state, caller, id, booked, now) returns some(_) {
    state.is_involved(party)
  }

  prove if state.reservations.row(id) is some(booked)
      and view_for(state, caller, id, booked, now) returns some(whole)
      and viewer_for(state, caller, booked) is some(:party(holder)) {
    whole.passengers.size > 0
      and whole.passengers[0].flights.size > 0
      and booked.grants_on(whole.passengers[0].flights[0].id, holder)
  }
}

pub fn view_by_code(state: State, code: Str, now: Moment) -> CodeView? {
  // A code shows only travelers who are on the reservation that it opens.
  claim if result is some(whole) {
    codes.opened_by(state, code, now) is some(opened)
      and state.reservations.row(opened) is some(stored)
      and every shown in whole.passengers { stored.has_passenger(shown.id) }
  }

  // It shows just a code's part of that reservation, and all of that part.
  claim if codes.opened_by(state, code, now) is some(opened)
      and state.reservations.row(opened) is some(stored)
      and timetable_of(state, stored, now) returns times {
    match result {
      some(whole) => are_due(whole.passengers, :code_holder, stored, times)
      none => visible_passengers(:code_holder, stored, times).size == 0
    }
  }

  // Its other fields are the reservation's id and this code's own end, so it has no newer code.
  claim if result is some(whole) {
    state.issued_codes.row(code) == whole.id
      and whole.code_expires == codes.expiry(state, whole.id, code)
  }

  // It warns of an end just when the code has been replaced, and that end is still to come.
  claim if codes.are_sound(state) and result is some(whole) {
    match whole.code_expires {
      some(end) => now < end and state.current_codes.row(whole.id) != code
      none => state.current_codes.row(whole.id) == code
    }
  }

  id = try codes.opened_by(state, code, now)
  booked = state.reservations.get(id) else panic("a reservation is never removed")
  shown = try view.of_reservation(:code_holder, id, booked, timetable_of(state, booked, now))
  CodeView { id, code_expires: state.expiring_codes.get((id, code)), passengers: shown.passengers }
}

spec fn may_edit(
  state: State,
  caller: SignedIn<Text>,
  id: Str,
  passenger: Str,
  now: Moment,
) -> Bool {
  state.reservations.row(id) is some(stored)
    and viewer_for(state, caller, stored) is some(asker)
    and if timetable_of(state, stored, now) returns times {
      any listed in stored.passengers {
        listed.id == passenger and edits.may_change_anything(listed, asker, times)
      }
    }
}

pub fn edit_passenger(
  edit state: State,
  caller: SignedIn<Text>,
  id: Str,
  passenger: Str,
  sent: Edit,
  now: Moment,
) {
  // An edit that's accepted is saved, and touches no other traveler or reservation.
  claim if succeeds {
    (old state).reservations.row(id) is some(stored)
      and state.reservations.row(id) is some(saved)
      and saved.agency == stored.agency
      and saved.passengers.size == stored.passengers.size
      and every at, listed in stored.passengers {
        if listed.id == passenger {
          edits.has_sent(saved.passengers[at], sent)
        } else {
          identical(saved.passengers[at], listed)
        }
      }
  }

  claim if succeeds {
    state.reservations.differs_only_at((old state).reservations, id)
  }

  // Nothing is written for a caller who has no right to change this traveler now. Nor is their edit
  // accepted, since that alone would store its idempotency key.
  claim before save(_, _, _, _) { may_edit(old state, caller, id, passenger, now) }
  claim if succeeds { may_edit(old state, caller, id, passenger, now) }

  // Refusing a hidden traveler takes the timetable, so skipping it for a missing one would tell the
  // two apart by the time that the reply takes.
  claim if (old state).reservations.row(id) is some(stored)
      and viewer_for(old state, caller, stored) is not none {
    timetable_of called
  }

  var booked = error.found(state.reservations.get(id))
  viewer = error.found(viewer_for(state, caller, booked))
  timetable = timetable_of(state, booked, now)
  was = error.found(booked.passengers.first_where(listed => listed.id == passenger))
  var traveler = copy was
  edits.apply(edit traveler, sent, viewer, timetable)
  if traveler == was { return }  // Saving would write the whole reservation again.
  booked.replace_passenger(traveler)
  save(edit state, id, booked, now)
}

// Moves these passengers from the reservation `id` to a new one.
pub fn split(edit state: State, id: Str, moving: [Id], new_id: Str, now: Moment) {
  require not state.reservations.has(new_id)

  // No code from before the split opens the reservation of those who moved, at any time.
  claim if succeeds {
    every code: Text, time: Moment {
      if (old state).issued_codes.row(code) is not none {
        codes.opened_by(state, code, time) != new_id
      }
    }
  }

  // Both sides are saved, so no traveler is lost, or left on both.
  claim if succeeds {
    (old state).reservations.row(id) is some(was)
      and state.reservations.row(id) is some(stayed)
      and state.reservations.row(new_id) is some(went)
      and every traveler in was.passengers {
        if moving.has(traveler.id) {
          went.lists(traveler) and not stayed.has_passenger(traveler.id)
        } else {
          stayed.lists(traveler) and not went.has_passenger(traveler.id)
        }
      }
  }

  // An agency's grants go to whoever manages the reservation, so a split mustn't change that.
  claim if succeeds {
    (old state).reservations.row(id) is some(was)
      and state.reservations.row(id)?.agency == was.agency
      and state.reservations.row(new_id)?.agency == was.agency
  }

  claim if succeeds {
    every other: Text {
      other == id
        or other == new_id
        or identical(state.reservations.row(other), (old state).reservations.row(other))
    }
  }

  var staying = error.found(state.reservations.get(id))
  moved = staying.split_off(moving)
  save(edit state, id, staying, now)  // This comes first, to release the pairings that move.
  save(edit state, new_id, moved, now)
}
