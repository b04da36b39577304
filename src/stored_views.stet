// The view that staff, a signed-in caller or a code gets of a stored reservation. This works out
// who is asking, and view.stet what they're shown.
import error
import server/http { SignedIn, Staff }
import ./access { Viewer }
import ./codes
import ./reservation { Reservation }
import ./sign_in { staff_role }
import ./state { State }
import ./timetable { timetable_of }
import ./view { CodeView, ReservationView, StaffView, are_due, visible_passengers }

pub fn staff_view(state: State, _staff: Staff<Text>, id: Str, now: Moment) -> StaffView {
  claim if state.reservations.row(id) is some(stored)
      and timetable_of(state, stored, now) returns times {
    succeeds and are_due(result.passengers, :staff, stored, times)
  }

  booked = error.found(state.reservations.get(id))
  code = state.current_codes.get(id) else panic("a reservation is saved with a code")
  view.for_staff(id, code, booked, timetable_of(state, booked, now))
}

pub fn viewer_for(state: State, caller: SignedIn<Text>, booked: Reservation) -> Viewer? {
  claim (result == :staff) == (caller.role >= 1)
  claim result != :code_holder

  // A party is only ever taken for itself.
  claim if result is some(:party(holder)) {
    sign_in.party_id(caller) is some(party) and booked.party_of(holder) == party
  }

  // The only party that's turned away is an agency that doesn't manage the reservation.
  claim if result is none and sign_in.party_id(caller) is some(party) {
    state.parties.row(party)?.kind == :agency and booked.agency != party
  }

  if caller.role >= staff_role { return :staff }
  id = try sign_in.party_id(caller)
  registered = state.parties.get(id) else panic("a party is never removed")
  :party(try booked.holder_for(id, registered.kind))
}

pub fn view_for(
  state: State,
  caller: SignedIn<Text>,
  id: Str,
  booked: Reservation,
  now: Moment,
) -> ReservationView? {
  claim if viewer_for(state, caller, booked) is none { result is none }
  claim if viewer_for(state, caller, booked) is some(asker)
      and timetable_of(state, booked, now) returns times {
    match result {
      some(whole) => whole.id == id and are_due(whole.passengers, asker, booked, times)
      none => asker is not :staff and visible_passengers(asker, booked, times).size == 0
    }
  }

  viewer = try viewer_for(state, caller, booked)
  view.of_reservation(viewer, id, booked, timetable_of(state, booked, now))
}

pub proof fn sees_only_where_involved(state: State, caller: SignedIn<Text>, id: Str, now: Moment) {
  // Staff's list for a party misses no reservation that the party can see.
  claim if sign_in.party_id(caller) is some(party)
      and state.parties.row(party) is some(registered)
      and state.reservations.row(id) is some(booked)
      and view_for(state, caller, id, booked, now) returns some(_)
      and state.reservations_of(party, registered.kind).keys() returns ids {
    ids.has(id)
  }

  // A party that has just changed its kind, and so by `State.rules` isn't involved, sees nothing.
  claim if sign_in.party_id(caller) is some(party)
      and state.reservations.row(id) is some(booked)
      and view_for(state, caller, id, booked, now) returns some(_) {
    state.is_involved(party)
  }

  prove if state.reservations.row(id) is some(booked)
      and view_for(state, caller, id, booked, now) returns some(whole)
      and viewer_for(state, caller, booked) is some(:party(holder)) {
    whole.passengers.size > 0
      and whole.passengers[0].flights.size > 0
      and booked.has_grant(holder, whole.passengers[0].flights[0].id)
  }
}

pub fn view_by_code(state: State, code: Str, now: Moment) -> CodeView? {
  // A code shows only travelers who are on the reservation that it opens.
  claim if result is some(whole) {
    codes.opened_by(state, code, now) is some(opened)
      and state.reservations.row(opened) is some(stored)
      and every shown in whole.passengers { stored.has_passenger(shown.id) }
  }

  // It shows just a code's part of that reservation, and all of that part.
  claim if codes.opened_by(state, code, now) is some(opened)
      and state.reservations.row(opened) is some(stored)
      and timetable_of(state, stored, now) returns times {
    match result {
      some(whole) => are_due(whole.passengers, :code_holder, stored, times)
      none => visible_passengers(:code_holder, stored, times).size == 0
    }
  }

  // Its other fields are the reservation's id and this code's own end, so it has no newer code.
  claim if result is some(whole) {
    state.issued_codes.row(code) == whole.id
      and whole.code_expires == codes.expiry(state, whole.id, code)
  }

  // It warns of an end just when the code has been replaced, and that end is still to come.
  claim if codes.are_sound(state) and result is some(whole) {
    match whole.code_expires {
      some(end) => now < end and state.current_codes.row(whole.id) != code
      none => state.current_codes.row(whole.id) == code
    }
  }

  id = try codes.opened_by(state, code, now)
  booked = state.reservations.get(id) else panic("a reservation is never removed")
  shown = try view.of_reservation(:code_holder, id, booked, timetable_of(state, booked, now))
  CodeView { id, code_expires: state.expiring_codes.get((id, code)), passengers: shown.passengers }
}
