// Changing the parts that grants cover. In an edit, a part that's left out stays as it is, and a
// null clears it. It has to have a part, or it would need no right to change anything.
import error
import json { Json }
import server/http { SignedIn }
import ./access { Viewer, due_rights, rights_now }
import ./bookings
import ./passenger { Fare, Line, Passenger, Seat, Segment, has_same_details }
import ./rights { Rights }
import ./state { State }
import ./stored_views { viewer_for }
import ./timetable { Timetable, timetable_of }
import ./view { is_visible }

pub data DetailsEdit is Json { contact: Line??, document: Line?? }
  where contact is not none or document is not none, "must have a contact or a document"

pub data SegmentEdit is Json { seat: Seat??, fare: Fare?? }
  where seat is not none or fare is not none, "must have a seat or a fare"

// Every write that a party can send.
pub type Edit = details(DetailsEdit) | segment(flight: Text, wanted: SegmentEdit)

pub fn apply(edit traveler: Passenger, sent: Edit, viewer: Viewer, times: Timetable) {
  match sent {
    :details(wanted) => change_details(edit traveler, wanted, viewer, times)
    :segment(flight, wanted) => change_segment(edit traveler, flight, wanted, viewer, times)
  }
}

// Whether the traveler has each value that the edit sends.
spec fn has_sent(traveler: Passenger, sent: Edit) -> Bool {
  match sent {
    :details(wanted) => traveler.contact == (wanted.contact else traveler.contact)
      and traveler.document == (wanted.document else traveler.document)
    :segment(flight, wanted) => any segment in traveler.segments {
      segment.flight == flight
        and segment.seat == (wanted.seat else segment.seat)
        and segment.fare == (wanted.fare else segment.fare)
    }
  }
}

spec fn may_change_anything(traveler: Passenger, viewer: Viewer, times: Timetable) -> Bool {
  viewer is :staff or any segment in traveler.segments {
    due_rights(viewer, traveler, segment, times) is some(due)
      and not due.is_within(Rights { contact: :see, document: :see, seat: :see, fare: :see })
  }
}

pub fn not_allowed() -> error.Error {
  error.forbidden("You may not change that now.", code: "not_allowed")
}

fn permit(is_allowed: Bool) {
  if not is_allowed { fail not_allowed() }
}

pub spec fn may_change_details(
  traveler: Passenger,
  wanted: DetailsEdit,
  viewer: Viewer,
  times: Timetable,
) -> Bool {
  may_change_contact = any segment in traveler.segments {
    due_rights(viewer, traveler, segment, times)?.contact == :change
  }

  may_change_document = any segment in traveler.segments {
    due_rights(viewer, traveler, segment, times)?.document == :change
  }

  viewer is :staff
    or ((wanted.contact is none or may_change_contact)
      and (wanted.document is none or may_change_document))
}

// Anyone but staff needs a right on one of a passenger's flights to change their own details.
pub fn change_details(
  edit traveler: Passenger,
  wanted: DetailsEdit,
  viewer: Viewer,
  times: Timetable,
) {
  claim if not is_visible(viewer, old traveler, times) {
    fails error.Error { status: 404, .. }
  } else if not may_change_details(old traveler, wanted, viewer, times) {
    fails error.Error { status: 403, .. }
  } else {
    succeeds
      and traveler.contact == (wanted.contact else old traveler.contact)
      and traveler.document == (wanted.document else old traveler.document)
  }

  claim if fails { identical(traveler, old traveler) }

  // Nothing else changes.
  claim traveler.id == old traveler.id
    and traveler.name == old traveler.name
    and identical(traveler.segments, old traveler.segments)

  if viewer is not :staff {
    held = traveler.segments.filter_map(segment => rights_now(viewer, traveler, segment, times))
    if held.is_empty() { fail error.not_found() }
    permit(wanted.contact is none or held.any(rights => rights.contact is :change))
    permit(wanted.document is none or held.any(rights => rights.document is :change))
  }

  if wanted.contact is some(contact) { traveler.contact = contact }
  if wanted.document is some(document) { traveler.document = document }
}

// Whether `now` is `was` with this seat or fare on that flight, and no other change.
spec fn is_edited(now: Passenger, was: Passenger, flight: Str, wanted: SegmentEdit) -> Bool {
  has_same_details(now, was)
    and now.segments.size == was.segments.size
    and every at, segment in was.segments {
      edited = Segment {
        ..segment,
        seat: wanted.seat else segment.seat,
        fare: wanted.fare else segment.fare,
      }

      identical(now.segments[at], if segment.flight == flight { edited } else { segment })
    }
}

pub fn change_segment(
  edit traveler: Passenger,
  flight: Str,
  wanted: SegmentEdit,
  viewer: Viewer,
  times: Timetable,
) {
  // A flight that the viewer can't see gets the same status as one that isn't booked.
  claim if every segment in (old traveler).segments {
    segment.flight != flight or due_rights(viewer, old traveler, segment, times) is none
  } {
    fails error.Error { status: 404, .. }
  }

  claim every segment in (old traveler).segments {
    if segment.flight == flight and due_rights(viewer, old traveler, segment, times) is some(due) {
      if (wanted.seat is none or due.seat is :change)
          and (wanted.fare is none or due.fare is :change) {
        succeeds
      } else {
        fails error.Error { status: 403, .. }
      }
    }
  }

  claim if succeeds {
    is_edited(traveler, old traveler, flight, wanted)
  } else {
    identical(traveler, old traveler)
  }

  position = error.found(traveler.position_of(flight))
  rights = error.found(rights_now(viewer, traveler, traveler.segments[position], times))
  permit(wanted.seat is none or rights.seat is :change)
  permit(wanted.fare is none or rights.fare is :change)
  if wanted.seat is some(seat) { traveler.set_seat(position, seat) }
  if wanted.fare is some(fare) { traveler.set_fare(position, fare) }
}

spec fn may_edit(
  state: State,
  caller: SignedIn<Text>,
  id: Str,
  passenger: Str,
  now: Moment,
) -> Bool {
  state.reservations.row(id) is some(stored)
    and viewer_for(state, caller, stored) is some(asker)
    and if timetable_of(state, stored, now) returns times {
      any listed in stored.passengers {
        listed.id == passenger and may_change_anything(listed, asker, times)
      }
    }
}

pub fn edit_passenger(
  edit state: State,
  caller: SignedIn<Text>,
  id: Str,
  passenger: Str,
  sent: Edit,
  now: Moment,
) {
  // An edit that's accepted is saved, and touches no other traveler or reservation.
  claim if succeeds {
    (old state).reservations.row(id) is some(stored)
      and state.reservations.row(id) is some(saved)
      and saved.agency == stored.agency
      and saved.passengers.size == stored.passengers.size
      and every at, listed in stored.passengers {
        if listed.id == passenger {
          has_sent(saved.passengers[at], sent)
        } else {
          identical(saved.passengers[at], listed)
        }
      }
  }

  claim if succeeds {
    state.reservations.differs_only_at((old state).reservations, id)
  }

  // Nothing is written for a caller who has no right to change this traveler now. Nor is their edit
  // accepted, since that alone would store its idempotency key.
  claim before bookings.save(_, _, _, _) { may_edit(old state, caller, id, passenger, now) }
  claim if succeeds { may_edit(old state, caller, id, passenger, now) }

  // Refusing a hidden traveler takes the timetable, so skipping it for a missing one would tell the
  // two apart by the time that the reply takes.
  claim if (old state).reservations.row(id) is some(stored)
      and viewer_for(old state, caller, stored) is not none {
    timetable_of called
  }

  var booked = error.found(state.reservations.get(id))
  viewer = error.found(viewer_for(state, caller, booked))
  times = timetable_of(state, booked, now)
  was = error.found(booked.passengers.first_where(listed => listed.id == passenger))
  var traveler = copy was
  apply(edit traveler, sent, viewer, times)
  if traveler == was { return }  // Saving would write the whole reservation again.
  booked.replace_passenger(traveler)
  bookings.save(edit state, id, booked, now)
}
