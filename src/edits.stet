// Changing the parts that grants cover. In an edit, a part that's left out stays as it is, and a
// null clears it.
import error
import json { Json }
import ./access { Viewer, rights_now }
import ./passenger { Fare, Line, Passenger, Seat }
import ./timetable { Timetable }

pub data DetailsEdit is Json { contact: Line??, document: Line?? }
pub data SegmentEdit is Json { seat: Seat??, fare: Fare?? }

fn permit(is_allowed: Bool) {
  if not is_allowed {
    fail error.forbidden("You may not change that now.", code: "not_allowed")
  }
}

// Anyone but staff needs a right on one of a passenger's flights to change their own details.
pub fn change_details(
  edit traveler: Passenger,
  wanted: DetailsEdit,
  viewer: Viewer,
  times: Timetable,
) {
  claim if viewer is not :staff and traveler.contact != old traveler.contact {
    any segment in (old traveler).segments {
      rights_now(viewer, old traveler, segment, times)?.contact == :change
    }
  }

  claim if viewer is not :staff and traveler.document != old traveler.document {
    any segment in (old traveler).segments {
      rights_now(viewer, old traveler, segment, times)?.document == :change
    }
  }

  // Staff get the change that they ask for, whoever the traveler is.
  claim if viewer is :staff {
    succeeds
      and traveler.contact == (wanted.contact else old traveler.contact)
      and traveler.document == (wanted.document else old traveler.document)
  }

  // To anyone else, a traveler who has no flights isn't there.
  claim if viewer is not :staff and (old traveler).segments.is_empty() {
    fails error.Error { status: 404, .. }
  }

  // Nothing else changes.
  claim traveler.id == old traveler.id
    and traveler.name == old traveler.name
    and identical(traveler.segments, old traveler.segments)

  if viewer is not :staff {
    held = traveler.segments.filter_map(segment => rights_now(viewer, traveler, segment, times))
    if held.is_empty() { fail error.not_found() }
    permit(wanted.contact is none or held.any(rights => rights.contact is :change))
    permit(wanted.document is none or held.any(rights => rights.document is :change))
  }

  if wanted.contact is some(contact) { traveler.contact = contact }
  if wanted.document is some(document) { traveler.document = document }
}

pub fn change_segment(
  edit traveler: Passenger,
  flight: Str,
  wanted: SegmentEdit,
  viewer: Viewer,
  times: Timetable,
) {
  claim traveler.contact == old traveler.contact and traveler.document == old traveler.document
  claim traveler.segments.size == old traveler.segments.size
  claim every at, was in (old traveler).segments {
    (traveler.segments[at].seat == was.seat
        or rights_now(viewer, old traveler, was, times)?.seat == :change)
      and (traveler.segments[at].fare == was.fare
        or rights_now(viewer, old traveler, was, times)?.fare == :change)
  }

  position = error.found(traveler.position_of(flight))
  rights = error.found(rights_now(viewer, traveler, traveler.segments[position], times))
  permit(wanted.seat is none or rights.seat is :change)
  permit(wanted.fare is none or rights.fare is :change)
  if wanted.seat is some(seat) { traveler.set_seat(position, seat) }
  if wanted.fare is some(fare) { traveler.set_fare(position, fare) }
}
