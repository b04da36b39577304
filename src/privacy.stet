// Proves that what a viewer may not see makes no difference to their view, or to how their edit is
// refused. Nothing calls this code.
import error
import ./access { Viewer, due_rights, due_stage }
import ./edits { Edit }
import ./passenger { Passenger, Segment }
import ./reservation { Reservation }
import ./timetable { Timetable }
import ./view {
  PassengerView, is_due, is_visible, may_see_contact, may_see_document, visible_passengers,
  visible_segments,
}

// Whether two versions of a traveler agree on all that the viewer may know. They can differ in any
// hidden contact, document, seat or fare, in others' grants, and in which hidden flights they have.
spec fn is_alike(viewer: Viewer, one: Passenger, other: Passenger, times: Timetable) -> Bool {
  (shown, twins) = (visible_segments(viewer, one, times), visible_segments(viewer, other, times))
  one.id == other.id
    and one.name == other.name
    and (one.contact == other.contact or not may_see_contact(viewer, one, times))
    and (one.document == other.document or not may_see_document(viewer, one, times))
    and has_own_flights_of(viewer, one, other)
    and has_own_flights_of(viewer, other, one)
    and shown.size == twins.size
    and every at, segment in shown { is_alike_segment(viewer, one, segment, twins[at], times) }
}

spec fn is_alike_segment(
  viewer: Viewer,
  traveler: Passenger,
  one: Segment,
  other: Segment,
  times: Timetable,
) -> Bool {
  rights = due_rights(viewer, traveler, one, times)
  one.flight == other.flight
    and (if viewer is :party(holder) { one.grants.get(holder) == other.grants.get(holder) })
    and (one.seat == other.seat or rights?.seat == :hidden)
    and (one.fare == other.fare or rights?.fare == :hidden)
}

// A partner's rights fade with its own last flight, even one on which it has no grant. So that it
// carries a traveler on a flight is no secret from it.
spec fn has_own_flights_of(viewer: Viewer, one: Passenger, other: Passenger) -> Bool {
  every own in other.segments {
    if viewer is :party(:partner(airline)) and own.carrier == airline {
      any twin in one.segments { twin.flight == own.flight and twin.carrier == airline }
    }
  }
}

// The two reservations can also differ in which hidden travelers they have.
pub proof fn secrets_change_no_view(
  viewer: Viewer,
  id: Str,
  one: Reservation,
  other: Reservation,
  times: Timetable,
) {
  require have_alike_passengers(viewer, one, other, times)

  claim if view.of_reservation(viewer, id, one, times) returns first
      and view.of_reservation(viewer, id, other, times) returns second {
    first == second
  }
}

spec fn have_alike_passengers(
  viewer: Viewer,
  one: Reservation,
  other: Reservation,
  times: Timetable,
) -> Bool {
  (shown, twins) =
    (visible_passengers(viewer, one, times), visible_passengers(viewer, other, times))
  shown.size == twins.size
    and every at, traveler in shown { is_alike(viewer, traveler, twins[at], times) }
}

proof fn alike_have_same_rights(
  viewer: Viewer,
  one: Passenger,
  other: Passenger,
  times: Timetable,
) {
  require is_alike(viewer, one, other, times)

  claim every at, segment in visible_segments(viewer, one, times) {
    twin = visible_segments(viewer, other, times)[at]
    due_stage(viewer, one, segment, times) == due_stage(viewer, other, twin, times)
      and due_rights(viewer, one, segment, times) == due_rights(viewer, other, twin, times)
  }
}

proof fn alike_are_shown_alike(
  viewer: Viewer,
  one: Passenger,
  other: Passenger,
  times: Timetable,
  first: PassengerView,
  second: PassengerView,
) {
  require is_alike(viewer, one, other, times)
  require is_due(first, viewer, one, times), is_due(second, viewer, other, times)

  about is_alike(viewer, one, other, times),
    is_due(first, viewer, one, times),
    is_due(second, viewer, other, times)

  claim first == second

  alike_have_same_rights(viewer, one, other, times)
  prove may_see_contact(viewer, one, times) == may_see_contact(viewer, other, times)
  prove may_see_document(viewer, one, times) == may_see_document(viewer, other, times)
}

type Verdict = accepted | forbidden | not_found

spec fn due_verdict(viewer: Viewer, sent: Edit, traveler: Passenger, times: Timetable) -> Verdict {
  match sent {
    :details(wanted) => {
      if not is_visible(viewer, traveler, times) { return :not_found }
      if edits.may_change_details(traveler, wanted, viewer, times) { :accepted } else { :forbidden }
    }
    :segment(flight, wanted) => {
      visible = visible_segments(viewer, traveler, times)
      at = visible.find_where(segment => segment.flight == flight) else return :not_found
      due = due_rights(viewer, traveler, visible[at], times)
      is_allowed = (wanted.seat is none or due?.seat == :change)
        and (wanted.fare is none or due?.fare == :change)
      if is_allowed { :accepted } else { :forbidden }
    }
  }
}

fn refusal_of(
  viewer: Viewer,
  sent: Edit,
  take traveler: Passenger,
  times: Timetable,
) -> error.Error? {
  // A refusal names nothing. What's hidden gets the very one that a missing traveler does.
  claim match due_verdict(viewer, sent, old traveler, times) {
    :accepted => result is none
    :forbidden => result is some(refusal) and identical(refusal, edits.not_allowed())
    :not_found => result is some(refusal) and identical(refusal, error.not_found())
  }

  edits.apply(edit traveler, sent, viewer, times) catch refusal { return refusal }
  none
}

pub proof fn secrets_change_no_refusal(
  viewer: Viewer,
  sent: Edit,
  one: Passenger,
  other: Passenger,
  times: Timetable,
) {
  require is_alike(viewer, one, other, times)

  claim if refusal_of(viewer, sent, one, times) returns first
      and refusal_of(viewer, sent, other, times) returns second {
    identical(first, second)
  }

  alike_have_same_rights(viewer, one, other, times)
  prove due_verdict(viewer, sent, one, times) == due_verdict(viewer, sent, other, times)
}
