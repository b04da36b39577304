// What a caller is shown of a reservation. A part that's hidden looks like one that was never set.
import json { Json }
import ./access { Stage, Viewer, due_rights, due_stage, rights_now }
import ./flight { Flight }
import ./passenger { Fare, Passenger, Segment }
import ./reservation { Reservation }
import ./rights { Rights }
import ./timetable { Timetable }

pub data SegmentView {
  id: Text,
  flight: Flight,
  seat: Text?,
  fare: Fare?,
  stage: Stage,
  cancelled: Bool = false,
  rights: Rights,
}

pub SegmentView is Json { omits_defaults = true }

pub data PassengerView is Json {
  id: Text,
  name: Text,
  contact: Text?,
  document: Text?,
  flights: List<SegmentView>,
}

pub data ReservationView is Json { id: Text, passengers: List<PassengerView> }

// A lookup's reply. Only a code that has been replaced expires.
pub data CodeView is Json { id: Text, code_expires: Moment?, passengers: List<PassengerView> }

pub data GrantView is Json { party: Text, passenger: Text, flight: Text, rights: Rights }

pub data StaffView is Json {
  id: Text,
  code: Text,
  agency: Text?,
  passengers: List<PassengerView>,
  grants: List<GrantView>,
}

// The spec functions from here to `are_due` say exactly what a view has.
pub spec fn visible_segments(viewer: Viewer, traveler: Passenger, times: Timetable) -> [Segment] {
  traveler.segments.filter(segment => due_rights(viewer, traveler, segment, times) is not none)
}

pub spec fn is_visible(viewer: Viewer, traveler: Passenger, times: Timetable) -> Bool {
  viewer is :staff
    or any segment in traveler.segments { due_rights(viewer, traveler, segment, times) is not none }
}

pub spec fn visible_passengers(
  viewer: Viewer,
  booked: Reservation,
  times: Timetable,
) -> [Passenger] {
  booked.passengers.filter(traveler => is_visible(viewer, traveler, times))
}

pub spec fn may_see_contact(viewer: Viewer, traveler: Passenger, times: Timetable) -> Bool {
  viewer is :staff or any segment in traveler.segments {
    due_rights(viewer, traveler, segment, times) is some(rights) and rights.contact is not :hidden
  }
}

pub spec fn may_see_document(viewer: Viewer, traveler: Passenger, times: Timetable) -> Bool {
  viewer is :staff or any segment in traveler.segments {
    due_rights(viewer, traveler, segment, times) is some(rights) and rights.document is not :hidden
  }
}

// Whether a flight is shown with all that the viewer may see of this pairing, and nothing more.
pub spec fn is_due_segment(
  shown: SegmentView,
  viewer: Viewer,
  traveler: Passenger,
  segment: Segment,
  times: Timetable,
) -> Bool {
  shown.id == segment.flight
    and times.flights.get(segment.flight) == shown.flight
    and times.cancelled.has(segment.flight) == shown.cancelled
    and due_stage(viewer, traveler, segment, times) == shown.stage
    and due_rights(viewer, traveler, segment, times) == shown.rights
    and shown.seat == (if shown.rights.seat is :hidden { none } else { segment.seat })
    and shown.fare == (if shown.rights.fare is :hidden { none } else { segment.fare })
}

// The same for a passenger, whose visible flights are in the trip's order.
pub spec fn is_due(
  shown: PassengerView,
  viewer: Viewer,
  traveler: Passenger,
  times: Timetable,
) -> Bool {
  visible = visible_segments(viewer, traveler, times)
  shown.id == traveler.id
    and shown.name == traveler.name
    and shown.contact
      == (if may_see_contact(viewer, traveler, times) { traveler.contact } else { none })
    and shown.document
      == (if may_see_document(viewer, traveler, times) { traveler.document } else { none })
    and shown.flights.size == visible.size
    and every at, segment in visible {
      is_due_segment(shown.flights[at], viewer, traveler, segment, times)
    }
}

// The same for every visible passenger, in the reservation's order.
pub spec fn are_due(
  shown: [PassengerView],
  viewer: Viewer,
  booked: Reservation,
  times: Timetable,
) -> Bool {
  visible = visible_passengers(viewer, booked, times)
  shown.size == visible.size
    and every at, traveler in visible { is_due(shown[at], viewer, traveler, times) }
}

// The claims on views and edits take those definitions as given, so this checks them against harm.
pub proof fn only_staff_see_everyone(traveler: Passenger, times: Timetable) {
  claim is_visible(:staff, traveler, times)
  claim may_see_contact(:staff, traveler, times) and may_see_document(:staff, traveler, times)
  claim visible_segments(:staff, traveler, times).size == traveler.segments.size

  // Nobody else learns of a traveler who has no flights.
  claim every viewer: Viewer {
    if is_visible(viewer, traveler, times) { viewer is :staff or traveler.segments.size > 0 }
  }
}

fn of_segment(
  viewer: Viewer,
  traveler: Passenger,
  segment: Segment,
  times: Timetable,
) -> SegmentView? {
  claim match result {
    some(shown) => is_due_segment(shown, viewer, traveler, segment, times)
    none => due_rights(viewer, traveler, segment, times) is none
  }

  rights = try rights_now(viewer, traveler, segment, times)
  SegmentView {
    id: segment.flight,
    flight: times.flight(segment.flight),
    seat: if rights.seat is :hidden { none } else { segment.seat },
    fare: if rights.fare is :hidden { none } else { segment.fare },
    stage: access.stage_for(viewer, traveler, segment, times),
    cancelled: times.cancelled.has(segment.flight),
    rights,
  }
}

fn of_passenger(viewer: Viewer, traveler: Passenger, times: Timetable) -> PassengerView? {
  claim (result is not none) == is_visible(viewer, traveler, times)
  claim if result is some(shown) { is_due(shown, viewer, traveler, times) }

  flights = traveler.segments.filter_map(segment => of_segment(viewer, traveler, segment, times))
  is_staff = viewer is :staff  // Their rights don't come from a flight, and there may be none.
  if flights.is_empty() and not is_staff { return none }
  sees_contact = is_staff or flights.any(leg => leg.rights.contact is not :hidden)
  sees_document = is_staff or flights.any(leg => leg.rights.document is not :hidden)
  PassengerView {
    id: traveler.id,
    name: traveler.name,
    contact: if sees_contact { traveler.contact } else { none },
    document: if sees_document { traveler.document } else { none },
    flights,
  }
}

fn of_passengers(viewer: Viewer, booked: Reservation, times: Timetable) -> List<PassengerView> {
  claim are_due(result, viewer, booked, times)

  booked.passengers.filter_map(traveler => of_passenger(viewer, traveler, times))
}

// Returns none if there's nothing that the viewer may see.
pub fn of_reservation(
  viewer: Viewer,
  id: Str,
  booked: Reservation,
  times: Timetable,
) -> ReservationView? {
  claim (result is none)
    == (viewer is not :staff and visible_passengers(viewer, booked, times).size == 0)
  claim if result is some(whole) {
    whole.id == id and are_due(whole.passengers, viewer, booked, times)
  }

  passengers = of_passengers(viewer, booked, times)
  if passengers.is_empty() and viewer is not :staff { return none }
  ReservationView { id, passengers }
}

fn grants_of(booked: Reservation) -> List<GrantView> {
  booked.passengers.flat_map(traveler => traveler.segments.flat_map(segment => {
    segment.grants.map((holder, rights) => GrantView {
      party: booked.party_of(holder),
      passenger: traveler.id,
      flight: segment.flight,
      rights,
    })
  }))
}

pub fn for_staff(id: Str, code: Str, booked: Reservation, times: Timetable) -> StaffView {
  claim are_due(result.passengers, :staff, booked, times)

  StaffView {
    id,
    code,
    agency: booked.agency,
    passengers: of_passengers(:staff, booked, times),
    grants: grants_of(booked),
  }
}
