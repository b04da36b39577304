// What each caller may do with one pairing. Every view and every edit asks here. Fading is worked
// out from the clock, so it needs no job, and follows a flight that's delayed.
import json { Json }
import ./passenger { Passenger, Segment }
import ./rights { Holder, Level, Rights }
import ./timetable { Timetable }

pub type Viewer = staff | code_holder | party(Holder)

pub type Stage = active | read_only | records | ended
pub Stage is Json

const everything = Rights { contact: :change, document: :change, seat: :change, fare: :change }

// All the travelers on a reservation share its code, so that shows nothing private to one of them.
const itinerary = Rights { seat: :see }

// Whether the flight arrived at least this long ago.
spec fn is_over(flight: Str, ago: Duration, times: Timetable) -> Bool {
  times.flights.get(flight) is some(reported) and reported.arrives + ago <= times.now
}

// The same for a pairing's flight, or else for all that a partner operates in the trip.
spec fn is_over_for(
  viewer: Viewer,
  traveler: Passenger,
  segment: Segment,
  ago: Duration,
  times: Timetable,
) -> Bool {
  is_over(segment.flight, ago, times)
    or (viewer is :party(:partner(airline)) and every own in traveler.segments {
      own.carrier != airline or is_over(own.flight, ago, times)
    })
}

// This and `due_rights` are README.md's table of stages. They call none of the code that they
// judge.
pub spec fn due_stage(
  viewer: Viewer,
  traveler: Passenger,
  segment: Segment,
  times: Timetable,
) -> Stage {
  if is_over_for(viewer, traveler, segment, 2160h, times) { return :ended }
  if is_over_for(viewer, traveler, segment, 72h, times) { return :records }
  if is_over_for(viewer, traveler, segment, 0s, times) { :read_only } else { :active }
}

spec fn at_most_see(level: Level) -> Level {
  if level is :hidden { :hidden } else { :see }
}

pub spec fn due_rights(
  viewer: Viewer,
  traveler: Passenger,
  segment: Segment,
  times: Timetable,
) -> Rights? {
  granted = match viewer {
    :staff => return Rights { contact: :change, document: :change, seat: :change, fare: :change }
    :code_holder => Rights { contact: :hidden, document: :hidden, seat: :see, fare: :hidden }
    :party(holder) => try segment.grants.get(holder)
  }

  match due_stage(viewer, traveler, segment, times) {
    :active => granted
    :read_only => Rights {
      contact: at_most_see(granted.contact),
      document: at_most_see(granted.document),
      seat: at_most_see(granted.seat),
      fare: at_most_see(granted.fare),
    }
    :records => Rights {
      contact: :hidden,
      document: :hidden,
      seat: :hidden,
      fare: at_most_see(granted.fare),
    }
    :ended => none
  }
}

fn fade(granted: Rights, stage: Stage) -> Rights? {
  match stage {
    :active => granted
    :read_only => granted.read_only()
    :records => Rights { fare: granted.fare }.read_only()
    :ended => none
  }
}

// Whether a stage that ends this long after arrival has yet to end. A partner only needs the rest
// of a trip while it has a part in it, so none of its rights outlast those on its own last flight.
fn lasts(
  after_arrival: Duration,
  viewer: Viewer,
  traveler: Passenger,
  segment: Segment,
  times: Timetable,
) -> Bool {
  if times.now >= times.arrival(segment.flight) + after_arrival { return false }
  :party(:partner(airline)) = viewer else return true
  traveler.segments.any(
    own => own.carrier == airline and times.now < times.arrival(own.flight) + after_arrival
  )
}

pub fn stage_for(viewer: Viewer, traveler: Passenger, segment: Segment, times: Timetable) -> Stage {
  claim result == due_stage(viewer, traveler, segment, times)

  if lasts(0s, viewer, traveler, segment, times) { return :active }
  if lasts(72h, viewer, traveler, segment, times) { return :read_only }
  if lasts(24h * 90, viewer, traveler, segment, times) { :records } else { :ended }
}

// Whether these rights have faded as far as they should for a flight that arrives then.
spec fn is_faded(rights: Rights, arrives: Moment, now: Moment) -> Bool {
  (now < arrives
      or rights.is_within(Rights { contact: :see, document: :see, seat: :see, fare: :see }))
    and (now < arrives + 72h or rights.is_within(Rights { fare: :see }))
    and now < arrives + 2160h
}

// Returns none if the viewer may not know that the pairing exists.
pub fn rights_now(
  viewer: Viewer,
  traveler: Passenger,
  segment: Segment,
  times: Timetable,
) -> Rights? {
  claim result == due_rights(viewer, traveler, segment, times)

  // A party never has more than it was granted on this pairing.
  claim if viewer is :party(holder) and result is some(rights) {
    segment.grants.get(holder) is some(granted) and rights.is_within(granted)
  }

  claim if viewer is :code_holder and result is some(rights) {
    rights.is_within(Rights { seat: :see })
  }

  claim if viewer is not :staff and result is some(rights) {
    is_faded(rights, times.arrival(segment.flight), times.now)
  }

  // A partner has nothing that one of its own flights in this trip doesn't justify.
  claim if viewer is :party(:partner(airline)) and result is some(rights) {
    any own in traveler.segments {
      own.carrier == airline and is_faded(rights, times.arrival(own.flight), times.now)
    }
  }

  // Nobody loses a right while the flight is still to come.
  claim if viewer is :party(holder) and times.now < times.arrival(segment.flight) {
    result == segment.grants.get(holder)
      or (holder is :partner(airline) and every own in traveler.segments {
        own.carrier != airline or times.arrival(own.flight) <= times.now
      })
  }

  // An employer that may see a fare has a full 90 days after the flight to settle it.
  claim if viewer is :party(:employer(payer))
      and segment.grants.get(:employer(payer)) is some(given)
      and given.fare is not :hidden
      and not is_over(segment.flight, 2160h, times) {
    result is some(rights) and rights.fare is not :hidden
  }

  granted = match viewer {
    :staff => return everything
    :code_holder => itinerary
    :party(holder) => try segment.grants.get(holder)
  }

  fade(granted, stage_for(viewer, traveler, segment, times))
}

// Time alone never gives a right back.
pub proof fn rights_only_shrink(
  viewer: Viewer,
  traveler: Passenger,
  segment: Segment,
  earlier: Timetable,
  later: Timetable,
) {
  require identical(earlier.flights, later.flights), earlier.now <= later.now

  claim if rights_now(viewer, traveler, segment, earlier) returns had
      and rights_now(viewer, traveler, segment, later) returns left {
    if left is some(rights) { had is some(most) and rights.is_within(most) }
  }
}

// A report that `State.rules` allows changes no right on a closed flight, though a partner's rights
// on one also depend on its other flights.
pub proof fn reports_change_no_closed_rights(
  viewer: Viewer,
  traveler: Passenger,
  segment: Segment,
  known: Timetable,
  reported: Timetable,
) {
  require known.now == reported.now, is_over(segment.flight, 72h, known)
  require every flight: Text {
    if is_over(flight, 72h, known) or is_over(flight, 72h, reported) {
      reported.flights.get(flight) == known.flights.get(flight)
    }
  }

  claim due_rights(viewer, traveler, segment, reported)
    == due_rights(viewer, traveler, segment, known)
}
