// Who is on one flight, across all reservations. Each entry is cut from the caller's own view of a
// reservation, so it can show nothing more than that does.
import json { Json }
import server/http { SignedIn }
import ./access { Stage, Viewer }
import ./flight { Flight }
import ./passenger { Fare }
import ./reservation { Reservation }
import ./rights { Rights }
import ./sign_in { staff_role }
import ./state { State }
import ./stored_views
import ./view { PassengerView }

pub data Entry {
  reservation: Text,
  id: Text,
  name: Text,
  contact: Text?,
  document: Text?,
  seat: Text?,
  fare: Fare?,
  stage: Stage,
  rights: Rights,
}

pub data Manifest { id: Text, flight: Flight, cancelled: Bool = false, passengers: List<Entry> }
pub Manifest is Json { omits_defaults = true }

// Whether the entry has just what this view of a traveler has of them and of the flight.
spec fn is_cut_from(entry: Entry, shown: PassengerView, flight: Str) -> Bool {
  entry.id == shown.id
    and entry.name == shown.name
    and entry.contact == shown.contact
    and entry.document == shown.document
    and any leg in shown.flights {
      leg.id == flight
        and entry.seat == leg.seat
        and entry.fare == leg.fare
        and entry.stage == leg.stage
        and entry.rights == leg.rights
    }
}

// Whether the caller's view of the entry's reservation has all that the entry does.
spec fn is_in_view(
  entry: Entry,
  state: State,
  caller: SignedIn<Text>,
  flight: Str,
  now: Moment,
) -> Bool {
  state.reservations.row(entry.reservation) is some(booked)
    and stored_views.view_for(state, caller, entry.reservation, booked, now) is some(whole)
    and any shown in whole.passengers { is_cut_from(entry, shown, flight) }
}

// Whether there's an entry for everyone whom the caller's view of a reservation has on the flight.
spec fn covers(
  entries: [Entry],
  state: State,
  caller: SignedIn<Text>,
  id: Str,
  flight: Str,
  now: Moment,
) -> Bool {
  if state.reservations.row(id) is some(booked)
      and stored_views.view_for(state, caller, id, booked, now) returns some(whole) {
    every shown in whole.passengers {
      if any leg in shown.flights { leg.id == flight } {
        any entry in entries { entry.reservation == id and entry.id == shown.id }
      }
    }
  }
}

fn entry_for(reservation: Str, shown: PassengerView, flight: Str) -> Entry? {
  claim match result {
    some(entry) => entry.reservation == reservation and is_cut_from(entry, shown, flight)
    none => every leg in shown.flights { leg.id != flight }
  }

  leg = try shown.flights.first_where(listed => listed.id == flight)
  Entry {
    reservation,
    id: shown.id,
    name: shown.name,
    contact: shown.contact,
    document: shown.document,
    seat: leg.seat,
    fare: leg.fare,
    stage: leg.stage,
    rights: leg.rights,
  }
}

spec fn may_show(booked: Reservation, viewer: Viewer, flight: Str) -> Bool {
  if viewer is :party(holder) {
    booked.has_grant(holder, flight)
  } else {
    booked.has_flight(flight)
  }
}

proof fn unread_has_nobody(
  state: State,
  caller: SignedIn<Text>,
  id: Str,
  flight: Str,
  now: Moment,
) {
  claim if state.reservations.row(id) is some(booked)
      and stored_views.view_for(state, caller, id, booked, now) returns some(whole) {
    stored_views.viewer_for(state, caller, booked) is some(viewer)
      and every shown in whole.passengers {
        every leg in shown.flights { leg.id != flight or may_show(booked, viewer, flight) }
      }
  }
}

// A party's list reads only the reservations in which it has a grant on the flight. Otherwise the
// time that its reply took would tell it how full the flight is.
fn reservations_to_read(state: State, caller: SignedIn<Text>, flight: Str) -> List<Text> {
  claim every id: Text {
    if state.reservations.row(id) is some(booked)
        and stored_views.viewer_for(state, caller, booked) returns some(viewer)
        and may_show(booked, viewer, flight) {
      result.has(id)
    }
  }

  if sign_in.party_id(caller) is some(party) {
    state.reservations.all_with_key(it => it.grant, (party, flight)).keys()
  } else {
    state.reservations_on(flight)
  }
}

fn entries_in(
  state: State,
  caller: SignedIn<Text>,
  id: Str,
  flight: Str,
  now: Moment,
) -> List<Entry> {
  claim every entry in result { is_in_view(entry, state, caller, flight, now) }
  claim covers(result, state, caller, id, flight, now)

  whole =
    stored_views.view_for(state, caller, id, state.indexed_reservation(id), now) else return []
  whole.passengers.filter_map(shown => entry_for(id, shown, flight))
}

// Returns none if the flight isn't recorded, or if the caller is a party that sees nobody on it.
pub fn of_flight(state: State, caller: SignedIn<Text>, flight: Str, now: Moment) -> Manifest? {
  // It tells a party nothing that its views don't, not even that the flight is recorded.
  claim if result is some(listed) {
    (caller.role >= 1 or listed.passengers.size > 0)
      and every entry in listed.passengers { is_in_view(entry, state, caller, flight, now) }
  }

  claim if result is some(listed) {
    listed.id == flight
      and state.flights.row(flight) == listed.flight
      and listed.cancelled == state.cancellations.has(flight)
  }

  // Nobody whom the caller can see on a recorded flight is left out.
  claim if state.flights.has(flight) {
    match result {
      some(listed) => every id: Text { covers(listed.passengers, state, caller, id, flight, now) }
      none => caller.role < 1 and every id: Text { covers([], state, caller, id, flight, now) }
    }
  }

  ids = reservations_to_read(state, caller, flight)
  var passengers = List<Entry>()
  for done, id in ids {
    // So far the list has nothing more than the views, and nothing less.
    invariant every entry in passengers { is_in_view(entry, state, caller, flight, now) }
    invariant every earlier in ids[..done] {
      covers(passengers, state, caller, earlier, flight, now)
    }

    passengers.append(entries_in(state, caller, id, flight, now))
  }

  prove every id: Text { covers(passengers, state, caller, id, flight, now) } by {
    unread_has_nobody(state, caller, id, flight, now)
  }

  if passengers.is_empty() and caller.role < staff_role { return none }
  passengers.sort_by(entry => entry.id[..])
  Manifest {
    id: flight,
    flight: try state.flights.get(flight),
    cancelled: state.cancellations.has(flight),
    passengers,
  }
}
