// Who is on one flight, across all reservations. Each entry is cut from the caller's own view of a
// reservation, so it can show nothing more than that does.
import json { Json }
import server/http { SignedIn }
import ./access { Stage }
import ./bookings
import ./flight { Flight }
import ./passenger { Fare }
import ./rights { Rights }
import ./sign_in { staff_role }
import ./state { State }
import ./view { PassengerView }

pub data Entry {
  reservation: Text,
  id: Text,
  name: Text,
  contact: Text?,
  document: Text?,
  seat: Text?,
  fare: Fare?,
  stage: Stage,
  rights: Rights,
}

pub data Manifest { id: Text, flight: Flight, cancelled: Bool = false, passengers: List<Entry> }
pub Manifest is Json { omits_defaults = true }

fn entry_for(reservation: Str, shown: PassengerView, flight: Str) -> Entry? {
  leg = try shown.flights.first_where(listed => listed.id == flight)
  Entry {
    reservation,
    id: shown.id,
    name: shown.name,
    contact: shown.contact,
    document: shown.document,
    seat: leg.seat,
    fare: leg.fare,
    stage: leg.stage,
    rights: leg.rights,
  }
}

// A party's list reads only the reservations in which it has a grant on the flight. Otherwise the
// time that its reply took would tell it how full the flight is.
fn reservations_to_read(state: State, caller: SignedIn<Text>, flight: Str) -> List<Text> {
  if sign_in.party_id(caller) is some(party) {
    state.reservations.all_with_key(it => it.grant, (party, flight)).keys()
  } else {
    state.reservations_on(flight)
  }
}

// Returns none if the flight isn't recorded, or if the caller is a party that sees nobody on it.
pub fn of_flight(state: State, caller: SignedIn<Text>, flight: Str, now: Moment) -> Manifest? {
  var passengers = List<Entry>()
  for id in reservations_to_read(state, caller, flight) {
    whole = bookings.view_for(state, caller, id, state.indexed_reservation(id), now) else continue
    passengers.append(whole.passengers.filter_map(shown => entry_for(id, shown, flight)))
  }

  if passengers.is_empty() and caller.role < staff_role { return none }
  passengers.sort_by(entry => entry.id[..])
  Manifest {
    id: flight,
    flight: try state.flights.get(flight),
    cancelled: state.cancellations.has(flight),
    passengers,
  }
}
