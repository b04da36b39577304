// Finds the flights and parties that a request names, and refuses one that doesn't suit it.
import ./ids { CarrierCode, Id }
import ./party { Kind }
import ./passenger { Replacement }
import ./refusal
import ./state { State }

fn carrier_of(state: State, flight: Str) -> CarrierCode {
  (state.flights.get(flight) else fail refusal.unknown_flight()).carrier
}

// The flights with their carriers, if travelers may be added to all of them.
pub fn bookable(state: State, flights: [Id]) -> List<Replacement> {
  claim succeeds == every flight in flights {
    state.flights.has(flight) and not state.cancellations.has(flight)
  }

  claim if succeeds {
    result.size == flights.size and every at, next in result {
      next.flight == flights[at] and state.flights.row(next.flight)?.carrier == next.carrier
    }
  }

  found = flights.map(flight => Replacement { flight, carrier: carrier_of(state, flight) })
  if flights.any(flight => state.cancellations.has(flight)) { fail refusal.flight_cancelled() }
  found
}

pub fn kind_of(state: State, party: Str) -> Kind {
  (state.parties.get(party) else fail refusal.unknown_party()).kind
}

pub fn check_agency(state: State, party: Str) {
  if kind_of(state, party) is not :agency { fail refusal.not_an_agency() }
}
