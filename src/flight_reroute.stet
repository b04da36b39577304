// Moves travelers off one flight, by one reroute for each of their reservations.
import json { Json }
import ./bookings
import ./ids { Id }
import ./passenger { Passenger, Replacement }
import ./refusal
import ./state { State }

// With no names, it's for everyone on the flight.
pub data Plan { flight: Id, replacements: List<Replacement>, named: Set<Id>? }

pub data Blocked is Json { reservation: Text, passenger: Text, reason: Text }
pub data Moved is Json { id: Text, passengers: List<Id>, new_code: Text? }

fn Plan.moves(self, traveler: Passenger) -> Bool {
  traveler.is_on(@flight) and (@named?.has(traveler.id) else true)
}

// Fails as the traveler's own reroute would.
fn Plan.check_alone(self, state: State, take traveler: Passenger) {
  traveler.reroute(@flight, @replacements)
  if @replacements.any(next => state.is_booked(traveler.id, next.flight)) {
    fail refusal.already_booked()
  }
}

// Fails unless someone is to move, and everyone who is named is on the flight. Returns those who
// can't move, in order.
pub fn Plan.find_blocked(self, state: State) -> List<Blocked> {
  var found = Set<Id>(), blocked = List<Blocked>()
  for id in state.reservations_on(@flight) {
    for traveler in state.indexed_reservation(id).passengers {
      if not @moves(traveler) { continue }
      found.add(traveler.id)
      @check_alone(state, traveler) catch refused {
        reason = refused.client_code()
        blocked.push(Blocked { reservation: id, passenger: traveler.id, reason })
      }
    }
  }

  if found.is_empty() or (@named is some(named) and not found.has_all(named)) {
    fail refusal.not_on_flight()
  }

  blocked.sorted_by(stuck => stuck.passenger[..])
}

// Returns the reservations that changed, in order. If this fails, some may have been rerouted, so
// don't save the state.
pub fn Plan.carry_out(self, edit state: State) -> List<Moved> {
  var changed = List<Moved>()
  for id in state.reservations_on(@flight) {
    var booked = state.indexed_reservation(id)
    moving = booked.passengers.filter_map(traveler => if @moves(traveler) {
      some(traveler.id)
    } else {
      none
    })

    if moving.is_empty() { continue }
    booked.reroute(moving, @flight, @replacements)
    old_code = state.current_codes.get(id)
    bookings.save(edit state, id, booked)
    code = state.current_codes.get(id)
    changed.push(Moved {
      id,
      passengers: moving.sorted(),
      new_code: if code == old_code { none } else { code },
    })
  }

  changed
}
