// Moves travelers off one flight, by one reroute for each of their reservations.
import error
import json { Json }
import ./bookings
import ./codes { has_same_codes, is_renewed }
import ./ids { Id }
import ./passenger { Passenger, Replacement, can_reroute, has_only_flights_of, is_rerouted }
import ./refusal
import ./registry
import ./reservation { Reservation, has_anyone_left }
import ./state { State }

// With no names, it's for everyone on the flight, which mustn't have closed.
pub data Plan { flight: Id, replacements: List<Replacement>, named: Set<Id>? }

pub data Blocked is Json { reservation: Text, passenger: Text, reason: Text }
pub data Moved is Json { id: Text, passengers: List<Id>, new_code: Text? }

pub type Decision = allowed(Plan) | blocked(List<Blocked>)

// Every refusal of a flight's reroute is here, in its order. The last is returned, since its
// reply lists who can't move.
pub fn decide(state: State, flight: Id, onto: [Id], take named: Set<Id>?, now: Moment) -> Decision {
  // Nobody who is named is passed over for not being on the flight.
  claim if succeeds and (old named) is some(names) {
    every passenger in names { state.has_pairing(passenger, flight) }
  }

  // The plan is what was asked for, and adds nobody to a cancelled flight.
  claim if succeeds and result is :allowed(allowed) {
    allowed.flight == flight
      and allowed.named == old named
      and (allowed.named is not none or state.flights.row(flight)?.is_closed(now) == false)
      and allowed.replacements.size == onto.size
      and every at, next in allowed.replacements {
        next.flight == onto[at]
          and state.flights.row(next.flight)?.carrier == next.carrier
          and not state.cancellations.has(next.flight)
      }
  }

  known = error.found(state.flights.get(flight))
  plan = Plan { flight, replacements: registry.bookable(state, onto), named }
  if known.is_closed(now) and plan.named is none { fail refusal.names_needed() }
  Survey { found, blocked } = plan.survey(state)
  if found.is_empty() or (plan.named is some(names) and not found.has_all(names)) {
    fail refusal.not_on_flight()
  }

  if blocked.is_empty() { return :allowed(plan) }
  :blocked(blocked.sorted_by(stuck => stuck.passenger[..]))
}

fn Plan.moves(self, traveler: Passenger) -> Bool {
  traveler.is_on(@flight) and (@named?.has(traveler.id) else true)
}

// Whether the replacements fit the traveler's trip, and no reservation has them on one already.
spec fn Plan.fits(self, state: State, traveler: Passenger) -> Bool {
  can_reroute(traveler, @flight, @replacements)
    and every next in @replacements { not state.has_pairing(traveler.id, next.flight) }
}

// Fails as the traveler's own reroute would.
fn Plan.check_alone(self, state: State, take traveler: Passenger) {
  claim succeeds == @fits(state, old traveler)

  traveler.reroute(@flight, @replacements)
  if @replacements.any(next => state.is_booked(traveler.id, next.flight)) {
    fail refusal.already_booked()
  }
}

// Everyone on the flight whom a plan is for, and those of them who can't move.
data Survey { found: Set<Id>, blocked: List<Blocked> }

fn Plan.survey(self, state: State) -> Survey {
  claim every passenger in result.found { state.has_pairing(passenger, @flight) }

  var found = Set<Id>(), blocked = List<Blocked>()
  for id in state.reservations_on(@flight) {
    for traveler in state.indexed_reservation(id).passengers {
      if not @moves(traveler) { continue }
      found.add(traveler.id)
      @check_alone(state, traveler) catch refused {
        reason = refused.client_code()
        blocked.push(Blocked { reservation: id, passenger: traveler.id, reason })
      }
    }
  }

  Survey { found, blocked }
}

spec fn Plan.is_for(self, traveler: Passenger) -> Bool {
  (any segment in traveler.segments { segment.flight == @flight })
    and if @named is some(named) { named.has(traveler.id) }
}

// Whether `now` is `was` with everyone whom the plan is for rerouted, and no other change.
spec fn Plan.is_applied(self, now: Reservation, was: Reservation) -> Bool {
  now.agency == was.agency
    and now.passengers.size == was.passengers.size
    and every at, traveler in was.passengers {
      has_only_flights_of(now.passengers[at], traveler, @replacements)
        and if @is_for(traveler) {
          is_rerouted(now.passengers[at], traveler, @flight, @replacements)
        } else {
          identical(now.passengers[at], traveler)
        }
    }
}

// The same in the store, where a reservation gets a new code just when someone has left it.
spec fn Plan.is_saved(self, after: State, before: State, id: Str, time: Moment) -> Bool {
  was = before.reservations.row(id) else return is_untouched(after, before, id)
  after.reservations.row(id) is some(now)
    and @is_applied(now, was)
    and if has_anyone_left(was, now) {
      is_renewed(before, after, id, time)
    } else {
      has_same_codes(before, after, id)
    }
}

spec fn is_untouched(after: State, before: State, id: Str) -> Bool {
  identical(after.reservations.row(id), before.reservations.row(id))
    and has_same_codes(before, after, id)
}

// Whether everyone on this reservation whom the plan doesn't name is just as they were.
spec fn Plan.spares_unnamed(self, after: State, before: State, id: Str) -> Bool {
  was = before.reservations.row(id) else return true
  after.reservations.row(id) is some(now)
    and now.passengers.size == was.passengers.size
    and every at, traveler in was.passengers {
      (@named is some(named) and named.has(traveler.id)) or identical(now.passengers[at], traveler)
    }
}

// Returns none if the plan is for nobody on this reservation.
fn Plan.apply_to(self, edit state: State, id: Str, now: Moment) -> Moved? {
  claim if succeeds { @is_saved(state, old state, id, now) }
  claim if succeeds {
    every other: Text { other == id or is_untouched(state, old state, other) }
  }

  // Staff are told of a code just when it's been replaced.
  claim if succeeds {
    code = state.current_codes.row(id)
    result?.new_code == if code == (old state).current_codes.row(id) { none } else { code }
  }

  claim codes.keeps_issued(old state, state)

  var booked = state.indexed_reservation(id)
  moving = booked.passengers.filter(traveler => @moves(traveler)).map(traveler => traveler.id)
  prove every traveler in booked.passengers { moving.has(traveler.id) == @is_for(traveler) }
  if moving.is_empty() { return none }
  booked.reroute(moving, @flight, @replacements)
  old_code = state.current_codes.get(id)
  bookings.save(edit state, id, booked, now)
  code = state.current_codes.get(id)
  Moved { id, passengers: moving.sorted(), new_code: if code == old_code { none } else { code } }
}

// Returns the reservations that changed, in order. If this fails, some may have been rerouted, so
// don't save the state.
pub fn Plan.carry_out(self, edit state: State, now: Moment) -> List<Moved> {
  proved require @named is not none
    or (state.flights.row(@flight) is some(known) and not known.is_closed(now))

  // Everyone who was asked for is moved, in whichever reservation, and nobody else changes.
  claim if succeeds {
    every id: Text { @is_saved(state, old state, id, now) }
  }

  // Once my flight has closed, its reroute leaves me just as I was, unless staff name me.
  claim if succeeds
      and (old state).flights.row(@flight) is some(flown)
      and flown.arrives + 72h <= now {
    every id: Text { @spares_unnamed(state, old state, id) }
  }

  claim codes.keeps_issued(old state, state)

  var changed = List<Moved>()
  ids = state.reservations_on(@flight)
  for done, id in ids {
    invariant codes.keeps_issued(old state, state)
    invariant every other: Text {
      if ids[..done].has(other) {
        @is_saved(state, old state, other, now)
      } else {
        is_untouched(state, old state, other)
      }
    }

    if @apply_to(edit state, id, now) is some(moved) { changed.push(moved) }
  }

  changed
}
