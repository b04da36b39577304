// The rules on how flights, and who is on them, may change.
part of state

// A partner's rights rest on the flights that it operates.
inline fn carriers_are_fixed(before: State, after: State, edit tx: Tx) {
  holds = after.flights.all_changes(before.flights, (_, was, now) => {
    was is none or now?.carrier == was?.carrier
  })

  kept = tx.keeps_rule("a flight is never removed, and keeps its carrier", holds)
  proved require kept
}

// Rights fade by a flight's arrival, so moving an old one would give them back.
inline fn closed_flights_never_change(before: State, after: State, edit tx: Tx) {
  holds = after.flights.all_old_rows(before.flights, was => tx.now < was.arrives + 72h)
  kept = tx.keeps_rule("a closed flight never changes", holds)
  proved require kept
}

inline fn only_time_closes_flights(before: State, after: State, edit tx: Tx) {
  holds = after.flights.all_changes(before.flights, (_, was, now) => {
    was is none or (now is some(reported) and tx.now < reported.arrives + 72h)
  })

  kept = tx.keeps_rule("only time closes a recorded flight", holds)
  proved require kept
}

inline fn only_open_flights_are_cancelled(before: State, after: State, edit tx: Tx) {
  holds = after.cancellations.all_changes(before.cancellations, (id, was, _) => {
    was is none and after.flights.get(id) is some(reported) and tx.now < reported.arrives + 72h
  })

  kept = tx.keeps_rule("only an open flight is cancelled, and that's final", holds)
  proved require kept
}

inline fn cancelled_flights_never_change(before: State, after: State, edit tx: Tx) {
  holds = after.flights.all_changes(before.flights, (id, was, _) => {
    was is none or not after.cancellations.has(id)
  })

  kept = tx.keeps_rule("a cancelled flight never changes", holds)
  proved require kept
}

// A split moves pairings to a new reservation, so this looks for each in all the old ones.
inline fn nobody_joins_cancelled_flights(before: State, after: State, edit tx: Tx) {
  holds = after.reservations.all_changes(before.reservations, (_, _, now) => {
    booked = now else return true
    booked.passengers.all(traveler => traveler.segments.all(segment => {
      not after.cancellations.has(segment.flight) or before.is_booked(traveler.id, segment.flight)
    }))
  })

  kept = tx.keeps_rule("nobody is added to a cancelled flight", holds)
  proved require kept
}

// Whether each pairing is on a recorded flight, and has its carrier. Every claim about partners
// reads the pairing's copy of that.
spec fn State.has_true_carriers(self) -> Bool {
  every id: Text {
    if @reservations.row(id) is some(booked) { @records_trips_of(booked) }
  }
}

pub spec fn State.records_trips_of(self, booked: Reservation) -> Bool {
  every traveler in booked.passengers { @records_trip_of(traveler) }
}

pub spec fn State.records_trip_of(self, traveler: Passenger) -> Bool {
  every segment in traveler.segments { @flights.row(segment.flight)?.carrier == segment.carrier }
}

pub proof fn new_state_has_true_carriers() { claim State {}.has_true_carriers() }
