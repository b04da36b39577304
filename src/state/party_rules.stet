// The rules on what a party may change, and on how its registration may.
part of state

fn only_staff_change_records(before: State, after: State, edit tx: Tx) {
  // A new table won't compile until it's listed here. The next rule covers the reservations.
  State {
    flights,
    cancellations,
    parties,
    reservations: _,
    current_codes,
    issued_codes: _,
    expiring_codes,
  } = after

  holds = tx.role >= staff_role
    or (flights.all_changes(before.flights, (_, _, _) => false)
      and cancellations.all_changes(before.cancellations, (_, _, _) => false)
      and parties.all_changes(before.parties, (_, _, _) => false)
      and current_codes.all_changes(before.current_codes, (_, _, _) => false)
      and expiring_codes.all_changes(before.expiring_codes, (_, was, now) => {
        now is none and was is some(expires) and expires <= tx.now  // A job clears these away.
      }))

  tx.guard_rule("only staff change flights, parties and codes", holds)
}

fn parties_change_only_details(before: State, after: State, edit tx: Tx) {
  holds = tx.role >= staff_role
    or after.reservations.all_changes(
      before.reservations,
      (_, was, now) => was.map(outline) == now.map(outline),
    )

  tx.guard_rule("only staff change who is booked on what, and who has rights to it", holds)
}

// The parts of a reservation that no grant lets a party change.
data Outline { agency: Id?, names: List<(Id, Line)>, pairings: List<(Id, Segment)> }

fn outline(booked: Reservation) -> Outline {
  Outline {
    agency: booked.agency,
    names: booked.passengers.map(traveler => (traveler.id, traveler.name)),
    pairings: booked.passengers.flat_map(traveler => {
      traveler.segments.map(segment => (traveler.id, Segment { ..segment, seat: none, fare: none }))
    }),
  }
}

// A grant that was left behind would come back if the party got its old kind again.
inline fn new_kinds_start_afresh(before: State, after: State, edit tx: Tx) {
  holds = after.parties.all_changes(before.parties, (id, was, now) => {
    earlier = was else return true
    registered = now else return false
    registered.kind == earlier.kind or (earlier.key_hash is none and not after.is_involved(id))
  })

  kept = tx.keeps_rule("a party is never removed, and takes no key or right into a new kind", holds)
  proved require kept
}
