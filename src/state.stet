// The stored data, and the rules that every change to it has to pass.
part state/indexes, state/queries

import error
import server/saved_state { Tx }
import server/store
import ./codes { has_new_code }
import ./flight { Flight }
import ./ids { Id }
import ./party { Kind, Party }
import ./passenger { Line, Passenger, Segment }
import ./reservation { Reservation, has_agency_left, has_anyone_left }
import ./rights { Holder }
import ./sign_in { staff_role }

pub type State {
  pub flights: store.Table<Text, Flight> = store.Table(),
  pub cancellations: store.Table<Text, Moment> = store.Table(),  // when each flight was cancelled
  pub parties: store.Table<Text, Party, store.InMemory, PartyIndexes> = store.Table(),
  pub reservations: store.Table<Text, Reservation, store.InMemory, ReservationIndexes> =
    store.Table(),
  pub current_codes: store.Table<Text, Text> = store.Table(),  // each reservation's lookup code
  pub issued_codes: store.Table<Text, Text> = store.Table(),  // every code ever, to its reservation

  // When each replaced code stops working, by reservation and code. One that isn't here is dead.
  pub expiring_codes: store.Table<(Text, Text), Moment, store.InMemory, ExpiryIndexes> =
    store.Table(),
}

pub State is store.Tables

pub const database = saved_state.Database<State>.new()

// The parts of a reservation that no grant lets a party change.
data Outline { agency: Id?, names: List<(Id, Line)>, pairings: List<(Id, Segment)> }

fn outline(booked: Reservation) -> Outline {
  Outline {
    agency: booked.agency,
    names: booked.passengers.map(traveler => (traveler.id, traveler.name)),
    pairings: booked.passengers.flat_map(traveler => {
      traveler.segments.map(segment => (traveler.id, Segment { ..segment, seat: none, fare: none }))
    }),
  }
}

// Whether each pairing is on a recorded flight, and has its carrier. Every claim about partners
// reads the pairing's copy of that.
spec fn State.has_true_carriers(self) -> Bool {
  every id: Text {
    if @reservations.row(id) is some(booked) { @records_trips_of(booked) }
  }
}

pub spec fn State.records_trips_of(self, booked: Reservation) -> Bool {
  every traveler in booked.passengers { @records_trip_of(traveler) }
}

pub spec fn State.records_trip_of(self, traveler: Passenger) -> Bool {
  every segment in traveler.segments { @flights.row(segment.flight)?.carrier == segment.carrier }
}

pub proof fn new_state_has_true_carriers() { claim State {}.has_true_carriers() }

pub State is saved_state.Stored {
  // A key may be revoked after its request has begun.
  fn check_caller(self, user: saved_state.AppUser, _now: Moment) {
    hash = user.key_hash else return
    if @parties.find(it => it.key_hash, hash) is none { fail error.new(401, code: "key_revoked") }
  }

  fn rules(before: State, after: State, edit tx: Tx) {
    // A new table won't compile until it's listed here.
    State {
      flights,
      cancellations,
      parties,
      reservations,
      current_codes,
      issued_codes,
      expiring_codes,
    } = after

    only_staff = tx.role >= staff_role
      or (flights.all_changes(before.flights, (_, _, _) => false)
        and cancellations.all_changes(before.cancellations, (_, _, _) => false)
        and parties.all_changes(before.parties, (_, _, _) => false)
        and current_codes.all_changes(before.current_codes, (_, _, _) => false)
        and expiring_codes.all_changes(before.expiring_codes, (_, was, now) => {
          now is none and was is some(expires) and expires <= tx.now  // A job clears these away.
        }))

    tx.guard_rule("only staff change flights, parties and codes", only_staff)

    only_details = tx.role >= staff_role
      or reservations.all_changes(
        before.reservations,
        (_, was, now) => was.map(outline) == now.map(outline),
      )

    tx.guard_rule("only staff change who is booked on what, and who has rights to it", only_details)

    // A grant that was left behind would come back if the party got its old kind again.
    starts_afresh = parties.all_changes(before.parties, (id, was, now) => {
      earlier = was else return true
      registered = now else return false
      registered.kind == earlier.kind or (earlier.key_hash is none and not after.is_involved(id))
    })

    kept_afresh = tx.keeps_rule(
      "a party is never removed, and takes no key or right into a new kind",
      starts_afresh,
    )
    proved require kept_afresh

    // A partner's rights rest on the flights that it operates.
    carrier_is_fixed = flights.all_changes(before.flights, (_, was, now) => {
      was is none or now?.carrier == was?.carrier
    })

    kept_carrier =
      tx.keeps_rule("a flight is never removed, and keeps its carrier", carrier_is_fixed)
    proved require kept_carrier

    // Rights fade by a flight's arrival, so moving an old one would give them back.
    closed_is_final = flights.all_old_rows(before.flights, was => tx.now < was.arrives + 72h)
    kept_closed = tx.keeps_rule("a closed flight never changes", closed_is_final)
    proved require kept_closed

    stays_open = flights.all_changes(before.flights, (_, was, now) => {
      was is none or (now is some(reported) and tx.now < reported.arrives + 72h)
    })

    kept_open = tx.keeps_rule("only time closes a recorded flight", stays_open)
    proved require kept_open

    cancels_open_flights = cancellations.all_changes(before.cancellations, (id, was, _) => {
      was is none and flights.get(id) is some(reported) and tx.now < reported.arrives + 72h
    })

    kept_cancellations =
      tx.keeps_rule("only an open flight is cancelled, and that's final", cancels_open_flights)
    proved require kept_cancellations

    cancelled_is_final =
      flights.all_changes(before.flights, (id, was, _) => was is none or not cancellations.has(id))
    kept_cancelled = tx.keeps_rule("a cancelled flight never changes", cancelled_is_final)
    proved require kept_cancelled

    // A split moves pairings to a new reservation, so this looks for each in all the old ones.
    adds_nobody = reservations.all_changes(before.reservations, (_, _, now) => {
      booked = now else return true
      booked.passengers.all(traveler => traveler.segments.all(segment => {
        not cancellations.has(segment.flight) or before.is_booked(traveler.id, segment.flight)
      }))
    })

    kept_nobody_added = tx.keeps_rule("nobody is added to a cancelled flight", adds_nobody)
    proved require kept_nobody_added

    codes_are_new = issued_codes.all_old_rows(before.issued_codes, _ => false)
      and current_codes.all_changes(
        before.current_codes,
        (id, _, _) => has_new_code(before, after, id),
      )

    kept_codes_new = tx.keeps_rule("a lookup code is never used again", codes_are_new)
    proved require kept_codes_new

    leavers_are_out = reservations.all_changes(before.reservations, (id, was, now) => {
      booked = now else return false
      (was is some(earlier) and not has_anyone_left(earlier, booked))
        or has_new_code(before, after, id)
    })

    kept_leavers_out =
      tx.keeps_rule("a reservation that anyone leaves gets a new code", leavers_are_out)
    proved require kept_leavers_out

    has_one_day = expiring_codes.all_changes(before.expiring_codes, ((id, code), was, now) => {
      expires = now else return true
      is_replaced = before.current_codes.get(id) == code and has_new_code(before, after, id)
      was is none and is_replaced and expires == tx.now + 24h
    })

    kept_one_day = tx.keeps_rule("a code's last day starts only as it's replaced", has_one_day)
    proved require kept_one_day

    agencies_are_out = reservations.all_changes(before.reservations, (id, was, now) => {
      (some(earlier), some(booked)) = (was, now) else return true
      not has_agency_left(earlier, booked) or expiring_codes.count_under(id) == 0
    })

    kept_agencies_out = tx.keeps_rule("no old code outlasts a replaced agency", agencies_are_out)
    proved require kept_agencies_out

    if not tx.skips_proof {
      proved require if before.has_true_carriers() { after.has_true_carriers() }
      proved require if codes.are_sound(before) { codes.are_sound(after) }
      proved require if codes.are_sound(before) { codes.none_outstays(before, after, tx.now) }
    }
  }
}
