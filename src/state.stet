// The stored data, and the rules that every change to it has to pass.
part state/indexes, state/queries, state/party_rules, state/flight_rules, state/code_rules

import error
import server/saved_state { Tx }
import server/store
import ./codes { has_new_code }
import ./flight { Flight }
import ./ids { Id }
import ./party { Kind, Party }
import ./passenger { Line, Passenger, Segment }
import ./reservation { Reservation, has_agency_left, has_anyone_left }
import ./rights { Holder }
import ./sign_in { staff_role }

pub type State {
  pub flights: store.Table<Text, Flight> = store.Table(),
  pub cancellations: store.Table<Text, Moment> = store.Table(),  // when each flight was cancelled
  pub parties: store.Table<Text, Party, store.InMemory, PartyIndexes> = store.Table(),
  pub reservations: store.Table<Text, Reservation, store.InMemory, ReservationIndexes> =
    store.Table(),
  pub current_codes: store.Table<Text, Text> = store.Table(),  // each reservation's lookup code
  pub issued_codes: store.Table<Text, Text> = store.Table(),  // every code ever, to its reservation

  // When each replaced code stops working, by reservation and code. One that isn't here is dead.
  pub expiring_codes: store.Table<(Text, Text), Moment, store.InMemory, ExpiryIndexes> =
    store.Table(),
}

pub State is store.Tables

pub const database = saved_state.Database<State>.new()

pub State is saved_state.Stored {
  // A key may be revoked after its request has begun.
  fn check_caller(self, user: saved_state.AppUser, _now: Moment) {
    hash = user.key_hash else return
    if @parties.find(it => it.key_hash, hash) is none { fail error.new(401, code: "key_revoked") }
  }

  fn rules(before: State, after: State, edit tx: Tx) {
    // Who may change what. These two are checked as the server runs, and the rest are also proved.
    only_staff_change_records(before, after, edit tx)
    parties_change_only_details(before, after, edit tx)

    // Parties
    new_kinds_start_afresh(before, after, edit tx)

    // Flights
    carriers_are_fixed(before, after, edit tx)
    closed_flights_never_change(before, after, edit tx)
    only_time_closes_flights(before, after, edit tx)
    only_open_flights_are_cancelled(before, after, edit tx)
    cancelled_flights_never_change(before, after, edit tx)
    nobody_joins_cancelled_flights(before, after, edit tx)

    // Codes
    codes_are_never_reused(before, after, edit tx)
    leaving_replaces_the_code(before, after, edit tx)
    last_days_start_at_replacement(before, after, edit tx)
    no_code_outlasts_an_agency(before, after, edit tx)

    if not tx.skips_proof {
      proved require if before.has_true_carriers() { after.has_true_carriers() }
      proved require if codes.are_sound(before) { codes.are_sound(after) }
      proved require if codes.are_sound(before) { codes.none_outstays(before, after, tx.now) }
    }
  }
}
