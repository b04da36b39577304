// The stored data, and the rules that every change to it has to pass.
import server/saved_state { Tx }
import server/store
import ./flight { Flight }

pub const staff_role = 1

pub type State { pub flights: store.Table<Text, Flight> = store.Table() }
pub State is store.Tables

pub const database = saved_state.Database<State>.new()

pub State is saved_state.Stored {
  fn rules(before: State, after: State, edit tx: Tx) {
    // A new table won't compile until it's listed here.
    State { flights } = after

    // A partner's rights rest on the flights that it operates.
    carrier_is_fixed = flights.all_changes(before.flights, (_, was, now) => {
      was is none or now?.carrier == was?.carrier
    })

    kept_carrier =
      tx.keeps_rule("a flight is never removed, and keeps its carrier", carrier_is_fixed)
    proved require kept_carrier
  }
}
