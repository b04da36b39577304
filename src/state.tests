// These tests break each rule in `State.rules` on purpose. The routes never do, so nothing else
// would notice if a rule were weakened.
import ./samples

fn saved() -> State {
  var state = State {}
  state.flights.put("LH1", samples.flight("LH1"))
  state
}

fn staff_may(make_edit: fn(edit State)) -> Bool { is_allowed("desk", staff_role, make_edit) }

fn party_may(id: Str, make_edit: fn(edit State)) -> Bool {
  is_allowed("party:{id}", sign_in.party_role, make_edit)
}

fn is_allowed(user_id: Str, role: Int, make_edit: fn(edit State)) -> Bool {
  before = saved()
  var after = copy before, tx = saved_state.fake_tx(user_id, samples.today, role)
  make_edit(edit after)
  saved_state.run_rules(before, after, edit tx)
  tx.broken_rule is none
}

test "a flight is never removed, and keeps its carrier" {
  expect staff_may(state => state.flights.put("LH1", samples.flight("LH2")))
  expect not staff_may(state => state.flights.put("LH1", samples.flight("UA1")))
  expect not staff_may(state => state.flights.remove("LH1"))
}

test "only staff change flights and parties" {
  agency = Party { kind: :agency, key_hash: none }
  expect staff_may(state => state.parties.put("rival", agency))
  expect not party_may("LH", state => state.parties.put("rival", agency))
  expect not party_may("LH", state => state.flights.put("LH1", samples.flight("LH2")))
}
