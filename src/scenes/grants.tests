// Recording and revoking grants.
import json
import server/scenarios
import ../desk { code_of, conflict_in, staff, traveler, with_server }
import ../model { Person }
import ../rights { Rights }
import ../view { StaffView }
import ./set_ups { expect_last_day, with_parties }

with scenarios

test "staff record and revoke grants, but not for an agency that doesn't manage the reservation" {
  with_server(() => {
    desk.record_flights(["ZZ1"])
    for (id, kind) in [("globe", "agency"), ("rival", "agency"), ("acme", "employer")] {
      _ = desk.register(id, kind)
    }

    ann = traveler("ann", ["ZZ1"])
    expect conflict_in(desk.book_through("acme", [ann])) == "not_an_agency"
    path = desk.path_of(desk.book_through("globe", [ann]))

    fares = Rights { fare: :see }
    expect conflict_in(desk.grant(path, "rival", ["ann"], ["ZZ1"], fares)) == "other_agency"
    expect conflict_in(desk.grant(path, "nobody", ["ann"], ["ZZ1"], fares)) == "unknown_party"
    granted = desk.grant(path, "globe", ["ann"], ["ZZ1"], fares)
    expect granted.text_at("grants.0.party") == "globe"
    expect granted.json_at("grants.0.rights") == json.encode(fares)

    expect conflict_in(staff().delete("{path}/grants/globe?passenger=bo")) == "no_such_grant"
    expect staff().delete("{path}/grants/globe?passenger=").status() == 400
    expect staff().delete("{path}/grants/globe?passenger=ann").int_at("grants.size") == 0
  })
}

test "the code is replaced when a party's last grant is revoked, and not before" {
  with_server(() => {
    trip = desk.set_up_trip()
    code = code_of(trip.path)
    expect staff().delete("{trip.path}/grants/acme?flight=ZZ1").text_at("code") == code
    expect staff().delete("{trip.path}/grants/acme").status() == 200
    expect trip.employer.get(trip.path).status() == 404
    expect_last_day(code, "ann/ZZ1 ann/LH9 bo/ZZ1 bo/ZZ9")
  })
}

// Books Ann and Bo on LH1 and LH2, and grants all four pairings to acme. Returns the path.
fn grant_four_pairings() -> Text {
  desk.record_flights(["LH1", "LH2"])
  _ = desk.register("acme", "employer")
  path = desk.path_of(desk.book(["ann", "bo"].map(id => traveler(id, ["LH1", "LH2"]))))
  expect desk.grant(path, "acme", ["ann", "bo"], ["LH1", "LH2"], Rights {}).int_at("grants.size")
    == 4
  path
}

test "a revocation takes the one pairing that it names, or all if it names none" {
  with_server(() => {
    path = grant_four_pairings()
    code = code_of(path)
    narrow = staff().delete("{path}/grants/acme?passenger=ann&flight=LH1")
    expect narrow.status() == 200
    expect narrow.int_at("grants.size") == 3 and narrow.text_at("code") == code
    whole = staff().delete("{path}/grants/acme")
    expect whole.status() == 200
    expect whole.int_at("grants.size") == 0 and whole.text_at("code") != code
  })
}

test "a revocation with a mistyped name or a body is refused, and changes nothing" {
  with_server(() => {
    path = grant_four_pairings()
    before = staff().get(path).body
    for (query, body) in [
      ("?passengers=ann", ""),
      ("?passenger=ann&flights=LH1", ""),
      ("?Passenger=ann", ""),
      ("??passenger=ann", ""),
      ("?passenger%3Dann", ""),
      ("?ann", ""),
      ("?=ann", ""),
      ("", `{"passenger": "ann"}`),
      ("?passenger=ann", `{"flight": "LH1"}`),
      ("", `{}`),
      ("", " "),
    ] {
      refused = staff().call("DELETE", "{path}/grants/acme{query}", body)
      expect refused.status() == 400
      expect refused.text_at("error") == "bad_request"
      expect staff().get(path).body == before
    }
  })
}

// One name and value in a revocation's query.
type Term = passenger(Person) | flight(Bool) | misspelled(Char) | other(Text)

fn Term.pair(self) -> (Text, Text) {
  match self {
    :passenger(person) => ("passenger", "{person}")
    :flight(is_first) => ("flight", if is_first { "LH1" } else { "LH2" })
    :misspelled(extra) => ("passenger{extra}", "ann")
    :other(name) => (name, "ann")
  }
}

type Terms = List<Term> where it.size <= 3

test "whatever a revocation sends, it takes just what that names, or nothing" (
  terms: Terms,
  body: Text?,
) {
  set_time_limit(120s)
  with_server(() => {
    path = grant_four_pairings()
    before = json.decode<StaffView>(staff().get(path).body)
    (pairs, sent) = (terms.map(term => term.pair()), body else "")
    query = pairs.map(((name, value)) => "{name.percent_encode()}={value}").join("&")
    reply = staff().call("DELETE", "{path}/grants/acme?{query}", sent)
    after = json.decode<StaffView>(staff().get(path).body)

    names = pairs.map(pair => pair.0)
    is_understood = sent.is_empty()
      and names.all(name => name is "passenger" | "flight")
      and Set.of(names).size == names.size
    kept = before.grants.filter(held => pairs.any(((name, value)) => {
      value != if name == "passenger" { held.passenger } else { held.flight }
    }))

    if is_understood and kept != before.grants {
      expect reply.status() == 200
      expect after.grants == kept
      expect (after.code != before.code) == kept.is_empty()
    } else {
      expect reply.status() == if is_understood { 409 } else { 400 }
      expect after == before
    }
  })
}

test "a revocation is refused for its reservation, its party and then its grant" {
  with_parties(_ => {
    path = desk.path_of(desk.book_through("globe", [traveler("ann", ["F1"])]))
    before = staff().get(path).body
    for (party, code) in [
      ("nobody", "unknown_party"),
      ("orbit", "no_such_grant"),
      ("globe", "no_such_grant"),
    ] {
      expect conflict_in(staff().delete("{path}/grants/{party}")) == code
      expect staff().delete("/reservations/missing/grants/{party}").status() == 404
    }

    expect staff().get(path).body == before
  })
}
