// These tests run the real server on a simulated network, disk and clock.
import json
import random
import server/access_test { Customer }
import server/request_search
import server/scenarios { anonymous, day, wait }
import ./comparison { Comparison, Step }
import ./desk { aboard, code_of, conflict_in, look_up, pairings, staff, traveler, with_server }
import ./likely
import ./samples

with scenarios

test "a party signs in with its latest key, until that's revoked" {
  with_server(() => {
    first = desk.register("globe", "agency")
    expect first.get("/me").body == `{"id":"globe","kind":"agency"}`
    second = desk.key_holder("globe", staff().post("/parties/globe/key", ""))
    expect first.get("/me").status() == 401
    expect second.get("/me").status() == 200
    expect staff().delete("/parties/globe/key").status() == 204
    expect second.get("/me").status() == 401
  })
}

test "only staff register parties, each id once, and a partner by its carrier code" {
  with_server(() => {
    agency = desk.register("globe", "agency")
    expect agency.post("/parties", `{"id":"LH","kind":"partner"}`).status() == 403
    expect conflict_in(desk.post_party("globe", "employer")) == "party_exists"
    expect staff().post("/parties", `{"id":"lufthansa","kind":"partner"}`).status() == 400
    expect staff().post("/parties/nobody/key", "").status() == 404
  })
}

test "a caller's list has only what they may see, a page at a time" {
  with_server(() => {
    trip = desk.set_up_trip()
    _ = desk.book([traveler("di", ["ZZ1"])])
    listed = trip.companion.get("/reservations")
    expect listed.int_at("reservations.size") == 1
    expect listed.json_at("reservations.0.passengers") == `[{"id":"bo","name":"bo-name"}]`

    first = staff().get("/reservations?limit=1")
    expect first.contains("ann-name") and not first.contains("di-name")
    expect staff().get("/reservations?limit=1&from={first.text_at("next")}").contains("di-name")
  })
}

test "a member of staff isn't taken for a party, whatever their name" {
  name = each("acme", "party:acme", "party:nobody")
  tokens = json.object().put("a-long-token-for-the-desk", name).finish()
  scenarios.run(main, settings: ["STAFF_TOKENS={tokens}"], () => {
    _ = desk.set_up_trip()
    _ = desk.book([traveler("di", ["ZZ1"])])
    expect staff().get("/reservations").int_at("reservations.size") == 2
    expect aboard(staff(), "ZZ1") == "ann bo di"
    expect staff().get("/me").status() == 404
  })
}

test "a lookup code shows the itinerary and nothing private, until it's replaced or has faded" {
  with_server(() => {
    path = desk.set_up_trip().path
    first = code_of(path)
    shown = look_up(first.lower_ascii())
    expect pairings(shown) == "ann/ZZ1 ann/LH9 bo/ZZ1 bo/ZZ9"
    for secret in ["ann-contact", "ann-document", "acme"] { expect not shown.contains(secret) }

    second = staff().post("{path}/code", "").text_at("code")
    expect look_up(first).status() == 404
    expect look_up(first).body == look_up("").body
    wait(day * 91)
    expect pairings(look_up(second)) == "ann/LH9 bo/ZZ9"
    wait(day * 8)
    expect look_up(second).status() == 404
  })
}

test "guessing at codes is slowed down" {
  with_server(() => {
    for i in 0..600 { expect look_up("GUESS{i}").status() == 404 }
    expect look_up("ONEMORE").status() == 429
  })
}

test "behind a proxy, someone who guesses at codes doesn't lock the travelers out" {
  scenarios.run(main, settings: [desk.staff_setting, "STET_BEHIND_PROXY=https"], () => {
    body = json.object().put("code", code_of(desk.set_up_trip().path)).finish()
    guesser = anonymous().with_header("x-forwarded-for", "203.0.113.1")
    ann = anonymous().with_header("x-forwarded-for", "198.51.100.1")
    for _ in 0..600 {
      expect guesser.post("/lookup", `{"code":"GUESS"}`).status() == 404
    }

    expect guesser.post("/lookup", body).status() == 429
    expect ann.post("/lookup", body).status() == 200
  })
}

// One agency's business, taken through every route so that the generated tests can copy it. It
// lists no `leavers`, since the access test wants those to have had the use of a staff route. The
// scenes above and the model below test each way of losing access.
fn set_up_customer(name: Str) -> Customer {
  (first, second, third) = ("{name}-ZZ1", "{name}-ZZ2", "{name}-ZZ3")
  spares: List<Text> = ["{name}-ZZ4", "{name}-ZZ5"]
  for id in [first, second, third, spares[0], spares[1]] {
    _ = desk.put_flight(id, samples.flight("ZZ9"))
  }

  (agency, employer) =
    (desk.register("{name}-agency", "agency"), desk.register("{name}-employer", "employer"))

  _ = desk.register(name[..3].upper_ascii(), "partner")
  people: List<Text> = ["{name}-mother", "{name}-father", "{name}-child"]
  path = desk.path_of(desk.book(people.map(id => traveler(id, [first, second]))))
  _ = desk.transfer(path, agency.name)
  for party in [agency, employer] {
    _ = desk.grant(path, party.name, people, [first, second], desk.everything)
  }

  _ = staff().delete("{path}/grants/{employer.name}?passenger={people[2]}&flight={first}")
  _ = desk.reroute(path, second, [third])
  _ = desk.split(path, [people[1], people[2]])
  _ = agency.patch(
    "{path}/passengers/{people[0]}",
    json.object().put("contact", "{name}-phone").put("document", "{name}-passport").finish(),
  )
  _ = agency.patch(
    "{path}/passengers/{people[0]}/flights/{first}",
    `{"seat":"1A","fare":{"amount":100,"currency":"EUR"}}`,
  )
  _ = desk.cancel(second)
  _ = desk.reroute_flight(third, spares, [people[1], people[2]])
  _ = agency.post("/lookup", json.object().put("code", code_of(path)).finish())
  Customer {
    people: [agency, employer],
    staff: [staff()],
    staff_only: ["PUT POST /flights/*", "/parties/*", "POST DELETE /reservations/*"],
  }
}

test "each route keeps customers apart, and staff's routes refuse everyone else" {
  set_time_limit(5m)
  access_test.run(with_server, set_up_customer, [:shared_input("POST /lookup", "code")])
}

test "no sequence of requests breaks a rule or causes a panic" (seed: request_search.Seed) {
  set_time_limit(120s)
  request_search.run(with_server, seed, set_up_customer)
}

type Steps = List<Step> where it.size <= 16

test "every view and code agrees with a plain model, whatever happens" (steps: Steps) {
  set_time_limit(5m)
  with_server(() => {
    var both = Comparison()
    for step in steps { both.take_step(step) }
  })
}

test "long runs of likely steps agree with the plain model" (seed: u64) {
  set_time_limit(5m)
  with_server(() => {
    var both = Comparison(), rng = random.new(seed)
    for _ in 0..45 {
      both.take_step(likely.next_step(edit rng, both.expected))
      wait(10s)  // This keeps the checks' lookups under their rate limit.
    }
  })
}
