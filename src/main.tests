// Generated tests of the whole server. The files in scenes/ have the examples, by subject.
import json
import random
import server/access_test { Customer }
import server/request_search
import server/scenarios { wait }
import ./comparison { Comparison, Step }
import ./desk { code_of, staff, traveler, with_server }
import ./likely
import ./samples

with scenarios

// One agency's business, taken through every route so that the generated tests can copy it. It
// lists no `leavers`, since the access test wants those to have had the use of a staff route. The
// files in scenes/ and the model below test each way of losing access.
fn set_up_customer(name: Str) -> Customer {
  (first, second, third) = ("{name}-ZZ1", "{name}-ZZ2", "{name}-ZZ3")
  spares: List<Text> = ["{name}-ZZ4", "{name}-ZZ5"]
  for id in [first, second, third, spares[0], spares[1]] {
    _ = desk.put_flight(id, samples.flight("ZZ9"))
  }

  (agency, employer) =
    (desk.register("{name}-agency", "agency"), desk.register("{name}-employer", "employer"))

  _ = desk.register(name[..3].upper_ascii(), "partner")
  people: List<Text> = ["{name}-mother", "{name}-father", "{name}-child"]
  path = desk.path_of(desk.book(people.map(id => traveler(id, [first, second]))))
  _ = desk.transfer(path, agency.name)
  for party in [agency, employer] {
    _ = desk.grant(path, party.name, people, [first, second], desk.everything)
  }

  _ = staff().delete("{path}/grants/{employer.name}?passenger={people[2]}&flight={first}")
  _ = desk.reroute(path, second, [third])
  _ = desk.split(path, [people[1], people[2]])
  _ = agency.patch(
    "{path}/passengers/{people[0]}",
    json.object().put("contact", "{name}-phone").put("document", "{name}-passport").finish(),
  )
  _ = agency.patch(
    "{path}/passengers/{people[0]}/flights/{first}",
    `{"seat":"1A","fare":{"amount":100,"currency":"EUR"}}`,
  )
  _ = desk.cancel(second)
  _ = desk.reroute_flight(third, spares, [people[1], people[2]])
  _ = agency.post("/lookup", json.object().put("code", code_of(path)).finish())
  Customer {
    people: [agency, employer],
    staff: [staff()],
    staff_only: ["PUT POST /flights/*", "/parties/*", "POST DELETE /reservations/*"],
  }
}

test "each route keeps customers apart, and staff's routes refuse everyone else" {
  set_time_limit(5m)
  access_test.run(with_server, set_up_customer, [:shared_input("POST /lookup", "code")])
}

test "no sequence of requests breaks a rule or causes a panic" (seed: request_search.Seed) {
  set_time_limit(120s)
  request_search.run(with_server, seed, set_up_customer)
}

type Steps = List<Step> where it.size <= 16

test "every view and code agrees with a plain model, whatever happens" (steps: Steps) {
  set_time_limit(5m)
  with_server(() => {
    var both = Comparison()
    for step in steps { both.take_step(step) }
  })
}

test "long runs of likely steps agree with the plain model" (seed: u64) {
  set_time_limit(5m)
  with_server(() => {
    var both = Comparison(), rng = random.new(seed)
    for _ in 0..45 {
      both.take_step(likely.next_step(edit rng, both.expected))
      wait(10s)  // This keeps the checks' lookups under their rate limit.
    }
  })
}
