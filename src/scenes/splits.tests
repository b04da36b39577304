// Splitting a reservation.
import json
import tasks
import server/scenarios
import ../desk {
  code_of, conflict_in, look_up, pairings, staff, traveler, travelers_in, with_server,
}
import ../view { StaffView }
import ./set_ups { expect_last_day, with_parties }

with scenarios

test "a split retires the old code, and each grant follows its passenger" {
  with_server(() => {
    trip = desk.set_up_trip()
    old_code = code_of(trip.path)
    sides = desk.split(trip.path, ["ann"])
    moved = "/reservations/{sides.text_at("moved.id")}"
    expect_last_day(old_code, "bo/ZZ1 bo/ZZ9")
    expect pairings(look_up(sides.text_at("stayed.code"))) == "bo/ZZ1 bo/ZZ9"
    expect pairings(look_up(sides.text_at("moved.code"))) == "ann/ZZ1 ann/LH9"

    for party in [trip.employer, trip.partner] {
      expect pairings(party.get(moved)) == "ann/ZZ1 ann/LH9"
      expect party.get(trip.path).status() == 404
    }

    expect trip.companion.get(moved).status() == 404
    expect pairings(trip.companion.get(trip.path)) == "bo/ZZ1 bo/ZZ9"
    expect trip.agency.get("/reservations").int_at("reservations.size") == 2
  })
}

test "a split that names a stranger, everyone or nobody changes nothing" {
  with_server(() => {
    path = desk.set_up_trip().path
    before = staff().get(path).body
    expect conflict_in(desk.split(path, ["ann", "di"])) == "not_booked"
    expect conflict_in(desk.split(path, ["bo", "ann"])) == "one_sided_split"
    expect desk.split(path, []).status() == 400
    expect staff().get(path).body == before
  })
}

test "two splits and an edit at once lose no pairing and no acknowledged edit" {
  with_server(() => {
    trip = desk.set_up_trip()
    replies = simulate(only: [], () => tasks.map_index(3, i => match i {
      0 => desk.split(trip.path, ["ann"])
      1 => desk.split(trip.path, ["bo"])
      else => trip.companion.patch("{trip.path}/passengers/bo/flights/ZZ9", `{"seat":"12A"}`)
    }))

    expect [replies[0].status(), replies[1].status()].sorted() == [201, 409]
    listed = staff().get("/reservations")
    expect listed.int_at("reservations.size") == 2
    sides = [0, 1].map(i => staff().get("/reservations/{listed.text_at("reservations.{i}.id")}"))
    expect sides.map(pairings).sorted() == ["ann/ZZ1 ann/LH9", "bo/ZZ1 bo/ZZ9"]
    expect replies[2].status()
      == if sides.any(side => side.body.contains("12A")) { 204 } else { 404 }
  })
}

test "whatever fails, a split is saved whole or not at all, and a retry doesn't repeat it" {
  with_server(() => {
    path = desk.set_up_trip().path
    (old_code, clerk) = (code_of(path), staff().with_header("idempotency-key", "split-1"))
    first = simulate(() => clerk.post("{path}/split", `{"passengers":["ann"]}`))

    listed = staff().get("/reservations")
    is_split = listed.int_at("reservations.size") == 2
    expect listed.body.count("ann-name") == 1 and listed.body.count("bo-name") == 1
    expect travelers_in(look_up(old_code)) == if is_split { "bo" } else { "ann bo" }
    expect (code_of(path) != old_code) == is_split
    if first.end is :status(201) { expect is_split }

    retry = clerk.post("{path}/split", `{"passengers":["ann"]}`)
    expect pairings(look_up(retry.text_at("moved.code"))) == "ann/ZZ1 ann/LH9"
    expect staff().get("/reservations").int_at("reservations.size") == 2
  })
}

test "a split moves each traveler once, in the reservation's order, however they're named" {
  with_parties(_ => {
    path = desk.path_of(desk.book(["ann", "bo", "cy"].map(id => traveler(id, ["F1"]))))
    sides = desk.split(path, ["cy", "ann", "cy"])
    expect sides.status() == 201
    shown = ["moved", "stayed"].map(side => json.decode<StaffView>(sides.json_at(side)))
    expect shown.map(side => side.passengers.map(person => person.id).join(" ")) == ["ann cy", "bo"]
  })
}
