// Transferring a reservation to another agency.
import server/scenarios
import ../desk { code_of, conflict_in, look_up, pairings, staff, traveler, with_server }
import ./set_ups { with_parties }

with scenarios

test "a transfer gives the new agency just what the old one had, and shuts the old one out" {
  with_server(() => {
    trip = desk.set_up_trip()
    rival = desk.register("rival", "agency")
    _ = staff().delete("{trip.path}/grants/globe?flight=LH9")
    (old_view, old_code) = (trip.agency.get(trip.path).body, code_of(trip.path))
    expect conflict_in(desk.transfer(trip.path, "acme")) == "not_an_agency"
    expect desk.transfer(trip.path, "globe").text_at("code") == old_code

    expect desk.transfer(trip.path, "rival").text_at("agency") == "rival"
    expect rival.get(trip.path).body == old_view
    expect rival.get("/reservations").int_at("reservations.size") == 1
    expect trip.agency.get(trip.path).status() == 404
    expect trip.agency.patch("{trip.path}/passengers/ann", `{"contact":"x"}`).status() == 404
    expect look_up(old_code).status() == 404
    expect pairings(trip.employer.get(trip.path)) == "ann/ZZ1 ann/LH9"
  })
}

test "a transfer is refused for its reservation, and then for its agency" {
  with_parties(_ => {
    path = desk.path_of(desk.book_through("globe", [traveler("ann", ["F1"])]))
    before = staff().get(path).body
    expect conflict_in(desk.transfer(path, "nobody")) == "unknown_party"
    expect desk.transfer("/reservations/missing", "nobody").status() == 404
    expect staff().get(path).body == before
  })
}
