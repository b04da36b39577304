// What each party sees of a reservation, and how that fades.
import server/scenarios { day, wait }
import ../desk { pairings, staff, with_server }
import ../flight { Flight }
import ../samples

with scenarios

test "each party sees only the pairings and the parts that it was granted" {
  with_server(() => {
    trip = desk.set_up_trip()
    expect pairings(trip.agency.get(trip.path)) == "ann/ZZ1 ann/LH9 bo/ZZ1 bo/ZZ9"
    expect pairings(trip.employer.get(trip.path)) == "ann/ZZ1 ann/LH9"
    expect pairings(trip.companion.get(trip.path)) == "bo/ZZ1 bo/ZZ9"
    expect not trip.employer.get(trip.path).contains("ann-document")

    shown = trip.partner.get(trip.path)
    expect shown.contains("ann-document")
    for secret in ["ann-contact", "bo-name", "globe", "acme"] { expect not shown.contains(secret) }

    rival = desk.register("rival", "agency")
    expect rival.get(trip.path).status() == 404
    expect rival.get(trip.path).body == rival.get("/reservations/missing").body
  })
}

test "rights fade in stages, counted from the latest reported arrival" {
  with_server(() => {
    trip = desk.set_up_trip()
    _ = desk.put_flight("LH9", Flight { ..samples.flight("LH10"), number: "9" })
    wait(day * 9)
    expect trip.partner.get(trip.path).text_at("passengers.0.flights.1.stage") == "active"
    wait(day)
    expect trip.partner.get(trip.path).text_at("passengers.0.flights.1.stage") == "read_only"
    expect trip.partner.get(trip.path).contains("ann-document")
    wait(day * 3)
    expect trip.partner.get(trip.path).text_at("passengers.0.flights.1.stage") == "records"
    expect not trip.partner.get(trip.path).contains("ann-document")
    wait(day * 86)
    expect pairings(trip.partner.get(trip.path)) == "ann/LH9"
    wait(day)
    expect trip.partner.get(trip.path).status() == 404
    expect trip.agency.get("/reservations").int_at("reservations.size") == 0
    expect staff().get(trip.path).contains("ann-document")
  })
}
