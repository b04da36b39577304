// Booking a reservation.
import tasks
import server/scenarios
import ../desk { conflict_in, restart, staff, traveler, with_server }
import ../flight
import ../samples
import ./set_ups { with_parties }

with scenarios

test "a reservation survives a crash" {
  with_server(() => {
    desk.record_flights(["ZZ1", "LH2"])
    path = desk.path_of(desk.book([traveler("ann", ["ZZ1", "LH2"]), traveler("bo", ["ZZ1"])]))
    restart()
    shown = staff().get(path)
    expect shown.text_at("passengers.0.flights.1.flight.carrier") == "LH"
    expect shown.text_at("passengers.1.document") == "bo-document"
    expect shown.int_at("passengers.1.flights.size") == 1
  })
}

test "a pairing can't be booked twice, in one reservation or in two" {
  with_server(() => {
    desk.record_flights(["ZZ1", "LH2"])
    (outbound, inbound) = (traveler("ann", ["ZZ1"]), traveler("ann", ["LH2"]))
    expect conflict_in(desk.book([traveler("ann", ["ZZ1", "ZZ1"])])) == "already_booked"
    expect conflict_in(desk.book([outbound, outbound])) == "repeated_passenger"
    expect conflict_in(desk.book([traveler("ann", ["UA3"])])) == "unknown_flight"
    expect desk.book([outbound]).status() == 201
    expect conflict_in(desk.book([traveler("bo", ["ZZ1"]), outbound])) == "already_booked"
    expect desk.book([traveler("bo", ["ZZ1"]), inbound]).status() == 201
  })
}

test "when several requests book one pairing at once, only one gets it" {
  with_server(() => {
    desk.record_flights(["ZZ1"])
    statuses = simulate(
      only: [],
      () => tasks.map_index(3, _ => desk.book([traveler("ann", ["ZZ1"])]).status()),
    )
    expect statuses.sorted() == [201, 409, 409]
  })
}

test "a booking is refused for its agency, and then for each traveler's flights in turn" {
  with_parties(_ => {
    expect desk.put_flight("F2", samples.flight("LH31")).status() == 201
    expect desk.cancel("F2").status() == 200
    expect conflict_in(desk.book([traveler("ann", ["F2", "NOPE"])])) == "unknown_flight"
    expect conflict_in(desk.book([traveler("ann", ["F2"]), traveler("bo", ["NOPE"])]))
      == "flight_cancelled"
    expect conflict_in(desk.book_through("nobody", [traveler("ann", ["NOPE"])])) == "unknown_party"
    expect staff().get("/reservations").body == `{"reservations":[]}`
  })
}
