// Changing a traveler's contact, document, seat or fare.
import json
import server/scenarios { anonymous, day, set_disk_fault, wait }
import ../desk { staff, traveler, with_server }
import ../rights { Rights }
import ../view { StaffView }
import ./set_ups { with_parties }

with scenarios

test "a party changes only the parts that it may, and a refused edit changes nothing" {
  with_server(() => {
    trip = desk.set_up_trip()
    (ann, seat) = ("{trip.path}/passengers/ann", `{"seat":"12A"}`)
    both = `{"seat":"30C","fare":{"amount":45678,"currency":"EUR"}}`
    expect trip.partner.patch("{ann}/flights/LH9", seat).status() == 204
    expect trip.partner.patch("{ann}/flights/LH9", both).status() == 403
    expect trip.partner.patch("{ann}/flights/ZZ1", seat).status() == 403
    expect trip.partner.patch(ann, `{"document":null}`).status() == 403
    expect trip.companion.patch("{ann}/flights/ZZ1", seat).status() == 404
    expect trip.companion.patch(ann, `{"contact":null}`).status() == 404
    expect trip.agency.get(trip.path).text_at("passengers.0.flights.1.seat") == "12A"

    expect trip.agency.patch("{ann}/flights/LH9", both).status() == 204
    expect trip.employer.get(trip.path).int_at("passengers.0.flights.1.fare.amount") == 45678
    expect not trip.employer.get(trip.path).body.contains("30C")
    expect not trip.partner.get(trip.path).body.contains("EUR")

    expect trip.agency.patch(ann, `{"contact":null}`).status() == 204
    expect not staff().get(trip.path).contains("ann-contact")
    expect staff().get(trip.path).contains("ann-document")
  })
}

test "only staff can change a flight that's over" {
  with_server(() => {
    trip = desk.set_up_trip()
    (legs, seat) = ("{trip.path}/passengers/bo/flights", `{"seat":"12A"}`)
    wait(day)
    expect trip.companion.patch("{legs}/ZZ1", seat).status() == 403
    expect trip.companion.patch("{legs}/ZZ9", seat).status() == 204
    expect staff().patch("{legs}/ZZ1", seat).status() == 204
  })
}

test "an edit with no field is refused, whoever sends it and whatever is stored" {
  with_server(() => {
    trip = desk.set_up_trip()
    (ann, missing) = ("{trip.path}/passengers/ann", "/reservations/missing/passengers/ann")
    expect desk.grant(trip.path, "acme", ["ann"], ["LH9"], Rights { contact: :change }).status()
      == 200
    for target in [ann, "{ann}/flights/LH9", "{missing}", "{missing}/flights/LH9"] {
      for client in [trip.employer, trip.partner, trip.companion, staff()] {
        expect client.patch(target, `{}`).status() == 400
        expect client.with_header("idempotency-key", "1").patch(target, `{}`).status() == 400
      }

      expect anonymous().patch(target, `{}`).status() == 401
    }

    // A null is a field, and the refusals stored nothing under their key.
    expect trip.employer.with_header("idempotency-key", "1").patch(ann, `{"contact":null}`).status()
      == 204
    expect trip.partner.patch("{ann}/flights/LH9", `{"seat":null}`).status() == 204
  })
}

test "nothing is written for a party that may change nothing, or an edit that changes nothing" {
  with_server(() => {
    trip = desk.set_up_trip()
    set_disk_fault(:full, optional: true)  // so that any write is a 507
    employer = trip.employer.with_header("idempotency-key", "1")
    for (target, unchanged) in [
      ("ann", `{"contact":"ann-contact"}`),
      ("ann/flights/LH9", `{"fare":null}`),
    ] {
      path = "{trip.path}/passengers/{target}"
      expect employer.patch(path, `{}`).status() == 400
      expect employer.patch(path, unchanged).status() == 403
      expect trip.agency.patch(path, unchanged).status() == 204
    }
  })
}

test "an edit's values are accepted up to their limits, and refused past them" {
  with_parties(_ => {
    path = desk.path_of(desk.book([traveler("ann", ["F1"])]))
    (ann, longest) = ("{path}/passengers/ann", "é".repeat(100))
    contacts: List<(Text, Int)> = [(longest, 204), (longest + "x", 400), ("", 400), ("   ", 400)]
    for (contact, status) in contacts {
      expect staff().patch(ann, json.object().put("contact", contact).finish()).status() == status
    }

    most = 999_999_999_999_999
    for (amount, status) in [(0, 204), (most, 204), (-1, 400), (most + 1, 400)] {
      fare = json.object().put("amount", amount).put("currency", "EUR")
      body = json.object().object("fare", fare).finish()
      expect staff().patch("{ann}/flights/F1", body).status() == status
    }

    expect staff().patch("{ann}/flights/F1", `{"seat":"12a"}`).status() == 400
    shown = json.decode<StaffView>(staff().get(path).body).passengers[0]
    expect shown.contact == longest
    expect shown.flights[0].fare?.amount == most and shown.flights[0].seat is none
  })
}
