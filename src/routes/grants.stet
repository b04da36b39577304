// Staff record what a party may see or change, and take it away.
import error
import json { Json }
import server/http { Request, Response, Staff }
import server/verbs { Verbs }
import ../bookings
import ../ids { Id }
import ../passenger { FlightIds }
import ../query
import ../refusal
import ../registry
import ../reservation { PassengerIds }
import ../rights { Rights }
import ../state { database }
import ../stored_views

pub fn add_routes(edit router: http.Router<Text>) {
  router.write("POST /reservations/:id/grants", grant)
  router.write("DELETE /reservations/:id/grants/:party", revoke)
}

data NewGrant is Json { party: Id, passengers: PassengerIds, flights: FlightIds, rights: Rights }

fn grant(staff: Staff<Text>, request: Request, id: Id, new: NewGrant) -> Response {
  query.refuse(request)
  database.write(request, staff, (state, tx) => {
    var booked = error.found(state.reservations.get(id))
    holder = booked.holder_for(new.party, registry.kind_of(state, new.party))
      else fail refusal.other_agency()
    booked.grant(holder, new.passengers, new.flights, new.rights)
    bookings.save(edit state, id, booked, tx.now)
    http.json_of(200, stored_views.staff_view(state, staff, id, tx.now))
  })
}

// With neither of these, all of the party's grants on the reservation are revoked.
data Only { passenger: Id?, flight: Id? }
Only is http.Query { null_is_none = false }

// The library would ignore a body, though it was probably meant to narrow the revocation.
fn refuse_body(body: http.Body) {
  error.check(body.bytes.is_empty(), "A revocation takes no body. Narrow it in the query.")
}

fn revoke(
  staff: Staff<Text>,
  request: Request,
  id: Id,
  party: Id,
  only: Only,
  body: http.Body,
) -> Response {
  refuse_body(body)
  query.refuse(
    request,
    allowing: ["passenger", "flight"],
    message: "A revocation's query takes no names but passenger and flight.",
  )
  database.write(request, staff, (state, tx) => {
    var booked = error.found(state.reservations.get(id))
    holder =
      booked.holder_for(party, registry.kind_of(state, party)) else fail refusal.no_such_grant()
    booked.revoke(holder, only.passenger, only.flight)
    bookings.save(edit state, id, booked, tx.now)
    http.json_of(200, stored_views.staff_view(state, staff, id, tx.now))
  })
}
