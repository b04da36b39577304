// Staff record flights, and report their new times.
import server/http { Request, Response, Staff }
import server/verbs { Verbs }
import ../flight { Flight }
import ../ids { Id }
import ../query
import ../room
import ../state { database }

pub fn add_routes(edit router: http.Router<Text>) {
  // allow(mass-assignment): staff report every field of a flight.
  router.write("PUT /flights/:id", record)
}

fn record(staff: Staff<Text>, request: Request, id: Id, reported: Flight) -> Response {
  query.refuse(request)
  space = room.measure()
  database.write(request, staff, (state, tx) => {
    known = state.flights.get(id)
    if known is some(was) { was.check_report(reported, tx.now) } else { space.check() }
    state.flights.put(id, reported)
    http.json_of(if known is none { 201 } else { 200 }, reported)
  })
}
