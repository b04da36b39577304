// Staff, and parties who have the right, change a passenger's details, seats and fares. The replies
// are empty, so that a repeated request can't show anything to a party that has since lost access.
import server/http { Request, Response, SignedIn }
import server/verbs { Verbs }
import ../edits { DetailsEdit, SegmentEdit }
import ../ids { Id }
import ../query
import ../state { database }

pub fn add_routes(edit router: http.Router<Text>) {
  router.write("PATCH /reservations/:id/passengers/:passenger", change_details)
  router.write("PATCH /reservations/:id/passengers/:passenger/flights/:flight", change_segment)
}

fn change_details(
  caller: SignedIn<Text>,
  request: Request,
  id: Id,
  passenger: Id,
  wanted: DetailsEdit,
) -> Response {
  query.refuse(request)
  database.write(request, caller, (state, tx) => {
    edits.edit_passenger(edit state, caller, id, passenger, :details(wanted), tx.now)
    http.empty(204)
  })
}

fn change_segment(
  caller: SignedIn<Text>,
  request: Request,
  id: Id,
  passenger: Id,
  flight: Id,
  wanted: SegmentEdit,
) -> Response {
  query.refuse(request)
  database.write(request, caller, (state, tx) => {
    edits.edit_passenger(edit state, caller, id, passenger, :segment(flight, wanted), tx.now)
    http.empty(204)
  })
}
