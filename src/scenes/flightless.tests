// A traveler whose flights have all been removed.
import server/scenarios { Reply, TestClient }
import ../desk { code_of, look_up, restart, staff, traveler, travelers_in, with_server }
import ../rights { Rights }

with scenarios

const ann_without_flights =
  `{"id":"ann","name":"ann-name","contact":"ann-contact","document":"ann-document","flights":[]}`

// Books Ann alone on LH1, and returns the reply to removing that flight.
fn remove_only_flight() -> Reply {
  desk.record_flights(["LH1"])
  desk.reroute(desk.path_of(desk.book([traveler("ann", ["LH1"])])), "LH1", [])
}

test "staff still read and list a reservation that's left without flights" {
  with_server(() => {
    emptied = remove_only_flight()
    expect emptied.json_at("passengers") == "[{ann_without_flights}]"
    for restarts in [false, true] {
      if restarts { restart() }

      expect staff().get(desk.path_of(emptied)).body == emptied.body
      listed = staff().get("/reservations")
      expect listed.text_at("reservations.0.id") == emptied.text_at("id")
      expect listed.json_at("reservations.0.passengers") == `[{"id":"ann","name":"ann-name"}]`
      expect look_up(emptied.text_at("code")).status() == 404
    }
  })
}

test "staff change and clear the details of a traveler without flights" {
  with_server(() => {
    path = desk.path_of(remove_only_flight())
    ann = "{path}/passengers/ann"
    expect staff().patch(ann, `{"contact":"555-0100","document":null}`).status() == 204
    expect staff().get(path).json_at("passengers.0")
      == `{"id":"ann","name":"ann-name","contact":"555-0100","flights":[]}`
    expect staff().patch("{ann}/flights/LH1", `{"seat":"1A"}`).status() == 404
  })
}

// Books Ann on LH1 and Bo on LH2, lets their agency change both contacts, and then removes LH1.
// Returns the reservation's path and the agency.
fn remove_one_of_two_flights() -> (Text, TestClient) {
  desk.record_flights(["LH1", "LH2"])
  agency = desk.register("globe", "agency")
  path =
    desk.path_of(desk.book_through("globe", [traveler("ann", ["LH1"]), traveler("bo", ["LH2"])]))
  contacts = Rights { contact: :change }
  expect desk.grant(path, "globe", ["ann", "bo"], ["LH1", "LH2"], contacts).status() == 200
  expect desk.reroute(path, "LH1", []).status() == 200
  (path, agency)
}

test "a traveler without flights keeps her place for staff, and is gone for everyone else" {
  with_server(() => {
    (path, agency) = remove_one_of_two_flights()
    expect travelers_in(staff().get(path)) == "ann bo"
    expect travelers_in(agency.get(path)) == "bo"
    expect travelers_in(look_up(code_of(path))) == "bo"
    expect agency.get("/reservations").json_at("reservations.0.passengers")
      == `[{"id":"bo","name":"bo-name"}]`

    contact = `{"contact":"555-0100"}`
    refused = agency.patch("{path}/passengers/ann", contact)
    expect refused.status() == 404
    expect refused.body == agency.patch("{path}/passengers/nobody", contact).body
    expect agency.patch("{path}/passengers/bo", contact).status() == 204
  })
}

test "a traveler without flights is split into a reservation that only staff see" {
  with_server(() => {
    (path, agency) = remove_one_of_two_flights()
    sides = desk.split(path, ["ann"])
    expect sides.status() == 201
    expect sides.json_at("moved.passengers") == "[{ann_without_flights}]"
    expect sides.int_at("stayed.passengers.size") == 1
    expect sides.text_at("stayed.passengers.0.id") == "bo"
    expect staff().get("/reservations").int_at("reservations.size") == 2

    listed = agency.get("/reservations")
    expect listed.int_at("reservations.size") == 1
    expect listed.text_at("reservations.0.id") == sides.text_at("stayed.id")
    expect agency.get("/reservations/{sides.text_at("moved.id")}").status() == 404
  })
}
