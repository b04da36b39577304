// Each caller's list of who is on a flight.
import json
import server/scenarios { anonymous }
import ../desk { aboard, staff, traveler, with_server }
import ../rights { Rights }
import ../samples
import ./set_ups { book_past_flights }

with scenarios

test "a flight's list has just the travelers and the parts that the caller's views have" {
  with_server(() => {
    desk.record_flights(["LH1", "LH2", "LH3"])
    (employer, partner) = (desk.register("acme", "employer"), desk.register("LH", "partner"))
    path = desk.path_of(desk.book(["cy", "ann"].map(id => traveler(id, ["LH1", "LH2"]))))
    _ = desk.book([traveler("bo", ["LH1"])])
    _ = desk.book([traveler("di", ["LH2"])])
    _ = staff().patch("{path}/passengers/ann/flights/LH1", `{"seat":"1A"}`)
    _ = desk.grant(path, "acme", ["ann"], ["LH1"], Rights { seat: :see })
    _ = desk.grant(path, "acme", ["ann"], ["LH2"], Rights { document: :see })
    _ = desk.grant(path, "acme", ["cy"], ["LH2"], Rights {})
    expect aboard(staff(), "LH1") == "ann bo cy"

    moved = desk.split(path, ["ann"]).text_at("moved.id")
    entry = json.object()
      .put("reservation", moved)
      .put("id", "ann")
      .put("name", "ann-name")
      .put("document", "ann-document")
      .put("seat", "1A")
      .put("stage", "active")
      .put("rights", Rights { seat: :see })
    expect employer.get("/flights/LH1").body
      == `{"id":"LH1","flight":`
        + json.encode(samples.flight("LH1"))
        + `,"passengers":[`
        + entry.finish()
        + "]}"

    expect aboard(partner, "LH1") == "404"
    expect partner.get("/flights/LH1").body == partner.get("/flights/NOPE").body
    expect aboard(anonymous(), "LH1") == "401"
    expect aboard(staff(), "NOPE") == "404"
    expect staff().get("/flights/LH3").json_at("passengers") == "[]"
  })
}

test "a flight's list is in byte order, whichever reservations its travelers are on" {
  with_server(() => {
    desk.record_flights(["LH1"])
    for ids in [["b", "_", "a9"], ["a10", "Z", "a"]] {
      _ = desk.book(ids.map(id => traveler(id, ["LH1"])))
    }

    expect aboard(staff(), "LH1") == "Z _ a a10 a9 b"
  })
}

test "a flight's list fades as the views do" {
  with_server(() => {
    employer = book_past_flights()
    recent = employer.get("/flights/RECENT")
    expect recent.text_at("passengers.0.stage") == "records"
    expect recent.int_at("passengers.0.fare.amount") == 100
    expect not recent.contains("ann-document")
    expect aboard(employer, "OLD") == "404"
    expect staff().get("/flights/OLD").text_at("passengers.0.stage") == "ended"
  })
}
