// The list of reservations: a caller's own, and staff's for a party.
import server/scenarios { Reply, anonymous }
import ../desk { conflict_in, restart, staff, traveler, with_server }
import ../samples
import ./set_ups { book_with_grant, listed_for, with_parties }

with scenarios

test "a caller's list has only what they may see, a page at a time" {
  with_server(() => {
    trip = desk.set_up_trip()
    _ = desk.book([traveler("di", ["ZZ1"])])
    listed = trip.companion.get("/reservations")
    expect listed.int_at("reservations.size") == 1
    expect listed.json_at("reservations.0.passengers") == `[{"id":"bo","name":"bo-name"}]`

    first = staff().get("/reservations?limit=1")
    expect first.contains("ann-name") and not first.contains("di-name")
    expect staff().get("/reservations?limit=1&from={first.text_at("next")}").contains("di-name")
  })
}

fn paths_in(page: Reply) -> List<Text> {
  count = page.int_at("reservations.size")
  List.filled_by(count, i => "/reservations/{page.text_at("reservations.{i}.id")}")
}

test "every list has 50 to a page, unless it's asked for 1 to 100" {
  with_parties(parties => {
    paths = List.filled_by(51, i => book_with_grant("acme", ["p{i}"], "F1"))
    for (client, query) in [(staff(), ""), (staff(), "party=acme&"), (parties.acme, "")] {
      first = client.get("/reservations?{query}")
      last = client.get("/reservations?{query}from={first.text_at("next")}")
      expect paths_in(first) == paths[..50]
      expect paths_in(last) == paths[50..] and not last.body.contains("next")
      expect paths_in(client.get("/reservations?{query}limit=100")) == paths
      for limit in [0, 101] {
        expect client.get("/reservations?{query}limit={limit}").status() == 400
      }
    }
  })
}

test "staff find a party's grants after a split, even those that have faded" {
  with_parties(_ => {
    path = book_with_grant("acme", ["ida", "bo"], "F1")
    _ = desk.book([traveler("cy", ["F1"])])
    _ = book_with_grant("acme", ["hal"], "OLD")
    expect desk.split(path, ["ida"]).status() == 201
    expect listed_for("acme") == "bo hal ida"

    whole = staff().get("/reservations")
    var cursor = ""
    for at in [0, 2, 3] {
      page = staff().get("/reservations?party=acme&limit=1&from={cursor}")
      expect page.json_at("reservations") == "[{whole.json_at("reservations.{at}")}]"
      if at == 3 { expect not page.body.contains("next") } else { cursor = page.text_at("next") }
    }

    expect staff().delete("{path}/grants/acme").status() == 200
    expect listed_for("acme") == "hal ida"
    restart()
    expect listed_for("acme") == "hal ida"
    desk.revoke_key("acme")
    expect listed_for("acme") == "hal ida"
  })
}

test "staff find what an agency manages, though it has no grant there" {
  with_parties(parties => {
    path = desk.path_of(desk.book_through("globe", ["ida", "bo"].map(id => traveler(id, ["F1"]))))
    expect desk.split(path, ["ida"]).status() == 201
    expect desk.transfer(path, "orbit").status() == 200
    expect ["globe", "orbit", "acme"].map(listed_for) == ["ida", "bo", ""]
    expect parties.globe.get("/reservations").body == `{"reservations":[]}`
  })
}

// What the last build without a list by party saved of the scene above.
const old_transfer = embed "../../test/old_transfer/"

test "staff find what an agency manages in data from before they could" {
  desk.with_old_data(old_transfer, samples.today, () => {
    expect ["globe", "orbit", "acme"].map(listed_for) == ["ida", "bo", ""]
    globe = desk.key_holder("globe", staff().post("/parties/globe/key", ""))
    expect globe.get("/reservations").body == `{"reservations":[]}`
  })
}

test "the list refuses a party that's unknown or empty, and a name that it doesn't read" {
  with_parties(parties => {
    for party in ["nobody", "ACME", "acme%20"] {
      expect conflict_in(staff().get("/reservations?party={party}")) == "unknown_party"
    }

    for client in [staff(), parties.acme] {
      for query in [
        "party=", "party", "partie=acme", "Party=acme", "party%3Dacme", "?party=acme",
        "party=acme&party=globe", "party=acme&x=", "limt=1",
      ] {
        expect client.get("/reservations?{query}").status() == 400
      }

      for query in ["", "from=", "limit=1&"] {
        expect client.get("/reservations?{query}").status() == 200
      }
    }
  })
}

test "a party that asks for any party's list gets the same refusal" {
  with_parties(parties => {
    _ = book_with_grant("acme", ["ann"], "F1")
    replies = ["acme", "globe", "nobody"].map(id => parties.acme.get("/reservations?party={id}"))
    expect replies.all(reply => reply.status() == 400 and reply.body == replies[0].body)
    expect anonymous().get("/reservations?party=acme").status() == 401
  })
}
