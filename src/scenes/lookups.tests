// Looking up an itinerary by its code. old_codes.tests covers a code that has been replaced.
import json
import server/scenarios { anonymous, day, wait }
import ../desk { code_of, look_up, pairings, staff, with_server }
import ../main

with scenarios

test "a lookup code shows the itinerary and nothing private, until it's replaced or has faded" {
  with_server(() => {
    path = desk.set_up_trip().path
    first = code_of(path)
    shown = look_up(first.lower_ascii())
    expect pairings(shown) == "ann/ZZ1 ann/LH9 bo/ZZ1 bo/ZZ9"
    for secret in ["ann-contact", "ann-document", "acme"] { expect not shown.contains(secret) }

    second = staff().post("{path}/code", "").text_at("code")
    expect look_up(first).status() == 404
    expect look_up(first).body == look_up("").body
    wait(day * 91)
    expect pairings(look_up(second)) == "ann/LH9 bo/ZZ9"
    wait(day * 8)
    expect look_up(second).status() == 404
  })
}

test "guessing at codes is slowed down" {
  with_server(() => {
    for i in 0..600 { expect look_up("GUESS{i}").status() == 404 }
    expect look_up("ONEMORE").status() == 429
  })
}

test "behind a proxy, someone who guesses at codes doesn't lock the travelers out" {
  scenarios.run(main.main, settings: [desk.staff_setting, "STET_BEHIND_PROXY=https"], () => {
    body = json.object().put("code", code_of(desk.set_up_trip().path)).finish()
    guesser = anonymous().with_header("x-forwarded-for", "203.0.113.1")
    ann = anonymous().with_header("x-forwarded-for", "198.51.100.1")
    for _ in 0..600 {
      expect guesser.post("/lookup", `{"code":"GUESS"}`).status() == 404
    }

    expect guesser.post("/lookup", body).status() == 429
    expect ann.post("/lookup", body).status() == 200
  })
}
