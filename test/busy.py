#!/usr/bin/env python3
"""Lists, cancels and reroutes a flight of 850 travelers among 20,000 reservations."""
import json
from concurrent.futures import ThreadPoolExecutor

from service import call, record_flight, register, send, start

# Their ids are as long as they may be, and each has a reservation of their own.
TRAVELERS = sorted(f"p{i}".ljust(64, "_") for i in range(850))


def book(passenger, flights, parties):
    listed = [{"id": passenger, "name": passenger, "flights": flights}]
    status, text = send("POST", "/reservations", {"agency": "globe", "passengers": listed})
    assert status == 201, text
    path = "/reservations/" + json.loads(text)["id"]
    for party in parties:
        grant = {"party": party, "passengers": [passenger], "flights": flights, "rights": {}}
        assert send("POST", f"{path}/grants", grant)[0] == 200
    return json.loads(text)["code"]


def count_listed(party):
    count, cursor = 0, ""
    while cursor is not None:
        page = json.loads(send("GET", f"/reservations?party={party}&limit=100&from={cursor}")[1])
        count, cursor = count + len(page["reservations"]), page.get("next")
    return count


def ids_in(listing):
    return [entry["id"] for entry in listing["passengers"]]


def aboard(flight, **caller):
    return ids_in(call(200, "GET", f"/flights/{flight}", **caller))


server = start()
try:
    record_flight("full", "LH")
    for flight in ["home", "other", "first", "second"]:
        record_flight(flight, "ZZ")
    agency, partner = register("globe", "agency"), register("LH", "partner")
    with ThreadPoolExecutor(16) as pool:
        codes = list(pool.map(lambda name: book(name, ["full", "home"], ["globe", "LH"]), TRAVELERS))
        assert aboard("full") == TRAVELERS  # This prints the time to compare the next with.
        list(pool.map(lambda i: book(f"n{i}", ["other"], []), range(20_000 - 850)))

    assert aboard("full") == aboard("full", key=partner) == TRAVELERS
    assert (count_listed("globe"), count_listed("LH")) == (20_000, 850)
    call(404, "GET", "/flights/other", key=partner)
    call(404, "GET", "/flights/unrecorded", key=partner)
    assert ids_in(call(200, "POST", "/flights/full/cancel")) == TRAVELERS

    path = "/flights/full/reroute"
    refused = call(409, "POST", path, {"replacements": ["first"] * 100_000})
    assert [stuck["passenger"] for stuck in refused["blocked"]] == TRAVELERS
    strangers = [f"{i:x}" for i in range(110_000)]
    call(409, "POST", path, {"replacements": ["first"], "passengers": TRAVELERS + strangers})
    moved = call(200, "POST", path, {"replacements": ["first"], "passengers": TRAVELERS})
    assert sum("new_code" in changed for changed in moved["reservations"]) == 850
    call(200, "POST", "/flights/first/reroute", {"replacements": ["second", "other"]})

    server.kill()
    server.wait()
    server = start()
    assert aboard("full") == aboard("first") == []
    assert aboard("second", key=agency) == TRAVELERS
    assert count_listed("LH") == 0
    call(404, "GET", "/flights/home", key=partner)
    call(204, "DELETE", "/parties/globe/key")
    call(409, "POST", "/parties", {"id": "globe", "kind": "employer"})
    for name, code in list(zip(TRAVELERS, codes))[::2]:  # An address has 600 lookups a minute.
        shown = json.loads(send("POST", "/lookup", {"code": code}, key=None)[1])
        assert ids_in(shown) == [name] and "code_expires" in shown
        assert shown["passengers"][0]["flights"][0]["id"] == "second"
finally:
    server.kill()
