#!/usr/bin/env python3
"""Takes the largest reservation that the limits allow through every route of the built server."""
from service import call, flight_of, record_flight, register, start

PASSENGERS = [f"p{i}".ljust(64, "_") for i in range(99)]
FLIGHTS = [f"f{i}".ljust(64, "_") for i in range(16)]
COMPANIONS = [f"c{i}".ljust(64, "_") for i in range(14)]
EVERYTHING = dict.fromkeys(["contact", "document", "seat", "fare"], "change")


def booking(passengers):
    details = dict.fromkeys(["name", "contact", "document"], "é" * 100)
    listed = [{"id": passenger, "flights": FLIGHTS, **details} for passenger in passengers]
    return {"agency": "globe", "passengers": listed}


def count_pairings(view):
    return sum(len(passenger["flights"]) for passenger in view["passengers"])


server = start()
try:
    record_flight(FLIGHTS[0], "LH")
    for flight in FLIGHTS[1:] + ["extra", "spare"]:
        record_flight(flight, "ZZ")
    agency, rival = register("globe", "agency"), register("rival", "agency")
    partner = register("LH", "partner")
    for companion in COMPANIONS:
        register(companion, "companion")

    call(400, "POST", "/reservations", booking(PASSENGERS + ["one-too-many"]))
    path = "/reservations/" + call(201, "POST", "/reservations", booking(PASSENGERS))["id"]
    for party in ["globe", "LH"] + COMPANIONS:
        grant = {"party": party, "passengers": PASSENGERS, "flights": FLIGHTS, "rights": EVERYTHING}
        full = call(200, "POST", f"{path}/grants", grant)
    assert len(full["grants"]) == 99 * 16 * 16

    removal = {"flight": FLIGHTS[0], "replacements": []}
    call(400, "POST", f"{path}/reroute?" + "x&" * 16_000, removal)
    call(400, "POST", f"{path}/reroute", {**removal, "passengers": None})
    long_ago = {"departs": "0001-01-01T10:00:00Z", "arrives": "0001-01-01T18:00:00Z"}
    call(409, "PUT", f"/flights/{FLIGHTS[0]}", {**flight_of("LH"), **long_ago})

    server.kill()
    server.wait()
    server = start()
    assert call(200, "GET", path) == full
    assert count_pairings(call(200, "GET", path, key=partner)) == 99 * 16
    assert count_pairings(call(200, "POST", "/lookup", {"code": full["code"]}, key=None)) == 99 * 16
    last = f"{path}/passengers/{PASSENGERS[-1]}"
    call(204, "PATCH", last, {"contact": "new"}, key=agency)
    call(204, "PATCH", f"{last}/flights/{FLIGHTS[-1]}", {"seat": "1A"}, key=partner)

    call(200, "PUT", f"/flights/{FLIGHTS[0]}", {**flight_of("LH"), "number": "401"})
    call(200, "POST", f"{path}/code")
    call(200, "POST", f"{path}/transfer", {"agency": "rival"})
    call(404, "GET", path, key=agency)
    assert len(call(200, "GET", f"/flights/{FLIGHTS[0]}", key=partner)["passengers"]) == 99
    call(200, "POST", f"{path}/reroute", {"flight": FLIGHTS[0], "replacements": ["extra"]})
    call(404, "GET", path, key=partner)
    assert len(call(200, "POST", "/flights/extra/cancel")["passengers"]) == 99
    refused = call(409, "POST", "/flights/extra/reroute", {"replacements": ["spare", FLIGHTS[0]]})
    assert [stuck["reason"] for stuck in refused["blocked"]] == ["too_many_flights"] * 99
    call(200, "POST", "/flights/extra/reroute", {"replacements": ["spare"]})
    call(400, "DELETE", f"{path}/grants/{COMPANIONS[0]}", "x" * (65_536 - 2))
    narrow = f"{path}/grants/{COMPANIONS[0]}?passenger={PASSENGERS[-1]}&flight={FLIGHTS[-1]}"
    assert len(call(200, "DELETE", narrow)["grants"]) == 99 * 16 * 15 - 1
    code = call(200, "DELETE", f"{path}/grants/{COMPANIONS[0]}")["code"]
    sides = call(201, "POST", f"{path}/split", {"passengers": PASSENGERS[:49]})
    assert [count_pairings(sides[side]) for side in ["moved", "stayed"]] == [49 * 16, 50 * 16]
    assert count_pairings(call(200, "POST", "/lookup", {"code": code}, key=None)) == 50 * 16
    call(200, "POST", f"{path}/code")
    call(404, "POST", "/lookup", {"code": code}, key=None)
    assert len(call(200, "GET", "/reservations", key=rival)["reservations"]) == 2

    for flight in FLIGHTS[1:] + ["spare"]:
        emptied = call(200, "POST", f"{path}/reroute", {"flight": flight, "replacements": []})
    assert [passenger["id"] for passenger in emptied["passengers"]] == PASSENGERS[49:]
    assert count_pairings(emptied) == 0
    call(204, "PATCH", last, {"document": None})
    call(404, "GET", path, key=rival)

    for group in range(98):
        call(201, "POST", "/reservations", booking([f"g{group}-{i}" for i in range(99)]))
    for query, count in [("", 100), ("&party=globe", 98), (f"&party={COMPANIONS[1]}", 1)]:
        listed, cursor = 0, ""
        while cursor is not None:
            page = call(200, "GET", f"/reservations?limit=100&from={cursor}{query}")
            listed, cursor = listed + len(page["reservations"]), page.get("next")
        assert listed == count
    call(400, "GET", "/reservations?" + "x&" * 16_000)
    call(409, "GET", "/reservations?party=" + "x" * 32_000)

    server.terminate()
    assert server.wait(30) == 0, "the server didn't stop cleanly"
finally:
    server.kill()
