#!/usr/bin/env python3
"""Fills the built server's memory, and checks that staff can still shut people out or move them."""
import itertools

from service import call, flight_of, record_flight, register, send, start

FLIGHTS = [f"f{i}" for i in range(16)]
FAMILY, TRIP = ["ann", "bo", "cy"], FLIGHTS[:2]
numbers = itertools.count()


def booking(passengers, flights):
    listed = [{"id": passenger, "name": passenger, "flights": flights} for passenger in passengers]
    return {"agency": "globe", "passengers": listed}


def add_until_refused(add):
    for _ in range(50_000):
        status, text = add(f"n{next(numbers)}")
        if status == 507:
            return
        assert status == 201, (status, text)
    raise AssertionError("memory never filled")


def add_group(name):
    return send("POST", "/reservations", booking([f"{name}-{i}" for i in range(20)], FLIGHTS))


def add_traveler(name):
    return send("POST", "/reservations", booking([name], FLIGHTS))


def add_flight(name):
    return send("PUT", f"/flights/{name}", flight_of("ZZ"))


def add_party(name):
    return send("POST", "/parties", {"id": name, "kind": "companion"})


def when_full(expected, method, path, body=None):
    for add in [add_group, add_traveler, add_flight, add_party]:
        add_until_refused(add)  # The last change may have made room.
    return call(expected, method, path, body)


def check_retired(code):
    call(404, "POST", "/lookup", {"code": code}, key=None)


server = start(STET_MEMORY="256M")
try:
    record_flight(FLIGHTS[0], "LH")
    for flight in FLIGHTS[1:] + ["tour"]:
        record_flight(flight, "ZZ")
    agency, rival = register("globe", "agency"), register("rival", "agency")
    partner, employer = register("LH", "partner"), register("acme", "employer")
    path = "/reservations/" + call(201, "POST", "/reservations", booking(FAMILY, TRIP))["id"]
    for party in ["globe", "LH", "acme"]:
        grant = {"party": party, "passengers": FAMILY, "flights": TRIP, "rights": {}}
        code = call(200, "POST", f"{path}/grants", grant)["code"]
    for i in range(425):
        assert send("POST", "/reservations", booking([f"t{i}", f"u{i}"], ["tour"]))[0] == 201
    first_reply = send("POST", "/reservations", booking(["di"], TRIP), retry_key="di")

    when_full(200, "POST", f"{path}/code")
    check_retired(code)
    when_full(200, "POST", f"{path}/transfer", {"agency": "rival"})
    call(404, "GET", path, key=agency)
    longer = {"flight": FLIGHTS[0], "replacements": FLIGHTS[2:4]}
    code = when_full(200, "POST", f"{path}/reroute", longer)["code"]
    call(404, "GET", path, key=partner)
    when_full(201, "POST", f"{path}/split", {"passengers": ["cy"]})
    stayed = call(200, "POST", "/lookup", {"code": code}, key=None)["passengers"]
    assert [shown["id"] for shown in stayed] == ["ann", "bo"]
    when_full(200, "POST", f"{path}/code")
    check_retired(code)

    when_full(200, "POST", "/flights/tour/cancel")
    moved = when_full(200, "POST", "/flights/tour/reroute", {"replacements": FLIGHTS[:2]})
    assert len(moved["reservations"]) == 425

    when_full(200, "DELETE", f"{path}/grants/acme?passenger=ann")
    assert [shown["id"] for shown in call(200, "GET", path, key=employer)["passengers"]] == ["bo"]
    when_full(200, "DELETE", f"{path}/grants/acme")
    call(404, "GET", path, key=employer)

    new_key = when_full(200, "POST", "/parties/rival/key")["key"]
    call(401, "GET", path, key=rival)
    call(200, "GET", path, key=new_key)
    when_full(204, "DELETE", "/parties/rival/key")
    call(401, "GET", path, key=new_key)
    when_full(204, "DELETE", "/parties/acme/key")
    corrected = {"id": "acme", "kind": "companion"}
    when_full(409, "POST", "/parties", corrected)
    [split_off] = when_full(200, "GET", "/reservations?party=acme")["reservations"]
    when_full(200, "DELETE", f"/reservations/{split_off['id']}/grants/acme")
    when_full(201, "POST", "/parties", corrected)

    # A 507 here would tell staff that a booking that was saved hadn't been.
    add_until_refused(add_traveler)
    retried = send("POST", "/reservations", booking(["di"], TRIP), retry_key="di")
    assert retried == first_reply and retried[0] == 201, retried
finally:
    server.kill()
