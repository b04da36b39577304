"""Starts and calls the built server, for the scripts beside this file."""
import json
import os
import subprocess
import time
import urllib.error
import urllib.request
import uuid

STAFF = "a-long-token-for-the-desk"


def start(**more_settings):
    settings = {**os.environ, "STAFF_TOKENS": f"desk:{STAFF}", **more_settings}
    process = subprocess.Popen([os.environ["PROGRAM"]], env=settings, stdout=subprocess.PIPE)
    assert process.stdout.readline(), "the server didn't start"
    return process


def send(method, path, body=None, key=STAFF, retry_key=None):
    retry_key = retry_key or str(uuid.uuid4())
    headers = {"content-type": "application/json", "idempotency-key": retry_key}
    if key:
        headers["authorization"] = f"Bearer {key}"
    data = None if body is None else json.dumps(body).encode()
    request = urllib.request.Request(os.environ["URL"] + path, data, headers, method=method)
    try:
        reply = urllib.request.urlopen(request, timeout=60)
    except urllib.error.HTTPError as refusal:
        reply = refusal
    return reply.status, reply.read()


def call(expected, method, path, body=None, key=STAFF):
    began = time.monotonic()
    status, text = send(method, path, body, key)
    print(f"{time.monotonic() - began:.3f} s, {len(text)} bytes: {method} {path[:70]}")
    assert status == expected, (method, path, status, text[:200])
    return json.loads(text) if text else None


def flight_of(carrier):
    return {
        "carrier": carrier, "number": "400", "origin": "FRA", "destination": "JFK",
        "departs": "9999-12-31T10:00:00Z", "arrives": "9999-12-31T18:00:00Z",
    }


def record_flight(flight, carrier):
    call(201, "PUT", f"/flights/{flight}", flight_of(carrier))


def register(party, kind):
    return call(201, "POST", "/parties", {"id": party, "kind": kind})["key"]
