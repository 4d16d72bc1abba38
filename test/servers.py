"""Starts copies of the built server for the other scripts, calls them as the admin, and builds the
largest flight that the limits allow."""
import json
import os
import subprocess
import time
import urllib.error
import urllib.request
from contextlib import contextmanager

TOKEN = "the-admin-token-for-this-script"
PORTS = [int(os.environ["PORT"]), int(os.environ["PORT"]) + 1]
STATION, STOPS, LEGS, LINES, LOADS, MINUTES = 1, 30, 60, 100, 200, 1440


def send(method, path, body=None, copy=0):
    request = urllib.request.Request(
        f"http://127.0.0.1:{PORTS[copy]}{path}",
        data=None if body is None else json.dumps(body).encode(),
        headers={"authorization": f"Bearer {TOKEN}", "content-type": "application/json"},
        method=method,
    )
    try:
        with urllib.request.urlopen(request, timeout=60) as reply:
            return reply.status, json.loads(reply.read() or "null")
    except urllib.error.HTTPError as refusal:
        return refusal.code, json.loads(refusal.read())


def call(method, path, body=None, copy=0):
    began = time.monotonic()
    status, reply = send(method, path, body, copy)
    assert status < 300, (method, path, status, reply)
    if time.monotonic() - began > 0.5:
        print(f"{method} {path} took {time.monotonic() - began:.1f} s")
    return reply


def wait_until_serving(copy):
    for _ in range(600):
        try:
            return call("GET", "/sites", copy=copy)
        except OSError:
            time.sleep(0.1)
    raise SystemExit("the server didn't start")


@contextmanager
def serving(copies, **settings):
    env = {**os.environ, "ADMIN_TOKEN": TOKEN, **settings}
    servers = [
        subprocess.Popen([os.environ["PROGRAM"]], env={**env, "PORT": str(port)}) for port in PORTS[:copies]
    ]
    try:
        for copy in range(copies):
            wait_until_serving(copy)
        yield
    finally:
        for server in servers:
            server.terminate()
            server.wait()


def new_pilot():
    return call("POST", "/accounts", {"name": "pat", "role": "pilot"})["id"]


def new_camps():
    site = {"kind": "camp", "minutes_from_station": MINUTES}
    return [call("POST", "/sites", {**site, "name": f"camp {i}"})["id"] for i in range(STOPS)]


def new_team(name):
    return call("POST", "/teams", {"name": name, "allowance_minutes": 10_000_000})["id"]


def new_lines(team, camp, count, quantity, direction="out"):
    line = {"kind": "fuel", "description": "🧊" * 100, "quantity": quantity, "unit_kg": 1}
    wanted = {"camp_id": camp, "direction": direction, "lines": [line] * count}
    request = call("POST", f"/teams/{team}/requests", wanted)
    return [added["id"] for added in request["lines"]]


def plan(pilot, stops):
    return {"day": "2027-03-02", "pilot_id": pilot, "stops": stops, "payload_kg": 100_000, "seats": 100}


def new_flight(pilot, stops):
    return call("POST", "/flights", plan(pilot, stops))["id"]


def book(flight, lines, quantity, **sites):
    """Books a load of each line, and returns their ids."""
    path, load = f"/flights/{flight}/loads", {"quantity": quantity, **sites}
    return [call("POST", path, {**load, "line_id": line})["id"] for line in lines]


def leg(site, minutes, loads=(), quantity=1):
    """It leaves that quantity of each of the loads."""
    left = [{"load_id": load, "quantity": quantity} for load in loads]
    return {"landed_at": site, "minutes": minutes, **({"left": left} if left else {})}


def longest_route(camps):
    """Where each leg of the longest report lands: every camp, all but the last again, and home."""
    return (camps * 2)[: LEGS - 1] + [STATION]


def report(flight, legs, copy=0):
    return call("POST", f"/flights/{flight}/report", {"legs": legs}, copy)
