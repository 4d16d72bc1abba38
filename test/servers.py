"""Starts copies of the built server for the other scripts, and calls them as the admin."""
import json
import os
import subprocess
import time
import urllib.error
import urllib.request
from contextlib import contextmanager

TOKEN = "the-admin-token-for-this-script"
PORTS = [int(os.environ["PORT"]), int(os.environ["PORT"]) + 1]
STATION, STOPS, LEGS, LINES, LOADS, MINUTES = 1, 30, 60, 100, 200, 1440


def send(method, path, body=None, copy=0):
    request = urllib.request.Request(
        f"http://127.0.0.1:{PORTS[copy]}{path}",
        data=None if body is None else json.dumps(body).encode(),
        headers={"authorization": f"Bearer {TOKEN}", "content-type": "application/json"},
        method=method,
    )
    try:
        with urllib.request.urlopen(request, timeout=60) as reply:
            return reply.status, json.loads(reply.read() or "null")
    except urllib.error.HTTPError as refusal:
        return refusal.code, json.loads(refusal.read())


def call(method, path, body=None, copy=0):
    began = time.monotonic()
    status, reply = send(method, path, body, copy)
    assert status < 300, (method, path, status, reply)
    if time.monotonic() - began > 0.5:
        print(f"{method} {path} took {time.monotonic() - began:.1f} s")
    return reply


def wait_until_serving(copy):
    for _ in range(600):
        try:
            return call("GET", "/sites", copy=copy)
        except OSError:
            time.sleep(0.1)
    raise SystemExit("the server didn't start")


@contextmanager
def serving(copies, **settings):
    env = {**os.environ, "ADMIN_TOKEN": TOKEN, **settings}
    servers = [
        subprocess.Popen([os.environ["PROGRAM"]], env={**env, "PORT": str(port)}) for port in PORTS[:copies]
    ]
    try:
        for copy in range(copies):
            wait_until_serving(copy)
        yield
    finally:
        for server in servers:
            server.terminate()
            server.wait()


def new_pilot():
    return call("POST", "/accounts", {"name": "pat", "role": "pilot"})["id"]


def new_camps():
    site = {"kind": "camp", "minutes_from_station": MINUTES}
    return [call("POST", "/sites", {**site, "name": f"camp {i}"})["id"] for i in range(STOPS)]


def new_team(name):
    return call("POST", "/teams", {"name": name, "allowance_minutes": 10_000_000})["id"]


def new_lines(team, camp, count, quantity, direction="out"):
    line = {"kind": "fuel", "description": "🧊" * 100, "quantity": quantity, "unit_kg": 1}
    wanted = {"camp_id": camp, "direction": direction, "lines": [line] * count}
    request = call("POST", f"/teams/{team}/requests", wanted)
    return [added["id"] for added in request["lines"]]


def plan(pilot, stops):
    return {"day": "2027-03-02", "pilot_id": pilot, "stops": stops, "payload_kg": 100_000, "seats": 100}
