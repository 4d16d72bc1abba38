#!/usr/bin/env python3
"""Sends the built server large reports on a database that has been used. Each has to be accepted
within 10 seconds."""
import os
import subprocess
import time

from servers import LEGS, LOADS, STATION, STOPS
from servers import call, new_camps, new_lines, new_pilot, new_team, plan, serving

DATABASE_URL = os.environ["DATABASE_URL"]


def on_new_database(schema):
    return serving(copies=1, DATABASE_URL=f"{DATABASE_URL}{'&' if '?' in DATABASE_URL else '?'}schema={schema}")


def analyze():
    """Postgres does this by itself about once a minute, and then plans by the sizes that it saw."""
    subprocess.run(["psql", DATABASE_URL, "-c", "analyze"], check=True, capture_output=True)


def book(flight, line, quantity):
    return call("POST", f"/flights/{flight}/loads", {"line_id": line, "quantity": quantity})["id"]


def fly_small_flights(pilot, camps, team):
    for _ in range(30):
        flight = call("POST", "/flights", plan(pilot, camps[:3]))["id"]
        legs = []
        for camp in camps[:2]:
            load = book(flight, new_lines(team, camp, 1, 4)[0], 4)
            legs.append({"landed_at": camp, "minutes": 30, "left": [{"load_id": load, "quantity": 4}]})
        legs += [{"landed_at": site, "minutes": 30} for site in (camps[2], STATION)]
        call("POST", f"/flights/{flight}/report", {"legs": legs})


def book_large_flight(pilot, camps, lines):
    flight = call("POST", "/flights", plan(pilot, camps))["id"]
    return flight, [book(flight, line, 100) for line in lines]


def report_in_time(camps, flight, loads):
    """Each leg but the last leaves a unit of every load."""
    left = [{"load_id": load, "quantity": 1} for load in loads]
    legs = [{"landed_at": camp, "minutes": 30, "left": left} for camp in (camps * 2)[: LEGS - 1]]
    legs.append({"landed_at": STATION, "minutes": 30})

    began = time.monotonic()
    call("POST", f"/flights/{flight}/report", {"legs": legs})
    assert time.monotonic() - began < 10, f"the report took {time.monotonic() - began:.1f} s"
    assert call("GET", f"/flights/{flight}")["status"] == "flown"


def one_line_after_small_flights(loads):
    with on_new_database(f"one_line_{loads}"):
        pilot, camps, team = new_pilot(), new_camps(), new_team("ice")
        fly_small_flights(pilot, camps, team)
        analyze()
        [line] = new_lines(team, camps[STOPS - 1], 1, 100 * loads)
        report_in_time(camps, *book_large_flight(pilot, camps, [line] * loads))
        assert [(it["id"], it["delivered"]) for it in call("GET", "/cargo")["items"]] == [(line, loads)]


one_line_after_small_flights(LOADS)
one_line_after_small_flights(LOADS // 2)
