#!/usr/bin/env python3
"""Sends the built server large reports on a database that has been used. Each has to be accepted
within 10 seconds."""
import os
import subprocess
import time

from servers import LINES, LOADS, STATION
from servers import book, call, leg, longest_route, new_camps, new_flight, new_lines, new_pilot
from servers import new_team, report, serving

DATABASE_URL = os.environ["DATABASE_URL"]


def run_sql(statement):
    subprocess.run(["psql", DATABASE_URL, "-c", statement], check=True, capture_output=True, timeout=120)


def on_new_database(schema):
    run_sql(f"create schema {schema}")
    return serving(copies=1, DATABASE_URL=f"{DATABASE_URL}{'&' if '?' in DATABASE_URL else '?'}schema={schema}")


def analyze():
    """Postgres does this by itself about once a minute, and then plans by the sizes that it saw."""
    run_sql("analyze")


def fly_small_flights(pilot, camps, team):
    for _ in range(30):
        flight = new_flight(pilot, camps[:3])
        legs = [leg(camp, 30, book(flight, new_lines(team, camp, 1, 4), 4), 4) for camp in camps[:2]]
        report(flight, legs + [leg(camps[2], 30), leg(STATION, 30)])


def book_large_flight(pilot, camps, lines):
    flight = new_flight(pilot, camps)
    return flight, book(flight, lines, 100)


def report_in_time(camps, flight, loads):
    """Each leg but the last leaves a unit of every load."""
    legs = [leg(site, 30, [] if site == STATION else loads) for site in longest_route(camps)]

    began = time.monotonic()
    report(flight, legs)
    assert time.monotonic() - began < 10
    assert call("GET", f"/flights/{flight}")["status"] == "flown"


def one_line_after_small_flights(loads):
    with on_new_database(f"one_line_{loads}"):
        pilot, camps, team = new_pilot(), new_camps(), new_team("ice")
        fly_small_flights(pilot, camps, team)
        analyze()
        [line] = new_lines(team, camps[-1], 1, 100 * loads)
        report_in_time(camps, *book_large_flight(pilot, camps, [line] * loads))
        assert [(it["id"], it["delivered"]) for it in call("GET", "/cargo")["items"]] == [(line, loads)]


def add_canceled_copies(schema, flight, copies):
    """Gives the flight's lines a long history, which would take too long to book."""
    run_sql(f"""
        set search_path = {schema};
        with added as (
          insert into flight (day, pilot_id, stops, payload_kg, seats)
          select '2026-01-01', pilot_id, stops, payload_kg, seats
          from flight, generate_series(1, {copies}) where id = {flight}
          returning id)
        insert into load (flight_id, line_id, quantity, from_site_id, to_site_id)
        select added.id, line_id, quantity, from_site_id, to_site_id
        from added, load where flight_id = {flight};
        update flight set status = 'canceled' where day = '2026-01-01'
        """)


def as_the_database_grows(line_count):
    """The same lines are reported when they're new, with a long history that Postgres hasn't
    measured, and once it has. They're homeward, so each report also asks if they were stranded."""
    schema = f"growing_{line_count}"
    with on_new_database(schema):
        pilot, camps, team = new_pilot(), new_camps(), new_team("ice")
        fly_small_flights(pilot, camps, team)
        for _ in range(10):
            new_lines(team, camps[0], LINES, 1)
        analyze()

        lines = [new_lines(team, camps[0], 1, 1_000_000, "home")[0] for _ in range(line_count)]
        flights = [book_large_flight(pilot, camps, (lines * LOADS)[:LOADS]) for _ in range(3)]
        report_in_time(camps, *flights[0])

        add_canceled_copies(schema, flights[0][0], copies=200)
        report_in_time(camps, *flights[1])
        analyze()
        report_in_time(camps, *flights[2])


one_line_after_small_flights(LOADS)
one_line_after_small_flights(LOADS // 2)
as_the_database_grows(line_count=1)
as_the_database_grows(line_count=LOADS)
