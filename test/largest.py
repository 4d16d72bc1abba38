#!/usr/bin/env python3
"""Runs two copies of the built server on one database. Sends them the largest flight that the
limits allow and the largest pull-out, fetches what each stranded, and corrects a line that's on
many flights. Then has them race to book the same cargo and to bill the same teams."""
from concurrent.futures import ThreadPoolExecutor

from servers import LEGS, LINES, LOADS, MINUTES, STATION, STOPS
from servers import book, call, leg, longest_route, new_camps, new_flight, new_lines, new_pilot
from servers import new_team, plan, report, send, serving


def fill(flight, lines):
    """The most loads that a flight takes then weigh just its payload."""
    return book(flight, lines, 500)


def largest_flight(pilot, camps):
    """Each load is another team's, and part of each is left after every leg."""
    teams = [new_team(f"team {i}") for i in range(LOADS)]
    lines = [new_lines(team, camps[i % STOPS], 1, 1_000_000)[0] for i, team in enumerate(teams)]
    flight = new_flight(pilot, camps)
    loads = fill(flight, lines)
    status, refusal = send("POST", f"/flights/{flight}/loads", {"line_id": lines[0], "quantity": 1})
    assert (status, refusal["code"]) == (409, "too_many_loads")
    call("PUT", f"/flights/{flight}", plan(pilot, camps[::-1]))

    landings = longest_route(camps)
    bill = report(flight, [leg(site, MINUTES, loads, 2) for site in landings])
    assert len(bill["shares"]) == LOADS and bill["station_minutes"] == 0
    assert sum(share["minutes"] for share in bill["shares"]) == LEGS * MINUTES
    assert call("GET", f"/flights/{flight}/report", copy=1) == bill
    for line in call("GET", "/cargo")["items"]:
        assert line["delivered"] == 2 * landings.count(line["camp_id"])
        assert sum(pile["quantity"] for pile in line["waiting"]) == line["remaining"]

    # Each line is now stranded at every camp but its own.
    largest_fetch(pilot, camps, [line for i, line in enumerate(lines) if i % STOPS > 0])

    canceled = new_flight(pilot, camps)
    fill(canceled, new_lines(teams[0], camps[0], LINES, 500) + lines[LINES:])
    call("POST", f"/flights/{canceled}/cancel")


def largest_fetch(pilot, camps, lines):
    """Every load is a recovery from the first camp. Each other camp is served in a run of its own."""
    flight = new_flight(pilot, camps)
    book(flight, (lines * 2)[:LOADS], 1, from_site_id=camps[0])
    loads = call("GET", f"/flights/{flight}/loads")["items"]

    legs = []
    for camp in camps:
        due = [load["id"] for load in loads if load["camp_id"] == camp]
        legs += [leg(camp, MINUTES, due), leg(STATION, MINUTES)]

    # The station pays for the run that only picked the cargo up.
    bill = report(flight, legs, copy=1)
    assert len(legs) == LEGS and bill["station_minutes"] == 2 * MINUTES
    assert [share["solo_minutes"] for share in bill["shares"]] == [2 * MINUTES] * len(lines)


def largest_pull_out(pilot, camps):
    """Each load is another team's, and they fill the leg home. Part of each is left after every leg
    from its pickup on, and the last of those camps is then cleared for nothing."""
    teams = [new_team(f"party {i}") for i in range(LOADS)]
    homes = [camps[i % (STOPS - 1)] for i in range(LOADS)]
    lines = [new_lines(team, camp, 1, 1_000_000, "home")[0] for team, camp in zip(teams, homes)]
    flight = new_flight(pilot, camps)
    loads = fill(flight, lines)
    status, refusal = send("PUT", f"/flights/{flight}", {**plan(pilot, camps), "payload_kg": 99_999})
    assert (status, refusal["code"]) == (409, "too_heavy")

    landings = longest_route(camps)
    legs = []
    for at, site in enumerate(landings):
        aboard = [load for load, camp in zip(loads, homes) if camp in landings[: at + 1]]
        legs.append(leg(site, MINUTES, aboard, 2))

    # Each team needs both calls at its camp, and nobody needs the last camp.
    bill = report(flight, legs)
    assert [share["solo_minutes"] for share in bill["shares"]] == [2 * MINUTES] * LOADS
    assert sum(share["minutes"] for share in bill["shares"]) == LEGS * MINUTES

    fetch = new_flight(pilot, camps)
    fetched = book(fetch, lines, 2, from_site_id=camps[-1])
    bill = report(fetch, [leg(camps[-1], 5), leg(STATION, 5, fetched, 2)], copy=1)
    assert bill["shares"] == [] and bill["station_minutes"] == 10

    listed = call("GET", "/cargo?direction=home")["items"]
    assert [(line["id"], line["delivered"]) for line in listed] == [(line, 4) for line in lines[:100]]


def largest_correction(pilot, camps):
    """A line is on many planned flights. The last has the most loads, and 500 kg to spare."""
    team = new_team("weighers")
    [line] = new_lines(team, camps[-1], 1, 1_000_000)
    [other] = new_lines(new_team("neighbors"), camps[-1], 1, 1_000_000)
    for _ in range(LOADS):
        flight = new_flight(pilot, camps)
        book(flight, [line], 1)
    fill(flight, [other] * (LOADS - 1))

    path = f"/teams/{team}/cargo/{line}/weight"
    assert call("PUT", path, {"unit_kg": 500})["booked"] == LOADS
    status, refusal = send("PUT", path, {"unit_kg": 501}, copy=1)
    assert (status, refusal["code"]) == (409, "too_heavy")
    assert call("GET", f"/flights/{flight}/loads")["items"][0]["unit_kg"] == 500


def race(pilot, camp):
    team = new_team("racers")
    [line] = new_lines(team, camp, 1, 5)
    flights = [new_flight(pilot, [camp]) for _ in range(8)]

    def try_booking(i):
        return send("POST", f"/flights/{flights[i]}/loads", {"line_id": line, "quantity": 1}, i % 2)

    def try_report(job):
        flight, load, copy = job
        legs = [leg(camp, 10, [load]), leg(STATION, 10)]
        return send("POST", f"/flights/{flight}/report", {"legs": legs}, copy)[0]

    with ThreadPoolExecutor(10) as pool:
        booked = list(pool.map(try_booking, range(8)))
        assert sorted(status for status, _ in booked) == [201] * 5 + [409] * 3, booked
        loads = [(flights[i], load["id"]) for i, (status, load) in enumerate(booked) if status == 201]
        statuses = list(pool.map(try_report, [(*load, copy) for load in loads for copy in (0, 1)]))
        assert sorted(statuses) == [201] * 5 + [409] * 5, statuses

    assert call("GET", f"/teams/{team}")["used_minutes"] == 100
    assert call("GET", f"/teams/{team}/cargo")["items"] == []


def main():
    with serving(copies=2):
        pilot, camps = new_pilot(), new_camps()
        largest_flight(pilot, camps)
        largest_pull_out(pilot, camps)
        largest_correction(pilot, camps)
        race(pilot, camps[0])


main()
