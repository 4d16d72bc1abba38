#!/usr/bin/env python3
"""Runs two copies of the built server on one database. Sends them the largest flight that the
limits allow and the largest pull-out, fetches what each stranded, and corrects a line that's on
many flights. Then has them race to book the same cargo and to bill the same teams."""
from concurrent.futures import ThreadPoolExecutor

from servers import LEGS, LINES, LOADS, MINUTES, STATION, STOPS
from servers import call, new_camps, new_lines, new_pilot, new_team, plan, send, serving


def fill(flight, lines):
    loads = f"/flights/{flight}/loads"
    return [call("POST", loads, {"line_id": line, "quantity": 500})["id"] for line in lines]


def largest_flight(pilot, camps):
    """Each load is another team's, and part of each is left after every leg."""
    teams = [new_team(f"team {i}") for i in range(LOADS)]
    lines = [new_lines(team, camps[i % STOPS], 1, 1_000_000)[0] for i, team in enumerate(teams)]
    flight = call("POST", "/flights", plan(pilot, camps))["id"]
    loads = fill(flight, lines)
    status, refusal = send("POST", f"/flights/{flight}/loads", {"line_id": lines[0], "quantity": 1})
    assert (status, refusal["code"]) == (409, "too_many_loads")
    call("PUT", f"/flights/{flight}", plan(pilot, camps[::-1]))

    left = [{"load_id": load, "quantity": 2} for load in loads]
    landings = (camps * 2)[: LEGS - 1] + [STATION]
    legs = [{"landed_at": site, "minutes": MINUTES, "left": left} for site in landings]
    report = call("POST", f"/flights/{flight}/report", {"legs": legs})
    assert len(report["shares"]) == LOADS and report["station_minutes"] == 0
    assert sum(share["minutes"] for share in report["shares"]) == LEGS * MINUTES
    assert call("GET", f"/flights/{flight}/report", copy=1) == report
    for line in call("GET", "/cargo")["items"]:
        assert line["delivered"] == 2 * landings.count(line["camp_id"])
        assert sum(pile["quantity"] for pile in line["waiting"]) == line["remaining"]

    # Each line is now stranded at every camp but its own.
    largest_fetch(pilot, camps, [line for i, line in enumerate(lines) if i % STOPS > 0])

    canceled = call("POST", "/flights", plan(pilot, camps))["id"]
    fill(canceled, new_lines(teams[0], camps[0], LINES, 500) + lines[LINES:])
    call("POST", f"/flights/{canceled}/cancel")


def largest_fetch(pilot, camps, lines):
    """Every load is a recovery from the first camp. Each other camp is served in a run of its own."""
    flight = call("POST", "/flights", plan(pilot, camps))["id"]
    recovery = {"quantity": 1, "from_site_id": camps[0]}
    loads = [
        call("POST", f"/flights/{flight}/loads", {**recovery, "line_id": line})
        for line in (lines * 2)[:LOADS]
    ]

    legs = []
    for camp in camps:
        left = [{"load_id": load["id"], "quantity": 1} for load in loads if load["camp_id"] == camp]
        legs.append({"landed_at": camp, "minutes": MINUTES, "left": left})
        legs.append({"landed_at": STATION, "minutes": MINUTES})

    # The station pays for the run that only picked the cargo up.
    report = call("POST", f"/flights/{flight}/report", {"legs": legs}, copy=1)
    assert len(legs) == LEGS and report["station_minutes"] == 2 * MINUTES
    assert [share["solo_minutes"] for share in report["shares"]] == [2 * MINUTES] * len(lines)


def largest_pull_out(pilot, camps):
    """Each load is another team's, and they fill the leg home. Part of each is left after every leg
    from its pickup on, and the last of those camps is then cleared for nothing."""
    teams = [new_team(f"party {i}") for i in range(LOADS)]
    homes = [camps[i % (STOPS - 1)] for i in range(LOADS)]
    lines = [new_lines(team, camp, 1, 1_000_000, "home")[0] for team, camp in zip(teams, homes)]
    flight = call("POST", "/flights", plan(pilot, camps))["id"]
    loads = fill(flight, lines)
    status, refusal = send("PUT", f"/flights/{flight}", {**plan(pilot, camps), "payload_kg": 99_999})
    assert (status, refusal["code"]) == (409, "too_heavy")

    landings = (camps * 2)[: LEGS - 1] + [STATION]
    legs = []
    for at, site in enumerate(landings):
        aboard = [load for load, camp in zip(loads, homes) if camp in landings[: at + 1]]
        left = [{"load_id": load, "quantity": 2} for load in aboard]
        legs.append({"landed_at": site, "minutes": MINUTES, "left": left})

    # Each team needs both calls at its camp, and nobody needs the last camp.
    report = call("POST", f"/flights/{flight}/report", {"legs": legs})
    assert [share["solo_minutes"] for share in report["shares"]] == [2 * MINUTES] * LOADS
    assert sum(share["minutes"] for share in report["shares"]) == LEGS * MINUTES

    fetch = call("POST", "/flights", plan(pilot, camps))["id"]
    recovery = {"quantity": 2, "from_site_id": camps[-1]}
    fetched = [call("POST", f"/flights/{fetch}/loads", {**recovery, "line_id": line}) for line in lines]
    left = [{"load_id": load["id"], "quantity": 2} for load in fetched]
    legs = [{"landed_at": camps[-1], "minutes": 5}, {"landed_at": STATION, "minutes": 5, "left": left}]
    report = call("POST", f"/flights/{fetch}/report", {"legs": legs}, copy=1)
    assert report["shares"] == [] and report["station_minutes"] == 10

    listed = call("GET", "/cargo?direction=home")["items"]
    assert [(line["id"], line["delivered"]) for line in listed] == [(line, 4) for line in lines[:100]]


def largest_correction(pilot, camps):
    """A line is on many planned flights. The last has the most loads, and 500 kg to spare."""
    team = new_team("weighers")
    [line] = new_lines(team, camps[-1], 1, 1_000_000)
    [other] = new_lines(new_team("neighbors"), camps[-1], 1, 1_000_000)
    for _ in range(LOADS):
        flight = call("POST", "/flights", plan(pilot, camps))["id"]
        call("POST", f"/flights/{flight}/loads", {"line_id": line, "quantity": 1})
    fill(flight, [other] * (LOADS - 1))

    path = f"/teams/{team}/cargo/{line}/weight"
    assert call("PUT", path, {"unit_kg": 500})["booked"] == LOADS
    status, refusal = send("PUT", path, {"unit_kg": 501}, copy=1)
    assert (status, refusal["code"]) == (409, "too_heavy")
    assert call("GET", f"/flights/{flight}/loads")["items"][0]["unit_kg"] == 500


def race(pilot, camp):
    team = new_team("racers")
    [line] = new_lines(team, camp, 1, 5)
    flights = [call("POST", "/flights", plan(pilot, [camp]))["id"] for _ in range(8)]

    def book(i):
        return send("POST", f"/flights/{flights[i]}/loads", {"line_id": line, "quantity": 1}, i % 2)

    def report(job):
        flight, load, copy = job
        out = {"landed_at": camp, "minutes": 10, "left": [{"load_id": load, "quantity": 1}]}
        legs = [out, {"landed_at": STATION, "minutes": 10}]
        return send("POST", f"/flights/{flight}/report", {"legs": legs}, copy)[0]

    with ThreadPoolExecutor(10) as pool:
        booked = list(pool.map(book, range(8)))
        assert sorted(status for status, _ in booked) == [201] * 5 + [409] * 3, booked
        loads = [(flights[i], load["id"]) for i, (status, load) in enumerate(booked) if status == 201]
        statuses = list(pool.map(report, [(*load, copy) for load in loads for copy in (0, 1)]))
        assert sorted(statuses) == [201] * 5 + [409] * 5, statuses

    assert call("GET", f"/teams/{team}")["used_minutes"] == 100
    assert call("GET", f"/teams/{team}/cargo")["items"] == []


def main():
    with serving(copies=2):
        pilot, camps = new_pilot(), new_camps()
        largest_flight(pilot, camps)
        largest_pull_out(pilot, camps)
        largest_correction(pilot, camps)
        race(pilot, camps[0])


main()
