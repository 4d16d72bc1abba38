import keys { KeyChecks }
import tasks
import server/scenarios
import ./ids { station }
import ./samples { depot, far, leg, near, turnback }
import ./scenes {
  Season, bill_of, coordinator, new_flight, new_home_line, new_line, new_load, new_person,
  new_season, post_report, refusal, season_with_detour, tally_of, test_keys, with_server,
}

with scenarios
with Keys, KeyChecks = test_keys()

// Line and load 1 are the ice team's, for the near camp. Number 2 are the rock team's, for the far
// one.
fn shared_flight(season: Season) -> Int {
  flight = new_flight(season.pilot, [near, far])
  expect new_load(flight, new_line(season.ice, near, 6), 4) == 1
  expect new_load(flight, new_line(season.rock, far, 5), 5) == 2
  flight
}

fn smooth_legs() -> List<Leg> {
  [leg(near, 30, [(1, 4)]), leg(far, 45, [(2, 3)]), leg(station, 60)]
}

test "a report delivers what was left, reopens the rest, and divides the bill" {
  with_server(() => {
    season = new_season()
    flight = shared_flight(season)
    expect coordinator().get("/flights/{flight}/report").status() == 404

    report = post_report(season.pilot.client, flight, smooth_legs())
    expect report.int_at("minutes_flown") == 135 and report.int_at("station_minutes") == 0
    expect report.json_at("shares.0") == `{"team_id":1,"solo_minutes":60,"minutes":45}`
    expect report.json_at("shares.1") == `{"team_id":2,"solo_minutes":120,"minutes":90}`
    expect coordinator().get("/flights/{flight}/report").body == report.body
    expect tally_of(1) == "4 delivered, 0 booked, 2 at 1"
    expect tally_of(2) == "3 delivered, 0 booked, 2 at 1"
  })
}

test "cargo that weather leaves at a depot is free, and is delivered only by a later flight" {
  with_server(() => {
    season = new_season()
    pilot = season.pilot.client
    legs = [leg(near, 30, [(1, 4)]), turnback(depot, 80, [(2, 4)]), leg(station, 40, [(2, 1)])]
    first = post_report(pilot, shared_flight(season), legs)
    expect first.int_at("turnback_minutes") == 80 and first.int_at("station_minutes") == 90
    expect first.json_at("shares") == `[{"team_id":1,"solo_minutes":60,"minutes":60}]`
    expect tally_of(2) == "0 delivered, 0 booked, 1 at 1, 4 at {depot.value}"

    flight = new_flight(season.pilot, [depot, far])
    load = new_load(flight, 2, 4, from: depot)
    second =
      post_report(pilot, flight, [leg(depot, 40), leg(far, 25, [(load, 3)]), leg(station, 60)])
    expect second.json_at("shares") == `[{"team_id":2,"solo_minutes":120,"minutes":120}]`
    expect second.int_at("station_minutes") == 5
    expect tally_of(2) == "3 delivered, 0 booked, 1 at 1, 1 at {depot.value}"
  })
}

test "a report that can't be true, or isn't the pilot's, changes nothing" {
  with_server(() => {
    season = new_season()
    (flight, pilot) = (shared_flight(season), season.pilot.client)
    home = leg(station, 30)
    expect refusal(post_report(pilot, flight, [leg(near, 30)])) == "400 not_home"
    expect refusal(post_report(pilot, flight, [leg(SiteId(99), 5), home])) == "400 unknown_site"
    expect refusal(post_report(pilot, flight, [leg(near, 5, [(1, 5)]), home]))
      == "400 more_than_booked"
    twice = [leg(near, 5, [(1, 1), (1, 1)]), home]
    expect refusal(post_report(pilot, flight, twice)) == "400 repeated_load"
    expect post_report(pilot, flight, []).status() == 400
    expect post_report(new_person("quin", "pilot").client, flight, smooth_legs()).status() == 404
    expect post_report(season.ice.leader, flight, smooth_legs()).status() == 403
    expect tally_of(1) == "0 delivered, 4 booked, 2 at 1"
  })
}

test "of two reports and a cancellation at the same time, only one counts" {
  with_server(() => {
    season = new_season()
    flight = shared_flight(season)
    statuses = tasks.map_index(3, i => match i {
      0 => post_report(season.pilot.client, flight, smooth_legs()).status()
      1 => post_report(coordinator(), flight, smooth_legs()).status()
      else => coordinator().post("/flights/{flight}/cancel", "").status()
    })

    expect statuses.count(status => status == 409) == 2
    expect tally_of(1)
      == if statuses.has(201) {
        "4 delivered, 0 booked, 2 at 1"
      } else {
        "0 delivered, 0 booked, 6 at 1"
      }

    expect refusal(coordinator().delete("/flights/{flight}/loads/1")) == "409 not_planned"
  })
}

test "a report that's sent again after a failure counts once" {
  with_server(() => {
    season = new_season()
    (flight, pilot) =
      (shared_flight(season), season.pilot.client.with_header("idempotency-key", "k"))
    _ = simulate(() => post_report(pilot, flight, smooth_legs()))
    expect post_report(pilot, flight, smooth_legs()).status() == 201
    expect tally_of(1) == "4 delivered, 0 booked, 2 at 1"
    expect pilot.get("/flights/{flight}/report").int_at("shares.size") == 2
  })
}

test "a pull-out shares the bill with a flight out, and costs no more with a load each way" {
  also_flies_out = each(false, true)
  with_server(() => {
    season = season_with_detour()
    flight = new_flight(season.pilot, [near, far])
    ice = new_load(flight, new_line(season.ice, near, 1), 1)
    rock = new_load(flight, new_home_line(season.rock, far, 1), 1)
    var legs = [leg(near, 30, [(ice, 1)]), leg(far, 45), leg(station, 60, [(rock, 1)])]
    if also_flies_out {
      legs[1] = leg(far, 45, [(new_load(flight, new_line(season.rock, far, 1), 1), 1)])
    }

    expect season.fly(flight, legs) == "station 0, 1: 45 of 60, 2: 90 of 120"
  })
}

test "a team pays for both flights of cargo that it brings home by way of a depot" {
  with_server(() => {
    season = season_with_detour()
    line = new_home_line(season.rock, far, 4)
    first = new_flight(season.pilot, [far, depot])
    staged = new_load(first, line, 4, far, to: depot)
    expect season.fly(first, [leg(far, 60), leg(depot, 90, [(staged, 4)]), leg(station, 70)])
      == "station 0, 2: 220 of 220"
    expect tally_of(line) == "0 delivered, 0 booked, 4 at {depot.value}"

    second = new_flight(season.pilot, [depot])
    load = new_load(second, line, 4, from: depot)
    expect season.fly(second, [leg(depot, 70), leg(station, 70, [(load, 4)])])
      == "station 0, 2: 140 of 140"
    expect tally_of(line) == "4 delivered, 0 booked"
  })
}

test "a report's reply lists what was left as it was sent, and reading it back lists that by load" {
  with_server(() => {
    season = season_with_detour()
    flight = new_flight(season.pilot, [near])
    ice = new_load(flight, new_line(season.ice, near, 2), 2)
    rock = new_load(flight, new_line(season.rock, near, 3), 3)
    legs = [leg(near, 30, [(rock, 3), (ice, 2)]), leg(station, 30)]
    sent = post_report(season.pilot.client, flight, legs)
    expect bill_of(sent) == "station 0, 1: 30 of 60, 2: 30 of 60"
    expect sent.json_at("legs.0.left") == `[{"load_id":2,"quantity":3},{"load_id":1,"quantity":2}]`
    expect season.pilot.client.get("/flights/{flight}/report").json_at("legs.0.left")
      == `[{"load_id":1,"quantity":2},{"load_id":2,"quantity":3}]`
  })
}

test "a report has up to 60 legs of 1 to 1,440 minutes, in up to 1 MiB" {
  with_server(() => {
    season = season_with_detour()
    (flight, pilot) = (shared_flight(season), season.pilot.client)
    path = "/flights/{flight}/report"
    expect post_report(pilot, flight, List.filled(61, turnback(station, 1))).status() == 400
    for minutes in [0, 1441] {
      body = "\{\"legs\":[\{\"landed_at\":1,\"minutes\":{minutes},\"turned_back\":true}]}"
      expect pilot.post(path, body).status() == 400
    }

    expect refusal(post_report(pilot, flight, [leg(station, 30)])) == "400 went_nowhere"
    padded = json.object().put("legs", smooth_legs()).finish() + " ".repeat(1 << 20)
    expect pilot.post(path, padded).status() == 413
    expect pilot.get("/flights/{flight}").text_at("status") == "planned"

    longest = post_report(pilot, flight, List.filled(60, turnback(station, 1440)))
    expect longest.status() == 201 and bill_of(longest) == "station 86400"
  })
}
