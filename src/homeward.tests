// Requests that bring people and cargo home from a camp, and what their teams pay.
import keys { KeyChecks }
import tasks
import server/scenarios { Reply }
import ./cargo { Count }
import ./ids { SiteId, station }
import ./samples { FieldSite, depot, far, leg, mend_legs, near, turnback }
import ./scenes {
  Season, coordinator, flight_body, new_flight, new_home_line, new_line, new_load, post_load,
  post_report, post_request, put_quantity, refusal, season_with_detour, set_allowance, tally_of,
  test_keys, with_server,
}
import ./trip { Leg }

with scenarios
with Keys, KeyChecks = test_keys()

test "a homeward line starts and grows at its camp, and is listed by its direction" {
  with_server(() => {
    season = season_with_detour()
    rock = season.rock
    (out, home) = (new_line(rock, far, 1), new_home_line(rock, far, 4, "people"))
    expect tally_of(home) == "0 delivered, 0 booked, 4 at {far.value}"
    expect put_quantity(rock, home, 6).json_at("waiting") == `[{"site_id":3,"quantity":6}]`
    expect post_request(rock, far, 1, direction: "back").status() == 400
    expect refusal(post_request(rock, depot, 1, direction: "home")) == "400 not_a_camp"

    for path in ["/cargo", "/teams/{rock.id}/cargo"] {
      expect coordinator().get(path).int_at("items.size") == 2
      expect coordinator().get("{path}?direction=back").status() == 400
      for (direction, line) in [("out", out), ("home", home)] {
        listed = coordinator().get("{path}?direction={direction}")
        expect listed.int_at("items.size") == 1 and listed.int_at("items.0.id") == line
        expect listed.text_at("items.0.direction") == direction
      }
    }
  })
}

test "a homeward load goes from its camp to the station, or to a depot, and never to a camp" {
  with_server(() => {
    season = season_with_detour()
    (rock, line) = (season.rock, new_home_line(season.rock, far, 4))
    flight = new_flight(season.pilot, [far, near, depot])
    for camp in [near, far] {
      expect refusal(post_load(flight, line, 4, far, to: camp)) == "400 wrong_destination"
    }

    expect refusal(post_load(flight, line, 4, from: station)) == "400 wrong_destination"
    expect refusal(post_load(flight, line, 4, from: depot)) == "409 not_enough_open"
    expect refusal(post_load(new_flight(season.pilot, [near]), line, 4)) == "409 off_route"

    // Only the destination may be null.
    path = "/flights/{flight}/loads"
    expect coordinator().post(path, `{"line_id":1,"quantity":3,"from_site_id":null}`).status()
      == 400
    load = coordinator().post(path, `{"line_id":1,"quantity":3,"to_site_id":null}`)
    expect load.int_at("from_site_id") == far.value and load.int_at("to_site_id") == 1
    expect load.text_at("direction") == "home"
    expect post_load(flight, line, 1, far, to: depot).status() == 201
    expect post_load(flight, new_line(rock, near, 1), 1).text_at("direction") == "out"

    bookings = rock.leader.get("/teams/{rock.id}/bookings")
    expect [0, 1, 2].map(at => bookings.text_at("items.{at}.direction")) == ["home", "home", "out"]
    expect coordinator().post("/flights/{flight}/cancel", "").status() == 204
    expect tally_of(line) == "0 delivered, 0 booked, 4 at {far.value}"
  })
}

test "the leg home has the room that the last stop frees, and no more" {
  with_server(() => {
    season = season_with_detour()
    (rock, route) = (season.rock, [near, far])
    flight = new_flight(season.pilot, route, seats: 4)
    out = new_line(rock, far, 4, "people", unit_kg: 90)
    expect post_load(flight, out, 4).status() == 201
    expect refusal(post_load(flight, new_home_line(rock, near, 1, "people", 90), 1))
      == "409 too_few_seats"

    expect post_load(flight, new_home_line(rock, far, 4, "people", 90), 4).status() == 201
    expect post_load(flight, new_home_line(rock, far, 1, "samples", 640), 1).status() == 201
    expect refusal(post_load(flight, new_home_line(rock, far, 1, "waste", 1), 1)) == "409 too_heavy"
    lighter = flight_body(season.pilot, route, payload_kg: 999, seats: 4)
    expect refusal(coordinator().put("/flights/{flight}", lighter)) == "409 too_heavy"
  })
}

test "bookings at the same time can't share the room on the leg home" {
  with_server(() => {
    season = season_with_detour()
    camps = [near, far, far]
    (flight, lines) =
      (new_flight(season.pilot, camps[..2]), camps.map(camp => new_home_line(season.rock, camp, 6)))
    expect tasks.map_index(3, i => post_load(flight, lines[i], 6).status()).sorted()
      == [201, 409, 409]
  })
}

test "a party with no hours left comes home, and its team pays for the trip" {
  with_server(() => {
    season = season_with_detour()
    rock = season.rock
    set_allowance(rock, 0)
    line = new_home_line(rock, far, 4, "people")
    flight = new_flight(season.pilot, [far], seats: 4)
    load = new_load(flight, line, 4)
    expect season.fly(flight, [leg(far, 60), leg(station, 60, [(load, 3)])])
      == "station 0, 2: 120 of 120"
    expect tally_of(line) == "3 delivered, 0 booked, 1 at {far.value}"
    expect rock.leader.get("/teams/{rock.id}").int_at("remaining_minutes") == -120

    expect refusal(put_quantity(rock, line, 2)) == "409 not_enough_open"
    expect put_quantity(rock, line, 3).int_at("remaining") == 0
  })
}

test "a pull-out shares the bill with a flight out, and costs no more with a load each way" {
  also_flies_out = each(false, true)
  with_server(() => {
    season = season_with_detour()
    flight = new_flight(season.pilot, [near, far])
    ice = new_load(flight, new_line(season.ice, near, 1), 1)
    rock = new_load(flight, new_home_line(season.rock, far, 1), 1)
    var legs = [leg(near, 30, [(ice, 1)]), leg(far, 45), leg(station, 60, [(rock, 1)])]
    if also_flies_out {
      legs[1] = leg(far, 45, [(new_load(flight, new_line(season.rock, far, 1), 1), 1)])
    }

    expect season.fly(flight, legs) == "station 0, 1: 45 of 60, 2: 90 of 120"
  })
}

test "a team pays for both flights of cargo that it brings home by way of a depot" {
  with_server(() => {
    season = season_with_detour()
    line = new_home_line(season.rock, far, 4)
    first = new_flight(season.pilot, [far, depot])
    staged = new_load(first, line, 4, far, to: depot)
    expect season.fly(first, [leg(far, 60), leg(depot, 90, [(staged, 4)]), leg(station, 70)])
      == "station 0, 2: 220 of 220"
    expect tally_of(line) == "0 delivered, 0 booked, 4 at {depot.value}"

    second = new_flight(season.pilot, [depot])
    load = new_load(second, line, 4, from: depot)
    expect season.fly(second, [leg(depot, 70), leg(station, 70, [(load, 4)])])
      == "station 0, 2: 140 of 140"
    expect tally_of(line) == "4 delivered, 0 booked"
  })
}

// Four of the rock team's people leave the far camp, and weather leaves them at the near one.
fn strand_party(season: Season) -> Int {
  line = new_home_line(season.rock, far, 4, "people")
  flight = new_flight(season.pilot, [far], seats: 4)
  load = new_load(flight, line, 4)
  legs = [leg(far, 60), turnback(near, 70, [(load, 4)]), leg(station, 30)]
  expect season.fly(flight, legs) == "station 70, 2: 90 of 120"
  expect tally_of(line) == "0 delivered, 0 booked, 4 at {near.value}"
  line
}

test "a team pays for the flight that strands its party, and not for the one that fetches it" {
  with_server(() => {
    season = season_with_detour()
    (line, flight) = (strand_party(season), new_flight(season.pilot, [near], seats: 4))
    load = new_load(flight, line, 4, from: near)
    expect season.fly(flight, [leg(near, 30), leg(station, 30, [(load, 4)])]) == "station 60"
    expect tally_of(line) == "4 delivered, 0 booked"
  })
}

// The fetch of a stranded party turns back to the far camp, and leaves `quantity` of them there.
fn take_back_to_camp(season: Season, line: Int, quantity: Count) {
  fetch = new_flight(season.pilot, [near], seats: 4)
  load = new_load(fetch, line, 4, from: near)
  expect season.fly(fetch, [leg(near, 30), turnback(far, 70, [(load, quantity)]), leg(station, 60)])
    == "station 160"
}

fn bring_home(season: Season, line: Int, quantity: Count) -> Text {
  flight = new_flight(season.pilot, [far], seats: 4)
  load = new_load(flight, line, quantity)
  season.fly(flight, [leg(far, 60), leg(station, 60, [(load, quantity)])])
}

test "a party that weather takes back to its camp comes home free, and its line can't grow" {
  with_server(() => {
    season = season_with_detour()
    (rock, line) = (season.rock, strand_party(season))
    take_back_to_camp(season, line, 4)
    expect refusal(put_quantity(rock, line, 5)) == "409 line_is_stranded"
    expect put_quantity(rock, line, 4).status() == 200

    expect bring_home(season, line, 4) == "station 120"
    expect tally_of(line) == "4 delivered, 0 booked"
    expect rock.leader.get("/teams/{rock.id}").int_at("used_minutes") == 90
  })
}

test "a line can grow until it's stranded at its own camp, and after that it can only shrink" {
  with_server(() => {
    season = season_with_detour()
    (rock, line) = (season.rock, strand_party(season))
    other = new_home_line(rock, far, 1)
    expect put_quantity(rock, line, 7).status() == 200
    expect bring_home(season, line, 1) == "station 0, 2: 120 of 120"

    take_back_to_camp(season, line, 1)
    expect put_quantity(rock, line, 6).status() == 200
    expect refusal(put_quantity(rock, line, 7, coordinator())) == "409 line_is_stranded"
    expect tally_of(line) == "1 delivered, 0 booked, 3 at {near.value}, 2 at {far.value}"

    // The rest of the line is free too, and no other line is.
    expect bring_home(season, line, 2) == "station 120"
    expect refusal(put_quantity(rock, line, 7)) == "409 line_is_stranded"
    expect put_quantity(rock, other, 2).status() == 200
    expect bring_home(season, other, 2) == "station 0, 2: 120 of 120"
  })
}

test "a party that's put back at its camp isn't delivered, and costs nothing yet" {
  with_server(() => {
    season = season_with_detour()
    line = new_home_line(season.rock, far, 4, "people")
    first = new_flight(season.pilot, [far], seats: 4)
    tried = new_load(first, line, 4)
    never_there = [turnback(station, 20, [(tried, 4)])]
    expect refusal(post_report(season.pilot.client, first, never_there)) == "400 not_picked_up"
    expect season.fly(first, [leg(far, 60), turnback(far, 40, [(tried, 4)]), leg(station, 60)])
      == "station 160"
    expect tally_of(line) == "0 delivered, 0 booked, 4 at {far.value}"

    second = new_flight(season.pilot, [far], seats: 4)
    load = new_load(second, line, 4)
    expect season.fly(second, [leg(far, 60), leg(station, 60, [(load, 4)])])
      == "station 0, 2: 120 of 120"
  })
}

test "a turnback to the station delivers homeward cargo, and the trip alone goes straight on" {
  with_server(() => {
    season = season_with_detour()
    flight = new_flight(season.pilot, [near, far])
    home = new_load(flight, new_home_line(season.ice, near, 1), 1)
    out = new_load(flight, new_line(season.ice, far, 1), 1)
    legs = [
      leg(near, 30),
      turnback(station, 80, [(home, 1)]),
      leg(far, 60, [(out, 1)]),
      leg(station, 60),
    ]
    expect season.fly(flight, legs) == "station 95, 1: 135 of 135"
    for line in [1, 2] { expect tally_of(line) == "1 delivered, 0 booked" }
  })
}

data Mishap { left_at: FieldSite, was_weather: Bool }

test "a team pays for one flight of a pull-out, wherever its party is left on the way" (
  mishaps: [Mishap; 4],
) {
  set_time_limit(2m)
  with_server(() => {
    season = season_with_detour()
    (rock, line) = (season.rock, new_home_line(season.rock, far, 2, "people"))
    var here = far
    for mishap in mishaps {
      (flight, refuge) = (new_flight(season.pilot, [here]), SiteId(mishap.left_at))
      onward = leg(refuge, 70, [(new_load(flight, line, 2, here), 2)])
      diverted = Leg { ..onward, turned_back: mishap.was_weather }
      _ = season.fly(flight, mend_legs([leg(here, 60), diverted, leg(station, 60)]))
      here = refuge
    }

    flight = new_flight(season.pilot, [here])
    load = new_load(flight, line, 2, here)
    _ = season.fly(flight, [leg(here, 60), leg(station, 60, [(load, 2)])])
    expect tally_of(line) == "2 delivered, 0 booked"
    expect rock.leader.get("/teams/{rock.id}/charges").int_at("items.size") == 1
    expect rock.leader.get("/teams/{rock.id}").int_at("used_minutes") <= 120
  })
}
