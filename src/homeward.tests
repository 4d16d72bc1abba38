// Requests that bring people and cargo home from a camp, and what their teams pay.
import json
import keys { KeyChecks }
import tasks
import server/scenarios { Reply }
import ./ids { station }
import ./samples { depot, far, leg, near, turnback }
import ./scenes {
  Season, Team, bill_of, post_report, set_allowance, coordinator, flight_body, new_flight,
  new_home_line, new_line, post_load, post_request, refusal, season_with_detour, tally_of,
  test_keys, with_server,
}
import ./trip { Leg }

with scenarios
with Keys, KeyChecks = test_keys()

// Names neither site, so the load goes the whole way.
fn book(flight: Int, line: Int, quantity: Int) -> Reply {
  body = json.object().put("line_id", line).put("quantity", quantity)
  coordinator().post("/flights/{flight}/loads", body.finish())
}

fn set_quantity(team: Team, line: Int, quantity: Int) -> Reply {
  body = json.object().put("quantity", quantity).finish()
  team.leader.put("/teams/{team.id}/cargo/{line}/quantity", body)
}

fn fly(season: Season, flight: Int, legs: [Leg]) -> Text {
  bill_of(post_report(season.pilot.client, flight, legs))
}

test "a homeward line starts and grows at its camp, and is listed by its direction" {
  with_server(() => {
    season = season_with_detour()
    rock = season.rock
    (out, home) = (new_line(rock, season.far, 1), new_home_line(rock, season.far, 4, "people"))
    expect tally_of(home) == "0 delivered, 0 booked, 4 at {season.far}"
    expect set_quantity(rock, home, 6).json_at("waiting") == `[{"site_id":3,"quantity":6}]`
    expect post_request(rock, season.far, 1, direction: "back").status() == 400
    expect refusal(post_request(rock, season.depot, 1, direction: "home")) == "400 not_a_camp"

    for path in ["/cargo", "/teams/{rock.id}/cargo"] {
      expect coordinator().get(path).int_at("items.size") == 2
      expect coordinator().get("{path}?direction=back").status() == 400
      for (direction, line) in [("out", out), ("home", home)] {
        listed = coordinator().get("{path}?direction={direction}")
        expect listed.int_at("items.size") == 1 and listed.int_at("items.0.id") == line
        expect listed.text_at("items.0.direction") == direction
      }
    }
  })
}

test "a homeward load goes from its camp to the station, or to a depot, and never to a camp" {
  with_server(() => {
    season = season_with_detour()
    (rock, line) = (season.rock, new_home_line(season.rock, season.far, 4))
    flight = new_flight(season.pilot, [season.far, season.near, season.depot])
    for camp in [season.near, season.far] {
      expect refusal(post_load(flight, line, 4, season.far, to: camp)) == "400 wrong_destination"
    }

    expect refusal(post_load(flight, line, 4, from: 1)) == "400 wrong_destination"
    expect refusal(post_load(flight, line, 4, from: season.depot)) == "409 not_enough_open"
    expect refusal(book(new_flight(season.pilot, [season.near]), line, 4)) == "409 off_route"

    // Only the destination may be null.
    path = "/flights/{flight}/loads"
    expect coordinator().post(path, `{"line_id":1,"quantity":3,"from_site_id":null}`).status()
      == 400
    load = coordinator().post(path, `{"line_id":1,"quantity":3,"to_site_id":null}`)
    expect load.int_at("from_site_id") == season.far and load.int_at("to_site_id") == 1
    expect load.text_at("direction") == "home"
    expect post_load(flight, line, 1, season.far, to: season.depot).status() == 201
    expect book(flight, new_line(rock, season.near, 1), 1).text_at("direction") == "out"

    bookings = rock.leader.get("/teams/{rock.id}/bookings")
    expect [0, 1, 2].map(at => bookings.text_at("items.{at}.direction")) == ["home", "home", "out"]
    expect coordinator().post("/flights/{flight}/cancel", "").status() == 204
    expect tally_of(line) == "0 delivered, 0 booked, 4 at {season.far}"
  })
}

test "the leg home has the room that the last stop frees, and no more" {
  with_server(() => {
    season = season_with_detour()
    (rock, route) = (season.rock, [season.near, season.far])
    flight = new_flight(season.pilot, route, seats: 4)
    out = post_request(rock, season.far, 4, "people", unit_kg: 90).int_at("lines.0.id")
    expect book(flight, out, 4).status() == 201
    expect refusal(book(flight, new_home_line(rock, season.near, 1, "people", 90), 1))
      == "409 too_few_seats"

    expect book(flight, new_home_line(rock, season.far, 4, "people", 90), 4).status() == 201
    expect book(flight, new_home_line(rock, season.far, 1, "samples", 640), 1).status() == 201
    expect refusal(book(flight, new_home_line(rock, season.far, 1, "waste", 1), 1))
      == "409 too_heavy"
    lighter = flight_body(season.pilot, route, payload_kg: 999, seats: 4)
    expect refusal(coordinator().put("/flights/{flight}", lighter)) == "409 too_heavy"
  })
}

test "bookings at the same time can't share the room on the leg home" {
  with_server(() => {
    season = season_with_detour()
    camps = [season.near, season.far, season.far]
    (flight, lines) =
      (new_flight(season.pilot, camps[..2]), camps.map(camp => new_home_line(season.rock, camp, 6)))
    expect tasks.map_index(3, i => book(flight, lines[i], 6).status()).sorted() == [201, 409, 409]
  })
}

test "a party with no hours left comes home, and its team pays for the trip" {
  with_server(() => {
    season = season_with_detour()
    rock = season.rock
    set_allowance(rock, 0)
    line = new_home_line(rock, season.far, 4, "people")
    flight = new_flight(season.pilot, [season.far], seats: 4)
    load = book(flight, line, 4).int_at("id")
    expect fly(season, flight, [leg(far, 60), leg(station, 60, [(load, 3)])])
      == "station 0, 2: 120 of 120"
    expect tally_of(line) == "3 delivered, 0 booked, 1 at {season.far}"
    expect rock.leader.get("/teams/{rock.id}").int_at("remaining_minutes") == -120

    expect refusal(set_quantity(rock, line, 2)) == "409 not_enough_open"
    expect set_quantity(rock, line, 3).int_at("remaining") == 0
  })
}

test "a pull-out shares the bill with a flight out, and costs no more with a load each way" {
  also_flies_out = each(false, true)
  with_server(() => {
    season = season_with_detour()
    flight = new_flight(season.pilot, [season.near, season.far])
    ice = book(flight, new_line(season.ice, season.near, 1), 1).int_at("id")
    rock = book(flight, new_home_line(season.rock, season.far, 1), 1).int_at("id")
    var legs = [leg(near, 30, [(ice, 1)]), leg(far, 45), leg(station, 60, [(rock, 1)])]
    if also_flies_out {
      legs[1] =
        leg(far, 45, [(book(flight, new_line(season.rock, season.far, 1), 1).int_at("id"), 1)])
    }

    expect fly(season, flight, legs) == "station 0, 1: 45 of 60, 2: 90 of 120"
  })
}

test "a team pays for both flights of cargo that it brings home by way of a depot" {
  with_server(() => {
    season = season_with_detour()
    line = new_home_line(season.rock, season.far, 4)
    first = new_flight(season.pilot, [season.far, season.depot])
    staged = post_load(first, line, 4, season.far, to: season.depot).int_at("id")
    expect fly(season, first, [leg(far, 60), leg(depot, 90, [(staged, 4)]), leg(station, 70)])
      == "station 0, 2: 220 of 220"
    expect tally_of(line) == "0 delivered, 0 booked, 4 at {season.depot}"

    second = new_flight(season.pilot, [season.depot])
    load = post_load(second, line, 4, from: season.depot).int_at("id")
    expect fly(season, second, [leg(depot, 70), leg(station, 70, [(load, 4)])])
      == "station 0, 2: 140 of 140"
    expect tally_of(line) == "4 delivered, 0 booked"
  })
}

// Four of the rock team's people leave the far camp, and weather leaves them at the near one.
fn strand_party(season: Season) -> Int {
  line = new_home_line(season.rock, season.far, 4, "people")
  flight = new_flight(season.pilot, [season.far], seats: 4)
  load = book(flight, line, 4).int_at("id")
  legs = [leg(far, 60), turnback(near, 70, [(load, 4)]), leg(station, 30)]
  expect fly(season, flight, legs) == "station 70, 2: 90 of 120"
  expect tally_of(line) == "0 delivered, 0 booked, 4 at {season.near}"
  line
}

test "a team pays for the flight that strands its party, and not for the one that fetches it" {
  with_server(() => {
    season = season_with_detour()
    (line, flight) = (strand_party(season), new_flight(season.pilot, [season.near], seats: 4))
    load = post_load(flight, line, 4, from: season.near).int_at("id")
    expect fly(season, flight, [leg(near, 30), leg(station, 30, [(load, 4)])]) == "station 60"
    expect tally_of(line) == "4 delivered, 0 booked"
  })
}

test "a line is never stranded at its own camp, even if it's taken back there from the way home" {
  with_server(() => {
    season = season_with_detour()
    (line, fetch) = (strand_party(season), new_flight(season.pilot, [season.near], seats: 4))
    fetched = post_load(fetch, line, 4, from: season.near).int_at("id")
    expect fly(season, fetch, [leg(near, 30), turnback(far, 50, [(fetched, 4)]), leg(station, 60)])
      == "station 140"

    flight = new_flight(season.pilot, [season.far], seats: 4)
    load = book(flight, line, 4).int_at("id")
    expect fly(season, flight, [leg(far, 60), leg(station, 60, [(load, 4)])])
      == "station 0, 2: 120 of 120"
  })
}

test "a party that's put back at its camp isn't delivered, and costs nothing yet" {
  with_server(() => {
    season = season_with_detour()
    line = new_home_line(season.rock, season.far, 4, "people")
    first = new_flight(season.pilot, [season.far], seats: 4)
    tried = book(first, line, 4).int_at("id")
    never_there = [turnback(station, 20, [(tried, 4)])]
    expect refusal(post_report(season.pilot.client, first, never_there)) == "400 not_picked_up"
    expect fly(season, first, [leg(far, 60), turnback(far, 40, [(tried, 4)]), leg(station, 60)])
      == "station 160"
    expect tally_of(line) == "0 delivered, 0 booked, 4 at {season.far}"

    second = new_flight(season.pilot, [season.far], seats: 4)
    load = book(second, line, 4).int_at("id")
    expect fly(season, second, [leg(far, 60), leg(station, 60, [(load, 4)])])
      == "station 0, 2: 120 of 120"
  })
}

test "a turnback to the station delivers homeward cargo, and the trip alone goes straight on" {
  with_server(() => {
    season = season_with_detour()
    flight = new_flight(season.pilot, [season.near, season.far])
    home = book(flight, new_home_line(season.ice, season.near, 1), 1).int_at("id")
    out = book(flight, new_line(season.ice, season.far, 1), 1).int_at("id")
    legs = [
      leg(near, 30),
      turnback(station, 80, [(home, 1)]),
      leg(far, 60, [(out, 1)]),
      leg(station, 60),
    ]
    expect fly(season, flight, legs) == "station 95, 1: 135 of 135"
    for line in [1, 2] { expect tally_of(line) == "1 delivered, 0 booked" }
  })
}
