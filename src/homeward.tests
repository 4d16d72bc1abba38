// Requests that bring people and cargo home from a camp, and what their teams pay.
import keys { KeyChecks }
import tasks
import server/scenarios { Reply }
import ./ids { SiteId, station }
import ./samples { depot, far, leg, near, turnback }
import ./scenes {
  coordinator, flight_body, new_flight, new_home_line, new_line, new_load, post_load, post_request,
  put_quantity, refusal, season_with_detour, set_allowance, tally_of, test_keys, with_server,
}

with scenarios
with Keys, KeyChecks = test_keys()

test "a homeward line starts and grows at its camp, and is listed by its direction" {
  with_server(() => {
    season = season_with_detour()
    rock = season.rock
    (out, home) = (new_line(rock, far, 1), new_home_line(rock, far, 4, "people"))
    expect tally_of(home) == "0 delivered, 0 booked, 4 at {far.value}"
    expect put_quantity(rock, home, 6).json_at("waiting") == `[{"site_id":3,"quantity":6}]`
    expect post_request(rock, far, 1, direction: "back").status() == 400
    expect refusal(post_request(rock, depot, 1, direction: "home")) == "400 not_a_camp"

    for path in ["/cargo", "/teams/{rock.id}/cargo"] {
      expect coordinator().get(path).int_at("items.size") == 2
      expect coordinator().get("{path}?direction=back").status() == 400
      for (direction, line) in [("out", out), ("home", home)] {
        listed = coordinator().get("{path}?direction={direction}")
        expect listed.int_at("items.size") == 1 and listed.int_at("items.0.id") == line
        expect listed.text_at("items.0.direction") == direction
      }
    }
  })
}

test "a homeward load goes from its camp to the station, or to a depot, and never to a camp" {
  with_server(() => {
    season = season_with_detour()
    (rock, line) = (season.rock, new_home_line(season.rock, far, 4))
    flight = new_flight(season.pilot, [far, near, depot])
    for camp in [near, far] {
      expect refusal(post_load(flight, line, 4, far, to: camp)) == "400 wrong_destination"
    }

    expect refusal(post_load(flight, line, 4, from: station)) == "400 wrong_destination"
    expect refusal(post_load(flight, line, 4, from: depot)) == "409 not_enough_open"
    expect refusal(post_load(new_flight(season.pilot, [near]), line, 4)) == "409 off_route"

    // Only the destination may be null.
    path = "/flights/{flight}/loads"
    expect coordinator().post(path, `{"line_id":1,"quantity":3,"from_site_id":null}`).status()
      == 400
    load = coordinator().post(path, `{"line_id":1,"quantity":3,"to_site_id":null}`)
    expect load.int_at("from_site_id") == far.value and load.int_at("to_site_id") == 1
    expect load.text_at("direction") == "home"
    expect post_load(flight, line, 1, far, to: depot).status() == 201
    expect post_load(flight, new_line(rock, near, 1), 1).text_at("direction") == "out"

    bookings = rock.leader.get("/teams/{rock.id}/bookings")
    expect [0, 1, 2].map(at => bookings.text_at("items.{at}.direction")) == ["home", "home", "out"]
    expect coordinator().post("/flights/{flight}/cancel", "").status() == 204
    expect tally_of(line) == "0 delivered, 0 booked, 4 at {far.value}"
  })
}

test "the leg home has the room that the last stop frees, and no more" {
  with_server(() => {
    season = season_with_detour()
    (rock, route) = (season.rock, [near, far])
    flight = new_flight(season.pilot, route, seats: 4)
    out = new_line(rock, far, 4, "people", unit_kg: 90)
    expect post_load(flight, out, 4).status() == 201
    expect refusal(post_load(flight, new_home_line(rock, near, 1, "people", 90), 1))
      == "409 too_few_seats"

    expect post_load(flight, new_home_line(rock, far, 4, "people", 90), 4).status() == 201
    expect post_load(flight, new_home_line(rock, far, 1, "samples", 640), 1).status() == 201
    expect refusal(post_load(flight, new_home_line(rock, far, 1, "waste", 1), 1)) == "409 too_heavy"
    lighter = flight_body(season.pilot, route, payload_kg: 999, seats: 4)
    expect refusal(coordinator().put("/flights/{flight}", lighter)) == "409 too_heavy"
  })
}

test "bookings at the same time can't share the room on the leg home" {
  with_server(() => {
    season = season_with_detour()
    camps = [near, far, far]
    (flight, lines) =
      (new_flight(season.pilot, camps[..2]), camps.map(camp => new_home_line(season.rock, camp, 6)))
    expect tasks.map_index(3, i => post_load(flight, lines[i], 6).status()).sorted()
      == [201, 409, 409]
  })
}

test "a party with no hours left comes home, and its team pays for the trip" {
  with_server(() => {
    season = season_with_detour()
    rock = season.rock
    set_allowance(rock, 0)
    line = new_home_line(rock, far, 4, "people")
    flight = new_flight(season.pilot, [far], seats: 4)
    load = new_load(flight, line, 4)
    expect season.fly(flight, [leg(far, 60), leg(station, 60, [(load, 3)])])
      == "station 0, 2: 120 of 120"
    expect tally_of(line) == "3 delivered, 0 booked, 1 at {far.value}"
    expect rock.leader.get("/teams/{rock.id}").int_at("remaining_minutes") == -120

    expect refusal(put_quantity(rock, line, 2)) == "409 not_enough_open"
    expect put_quantity(rock, line, 3).int_at("remaining") == 0
  })
}

test "a pull-out shares the bill with a flight out, and costs no more with a load each way" {
  also_flies_out = each(false, true)
  with_server(() => {
    season = season_with_detour()
    flight = new_flight(season.pilot, [near, far])
    ice = new_load(flight, new_line(season.ice, near, 1), 1)
    rock = new_load(flight, new_home_line(season.rock, far, 1), 1)
    var legs = [leg(near, 30, [(ice, 1)]), leg(far, 45), leg(station, 60, [(rock, 1)])]
    if also_flies_out {
      legs[1] = leg(far, 45, [(new_load(flight, new_line(season.rock, far, 1), 1), 1)])
    }

    expect season.fly(flight, legs) == "station 0, 1: 45 of 60, 2: 90 of 120"
  })
}

test "a team pays for both flights of cargo that it brings home by way of a depot" {
  with_server(() => {
    season = season_with_detour()
    line = new_home_line(season.rock, far, 4)
    first = new_flight(season.pilot, [far, depot])
    staged = new_load(first, line, 4, far, to: depot)
    expect season.fly(first, [leg(far, 60), leg(depot, 90, [(staged, 4)]), leg(station, 70)])
      == "station 0, 2: 220 of 220"
    expect tally_of(line) == "0 delivered, 0 booked, 4 at {depot.value}"

    second = new_flight(season.pilot, [depot])
    load = new_load(second, line, 4, from: depot)
    expect season.fly(second, [leg(depot, 70), leg(station, 70, [(load, 4)])])
      == "station 0, 2: 140 of 140"
    expect tally_of(line) == "4 delivered, 0 booked"
  })
}

test "a turnback to the station delivers homeward cargo, and the trip alone goes straight on" {
  with_server(() => {
    season = season_with_detour()
    flight = new_flight(season.pilot, [near, far])
    home = new_load(flight, new_home_line(season.ice, near, 1), 1)
    out = new_load(flight, new_line(season.ice, far, 1), 1)
    legs = [
      leg(near, 30),
      turnback(station, 80, [(home, 1)]),
      leg(far, 60, [(out, 1)]),
      leg(station, 60),
    ]
    expect season.fly(flight, legs) == "station 95, 1: 135 of 135"
    for line in [1, 2] { expect tally_of(line) == "1 delivered, 0 booked" }
  })
}
