import keys { KeyChecks }
import tasks
import server/scenarios
import ./samples { depot, far, near }
import ./scenes {
  coordinator, flight_body, new_flight, new_home_line, new_line, new_load, new_season, post_load,
  put_quantity, refusal, season_with_detour, set_allowance, tally_of, test_keys, with_server,
}

with scenarios
with Keys, KeyChecks = test_keys()

test "a line is split across flights, and reopens when a load or a flight is dropped" {
  with_server(() => {
    season = new_season()
    (ice, line) = (season.ice, new_line(season.ice, near, 12))
    (first, second) = (new_flight(season.pilot, [near]), new_flight(season.pilot, [near]))
    load = new_load(first, line, 7)
    expect refusal(post_load(second, line, 6)) == "409 not_enough_open"
    expect post_load(second, line, 4).status() == 201
    expect tally_of(line) == "0 delivered, 11 booked, 1 at 1"
    expect season.pilot.client.get("/flights/{first}/loads").int_at("items.0.quantity") == 7

    shrunk = put_quantity(ice, line, 10)
    expect refusal(shrunk) == "409 not_enough_open"

    expect coordinator().delete("/flights/{second}/loads/{load}").status() == 404
    expect coordinator().delete("/flights/{first}/loads/{load}").status() == 204
    expect tally_of(line) == "0 delivered, 4 booked, 8 at 1"
    expect ice.leader.get("/teams/{ice.id}/bookings").int_at("items.0.flight_id") == second
    expect season.rock.leader.get("/teams/{season.rock.id}/bookings").int_at("items.size") == 0

    expect coordinator().post("/flights/{second}/cancel", "").status() == 204
    expect tally_of(line) == "0 delivered, 0 booked, 12 at 1"
    expect ice.leader.get("/teams/{ice.id}/bookings").int_at("items.size") == 0
    expect refusal(post_load(second, line, 1)) == "409 not_planned"
  })
}

test "a load that doesn't fit is refused, and books nothing" {
  with_server(() => {
    season = new_season()
    fuel = new_line(season.ice, near, 20)
    people = new_line(season.rock, near, 3, "people")
    flight = new_flight(season.pilot, [near, far])
    expect refusal(post_load(flight, fuel, 11)) == "409 too_heavy"
    expect refusal(post_load(flight, people, 3)) == "409 too_few_seats"
    expect refusal(post_load(flight, fuel, 1, to: depot)) == "409 off_route"
    expect refusal(post_load(flight, fuel, 1, to: far)) == "400 wrong_destination"
    expect refusal(post_load(flight, fuel, 1, from: far)) == "409 not_enough_open"
    expect refusal(post_load(flight, 99, 1)) == "400 unknown_line"
    expect tally_of(fuel) == "0 delivered, 0 booked, 20 at 1"
    expect coordinator().get("/flights/{flight}/loads").int_at("items.size") == 0
  })
}

test "samples and waste count toward the payload, and take no seats" {
  kind = each("samples", "waste")
  with_server(() => {
    season = new_season()
    (line, flight) = (new_line(season.ice, near, 11, kind), new_flight(season.pilot, [near]))
    expect post_load(flight, line, 10).text_at("kind") == kind
    expect refusal(post_load(flight, line, 1)) == "409 too_heavy"
  })
}

test "a changed plan still has to fit its loads" {
  with_server(() => {
    season = new_season()
    flight = new_flight(season.pilot, [near])
    expect post_load(flight, new_line(season.ice, near, 5), 5).status() == 201
    for (body, expected) in [
      (flight_body(season.pilot, [far]), "409 off_route"),
      (flight_body(season.pilot, [near], payload_kg: 499), "409 too_heavy"),
    ] {
      expect refusal(coordinator().put("/flights/{flight}", body)) == expected
    }
  })
}

test "bookings at the same time can't share the same cargo, or the same room" {
  with_server(() => {
    season = new_season()
    planned = List.filled_by(3, _ => new_flight(season.pilot, [near]))
    line = new_line(season.ice, near, 1)
    expect tasks.map_index(3, i => post_load(planned[i], line, 1).status()).sorted()
      == [201, 409, 409]

    heavy = List.filled_by(3, _ => new_line(season.rock, near, 6))
    expect tasks.map_index(3, i => post_load(planned[0], heavy[i], 6).status()).sorted()
      == [201, 409, 409]
  })
}

test "a homeward load goes from its camp to the station, or to a depot, and never to a camp" {
  with_server(() => {
    season = season_with_detour()
    (rock, line) = (season.rock, new_home_line(season.rock, far, 4))
    flight = new_flight(season.pilot, [far, near, depot])
    for camp in [near, far] {
      expect refusal(post_load(flight, line, 4, far, to: camp)) == "400 wrong_destination"
    }

    expect refusal(post_load(flight, line, 4, from: station)) == "400 wrong_destination"
    expect refusal(post_load(flight, line, 4, from: depot)) == "409 not_enough_open"
    expect refusal(post_load(new_flight(season.pilot, [near]), line, 4)) == "409 off_route"

    // Only the destination may be null.
    path = "/flights/{flight}/loads"
    expect coordinator().post(path, `{"line_id":1,"quantity":3,"from_site_id":null}`).status()
      == 400
    load = coordinator().post(path, `{"line_id":1,"quantity":3,"to_site_id":null}`)
    expect load.int_at("from_site_id") == far.value and load.int_at("to_site_id") == 1
    expect load.text_at("direction") == "home"
    expect post_load(flight, line, 1, far, to: depot).status() == 201
    expect post_load(flight, new_line(rock, near, 1), 1).text_at("direction") == "out"

    bookings = rock.leader.get("/teams/{rock.id}/bookings")
    expect [0, 1, 2].map(at => bookings.text_at("items.{at}.direction")) == ["home", "home", "out"]
    expect coordinator().post("/flights/{flight}/cancel", "").status() == 204
    expect tally_of(line) == "0 delivered, 0 booked, 4 at {far.value}"
  })
}

test "the leg home has the room that the last stop frees, and no more" {
  with_server(() => {
    season = season_with_detour()
    (rock, route) = (season.rock, [near, far])
    flight = new_flight(season.pilot, route, seats: 4)
    out = new_line(rock, far, 4, "people", unit_kg: 90)
    expect post_load(flight, out, 4).status() == 201
    expect refusal(post_load(flight, new_home_line(rock, near, 1, "people", 90), 1))
      == "409 too_few_seats"

    expect post_load(flight, new_home_line(rock, far, 4, "people", 90), 4).status() == 201
    expect post_load(flight, new_home_line(rock, far, 1, "samples", 640), 1).status() == 201
    expect refusal(post_load(flight, new_home_line(rock, far, 1, "waste", 1), 1)) == "409 too_heavy"
    lighter = flight_body(season.pilot, route, payload_kg: 999, seats: 4)
    expect refusal(coordinator().put("/flights/{flight}", lighter)) == "409 too_heavy"
  })
}

test "bookings at the same time can't share the room on the leg home" {
  with_server(() => {
    season = season_with_detour()
    camps = [near, far, far]
    (flight, lines) =
      (new_flight(season.pilot, camps[..2]), camps.map(camp => new_home_line(season.rock, camp, 6)))
    expect tasks.map_index(3, i => post_load(flight, lines[i], 6).status()).sorted()
      == [201, 409, 409]
  })
}

test "a booking is judged by its destination, the allowance, what's open, the route and the room" {
  with_server(() => {
    season = season_with_detour()
    (rock, flight) = (season.rock, new_flight(season.pilot, [near]))
    line = new_line(rock, far, 2, unit_kg: 600)
    set_allowance(rock, 0)
    expect refusal(post_load(flight, line, 3, to: near)) == "400 wrong_destination"
    expect refusal(post_load(flight, line, 3, to: far)) == "409 allowance_used_up"

    set_allowance(rock, 1)
    expect refusal(post_load(flight, line, 3)) == "409 not_enough_open"
    expect refusal(post_load(flight, line, 2)) == "409 off_route"

    expect coordinator().put("/flights/{flight}", flight_body(season.pilot, [far])).status() == 200
    expect refusal(post_load(flight, line, 2)) == "409 too_heavy"
    expect post_load(flight, line, 1).status() == 201
  })
}
