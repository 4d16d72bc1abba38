// Requests that bring people and cargo home from a camp.
import json
import keys { KeyChecks }
import tasks
import server/scenarios { Reply }
import ./scenes {
  Team, coordinator, flight_body, new_flight, new_home_line, new_line, post_load, post_request,
  refusal, season_with_detour, tally_of, test_keys, with_server,
}

with scenarios
with Keys, KeyChecks = test_keys()

// Names neither site, so the load goes the whole way.
fn book(flight: Int, line: Int, quantity: Int) -> Reply {
  body = json.object().put("line_id", line).put("quantity", quantity)
  coordinator().post("/flights/{flight}/loads", body.finish())
}

fn set_quantity(team: Team, line: Int, quantity: Int) -> Reply {
  body = json.object().put("quantity", quantity).finish()
  team.leader.put("/teams/{team.id}/cargo/{line}/quantity", body)
}

test "a homeward line starts and grows at its camp, and is listed by its direction" {
  with_server(() => {
    season = season_with_detour()
    rock = season.rock
    (out, home) = (new_line(rock, season.far, 1), new_home_line(rock, season.far, 4, "people"))
    expect tally_of(home) == "0 delivered, 0 booked, 4 at {season.far}"
    expect set_quantity(rock, home, 6).json_at("waiting") == `[{"site_id":3,"quantity":6}]`
    expect post_request(rock, season.far, 1, direction: "back").status() == 400
    expect refusal(post_request(rock, season.depot, 1, direction: "home")) == "400 not_a_camp"

    for path in ["/cargo", "/teams/{rock.id}/cargo"] {
      expect coordinator().get(path).int_at("items.size") == 2
      expect coordinator().get("{path}?direction=back").status() == 400
      for (direction, line) in [("out", out), ("home", home)] {
        listed = coordinator().get("{path}?direction={direction}")
        expect listed.int_at("items.size") == 1 and listed.int_at("items.0.id") == line
        expect listed.text_at("items.0.direction") == direction
      }
    }
  })
}

test "a homeward load goes from its camp to the station, or to a depot, and never to a camp" {
  with_server(() => {
    season = season_with_detour()
    (rock, line) = (season.rock, new_home_line(season.rock, season.far, 4))
    flight = new_flight(season.pilot, [season.far, season.near, season.depot])
    for camp in [season.near, season.far] {
      expect refusal(post_load(flight, line, 4, season.far, to: camp)) == "400 wrong_destination"
    }

    expect refusal(post_load(flight, line, 4, from: 1)) == "400 wrong_destination"
    expect refusal(post_load(flight, line, 4, from: season.depot)) == "409 not_enough_open"
    expect refusal(book(new_flight(season.pilot, [season.near]), line, 4)) == "409 off_route"
    null_site = `{"line_id":1,"quantity":1,"from_site_id":null}`
    expect coordinator().post("/flights/{flight}/loads", null_site).status() == 400

    load = book(flight, line, 3)
    expect load.int_at("from_site_id") == season.far and load.int_at("to_site_id") == 1
    expect load.text_at("direction") == "home"
    expect post_load(flight, line, 1, season.far, to: season.depot).status() == 201
    expect book(flight, new_line(rock, season.near, 1), 1).text_at("direction") == "out"

    bookings = rock.leader.get("/teams/{rock.id}/bookings")
    expect [0, 1, 2].map(at => bookings.text_at("items.{at}.direction")) == ["home", "home", "out"]
    expect coordinator().post("/flights/{flight}/cancel", "").status() == 204
    expect tally_of(line) == "0 delivered, 0 booked, 4 at {season.far}"
  })
}

test "the leg home has the room that the last stop frees, and no more" {
  with_server(() => {
    season = season_with_detour()
    (rock, route) = (season.rock, [season.near, season.far])
    flight = coordinator().post("/flights", flight_body(season.pilot, route, seats: 4)).int_at("id")
    out = post_request(rock, season.far, 4, "people", unit_kg: 90).int_at("lines.0.id")
    expect book(flight, out, 4).status() == 201
    expect refusal(book(flight, new_home_line(rock, season.near, 1, "people", 90), 1))
      == "409 too_few_seats"

    expect book(flight, new_home_line(rock, season.far, 4, "people", 90), 4).status() == 201
    expect book(flight, new_home_line(rock, season.far, 1, "samples", 640), 1).status() == 201
    expect refusal(book(flight, new_home_line(rock, season.far, 1, "waste", 1), 1))
      == "409 too_heavy"
    lighter = flight_body(season.pilot, route, payload_kg: 999, seats: 4)
    expect refusal(coordinator().put("/flights/{flight}", lighter)) == "409 too_heavy"
  })
}

test "bookings at the same time can't share the room on the leg home" {
  with_server(() => {
    season = season_with_detour()
    camps = [season.near, season.far, season.far]
    (flight, lines) =
      (new_flight(season.pilot, camps[..2]), camps.map(camp => new_home_line(season.rock, camp, 6)))
    expect tasks.map_index(3, i => book(flight, lines[i], 6).status()).sorted() == [201, 409, 409]
  })
}
