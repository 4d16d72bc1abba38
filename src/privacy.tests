// Plays a scene in two worlds that differ only in the rock team's cargo, and has outsiders try
// every route in both. Their replies have to be the same, byte for byte, including the refusals.
import keys { KeyChecks }
import server/db
import server/scenarios { Reply, TestClient, anonymous }
import server/test_db
import server/two_worlds
import ./cargo { Count }
import ./ids { station }
import ./samples { depot, far, leg, near, turnback }
import ./scenes {
  Person, Season, new_flight, new_line, new_load, new_person, new_season, post_load, post_report,
  post_request, put_weight, refusal, test_keys, with_server,
}

with scenarios
with Keys, KeyChecks = test_keys()

fn ice_team(season: Season) -> List<TestClient> {
  [season.ice.leader, new_person("ann", "researcher", season.ice.id).client]
}

// The ice team gets cargo that's delivered, at the depot, booked and open, and a charge.
fn fly_for_ice(season: Season) {
  line = new_line(season.ice, near, 9)
  flown = new_flight(season.pilot, [near])
  load = new_load(flown, line, 4)
  legs = [leg(near, 30, [(load, 2)]), turnback(depot, 50, [(load, 1)]), leg(station, 40)]
  expect post_report(season.pilot.client, flown, legs).status() == 201
  expect post_load(new_flight(season.pilot, [near]), line, 1).status() == 201
}

// The same for the rock team, at the same sites.
fn fly_for_rock(season: Season, pilot: Person) -> Reply {
  request = post_request(season.rock, near, 7)
  line = request.int_at("lines.0.id")
  flown = new_flight(pilot, [near])
  load = new_load(flown, line, 5)
  legs = [leg(near, 35, [(load, 1)]), turnback(depot, 50, [(load, 3)]), leg(station, 40)]
  expect post_report(pilot.client, flown, legs).status() == 201
  expect post_load(new_flight(pilot, [near]), line, 2).status() == 201
  request
}

// Ids are numbered across the whole station, so a gap in one's own shows how many rows others have
// added, as README.md says. This gives both worlds the same gap, and changes nothing else.
fn skip_ids_to_100() {
  with db.Pool = db.new_pool(), db.Db = test_db.of_scene() {
    db.transaction(tx => tx.execute(db.unchecked("""
      select setval('request_id_seq', 100), setval('line_id_seq', 100),
        setval('flight_id_seq', 100), setval('load_id_seq', 100)
      """)))
  }
}

test "only a gap in ids shows another team's cargo, or another pilot's flights" {
  set_time_limit(5m)
  two_worlds.run(with_server, worlds => {
    (season, quin) = (new_season(), new_person("quin", "pilot"))
    outsiders = ice_team(season) + [season.pilot.client, anonymous()]
    fly_for_ice(season)
    _ = worlds.secretly(owner: season.rock.leader, outsiders, () => fly_for_rock(season, quin))
    skip_ids_to_100()
    fly_for_ice(season)

    // The search can't make up these reports. Flight 2 is this pilot's. Flights 3 and 4, and their
    // loads 3 and 4, are the secret ones.
    for id in [3, 4] {
      legs = [leg(near, 30, [(id, 1)]), leg(station, 30)]
      expect refusal(post_report(season.pilot.client, 2, legs)) == "400 unknown_load"
      expect post_report(season.pilot.client, id, legs).status() == 404
    }
  })
}

// Both teams are served by one flight, and are booked on another. The rock team's cargo is for the
// far camp, and `left` of its `booked` units get there.
fn share_flights(
  season: Season,
  ice_line: Int,
  kind: Str,
  unit_kg: Int,
  booked: Int,
  left: Count,
) -> Reply {
  request = post_request(season.rock, far, 3 * booked, kind, unit_kg)
  (flown, planned) = (new_flight(season.pilot, [near, far]), new_flight(season.pilot, [near, far]))
  for flight in [flown, planned] {
    expect post_load(flight, request.int_at("lines.0.id"), booked).status() == 201
    expect post_load(flight, ice_line, 2).status() == 201
  }

  legs = [leg(near, 30, [(2, 2)]), leg(far, 45, [(1, left)]), leg(station, 60)]
  expect post_report(season.pilot.client, flown, legs).status() == 201
  request
}

test "a team learns nothing of what it shares a flight with, beyond its own share" {
  set_time_limit(5m)
  two_worlds.run(with_server, worlds => {
    season = new_season()
    line = new_line(season.ice, near, 9)
    _ = worlds.secretly_either(
      owner: season.rock.leader,
      outsiders: ice_team(season),
      () => share_flights(season, line, "people", unit_kg: 50, booked: 1, left: 1),
      () => share_flights(season, line, "fuel", unit_kg: 200, booked: 4, left: 3),
    )

    // The ice team's two drums could weigh 475 kg each in one world, and 100 in the other.
    for unit_kg in [101, 475, 476, 100] { _ = put_weight(season.ice, line, unit_kg) }
  })
}
