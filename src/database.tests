import keys { KeyChecks }
import sql
import server/scenarios
import ./ids { station }
import ./samples { depot, far, leg, near, turnback }
import ./scenes {
  failure_of, new_flight, new_home_line, new_line, new_season, post_load, post_report, test_keys,
  with_server,
}

with scenarios
with Keys, KeyChecks = test_keys()

test "the database refuses a write that breaks a rule" {
  with_server(() => {
    season = new_season()
    flight = new_flight(season.pilot, [depot])
    _ = post_load(flight, new_line(season.ice, far, 5), 5, to: depot)
    legs = [leg(depot, 40, [(1, 5)]), turnback(station, 70)]
    expect post_report(season.pilot.client, flight, legs).int_at("station_minutes") == 70

    expect failure_of(["update waiting set quantity = 4"]).contains("line_adds_up")
    expect failure_of(["delete from waiting", "update line set delivered = 5"])
      .contains("delivered_only_at_destination")
    expect failure_of(["delete from waiting", "update line set booked = 5"])
      .contains("booked_is_on_planned_flights")
    expect failure_of(["update share set minutes = minutes - 1"]).contains("bill_adds_up")
    expect failure_of(["update leg set turned_back = true"]).contains("station_pays_for_turnbacks")
    expect failure_of(["update flight set status = 'canceled'"]).contains("closed_flight_is_final")
    expect failure_of(["delete from flight_time"]).contains("site_has_time_from_station")
  })
}

test "the database counts cargo as delivered only at the end that its direction gives" {
  with_server(() => {
    season = new_season()
    flight = new_flight(season.pilot, [near])
    _ = post_load(flight, new_home_line(season.ice, near, 5), 5, from: near)
    legs = [leg(near, 30, [(1, 2)]), leg(station, 30, [(1, 3)])]
    expect post_report(season.pilot.client, flight, legs).status() == 201

    rule = "delivered_only_at_destination"
    expect failure_of(["delete from waiting", "update line set delivered = 5"]).contains(rule)
    expect failure_of(["update request set direction = 'out'"]).contains(rule)
  })
}

test "the database keeps a drop's line and site, and a load's flight status, true" {
  with_server(() => {
    season = new_season()
    flight = new_flight(season.pilot, [near])
    _ = post_load(flight, new_line(season.ice, near, 5), 5)
    _ = new_line(season.ice, near, 5)
    legs = [turnback(depot, 70, [(1, 5)]), leg(station, 40)]
    expect post_report(season.pilot.client, flight, legs).status() == 201

    // None of these would change what's delivered or booked, so only a foreign key refuses them.
    writes: [Sql] = [
      "update load_drop set site_id = 3",
      "update load_drop set line_id = 2",
      "update leg set landed_at = 3 where number = 0",
      "update load set line_id = 2",
      "update load set flight_status = 'canceled'",
    ]
    for write in writes {
      expect failure_of([write]) == "a link to another record doesn't allow this change"
    }
  })
}

test "the database refuses a plan that doesn't fit, and takes one that just does" {
  with_server(() => {
    season = new_season()
    (fuel, people) = (new_line(season.ice, far, 20), new_line(season.rock, far, 2, "people"))
    staging = new_flight(season.pilot, [depot])
    _ = post_load(staging, fuel, 8, to: depot)
    _ = post_report(season.pilot.client, staging, [leg(depot, 40, [(1, 8)]), leg(station, 40)])

    // The first leg has 700 kg. At the depot, 500 kg is left and 800 kg is picked up.
    flight = new_flight(season.pilot, [depot, far])
    expect post_load(flight, people, 2).status() == 201
    expect post_load(flight, fuel, 5, to: depot).status() == 201
    expect post_load(flight, fuel, 8, from: depot).status() == 201

    writes: [(Sql, Str)] = [
      ("update flight set payload_kg = 1000, seats = 2 where id = 2", "none"),
      ("update flight set payload_kg = 999 where id = 2", "every_leg_has_room"),
      ("update flight set seats = 1 where id = 2", "every_leg_has_room"),
      ("update line set unit_kg = 101 where id = 2", "every_leg_has_room"),
      ("update line set kind = 'people' where id = 1", "every_leg_has_room"),
      ("update load set to_site_id = 3 where id = 3", "every_leg_has_room"),
      ("update load set from_site_id = 1 where id = 4", "every_leg_has_room"),
      ("update load set to_site_id = 2 where id = 2", "loads_are_on_route"),
      ("update load set to_site_id = 4 where id = 4", "loads_are_on_route"),
      ("update flight set stops = array[3, 4] where id = 2", "loads_are_on_route"),
      ("update flight set stops = array[3], payload_kg = 9999 where id = 2", "loads_are_on_route"),
    ]
    for (write, expected) in writes { expect failure_of([write]).contains(expected) }
  })
}

test "the database checks the leg home like any other" {
  with_server(() => {
    season = new_season()
    flight = new_flight(season.pilot, [near, far])
    _ = post_load(flight, new_line(season.ice, far, 2, "people"), 1)
    _ = post_load(flight, 1, 1)

    // One person boards at each stop, so only the leg home has both.
    writes: [(Sql, Str)] = [
      ("update load set from_site_id = id + 1, to_site_id = 1", "none"),
      ("update flight set payload_kg = 200, seats = 2", "none"),
      ("update flight set payload_kg = 199", "every_leg_has_room"),
      ("update flight set seats = 1", "every_leg_has_room"),
      ("update flight set stops = array[2]", "loads_are_on_route"),
      ("update load set from_site_id = 1", "loads_are_on_route"),
    ]
    for (write, expected) in writes { expect failure_of([write]).contains(expected) }
  })
}

test "the database refuses a flight's 201st load" {
  with_server(() => {
    season = new_season()
    flight = new_flight(season.pilot, [near])
    _ = post_load(flight, new_line(season.ice, near, 300), 1)
    fill: [Sql] = [
      "update flight set payload_kg = 100000",
      "insert into load select n, 1, 1, 1, 1, 2 from generate_series(2, 200) as n",
      "update line set booked = 200",
      "update waiting set quantity = 100",
    ]
    expect failure_of(fill) == "none"

    one_more: [Sql] = [
      "insert into load values (201, 1, 1, 1, 1, 2)",
      "update line set booked = 201",
      "update waiting set quantity = 99",
    ]
    expect failure_of(one_more).contains("at_most_200_loads")
  })
}
