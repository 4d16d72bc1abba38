import keys { KeyChecks }
import server/scenarios
import ./ids { SiteId, station }
import ./samples { far, leg }
import ./scenes {
  coordinator, flight_body, new_flight, new_line, new_load, new_person, new_site, new_team,
  post_report, put_weight, refusal, season_with_detour, test_keys, with_server,
}

with scenarios
with Keys, KeyChecks = test_keys()

test "a pilot sees only their own flights, and can't plan any" {
  with_server(() => {
    (pat, quin) = (new_person("pat", "pilot"), new_person("quin", "pilot"))
    camp = new_site("Ridge", "camp", 60)
    id = new_flight(pat, [camp])
    expect pat.client.get("/flights/{id}").json_at("stops") == "[{camp.value}]"
    expect pat.client.post("/flights", flight_body(pat, [camp])).status() == 403
    expect quin.client.get("/flights/{id}").status() == 404
    expect quin.client.get("/flights").int_at("items.size") == 0
    expect new_team("ice").leader.get("/flights").status() == 403

    expect coordinator().put("/flights/{id}", flight_body(quin, [camp])).status() == 200
    expect quin.client.get("/flights").int_at("items.size") == 1
    expect pat.client.get("/flights/{id}").status() == 404
  })
}

test "a flight needs a pilot, and stops away from the station" {
  with_server(() => {
    (pat, camp) = (new_person("pat", "pilot"), new_site("Ridge", "camp", 60))
    for (body, expected) in [
      (flight_body(new_person("cy", "coordinator"), [camp]), "400 not_a_pilot"),
      (flight_body(pat, [camp, station]), "400 bad_stops"),
      (flight_body(pat, [camp, camp]), "400 bad_stops"),
      (flight_body(pat, [SiteId(99)]), "400 unknown_site"),
    ] {
      expect refusal(coordinator().post("/flights", body)) == expected
    }

    expect coordinator().post("/flights", flight_body(pat, [])).status() == 400
  })
}

test "a canceled flight is final" {
  with_server(() => {
    (pat, camp) = (new_person("pat", "pilot"), new_site("Ridge", "camp", 60))
    path = "/flights/{new_flight(pat, [camp])}"
    expect coordinator().post("{path}/cancel", "").status() == 204
    expect refusal(coordinator().post("{path}/cancel", "")) == "409 not_planned"
    expect refusal(coordinator().put(path, flight_body(pat, [camp]))) == "409 not_planned"
    expect coordinator().get("/flights?status=planned").int_at("items.size") == 0
    expect coordinator().get("/flights?status=canceled").int_at("items.size") == 1
  })
}

test "a canceled flight has no report, and still lists its loads, at their weight today" {
  with_server(() => {
    season = season_with_detour()
    (rock, pilot) = (season.rock, season.pilot.client)
    (line, flight) = (new_line(rock, far, 1, unit_kg: 10), new_flight(season.pilot, [far]))
    load = new_load(flight, line, 1)
    expect coordinator().post("/flights/{flight}/cancel", "").status() == 204

    listed = pilot.get("/flights/{flight}/loads")
    expect listed.int_at("items.size") == 1 and listed.int_at("items.0.id") == load
    expect pilot.get("/flights/{flight}/report").status() == 404
    legs = [leg(far, 60, [(load, 1)]), leg(station, 60)]
    expect refusal(post_report(pilot, flight, legs)) == "409 not_planned"

    researcher = new_person("ann", "researcher", rock.id).client
    expect put_weight(rock, line, 50, researcher).status() == 200
    expect pilot.get("/flights/{flight}/loads").int_at("items.0.unit_kg") == 50
  })
}
