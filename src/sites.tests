import keys { KeyChecks }
import server/scenarios
import ./scenes { coordinator, new_site, put_time, refusal, test_keys, with_server }

with scenarios
with Keys, KeyChecks = test_keys()

test "a new database has just the station" {
  with_server(() => {
    listed = coordinator().get("/sites")
    expect listed.json_at("items") == `[{"id":1,"name":"Station","kind":"station"}]`
  })
}

test "a flying time is the same both ways, and the last one counts" {
  with_server(() => {
    (camp, depot) = (new_site("Ridge", "camp", 60), new_site("Cache", "depot", 30))
    expect put_time(camp, depot, 50).status() == 204
    expect put_time(depot, camp, 40).status() == 204

    times = coordinator().get("/flight-times")
    expect times.int_at("items.size") == 3
    expect times.json_at("items.0") == `{"site_a":1,"site_b":2,"minutes":60}`
    expect times.json_at("items.2") == `{"site_a":2,"site_b":3,"minutes":40}`
  })
}

test "bad sites and times are refused" {
  with_server(() => {
    camp = new_site("Ridge", "camp", 60)
    for (body, expected) in [
      (`{"name":"Ridge","kind":"depot","minutes_from_station":5}`, "409 name_taken"),
      (`{"name":"Base","kind":"station","minutes_from_station":5}`, "400 second_station"),
    ] {
      expect refusal(coordinator().post("/sites", body)) == expected
    }

    expect refusal(put_time(camp, camp, 5)) == "400 same_site"
    expect refusal(put_time(camp, SiteId(99), 5)) == "400 unknown_site"
    expect put_time(station, camp, 0).status() == 400
  })
}
