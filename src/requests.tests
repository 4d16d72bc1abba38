import keys { KeyChecks }
import server/scenarios
import ./ids { station }
import ./samples { depot, far }
import ./scenes {
  coordinator, new_home_line, new_line, new_person, new_site, new_team, post_request, put_quantity,
  refusal, season_with_detour, tally_of, test_keys, with_server,
}

with scenarios
with Keys, KeyChecks = test_keys()

test "a researcher's request waits at the station, where the leader and coordinators see it" {
  with_server(() => {
    (ice, camp) = (new_team("ice"), new_site("Ridge", "camp", 60))
    ann = new_person("ann", "researcher", ice.id).client
    body = `
      {"camp_id":2,"needed_by":"2027-03-09","lines":[
        {"kind":"people","description":"Drillers","quantity":2,"unit_kg":100},
        {"kind":"instruments","description":"Radar","quantity":1,"unit_kg":40}]}
      `
    expect ann.post("/teams/{ice.id}/requests", body).int_at("lines.size") == 2

    listed = ice.leader.get("/teams/{ice.id}/cargo")
    expect listed.int_at("items.0.remaining") == 2
    expect listed.text_at("items.0.direction") == "out"
    expect listed.text_at("items.0.needed_by") == "2027-03-09"
    expect listed.json_at("items.1.waiting") == `[{"site_id":1,"quantity":1}]`
    expect coordinator().get("/cargo?camp_id={camp.value}").int_at("items.size") == 2
    expect coordinator().get("/cargo?camp_id=99").int_at("items.size") == 0
  })
}

test "a request is for a camp, and for one's own team" {
  with_server(() => {
    (ice, rock) = (new_team("ice"), new_team("rock"))
    (camp, cache) = (new_site("Ridge", "camp", 60), new_site("Cache", "depot", 30))
    expect refusal(post_request(ice, cache, 1)) == "400 not_a_camp"
    expect refusal(post_request(ice, station, 1)) == "400 not_a_camp"
    expect refusal(post_request(ice, SiteId(99), 1)) == "400 unknown_site"
    expect post_request(ice, camp, 0).status() == 400
    expect post_request(ice, camp, 1, caller: rock.leader).status() == 404

    line = new_line(ice, camp, 1)
    expect rock.leader.get("/teams/{rock.id}/cargo").int_at("items.size") == 0
    stolen = put_quantity(rock, line, 0)
    expect stolen.status() == 404
  })
}

test "a line can be raised, or withdrawn" {
  with_server(() => {
    ice = new_team("ice")
    line = new_line(ice, new_site("Ridge", "camp", 60), 4)
    path = "/teams/{ice.id}/cargo"
    raised = put_quantity(ice, line, 6)
    expect raised.json_at("waiting") == `[{"site_id":1,"quantity":6}]`

    expect put_quantity(ice, line, 0).json_at("waiting") == "[]"
    expect ice.leader.get(path).int_at("items.size") == 0
    expect ice.leader.get("{path}?all=true").int_at("items.size") == 1
  })
}

test "a request that's sent again under its key is added once, for a day" {
  with_server(() => {
    (ice, camp) = (new_team("ice"), new_site("Ridge", "camp", 60))
    keyed = ice.leader.with_header("idempotency-key", "k")
    first = post_request(ice, camp, 4, caller: keyed).int_at("id")
    scenarios.move_clock(23h)
    expect post_request(ice, camp, 4, caller: keyed).int_at("id") == first
    scenarios.move_clock(2h)
    expect post_request(ice, camp, 4, caller: keyed).int_at("id") != first
  })
}

test "a key can't be reused for another request" {
  with_server(() => {
    rock = season_with_detour().rock
    keyed = rock.leader.with_header("idempotency-key", "k")
    first = post_request(rock, far, 4, caller: keyed).int_at("id")
    expect refusal(post_request(rock, far, 5, caller: keyed)) == "409 key_reused"

    again = post_request(rock, far, 4, caller: keyed)
    expect again.status() == 201 and again.int_at("id") == first
    expect rock.leader.get("/teams/{rock.id}/cargo?all=true").int_at("items.size") == 1
  })
}

test "a homeward line starts and grows at its camp, and is listed by its direction" {
  with_server(() => {
    season = season_with_detour()
    rock = season.rock
    (out, home) = (new_line(rock, far, 1), new_home_line(rock, far, 4, "people"))
    expect tally_of(home) == "0 delivered, 0 booked, 4 at {far.value}"
    expect put_quantity(rock, home, 6).json_at("waiting") == `[{"site_id":3,"quantity":6}]`
    expect post_request(rock, far, 1, direction: "back").status() == 400
    expect refusal(post_request(rock, depot, 1, direction: "home")) == "400 not_a_camp"

    for path in ["/cargo", "/teams/{rock.id}/cargo"] {
      expect coordinator().get(path).int_at("items.size") == 2
      expect coordinator().get("{path}?direction=back").status() == 400
      for (direction, line) in [("out", out), ("home", home)] {
        listed = coordinator().get("{path}?direction={direction}")
        expect listed.int_at("items.size") == 1 and listed.int_at("items.0.id") == line
        expect listed.text_at("items.0.direction") == direction
      }
    }
  })
}
