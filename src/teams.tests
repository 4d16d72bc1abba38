import keys { KeyChecks }
import server/scenarios
import ./cargo
import ./ids { SiteId, station }
import ./samples { depot, far, leg, near, turnback }
import ./scenes {
  coordinator, new_flight, new_home_line, new_line, new_load, new_person, new_season, new_team,
  post_load, post_report, put_quantity, refusal, season_with_detour, tally_of, test_keys,
  with_server,
}
import ./trip { Leg }

with scenarios
with Keys, KeyChecks = test_keys()

test "a team's hours are shown only to its leader and to coordinators" {
  with_server(() => {
    (ice, rock) = (new_team("ice"), new_team("rock"))
    path = "/teams/{ice.id}"
    expect ice.leader.get(path).int_at("allowance_minutes") == 600
    expect coordinator().get(path).status() == 200
    expect rock.leader.get(path).status() == 404
    expect new_person("pat", "pilot").client.get(path).status() == 404
    expect new_person("ann", "researcher", ice.id).client.get(path).status() == 403
  })
}

test "only a coordinator changes an allowance" {
  with_server(() => {
    ice = new_team("ice")
    (path, body) = ("/teams/{ice.id}/allowance", `{"allowance_minutes":900}`)
    expect ice.leader.put(path, body).status() == 403
    expect coordinator().put(path, `{"allowance_minutes":-1}`).status() == 400
    expect coordinator().put(path, body).status() == 204
    expect coordinator().get("/teams").int_at("items.0.allowance_minutes") == 900
  })
}

test "two teams can't have one name" {
  with_server(() => {
    _ = new_team("ice")
    again = coordinator().post("/teams", `{"name":"ice","allowance_minutes":1}`)
    expect refusal(again) == "409 name_taken"
  })
}

test "a leader's hours go down by the team's shares, and not by turnbacks" {
  with_server(() => {
    season = new_season()
    (ice, rock, pilot) = (season.ice, season.rock, season.pilot)
    line = new_line(ice, near, 5)
    tries: [(List<Leg>, Int)] = [
      ([turnback(station, 55)], 600),
      ([leg(near, 35, [(2, 5)]), leg(station, 35)], 530),
    ]
    for (legs, remaining) in tries {
      flight = new_flight(pilot, [near])
      expect post_load(flight, line, 5).status() == 201
      expect post_report(pilot.client, flight, legs).status() == 201
      expect ice.leader.get("/teams/{ice.id}").int_at("remaining_minutes") == remaining
    }

    expect ice.leader.get("/teams/{ice.id}").json_at("remaining_hours") == "8.83"
    expect ice.leader.get("/teams/{ice.id}/cargo").int_at("items.size") == 0
    expect ice.leader.get("/teams/{ice.id}/charges").json_at("items")
      == `[{"flight_id":2,"day":"2027-03-02","solo_minutes":60,"minutes":70}]`
    expect rock.leader.get("/teams/{rock.id}").int_at("used_minutes") == 0
    expect rock.leader.get("/teams/{rock.id}/charges").int_at("items.size") == 0
  })
}

test "a report can overdraw a team, which then books nothing from the station until it has time" {
  with_server(() => {
    season = new_season()
    small = new_team("small", allowance_minutes: 10)
    line = new_line(small, near, 5)
    (first, second) = (new_flight(season.pilot, [near]), new_flight(season.pilot, [near]))
    load = new_load(first, line, 1)
    legs = [leg(near, 30, [(load, 1)]), leg(station, 30)]
    expect post_report(season.pilot.client, first, legs).status() == 201
    expect small.leader.get("/teams/{small.id}").int_at("remaining_minutes") == -50

    path = "/teams/{small.id}/allowance"
    expect refusal(post_load(second, line, 1)) == "409 allowance_used_up"
    expect coordinator().put(path, `{"allowance_minutes":60}`).status() == 204
    expect refusal(post_load(second, line, 1)) == "409 allowance_used_up"
    expect coordinator().put(path, `{"allowance_minutes":61}`).status() == 204
    expect post_load(second, line, 1).status() == 201
  })
}

// How a unit for the far camp comes to lie away from the station, and where it's booked to next.
table Errand           | planned_to: SiteId | left_at: SiteId | next: SiteId {
  staged               | depot              | depot           | far
  stranded_at_depot    | far                | depot           | far
  stranded_at_camp     | far                | near            | far
  from_camp_to_a_depot | far                | near            | depot
}

test "no cargo is kept in the field by an allowance, and its flight is billed as usual" {
  (kind, errand, is_overdrawn) = (each(cargo.Kind.all), each(Errand.all), each(false, true))
  with_server(() => {
    season = new_season()
    (rock, pilot, route) = (season.rock, season.pilot, [near, depot, far])
    line = new_line(rock, far, 3, kind.name)
    (out, onward) = (new_flight(pilot, route), new_flight(pilot, route))
    delivered = new_load(out, line, 1)
    left = new_load(out, line, 1, to: errand.planned_to)
    legs = [leg(errand.left_at, 40, [(left, 1)]), leg(far, 25, [(delivered, 1)]), leg(station, 60)]
    used = post_report(pilot.client, out, legs).int_at("shares.0.minutes")
    allowance = if is_overdrawn { 0 } else { used }
    scenes.set_allowance(rock, allowance)

    expect refusal(post_load(onward, line, 1)) == "409 allowance_used_up"
    booking = post_load(onward, line, 1, errand.left_at, errand.next)
    expect booking.status() == 201

    // Naming another site doesn't get the last unit out of the station.
    expect refusal(post_load(onward, line, 1, errand.left_at)) == "409 not_enough_open"

    fetch = [
      leg(errand.left_at, 40),
      leg(errand.next, 25, [(booking.int_at("id"), 1)]),
      leg(station, 60),
    ]
    charged = post_report(pilot.client, onward, fetch).int_at("shares.0.minutes")
    expect charged == match errand {
      :staged => 125
      :stranded_at_depot | :stranded_at_camp => 120
      :from_camp_to_a_depot => 80
    }

    expect rock.leader.get("/teams/{rock.id}").int_at("remaining_minutes")
      == allowance - used - charged
  })
}

test "a party with no hours left comes home, and its team pays for the trip" {
  with_server(() => {
    season = season_with_detour()
    rock = season.rock
    scenes.set_allowance(rock, 0)
    line = new_home_line(rock, far, 4, "people")
    flight = new_flight(season.pilot, [far], seats: 4)
    load = new_load(flight, line, 4)
    expect season.fly(flight, [leg(far, 60), leg(station, 60, [(load, 3)])])
      == "station 0, 2: 120 of 120"
    expect tally_of(line) == "3 delivered, 0 booked, 1 at {far.value}"
    expect rock.leader.get("/teams/{rock.id}").int_at("remaining_minutes") == -120

    expect refusal(put_quantity(rock, line, 2)) == "409 not_enough_open"
    expect put_quantity(rock, line, 3).int_at("remaining") == 0
  })
}
