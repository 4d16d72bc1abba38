// What teams pay for a flight that turned back: which call is a load's pickup, where a trip alone
// goes next, and the fair-weather limit. Cargo that's left on the way is in stranding.tests.
import keys { KeyChecks }
import server/scenarios
import ./ids { SiteId, station }
import ./samples { far, leg, near, turnback }
import ./scenes {
  Season, Team, new_flight, new_home_line, new_line, new_load, post_load, season_with_detour,
  set_allowance, tally_of, test_keys, with_server,
}

with scenarios
with Keys, KeyChecks = test_keys()

// Books four drums of 10 kg, and returns the load's id.
fn book_out(flight: Int, team: Team, camp: SiteId) -> Int {
  new_load(flight, new_line(team, camp, 4, unit_kg: 10), 4)
}

// The rock team has load 1 out to the far camp, 2 home from there, and 3 out to the near one.
fn flight_with_pickup(season: Season) -> Int {
  flight = new_flight(season.pilot, [far, near])
  expect book_out(flight, season.rock, far) == 1
  expect post_load(flight, new_home_line(season.rock, far, 4), 4, far).status() == 201
  expect book_out(flight, season.rock, near) == 3
  flight
}

test "a turnback to where cargo was picked up costs its team nothing" {
  is_shared = each(false, true)
  with_server(() => {
    season = season_with_detour()
    (rock, flight) = (season.rock, flight_with_pickup(season))
    set_allowance(rock, 150)
    at_near = if is_shared {
      leg(near, 45, [(3, 4), (book_out(flight, season.ice, near), 4)])
    } else {
      leg(near, 45, [(3, 4)])
    }

    legs = [leg(far, 60, [(1, 4)]), at_near, turnback(far, 55), leg(station, 60, [(2, 4)])]
    expect season.fly(flight, legs)
      == if is_shared {
        "station 85, 1: 42 of 60, 2: 93 of 135"
      } else {
        "station 85, 2: 135 of 135"
      }

    expect rock.leader.get("/teams/{rock.id}").int_at("remaining_minutes")
      == if is_shared { 57 } else { 15 }
  })
}

test "if every call where cargo lay turned back, the first is its pickup" {
  with_server(() => {
    season = season_with_detour()
    legs = [
      turnback(far, 80, [(1, 4)]),
      leg(near, 45, [(3, 4)]),
      turnback(far, 55),
      leg(station, 60, [(2, 4)]),
    ]
    expect season.fly(flight_with_pickup(season), legs) == "station 135, 2: 105 of 135"
  })
}

test "a turnback to the station delivers homeward cargo, and the trip alone goes straight on" {
  with_server(() => {
    season = season_with_detour()
    flight = new_flight(season.pilot, [near, far])
    home = new_load(flight, new_home_line(season.ice, near, 1), 1)
    out = new_load(flight, new_line(season.ice, far, 1), 1)
    legs = [
      leg(near, 30),
      turnback(station, 80, [(home, 1)]),
      leg(far, 60, [(out, 1)]),
      leg(station, 60),
    ]
    expect season.fly(flight, legs) == "station 95, 1: 135 of 135"
    for line in [1, 2] { expect tally_of(line) == "1 delivered, 0 booked" }
  })
}

test "a turnback in a shared run leaves a team with no other run at its fair-weather share" {
  turns_back = each(true, false)
  with_server(() => {
    season = season_with_detour()
    flight = new_flight(season.pilot, [far, near])
    (ice_far, ice_near) = (book_out(flight, season.ice, far), book_out(flight, season.ice, near))
    (rock_far, rock_near) =
      (book_out(flight, season.rock, far), book_out(flight, season.rock, near))
    legs = [
      leg(far, 60, [(ice_far, 4), (rock_far, 2)]),
      turnback(far, 20),
      leg(near, 45, [(ice_near, 4)]),
      leg(station, 30),
      leg(far, 60, [(rock_far, 2)]),
      leg(near, 45, [(rock_near, 4)]),
      leg(station, 30),
    ]
    flown = legs.filter(it => turns_back or not it.turned_back)
    expect season.fly(flight, flown)
      == if turns_back {
        "station 104, 1: 93 of 135, 2: 93 of 135"
      } else {
        "station 0, 1: 93 of 135, 2: 177 of 255"
      }
  })
}

test "a team that had nothing on a run that turned back pays no more than its fair-weather share" {
  with_server(() => {
    season = season_with_detour()
    flight = new_flight(season.pilot, [near, far])
    rock = book_out(flight, season.rock, far)
    (ice_near, ice_far) = (book_out(flight, season.ice, near), book_out(flight, season.ice, far))
    legs = [
      leg(far, 60, [(rock, 2)]),
      turnback(far, 20),
      leg(station, 60),
      leg(near, 30, [(ice_near, 2)]),
      leg(far, 45, [(ice_far, 2), (rock, 2)]),
      leg(station, 60),
      leg(near, 30, [(ice_near, 2)]),
      leg(far, 45, [(ice_far, 2)]),
      leg(station, 60),
    ]
    expect season.fly(flight, legs) == "station 112, 1: 206 of 270, 2: 92 of 120"
  })
}

test "a bill isn't lowered if no team is over its fair-weather share" {
  with_server(() => {
    season = season_with_detour()
    flight = new_flight(season.pilot, [near, far])
    ice = book_out(flight, season.ice, near)
    (rock_near, rock_far) =
      (book_out(flight, season.rock, near), book_out(flight, season.rock, far))
    legs = [
      leg(near, 30, [(ice, 4), (rock_near, 4)]),
      turnback(station, 80),
      leg(far, 60, [(rock_far, 4)]),
      leg(station, 60),
    ]
    expect season.fly(flight, legs) == "station 95, 1: 42 of 60, 2: 93 of 135"
  })
}
