// Corrections to a line's weight.
import keys { KeyChecks }
import tasks
import server/scenarios { Reply, TestClient, anonymous }
import ./ids { SiteId, station }
import ./samples { depot, far, leg, near, turnback }
import ./scenes {
  Team, coordinator, flight_body, new_flight, new_home_line, new_line, new_load, new_person,
  post_load, post_report, put_quantity, put_weight, refusal, season_with_detour, set_allowance,
  tally_of, test_keys, with_server,
}

with scenarios
with Keys, KeyChecks = test_keys()

fn researcher_of(team: Team) -> TestClient {
  new_person("researcher {team.id}", "researcher", team.id).client
}

fn all_cargo() -> Reply { coordinator().get("/cargo?all=true") }

test "a corrected weight is listed at once, and later bookings use it" {
  with_server(() => {
    season = season_with_detour()
    (rock, line) = (season.rock, new_home_line(season.rock, far, 10, unit_kg: 25))
    corrected = put_weight(rock, line, 31, researcher_of(rock))
    expect corrected.status() == 200
    expect corrected.int_at("unit_kg") == 31 and corrected.int_at("requested") == 10
    expect corrected.json_at("waiting") == `[{"site_id":3,"quantity":10}]`
    expect rock.leader.get("/teams/{rock.id}/cargo").json_at("items.0") == corrected.body
    expect coordinator().get("/cargo").json_at("items.0") == corrected.body

    flight = new_flight(season.pilot, [far], payload_kg: 300)
    expect refusal(post_load(flight, line, 10, from: far)) == "409 too_heavy"
    expect post_load(flight, line, 9, from: far).status() == 201
  })
}

test "a lighter line stays booked, and leaves room for another" {
  with_server(() => {
    season = season_with_detour()
    (drums, crate) =
      (new_line(season.rock, far, 5, unit_kg: 200), new_line(season.ice, far, 1, unit_kg: 100))
    flight = new_flight(season.pilot, [far])
    expect post_load(flight, drums, 5).status() == 201
    expect refusal(post_load(flight, crate, 1)) == "409 too_heavy"

    expect put_weight(season.rock, drums, 180).int_at("booked") == 5
    loads = coordinator().get("/flights/{flight}/loads")
    expect loads.int_at("items.0.unit_kg") == 180 and loads.int_at("items.0.quantity") == 5
    expect post_load(flight, crate, 1).status() == 201
  })
}

test "a correction after a flight shows on its load, and changes no bill and no hours" {
  with_server(() => {
    season = season_with_detour()
    (rock, line) = (season.rock, new_line(season.rock, far, 4, unit_kg: 180))
    set_allowance(rock, 120)
    flight = new_flight(season.pilot, [far])
    legs = [leg(far, 60, [(new_load(flight, line, 3), 3)]), leg(station, 60)]
    expect season.fly(flight, legs) == "station 0, 2: 120 of 120"
    expect rock.leader.get("/teams/{rock.id}").int_at("remaining_minutes") == 0

    paths = ["/flights/{flight}/report", "/teams/{rock.id}/charges", "/teams/{rock.id}"]
    before = paths.map(path => coordinator().get(path).body)
    expect put_weight(rock, line, 200, researcher_of(rock)).status() == 200
    expect tally_of(line) == "3 delivered, 0 booked, 1 at 1"
    expect coordinator().get("/flights/{flight}/loads").int_at("items.0.unit_kg") == 200
    expect paths.map(path => coordinator().get(path).body) == before
  })
}

test "a coordinator corrects stranded cargo where it lies, and may do so again" {
  with_server(() => {
    season = season_with_detour()
    (line, flight) = (new_line(season.rock, far, 2, unit_kg: 50), new_flight(season.pilot, [far]))
    legs = [turnback(depot, 70, [(new_load(flight, line, 2), 2)]), leg(station, 70)]
    expect post_report(season.pilot.client, flight, legs).status() == 201

    first = put_weight(season.rock, line, 70, coordinator())
    again = put_weight(season.rock, line, 70, coordinator())
    expect first.int_at("unit_kg") == 70
    expect tally_of(line) == "0 delivered, 0 booked, 2 at {depot.value}"
    expect again.status() == 200 and again.body == first.body
  })
}

test "a withdrawn line can be corrected, and the rest of its request keeps its weight" {
  with_server(() => {
    rock = season_with_detour().rock
    body = `
      {"camp_id":3,"lines":[
        {"kind":"instruments","description":"Drills","quantity":2,"unit_kg":25},
        {"kind":"instruments","description":"Saws","quantity":2,"unit_kg":25}]}
      `
    request = rock.leader.post("/teams/{rock.id}/requests", body)
    expect put_quantity(rock, 1, 0).status() == 200

    corrected = put_weight(rock, 1, 30)
    expect corrected.status() == 200
    expect corrected.int_at("unit_kg") == 30 and corrected.int_at("requested") == 0
    expect all_cargo().json_at("items.1") == request.json_at("lines.1")
  })
}

test "a weight is a whole number from 1 to 100,000" {
  with_server(() => {
    season = season_with_detour()
    (rock, line) = (season.rock, new_line(season.rock, far, 2, unit_kg: 25))
    before = all_cargo().body
    for body in [`{"unit_kg":0}`, `{"unit_kg":100001}`, `{"unit_kg":12.5}`, `{}`] {
      expect rock.leader.put("/teams/{rock.id}/cargo/{line}/weight", body).status() == 400
    }

    expect all_cargo().body == before
    for unit_kg in [1, 100_000] {
      expect put_weight(rock, line, unit_kg).int_at("unit_kg") == unit_kg
    }
  })
}

test "anyone else is refused, just as they are for the quantity" {
  with_server(() => {
    season = season_with_detour()
    (rock, ice, outsider) = (season.rock, season.ice, researcher_of(season.ice))
    line = new_line(rock, far, 2, unit_kg: 25)
    before = all_cargo().body
    for (team, id, caller, status) in [
      (rock, line, outsider, 404),
      (ice, line, outsider, 404),
      (ice, line, coordinator(), 404),
      (rock, line, season.pilot.client, 404),
      (rock, line, anonymous(), 401),
      (rock, 99, rock.leader, 404),
    ] {
      refused = put_weight(team, id, 30, caller)
      resized = put_quantity(team, id, 3, caller)
      expect refused.status() == status and refused.body == resized.body
    }

    expect all_cargo().body == before
  })
}

test "a coordinator's correction that would overload a flight is refused, until there's room" {
  with_server(() => {
    season = season_with_detour()
    (drums, crate) =
      (new_line(season.rock, far, 5, unit_kg: 160), new_line(season.ice, far, 1, unit_kg: 100))
    flight = new_flight(season.pilot, [far])
    expect post_load(flight, drums, 5).status() == 201
    load = new_load(flight, crate, 1)
    (rock, ice) = (season.rock, season.ice)
    expect put_weight(rock, drums, 180, coordinator()).int_at("booked") == 5

    before = all_cargo().body
    expect refusal(put_weight(rock, drums, 181, coordinator())) == "409 too_heavy"
    expect refusal(put_weight(ice, crate, 101, coordinator())) == "409 too_heavy"
    expect all_cargo().body == before

    expect coordinator().delete("/flights/{flight}/loads/{load}").status() == 204
    expect put_weight(rock, drums, 181, coordinator()).status() == 200
  })
}

test "a correction has to fit each leg of each planned flight, including the leg home" {
  is_tight_one_first = each(true, false)
  with_server(() => {
    season = season_with_detour()
    (rock, stops) = (season.rock, [near, far])
    boxes = new_home_line(rock, far, 5, unit_kg: 10)
    (first, second) = (new_flight(season.pilot, stops), new_flight(season.pilot, stops))
    (tight, roomy) = if is_tight_one_first { (first, second) } else { (second, first) }
    expect post_load(roomy, boxes, 1, from: far).status() == 201
    for _ in 0..2 { expect post_load(tight, boxes, 2, from: far).status() == 201 }

    // The fuel is off before the boxes board, and the waste comes home with them.
    expect post_load(tight, new_line(season.ice, far, 8, unit_kg: 100), 8).status() == 201
    waste = new_home_line(season.ice, near, 2, "waste")
    expect post_load(tight, waste, 2, from: near).status() == 201

    expect put_weight(rock, boxes, 200, coordinator()).status() == 200
    expect refusal(put_weight(rock, boxes, 201, coordinator())) == "409 too_heavy"
  })
}

test "a flight that's flown or canceled doesn't limit a correction" {
  with_server(() => {
    season = season_with_detour()
    (rock, line) = (season.rock, new_line(season.rock, far, 2, unit_kg: 100))
    (flown, canceled) = (new_flight(season.pilot, [far]), new_flight(season.pilot, [far]))
    legs = [leg(far, 60, [(new_load(flown, line, 1), 1)]), leg(station, 60)]
    expect post_report(season.pilot.client, flown, legs).status() == 201
    expect post_load(canceled, line, 1).status() == 201
    expect coordinator().post("/flights/{canceled}/cancel", "").status() == 204
    expect put_weight(rock, line, 99_999).status() == 200

    // Nor does it matter that nothing of the line remains.
    resized = put_quantity(rock, line, 1)
    expect resized.int_at("remaining") == 0
    expect put_weight(rock, line, 100_000).int_at("delivered") == 1
  })
}

test "corrections, a booking and a new plan at the same time can't use the same room" {
  first = each(0..4)
  with_server(() => {
    season = season_with_detour()
    (drums, crate) =
      (new_line(season.rock, far, 1, unit_kg: 400), new_line(season.ice, far, 1, unit_kg: 400))
    (extra, flight) = (new_line(season.ice, far, 1, unit_kg: 200), new_flight(season.pilot, [far]))
    for line in [drums, crate] { expect post_load(flight, line, 1).status() == 201 }

    // Each of these takes all of the spare 200 kg.
    smaller = flight_body(season.pilot, [far], payload_kg: 800)
    replies = tasks.map_index(4, i => match (first + i) % 4 {
      0 => put_weight(season.rock, drums, 600, coordinator())
      1 => put_weight(season.ice, crate, 600, coordinator())
      2 => post_load(flight, extra, 1)
      else => coordinator().put("/flights/{flight}", smaller)
    })

    expect replies.filter(reply => reply.status() >= 300).map(reply => refusal(reply))
      == ["409 too_heavy", "409 too_heavy", "409 too_heavy"]

    loads = coordinator().get("/flights/{flight}/loads")
    expect List
        .filled_by(loads.int_at("items.size"), at => loads.int_at("items.{at}.unit_kg"))
        .sum()
      == coordinator().get("/flights/{flight}").int_at("payload_kg")
  })
}

test "a team's heavier weight and a booking at the same time can't both count" {
  first = each(0..2)
  with_server(() => {
    season = season_with_detour()
    (crate, flight) = (new_line(season.rock, far, 1, unit_kg: 10), new_flight(season.pilot, [far]))
    replies = tasks.map_index(2, i => {
      if i == first { put_weight(season.rock, crate, 1001) } else { post_load(flight, crate, 1) }
    })

    is_booked = replies[1 - first].status() == 201
    expect replies.filter(reply => reply.status() >= 300).map(reply => refusal(reply))
      == [if is_booked { "409 line_is_booked" } else { "409 too_heavy" }]
  })
}

test "only a coordinator can raise the weight of a line that's booked" {
  with_server(() => {
    season = season_with_detour()
    (rock, researcher) = (season.rock, researcher_of(season.rock))
    (crate, flight) = (new_line(rock, far, 1, unit_kg: 10), new_flight(season.pilot, [far]))
    load = new_load(flight, crate, 1)
    person = new_line(season.ice, far, 1, "people", unit_kg: 83)

    first = put_weight(rock, crate, 11, researcher)
    expect refusal(first) == "409 line_is_booked"
    expect first.text_at("error").contains("Ask a coordinator")
    for is_person_booked in [false, true] {
      if is_person_booked { expect post_load(flight, person, 1).status() == 201 }
      before = all_cargo().body
      for caller in [researcher, rock.leader] {
        for unit_kg in [11, 950, 100_000] {
          refused = put_weight(rock, crate, unit_kg, caller)
          expect refused.status() == 409 and refused.body == first.body
        }
      }

      expect all_cargo().body == before
    }

    for unit_kg in [10, 9] {
      expect put_weight(rock, crate, unit_kg, researcher).status() == 200
    }

    expect put_weight(rock, crate, 917, coordinator()).status() == 200
    expect refusal(put_weight(rock, crate, 918, coordinator())) == "409 too_heavy"
    expect tally_of(crate) == "0 delivered, 1 booked"

    expect coordinator().delete("/flights/{flight}/loads/{load}").status() == 204
    expect put_weight(rock, crate, 2000, researcher).status() == 200
  })
}

type Kg = Int where 1 <= it <= 1000
data Attempt { by_leader: Bool, unit_kg: Kg }

// The rock team has a line on each of two flights, which differ only in what else is aboard.
test "a team's corrections get the same answers, whatever the room" (
  others: [Kg; 2],
  attempts: [Attempt; 6],
) {
  set_time_limit(2m)
  with_server(() => {
    season = season_with_detour()
    researcher = researcher_of(season.rock)
    crates = others.map(other_kg => {
      flight = new_flight(season.pilot, [far], payload_kg: 1200)
      crate = new_line(season.rock, far, 2, unit_kg: 200)
      expect post_load(flight, crate, 1).status() == 201
      expect post_load(flight, new_line(season.ice, far, 1, unit_kg: other_kg), 1).status() == 201
      crate
    })

    for attempt in attempts {
      caller = if attempt.by_leader { season.rock.leader } else { researcher }
      (a, b) = (
        put_weight(season.rock, crates[0], attempt.unit_kg, caller),
        put_weight(season.rock, crates[1], attempt.unit_kg, caller),
      )
      expect a.status() == b.status() and (a.status() == 200 or a.body == b.body)
    }
  })
}
