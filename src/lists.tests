// The order of the lists that go by day, and their pages.
import keys { KeyChecks }
import server/scenarios { Reply }
import ./ids { station }
import ./samples { far, leg }
import ./scenes {
  Season, coordinator, flight_body, new_line, new_load, season_with_detour, set_allowance,
  test_keys, with_server,
}

with scenarios
with Keys, KeyChecks = test_keys()

data Booked { flight: Int, load: Int }

// Plans a flight to the far camp, with one unit of the rock team's.
fn book_for(season: Season, day: Str) -> Booked {
  flight = coordinator().post("/flights", flight_body(season.pilot, [far], day: day)).int_at("id")
  Booked { flight, load: new_load(flight, new_line(season.rock, far, 1), 1) }
}

// The second is for the earliest day, and the other two share a day.
fn three_flights(season: Season) -> (Booked, Booked, Booked) {
  (book_for(season, "2027-02-10"), book_for(season, "2027-02-03"), book_for(season, "2027-02-10"))
}

fn column(list: Reply, field: Str) -> List<Int> {
  List.filled_by(list.int_at("items.size"), at => list.int_at("items.{at}.{field}"))
}

test "flights and bookings are listed by day, and then by age, a page at a time" {
  with_server(() => {
    season = season_with_detour()
    (pilot, rock) = (season.pilot.client, season.rock)
    (a, b, c) = three_flights(season)
    expect column(pilot.get("/flights"), "id") == [b.flight, a.flight, c.flight]
    expect column(rock.leader.get("/teams/{rock.id}/bookings"), "flight_id")
      == [b.flight, a.flight, c.flight]

    first = pilot.get("/flights?limit=2")
    expect column(first, "id") == [b.flight, a.flight]
    last = pilot.get("/flights?limit=2&after={first.text_at("next")}")
    expect column(last, "id") == [c.flight] and not last.body.contains(`"next"`)
    for limit in [0, 101] { expect pilot.get("/flights?limit={limit}").status() == 400 }
  })
}

test "charges are listed by their flights' days, whenever those were reported" {
  with_server(() => {
    season = season_with_detour()
    rock = season.rock
    set_allowance(rock, 100)
    (a, b, c) = three_flights(season)
    for booked in [c, b, a] {
      _ = season.fly(booked.flight, [leg(far, 60, [(booked.load, 1)]), leg(station, 60)])
    }

    charges = rock.leader.get("/teams/{rock.id}/charges")
    expect column(charges, "flight_id") == [b.flight, a.flight, c.flight]
    expect column(charges, "minutes") == [120, 120, 120]

    hours = rock.leader.get("/teams/{rock.id}")
    expect hours.int_at("used_minutes") == 360 and hours.int_at("remaining_minutes") == -260
    expect hours.json_at("remaining_hours") == "-4.33"
  })
}
