import keys { KeyChecks }
import server/access_test { Customer }
import server/request_search
import server/scenarios { TestClient }
import server/test_db
import ./ids { station }
import ./samples { leg }
import ./scenes {
  coordinator, flight_body, new_flight, new_home_line, new_line, new_load, new_person, new_site,
  new_team, post_load, post_report, put_quantity, put_time, put_weight, test_keys, with_server,
}

with scenarios
with Keys, KeyChecks = test_keys()

fn turn_page(client: TestClient, path: Str) {
  expect client.get("{path}?after={client.get("{path}?limit=1").text_at("next")}").status() == 200
}

// A team with a pilot of its own. Two flights have been billed, and another is planned.
fn set_up(name: Str) -> Customer {
  team = new_team(name)
  (researcher, pilot) =
    (new_person("{name} researcher", "researcher", team.id), new_person("{name} pilot", "pilot"))
  (camp, depot) = (new_site("Camp {team.id}", "camp", 30), new_site("Depot {team.id}", "depot", 20))
  expect put_time(camp, depot, 15).status() == 204
  line = new_line(team, camp, 8)
  expect put_quantity(team, line, 9).status() == 200

  for _ in 0..2 {
    flown = new_flight(pilot, [depot, camp])
    load = new_load(flown, line, 3)
    legs = [leg(depot, 20, [(load, 1)]), leg(camp, 15, [(load, 1)]), leg(station, 30)]
    expect post_report(pilot.client, flown, legs).status() == 201
  }

  planned = new_flight(pilot, [camp])
  expect coordinator().put("/flights/{planned}", flight_body(pilot, [depot, camp])).status() == 200
  removed = new_load(planned, line, 1)
  expect coordinator().delete("/flights/{planned}/loads/{removed}").status() == 204
  for from in [station, depot] { expect post_load(planned, line, 1, from).status() == 201 }

  expect put_weight(team, line, 90).status() == 200

  expect post_load(planned, new_home_line(team, camp, 2), 1, from: camp).status() == 201
  _ = new_line(team, camp, 2)
  for list in ["cargo", "bookings", "charges"] { turn_page(team.leader, "/teams/{team.id}/{list}") }
  for path in ["/sites", "/flight-times", "/flights"] { turn_page(pilot.client, path) }

  members = [team.leader, researcher.client]
  Customer {
    people: members + [pilot.client],
    staff: [coordinator()],
    staff_only: [
      "/accounts/*",
      "GET POST /teams",
      "PUT /teams/:team/allowance",
      "POST /sites",
      "PUT /flight-times",
      "GET /cargo",
      "POST /flights",
      "PUT /flights/:flight",
      "POST /flights/:flight/cancel",
      "POST DELETE /flights/:flight/loads/*",
    ],
    never_changes: [
      (members, "select * from share"),
      (members, "select * from load"),
      (members + [pilot.client], "select * from team"),
      ([pilot.client], "select id, requested, unit_kg from line"),
    ],
    refused: [
      (team.leader, "/flights/*"),
      (researcher.client, "GET /teams/:team"),
      (researcher.client, "GET /teams/:team/charges"),
      (pilot.client, "/teams/*"),
    ],
  }
}

test "each route keeps teams apart, and pilots too" {
  set_time_limit(10m)
  access_test.run(
    with_server,
    set_up,
    [
      // Sites are the whole station's, so any team may ask for cargo at any camp.
      :shared("/sites"),
      :shared("/flight-times"),
      :shared_input("POST /teams/:team/requests", "camp_id"),
    ],
    read_rows: test_db.rows,
  )
}

// The coordinator comes first, since most routes are only for them.
fn set_up_for_search(name: Str) -> Customer {
  Customer { people: [coordinator()] + set_up(name).people }
}

test "no request breaks a rule, or gets a 500" (seed: request_search.Seed) {
  set_time_limit(10m)

  // The search can't make up a report whose loads are on its flight. season.tests generates those.
  reports: [Str] = ["POST /flights/:flight/report"]
  request_search.run(with_server, seed, set_up_for_search, except: reports, requests: 100)
}
