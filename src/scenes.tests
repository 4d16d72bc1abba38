// Helpers for the tests that run the real server beside an empty database, on a simulated network
// and clock.
import json { Json }
import keys { FakeKeys }
import sql
import server/db { Schema, Tx }
import server/scenarios { Reply, TestClient, as_user }
import server/test_db
import ./database
import ./ids { SiteId, station }
import ./main as server
import ./samples { depot, far, near }
import ./trip { Leg }

const admin_token: Str = "the admin's token for tests"

// The test database accepts any client, so its password is empty.
pub fn test_keys() -> FakeKeys {
  FakeKeys.with_keys([("DATABASE_URL", "".bytes), ("ADMIN_TOKEN", admin_token.bytes)])
}

pub fn with_server(scene: fn()) { test_db.run(server.main, database.Migrations.steps, scene) }

pub fn with_token(name: Str, token: Str) -> TestClient {
  as_user(name).with_header("authorization", "Bearer {token}")
}

pub fn coordinator() -> TestClient { with_token("coordinator", admin_token) }

// A refusal's status and code, as in "409 name_taken".
pub fn refusal(reply: Reply) -> Text { "{reply.status()} {reply.text_at("code")}" }

pub data Person { id: Int, client: TestClient }

pub fn new_person(name: Str, role: Str, team_id: Int? = none) -> Person {
  body = json.object().put("name", name).put("role", role).put("team_id", team_id).finish()
  id = coordinator().post("/accounts", body).int_at("id")
  sign_in(name, id)
}

// Gives an account that already exists a new token.
pub fn sign_in(name: Str, id: Int) -> Person {
  token = coordinator().post("/accounts/{id}/token", "").text_at("token")
  Person { id, client: with_token(name, token) }
}

// The helpers that act for a team call as its leader, unless they're given another `caller`.
pub data Team { id: Int, leader: TestClient }

pub fn new_team(name: Str, allowance_minutes: Int = 600) -> Team {
  body = json.object().put("name", name).put("allowance_minutes", allowance_minutes).finish()
  with_new_leader(name, coordinator().post("/teams", body).int_at("id"))
}

pub fn with_new_leader(name: Str, id: Int) -> Team {
  Team { id, leader: new_person("{name} leader", "leader", id).client }
}

pub fn set_allowance(team: Team, minutes: Int) {
  body = json.object().put("allowance_minutes", minutes).finish()
  expect coordinator().put("/teams/{team.id}/allowance", body).status() == 204
}

pub fn new_site(name: Str, kind: Str, minutes_from_station: Int) -> SiteId {
  body = json.object()
    .put("name", name)
    .put("kind", kind)
    .put("minutes_from_station", minutes_from_station)
  SiteId(coordinator().post("/sites", body.finish()).int_at("id"))
}

pub fn put_time(site_a: SiteId, site_b: SiteId, minutes: Int) -> Reply {
  body = json.object().put("site_a", site_a).put("site_b", site_b).put("minutes", minutes)
  coordinator().put("/flight-times", body.finish())
}

data RequestLine is Json { kind: Text, description: Text, quantity: Int, unit_kg: Int }

// Asks for one line of cargo.
pub fn post_request(
  team: Team,
  camp: SiteId,
  quantity: Int,
  kind: Str = "fuel",
  unit_kg: Int = 100,
  direction: Str = "out",
  caller: TestClient? = none,
) -> Reply {
  line = RequestLine { kind, description: "supplies", quantity, unit_kg }
  body = json.object().put("camp_id", camp).put("direction", direction).put("lines", [line])
  (caller else team.leader).post("/teams/{team.id}/requests", body.finish())
}

pub fn new_line(
  team: Team,
  camp: SiteId,
  quantity: Int,
  kind: Str = "fuel",
  unit_kg: Int = 100,
) -> Int {
  post_request(team, camp, quantity, kind, unit_kg).int_at("lines.0.id")
}

pub fn new_home_line(
  team: Team,
  camp: SiteId,
  quantity: Int,
  kind: Str = "samples",
  unit_kg: Int = 100,
) -> Int {
  post_request(team, camp, quantity, kind, unit_kg, direction: "home").int_at("lines.0.id")
}

pub fn put_quantity(team: Team, line: Int, quantity: Int, caller: TestClient? = none) -> Reply {
  body = json.object().put("quantity", quantity).finish()
  (caller else team.leader).put("/teams/{team.id}/cargo/{line}/quantity", body)
}

pub fn put_weight(team: Team, line: Int, unit_kg: Int, caller: TestClient? = none) -> Reply {
  body = json.object().put("unit_kg", unit_kg).finish()
  (caller else team.leader).put("/teams/{team.id}/cargo/{line}/weight", body)
}

pub fn flight_body(
  pilot: Person,
  stops: [SiteId],
  payload_kg: Int = 1000,
  seats: Int = 2,
  day: Str = "2027-03-02",
) -> Text {
  json.object()
    .put("day", day)
    .put("pilot_id", pilot.id)
    .put("stops", stops)
    .put("payload_kg", payload_kg)
    .put("seats", seats)
    .finish()
}

pub fn new_flight(pilot: Person, stops: [SiteId], payload_kg: Int = 1000, seats: Int = 2) -> Int {
  coordinator().post("/flights", flight_body(pilot, stops, payload_kg, seats)).int_at("id")
}

data LoadBody is Json { line_id: Int, quantity: Int, from_site_id: SiteId?, to_site_id: SiteId? }

// A site that isn't named is left out of the body, so by default the load goes the whole way.
pub fn post_load(
  flight: Int,
  line: Int,
  quantity: Int,
  from: SiteId? = none,
  to: SiteId? = none,
) -> Reply {
  body = LoadBody { line_id: line, quantity, from_site_id: from, to_site_id: to }
  coordinator().post("/flights/{flight}/loads", json.encode(body))
}

pub fn new_load(
  flight: Int,
  line: Int,
  quantity: Int,
  from: SiteId? = none,
  to: SiteId? = none,
) -> Int {
  post_load(flight, line, quantity, from, to).int_at("id")
}

pub fn post_report(client: TestClient, flight: Int, legs: [Leg]) -> Reply {
  client.post("/flights/{flight}/report", json.object().put("legs", legs).finish())
}

// A report's bill, as in "station 0, 1: 45 of 60". Each share is "team: minutes of solo minutes".
pub fn bill_of(report: Reply) -> Text {
  var text = "station {report.int_at("station_minutes")}"
  for at in 0..report.int_at("shares.size") {
    share = "shares.{at}"
    text.add(", {report.int_at("{share}.team_id")}: {report.int_at("{share}.minutes")}")
    text.add(" of {report.int_at("{share}.solo_minutes")}")
  }

  text
}

// Where a line's cargo is, as in "4 delivered, 0 booked, 6 at 1". Lines are numbered from 1.
pub fn tally_of(line: Int) -> Text {
  (listed, item) = (coordinator().get("/cargo?all=true"), "items.{line - 1}")
  var text =
    "{listed.int_at("{item}.delivered")} delivered, {listed.int_at("{item}.booked")} booked"
  for at in 0..listed.int_at("{item}.waiting.size") {
    pile = "{item}.waiting.{at}"
    text.add(", {listed.int_at("{pile}.quantity")} at {listed.int_at("{pile}.site_id")}")
  }

  text
}

pub data Season { ice: Team, rock: Team, pilot: Person }

// Adds the sites of samples.tests. The near camp is 30 minutes out, the far one 60 and the
// depot 40.
pub fn new_season() -> Season {
  expect new_site("Near", "camp", 30) == near
  expect new_site("Far", "camp", 60) == far
  expect new_site("Depot", "depot", 40) == depot
  expect put_time(near, far, 45).status() == 204 and put_time(depot, far, 25).status() == 204
  pilot = new_person("pat", "pilot")
  Season { ice: new_team("ice"), rock: new_team("rock"), pilot }
}

// The depot is 70 minutes out, and 90 from the far camp, so a call there is a long detour.
pub fn season_with_detour() -> Season {
  season = new_season()
  expect put_time(station, depot, 70).status() == 204
  expect put_time(depot, far, 90).status() == 204
  season
}

// Has the season's pilot report a flight, and returns its bill.
pub fn Season.fly(self, flight: Int, legs: [Leg]) -> Text {
  bill_of(post_report(@pilot.client, flight, legs))
}

// Returns the failure of a transaction that no route would make.
pub fn failure_of(statements: [Sql]) -> Text {
  with db.Pool = db.new_pool(), db.Db = test_db.of_scene() {
    db.transaction(tx => {
      for statement in statements { tx.execute(db.unchecked(statement)) }
    }) catch e {
      return "{e}"
    }
  }

  "none"
}
