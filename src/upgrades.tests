// Starts today's server on databases that older versions wrote.
import keys { KeyChecks }
import sql
import server/db { Schema }
import server/scenarios
import server/test_db
import ./database { Migrations }
import ./ids { station }
import ./main as server
import ./samples { depot, far, leg, near }
import ./scenes {
  bill_of, coordinator, failure_of, new_flight, new_home_line, new_load, post_load, post_report,
  put_quantity, refusal, sign_in, tally_of, test_keys, with_new_leader, with_token,
}

with scenarios
with Keys, KeyChecks = test_keys()

// A version is known by how many of the steps in database.stet it had. New steps only go at the
// end, so these numbers never change. Each comment names the first step that the version lacked.
table OldVersion          | step_count: Size {
  before_admin_token_rule | 20  // admin_has_no_stored_token
  before_homeward_cargo   | 21  // add_samples_and_waste
  before_drops_had_sites  | 29  // add_drop_line_and_site
}

// `inserts` add the rows that the old version left. The database checks its rules after each, so
// rows that depend on each other go in one statement.
fn upgrade_from(version: OldVersion, inserts: [Sql], scene: fn()) {
  test_db.run(server.main, Migrations.steps[..version.step_count], inserts: inserts, scene)
}

test "an upgrade ends a token that was stored for the admin, and keeps the others" {
  inserts: [Sql] = [
    "update account set token_hash = sha256('the second token of the admin')",
    "insert into account (name, role, token_hash) values ('pat', 'pilot', sha256('the token of a pilot'))",
  ]
  upgrade_from(:before_admin_token_rule, inserts, () => {
    expect with_token("admin", "the second token of the admin").get("/sites").status() == 401
    expect with_token("pat", "the token of a pilot").get("/sites").status() == 200

    // A constraint's failure doesn't have its name.
    expect failure_of(["update account set token_hash = 'x' where id = 1"]) == "a value is invalid"
    expect failure_of(["update account set token_hash = 'x' where id = 2"]) == "none"
  })
}

test "an upgrade makes stored requests outward, and a flight that was planned can bring cargo home" {
  inserts: [Sql] = [
    """
      do $$ begin
      insert into team (name, allowance_minutes) values ('ice', 600);
      insert into account (name, role) values ('pat', 'pilot');
      insert into site (name, kind) values ('Near', 'camp');
      insert into flight_time values (1, 2, 30);
      insert into request (team_id, camp_id, requested_by) values (1, 2, 1);
      insert into line (request_id, team_id, kind, description, unit_kg, requested, booked)
        values (1, 1, 'fuel', 'drums', 100, 10, 10);
      insert into flight (day, pilot_id, stops, payload_kg, seats)
        values ('2027-01-02', 2, array[2], 1000, 2);
      insert into load (flight_id, line_id, quantity, from_site_id, to_site_id)
        values (1, 1, 10, 1, 2);
      end $$
      """,
  ]
  upgrade_from(:before_homeward_cargo, inserts, () => {
    expect coordinator().get("/teams/1/bookings").text_at("items.0.direction") == "out"
    waste = new_home_line(with_new_leader("ice", 1), near, 10, "waste")
    expect post_load(1, waste, 10, from: near).status() == 201
    legs = [leg(near, 30, [(1, 10)]), leg(station, 30, [(2, 10)])]
    expect bill_of(post_report(coordinator(), 1, legs)) == "station 0, 1: 60 of 60"
    for line in [1, waste] { expect tally_of(line) == "10 delivered, 0 booked" }
  })
}

test "a stranding that an older version stored counts, and its bills stay as they were" {
  // Four of the eight drums have been fetched already, for all 220 minutes.
  inserts: [Sql] = [
    """
      do $$ begin
      insert into team (name, allowance_minutes) values ('ice', 600), ('rock', 600);
      insert into account (name, role) values ('pat', 'pilot');
      insert into site (name, kind) values ('Near', 'camp'), ('Far', 'camp'), ('Side', 'depot');
      insert into flight_time values (1, 2, 30), (1, 3, 60), (1, 4, 70), (2, 3, 45), (3, 4, 90);
      insert into request (team_id, camp_id, requested_by) values (2, 3, 1);
      insert into line (request_id, team_id, kind, description, unit_kg, requested, delivered)
        values (1, 2, 'fuel', 'drums', 100, 8, 4);
      insert into waiting values (1, 4, 4);
      insert into flight (status, day, pilot_id, stops, payload_kg, seats, station_minutes) values
        ('flown', '2027-01-02', 2, array[3], 1000, 2, 180),
        ('flown', '2027-01-03', 2, array[4, 3], 1000, 2, 0);
      insert into load (flight_id, line_id, quantity, from_site_id, to_site_id)
        values (1, 1, 8, 1, 3), (2, 1, 4, 4, 3);
      insert into leg values (1, 0, 4, 110, true), (1, 1, 1, 70, false),
        (2, 0, 4, 70, false), (2, 1, 3, 90, false), (2, 2, 1, 60, false);
      insert into load_drop values (1, 0, 1, 8), (2, 1, 2, 4);
      insert into share values (2, 2, 220, 220);
      end $$
      """,
  ]
  upgrade_from(:before_homeward_cargo, inserts, () => {
    flight = new_flight(sign_in("pat", 2), [depot, far])
    load = new_load(flight, 1, 4, from: depot)
    legs = [leg(depot, 70), leg(far, 90, [(load, 4)]), leg(station, 60)]
    expect bill_of(post_report(coordinator(), flight, legs)) == "station 100, 2: 120 of 120"
    expect tally_of(1) == "8 delivered, 0 booked"
    expect coordinator().get("/cargo?all=true").text_at("items.0.direction") == "out"
    expect bill_of(coordinator().get("/flights/2/report")) == "station 0, 2: 220 of 220"
  })
}

test "a stranding at a line's own camp counts if an older version stored it" {
  inserts: [Sql] = [
    """
      do $$ begin
      insert into team (name, allowance_minutes) values ('ice', 600), ('rock', 600);
      insert into account (name, role) values ('pat', 'pilot');
      insert into site (name, kind) values ('Near', 'camp'), ('Far', 'camp');
      insert into flight_time values (1, 2, 30), (1, 3, 60), (2, 3, 45);
      insert into request (team_id, camp_id, direction, requested_by) values (2, 3, 'home', 1);
      insert into line (request_id, team_id, kind, description, unit_kg, requested)
        values (1, 2, 'people', 'party', 100, 4);
      insert into waiting values (1, 3, 4);
      insert into flight (status, day, pilot_id, stops, payload_kg, seats, station_minutes) values
        ('flown', '2027-01-02', 2, array[3], 1000, 4, 70),
        ('flown', '2027-01-03', 2, array[2], 1000, 4, 160);
      insert into load (flight_id, line_id, quantity, from_site_id, to_site_id)
        values (1, 1, 4, 3, 1), (2, 1, 4, 2, 1);
      insert into leg values (1, 0, 3, 60, false), (1, 1, 2, 70, true), (1, 2, 1, 30, false),
        (2, 0, 2, 30, false), (2, 1, 3, 70, true), (2, 2, 1, 60, false);
      insert into load_drop values (1, 1, 1, 4), (2, 1, 2, 4);
      insert into share values (1, 2, 120, 90);
      end $$
      """,
  ]
  upgrade_from(:before_drops_had_sites, inserts, () => {
    rock = with_new_leader("rock", 2)
    expect refusal(put_quantity(rock, 1, 5)) == "409 line_is_stranded"
    expect put_quantity(rock, 1, 4).status() == 200

    flight = new_flight(sign_in("pat", 2), [far], seats: 4)
    legs = [leg(far, 60), leg(station, 60, [(new_load(flight, 1, 4), 4)])]
    expect bill_of(post_report(coordinator(), flight, legs)) == "station 120"
    expect tally_of(1) == "4 delivered, 0 booked"
    expect bill_of(coordinator().get("/flights/1/report")) == "station 70, 2: 90 of 120"
  })
}
