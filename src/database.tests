import keys { KeyChecks }
import sql
import server/db { Tx }
import server/scenarios
import server/test_db
import ./ids { station }
import ./samples { depot, leg, turnback }
import ./scenes { new_flight, new_line, new_season, post_load, post_report, test_keys, with_server }

with scenarios
with Keys, KeyChecks = test_keys()

// Returns the failure of a transaction that no route would make.
fn failure_of(statements: [Sql]) -> Text {
  with db.Pool = db.new_pool(), db.Db = test_db.of_scene() {
    db.transaction(tx => {
      for statement in statements { tx.execute(db.unchecked(statement)) }
    }) catch e {
      return "{e}"
    }
  }

  "none"
}

test "the database refuses a write that breaks a rule" {
  with_server(() => {
    season = new_season()
    flight = new_flight(season.pilot, [season.depot])
    _ = post_load(flight, new_line(season.ice, season.far, 5), 5, to: season.depot)
    legs = [leg(depot, 40, [(1, 5)]), turnback(station, 70)]
    expect post_report(season.pilot.client, flight, legs).int_at("station_minutes") == 70

    expect failure_of(["update waiting set quantity = 4"]).contains("line_adds_up")
    expect failure_of(["delete from waiting", "update line set delivered = 5"])
      .contains("delivered_only_at_camp")
    expect failure_of(["delete from waiting", "update line set booked = 5"])
      .contains("booked_is_on_planned_flights")
    expect failure_of(["update share set minutes = minutes - 1"]).contains("bill_adds_up")
    expect failure_of(["update leg set turned_back = true"]).contains("station_pays_for_turnbacks")
    expect failure_of(["update flight set status = 'canceled'"]).contains("closed_flight_is_final")
    expect failure_of(["delete from flight_time"]).contains("site_has_time_from_station")
  })
}
