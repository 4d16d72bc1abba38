// Coordinators plan flights, and pilots see their own.
import error
import json { Json }
import sql { Row }
import time { Date }
import server/db { Page, Tx }
import server/http { Created }
import server/row
import server/verbs { Verbs }
import ./access { Coordinator, Crew, FlightRows, Role }
import ./ids { AccountId, FlightId }
import ./inputs { Paging }
import ./plan { PayloadKg, Seats, Stops }
import ./sites

pub fn add_routes(edit router: http.Router<Text>) {
  router.read("GET /flights", list_flights)
  router.change("POST /flights", add_flight)
  router.query("GET /flights/:id", show_flight)
  router.change("PUT /flights/:id", replan)
  router.change("POST /flights/:id/cancel", cancel)
}

pub type Status = planned | flown | canceled
pub Status is Json
pub Status is Row

pub data Flight {
  id: FlightId,
  status: Status,
  day: Date,
  pilot_id: AccountId,
  stops: Stops,
  payload_kg: PayloadKg,
  seats: Seats,
}

pub Flight is Json
pub Flight is Row

// Every change to a flight starts here, since one that's flown or canceled is final.
pub fn find_planned(edit tx: Tx, rows: FlightRows, id: FlightId) -> Flight {
  claim if succeeds { result.status == :planned }

  flight = error.found(tx.find_for_update<Flight>(rows, id))
  if flight.status != :planned {
    fail error.conflict("That flight is already {flight.status}.", code: "not_planned")
  }

  flight
}

data Filter is http.Query { status: Status? = none }

fn list_flights(crew: Crew, filter: Filter, paging: Paging) -> Page<Flight> {
  var rows = crew.flights()
  if filter.status is some(status) { rows = rows.where("status = {status}") }
  db.page<Flight>(rows, "day, id", paging.page())
}

fn show_flight(crew: Crew, edit tx: Tx, id: FlightId) -> Flight {
  error.found(tx.find<Flight>(crew.flights(), id))
}

data NewFlight is Json {
  day: Date,
  pilot_id: AccountId,
  stops: Stops,
  payload_kg: PayloadKg,
  seats: Seats,
}

fn check_pilot_and_stops(coordinator: Coordinator, edit tx: Tx, new: NewFlight) {
  role = tx.one<Role>("select role from {access.accounts(coordinator)} where id = {new.pilot_id}")
  error.check(role == :pilot, "That account isn't a pilot's.", code: "not_a_pilot")
  for at, stop in new.stops {
    error.check(
      sites.kind_of(edit tx, stop) != :station and not new.stops[..at].has(stop),
      "The stops are camps and depots, each named once.",
      code: "bad_stops",
    )
  }
}

fn add_flight(coordinator: Coordinator, edit tx: Tx, new: NewFlight) -> Created<Flight> {
  check_pilot_and_stops(coordinator, edit tx, new)
  Created(row.required(tx.execute_one<Flight>("""
    insert into {access.all_flights(coordinator)} (day, pilot_id, stops, payload_kg, seats)
    values ({new.day}, {new.pilot_id}, {new.stops}::bigint[], {new.payload_kg}, {new.seats})
    returning *
    """)))
}

fn replan(coordinator: Coordinator, edit tx: Tx, id: FlightId, new: NewFlight) -> Flight {
  rows = access.all_flights(coordinator)
  flight = find_planned(edit tx, rows, id)
  check_pilot_and_stops(coordinator, edit tx, new)

  NewFlight { day, pilot_id, stops, payload_kg, seats } = new
  changed = Flight { id, status: :planned, day, pilot_id, stops, payload_kg, seats }
  tx.save(rows, flight, changed)
  changed
}

fn cancel(coordinator: Coordinator, edit tx: Tx, id: FlightId) {
  rows = access.all_flights(coordinator)
  flight = find_planned(edit tx, rows, id)
  tx.save(rows, flight, Flight { ..copy flight, status: :canceled })
}
