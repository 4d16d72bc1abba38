// Coordinators plan flights, and pilots see their own.
import error
import json { Json }
import sql { Row }
import time { Date }
import server/db { Page, Tx }
import server/http { Created }
import server/row
import server/verbs { Verbs }
import ./access { Coordinator, Crew, OnFlight, Role }
import ./ids { AccountId, FlightId, LineId }
import ./inputs { Paging }
import ./manifest
import ./plan { PayloadKg, Plan, Seats, Stops }
import ./sites

pub fn add_routes(edit router: http.Router<access.Identity>) {
  router.read("GET /flights", list_flights)
  router.change("POST /flights", add_flight)
  router.query("GET /flights/:flight", show_flight)
  router.change("PUT /flights/:flight", replan)
  router.change("POST /flights/:flight/cancel", cancel)
}

pub type Status = planned | flown | canceled
pub Status is Json
pub Status is Row

pub data Flight {
  id: FlightId,
  status: Status,
  day: Date,
  pilot_id: AccountId,
  stops: Stops,
  payload_kg: PayloadKg,
  seats: Seats,
}

pub Flight is Json
pub Flight is Row

pub fn Flight.plan(self) -> Plan {
  Plan { stops: @stops, payload_kg: @payload_kg, seats: @seats }
}

// Every change to a flight starts here, since one that's flown or canceled is final.
pub fn find_planned(edit tx: Tx, on: OnFlight) -> Flight {
  claim if succeeds { result.status == :planned }

  flight = error.found(tx.find_for_update<Flight>(on.own_flight(), on.flight))
  if flight.status != :planned {
    fail error.conflict("That flight is already {flight.status}.", code: "not_planned")
  }

  flight
}

// Refuses unless each planned flight that the line is booked on still has room for all its loads.
// The answer depends on other teams' cargo, so only a coordinator may ask.
pub fn check_line_fits(coordinator: Coordinator, edit tx: Tx, line: LineId) {
  loads = access.all_cargo(coordinator).loads()
  planned = tx.all<Flight>("""
    select * from {access.all_flights(coordinator)}
    where status = 'planned'
      and id in (select load.flight_id from {loads} where load.line_id = {line})
    """)

  for flight in planned {
    on = access.on_flight(coordinator, flight.id)
    manifest.check_fit(flight.plan(), manifest.read(edit tx, on))
  }
}

data Filter is http.Query { status: Status? = none }

fn list_flights(crew: Crew, filter: Filter, paging: Paging) -> Page<Flight> {
  var rows = crew.flights()
  if filter.status is some(status) { rows = rows.where("status = {status}") }
  db.page<Flight>(rows, "day, id", paging.page())
}

fn show_flight(on: OnFlight, edit tx: Tx) -> Flight {
  error.found(tx.find<Flight>(on.own_flight(), on.flight))
}

data NewFlight is Json {
  day: Date,
  pilot_id: AccountId,
  stops: Stops,
  payload_kg: PayloadKg,
  seats: Seats,
}

fn check_pilot_and_stops(coordinator: Coordinator, edit tx: Tx, new: NewFlight) {
  role = tx.one<Role>("select role from {access.accounts(coordinator)} where id = {new.pilot_id}")
  error.check(role == :pilot, "That account isn't a pilot's.", code: "not_a_pilot")
  for at, stop in new.stops {
    error.check(
      sites.kind_of(edit tx, stop) != :station and not new.stops[..at].has(stop),
      "The stops are camps and depots, each named once.",
      code: "bad_stops",
    )
  }
}

fn add_flight(coordinator: Coordinator, edit tx: Tx, new: NewFlight) -> Created<Flight> {
  check_pilot_and_stops(coordinator, edit tx, new)
  Created(row.required(tx.execute_one<Flight>("""
    insert into {access.all_flights(coordinator)} (day, pilot_id, stops, payload_kg, seats)
    values ({new.day}, {new.pilot_id}, {new.stops}::bigint[], {new.payload_kg}, {new.seats})
    returning *
    """)))
}

fn replan(coordinator: Coordinator, edit tx: Tx, flight: FlightId, new: NewFlight) -> Flight {
  on = access.on_flight(coordinator, flight)
  planned = find_planned(edit tx, on)
  check_pilot_and_stops(coordinator, edit tx, new)

  NewFlight { day, pilot_id, stops, payload_kg, seats } = new
  changed = Flight { id: flight, status: :planned, day, pilot_id, stops, payload_kg, seats }
  manifest.check_fit(changed.plan(), manifest.read(edit tx, on))
  tx.save(on.own_flight(), planned, changed)
  changed
}

fn cancel(coordinator: Coordinator, edit tx: Tx, flight: FlightId) {
  on = access.on_flight(coordinator, flight)
  planned = find_planned(edit tx, on)
  for load in manifest.read(edit tx, on) { manifest.end_booking(edit tx, on, load, []) }
  tx.save(on.own_flight(), planned, Flight { ..copy planned, status: :canceled })
}
