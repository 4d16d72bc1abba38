// Coordinators assign request lines to flights.
import error
import json { Json }
import sql { Row }
import time { Date }
import server/db { Page, Tx }
import server/http { Created }
import server/row
import server/verbs { Verbs }
import ./access { Coordinator, Member, OnFlight }
import ./cargo { Count, Direction }
import ./flights
import ./ids { FlightId, LineId, LoadId, SiteId, station }
import ./inputs { Paging }
import ./lines
import ./manifest { Load, max_loads }
import ./sites
import ./teams

pub fn add_routes(edit router: http.Router<access.Identity>) {
  router.query("GET /flights/:flight/loads", list_loads)
  router.change("POST /flights/:flight/loads", add_load)
  router.change("DELETE /flights/:flight/loads/:id", remove_load)
  router.query("GET /teams/:team/bookings", list_bookings)
}

data Loads is Json { items: List<Load> }

fn list_loads(on: OnFlight, edit tx: Tx) -> Loads { Loads { items: manifest.read(edit tx, on) } }

data NewLoad {
  line_id: LineId,
  quantity: Count,
  from_site_id: SiteId? = none,  // the line's origin, if it's left out
  to_site_id: SiteId?? = none,   // the line's destination, if it's left out or null
}

NewLoad is Json { null_is_none = false }

fn add_load(
  coordinator: Coordinator,
  edit tx: Tx,
  flight: FlightId,
  new: NewLoad,
) -> Created<Load> {
  on = access.on_flight(coordinator, flight)
  planned = flights.find_planned(edit tx, on)
  rows = access.all_cargo(coordinator)
  line = lines.find(edit tx, rows, new.line_id)
    else fail error.bad_request("There's no such request line.", code: "unknown_line")

  from = new.from_site_id else line.direction.origin(line.camp_id)
  destination = line.direction.destination(line.camp_id)
  to = if new.to_site_id is some(some(site)) { site } else { destination }
  error.check(
    if to == station {
      from != station
    } else {
      to == destination or sites.kind_of(edit tx, to) == :depot
    },
    "A load goes out to its requested camp, to a depot, or back to the station.",
    code: "wrong_destination",
  )

  // What's already in the field can always be fetched, even if that overdraws its team.
  if from == station {
    teams.check_has_time_left(coordinator, edit tx, line.team_id)
  }

  lines.change_tally(edit tx, rows, line, tally => tally.book(from, new.quantity))
  id = row.required(tx.execute_one<LoadId>("""
    insert into {on.loads()} (flight_id, line_id, quantity, from_site_id, to_site_id)
    values ({flight}, {line.id}, {new.quantity}, {from}, {to}) returning id
    """))

  // A refusal from here on rolls the booking back.
  loads = manifest.read(edit tx, on)
  if loads.size > max_loads {
    fail error.conflict("A flight has at most {max_loads} loads.", code: "too_many_loads")
  }

  manifest.check_fit(planned.plan(), loads)
  Created(loads.first_where(load => load.id == id) else panic("the load was just added"))
}

fn remove_load(coordinator: Coordinator, edit tx: Tx, flight: FlightId, id: LoadId) {
  on = access.on_flight(coordinator, flight)
  _ = flights.find_planned(edit tx, on)
  loads = manifest.read(edit tx, on)
  manifest.end_booking(edit tx, on, error.found(loads.first_where(load => load.id == id)), [])
  tx.must_change("delete from {on.loads()} where id = {id}")
}

data Booking {
  id: LoadId,
  flight_id: FlightId,
  day: Date,
  line_id: LineId,
  direction: Direction,
  quantity: Int,
  from_site_id: SiteId,
  to_site_id: SiteId,
}

Booking is Json
Booking is Row

// When a team's cargo is to fly.
fn list_bookings(member: Member, edit tx: Tx, paging: Paging) -> Page<Booking> {
  rows: sql.Rows<Booking> = """
    select load.id, flight_id, day, line_id, direction, quantity, from_site_id, to_site_id
    from {member.loads()}
      join {member.flights()} on flight.id = load.flight_id
      join {member.cargo().lines} on line.id = load.line_id
      join {member.requests()} on request.id = line.request_id
    where status = 'planned'
    """
  tx.page<Booking>(rows, "day, id", paging.page())
}
