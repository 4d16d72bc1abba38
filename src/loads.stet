// Coordinators assign request lines to flights.
import error
import json { Json }
import sql { Row }
import time { Date }
import server/db { Page, Tx }
import server/http { Created }
import server/verbs { Verbs }
import ./access { Coordinator, Member, OnFlight }
import ./cargo { Count, Direction }
import ./flights
import ./ids { FlightId, LineId, LoadId, SiteId, station }
import ./inputs { Paging }
import ./lines { Line }
import ./manifest { Load, Passage }
import ./sites
import ./teams

pub fn add_routes(edit router: http.Router<access.Identity>) {
  router.query("GET /flights/:flight/loads", list_loads)
  router.change("POST /flights/:flight/loads", add_load)
  router.change("DELETE /flights/:flight/loads/:id", remove_load)
  router.query("GET /teams/:team/bookings", list_bookings)
}

data Loads is Json { items: List<Load> }

fn list_loads(on: OnFlight, edit tx: Tx) -> Loads { Loads { items: manifest.read(edit tx, on) } }

// The API refuses a null `from_site_id`, but takes a null `to_site_id`, and callers may rely on
// that. `null_is_none = false` refuses null for each field that's optional, and the second `?`
// allows it again for this one, which then reads as `some(none)`.
data NewLoad {
  line_id: LineId,
  quantity: Count,
  from_site_id: SiteId? = none,  // the line's origin, if it's left out
  to_site_id: SiteId?? = none,   // the line's destination, if it's left out or null
}

NewLoad is Json { null_is_none = false }

// By default a load goes the whole way.
fn NewLoad.passage(self, line: Line) -> Passage {
  Passage {
    from: @from_site_id else line.direction.origin(line.camp_id),
    to: if @to_site_id is some(some(site)) {
      site
    } else {
      line.direction.destination(line.camp_id)
    },
  }
}

fn check_destination(edit tx: Tx, line: Line, passage: Passage) {
  is_allowed = if passage.to == station {
    passage.from != station
  } else {
    passage.to == line.direction.destination(line.camp_id)
      or sites.kind_of(edit tx, passage.to) == :depot
  }

  error.check(
    is_allowed,
    "A load goes out to its requested camp, to a depot, or back to the station.",
    code: "wrong_destination",
  )
}

// What's already in the field can always be fetched, even if that overdraws its team.
fn check_allowance(coordinator: Coordinator, edit tx: Tx, line: Line, passage: Passage) {
  if passage.from == station {
    teams.check_has_time_left(coordinator, edit tx, line.team_id)
  }
}

// A booking that breaks several rules is refused for the first that's checked here.
fn add_load(
  coordinator: Coordinator,
  edit tx: Tx,
  flight: FlightId,
  new: NewLoad,
) -> Created<Load> {
  on = access.on_flight(coordinator, flight)
  planned = flights.find_planned(edit tx, on)
  rows = access.all_cargo(coordinator)
  line = lines.find(edit tx, rows, new.line_id)
    else fail error.bad_request("There's no such request line.", code: "unknown_line")

  passage = new.passage(line)
  check_destination(edit tx, line, passage)
  check_allowance(coordinator, edit tx, line, passage)
  id = manifest.book(edit tx, on, rows, line, new.quantity, passage)

  // A refusal from here on rolls the booking back.
  loads = manifest.read(edit tx, on)
  manifest.check_count(loads)
  manifest.check_fit(planned.plan(), loads)
  Created(loads.first_where(load => load.id == id) else panic("the load was just added"))
}

fn remove_load(coordinator: Coordinator, edit tx: Tx, flight: FlightId, id: LoadId) {
  on = access.on_flight(coordinator, flight)
  _ = flights.find_planned(edit tx, on)
  loads = manifest.read(edit tx, on)
  manifest.end_booking(edit tx, on, error.found(loads.first_where(load => load.id == id)), [])
  tx.must_change("delete from {on.loads()} where id = {id}")
}

data Booking {
  id: LoadId,
  flight_id: FlightId,
  day: Date,
  line_id: LineId,
  direction: Direction,
  quantity: Int,
  from_site_id: SiteId,
  to_site_id: SiteId,
}

Booking is Json
Booking is Row

// When a team's cargo is to fly.
fn list_bookings(member: Member, edit tx: Tx, paging: Paging) -> Page<Booking> {
  rows: sql.Rows<Booking> = """
    select load.id, flight_id, day, line_id, direction, quantity, from_site_id, to_site_id
    from {member.loads()}
      join {member.flights()} on flight.id = load.flight_id
      join {member.cargo().lines} on line.id = load.line_id
      join {member.requests()} on request.id = line.request_id
    where status = 'planned'
    """
  tx.page<Booking>(rows, "day, id", paging.page())
}
