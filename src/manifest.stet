// The loads that are booked on a flight.
import error
import json { Json }
import sql { Row }
import server/db { Tx }
import server/row
import ./access { LineRows, OnFlight }
import ./cargo { Count, Direction, Kind, Pile, UnitKg }
import ./ids { LineId, LoadId, SiteId, TeamId }
import ./lines { Line }
import ./plan { Carried, Misfit, Plan }

// A flight's report settles all of its loads in one transaction.
pub const max_loads = 200

// Part of a request line, to be picked up at one site and left at another.
pub data Load {
  id: LoadId,
  line_id: LineId,
  team_id: TeamId,
  camp_id: SiteId,  // where the team asked for it to go, or to come home from
  direction: Direction,
  kind: Kind,
  description: Text,
  unit_kg: UnitKg,
  quantity: Count,
  from_site_id: SiteId,
  to_site_id: SiteId,  // the camp, a depot on the way, or the station
}

pub Load is Json
pub Load is Row

pub fn read(edit tx: Tx, on: OnFlight) -> List<Load> {
  rows = on.cargo()
  tx.all<Load>("""
    select load.id, line_id, line.team_id, camp_id, direction, kind, description, unit_kg, quantity,
      from_site_id, to_site_id
    from {on.loads()}
      join {rows.lines} on line.id = load.line_id
      join {rows.requests()} on request.id = line.request_id
    order by load.id
    """)
}

pub fn check_count(loads: [Load]) {
  if loads.size > max_loads {
    fail error.conflict("A flight has at most {max_loads} loads.", code: "too_many_loads")
  }
}

pub fn check_fit(flight_plan: Plan, loads: [Load]) {
  carried = loads.map(load => Carried {
    from: load.from_site_id,
    to: load.to_site_id,
    kind: load.kind,
    quantity: load.quantity,
    unit_kg: load.unit_kg,
  })

  if flight_plan.misfit(carried) is some(misfit) { fail refusal(misfit) }
}

fn refusal(misfit: Misfit) -> error.Error {
  match misfit {
    :off_route =>
      error.conflict("The plane has to call at a load's sites in order.", code: "off_route")
    :too_heavy => error.conflict("A leg would be over the payload.", code: "too_heavy")
    :too_few_seats =>
      error.conflict("A leg would have more people than seats.", code: "too_few_seats")
  }
}

// Where a load is picked up, and where it's planned to be left.
pub data Passage { from: SiteId, to: SiteId }

// Sets part of a line aside, and adds it to the flight as a load. It doesn't check that it fits.
pub fn book(
  edit tx: Tx,
  on: OnFlight,
  rows: LineRows,
  line: Line,
  quantity: Count,
  passage: Passage,
) -> LoadId {
  lines.change_tally(edit tx, rows, line, tally => tally.book(passage.from, quantity))
  row.required(tx.execute_one<LoadId>("""
    insert into {on.loads()} (flight_id, line_id, quantity, from_site_id, to_site_id)
    values ({on.flight}, {line.id}, {quantity}, {passage.from}, {passage.to}) returning id
    """))
}

// Moves `drops` to where they were left, and reopens the rest of the load.
pub fn end_booking(edit tx: Tx, on: OnFlight, load: Load, drops: [Pile]) {
  rows = on.cargo()
  line = row.required(lines.find(edit tx, rows, load.line_id))
  lines.change_tally(edit tx, rows, line, tally => {
    tally.end_booking(load.from_site_id, load.quantity, drops)
  })
}
