// Researchers ask for cargo to be flown to a camp or home from it, and see what remains of it.
import error
import json { Json }
import time { Date }
import server/db { Page, Tx }
import server/http { Created }
import server/row
import server/verbs { Verbs }
import ./access { Coordinator, LineRows, Member }
import ./cargo { Direction, Quantity, UnitKg }
import ./flights
import ./ids { LineId, RequestId, SiteId }
import ./inputs { Paging }
import ./lines { Line, NewLine }
import ./sites
import ./stranding

pub fn add_routes(edit router: http.Router<access.Identity>) {
  // The largest request has 100 descriptions, whose characters may all be sent as escapes.
  router.with(http.Options { max_body: 256 << 10 }, group => {
    group.change("POST /teams/:team/requests", add_request)
  })

  router.query("GET /teams/:team/cargo", list_team_cargo)
  router.change("PUT /teams/:team/cargo/:id/quantity", set_quantity)
  router.change("PUT /teams/:team/cargo/:id/weight", set_weight)
  router.query("GET /cargo", list_all_cargo)
}

type NewLines = List<NewLine> where 1 <= it.size <= 100

data NewRequest is Json {
  camp_id: SiteId,
  direction: Direction = :out,
  needed_by: Date? = none,
  lines: NewLines,
}

data Request is Json { id: RequestId, lines: List<Line> }

fn add_request(member: Member, edit tx: Tx, new: NewRequest) -> Created<Request> {
  is_camp = sites.kind_of(edit tx, new.camp_id) == :camp
  error.check(is_camp, "Cargo can only be requested for a camp.", code: "not_a_camp")

  id = row.required(tx.execute_one<RequestId>("""
    insert into {member.requests()} (team_id, camp_id, direction, needed_by, requested_by)
    values ({member.team}, {new.camp_id}, {new.direction}, {new.needed_by}, {member.account})
    returning id
    """))

  origin = new.direction.origin(new.camp_id)
  for line in new.lines { lines.add(edit tx, member, id, origin, line) }

  rows = lines.described(member.cargo())
  added = tx.all<Line>("select * from {rows} where request_id = {id} order by id")
  Created(Request { id, lines: added })
}

// Without `all=true`, a list has only the lines of which something remains.
data Filter is http.Query {
  all: Bool = false,
  camp_id: SiteId? = none,
  direction: Direction? = none,
}

fn list_cargo(edit tx: Tx, rows: LineRows, filter: Filter, paging: Paging) -> Page<Line> {
  var listed = lines.described(rows)
  if not filter.all { listed = listed.where("remaining > 0") }
  if filter.camp_id is some(camp) { listed = listed.where("camp_id = {camp}") }
  if filter.direction is some(direction) { listed = listed.where("direction = {direction}") }
  tx.page<Line>(listed, "id", paging.page())
}

fn list_team_cargo(member: Member, edit tx: Tx, filter: Filter, paging: Paging) -> Page<Line> {
  list_cargo(edit tx, member.cargo(), filter, paging)
}

fn list_all_cargo(
  coordinator: Coordinator,
  edit tx: Tx,
  filter: Filter,
  paging: Paging,
) -> Page<Line> {
  list_cargo(edit tx, access.all_cargo(coordinator), filter, paging)
}

data NewQuantity is Json { quantity: Quantity }

fn set_quantity(member: Member, edit tx: Tx, id: LineId, new: NewQuantity) -> Line {
  rows = member.cargo()
  line = error.found(lines.find(edit tx, rows, id))
  if new.quantity > line.requested { stranding.check_can_grow(edit tx, rows, line) }
  lines.change_tally(edit tx, rows, line, tally => tally.resize(new.quantity))
  row.required(lines.find(edit tx, rows, id))
}

data NewWeight is Json { unit_kg: UnitKg }

fn set_weight(member: Member, edit tx: Tx, id: LineId, new: NewWeight) -> Line {
  rows = member.cargo()
  line = error.found(lines.find(edit tx, rows, id))
  tx.must_change("update {rows.lines} set unit_kg = {new.unit_kg} where id = {id}")

  // Only this can overload a flight. A refusal here rolls the correction back.
  if line.booked > 0 and new.unit_kg > line.unit_kg {
    coordinator = member.as_coordinator() else fail error.conflict(
      "That line is booked on a flight. Ask a coordinator to raise its weight.",
      code: "line_is_booked",
    )
    flights.check_line_fits(coordinator, edit tx, id)
  }

  row.required(lines.find(edit tx, rows, id))
}
