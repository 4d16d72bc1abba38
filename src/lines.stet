// Request lines as they're stored. Only this module writes their quantities: `add` opens a line,
// and every change after that goes through `change_tally`.
import error
import json { Json }
import sql { Row }
import time { Date }
import server/db { Tx }
import server/row
import ./access { LineRows, Member }
import ./cargo { Count, Direction, Kind, Pile, Quantity, Shortage, Tally, UnitKg }
import ./ids { LineId, RequestId, SiteId, TeamId }
import ./inputs { Name }

pub data Line {
  id: LineId,
  request_id: RequestId,
  team_id: TeamId,
  camp_id: SiteId,
  direction: Direction,
  needed_by: Date?,
  kind: Kind,
  description: Text,
  unit_kg: UnitKg,
  requested: Quantity,
  delivered: Quantity,
  remaining: Quantity,  // which is either booked or waiting
  booked: Quantity,
  waiting: json.AsText<List<Pile>>,
}

pub Line is Json
pub Line is Row

// Joins each line to its request, and to the places where it's waiting.
pub fn described(rows: LineRows) -> sql.Rows<Line> {
  """
    select line.id, request_id, line.team_id, camp_id, direction, needed_by, kind, description,
      unit_kg, requested, delivered, remaining, booked,
      coalesce((
        select json_agg(json_build_object('site_id', site_id, 'quantity', quantity) order by site_id)
        from {rows.waiting()} where waiting.line_id = line.id), '[]') as waiting
    from {rows.lines} join {rows.requests()} on request.id = line.request_id
    """
}

pub fn find(edit tx: Tx, rows: LineRows, id: LineId) -> Line? { tx.find<Line>(described(rows), id) }

pub data NewLine { kind: Kind, description: Name, quantity: Count, unit_kg: UnitKg }
pub NewLine is Json

// Adds a line to a request. All of it is open at `origin`.
pub fn add(edit tx: Tx, member: Member, request: RequestId, origin: SiteId, new: NewLine) {
  rows = member.cargo()
  line_id = row.required(tx.execute_one<LineId>("""
    insert into {rows.lines} (request_id, team_id, kind, description, unit_kg, requested)
    values ({request}, {member.team}, {new.kind}, {new.description}, {new.unit_kg}, {new.quantity})
    returning id
    """))
  tx.insert(rows.waiting(), PileRow { line_id, site_id: origin, quantity: new.quantity })
}

// `line` has to be as it's now stored, so read it again after each change.
pub fn change_tally(
  edit tx: Tx,
  rows: LineRows,
  line: Line,
  change: fn(edit Tally) fails Shortage,
) {
  before = Tally.restore(
    line.direction, line.camp_id, line.requested, line.delivered, line.booked, line.waiting.value,
  ) else panic("the database keeps each line adding up")

  var tally = copy before
  change(edit tally) catch shortage {
    fail error.conflict("Only {shortage.waiting} are open at that site.", code: "not_enough_open")
  }

  tx.must_change("""
    update {rows.lines}
    set requested = {tally.requested}, delivered = {tally.delivered}, booked = {tally.booked}
    where id = {line.id}
    """)

  // A report may change a line at 60 sites, so they're saved together.
  changed = tally.waiting.keys().filter(site => tally.waiting[site] != before.waiting_at(site))
  tx.execute("delete from {rows.waiting()} where line_id = {line.id} and site_id = any({changed})")
  piles =
    changed.map(site_id => PileRow { line_id: line.id, site_id, quantity: tally.waiting[site_id] })
  _ = tx.insert_all(rows.waiting(), piles.filter(pile => pile.quantity > 0))
}

data PileRow { line_id: LineId, site_id: SiteId, quantity: Int }
PileRow is Row
