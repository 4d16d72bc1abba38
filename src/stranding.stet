// When a line is stranded at a site, and the two things that follow. A load that's booked from
// there is a recovery, whose pickup is free, and a line that's stranded at its own camp can't grow.
import error
import server/db { Tx }
import ./access { LineRows, OnFlight }
import ./ids { LineId, LoadId, SiteId, station }
import ./lines { Line }
import ./manifest { Load }

// A line is stranded at a site once a stored report has left some of one of its loads there, where
// that load neither started nor was planned to go. It's never stranded at the station, or at
// `destination`, which is where the line is delivered.
fn is_stranded_at(
  edit tx: Tx,
  rows: LineRows,
  line: LineId,
  destination: SiteId,
  site: SiteId,
) -> Bool {
  if site == station or site == destination { return false }
  tx.one<LoadId>("""
    select load.id from {rows.drops()} join {rows.loads()} on load.id = load_drop.load_id
    where load_drop.line_id = {line} and site_id = {site}
      and site_id not in (from_site_id, to_site_id)
    limit 1
    """)
    is not none
}

// Which of the flight's loads are booked from a site where their line is stranded.
pub fn recoveries(edit tx: Tx, on: OnFlight, loads: [Load]) -> Set<LoadId> {
  var found = Set<LoadId>()
  for (line, site), fetched in loads.group_by(load => (load.line_id, load.from_site_id)) {
    destination = fetched[0].direction.destination(fetched[0].camp_id)
    if is_stranded_at(edit tx, on.cargo(), line, destination, site) {
      found.extend(fetched.map(load => load.id))
    }
  }

  found
}

// It isn't a team's doing that its recoveries lie away from the station, so they're billed as if
// they had been booked from there.
pub fn as_billed(loads: [Load], recovered: Set<LoadId>) -> List<Load> {
  loads.map(load => Load {
    ..copy load,
    from_site_id: if recovered.has(load.id) { station } else { load.from_site_id },
  })
}

// All of a line that's stranded at its own camp comes home free, and so would whatever was added.
pub fn check_can_grow(edit tx: Tx, rows: LineRows, line: Line) {
  destination = line.direction.destination(line.camp_id)
  if is_stranded_at(edit tx, rows, line.id, destination, line.camp_id) {
    fail error.conflict(
      "That line was stranded at its camp, so it can't grow. Make a new request.",
      code: "line_is_stranded",
    )
  }
}
