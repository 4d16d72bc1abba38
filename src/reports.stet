// A pilot's report settles a flight. One transaction moves its cargo, reopens the rest, and bills
// it.
import error
import json { Json }
import sql { Row }
import server/db { Tx }
import server/http { Created }
import server/verbs { Verbs }
import ./access { OnFlight }
import ./bill
import ./cargo
import ./chart
import ./flights
import ./ids { FlightId, LineId, LoadId, SiteId }
import ./manifest { Load }
import ./shares { Share }
import ./sites
import ./stranding
import ./trip { Leg, Legs }

pub fn add_routes(edit router: http.Router<access.Identity>) {
  // The largest report has 200 drops after each of 60 legs.
  router.with(http.Options { max_body: 1 << 20 }, group => {
    group.change("POST /flights/:flight/report", add_report)
  })

  router.query("GET /flights/:flight/report", show_report)
}

data NewReport is Json { legs: Legs }

data Report {
  legs: List<Leg>,
  minutes_flown: Int,
  turnback_minutes: Int,
  station_minutes: Int,  // which include the turnbacks
  shares: List<Share>,
}

Report is Json

fn Report.new(legs: [Leg], station_minutes: Int, shares: [Share]) -> Report {
  Report {
    legs: copy legs,
    minutes_flown: bill.minutes_flown(legs),
    turnback_minutes: bill.turnback_minutes(legs),
    station_minutes,
    shares: copy shares,
  }
}

fn add_report(on: OnFlight, edit tx: Tx, new: NewReport) -> Created<Report> {
  _ = flights.find_planned(edit tx, on)
  times = sites.chart_of(edit tx, new.legs.map(leg => leg.landed_at))
  loads = manifest.read(edit tx, on)
  if trip.fault(new.legs, loads) is some(fault) {
    fail error.bad_request("{fault.message}", code: "{fault}")
  }

  for load in loads {
    manifest.end_booking(edit tx, on, load, trip.drops_of(new.legs, load))
  }

  // This comes before the legs are saved, since only earlier reports make a load a recovery.
  recoveries = stranding.recoveries(edit tx, on, loads)
  divided = bill.for_report(new.legs, loads, recoveries, times)
  save_legs(edit tx, on, new.legs, loads)
  _ = tx.insert_all(
    on.shares(),
    divided.shares.map(share => ShareRow { flight_id: on.flight, share }),
  )
  tx.must_change("""
    update {on.own_flight()} set status = 'flown', station_minutes = {divided.station_minutes}
    where status = 'planned'
    """)
  Created(Report(new.legs, divided.station_minutes, divided.shares))
}

data ShareRow is Row { flight_id: FlightId, share: Share }

data LegRow {
  flight_id: FlightId,
  number: Int,
  landed_at: SiteId,
  minutes: chart.LegMinutes,
  turned_back: Bool,
}

LegRow is Row

data DropRow {
  flight_id: FlightId,
  leg_number: Int,
  site_id: SiteId,  // where that leg landed
  load_id: LoadId,
  line_id: LineId,  // which that load is part of
  quantity: cargo.Count,
}

DropRow is Row

fn save_legs(edit tx: Tx, on: OnFlight, legs: [Leg], loads: [Load]) {
  (flight_id, line_of) = (on.flight, Map.of(loads, load => (load.id, load.line_id)))
  var leg_rows = List<LegRow>(), drop_rows = List<DropRow>()
  for number, leg in legs {
    Leg { landed_at, minutes, turned_back, left } = leg
    leg_rows.push(LegRow { flight_id, number, landed_at, minutes, turned_back })
    for drop in left {
      trip.Drop { load_id, quantity } = drop
      drop_rows.push(DropRow {
        flight_id,
        leg_number: number,
        site_id: landed_at,
        load_id,
        line_id: line_of[load_id],
        quantity,
      })
    }
  }

  _ = tx.insert_all(on.legs(), leg_rows)
  _ = tx.insert_all(on.drops(), drop_rows)
}

fn read_legs(edit tx: Tx, on: OnFlight) -> List<Leg> {
  drops = tx.all<DropRow>("select * from {on.drops()} order by leg_number, load_id")
  tx.all<LegRow>("select * from {on.legs()} order by number").map(leg => Leg {
    landed_at: leg.landed_at,
    minutes: leg.minutes,
    turned_back: leg.turned_back,
    left: drops
      .filter(drop => drop.leg_number == leg.number)
      .map(drop => trip.Drop { load_id: drop.load_id, quantity: drop.quantity }),
  })
}

fn show_report(on: OnFlight, edit tx: Tx) -> Report {
  station_minutes =
    error.found(tx.one<Int>("select station_minutes from {on.own_flight()} where status = 'flown'"))
  shares = tx.all<Share>("select * from {on.shares()} order by team_id")
  Report(read_legs(edit tx, on), station_minutes, shares)
}
