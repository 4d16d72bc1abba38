// The standard times of trips that weren't flown: each team's trip alone, and one trip for them
// all.
import ./bill_rules as rules
import ./chart { Chart, longest_trip }
import ./ids { station }
import ./needs { leaves_station }
import ./trip { Leg }

// Whether a trip is priced with the report's turnbacks, or as if no run had one.
pub type Weather = as_flown | fair

// The standard time of a trip that makes these landings, in the order that they were flown.
pub fn trip_minutes(chart: Chart, legs: [Leg], landings: Set<Int>, weather: Weather) -> Int {
  proved require every leg in legs { chart.covers(leg.landed_at) }

  spec needed = in_order(legs, landings)
  claim result == rules.trip_minutes(legs, needed, chart, weather)
  claim 0 <= result <= longest_trip(legs.size)
  claim if leaves_station(legs, landings) { result > 0 }

  var made = List<Size>()
  for done in 0..legs.size {
    invariant made == range_list(0, done)
      .filter(at => needed.has(at) or rules.goes_home(legs, needed, at, weather))

    if landings.has(done) or goes_home(legs, landings, done, weather) { made.push(done) }
  }

  stops = made.map(at => legs[at].landed_at)
  chart.round_trip(stops)
}

// Whether a trip for these landings goes back to the station with the leg at `end`. As flown, it
// doesn't after a run that turned back, since weather may be why the plane did.
fn goes_home(legs: [Leg], landings: Set<Int>, end: Size, weather: Weather) -> Bool {
  require end < legs.size

  claim result == rules.goes_home(legs, in_order(legs, landings), end, weather)

  if legs[end].landed_at != station { return false }
  last_call = legs[..end].find_last_where(leg => leg.landed_at == station)
  start = if last_call is some(call) { call + 1 } else { 0 }

  // These are just the legs of the run.
  prove every at: Int { rules.is_in_run(legs, at, end) == (start <= at <= end) }
  landings.any(at => start <= at <= end)
    and (weather == :fair or not legs[start..end + 1].any(leg => leg.turned_back))
}

// The landings as the rules take them.
spec fn in_order(legs: [Leg], landings: Set<Int>) -> [Int] {
  claim every at: Int { result.has(at) == (0 <= at < legs.size and landings.has(at)) }

  range_list(0, legs.size).filter(at => landings.has(at))
}
