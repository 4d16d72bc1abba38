// The standard times of trips that weren't flown: each team's trip alone, and one trip for them
// all.
import ./bill_rules as rules
import ./chart { Chart, longest_trip }
import ./ids { station }
import ./manifest { Load, max_loads }
import ./needs { Needs, leaves_station }
import ./trip { Leg, max_legs }

// Whether a trip is priced with the report's turnbacks, or as if no run had one.
pub type Weather = as_flown | fair

pub data Prices {
  solo_times: List<Int>,  // in the order of the teams
  joint_time: Int,
}

pub spec fn Prices.times(self) -> rules.Times {
  rules.Times { solo: @solo_times, joint: @joint_time }
}

// No team's trip is free, and none is so long that a bill's arithmetic could overflow.
pub spec fn Prices.is_in_range(self) -> Bool {
  longest = longest_trip(max_legs)
  0 < @solo_times.size <= max_loads
    and 0 < @joint_time <= longest
    and every minutes in @solo_times { 0 < minutes <= longest }
}

// Only the claims read `loads`, to say which flight these are the prices of.
pub fn Prices.of(
  needs: Needs,
  legs: [Leg],
  loads: [Load],
  chart: Chart,
  weather: Weather,
) -> Prices {
  proved require legs.size <= max_legs and every leg in legs { chart.covers(leg.landed_at) }
  proved require needs.are_for(legs, loads) and 0 < needs.teams.size <= max_loads
  proved require every landings in needs.by_team { leaves_station(legs, landings) }
  proved require leaves_station(legs, needs.by_any)

  claim result.times() == rules.times(needs.teams, legs, loads, chart, weather)
  claim result.is_in_range()

  Prices {
    solo_times: needs.by_team.map(landings => trip_minutes(chart, legs, landings, weather)),
    joint_time: trip_minutes(chart, legs, needs.by_any, weather),
  }
}

// The standard time of a trip that makes these landings, in the order that they were flown.
fn trip_minutes(chart: Chart, legs: [Leg], landings: Set<Int>, weather: Weather) -> Int {
  proved require every leg in legs { chart.covers(leg.landed_at) }

  spec needed = in_order(legs, landings)
  claim result == rules.trip_minutes(legs, needed, chart, weather)
  claim 0 <= result <= longest_trip(legs.size)
  claim if leaves_station(legs, landings) { result > 0 }

  var made = List<Size>()
  for done in 0..legs.size {
    invariant made == range_list(0, done)
      .filter(at => needed.has(at) or rules.goes_home(legs, needed, at, weather))

    if landings.has(done) or goes_home(legs, landings, done, weather) { made.push(done) }
  }

  stops = made.map(at => legs[at].landed_at)
  chart.round_trip(stops)
}

// Whether a trip for these landings goes back to the station with the leg at `end`. As flown, it
// doesn't after a run that turned back, since weather may be why the plane did.
fn goes_home(legs: [Leg], landings: Set<Int>, end: Size, weather: Weather) -> Bool {
  require end < legs.size

  claim result == rules.goes_home(legs, in_order(legs, landings), end, weather)

  if legs[end].landed_at != station { return false }
  last_call = legs[..end].find_last_where(leg => leg.landed_at == station)
  start = if last_call is some(call) { call + 1 } else { 0 }

  // These are just the legs of the run.
  prove every at: Int { rules.is_in_run(legs, at, end) == (start <= at <= end) }
  landings.any(at => start <= at <= end)
    and (weather == :fair or not legs[start..end + 1].any(leg => leg.turned_back))
}

// The landings as the rules take them.
spec fn in_order(legs: [Leg], landings: Set<Int>) -> [Int] {
  claim every at: Int { result.has(at) == (0 <= at < legs.size and landings.has(at)) }

  range_list(0, legs.size).filter(at => landings.has(at))
}
