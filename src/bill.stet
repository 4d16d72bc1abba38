// Divides the minutes of one flight between the teams that it served and the station. needs.stet
// finds the landings that each team needed, prices.stet prices trips for those, fair_weather.stet
// limits the bill after a turnback, and shares.stet rounds it. bill_rules.stet has their rules.
import ./bill_rules as rules
import ./chart { Chart }
import ./fair_weather
import ./ids { LoadId }
import ./manifest { Load, max_loads }
import ./needs { Needs }
import ./prices { Prices }
import ./shares { Share, rounds_up_at_most, split }
import ./stranding
import ./trip { Leg, max_legs }

pub data Bill { station_minutes: Int, shares: List<Share> }

pub fn minutes_flown(legs: [Leg]) -> Int { legs.sum(leg => leg.minutes) }

pub fn turnback_minutes(legs: [Leg]) -> Int {
  legs.sum(leg => if leg.turned_back { leg.minutes } else { 0 })
}

// The most that the teams pay between them. Leaving out a turnback's own leg isn't enough, since
// the plane may have flown far to get there, and may have a long way home.
fn ceiling_for_teams(needs: Needs, legs: [Leg], loads: [Load], prices: Prices) -> Int {
  proved require legs.size <= max_legs and needs.are_for(legs, loads) and prices.is_in_range()

  claim never panics
  claim result == rules.ceiling(legs, loads, prices.times())
  claim if legs.any(leg => not leg.turned_back) { result > 0 }

  landed = minutes_flown(legs) - turnback_minutes(legs)
  if not legs.any(leg => leg.turned_back) and not needs.has_idle_stop(legs) { return landed }
  min(landed, min(prices.joint_time, prices.solo_times.sum()))
}

fn divide(legs: [Leg], loads: [Load], chart: Chart) -> Bill {
  proved require legs.size <= max_legs and trip.could_be_true(legs, loads)
  require loads.size <= max_loads and legs.all(leg => chart.covers(leg.landed_at))

  // Any report that's accepted can be billed.
  claim never panics

  spec teams = result.shares.map(share => share.team_id)
  spec charged = result.shares.sum(share => share.minutes)
  spec as_flown = rules.times(teams, legs, loads, chart, :as_flown)
  spec fair = rules.times(teams, legs, loads, chart, :fair)

  // The rules: who has a share, what they pay between them, and how that's divided.
  claim rules.are_served_teams(teams, legs, loads)
  claim teams.is_empty() or rules.is_what_teams_pay(charged, legs, loads, as_flown, fair)
  claim result.shares.map(share => share.solo_minutes) == as_flown.solo
  claim every share in result.shares {
    rules.is_proportional(share.minutes, share.solo_minutes, charged, as_flown.solo.sum())
  }

  // The shares add up exactly, nobody is paid to fly, and the station pays for all turnbacks.
  claim result.station_minutes + charged == legs.sum(leg => leg.minutes)
  claim result.station_minutes >= 0 and result.shares.all(share => share.minutes >= 0)
  claim charged <= rules.got_through(legs)

  // After a turnback, no team pays more than its trip alone, or its fair-weather share rounded up.
  spec turned_back = legs.any(leg => leg.turned_back)
  claim if turned_back {
    every at, share in result.shares {
      share.minutes <= share.solo_minutes
        and rules.is_at_most_rounded_up(share.minutes, rules.fair_share(at, fair))
    }
  }

  // If a leg got through, the teams pay something, unless one minute is over a fair-weather share.
  claim if not teams.is_empty() and legs.any(leg => not leg.turned_back) {
    charged > 0 or (turned_back and not rules.is_within_fair_shares(1, as_flown, fair))
  }

  (needs, flown) = (Needs.of(legs, loads), minutes_flown(legs))
  if needs.teams.is_empty() { return Bill { station_minutes: flown, shares: [] } }

  prices = Prices.of(needs, legs, loads, chart, :as_flown)
  var for_teams = ceiling_for_teams(needs, legs, loads, prices)
  if legs.any(leg => leg.turned_back) {
    for_teams = fair_weather.limit(for_teams, prices, Prices.of(needs, legs, loads, chart, :fair))
  }

  shares = split(for_teams, needs.teams, prices.solo_times)
  spec fair_times = rules.times(needs.teams, legs, loads, chart, :fair)
  proof if turned_back {
    rounds_up_at_most(for_teams, shares, prices.times(), fair_times)
  }

  Bill { station_minutes: flown - for_teams, shares }
}

// `recoveries` has the loads that fetch stranded cargo.
pub fn for_report(legs: [Leg], loads: [Load], recoveries: Set<LoadId>, chart: Chart) -> Bill {
  proved require legs.size <= max_legs and trip.could_be_true(legs, loads)
  require loads.size <= max_loads and legs.all(leg => chart.covers(leg.landed_at))

  claim never panics

  // The bill is that of the same flight, had the recoveries boarded at the station.
  claim every boarded: List<Load> {
    if rules.recoveries_board_at_station(loads, recoveries, boarded) {
      result == divide(legs, boarded, chart)
    }
  }

  // Whatever is recovered, the shares add up exactly, and no team pays for a leg that turned back.
  spec charged = result.shares.sum(share => share.minutes)
  claim result.station_minutes + charged == legs.sum(leg => leg.minutes)
  claim charged <= rules.got_through(legs)

  // A team has no share if the flight only fetched its stranded cargo to the station.
  claim every share in result.shares {
    any load in loads {
      load.team_id == share.team_id
        and not (recoveries.has(load.id) and rules.is_for_station(load, legs))
    }
  }

  // No other cargo that's booked home gets there without its team having a share.
  claim every load in loads {
    if not recoveries.has(load.id) and rules.came_home(load, legs) {
      any share in result.shares { share.team_id == load.team_id }
    }
  }

  as_billed = stranding.as_billed(loads, recoveries)
  prove every load in loads {
    if not recoveries.has(load.id) and rules.came_home(load, legs) {
      rules.was_served(load.team_id, legs, as_billed)
    }
  }

  divide(legs, as_billed, chart)
}
