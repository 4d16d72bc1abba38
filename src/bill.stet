// Divides the minutes of one flight between the teams that it served and the station.
import ./bill_rules as rules { leaves_where_wanted, was_served }
import ./chart { Chart }
import ./fair_weather
import ./ids { LoadId, TeamId, station }
import ./manifest { Load, max_loads }
import ./needs { Needs, needs_a_landing_if_served }
import ./prices { Prices }
import ./shares { Share, rounds_up_at_most, split }
import ./trip { Leg, max_legs }

pub data Bill { station_minutes: Int, shares: List<Share> }

pub fn minutes_flown(legs: [Leg]) -> Int { legs.sum(leg => leg.minutes) }

pub fn turnback_minutes(legs: [Leg]) -> Int {
  legs.sum(leg => if leg.turned_back { leg.minutes } else { 0 })
}

spec fn went_smoothly(legs: [Leg], loads: [Load]) -> Bool {
  every leg in legs {
    not leg.turned_back
      and (leg.landed_at == station or any load in loads { leaves_where_wanted(leg, load) })
  }
}

// What the teams pay between them, unless their fair-weather shares lower it. Leaving out a
// turnback's own leg isn't enough, since the plane may have flown far to get there, and may have a
// long way home.
fn ceiling_for_teams(needs: Needs, legs: [Leg], loads: [Load], prices: Prices) -> Int {
  proved require legs.size <= max_legs and needs.are_for(legs, loads) and prices.is_in_range()

  claim never panics
  claim result == rules.teams_pay(legs, loads, prices.times())
  claim if legs.any(leg => not leg.turned_back) { result > 0 }

  landed = minutes_flown(legs) - turnback_minutes(legs)
  if not legs.any(leg => leg.turned_back) and not needs.has_idle_stop(legs) { return landed }
  min(landed, min(prices.joint_time, prices.solo_times.sum()))
}

fn divide(legs: [Leg], loads: [Load], chart: Chart) -> Bill {
  proved require legs.size <= max_legs and trip.could_be_true(legs, loads)
  require loads.size <= max_loads and legs.all(leg => chart.covers(leg.landed_at))

  // Any report that's accepted can be billed.
  claim never panics

  spec charged = result.shares.sum(share => share.minutes)
  spec all_alone = result.shares.sum(share => share.solo_minutes)
  spec teams = result.shares.map(share => share.team_id)
  spec as_flown = rules.times(teams, legs, loads, chart, :as_flown)
  spec fair = rules.times(teams, legs, loads, chart, :fair)

  // The shares add up exactly, and nobody is paid to fly.
  claim result.station_minutes + charged == legs.sum(leg => leg.minutes)
  claim result.station_minutes >= 0 and result.shares.all(share => share.minutes >= 0)

  // Each share is less than a minute from its exact proportion, by what each trip would cost alone.
  claim every share in result.shares {
    share.solo_minutes == rules.solo_minutes(share.team_id, legs, loads, chart, :as_flown)
  }

  claim every share in result.shares {
    rules.is_proportional(share.minutes, share.solo_minutes, charged, all_alone)
  }

  // The teams pay for the whole flight, unless it turned back or made a stop that nobody needed.
  // Then they pay the least of three amounts, which a turnback may lower to their fair-weather
  // shares.
  spec usual = rules.teams_pay(legs, loads, as_flown)
  spec turned_back = legs.any(leg => leg.turned_back)
  claim if not teams.is_empty() {
    if turned_back {
      rules.is_lowered_to_fair_shares(charged, usual, as_flown, fair)
    } else {
      charged == usual
    }
  }

  // So after a turnback, no team pays more than its fair-weather share, rounded up.
  claim if turned_back {
    every at, share in result.shares {
      rules.is_at_most_rounded_up(share.minutes, rules.fair_share(at, fair))
    }
  }

  // The station pays for all turnbacks, and they can't make sharing worse than flying alone.
  claim charged <= legs.sum(leg => if leg.turned_back { 0 } else { leg.minutes })
  claim if turned_back {
    every share in result.shares { share.minutes <= share.solo_minutes }
  }

  // Bad weather doesn't make the flying free, if a team was served and any leg got through, unless
  // one minute would put a team over its fair-weather share.
  claim if not result.shares.is_empty() and legs.any(leg => not leg.turned_back) {
    charged > 0 or (turned_back and not rules.is_within_fair_shares(1, as_flown, fair))
  }

  // If nothing turned back and some cargo was served at every stop, the teams pay for all of it.
  claim if not result.shares.is_empty() and went_smoothly(legs, loads) {
    result.station_minutes == 0
  }

  // A team has a share just when some of its cargo got where it was meant to go, or was brought
  // back.
  claim every team: TeamId {
    result.shares.any(share => share.team_id == team) == was_served(team, legs, loads)
  }

  // That's just when it needs some landing.
  claim every team: TeamId {
    result.shares.any(share => share.team_id == team)
      == any at, _ in legs { rules.team_needs(team, legs, loads, at) }
  }

  // No team has two shares, and older teams come first.
  claim every at in 1..result.shares.size {
    result.shares[at - 1].team_id < result.shares[at].team_id
  }

  prove every team: TeamId {
    was_served(team, legs, loads) == any at, _ in legs { rules.team_needs(team, legs, loads, at) }
  } by {
    needs_a_landing_if_served(team, legs, loads)
  }

  (needs, flown) = (Needs.of(legs, loads), minutes_flown(legs))
  if needs.teams.is_empty() { return Bill { station_minutes: flown, shares: [] } }

  prices = Prices.of(needs, legs, loads, chart, :as_flown)
  var for_teams = ceiling_for_teams(needs, legs, loads, prices)
  if legs.any(leg => leg.turned_back) {
    for_teams = fair_weather.limit(for_teams, prices, Prices.of(needs, legs, loads, chart, :fair))
  }

  shares = split(for_teams, needs.teams, prices.solo_times)
  proof if legs.any(leg => leg.turned_back) {
    rounds_up_at_most(
      for_teams,
      shares,
      prices.times(),
      rules.times(needs.teams, legs, loads, chart, :fair),
    )
  }

  Bill { station_minutes: flown - for_teams, shares }
}

// `recoveries` has the loads that fetch stranded cargo. It isn't the team's doing that they lie
// away from the station, so it doesn't pay for that.
pub fn for_report(legs: [Leg], loads: [Load], recoveries: Set<LoadId>, chart: Chart) -> Bill {
  proved require legs.size <= max_legs and trip.could_be_true(legs, loads)
  require loads.size <= max_loads and legs.all(leg => chart.covers(leg.landed_at))

  claim never panics

  // The bill is that of the same flight, had the recoveries boarded at the station.
  claim every boarded: List<Load> {
    if rules.recoveries_board_at_station(loads, recoveries, boarded) {
      result == divide(legs, boarded, chart)
    }
  }

  // Whatever is recovered, the shares add up exactly, and no team pays for a leg that turned back.
  spec charged = result.shares.sum(share => share.minutes)
  claim result.station_minutes + charged == legs.sum(leg => leg.minutes)
  claim charged <= legs.sum(leg => if leg.turned_back { 0 } else { leg.minutes })

  // A team has no share if the flight only fetched its stranded cargo to the station.
  claim every share in result.shares {
    any load in loads {
      load.team_id == share.team_id
        and not (recoveries.has(load.id) and rules.is_for_station(load, legs))
    }
  }

  // No other cargo that's booked home gets there without its team having a share.
  claim every load in loads {
    if not recoveries.has(load.id) and rules.came_home(load, legs) {
      any share in result.shares { share.team_id == load.team_id }
    }
  }

  as_billed = loads.map(load => Load {
    ..copy load,
    from_site_id: if recoveries.has(load.id) { station } else { load.from_site_id },
  })

  divide(legs, as_billed, chart)
}
