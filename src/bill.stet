// Divides the minutes of one flight between the teams that it served and the station.
import json { Json }
import sql { Row }
import ./bill_rules as rules { leaves_where_wanted, was_served }
import ./chart { Chart, longest_trip }
import ./ids { LoadId, SiteId, TeamId, station }
import ./manifest { Load, max_loads }
import ./needs { Needs, leaves_station, needs_a_landing_if_served }
import ./prices { trip_minutes }
import ./trip { Leg, max_legs }

pub data Share { team_id: TeamId, solo_minutes: Int, minutes: Int }
pub Share is Json
pub Share is Row

pub data Bill { station_minutes: Int, shares: List<Share> }

pub fn minutes_flown(legs: [Leg]) -> Int { legs.sum(leg => leg.minutes) }

pub fn turnback_minutes(legs: [Leg]) -> Int {
  legs.sum(leg => if leg.turned_back { leg.minutes } else { 0 })
}

spec fn went_smoothly(legs: [Leg], loads: [Load]) -> Bool {
  every leg in legs {
    not leg.turned_back
      and (leg.landed_at == station or any load in loads { leaves_where_wanted(leg, load) })
  }
}

data SoloTrip { team_id: TeamId, minutes: Int, fair_minutes: Int }

// What a flight did for the teams.
data Service {
  solo_trips: List<SoloTrip>,  // one for each team that was served
  joint_minutes: Int,          // the standard time of one trip for all of them
  fair_joint_minutes: Int,     // the same, in fair weather
  has_idle_stop: Bool,         // whether it made a stop that no team needed
}

fn service_of(needs: Needs, legs: [Leg], loads: [Load], chart: Chart) -> Service {
  proved require every leg in legs { chart.covers(leg.landed_at) }
  proved require needs.are_for(legs, loads)
  proved require every landings in needs.by_team { leaves_station(legs, landings) }
  proved require needs.teams.is_empty() or leaves_station(legs, needs.by_any)

  spec teams = needs.teams
  claim result.solo_trips.size == teams.size
  claim every at in 0..teams.size { result.solo_trips[at].team_id == teams[at] }
  claim every solo in result.solo_trips {
    solo.minutes == rules.solo_minutes(solo.team_id, legs, loads, chart, :as_flown)
  }

  claim every solo in result.solo_trips {
    solo.fair_minutes == rules.solo_minutes(solo.team_id, legs, loads, chart, :fair)
  }

  claim every solo in result.solo_trips { 0 < solo.minutes <= longest_trip(legs.size) }
  claim every solo in result.solo_trips { 0 < solo.fair_minutes <= longest_trip(legs.size) }
  claim teams.is_empty() or result.joint_minutes > 0
  claim 0 <= result.fair_joint_minutes <= longest_trip(legs.size)
  claim result.fair_joint_minutes == rules.joint_minutes(legs, loads, chart, :fair)
  claim result.joint_minutes == rules.joint_minutes(legs, loads, chart, :as_flown)
  claim result.has_idle_stop == rules.has_idle_stop(legs, loads)

  solo_trips = List.filled_by(needs.teams.size, at => SoloTrip {
    team_id: needs.teams[at],
    minutes: trip_minutes(chart, legs, needs.by_team[at], :as_flown),
    fair_minutes: trip_minutes(chart, legs, needs.by_team[at], :fair),
  })

  Service {
    solo_trips,
    joint_minutes: trip_minutes(chart, legs, needs.by_any, :as_flown),
    fair_joint_minutes: trip_minutes(chart, legs, needs.by_any, :fair),
    has_idle_stop: needs.has_idle_stop(legs),
  }
}

// The most that the teams pay between them. Leaving out a turnback's own leg isn't enough, since
// the plane may have flown far to get there, and may have a long way home.
fn minutes_for_teams(legs: [Leg], service: Service) -> Int {
  proved require legs.size <= max_legs and service.solo_trips.size <= max_loads
  proved require every solo in service.solo_trips { 0 < solo.minutes <= longest_trip(legs.size) }

  claim never panics

  spec got_through = legs.sum(leg => if leg.turned_back { 0 } else { leg.minutes })
  spec all_alone = service.solo_trips.sum(solo => solo.minutes)
  claim result
    == if legs.any(leg => leg.turned_back) or service.has_idle_stop {
      min(got_through, min(service.joint_minutes, all_alone))
    } else {
      legs.sum(leg => leg.minutes)
    }

  landed = minutes_flown(legs) - turnback_minutes(legs)
  if not legs.any(leg => leg.turned_back) and not service.has_idle_stop { return landed }
  min(landed, min(service.joint_minutes, service.solo_trips.sum(solo => solo.minutes)))
}

// If `minutes` were divided by the solo times, no team's part would be over its fair-weather share.
spec fn Service.is_fair(self, minutes: Int) -> Bool {
  all_alone = @solo_trips.sum(solo => solo.minutes)
  fair_alone = @solo_trips.sum(solo => solo.fair_minutes)
  every solo in @solo_trips {
    minutes * solo.minutes * fair_alone
      <= min(@fair_joint_minutes, fair_alone) * solo.fair_minutes * all_alone
  }
}

// A turnback can shorten one team's solo time, which moves part of the bill onto the others. So
// this lowers `minutes` until none of them is over its fair-weather share.
fn lower_to_fair_shares(minutes: Int, service: Service) -> Int {
  spec longest = longest_trip(max_legs)
  proved require service.solo_trips.size <= max_loads and 0 <= service.fair_joint_minutes <= longest
  proved require every solo in service.solo_trips {
    0 < solo.minutes <= longest and 0 < solo.fair_minutes <= longest
  }

  claim never panics
  claim min(minutes, 0) <= result <= minutes
  claim service.is_fair(result)
  claim result == minutes or not service.is_fair(result + 1)

  all_alone = service.solo_trips.sum(solo => solo.minutes)
  fair_alone = service.solo_trips.sum(solo => solo.fair_minutes)
  fair_bill = min(service.fair_joint_minutes, fair_alone)
  var lowered = minutes
  for done, solo in service.solo_trips {
    invariant every earlier in service.solo_trips[..done] {
      lowered * earlier.minutes * fair_alone <= fair_bill * earlier.fair_minutes * all_alone
    }

    lowered = min(lowered, fair_bill * solo.fair_minutes * all_alone / (solo.minutes * fair_alone))
  }

  lowered
}

spec fn is_proportional(share: Share, charged: Int, all_alone: Int) -> Bool {
  (share.minutes - 1) * all_alone < charged * share.solo_minutes < (share.minutes + 1) * all_alone
}

type WholeMinutes = Decimal(0)

// Minutes that are left over from rounding go to the shares that lost the most by it.
fn split(minutes: Int, trips: [SoloTrip]) -> List<Share> {
  proved require not trips.is_empty() and every solo in trips { solo.minutes > 0 }

  spec all_alone = trips.sum(solo => solo.minutes)
  claim never panics
  claim result.size == trips.size
  claim every at in 0..trips.size { result[at].team_id == trips[at].team_id }
  claim every at in 0..trips.size { result[at].solo_minutes == trips[at].minutes }
  claim result.sum(share => share.minutes) == minutes
  claim result.sum(share => share.solo_minutes) == all_alone
  claim every share in result { is_proportional(share, minutes, all_alone) }
  claim every share in result { minutes < 0 or share.minutes >= 0 }
  claim every share in result {
    not 0 <= minutes <= all_alone or share.minutes <= share.solo_minutes
  }

  parts = WholeMinutes.units(minutes).split_by_weights(trips.map(solo => solo.minutes))
    else panic("a trip away from the station takes some time")
  List.filled_by(trips.size, at => Share {
    team_id: trips[at].team_id,
    solo_minutes: trips[at].minutes,
    minutes: parts[at].units,
  })
}

// The total of these teams' solo times in fair weather.
spec fn fair_alone_of(shares: [Share], legs: [Leg], loads: [Load], chart: Chart) -> Int {
  shares.sum(share => rules.solo_minutes(share.team_id, legs, loads, chart, :fair))
}

// If `minutes` were divided by the solo times in `shares`, no team's part would be over its
// fair-weather share. Both are fractions, so they're compared by multiplying across.
spec fn is_within_fair_shares(
  minutes: Int,
  shares: [Share],
  legs: [Leg],
  loads: [Load],
  chart: Chart,
) -> Bool {
  all_alone = shares.sum(share => share.solo_minutes)
  fair_alone = fair_alone_of(shares, legs, loads, chart)
  fair_bill = min(rules.joint_minutes(legs, loads, chart, :fair), fair_alone)
  every share in shares {
    minutes * share.solo_minutes * fair_alone
      <= fair_bill * rules.solo_minutes(share.team_id, legs, loads, chart, :fair) * all_alone
  }
}

// The service has the same times as the rules give, so the two ways of asking agree.
proof fn fairness_agrees(
  minutes: Int,
  service: Service,
  shares: [Share],
  legs: [Leg],
  loads: [Load],
  chart: Chart,
) {
  require shares.size == service.solo_trips.size
  require service.fair_joint_minutes == rules.joint_minutes(legs, loads, chart, :fair)
  require every at, solo in service.solo_trips {
    solo.minutes == shares[at].solo_minutes
      and solo.fair_minutes == rules.solo_minutes(shares[at].team_id, legs, loads, chart, :fair)
  }

  claim fair_alone_of(shares, legs, loads, chart)
    == service.solo_trips.sum(solo => solo.fair_minutes)
  claim is_within_fair_shares(minutes, shares, legs, loads, chart) == service.is_fair(minutes)
}

// Rounding adds less than a minute to a part that's within its fair-weather share.
proof fn rounds_up_at_most(
  charged: Int,
  shares: [Share],
  legs: [Leg],
  loads: [Load],
  chart: Chart,
) {
  spec all_alone = shares.sum(share => share.solo_minutes)
  spec fair_alone = fair_alone_of(shares, legs, loads, chart)

  require all_alone > 0 and fair_alone > 0
  require is_within_fair_shares(charged, shares, legs, loads, chart)
  require every share in shares { is_proportional(share, charged, all_alone) }

  spec fair_bill = min(rules.joint_minutes(legs, loads, chart, :fair), fair_alone)
  claim every share in shares {
    (share.minutes - 1) * fair_alone
      < fair_bill * rules.solo_minutes(share.team_id, legs, loads, chart, :fair)
  }
}

fn divide(legs: [Leg], loads: [Load], chart: Chart) -> Bill {
  proved require legs.size <= max_legs and trip.could_be_true(legs, loads)
  require loads.size <= max_loads and legs.all(leg => chart.covers(leg.landed_at))

  // Any report that's accepted can be billed.
  claim never panics

  spec charged = result.shares.sum(share => share.minutes)
  spec all_alone = result.shares.sum(share => share.solo_minutes)

  // The shares add up exactly, and nobody is paid to fly.
  claim result.station_minutes + charged == legs.sum(leg => leg.minutes)
  claim result.station_minutes >= 0 and result.shares.all(share => share.minutes >= 0)

  // Each share is less than a minute from its exact proportion, by what each trip would cost alone.
  claim every share in result.shares {
    share.solo_minutes == rules.solo_minutes(share.team_id, legs, loads, chart, :as_flown)
  }

  claim every share in result.shares { is_proportional(share, charged, all_alone) }

  // The teams pay for the whole flight, unless it turned back or made a stop that nobody needed.
  // Then they pay the least of three amounts.
  spec usual = rules.teams_pay(legs, loads, chart, all_alone)
  spec turned_back = legs.any(leg => leg.turned_back)
  claim if not result.shares.is_empty() {
    if turned_back { charged <= usual } else { charged == usual }
  }

  // After a turnback, that's lowered until nobody is over their fair-weather share, and no further.
  claim if turned_back {
    is_within_fair_shares(charged, result.shares, legs, loads, chart)
  }

  claim if not result.shares.is_empty() and charged < usual {
    not is_within_fair_shares(charged + 1, result.shares, legs, loads, chart)
  }

  // So after a turnback, no team pays more than its fair-weather share, rounded up.
  spec fair_alone = fair_alone_of(result.shares, legs, loads, chart)
  spec fair_bill = min(rules.joint_minutes(legs, loads, chart, :fair), fair_alone)
  claim if turned_back {
    every share in result.shares {
      (share.minutes - 1) * fair_alone
        < fair_bill * rules.solo_minutes(share.team_id, legs, loads, chart, :fair)
    }
  }

  // The station pays for all turnbacks, and they can't make sharing worse than flying alone.
  claim charged <= legs.sum(leg => if leg.turned_back { 0 } else { leg.minutes })
  claim if turned_back {
    every share in result.shares { share.minutes <= share.solo_minutes }
  }

  // Bad weather doesn't make the flying free, if a team was served and any leg got through, unless
  // one minute would put a team over its fair-weather share.
  claim if not result.shares.is_empty() and legs.any(leg => not leg.turned_back) {
    charged > 0 or (turned_back and not is_within_fair_shares(1, result.shares, legs, loads, chart))
  }

  // If nothing turned back and some cargo was served at every stop, the teams pay for all of it.
  claim if not result.shares.is_empty() and went_smoothly(legs, loads) {
    result.station_minutes == 0
  }

  // A team has a share just when some of its cargo got where it was meant to go, or was brought
  // back.
  claim every team: TeamId {
    result.shares.any(share => share.team_id == team) == was_served(team, legs, loads)
  }

  // That's just when it needs some landing.
  claim every team: TeamId {
    result.shares.any(share => share.team_id == team)
      == any at, _ in legs { rules.team_needs(team, legs, loads, at) }
  }

  // No team has two shares, and older teams come first.
  claim every at in 1..result.shares.size {
    result.shares[at - 1].team_id < result.shares[at].team_id
  }

  prove every team: TeamId {
    was_served(team, legs, loads) == any at, _ in legs { rules.team_needs(team, legs, loads, at) }
  } by {
    needs_a_landing_if_served(team, legs, loads)
  }

  service = service_of(Needs.of(legs, loads), legs, loads, chart)
  flown = minutes_flown(legs)
  if service.solo_trips.is_empty() { return Bill { station_minutes: flown, shares: [] } }

  prove service.solo_trips.sum(solo => solo.minutes) > 0
  most = minutes_for_teams(legs, service)
  for_teams = if legs.any(leg => leg.turned_back) {
    lower_to_fair_shares(most, service)
  } else {
    most
  }

  shares = split(for_teams, service.solo_trips)
  proof fairness_agrees(for_teams, service, shares, legs, loads, chart)
  proof fairness_agrees(for_teams + 1, service, shares, legs, loads, chart)
  prove service.solo_trips.sum(solo => solo.fair_minutes) > 0
  proof if legs.any(leg => leg.turned_back) {
    rounds_up_at_most(for_teams, shares, legs, loads, chart)
  }

  Bill { station_minutes: flown - for_teams, shares }
}

// `recoveries` has the loads that fetch stranded cargo. It isn't the team's doing that they lie
// away from the station, so it doesn't pay for that.
pub fn for_report(legs: [Leg], loads: [Load], recoveries: Set<LoadId>, chart: Chart) -> Bill {
  proved require legs.size <= max_legs and trip.could_be_true(legs, loads)
  require loads.size <= max_loads and legs.all(leg => chart.covers(leg.landed_at))

  claim never panics

  // The bill is that of the same flight, had the recoveries boarded at the station.
  claim every boarded: List<Load> {
    if rules.recoveries_board_at_station(loads, recoveries, boarded) {
      result == divide(legs, boarded, chart)
    }
  }

  // Whatever is recovered, the shares add up exactly, and no team pays for a leg that turned back.
  spec charged = result.shares.sum(share => share.minutes)
  claim result.station_minutes + charged == legs.sum(leg => leg.minutes)
  claim charged <= legs.sum(leg => if leg.turned_back { 0 } else { leg.minutes })

  // A team has no share if the flight only fetched its stranded cargo to the station.
  claim every share in result.shares {
    any load in loads {
      load.team_id == share.team_id
        and not (recoveries.has(load.id) and rules.is_for_station(load, legs))
    }
  }

  // No other cargo that's booked home gets there without its team having a share.
  claim every load in loads {
    if not recoveries.has(load.id) and rules.came_home(load, legs) {
      any share in result.shares { share.team_id == load.team_id }
    }
  }

  as_billed = loads.map(load => Load {
    ..copy load,
    from_site_id: if recoveries.has(load.id) { station } else { load.from_site_id },
  })

  divide(legs, as_billed, chart)
}
