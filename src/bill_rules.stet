// The rules of a bill, as NOTES.md and README.md give them, for the claims in bill.stet and the
// modules that it calls. None of this runs. It mustn't call the code that it checks, or one slip
// would change both.
import ./chart { Chart }
import ./ids { LoadId, SiteId, TeamId, station }
import ./manifest { Load }
import ./prices { Weather }
import ./trip { Leg }

// Some of the load was left at its planned depot, or at its camp if it's outward.
pub spec fn leaves_where_wanted(leg: Leg, load: Load) -> Bool {
  leg.landed_at != station
    and (if leg.landed_at == load.camp_id {
      load.direction == :out
    } else {
      leg.landed_at == load.to_site_id
    })
    and any drop in leg.left { drop.load_id == load.id }
}

// Some of an outward load that was booked back was left at the station. Or some of a homeward load
// was left anywhere but where it was picked up, or its own camp.
pub spec fn brings_back(leg: Leg, load: Load) -> Bool {
  load.from_site_id != station
    and (match load.direction {
      :out => load.to_site_id == station and leg.landed_at == station
      :home => leg.landed_at != load.from_site_id and leg.landed_at != load.camp_id
    })
    and any drop in leg.left { drop.load_id == load.id }
}

// That's just when the team needs some landing, as `needs.served_means_needing_a_landing` proves.
pub spec fn was_served(team: TeamId, legs: [Leg], loads: [Load]) -> Bool {
  any load in loads {
    load.team_id == team
      and any leg in legs { leaves_where_wanted(leg, load) or brings_back(leg, load) }
  }
}

// Each team that was served is listed once, and older teams come first.
pub spec fn are_served_teams(teams: [TeamId], legs: [Leg], loads: [Load]) -> Bool {
  (every team: TeamId { teams.has(team) == was_served(team, legs, loads) })
    and every at in 1..teams.size { teams[at - 1] < teams[at] }
}

// Of the calls where a load lay, before it's left, its pickup is the last that didn't turn back. If
// they all turned back, it's the first. `pickup` and `left` are positions of legs.
pub spec fn is_pickup(legs: [Leg], load: Load, pickup: Int, left: Int) -> Bool {
  load.from_site_id != station
    and 0 <= pickup <= left < legs.size
    and legs[pickup].landed_at == load.from_site_id
    and every other in 0..left + 1 {
      if other != pickup and legs[other].landed_at == load.from_site_id {
        if other > pickup { legs[other].turned_back } else { not legs[pickup].turned_back }
      }
    }
}

pub spec fn load_needs(load: Load, legs: [Leg], landing: Int) -> Bool {
  any left, leg in legs {
    (leaves_where_wanted(leg, load) and landing == left)
      or ((leaves_where_wanted(leg, load) or brings_back(leg, load))
        and is_pickup(legs, load, landing, left))
  }
}

pub spec fn team_needs(team: TeamId, legs: [Leg], loads: [Load], landing: Int) -> Bool {
  any load in loads { load.team_id == team and load_needs(load, legs, landing) }
}

// Where the legs at these positions landed.
pub spec fn stops_at(legs: [Leg], landings: [Int]) -> [SiteId] {
  landings.map(at => if 0 <= at < legs.size { legs[at].landed_at } else { station })
}

// A run goes from a takeoff at the station to the next landing there. `at` and `end` are positions
// of legs, and `end` is the run's last.
pub spec fn is_in_run(legs: [Leg], at: Int, end: Int) -> Bool {
  0 <= at <= end < legs.size
    and legs[end].landed_at == station
    and every between in at..end { legs[between].landed_at != station }
}

// The leg at `end` ends a run that had one of these landings, and no turnback that counts.
pub spec fn goes_home(legs: [Leg], needed: [Int], end: Int, weather: Weather) -> Bool {
  (any at in needed { is_in_run(legs, at, end) })
    and (weather == :fair
      or not any at, leg in legs { is_in_run(legs, at, end) and leg.turned_back })
}

// The standard time of a trip that makes just these landings, in the order flown, and goes home
// after their runs.
pub spec fn trip_minutes(legs: [Leg], needed: [Int], chart: Chart, weather: Weather) -> Int {
  made =
    range_list(0, legs.size).filter(at => needed.has(at) or goes_home(legs, needed, at, weather))
  chart.standard_time(stops_at(legs, made))
}

// The standard time of a trip for the landings that the team needed.
pub spec fn solo_minutes(
  team: TeamId,
  legs: [Leg],
  loads: [Load],
  chart: Chart,
  weather: Weather,
) -> Int {
  needed = range_list(0, legs.size).filter(at => team_needs(team, legs, loads, at))
  trip_minutes(legs, needed, chart, weather)
}

pub spec fn is_needed(legs: [Leg], loads: [Load], landing: Int) -> Bool {
  any load in loads { load_needs(load, legs, landing) }
}

// The standard time of one trip for all of the teams, for the landings that they needed.
pub spec fn joint_minutes(legs: [Leg], loads: [Load], chart: Chart, weather: Weather) -> Int {
  needed = range_list(0, legs.size).filter(at => is_needed(legs, loads, at))
  trip_minutes(legs, needed, chart, weather)
}

pub spec fn has_idle_stop(legs: [Leg], loads: [Load]) -> Bool {
  any at, leg in legs { leg.landed_at != station and not is_needed(legs, loads, at) }
}

// The standard times of some teams' trips alone, in order, and of one trip for all of the teams.
pub spec data Times { solo: List<Int>, joint: Int }

pub spec fn times(
  teams: [TeamId],
  legs: [Leg],
  loads: [Load],
  chart: Chart,
  weather: Weather,
) -> Times {
  Times {
    solo: teams.map(team => solo_minutes(team, legs, loads, chart, weather)),
    joint: joint_minutes(legs, loads, chart, weather),
  }
}

pub spec fn got_through(legs: [Leg]) -> Int {
  legs.sum(leg => if leg.turned_back { 0 } else { leg.minutes })
}

// The most that the teams pay between them. It's the whole flight, unless that turned back or made
// a stop that nobody needed.
pub spec fn ceiling(legs: [Leg], loads: [Load], as_flown: Times) -> Int {
  if not legs.any(leg => leg.turned_back) and not has_idle_stop(legs, loads) {
    return legs.sum(leg => leg.minutes)
  }

  min(got_through(legs), min(as_flown.joint, as_flown.solo.sum()))
}

// Minutes that haven't been rounded. They're compared by multiplying across.
pub spec data Fraction { numerator: Int, denominator: Int }

// The part of `minutes` that falls to the team at this position, by the solo times.
pub spec fn Times.part(self, minutes: Int, at: Int) -> Fraction {
  Fraction { numerator: minutes * (@solo.get(at) else 0), denominator: @solo.sum() }
}

// A team's part of the lesser of one trip for all and the total of the trips alone, in fair
// weather.
pub spec fn fair_share(at: Int, fair: Times) -> Fraction {
  fair.part(min(fair.joint, fair.solo.sum()), at)
}

pub spec fn is_within_fair_share(minutes: Int, at: Int, as_flown: Times, fair: Times) -> Bool {
  (part, most) = (as_flown.part(minutes, at), fair_share(at, fair))
  part.numerator * most.denominator <= most.numerator * part.denominator
}

pub spec fn is_within_fair_shares(minutes: Int, as_flown: Times, fair: Times) -> Bool {
  every at in 0..as_flown.solo.size { is_within_fair_share(minutes, at, as_flown, fair) }
}

// After a turnback the teams pay the most whole minutes, up to `most`, at which no team's part is
// over its fair-weather share.
pub spec fn is_lowered_to_fair_shares(
  minutes: Int,
  most: Int,
  as_flown: Times,
  fair: Times,
) -> Bool {
  minutes <= most
    and is_within_fair_shares(minutes, as_flown, fair)
    and (minutes == most or not is_within_fair_shares(minutes + 1, as_flown, fair))
}

// What the teams pay between them, if any was served.
pub spec fn is_what_teams_pay(
  minutes: Int,
  legs: [Leg],
  loads: [Load],
  as_flown: Times,
  fair: Times,
) -> Bool {
  most = ceiling(legs, loads, as_flown)
  if legs.any(leg => leg.turned_back) {
    is_lowered_to_fair_shares(minutes, most, as_flown, fair)
  } else {
    minutes == most
  }
}

// Whether a share is less than a minute from its exact part of what's `charged`.
pub spec fn is_proportional(minutes: Int, solo: Int, charged: Int, all_alone: Int) -> Bool {
  (minutes - 1) * all_alone < charged * solo < (minutes + 1) * all_alone
}

// Whether whole minutes are at most `exact`, rounded up.
pub spec fn is_at_most_rounded_up(minutes: Int, exact: Fraction) -> Bool {
  (minutes - 1) * exact.denominator < exact.numerator
}

// `boarded` has the same loads, but the recoveries among them are booked from the station.
pub spec fn recoveries_board_at_station(
  loads: [Load],
  recoveries: Set<LoadId>,
  boarded: [Load],
) -> Bool {
  boarded.size == loads.size and every at, load in loads {
    boarded[at]
      == if recoveries.has(load.id) { Load { ..load, from_site_id: station } } else { load }
  }
}

// The load is booked to the station, and none of it was delivered to a camp after all.
pub spec fn is_for_station(load: Load, legs: [Leg]) -> Bool {
  load.to_site_id == station
    and (load.direction == :home or not any leg in legs {
      leg.landed_at == load.camp_id and any drop in leg.left { drop.load_id == load.id }
    })
}

// The load was booked to the station from the field, and some of it got there.
pub spec fn came_home(load: Load, legs: [Leg]) -> Bool {
  load.to_site_id == station
    and load.from_site_id != station
    and load.camp_id != station
    and any leg in legs {
      leg.landed_at == station and any drop in leg.left { drop.load_id == load.id }
    }
}
