// Which of a report's landings each team needed, to have its cargo left or picked up. A landing is
// known by the position of its leg.
import ./bill_rules as rules { brings_back, leaves_where_wanted, was_served }
import ./ids { TeamId, station }
import ./manifest { Load }
import ./trip { Leg }

pub data Needs {
  teams: List<TeamId>,      // those that were served, oldest first
  by_team: List<Set<Int>>,  // the landings that each of those needed
  by_any: Set<Int>,
}

pub spec fn Needs.are_for(self, legs: [Leg], loads: [Load]) -> Bool {
  @by_team.size == @teams.size
    and (every number, team in @teams {
      every at: Int {
        @by_team[number].has(at) == rules.team_needs(team, legs, loads, at)
      }
    })
    and every at: Int { @by_any.has(at) == rules.is_needed(legs, loads, at) }
}

pub fn Needs.of(legs: [Leg], loads: [Load]) -> Needs {
  proved require every load in loads { trip.is_aboard_when_left(legs, load) }

  claim result.are_for(legs, loads)
  claim rules.are_served_teams(result.teams, legs, loads)
  claim result.teams.size <= loads.size

  // So no trip that's priced stays at the station.
  claim every landings in result.by_team { leaves_station(legs, landings) }
  claim result.teams.is_empty() or leaves_station(legs, result.by_any)

  teams = served_teams(legs, loads)
  var by_team = List<Set<Int>>(), by_any = Set<Int>()
  for done, team in teams {
    invariant every at: Int {
      by_any.has(at) == any earlier in teams[..done] { rules.team_needs(earlier, legs, loads, at) }
    }

    landings = landings_for(team, legs, loads)
    by_any.add_all(landings)
    by_team.push(landings)
  }

  prove every at: Int { by_any.has(at) == rules.is_needed(legs, loads, at) }
  Needs { teams, by_team, by_any }
}

pub spec fn leaves_station(legs: [Leg], landings: Set<Int>) -> Bool {
  any at, leg in legs { landings.has(at) and leg.landed_at != station }
}

// Whether the flight made a stop that no team needed.
pub fn Needs.has_idle_stop(self, legs: [Leg]) -> Bool {
  for at, leg in legs {
    if leg.landed_at != station and not @by_any.has(at) { return true }
  }

  false
}

fn served_teams(legs: [Leg], loads: [Load]) -> List<TeamId> {
  claim rules.are_served_teams(result, legs, loads)
  claim result.size <= loads.size

  var teams = List<TeamId>()
  for load in loads {
    invariant teams.all_distinct(team => team)

    if legs.any(leg => needs_drop_off(load, leg) or needs_pickup(load, leg)) {
      teams.push_unique(load.team_id)
    }
  }

  teams.sorted()
}

// The positions of the legs whose landing a team needed, to have a load left or picked up.
fn landings_for(team: TeamId, legs: [Leg], loads: [Load]) -> Set<Int> {
  proved require every load in loads { trip.is_aboard_when_left(legs, load) }

  claim if was_served(team, legs, loads) { leaves_station(legs, result) }
  claim every at: Int { result.has(at) == rules.team_needs(team, legs, loads, at) }

  var landings = Set<Int>()
  for load in loads {
    if load.team_id == team { add_landings(edit landings, legs, load) }
  }

  proof needs_a_landing_if_served(team, legs, loads)
  landings
}

fn add_landings(edit landings: Set<Int>, legs: [Leg], load: Load) {
  proved require trip.is_aboard_when_left(legs, load)

  claim every at: Int {
    landings.has(at) == ((old landings).has(at) or rules.load_needs(load, legs, at))
  }

  for done, leg in legs {
    if needs_drop_off(load, leg) { landings.add(done) }
    if needs_pickup(load, leg) { landings.add(pickup_of(load, legs, done)) }
  }
}

// Whether this leg left some of the load where its team needs the plane to land for that. Outward
// cargo that the pilot had to leave anywhere else still has to be flown on, at the team's cost. So
// the team doesn't pay for this flight too.
fn needs_drop_off(load: Load, leg: Leg) -> Bool {
  claim result == leaves_where_wanted(leg, load)

  if leg.landed_at == station or not leg.leaves(load) { return false }
  if leg.landed_at == load.camp_id {
    load.direction == :out
  } else {
    leg.landed_at == load.to_site_id
  }
}

// Whether what this leg left of the load makes its team need the landing where that was picked up.
// Homeward cargo is paid for when it's lifted, even if that strands it, since fetching it is free.
fn needs_pickup(load: Load, leg: Leg) -> Bool {
  claim result
    == (load.from_site_id != station and (leaves_where_wanted(leg, load) or brings_back(leg, load)))

  if load.from_site_id == station or not leg.leaves(load) { return false }
  needs_drop_off(load, leg) or match load.direction {
    :out => leg.landed_at == station and load.to_site_id == station
    :home => leg.landed_at != load.from_site_id and leg.landed_at != load.camp_id
  }
}

// A turnback to where a load lay is only its pickup if the plane got there no other way.
fn pickup_of(load: Load, legs: [Leg], left: Size) -> Int {
  require left < legs.size and load.from_site_id != station
  proved require legs[left].leaves(load) and trip.is_aboard_when_left(legs, load)

  claim never panics
  claim every at: Int { rules.is_pickup(legs, load, at, left) == (at == result) }

  so_far = legs[..left + 1]
  so_far.find_last_where(leg => leg.landed_at == load.from_site_id and not leg.turned_back)
    else so_far.find_where(leg => leg.landed_at == load.from_site_id)
    else panic("a report is checked before it's billed")
}

pub proof fn served_means_needing_a_landing(team: TeamId, legs: [Leg], loads: [Load]) {
  require every load in loads { trip.is_aboard_when_left(legs, load) }

  claim was_served(team, legs, loads)
    == any at, _ in legs { rules.team_needs(team, legs, loads, at) }

  needs_a_landing_if_served(team, legs, loads)
}

proof fn needs_a_landing_if_served(team: TeamId, legs: [Leg], loads: [Load]) {
  require every load in loads { trip.is_aboard_when_left(legs, load) }

  claim if was_served(team, legs, loads) {
    any at, leg in legs {
      rules.team_needs(team, legs, loads, at) and leg.landed_at != station
    }
  }

  prove every load in loads {
    if any leg in legs { brings_back(leg, load) } {
      any at, leg in legs {
        rules.load_needs(load, legs, at) and leg.landed_at != station
      }
    }
  } by {
    has_pickup(load, legs)
  }
}

// The plane called where a load lay before it brought any back, so one of those calls is its
// pickup.
proof fn has_pickup(load: Load, legs: [Leg]) {
  require trip.is_aboard_when_left(legs, load)

  claim if any leg in legs { brings_back(leg, load) } {
    any at, leg in legs {
      rules.load_needs(load, legs, at) and leg.landed_at != station
    }
  }

  if legs.find_where(leg => brings_back(leg, load)) is some(left) {
    pickup = pickup_of(load, legs, left)
    prove rules.is_pickup(legs, load, pickup, left)
  }
}
