import json
import ./cargo
import ./chart { FlightTime }
import ./ids { SiteId, station }
import ./plain_bill { Landing }
import ./samples { AnySite, FieldSite, depot, far, home_load, leg, load, mend_legs, near, turnback }

fn sample_chart() -> Chart {
  Chart([
    FlightTime { site_a: station, site_b: near, minutes: 30 },
    FlightTime { site_a: station, site_b: far, minutes: 60 },
    FlightTime { site_a: station, site_b: depot, minutes: 40 },
    FlightTime { site_a: near, site_b: far, minutes: 45 },
    FlightTime { site_a: far, site_b: depot, minutes: 25 },
  ])
}

// Each share is shown as "team: minutes of solo minutes".
fn billed(loads: [Load], legs: [Leg]) -> Text {
  bill = divide(legs, loads, sample_chart())
  shares = bill.shares.map(it => ", {it.team_id.value}: {it.minutes} of {it.solo_minutes}")
  "station {bill.station_minutes}{shares.join("")}"
}

fn two_camps() -> List<Load> { [load(1, 1, near), load(2, 2, far)] }

test "teams share all of a smooth flight, by what each trip would have cost alone" {
  legs = [leg(near, 30, [(1, 10)]), leg(far, 45, [(2, 1)]), leg(station, 60)]
  expect billed(two_camps(), legs) == "station 0, 1: 45 of 60, 2: 90 of 120"

  // A headwind would have slowed the team's own trip too.
  expect billed(two_camps(), [leg(near, 40, [(1, 10)]), leg(station, 35)])
    == "station 0, 1: 75 of 60"
}

test "an odd minute goes to the share that rounding cost the most, or else to the older team" {
  legs = [leg(near, 31, [(1, 10)]), leg(far, 45, [(2, 10)]), leg(station, 60)]
  expect billed(two_camps(), legs) == "station 0, 1: 45 of 60, 2: 91 of 120"

  tied = [leg(near, 31, [(1, 10), (2, 10)]), leg(station, 30)]
  expect billed([load(1, 2, near), load(2, 1, near)], tied) == "station 0, 1: 31 of 60, 2: 30 of 60"
}

test "a team with two camps is priced for one trip to both" {
  legs = [leg(near, 30, [(1, 10), (3, 10)]), leg(far, 45, [(2, 10)]), leg(station, 120)]
  expect billed(two_camps() + [load(3, 2, near)], legs) == "station 0, 1: 60 of 60, 2: 135 of 135"
}

test "a team pays for its own runs, and not for another's" {
  run: List<Leg> = [leg(near, 30, [(1, 1)]), leg(station, 30)]
  legs = run + run + run + [leg(far, 60, [(2, 10)]), leg(station, 60)]
  expect billed([Load { ..load(1, 1, near), quantity: 3 }, load(2, 2, far)], legs)
    == "station 0, 1: 180 of 180, 2: 120 of 120"
}

test "a turnback between two runs doesn't make them one" {
  run: List<Leg> = [leg(near, 30, [(1, 2)]), leg(station, 30)]
  legs = run + [turnback(station, 20)] + run
  expect billed([Load { ..load(1, 1, near), quantity: 4 }], legs) == "station 20, 1: 120 of 120"
}

test "one trip for all the teams goes back to the station after each run too" {
  legs = [
    leg(near, 30, [(1, 10)]),
    leg(station, 30),
    turnback(station, 20),
    leg(far, 60, [(2, 10)]),
    leg(station, 60),
  ]
  expect billed(two_camps(), legs) == "station 20, 1: 60 of 60, 2: 120 of 120"
}

test "after a run that turned back, a trip alone goes straight on to its next stop" {
  loads: List<Load> = [load(1, 1, near), load(2, 1, far), load(3, 2, near)]
  (out, second_run): (Leg, List<Leg>) =
    (leg(near, 30, [(1, 10)]), [leg(far, 60, [(2, 10)]), leg(station, 60)])
  expect billed(loads, [out, turnback(depot, 80), leg(station, 70)] + second_run)
    == "station 165, 1: 135 of 135"

  // The turnback may be the run's first leg, or its last.
  expect billed(loads, [turnback(depot, 80), out, leg(station, 30)] + second_run)
    == "station 125, 1: 135 of 135"
  expect billed(loads, [out, turnback(station, 80)] + second_run) == "station 95, 1: 135 of 135"

  // Another team's run in between doesn't send it back to the station.
  between: List<Leg> = [leg(near, 30, [(3, 10)]), leg(station, 30)]
  expect billed(loads, [out, turnback(station, 80)] + between + second_run)
    == "station 110, 1: 125 of 135, 2: 55 of 60"
}

test "the station pays for a flight that served nobody" {
  expect billed(two_camps(), [turnback(station, 50)]) == "station 50"
  expect billed(two_camps(), [leg(depot, 40), turnback(depot, 20), leg(station, 40)])
    == "station 100"
  expect billed([], [leg(near, 30), leg(station, 30)]) == "station 60"
}

test "a second try costs the team only the trip that got through" {
  legs = [turnback(station, 50), leg(near, 30, [(1, 10)]), leg(station, 30)]
  expect billed(two_camps(), legs) == "station 50, 1: 60 of 60"
}

test "teams that were served don't pay for the way to another team's turnback" {
  legs = [leg(near, 30, [(1, 10), (3, 10)]), leg(depot, 70), turnback(depot, 30), leg(station, 40)]
  expect billed(two_camps() + [load(3, 3, near)], legs) == "station 110, 1: 30 of 60, 3: 30 of 60"
}

test "a team doesn't pay for a stop that nobody needed" {
  legs = [leg(near, 30, [(1, 10)]), leg(far, 45), leg(station, 60)]
  expect billed(two_camps(), legs) == "station 75, 1: 60 of 60"
}

test "leaving cargo at a depot is free unless it was planned" {
  legs = [leg(depot, 40, [(1, 10)]), turnback(station, 70)]
  expect billed([load(1, 1, far)], legs) == "station 110"

  staged = [leg(depot, 40, [(1, 10)]), leg(station, 40)]
  expect billed([load(1, 1, far)], staged) == "station 80"
  expect billed([load(1, 1, far, to: depot)], staged) == "station 0, 1: 80 of 80"
}

test "a trip alone includes the call at the depot where the cargo lay" {
  legs = [leg(depot, 40), leg(far, 25, [(1, 10)]), leg(station, 60)]
  expect billed([load(1, 1, far, from: depot)], legs) == "station 0, 1: 125 of 125"
}

test "in good weather, cargo is picked up on the last call before it's left" {
  legs = [
    leg(depot, 40),
    leg(near, 20, [(1, 10)]),
    leg(depot, 20),
    leg(far, 25, [(2, 10)]),
    leg(station, 60),
  ]
  expect billed([load(1, 1, near), load(2, 1, far, from: depot)], legs)
    == "station 0, 1: 165 of 185"
}

test "a team needs the pickup of what's booked back, if that gets to the station" {
  (back, pickup) = ([load(1, 1, far, from: depot, to: station)], leg(depot, 40))
  expect billed(back, [pickup, leg(station, 40, [(1, 1)])]) == "station 0, 1: 80 of 80"
  expect billed(back, [pickup, leg(station, 40)]) == "station 80"
  expect billed(back, [pickup, leg(near, 70, [(1, 10)]), leg(station, 30)]) == "station 140"

  // It may get to its camp after all.
  expect billed(back, [pickup, leg(far, 25, [(1, 10)]), leg(station, 60)])
    == "station 0, 1: 125 of 125"

  // What was booked onward, and came back instead, is still free.
  expect billed([load(1, 1, far, from: depot)], [pickup, leg(station, 40, [(1, 10)])])
    == "station 80"
}

test "a homeward load needs its pickup once it's moved on, and a landing only at its planned depot" {
  (from_camp, home) = ([home_load(1, 1, far, from: far)], leg(station, 40))
  expect billed(from_camp, [leg(far, 60), leg(station, 60)]) == "station 120"
  expect billed(from_camp, [leg(far, 60), leg(depot, 25, [(1, 1)]), home])
    == "station 5, 1: 120 of 120"

  // It hasn't moved on if it's back where it lay, or at its camp.
  (from_depot, pickup) = ([home_load(1, 1, far, from: depot)], leg(depot, 40))
  expect billed(from_depot, [pickup, turnback(depot, 20, [(1, 10)]), home]) == "station 100"
  expect billed(from_depot, [pickup, leg(far, 25, [(1, 10)]), leg(station, 60)]) == "station 125"
  expect billed(from_depot, [pickup, leg(far, 25, [(1, 9)]), leg(station, 60, [(1, 1)])])
    == "station 45, 1: 80 of 80"
}

test "a homeward load that takes two runs needs both of its pickups" {
  run: List<Leg> = [leg(far, 60), leg(station, 60, [(1, 5)])]
  expect billed([home_load(1, 1, far, from: far)], run + run) == "station 0, 1: 240 of 240"
}

type SmallId = Int where 1 <= it <= 4
data DrawnLeg { to: AnySite, minutes: chart.LegMinutes, turned_back: Bool, left: SmallId? }
type DrawnLegs = List<DrawnLeg> where it.size <= 8

// It leaves one unit of the load that it names, if that's among the first `load_count`.
fn DrawnLeg.flown(self, load_count: Int) -> Leg {
  Leg {
    ..leg(
      SiteId(@to),
      @minutes,
      if @left is some(id) and id <= load_count { [(id, 1)] } else { [] },
    ),
    turned_back: @turned_back,
  }
}

test "a longer turnback costs only the station" (drawn: DrawnLegs, longer: chart.LegMinutes) {
  loads = two_camps() + [load(3, 3, far, to: depot), load(4, 2, near)]
  legs = drawn.map(it => it.flown(loads.size))
  changed =
    legs.map(it => Leg { ..copy it, minutes: if it.turned_back { longer } else { it.minutes } })
  expect divide(changed, loads, sample_chart()).shares == divide(legs, loads, sample_chart()).shares
}

// Load 4 is the recovery, which a team that has other loads may own too. Every site is called at
// first, so that any of the drawn legs could be true.
test "fetching stranded cargo to the station changes nobody's share" (
  drawn: DrawnLegs,
  owner: SmallId,
  is_homeward: Bool,
) {
  others: List<Load> = [
    load(1, 1, near),
    home_load(2, 2, far, from: far),
    home_load(3, 3, near, from: near, to: depot),
  ]
  stranded = if is_homeward {
    home_load(4, owner, far, from: near)
  } else {
    load(4, owner, far, from: near, to: station)
  }

  tour: List<Leg> = [leg(near, 30), leg(far, 45), leg(depot, 25)]
  out = tour + drawn.map(it => it.flown(others.size))
  fetching = mend_legs(out + [leg(station, 40, [(4, 10)])])
  without = mend_legs(out + [leg(station, 40)])
  expect for_report(fetching, others + [stranded], Set.of([stranded.id]), sample_chart())
    == for_report(without, others, Set(), sample_chart())
}

type Camps = List<FieldSite> where 1 <= it.size <= 8

// Team n has load n. The loads are listed newest team first, so their order can't settle a tie.
test "odd minutes go where a plain model puts them" (camps: Camps, minutes: chart.LegMinutes) {
  loads = List.filled_by(camps.size, at => load(at + 1, at + 1, SiteId(camps[at]))).reversed()
  var legs = List<Leg>(), landings = List<Landing>()
  for site in [2, 3, 4, 1] {
    teams = loads.filter(it => it.camp_id.value == site).map(it => it.team_id.value)
    legs.push(leg(SiteId(site), minutes, teams.map(team => (team, cargo.Count(1)))))
    landings.push(Landing { site, minutes, turned_back: false, needed_by: Set.of(teams) })
  }

  shares = divide(legs, loads, sample_chart()).shares
  expect json.encode(shares) == json.encode(plain_bill.charges(landings, plain_bill.sample_times()))
}

// A run serves one team's camp. Before it, a try may have turned back to the station.
data Run { team: SmallId, camp: FieldSite, failed_try: chart.LegMinutes? }
type Runs = List<Run> where 1 <= it.size <= 12

test "teams that share no run pay for just their own, if those take the standard time" (
  runs: Runs,
) {
  var loads = List<Load>(), legs = List<Leg>(), own_minutes = Map<Int, Int>()
  for at, run in runs {
    each_way = plain_bill.sample_times()[(1, run.camp)]
    loads.push(load(at + 1, run.team, SiteId(run.camp)))
    if run.failed_try is some(minutes) { legs.push(turnback(station, minutes)) }
    legs.extend([leg(SiteId(run.camp), each_way, [(at + 1, 10)]), leg(station, each_way)])
    own_minutes.get_or_insert(run.team, 0) += 2 * each_way
  }

  shares = divide(legs, loads, sample_chart()).shares
  expect Map.of(shares, share => (share.team_id.value, share.minutes)) == own_minutes
}

// The plane calls at a site, and leaves a unit of some of the loads that are due there. In bad
// weather it first turns back to somewhere in the field, and leaves nothing.
data Call { site: AnySite, leaves: [Bool; 8], turns_back_to: FieldSite? }

fn mixed_loads() -> List<Load> {
  [
    load(1, 1, near),
    load(2, 1, far),
    home_load(3, 1, far, from: far),
    load(4, 2, near),
    load(5, 2, far, from: depot),
    home_load(6, 2, near, from: near),
    load(7, 3, far),
    home_load(8, 3, far, from: far, to: depot),
  ]
}

// Bills these calls and the way home. Legs that don't turn back take the standard time. A call
// where the plane already is gets skipped, since good weather has no turnbacks.
fn bill_for(calls: [Call], is_weather_bad: Bool) -> Bill {
  home = Call { site: 1, leaves: [true; 8], turns_back_to: none }
  var legs = List<Leg>(), visited = [station] + List<SiteId>()
  for call in calls + [home] {
    (here, site) = (visited[visited.size - 1], SiteId(call.site))
    if site == here { continue }
    if is_weather_bad and call.turns_back_to is some(refuge) and refuge != call.site {
      legs.push(turnback(SiteId(refuge), 20))
    }

    due = mixed_loads().filter(it => it.to_site_id == site and visited.has(it.from_site_id))
    left = due.filter(it => call.leaves[it.id.value - 1]).map(it => (it.id.value, cargo.Count(1)))
    minutes = plain_bill.time_between(plain_bill.sample_times(), here.value, site.value)
    legs.push(leg(site, minutes, left))
    visited.push(site)
  }

  divide(legs, mixed_loads(), sample_chart())
}

test "a turnback that moves no cargo makes no team's trip alone longer" (calls: [Call; 8]) {
  (fair, stormy) = (bill_for(calls, false).shares, bill_for(calls, true).shares)
  expect stormy.map(share => share.team_id) == fair.map(share => share.team_id)
  for at, share in stormy { expect share.solo_minutes <= fair[at].solo_minutes }
}

// A share may be rounded down in good weather, and up after the turnback.
test "a turnback that moves no cargo costs no team more than an odd minute" (calls: [Call; 8]) {
  (fair, stormy) = (bill_for(calls, false).shares, bill_for(calls, true).shares)
  for at, share in stormy { expect share.minutes <= fair[at].minutes + 1 }
}

// The far camp is listed as a day from the station, though it's a minute from the near one.
test "a fair-weather share of almost nothing lowers the whole bill to nothing" {
  odd_chart = Chart([
    FlightTime { site_a: station, site_b: near, minutes: 1 },
    FlightTime { site_a: station, site_b: far, minutes: 1440 },
    FlightTime { site_a: near, site_b: far, minutes: 1 },
  ])
  legs = [
    leg(near, 1, [(2, 1)]),
    leg(far, 1, [(3, 1)]),
    leg(near, 1, [(1, 1)]),
    turnback(station, 1),
    leg(near, 1, [(2, 1)]),
    leg(station, 1),
  ]
  bill = divide(legs, [load(1, 1, near), load(2, 2, near), load(3, 2, far)], odd_chart)
  expect bill.station_minutes == 6 and bill.shares.map(share => share.minutes) == [0, 0]
}
