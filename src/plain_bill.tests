// A slow model of a flight's bill, written from NOTES.md and README.md. It uses none of the
// program's code.
import json { Json }

// The station is site 1. Each time is listed with the lower site first.
pub type Times = Map<(Int, Int), Int>

// The times that scenes.tests and bill.tests use. Sites 2 and 4 have none of their own.
pub fn sample_times() -> Times {
  Map.of_pairs([((1, 2), 30), ((1, 3), 60), ((1, 4), 40), ((2, 3), 45), ((3, 4), 25)])
}

// `needed_by` has the teams that needed this landing, to have cargo left or picked up.
pub data Landing { site: Int, minutes: Int, turned_back: Bool, needed_by: Set<Int> }

pub data Charge { team_id: Int, solo_minutes: Int, minutes: Int }
pub Charge is Json

pub fn time_between(times: Times, a: Int, b: Int) -> Int {
  if a == b { return 0 }
  times.get((min(a, b), max(a, b))) else (times[(1, a)] + times[(1, b)])
}

// Cuts the flight after each landing at the station.
fn runs_of(landings: [Landing]) -> List<List<Landing>> {
  last = landings.find_where(it => it.site == 1) else return []
  [copy landings[..last + 1]] + runs_of(landings[last + 1..])
}

fn trip_for(teams: [Int], landings: [Landing], times: Times) -> Int {
  var route: List<Int> = [1]
  for run in runs_of(landings) {
    needed = run.filter(landing => teams.any(team => landing.needed_by.has(team)))
    route.append(needed.map(landing => landing.site))
    if not needed.is_empty() and run.all(landing => not landing.turned_back) { route.push(1) }
  }

  route.push(1)
  List.filled_by(route.size - 1, at => time_between(times, route[at], route[at + 1])).sum()
}

pub fn charges(landings: [Landing], times: Times) -> List<Charge> {
  teams = Set.of(landings.flat_map(it => it.needed_by.keys())).keys().sorted()
  solo_times = teams.map(team => trip_for([team], landings, times))
  all_alone = solo_times.sum()
  if teams.is_empty() { return [] }

  var total = landings.filter(it => not it.turned_back).sum(it => it.minutes)
  if landings.any(it => it.turned_back or (it.site != 1 and it.needed_by.is_empty())) {
    total = min(total, min(trip_for(teams, landings, times), all_alone))
  }

  // Takes off one minute at a time, while any team would be over its fair-weather share.
  if landings.any(it => it.turned_back) {
    calm = landings.map(it => Landing { ..copy it, turned_back: false })
    fair_times = teams.map(team => trip_for([team], calm, times))
    fair_bill = min(trip_for(teams, calm, times), fair_times.sum())
    for at, solo in solo_times {
      while total * solo * fair_times.sum() > fair_bill * fair_times[at] * all_alone { total -= 1 }
    }
  }

  // Hands out one minute at a time, to the oldest of the teams that are furthest below their share.
  var paid = List.filled(teams.size, 0)
  for at, solo in solo_times { paid[at] = total * solo / all_alone }
  while paid.sum() < total {
    shortfalls = List.filled_by(teams.size, at => total * solo_times[at] - paid[at] * all_alone)
    paid[shortfalls.find(shortfalls.max() else 0) else panic("there's a team")] += 1
  }

  List.filled_by(teams.size, at => Charge {
    team_id: teams[at],
    solo_minutes: solo_times[at],
    minutes: paid[at],
  })
}
