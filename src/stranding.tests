// Cargo that a pilot had to leave on the way: when its line is stranded, what its team pays to have
// it fetched, and which lines then can't grow.
import keys { KeyChecks }
import tasks
import server/scenarios
import ./cargo { Count }
import ./ids { SiteId, station }
import ./samples { AnySite, FieldSite, depot, far, leg, mend_legs, near, turnback }
import ./scenes {
  Season, bill_of, coordinator, new_flight, new_home_line, new_line, new_load, post_load,
  post_report, put_quantity, refusal, season_with_detour, set_allowance, tally_of, test_keys,
  with_server,
}
import ./trip { Leg }

with scenarios
with Keys, KeyChecks = test_keys()

// ## Outward cargo

// Books a load for the far camp, which weather leaves at the depot.
fn strand(season: Season, line: Int, quantity: Count) {
  flight = new_flight(season.pilot, [far])
  load = new_load(flight, line, quantity)
  legs = [turnback(depot, 110, [(load, quantity)]), leg(station, 70)]
  expect season.fly(flight, legs) == "station 180"
}

// Takes one of the rock team's loads to the depot on purpose.
fn stage(season: Season, line: Int, quantity: Count) {
  flight = new_flight(season.pilot, [depot])
  load = new_load(flight, line, quantity, to: depot)
  legs = [leg(depot, 70, [(load, quantity)]), leg(station, 70)]
  expect season.fly(flight, legs) == "station 0, 2: 140 of 140"
}

data Fetch { flight: Int, legs: List<Leg> }

// Books these quantities of these lines from the depot to the far camp.
fn plan_fetch(season: Season, wanted: [(Int, Count)]) -> Fetch {
  flight = new_flight(season.pilot, [depot, far])
  left =
    wanted.map(((line, quantity)) => { (new_load(flight, line, quantity, from: depot), quantity) })

  Fetch { flight, legs: [leg(depot, 70), leg(far, 90, left), leg(station, 60)] }
}

// Adds a drum from the station, which is left at the depot with no turnback.
fn Fetch.also_stranding(self, line: Int) -> Fetch {
  load = new_load(@flight, line, 1)
  Fetch { flight: @flight, legs: [leg(depot, 70, [(load, 1)])] + @legs[1..] }
}

fn Fetch.fly(self) -> Text { bill_of(post_report(coordinator(), @flight, @legs)) }

test "the station pays for the detour to fetch stranded cargo" {
  with_server(() => {
    season = season_with_detour()
    line = new_line(season.rock, far, 4)
    strand(season, line, 4)
    expect plan_fetch(season, [(line, 4)]).fly() == "station 100, 2: 120 of 120"
    expect tally_of(line) == "4 delivered, 0 booked"
    expect season.rock.leader.get("/teams/{season.rock.id}").int_at("used_minutes") == 120
  })
}

test "cargo that's put back where it was booked from isn't stranded" {
  with_server(() => {
    season = season_with_detour()
    line = new_line(season.rock, far, 4)
    stage(season, line, 4)

    flight = new_flight(season.pilot, [depot, far])
    load = new_load(flight, line, 4, from: depot)
    legs = [leg(depot, 70), turnback(depot, 40, [(load, 4)]), leg(station, 70)]
    expect season.fly(flight, legs) == "station 180"
    expect plan_fetch(season, [(line, 4)]).fly() == "station 0, 2: 220 of 220"
  })
}

test "cargo that's stranded at another team's camp is priced from the station" {
  with_server(() => {
    season = season_with_detour()
    line = new_line(season.rock, far, 4)
    first = new_flight(season.pilot, [far])
    load = new_load(first, line, 4)
    expect season.fly(first, [turnback(near, 70, [(load, 4)]), leg(station, 30)]) == "station 100"

    second = new_flight(season.pilot, [near, far])
    rock = new_load(second, line, 4, from: near)
    ice = new_load(second, new_line(season.ice, near, 1), 1)
    legs = [leg(near, 30, [(ice, 1)]), leg(far, 45, [(rock, 4)]), leg(station, 60)]
    expect season.fly(second, legs) == "station 0, 1: 45 of 60, 2: 90 of 120"
  })
}

test "a whole line is stranded at a site, and no other line is" {
  with_server(() => {
    season = season_with_detour()
    (a, b) = (new_line(season.rock, far, 4), new_line(season.rock, far, 4))
    strand(season, a, 2)
    stage(season, a, 2)
    stage(season, b, 4)
    expect plan_fetch(season, [(a, 3)]).fly() == "station 100, 2: 120 of 120"
    expect plan_fetch(season, [(a, 1), (b, 4)]).fly() == "station 0, 2: 220 of 220"
  })
}

test "a line is only stranded where it was left, and not wherever that flight landed" {
  with_server(() => {
    season = season_with_detour()
    line = new_line(season.rock, far, 4)
    flight = new_flight(season.pilot, [far])
    load = new_load(flight, line, 2)
    legs = [turnback(depot, 110), leg(near, 100, [(load, 2)]), leg(station, 30)]
    expect season.fly(flight, legs) == "station 240"

    stage(season, line, 2)
    expect plan_fetch(season, [(line, 2)]).fly() == "station 0, 2: 220 of 220"
  })
}

test "an outward line isn't stranded at its camp or the station, even if it was planned elsewhere" {
  with_server(() => {
    season = season_with_detour()
    (line, flight) = (new_line(season.rock, far, 4), new_flight(season.pilot, [depot]))
    load = new_load(flight, line, 4, to: depot)
    expect season.fly(flight, [leg(far, 60, [(load, 3)]), leg(station, 60, [(load, 1)])])
      == "station 0, 2: 120 of 120"
    expect put_quantity(season.rock, line, 6).status() == 200
    expect tally_of(line) == "3 delivered, 0 booked, 3 at 1"
  })
}

test "a stranding counts if it's reported before the fetch is, whenever that was booked" {
  with_server(() => {
    season = season_with_detour()
    line = new_line(season.rock, far, 4)
    stage(season, line, 2)
    (early, late) = (plan_fetch(season, [(line, 1)]), plan_fetch(season, [(line, 1)]))

    // What a flight strands itself comes too late for its own bill.
    expect early.also_stranding(line).fly() == "station 0, 2: 220 of 220"
    expect late.fly() == "station 100, 2: 120 of 120"
    expect bill_of(coordinator().get("/flights/{early.flight}/report"))
      == "station 0, 2: 220 of 220"
  })
}

test "of two fetches that strand a line and are reported at the same time, one is a recovery" {
  with_server(() => {
    season = season_with_detour()
    line = new_line(season.rock, far, 4)
    stage(season, line, 2)
    fetches = List.filled_by(2, _ => plan_fetch(season, [(line, 1)]).also_stranding(line))
    expect tasks.map_index(2, i => fetches[i].fly()).sorted()
      == ["station 0, 2: 220 of 220", "station 100, 2: 120 of 120"]
  })
}

test "a recovery still starts where it lies, for the plan and for the check of a report" {
  with_server(() => {
    season = season_with_detour()
    line = new_line(season.rock, far, 8)
    strand(season, line, 8)
    direct = new_flight(season.pilot, [far])
    expect refusal(post_load(direct, line, 8, from: depot)) == "409 off_route"

    // The plane is full as far as the depot.
    fetch = plan_fetch(season, [(line, 8)])
    full = post_load(fetch.flight, new_line(season.ice, near, 10), 10, to: depot)
    expect full.status() == 201
    expect coordinator().get("/flights/{fetch.flight}/loads").int_at("items.0.from_site_id")
      == depot.value

    expect refusal(post_report(coordinator(), fetch.flight, copy fetch.legs[1..]))
      == "400 not_picked_up"
    expect post_report(coordinator(), fetch.flight, [turnback(station, 20)]).status() == 201
    expect tally_of(line) == "0 delivered, 0 booked, 8 at {depot.value}"
  })
}

test "stranded people can be fetched when their team's hours have run out" {
  with_server(() => {
    season = season_with_detour()
    line = new_line(season.rock, far, 3, "people")
    strand(season, line, 2)
    set_allowance(season.rock, 0)
    flight = new_flight(season.pilot, [depot, far])
    expect post_load(flight, line, 2, from: depot).status() == 201
    expect refusal(post_load(new_flight(season.pilot, [far]), line, 1)) == "409 allowance_used_up"
  })
}

test "cargo that's booked back isn't delivered, and its team pays unless it was stranded" {
  was_stranded = each(false, true)
  with_server(() => {
    season = season_with_detour()
    (rock, line) = (season.rock, new_line(season.rock, far, 4))
    flight = new_flight(season.pilot, [depot])
    expect refusal(post_load(flight, line, 4, to: station)) == "400 wrong_destination"

    if was_stranded { strand(season, line, 4) } else { stage(season, line, 4) }
    set_allowance(rock, 0)
    load = new_load(flight, line, 4, from: depot, to: station)
    legs = [leg(depot, 70), leg(station, 70, [(load, 4)])]
    expect season.fly(flight, legs)
      == if was_stranded { "station 140" } else { "station 0, 2: 140 of 140" }

    expect tally_of(line) == "0 delivered, 0 booked, 4 at 1"
    withdrawn = put_quantity(rock, line, 0)
    expect withdrawn.int_at("remaining") == 0
  })
}

data SideLeg { site: AnySite, minutes: u8, turned_back: Bool, leaves_rock: Bool, leaves_ice: Bool }
type SideLegs = List<SideLeg> where it.size <= 3

// `rock` is none until that load is aboard.
fn SideLeg.flown(self, rock: Int?, ice: Int) -> Leg {
  var left = List<(Int, Count)>()
  if rock is some(load) and @leaves_rock { left.push((load, 1)) }
  if @leaves_ice { left.push((ice, 1)) }
  Leg { ..leg(SiteId(@site), Int(@minutes) + 1, left), turned_back: @turned_back }
}

// Flies one load of the rock team's, and one of the ice team's. The plane flies the legs in
// `before`, lands where the rock team's cargo was stranded, and flies those in `after`. Then it
// leaves a drum at the far camp, and flies home.
fn fly_with_ice(
  season: Season,
  rock_line: Int,
  from: SiteId,
  stranded_at: SiteId,
  before: SideLegs,
  after: SideLegs,
) -> Text {
  flight = new_flight(season.pilot, [depot, near, far])
  rock = new_load(flight, rock_line, 4, from)
  ice = new_load(flight, new_line(season.ice, near, 6), 6)

  legs = before.map(it => it.flown(none, ice))
    + [leg(stranded_at, 70)]
    + after.map(it => it.flown(rock, ice))
    + [leg(far, 90, [(rock, 1)]), leg(station, 60)]
  season.fly(flight, mend_legs(legs))
}

test "any flight that fetches stranded cargo is billed as if it had boarded at the station" (
  is_at_camp: Bool,
  was_weather: Bool,
  before: SideLegs,
  after: SideLegs,
) {
  set_time_limit(2m)
  with_server(() => {
    season = season_with_detour()
    (line, site) = (new_line(season.rock, far, 8), if is_at_camp { near } else { depot })
    first = new_flight(season.pilot, [far])
    out = leg(site, 110, [(new_load(first, line, 4), 4)])
    legs = [Leg { ..out, turned_back: was_weather }, leg(station, 70)]
    expect season.fly(first, legs) == "station 180"

    for team in [season.ice, season.rock] { set_allowance(team, 10_000) }
    expect fly_with_ice(season, line, from: site, site, before, after)
      == fly_with_ice(season, line, from: station, site, before, after)
  })
}

// ## Homeward cargo

// Four of the rock team's people leave the far camp, and weather leaves them at the near one.
fn strand_party(season: Season) -> Int {
  line = new_home_line(season.rock, far, 4, "people")
  flight = new_flight(season.pilot, [far], seats: 4)
  load = new_load(flight, line, 4)
  legs = [leg(far, 60), turnback(near, 70, [(load, 4)]), leg(station, 30)]
  expect season.fly(flight, legs) == "station 70, 2: 90 of 120"
  expect tally_of(line) == "0 delivered, 0 booked, 4 at {near.value}"
  line
}

test "a team pays for the flight that strands its party, and not for the one that fetches it" {
  with_server(() => {
    season = season_with_detour()
    (line, flight) = (strand_party(season), new_flight(season.pilot, [near], seats: 4))
    load = new_load(flight, line, 4, from: near)
    expect season.fly(flight, [leg(near, 30), leg(station, 30, [(load, 4)])]) == "station 60"
    expect tally_of(line) == "4 delivered, 0 booked"
  })
}

// The fetch of a stranded party turns back to the far camp, and leaves `quantity` of them there.
fn take_back_to_camp(season: Season, line: Int, quantity: Count) {
  fetch = new_flight(season.pilot, [near], seats: 4)
  load = new_load(fetch, line, 4, from: near)
  expect season.fly(fetch, [leg(near, 30), turnback(far, 70, [(load, quantity)]), leg(station, 60)])
    == "station 160"
}

fn bring_home(season: Season, line: Int, quantity: Count) -> Text {
  flight = new_flight(season.pilot, [far], seats: 4)
  load = new_load(flight, line, quantity)
  season.fly(flight, [leg(far, 60), leg(station, 60, [(load, quantity)])])
}

test "a party that weather takes back to its camp comes home free, and its line can't grow" {
  with_server(() => {
    season = season_with_detour()
    (rock, line) = (season.rock, strand_party(season))
    take_back_to_camp(season, line, 4)
    expect refusal(put_quantity(rock, line, 5)) == "409 line_is_stranded"
    expect put_quantity(rock, line, 4).status() == 200

    expect bring_home(season, line, 4) == "station 120"
    expect tally_of(line) == "4 delivered, 0 booked"
    expect rock.leader.get("/teams/{rock.id}").int_at("used_minutes") == 90
  })
}

test "a line can grow until it's stranded at its own camp, and after that it can only shrink" {
  with_server(() => {
    season = season_with_detour()
    (rock, line) = (season.rock, strand_party(season))
    other = new_home_line(rock, far, 1)
    expect put_quantity(rock, line, 7).status() == 200
    expect bring_home(season, line, 1) == "station 0, 2: 120 of 120"

    take_back_to_camp(season, line, 1)
    expect put_quantity(rock, line, 6).status() == 200
    expect refusal(put_quantity(rock, line, 7, coordinator())) == "409 line_is_stranded"
    expect tally_of(line) == "1 delivered, 0 booked, 3 at {near.value}, 2 at {far.value}"

    // The rest of the line is free too, and no other line is.
    expect bring_home(season, line, 2) == "station 120"
    expect refusal(put_quantity(rock, line, 7)) == "409 line_is_stranded"
    expect put_quantity(rock, other, 2).status() == 200
    expect bring_home(season, other, 2) == "station 0, 2: 120 of 120"
  })
}

test "a party that's put back at its camp isn't delivered, and costs nothing yet" {
  with_server(() => {
    season = season_with_detour()
    line = new_home_line(season.rock, far, 4, "people")
    first = new_flight(season.pilot, [far], seats: 4)
    tried = new_load(first, line, 4)
    never_there = [turnback(station, 20, [(tried, 4)])]
    expect refusal(post_report(season.pilot.client, first, never_there)) == "400 not_picked_up"
    expect season.fly(first, [leg(far, 60), turnback(far, 40, [(tried, 4)]), leg(station, 60)])
      == "station 160"
    expect tally_of(line) == "0 delivered, 0 booked, 4 at {far.value}"

    second = new_flight(season.pilot, [far], seats: 4)
    load = new_load(second, line, 4)
    expect season.fly(second, [leg(far, 60), leg(station, 60, [(load, 4)])])
      == "station 0, 2: 120 of 120"
  })
}

data Mishap { left_at: FieldSite, was_weather: Bool }

test "a team pays for one flight of a pull-out, wherever its party is left on the way" (
  mishaps: [Mishap; 4],
) {
  set_time_limit(2m)
  with_server(() => {
    season = season_with_detour()
    (rock, line) = (season.rock, new_home_line(season.rock, far, 2, "people"))
    var here = far
    for mishap in mishaps {
      (flight, refuge) = (new_flight(season.pilot, [here]), SiteId(mishap.left_at))
      onward = leg(refuge, 70, [(new_load(flight, line, 2, here), 2)])
      diverted = Leg { ..onward, turned_back: mishap.was_weather }
      _ = season.fly(flight, mend_legs([leg(here, 60), diverted, leg(station, 60)]))
      here = refuge
    }

    flight = new_flight(season.pilot, [here])
    load = new_load(flight, line, 2, here)
    _ = season.fly(flight, [leg(here, 60), leg(station, 60, [(load, 2)])])
    expect tally_of(line) == "2 delivered, 0 booked"
    expect rock.leader.get("/teams/{rock.id}/charges").int_at("items.size") == 1
    expect rock.leader.get("/teams/{rock.id}").int_at("used_minutes") <= 120
  })
}
