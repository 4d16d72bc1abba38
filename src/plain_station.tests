// A slow model of the station, written from NOTES.md and README.md, which follows each drum and
// each person. It uses none of the program's code. A change returns the code of its refusal, if
// it's refused.
import ./plain_bill { Charge, Landing, Times }

// The camps are sites 2 and 3.
pub const station = 1
pub const depot = 4

// A line goes from `start` to `end`. `unit_kg` is the weight that it's requested with.
pub table Line | id: Int | team: Int | start: Int | end: Int | kind: Str | unit_kg: Int {
  ice_fuel     | 1       | 1         | 1          | 2        | "fuel"    | 100
  rock_fuel    | 2       | 2         | 1          | 3        | "fuel"    | 200
  ice_people   | 3       | 1         | 1          | 3        | "people"  | 100
  snow_people  | 4       | 3         | 1          | 2        | "people"  | 50
  rock_people  | 5       | 2         | 3          | 1        | "people"  | 100
  snow_waste   | 6       | 3         | 2          | 1        | "waste"   | 200
}

pub fn Line.is_homeward(self) -> Bool { @end == station }

pub fn Line.camp(self) -> Int {
  if @is_homeward() { @start } else { @end }
}

// A unit that's booked has its load's id.
pub data Unit { line: Line, at: Int, load: Int? = none }
pub data Load { id: Int, line: Line, quantity: Int, from: Int, to: Int }
pub data Flight { id: Int, stops: List<Int>, payload_kg: Int, seats: Int, loads: List<Load> = [] }
pub data Hours { allowance: Int, used: Int = 0 }
pub type Weights = Map<Line, Int>

pub data Station {
  units: List<Unit>,
  flights: List<Flight>,   // only those that are planned
  teams: Map<Int, Hours>,  // by id
  times: Times,
  weights: Weights,
  stranded: List<(Line, Int)> = [],  // each site where a line has ever been stranded
}

pub data Burden { kg: Int, people: Int }

// Follows the plane along its route, and says what's aboard on the way to each stop and on the way
// home. Returns none if a load doesn't get to its destination.
pub fn Flight.burdens(self, weights: Weights) -> List<Burden>? {
  var aboard = @loads.filter(load => load.from == station), arrived = 0, burdens = List<Burden>()
  for stop in @stops + [station] {
    burdens.push(Burden {
      kg: aboard.sum(load => load.quantity * weights[load.line]),
      people: aboard.filter(load => load.line.kind == "people").sum(load => load.quantity),
    })

    arrived += aboard.count(load => load.to == stop)
    aboard = aboard.filter(load => load.to != stop) + @loads.filter(load => load.from == stop)
  }

  if arrived == @loads.size { burdens } else { none }
}

fn Flight.refusal(self, weights: Weights) -> Text? {
  burdens = @burdens(weights) else return "off_route"
  for burden in burdens {
    if burden.kg > @payload_kg { return "too_heavy" }
    if burden.people > @seats { return "too_few_seats" }
  }

  none
}

pub fn Station.open_at(self, line: Line, site: Int) -> Int {
  if site == line.end { 0 } else { @units.count(unit => unit == Unit { line, at: site }) }
}

// As `scenes.tally_of` words it.
pub fn Station.tally(self, line: Line) -> Text {
  units = @units.filter(unit => unit.line == line)
  var text = "{units.count(unit => unit.at == line.end)} delivered"
  text.add(", {units.count(unit => unit.load is not none)} booked")
  for site in station..=depot {
    if @open_at(line, site) > 0 { text.add(", {@open_at(line, site)} at {site}") }
  }

  text
}

fn Station.find_unit(self, unit: Unit) -> Int { @units.find(unit) else panic("it was counted") }

pub fn Station.book(edit self, flight: Int, load: Load) -> Text? {
  (line, hours) = (load.line, @teams[load.line.team])
  if not [line.end, depot, station].has(load.to) { return "wrong_destination" }
  if load.from == station and load.to == station { return "wrong_destination" }
  if load.from == station and hours.used >= hours.allowance { return "allowance_used_up" }
  if @open_at(line, load.from) < load.quantity { return "not_enough_open" }
  loaded = Flight { ..copy @flights[flight], loads: @flights[flight].loads + [load] }
  if @replan(flight, loaded) is some(code) { return code }
  for _ in 0..load.quantity {
    @units[@find_unit(Unit { line, at: load.from })].load = load.id
  }

  none
}

pub fn Station.replan(edit self, flight: Int, changed: Flight) -> Text? {
  if changed.refusal(@weights) is some(code) { return code }
  @flights[flight] = changed
  none
}

pub fn Station.remove_load(edit self, flight: Int, id: Int) {
  @flights[flight].loads.retain(load => load.id != id)
  for edit unit in @units {
    if unit.load == id { unit.load = none }
  }
}

pub fn Station.resize(edit self, line: Line, quantity: Int) -> Text? {
  (requested, spare) = (@units.count(unit => unit.line == line), Unit { line, at: line.start })
  if quantity > requested and @stranded.has((line, line.camp())) { return "line_is_stranded" }
  if requested - quantity > @open_at(line, line.start) { return "not_enough_open" }
  for _ in quantity..requested { _ = @units.remove(@find_unit(spare)) }
  for _ in requested..quantity { @units.push(spare) }
  none
}

pub fn Station.reweigh(edit self, line: Line, unit_kg: Int, by_coordinator: Bool) -> Text? {
  is_booked = @flights.any(flight => flight.loads.any(load => load.line == line))
  if is_booked and unit_kg > @weights[line] and not by_coordinator { return "line_is_booked" }

  var weights = copy @weights
  weights[line] = unit_kg
  for flight in @flights {
    if flight.refusal(weights) is some(code) { return code }
  }

  @weights = weights
  none
}

// Reopens all that's still booked on a flight.
pub fn Station.close(edit self, flight: Int) {
  for load in copy @flights[flight].loads { @remove_load(flight, load.id) }
}

// How much the pilot leaves of each of a line's loads that's aboard.
pub type Leave = nothing | all_if_due | one | all

pub data Hop { to: Int, minutes: Int, turned_back: Bool, leaves: [Leave; 6] }

// `left` has the load ids and quantities that were left after each hop.
pub data Flown { left: List<List<(Int, Int)>>, charges: List<Charge> }

pub fn Station.fly(edit self, flight: Int, hops: [Hop]) -> Flown {
  var landings = List<Landing>(), left = List<List<(Int, Int)>>(), pickups = Map<Int, Int>()
  stranded_before = copy @stranded
  for number, hop in hops {
    Hop { to, minutes, turned_back, leaves } = hop
    landings.push(Landing { site: to, minutes, turned_back, needed_by: Set() })
    left.push([])
    if not turned_back or not pickups.has(to) { pickups[to] = number }
    for load in copy @flights[flight].loads {
      if load.from != station and not pickups.has(load.from) { continue }
      quantity = @unload(load, to, leaves[Int(load.line)])
      if quantity == 0 { continue }
      left[number].push((load.id, quantity))
      if not [station, load.line.end, load.from, load.to].has(to) {
        @stranded.push((load.line, to))
      }

      is_due = to == load.to or to == load.line.end
      if is_due and to != station { landings[number].needed_by.add(load.line.team) }

      was_worth_lifting = if load.line.is_homeward() {
        to != load.from and to != load.line.start
      } else {
        is_due
      }

      if not was_worth_lifting { continue }
      if load.from == station or stranded_before.has((load.line, load.from)) { continue }
      landings[pickups[load.from]].needed_by.add(load.line.team)
    }
  }

  @close(flight)
  charges = plain_bill.charges(landings, @times)
  for charge in charges { @teams[charge.team_id].used += charge.minutes }
  Flown { left, charges }
}

fn Station.unload(edit self, load: Load, site: Int, leave: Leave) -> Int {
  booked = Unit { line: load.line, at: load.from, load: load.id }
  aboard = @units.count(unit => unit == booked)
  quantity = match leave {
    :nothing => 0
    :all_if_due => if site == load.to { aboard } else { 0 }
    :one => min(aboard, 1)
    :all => aboard
  }

  for _ in 0..quantity {
    @units[@find_unit(booked)] = Unit { line: load.line, at: site }
  }

  quantity
}
