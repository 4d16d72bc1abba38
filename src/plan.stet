// Whether a flight's loads fit its route and the plane.
import ./cargo { Count, Kind, UnitKg }
import ./ids { SiteId, station }

// The plane leaves the station, lands at each of these once, in order, and flies home.
pub type Stops = List<SiteId> where 1 <= it.size <= 30

pub type PayloadKg = Int where 0 <= it <= 100_000
pub type Seats = Int where 0 <= it <= 100

// The payload is set for each flight, since it depends on how much fuel the plane needs itself.
pub data Plan { stops: Stops, payload_kg: PayloadKg, seats: Seats }

pub data Carried { from: SiteId, to: SiteId, kind: Kind, quantity: Count, unit_kg: UnitKg }

pub type Misfit = off_route | too_heavy | too_few_seats

// Whether the plane calls at `to`, and at `from` before that. `stops` ends with the station.
fn Carried.is_on(self, stops: [SiteId]) -> Bool {
  claim result == gets_there(self, stops)

  leaves = stops.find(@to) else return false
  @from != @to and (@from == station or stops[..leaves].has(@from))
}

// `passed` has the stops that the plane has made so far.
fn Carried.is_aboard(self, passed: [SiteId]) -> Bool {
  (@from == station or passed.has(@from)) and not passed.has(@to)
}

// The spec functions say the rules again for the claims. They mustn't call the code above, or one
// slip would change both.

// Where each leg lands. The last one is the leg home.
spec fn Plan.landings(self) -> [SiteId] { @stops + [station] }

// Whether a load has been picked up once the plane has made this many stops.
spec fn has_boarded(load: Carried, stops: [SiteId], made: Int) -> Bool {
  load.from == station or any at, stop in stops { at < made and stop == load.from }
}

spec fn has_left(load: Carried, stops: [SiteId], made: Int) -> Bool {
  any at, stop in stops { at < made and stop == load.to }
}

// The load goes somewhere else. The plane calls there, and never before it has picked the load up.
spec fn gets_there(load: Carried, stops: [SiteId]) -> Bool {
  load.from != load.to
    and stops.has(load.to)
    and every at, stop in stops { stop != load.to or has_boarded(load, stops, at) }
}

// Legs are numbered from 0, which is the one from the station to the first stop.
spec fn rides(load: Carried, stops: [SiteId], leg: Int) -> Bool {
  has_boarded(load, stops, leg) and not has_left(load, stops, leg)
}

spec fn kg_of(load: Carried) -> Int { load.quantity * load.unit_kg }

spec fn people_of(load: Carried) -> Int {
  if load.kind == :people { load.quantity } else { 0 }
}

spec fn Plan.has_room(self, loads: [Carried], leg: Int) -> Bool {
  loads.sum(load => if rides(load, @landings(), leg) { kg_of(load) } else { 0 }) <= @payload_kg
    and loads.sum(load => if rides(load, @landings(), leg) { people_of(load) } else { 0 }) <= @seats
}

fn Plan.misfit_on(self, loads: [Carried], leg: Size) -> Misfit? {
  require leg <= @stops.size

  claim (result is none) == @has_room(loads, leg)

  var kg = 0, people = 0
  for load in loads {
    if not load.is_aboard(@stops[..leg]) { continue }
    kg += load.quantity * load.unit_kg
    if load.kind == :people { people += load.quantity }
  }

  if kg > @payload_kg { :too_heavy } else if people > @seats { :too_few_seats } else { none }
}

// Each leg is checked by itself, so room that's freed at one stop can be used from there on.
pub fn Plan.misfit(self, loads: [Carried]) -> Misfit? {
  spec is_on_route = every load in loads { gets_there(load, @landings()) }
  claim (result is none)
    == (is_on_route and every leg in 0..@stops.size + 1 { @has_room(loads, leg) })

  // The plane can always take off with all that's loaded at the station.
  claim if result is none {
    loads.sum(load => if load.from == station { kg_of(load) } else { 0 }) <= @payload_kg
      and loads.sum(load => if load.from == station { people_of(load) } else { 0 }) <= @seats
  }

  // And it can always come home with all that's booked for the station.
  claim if result is none and not @stops.has(station) {
    loads.sum(load => if load.to == station { kg_of(load) } else { 0 }) <= @payload_kg
      and loads.sum(load => if load.to == station { people_of(load) } else { 0 }) <= @seats
  }

  // No load goes uncounted, wherever it's picked up.
  claim if result is none {
    every load in loads { kg_of(load) <= @payload_kg and people_of(load) <= @seats }
  }

  route = @stops + [station]
  if not loads.all(load => load.is_on(route)) { return :off_route }
  for leg in 0..route.size {
    if @misfit_on(loads, leg) is some(misfit) { return misfit }
  }

  prove every load in loads { kg_of(load) <= @payload_kg and people_of(load) <= @seats } by {
    is_counted(self, loads, load)
  }

  none
}

// A load is aboard on the leg that takes it to its destination.
proof fn is_counted(plan: Plan, loads: [Carried], load: Carried) {
  require loads.has(load) and gets_there(load, plan.landings())
  require every leg in 0..plan.stops.size + 1 { plan.has_room(loads, leg) }

  claim kg_of(load) <= plan.payload_kg and people_of(load) <= plan.seats

  if plan.landings().find(load.to) is some(leg) {
    prove rides(load, plan.landings(), leg) and plan.has_room(loads, leg)
  }
}
