// Whether a flight's loads fit its route and the plane.
import ./cargo { Count, Kind, UnitKg }
import ./ids { SiteId, station }

// The plane leaves the station, lands at each of these once, in order, and flies home.
pub type Stops = List<SiteId> where 1 <= it.size <= 30

pub type PayloadKg = Int where 0 <= it <= 100_000
pub type Seats = Int where 0 <= it <= 100

// The payload is set for each flight, since it depends on how much fuel the plane needs itself.
pub data Plan { stops: Stops, payload_kg: PayloadKg, seats: Seats }

pub data Carried { from: SiteId, to: SiteId, kind: Kind, quantity: Count, unit_kg: UnitKg }

pub type Misfit = off_route | too_heavy | too_few_seats

// Whether the plane calls at `to`, and at `from` before that.
fn Carried.is_on(self, stops: [SiteId]) -> Bool {
  leaves = stops.find(@to) else return false
  @from == station or stops[..leaves].has(@from)
}

// `passed` has the stops that the plane has made so far.
fn Carried.is_aboard(self, passed: [SiteId]) -> Bool {
  (@from == station or passed.has(@from)) and not passed.has(@to)
}

spec fn kg_aboard(loads: [Carried], passed: [SiteId]) -> Int {
  loads.sum(load => if load.is_aboard(passed) { load.quantity * load.unit_kg } else { 0 })
}

spec fn people_aboard(loads: [Carried], passed: [SiteId]) -> Int {
  loads.sum(load => if load.is_aboard(passed) and load.kind == :people { load.quantity } else { 0 })
}

fn Plan.misfit_after(self, loads: [Carried], passed: [SiteId]) -> Misfit? {
  claim (result is none)
    == (kg_aboard(loads, passed) <= @payload_kg and people_aboard(loads, passed) <= @seats)

  var kg = 0, people = 0
  for load in loads {
    if not load.is_aboard(passed) { continue }
    kg += load.quantity * load.unit_kg
    if load.kind == :people { people += load.quantity }
  }

  if kg > @payload_kg { :too_heavy } else if people > @seats { :too_few_seats } else { none }
}

// Each leg is checked by itself, so room that's freed at one stop can be used from there on.
pub fn Plan.misfit(self, loads: [Carried]) -> Misfit? {
  spec has_room = every leg in 0..@stops.size {
    kg_aboard(loads, @stops[..leg]) <= @payload_kg and people_aboard(loads, @stops[..leg]) <= @seats
  }

  claim (result is none) == (loads.all(load => load.is_on(@stops)) and has_room)

  // The plane can always take off with all that's loaded at the station.
  claim if result is none {
    loads.sum(load => if load.from == station { load.quantity * load.unit_kg } else { 0 })
      <= @payload_kg
  }

  if not loads.all(load => load.is_on(@stops)) { return :off_route }
  for leg in 0..@stops.size {
    if @misfit_after(loads, @stops[..leg]) is some(misfit) { return misfit }
  }

  none
}
