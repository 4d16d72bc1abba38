// Where each unit of a request line is. Every change to cargo goes through a Tally.
import json { Json }
import sql { Row }
import ./ids { SiteId, station }

pub type Kind = people | fuel | instruments | samples | waste
pub Kind is Json
pub Kind is Row

// Whether a request's cargo goes from the station to its camp, or the other way.
pub type Direction = out | home
pub Direction is Json
pub Direction is Row

// Where a line starts open.
pub fn Direction.origin(self, camp: SiteId) -> SiteId {
  if self == :out { station } else { camp }
}

// The only site where a line is delivered.
pub fn Direction.destination(self, camp: SiteId) -> SiteId {
  if self == :out { camp } else { station }
}

pub const max_quantity = 1_000_000

pub type Quantity = Int where 0 <= it <= max_quantity
pub type Count = Int where 1 <= it <= max_quantity
pub type UnitKg = Int where 1 <= it <= 100_000

// Some units of one line, at one site.
pub data Pile { site_id: SiteId, quantity: Count }
pub Pile is Json

pub type Tally {
  pub readonly origin: SiteId,
  pub readonly destination: SiteId,
  pub readonly requested: Quantity,
  pub readonly delivered: Int,
  pub readonly booked: Int,                // on flights that are still planned
  pub readonly waiting: Map<SiteId, Int>,  // open for booking, by where it lies
}
  // Nothing is lost or counted twice.
  claim @requested == @delivered + @booked + @waiting.values().sum()
  claim @delivered >= 0 and @booked >= 0
  claim every _, quantity in @waiting { quantity >= 0 }

  // What has reached its destination is never offered for another flight.
  claim not @waiting.has(@destination)

// There's less at that site than was asked for.
pub data Shortage { waiting: Int }

// Rebuilds a stored tally. Returns none if it breaks the rules above.
pub fn Tally.restore(
  direction: Direction,
  camp: SiteId,
  requested: Quantity,
  delivered: Quantity,
  booked: Quantity,
  piles: [Pile],
) -> Tally? {
  // Outward cargo is for its camp, and homeward cargo is for the station.
  claim if result is some(tally) {
    match direction {
      :out => tally.origin == station and tally.destination == camp
      :home => tally.origin == camp and tally.destination == station
    }
  }

  claim if result is some(tally) {
    tally.requested == requested and tally.delivered == delivered and tally.booked == booked
  }

  claim if result is some(tally) and piles.all_distinct(pile => pile.site_id) {
    every pile in piles { tally.waiting_at(pile.site_id) == pile.quantity }
  }

  (origin, destination) = (direction.origin(camp), direction.destination(camp))
  var waiting = Map<SiteId, Int>()
  for pile in piles { waiting[pile.site_id] = pile.quantity }
  if waiting.has(destination) or requested != delivered + booked + waiting.values().sum() {
    return none
  }

  Tally { origin, destination, requested, delivered, booked, waiting }
}

pub fn Tally.waiting_at(self, site: SiteId) -> Int {
  // The claims below call this, as the code does.
  claim result == if @waiting.has(site) { @waiting[site] } else { 0 }

  @waiting.get(site) else 0
}

// Sets cargo aside for a flight that will pick it up at `from`.
pub fn Tally.book(edit self, from: SiteId, quantity: Count) {
  claim fails == ((old self).waiting_at(from) < quantity)
  claim if fails { identical(self, old self) }
  claim @delivered == old @delivered and @requested == old @requested
  claim @origin == old @origin and @destination == old @destination
  claim if succeeds { @booked == old @booked + quantity }
  claim every site: SiteId {
    site == from or @waiting_at(site) == (old self).waiting_at(site)
  }

  waiting = @waiting_at(from)
  if waiting < quantity { fail Shortage { waiting } }
  @waiting[from] = waiting - quantity
  @booked += quantity
}

spec fn left_at(drops: [Pile], site: SiteId) -> Int {
  drops.sum(drop => if drop.site_id == site { drop.quantity } else { 0 })
}

// Ends a booking, because its flight was flown or called off. `drops` is what the pilot left at
// each stop. The rest never moved, so it reopens at `from`.
pub fn Tally.end_booking(edit self, from: SiteId, quantity: Count, drops: [Pile]) {
  require from != @destination and drops.sum(drop => drop.quantity) <= quantity <= @booked

  // Only what was left at the line's destination is delivered.
  claim @delivered == old @delivered + left_at(drops, @destination)

  // All the rest is open again, at the site where it now lies.
  spec unmoved = quantity - drops.sum(drop => drop.quantity)
  claim every site: SiteId {
    if site != @destination {
      @waiting_at(site) - (old self).waiting_at(site)
        == left_at(drops, site) + if site == from { unmoved } else { 0 }
    }
  }

  claim @booked == old @booked - quantity and @requested == old @requested
  claim @origin == old @origin and @destination == old @destination

  var rest: Int = quantity
  for at, drop in drops {
    invariant every site: SiteId {
      site == @destination
        or @waiting_at(site) == (old self).waiting_at(site) + left_at(drops[..at], site)
    }

    @unload(drop.site_id, drop.quantity)
    rest -= drop.quantity
  }

  @unload(from, rest)
}

fn Tally.unload(edit self, site: SiteId, quantity: Int) {
  require 0 <= quantity <= @booked

  if site == @destination {
    @delivered += quantity
  } else {
    @waiting[site] = @waiting_at(site) + quantity
  }

  @booked -= quantity
}

// Changes how much is requested. Only what's open where the line starts can be withdrawn.
pub fn Tally.resize(edit self, requested: Quantity) {
  require @origin != @destination

  claim fails == (old @requested - requested > (old self).waiting_at(@origin))
  claim if fails { identical(self, old self) } else { @requested == requested }
  claim @delivered == old @delivered and @booked == old @booked
  claim @origin == old @origin and @destination == old @destination
  claim every site: SiteId {
    site == @origin or @waiting_at(site) == (old self).waiting_at(site)
  }

  waiting = @waiting_at(@origin)
  if @requested - requested > waiting { fail Shortage { waiting } }
  @waiting[@origin] = waiting + requested - @requested
  @requested = requested
}
