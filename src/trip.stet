// What a pilot reports: the legs that were flown, and the loads that were left after each.
import json { Json }
import ./cargo { Count, Pile }
import ./chart { LegMinutes }
import ./ids { LoadId, SiteId, station }
import ./manifest { Load }

pub data Drop { load_id: LoadId, quantity: Count }
pub type Drops = List<Drop> where it.size <= manifest.max_loads

// From takeoff to landing. The first leg takes off from the station, and each other one from where
// the last landed. So a turnback is one leg, which includes the way back.
pub data Leg { landed_at: SiteId, minutes: LegMinutes, turned_back: Bool = false, left: Drops = [] }
pub Leg is Json

pub const max_legs = 60

pub type Legs = List<Leg> where 1 <= it.size <= max_legs

pub fn Leg.leaves(self, load: Load) -> Bool { @left.any(drop => drop.load_id == load.id) }

// The spec functions say the rules again for the claims. They mustn't call the code that they
// check, or one slip would change both.

spec fn units_left(leg: Leg, load: Load) -> Int {
  leg.left.sum(drop => if drop.load_id == load.id { drop.quantity } else { 0 })
}

// The plane only lands where it took off if it turned back.
spec fn goes_somewhere(legs: [Leg], at: Int) -> Bool {
  0 <= at < legs.size
    and (legs[at].turned_back
      or legs[at].landed_at != if at == 0 { station } else { legs[at - 1].landed_at })
}

spec fn lists_booked_loads_once(leg: Leg, loads: [Load]) -> Bool {
  leg.left.all_distinct(drop => drop.load_id) and every drop in leg.left {
    any load in loads { load.id == drop.load_id }
  }
}

// None of the load is left until the plane has been where it lay.
pub spec fn is_aboard_when_left(legs: [Leg], load: Load) -> Bool {
  load.from_site_id == station or every at, leg in legs {
    if any drop in leg.left { drop.load_id == load.id } {
      any call in 0..at + 1 { legs[call].landed_at == load.from_site_id }
    }
  }
}

pub spec fn could_be_true(legs: [Leg], loads: [Load]) -> Bool {
  legs.size > 0
    and legs[legs.size - 1].landed_at == station
    and (every at, leg in legs {
      goes_somewhere(legs, at) and lists_booked_loads_once(leg, loads)
    })
    and every load in loads {
      legs.sum(leg => units_left(leg, load)) <= load.quantity and is_aboard_when_left(legs, load)
    }
}

// Where the parts of a load were left.
pub fn drops_of(legs: [Leg], load: Load) -> List<Pile> {
  claim result.size <= legs.size * manifest.max_loads
  claim result.sum(pile => pile.quantity) == legs.sum(leg => units_left(leg, load))

  // Each site gets just what the pilot left there.
  claim every site: SiteId {
    result.sum(pile => if pile.site_id == site { pile.quantity } else { 0 })
      == legs.sum(leg => if leg.landed_at == site { units_left(leg, load) } else { 0 })
  }

  legs.flat_map(leg => {
    leg.left
      .filter(drop => drop.load_id == load.id)
      .map(drop => Pile { site_id: leg.landed_at, quantity: drop.quantity })
  })
}

pub table Fault    | message: Literal {
  not_home         | "The last leg has to land at the station."
  went_nowhere     | "A leg can only land where it took off if it turned back."
  unknown_load     | "That load isn't on this flight."
  repeated_load    | "A stop lists each load once."
  more_than_booked | "More of a load was left than was booked."
  not_picked_up    | "A load was left before the plane called where it lay."
}

fn is_picked_up(legs: [Leg], load: Load) -> Bool {
  claim result == is_aboard_when_left(legs, load)

  first_drop = legs.find_where(leg => leg.leaves(load)) else return true
  load.from_site_id == station
    or legs[..first_drop + 1].any(leg => leg.landed_at == load.from_site_id)
}

// Says why a report can't be true. It needn't follow the plan, since weather may change the route.
pub fn fault(legs: Legs, loads: [Load]) -> Fault? {
  // Every report that could be true is accepted, and no other.
  claim never panics
  claim (result is none) == could_be_true(legs, loads)

  // Nothing is left that wasn't on board.
  claim if result is none {
    every load in loads {
      drops_of(legs, load).sum(drop => drop.quantity) <= load.quantity
    }
  }

  if legs[legs.size - 1].landed_at != station { return :not_home }

  var here = station
  for done, leg in legs {
    invariant here == if done == 0 { station } else { legs[done - 1].landed_at }
    invariant every at in 0..done {
      goes_somewhere(legs, at) and lists_booked_loads_once(legs[at], loads)
    }

    if leg.landed_at == here and not leg.turned_back { return :went_nowhere }
    if not leg.left.all(drop => loads.any(load => load.id == drop.load_id)) { return :unknown_load }
    if Set.of(leg.left.map(drop => drop.load_id)).size < leg.left.size { return :repeated_load }
    here = leg.landed_at
  }

  for load in loads {
    if drops_of(legs, load).sum(drop => drop.quantity) > load.quantity { return :more_than_booked }
    if not is_picked_up(legs, load) { return :not_picked_up }
  }

  none
}
