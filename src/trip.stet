// What a pilot reports: the legs that were flown, and the loads that were left after each.
import json { Json }
import ./cargo { Count, Pile }
import ./chart { LegMinutes }
import ./ids { LoadId, SiteId, station }
import ./manifest { Load }

pub data Drop { load_id: LoadId, quantity: Count }
pub type Drops = List<Drop> where it.size <= manifest.max_loads

// From takeoff to landing. The first leg takes off from the station, and each other one from where
// the last landed. So a turnback is one leg, which includes the way back.
pub data Leg { landed_at: SiteId, minutes: LegMinutes, turned_back: Bool = false, left: Drops = [] }
pub Leg is Json

pub type Legs = List<Leg> where 1 <= it.size <= 60

pub fn Leg.leaves(self, load: Load) -> Bool { @left.any(drop => drop.load_id == load.id) }

// Where the parts of a load were left.
pub fn drops_of(legs: [Leg], load: Load) -> List<Pile> {
  legs.flat_map(leg => {
    leg.left
      .filter(drop => drop.load_id == load.id)
      .map(drop => Pile { site_id: leg.landed_at, quantity: drop.quantity })
  })
}

pub table Fault    | message: Literal {
  not_home         | "The last leg has to land at the station."
  went_nowhere     | "A leg can only land where it took off if it turned back."
  unknown_load     | "That load isn't on this flight."
  repeated_load    | "A stop lists each load once."
  more_than_booked | "More of a load was left than was booked."
  not_picked_up    | "A load was left before the plane called where it lay."
}

fn is_picked_up(legs: [Leg], load: Load) -> Bool {
  first_drop = legs.find_where(leg => leg.leaves(load)) else return true
  load.from_site_id == station
    or legs[..first_drop + 1].any(leg => leg.landed_at == load.from_site_id)
}

// Says why a report can't be true. It needn't follow the plan, since weather may change the route.
pub fn fault(legs: Legs, loads: [Load]) -> Fault? {
  // Nothing is left that wasn't on board.
  claim if result is none {
    every load in loads {
      drops_of(legs, load).sum(drop => drop.quantity) <= load.quantity
    }
  }

  if legs[legs.size - 1].landed_at != station { return :not_home }

  var here = station
  for leg in legs {
    if leg.landed_at == here and not leg.turned_back { return :went_nowhere }
    if not leg.left.all(drop => loads.any(load => load.id == drop.load_id)) { return :unknown_load }
    if Set.of(leg.left.map(drop => drop.load_id)).size < leg.left.size { return :repeated_load }
    here = leg.landed_at
  }

  for load in loads {
    if drops_of(legs, load).sum(drop => drop.quantity) > load.quantity { return :more_than_booked }
    if not is_picked_up(legs, load) { return :not_picked_up }
  }

  none
}
