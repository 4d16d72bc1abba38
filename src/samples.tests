// Sites, loads and legs that the tests share.
import ./cargo { Count }
import ./chart { LegMinutes }
import ./ids { LineId, LoadId, SiteId, TeamId, station }
import ./manifest { Load }
import ./trip { Drop, Leg }

// `scenes.new_season` adds these to a server.
pub const near = SiteId(2)
pub const far = SiteId(3)
pub const depot = SiteId(4)

// For drawing a site: any of the four, or one that isn't the station.
pub type AnySite = Int where 1 <= it <= 4
pub type FieldSite = Int where 2 <= it <= 4

// Ten drums.
pub fn load(id: Int, team: Int, camp: SiteId, from: SiteId = station, to: SiteId? = none) -> Load {
  Load {
    id: LoadId(id),
    line_id: LineId(id),
    team_id: TeamId(team),
    camp_id: camp,
    direction: :out,
    kind: :fuel,
    description: "drums",
    unit_kg: 10,
    quantity: 10,
    from_site_id: from,
    to_site_id: to else camp,
  }
}

pub fn home_load(id: Int, team: Int, camp: SiteId, from: SiteId, to: SiteId = station) -> Load {
  Load { ..load(id, team, camp, from, to), direction: :home }
}

// `left` has each load's id and quantity.
pub fn leg(landed_at: SiteId, minutes: LegMinutes, left: [(Int, Count)] = []) -> Leg {
  Leg {
    landed_at,
    minutes,
    left: left.map(((id, quantity)) => Drop { load_id: LoadId(id), quantity }),
  }
}

pub fn turnback(landed_at: SiteId, minutes: LegMinutes, left: [(Int, Count)] = []) -> Leg {
  Leg { ..leg(landed_at, minutes, left), turned_back: true }
}

// A drawn leg may land where it took off, which is only true of a turnback. This makes it one.
pub fn mend_legs(take legs: List<Leg>) -> List<Leg> {
  var mended = legs, here = station
  for edit next in mended {
    if next.landed_at == here { next.turned_back = true }
    here = next.landed_at
  }

  mended
}
