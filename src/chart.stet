// Standard flying times, from which the cost of a trip that wasn't flown is worked out.
import json { Json }
import sql { Row }
import ./ids { SiteId, station }

// No leg takes more than a day.
pub type LegMinutes = Int where 1 <= it <= 1440

// The time is the same both ways. It's stored with the lower id first.
pub data FlightTime { site_a: SiteId, site_b: SiteId, minutes: LegMinutes }
pub FlightTime is Json
pub FlightTime is Row

pub type Chart { times: Map<(SiteId, SiteId), LegMinutes> }

// `times` has to include the time from the station to each site that the chart is asked about.
pub fn Chart.new(times: [FlightTime]) -> Chart {
  Chart { times: Map.of(times, time => ((time.site_a, time.site_b), time.minutes)) }
}

fn Chart.from_station(self, site: SiteId) -> Int {
  if site == station { return 0 }
  @times.get((station, site)) else panic("every site has a time from the station")
}

// Two sites with no time of their own are joined by way of the station.
fn Chart.between(self, a: SiteId, b: SiteId) -> Int {
  if a == b { return 0 }
  @times.get((a, b)) else @times.get((b, a)) else (@from_station(a) + @from_station(b))
}

// The minutes to fly from the station to each stop in turn, and home.
pub fn Chart.round_trip(self, stops: [SiteId]) -> Int {
  claim result >= 0

  // So no team that's served can ride for nothing.
  claim if stops.any(stop => stop != station) { result > 0 }

  var minutes = 0, here = station
  for stop in stops {
    minutes += @between(here, stop)
    here = stop
  }

  minutes + @between(here, station)
}
