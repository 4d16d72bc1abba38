// Standard flying times, from which the cost of a trip that wasn't flown is worked out.
import json { Json }
import sql { Row }
import ./ids { SiteId, station }

// No leg takes more than a day.
pub type LegMinutes = Int where 1 <= it <= 1440

// The time is the same both ways. It's stored with the lower id first.
pub data FlightTime { site_a: SiteId, site_b: SiteId, minutes: LegMinutes }
pub FlightTime is Json
pub FlightTime is Row

pub type Chart { times: Map<(SiteId, SiteId), LegMinutes> }

// `times` has to include the time from the station to each site that the chart is asked about.
pub fn Chart.new(times: [FlightTime]) -> Chart {
  // The chart has a time for just the pairs that were listed, and it's one that was listed.
  claim every time in times { result.times.has((time.site_a, time.site_b)) }
  claim every pair, minutes in result.times {
    any time in times {
      (time.site_a, time.site_b) == pair and time.minutes == minutes
    }
  }

  Chart { times: Map.of(times, time => ((time.site_a, time.site_b), time.minutes)) }
}

pub fn Chart.covers(self, site: SiteId) -> Bool { site == station or @times.has((station, site)) }

fn Chart.from_station(self, site: SiteId) -> Int {
  if site == station { return 0 }
  @times.get((station, site)) else panic("every site has a time from the station")
}

// Two sites with no time of their own are joined by way of the station.
fn Chart.between(self, a: SiteId, b: SiteId) -> Int {
  if a == b { return 0 }
  @times.get((a, b)) else @times.get((b, a)) else (@from_station(a) + @from_station(b))
}

// The spec functions say the rules again for the claims. They mustn't call the code above, or one
// slip would change both.

spec fn Chart.listed(self, a: SiteId, b: SiteId) -> Int? {
  if a == b { return 0 }
  if @times.has((a, b)) { return @times[(a, b)] }
  if @times.has((b, a)) { return @times[(b, a)] }
  none
}

spec fn Chart.hop(self, a: SiteId, b: SiteId) -> Int {
  @listed(a, b) else ((@listed(station, a) else 0) + (@listed(station, b) else 0))
}

pub spec fn Chart.standard_time(self, stops: [SiteId]) -> Int {
  route = [station] + stops + [station]
  range_list(0, stops.size + 1).sum(at => @hop(route[at], route[at + 1]))
}

// Each hop is at most two legs of a day.
pub spec fn longest_trip(stop_count: Int) -> Int { (stop_count + 1) * 2 * 1440 }

// The minutes to fly from the station to each stop in turn, and home.
pub fn Chart.round_trip(self, stops: [SiteId]) -> Int {
  proved require every stop in stops { @covers(stop) }

  claim never panics
  claim result == @standard_time(stops)
  claim 0 <= result <= longest_trip(stops.size)

  // So no team that's served can ride for nothing.
  claim if stops.any(stop => stop != station) { result > 0 }

  var minutes = 0, here = station
  spec route = [station] + stops + [station]
  for done, stop in stops {
    invariant here == route[done] and minutes <= done * 2 * 1440
    invariant minutes == range_list(0, done).sum(at => @hop(route[at], route[at + 1]))

    minutes += @between(here, stop)
    here = stop
  }

  minutes + @between(here, station)
}
