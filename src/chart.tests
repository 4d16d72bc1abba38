const near = SiteId(2)
const far = SiteId(3)
const apart = SiteId(4)

fn sample() -> Chart {
  Chart([
    FlightTime { site_a: station, site_b: near, minutes: 30 },
    FlightTime { site_a: station, site_b: far, minutes: 60 },
    FlightTime { site_a: station, site_b: apart, minutes: 45 },
    FlightTime { site_a: near, site_b: far, minutes: 40 },
  ])
}

expect sample().round_trip([]) == 0
expect sample().round_trip([near]) == 60
expect sample().round_trip([near, near, station]) == 60
expect sample().round_trip([near, far]) == 130
expect sample().round_trip([far, near]) == 130

// These two have no time of their own.
expect sample().round_trip([near, apart]) == 150
