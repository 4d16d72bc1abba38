const depot = SiteId(2)
const camp = SiteId(3)

fn sample() -> Plan { Plan { stops: [depot, camp], payload_kg: 1000, seats: 2 } }

fn load(from: SiteId, to: SiteId, quantity: Count, kind: Kind = :fuel) -> Carried {
  Carried { from, to, kind, quantity, unit_kg: 100 }
}

expect sample().misfit([]) is none
expect sample().misfit([load(station, camp, 10)]) is none
expect sample().misfit([load(station, camp, 10), load(station, depot, 1)]) == :too_heavy

// What's left at the depot makes room for what's picked up there, but what flies on doesn't.
expect sample().misfit([load(station, depot, 10), load(depot, camp, 10)]) is none
expect sample().misfit([load(station, camp, 1), load(depot, camp, 10)]) == :too_heavy

expect sample().misfit([load(station, camp, 2, :people), load(station, camp, 8)]) is none
expect sample().misfit([load(station, camp, 3, :people)]) == :too_few_seats
expect sample().misfit([load(station, camp, 2, :people), load(station, camp, 9)]) == :too_heavy

expect sample().misfit([load(station, SiteId(9), 1)]) == :off_route
expect sample().misfit([load(SiteId(9), camp, 1)]) == :off_route
expect sample().misfit([load(camp, depot, 1)]) == :off_route
expect sample().misfit([load(depot, depot, 1)]) == :off_route

// A load for the station is aboard from its pickup through the leg home.
expect sample().misfit([load(station, camp, 10), load(camp, station, 10)]) is none
expect sample().misfit([load(station, camp, 10), load(depot, station, 1)]) == :too_heavy
expect sample().misfit([load(camp, station, 10), load(depot, station, 1)]) == :too_heavy
expect sample().misfit([load(camp, station, 3, :people)]) == :too_few_seats

expect sample().misfit([load(SiteId(9), station, 1)]) == :off_route
expect sample().misfit([load(station, station, 1)]) == :off_route
