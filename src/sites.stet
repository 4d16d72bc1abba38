// The places where the plane lands, and the standard flying times between them.
import error
import json { Json }
import sql { Row }
import server/db { Page, Tx }
import server/http { Created }
import server/verbs { Verbs }
import ./access { AnyAccount, Coordinator }
import ./chart { Chart, FlightTime, LegMinutes }
import ./ids { SiteId, station }
import ./inputs { Name, Paging }

pub fn add_routes(edit router: http.Router<access.Identity>) {
  router.read("GET /sites", list_sites)
  router.change("POST /sites", add_site)
  router.read("GET /flight-times", list_times)
  router.change("PUT /flight-times", set_time)
}

pub type Kind = station | camp | depot
pub Kind is Json
pub Kind is Row

data Site is Json, Row { id: SiteId, name: Text, kind: Kind }

// For a site that a request's body names, so an unknown one is a 400.
pub fn kind_of(edit tx: Tx, id: SiteId) -> Kind {
  tx.one<Kind>("select kind from {access.sites()} where id = {id}")
    else fail error.bad_request("There's no such site.", code: "unknown_site")
}

// The flying times between these sites and the station.
pub fn chart_of(edit tx: Tx, sites: [SiteId]) -> Chart {
  for site in sites { _ = kind_of(edit tx, site) }
  Chart(tx.all<FlightTime>("""
    select * from {access.flight_times()}
    where (site_a = {station} or site_a = any({sites})) and site_b = any({sites})
    """))
}

fn list_sites(_: AnyAccount, paging: Paging) -> Page<Site> {
  db.page<Site>(access.sites(), "id", paging.page())
}

data NewSite is Json { name: Name, kind: Kind, minutes_from_station: LegMinutes }

fn add_site(coordinator: Coordinator, edit tx: Tx, new: NewSite) -> Created<Site> {
  error.check(new.kind != :station, "A new site is a camp or a depot.", code: "second_station")
  site = tx.execute_one<Site>("""
    insert into {access.sites_to_edit(coordinator)} (name, kind) values ({new.name}, {new.kind})
    on conflict (name) do nothing returning *
    """)
    else fail error.conflict("Another site has that name.", code: "name_taken")

  time = FlightTime { site_a: station, site_b: site.id, minutes: new.minutes_from_station }
  tx.insert(access.flight_times_to_edit(coordinator), time)
  Created(site)
}

fn list_times(_: AnyAccount, paging: Paging) -> Page<FlightTime> {
  db.page<FlightTime>(access.flight_times(), "site_a, site_b", paging.page())
}

// Flights that are already billed keep their shares.
fn set_time(coordinator: Coordinator, edit tx: Tx, time: FlightTime) {
  error.check(time.site_a != time.site_b, "Name two different sites.", code: "same_site")
  for site in [time.site_a, time.site_b] { _ = kind_of(edit tx, site) }
  (low, high) = (min(time.site_a, time.site_b), max(time.site_a, time.site_b))
  tx.execute("""
    insert into {access.flight_times_to_edit(coordinator)} (site_a, site_b, minutes)
    values ({low}, {high}, {time.minutes})
    on conflict (site_a, site_b) do update set minutes = excluded.minutes
    """)
}
