// The places where the plane lands.
import json { Json }
import sql { Row }
import server/db { Page }
import server/http { SignedIn }
import server/owned
import server/verbs { Verbs }
import ./access
import ./ids { SiteId }

pub fn add_routes(edit router: http.Router<Text>) { router.read("GET /sites", list_sites) }

pub type Kind = station | camp | depot
pub Kind is Json
pub Kind is Row

data Site is Json, Row { id: SiteId, name: Text, kind: Kind }

fn list_sites(_: SignedIn<Text>, paging: owned.Wanted<100>) -> Page<Site> {
  db.page<Site>(access.sites(), "id", paging.page())
}
