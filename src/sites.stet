// The places where the plane lands.
import json { Json }
import sql { Row }
import server/db { Page }
import server/http { SignedIn }
import server/verbs { Verbs }
import ./access
import ./ids { SiteId }
import ./inputs { Paging }

pub fn add_routes(edit router: http.Router<Text>) { router.read("GET /sites", list_sites) }

pub type Kind = station | camp | depot
pub Kind is Json
pub Kind is Row

data Site is Json, Row { id: SiteId, name: Text, kind: Kind }

fn list_sites(_: SignedIn<Text>, paging: Paging) -> Page<Site> {
  db.page<Site>(access.sites(), "id", paging.page())
}
