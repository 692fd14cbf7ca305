// What the depot records.
import json { Json }
import server/db { Tx }
import server/http { Created }
import server/verbs { Verbs }
import ./access { AtDepot }
import ./lifecycle { State }
import ./names { Code, Serial }
import ./sites
import ./units { UnitView }

pub fn add_routes(edit router: http.Router<Text>) { router.change("POST /units", register) }

// `site` is for a spare that was on a site's shelf before the service knew of it.
data NewUnit is Json { serial: Serial, model: Code, site: Code?, is_tested: Bool = false }

fn register(caller: AtDepot, edit tx: Tx, new: NewUnit) -> Created<UnitView> {
  if new.site is some(site) { sites.check_exists(edit tx, site) }
  state = State {
    place: if new.site is none { :depot } else { :shelf },
    site: new.site,
    condition: if new.is_tested { :working } else { :untested },
  }

  Created(units.register(edit tx, caller.recorder, new.serial, new.model, state).view())
}
