// Shows each site's risk, with the figures that it comes from.
import json { Json }
import server/db { Tx }
import server/http { SignedIn }
import server/verbs { Verbs }
import ./access { Login }
import ./catalog
import ./figures { Figure }
import ./forecast { Forecast }
import ./names { Code }
import ./sites

pub fn add_routes(edit router: http.Router<Login>) {
  router.query("GET /sites/:site/risk", site_risks)
  router.query("GET /families/:family/risk", family_risks)
}

type Days = Decimal(1)

data Risk {
  site: Code,
  family: Code,
  installed: Int,
  annual_failure_percent: Figure,
  turnaround_days: Days,
  expected_failures: Figure,
  on_shelf: Int,
  on_the_way: Int,
  empty_bays: Int,
  chance_of_running_out: Figure,
  expected_shortfall: Figure,
}

data Risks is Json { items: List<Risk> }

fn site_risks(_: SignedIn<Login>, edit tx: Tx, site: Code) -> Risks {
  sites.check_exists(edit tx, site)
  most_urgent_first(forecast.load(edit tx, :site(site)))
}

fn family_risks(_: SignedIn<Login>, edit tx: Tx, family: Code) -> Risks {
  _ = catalog.find_family(edit tx, family)
  most_urgent_first(forecast.load(edit tx, :family(family)))
}

fn most_urgent_first(take forecasts: List<Forecast>) -> Risks {
  forecasts.sort_with((a, b) => a.outlook.is_ahead_of(b.outlook))
  Risks { items: forecasts.map(risk_of) }
}

fn risk_of(predicted: Forecast) -> Risk {
  outlook = predicted.outlook
  Risk {
    site: outlook.site,
    family: predicted.family,
    installed: predicted.installed,
    annual_failure_percent: rounded<Figure>(predicted.failure_rate * 100.0),
    turnaround_days: rounded<Days>(predicted.turnaround.float_seconds() / 24h.float_seconds()),
    expected_failures: rounded<Figure>(predicted.expected_failures),
    on_shelf: outlook.stock.on_shelf,
    on_the_way: outlook.stock.on_the_way,
    empty_bays: outlook.stock.empty_bays,
    chance_of_running_out: Figure.units(outlook.chance_of_running_out()),
    expected_shortfall: Figure.units(outlook.demand.shortfall(outlook.stock.cover())),
  }
}

fn rounded<D: Decimal>(estimate: F64) -> D {
  D.from_float(estimate, :half_even) else panic("an estimate is far below a trillion")
}
