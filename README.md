# Spares in the Repair Loop

An HTTP service, on Postgres, that follows failed server parts through repair and back. It estimates
each edge site's risk of running out of spares, sends each working part where it lowers that risk
most, and flags units that keep coming back with no fault found.

## Running it

    stet build
    export ADMIN_TOKEN=$(openssl rand -hex 16)
    kit/bin/with-database tmp/main &

That serves http://127.0.0.1:8080 on a development database. For a real one, set `DATABASE_URL`
(Postgres 14 or later), and `HOST`, `PORT` and `HOSTS` (the names that it answers to) as needed. It
creates its own tables, and any number of copies can share them.

Once it prints `ready`, this takes a drive round the loop:

    api() { curl -s -X "$1" "127.0.0.1:8080$2" -H "Authorization: Bearer $ADMIN_TOKEN" ${3:+--json "$3"}; echo; }

    api PUT /families/8tb '{"name": "8 TB drives", "annual_failure_percent": 2, "repair_days": 14}'
    api PUT /models/hd-80 '{"name": "HD-80", "family": "8tb"}'
    api PUT /sites/akl '{"name": "Auckland", "transit_days": 21}'
    api PUT /sites/akl/installed/8tb '{"installed": 240, "models": ["hd-80"]}'
    api POST /units '{"serial": "ZA100", "model": "hd-80", "site": "akl", "is_tested": true}'

    api POST /sites/akl/swaps '{"failed": "ZA007", "failed_model": "hd-80", "replacement": "ZA100"}'
    api POST /sites/akl/returns '{"serial": "ZA007"}'
    api POST /depot/arrivals '{"serial": "ZA007"}'
    api POST /depot/repairs '{"serial": "ZA007", "note": "New controller board"}'
    api POST /depot/tests '{"serial": "ZA007", "passed": true}'
    api POST /depot/shipments '{"serial": "ZA007"}'
    api GET /sites/akl/risk

## The API

A *family* is the models that do one job. Each site says how many of a family it has installed, and
which models fit. A *unit* is one serial number. Its place is `depot`, `to_site`, `shelf`,
`installed`, `to_depot`, `lost` or `scrapped`. Its condition is `untested`, `suspect` (pulled as
failed), `faulty` (failed a test), `repaired` (not tested since) or `working`.

| Who | Route | Body, or what it does |
|-|-|-|
| admin | `POST /accounts`, `GET /accounts` | `name`, `role` (`technician`, `depot` or `admin`), and a technician's `site` |
| admin | `POST /accounts/:id/token`, `DELETE` the same | Replaces or revokes the account's bearer token |
| admin | `PUT /families/:family` | `name`, `annual_failure_percent`, `repair_days` |
| admin | `PUT /models/:model` | `name`, `family` |
| admin | `PUT /sites/:site` | `name`, `transit_days` |
| admin | `PUT /sites/:site/installed/:family` | `installed`, `models`, and `empty_bays` to correct those |
| technician | `POST /sites/:site/swaps` | `failed`, `failed_model` if it's a new serial number, and `replacement` if there's a spare |
| technician | `POST /sites/:site/installs` | Puts a spare in a bay that a swap left empty |
| technician | `POST /sites/:site/returns` | Sends a unit from the shelf to the depot |
| technician | `POST /sites/:site/arrivals` | Puts a shipment on the shelf |
| depot | `POST /units` | `serial`, `model`, `is_tested`, and `site` if it's on a shelf already |
| depot | `POST /depot/arrivals`, `/depot/repairs`, `/depot/scrap` | Receives, repairs or scraps a unit |
| depot | `POST /depot/tests` | `serial`, `passed` |
| depot | `POST /depot/shipments` | Ships a working unit. The service chooses the site, and replies with it |
| depot | `POST /depot/losses` | Writes off a unit that isn't where it should be, until it turns up |
| any | `GET /sites/:site/risk`, `/families/:family/risk` | The risks and their figures, most urgent first |
| any | `GET /families/:family/plan` | Where the depot's next units would go, up to `limit` or 200 |
| any | `GET /units` | Filters: `family`, `model`, `site`, `place`, `condition`, `is_flagged` |
| any | `GET /units/:serial`, `/units/:serial/history` | |
| any | `GET /families`, `/models`, `/sites`, `/sites/:site/installed` | |

An admin may call every route, and `GET /healthz` needs no token. A POST with no body listed takes a
`serial`, and any swap or move of a unit may have a `note`. Send an `Idempotency-Key` header to make
a retry safe. Lists other than risks and plans take `limit`, and `after` with the last page's `next`.
A move that isn't allowed gets 409, with a `code` such as `wrong_place`, `not_working`,
`incompatible` or `not_needed`.

## How the risk is estimated

All history is from the last 365 days.

- **Failure rate.** It starts from the maker's, is revised by the other sites' swaps, and then by the
  site's own. Each time, the earlier figure counts for as much as three failures.
- **Turnaround.** It's the site's mean return trip, plus the family's mean repair, plus the site's
  mean delivery. The quoted days count as one sample, and an unfinished one counts once it's overdue.
- **Cover.** It's the working units that fit, on the shelf or on their way, less the empty bays.
- **Risk.** The failures in one turnaround have a Poisson distribution. `chance_of_running_out` is the
  chance that they exceed the cover, and `expected_shortfall` is how many will have no spare. A part
  goes where it lowers the shortfall most, which is where that chance is highest.

## What's proved, and what isn't

**Proved,** of the functions that make these decisions:
- A scrapped unit never moves. A unit is only shipped from the depot, and only a working unit that
  fits is shipped or installed. A registered unit only becomes working by passing a test at the depot.
  A site can only move its own units and lost ones.
- Each return with no fault found is counted once, and no move clears a flag.
- A site's spares are exactly its working units that fit, on the shelf or on their way.
- Given the forecasts, a part goes to a site that it fits, and no other that it fits would gain more.
  It only stays at the depot if none would gain. A site that it fits, with an empty bay that nothing
  will fill, is never passed over for a site without one. The part then counts as on its way.
- An unfinished trip or repair never shortens the estimate of its time.

**Checked by the database at each commit:** a serial number has one row, with one place and one
condition, which agree with its history. A unit that's on its way to a site, or installed, is working.
A scrapped unit and a history's entries never change.

**Only tested:** all of the SQL that feeds those functions, including looking up whether a model fits;
that the allowed moves are accepted (against a plain model); when a flag is raised; the failure rates,
timings and Poisson figures; the order of a plan; who may call each route; retries after a crash; and
that shipments made at once count each other, even on two copies. With 1,000 sites and 50,000
failures a year, choosing a site takes about 0.3 s.
