# Spares in the Repair Loop

This is an HTTP service, on Postgres, for a company that keeps spare drives and power supplies at
remote sites, where a replacement can take weeks to arrive. Technicians record the parts that they
swap, and the depot records its repairs and tests. From those, the service estimates each site's risk
of running out of spares, and sends each working part where it lowers that risk most. It also lets
neighboring sites pass spares to each other, and flags units that keep coming back with no fault found.

NOTES.md lists the rules that must always hold, and the finer ones that this page leaves out.

## Trying it

These commands build the service, and start it at http://127.0.0.1:8080 on a development database:

    stet build
    export ADMIN_TOKEN=$(openssl rand -hex 16)
    kit/bin/with-database tmp/main &

Once it prints `ready`, these set up a site with 240 drives and one spare. They then take a failed drive
round the loop, from the swap to its shipment, for which the service chooses the site:

    api() { curl -s -X "$1" "127.0.0.1:8080$2" -H "Authorization: Bearer $ADMIN_TOKEN" ${3:+--json "$3"}; echo; }

    api PUT /families/8tb '{"name": "8 TB drives", "annual_failure_percent": 2, "repair_days": 14}'
    api PUT /models/hd-80 '{"name": "HD-80", "family": "8tb"}'
    api PUT /sites/akl '{"name": "Auckland", "transit_days": 21}'
    api PUT /sites/akl/installed/8tb '{"installed": 240, "models": ["hd-80"]}'
    api POST /units '{"serial": "ZA100", "model": "hd-80", "site": "akl", "is_tested": true}'

    api POST /sites/akl/swaps '{"failed": "ZA007", "failed_model": "hd-80", "replacement": "ZA100"}'
    api POST /sites/akl/returns '{"serial": "ZA007"}'
    api POST /depot/arrivals '{"serial": "ZA007"}'
    api POST /depot/repairs '{"serial": "ZA007", "note": "New controller board"}'
    api POST /depot/tests '{"serial": "ZA007", "passed": true}'
    api POST /depot/shipments '{"serial": "ZA007"}'
    api GET /sites/akl/risk

### Reading the risk

The last request shows how Auckland now stands. The last digits of your figures may differ.

    {"items": [{"site": "akl", "family": "8tb", "installed": 240,
      "annual_failure_percent": 2.666667, "turnaround_days": 38.5, "expected_failures": 0.675068,
      "on_shelf": 0, "on_the_way": 1, "empty_bays": 0,
      "chance_of_running_out": 0.147187, "expected_shortfall": 0.184191}]}

- The one failure has raised the failure rate from the maker's 2% a year to 2.67%.
- A failed drive takes 38.5 days to come back as a spare. The quoted days add up to 21 + 14 + 21, but
  this drive's return and repair took no time, which has halved the first two.
- In those 38.5 days, 0.68 of the 240 drives can be expected to fail.
- Auckland has one spare to meet them. It's ZA007, which counts although it's still on its way.
- So there's a 15% chance that Auckland runs out, which it does if two or more drives fail in that time.
  On average, 0.18 failures will find no spare.

The higher a site's `chance_of_running_out`, the sooner it gets a part. `GET /families/8tb/risk` lists
the sites in that order, and [How the risk is estimated](#how-the-risk-is-estimated) gives the method.

## Putting it into use

To use a real database, set `DATABASE_URL` (Postgres 14 or later) and run the program by itself. Set
`HOST`, `PORT` and `HOSTS` (the names that it answers to) as needed. It creates its own tables,
and any number of copies can share them.

Point a load balancer at `GET /healthz`. It gets 503 within 10 seconds of that copy being cut off from
the database, and 200 within 10 seconds of its return, with no restart. It waits up to 4 seconds for the
database to answer, so give it longer than that.

### Parts that failed before you began

Register each part that failed before the service was in use by `POST /units`, with no `is_tested`, and
with its `site` if it's on a shelf. It's then untested, so it isn't a spare, and it can be sent back,
tested and repaired like any other. If it left a bay empty, an admin sets that site's `empty_bays`.

Don't enter those parts as swaps. A swap counts as a failure on the day that it's recorded, and can't be
undone, so a backlog of them raises the family's failure rate at every site for a year.

### Upgrading from an older build

To upgrade from a build that timed returns from the swap, stop its copies first. This one retimes the
recorded returns as it starts. After that, the database refuses an old copy's swaps, and an old build
won't start.

A build from before lanes can share the database with this one, but gets 400 if it records a
transfer's arrival or loss. So replace every copy before you open a lane.

A build from before corrections can share it too. But it shows no `old_model` or `new_model`, and times
a corrected transfer from the correction when it lists what's overdue.

### How long it takes

With 65,000 units, a page of them takes under a second, whatever its filters and however new the family.

With 1,000 sites and 50,000 failures a year, choosing a site takes about 0.3 s. Shipments take turns,
so send them a few at a time. At that size, with 50 at once, about a third got 503 after 30 s.
Swaps that are recorded beside so many can take 5 s.

With 10 lanes from each of those sites and 5,000 spares, a transfer takes about 0.06 s, and the list
0.8 s. The list's time grows with its lines, the spares and the lanes from each site. With 100 lanes it
takes 4 s, and with a lane to every site it takes 13 s or more and can run out of time, so ask for a
smaller `limit`.

## The API

A *family* is the models that do one job. Each site says how many of a family it has installed, and
which models fit. A *unit* is one serial number. Its place is `depot`, `to_site`, `shelf`,
`installed`, `to_depot`, `lost` or `scrapped`. Its condition is `untested`, `suspect` (pulled as
failed), `faulty` (failed a test), `repaired` (not tested since) or `working`.

| Who | Route | Body, or what it does |
|-|-|-|
| admin | `POST /accounts`, `GET /accounts` | `name`, `role` (`technician`, `depot` or `admin`), and a technician's `site` |
| admin | `POST /accounts/:id/token`, `DELETE` the same | Replaces or revokes the account's bearer token. Account 1's is `ADMIN_TOKEN`, so change that and restart |
| admin | `PUT /families/:family` | `name`, `annual_failure_percent`, `repair_days` |
| admin | `PUT /models/:model` | `name`, `family` |
| admin | `PUT /sites/:site` | `name`, `transit_days` |
| admin | `PUT /sites/:site/lanes/:to`, `DELETE` the same | `transit_days`. Opens, changes or closes a one-way lane |
| admin | `PUT /sites/:site/installed/:family` | `installed`, `models`, `empty_bays` to correct those, and `since` to correct earlier counts |
| technician | `POST /sites/:site/swaps` | `failed`, `failed_model` if it's a new serial number, and `replacement` if there's a spare |
| technician | `POST /sites/:site/installs` | Puts a spare in a bay that a swap left empty |
| technician | `POST /sites/:site/returns` | Sends a unit from the shelf to the depot |
| technician | `POST /sites/:site/arrivals` | Puts a shipment or a transfer on the shelf |
| technician | `POST /sites/:site/transfers` | Sends a spare along a lane. The service chooses the site, and replies with it |
| depot | `POST /units` | `serial`, `model`, `is_tested`, and `site` if it's on a shelf already |
| depot | `POST /depot/arrivals`, `/depot/repairs`, `/depot/scrap` | Receives, repairs or scraps a unit |
| depot | `POST /depot/tests` | `serial`, `passed` |
| depot | `POST /depot/shipments` | Ships a working unit. The service chooses the site, and replies with it |
| depot | `POST /depot/losses` | Writes off a unit that isn't where it should be, until it turns up |
| depot | `POST /depot/corrections` | `serial`, and the unit's true `model` |
| any | `GET /sites/:site/risk`, `/families/:family/risk` | The risks and their figures, most urgent first |
| any | `GET /families/:family/plan` | Where the depot's next units would go, up to `limit` or 200 |
| any | `GET /families/:family/transfers` | The transfers to make now, in order, up to `limit` or 200 |
| any | `GET /units` | Filters: `family`, `model`, `site`, `place`, `condition`, `is_flagged`, `is_overdue` |
| any | `GET /units/:serial`, `/units/:serial/history` | |
| any | `GET /families`, `/models`, `/sites`, `/sites/:site/installed`, `/sites/:site/lanes` | |

An admin may call every route, and `GET /healthz` needs no token. A POST with no body listed takes a
`serial`, and any swap, move or correction of a unit may have a `note`. Lists other than risks, plans and
transfers take `limit`, and `after` with the last page's `next`. A move that isn't allowed gets 409, with
a `code` such as `wrong_place`, `not_working`, `incompatible` or `not_needed`.

## Conditions and flags

Only a working unit that fits a site counts as its spare. A new unit is untested, unless the depot says
that it `is_tested`. From then on, it only becomes working by passing a test at the depot, so an untested
unit on a site's shelf has to be sent back. A working unit becomes untested when it gets back to the
depot, or is lost. One that has failed a test needs a repair before it can pass one, and stays faulty
until then, even if it's lost and a swap finds it in a server.

If a suspect unit passes its test with no failed test or repair before it, that's a *return with no
fault found*. The second in a unit's life flags it for good, and `GET /units?is_flagged=true` lists
those. A flagged unit that's working may still be shipped or transferred.

## Retrying a write

Send an `Idempotency-Key` header to make a retry safe for a day. Once a write is saved, repeating it
with its key changes nothing, and gets the first reply. A write that was refused runs again. A key
belongs to the account that sent it, and another request under one that's been used gets 409
`key_reused`.

A token is shown only once and never stored, so a repeated `POST /accounts/:id/token` gets 409
`already_done`. If you lost the first reply, ask again with a new key, or with none.

## Overdue units

A unit is *overdue* if its present trip, to or from a site, has lasted more than twice that site's
`transit_days`, or its present repair more than twice its family's `repair_days`. It weighs on the
estimates until it arrives, passes its test, or is lost or scrapped, so check
`GET /units?is_overdue=true` now and then. Being overdue changes nothing but which list a unit is in.

A transfer is overdue once it has lasted more than twice its lane's `transit_days`, as they stood when
it was sent. Every other unit is judged by today's days.

A unit on a site's shelf that isn't working is overdue once it has lain there for more than twice that
site's `transit_days`. That's counted from when it was last put there, by a swap, an arrival or being
registered, and a correction doesn't restart it. Once it's sent back, only the trip's own time counts.
A working spare on a shelf is never overdue, and time on a shelf counts in no turnaround.

## Correcting an installed count

To put a mistyped count right, send the true one with a `since`, such as `"2027-01-07"`. For the
failure rates, it then stands from 00:00 UTC on that day until now, in place of every count for that
stretch. It never reaches back before the site's first count of that family, and `models` and
`empty_bays` still take effect from now. A date after today in UTC gets 400.

## Correcting a unit's model

If a unit was entered as the wrong model of its family, the depot sends the true one:

    api PUT /models/hd-81 '{"name": "HD-81", "family": "8tb"}'
    api POST /depot/corrections '{"serial": "ZA007", "model": "hd-81", "note": "Misread label"}'

The reply is the unit. From then on it's listed, counted, planned, shipped, transferred and installed as
the new model. Nothing else about it changes: it needs no new test, and any trip or repair goes on from
when it began. Its history gains a `correct_model` entry, the only kind that shows `old_model` and
`new_model`. A unit may be corrected again, and naming the model that it has gets 200 and adds no entry.
A refusal changes nothing, and has the first of these codes that applies:

1. 404 `unknown_unit`
2. 404 `unknown_model`
3. 409 `other_family`: the model isn't of the unit's family.
4. 409 `wrong_place`: the unit has been scrapped.

## Transfers

A site can send a working unit from its shelf to any site that it has a *lane* to, with no new test. A
lane is shown as its `site`, `to` and `transit_days`. The service ranks the receivers that the unit
fits as it does for a shipment. The *gain* is the receiver's chance of running out. The *cost* is the
sender's without the unit, or 0 if the unit doesn't fit the sender. The reply has the `unit`, the
`effect` on the receiver and the `cost`. A refusal has the first of these codes that applies:

1. `wrong_place`: the unit isn't on the sender's shelf.
2. `not_working`: it isn't working.
3. `needed_here`: it fits the sender, whose shelf would be left with fewer spares than it has empty
   bays, whatever is on its way.
4. `not_needed`: no receiver's gain exceeds the cost by 0.1 or more.

The unit is then `to_site`, and counts for the receiver. It arrives or is lost as a shipment is. Until
then it shows the sender as `from_site`, as its history's `transfer` entry does for good. Its time
counts in no turnaround, and changing or closing the lane does nothing to it.

`GET /families/:family/transfers` lists the transfers to make now, and reserves nothing. Each line is
the one whose gain most exceeds its cost, once the earlier lines are made. A tie goes to an unflagged
unit, and then to the first serial number in ASCII order. Parts at the depot count for nothing.

## How the risk is estimated

Swaps and installed counts are from the last 365 days. A trip or a repair counts for as long as it's
under way, and for 365 days after it ends.

- **Failure rate.** It starts from the maker's, is revised by the other sites' swaps, and then by the
  site's own. Each time, the earlier figure counts for as much as three failures.
- **Turnaround.** It's the site's mean return trip, plus the family's mean repair, plus the site's
  mean delivery. The quoted days count as one sample, and an unfinished one counts once it's above
  the mean. A return trip is from when a unit is sent back until it reaches the depot, whatever its
  condition.
- **Cover.** It's the working units that fit, on the shelf or on their way, less the empty bays.
- **Risk.** The failures in one turnaround have a Poisson distribution. `chance_of_running_out` is the
  chance that they exceed the cover, and `expected_shortfall` is how many will have no spare. A part
  goes where it lowers the shortfall most, which is where that chance is highest.

## What to watch out for

- **Report a missing parcel as lost.** Until you do, a shipment or a transfer counts in full as a spare,
  however late it is. So a site that's waiting for one can be passed over although it has an empty bay,
  or can transfer its only spare. A forgotten return lengthens its site's turnaround, and draws spares
  there.
- **A good part that's delivered to the wrong site can't be used there.** A shipment or a transfer only
  arrives at the site that it was sent to. To correct a unit's place, report it lost, and then record its
  arrival, or the swap that pulled it. Being lost makes a working part untested, so it has to go back to
  the depot.
- **Losing an installed unit doesn't empty its bay.** If the part really is gone, the site's risk is too
  low until an admin sets its `empty_bays`.
- **Following a plan to its end can empty the depot,** since a part is sent for any chance above 0.
  Stop where `chance_before` is too small to be worth a part.
- **A unit that's entered in the wrong family can't be put right.** If a swap entered it, an admin can
  reset the empty bays, but the failure still counts for that family, and the serial number stays taken.
- **Any recorded repair hides a return with no fault found,** even if the part was only reseated.
- **A pass that's entered by mistake can't be taken back.** A failed test then makes the unit faulty, but
  if it was suspect, that return still counts toward its flag.

## What's proved, and what isn't

The rules for moving a unit, counting spares and choosing a site are proved, which means that they hold
for every input. The database checks some more at each commit. The SQL, the estimates and the rest are
only tested. To check it all, run `stet prove --thorough`, and then `stet test --thorough --scripts`.

**Proved,** of the functions that make these decisions:
- Every move that the loop allows is accepted, and no other, and it leaves the unit in the right place
  and condition. A scrapped unit never moves. A site can only move its own units and lost ones.
- Only a working unit that fits is shipped, transferred or installed. It's only shipped from the depot,
  transferred from the sender's shelf, and installed from that site's shelf.
- A transfer sets a unit's `from_site` to the sender, and every other move clears it.
- Unless it's registered as tested, a unit only becomes working by passing a test at the depot. It
  stops being so when it's pulled, fails a test, is repaired, is lost or gets back to the depot. One
  that has failed a test stays faulty until it's repaired.
- Each return with no fault found is counted once. The second flags the unit, and no move clears that.
- A site's spares are exactly its working units that fit, on the shelf or on their way.
- Given the forecasts, a part goes to a site that it fits, and no other that it fits would gain more.
  A tie goes to the least cover, and then to the first by code. It only stays at the depot if no site
  would gain. A site that it fits, with an empty bay that nothing will fill, is never passed over for a
  site without one. The part then counts as on its way.
- Given the forecasts and the lanes, a transfer of a working part is accepted if no empty bay at the
  sender is waiting for it, and a neighbor that it fits gains at least 0.1 more than it costs. Otherwise
  it's refused. The neighbors are ranked as for a shipment. The part then counts for the receiver, and
  no longer for the sender.
- A transfer lowers the expected shortfall, summed over the sites, by at least 0.1. Every empty bay that
  had a spare on the shelf still has one.
- The next spare for a list of transfers is the one whose gain most exceeds its cost. A tie goes to an
  unflagged unit, and then to the first serial number. There's none only if every spare would be
  refused. Putting the lines together is only tested.
- Unfinished trips or repairs never bring an estimate below what the quote and the finished ones give.
  That a slow one raises it is only tested.
- A unit's time on a shelf, in a server or on a transfer is part of no trip or repair. Its time on the
  way to the depot is a return trip, and on the way from it a delivery. Saving those times and adding
  them up is only tested.
- A correction gives a unit the named model, only if that's of its family, and leaves its place, site,
  sender, condition and count of returns as they were. It writes no trip or repair, and adds no entry
  if the model is the same. That it's accepted and saved when it should be is only tested.

**Proved of every route,** including any that's added later:
- Only three functions write a unit or its history. One registers it, one corrects its model, and one
  saves the state that the rules above give for a move.
- A unit is only shipped to a site that was chosen for its model in the same transaction, and only
  transferred to one that was chosen for its model and its sender. None is registered as already on its
  way.
- A site's moves are only recorded by an admin, or by one of that site's accounts. They may also
  register a unit that's in one of its servers, as a swap does.
- Every other move or registration, and every correction, has to pass the depot's check of the caller.
  That only the depot's staff and admins pass it is only tested.

These proofs take the facts that they're given as true. Gathering those is only tested, both the SQL
and the code around it. That includes the caller's account and role, the unit as it is now, whether
its model fits, each site's stock, forecast and lanes, and that no site or spare is left out of the
choice.

Acting on a request is only tested too: that each route asks for the right move, that an accepted move
is saved, and that a new unit is saved as it was described. So it isn't proved that `"passed": false`
is recorded as a failed test, or that a unit registered without `is_tested` starts as untested.

**Checked by the database at each commit,** whoever writes to it:
- A serial number has one row, with one place and one condition, which agree with the last entry of
  its history. Each change to a unit adds the next entry, so it can't be set back to an earlier one.
- A unit that's on its way to a site, or installed, is working.
- Only a unit that's on its way to a site has a sender, which is another site, and is the one that its
  history names.
- A unit's count of returns with no fault found never falls.
- A unit's model only changes with a `correct_model` entry that names the old and the new one. Its
  family, place, site, sender, condition and count of returns then stay as they were.
- A move leaves a unit with a return trip under way if it's on its way to the depot, and not otherwise.
- A scrapped unit and a history's entries never change, and no unit or entry is removed.

The database doesn't know which moves are allowed. Another program could make a wrong one, but only by
adding an entry to the history.

**Only tested** are the following:
- The SQL, the empty bays, corrected counts, the failure rates, timings and Poisson figures, which units
  are overdue, and the order of a report, a plan or a list of transfers. Besides examples, they're
  compared with a plain model (src/plain.tests) after each step of random walks, over four sites, two
  families, five models and more than three years. Rates and expected failures have to agree to one
  part in 10,000, and a shipment or a transfer has to go to the model's site unless another is that
  close.
- That no decision goes by a corrected unit's old model, and that a correction doesn't change when it's
  overdue. The walks include corrections.
- That sending the listed units in order makes exactly the listed transfers, while the estimates stand
  still. They drift as time passes, so a near tie can go the other way within seconds. Address a
  parcel by the transfer's reply, and not by the list.
- That no unit which isn't working lies on a shelf for good without being listed as overdue.
- That no route carries out a write twice when it's repeated with its key within a day, and that any
  optional field of a body may be null.
- That the health check follows the database through outages, and keeps passing under load.
- Who may call each route, and that a token stops working once it's replaced or revoked.
- That a swap, an install, a return, a shipment, a transfer or a correction is saved once, whole or not
  at all, when it's retried with its key after a crash or a lost reply. The gate tries a sample of the
  possible faults.
- That retiming the recorded returns gives the same trips as if this build had recorded them.
- That requests made at once don't share a spare or a bay, that shipments and transfers made at
  once count each other, and that corrections made at once take turns, even on two copies.
