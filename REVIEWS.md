# Reviews

## 2027-01-07, at aa4a115

Two small bugs. No lost data, panic, wrong count or way round a role was found.

**Tried,** on two copies of the built program that shared a database: strangers, wrong roles and revoked
tokens; keys that were repeated or reused; odd text, numbers and dates; paging each list; shipments,
swaps, registrations and corrections made at once; `kill -9` amid 300 swaps, which were then retried;
units that were lost, flagged, or corrected on their way; backdated counts; breaking the database's
rules by hand; and 1,000 sites with 65,000 units. Days were made to pass by moving the stored times back.
An older build beside this one wasn't tried.

### Bugs

1. **A listed transfer can go to another site, with no request in between.**
   - Input: a family with 2% failures and 14 repair days. The sites `za`, `zb` and `zc` each have 21
     transit days and 240 installed, and `zc`'s count is entered a minute after the other two. `za` has
     lanes to both, and six tested spares, Z0 to Z5. Two swaps there use Z4 and Z5. Then get
     `/families/z/transfers`, and send its first unit.
   - Right answer: Z0 goes to the listed site. Rule 14 says so, as did the ticket for lanes: "If nothing
     else changes, sending the listed units in order makes exactly the listed transfers."
   - What it did: it listed Z0 to `zb`, and under a second later sent it to `zc`. Asked once a second
     with no writes, the list changed between the two 8 times in a minute. In a new family on 300 sites,
     32 of 60 listed units went elsewhere, though six other such runs had no difference.
   - The harm is small: the two sites' chances were within a millionth, and the reply names the true
     receiver. But a parcel that's addressed from the list goes to a site that can't record its arrival.
     If the passing of time counts as a change, rule 14 should say so.

2. **A null `is_tested` is refused.**
   - Input: `POST /units` with `{"serial": "N0", "model": "d1", "is_tested": null}`.
   - Right answer: 201, with an untested unit. NOTES.md says that null "is the same as none, as for the
     other optional fields", and a null `site`, `since` or `empty_bays` is taken that way.
   - What it did: 400, `is_tested: is null`.

### For the owner to decide

Each of these follows from README.md or NOTES.md, was seen, and could hurt a user.

- **A plan can leave a bay empty that it could fill.** `g1` and `g2` each have an empty bay. Model `ga`
  fits both, and `gb` fits `g1` and `g3`. With one of each at the depot, the plan sends both to `g1`,
  and `g2` gets nothing. Shipping the `gb` first would fill both bays.
- **A shipment that's long overdue still covers an empty bay.** A site with an empty bay, and a shipment
  100 days into a 21-day trip, was passed over for a site with no empty bay. A site will also transfer
  its only spare on the strength of one that hasn't arrived.
- **One forgotten parcel draws spares to its site.** A return that had been open for two years took a
  site's turnaround from 56 days to 410, and it got 4 of the next 6 parts, against 2 for its twin.
- **The depot keeps no reserve.** The plan gave one site 8 spares, the last for a chance of 0.000001.
  Following it leaves less for the next empty bay elsewhere.
- **A unit that's entered in the wrong family can't be put right.** A swap that names another family's
  model empties a bay of that family, and raised its failure rate from 2% to 2.67%. The correction gets
  `other_family`. An admin can reset the bays, but the failure and the serial number stay.
- **A scrapped unit's model can't be corrected.** It gets 409 `wrong_place`, which the ticket doesn't
  list. This is the open question in NOTES.md.
- **Any recorded repair hides a return with no fault found.** A unit that came back three times, and was
  only "reseated" before each test, had a count of 0 and no flag.
- **Losing an installed unit doesn't empty its bay,** so the site's risk stays too low until an admin
  sets `empty_bays`.
- **Large networks are slow at the extremes.** On 1,000 sites, 50 shipments at once took up to 25 s, and
  swaps beside them up to 5 s. With a lane to every site and 5,000 spares, the list of transfers took
  13 s. None of those failed here.

## 2027-01-07, a second review, at 31ac166

Two more bugs: a list that times out, and a small one in retries. No lost data, panic, wrong count or way
round a role was found. The code hasn't changed since the review above, so its findings stand.

**Tried,** on the built program, where that review didn't look:
- Three older builds (20dd138, f20a822 and e81171c), each left running while this one started on its
  database, and then started again. Each did as README.md says.
- Cutting the database's connections several times a second, while 300 units went round the loop with
  keyed retries. Each step was saved once. Also taking the database away, and bringing it back.
- Codes and serial numbers such as `null`, `true`, `007` and `1e5`, in transfers, filters and pages.
  Misspelled and doubled fields, and a site in the query or the body that differs from the path's.
- Keys on PUT, DELETE and the account routes.
- The heavy reads, many times running, on 1,000 sites with 30 families, and a family that's added to a
  network that's already in use. Days were made to pass by moving the stored times back.

### Bugs

1. **Listing a new family's units that aren't overdue times out, and can hold up swaps.**
   - Input: load `NETWORK` from test/large_network.py (1,000 sites and 65,000 units). Add the family
     `psu` with the model `p1`, and register 3,000 tested units of it at the depot by `POST /units`. Then
     `GET /units?is_overdue=false&family=psu`.
   - Right answer: the first 200 of them, at once. README.md offers both filters, and the same request
     for the older family `f0` takes 0.03 s.
   - What it did: 504 after 30 s. So did `limit=10`, and `model=p1` in place of the family. It took 1.5 s
     when there were 100 of the units, and 22 s with 1,000. While 16 of these requests ran, a swap took
     28 s.
   - It needs no overdue unit, and no loading by SQL. With 200 sites, 15,000 units and 5,000 returns, all
     entered through the API, a new family of 1,000 units took 4 s, against 0.01 s for the old one.
   - It was as slow two minutes later. Running `analyze unit` by hand brought it to 0.03 s, so don't run
     that after adding the family if you want to see it.

2. **A request for a token that's repeated with its key is carried out again.**
   - Input: `POST /accounts/2/token` with an `Idempotency-Key`, and then the same request again. Then
     `DELETE /accounts/2/token`, and that first request once more.
   - Right answer: the repeats change nothing. README.md says that a key makes "a retry safe for a day",
     and neither it nor NOTES.md has an exception.
   - What it did: the first repeat made a new token, and the one from the first reply then got 401. The
     last gave the revoked account a token that worked.
   - The harm is small, since only the admin who repeats the request is sent the new token. A comment in
     the code shows that it's meant, so it may be README.md that should change.

### For the owner to decide

Each of these was seen, could hurt a user, and isn't in the list above.

- **Entering a backlog of failures inflates every site's risk.** History can't be imported, and a swap is
  the only way to enter a part as failed. Ten sites of 240 drives each entered three on their first day.
  Their rate went from 2% to 40%, and that of a site with no failures to 22%. After 30 days with no more
  failures, the rates were still 11% and 5.8%.
- **A good part that's delivered to the wrong site can't be used there,** even in an empty bay. It has to
  be reported lost before it can arrive, which makes it untested, so it has to go back to the depot.
- **A pass that's entered by mistake counts toward a flag for good.** A suspect unit was recorded as
  passing, and straight away as failing. It's `faulty`, and still has 1 return with no fault found.
- **A failed part that's never sent back is never overdue.** Units that had lain on sites' shelves as
  `suspect` for over 400 days weren't listed. `GET /units?place=shelf&condition=suspect` is the way to
  look for them, but doesn't say how long they've been there.
- **`GET /healthz` answers 200 while the database can't be reached,** though `GET /sites` then gets 503.
  So a load balancer that goes by it would keep sending requests to that copy.
