# Reviews

## 2027-01-07, at aa4a115

Two small bugs. No lost data, panic, wrong count or way round a role was found.

**Tried,** on two copies of the built program that shared a database: strangers, wrong roles and revoked
tokens; keys that were repeated or reused; odd text, numbers and dates; paging each list; shipments,
swaps, registrations and corrections made at once; `kill -9` amid 300 swaps, which were then retried;
units that were lost, flagged, or corrected on their way; backdated counts; breaking the database's
rules by hand; and 1,000 sites with 65,000 units. Days were made to pass by moving the stored times back.
An older build beside this one wasn't tried.

### Bugs

1. **A listed transfer can go to another site, with no request in between.**
   - Input: a family with 2% failures and 14 repair days. The sites `za`, `zb` and `zc` each have 21
     transit days and 240 installed, and `zc`'s count is entered a minute after the other two. `za` has
     lanes to both, and six tested spares, Z0 to Z5. Two swaps there use Z4 and Z5. Then get
     `/families/z/transfers`, and send its first unit.
   - Right answer: Z0 goes to the listed site. Rule 14 says so, as did the ticket for lanes: "If nothing
     else changes, sending the listed units in order makes exactly the listed transfers."
   - What it did: it listed Z0 to `zb`, and under a second later sent it to `zc`. Asked once a second
     with no writes, the list changed between the two 8 times in a minute. In a new family on 300 sites,
     32 of 60 listed units went elsewhere, though six other such runs had no difference.
   - The harm is small: the two sites' chances were within a millionth, and the reply names the true
     receiver. But a parcel that's addressed from the list goes to a site that can't record its arrival.
     If the passing of time counts as a change, rule 14 should say so.

2. **A null `is_tested` is refused.**
   - Input: `POST /units` with `{"serial": "N0", "model": "d1", "is_tested": null}`.
   - Right answer: 201, with an untested unit. NOTES.md says that null "is the same as none, as for the
     other optional fields", and a null `site`, `since` or `empty_bays` is taken that way.
   - What it did: 400, `is_tested: is null`.

### For the owner to decide

Each of these follows from README.md or NOTES.md, was seen, and could hurt a user.

- **A plan can leave a bay empty that it could fill.** `g1` and `g2` each have an empty bay. Model `ga`
  fits both, and `gb` fits `g1` and `g3`. With one of each at the depot, the plan sends both to `g1`,
  and `g2` gets nothing. Shipping the `gb` first would fill both bays.
- **A shipment that's long overdue still covers an empty bay.** A site with an empty bay, and a shipment
  100 days into a 21-day trip, was passed over for a site with no empty bay. A site will also transfer
  its only spare on the strength of one that hasn't arrived.
- **One forgotten parcel draws spares to its site.** A return that had been open for two years took a
  site's turnaround from 56 days to 410, and it got 4 of the next 6 parts, against 2 for its twin.
- **The depot keeps no reserve.** The plan gave one site 8 spares, the last for a chance of 0.000001.
  Following it leaves less for the next empty bay elsewhere.
- **A unit that's entered in the wrong family can't be put right.** A swap that names another family's
  model empties a bay of that family, and raised its failure rate from 2% to 2.67%. The correction gets
  `other_family`. An admin can reset the bays, but the failure and the serial number stay.
- **A scrapped unit's model can't be corrected.** It gets 409 `wrong_place`, which the ticket doesn't
  list. This is the open question in NOTES.md.
- **Any recorded repair hides a return with no fault found.** A unit that came back three times, and was
  only "reseated" before each test, had a count of 0 and no flag.
- **Losing an installed unit doesn't empty its bay,** so the site's risk stays too low until an admin
  sets `empty_bays`.
- **Large networks are slow at the extremes.** On 1,000 sites, 50 shipments at once took up to 25 s, and
  swaps beside them up to 5 s. With a lane to every site and 5,000 spares, the list of transfers took
  13 s. None of those failed here.
