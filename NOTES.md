# Notes

## Open questions about the spec
None.

## Rules that must always hold
1. Each serial number is in exactly one place and one condition at a time.
2. A part that's untested, or that doesn't fit a site, never counts as its spare, and is never sent
   there or accepted there as a replacement. A correction may still leave a unit installed where it
   doesn't fit.
3. Parts that are on their way to a site are counted before it's given another.
4. A part goes where it lowers the risk most, and a site with an empty bay that nothing will fill is
   never passed over for one that can wait. A transfer chooses among the sites that its sender has a
   lane to.
5. A unit that keeps coming back with no fault found is flagged, and stays flagged.
6. A scrapped unit never comes back. No unit's history is rewritten, and no unit is set back to an
   earlier entry of it.
7. A technician records only what happens at their own site.
8. A token stops working once the service says that it's been replaced or revoked, even for a
   write whose headers have already arrived.
9. A trip or repair that's still under way never drops out of the estimates through age.
10. How long a failed part lies on a shelf makes no difference to any turnaround.
11. After a count with `since`, the counts that it replaced have no effect on any failure rate.
12. Every transfer lowers its family's expected shortfall, summed over the sites, by at least 0.1.
13. A site never transfers a spare that one of its own empty bays is waiting for, whatever is on its
    way. It may still send one back to the depot, since its technician may doubt the part.
14. If nothing else changes, sending the listed transfers' units in order makes exactly those
    transfers. The passing of time is a change, since the estimates drift, so a parcel is addressed by
    the transfer's reply.
15. A transfer's time counts in no turnaround.
16. A correction changes nothing about a unit but its model.
17. After a correction, no decision goes by the old model.
18. A unit that isn't working can't lie on a site's shelf indefinitely without being listed as overdue.
19. A write that's repeated with its key within a day is never carried out twice, on any route.

## Other rules
These are the ones that README.md doesn't give.

### Requests
- An account's role and site are fixed. A request to replace or revoke account 1's token gets 409.
- A read that has begun when its token ends may finish, and so may a write whose transaction has.
- Codes and serial numbers are 1 to 64 letters, digits or `. - _`, with a letter or digit first. Case
  is ignored: codes are kept in lower case, and serial numbers in upper case.
- In any optional field of a body, null is the same as none. A `note` has up to 1,000 characters.

### Models, counts and lanes
- A model belongs to one family for good, so a spare is never counted for two kinds of bay.
- Whether a model fits is judged by today's list. Taking one off it stops its units counting at once,
  even those on their way.
- The installed counts are what an admin says, up to 100,000 of a family at a site. The parts that
  came in a server are only registered when they first fail.
- The counts that a `since` replaces aren't kept.
- Closing a lane that isn't open gets 404 `unknown_lane`. A lane from a site to itself gets 400, even
  if the site is unknown or the request is to close it.

### Moves and corrections
- An entry in a unit's history has the time when it was recorded. It can't be backdated or undone,
  and earlier history can't be imported.
- Every swap counts as a failure, even if no fault is found, since it still needed a spare. Its
  replacement has to be of the failed unit's family. Its `failed_model` never corrects a unit, and gets
  409 `other_model` if it isn't the recorded one.
- A unit may be corrected to a model that doesn't fit where it is. If it's installed, it stays so, and
  its bay isn't empty. If it's on its way to a site, it still arrives there, but isn't that site's spare.
- A correction's entry shows the unit's place, condition and any `from_site`. Naming the model that a
  unit already has gets 200 even if it's scrapped, and its `note` isn't kept. A request that's under way
  when a correction is saved may count as having come before it.

### Estimates and choices
- A repair is timed from when a failed unit reaches the depot, or from when another fails a test or is
  mended there, until it passes a test.
- A trip or repair that ends in a loss or in scrapping isn't counted, even if the unit turns up. If a
  failed one turns up at the depot, its repair is timed from then.
- Chances, gains and costs are rounded to a millionth before they're compared, and codes are compared
  in ASCII order. A lane's `transit_days` play no part in choosing a transfer.
- The depot can't overrule the choice of site, and keeps no reserve, since it may simply not ship.
- A plan reserves nothing. It lists flagged units last, and otherwise begins with the models that fit
  the fewest sites, and then goes by serial number. It places each part by itself, so it can leave a
  bay empty that another order would fill.
- A site may send any unit that would be accepted, whether or not it's the next on the list.
