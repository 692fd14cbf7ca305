# Notes

## Open questions about the spec
- **What is the "risk" that a part should lower most?** It's taken to be the number of failures that
  a site can expect to have no spare for. One more spare lowers that by the site's chance of running
  out, so a part goes to the site that's likeliest to run out. Going by the fall in that chance
  instead would starve the worst-off sites, since one part barely moves a chance that's near 100%.
- **Should a flagged unit be held back?** The spec only says to flag it, so it may still be shipped
  once it has passed its test. The depot decides whether to scrap it.
- **How often is "keeps coming back"?** It's taken to be twice in a unit's life.
- **May the depot overrule the choice of site?** The spec has the service decide, so it may not.

## Rules that must always hold
1. Each serial number is in exactly one place and one condition at a time.
2. A part that's untested, or that doesn't fit a site, never counts as its spare, and is never sent
   there or installed there.
3. Parts that are on their way to a site are counted before it's given another.
4. A part goes where it lowers the risk most, and a site with an empty bay that nothing will fill is
   never passed over for one that can wait.
5. A unit that keeps coming back with no fault found is flagged, and stays flagged.
6. A scrapped unit never comes back, and no unit's history is rewritten.
7. A technician records only what happens at their own site.
