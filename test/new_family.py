#!/usr/bin/env python3
"""Lists the units of a family that's added to the large network, before Postgres has counted them."""
import itertools
import sys
from collections import defaultdict
from concurrent.futures import ThreadPoolExecutor
from urllib.parse import urlencode

sys.dont_write_bytecode = True
from support.network import LARGE_NETWORK, load
from support.server import running

MOST_SECONDS = 2

# Postgres counts a table's rows afresh when it likes, which would hide a plan that needs it to.
NEVER_RECOUNT = "".join(
    f"alter table {table} set (autovacuum_enabled = false);"
    for table in ["site", "family", "model", "unit", "event", "leg"]
)

# More of the new family, all round the loop, at an old site and a new one. As in LARGE_NETWORK, a
# unit is overdue if its serial number begins with X.
ALL_ROUND_THE_LOOP = """
insert into site values ('new', 'A new site', 20);
create temporary table added as
  select prefix || '-' || row_number() over () as serial, place, condition, action, leg,
    now() - interval '1 day' * days as at, n % 3 as no_fault_returns,
    case when place <> 'depot' then (array['s7', 'new'])[1 + n % 2] end as site,
    case action when 'transfer' then 's8' end as from_site
  from generate_series(0, 999) n, (values
    ('Q', 1, 'depot', 'suspect', 'arrive', 'repair'),
    ('X', 99, 'depot', 'suspect', 'arrive', 'repair'),
    ('Q', 1, 'to_depot', 'suspect', 'send_back', 'return_trip'),
    ('X', 99, 'to_depot', 'suspect', 'send_back', 'return_trip'),
    ('Q', 1, 'to_site', 'working', 'ship', 'delivery'),
    ('X', 99, 'to_site', 'working', 'ship', 'delivery'),
    ('Q', 1, 'to_site', 'working', 'transfer', null),
    ('X', 99, 'to_site', 'working', 'transfer', null),
    ('Q', 1, 'shelf', 'suspect', 'pull', null),
    ('X', 99, 'shelf', 'suspect', 'pull', null),
    ('Q', 99, 'shelf', 'working', 'arrive', null)) kind (prefix, days, place, condition, action, leg);
insert into unit
  select serial, 'p1', 'psu', place, site, condition, no_fault_returns, 1, from_site from added;
insert into event (serial, number, family, at, account, action, place, site, from_site, condition, lane_days)
  select serial, 1, 'psu', at, 1, action, place, site, from_site, condition,
    case action when 'transfer' then 3 end
  from added;
insert into leg (serial, kind, site, family, began_at)
  select serial, leg, site, 'psu', at from added where leg is not null;
"""

FILTERS = {
    "family": ["f4", "psu"],
    "model": ["f4-0", "p1"],
    "site": ["s7", "new"],
    "place": ["depot", "to_site", "shelf", "to_depot"],
    "condition": ["working", "suspect"],
    "is_flagged": [True, False],
    "is_overdue": [True, False],
}

with running() as server:
    load(NEVER_RECOUNT + LARGE_NETWORK)

    def listed(query):
        page = server.timed_call("GET", f"/units?{query}", within=MOST_SECONDS)
        return [unit["serial"] for unit in page["items"]]

    server.call("PUT", "/families/psu", {"name": "PSUs", "annual_failure_percent": 2, "repair_days": 14})
    server.call("PUT", "/models/p1", {"name": "A model", "family": "psu"})
    serials = []
    for count in [100, 1000, 3000]:
        while len(serials) < count:
            serials.append(f"P{len(serials):04}")
            server.call("POST", "/units", {"serial": serials[-1], "model": "p1", "is_tested": True})
        assert listed("is_overdue=false&family=psu") == serials[:200]
        assert listed("is_overdue=false&model=p1&limit=10") == serials[:10]
        assert listed("is_overdue=true&family=psu") == []

    # A technician isn't held up by people who are reading the list.
    with ThreadPoolExecutor(16) as people:
        pages = [people.submit(server.call, "GET", "/units?is_overdue=false&family=psu") for _ in range(16)]
        server.timed_call("POST", "/sites/s7/swaps", {"failed": "F1", "failed_model": "f0-0"}, within=MOST_SECONDS)
        assert all(len(page.result()["items"]) == 200 for page in pages)

    # Any three filters or fewer give the right page promptly, whether their values are old or new.
    load(ALL_ROUND_THE_LOOP)
    matching = defaultdict(set)
    page = {"next": ""}
    while page.get("next") is not None:
        page = server.timed_call("GET", "/units?" + urlencode({"after": page["next"]}), within=MOST_SECONDS)
        for unit in page["items"]:
            for field in (unit | {"is_overdue": unit["serial"].startswith("X")}).items():
                matching[field].add(unit["serial"])

    for count in [1, 2, 3]:
        for names in itertools.combinations(FILTERS, count):
            for values in itertools.product(*(FILTERS[name] for name in names)):
                filters = list(zip(names, values))
                expected = sorted(set.intersection(*(matching[each] for each in filters)))[:200]
                assert listed(urlencode(filters).lower()) == expected, filters
