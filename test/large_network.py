#!/usr/bin/env python3
"""Calls the heavy routes on 1,000 sites with a year of history, and with the largest inputs."""
import os
import subprocess
import sys
import time
from concurrent.futures import ThreadPoolExecutor

sys.dont_write_bytecode = True
from support.server import running

# 5 families at each of 1,000 sites. 50,000 units have failed, and are now back at the depot, working.
NETWORK = """
insert into site select 's' || s, 'A site', 5 + s % 40 from generate_series(0, 999) s;
insert into family select 'f' || f, 'A family', 2, 14 from generate_series(0, 4) f;
insert into model select code || '-' || m, 'A model', code from family, generate_series(0, 9) m;
insert into base select site.code, family.code, 500, 0 from site, family;
insert into fit select site, family, code from base join model using (family);
insert into base_period (site, family, installed, began_at)
  select site, family, installed, now() - interval '2 years' from base;

create temporary table failure as
  select 'U' || n as serial, 's' || n % 1000 as site, 'f' || n / 10000 as family, n % 10 as model,
    now() - interval '1 day' * (60 + n % 300) as at
  from generate_series(0, 49999) n;
insert into unit
  select serial, family || '-' || model, family, 'depot', null, 'working', 0, 2 from failure;
insert into event (serial, number, family, at, account, action, place, site, condition)
  select serial, 1, family, at, 1, 'pull', 'shelf', site, 'suspect' from failure union all
  select serial, 2, family, at, 1, 'pass_test', 'depot', null, 'working' from failure;
insert into leg (serial, kind, site, family, began_at, ended_at)
  select serial, kind, nullif(site, case kind when 'repair' then site end), family,
    at, at + interval '20 days'
  from failure, unnest(array['return_trip', 'repair', 'delivery']) kind;

-- Another 10,000 were sent back up to ten years ago, and never arrived.
create temporary table stuck as
  select 'X' || n as serial, 's' || n % 1000 as site, now() - interval '1 year' * (1 + n / 1000) as at
  from generate_series(0, 9999) n;
insert into unit select serial, 'f4-0', 'f4', 'to_depot', site, 'suspect', 0, 1 from stuck;
insert into event (serial, number, family, at, account, action, place, site, condition)
  select serial, 1, 'f4', at, 1, 'send_back', 'to_depot', site, 'suspect' from stuck;
insert into leg (serial, kind, site, family, began_at)
  select serial, 'return_trip', site, 'f4', at from stuck;

-- And 5,000 have just been transferred.
insert into unit
  select 'T' || n, 'f4-0', 'f4', 'to_site', 's' || n % 999, 'working', 0, 1, 's999'
  from generate_series(0, 4999) n;
insert into event (serial, number, family, account, action, place, site, from_site, condition, lane_days)
  select serial, 1, family, 1, 'transfer', place, site, from_site, condition, 3
  from unit where from_site is not null;
analyze site, model, base, fit, base_period, unit, event, leg;
"""

with running() as server:
    load = ["psql", "-Xq1", "-v", "ON_ERROR_STOP=1", "-f", "-", os.environ["DATABASE_URL"]]
    subprocess.run(load, input=NETWORK, text=True, check=True)

    def timed(method, path, body=None):
        began = time.monotonic()
        reply = server.call(method, path, body)
        print(f"{time.monotonic() - began:6.3f} s  {method} {path}")
        return reply

    def check_family(family):
        risks = timed("GET", f"/families/{family}/risk")["items"]
        plan = timed("GET", f"/families/{family}/plan")["items"]
        assert len(risks) == 1000 and len(plan) == 200
        assert plan[0]["site"] == risks[0]["site"]
        shipment = timed("POST", "/depot/shipments", {"serial": plan[0]["serial"]})
        assert shipment["unit"]["site"] == plan[0]["site"]

    check_family("f0")
    assert len(timed("GET", "/sites/s7/risk")["items"]) == 5
    assert len(timed("GET", "/units?place=depot")["items"]) == 200
    assert timed("GET", "/units?is_flagged=true")["items"] == []
    began = time.monotonic()
    assert len(timed("GET", "/units?is_overdue=true")["items"]) == 200
    assert time.monotonic() - began < 5
    assert len(timed("GET", "/units?is_overdue=true&site=s7")["items"]) == 10
    assert len(timed("GET", "/units?is_overdue=false")["items"]) == 200
    assert timed("GET", "/units?is_overdue=false&place=to_depot")["items"] == []
    recount = {"installed": 100_000, "models": ["f4-0"], "since": "0000-01-01"}
    timed("PUT", "/sites/s7/installed/f4", recount)
    timed("POST", "/sites/s7/swaps", {"failed": "N" * 64, "failed_model": "f0-0", "note": "é" * 1000})
    correction = {"serial": "N" * 64, "model": "f0-1", "note": "é" * 1000}
    assert timed("POST", "/depot/corrections", correction)["model"] == "f0-1"

    # Clerks ship three families at once, while technicians record swaps. Nobody is turned away.
    def work(n):
        if n % 4 == 0:
            server.call("POST", "/depot/shipments", {"serial": f"U{10_000 * (1 + n % 3) + n}"})
        else:
            server.call("POST", f"/sites/s{n}/swaps", {"failed": f"F{n}", "failed_model": "f1-0"})

    began = time.monotonic()
    with ThreadPoolExecutor(12) as people:
        list(people.map(work, range(160)))
    print(f"{time.monotonic() - began:6.3f} s  40 shipments and 120 swaps, 12 at a time")

    # A new family, with the largest count, rate and repair time at every site.
    family = {"name": "The worst", "annual_failure_percent": 100, "repair_days": 365}
    server.call("PUT", "/families/worst", family)
    server.call("PUT", "/models/w", {"name": "A model", "family": "worst"})
    for site in range(1000):
        server.call("PUT", f"/sites/s{site}/installed/worst", {"installed": 100_000, "models": ["w"]})
    for part in range(200):
        server.call("POST", "/units", {"serial": f"W{part}", "model": "w", "is_tested": True})
    check_family("worst")
