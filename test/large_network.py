#!/usr/bin/env python3
"""Calls the heavy routes on 1,000 sites with a year of history, and with the largest inputs."""
import sys
import time
from concurrent.futures import ThreadPoolExecutor, wait

sys.dont_write_bytecode = True
from support.network import NETWORK, load
from support.server import running

with running() as server:
    load(NETWORK)

    def timed(method, path, body=None):
        began = time.monotonic()
        reply = server.call(method, path, body)
        print(f"{time.monotonic() - began:6.3f} s  {method} {path}")
        return reply

    def check_family(family):
        risks = timed("GET", f"/families/{family}/risk")["items"]
        plan = timed("GET", f"/families/{family}/plan")["items"]
        assert len(risks) == 1000 and len(plan) == 200
        assert plan[0]["site"] == risks[0]["site"]
        shipment = timed("POST", "/depot/shipments", {"serial": plan[0]["serial"]})
        assert shipment["unit"]["site"] == plan[0]["site"]

    check_family("f0")
    assert len(timed("GET", "/sites/s7/risk")["items"]) == 5
    assert len(timed("GET", "/units?place=depot")["items"]) == 200
    assert timed("GET", "/units?is_flagged=true")["items"] == []
    began = time.monotonic()
    assert len(timed("GET", "/units?is_overdue=true")["items"]) == 200
    assert time.monotonic() - began < 5
    assert len(timed("GET", "/units?is_overdue=true&site=s7")["items"]) == 10
    assert len(timed("GET", "/units?is_overdue=false")["items"]) == 200
    assert timed("GET", "/units?is_overdue=false&place=to_depot")["items"] == []
    recount = {"installed": 100_000, "models": ["f4-0"], "since": "0000-01-01"}
    timed("PUT", "/sites/s7/installed/f4", recount)
    timed("POST", "/sites/s7/swaps", {"failed": "N" * 64, "failed_model": "f0-0", "note": "é" * 1000})
    correction = {"serial": "N" * 64, "model": "f0-1", "note": "é" * 1000}
    assert timed("POST", "/depot/corrections", correction)["model"] == "f0-1"

    # Clerks ship three families at once, while technicians record swaps. Nobody is turned away,
    # and the copy stays healthy.
    def work(n):
        if n % 4 == 0:
            server.call("POST", "/depot/shipments", {"serial": f"U{10_000 * (1 + n % 3) + n}"})
        else:
            server.call("POST", f"/sites/s{n}/swaps", {"failed": f"F{n}", "failed_model": "f1-0"})

    began = time.monotonic()
    with ThreadPoolExecutor(12) as people:
        jobs = [people.submit(work, n) for n in range(160)]
        while wait(jobs, timeout=0.1).not_done:
            server.check_health()
        for job in jobs:
            job.result()
    print(f"{time.monotonic() - began:6.3f} s  40 shipments and 120 swaps, 12 at a time")

    # A new family, with the largest count, rate and repair time at every site.
    family = {"name": "The worst", "annual_failure_percent": 100, "repair_days": 365}
    server.call("PUT", "/families/worst", family)
    server.call("PUT", "/models/w", {"name": "A model", "family": "worst"})
    for site in range(1000):
        server.call("PUT", f"/sites/s{site}/installed/worst", {"installed": 100_000, "models": ["w"]})
    for part in range(200):
        server.call("POST", "/units", {"serial": f"W{part}", "model": "w", "is_tested": True})
    check_family("worst")
