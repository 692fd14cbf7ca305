#!/usr/bin/env python3
"""Calls the heavy routes on 1,000 sites with a year of history, and with the largest inputs."""
import sys
from concurrent.futures import ThreadPoolExecutor, wait

sys.dont_write_bytecode = True
from support.network import LARGE_NETWORK, load
from support.server import running
from support.timing import timed

with running() as server:
    load(LARGE_NETWORK)

    def check_family(family):
        risks = server.timed_call("GET", f"/families/{family}/risk")["items"]
        plan = server.timed_call("GET", f"/families/{family}/plan")["items"]
        assert len(risks) == 1000 and len(plan) == 200
        assert plan[0]["site"] == risks[0]["site"]
        shipment = server.timed_call("POST", "/depot/shipments", {"serial": plan[0]["serial"]})
        assert shipment["unit"]["site"] == plan[0]["site"]

    check_family("f0")
    assert len(server.timed_call("GET", "/sites/s7/risk")["items"]) == 5
    assert len(server.timed_call("GET", "/units?place=depot")["items"]) == 200
    assert server.timed_call("GET", "/units?is_flagged=true")["items"] == []
    assert len(server.timed_call("GET", "/units?is_overdue=true", within=5)["items"]) == 200
    assert len(server.timed_call("GET", "/units?is_overdue=true&site=s7")["items"]) == 10
    assert len(server.timed_call("GET", "/units?is_overdue=false")["items"]) == 200
    assert server.timed_call("GET", "/units?is_overdue=false&place=to_depot")["items"] == []
    recount = {"installed": 100_000, "models": ["f4-0"], "since": "0000-01-01"}
    server.timed_call("PUT", "/sites/s7/installed/f4", recount)
    swap = {"failed": "N" * 64, "failed_model": "f0-0", "note": "é" * 1000}
    server.timed_call("POST", "/sites/s7/swaps", swap)
    correction = {"serial": "N" * 64, "model": "f0-1", "note": "é" * 1000}
    assert server.timed_call("POST", "/depot/corrections", correction)["model"] == "f0-1"

    # Clerks ship three families at once, while technicians record swaps. Nobody is turned away,
    # and the copy stays healthy.
    def work(n):
        if n % 4 == 0:
            server.call("POST", "/depot/shipments", {"serial": f"U{10_000 * (1 + n % 3) + n}"})
        else:
            server.call("POST", f"/sites/s{n}/swaps", {"failed": f"F{n}", "failed_model": "f1-0"})

    def work_at_once():
        with ThreadPoolExecutor(12) as people:
            jobs = [people.submit(work, n) for n in range(160)]
            while wait(jobs, timeout=0.1).not_done:
                server.check_health()
            for job in jobs:
                job.result()

    timed("40 shipments and 120 swaps, 12 at a time", work_at_once)

    # A new family, with the largest count, rate and repair time at every site.
    family = {"name": "The worst", "annual_failure_percent": 100, "repair_days": 365}
    server.call("PUT", "/families/worst", family)
    server.call("PUT", "/models/w", {"name": "A model", "family": "worst"})
    for site in range(1000):
        server.call("PUT", f"/sites/s{site}/installed/worst", {"installed": 100_000, "models": ["w"]})
    for part in range(200):
        server.call("POST", "/units", {"serial": f"W{part}", "model": "w", "is_tested": True})
    check_family("worst")
