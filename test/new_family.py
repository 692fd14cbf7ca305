#!/usr/bin/env python3
"""Lists the units of a family that's added to the large network, before Postgres has counted them."""
import sys
import time
from concurrent.futures import ThreadPoolExecutor

sys.dont_write_bytecode = True
from support.network import NETWORK, load
from support.server import running

# Postgres counts a table's rows afresh when it likes, which would hide a plan that needs it to.
NEVER_RECOUNT = "".join(
    f"alter table {table} set (autovacuum_enabled = false);"
    for table in ["site", "family", "model", "unit", "event", "leg"]
)

with running() as server:
    load(NEVER_RECOUNT + NETWORK)

    def promptly(method, path, body=None):
        began = time.monotonic()
        reply = server.call(method, path, body)
        seconds = time.monotonic() - began
        assert seconds < 2, f"{method} {path} took {seconds:.1f} s"
        return reply

    def listed(query):
        return [unit["serial"] for unit in promptly("GET", f"/units?{query}")["items"]]

    server.call("PUT", "/families/psu", {"name": "PSUs", "annual_failure_percent": 2, "repair_days": 14})
    server.call("PUT", "/models/p1", {"name": "A model", "family": "psu"})
    serials = []
    for count in [100, 1000, 3000]:
        while len(serials) < count:
            serials.append(f"P{len(serials):04}")
            server.call("POST", "/units", {"serial": serials[-1], "model": "p1", "is_tested": True})
        assert listed("is_overdue=false&family=psu") == serials[:200]
        assert listed("is_overdue=false&model=p1&limit=10") == serials[:10]
        assert listed("is_overdue=true&family=psu") == []

    # A technician isn't held up by people who are reading the list.
    with ThreadPoolExecutor(16) as people:
        pages = [people.submit(server.call, "GET", "/units?is_overdue=false&family=psu") for _ in range(16)]
        promptly("POST", "/sites/s7/swaps", {"failed": "F1", "failed_model": "f0-0"})
        assert all(len(page.result()["items"]) == 200 for page in pages)
