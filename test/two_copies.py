#!/usr/bin/env python3
"""Two copies of the server ship at once, and share out the parts just as one at a time would."""
import sys
from collections import Counter
from concurrent.futures import ThreadPoolExecutor

sys.dont_write_bytecode = True
from support.server import running

SITES, PARTS, CLERKS = 8, 96, 12

with running(0) as first, running(1) as second:
    family = {"name": "Drives", "annual_failure_percent": 5, "repair_days": 10}
    first.call("PUT", "/families/drive", family)
    first.call("PUT", "/models/hd", {"name": "A drive", "family": "drive"})
    for site in range(SITES):
        first.call("PUT", f"/sites/s{site}", {"name": "A site", "transit_days": 20})
        first.call("PUT", f"/sites/s{site}/installed/drive", {"installed": 1500, "models": ["hd"]})
    for part in range(PARTS):
        second.call("POST", "/units", {"serial": f"D{part}", "model": "hd", "is_tested": True})

    def ship(part):
        return (first, second)[part % 2].call("POST", "/depot/shipments", {"serial": f"D{part}"})

    with ThreadPoolExecutor(CLERKS) as clerks:
        shipments = list(clerks.map(ship, range(PARTS)))

    shares = Counter(shipment["unit"]["site"] for shipment in shipments)
    assert list(shares.values()) == [PARTS // SITES] * SITES, shares

    # Two shipments to a site that hadn't counted each other would have seen the same chance.
    seen = {(s["unit"]["site"], round(s["effect"]["chance_before"], 4)) for s in shipments}
    assert len(seen) == PARTS, len(seen)
