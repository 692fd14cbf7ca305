#!/usr/bin/env python3
"""Two copies of the server ship and transfer at once, and share out the parts just as one at a time would."""
import sys
from collections import Counter
from concurrent.futures import ThreadPoolExecutor

sys.dont_write_bytecode = True
from support.server import running

SITES, PARTS, CLERKS = 8, 96, 12


def check_shares(replies):
    """Checks that the sites got as many parts each, and that each part counted those before it."""
    shares = Counter(reply["unit"]["site"] for reply in replies)
    assert list(shares.values()) == [PARTS // SITES] * SITES, shares

    # Two parts for a site that hadn't counted each other would have seen the same chance.
    seen = {(reply["unit"]["site"], round(reply["effect"]["chance_before"], 4)) for reply in replies}
    assert len(seen) == PARTS, len(seen)


with running(0) as first, running(1) as second:
    family = {"name": "Drives", "annual_failure_percent": 5, "repair_days": 10}
    first.call("PUT", "/families/drive", family)
    first.call("PUT", "/models/hd", {"name": "A drive", "family": "drive"})
    for site in range(SITES):
        first.call("PUT", f"/sites/s{site}", {"name": "A site", "transit_days": 20})
        first.call("PUT", f"/sites/s{site}/installed/drive", {"installed": 1500, "models": ["hd"]})
    for part in range(PARTS):
        second.call("POST", "/units", {"serial": f"D{part}", "model": "hd", "is_tested": True})

    def ship(part):
        return (first, second)[part % 2].call("POST", "/depot/shipments", {"serial": f"D{part}"})

    with ThreadPoolExecutor(CLERKS) as clerks:
        shipments = list(clerks.map(ship, range(PARTS)))

    check_shares(shipments)

    # A site that doesn't use the family sends out its shelf, while the depot ships as many again.
    first.call("PUT", "/sites/hub", {"name": "A store room", "transit_days": 20})
    for site in range(SITES):
        first.call("PUT", f"/sites/hub/lanes/s{site}", {"transit_days": 3})
        first.call("PUT", f"/sites/s{site}/installed/drive", {"installed": 3000, "models": ["hd"]})
    for part in range(PARTS):
        unit = {"serial": f"E{part}", "model": "hd", "is_tested": True}
        second.call("POST", "/units", unit | ({"site": "hub"} if part % 4 < 2 else {}))

    def send(part):
        path = "/sites/hub/transfers" if part % 4 < 2 else "/depot/shipments"
        return (first, second)[part % 2].call("POST", path, {"serial": f"E{part}"})

    with ThreadPoolExecutor(CLERKS) as people:
        sent = list(people.map(send, range(PARTS)))

    check_shares(sent)

    # Clerks on both copies correct one unit at once, and each entry begins where the last one ended.
    for clerk in range(CLERKS):
        first.call("PUT", f"/models/m{clerk}", {"name": "A drive", "family": "drive"})

    def correct(clerk):
        (first, second)[clerk % 2].call("POST", "/depot/corrections", {"serial": "E0", "model": f"m{clerk}"})

    with ThreadPoolExecutor(CLERKS) as clerks:
        list(clerks.map(correct, range(CLERKS)))

    entries = first.call("GET", "/units/E0/history")["items"][2:]
    models = [entry["old_model"] for entry in entries] + [second.call("GET", "/units/E0")["model"]]
    assert len(entries) == CLERKS and models == ["hd"] + [entry["new_model"] for entry in entries], entries
