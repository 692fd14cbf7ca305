#!/usr/bin/env python3
"""Lists and makes the transfers among 1,000 sites, with 10 lanes from each and 5,000 spares."""
import sys

sys.dont_write_bytecode = True
from support.network import load
from support.server import running
from support.timing import timed

# Half of the sites have ten spares each, of different models, and the rest have none. Few parts
# have been running, so that a year with no failures doesn't take the risks down to nothing.
NETWORK_WITH_LANES = """
insert into site select 's' || s, 'A site', 5 + s % 40 from generate_series(0, 999) s;
insert into lane
  select 's' || s, 's' || (s + 37 * n) % 1000, 3 from generate_series(0, 999) s, generate_series(1, 10) n;
insert into family values ('drive', 'Drives', 2, 14);
insert into model select 'drive-' || m, 'A model', 'drive' from generate_series(0, 9) m;
insert into base select code, 'drive', 500, 0 from site;
insert into fit select site, family, code from base join model using (family);
insert into base_period (site, family, installed, began_at)
  select site, family, 1, now() - interval '2 years' from base;

insert into unit
  select 'U' || n, 'drive-' || n % 10, 'drive', 'shelf', 's' || n / 10 * 2, 'working', 0, 1
  from generate_series(0, 4999) n;
insert into event (serial, number, family, account, action, place, site, condition)
  select serial, 1, family, 1, 'register', place, site, condition from unit;
analyze site, lane, model, base, fit, base_period, unit, event;
"""

with running() as server:
    load(NETWORK_WITH_LANES)

    # The quickest of three is taken, since other scripts share the machine.
    lines = server.timed_call("GET", "/families/drive/transfers", within=2, tries=3)["items"]
    assert len(lines) == 200

    def send_all():
        for line in lines:
            sent = server.call("POST", f"/sites/{line['from_site']}/transfers", {"serial": line["serial"]})
            assert sent["unit"]["site"] == line["site"], (sent, line)
            assert sent["effect"] == line["effect"] and sent["cost"] == line["cost"], (sent, line)

    timed("its 200 transfers", send_all)
