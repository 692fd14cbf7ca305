"""A large network, which is loaded straight into the database."""
import os
import subprocess

# 5 families at each of 1,000 sites. 50,000 units have failed, and are now back at the depot, working.
LARGE_NETWORK = """
insert into site select 's' || s, 'A site', 5 + s % 40 from generate_series(0, 999) s;
insert into family select 'f' || f, 'A family', 2, 14 from generate_series(0, 4) f;
insert into model select code || '-' || m, 'A model', code from family, generate_series(0, 9) m;
insert into base select site.code, family.code, 500, 0 from site, family;
insert into fit select site, family, code from base join model using (family);
insert into base_period (site, family, installed, began_at)
  select site, family, installed, now() - interval '2 years' from base;

create temporary table failure as
  select 'U' || n as serial, 's' || n % 1000 as site, 'f' || n / 10000 as family, n % 10 as model,
    now() - interval '1 day' * (60 + n % 300) as at
  from generate_series(0, 49999) n;
insert into unit
  select serial, family || '-' || model, family, 'depot', null, 'working', 0, 2 from failure;
insert into event (serial, number, family, at, account, action, place, site, condition)
  select serial, 1, family, at, 1, 'pull', 'shelf', site, 'suspect' from failure union all
  select serial, 2, family, at, 1, 'pass_test', 'depot', null, 'working' from failure;
insert into leg (serial, kind, site, family, began_at, ended_at)
  select serial, kind, nullif(site, case kind when 'repair' then site end), family,
    at, at + interval '20 days'
  from failure, unnest(array['return_trip', 'repair', 'delivery']) kind;

-- Another 10,000 were sent back up to ten years ago, and never arrived.
create temporary table stuck as
  select 'X' || n as serial, 's' || n % 1000 as site, now() - interval '1 year' * (1 + n / 1000) as at
  from generate_series(0, 9999) n;
insert into unit select serial, 'f4-0', 'f4', 'to_depot', site, 'suspect', 0, 1 from stuck;
insert into event (serial, number, family, at, account, action, place, site, condition)
  select serial, 1, 'f4', at, 1, 'send_back', 'to_depot', site, 'suspect' from stuck;
insert into leg (serial, kind, site, family, began_at)
  select serial, 'return_trip', site, 'f4', at from stuck;

-- And 5,000 have just been transferred.
insert into unit
  select 'T' || n, 'f4-0', 'f4', 'to_site', 's' || n % 999, 'working', 0, 1, 's999'
  from generate_series(0, 4999) n;
insert into event (serial, number, family, account, action, place, site, from_site, condition, lane_days)
  select serial, 1, family, 1, 'transfer', place, site, from_site, condition, 3
  from unit where from_site is not null;
analyze site, model, base, fit, base_period, unit, event, leg;
"""


def load(statements):
    psql = ["psql", "-Xq1", "-v", "ON_ERROR_STOP=1", "-f", "-", os.environ["DATABASE_URL"]]
    subprocess.run(psql, input=statements, text=True, check=True)
