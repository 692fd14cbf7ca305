// Follows failed server parts through repair and back, and decides which sites get the spares. Any
// number of copies can share the database. NOTES.md lists the rules that must always hold.

import cores
import keys
import settings
import system
import tasks
import server/config
import server/db { Db }
import server/http
import ./access { Login, Recorder, Role }
import ./accounts
import ./allocation
import ./bases
import ./catalog
import ./database
import ./depot
import ./field
import ./history
import ./lanes
import ./names { Code }
import ./reports
import ./sharing
import ./shipments
import ./sites
import ./transfers
import ./unit_list
import ./unit_view
import ./units

// These hold for every route, including any that's added later.

// A unit and its history are only written by registering it, moving it or correcting its model.
claim never uses access.units_for except [units.register, units.apply, units.correct_model]
claim never uses access.events_for except [units.register, units.apply, units.correct_model]

// A unit is only shipped to the site that was chosen for its model in the same transaction.
claim before units.apply(_, _, unit, action, _) inside db.change {
  if action is :ship(site) {
    any allocation.send(outlooks, model) returned some(at) {
      model == unit.model and at < outlooks.size and outlooks[at].site == site
    }
  }
}

// A unit is only transferred as was decided for its model and its sender in the same transaction.
claim before units.apply(_, _, unit, action, _) inside db.change {
  if action is :transfer(from, to) {
    any sharing.transfer(outlooks, sender, model) returned made {
      model == unit.model
        and sender.site == from
        and made.to < outlooks.size
        and outlooks[made.to].site == to
    }
  }
}

// A site's moves are only recorded by a caller who was let in for that site, and the other moves by
// one who was let in for the depot.
claim before units.apply(_, by, _, action, _) inside db.change {
  if action is :pull(site)
      | :install(site)
      | :send_back(site)
      | :arrive_at_site(site)
      | :transfer(site, _) {
    is_from_site(by, some(site))
  } else {
    is_from_depot(by)
  }
}

// The depot only registers a unit that's with it or on a shelf, so that's no way to ship or install
// one. A site only registers a unit that's in one of its own servers.
claim before units.register(_, by, _, _, state) inside db.change {
  (state.place is :depot | :shelf and is_from_depot(by))
    or (state.place == :installed and is_from_site(by, state.site))
}

// Only the depot corrects a unit's model.
claim before units.correct_model(_, by, _, _, _) inside db.change { is_from_depot(by) }

spec fn is_from_site(by: Recorder, site: Code?) -> Bool {
  any access.AtSite.admit returned caller {
    caller.recorder.account == by.account and some(caller.site) == site
  }
}

spec fn is_from_depot(by: Recorder) -> Bool {
  any access.AtDepot.admit returned caller { caller.recorder.account == by.account }
}

fn add_routes(edit router: http.Router<Login>) {
  sites.add_routes(edit router)
  lanes.add_routes(edit router)
  accounts.add_routes(edit router)
  catalog.add_routes(edit router)
  bases.add_routes(edit router)
  unit_list.add_routes(edit router)
  unit_view.add_routes(edit router)
  history.add_routes(edit router)
  depot.add_routes(edit router)
  field.add_routes(edit router)

  // These work out a forecast for every site, which takes a while if there are thousands.
  router.with(http.Options { cpu: 5s }, group => {
    reports.add_routes(edit group)
    shipments.add_routes(edit group)
    transfers.add_routes(edit group)
  })

  router.health("/healthz", () => is_database_reachable())
}

// Transactions can't take every connection, so this doesn't wait for them. If the database is
// silent, one try and then the next still end within the 10 s in which the answer has to change.
fn is_database_reachable() -> Bool {
  tasks.limit_waits(4s, () => db.one<Int>("select 1") is not none) catch _ { false }
}

// HOSTS lists the names that the server answers to, and DATABASE_URL names the database.
fn main() {
  system.private_file_modes()  // so that this machine's other users can't read what it saves
  host = settings.host("HOST") else "127.0.0.1"
  port = settings.port("PORT") else 8080
  admin_token = Keys.get("ADMIN_TOKEN") else fail config.invalid("ADMIN_TOKEN", "it isn't set")
  if not keys.has_min_size(admin_token, 16) {
    fail config.invalid("ADMIN_TOKEN", "it's under 16 bytes, so it could be guessed")
  }

  http_config = http.Config { max_body: 65_536, staff_role: Int(Role.admin) }

  // Check the settings first, since a migration can't be undone.
  http_config.validate(host)

  // Transactions behave as if they ran one at a time, across all copies of the server. So what a
  // handler has checked is still true when it commits.
  var opened = db.open_from_settings(db.all_serializable())
  opened.migrate<database.Migrations>()

  // On a large network, choosing a site is slow enough to lose to other writes many times running.
  // With this many tries, it's the request's time limit that ends them.
  opened.max_attempts = 100

  // Up to four cores serve requests. They share what's created above, and the database's
  // connections. Each has its own copy of anything that's created inside this call.
  cores.each(config.core_count(port), _ => {
    with Db = opened {
      http.serve(
        host,
        port,
        http_config,
        request => access.sign_in(request, admin_token),
        http.json_errors,
        add_routes,
      )
    }
  })
}
