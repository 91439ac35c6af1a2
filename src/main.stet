// A log of absence-of-voltage readings, on Postgres. Any number of copies can share the database.
// NOTES.md lists the rules that must always hold, and README.md says how much is proved.

import cores
import settings
import smtp
import system
import server/config
import server/db { Db }
import server/http
import server/mail
import server/members
import server/owned
import server/session
import server/session_sql
import server/tables
import ./access
import ./accounts
import ./alerts
import ./audit
import ./database
import ./isolating
import ./isolations
import ./mailer
import ./managers
import ./meters
import ./proving_tests
import ./readings
import ./settling
import ./sites
import ./sources

// Only `settle` saves a verdict.
claim never uses settling.save except [settling.settle]

// Each of these claims what it hands to `settle`, so a new caller has to be listed and do the same.
claim never uses settling.settle except [
  readings.add_reading,
  proving_tests.add_test,
  settling.close_window,
]

// Only `rejudge` can make an isolation dead, since the others only close one.
claim never uses isolating.save except [isolating.rejudge, isolating.close, isolating.run_out]

// Only an admin who's being added is given a rank.
claim never uses members.set_role except [accounts.add_admin]

// A request can only come by a site through these.
claim never uses tables.Admits.admit_in except [access.site_of_manager]
claim never uses tables.Admits.admit
claim never uses owned.owner_by_row_in except [access.site_of_key]
claim never uses access.site_of_key except [access.MeterKey.admit, access.Viewer.admit]

// A site's rows can only be had through these, which `add_routes` has a rule about.
claim never uses tables.OfTenant.readable except [access.readable]
claim never uses tables.OfTenant.writable except [access.writable]
claim never uses tables.OfTenant.readable_in except [access.sites_of]

// Whatever route adds to the log, it's for the meter that was let in, and locked, in the same
// transaction.
claim before access.tests_of(meter) inside db.change { was_locked(meter) }
claim before access.readings_of(meter) inside db.change { was_locked(meter) }

claim before access.MeterKey.lock_meter(key, _) inside db.change {
  any access.MeterKey.admit(_, _, _) returned admitted {
    admitted.id == key.id and admitted.site.id == key.site.id
  }
}

spec fn was_locked(meter: access.Meter) -> Bool {
  any access.MeterKey.lock_meter(_, _) returned locked {
    locked.id == meter.id and locked.site.id == meter.site.id
  }
}

// Whether this request's caller was let into the site, or has just added it.
spec fn is_callers(site: owned.Tenant) -> Bool {
  (any access.site_of_manager(_, _, _) returned found { found.id == site.id })
    or (any access.site_of_key(_, _, _) returned found { found.id == site.id })
    or any access.new_site(_, _) returned added { added.site.id == site.id }
}

fn add_routes(edit router: http.Router<Text>) {
  // No request reads or writes the rows of any site but its caller's.
  claim before access.readable(site) { is_callers(site) }
  claim before access.writable(site) { is_callers(site) }

  accounts.add_routes(edit router)
  sites.add_routes(edit router)
  managers.add_routes(edit router)
  sources.add_routes(edit router)
  meters.add_routes(edit router)
  proving_tests.add_routes(edit router)
  readings.add_routes(edit router)
  isolations.add_routes(edit router)
  audit.add_routes(edit router)
  router.health("/healthz", () => true)
}

// These work for no caller, but for the site of the row that's due or the mail that's queued.
fn add_jobs(edit router: http.Router<Text>, sender: smtp.Address) {
  router.background(() => accounts.mail_codes(sender))
  router.background(settling.close_windows)
  router.background(isolating.close_on_time)
  router.background(() => alerts.send_failed_readings(sender))
  router.background(() => alerts.send_lapses(sender))
}

fn main() {
  system.private_file_modes()  // so that this machine's other users can't read what it saves
  session.bearer_only()
  host = settings.host("HOST") else "127.0.0.1"
  port = settings.port("PORT") else 8080
  http_config = http.Config { max_body: 65_536, staff_role: accounts.lowest_admin_role }

  // Check the settings first, since a migration can't be undone.
  http_config.validate(host)
  sender = mailer.sender()
  _ = mailer.relay()

  // Many meters append to the same tables at once, and at serializable they would keep undoing each
  // other's work. So each write first locks its site or its meter, in access.stet.
  var opened = db.open_from_settings(db.all_read_committed())
  opened.migrate<database.Migrations>()
  with Db = opened { accounts.add_admin() }

  cores.each(config.core_count(port), _ => {
    with Db = opened, session.Sessions = session_sql.in_db(), mail.Transport = mailer.relay() {
      http.serve(host, port, http_config, access.sign_in, http.json_errors, router => {
        add_routes(edit router)
        add_jobs(edit router, sender)
      })
    }
  })
}
