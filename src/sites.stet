// Sites and their settings.
import json { Json }
import smtp
import sql { Row }
import server/db { Page, Tx }
import server/http { Created, SignedIn }
import server/owned { Tenant }
import server/row
import server/row_ids { Id }
import server/verbs { Verbs }
import ./access { Manager, Sites }
import ./values { Name, Paging, Volts, WindowMinutes }

pub fn add_routes(edit router: http.Router<Text>) {
  router.change("POST /sites", add_site)
  router.read("GET /sites", list_sites)
  router.query("GET /sites/:site", show_site)
  router.change("PATCH /sites/:site", change_site)
}

type Email = Text where smtp.Address.parse(it) is not none, "must be an email address"

// Above 50 V, a conductor is dangerous to touch by any standard.
type DeadLimit = Volts where 0 <= it <= 50

pub data Site is Json, Row {
  id: Id<Sites>,
  name: Text,
  supervisor_email: Text,
  window_minutes: WindowMinutes,
  max_dead_volts: Volts,
}

pub fn find(edit tx: Tx, site: Tenant) -> Site { row.required(tx.one<Site>(query(site))) }
pub fn find_without_tx(site: Tenant) -> Site { row.required(db.one<Site>(query(site))) }

fn query(site: Tenant) -> sql.Statement<Site> { "select * from {access.site_of(site)}" }

data NewSite is Json {
  name: Name,
  supervisor_email: Email,
  window_minutes: WindowMinutes,
  max_dead_volts: DeadLimit = 3,
}

fn add_site(caller: SignedIn<Text>, edit tx: Tx, new: NewSite) -> Created<Site> {
  manager = access.new_site(edit tx, caller)
  Created(row.required(tx.execute_one<Site>("""
    insert into {access.site_row(manager)} (name, supervisor_email, window_minutes, max_dead_volts)
    values ({new.name}, {new.supervisor_email}, {new.window_minutes}, {new.max_dead_volts})
    returning *
    """)))
}

fn list_sites(caller: SignedIn<Text>, paging: Paging) -> Page<Site> {
  db.page<Site>(access.sites_of(caller), "name, id", paging.page())
}

fn show_site(manager: Manager, edit tx: Tx) -> Site { find(edit tx, manager.site) }

// `max_dead_volts` isn't here, since each of the site's sources was checked against it.
data Settings is Json, Row { name: Name, supervisor_email: Email, window_minutes: WindowMinutes }

fn change_site(manager: Manager, edit tx: Tx, patch: http.Patch<Settings>) -> Site {
  site = access.site_row(manager)
  new = patch.applied_to(row.required(tx.one<Settings>("select * from {site}")))
  row.required(tx.execute_one<Site>("""
    update {site}
    set name = {new.name}, supervisor_email = {new.supervisor_email},
      window_minutes = {new.window_minutes}
    where true returning *
    """))
}
