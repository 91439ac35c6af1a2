// Who is calling, and which rows they may reach. Each site is a tenant. A statement takes each
// table from one of these functions, and the library adds the site's condition, so a handler can't
// forget it.

import sql { Row }
import server/auth
import server/db { Tx }
import server/http { SignedIn }
import server/members_sql
import server/owned { Tenant }
import server/row_ids
import server/tables { Admits }
import server/verbs
import ./database

// ## Callers

pub fn sign_in(request: http.SignInRequest) -> auth.SignIn<Text> {
  members_sql.identify_caller(request, database.accounts)
}

// A site's members all have this role.
pub const manager_role: Str = "manager"

// Makes the caller the only manager of a new site, which has no row yet.
pub fn new_site(edit tx: Tx, caller: SignedIn<Text>) -> Manager {
  Manager { site: owned.create_tenant(edit tx, caller.owner(), manager_role) }
}

data InSite { site: Text }

// Someone who manages the site in the path. Anyone else gets 404. A change locks the site, so the
// changes that its managers make take turns.
pub check Manager { site: Tenant }

pub Manager is verbs.Caller<Text> {
  checks = ["manager"]
  fn admit(take by: SignedIn<Text>, given: InSite, edit tx: Tx) -> Manager {
    (site, _) = Managers.admit_in(edit tx, by.owner(), given.site)
    Manager { site }
  }
}

// ## Tables

data Membership is Row { role: Text }
pub type Managers = tables.Seats<Membership>

pub fn managers(manager: Manager) -> sql.Writable<Managers> { Managers.writable(manager.site) }

pub type Sites {}

Sites is tables.OfTenant {
  name = "site"
  tenant_column = "id"
  fixed = ["max_dead_volts"]
}

pub Sites is row_ids.Table {
  fn column() -> row_ids.Column { Sites.whole().ids_in("id") }
}

pub fn site_row(manager: Manager) -> sql.Writable<Sites> { Sites.writable(manager.site) }

pub fn sites_of(caller: SignedIn<Text>) -> sql.Rows<Sites> {
  Sites.readable_in(Managers.tenants_of(caller.owner()))
}

pub type Sources {}

Sources is tables.OfTenant {
  name = "source"
  tenant_column = "site_id"
  fixed = ["name", "nominal_volts", "tolerance_volts"]
}

pub Sources is row_ids.Table {
  Key = Int
  fn column() -> row_ids.Column { Sources.whole().ids_in("id") }
}

pub fn managed_sources(manager: Manager) -> sql.Writable<Sources> { Sources.writable(manager.site) }
