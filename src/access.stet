// Who is calling, and which rows they may reach. Each site is a tenant. A statement takes each
// table from one of these functions, and the library adds the site's condition, so a handler can't
// forget it.

import sql
import server/auth
import server/db { Tx }
import server/http { SignedIn }
import server/members_sql
import server/owned { Tenant }
import server/row_ids
import server/tables
import ./database

// ## Callers

pub fn sign_in(request: http.SignInRequest) -> auth.SignIn<Text> {
  members_sql.identify_caller(request, database.accounts)
}

const manager_role: Str = "manager"

// Returns a site that has no row yet, and whose only manager is the caller.
pub fn new_site(edit tx: Tx, caller: SignedIn<Text>) -> Tenant {
  owned.create_tenant(edit tx, caller.owner(), manager_role)
}

// ## Tables

pub type Sites {}

Sites is tables.OfTenant {
  name = "site"
  tenant_column = "id"
}

pub Sites is row_ids.Table {
  fn column() -> row_ids.Column { Sites.whole().ids_in("id") }
}

pub fn site_row(site: Tenant) -> sql.Writable<Sites> { Sites.writable(site) }
