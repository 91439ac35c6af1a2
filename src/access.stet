// Who is calling, and which rows they may reach. Each site is a tenant. A statement takes each
// table from one of these functions, and the library adds the site's condition, so a handler can't
// forget it.

import error
import sql { Row }
import server/api_keys_sql
import server/auth
import server/db { Tx }
import server/http { SignedIn }
import server/jobs_sql
import server/members_sql
import server/owned { Tenant }
import server/row_ids
import server/tables { Admits }
import server/verbs
import ./database

// ## Callers

pub fn sign_in(request: http.SignInRequest) -> auth.SignIn<Text> {
  as_person = members_sql.identify_caller(request, database.accounts)
  if as_person is not :unknown { return as_person }
  api_keys_sql.by_api_key(request.bearer(), members_sql.account_of)
}

// A site's members all have this role.
pub const manager_role: Str = "manager"

// Makes the caller the only manager of a new site, which has no row yet.
pub fn new_site(edit tx: Tx, take caller: SignedIn<Text>) -> Manager {
  Manager { site: owned.create_tenant(edit tx, caller.owner(), manager_role), caller }
}

pub data InSite { site: Text }

// Someone who manages the site in the path. Anyone else gets 404. A change locks the site, so the
// changes that its managers make take turns.
pub check Manager { pub readonly site: Tenant, pub readonly caller: SignedIn<Text> }

pub Manager is verbs.Caller<Text> {
  checks = ["manager"]
  fn admit(take by: SignedIn<Text>, given: InSite, edit tx: Tx) -> Manager {
    claim if succeeds { is_let_in(result.site, by, given) }

    Manager { site: site_of_manager(edit tx, by, given), caller: by }
  }
}

// A route refuses a meter's key unless it's added under options that have its kind.
pub const for_meters: http.Options = http.Options { caller_kinds: ["device"] }
pub const for_viewers: http.Options = http.Options { caller_kinds: ["_", "device"] }

// The key of a meter of the site in the path. A caller is also admitted ahead of a large body, in a
// transaction that can't lock a row, so that's left to `lock_meter`.
pub check MeterKey { pub readonly site: Tenant, pub readonly id: Text }

pub MeterKey is verbs.Caller<Text> {
  checks = ["meter"]
  fn admit(take by: SignedIn<Text>, given: InSite, edit tx: Tx) -> MeterKey {
    claim if succeeds { is_let_in(result.site, by, given) }

    id = api_keys_sql.caller_key_id(by) else fail error.forbidden()
    MeterKey { site: site_of_key(edit tx, id, given), id }
  }
}

// A meter whose row is locked, so its posts take turns, and each sees all of the earlier ones.
pub check Meter { pub readonly site: Tenant, pub readonly id: Int }

pub fn MeterKey.lock_meter(self, edit tx: Tx) -> Meter {
  claim if succeeds { result.site.id == @site.id }

  id = tx.one<Int>(
    "select id from {writable<Meters>(@site)} where key_id = {@id} for no key update"
  ) else fail key_revoked()
  Meter { site: @site, id }
}

// One of the managers or the meters of the site in the path.
pub check Viewer { pub readonly site: Tenant }

pub Viewer is verbs.Caller<Text> {
  checks = ["manager or meter"]
  may_write = false
  fn admit(take by: SignedIn<Text>, given: InSite, edit tx: Tx) -> Viewer {
    claim if succeeds { is_let_in(result.site, by, given) }

    Viewer {
      site: match api_keys_sql.caller_key_id(by) {
        some(key_id) => site_of_key(edit tx, key_id, given)
        none => site_of_manager(edit tx, by, given)
      },
    }
  }
}

// Whether this site was found for the caller's own seat or key, and for the site in the path.
spec fn is_let_in(site: Tenant, by: SignedIn<Text>, given: InSite) -> Bool {
  (any site_of_manager(_, who, path) returned found {
    found.id == site.id and who.id == by.id and path.site == given.site
  })
    or any site_of_key(_, key_id, _) returned found {
      found.id == site.id
        and site.id == given.site
        and api_keys_sql.caller_key_id(by) is some(own)
        and own == key_id
    }
}

fn site_of_manager(edit tx: Tx, by: SignedIn<Text>, given: InSite) -> Tenant {
  claim before tables.Admits.admit_in(_, member, site_id, _) {
    member.id == by.owner().id and site_id == given.site
  }

  Managers.admit_in(edit tx, by.owner(), given.site).0
}

// A key's site comes from its meter's row, and never from the path, which only has to agree.
fn site_of_key(edit tx: Tx, key_id: Str, given: InSite) -> Tenant {
  claim if succeeds {
    result.id == given.site
      and any owned.owner_by_row_in<Meters, auth.TenantMarker, Str>(_, _, _, asked) returned some(
        found
      ) {
        asked == key_id and found.id == result.id
      }
  }

  site = owned.owner_by_row_in(edit tx, Meters.whole(), "key_id", key_id) else fail key_revoked()
  if site.id != given.site { fail error.not_found() }
  site
}

fn key_revoked() -> error.Error { error.new(401, code: "key_revoked") }

// ## Tables
// A Tenant comes only from one of the callers above, or from the row or the job that's being worked
// on.

fn readable<T: tables.OfTenant of auth.TenantMarker>(site: Tenant) -> sql.Rows<T> {
  T.readable(site)
}

fn writable<T: tables.OfTenant of auth.TenantMarker>(site: Tenant) -> sql.Writable<T> {
  T.writable(site)
}

data Membership is Row { role: Text }
pub type Managers = tables.Seats<Membership>

pub fn managers(manager: Manager) -> sql.Writable<Managers> { writable<Managers>(manager.site) }

pub type Sites {}

Sites is tables.OfTenant {
  name = "site"
  tenant_column = "id"
  fixed = ["max_dead_volts"]
}

pub Sites is row_ids.Table {
  fn column() -> row_ids.Column { Sites.whole().ids_in("id") }
}

pub fn site_row(manager: Manager) -> sql.Writable<Sites> { writable<Sites>(manager.site) }

pub fn site_of(site: Tenant) -> sql.Rows<Sites> { readable<Sites>(site) }

pub fn sites_of(caller: SignedIn<Text>) -> sql.Rows<Sites> {
  Sites.readable_in(Managers.tenants_of(caller.owner()))
}

pub type Sources {}

Sources is tables.OfTenant {
  name = "source"
  tenant_column = "site_id"
  fixed = ["name", "nominal_volts", "tolerance_volts"]
}

pub Sources is row_ids.Table {
  Key = Int
  fn column() -> row_ids.Column { Sources.whole().ids_in("id") }
}

pub fn managed_sources(manager: Manager) -> sql.Writable<Sources> {
  writable<Sources>(manager.site)
}

pub fn sources_at(site: Tenant) -> sql.Rows<Sources> { readable<Sources>(site) }

pub type Meters {}

Meters is tables.OfTenant {
  name = "meter"
  tenant_column = "site_id"
  fixed = ["name"]
}

pub Meters is row_ids.Table {
  Key = Int
  fn column() -> row_ids.Column { Meters.whole().ids_in("id") }
}

pub fn managed_meters(manager: Manager) -> sql.Writable<Meters> { writable<Meters>(manager.site) }

pub fn meters_at(site: Tenant) -> sql.Rows<Meters> { readable<Meters>(site) }

pub type Tests {}

Tests is tables.OfTenant {
  name = "proving_test"
  tenant_column = "site_id"
}

pub fn tests_of(meter: Meter) -> sql.Writable<Tests> {
  writable<Tests>(meter.site).restrict_to("meter_id = {meter.id}")
}

pub fn tests_at(site: Tenant) -> sql.Rows<Tests> { readable<Tests>(site) }

pub type Readings {}

Readings is tables.OfTenant {
  name = "reading"
  tenant_column = "site_id"
  mentions = ["test_before_id", "test_after_id"]
}

pub Readings is row_ids.Table {
  Key = Int
  fn column() -> row_ids.Column { Readings.whole().ids_in("id") }
}

pub fn readings_at(site: Tenant) -> sql.Rows<Readings> { readable<Readings>(site) }

pub fn readings_of(meter: Meter) -> sql.Writable<Readings> {
  writable<Readings>(meter.site).restrict_to("meter_id = {meter.id}")
}

pub fn readings_to_settle(site: Tenant) -> sql.Writable<Readings> { writable<Readings>(site) }

// For recording that a failed reading's mail has been sent.
pub fn readings_to_mark_told(site: Tenant) -> sql.Writable<Readings> { writable<Readings>(site) }

pub fn reading_deadlines() -> jobs_sql.Times<Readings, auth.TenantMarker> {
  jobs_sql.times(Readings.whole(), "fails_at", key: "id")
}

pub type Isolations {}

Isolations is tables.OfTenant {
  name = "isolation"
  tenant_column = "site_id"
  fixed = ["circuit", "permit", "points", "opened_at", "ends_at"]
}

pub Isolations is row_ids.Table {
  Key = Int
  fn column() -> row_ids.Column { Isolations.whole().ids_in("id") }
}

pub fn managed_isolations(manager: Manager) -> sql.Writable<Isolations> {
  writable<Isolations>(manager.site)
}

pub fn isolations_at(site: Tenant) -> sql.Rows<Isolations> { readable<Isolations>(site) }

pub fn isolations_to_change(site: Tenant) -> sql.Writable<Isolations> { writable<Isolations>(site) }

pub fn isolation_deadlines() -> jobs_sql.Times<Isolations, auth.TenantMarker> {
  jobs_sql.times(Isolations.whole(), "due_at", key: "id")
}

pub type Changes {}

Changes is tables.OfTenant {
  name = "isolation_change"
  tenant_column = "site_id"
}

pub fn changes_at(site: Tenant) -> sql.Rows<Changes> { readable<Changes>(site) }

pub fn changes_to_log(site: Tenant) -> sql.Writable<Changes> { writable<Changes>(site) }
