// The tables. Every statement in the program is checked against them.
import server/api_keys_sql
import server/db
import server/db_rules
import server/idempotency_sql
import server/jobs_sql
import server/members
import server/members_sql
import server/owned
import server/session_sql

pub const accounts: members_sql.Accounts = members_sql.Accounts {
  options: members.Options { names: :confirmed_emails },
}

pub type Migrations {}

// At startup the server runs any of these that it hasn't run before. To change a table, add a step
// at the end, and never edit one that has run.
pub Migrations is db.Schema {
  steps = [
    // Another app has another id, so neither starts on the other's database.
    db.app_id("52128576d28aaab0"),
    idempotency_sql.create_table,
    members_sql.create_table,
    session_sql.create_table,
    owned.create_memberships_table,
    db.step(
      "create_site",
      """
        create table site (
          id text primary key,
          name text not null,
          supervisor_email text not null,
          window_minutes integer not null check (window_minutes > 0),
          max_dead_volts numeric(10, 3) not null check (max_dead_volts >= 0))
        """,
    ),
    jobs_sql.create_calls_table,
    members_sql.create_reset_table,
    db.step(
      "create_source",
      """
        create table source (
          id bigserial primary key,
          site_id text not null references site,
          name text not null,
          nominal_volts numeric(10, 3) not null,
          tolerance_volts numeric(10, 3) not null check (tolerance_volts >= 0),
          retired_at timestamptz,
          unique (site_id, id))
        """,
    ),
    api_keys_sql.create_table,
    db.step(
      "create_meter",
      """
        create table meter (
          id bigserial primary key,
          site_id text not null references site,
          name text not null,
          key_id text unique,
          unique (site_id, id),
          unique (site_id, name))
        """,
    ),
    db.step(
      "create_proving_test",
      """
        create sequence entry_id;
        create table proving_test (
          id bigint primary key,
          site_id text not null references site,
          meter_id bigint not null,
          taken_at timestamptz not null,
          source_id bigint not null,
          measured_volts numeric(10, 3) not null,
          passed boolean not null,
          unique (site_id, id),
          foreign key (site_id, meter_id) references meter (site_id, id),
          foreign key (site_id, source_id) references source (site_id, id))
        """,
    ),
    db_rules.on_insert(
      "test_passes_within_tolerance",
      "proving_test",
      """
        new.passed = (
          select abs(new.measured_volts - nominal_volts) <= tolerance_volts
          from source where id = new.source_id)
        """,
    ),
    db_rules.on_update("test_is_never_changed", "proving_test", "false"),
    db_rules.on_delete("test_is_never_deleted", "proving_test", "false"),
  ]
}
