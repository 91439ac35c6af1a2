// The tables. Every statement in the program is checked against them.
import server/api_keys_sql
import server/db
import server/idempotency_sql
import server/jobs_sql
import server/members
import server/members_sql
import server/owned
import server/session_sql

pub const accounts: members_sql.Accounts = members_sql.Accounts {
  options: members.Options { names: :confirmed_emails },
}

pub type Migrations {}

// At startup the server runs any of these that it hasn't run before. To change a table, add a step
// at the end, and never edit one that has run.
pub Migrations is db.Schema {
  steps = [
    // Another app has another id, so neither starts on the other's database.
    db.app_id("52128576d28aaab0"),
    idempotency_sql.create_table,
    members_sql.create_table,
    session_sql.create_table,
    owned.create_memberships_table,
    db.step(
      "create_site",
      """
        create table site (
          id text primary key,
          name text not null,
          supervisor_email text not null,
          window_minutes integer not null check (window_minutes > 0),
          max_dead_volts numeric(10, 3) not null check (max_dead_volts >= 0))
        """,
    ),
    jobs_sql.create_calls_table,
    members_sql.create_reset_table,
    db.step(
      "create_source",
      """
        create table source (
          id bigserial primary key,
          site_id text not null references site,
          name text not null,
          nominal_volts numeric(10, 3) not null,
          tolerance_volts numeric(10, 3) not null check (tolerance_volts >= 0),
          retired_at timestamptz,
          unique (site_id, id))
        """,
    ),
    api_keys_sql.create_table,
    db.step(
      "create_meter",
      """
        create table meter (
          id bigserial primary key,
          site_id text not null references site,
          name text not null,
          key_id text unique,
          unique (site_id, id),
          unique (site_id, name))
        """,
    ),
  ]
}
