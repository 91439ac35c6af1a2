// The tables. Every statement in the program is checked against them.
import server/api_keys_sql
import server/db
import server/db_rules
import server/idempotency_sql
import server/jobs_sql
import server/members
import server/members_sql
import server/owned
import server/session_sql

pub const accounts: members_sql.Accounts = members_sql.Accounts {
  options: members.Options { names: :confirmed_emails },
}

pub type Migrations {}

// At startup the server runs any of these that it hasn't run before. To change a table, add a step
// at the end, and never edit one that has run.
pub Migrations is db.Schema {
  steps = [
    // Another app has another id, so neither starts on the other's database.
    db.app_id("52128576d28aaab0"),
    idempotency_sql.create_table,
    members_sql.create_table,
    session_sql.create_table,
    owned.create_memberships_table,
    db.step(
      "create_site",
      """
        create table site (
          id text primary key,
          name text not null,
          supervisor_email text not null,
          window_minutes integer not null check (window_minutes > 0),
          max_dead_volts numeric(10, 3) not null check (max_dead_volts >= 0))
        """,
    ),
    jobs_sql.create_calls_table,
    members_sql.create_reset_table,
    db.step(
      "create_source",
      """
        create table source (
          id bigserial primary key,
          site_id text not null references site,
          name text not null,
          nominal_volts numeric(10, 3) not null,
          tolerance_volts numeric(10, 3) not null check (tolerance_volts >= 0),
          retired_at timestamptz,
          unique (site_id, id))
        """,
    ),
    api_keys_sql.create_table,
    db.step(
      "create_meter",
      """
        create table meter (
          id bigserial primary key,
          site_id text not null references site,
          name text not null,
          key_id text unique,
          unique (site_id, id),
          unique (site_id, name))
        """,
    ),
    db.step(
      "create_proving_test",
      """
        create sequence entry_id;
        create table proving_test (
          id bigint primary key,
          site_id text not null references site,
          meter_id bigint not null,
          taken_at timestamptz not null,
          source_id bigint not null,
          measured_volts numeric(10, 3) not null,
          passed boolean not null,
          unique (site_id, id),
          foreign key (site_id, meter_id) references meter (site_id, id),
          foreign key (site_id, source_id) references source (site_id, id))
        """,
    ),
    db_rules.on_insert(
      "test_passes_within_tolerance",
      "proving_test",
      """
        new.passed = (
          select abs(new.measured_volts - nominal_volts) <= tolerance_volts
          from source where id = new.source_id)
        """,
    ),
    db_rules.on_update("test_is_never_changed", "proving_test", "false"),
    db_rules.on_delete("test_is_never_deleted", "proving_test", "false"),
    db.step(
      "create_reading",
      """
        create index passed_test_by_meter on proving_test (site_id, meter_id, taken_at, id) where passed;
        create table reading (
          id bigint primary key,
          site_id text not null references site,
          meter_id bigint not null,
          taken_at timestamptz not null,
          conductor text not null,
          measured_volts numeric(10, 3) not null,
          max_dead_volts numeric(10, 3) not null,
          window_minutes integer not null,
          closes_at timestamptz not null,
          test_before_id bigint,
          status text not null default 'provisional'
            check (status in ('provisional', 'accepted', 'failed')),
          test_after_id bigint check ((test_after_id is not null) = (status = 'accepted')),
          reason text check ((reason is not null) = (status = 'failed')),
          decided_at timestamptz check ((decided_at is null) = (status = 'provisional')),
          fails_at timestamptz check ((fails_at is not null) = (status = 'provisional')),
          unique (site_id, id),
          foreign key (site_id, meter_id) references meter (site_id, id),
          foreign key (site_id, test_before_id) references proving_test (site_id, id),
          foreign key (site_id, test_after_id) references proving_test (site_id, id));
        create index reading_by_deadline on reading (fails_at, id) where fails_at is not null;
        create index reading_by_status on reading (site_id, status, id);
        create index provisional_by_meter on reading (site_id, meter_id, id) where status = 'provisional'
        """,
    ),
    db_rules.on_insert("reading_begins_provisional", "reading", "new.status = 'provisional'"),
    db_rules.on_update(
      "accepted_is_bracketed",
      "reading",
      """
        new.status <> 'accepted' or (
          abs(new.measured_volts) <= new.max_dead_volts
          and exists (
            select 1 from proving_test
            where id = new.test_before_id and id < new.id and meter_id = new.meter_id and passed
              and new.taken_at - taken_at between interval '0' and make_interval(mins => new.window_minutes))
          and exists (
            select 1 from proving_test
            where id = new.test_after_id and id > new.id and meter_id = new.meter_id and passed
              and taken_at - new.taken_at between interval '0' and make_interval(mins => new.window_minutes)))
        """,
    ),
    db_rules.on_update(
      "verdict_is_final",
      "reading",
      """
        old.status = 'provisional'
          or (new.status, new.reason, new.test_after_id, new.decided_at)
            is not distinct from (old.status, old.reason, old.test_after_id, old.decided_at)
        """,
    ),
    db_rules.on_update(
      "reading_is_never_rewritten",
      "reading",
      """
        (new.id, new.site_id, new.meter_id, new.taken_at, new.conductor, new.measured_volts,
          new.max_dead_volts, new.window_minutes, new.closes_at, new.test_before_id)
        is not distinct from
        (old.id, old.site_id, old.meter_id, old.taken_at, old.conductor, old.measured_volts,
          old.max_dead_volts, old.window_minutes, old.closes_at, old.test_before_id)
        """,
    ),
    db_rules.on_delete("reading_is_never_deleted", "reading", "false"),
    db.step(
      "add_reading_told",
      "alter table reading add column told_at timestamptz, add column told_email text",
    ),
    db_rules.on_update("site_keeps_its_limit", "site", "new.max_dead_volts = old.max_dead_volts"),
    db_rules.on_insert(
      "source_is_clearly_live",
      "source",
      """
        abs(new.nominal_volts) - new.tolerance_volts
          > (select max_dead_volts from site where id = new.site_id)
        """,
    ),
    // As a step from db_rules, this would have all of a site's meters take turns to commit.
    db.step("index_site_limit", "create unique index site_limit on site (id, max_dead_volts)"),
    db.step(
      "add_reading_limit_key",
      """
        alter table reading add constraint reading_has_its_sites_limit
          foreign key (site_id, max_dead_volts) references site (id, max_dead_volts) not valid
        """,
    ),
    db.step(
      "validate_reading_limit_key",
      "alter table reading validate constraint reading_has_its_sites_limit",
    ),
    // A test is only checked against its source as it's added, and the log shows these columns.
    db_rules.on_update(
      "source_is_never_rewritten",
      "source",
      """
        (new.id, new.site_id, new.name, new.nominal_volts, new.tolerance_volts)
          = (old.id, old.site_id, old.name, old.nominal_volts, old.tolerance_volts)
        """,
    ),
    db_rules.on_delete("source_is_never_deleted", "source", "false"),
    db_rules.on_update(
      "meter_is_never_rewritten",
      "meter",
      "(new.id, new.site_id, new.name) = (old.id, old.site_id, old.name)",
    ),
    db_rules.on_delete("meter_is_never_deleted", "meter", "false"),
    // This looks at all of the meter's tests, and not just at those that the code found. A step
    // from db_rules would run for every update, and slow down a test that accepts a backlog.
    db.step(
      "failure_has_a_true_reason",
      """
        create function failure_has_a_true_reason() returns trigger language plpgsql as $$
        declare
          span interval := make_interval(mins => new.window_minutes);
          is_closed boolean := new.decided_at > new.taken_at + span;
        begin
          if (case new.reason
            when 'voltage_present' then abs(new.measured_volts) > new.max_dead_volts
            when 'no_test_before' then is_closed and not exists (
              select 1 from proving_test
              where site_id = new.site_id and meter_id = new.meter_id and passed and id < new.id
                and taken_at between new.taken_at - span and new.taken_at)
            when 'no_test_after' then is_closed and not exists (
              select 1 from proving_test
              where site_id = new.site_id and meter_id = new.meter_id and passed and id > new.id
                and taken_at between new.taken_at and new.taken_at + span)
          end) is not true then
            raise check_violation using
              message = 'reading ' || new.id || ' breaks failure_has_a_true_reason',
              constraint = 'failure_has_a_true_reason';
          end if;
          return null;
        end $$;
        create constraint trigger failure_has_a_true_reason after update on reading
          deferrable initially deferred
          for each row when (new.status = 'failed' and old.status <> 'failed')
          execute function failure_has_a_true_reason()
        """,
    ),
    // Entries from before these steps have no fingerprint.
    db.step("add_test_fingerprint", "alter table proving_test add column fingerprint bytea")
      .ignorable(),
    db.step("add_reading_fingerprint", "alter table reading add column fingerprint bytea")
      .ignorable(),
    db.step(
      "index_test_fingerprint",
      """
        create unique index concurrently if not exists test_is_logged_once
          on proving_test (site_id, meter_id, fingerprint)
        """,
    ),
    db.step(
      "index_reading_fingerprint",
      """
        create unique index concurrently if not exists reading_is_logged_once
          on reading (site_id, meter_id, fingerprint)
        """,
    ),
    // No other index has `-id`, so Postgres can't choose to go through every meter's tests instead.
    db.step(
      "index_tests_newest_first",
      """
        create index concurrently if not exists test_by_meter
          on proving_test (site_id, meter_id, (-id))
        """,
    ),
    // An older build would accept a reading that a failed test has spoiled, and can't read the
    // reasons for that. `reading_check` is the name that Postgres gave the check on test_after_id.
    db.step(
      "let_reading_name_failed_test",
      """
        alter table reading drop constraint reading_check, add constraint reading_check check (
          (test_after_id is not null)
            = (status = 'accepted' or reason is not distinct from 'test_failed_after')) not valid
        """,
    ).block_rollback(),
    db.step("validate_reading_check", "alter table reading validate constraint reading_check"),
    // "No test" need only be true of passing ones, so that a reading from an older build, whose
    // failed tests went unheeded, still gets a verdict.
    db.step(
      "add_reasons_for_failed_tests",
      """
        create or replace function failure_has_a_true_reason() returns trigger language plpgsql as $$
        declare
          span interval := make_interval(mins => new.window_minutes);
          nearest proving_test;
          is_true boolean;
        begin
          if new.reason = 'voltage_present' then
            is_true := abs(new.measured_volts) > new.max_dead_volts;
          elsif new.reason in ('no_test_before', 'test_failed_before') then
            select * into nearest from proving_test
            where site_id = new.site_id and meter_id = new.meter_id and -id > -new.id
              and (not passed or taken_at <= new.taken_at)
            order by -id limit 1;
            if not found or nearest.taken_at < new.taken_at - span then
              is_true := new.reason = 'no_test_before';
            elsif new.reason = 'test_failed_before' then
              is_true := not nearest.passed and nearest.id = new.test_before_id;
            else
              is_true := not exists (
                select 1 from proving_test
                where site_id = new.site_id and meter_id = new.meter_id and passed and id < new.id
                  and taken_at between new.taken_at - span and new.taken_at);
            end if;
          elsif new.reason = 'no_test_after' then
            is_true := new.decided_at > new.taken_at + span and not exists (
              select 1 from proving_test
              where site_id = new.site_id and meter_id = new.meter_id and passed and id > new.id
                and taken_at between new.taken_at and new.taken_at + span);
          elsif new.reason = 'test_failed_after' then
            select bool_or(id = new.test_after_id and not passed and taken_at <= new.taken_at + span)
              and not bool_or(passed and taken_at between new.taken_at and new.taken_at + span)
            into is_true from proving_test
            where site_id = new.site_id and meter_id = new.meter_id
              and -id >= -new.test_after_id and -id < -new.id;
          end if;

          if is_true is not true then
            raise check_violation using
              message = 'reading ' || new.id || ' breaks failure_has_a_true_reason',
              constraint = 'failure_has_a_true_reason';
          end if;
          return null;
        end $$
        """,
    ),
    // An older build's readings are let off, or the test that accepts one would be refused.
    db.step(
      "add_reading_heeds_failed_tests",
      "alter table reading add column heeds_failed_tests boolean not null default false",
    ),
    db.step(
      "accepted_is_unspoiled",
      """
        create function accepted_is_unspoiled() returns trigger language plpgsql as $$
        begin
          if not new.heeds_failed_tests or exists (
            select 1 from proving_test
            where site_id = new.site_id and meter_id = new.meter_id and not passed
              and -id > -new.test_after_id and -id < -new.test_before_id
          ) then
            raise check_violation using
              message = 'reading ' || new.id || ' breaks accepted_is_unspoiled',
              constraint = 'accepted_is_unspoiled';
          end if;
          return null;
        end $$;
        create constraint trigger accepted_is_unspoiled after update on reading
          deferrable initially deferred
          for each row
          when (old.heeds_failed_tests and (new.status = 'accepted' or not new.heeds_failed_tests))
          execute function accepted_is_unspoiled()
        """,
    ),
    db.step(
      "create_isolation",
      """
        create table isolation (
          id bigserial primary key,
          site_id text not null references site,
          circuit text not null,
          permit text,
          points text[] not null check (cardinality(points) > 0),
          opened_at timestamptz not null,
          ends_at timestamptz not null,
          status text not null default 'unproved'
            check (status in ('unproved', 'dead', 'live', 'closed')),
          unique (site_id, id));
        create index isolation_by_status on isolation (site_id, status, id)
        """,
    ),
    db_rules.on_update(
      "isolation_is_never_rewritten",
      "isolation",
      """
        (new.id, new.site_id, new.circuit, new.permit, new.points, new.opened_at, new.ends_at)
        is not distinct from
        (old.id, old.site_id, old.circuit, old.permit, old.points, old.opened_at, old.ends_at)
        """,
    ),
    db_rules.on_delete("isolation_is_never_deleted", "isolation", "false"),
    db.step(
      "create_isolation_change",
      """
        create table isolation_change (
          id bigint primary key,
          site_id text not null references site,
          isolation_id bigint not null,
          taken_at timestamptz not null,
          status text not null check (status in ('unproved', 'dead', 'live', 'closed')),
          unique (site_id, id),
          foreign key (site_id, isolation_id) references isolation (site_id, id));
        create index change_by_isolation on isolation_change (site_id, isolation_id, (-id))
        """,
    ),
    db_rules.on_update("change_is_never_rewritten", "isolation_change", "false"),
    db_rules.on_delete("change_is_never_deleted", "isolation_change", "false"),
    // `counts_for` is the isolation that a reading names, unless that was already closed. An older
    // build would accept such a reading and leave its isolation's status behind.
    db.step(
      "add_reading_isolation",
      """
        alter table reading add column isolation_id bigint, add column counts_for bigint,
          add constraint reading_names_its_sites_isolation
            foreign key (site_id, isolation_id) references isolation (site_id, id) not valid,
          add constraint reading_counts_for_what_it_names
            check (counts_for is null or counts_for is not distinct from isolation_id) not valid
        """,
    ).block_rollback(),
    db.step(
      "validate_reading_isolation",
      """
        alter table reading validate constraint reading_names_its_sites_isolation,
          validate constraint reading_counts_for_what_it_names
        """,
    ),
    db.step(
      "index_readings_by_point",
      """
        create index concurrently if not exists reading_by_point
          on reading (site_id, counts_for, conductor, (-id)) where counts_for is not null
        """,
    ),
    db.step(
      "index_live_readings",
      """
        create index concurrently if not exists voltage_by_isolation
          on reading (site_id, counts_for) where counts_for is not null and reason = 'voltage_present'
        """,
    ),
    db.step(
      "add_isolation_deadline",
      """
        alter table isolation
          add column due_at timestamptz check ((due_at is null) = (status = 'closed'));
        create index isolation_by_deadline on isolation (due_at, id) where due_at is not null
        """,
    ),
    db_rules.on_update(
      "closed_is_final",
      "isolation",
      "old.status <> 'closed' or new.status = 'closed'",
    ),
    // Steps from db_rules would run for every update of a reading, and slow down a backlog.
    db.step(
      "reading_keeps_its_isolation",
      """
        create function reading_keeps_its_isolation() returns trigger language plpgsql as $$
        begin
          raise check_violation using
            message = 'reading ' || new.id || ' breaks reading_keeps_its_isolation',
            constraint = 'reading_keeps_its_isolation';
        end $$;
        create constraint trigger reading_keeps_its_isolation
          after update of isolation_id, counts_for on reading
          for each row
          when ((new.isolation_id, new.counts_for) is distinct from (old.isolation_id, old.counts_for))
          execute function reading_keeps_its_isolation()
        """,
    ),
    // This works the status out again from all of the readings, and shares nothing with the code.
    db.step(
      "status_is_true",
      """
        create function status_is_true() returns trigger language plpgsql as $$
        declare
          saved isolation;
          is_true boolean := true;
        begin
          if tg_table_name = 'isolation' then
            select * into saved from isolation where id = new.id;
          else
            select * into saved from isolation where id = new.isolation_id;
          end if;

          if tg_table_name = 'reading' then
            is_true := (new.counts_for is null) = (saved.status = 'closed');
            is_true := is_true and (new.counts_for is null or new.taken_at <= saved.ends_at);
          elsif tg_table_name = 'isolation_change' then
            is_true := new.status = saved.status and new.taken_at <= saved.ends_at;
          end if;

          is_true := is_true and saved.status = (
            select status from isolation_change
            where site_id = saved.site_id and isolation_id = saved.id order by -id limit 1);
          if is_true and saved.status <> 'closed' then
            is_true := saved.status = case
              when exists (
                select 1 from reading
                where site_id = saved.site_id and counts_for = saved.id and reason = 'voltage_present')
              then 'live'
              when exists (
                select 1 from unnest(saved.points) point
                where 'accepted' is distinct from (
                  select status from reading
                  where site_id = saved.site_id and counts_for = saved.id and conductor = point
                  order by -id limit 1))
              then 'unproved'
              else 'dead'
            end;
          end if;

          if is_true is not true then
            raise check_violation using
              message = 'isolation ' || saved.id || ' breaks status_is_true',
              constraint = 'status_is_true';
          end if;
          return null;
        end $$;
        create constraint trigger status_is_true after insert or update on isolation
          deferrable initially deferred for each row execute function status_is_true();
        create constraint trigger status_is_true after insert on isolation_change
          deferrable initially deferred for each row execute function status_is_true();
        create constraint trigger status_is_true after insert on reading
          deferrable initially deferred for each row when (new.isolation_id is not null)
          execute function status_is_true()
        """,
    ),
    // With these, finding a period takes as long however much the log has from other times.
    db.step(
      "index_tests_by_time",
      "create index concurrently if not exists test_by_time on proving_test (site_id, taken_at)",
    ),
    db.step(
      "index_readings_by_time",
      "create index concurrently if not exists reading_by_time on reading (site_id, taken_at)",
    ),
    db.step(
      "index_changes_by_time",
      """
        create index concurrently if not exists change_by_time
          on isolation_change (site_id, taken_at)
        """,
    ),
    // Every admin from before this step has rank 1, so that's used up if there are any.
    db.step(
      "create_admin_rank",
      """
        create sequence admin_rank;
        select setval('admin_rank', 1, exists (select 1 from st_member where role > 0))
        """,
    ).ignorable(),
  ]
}
