// Reads a stretch of a site's log, in the order of its ids.
//
// A log only grows, so it's never all in memory. Each batch is a query of its own, so that a slow
// client holds no connection to the database.
import error
import sql { Row }
import tasks
import server/db
import server/owned { Tenant }
import ./access
import ./log_line { Line }

pub const batch_size = 500

// A row about an isolation has no meter.
pub data Fetched is Row { line: Line, meter_id: Int? }

// Visits each entry whose id is above `after_id`, up to and including `end_id`.
pub fn each_entry(
  site: Tenant,
  site_name: Str,
  after_id: Int,
  end_id: Int,
  visit: fn(Fetched) fails error.Error,
) {
  var last_id = after_id, reach = 2 * batch_size
  while last_id < end_id {
    limit_id = min(last_id + reach, end_id)
    batch = tasks.limit_waits(30s, () => fetch(site, last_id, limit_id, site_name))
    for entry in batch { visit(entry) }

    // A batch only looks twice as far as the last one went. Otherwise, if the site has none of some
    // kind of entry for a long time, each batch could search all of the other sites' for its next.
    reached_id = batch.get(batch_size - 1)?.line.id else limit_id
    reach = 2 * (reached_id - last_id)
    last_id = reached_id
  }
}

fn fetch(site: Tenant, last_id: Int, end_id: Int, site_name: Str) -> List<Fetched> {
  db.all<Fetched>("""
    select entry.*, meter.name as meter, {site_name}::text as site, circuit, permit,
      case when kind = 'isolation' then array_to_string(points, chr(10)) end as points
    from (
      (select proving_test.id, taken_at, 'proving_test' as kind, meter_id, measured_volts,
        case when passed then 'passed' else 'failed' end as result,
        source.name as source, nominal_volts, tolerance_volts,
        null as conductor, null as max_dead_volts, null as window_minutes,
        null as test_before_id, null as test_after_id, null as reason, null as decided_at,
        null as supervisor_told_at, null as supervisor_email, proving_test.site_id,
        null::int8 as isolation_id
      from {access.tests_at(site)} join {access.sources_at(site)} on source.id = source_id
      where proving_test.id > {last_id} and proving_test.id <= {end_id}
      order by proving_test.id limit {batch_size})
      union all
      (select id, taken_at, 'reading', meter_id, measured_volts, status, null, null, null,
        conductor, max_dead_volts, window_minutes, test_before_id, test_after_id, reason, decided_at,
        told_at, told_email, site_id, isolation_id
      from {access.readings_at(site)}
      where id > {last_id} and id <= {end_id} order by id limit {batch_size})
      union all
      (select id, taken_at, 'isolation', null, null, status, null, null, null,
        null, null, null, null, null, null, null, null, null, site_id, isolation_id
      from {access.changes_at(site)}
      where id > {last_id} and id <= {end_id} order by id limit {batch_size})
    ) entry
    left join {access.meters_at(site)} on meter.id = entry.meter_id
    left join {access.isolations_at(site)} on isolation.id = entry.isolation_id
    order by entry.id limit {batch_size}
    """)
}
