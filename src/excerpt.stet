// Which entries a downloaded file has. `Excerpt.shown` gives every reason to leave one out.
//
// A period can begin or end in the middle of a job, so its file also has the entries from other
// times that its own rest on. The whole log is the period that's open at both ends.
import sql { Row }
import server/db { Tx }
import server/owned { Tenant }
import server/row
import ./access
import ./batches { Fetched }
import ./bounds { Bounds }
import ./entries
import ./log_line { Line }
import ./period { Period, taken_in }

// What's found at one moment, before the first batch is read.
pub data Excerpt {
  site_name: Text,
  period: Period,
  evidence: Set<Int>,  // the ids of its entries from other times
  bounds: Bounds,
}

// Returns the entry's row as the file has it, or none if it's left out.
pub fn Excerpt.shown(self, entry: Fetched) -> Line? {
  spec fetched = entry.line
  spec last = @bounds.last_id_for(entry)

  // A file has exactly its period's entries and their evidence, if they were saved in time.
  claim (result is not none)
    == (fetched.id <= last
      and (period.is_in(@period, fetched.taken_at) or @evidence.has(fetched.id)))

  // A row reads as it was fetched, unless it names a second test that wasn't saved in time. Then it
  // names none.
  claim if result is some(shown) {
    if fetched.test_after_id is some(id) and id > last {
      shown.test_after_id is none and shown.result == "provisional"
    } else {
      shown == fetched
    }
  }

  (line, last_id) = (entry.line, @bounds.last_id_for(entry))
  if line.id > last_id { return none }
  if not @period.has(line.taken_at) and not @evidence.has(line.id) { return none }
  line.as_of(last_id)
}

// Call this in a snapshot.
pub fn find(edit tx: Tx, site: Tenant, period: Period) -> Excerpt {
  SiteNow { name, latest_id } = find_site_now(edit tx, site)
  if period.is_all_time() {
    whole_log = bounds.of_whole_log(edit tx, site, latest_id)
    return Excerpt { site_name: name, period, evidence: Set(), bounds: whole_log }
  }

  reading_ids = find_proving_readings(edit tx, site, period)
  evidence = reading_ids + find_named_tests(edit tx, site, period, reading_ids)
  Excerpt {
    site_name: name,
    period,
    evidence: Set.of(evidence),
    bounds: bounds.of_period(edit tx, site, period, evidence),
  }
}

// `latest_id` is the site's latest entry's, or 0 if it has none.
data SiteNow is Row { name: Text, latest_id: Int }

fn find_site_now(edit tx: Tx, site: Tenant) -> SiteNow {
  row.required(tx.one<SiteNow>("""
    select name, greatest(0, (select max(id) from {access.tests_at(site)}),
      (select max(id) from {access.readings_at(site)}),
      (select max(id) from {access.changes_at(site)})) as latest_id
    from {access.site_of(site)}
    """))
}

// Returns the readings from other times that the period's `dead` rows rest on. Each was its point's
// latest as that row was logged. The ids are compared negated, to suit the index that
// `entries.newest_first` uses.
fn find_proving_readings(edit tx: Tx, site: Tenant, period: Period) -> List<Int> {
  tx.all<Int>("""
    select distinct latest.id
    from (
      select id, isolation_id from {access.changes_at(site)}
      where status = 'dead' and {taken_in(period)}
    ) dead
    join {access.isolations_at(site)} on isolation.id = dead.isolation_id
    cross join unnest(isolation.points) point (name)
    cross join lateral (
      select reading.id, reading.taken_at from {access.readings_at(site)}
      where counts_for = dead.isolation_id and conductor = point.name and -reading.id > -dead.id
      order by {entries.newest_first} limit 1
    ) latest
    where not ({taken_in(period)})
    """)
}

// Returns the tests from other times that the period's readings name, or that these do.
fn find_named_tests(edit tx: Tx, site: Tenant, period: Period, reading_ids: [Int]) -> List<Int> {
  tx.all<Int>("""
    select id from {access.tests_at(site)}
    where not ({taken_in(period)}) and id in (
      select unnest(array[test_before_id, test_after_id]) from {access.readings_at(site)}
      where ({taken_in(period)} or id = any({reading_ids})))
    """)
}
