// Which entries a period's file has. A period can begin or end in the middle of a job, so the file
// also has the entries from other times that its own rest on.
import sql { Row }
import server/db { Tx }
import server/owned { Tenant }
import ./access
import ./period { Period }

// An excerpt is found at one moment. Each meter's entries are committed in order, so one that was
// then still being saved comes after all of its meter's that were found.
pub data Excerpt {
  period: Period,
  evidence: Set<Int>,  // the ids of its entries from other times
  first_id: Int,
  last_ids: Map<Text?, Int>,  // by the meter's name, or none for the rows about isolations
}

pub fn Excerpt.covers(self, id: Int, taken_at: Moment) -> Bool {
  @period.has(taken_at) or @evidence.has(id)
}

// Returns the id of the last entry that was found for this meter, or 0 if none was.
pub fn Excerpt.end_for(self, meter: Text?) -> Int { @last_ids.get(meter) else 0 }

pub fn Excerpt.end_id(self) -> Int { @last_ids.values().max() else 0 }

// Call this in a snapshot.
pub fn find(edit tx: Tx, site: Tenant, period: Period) -> Excerpt {
  reading_ids = find_proving_readings(edit tx, site, period)
  evidence = reading_ids + find_named_tests(edit tx, site, period, reading_ids)
  spans = find_spans(edit tx, site, period, evidence)
  Excerpt {
    period,
    evidence: Set.of(evidence),
    first_id: spans.map(span => span.first_id).min() else 1,
    last_ids: Map.of(spans, span => (span.meter, span.last_id)),
  }
}

// Returns the readings from other times that the period's `dead` rows rest on. Each was its point's
// latest as that row was logged.
fn find_proving_readings(edit tx: Tx, site: Tenant, period: Period) -> List<Int> {
  tx.all<Int>("""
    select distinct latest.id
    from (
      select id, isolation_id from {access.changes_at(site)}
      where status = 'dead' and {taken_in(period)}
    ) dead
    join {access.isolations_at(site)} on isolation.id = dead.isolation_id
    cross join unnest(isolation.points) point (name)
    cross join lateral (
      select reading.id, reading.taken_at from {access.readings_at(site)}
      where counts_for = dead.isolation_id and conductor = point.name and -reading.id > -dead.id
      order by -reading.id limit 1
    ) latest
    where not ({taken_in(period)})
    """)
}

// Returns the tests from other times that the period's readings name, or that these do.
fn find_named_tests(edit tx: Tx, site: Tenant, period: Period, reading_ids: [Int]) -> List<Int> {
  tx.all<Int>("""
    select id from {access.tests_at(site)}
    where not ({taken_in(period)}) and id in (
      select unnest(array[test_before_id, test_after_id]) from {access.readings_at(site)}
      where ({taken_in(period)} or id = any({reading_ids})))
    """)
}

data Span is Row { meter: Text?, first_id: Int, last_id: Int }

// The order of ids isn't always that of times, so a span may have other entries within it.
fn find_spans(edit tx: Tx, site: Tenant, period: Period, evidence: [Int]) -> List<Span> {
  tx.all<Span>("""
    select meter.name as meter, first_id, last_id
    from (
      select meter_id, min(id) as first_id, max(id) as last_id
      from (
        select id, meter_id from {access.tests_at(site)}
        where ({taken_in(period)} or id = any({evidence}))
        union all
        select id, meter_id from {access.readings_at(site)}
        where ({taken_in(period)} or id = any({evidence}))
        union all
        select id, null from {access.changes_at(site)} where {taken_in(period)}
      ) entry
      group by meter_id
    ) span
    left join {access.meters_at(site)} on meter.id = span.meter_id
    """)
}

fn taken_in(period: Period) -> sql.Fragment<Period> {
  """
    taken_at >= coalesce({period.from}::timestamptz, '-infinity')
      and taken_at < coalesce({period.to}::timestamptz, 'infinity')
    """
}
