// Where a downloaded file begins and ends.
//
// Meters go on posting while a file is written, and their entries can be committed out of order. A
// batch may pass over one that's still being saved, and a later batch find another that rests on
// it. But one meter's entries are committed in the order of their ids, and so are one isolation's
// rows, since each is logged under a lock. So the file has a last id for each meter and each
// isolation, which is found before the first batch. Whatever comes after that wasn't saved in time.
import sql { Row }
import server/db { Tx }
import server/owned { Tenant }
import ./access
import ./batches { Fetched }
import ./entries
import ./period { Period, taken_in }

pub type Bounds {
  pub readonly after_id: Int,  // The file begins after this.
  by_meter: LastIds,
  by_isolation: LastIds,
}

data LastIds { listed: Map<Int, Int> = Map(), others: Int }

fn LastIds.get(self, id: Int) -> Int { @listed.get(id) else @others }
fn LastIds.highest(self) -> Int { max(@listed.values().max() else 0, @others) }

// Returns the last id that the file may have from this entry's meter, or else from its isolation.
pub fn Bounds.last_id_for(self, entry: Fetched) -> Int {
  if entry.meter_id is some(id) { return @by_meter.get(id) }
  @by_isolation.get(entry.line.isolation_id else panic("a row with no meter is an isolation's"))
}

pub fn Bounds.end_id(self) -> Int { max(@by_meter.highest(), @by_isolation.highest()) }

// Every meter ends where the log did. A batch may still pass over a test that's being saved, but a
// reading that names that as its first is taken later still, and so is left out too.
pub fn of_whole_log(edit tx: Tx, site: Tenant, latest_id: Int) -> Bounds {
  Bounds {
    after_id: 0,
    by_meter: LastIds { others: latest_id },
    by_isolation: end_isolations(edit tx, site, latest_id),
  }
}

// No evidence was found for what was still being saved. So each meter ends at the last entry that
// was found for it, and one that had none is left out.
pub fn of_period(edit tx: Tx, site: Tenant, period: Period, evidence: [Int]) -> Bounds {
  var by_meter = LastIds { others: 0 }, last_change_id = 0
  spans = find_spans(edit tx, site, period, evidence)
  for span in spans {
    if span.meter_id is some(id) {
      by_meter.listed[id] = span.last_id
    } else {
      last_change_id = span.last_id
    }
  }

  Bounds {
    after_id: spans.map(span => span.first_id - 1).min() else 0,
    by_meter,
    by_isolation: end_isolations(edit tx, site, last_change_id),
  }
}

data LastChange is Row { isolation_id: Int, id: Int? }

// Every isolation ends at `end_id`, or sooner if it can still change: at its last row so far.
// Otherwise a batch could show a reading as provisional while the test that accepts it is being
// saved, and a later batch find that test's `dead` row.
fn end_isolations(edit tx: Tx, site: Tenant, end_id: Int) -> LastIds {
  found = tx.all<LastChange>("""
    select isolation.id as isolation_id, (
      select isolation_change.id from {access.changes_at(site)}
      where isolation_id = isolation.id order by {entries.newest_first} limit 1) as id
    from {access.isolations_at(site)} where status in ('unproved', 'dead', 'live')
    """)
  listed = Map.of(found, last => {
    (last.isolation_id, min(last.id else panic("its opening is logged"), end_id))
  })

  LastIds { listed, others: end_id }
}

// The ids that were found for one meter, or with no meter, for all of the rows about isolations.
// The order of ids isn't always that of times, so a span may have other entries within it.
data Span is Row { meter_id: Int?, first_id: Int, last_id: Int }

fn find_spans(edit tx: Tx, site: Tenant, period: Period, evidence: [Int]) -> List<Span> {
  tx.all<Span>("""
    select meter_id, min(id) as first_id, max(id) as last_id
    from (
      select id, meter_id from {access.tests_at(site)}
      where ({taken_in(period)} or id = any({evidence}))
      union all
      select id, meter_id from {access.readings_at(site)}
      where ({taken_in(period)} or id = any({evidence}))
      union all
      select id, null from {access.changes_at(site)} where {taken_in(period)}
    ) entry
    group by meter_id
    """)
}
