// A site's log, or one period of it, as a CSV file, with its entries in the order of their ids.
import csv
import error
import sql { Row }
import tasks
import server/db { Tx }
import server/http
import server/owned { Tenant }
import server/row
import server/sheets
import server/verbs { Verbs }
import ./access { Manager }
import ./excerpt { Excerpt }
import ./period { Asked, Period }
import ./values { Volts }
import ./verdict { Reason }

pub fn add_routes(edit router: http.Router<Text>) {
  router.stream(
    "GET /sites/:site/log.csv",
    (manager: Manager, edit out: http.Stream, asked: Asked) => {
      wanted = asked.period()
      out.send_with(
        http.bytes(200, sheets.content_type, []).as_attachment("verification-log.csv"),
        to => { write_log(manager.site, wanted, text => to.add(text)) },
      )
    },
  )
}

// Each kind of entry leaves the others' columns empty.
data Line is Row, csv.Csv {
  id: Int,
  taken_at: Moment,
  kind: Text,
  meter: Text?,
  measured_volts: Volts?,
  result: Text,
  source: Text?,
  nominal_volts: Volts?,
  tolerance_volts: Volts?,
  conductor: Text?,
  max_dead_volts: Volts?,
  window_minutes: Int?,
  test_before_id: Int?,
  test_after_id: Int?,
  reason: Reason?,
  decided_at: Moment?,
  supervisor_told_at: Moment?,
  supervisor_email: Text?,
  site_id: Text,
  site: Text,
  isolation_id: Int?,
  circuit: Text?,
  permit: Text?,
  points: Text?,
}

// Returns the line for a file that ends at this entry. A reading that a later test has accepted or
// spoiled is shown as it was before that test.
fn Line.as_of(take self, end_id: Int) -> Line {
  // No reading names a second test that's past the end of the file, and no other line changes.
  claim if result.test_after_id is some(id) { id <= end_id }
  claim if (@test_after_id else end_id) <= end_id { result == self }

  if (@test_after_id else end_id) <= end_id { return self }
  Line {
    ..self,
    result: "provisional",
    test_after_id: none,
    reason: none,
    decided_at: none,
    supervisor_told_at: none,
    supervisor_email: none,
  }
}

const batch_size = 500

// A log only grows, so it's never all in memory. Each batch is a query of its own, so that a slow
// client holds no connection to the database.
//
// Different meters' entries can be committed out of order, so a batch may pass over a test that's
// still being saved. Any reading that names that test as its first is taken later still. So the
// file ends where the log did when the download began, which leaves such a reading out too.
//
// Likewise a batch may show a reading as provisional while the test that accepts it is being saved,
// and a later batch find that test's `dead` row. So the file leaves out each change of status that
// wasn't saved before the first batch.
fn write_log(site: Tenant, wanted: Period, add: fn(Str) fails error.Error) {
  plan = tasks.limit_waits(30s, () => db.snapshot(tx => plan_download(edit tx, site, wanted)))
  var sheet = csv.Writer.for_people(','), last_id = plan.after_id, reach = 2 * batch_size
  sheet.write_header<Line>()
  add("\u{feff}")  // Without this mark, Excel garbles letters outside ASCII.
  add(sheet.take_text())
  while last_id < plan.start.end_id {
    end_id = min(last_id + reach, plan.start.end_id)
    batch = tasks.limit_waits(30s, () => lines_after(site, last_id, end_id, plan.start.site_name))
    for line in batch {
      shown = plan.shown(line) else continue
      sheet.write_record(shown) catch e { panic("every Line can be written: {e}") }

      // A batch can come to 20 MB. Written in one go, that could pass a request's limit on CPU
      // time.
      add(sheet.take_text())
    }

    // A batch only looks twice as far as the last one went. Otherwise, if the site has none of some
    // kind of entry for a long time, each batch could search all of the other sites' for its next.
    reached_id = batch.get(batch_size - 1)?.id else end_id
    reach = 2 * (reached_id - last_id)
    last_id = reached_id
  }
}

// What's found before the first batch, which begins after `after_id`. The whole log has no excerpt.
data Plan { start: Start, after_id: Int = 0, last_changes: Map<Int, Int>, excerpt: Excerpt? = none }

fn plan_download(edit tx: Tx, site: Tenant, wanted: Period) -> Plan {
  (start, last_changes) = (start_download(edit tx, site), find_last_changes(edit tx, site))
  if wanted.is_all_time() { return Plan { start, last_changes } }

  found = excerpt.find(edit tx, site, wanted)
  Plan {
    start: Start { ..start, end_id: found.end_id() },
    after_id: found.first_id - 1,
    last_changes,
    excerpt: found,
  }
}

// Returns the line as the file has it, or none if it's left out.
//
// An excerpt lacks the evidence for whatever was still being saved as it was found. So there each
// meter's entries end at the last that was found.
fn Plan.shown(self, line: Line) -> Line? {
  // A period's file has exactly its own entries and their evidence, if they were saved in time.
  claim if @excerpt is some(found) and not line.was_unsaved(@last_changes) {
    (result is not none)
      == (line.id <= found.end_for(line.meter)
        and (period.is_in(found.period, line.taken_at) or found.evidence.has(line.id)))
  }

  // A row reads as it was fetched, unless it names a second test that wasn't found. Then it names
  // none.
  claim if @excerpt is some(found) and result is some(shown) {
    if line.test_after_id is some(id) and id > found.end_for(line.meter) {
      shown.test_after_id is none and shown.result == "provisional"
    } else {
      shown == line
    }
  }

  if line.was_unsaved(@last_changes) { return none }
  found = @excerpt else return line.as_of(@start.end_id)
  end_id = found.end_for(line.meter)
  if line.id > end_id or not found.covers(line.id, line.taken_at) { return none }
  line.as_of(end_id)
}

// What holds for the whole file. `end_id` is the last entry's, or 0 if it has none.
data Start is Row { end_id: Int, site_name: Text }

fn start_download(edit tx: Tx, site: Tenant) -> Start {
  row.required(tx.one<Start>("""
    select name as site_name, greatest(0, (select max(id) from {access.tests_at(site)}),
      (select max(id) from {access.readings_at(site)}),
      (select max(id) from {access.changes_at(site)})) as end_id
    from {access.site_of(site)}
    """))
}

data LastChange is Row { isolation_id: Int, id: Int? }

// Returns the id of the last row so far of each isolation that can still change. Its rows are
// committed in order, since each is logged under its lock.
fn find_last_changes(edit tx: Tx, site: Tenant) -> Map<Int, Int> {
  found = tx.all<LastChange>("""
    select isolation.id as isolation_id, (
      select isolation_change.id from {access.changes_at(site)}
      where isolation_id = isolation.id order by -isolation_change.id limit 1) as id
    from {access.isolations_at(site)} where status in ('unproved', 'dead', 'live')
    """)
  Map.of(found, last => (last.isolation_id, last.id else panic("its opening is logged")))
}

fn Line.was_unsaved(self, last_changes: Map<Int, Int>) -> Bool {
  @kind == "isolation"
    and @isolation_id is some(isolation_id)
    and last_changes.get(isolation_id) is some(last_id)
    and @id > last_id
}

fn lines_after(site: Tenant, last_id: Int, end_id: Int, site_name: Str) -> List<Line> {
  db.all<Line>("""
    select entry.*, meter.name as meter, {site_name}::text as site, circuit, permit,
      case when kind = 'isolation' then array_to_string(points, chr(10)) end as points
    from (
      (select proving_test.id, taken_at, 'proving_test' as kind, meter_id, measured_volts,
        case when passed then 'passed' else 'failed' end as result,
        source.name as source, nominal_volts, tolerance_volts,
        null as conductor, null as max_dead_volts, null as window_minutes,
        null as test_before_id, null as test_after_id, null as reason, null as decided_at,
        null as supervisor_told_at, null as supervisor_email, proving_test.site_id,
        null::int8 as isolation_id
      from {access.tests_at(site)} join {access.sources_at(site)} on source.id = source_id
      where proving_test.id > {last_id} and proving_test.id <= {end_id}
      order by proving_test.id limit {batch_size})
      union all
      (select id, taken_at, 'reading', meter_id, measured_volts, status, null, null, null,
        conductor, max_dead_volts, window_minutes, test_before_id, test_after_id, reason, decided_at,
        told_at, told_email, site_id, isolation_id
      from {access.readings_at(site)}
      where id > {last_id} and id <= {end_id} order by id limit {batch_size})
      union all
      (select id, taken_at, 'isolation', null, null, status, null, null, null,
        null, null, null, null, null, null, null, null, null, site_id, isolation_id
      from {access.changes_at(site)}
      where id > {last_id} and id <= {end_id} order by id limit {batch_size})
    ) entry
    left join {access.meters_at(site)} on meter.id = entry.meter_id
    left join {access.isolations_at(site)} on isolation.id = entry.isolation_id
    order by entry.id limit {batch_size}
    """)
}
