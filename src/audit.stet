// A site's log, or one period of it, as a CSV file, with its entries in the order of their ids.
import csv
import error
import sql { Row }
import tasks
import server/db { Tx }
import server/http
import server/owned { Tenant }
import server/row
import server/sheets
import server/verbs { Verbs }
import ./access { Manager }
import ./batches
import ./excerpt { Excerpt }
import ./log_line { Line }
import ./period { Asked, Period }

pub fn add_routes(edit router: http.Router<Text>) {
  router.stream(
    "GET /sites/:site/log.csv",
    (manager: Manager, edit out: http.Stream, asked: Asked) => {
      wanted = asked.period()
      out.send_with(
        http.bytes(200, sheets.content_type, []).as_attachment("verification-log.csv"),
        to => { write_log(manager.site, wanted, text => to.add(text)) },
      )
    },
  )
}

// Different meters' entries can be committed out of order, so a batch may pass over a test that's
// still being saved. Any reading that names that test as its first is taken later still. So the
// file ends where the log did when the download began, which leaves such a reading out too.
//
// Likewise a batch may show a reading as provisional while the test that accepts it is being saved,
// and a later batch find that test's `dead` row. So the file leaves out each change of status that
// wasn't saved before the first batch.
fn write_log(site: Tenant, wanted: Period, add: fn(Str) fails error.Error) {
  plan = tasks.limit_waits(30s, () => db.snapshot(tx => plan_download(edit tx, site, wanted)))
  var sheet = csv.Writer.for_people(',')
  sheet.write_header<Line>()
  add("\u{feff}")  // Without this mark, Excel garbles letters outside ASCII.
  add(sheet.take_text())
  batches.each_entry(site, plan.start.site_name, plan.after_id, plan.start.end_id, line => {
    shown = plan.shown(line) else return
    sheet.write_record(shown) catch e { panic("every Line can be written: {e}") }

    // A batch can come to 20 MB. Written in one go, that could pass a request's limit on CPU time.
    add(sheet.take_text())
  })
}

// What's found before the first batch, which begins after `after_id`. The whole log has no excerpt.
data Plan { start: Start, after_id: Int = 0, last_changes: Map<Int, Int>, excerpt: Excerpt? = none }

fn plan_download(edit tx: Tx, site: Tenant, wanted: Period) -> Plan {
  (start, last_changes) = (start_download(edit tx, site), find_last_changes(edit tx, site))
  if wanted.is_all_time() { return Plan { start, last_changes } }

  found = excerpt.find(edit tx, site, wanted)
  Plan {
    start: Start { ..start, end_id: found.end_id() },
    after_id: found.first_id - 1,
    last_changes,
    excerpt: found,
  }
}

// Returns the line as the file has it, or none if it's left out.
//
// An excerpt lacks the evidence for whatever was still being saved as it was found. So there each
// meter's entries end at the last that was found.
fn Plan.shown(self, line: Line) -> Line? {
  // A period's file has exactly its own entries and their evidence, if they were saved in time.
  claim if @excerpt is some(found) and not was_unsaved(line, @last_changes) {
    (result is not none)
      == (line.id <= found.end_for(line.meter)
        and (period.is_in(found.period, line.taken_at) or found.evidence.has(line.id)))
  }

  // A row reads as it was fetched, unless it names a second test that wasn't found. Then it names
  // none.
  claim if @excerpt is some(found) and result is some(shown) {
    if line.test_after_id is some(id) and id > found.end_for(line.meter) {
      shown.test_after_id is none and shown.result == "provisional"
    } else {
      shown == line
    }
  }

  if was_unsaved(line, @last_changes) { return none }
  found = @excerpt else return line.as_of(@start.end_id)
  end_id = found.end_for(line.meter)
  if line.id > end_id or not found.covers(line.id, line.taken_at) { return none }
  line.as_of(end_id)
}

// What holds for the whole file. `end_id` is the last entry's, or 0 if it has none.
data Start is Row { end_id: Int, site_name: Text }

fn start_download(edit tx: Tx, site: Tenant) -> Start {
  row.required(tx.one<Start>("""
    select name as site_name, greatest(0, (select max(id) from {access.tests_at(site)}),
      (select max(id) from {access.readings_at(site)}),
      (select max(id) from {access.changes_at(site)})) as end_id
    from {access.site_of(site)}
    """))
}

data LastChange is Row { isolation_id: Int, id: Int? }

// Returns the id of the last row so far of each isolation that can still change. Its rows are
// committed in order, since each is logged under its lock.
fn find_last_changes(edit tx: Tx, site: Tenant) -> Map<Int, Int> {
  found = tx.all<LastChange>("""
    select isolation.id as isolation_id, (
      select isolation_change.id from {access.changes_at(site)}
      where isolation_id = isolation.id order by -isolation_change.id limit 1) as id
    from {access.isolations_at(site)} where status in ('unproved', 'dead', 'live')
    """)
  Map.of(found, last => (last.isolation_id, last.id else panic("its opening is logged")))
}

fn was_unsaved(line: Line, last_changes: Map<Int, Int>) -> Bool {
  line.kind == "isolation"
    and line.isolation_id is some(isolation_id)
    and last_changes.get(isolation_id) is some(last_id)
    and line.id > last_id
}
