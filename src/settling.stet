// Takes provisional readings to their verdict. Only `settle` changes a reading's status.
import json { Json }
import sql { Row }
import server/db { Tx }
import server/owned { Tenant }
import server/row
import ./access { Meter, Readings }
import ./alerts
import ./verdict { Reading, Test }

pub type Status = provisional | accepted | failed
pub Status is Json
pub Status is Row

// A provisional reading whose row this transaction has locked, and the test before it.
pub data Pending { reading: Reading, before: Test? }

// Returns the readings that the meter's next test could get accepted.
pub fn lock_awaiting_test(edit tx: Tx, meter: Meter) -> List<Pending> {
  lock_pending(edit tx, meter.site, access.readings_of(meter).where("test_before_id is not null"))
}

data Stored is Row { reading: Reading, test_before_id: Int? }

fn lock_pending(edit tx: Tx, site: Tenant, rows: sql.Writable<Readings>) -> List<Pending> {
  locked = tx.all<Stored>(
    "select * from {rows} where status = 'provisional' order by id for no key update"
  )
  ids = locked.filter_map(stored => stored.test_before_id)
  found = tx.all<Test>("select * from {access.tests_at(site)} where id = any({ids})")
  tests = Map.of(found, before => (before.id, before))
  locked.map(stored => Pending {
    reading: stored.reading,
    before: stored.test_before_id.map(id => tests.get(id) else panic("it has a foreign key")),
  })
}

pub fn settle(edit tx: Tx, site: Tenant, pending: Pending, after: Test?, now: Moment) {
  // A reading is never marked failed without a mail to the supervisor being queued.
  claim if succeeds and verdict.judge(pending.reading, pending.before, after, now) is :failed(_) {
    alerts.queue(reading_id: pending.reading.id) returned _
  }

  outcome: sql.Assign<Readings> = match verdict.judge(pending.reading, pending.before, after, now) {
    :provisional => return
    :accepted(test_id) => "status = 'accepted', test_after_id = {test_id}"
    :failed(reason) => {
      alerts.queue(edit tx, site, pending.reading.id)
      "status = 'failed', reason = {reason}"
    }
  }

  tx.must_change("""
    update {access.readings_to_settle(site)} set decided_at = {now}, fails_at = null, {outcome}
    where id = {pending.reading.id}
    """)
}

// Fails each reading whose window closes without both tests, until the server stops.
pub fn close_windows() { access.reading_deadlines().when_due_as_owner(close_window) }

// The second test would have settled the reading as it arrived, so there's none to look for.
fn close_window(site: Tenant, edit tx: Tx, id: Str) {
  due = lock_pending(edit tx, site, access.readings_to_settle(site).where("id = {id}::int8"))
  now = row.required(tx.one<Moment>("select clock_timestamp()"))
  for pending in due { settle(edit tx, site, pending, none, now) }
}
