// Takes provisional readings to their verdict. Only `settle` changes a reading's status.
import json { Json }
import sql { Row }
import server/db { Tx }
import server/owned { Tenant }
import ./access { Meter, Readings }
import ./alerts
import ./entries
import ./verdict { Reading, Reason, Test }

pub type Status = provisional | accepted | failed
pub Status is Json
pub Status is Row

// A provisional reading whose row this transaction has locked, the test before it, and the
// isolation that it counts for.
pub data Pending { reading: Reading, before: Test?, counts_for: Int? }

// Returns the readings that the meter's next test would settle. Only an older build left one
// waiting with no first test, and the job fails that.
pub fn lock_awaiting_test(edit tx: Tx, meter: Meter) -> List<Pending> {
  claim if succeeds {
    any lock_pending(_, _, _) returned locked { locked == result }
  }

  lock_pending(edit tx, meter.site, access.readings_of(meter).where("test_before_id is not null"))
}

data Stored is Row { reading: Reading, test_before_id: Int?, counts_for: Int? }

fn lock_pending(edit tx: Tx, site: Tenant, rows: sql.Writable<Readings>) -> List<Pending> {
  // Every row that was locked is returned as it's stored, with the stored test that it names.
  claim if succeeds {
    any db.Tx.all<Stored>(_, _) returned stored {
      result.size == stored.size and every at in 0..stored.size {
        result[at].reading == stored[at].reading
          and result[at].before?.id == stored[at].test_before_id
          and result[at].counts_for == stored[at].counts_for
      }
    }
  }

  claim if succeeds {
    any db.Tx.all<Test>(_, _) returned stored {
      every pending in result {
        if pending.before is some(first) { stored.has(first) }
      }
    }
  }

  locked = tx.all<Stored>(
    "select * from {rows} where status = 'provisional' order by id for no key update"
  )
  ids = locked.filter_map(stored => stored.test_before_id)
  found = tx.all<Test>("select * from {access.tests_at(site)} where id = any({ids})")
  tests = Map.of(found, before => (before.id, before))
  locked.map(stored => Pending {
    reading: stored.reading,
    before: stored.test_before_id.map(id => tests.get(id) else panic("it has a foreign key")),
    counts_for: stored.counts_for,
  })
}

// What a verdict writes in a reading's row.
data Decision {
  id: Int,
  status: Status,
  reason: Reason? = none,
  test_after_id: Int? = none,
  decided_at: Moment,
}

pub fn settle(edit tx: Tx, site: Tenant, pending: Pending, after: Test?, now: Moment) {
  spec reading = pending.reading
  spec judged = verdict.judge(reading, pending.before, after, now)

  // What's saved is true of this reading and these tests.
  claim before save(_, at, saved) { at.id == site.id and is_true(saved, pending, after, now) }

  // A verdict is never left unsaved.
  claim if succeeds and judged is not :provisional { save called }

  // A reading is never marked failed without a mail to the supervisor being queued.
  claim if succeeds and judged is :failed(_) {
    alerts.queue_failed_reading(reading_id: reading.id) returned _
  }

  // Nor is the supervisor alarmed about any other.
  claim before alerts.queue_failed_reading(_, to, id) {
    to.id == site.id and id == reading.id and judged is :failed(_)
  }

  id = pending.reading.id
  decided = match verdict.judge(pending.reading, pending.before, after, now) {
    :provisional => return
    :accepted(test_after_id) => Decision { id, status: :accepted, test_after_id, decided_at: now }
    :failed(reason) => {
      alerts.queue_failed_reading(edit tx, site, id)
      test_after_id = if reason == :test_failed_after { after?.id } else { none }
      Decision { id, status: :failed, reason, test_after_id, decided_at: now }
    }
  }

  save(edit tx, site, decided)
}

// `tx.save` is slower than this over a meter's backlog of readings.
fn save(edit tx: Tx, site: Tenant, new: Decision) {
  tx.must_change("""
    update {access.readings_to_settle(site)}
    set status = {new.status}, reason = {new.reason}, test_after_id = {new.test_after_id},
      decided_at = {new.decided_at}, fails_at = null
    where id = {new.id}
    """)
}

// Whether the spec allows this row, given these tests. It doesn't ask `judge`.
spec fn is_true(saved: Decision, pending: Pending, after: Test?, now: Moment) -> Bool {
  reading = pending.reading
  has_begun = verdict.is_dead(reading) and verdict.is_proved_before(reading, pending.before)
  has_passed = verdict.is_proved_after(reading, after)
  has_failed = verdict.is_spoiled_after(reading, after)
  names_second = saved.status == :accepted or saved.reason == some(:test_failed_after)
  saved.id == reading.id
    and saved.decided_at == now
    and saved.test_after_id == (if names_second { after?.id } else { none })
    and match (saved.status, saved.reason) {
      (:accepted, none) => has_begun and has_passed
      (:failed, some(:voltage_present)) => not verdict.is_dead(reading)
      (:failed, some(:no_test_before)) => not verdict.has_test_before(reading, pending.before)
      (:failed, some(:test_failed_before)) => verdict.is_spoiled_before(reading, pending.before)
      (:failed, some(:no_test_after)) =>
        verdict.is_closed(reading, now) and not has_passed and not has_failed
      (:failed, some(:test_failed_after)) => has_failed
      else => false
    }
}

// Fails each reading whose window closes without both tests, until the server stops.
pub fn close_windows() { access.reading_deadlines().when_due_as_owner(close_window) }

// The second test would have settled the reading as it arrived, so there's none to look for.
fn close_window(site: Tenant, edit tx: Tx, id: Str) {
  // A reading is only judged as it was locked, and by the database's clock.
  claim before settle(_, _, pending, after, now) {
    after is none
      and (any lock_pending(_, _, _) returned locked { locked.has(pending) })
      and any db.Tx.one<Moment>(_, _) returned some(clock) { clock == now }
  }

  due = lock_pending(edit tx, site, access.readings_to_settle(site).where("id = {id}::int8"))
  now = entries.now(edit tx)
  for pending in due { settle(edit tx, site, pending, none, now) }
}
