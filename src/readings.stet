// The routes for absence-of-voltage readings.
import error
import json { Json }
import sql { Row }
import server/db { Page, Tx }
import server/http { Created }
import server/row
import server/row_ids { Id }
import server/verbs { Verbs }
import ./access { Meter, MeterKey, Readings, Viewer }
import ./entries
import ./isolating
import ./measured { Measured }
import ./retries { Fingerprint, Post }
import ./settling { Status }
import ./sites { Site }
import ./values { Name, Paging, Volts }
import ./verdict { Reading, Reason, Test }

pub fn add_routes(edit router: http.Router<Text>) {
  retries.add_route(edit router, "POST /sites/:site/readings", post_reading)
  router.with(access.for_viewers, group => {
    group.query("GET /sites/:site/readings", list_readings)
    group.query("GET /sites/:site/readings/:id", show_reading)
  })
}

data NewReading is Json { conductor: Name, measured_volts: Measured, isolation_id: Int? }

data ShownReading is Row {
  id: Id<Readings>,
  meter_id: Int,
  taken_at: Moment,
  conductor: Text,
  measured_volts: Volts,
  isolation_id: Int?,
  closes_at: Moment,
  status: Status,
  reason: Reason?,
  test_before_id: Int?,
  test_after_id: Int?,
  decided_at: Moment?,
  told_at: Moment?,  // when the relay took the supervisor's mail
}

ShownReading is Json { writes_null = true }

ShownReading is retries.Logged {
  fn logged_at(self) -> Moment { @taken_at }
}

fn post_reading(key: MeterKey, edit tx: Tx, post: Post, new: NewReading) -> Created<ShownReading> {
  claim before add_reading(_, _, added, _) { added == new }

  // Nothing is logged for a retry, or under a key that the library refused.
  claim before add_reading(_, _, _, saved) {
    any Post.find_first<ShownReading, Readings>(_, _, _, sought) returned none { sought == saved }
  }

  meter = key.lock_meter(edit tx)
  fingerprint =
    post.reading_fingerprint(new.conductor, new.measured_volts.as_reading(), new.isolation_id)
  first = post.find_first<ShownReading, Readings>(edit tx, access.readings_of(meter), fingerprint)
  Created(first else add_reading(meter, edit tx, new, fingerprint))
}

// A reading's row begins as provisional.
data FirstRow is Row {
  reading: Reading,
  conductor: Text,
  isolation_id: Int?,
  counts_for: Int?,
  closes_at: Moment,
  fails_at: Moment,
  test_before_id: Int?,
  fingerprint: Fingerprint,
  heeds_failed_tests: Bool,  // so the database won't accept it with one between its two passes
}

fn add_reading(
  meter: Meter,
  edit tx: Tx,
  new: NewReading,
  fingerprint: Fingerprint,
) -> ShownReading {
  // The row has what this meter measured, and its site's own limit and window.
  claim before db.Tx.insert<Readings, sql.OneOwner, FirstRow>(_, _, saved) {
    saved.reading.meter_id == meter.id
      and saved.reading.measured_volts == new.measured_volts.as_reading()
      and saved.conductor == new.conductor
      and saved.isolation_id == new.isolation_id
      and saved.closes_at == saved.reading.closes_at()
      and saved.fails_at == saved.reading.fails_at()
  }

  claim before db.Tx.insert<Readings, sql.OneOwner, FirstRow>(_, _, saved) {
    any db.Tx.one<Site>(_, _) returned some(site) {
      saved.reading.max_dead_volts == site.max_dead_volts
        and saved.reading.window_minutes == site.window_minutes
    }
  }

  claim before db.Tx.insert<Readings, sql.OneOwner, FirstRow>(_, _, saved) {
    any entries.next(_) returned entry {
      (saved.reading.id, saved.reading.taken_at) == (entry.id, entry.taken_at)
    }
  }

  // It's judged as it was saved, and by the stored test that it names.
  claim before settling.settle(_, _, pending, after, now) {
    after is none
      and now == pending.reading.taken_at
      and (any find_test_before(_, _, asked) returned found {
        (asked, found) == (pending.reading, pending.before)
      })
      and any db.Tx.insert<Readings, sql.OneOwner, FirstRow>(_, _, saved) returned _ {
        saved.reading == pending.reading and saved.test_before_id == pending.before?.id
      }
  }

  // So one that can never be accepted doesn't wait for its window to close.
  claim if succeeds { settling.settle returned _ }

  // It counts for the isolation that it names if that was found open, which is then judged again.
  claim before isolating.take_turn(_, _, ids) {
    if new.isolation_id is some(id) { ids == [id] } else { ids.is_empty() }
  }

  claim before db.Tx.insert<Readings, sql.OneOwner, FirstRow>(_, _, saved) {
    any isolating.take_turn(_, _, _) returned taken { saved.counts_for == taken.open.first()?.id }
  }

  claim before isolating.end_turn(_, _, _) { settling.settle returned _ }
  claim if succeeds {
    any isolating.take_turn(_, _, _) returned taken { isolating.end_turn(turn: taken) returned _ }
  }

  if new.isolation_id is some(id) { check_isolation_exists(edit tx, meter, id) }
  site = sites.find(edit tx, meter.site)
  named: List<Int> = if new.isolation_id is some(id) { [id] } else { [] }
  turn = isolating.take_turn(edit tx, meter.site, named)
  (entry, counts_for) = (turn.entry, turn.open.first()?.id)
  reading = Reading {
    id: entry.id,
    meter_id: meter.id,
    taken_at: entry.taken_at,
    measured_volts: new.measured_volts.as_reading(),
    max_dead_volts: site.max_dead_volts,
    window_minutes: site.window_minutes,
  }

  before = find_test_before(edit tx, meter, reading)
  tx.insert(access.readings_of(meter), FirstRow {
    reading,
    conductor: new.conductor,
    isolation_id: new.isolation_id,
    counts_for,
    closes_at: reading.closes_at(),
    fails_at: reading.fails_at(),
    test_before_id: before?.id,
    fingerprint,
    heeds_failed_tests: true,
  })

  pending = settling.Pending { reading, before, counts_for }
  settling.settle(edit tx, meter.site, pending, none, entry.taken_at)
  isolating.end_turn(edit tx, meter.site, turn)
  row.required(tx.find<ShownReading>(access.readings_of(meter), reading.id))
}

// Fails with 404 unless the site has this isolation.
fn check_isolation_exists(edit tx: Tx, meter: Meter, id: Int) {
  _ = error.found(tx.one<Int>("select id from {access.isolations_at(meter.site)} where id = {id}"))
}

// The meter's latest test goes by the log's order, which holds even if the clock was set back. If
// that's too old, so are all of the others.
fn find_test_before(edit tx: Tx, meter: Meter, reading: Reading) -> Test? {
  claim if succeeds {
    any db.Tx.one<Test>(_, _) returned stored {
      result == if verdict.has_test_before(reading, stored) { stored } else { none }
    }
  }

  latest = try tx.one<Test>("""
    select * from {access.tests_of(meter)} where not passed or taken_at <= {reading.taken_at}
    order by {entries.newest_first} limit 1
    """)
  if reading.follows(latest) { latest } else { none }
}

fn show_reading(viewer: Viewer, edit tx: Tx, id: Int) -> ShownReading {
  error.found(tx.find<ShownReading>(access.readings_at(viewer.site), id))
}

data Filter is http.Query { status: Status? = none }

fn list_readings(
  viewer: Viewer,
  edit tx: Tx,
  filter: Filter,
  paging: Paging,
) -> Page<ShownReading> {
  var rows = access.readings_at(viewer.site)
  if filter.status is some(status) { rows = rows.where("status = {status}") }
  tx.page<ShownReading>(rows, "id desc", paging.page())
}
