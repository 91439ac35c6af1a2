// The routes for absence-of-voltage readings.
import error
import json { Json }
import sql { Row }
import server/db { Page, Tx }
import server/http { Created }
import server/row
import server/row_ids { Id }
import server/verbs { Verbs }
import ./access { Meter, Readings, Viewer }
import ./entries
import ./settling { Status }
import ./sites { Site }
import ./values { Name, Paging, Volts }
import ./verdict { Reading, Reason, Test }

pub fn add_routes(edit router: http.Router<Text>) {
  router.with(access.for_meters, group => {
    group.change("POST /sites/:site/readings", add_reading, key: :required)
  })

  router.with(access.for_viewers, group => {
    group.query("GET /sites/:site/readings", list_readings)
    group.query("GET /sites/:site/readings/:id", show_reading)
  })
}

data NewReading is Json { conductor: Name, measured_volts: Volts }

data ShownReading is Row {
  id: Id<Readings>,
  meter_id: Int,
  taken_at: Moment,
  conductor: Text,
  measured_volts: Volts,
  closes_at: Moment,
  status: Status,
  reason: Reason?,
  test_before_id: Int?,
  test_after_id: Int?,
  decided_at: Moment?,
  told_at: Moment?,  // when the relay took the supervisor's mail
}

ShownReading is Json { writes_null = true }

fn add_reading(meter: Meter, edit tx: Tx, new: NewReading) -> Created<ShownReading> {
  site = row.required(tx.one<Site>("select * from {access.site_of(meter.site)}"))
  entry = entries.next(edit tx)
  reading = Reading {
    id: entry.id,
    meter_id: meter.id,
    taken_at: entry.taken_at,
    measured_volts: new.measured_volts,
    max_dead_volts: site.max_dead_volts,
    window_minutes: site.window_minutes,
  }

  before = find_test_before(edit tx, meter, reading)
  fails_at = reading.fails_at()
  tx.execute("""
    insert into {access.readings_of(meter)} (
      id, meter_id, taken_at, conductor, measured_volts, max_dead_volts, window_minutes, closes_at,
      fails_at, test_before_id)
    values (
      {reading.id}, {meter.id}, {reading.taken_at}, {new.conductor}, {reading.measured_volts},
      {reading.max_dead_volts}, {reading.window_minutes}, {reading.closes_at()},
      {fails_at}, {before?.id})
    """)
  pending = settling.Pending { reading, before, fails_at }
  settling.settle(edit tx, meter.site, pending, none, entry.taken_at)
  Created(row.required(tx.find<ShownReading>(access.readings_of(meter), reading.id)))
}

// If the meter's latest passing test is too old, so are all of the others.
fn find_test_before(edit tx: Tx, meter: Meter, reading: Reading) -> Test? {
  latest = try tx.one<Test>("""
    select * from {access.tests_of(meter)} where passed and taken_at <= {reading.taken_at}
    order by taken_at desc, id desc limit 1
    """)
  if reading.follows(latest) { latest } else { none }
}

fn show_reading(viewer: Viewer, edit tx: Tx, id: Int) -> ShownReading {
  error.found(tx.find<ShownReading>(access.readings_at(viewer.site), id))
}

data Filter is http.Query { status: Status? = none }

fn list_readings(
  viewer: Viewer,
  edit tx: Tx,
  filter: Filter,
  paging: Paging,
) -> Page<ShownReading> {
  var rows = access.readings_at(viewer.site)
  if filter.status is some(status) { rows = rows.where("status = {status}") }
  tx.page<ShownReading>(rows, "id desc", paging.page())
}
