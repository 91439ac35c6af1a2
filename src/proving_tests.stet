// A meter's tests on a known live source. One that fails is evidence too, so it's recorded.
import error
import json { Json }
import sql { Row }
import server/db { Tx }
import server/http { Created }
import server/row
import server/verbs { Verbs }
import ./access { Meter }
import ./entries
import ./settling
import ./sources { Source }
import ./values { Volts }
import ./verdict
import ./voltage

pub fn add_routes(edit router: http.Router<Text>) {
  // Without an idempotency key, a first test that was sent again could pass for the second.
  router.with(access.for_meters, group => {
    group.change("POST /sites/:site/proving-tests", add_test, key: :required)
  })
}

data NewTest is Json { source_id: Int, measured_volts: Volts }

data ProvingTest is Json, Row {
  id: Int,
  meter_id: Int,
  taken_at: Moment,
  source_id: Int,
  measured_volts: Volts,
  passed: Bool,
}

fn add_test(meter: Meter, edit tx: Tx, new: NewTest) -> Created<ProvingTest> {
  source = error.found(tx.find<Source>(access.sources_at(meter.site), new.source_id))
  if source.retired_at is not none {
    fail error.conflict("That source has been retired.", code: "source_retired")
  }

  passed = voltage.passes(new.measured_volts, source.nominal_volts, source.tolerance_volts)

  // These are locked before the test is timed. Otherwise one could be failed for want of a test
  // that the log then shows inside its window.
  waiting = settling.lock_awaiting_test(edit tx, meter)
  entry = entries.next(edit tx)
  added = row.required(tx.execute_one<ProvingTest>("""
    insert into {access.tests_of(meter)} (id, meter_id, taken_at, source_id, measured_volts, passed)
    values ({entry.id}, {meter.id}, {entry.taken_at}, {source.id}, {new.measured_volts}, {passed})
    returning *
    """))

  after = verdict.Test { id: entry.id, meter_id: meter.id, taken_at: entry.taken_at, passed }
  for pending in waiting {
    settling.settle(edit tx, meter.site, pending, after, entry.taken_at)
  }

  Created(added)
}
