// A meter's tests on a known live source. One that fails is evidence too, so it's recorded.
import error
import json { Json }
import sql { Row }
import server/db { Tx }
import server/http { Created }
import ./access { Meter, MeterKey, Tests }
import ./entries { Entry }
import ./isolating
import ./measured { Measured }
import ./retries { Fingerprint, Post }
import ./settling
import ./sources { Source }
import ./values { Volts }
import ./verdict
import ./voltage

pub fn add_routes(edit router: http.Router<Text>) {
  retries.add_route(edit router, "POST /sites/:site/proving-tests", post_test)
}

data NewTest is Json { source_id: Int, measured_volts: Measured }

data ProvingTest is Json, Row {
  id: Int,
  meter_id: Int,
  taken_at: Moment,
  source_id: Int,
  measured_volts: Volts,
  passed: Bool,
}

ProvingTest is retries.Logged {
  fn logged_at(self) -> Moment { @taken_at }
}

fn post_test(key: MeterKey, edit tx: Tx, post: Post, new: NewTest) -> Created<ProvingTest> {
  claim before add_test(_, _, added, on_source, _) {
    added == new and any find_source(_, _, id) returned some(found) {
      id == new.source_id and found == on_source
    }
  }

  // Nothing is logged for a retry, or under a key that the library refused.
  claim before add_test(_, _, _, _, saved) {
    any Post.find_first<ProvingTest, Tests>(_, _, _, sought) returned none { sought == saved }
  }

  meter = key.lock_meter(edit tx)
  source = find_source(edit tx, meter, new.source_id) else {
    post.refuse_reused_key()
    fail error.not_found()
  }

  fingerprint =
    post.test_fingerprint(new.source_id, new.measured_volts.as_test(source.nominal_volts))
  first = post.find_first<ProvingTest, Tests>(edit tx, access.tests_of(meter), fingerprint)
  Created(first else add_test(meter, edit tx, new, source, fingerprint))
}

data TestRow is Row { proving: ProvingTest, fingerprint: Fingerprint }

fn add_test(
  meter: Meter,
  edit tx: Tx,
  new: NewTest,
  source: Source,
  fingerprint: Fingerprint,
) -> ProvingTest {
  // The row has what this meter measured, and passes exactly if that's within the tolerance of the
  // source that it named.
  claim before db.Tx.insert<Tests, sql.OneOwner, TestRow>(_, _, inserted) {
    saved = inserted.proving
    (saved.meter_id, saved.source_id, saved.measured_volts)
        == (meter.id, new.source_id, new.measured_volts.as_test(source.nominal_volts))
      and (any entries.next(_) returned entry {
        (saved.id, saved.taken_at) == (entry.id, entry.taken_at)
      })
      and saved.passed
        == voltage.passes(saved.measured_volts, source.nominal_volts, source.tolerance_volts)
  }

  // The waiting readings are locked before the test is timed. Otherwise the job could fail one for
  // want of a test that the log then shows inside its window.
  claim before entries.next(_) {
    any settling.lock_awaiting_test(_, by) returned _ { by.id == meter.id }
  }

  // A reading is only judged as it was locked, and by the test that was saved.
  claim before settling.settle(_, _, pending, after, now) {
    (any settling.lock_awaiting_test(_, _) returned waiting { waiting.has(pending) })
      and any db.Tx.insert<Tests, sql.OneOwner, TestRow>(_, _, saved) returned _ {
        after is some(second)
          and is_saved_as(second, saved.proving)
          and now == saved.proving.taken_at
      }
  }

  // None of them is passed over.
  claim if succeeds {
    any settling.lock_awaiting_test(_, _) returned waiting {
      every pending in waiting { settling.settle(pending: pending) returned _ }
    }
  }

  // Each isolation that one of them counts for is locked, and then judged by all of the verdicts.
  claim before isolating.take_turn(_, _, ids) {
    any settling.lock_awaiting_test(_, _) returned waiting {
      every pending in waiting {
        if pending.counts_for is some(counted) { ids.has(counted) }
      }
    }
  }

  claim before settling.settle(_, _, _, _, _) { isolating.end_turn never called }
  claim if succeeds {
    any isolating.take_turn(_, _, _) returned taken { isolating.end_turn(turn: taken) returned _ }
  }

  if source.retired_at is not none {
    fail error.conflict("That source has been retired.", code: "source_retired")
  }

  measured_volts = new.measured_volts.as_test(source.nominal_volts)
  passed = voltage.passes(measured_volts, source.nominal_volts, source.tolerance_volts)

  waiting = settling.lock_awaiting_test(edit tx, meter)
  turn = isolating.take_turn(edit tx, meter.site, waiting.filter_map(pending => pending.counts_for))
  Entry { id, taken_at } = turn.entry
  added = ProvingTest {
    id,
    meter_id: meter.id,
    taken_at,
    source_id: new.source_id,
    measured_volts,
    passed,
  }

  tx.insert(access.tests_of(meter), TestRow { proving: added, fingerprint })
  after = verdict.Test { id, meter_id: meter.id, taken_at, passed }
  for at, pending in waiting {
    invariant every done in waiting[..at] { settling.settle(pending: done) returned _ }

    settling.settle(edit tx, meter.site, pending, after, taken_at)
  }

  isolating.end_turn(edit tx, meter.site, turn)
  added
}

fn find_source(edit tx: Tx, meter: Meter, id: Int) -> Source? {
  tx.find<Source>(access.sources_at(meter.site), id)
}

spec fn is_saved_as(judged: verdict.Test, saved: ProvingTest) -> Bool {
  (judged.id, judged.meter_id, judged.taken_at, judged.passed)
    == (saved.id, saved.meter_id, saved.taken_at, saved.passed)
}
