// The rule that this service exists for: whether a reading proves that a conductor was dead.
//
// Tests and readings take their ids from one sequence, so the ids order those with the same time.
import json { Json }
import sql { Row }
import ./values { Volts, WindowMinutes }
import ./voltage

pub data Test is Row { id: Int, meter_id: Int, taken_at: Moment, passed: Bool }

// The window and the limit are the site's, as they were when the reading was taken.
pub data Reading is Row {
  id: Int,
  meter_id: Int,
  taken_at: Moment,
  measured_volts: Volts,
  max_dead_volts: Volts,
  window_minutes: WindowMinutes,
}

pub type Reason =
  | voltage_present
  | no_test_before
  | test_failed_before
  | no_test_after
  | test_failed_after

pub Reason is Json
pub Reason is Row

pub type Verdict = provisional | accepted(test_after_id: Int) | failed(Reason)

// Judges a reading by its meter's nearest test on each side, whether that passed or failed.
pub fn judge(reading: Reading, before: Test?, after: Test?, now: Moment) -> Verdict {
  spec has_begun = is_dead(reading) and is_proved_before(reading, before)
  spec has_ended = is_proved_after(reading, after) or is_spoiled_after(reading, after)

  claim (result is :accepted(_)) == (has_begun and is_proved_after(reading, after))
  claim (result is :provisional) == (has_begun and not has_ended and not is_closed(reading, now))

  // The log names the right test, and the supervisor is given a true reason.
  claim if result is :accepted(id) { after is some(second) and second.id == id }
  claim (result == :failed(:voltage_present)) == not is_dead(reading)
  claim (result == :failed(:no_test_before))
    == (is_dead(reading) and not has_test_before(reading, before))
  claim (result == :failed(:test_failed_before))
    == (is_dead(reading) and is_spoiled_before(reading, before))
  claim (result == :failed(:no_test_after))
    == (has_begun and not has_ended and is_closed(reading, now))
  claim (result == :failed(:test_failed_after)) == (has_begun and is_spoiled_after(reading, after))

  if not voltage.shows_dead(reading.measured_volts, reading.max_dead_volts) {
    return :failed(:voltage_present)
  }

  first = before else return :failed(:no_test_before)
  if not reading.follows(first) { return :failed(:no_test_before) }
  if not first.passed { return :failed(:test_failed_before) }
  if after is some(second) and reading.precedes(second) {
    return if second.passed { :accepted(second.id) } else { :failed(:test_failed_after) }
  }

  if now - reading.taken_at <= reading.window() { :provisional } else { :failed(:no_test_after) }
}

// Whether the test counts as the one before this reading.
pub fn Reading.follows(self, first: Test) -> Bool {
  claim result == has_test_before(self, first)

  first.id < @id and @is_near(first, @taken_at - first.taken_at)
}

fn Reading.precedes(self, second: Test) -> Bool {
  @id < second.id and @is_near(second, second.taken_at - @taken_at)
}

// The gap is negative if the clock was set back. A pass then proves nothing, but a meter that
// failed is still faulty.
fn Reading.is_near(self, proving: Test, gap: Duration) -> Bool {
  proving.meter_id == @meter_id and gap <= @window() and (gap >= 0s or not proving.passed)
}

fn Reading.window(self) -> Duration { 1m * @window_minutes }

// The last moment at which the second test counts.
pub fn Reading.closes_at(self) -> Moment {
  claim every now: Moment {
    (now > result) == (now.micros() - @taken_at.micros() > window_micros(self))
  }

  @taken_at + @window()
}

// When the job is to fail the reading. A test at the window's last moment still counts.
pub fn Reading.fails_at(self) -> Moment {
  claim every now: Moment {
    if is_closed(self, now) { now >= result }
  }

  claim result >= @closes_at()

  @closes_at() + 1us
}

// ## What must never happen

// Once a reading has failed, no test that's taken from then on can get it accepted. If its second
// test failed, a later one isn't the nearest, and only the saved verdict keeps that from counting.
pub proof fn failure_is_final(
  reading: Reading,
  before: Test?,
  after: Test?,
  failed_at: Moment,
  late: Test,
  now: Moment,
) {
  require judge(reading, before, after, failed_at) is :failed(_) and late.taken_at >= failed_at
  require judge(reading, before, after, failed_at) != :failed(:test_failed_after)
  claim judge(reading, before, late, now) is not :accepted(_)
}

// A meter that failed its test proves nothing, whatever the clock said.
pub proof fn failed_test_proves_nothing(reading: Reading, failed: Test, other: Test?, now: Moment) {
  require not failed.passed
  claim judge(reading, failed, other, now) is :failed(_)
  claim judge(reading, other, failed, now) is not :accepted(_)
}

// Nor does it leave one of its meter's earlier readings waiting for a pass.
pub proof fn failed_test_leaves_none_waiting(reading: Reading, before: Test?, failed: Test) {
  require not failed.passed and failed.meter_id == reading.meter_id and failed.id > reading.id
  claim judge(reading, before, failed, failed.taken_at) is :failed(_)
}

// One test never stands for both, even if it has the same time as the reading.
pub proof fn one_test_is_never_enough(reading: Reading, only: Test, now: Moment) {
  claim judge(reading, only, only, now) is not :accepted(_)
}

// ## The spec's words, which share no code with the rule

spec fn window_micros(reading: Reading) -> Int { reading.window_minutes * 60_000_000 }

pub spec fn is_closed(reading: Reading, now: Moment) -> Bool {
  now.micros() - reading.taken_at.micros() > window_micros(reading)
}

pub spec fn is_dead(reading: Reading) -> Bool {
  max(reading.measured_volts.units, -reading.measured_volts.units) <= reading.max_dead_volts.units
}

pub spec fn is_proved_before(reading: Reading, found: Test?) -> Bool {
  found is some(first)
    and first.passed
    and first.meter_id == reading.meter_id
    and first.id < reading.id
    and 0 <= reading.taken_at.micros() - first.taken_at.micros() <= window_micros(reading)
}

pub spec fn is_proved_after(reading: Reading, found: Test?) -> Bool {
  found is some(second)
    and second.passed
    and second.meter_id == reading.meter_id
    and second.id > reading.id
    and 0 <= second.taken_at.micros() - reading.taken_at.micros() <= window_micros(reading)
}

pub spec fn is_spoiled_before(reading: Reading, found: Test?) -> Bool {
  found is some(first)
    and not first.passed
    and first.meter_id == reading.meter_id
    and first.id < reading.id
    and reading.taken_at.micros() - first.taken_at.micros() <= window_micros(reading)
}

pub spec fn is_spoiled_after(reading: Reading, found: Test?) -> Bool {
  found is some(second)
    and not second.passed
    and second.meter_id == reading.meter_id
    and second.id > reading.id
    and second.taken_at.micros() - reading.taken_at.micros() <= window_micros(reading)
}

pub spec fn has_test_before(reading: Reading, found: Test?) -> Bool {
  is_proved_before(reading, found) or is_spoiled_before(reading, found)
}
