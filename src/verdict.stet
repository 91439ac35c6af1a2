// The rule that this service exists for: whether a reading proves that a conductor was dead.
//
// Tests and readings take their ids from one sequence, so the ids order those with the same time.
import json { Json }
import sql { Row }
import ./values { Volts, WindowMinutes }
import ./voltage

pub data Test is Row { id: Int, meter_id: Int, taken_at: Moment, passed: Bool }

// The window and the limit are the site's, as they were when the reading was taken.
pub data Reading is Row {
  id: Int,
  meter_id: Int,
  taken_at: Moment,
  measured_volts: Volts,
  max_dead_volts: Volts,
  window_minutes: WindowMinutes,
}

pub type Reason = voltage_present | no_test_before | no_test_after
pub Reason is Json
pub Reason is Row

pub type Verdict = provisional | accepted(test_after_id: Int) | failed(Reason)

// Judges a reading by the best test that was found on each side of it.
pub fn judge(reading: Reading, before: Test?, after: Test?, now: Moment) -> Verdict {
  spec is_bracketed = is_proved_before(reading, before) and is_proved_after(reading, after)

  claim (result is :accepted(_)) == (is_dead(reading) and is_bracketed)
  claim (result is :provisional)
    == (is_dead(reading)
      and is_proved_before(reading, before)
      and not is_bracketed
      and not is_closed(reading, now))

  // The log names the right test, and the supervisor is given a true reason.
  claim if result is :accepted(id) { after is some(second) and second.id == id }
  claim (result == :failed(:voltage_present)) == not is_dead(reading)
  claim if result == :failed(:no_test_before) { not is_proved_before(reading, before) }
  claim if result == :failed(:no_test_after) { not is_proved_after(reading, after) }

  if not voltage.shows_dead(reading.measured_volts, reading.max_dead_volts) {
    return :failed(:voltage_present)
  }

  if not (before is some(first) and reading.follows(first)) { return :failed(:no_test_before) }
  if after is some(second) and reading.precedes(second) { return :accepted(second.id) }
  if now - reading.taken_at <= reading.window() { :provisional } else { :failed(:no_test_after) }
}

// Whether the test counts as the one before this reading.
pub fn Reading.follows(self, first: Test) -> Bool {
  claim result == is_proved_before(self, first)

  @is_vouched_for_by(first) and first.id < @id and 0s <= @taken_at - first.taken_at <= @window()
}

fn Reading.precedes(self, second: Test) -> Bool {
  @is_vouched_for_by(second) and @id < second.id and 0s <= second.taken_at - @taken_at <= @window()
}

fn Reading.is_vouched_for_by(self, proving: Test) -> Bool {
  proving.passed and proving.meter_id == @meter_id
}

fn Reading.window(self) -> Duration { 1m * @window_minutes }

// The last moment at which the second test counts.
pub fn Reading.closes_at(self) -> Moment {
  claim every now: Moment {
    (now > result) == (now.micros() - @taken_at.micros() > window_micros(self))
  }

  @taken_at + @window()
}

// When the job is to fail the reading. A test at the window's last moment still counts.
pub fn Reading.fails_at(self) -> Moment {
  claim every now: Moment {
    if is_closed(self, now) { now >= result }
  }

  claim result >= @closes_at()

  @closes_at() + 1us
}

// ## What must never happen

// Once a reading has failed, no test that's taken from then on can get it accepted.
pub proof fn failure_is_final(
  reading: Reading,
  before: Test?,
  after: Test?,
  failed_at: Moment,
  late: Test,
  now: Moment,
) {
  require judge(reading, before, after, failed_at) is :failed(_) and late.taken_at >= failed_at
  claim judge(reading, before, late, now) is not :accepted(_)
}

// One test never stands for both, even if it has the same time as the reading.
pub proof fn one_test_is_never_enough(reading: Reading, only: Test, now: Moment) {
  claim judge(reading, only, only, now) is not :accepted(_)
}

// ## The spec's words, which share no code with the rule

spec fn window_micros(reading: Reading) -> Int { reading.window_minutes * 60_000_000 }

pub spec fn is_closed(reading: Reading, now: Moment) -> Bool {
  now.micros() - reading.taken_at.micros() > window_micros(reading)
}

pub spec fn is_dead(reading: Reading) -> Bool {
  max(reading.measured_volts.units, -reading.measured_volts.units) <= reading.max_dead_volts.units
}

pub spec fn is_proved_before(reading: Reading, found: Test?) -> Bool {
  found is some(first)
    and first.passed
    and first.meter_id == reading.meter_id
    and first.id < reading.id
    and 0 <= reading.taken_at.micros() - first.taken_at.micros() <= window_micros(reading)
}

pub spec fn is_proved_after(reading: Reading, found: Test?) -> Bool {
  found is some(second)
    and second.passed
    and second.meter_id == reading.meter_id
    and second.id > reading.id
    and 0 <= second.taken_at.micros() - reading.taken_at.micros() <= window_micros(reading)
}
