// The rule for a whole circuit: whether its readings prove that every point of it is dead.
import json { Json }
import sql { Row }
import ./settling

pub type Status = unproved | dead | live | closed
pub Status is Json
pub Status is Row

// A conductor, and its latest reading that counts.
pub data Point is Row { conductor: Text, reading_id: Int?, status: settling.Status? }
pub Point is Json { writes_null = true }

// `has_voltage` says whether any reading that counts showed one, on a point or not.
pub data Evidence { points: List<Point>, has_voltage: Bool }

// Judges an isolation that isn't closed.
pub fn judge(evidence: Evidence) -> Status {
  claim is_true(result, evidence)

  if evidence.has_voltage { return :live }
  if evidence.points.is_empty() { return :unproved }
  if evidence.points.all(point => point.is_proved()) { :dead } else { :unproved }
}

// Returns the names of the points that keep it from being dead.
pub fn unproved(points: [Point]) -> List<Text> {
  claim result
    == points.filter(point => point.status is not some(:accepted)).map(point => point.conductor)

  points.filter(point => not point.is_proved()).map(point => point.conductor)
}

fn Point.is_proved(self) -> Bool { @status == some(:accepted) }

// What's timed at `ends_at` itself is still in time.
pub fn has_run_out(ends_at: Moment, now: Moment) -> Bool {
  claim result == (now.micros() > ends_at.micros())

  now > ends_at
}

// When the job is to close the isolation.
pub fn due_at(ends_at: Moment) -> Moment {
  claim every now: Moment {
    if has_run_out(ends_at, now) { now >= result }
  }

  claim result >= ends_at

  ends_at + 1us
}

// The status to show for one that's saved with this status. It doesn't wait for the job.
pub fn Status.as_of(self, ends_at: Moment, now: Moment) -> Status {
  claim (result == :closed) == (self == :closed or now.micros() > ends_at.micros())
  claim result == :closed or result == self

  if has_run_out(ends_at, now) { :closed } else { self }
}

// ## What must never happen

// Nobody is told that a circuit is dead while any point of it may not be, or once its time is up.
pub proof fn dead_is_safe_to_touch(evidence: Evidence, ends_at: Moment, now: Moment) {
  require judge(evidence).as_of(ends_at, now) == :dead
  claim now <= ends_at and not evidence.has_voltage and evidence.points.size > 0
  claim not any point in evidence.points { point.status is none | some(:provisional | :failed) }
}

// ## The statuses as README.md words them, which share no code with `judge`

// Whether an isolation that isn't closed has this status.
pub spec fn is_true(status: Status, evidence: Evidence) -> Bool {
  match status {
    :closed => false
    :live => evidence.has_voltage
    :dead => proves_dead(evidence)
    :unproved => not evidence.has_voltage and not proves_dead(evidence)
  }
}

spec fn proves_dead(evidence: Evidence) -> Bool {
  not evidence.has_voltage
    and evidence.points.size > 0
    and every point in evidence.points { point.status is some(:accepted) }
}
