// The rule for a whole circuit: whether its readings prove that every point of it is dead.
import json { Json }
import sql { Row }
import ./settling

pub type Status = unproved | dead | live | closed
pub Status is Json
pub Status is Row

// A conductor, and its latest reading that counts.
pub data Point is Row { conductor: Text, reading_id: Int?, status: settling.Status? }
pub Point is Json { writes_null = true }

// `has_voltage` says whether any reading that counts showed one, on a point or not.
pub data Evidence { points: List<Point>, has_voltage: Bool }

// Judges an isolation that isn't closed.
pub fn judge(evidence: Evidence) -> Status {
  claim (result == :dead) == proves_dead(evidence)
  claim (result == :live) == evidence.has_voltage
  claim result != :closed

  if evidence.has_voltage { return :live }
  if evidence.points.is_empty() { return :unproved }
  if evidence.points.all(point => point.is_proved()) { :dead } else { :unproved }
}

fn Point.is_proved(self) -> Bool { @status == some(:accepted) }

// ## The ticket's words, which share no code with the rule

pub spec fn proves_dead(evidence: Evidence) -> Bool {
  not evidence.has_voltage
    and evidence.points.size > 0
    and every point in evidence.points { point.status is some(:accepted) }
}
