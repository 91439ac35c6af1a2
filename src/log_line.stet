// One row of a downloaded file. Its fields are the file's columns, in order.
import csv
import sql { Row }
import ./values { Volts }
import ./verdict { Reason }

// Each kind of entry leaves the others' columns empty.
pub data Line is Row, csv.Csv {
  id: Int,
  taken_at: Moment,
  kind: Text,
  meter: Text?,
  measured_volts: Volts?,
  result: Text,
  source: Text?,
  nominal_volts: Volts?,
  tolerance_volts: Volts?,
  conductor: Text?,
  max_dead_volts: Volts?,
  window_minutes: Int?,
  test_before_id: Int?,
  test_after_id: Int?,
  reason: Reason?,
  decided_at: Moment?,
  supervisor_told_at: Moment?,
  supervisor_email: Text?,
  site_id: Text,
  site: Text,
  isolation_id: Int?,
  circuit: Text?,
  permit: Text?,
  points: Text?,
}

// Returns the line for a file whose last entry from this meter is `end_id`. A reading that a later
// test has accepted or spoiled is shown as it was before that test.
pub fn Line.as_of(take self, end_id: Int) -> Line {
  // No reading names a second test that's past the end of the file, and no other line changes.
  claim if result.test_after_id is some(id) { id <= end_id }
  claim if (@test_after_id else end_id) <= end_id { result == self }

  if (@test_after_id else end_id) <= end_id { return self }
  Line {
    ..self,
    result: "provisional",
    test_after_id: none,
    reason: none,
    decided_at: none,
    supervisor_told_at: none,
    supervisor_email: none,
  }
}
