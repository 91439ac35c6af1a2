// A plain model of a period's file, which it cuts from the whole log. isolation_model.tests runs
// this on the log of each of its shifts.
import time
import ./scenes { Job, columns_of }

data Logged { id: Text, taken_at: Moment, result: Text, point: Text, tests: List<Text> }

fn logged_in(file: Str) -> List<Logged> {
  columns_of(file, [
    "id", "taken_at", "result", "isolation_id", "conductor", "test_before_id", "test_after_id",
  ])
    .map(line => {
      [id, at, result, isolation_id, conductor, before, after] =
        line.split('|').list() else panic("there are seven")
      Logged {
        id,
        taken_at: time.parse(at) else panic("it isn't a time"),
        result,
        point: if isolation_id.is_empty() { "" } else { conductor },
        tests: [before, after],
      }
    })
}

// Returns the ids that rules 8 and 9 of NOTES.md put in a period's file.
fn modeled_period(log: [Logged], from: Moment?, to: Moment?) -> Set<Text> {
  var ids = Set<Text>()
  for at, entry in log {
    if from is some(start) and entry.taken_at < start { continue }
    if to is some(end) and entry.taken_at >= end { continue }
    ids.add(entry.id)
    if entry.result != "dead" { continue }
    for point in ["L1", "L2"] {
      reading = log[..at].last_where(earlier => earlier.point == point) else panic("it was read")
      expect reading.result == "accepted"
      ids.add(reading.id)
    }
  }

  for entry in log {
    if ids.has(entry.id) { ids.extend(entry.tests) }
  }

  ids
}

// Cuts the log at each change of status, and at the entry that's five rows on.
pub fn check_periods_against_model(job: Job) {
  whole = job.manager.get("{job.a.site}/log.csv").body
  (log, rows) = (logged_in(whole), columns_of(whole, scenes.all_columns))
  for at, entry in log {
    if not ["unproved", "dead", "live", "closed"].has(entry.result) { continue }
    later = log.get(at + 5).map(other => other.taken_at)
    periods: List<(Moment?, Moment?)> = [(none, entry.taken_at), (entry.taken_at, later)]
    for (from, to) in periods {
      if from == to { continue }
      ids = modeled_period(log, from, to)
      expect scenes.download_period(job.manager, job.a.site, from, to, scenes.all_columns)
        == rows.filter(row => ids.has(row.cut('|').0))
    }
  }
}
