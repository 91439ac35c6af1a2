// Keeps each isolation's status, and logs each change of it.
//
// Whatever could change a status locks the isolation first, and only then takes its place in the
// log. So the meters that share an isolation take turns, and each sees all that came before it.
import sql { Row }
import server/db { Tx }
import server/owned { Tenant }
import server/row
import ./access
import ./alerts
import ./circuit { Evidence, Point, Status }
import ./entries { Entry }

// An entry in the log, which says that an isolation had this status from then on.
data Change is Row { entry: Entry, isolation_id: Int, status: Status }

pub fn log_opening(edit tx: Tx, site: Tenant, entry: Entry, isolation_id: Int) {
  tx.insert(access.changes_to_log(site), Change { entry, isolation_id, status: :unproved })
}

// An isolation that isn't closed, and whose row this transaction has locked.
pub data Open is Row { id: Int, ends_at: Moment, status: Status }

// A place in the log, and the isolations that what's logged there can change.
pub data Turn { entry: Entry, open: List<Open> }

// Call this once the meter and its waiting readings are locked, since all posts have to take their
// locks in the same order.
pub fn take_turn(edit tx: Tx, site: Tenant, isolation_ids: [Int]) -> Turn {
  // No place is taken until the isolations are locked.
  claim before entries.next(_) {
    any lock_open(_, _, asked) returned _ { asked == isolation_ids }
  }

  claim if succeeds {
    any entries.next(_) returned entry { entry == result.entry }
  }

  // What's logged there is in time for each isolation that it can change.
  claim if succeeds {
    every isolation in result.open { result.entry.taken_at <= isolation.ends_at }
  }

  // None is closed here before its time.
  claim before run_out(_, _, isolation, id) {
    any entries.next(_) returned entry { entry.id == id and entry.taken_at > isolation.ends_at }
  }

  var open = lock_open(edit tx, site, isolation_ids)

  // One that has run out is closed here, if the job hasn't got to it. That takes the place, so its
  // row comes before whatever was too late for it.
  loop {
    entry = entries.next(edit tx)
    at = open.find_where(isolation => circuit.has_run_out(isolation.ends_at, entry.taken_at))
      else return Turn { entry, open }
    run_out(edit tx, site, open.remove(at), entry.id)
  }
}

fn lock_open(edit tx: Tx, site: Tenant, ids: [Int]) -> List<Open> {
  if ids.is_empty() { return [] }
  tx.all<Open>("""
    select id, ends_at, status from {access.isolations_to_change(site)}
    where id = any({ids}) and status <> 'closed' order by id for no key update
    """)
}

// Call this once the turn's reading or test is saved, with every verdict that it led to.
pub fn end_turn(edit tx: Tx, site: Tenant, turn: Turn) {
  claim if succeeds {
    every isolation in turn.open { rejudge(isolation: isolation) returned _ }
  }

  for isolation in turn.open { rejudge(edit tx, site, isolation, turn.entry.taken_at) }
}

fn rejudge(edit tx: Tx, site: Tenant, isolation: Open, now: Moment) {
  // Only a change is logged, and it's true of what was found for this isolation.
  claim before save(_, _, change) {
    change.isolation_id == isolation.id
      and change.status != isolation.status
      and any find_evidence(_, _, id) returned evidence {
        id == isolation.id and circuit.is_true(change.status, evidence)
      }
  }

  // A status that's no longer true is never left.
  claim if succeeds {
    any find_evidence(_, _, id) returned evidence {
      id == isolation.id and (circuit.is_true(isolation.status, evidence) or save called)
    }
  }

  status = circuit.judge(find_evidence(edit tx, site, isolation.id))
  if status == isolation.status { return }
  entry = Entry { id: entries.next(edit tx).id, taken_at: now }
  save(edit tx, site, Change { entry, isolation_id: isolation.id, status })
}

// A manager's closing. It does nothing to one that's closed already.
pub fn close(edit tx: Tx, site: Tenant, id: Int) {
  claim before save(_, _, change) { change.status == :closed }

  turn = take_turn(edit tx, site, [id])
  for isolation in turn.open {
    save(edit tx, site, Change { entry: turn.entry, isolation_id: isolation.id, status: :closed })
  }
}

// Closes each isolation whose time runs out, until the server stops.
pub fn close_on_time() { access.isolation_deadlines().when_due_as_owner(close_if_due) }

fn close_if_due(site: Tenant, edit tx: Tx, key: Str) {
  claim before run_out(_, _, isolation, id) {
    any entries.next(_) returned entry { entry.id == id and entry.taken_at > isolation.ends_at }
  }

  for isolation in lock_open(edit tx, site, [key.to_int() else panic("an id is a number")]) {
    entry = entries.next(edit tx)
    if circuit.has_run_out(isolation.ends_at, entry.taken_at) {
      run_out(edit tx, site, isolation, entry.id)
    }
  }
}

fn run_out(edit tx: Tx, site: Tenant, isolation: Open, entry_id: Int) {
  claim before save(_, _, change) {
    (change.isolation_id, change.entry.taken_at) == (isolation.id, isolation.ends_at)
      and change.status == :closed
  }

  claim if succeeds { save called }

  // The supervisor is told exactly if it was unproved, and of just the points that were.
  claim if succeeds {
    (alerts.queue_lapse called) == (isolation.status == :unproved)
  }

  claim before alerts.queue_lapse(_, to, lapse) {
    to.id == site.id
      and lapse.isolation_id == isolation.id
      and any find_points(_, _, id) returned points {
        id == isolation.id and lapse.unproved == circuit.unproved(points)
      }
  }

  if isolation.status == :unproved {
    unproved = circuit.unproved(find_points(edit tx, site, isolation.id))
    alerts.queue_lapse(edit tx, site, alerts.Lapse { isolation_id: isolation.id, unproved })
  }

  entry = Entry { id: entry_id, taken_at: isolation.ends_at }
  save(edit tx, site, Change { entry, isolation_id: isolation.id, status: :closed })
}

fn save(edit tx: Tx, site: Tenant, change: Change) {
  tx.insert(access.changes_to_log(site), change)
  tx.must_change("""
    update {access.isolations_to_change(site)}
    set status = {change.status}, due_at = case when {change.status != :closed} then due_at end
    where id = {change.isolation_id}
    """)
}

fn find_evidence(edit tx: Tx, site: Tenant, id: Int) -> Evidence {
  has_voltage = row.required(tx.one<Bool>("""
    select exists (
      select 1 from {access.readings_at(site)} where counts_for = {id} and reason = 'voltage_present')
    """))
  Evidence { points: find_points(edit tx, site, id), has_voltage }
}

// Returns an isolation's points in the order given. The latest reading goes by the log's order,
// which holds even if the clock was set back.
pub fn find_points(edit tx: Tx, site: Tenant, id: Int) -> List<Point> {
  tx.all<Point>("""
    select point.name as conductor, latest.id as reading_id, latest.status
    from {access.isolations_at(site)}
    cross join unnest(isolation.points) with ordinality point (name, place)
    left join lateral (
      select reading.id, reading.status from {access.readings_at(site)}
      where counts_for = {id} and conductor = point.name order by {entries.newest_first} limit 1
    ) latest on true
    where isolation.id = {id} order by point.place
    """)
}
