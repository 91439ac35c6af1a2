// Keeps each isolation's status, and logs each change of it.
//
// Whatever could change a status locks the isolation first, and only then takes its place in the
// log. So the meters that share an isolation take turns, and each sees all that came before it.
import sql { Row }
import server/db { Tx }
import server/owned { Tenant }
import server/row
import ./access
import ./circuit { Evidence, Point, Status }
import ./entries { Entry }

// An entry in the log, which says that an isolation had this status from then on.
data Change is Row { entry: Entry, isolation_id: Int, status: Status }

pub fn log_opening(edit tx: Tx, site: Tenant, entry: Entry, isolation_id: Int) {
  tx.insert(access.changes_to_log(site), Change { entry, isolation_id, status: :unproved })
}

// An isolation that isn't closed, and whose row this transaction has locked.
pub data Open is Row { id: Int, status: Status }

// A place in the log, and the isolations that what's logged there can change.
pub data Turn { entry: Entry, open: List<Open> }

// Call this once the meter and its waiting readings are locked, since all posts have to take their
// locks in the same order.
pub fn take_turn(edit tx: Tx, site: Tenant, isolation_ids: [Int]) -> Turn {
  open = lock_open(edit tx, site, isolation_ids)
  Turn { entry: entries.next(edit tx), open }
}

fn lock_open(edit tx: Tx, site: Tenant, ids: [Int]) -> List<Open> {
  if ids.is_empty() { return [] }
  tx.all<Open>("""
    select id, status from {access.isolations_to_change(site)}
    where id = any({ids}) and status <> 'closed' order by id for no key update
    """)
}

// Call this once the turn's reading or test is saved, with every verdict that it led to.
pub fn end_turn(edit tx: Tx, site: Tenant, turn: Turn) {
  for isolation in turn.open { rejudge(edit tx, site, isolation, turn.entry.taken_at) }
}

fn rejudge(edit tx: Tx, site: Tenant, isolation: Open, now: Moment) {
  status = circuit.judge(find_evidence(edit tx, site, isolation.id))
  if status == isolation.status { return }
  entry = Entry { id: entries.next(edit tx).id, taken_at: now }
  save(edit tx, site, Change { entry, isolation_id: isolation.id, status })
}

fn save(edit tx: Tx, site: Tenant, change: Change) {
  tx.insert(access.changes_to_log(site), change)
  tx.must_change("""
    update {access.isolations_to_change(site)} set status = {change.status}
    where id = {change.isolation_id}
    """)
}

fn find_evidence(edit tx: Tx, site: Tenant, id: Int) -> Evidence {
  has_voltage = row.required(tx.one<Bool>("""
    select exists (
      select 1 from {access.readings_at(site)} where counts_for = {id} and reason = 'voltage_present')
    """))
  Evidence { points: find_points(edit tx, site, id), has_voltage }
}

// Returns an isolation's points in the order given. The latest reading goes by the log's order,
// which holds even if the clock was set back.
pub fn find_points(edit tx: Tx, site: Tenant, id: Int) -> List<Point> {
  tx.all<Point>("""
    select point.name as conductor, latest.id as reading_id, latest.status
    from {access.isolations_at(site)}
    cross join unnest(isolation.points) with ordinality point (name, place)
    left join lateral (
      select reading.id, reading.status from {access.readings_at(site)}
      where counts_for = {id} and conductor = point.name order by -reading.id limit 1
    ) latest on true
    where isolation.id = {id} order by point.place
    """)
}
