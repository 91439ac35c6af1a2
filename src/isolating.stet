// Keeps each isolation's status, and logs each change of it.
import sql { Row }
import server/db { Tx }
import server/owned { Tenant }
import ./access
import ./circuit { Point, Status }
import ./entries { Entry }

// An entry in the log, which says that an isolation had this status from then on.
data Change is Row { entry: Entry, isolation_id: Int, status: Status }

pub fn log_opening(edit tx: Tx, site: Tenant, entry: Entry, isolation_id: Int) {
  tx.insert(access.changes_to_log(site), Change { entry, isolation_id, status: :unproved })
}

// Returns an isolation's points in the order given. The latest reading goes by the log's order,
// which holds even if the clock was set back.
pub fn find_points(edit tx: Tx, site: Tenant, id: Int) -> List<Point> {
  tx.all<Point>("""
    select point.name as conductor, latest.id as reading_id, latest.status
    from {access.isolations_at(site)}
    cross join unnest(isolation.points) with ordinality point (name, place)
    left join lateral (
      select reading.id, reading.status from {access.readings_at(site)}
      where counts_for = {id} and conductor = point.name order by -reading.id limit 1
    ) latest on true
    where isolation.id = {id} order by point.place
    """)
}
