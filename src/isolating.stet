// Keeps each isolation's status, and logs each change of it.
import sql { Row }
import server/db { Tx }
import server/owned { Tenant }
import ./access
import ./circuit { Status }
import ./entries { Entry }

// An entry in the log, which says that an isolation had this status from then on.
data Change is Row { entry: Entry, isolation_id: Int, status: Status }

pub fn log_opening(edit tx: Tx, site: Tenant, entry: Entry, isolation_id: Int) {
  tx.insert(access.changes_to_log(site), Change { entry, isolation_id, status: :unproved })
}
