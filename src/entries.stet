// A place in the log, for a proving test, a reading or a change of an isolation's status.
import sql { Row }
import server/db { Tx }
import server/row

pub data Entry is Row { id: Int, taken_at: Moment }

// Call this once the meter is locked, so that its entries are committed in the order of their ids.
// The time is the database's, which all copies of the server share. It isn't `now()`, which would
// be from before the wait for the lock.
pub fn next(edit tx: Tx) -> Entry {
  row.required(
    tx.execute_one<Entry>("select nextval('entry_id') as id, clock_timestamp() as taken_at")
  )
}

// The time that an entry would have.
pub fn now(edit tx: Tx) -> Moment { row.required(tx.one<Moment>("select clock_timestamp()")) }

// Write `order by {entries.newest_first} limit 1` for the latest entry of a meter, a point or an
// isolation. Their indexes are on `-id`, which no other index has. With `id desc`, Postgres may
// choose to go back through all of the site's entries instead.
pub const newest_first: Sql = "-id"
