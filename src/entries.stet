// A place in the log, for a proving test, a reading or a change of an isolation's status. Each
// measurement gets just one.
import error
import sha256
import sql { Row }
import server/db { Tx }
import server/http
import server/row

pub data Entry is Row { id: Int, taken_at: Moment }

// Call this once the meter is locked, so that its entries are committed in the order of their ids.
// The time is the database's, which all copies of the server share. It isn't `now()`, which would
// be from before the wait for the lock.
pub fn next(edit tx: Tx) -> Entry {
  row.required(
    tx.execute_one<Entry>("select nextval('entry_id') as id, clock_timestamp() as taken_at")
  )
}

// The time that an entry would have.
pub fn now(edit tx: Tx) -> Moment { row.required(tx.one<Moment>("select clock_timestamp()")) }

// ## Retries
// A first test that was logged again could pass for the second. The library answers most retries
// itself, but only those with the same bytes, and it forgets them after a day, or when the meter's
// key is revoked. So an entry's row also has a fingerprint of its post, which is unique among its
// meter's.

pub data Sent is http.Header { idempotency_key: Text }

pub type Fingerprint = List<u8>

// This is saved, so a route must never change how it words `measurement`.
pub fn Sent.fingerprint(self, measurement: Str) -> Fingerprint {
  copy sha256.sha256("{@idempotency_key}\n{measurement}")[..]
}

// A meter that has started its keys again mustn't take an old entry for what it has just measured.
pub fn refuse_late_retry(first_taken_at: Moment) {
  if Clock.now() - first_taken_at > 24h {
    fail error.conflict("That was logged over a day ago, with this key.", code: "already_done")
  }
}
