// The kind of route that a meter posts to, and how it knows a retry. A retry must never be logged
// again, since a first test could then pass for the second.
//
// Two things know one:
// - The library stores the reply for each idempotency key, and sends it again for the same bytes.
//   But it forgets that after a day, or when the meter's key is revoked, and it refuses a retry
//   whose JSON is written differently, as `key_reused`.
// - So an entry's row also has a fingerprint of its idempotency key and its measurement, which is
//   unique among its meter's. A handler looks for that before it logs anything.
//
// When the library refuses a key, the handler is run all the same, but only to look for that
// fingerprint. If it isn't there, the post is a different measurement, and the refusal stands.
import error
import sha256
import sql { Row }
import type_parts
import server/db { Tx }
import server/http { Input, SignedIn }
import server/marks
import server/repeats
import server/row_ids
import server/verbs { Caller }
import ./access { InSite, MeterKey }
import ./values { Name, Volts }

// `key_reused` is the library's refusal, if it gave one.
pub type Post { idempotency_key: Text, key_reused: error.Error? }

// ## Fingerprints
// These are saved, so their words must never change. Each voltage is as it would be logged.

pub type Fingerprint = List<u8>

pub fn Post.test_fingerprint(self, source_id: Int, volts: Volts) -> Fingerprint {
  @fingerprint("{source_id} {volts}")
}

// No name has a line break, so a conductor's can't pass for an isolation.
pub fn Post.reading_fingerprint(
  self,
  conductor: Name,
  volts: Volts,
  isolation_id: Int?,
) -> Fingerprint {
  words = "{conductor} {volts}"
  @fingerprint(if isolation_id is some(id) { "{words}\n{id}" } else { words })
}

fn Post.fingerprint(self, measurement: Str) -> Fingerprint {
  copy sha256.sha256("{@idempotency_key}\n{measurement}")[..]
}

// ## Finding the first entry

// A test or a reading, as a reply shows it.
pub trait Logged { logged_at(self) -> Moment }

// Returns the entry that this post is a retry of, or none if the post is new and may be logged.
pub fn Post.find_first<R: Row + Logged + Owned, T: sql.Named>(
  self,
  edit tx: Tx,
  meters_entries: sql.Writable<T>,
  fingerprint: Fingerprint,
) -> R? {
  // A post whose key the library refused is never taken for a new one.
  claim if succeeds and result is none { @key_reused is none }

  first = tx.one<R>("select * from {meters_entries} where fingerprint = {fingerprint}") else {
    @refuse_reused_key()
    return none
  }

  // A meter that has started its keys again mustn't take an old entry for what it has just
  // measured.
  if Clock.now() - first.logged_at() > 24h {
    fail error.conflict("That was logged over a day ago, with this key.", code: "already_done")
  }

  first
}

// Call this once it's known that the post isn't a retry.
pub fn Post.refuse_reused_key(self) {
  if @key_reused is some(refusal) { fail refusal }
}

// ## The route

type Router = http.Router<Text>

pub data Sent is http.Header { idempotency_key: Text }

pub inline fn add_route<Body: Input, R: Owned + row_ids.Searchable + verbs.Outcome of db.Recorded>(
  edit router: Router,
  route: Route<(Sent, Body)>,
  handler: pure fn(MeterKey, edit Tx, Post, Body) -> R fails error.Error allowing marks.InTx,
) {
  from handler

  router.with(access.for_meters, group => {
    group.writes(route.planned, call => {
      sent_key = repeats.key_sent(call, :required)
      verbs.change_once<Router, MeterKey, (Sent, Body), R>(call, sent_key, :required, (key, tx) => {
        (sent, body) = call.inputs<(Sent, Body)>()
        handler(key, edit tx, sent.post(key_reused: none), body)
      }) catch refused {
        if http.refusal_of(refused) is not some(:key_reused) { fail refused }
        verbs.change_once<Router, MeterKey, (Sent, Body), R>(call, none, :ignored, (key, tx) => {
          (sent, body) = call.inputs<(Sent, Body)>()
          handler(key, edit tx, sent.post(key_reused: refused), body)
        })
      }
    }, before_body: refuse_other_sites)
  })
}

fn Sent.post(self, key_reused: error.Error?) -> Post {
  Post { idempotency_key: @idempotency_key, key_reused }
}

fn refuse_other_sites(call: http.Call<SignedIn<Text>>) {
  db.snapshot(tx => {
    _ = MeterKey.admit(call.verified(), call.inputs<InSite>(), edit tx)
  })
}

// A method and a path, which are checked against the inputs as the program is built.
pub type Route<A> { planned: read Planned }
type Planned = http.Planned<http.Writes, SignedIn<Text>>

pub Route<A: record of Input> is FromLiteral<()> {
  fn plan(pieces: [Str], _known: [type_parts.Nothing?]) -> Planned fails type_parts.Refused {
    http.plan<http.Writes, Text, SignedIn<Text>>(
      pieces[0],
      MeterKey.checks,
      http.taken_by<A>,
      http.taken_by<InSite>,
    )
  }

  fn fill(plan: Planned, .._holes: ()) -> Route<A> { Route { planned: plan } }
}
