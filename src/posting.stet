// The kind of route that a meter posts to. It's the library's `change`, except that a retry needn't
// have the first post's bytes.
import error
import type_parts
import server/db { Tx }
import server/http { Input, SignedIn }
import server/marks
import server/repeats
import server/row_ids
import server/verbs { Caller }
import ./access { InSite, MeterKey }

type Router = http.Router<Text>

// If the library finds that the idempotency key has been used with other bytes, `find_first` is run
// in place of `post`. It returns the reply to a retry, or none for a different measurement.
pub inline fn add_route<A: record of Input, R: row_ids.Searchable + verbs.Outcome of db.Recorded>(
  edit router: Router,
  route: Route<A>,
  post: pure fn(MeterKey, edit Tx, ..A) -> R fails error.Error allowing marks.InTx,
  find_first: pure fn(MeterKey, edit Tx, ..A) -> R? fails error.Error allowing marks.InTx,
) {
  from post, find_first

  router.with(access.for_meters, group => {
    group.writes(route.planned, call => {
      sent_key = repeats.key_sent(call, :required)
      verbs.change_once<Router, MeterKey, A, R>(call, sent_key, :required, (key, tx) => {
        post(key, edit tx, ..call.inputs<A>())
      }) catch refused {
        if http.refusal_of(refused) is not some(:key_reused) { fail refused }
        verbs.change_once<Router, MeterKey, A, R>(call, none, :ignored, (key, tx) => {
          find_first(key, edit tx, ..call.inputs<A>()) else fail refused
        })
      }
    }, before_body: refuse_other_sites)
  })
}

fn refuse_other_sites(call: http.Call<SignedIn<Text>>) {
  db.snapshot(tx => {
    _ = MeterKey.admit(call.verified(), call.inputs<InSite>(), edit tx)
  })
}

// A method and a path, which are checked against the inputs as the program is built.
pub type Route<A> { planned: read Planned }
type Planned = http.Planned<http.Writes, SignedIn<Text>>

pub Route<A: record of Input> is FromLiteral<()> {
  fn plan(pieces: [Str], _known: [type_parts.Nothing?]) -> Planned fails type_parts.Refused {
    http.plan<http.Writes, Text, SignedIn<Text>>(
      pieces[0],
      MeterKey.checks,
      http.taken_by<A>,
      http.taken_by<InSite>,
    )
  }

  fn fill(plan: Planned, .._holes: ()) -> Route<A> { Route { planned: plan } }
}
