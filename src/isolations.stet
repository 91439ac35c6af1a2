// The routes for isolations. Each is a circuit that has to be proved dead within a set time.
import error
import json { Json }
import sql { Row }
import server/db { Page, Tx }
import server/http { Created }
import server/owned { Tenant }
import server/row
import server/row_ids { Id }
import server/verbs { Verbs }
import ./access { Isolations, Manager, Viewer }
import ./circuit { Point, Status }
import ./entries
import ./isolating
import ./values { Name, Paging }

pub fn add_routes(edit router: http.Router<Text>) {
  // The longest names come to 125 KB, if JSON has each character as a pair of escapes.
  router.with(http.Options { max_body: 128 << 10 }, group => {
    group.change("POST /sites/:site/isolations", open_isolation)
  })

  router.change("POST /sites/:site/isolations/:id/close", close_isolation)
  router.with(access.for_viewers, group => {
    group.query("GET /sites/:site/isolations", list_isolations)
    group.query("GET /sites/:site/isolations/:id", show_isolation)
  })
}

type Points = List<Name> where are_points(it), "must be 1 to 50 different names"
fn are_points(names: [Name]) -> Bool { 1 <= names.size <= 50 and Set.of(names).size == names.size }

type Minutes = Int where 1 <= it <= 24 * 60

data NewIsolation is Json { circuit: Name, points: Points, minutes: Minutes, permit: Name? }

data Stored is Row {
  id: Id<Isolations>,
  circuit: Text,
  permit: Text?,
  opened_at: Moment,
  ends_at: Moment,
  status: Status,
}

data ShownIsolation {
  id: Id<Isolations>,
  circuit: Text,
  permit: Text?,
  opened_at: Moment,
  ends_at: Moment,
  status: Status,
  points: List<Point>,
}

ShownIsolation is Json { writes_null = true }
ShownIsolation is row_ids.Searchable { skip points }

fn open_isolation(manager: Manager, edit tx: Tx, new: NewIsolation) -> Created<ShownIsolation> {
  entry = entries.next(edit tx)
  ends_at = entry.taken_at + 1m * new.minutes
  opened = row.required(tx.execute_one<Stored>("""
    insert into {access.managed_isolations(manager)}
      (circuit, permit, points, opened_at, ends_at, due_at)
    values ({new.circuit}, {new.permit}, {new.points}::text[], {entry.taken_at}, {ends_at},
      {circuit.due_at(ends_at)})
    returning *
    """))
  isolating.log_opening(edit tx, manager.site, entry, opened.id.value)
  Created(opened.shown(edit tx, manager.site, entry.taken_at))
}

fn close_isolation(manager: Manager, edit tx: Tx, id: Int) -> ShownIsolation {
  isolating.close(edit tx, manager.site, id)
  find_shown(edit tx, manager.site, id)
}

fn show_isolation(viewer: Viewer, edit tx: Tx, id: Int) -> ShownIsolation {
  find_shown(edit tx, viewer.site, id)
}

fn find_shown(edit tx: Tx, site: Tenant, id: Int) -> ShownIsolation {
  stored = error.found(tx.find<Stored>(access.isolations_at(site), id))
  now = entries.now(edit tx)
  stored.shown(edit tx, site, now)
}

data Filter is http.Query { status: Status? = none }

fn list_isolations(
  viewer: Viewer,
  edit tx: Tx,
  filter: Filter,
  paging: Paging,
) -> Page<ShownIsolation> {
  now = entries.now(edit tx)
  var rows = access.isolations_at(viewer.site)
  if filter.status is some(status) {
    rows = rows.where(match status {
      :closed => "status = 'closed' or ends_at < {now}"
      :unproved | :dead | :live => "status = {status} and ends_at >= {now}"
    })
  }

  page = tx.page<Stored>(rows, "id desc", paging.page())
  Page { items: page.items.map(stored => stored.shown(edit tx, viewer.site, now)), next: page.next }
}

fn Stored.shown(self, edit tx: Tx, site: Tenant, now: Moment) -> ShownIsolation {
  ShownIsolation {
    id: @id,
    circuit: @circuit,
    permit: @permit,
    opened_at: @opened_at,
    ends_at: @ends_at,
    status: @status.as_of(@ends_at, now),
    points: isolating.find_points(edit tx, site, @id.value),
  }
}
