// A site's known live sources. A source can't be edited, so an old test still shows what it was
// judged by. To correct one, retire it and add another.
import error
import json { Json }
import sql { Row }
import server/db { Page, Tx }
import server/http { Created }
import server/row
import server/row_ids { Id }
import server/verbs { Verbs }
import ./access { Manager, Sources, Viewer }
import ./sites
import ./values { Name, Paging, Volts }
import ./voltage

pub fn add_routes(edit router: http.Router<Text>) {
  router.change("POST /sites/:site/sources", add_source)
  router.with(access.for_viewers, group => group.query("GET /sites/:site/sources", list_sources))
  router.change("DELETE /sites/:site/sources/:id", retire_source)
}

pub data Source is Json, Row {
  id: Id<Sources>,
  name: Text,
  nominal_volts: Volts,
  tolerance_volts: Volts,
  retired_at: Moment?,
}

type Tolerance = Volts where it >= 0
data NewSource is Json { name: Name, nominal_volts: Volts, tolerance_volts: Tolerance }

fn add_source(manager: Manager, edit tx: Tx, new: NewSource) -> Created<Source> {
  max_dead = sites.find(edit tx, manager.site).max_dead_volts
  error.check(
    voltage.is_clearly_live(new.nominal_volts, new.tolerance_volts, max_dead),
    "A meter that showed this source as dead would be within its tolerance.",
    code: "not_clearly_live",
  )

  Created(row.required(tx.execute_one<Source>("""
    insert into {access.managed_sources(manager)} (name, nominal_volts, tolerance_volts)
    values ({new.name}, {new.nominal_volts}, {new.tolerance_volts}) returning *
    """)))
}

fn list_sources(viewer: Viewer, edit tx: Tx, paging: Paging) -> Page<Source> {
  tx.page<Source>(access.sources_at(viewer.site), "id", paging.page())
}

fn retire_source(manager: Manager, edit tx: Tx, id: Int) {
  tx.must_change("""
    update {access.managed_sources(manager)} set retired_at = coalesce(retired_at, now())
    where id = {id}
    """)
}
