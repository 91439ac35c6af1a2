// Sites and their settings.
import json { Json }
import smtp
import sql { Row }
import server/db { Tx }
import server/http { Created, SignedIn }
import server/row
import server/row_ids { Id }
import server/verbs { Verbs }
import ./access { Sites }
import ./values { Name, Volts, WindowMinutes }

pub fn add_routes(edit router: http.Router<Text>) { router.change("POST /sites", add_site) }

type Email = Text where smtp.Address.parse(it) is not none, "must be an email address"

// Above 50 V, a conductor is dangerous to touch by any standard.
type DeadLimit = Volts where 0 <= it <= 50

pub data Site is Json, Row {
  id: Id<Sites>,
  name: Text,
  supervisor_email: Text,
  window_minutes: WindowMinutes,
  max_dead_volts: Volts,
}

data NewSite is Json {
  name: Name,
  supervisor_email: Email,
  window_minutes: WindowMinutes,
  max_dead_volts: DeadLimit = 3,
}

fn add_site(caller: SignedIn<Text>, edit tx: Tx, new: NewSite) -> Created<Site> {
  site = access.new_site(edit tx, caller)
  Created(row.required(tx.execute_one<Site>("""
    insert into {access.site_row(site)} (name, supervisor_email, window_minutes, max_dead_volts)
    values ({new.name}, {new.supervisor_email}, {new.window_minutes}, {new.max_dead_volts})
    returning *
    """)))
}
