// A site's test meters. Each has one key at a time, and keeps its id when it gets a new one.
import error
import json { Json }
import sql { Row }
import server/account
import server/api_keys_sql
import server/auth
import server/db { Page, Tx }
import server/http { Created, Request, Response }
import server/members
import server/row_ids { Id }
import server/verbs { Verbs }
import ./access { Manager, Meters }
import ./database { accounts }
import ./values { Name, Paging }

pub fn add_routes(edit router: http.Router<Text>) {
  router.change("POST /sites/:site/meters", add_meter)
  router.query("GET /sites/:site/meters", list_meters)
  router.change("DELETE /sites/:site/meters/:id/key", revoke_key)

  // A key is never stored, so a retry can't be sent the same one. It gets a new one.
  router.with(members.slow, group => {
    group.change_after(
      "POST /sites/:site/meters/:id/key",
      confirm_password,
      replace_key,
      key: :ignored,
    )
  })
}

data ListedMeter is Json, Row { id: Id<Meters>, name: Text, has_key: Bool }
data NewMeter is Json { name: Name }

fn add_meter(manager: Manager, edit tx: Tx, new: NewMeter) -> Created<ListedMeter> {
  added = tx.execute_one<ListedMeter>("""
    insert into {access.managed_meters(manager)} (name) values ({new.name})
    on conflict (site_id, name) do nothing returning id, name, false as has_key
    """)
  Created(added else fail error.conflict("This site has a meter of that name.", code: "taken"))
}

fn list_meters(manager: Manager, edit tx: Tx, paging: Paging) -> Page<ListedMeter> {
  meters: sql.Rows<ListedMeter> =
    "select id, name, key_id is not null as has_key from {access.managed_meters(manager)}"
  tx.page<ListedMeter>(meters, "id", paging.page())
}

data Confirmation is Json { password: account.Password }

// A key outlasts the session that made it, so a stolen session alone mustn't be enough.
fn confirm_password(
  manager: Manager,
  take _key: http.CallKey,
  request: Request,
  id: Int,
  given: Confirmation,
) -> Int {
  members.confirm_password(request, manager.caller, given.password, accounts)
  id
}

data KeyOfMeter is Row { id: Int, key_id: Text? }

fn replace_key(manager: Manager, edit tx: Tx, id: Int) -> Response {
  meters = access.managed_meters(manager)
  current = error.found(tx.find<KeyOfMeter>(meters, id))
  token = auth.new_prefixed_token("meter_")
  key = api_keys_sql.add(
    edit tx,
    manager.caller,
    "meter {id}",
    token,
    api_keys_sql.Options { sessions: accounts.sessions() },
    api_keys_sql.device_key_rights("{id}"),
    replaces: current.key_id.map(old_id => auth.Replaces { id: old_id }),
  )

  tx.must_change("update {meters} set key_id = {key.id} where id = {id}")
  http.json_with_token(201, "key", token)
}

fn revoke_key(manager: Manager, edit tx: Tx, id: Int) {
  meters = access.managed_meters(manager)
  _ = error.found(tx.find<KeyOfMeter>(meters, id))
  api_keys_sql.revoke_device_keys(edit tx, "{id}")
  tx.must_change("update {meters} set key_id = null where id = {id}")
}
