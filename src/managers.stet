// Who manages each site. A site's managers are equals, and any of them can add or remove another.
import error
import json { Json }
import sql { Row }
import server/db { Page, Tx }
import server/http
import server/members_sql
import server/verbs { Verbs }
import ./access { Manager }
import ./values { Paging }

pub fn add_routes(edit router: http.Router<Text>) {
  router.query("GET /sites/:site/managers", list_managers)
  router.change("PUT /sites/:site/managers/:id", add_manager)
  router.change("DELETE /sites/:site/managers/:id", remove_manager)
}

data Person is Json, Row { id: Text, email: Text }

fn list_managers(manager: Manager, edit tx: Tx, paging: Paging) -> Page<Person> {
  people: sql.Rows<Person> = """
    select account.id, account.name as email
    from {access.managers(manager)} seat join {members_sql.member_names()} account on account.id = seat.who
    """
  tx.page<Person>(people, "email, id", paging.page())
}

fn add_manager(manager: Manager, edit tx: Tx, id: Str) {
  _ = error.found(tx.one<Text>("select id from {members_sql.member_names()} where id = {id}"))
  tx.execute("""
    insert into {access.managers(manager)} (who, role) values ({id}, {access.manager_role})
    on conflict (tenant, who) do nothing
    """)
}

fn remove_manager(manager: Manager, edit tx: Tx, id: Str) {
  managers = access.managers(manager)
  if tx.one<Text>("select who from {managers} where who <> {id} limit 1") is none {
    fail error.conflict("Nobody else could download this site's log.", code: "last_manager")
  }

  tx.must_change("delete from {managers} where who = {id}")
}
