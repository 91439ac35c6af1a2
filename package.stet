stet 55 sha384:26ddffcae810c9e652173bd82c143449b901fbec22662ef3d37be99e9c436ea6b13803723d2f2c6d0cbd96cded67af8a

// All that this program may access. If its code needs more, stet check says what to add.
limits src/main.stet
  may listen on ($HOST or 127.0.0.1):($PORT or 8080)
  may connect to $DATABASE_URL, $SMTP

  // One file says which rows a statement can reach. Plain SQL can reach any (stet doc POSTGRES).
  only src/access may use server/tables
  only src/settling may use src/access.readings_to_settle
  only src/alerts may use src/access.readings_to_mark_told
  only src/isolating may use src/access.isolations_to_change, src/access.changes_to_log
  nobody may use db.unchecked

  // No admin is high enough to give a new one their rank, so the server does that itself.
  only src/accounts may use members.allowed_by_app

  // The proof that keeps sites apart can't see a way round a table's owner, so there's none but these.
  only src/access may use owned.owner_by_row_in
  only src/settling, src/isolating may use jobs_sql.Times.when_due_as_owner
  only src/managers may use members_sql.member_names
  only src/meters may use api_keys_sql.device_key_rights, api_keys_sql.revoke_device_keys
  nobody may use owned.Whole.for_staff, other opt-outs
