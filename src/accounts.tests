import server/scenarios { anonymous }
import ./scenes { new_manager, email_of, signed_in, mailed_code, use_code, try_log_in, with_server }

with scenarios

test "only the admin invites a manager" {
  with_server(() => {
    ann = new_manager("ann")
    expect ann.post("/accounts", email_of("bo")).status() == 403
    expect anonymous().post("/accounts", email_of("bo")).status() == 401
    expect signed_in("admin").post("/accounts", email_of("ann")).status() == 409
    expect ann.post("/logout", "").status() == 204
    expect ann.post("/logout", "").status() == 401
  })
}

test "a mailed code replaces a forgotten password once, and ends the old sessions" {
  with_server(() => {
    ann = new_manager("ann")
    code = mailed_code("ann", () => {
      expect anonymous().post("/forgot", email_of("ann")).status() == 202
    })

    expect use_code(code, "another long password").status() == 204
    expect use_code(code, "a third long password").status() == 403
    expect ann.post("/logout", "").status() == 401
    expect try_log_in("ann", "another long password").status() == 200
  })
}

test "a disabled manager is shut out until they're enabled" {
  with_server(() => {
    (ann, admin) = (new_manager("ann"), signed_in("admin"))
    id = scenes.id_of("ann")
    expect ann.post("/accounts/{id}/disable", "").status() == 403
    expect admin.post("/accounts/{id}/disable", "").status() == 204
    expect ann.post("/logout", "").status() == 401
    expect try_log_in("ann", scenes.password).status() == 403
    expect admin.post("/accounts/{id}/enable", "").status() == 204
    expect try_log_in("ann", scenes.password).status() == 200
  })
}
