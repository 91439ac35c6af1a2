import server/scenarios { anonymous, start }
import ./scenes { new_manager, email_of, signed_in, mailed_code, use_code, try_log_in, with_server }

with scenarios

test "only the admin invites a manager" {
  with_server(() => {
    ann = new_manager("ann")
    expect ann.post("/accounts", email_of("bo")).status() == 403
    expect anonymous().post("/accounts", email_of("bo")).status() == 401
    expect signed_in("admin").post("/accounts", email_of("ann")).status() == 409
    expect ann.post("/logout", "").status() == 204
    expect ann.post("/logout", "").status() == 401
  })
}

test "a mailed code replaces a forgotten password once, and ends the old sessions" {
  with_server(() => {
    ann = new_manager("ann")
    code = mailed_code("ann", () => {
      expect anonymous().post("/forgot", email_of("ann")).status() == 202
    })

    expect use_code(code, "another long password").status() == 204
    expect use_code(code, "a third long password").status() == 403
    expect ann.post("/logout", "").status() == 401
    expect try_log_in("ann", "another long password").status() == 200
  })
}

test "a disabled manager is shut out until they're enabled" {
  with_server(() => {
    (ann, admin) = (new_manager("ann"), signed_in("admin"))
    id = scenes.id_of("ann")
    expect ann.post("/accounts/{id}/disable", "").status() == 403
    expect admin.post("/accounts/{id}/disable", "").status() == 204
    expect ann.post("/logout", "").status() == 401
    expect try_log_in("ann", scenes.password).status() == 403
    expect admin.post("/accounts/{id}/enable", "").status() == 204
    expect try_log_in("ann", scenes.password).status() == 200
  })
}

// ## Replacing an admin

fn restart_for(name: Str, password: Str = scenes.password) {
  start(["ADMIN_EMAIL={name}@example.com", "ADMIN_PASSWORD={password}"])
}

fn is_outranked(reply: scenarios.Reply) -> Bool {
  reply.status() == 403 and reply.text_at("code") == "outranked"
}

test "a new admin can disable the one who left, and a restart doesn't let them back" {
  with_server(() => {
    (a, a_id) = (signed_in("admin"), scenes.id_of("admin"))
    rig = scenes.new_rig(a, "depot")
    restart_for("b")
    (b, b_id) = (signed_in("b"), scenes.id_of("b"))
    expect is_outranked(a.post("/accounts/{b_id}/disable", ""))
    expect is_outranked(b.post("/accounts/{b_id}/disable", ""))
    expect b.post("/accounts/{a_id}/disable", "").status() == 204
    expect a.get("/sites").status() == 401
    expect try_log_in("admin", scenes.password).status() == 403
    expect rig.test_at("230").status() == 201

    restart_for("admin")
    expect try_log_in("admin", scenes.password).status() == 403
    expect b.post("/accounts/{a_id}/enable", "").status() == 204
    expect is_outranked(signed_in("admin").post("/accounts/{b_id}/disable", ""))
  })
}
