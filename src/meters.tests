import server/scenarios
import ./scenes { new_key, new_meter, new_site, signed_in, with_server }

with scenarios

test "a key reads its own site's sources, and does nothing that a manager does" {
  with_server(() => {
    admin = signed_in("admin")
    (site, other) = (new_site(admin, "depot"), new_site(admin, "yard"))
    meter = new_key(admin, new_meter(admin, site, "M-1"))
    expect meter.get("{site}/sources").status() == 200
    expect meter.get("{other}/sources").status() == 404
    expect meter.get("{site}/meters").status() == 401
    expect meter.patch(site, `{"window_minutes":60}`).status() == 401
    lax = `{"name":"Mine","nominal_volts":230,"tolerance_volts":200}`
    expect meter.post("{site}/sources", lax).status() == 401
  })
}

test "a key stops working once it's replaced or revoked" {
  with_server(() => {
    admin = signed_in("admin")
    site = new_site(admin, "depot")
    path = new_meter(admin, site, "M-1")
    (first, second) = (new_key(admin, path), new_key(admin, path))
    expect first.get("{site}/sources").status() == 401
    expect second.get("{site}/sources").status() == 200
    expect admin.get("{site}/meters").json_at("items.0.has_key") == "true"

    expect admin.delete("{path}/key").status() == 204
    expect second.get("{site}/sources").status() == 401
    expect admin.get("{site}/meters").json_at("items.0.has_key") == "false"
    expect new_key(admin, path).get("{site}/sources").status() == 200
  })
}

test "a key takes the manager's password, and a meter of the site in the path" {
  with_server(() => {
    admin = signed_in("admin")
    (site, other) = (new_site(admin, "depot"), new_site(admin, "yard"))
    path = new_meter(admin, site, "M-1")
    meter = new_key(admin, path)
    expect admin.post("{site}/meters", `{"name":"M-1"}`).status() == 409
    expect admin.post("{path}/key", `{"password":"a wrong password"}`).status() == 403

    through_other = "{path.replace(site, other)}/key"
    expect admin.post(through_other, scenes.confirmation()).status() == 404
    expect admin.delete(through_other).status() == 404
    expect meter.get("{site}/sources").status() == 200
  })
}
