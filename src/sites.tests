import server/scenarios { anonymous }
import ./scenes { signed_in, with_server }

with scenarios

const depot: Str = `{"name":"Depot","supervisor_email":"sue@example.com","window_minutes":5}`

test "someone who has signed in can add a site" {
  with_server(() => {
    expect anonymous().post("/sites", depot).status() == 401
    expect scenes.try_log_in("admin", "a wrong password").status() == 401
    added = signed_in("admin").post("/sites", depot)
    expect added.status() == 201
    expect added.int_at("window_minutes") == 5 and added.json_at("max_dead_volts") == "3.000"
  })
}

test "a site's settings have to make sense" {
  with_server(() => {
    admin = signed_in("admin")
    for (good, bad) in [
      (":5", ":0"),
      (":5", ":1441"),
      (":5", `:5,"max_dead_volts":50.001`),
      (":5", `:5,"max_dead_volts":-1`),
      ("sue@example.com", "sue"),
      ("Depot", " "),
      ("Depot", `De\npot`),
    ] {
      expect admin.post("/sites", depot.replace(good, bad)).status() == 400
    }
  })
}

test "a site is seen and changed only by its managers" {
  with_server(() => {
    (ann, admin) = (scenes.new_manager("ann"), signed_in("admin"))
    site = scenes.new_site(ann, "depot")
    expect ann.get("/sites").text_at("items.0.name") == "depot"
    expect admin.get("/sites").int_at("items.size") == 0
    expect admin.get(site).status() == 404
    expect admin.patch(site, `{"window_minutes":60}`).status() == 404

    expect ann.patch(site, `{"window_minutes":10}`).status() == 200
    expect ann.patch(site, `{"window_minutes":0}`).status() == 400
    expect ann.patch(site, `{"max_dead_volts":50}`).status() == 400
    expect ann.get(site).int_at("window_minutes") == 10 and ann.get(site).text_at("name") == "depot"
  })
}
