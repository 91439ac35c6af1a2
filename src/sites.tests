import server/scenarios { anonymous }
import ./scenes { signed_in, with_server }

with scenarios

const depot: Str = `{"name":"Depot","supervisor_email":"sue@example.com","window_minutes":5}`

test "someone who has signed in can add a site" {
  with_server(() => {
    expect anonymous().post("/sites", depot).status() == 401
    expect scenes.try_log_in("admin", "a wrong password").status() == 401
    added = signed_in("admin").post("/sites", depot)
    expect added.status() == 201
    expect added.int_at("window_minutes") == 5 and added.json_at("max_dead_volts") == "3.000"
  })
}

test "a site's settings have to make sense" {
  with_server(() => {
    admin = signed_in("admin")
    for (good, bad) in [
      (":5", ":0"),
      (":5", ":1441"),
      (":5", `:5,"max_dead_volts":50.001`),
      (":5", `:5,"max_dead_volts":-1`),
      ("sue@example.com", "sue"),
      ("Depot", " "),
      ("Depot", `De\npot`),
    ] {
      expect admin.post("/sites", depot.replace(good, bad)).status() == 400
    }
  })
}
