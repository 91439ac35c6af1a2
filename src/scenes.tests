// What the other tests share. A scene runs the real server beside an empty database, on a simulated
// network and clock.
import json
import server/db { Schema }
import server/scenarios { Reply, TestClient, anonymous, as_user }
import server/test_db
import ./database
import ./main

pub const password: Str = "a long password for tests"

pub fn with_server(scene: fn()) {
  settings: List<Text> = ["ADMIN_EMAIL=admin@example.com", "ADMIN_PASSWORD={password}"]
  test_db.run(main.main, database.Migrations.steps, settings: settings, scene)
}

pub fn try_log_in(name: Str, given: Str) -> Reply {
  body = json.object().put("email", "{name}@example.com").put("password", given).finish()
  anonymous().post("/login", body)
}

pub fn log_in(name: Str) -> TestClient { as_user(name).with_login(try_log_in(name, password)) }
