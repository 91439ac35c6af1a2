// What the other tests share. A scene runs the real server beside an empty database, on a simulated
// network and clock.
import codec
import csv
import json
import sql
import time
import server/db { Schema }
import server/scenarios {
  Checkpoint, OutgoingCall, Reply, TestClient, anonymous, as_user, becomes_true, checkpoint,
  last_as_reply, mail_relay_address, move_clock, wait,
}
import server/test_db
import ./database
import ./main
import ./values { Volts }

// ## The server and its accounts

pub const password: Str = "a long password for tests"

pub fn with_server(scene: fn()) { with_server_on(database.Migrations.steps, [], scene) }

// The server starts on a database that has had these migrations, and then these statements.
pub fn with_server_on(migrations: [db.Step], inserts: [Sql], scene: fn()) {
  test_db.run(main.main, migrations, settings: settings_for("admin"), inserts: inserts, scene)
}

pub fn settings_for(admin: Str) -> List<Text> {
  [
    "ADMIN_EMAIL={admin}@example.com",
    "ADMIN_PASSWORD={password}",
    "SMTP={mail_relay_address("smtp")}",
    "MAIL_FROM=log@example.com",
  ]
}

pub fn try_log_in(name: Str, given: Str) -> Reply {
  body = json.object().put("email", "{name}@example.com").put("password", given).finish()
  anonymous().post("/login", body)
}

pub fn signed_in(name: Str) -> TestClient { as_user(name).with_login(try_log_in(name, password)) }

pub fn id_of(name: Str) -> Text { try_log_in(name, password).text_at("id") }

pub fn email_of(name: Str) -> Text { json.object().put("email", "{name}@example.com").finish() }

// Returns the code in the mail that `ask` leads to.
pub fn mailed_code(name: Str, ask: fn()) -> Text {
  since = checkpoint()
  ask()
  expect becomes_true(20s, () => not since.outgoing_calls("MAIL {name}@example.com").is_empty())
  mail = last_as_reply(since.outgoing_calls("MAIL {name}@example.com"))
  mail.body.words().last() else panic("the mail is empty")
}

pub fn use_code(code: Str, chosen: Str) -> Reply {
  anonymous().post("/password", json.object().put("code", code).put("password", chosen).finish())
}

pub fn new_manager(name: Str) -> TestClient {
  code = mailed_code(name, () => {
    expect signed_in("admin").post("/accounts", email_of(name)).status() == 201
  })

  expect use_code(code, password).status() == 204
  signed_in(name)
}

// ## Sites and meters

// Returns what has been mailed since then to the supervisor of the site with this name.
pub fn supervisor_mail(since: Checkpoint, site_name: Str = "depot") -> List<OutgoingCall> {
  since.outgoing_calls("MAIL {supervisor_of(site_name)}")
}

pub fn supervisor_of(site_name: Str) -> Text { "{site_name}.supervisor@example.com" }

// Returns the path of a new site, whose window is five minutes.
pub fn new_site(manager: TestClient, name: Str, max_dead: Volts = 3) -> Text {
  body = json.object()
    .put("name", name)
    .put("supervisor_email", supervisor_of(name))
    .put("window_minutes", 5)
    .put("max_dead_volts", max_dead)
    .finish()
  "/sites/{manager.post("/sites", body).text_at("id")}"
}

// Returns the id of a new source, on which 207 to 253 V passes.
pub fn new_source(manager: TestClient, site: Str) -> Int {
  body = `{"name":"Proving unit","nominal_volts":230,"tolerance_volts":23}`
  manager.post("{site}/sources", body).int_at("id")
}

// Returns the path of a new meter.
pub fn new_meter(manager: TestClient, site: Str, name: Str) -> Text {
  id = manager.post("{site}/meters", json.object().put("name", name).finish()).int_at("id")
  "{site}/meters/{id}"
}

pub fn confirmation() -> Text { json.object().put("password", password).finish() }

pub fn new_key(manager: TestClient, meter_path: Str) -> TestClient {
  key = manager.post("{meter_path}/key", confirmation()).text_at("key")
  as_user("meter").with_header("authorization", "Bearer {key}")
}

// A meter, and the site and the source that it's used at.
pub data Rig { site: Text, source_id: Int, meter_path: Text, meter: TestClient }

pub fn new_rig(manager: TestClient, name: Str, max_dead: Volts = 3) -> Rig {
  site = new_site(manager, name, max_dead)
  meter_path = new_meter(manager, site, "{name} meter")
  meter = new_key(manager, meter_path)
  Rig { source_id: new_source(manager, site), site, meter_path, meter }
}

// Adds a meter of this name to a site that already has its source.
pub fn rig_at(manager: TestClient, site: Str, source_id: Int, name: Str) -> Rig {
  meter_path = new_meter(manager, site, name)
  Rig { site, source_id, meter_path, meter: new_key(manager, meter_path) }
}

pub fn Rig.with_new_meter(self, manager: TestClient, name: Str = "M-2") -> Rig {
  rig_at(manager, @site, @source_id, name)
}

pub fn Rig.replace_key(edit self, manager: TestClient) { @meter = new_key(manager, @meter_path) }

// Unlike replacing the key, this makes the library forget the meter's idempotency keys.
pub fn Rig.revoke_and_issue_key(edit self, manager: TestClient) {
  expect manager.delete("{@meter_path}/key").status() == 204
  @replace_key(manager)
}

pub fn Rig.post(self, route: Str, body: Str, key: Str? = none) -> Reply {
  sent_key: Text = key else codec.hex(Random.bytes(16))
  @meter.with_header("idempotency-key", sent_key).post("{@site}/{route}", body)
}

pub fn Rig.test_at(self, volts: Str, key: Str? = none) -> Reply {
  @post("proving-tests", "\{\"source_id\":{@source_id},\"measured_volts\":{volts}}", key)
}

pub fn Rig.read(self, volts: Str, key: Str? = none) -> Reply {
  @post("readings", "\{\"conductor\":\"Feeder 4, L1\",\"measured_volts\":{volts}}", key)
}

// Each of these returns the new entry's id.
pub fn Rig.pass(self) -> Int { @test_at("230").int_at("id") }
pub fn Rig.fail_test(self) -> Int { @test_at("0").int_at("id") }
pub fn Rig.read_dead(self) -> Int { @read("0.2").int_at("id") }

// Returns a reading's status, or its reason if it has failed.
pub fn Rig.outcome(self, id: Int) -> Text {
  shown = @meter.get("{@site}/readings/{id}")
  shown.text_at(if shown.text_at("status") == "failed" { "reason" } else { "status" })
}

// Returns the ids of the tests that a reading names.
pub fn Rig.tests_of(self, id: Int) -> (Int?, Int?) {
  shown = @meter.get("{@site}/readings/{id}")
  (shown.json_at("test_before_id").to_int(), shown.json_at("test_after_id").to_int())
}

pub fn time_at(reply: Reply, path: Str) -> Moment {
  time.parse(reply.text_at(path)) else panic("{path} isn't a time")
}

// ## Isolations

// The body that opens an isolation with three points, for an hour.
pub const feeder: Str =
  `{"circuit":"Feeder 4","permit":"PTW-118","points":["L1-E","L2-E","L3-E"],"minutes":60}`

// A site with one such isolation, and three meters that have never been tested.
pub data Job { manager: TestClient, id: Int, a: Rig, b: Rig, c: Rig }

pub fn new_job(manager: TestClient, minutes: Int = 60) -> Job {
  a = new_rig(manager, "depot")
  (b, c) = (a.with_new_meter(manager, "B"), a.with_new_meter(manager, "C"))
  id = manager.post("{a.site}/isolations", feeder.replace(":60", ":{minutes}")).int_at("id")
  Job { manager, id, a, b, c }
}

pub fn Rig.read_on(
  self,
  isolation_id: Int,
  conductor: Str,
  volts: Volts = 0.2,
  key: Str? = none,
) -> Reply {
  body = json.object().put("conductor", conductor).put("measured_volts", volts)
  @post("readings", body.put("isolation_id", isolation_id).finish(), key)
}

// Returns the ids of a dead reading on each of these conductors.
pub fn Job.read(self, rig: Rig, conductors: [Str] = ["L1-E", "L2-E", "L3-E"]) -> List<Int> {
  conductors.map(conductor => rig.read_on(@id, conductor).int_at("id"))
}

pub fn Job.prove_it(self, rig: Rig) { _ = (rig.pass(), @read(rig), rig.pass()) }

pub fn Job.close(self) -> Reply { @manager.post("{@path()}/close", "") }

// Lets a one-minute isolation run out, and keeps the job from finding it.
pub fn Job.run_out_unnoticed(self) {
  execute("update isolation set due_at = due_at + interval '1 day' where true")
  move_clock(1m)
}

pub fn Job.status(self) -> Text { @manager.get(@path()).text_at("status") }

// Returns the statuses in the isolation's rows of the log.
pub fn Job.history(self) -> Text {
  download(@manager, @a.site, ["kind", "isolation_id", "result"])
    .filter_map(line => line.strip_prefix("isolation|{@id}|").map(status => copy status))
    .join(" ")
}

pub fn Job.path(self) -> Text { "{@a.site}/isolations/{@id}" }

// Returns one field of each of the isolation's points, such as "accepted accepted null".
pub fn Job.points(self, field: Str = "status") -> Text {
  shown = @manager.get(@path())
  List.filled_by(3, at => copy shown.json_at("points.{at}.{field}").trim_chars("\"")).join(" ")
}

// ## Downloads

pub const all_columns: List<Str> = [
  "id", "taken_at", "kind", "meter", "measured_volts", "result", "source", "nominal_volts",
  "tolerance_volts", "conductor", "max_dead_volts", "window_minutes", "test_before_id",
  "test_after_id", "reason", "decided_at", "supervisor_told_at", "supervisor_email", "site_id",
  "site", "isolation_id", "circuit", "permit", "points",
]

// Returns these columns of a CSV file, with a line of text for each row.
pub fn columns_of(file: Str, columns: [Str]) -> List<Text> {
  var reader = csv.named_reader(file, ','), lines = List<Text>()
  while reader.next() {
    lines.push(
      columns.map(name => copy (reader.get(name) else panic("no column {name}"))).join("|")
    )
  }

  lines
}

pub fn download(manager: TestClient, site: Str, columns: [Str]) -> List<Text> {
  reply = manager.get("{site}/log.csv")
  expect reply.status() == 200
  columns_of(reply.body, columns)
}

pub fn download_period(
  manager: TestClient,
  site: Str,
  from: Moment?,
  to: Moment?,
  columns: [Str],
) -> List<Text> {
  ends = [from.map(at => "from={time.format(at)}"), to.map(at => "to={time.format(at)}")]
  reply = manager.get("{site}/log.csv?{ends.filter_map(end => end).join("&")}")
  expect reply.status() == 200
  columns_of(reply.body, columns)
}

// Returns a time that's after every entry so far, and before the next.
pub fn pause() -> Moment {
  wait(1s)
  now = Clock.now()
  wait(1s)
  now
}

// ## The database

// Sends a statement straight to the database, as a faulty route or another program could. It has to
// affect a row.
pub fn execute(statement: sql.Statement) {
  with db.Pool = db.new_pool(), db.Db = test_db.of_scene() { _ = db.must_change(statement) }
}

// Returns whether this rule refused the statement.
pub fn breaks(rule: Str, statement: sql.Statement) -> Bool {
  execute(statement) catch e {
    expect e.operator_message().contains(rule)
    return true
  }

  false
}

// These hold their locks until `meanwhile` returns. That stalls a request at a chosen statement, as
// a busy database could.
pub fn while_locked(query: sql.Statement, meanwhile: fn()) {
  while_uncommitted(query, rows => {
    expect rows > 0
    meanwhile()
  })
}

pub fn while_no_status_can_change(meanwhile: fn()) {
  while_uncommitted("lock table isolation_change in share mode", _ => meanwhile())
}

fn while_uncommitted(statement: sql.Statement, meanwhile: fn(Int)) {
  var connection = test_db.of_scene()
  connection.idle_transaction_timeout = none
  with db.Pool = db.new_pool(), db.Db = connection {
    db.transaction_no_retry(tx => meanwhile(tx.execute_and_count(statement)))
  }
}

// Runs `f` a moment from now, once the task beside it has taken its locks.
pub fn shortly<T>(f: fn() -> T) -> T {
  wait(100ms)
  f()
}
