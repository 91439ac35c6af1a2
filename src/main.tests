// The whole service against a plain model of the spec, and under faults.
import json
import random
import time
import server/scenarios { TestClient, becomes_true, checkpoint, move_clock, wait }
import server/test_db
import ./scenes {
  Job, Rig, columns_of, download, new_job, new_rig, new_site, rig_at, signed_in, supervisor_mail,
  supervisor_of, with_server,
}
import ./values { Volts }

with scenarios

table Site | max_dead: Volts | first_window: Int {
  depot    | 3               | 5
  yard     | 0.5             | 2
}

table Meter | site: Site {
  amber     | :depot
  blue      | :depot
  green     | :yard
}

// Each site has both. A test fails by showing the other source's voltage.
table Source | nominal: Volts | wrong: Volts {
  socket     | 230            | 48
  battery    | 48             | 230
}

// The middle one is dead at the depot, and live at the yard.
table Shown | volts: Volts {
  low       | 0.2
  faint     | -2
  mains     | 230
}

table Window | minutes: Int {
  short      | 2
  long       | 5
}

type Action = pass(Source) | fail_test(Source) | take_reading(Shown) | set_window(Window)

// A gap is a whole number of these. No number of them comes near either window's edge, which
// verdict.tests covers, so the time that a request takes can't change an outcome.
const tick = 90s
type Ticks = Int where 0 <= it <= 4

data Step { meter: Meter, action: Action, gap: Ticks }
type Steps = List<Step> where it.size <= 10

// ## The model

// What the spec says of a reading. Its tests are given by their positions in the steps.
data Modeled { outcome: Text, window: Int, before: Int?, after: Int? = none }

// `idle` is how long it has been since the last step.
fn modeled(steps: [Step], at: Int, shown: Shown, idle: Duration) -> Modeled {
  meter = steps[at].meter
  var window = meter.site.first_window, before: Int? = none, after: Int? = none
  for step in steps[..at] {
    if step.action is :set_window(new) and step.meter.site == meter.site { window = new.minutes }
  }

  for other_at, other in steps {
    if other.action is not (:pass(_) | :fail_test(_)) or other.meter != meter { continue }
    between = steps[min(at, other_at) + 1..max(at, other_at) + 1]
    if tick * between.sum(step => step.gap) > 1m * window { continue }
    if other_at < at { before = other_at } else if after is none { after = other_at }
  }

  if shown.volts > meter.site.max_dead or -shown.volts > meter.site.max_dead {
    return Modeled { outcome: "voltage_present", window, before }
  }

  first = before else return Modeled { outcome: "no_test_before", window, before }
  if steps[first].action is :fail_test(_) {
    return Modeled { outcome: "test_failed_before", window, before }
  }

  if after is some(second) {
    outcome = if steps[second].action is :pass(_) { "accepted" } else { "test_failed_after" }
    return Modeled { outcome, window, before, after }
  }

  is_open = tick * steps[at + 1..].sum(step => step.gap) + idle < 1m * window
  Modeled { outcome: if is_open { "provisional" } else { "no_test_after" }, window, before }
}

fn Modeled.has_failed(self) -> Bool { @outcome != "accepted" and @outcome != "provisional" }

const columns: List<Str> = [
  "id", "meter", "measured_volts", "result", "source", "max_dead_volts", "window_minutes",
  "test_before_id", "test_after_id", "reason", "supervisor_email",
]

// Returns those columns of the site's log. `ids` has the id that each step's entry was given.
fn modeled_log(steps: [Step], ids: [Text], site: Site, idle: Duration) -> List<Text> {
  var lines = List<Text>()
  for at, step in steps {
    if step.meter.site != site { continue }
    rest = match step.action {
      :set_window(_) => continue
      :pass(source) => "{source.nominal}|passed|{source.name}||||||"
      :fail_test(source) => "{source.wrong}|failed|{source.name}||||||"
      :take_reading(shown) => {
        reading = modeled(steps, at, shown, idle)
        named = "{id_at(ids, reading.before, "")}|{id_at(ids, reading.after, "")}"
        facts = "{site.max_dead}|{reading.window}|{named}"
        if reading.has_failed() {
          "{shown.volts}|failed||{facts}|{reading.outcome}|{supervisor_of(site.name)}"
        } else {
          "{shown.volts}|{reading.outcome}||{facts}||"
        }
      }
    }

    lines.push("{ids[at]}|{step.meter.name}|{rest}")
  }

  lines
}

fn id_at(ids: [Text], position: Int?, otherwise: Str) -> Text {
  if position is some(at) { ids[at] } else { otherwise }
}

// ## The server

// Returns a rig for each meter on each source.
fn set_up(admin: TestClient) -> Map<(Meter, Source), Rig> {
  var rigs = Map<(Meter, Source), Rig>()
  for site in Site.all {
    path = new_site(admin, site.name, site.max_dead)
    set_window(admin, path, site.first_window)
    source_ids = Source.all.map(source => {
      body = json.object().put("name", source.name).put("nominal_volts", source.nominal)
      admin.post("{path}/sources", body.put("tolerance_volts", 5).finish()).int_at("id")
    })

    for meter in Meter.all.filter(meter => meter.site == site) {
      rig = rig_at(admin, path, source_ids[0], meter.name)
      for source in Source.all {
        rigs[(meter, source)] = Rig { ..rig, source_id: source_ids[Int(source)] }
      }
    }
  }

  rigs
}

fn set_window(admin: TestClient, site: Str, minutes: Int) {
  expect admin.patch(site, json.object().put("window_minutes", minutes).finish()).status() == 200
}

fn check_against_model(steps: [Step]) {
  with_server(() => {
    admin = signed_in("admin")
    rigs = set_up(admin)
    since = checkpoint()
    ids = steps.map(step => {
      move_clock(tick * step.gap)
      rig = rigs[(step.meter, :socket)]
      match step.action {
        :pass(source) => rigs[(step.meter, source)].test_at("{source.nominal}").json_at("id")
        :fail_test(source) => rigs[(step.meter, source)].test_at("{source.wrong}").json_at("id")
        :take_reading(shown) => rig.read("{shown.volts}").json_at("id")
        :set_window(window) => {
          set_window(admin, rig.site, window.minutes)
          ""
        }
      }
    })

    // Compare them while the last windows are open, and again once they've closed.
    for idle in [0s, 5m] {
      move_clock(idle)
      wait(5s)
      var failures = 0
      for at, step in steps {
        :take_reading(shown) = step.action else continue
        (rig, reading) = (rigs[(step.meter, :socket)], modeled(steps, at, shown, idle))
        reply = rig.meter.get("{rig.site}/readings/{ids[at]}")
        expect reply.text_at(if reading.has_failed() { "reason" } else { "status" })
          == reading.outcome
        expect reply.json_at("test_before_id") == id_at(ids, reading.before, "null")
        expect reply.json_at("test_after_id") == id_at(ids, reading.after, "null")
        if reading.has_failed() {
          failures += 1
          mails = supervisor_mail(since, step.meter.site.name)
          mail =
            mails.first_where(mail => mail.body.words().last() == ids[at]) else panic("no mail")
          is_spoiled = reading.outcome.starts_with("test_failed")
          expect mail.body.contains("failed a proving test") == is_spoiled
          if is_spoiled and (reading.after else reading.before) is some(failed_at) {
            :fail_test(source) = steps[failed_at].action else panic("that test failed")
            expect mail.body.contains("{source.wrong} V on this live source: {source.name}")
          }
        }
      }

      expect since.outgoing_calls("MAIL").size == failures
      for meter in [Meter.amber, :green] {
        expect download(admin, rigs[(meter, :socket)].site, columns)
          == modeled_log(steps, ids, meter.site, idle)
      }
    }
  })
}

test "each reading ends as the spec says" (steps: Steps) {
  set_time_limit(10m)
  check_against_model(steps)
}

// Evenly drawn steps seldom get a reading accepted. These are mostly passes and readings, and
// close together.
fn busy_shift(seed: u64) -> List<Step> {
  var rng = random.new(seed)
  List.filled_by(50, _ => {
    source = Source.all[rng.below(2)]
    Step {
      meter: Meter.all[rng.below(3)],
      action: match rng.below(13) {
        0..=4 => :pass(source)
        5 => :fail_test(source)
        6..=9 => :take_reading(:low)
        10..=11 => :take_reading(Shown.all[1 + rng.below(2)])
        else => :set_window(Window.all[rng.below(2)])
      },
      gap: if rng.below(8) == 0 { 1 + rng.below(2) } else { 0 },
    }
  })
}

test "each reading of a busy shift ends as the spec says" (seed: u64) {
  set_time_limit(20m)
  check_against_model(busy_shift(seed))
}

test "busy shifts reach every outcome, and get many readings accepted" {
  var outcomes = Map<Text, Int>()
  for seed in 0..20 {
    steps = busy_shift(u64(seed))
    for at, step in steps {
      if step.action is :take_reading(shown) {
        outcomes.increment(modeled(steps, at, shown, 0s).outcome)
      }
    }
  }

  expect outcomes.size == 7 and outcomes.all((_, count) => count >= 20)
  expect outcomes["accepted"] >= 100
}

test "the model and the server agree on each pair of gaps around a reading" {
  set_time_limit(5m)
  var steps = List<Step>()
  for before in [0, 3, 4] {
    for after in [0, 3, 4] {
      steps.push(Step { meter: :amber, action: :pass(:socket), gap: 4 })
      steps.push(Step { meter: :amber, action: :take_reading(:low), gap: before })
      steps.push(Step { meter: :amber, action: :pass(:battery), gap: after })
    }
  }

  expect modeled(steps, 13, :low, 5m).outcome == "accepted"
  expect modeled(steps, 16, :low, 5m).outcome == "no_test_after"
  check_against_model(steps)
}

// ## An isolation

// Its points are L1 and L2.
table Place | conductor: Str | names_it: Bool {
  first     | "L1"           | true
  second    | "L2"           | true
  stray     | "l1"           | true
  unnamed   | "L1"           | false
}

const isolation_time = 10m

// `places` has where each step's reading is taken. A manager closes the isolation just before the
// step at `closed_at`, if there is one.
data Shift { steps: List<Step>, places: List<Place>, closed_at: Int }

// The first step that comes after the isolation's time has run out, or else the number of steps.
fn Shift.run_out_at(self) -> Int {
  for at in 0..@steps.size {
    if tick * @steps[..at + 1].sum(step => step.gap) > isolation_time { return at }
  }

  @steps.size
}

// How many steps are taken before it's closed.
fn Shift.open_for(self) -> Int { min(@run_out_at(), @closed_at) }

// Returns each reading that counts, with its position and its outcome after `done` steps.
fn Shift.counted(self, done: Int) -> List<(Int, Text)> {
  var readings = List<(Int, Text)>()
  for at in 0..min(done, @open_for()) {
    if @steps[at].action is :take_reading(shown) and @places[at].names_it {
      readings.push((at, modeled(@steps[..done], at, shown, 0s).outcome))
    }
  }

  readings
}

fn Shift.latest(self, done: Int, place: Place) -> (Int, Text)? {
  @counted(done).filter(reading => @places[reading.0] == place).last()
}

fn Shift.unproved(self, done: Int) -> List<Str> {
  [Place.first, :second]
    .filter(place => @latest(done, place).map(reading => reading.1 == "accepted") != some(true))
    .map(place => place.conductor)
}

fn Shift.status(self, done: Int) -> Text {
  if done > @open_for() { return "closed" }
  if @counted(done).any(reading => reading.1 == "voltage_present") { return "live" }
  if @unproved(done).is_empty() { "dead" } else { "unproved" }
}

// Returns each status that it has had after `done` steps.
fn Shift.history(self, done: Int) -> List<Text> {
  var statuses = List.filled_by(done + 1, so_far => @status(so_far))
  statuses.dedup()
  statuses
}

// Voltages are rare, since one makes the rest of the shift dull.
fn isolation_shift(seed: u64) -> Shift {
  var rng = random.new(seed)
  steps = List.filled_by(40, _ => Step {
    meter: Meter.all[rng.below(2)],
    action: match rng.below(40) {
      0..=19 => :pass(:socket)
      20..=21 => :fail_test(:socket)
      22..=38 => :take_reading(:low)
      else => :take_reading(:mains)
    },
    gap: if rng.below(10) == 0 { 1 + rng.below(4) } else { 0 },
  })

  places = steps.map(_ => Place.all[[0, 0, 0, 1, 1, 1, 2, 3][rng.below(8)]])
  Shift { steps, places, closed_at: 15 + rng.below(60) }
}

fn check_isolation_against_model(shift: Shift) {
  with_server(() => {
    manager = signed_in("admin")
    rigs = set_up(manager)
    (a, b) = (rigs[(:amber, :socket)], rigs[(:blue, :socket)])
    body = `{"circuit":"Feeder","points":["L1","L2"],"minutes":10}`
    job = Job { manager, id: manager.post("{a.site}/isolations", body).int_at("id"), a, b, c: b }
    since = checkpoint()
    var ids = List<Text>()
    for at, step in shift.steps {
      move_clock(tick * step.gap)
      if at == shift.closed_at { expect job.close().status() == 200 }
      (rig, place) = (rigs[(step.meter, :socket)], shift.places[at])
      posted = match step.action {
        :take_reading(shown) if place.names_it => rig.read_on(job.id, place.conductor, shown.volts)
        :take_reading(shown) =>
          rig.post("readings", "\{\"conductor\":\"L1\",\"measured_volts\":{shown.volts}}")
        :pass(_) => rig.test_at("230")
        else => rig.test_at("0")
      }

      ids.push(posted.json_at("id"))
      shown = manager.get(job.path())
      expect shown.text_at("status") == shift.status(at + 1)
      for point in [Place.first, :second] {
        latest = shift.latest(at + 1, point)
        expect shown.json_at("points.{Int(point)}.reading_id")
          == id_at(ids, latest.map(reading => reading.0), "null")
      }
    }

    move_clock(isolation_time)
    wait(5s)
    end = shift.open_for()
    expect job.history() == (shift.history(end) + ["closed"]).join(" ")

    mails = since.outgoing_calls("MAIL")
    stops = mails.filter(mail => mail.body.starts_with("STOP WORK"))
    expect stops.filter_map(mail => mail.body.words().last()?.to_int()).sorted()
      == shift.stops().filter_map(at => ids[at].to_int())
    lapses = mails.filter(mail => mail.body.contains("ran out of time"))
    expect lapses.map(mail => ["L1", "L2"].filter(point => mail.body.words().has(point)))
      == if shift.has_lapsed() { [shift.unproved(end)] } else { [] }
    check_periods_against_model(job)
  })
}

// Returns the positions of the readings that stop work.
fn Shift.stops(self) -> List<Int> {
  @counted(@steps.size)
    .filter(reading => reading.1 == "voltage_present" and @history(reading.0).has("dead"))
    .map(reading => reading.0)
}

fn Shift.has_lapsed(self) -> Bool {
  @run_out_at() <= @closed_at and @status(@open_for()) == "unproved"
}

test "an isolation has the status that the ticket gives it, after each step of a shift" (
  seed: u64,
) {
  set_time_limit(20m)
  check_isolation_against_model(isolation_shift(seed))
}

test "those shifts reach each change of status, each way of closing and each kind of mail" {
  var seen = Map<Text, Int>()
  for seed in 0..40 {
    shift = isolation_shift(u64(seed))
    history = shift.history(shift.steps.size)
    for at in 1..history.size { seen.increment("{history[at - 1]} to {history[at]}") }
    if not shift.stops().is_empty() { seen.increment("stops work") }
    if shift.has_lapsed() { seen.increment("lapses") }
    if shift.closed_at < shift.run_out_at() { seen.increment("closed in time") }
  }

  expect seen.size == 10 and seen.all((_, count) => count >= 3)
}

// ## A period of that shift's log

data Logged { id: Text, taken_at: Moment, result: Text, point: Text, tests: List<Text> }

fn logged_in(file: Str) -> List<Logged> {
  columns_of(file, [
    "id", "taken_at", "result", "isolation_id", "conductor", "test_before_id", "test_after_id",
  ])
    .map(line => {
      [id, at, result, isolation_id, conductor, before, after] =
        line.split('|').list() else panic("there are seven")
      Logged {
        id,
        taken_at: time.parse(at) else panic("it isn't a time"),
        result,
        point: if isolation_id.is_empty() { "" } else { conductor },
        tests: [before, after],
      }
    })
}

// Returns the ids that rules 8 and 9 of NOTES.md put in a period's file.
fn modeled_period(log: [Logged], from: Moment?, to: Moment?) -> Set<Text> {
  var ids = Set<Text>()
  for at, entry in log {
    if from is some(start) and entry.taken_at < start { continue }
    if to is some(end) and entry.taken_at >= end { continue }
    ids.add(entry.id)
    if entry.result != "dead" { continue }
    for point in ["L1", "L2"] {
      reading = log[..at].last_where(earlier => earlier.point == point) else panic("it was read")
      expect reading.result == "accepted"
      ids.add(reading.id)
    }
  }

  for entry in log {
    if ids.has(entry.id) { ids.extend(entry.tests) }
  }

  ids
}

// Cuts the log at each change of status, and at the entry that's five rows on.
fn check_periods_against_model(job: Job) {
  whole = job.manager.get("{job.a.site}/log.csv").body
  (log, rows) = (logged_in(whole), columns_of(whole, scenes.all_columns))
  for at, entry in log {
    if not ["unproved", "dead", "live", "closed"].has(entry.result) { continue }
    later = log.get(at + 5).map(other => other.taken_at)
    periods: List<(Moment?, Moment?)> = [(none, entry.taken_at), (entry.taken_at, later)]
    for (from, to) in periods {
      if from == to { continue }
      ids = modeled_period(log, from, to)
      expect scenes.download_period(job.manager, job.a.site, from, to, scenes.all_columns)
        == rows.filter(row => ids.has(row.cut('|').0))
    }
  }
}

// ## Faults

test "whatever fails while a meter posts, its retry is recorded once" {
  set_time_limit(10m)
  with_server(() => {
    rig = new_rig(signed_in("admin"), "depot")
    _ = rig.pass()
    id = rig.read_dead()
    _ = simulate(() => rig.test_at("230", key: "second"))
    expect becomes_true(1m, () => rig.test_at("230", key: "second").end is :status(201))
    expect test_db.rows("select id from proving_test").size == 2
    expect rig.outcome(id) == "accepted"
  })
}

test "whatever fails as a window closes, the reading fails and the supervisor is told" {
  set_time_limit(10m)
  with_server(() => {
    rig = new_rig(signed_in("admin"), "depot")
    _ = rig.pass()
    id = rig.read_dead()
    since = checkpoint()
    move_clock(5m)
    simulate(() => wait(2s))
    expect becomes_true(
      5m,
      () => not test_db.rows("select id from reading where told_at is not null").is_empty(),
    )
    expect rig.outcome(id) == "no_test_after"
    expect not supervisor_mail(since).is_empty()
  })
}

test "whatever fails while a meter posts a failed test, its reading fails and the supervisor is told" {
  set_time_limit(10m)
  with_server(() => {
    rig = new_rig(signed_in("admin"), "depot")
    (_, id) = (rig.pass(), rig.read_dead())
    since = checkpoint()
    _ = simulate(() => rig.test_at("0", key: "second"))
    expect becomes_true(1m, () => rig.test_at("0", key: "second").end is :status(201))
    expect becomes_true(
      5m,
      () => not test_db.rows("select id from reading where told_at is not null").is_empty(),
    )
    expect test_db.rows("select id from proving_test").size == 2
    expect rig.outcome(id) == "test_failed_after"
    expect not supervisor_mail(since).is_empty()
  })
}

test "whatever fails while a meter posts a voltage, its isolation goes live and work is stopped" {
  set_time_limit(10m)
  with_server(() => {
    job = new_job(signed_in("admin"))
    job.prove_it(job.a)
    since = checkpoint()
    _ = simulate(() => job.b.read_on(job.id, "L1-E", 230, "live"))
    expect becomes_true(1m, () => job.b.read_on(job.id, "L1-E", 230, "live").end is :status(201))
    expect becomes_true(
      5m,
      () => since.outgoing_calls("MAIL").any(mail => mail.body.starts_with("STOP WORK")),
    )
    expect job.history() == "unproved dead live"
  })
}

fn check_lapse_is_told(wait_under_faults: fn()) {
  with_server(() => {
    job = new_job(signed_in("admin"), minutes: 1)
    since = checkpoint()
    move_clock(1m)
    wait_under_faults()
    expect becomes_true(
      5m,
      () => since.outgoing_calls("MAIL").any(mail => mail.body.contains("L3-E")),
    )
    expect job.history() == "unproved closed"
  })
}

test "whatever fails as an isolation runs out, it's closed once and the supervisor is told" {
  set_time_limit(10m)
  check_lapse_is_told(() => simulate(() => wait(2s)))
}

test "the server comes back from a power cut, though its connection is reset as it adds the admin" {
  check_lapse_is_told(
    () => simulate(
      replay: "random_fault(step, 1), random_fault(step, 15), random_fault(step, 16), order(4015401472), dice(198544)",
      () => wait(2s),
    )
  )
}
