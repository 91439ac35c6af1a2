// Each reading, its mail and the downloaded log, against a plain model of the spec.
import json
import random
import server/scenarios { TestClient, checkpoint, move_clock, wait }
import ./scenes {
  Rig, download, new_site, rig_at, signed_in, supervisor_mail, supervisor_of, with_server,
}
import ./values { Volts }

with scenarios

pub table Site | max_dead: Volts | first_window: Int {
  depot        | 3               | 5
  yard         | 0.5             | 2
}

pub table Meter | site: Site {
  amber         | :depot
  blue          | :depot
  green         | :yard
}

// Each site has both. A test fails by showing the other source's voltage.
pub table Source | nominal: Volts | wrong: Volts {
  socket         | 230            | 48
  battery        | 48             | 230
}

// The middle one is dead at the depot, and live at the yard.
pub table Shown | volts: Volts {
  low           | 0.2
  faint         | -2
  mains         | 230
}

pub table Window | minutes: Int {
  short          | 2
  long           | 5
}

pub type Action = pass(Source) | fail_test(Source) | take_reading(Shown) | set_window(Window)

// A gap is a whole number of these. No number of them comes near either window's edge, which
// verdict.tests covers, so the time that a request takes can't change an outcome.
pub const tick = 90s
pub type Ticks = Int where 0 <= it <= 4

pub data Step { meter: Meter, action: Action, gap: Ticks }
type Steps = List<Step> where it.size <= 10

// ## The model

// What the spec says of a reading. Its tests are given by their positions in the steps.
pub data Modeled { outcome: Text, window: Int, before: Int?, after: Int? = none }

// `idle` is how long it has been since the last step.
pub fn modeled(steps: [Step], at: Int, shown: Shown, idle: Duration) -> Modeled {
  meter = steps[at].meter
  var window = meter.site.first_window, before: Int? = none, after: Int? = none
  for step in steps[..at] {
    if step.action is :set_window(new) and step.meter.site == meter.site { window = new.minutes }
  }

  for other_at, other in steps {
    if other.action is not (:pass(_) | :fail_test(_)) or other.meter != meter { continue }
    between = steps[min(at, other_at) + 1..max(at, other_at) + 1]
    if tick * between.sum(step => step.gap) > 1m * window { continue }
    if other_at < at { before = other_at } else if after is none { after = other_at }
  }

  if shown.volts > meter.site.max_dead or -shown.volts > meter.site.max_dead {
    return Modeled { outcome: "voltage_present", window, before }
  }

  first = before else return Modeled { outcome: "no_test_before", window, before }
  if steps[first].action is :fail_test(_) {
    return Modeled { outcome: "test_failed_before", window, before }
  }

  if after is some(second) {
    outcome = if steps[second].action is :pass(_) { "accepted" } else { "test_failed_after" }
    return Modeled { outcome, window, before, after }
  }

  is_open = tick * steps[at + 1..].sum(step => step.gap) + idle < 1m * window
  Modeled { outcome: if is_open { "provisional" } else { "no_test_after" }, window, before }
}

fn Modeled.has_failed(self) -> Bool { @outcome != "accepted" and @outcome != "provisional" }

const columns: List<Str> = [
  "id", "meter", "measured_volts", "result", "source", "max_dead_volts", "window_minutes",
  "test_before_id", "test_after_id", "reason", "supervisor_email",
]

// Returns those columns of the site's log. `ids` has the id that each step's entry was given.
fn modeled_log(steps: [Step], ids: [Text], site: Site, idle: Duration) -> List<Text> {
  var lines = List<Text>()
  for at, step in steps {
    if step.meter.site != site { continue }
    rest = match step.action {
      :set_window(_) => continue
      :pass(source) => "{source.nominal}|passed|{source.name}||||||"
      :fail_test(source) => "{source.wrong}|failed|{source.name}||||||"
      :take_reading(shown) => {
        reading = modeled(steps, at, shown, idle)
        named = "{id_at(ids, reading.before, "")}|{id_at(ids, reading.after, "")}"
        facts = "{site.max_dead}|{reading.window}|{named}"
        if reading.has_failed() {
          "{shown.volts}|failed||{facts}|{reading.outcome}|{supervisor_of(site.name)}"
        } else {
          "{shown.volts}|{reading.outcome}||{facts}||"
        }
      }
    }

    lines.push("{ids[at]}|{step.meter.name}|{rest}")
  }

  lines
}

pub fn id_at(ids: [Text], position: Int?, otherwise: Str) -> Text {
  if position is some(at) { ids[at] } else { otherwise }
}

// ## The server

// Returns a rig for each meter on each source.
pub fn set_up(admin: TestClient) -> Map<(Meter, Source), Rig> {
  var rigs = Map<(Meter, Source), Rig>()
  for site in Site.all {
    path = new_site(admin, site.name, site.max_dead)
    set_window(admin, path, site.first_window)
    source_ids = Source.all.map(source => {
      body = json.object().put("name", source.name).put("nominal_volts", source.nominal)
      admin.post("{path}/sources", body.put("tolerance_volts", 5).finish()).int_at("id")
    })

    for meter in Meter.all.filter(meter => meter.site == site) {
      rig = rig_at(admin, path, source_ids[0], meter.name)
      for source in Source.all {
        rigs[(meter, source)] = Rig { ..rig, source_id: source_ids[Int(source)] }
      }
    }
  }

  rigs
}

fn set_window(admin: TestClient, site: Str, minutes: Int) {
  expect admin.patch(site, json.object().put("window_minutes", minutes).finish()).status() == 200
}

fn check_against_model(steps: [Step]) {
  with_server(() => {
    admin = signed_in("admin")
    rigs = set_up(admin)
    since = checkpoint()
    ids = steps.map(step => {
      move_clock(tick * step.gap)
      rig = rigs[(step.meter, :socket)]
      match step.action {
        :pass(source) => rigs[(step.meter, source)].test_at("{source.nominal}").json_at("id")
        :fail_test(source) => rigs[(step.meter, source)].test_at("{source.wrong}").json_at("id")
        :take_reading(shown) => rig.read("{shown.volts}").json_at("id")
        :set_window(window) => {
          set_window(admin, rig.site, window.minutes)
          ""
        }
      }
    })

    // Compare them while the last windows are open, and again once they've closed.
    for idle in [0s, 5m] {
      move_clock(idle)
      wait(5s)
      var failures = 0
      for at, step in steps {
        :take_reading(shown) = step.action else continue
        (rig, reading) = (rigs[(step.meter, :socket)], modeled(steps, at, shown, idle))
        reply = rig.meter.get("{rig.site}/readings/{ids[at]}")
        expect reply.text_at(if reading.has_failed() { "reason" } else { "status" })
          == reading.outcome
        expect reply.json_at("test_before_id") == id_at(ids, reading.before, "null")
        expect reply.json_at("test_after_id") == id_at(ids, reading.after, "null")
        if reading.has_failed() {
          failures += 1
          mails = supervisor_mail(since, step.meter.site.name)
          mail =
            mails.first_where(mail => mail.body.words().last() == ids[at]) else panic("no mail")
          is_spoiled = reading.outcome.starts_with("test_failed")
          expect mail.body.contains("failed a proving test") == is_spoiled
          if is_spoiled and (reading.after else reading.before) is some(failed_at) {
            :fail_test(source) = steps[failed_at].action else panic("that test failed")
            expect mail.body.contains("{source.wrong} V on this live source: {source.name}")
          }
        }
      }

      expect since.outgoing_calls("MAIL").size == failures
      for meter in [Meter.amber, :green] {
        expect download(admin, rigs[(meter, :socket)].site, columns)
          == modeled_log(steps, ids, meter.site, idle)
      }
    }
  })
}

test "each reading ends as the spec says" (steps: Steps) {
  set_time_limit(10m)
  check_against_model(steps)
}

// Evenly drawn steps seldom get a reading accepted. These are mostly passes and readings, and
// close together.
fn busy_shift(seed: u64) -> List<Step> {
  var rng = random.new(seed)
  List.filled_by(50, _ => {
    source = Source.all[rng.below(2)]
    Step {
      meter: Meter.all[rng.below(3)],
      action: match rng.below(13) {
        0..=4 => :pass(source)
        5 => :fail_test(source)
        6..=9 => :take_reading(:low)
        10..=11 => :take_reading(Shown.all[1 + rng.below(2)])
        else => :set_window(Window.all[rng.below(2)])
      },
      gap: if rng.below(8) == 0 { 1 + rng.below(2) } else { 0 },
    }
  })
}

test "each reading of a busy shift ends as the spec says" (seed: u64) {
  set_time_limit(20m)
  check_against_model(busy_shift(seed))
}

test "busy shifts reach every outcome, and get many readings accepted" {
  var outcomes = Map<Text, Int>()
  for seed in 0..20 {
    steps = busy_shift(u64(seed))
    for at, step in steps {
      if step.action is :take_reading(shown) {
        outcomes.increment(modeled(steps, at, shown, 0s).outcome)
      }
    }
  }

  expect outcomes.size == 7 and outcomes.all((_, count) => count >= 20)
  expect outcomes["accepted"] >= 100
}

test "the model and the server agree on each pair of gaps around a reading" {
  set_time_limit(5m)
  var steps = List<Step>()
  for before in [0, 3, 4] {
    for after in [0, 3, 4] {
      steps.push(Step { meter: :amber, action: :pass(:socket), gap: 4 })
      steps.push(Step { meter: :amber, action: :take_reading(:low), gap: before })
      steps.push(Step { meter: :amber, action: :pass(:battery), gap: after })
    }
  }

  expect modeled(steps, 13, :low, 5m).outcome == "accepted"
  expect modeled(steps, 16, :low, 5m).outcome == "no_test_after"
  check_against_model(steps)
}
