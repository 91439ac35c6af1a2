// An isolation against a plain model of its status, its points, its rows in the log and its mail.
import random
import server/scenarios { checkpoint, move_clock, wait }
import ./period_model { check_periods_against_model }
import ./reading_model { Meter, Step, id_at, modeled, set_up, tick }
import ./scenes { Job, signed_in, with_server }

with scenarios

// The isolation's points are L1 and L2.
table Place | conductor: Str | names_it: Bool {
  first     | "L1"           | true
  second    | "L2"           | true
  stray     | "l1"           | true
  unnamed   | "L1"           | false
}

const isolation_time = 10m

// `places` has where each step's reading is taken. A manager closes the isolation just before the
// step at `closed_at`, if there is one.
data Shift { steps: List<Step>, places: List<Place>, closed_at: Int }

// The first step that comes after the isolation's time has run out, or else the number of steps.
fn Shift.run_out_at(self) -> Int {
  for at in 0..@steps.size {
    if tick * @steps[..at + 1].sum(step => step.gap) > isolation_time { return at }
  }

  @steps.size
}

// How many steps are taken before it's closed.
fn Shift.open_for(self) -> Int { min(@run_out_at(), @closed_at) }

// Returns each reading that counts, with its position and its outcome after `done` steps.
fn Shift.counted(self, done: Int) -> List<(Int, Text)> {
  var readings = List<(Int, Text)>()
  for at in 0..min(done, @open_for()) {
    if @steps[at].action is :take_reading(shown) and @places[at].names_it {
      readings.push((at, modeled(@steps[..done], at, shown, 0s).outcome))
    }
  }

  readings
}

fn Shift.latest(self, done: Int, place: Place) -> (Int, Text)? {
  @counted(done).filter(reading => @places[reading.0] == place).last()
}

fn Shift.unproved(self, done: Int) -> List<Str> {
  [Place.first, :second]
    .filter(place => @latest(done, place).map(reading => reading.1 == "accepted") != some(true))
    .map(place => place.conductor)
}

fn Shift.status(self, done: Int) -> Text {
  if done > @open_for() { return "closed" }
  if @counted(done).any(reading => reading.1 == "voltage_present") { return "live" }
  if @unproved(done).is_empty() { "dead" } else { "unproved" }
}

// Returns each status that it has had after `done` steps.
fn Shift.history(self, done: Int) -> List<Text> {
  var statuses = List.filled_by(done + 1, so_far => @status(so_far))
  statuses.dedup()
  statuses
}

// Voltages are rare, since one makes the rest of the shift dull.
fn isolation_shift(seed: u64) -> Shift {
  var rng = random.new(seed)
  steps = List.filled_by(40, _ => Step {
    meter: Meter.all[rng.below(2)],
    action: match rng.below(40) {
      0..=19 => :pass(:socket)
      20..=21 => :fail_test(:socket)
      22..=38 => :take_reading(:low)
      else => :take_reading(:mains)
    },
    gap: if rng.below(10) == 0 { 1 + rng.below(4) } else { 0 },
  })

  places = steps.map(_ => Place.all[[0, 0, 0, 1, 1, 1, 2, 3][rng.below(8)]])
  Shift { steps, places, closed_at: 15 + rng.below(60) }
}

fn check_isolation_against_model(shift: Shift) {
  with_server(() => {
    manager = signed_in("admin")
    rigs = set_up(manager)
    (a, b) = (rigs[(:amber, :socket)], rigs[(:blue, :socket)])
    body = `{"circuit":"Feeder","points":["L1","L2"],"minutes":10}`
    job = Job { manager, id: manager.post("{a.site}/isolations", body).int_at("id"), a, b, c: b }
    since = checkpoint()
    var ids = List<Text>()
    for at, step in shift.steps {
      move_clock(tick * step.gap)
      if at == shift.closed_at { expect job.close().status() == 200 }
      (rig, place) = (rigs[(step.meter, :socket)], shift.places[at])
      posted = match step.action {
        :take_reading(shown) if place.names_it => rig.read_on(job.id, place.conductor, shown.volts)
        :take_reading(shown) =>
          rig.post("readings", "\{\"conductor\":\"L1\",\"measured_volts\":{shown.volts}}")
        :pass(_) => rig.test_at("230")
        else => rig.test_at("0")
      }

      ids.push(posted.json_at("id"))
      shown = manager.get(job.path())
      expect shown.text_at("status") == shift.status(at + 1)
      for point in [Place.first, :second] {
        latest = shift.latest(at + 1, point)
        expect shown.json_at("points.{Int(point)}.reading_id")
          == id_at(ids, latest.map(reading => reading.0), "null")
      }
    }

    move_clock(isolation_time)
    wait(5s)
    end = shift.open_for()
    expect job.history() == (shift.history(end) + ["closed"]).join(" ")

    mails = since.outgoing_calls("MAIL")
    stops = mails.filter(mail => mail.body.starts_with("STOP WORK"))
    expect stops.filter_map(mail => mail.body.words().last()?.to_int()).sorted()
      == shift.stops().filter_map(at => ids[at].to_int())
    lapses = mails.filter(mail => mail.body.contains("ran out of time"))
    expect lapses.map(mail => ["L1", "L2"].filter(point => mail.body.words().has(point)))
      == if shift.has_lapsed() { [shift.unproved(end)] } else { [] }
    check_periods_against_model(job)
  })
}

// Returns the positions of the readings that stop work.
fn Shift.stops(self) -> List<Int> {
  @counted(@steps.size)
    .filter(reading => reading.1 == "voltage_present" and @history(reading.0).has("dead"))
    .map(reading => reading.0)
}

fn Shift.has_lapsed(self) -> Bool {
  @run_out_at() <= @closed_at and @status(@open_for()) == "unproved"
}

test "an isolation has the status that the model gives it, after each step of a shift" (seed: u64) {
  set_time_limit(20m)
  check_isolation_against_model(isolation_shift(seed))
}

test "those shifts reach each change of status, each way of closing and each kind of mail" {
  var seen = Map<Text, Int>()
  for seed in 0..40 {
    shift = isolation_shift(u64(seed))
    history = shift.history(shift.steps.size)
    for at in 1..history.size { seen.increment("{history[at - 1]} to {history[at]}") }
    if not shift.stops().is_empty() { seen.increment("stops work") }
    if shift.has_lapsed() { seen.increment("lapses") }
    if shift.closed_at < shift.run_out_at() { seen.increment("closed in time") }
  }

  expect seen.size == 10 and seen.all((_, count) => count >= 3)
}
