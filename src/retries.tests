// Each measurement is in the log once, whatever happens between a post and its retries.
import random
import tasks
import server/scenarios { Reply, kill, move_clock, start }
import server/test_db
import ./scenes { Rig, download, feeder, new_job, new_rig, signed_in, with_server }

with scenarios

fn is_refused_as(reply: Reply, code: Str) -> Bool {
  reply.status() == 409 and reply.text_at("code") == code
}

// ## Whatever comes between a post and its retry

type Meter = amber | blue
type Measurement = passing_test | failing_test | dead_reading | live_reading

type Step =
  | measure(Meter, Measurement)
  | retry_all
  | replace_key(Meter)
  | revoke_and_issue_key(Meter)
  | an_hour_passes
  | over_a_day_passes
  | restart

// Evenly drawn steps seldom put anything between a post and its retry. This has every kind.
fn shuffled_steps(seed: u64) -> List<Step> {
  var steps: List<Step> = [:retry_all, :retry_all, :an_hour_passes, :over_a_day_passes, :restart]
  for meter in Meter.all {
    steps.append([:replace_key(meter), :revoke_and_issue_key(meter), :revoke_and_issue_key(meter)])
    for measurement in Measurement.all {
      steps.append([:measure(meter, measurement), :measure(meter, measurement)])
    }
  }

  var rng = random.new(seed)
  rng.shuffle(edit steps)
  steps
}

// A meter's keys count up from 0, so the two meters use the same ones.
data Posted { meter: Meter, measurement: Measurement, key: Text, id: Int, is_old: Bool = false }

fn post(rig: Rig, measurement: Measurement, key: Str) -> Reply {
  match measurement {
    :passing_test => rig.test_at("230", key)
    :failing_test => rig.test_at("0", key)
    :dead_reading => rig.read("0", key)
    :live_reading => rig.read("230", key)
  }
}

fn retry(rig: Rig, first: Posted) {
  again = post(rig, first.measurement, first.key)
  expect again.status() == if first.is_old { 409 } else { 201 }
  if not first.is_old { expect again.int_at("id") == first.id }
}

fn check_logged_once(steps: [Step]) {
  with_server(() => {
    var admin = signed_in("admin"), posted = List<Posted>()
    site = new_rig(admin, "depot")
    var rigs = Meter.all.map(meter => site.with_new_meter(admin, meter.name))
    for step in steps {
      match step {
        :measure(meter, measurement) => {
          key = "{posted.count(earlier => earlier.meter == meter)}"
          id = post(rigs[Int(meter)], measurement, key).int_at("id")
          posted.push(Posted { meter, measurement, key, id })
        }
        :retry_all => for first in posted { retry(rigs[Int(first.meter)], first) }
        :replace_key(meter) => rigs[Int(meter)].replace_key(admin)
        :revoke_and_issue_key(meter) => rigs[Int(meter)].revoke_and_issue_key(admin)
        :an_hour_passes => move_clock(1h)
        :over_a_day_passes => {
          move_clock(25h)
          for edit first in posted { first.is_old = true }
          admin = signed_in("admin")
        }
        :restart => {
          kill()
          start([])
        }
      }
    }

    for first in posted { retry(rigs[Int(first.meter)], first) }
    expect download(admin, site.site, ["id"]) == posted.map(first => "{first.id}")
  })
}

test "each measurement is logged once, whatever comes before its retries" (seed: u64) {
  set_time_limit(20m)
  check_logged_once(shuffled_steps(seed))
}

test "a used idempotency key is refused for another measurement, until the meter's key is revoked" {
  with_server(() => {
    admin = signed_in("admin")
    var rig = new_rig(admin, "depot")
    _ = (rig.test_at("230", key: "k1"), rig.read("0.2", key: "k2"))
    expect is_refused_as(rig.read("0.2", key: "k1"), "key_reused")
    expect is_refused_as(rig.test_at("230", key: "k2"), "key_reused")
    expect is_refused_as(Rig { ..rig, source_id: 99 }.test_at("230", key: "k1"), "key_reused")
    rig.replace_key(admin)
    expect is_refused_as(rig.test_at("231", key: "k1"), "key_reused")
    rig.revoke_and_issue_key(admin)
    expect rig.test_at("231", key: "k1").status() == 201
    expect download(admin, rig.site, ["id"]).size == 3
  })
}

test "an old idempotency key that comes with another measurement isn't taken for a retry" {
  with_server(() => {
    rig = new_rig(signed_in("admin"), "depot")
    _ = (rig.read("0", key: "a"), rig.read("0", key: "b"), rig.test_at("230", key: "c"))
    move_clock(25h)
    expect rig.read("230", key: "a").int_at("id") == 4
    expect rig.post("readings", `{"conductor":"L2","measured_volts":0}`, "b").int_at("id") == 5
    expect rig.test_at("0", key: "c").int_at("id") == 6
  })
}

test "retries that race under a new key get their test, though its source has been retired" {
  with_server(() => {
    admin = signed_in("admin")
    var rig = new_rig(admin, "depot")
    first = rig.test_at("230", key: "first").body
    expect admin.delete("{rig.site}/sources/{rig.source_id}").status() == 204
    rig.revoke_and_issue_key(admin)
    expect tasks
      .map_index(3, _ => rig.test_at("230", key: "first"))
      .all(again => again.body == first)
    expect download(admin, rig.site, ["id"]) == ["1"]
  })
}

test "a reading is only a retry if it names the same isolation" {
  with_server(() => {
    var job = new_job(signed_in("admin"))
    another = job.manager.post("{job.a.site}/isolations", feeder).int_at("id")
    first = job.a.read_on(job.id, "L1-E", key: "k").int_at("id")
    expect job.a.read_on(another, "L1-E", key: "k").status() == 409

    // Revoking the key makes the library forget, so that only the fingerprint can tell.
    for at, body in [`,"isolation_id":1}`, `,"isolation_id":2}`, "}", `,"isolation_id":null}`] {
      job.a.revoke_and_issue_key(job.manager)
      again = job.a.post("readings", `{"conductor":"L1-E","measured_volts":0.2` + body, "k")
      expect (again.int_at("id") == first) == (at == 0)
    }

    expect test_db.rows("select id from reading").size == 3
  })
}

// ## A first test that's sent again

test "a first test that's sent again doesn't pass for the second, even with a new key" {
  with_server(() => {
    admin = signed_in("admin")
    var rig = new_rig(admin, "depot")
    before = rig.test_at("230", key: "first").int_at("id")
    id = rig.read_dead()
    expect rig.test_at("230", key: "first").int_at("id") == before
    rig.replace_key(admin)
    expect rig.test_at("230", key: "first").int_at("id") == before
    expect rig.outcome(id) == "provisional"
  })
}

test "a first test that's sent again doesn't pass for the second, once its key was revoked" {
  with_server(() => {
    admin = signed_in("admin")
    var rig = new_rig(admin, "depot")
    before = rig.test_at("230", key: "first").int_at("id")
    id = rig.read_dead()
    rig.revoke_and_issue_key(admin)
    again = rig.test_at("230", key: "first")
    expect rig.outcome(id) == "provisional"
    expect again.int_at("id") == before
  })
}

test "a first test that's sent again doesn't pass for the second, a day later" {
  with_server(() => {
    admin = signed_in("admin")
    rig = new_rig(admin, "depot")
    expect admin.patch(rig.site, `{"window_minutes":1440}`).status() == 200
    expect rig.test_at("230", key: "first").status() == 201
    move_clock(2h)
    id = rig.read_dead()
    move_clock(23h + 30m)
    again = rig.test_at("230", key: "first")
    expect rig.outcome(id) == "provisional"
    expect again.status() == 409
  })
}

// ## A retry that's written differently

test "a retry gets the first entry however it's written, and another measurement is refused" {
  with_server(() => {
    admin = signed_in("admin")
    rig = new_rig(admin, "depot")
    proving = rig.test_at("230", key: "k1")
    reading = rig.post("readings", `{"conductor":"L1","measured_volts":0.2}`, "k2")
    for body in [
      `{"measured_volts":230,"source_id":1}`,
      `{ "source_id": 1, "measured_volts": 230 }`,
      `{"source_id":1,"measured_volts":230.0}`,
    ] {
      again = rig.post("proving-tests", body, "k1")
      expect (again.status(), again.body) == (201, proving.body)
    }

    for body in [
      `{"measured_volts":0.200,"conductor":"L1","isolation_id":null}`,
      `{"conductor":"L1","measured_volts":0.1996}`,
    ] {
      again = rig.post("readings", body, "k2")
      expect (again.status(), again.body) == (201, reading.body)
    }

    expect is_refused_as(rig.test_at("231", key: "k1"), "key_reused")
    elsewhere = rig.post("readings", `{"conductor":"L2","measured_volts":0.2}`, "k2")
    expect is_refused_as(elsewhere, "key_reused")
    expect download(admin, rig.site, ["result"]) == ["passed", "provisional"]
  })
}

test "a retry with the same bytes gets the first reply, and any other shows the reading as it is" {
  with_server(() => {
    admin = signed_in("admin")
    rig = new_rig(admin, "depot")
    body = `{"conductor":"L1","measured_volts":0.2}`
    (_, first, _) = (rig.pass(), rig.post("readings", body, "k2"), rig.pass())
    same = rig.post("readings", body, "k2")
    expect (same.status(), same.body) == (201, first.body)
    expect same.text_at("status") == "provisional"

    reordered = rig.post("readings", `{"measured_volts":0.2,"conductor":"L1"}`, "k2")
    expect (reordered.status(), reordered.int_at("id")) == (201, first.int_at("id"))
    expect reordered.text_at("status") == "accepted"
    expect download(admin, rig.site, ["id"]).size == 3
  })
}

// A measurement as it would be logged, and some voltages that are all logged that way.
data Spellings { route: Str, fields: List<Str>, volts: List<Str> }

// Each differs from another in just one respect. Source 1 is of 230 V, and source 2 of 240 V.
const measurements: List<Spellings> = [
  Spellings {
    route: "proving-tests",
    fields: [`"source_id":1`],
    volts: ["235", "2.35e2", "234.9991"],
  },
  Spellings { route: "proving-tests", fields: [`"source_id":1`], volts: ["235.001", "235.0009"] },
  Spellings {
    route: "proving-tests",
    fields: [`"source_id":2`],
    volts: ["235", "235.0", "235.0009"],
  },
  Spellings { route: "readings", fields: [`"conductor":"L1"`], volts: ["0.2", "2E-1", "0.1991"] },
  Spellings { route: "readings", fields: [`"conductor":"L1"`], volts: ["0.201", "0.20001"] },
  Spellings { route: "readings", fields: [`"conductor":"L1"`], volts: ["-0.2", `"-0.1991"`] },
  Spellings { route: "readings", fields: [`"conductor":"L1"`], volts: ["0", "-0.0", "0e9"] },
  Spellings { route: "readings", fields: [`"conductor":"L2"`], volts: ["0", "0.000"] },
  Spellings { route: "readings", fields: [`"conductor":"L2"`, `"isolation_id":1`], volts: ["0"] },
  Spellings { route: "readings", fields: [`"conductor":"L2"`, `"isolation_id":2`], volts: ["0"] },
]

fn Spellings.any_body(self, edit rng: random.Rng) -> Text {
  var fields: List<Text> = ["\"measured_volts\":{@volts[rng.below(@volts.size)]}"]
  for field in @fields {
    fields.push(field.replace("L", ["L", `\u004c`][rng.below(2)]))
  }

  if @route == "readings" and @fields.size == 1 and rng.below(2) == 0 {
    fields.push(`"isolation_id":null`)
  }

  rng.shuffle(edit fields)
  space = ["", " ", "\n\t"][rng.below(3)]
  "\{{space}{fields.join(",{space}")}}"
}

test "a post under a used key is a retry exactly if it would be logged the same" (seed: u64) {
  set_time_limit(10m)
  with_server(() => {
    admin = signed_in("admin")
    var rig = new_rig(admin, "depot"), rng = random.new(seed)
    source = `{"name":"Socket","nominal_volts":240,"tolerance_volts":24}`
    expect admin.post("{rig.site}/sources", source).int_at("id") == 2
    for id in 1..=2 {
      expect admin.post("{rig.site}/isolations", feeder).int_at("id") == id
    }

    var ids = List<Int>()
    for key, first in measurements {
      ids.push(rig.post(first.route, first.any_body(edit rng), "{key}").int_at("id"))
    }

    if rng.below(2) == 0 { rig.replace_key(admin) }
    for key, sent in measurements {
      again = rig.post(sent.route, sent.any_body(edit rng), "{key}")
      expect again.status() == 201 and again.int_at("id") == ids[key]
      other_key = (key + 1 + rng.below(ids.size - 1)) % ids.size
      mixed_up = rig.post(sent.route, sent.any_body(edit rng), "{other_key}")
      expect is_refused_as(mixed_up, "key_reused")
    }

    move_clock(25h)
    for key, sent in measurements {
      expect is_refused_as(rig.post(sent.route, sent.any_body(edit rng), "{key}"), "already_done")
    }

    logged = download(admin, rig.site, ["meter", "id"]).filter(line => not line.starts_with("|"))
    expect logged == ids.map(id => "depot meter|{id}")
  })
}

test "twins that are written differently and race are logged once" {
  with_server(() => {
    admin = signed_in("admin")
    rig = new_rig(admin, "depot")
    replies = tasks.map_index(4, zeros => rig.test_at("230.0{"0".repeat(zeros)}", key: "twin"))
    expect replies.all(reply => reply.status() == 201 and reply.int_at("id") == 1)
    expect download(admin, rig.site, ["id"]) == ["1"]
  })
}

// ## Saved fingerprints

// If these changed, a retry of a post from before the upgrade could be logged again.
test "each kind of post is saved with the fingerprint that earlier builds gave it" {
  with_server(() => {
    job = new_job(signed_in("admin"))
    _ = job.a.test_at("229.9996", key: "k1")
    _ = job.a.post("readings", `{"conductor":"L1","measured_volts":0.2}`, "k2")
    _ = job.a.read_on(job.id, "L1-E", -0.2, "k3")
    saved = test_db.rows("""
      select encode(fingerprint, 'hex')
      from (select id, fingerprint from proving_test union select id, fingerprint from reading) entry
      order by id
      """)
    expect saved.map(cells => cells[0] else "null") == [
      "bfcc79f1aa644ca18aa99adc4a602521d5f0c745ea0ac16598ac4b5a0c280a82",  // k1\n1 229.999
      "216c9dcd91e5ec8e80874178903cabe3909505a9431e14aa7990f8325e2af51d",  // k2\nL1 0.200
      "6dce0bf2cc84dc24cf4bf4c3080381bb378ba0bd717a0395648c4d0f671db783",  // k3\nL1-E -0.200\n1
    ]
  })
}
