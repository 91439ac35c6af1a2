import tasks
import server/scenarios { move_clock }
import server/test_db
import ./scenes { Rig, download, feeder, new_job, new_rig, signed_in, with_server }

with scenarios

test "a reading is provisional until the same meter passes its second test" {
  with_server(() => {
    admin = signed_in("admin")
    rig = new_rig(admin, "depot")
    neighbor = rig.with_new_meter(admin)
    before = rig.pass()
    move_clock(4m)
    (first, second) = (rig.read_dead(), rig.read_dead())
    expect rig.outcome(first) == "provisional"

    move_clock(4m)
    _ = neighbor.pass()
    _ = neighbor.fail_test()
    expect rig.outcome(first) == "provisional"

    after = rig.pass()
    _ = rig.pass()
    for id in [first, second] {
      shown = admin.get("{rig.site}/readings/{id}")
      expect shown.text_at("status") == "accepted"
      expect (shown.int_at("test_before_id"), shown.int_at("test_after_id")) == (before, after)
    }
  })
}

test "a test that's too old, or that failed, doesn't open the bracket" {
  with_server(() => {
    rig = new_rig(signed_in("admin"), "depot")
    _ = rig.pass()
    move_clock(5m + 1s)
    stale = rig.read_dead()
    (failed, spoiled, _) = (rig.fail_test(), rig.read_dead(), rig.pass())
    expect rig.outcome(stale) == "no_test_before" and rig.tests_of(stale) == (none, none)
    expect rig.outcome(spoiled) == "test_failed_before" and rig.tests_of(spoiled) == (failed, none)
  })
}

test "a reading that shows a voltage fails as it arrives" {
  with_server(() => {
    rig = new_rig(signed_in("admin"), "depot")
    _ = rig.pass()
    (dead, live) = (rig.read("-3"), rig.read("3.001"))
    expect dead.text_at("status") == "provisional" and live.text_at("status") == "failed"
    _ = rig.pass()
    expect rig.outcome(dead.int_at("id")) == "accepted"
    expect rig.outcome(live.int_at("id")) == "voltage_present"

    failed = rig.meter.get("{rig.site}/readings?status=failed")
    expect failed.int_at("items.size") == 1 and failed.int_at("items.0.id") == live.int_at("id")
  })
}

test "a reading is held to its own site's limit, in either polarity" {
  with_server(() => {
    admin = signed_in("admin")
    limits: List<Volts> = [0, 0.5, 3, 50]
    rigs = limits.map(limit => new_rig(admin, "site{limit.units}", limit))
    for at, rig in rigs {
      limit = limits[at]
      _ = rig.pass()
      shown: List<Volts> = [limit, -limit, limit + 0.001, -limit - 0.001]
      ids = shown.map(volts => rig.read("{volts}").int_at("id"))
      _ = rig.pass()
      expect ids.map(id => rig.outcome(id))
        == ["accepted", "accepted", "voltage_present", "voltage_present"]
    }
  })
}

test "each reading is judged alone, whatever its conductor showed before or after it" {
  with_server(() => {
    rig = new_rig(signed_in("admin"), "depot")
    _ = rig.pass()
    ids = [rig.read_dead(), rig.read("230").int_at("id"), rig.read_dead()]
    _ = rig.pass()
    expect ids.map(id => rig.outcome(id)) == ["accepted", "voltage_present", "accepted"]
  })
}

test "a key can't post or read another site's readings" {
  with_server(() => {
    admin = signed_in("admin")
    (rig, other) = (new_rig(admin, "depot"), new_rig(admin, "yard"))
    id = rig.read_dead()
    expect Rig { ..rig, meter: other.meter }.read("0").status() == 404
    expect Rig { ..rig, meter: admin }.read("0").status() == 401
    for path in ["{rig.site}/readings", "{rig.site}/readings/{id}", "{other.site}/readings/{id}"] {
      expect other.meter.get(path).status() == 404
    }

    expect other.meter.get("{other.site}/readings").int_at("items.size") == 0
  })
}

test "readings that race a test are accepted exactly if they come before it in the log" {
  with_server(() => {
    rig = new_rig(signed_in("admin"), "depot")
    _ = rig.pass()
    ids = simulate(only: [], () => tasks.map_index(4, i => if i == 2 {
      rig.pass()
    } else {
      rig.read_dead()
    }))

    for id in [ids[0], ids[1], ids[3]] {
      expect rig.outcome(id) == if id < ids[2] { "accepted" } else { "provisional" }
    }
  })
}

// ## Readings that name an isolation

test "a point shows its latest reading, from any meter, and one that's on no point is still logged" {
  with_server(() => {
    job = new_job(signed_in("admin"))
    _ = (job.a.pass(), job.read(job.a, ["L1-E"]), job.b.pass())
    move_clock(1m)
    second = job.read(job.a, ["L2-E"])[0]
    _ = job.a.pass()
    move_clock(-30s)
    first = job.read(job.b, ["L1-E"])[0]
    for stray in ["L3-e", "L3-E "] {
      expect job.a.read_on(job.id, stray).int_at("isolation_id") == job.id
    }

    unnamed = job.a.post("readings", `{"conductor":"L3-E","measured_volts":0}`)
    expect unnamed.json_at("isolation_id") == "null"
    another = job.manager.post("{job.a.site}/isolations", feeder).int_at("id")
    expect job.a.read_on(another, "L3-E").status() == 201

    expect job.points() == "provisional accepted null"
    expect job.points("reading_id") == "{first} {second} null"
    log = download(job.manager, job.a.site, [
      "conductor", "isolation_id", "circuit", "permit", "points",
    ])
    expect log[8..10] == ["L3-E |1|Feeder 4|PTW-118|", "L3-E||||"]
  })
}

test "a reading that names an unknown isolation, or another site's, gets 404 and isn't logged" {
  with_server(() => {
    job = new_job(signed_in("admin"))
    other = new_rig(job.manager, "yard")
    theirs = other.read_on(job.id, "L1-E", 230)
    expect theirs.status() == 404
    for id in [job.id + 1, 0, -1, Int.max_value()] {
      unknown = other.read_on(id, "L1-E", 230)
      expect (unknown.status(), unknown.body) == (404, theirs.body)
    }

    expect test_db.rows("select id from reading").is_empty()
  })
}

test "a reading that misspells isolation_id gets 400, and changes nothing" {
  with_server(() => {
    admin = signed_in("admin")
    rig = new_rig(admin, "depot")
    isolation = `{"circuit":"Feeder 4","points":["L1"],"minutes":60}`
    expect admin.post("{rig.site}/isolations", isolation).int_at("id") == 1
    log = download(admin, rig.site, scenes.all_columns)
    reply = rig.post("readings", `{"conductor":"L1","measured_volts":230,"isolation":1}`)
    expect (reply.status(), reply.text_at("code")) == (400, "unknown_name")
    expect reply.text_at("field") == "isolation"
    expect download(admin, rig.site, scenes.all_columns) == log
    expect admin.get("{rig.site}/isolations/1").text_at("status") == "unproved"
  })
}
