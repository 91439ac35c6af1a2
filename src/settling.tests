import tasks
import server/scenarios { becomes_true, checkpoint, consistently, kill, move_clock, start, wait }
import ./scenes {
  Rig, new_rig, shortly, signed_in, supervisor_mail, time_at, while_locked, with_server,
}

with scenarios

test "without a second test, a reading fails as its window closes, and stays failed" {
  with_server(() => {
    rig = new_rig(signed_in("admin"), "depot")
    _ = rig.pass()
    id = rig.read_dead()
    move_clock(4m + 55s)
    expect consistently(4s, () => rig.outcome(id) == "provisional")
    expect becomes_true(3s, () => rig.outcome(id) == "no_test_after")

    _ = rig.pass()
    expect rig.outcome(id) == "no_test_after"

    // Nor does it help if the clock goes back into the window.
    move_clock(-2m)
    _ = rig.pass()
    expect rig.outcome(id) == "no_test_after"
  })
}

test "without a test in the window before it, a reading fails as it arrives, and stays failed" {
  with_server(() => {
    rig = new_rig(signed_in("admin"), "depot")
    if each<Str?>(none, "230", "0") is some(volts) {
      expect rig.test_at(volts).status() == 201
      move_clock(5m + 1s)
    }

    since = checkpoint()
    reply = rig.read("0.2")
    expect reply.status() == 201
    expect (reply.text_at("status"), reply.text_at("reason")) == ("failed", "no_test_before")
    expect (reply.json_at("test_before_id"), reply.json_at("test_after_id")) == ("null", "null")
    expect becomes_true(5s, () => since.outgoing_calls("MAIL").size == 1)

    _ = rig.pass()
    move_clock(5m)
    expect consistently(3s, () => rig.outcome(reply.int_at("id")) == "no_test_before")
    expect since.outgoing_calls("MAIL").size == 1
  })
}

test "a test that's late doesn't count, even if it gets there before the job does" {
  with_server(() => {
    rig = new_rig(signed_in("admin"), "depot")
    _ = rig.pass()
    id = rig.read_dead()
    move_clock(5m + 1ms)
    late = rig.test_at("230")
    shown = rig.meter.get("{rig.site}/readings/{id}")
    expect shown.text_at("reason") == "no_test_after"
    expect shown.text_at("decided_at") == late.text_at("taken_at")
  })
}

test "a test that's timed inside the window counts, though it's saved after the window closes" {
  with_server(() => {
    rig = new_rig(signed_in("admin"), "depot")
    _ = rig.pass()
    id = rig.read_dead()
    since = checkpoint()
    move_clock(5m - 1s)

    // The test's insert has to wait for its source, which gives the job two seconds to go first.
    (_, second) = tasks.all(
      () => while_locked("select id from source for update", () => wait(3s)),
      () => shortly(() => rig.test_at("230")),
    )
    expect second.status() == 201
    expect consistently(3s, () => rig.outcome(id) == "accepted")
    expect rig.meter.get("{rig.site}/readings/{id}").int_at("test_after_id") == second.int_at("id")
    expect since.outgoing_calls("MAIL").is_empty()
  })
}

test "a test that waits while the job fails a reading isn't logged as inside its window" {
  with_server(() => {
    rig = new_rig(signed_in("admin"), "depot")
    _ = rig.pass()
    ids = [rig.read_dead(), rig.read_dead()]
    since = checkpoint()
    move_clock(5m - 1s)

    // The test arrives in time, but has to wait for one reading while the job fails the other.
    (_, second) = tasks.all(
      () => while_locked("select id from reading where id = {ids[0]} for update", () => {
        expect becomes_true(4s, () => rig.outcome(ids[1]) == "no_test_after")
      }),
      () => shortly(() => rig.test_at("230")),
    )
    for id in ids {
      shown = rig.meter.get("{rig.site}/readings/{id}")
      expect time_at(second, "taken_at") > time_at(shown, "closes_at")
      expect shown.text_at("reason") == "no_test_after"
    }

    wait(5s)
    expect since.outgoing_calls("MAIL").size == 2
  })
}

test "a window that closes while the server is off fails its reading at the next start" {
  with_server(() => {
    rig = new_rig(signed_in("admin"), "depot")
    _ = rig.pass()
    accepted = rig.read_dead()
    _ = rig.pass()
    left_open = rig.read_dead()
    kill()
    wait(1h)
    start([])
    expect becomes_true(5s, () => rig.outcome(left_open) == "no_test_after")
    expect rig.outcome(accepted) == "accepted"
  })
}

test "a reading keeps the window that it was taken under" {
  with_server(() => {
    admin = signed_in("admin")
    rig = new_rig(admin, "depot")
    _ = rig.pass()
    under_five = rig.read_dead()
    expect admin.patch(rig.site, `{"window_minutes":30}`).status() == 200
    under_thirty = rig.read_dead()
    move_clock(10m)
    _ = rig.pass()
    expect rig.outcome(under_five) == "no_test_after" and rig.outcome(under_thirty) == "accepted"
  })
}

// ## Failed tests

test "a failed test at once fails its own meter's waiting readings, for good" {
  with_server(() => {
    admin = signed_in("admin")
    rig = new_rig(admin, "depot")
    other = rig.with_new_meter(admin)
    since = checkpoint()
    (passed, _) = (rig.pass(), other.pass())
    (ids, others) = ([rig.read_dead(), rig.read_dead()], other.read_dead())
    failed = rig.fail_test()
    for others_outcome in ["provisional", "accepted"] {
      expect other.outcome(others) == others_outcome
      for id in ids {
        expect rig.outcome(id) == "test_failed_after" and rig.tests_of(id) == (passed, failed)
      }

      _ = (rig.pass(), other.pass())
    }

    wait(5s)
    mails = supervisor_mail(since)
    expect mails.filter_map(mail => mail.body.words().last()?.to_int()).sorted() == ids[..]
    for part in ["failed a proving test after", "Proving unit", "0.000 V"] {
      expect mails.all(mail => mail.body.contains(part))
    }
  })
}

test "a reading fails as it arrives while its meter's latest test is a failure" {
  with_server(() => {
    rig = new_rig(signed_in("admin"), "depot")
    since = checkpoint()
    (_, failed, reply) = (rig.pass(), rig.fail_test(), rig.read("0.2"))
    expect reply.status() == 201
    expect (reply.text_at("status"), reply.text_at("reason")) == ("failed", "test_failed_before")
    expect reply.int_at("test_before_id") == failed and reply.json_at("test_after_id") == "null"

    (before, id, after) = (rig.pass(), rig.read_dead(), rig.pass())
    expect rig.outcome(id) == "accepted" and rig.tests_of(id) == (before, after)
    first = reply.int_at("id")
    expect rig.outcome(first) == "test_failed_before" and rig.tests_of(first) == (failed, none)

    wait(5s)
    [mail] = since.outgoing_calls("MAIL") else panic("there's one mail in all")
    for part in ["failed a proving test before", "Proving unit", "0.000 V"] {
      expect mail.body.contains(part)
    }
  })
}

test "a failed test leaves an accepted reading alone" {
  with_server(() => {
    rig = new_rig(signed_in("admin"), "depot")
    since = checkpoint()
    (before, id, after, _) = (rig.pass(), rig.read_dead(), rig.pass(), rig.fail_test())
    wait(5s)
    expect rig.outcome(id) == "accepted" and rig.tests_of(id) == (before, after)
    expect since.outgoing_calls("MAIL").is_empty()
  })
}

test "a live reading after a failed test fails for its voltage, and names the test" {
  with_server(() => {
    rig = new_rig(signed_in("admin"), "depot")
    (_, failed, id) = (rig.pass(), rig.fail_test(), rig.read("230").int_at("id"))
    expect rig.outcome(id) == "voltage_present" and rig.tests_of(id) == (failed, none)
  })
}

// verdict.tests and database.tests have the window's very last moment, which a request can't hit.
test "a failed test only spoils a reading until its window closes, whether or not the job has run" {
  with_server(() => {
    rig = new_rig(signed_in("admin"), "depot")
    (before, id) = (rig.pass(), rig.read_dead())
    (gap, has_job_run) = each((5m - 1s, false), (5m + 1s, false), (5m + 1s, true))
    move_clock(gap)
    if has_job_run { wait(3s) }
    expect (rig.outcome(id) != "provisional") == has_job_run

    failed = rig.test_at("206.999").int_at("id")
    expect (rig.outcome(id), rig.tests_of(id))
      == if gap < 5m {
        ("test_failed_after", (before, failed))
      } else {
        ("no_test_after", (before, none))
      }
  })
}

test "a retry of a failed test spoils nothing, and nor does a post that's refused" {
  with_server(() => {
    admin = signed_in("admin")
    var rig = new_rig(admin, "depot")
    retired_id = scenes.new_source(admin, rig.site)
    expect admin.delete("{rig.site}/sources/{retired_id}").status() == 204
    (failed, _, id) = (rig.test_at("0", key: "first").int_at("id"), rig.pass(), rig.read_dead())
    if each(false, true) { rig.revoke_and_issue_key(admin) }
    expect rig.test_at("0", key: "first").int_at("id") == failed
    expect Rig { ..rig, source_id: retired_id }.test_at("0").status() == 409
    expect rig.outcome(id) == "provisional"
    _ = rig.pass()
    expect rig.outcome(id) == "accepted"
  })
}

test "setting the clock back doesn't hide a failed test on either side" {
  with_server(() => {
    rig = new_rig(signed_in("admin"), "depot")
    _ = rig.pass()
    move_clock(2m)
    waiting = rig.read_dead()
    move_clock(-3m)
    failed = rig.fail_test()
    expect rig.outcome(waiting) == "test_failed_after"

    // The failed test is timed before the pass, and then after the reading.
    for jump in [3m, -4m] {
      move_clock(jump)
      id = rig.read_dead()
      expect rig.outcome(id) == "test_failed_before" and rig.tests_of(id) == (failed, none)
    }
  })
}

test "once the clock is set back, a reading goes by the latest pass that isn't timed after it" {
  with_server(() => {
    rig = new_rig(signed_in("admin"), "depot")
    before = rig.pass()
    move_clock(2m)
    _ = rig.pass()
    move_clock(-1m)
    (id, after) = (rig.read_dead(), rig.pass())
    expect rig.outcome(id) == "accepted" and rig.tests_of(id) == (before, after)
  })
}
