// The whole service under crashes, outages and lost replies.
import server/scenarios { becomes_true, checkpoint, move_clock, wait }
import server/test_db
import ./scenes { new_job, new_rig, signed_in, supervisor_mail, with_server }

with scenarios

test "whatever fails while a meter posts, its retry is recorded once" {
  set_time_limit(10m)
  with_server(() => {
    rig = new_rig(signed_in("admin"), "depot")
    _ = rig.pass()
    id = rig.read_dead()
    _ = simulate(() => rig.test_at("230", key: "second"))
    expect becomes_true(1m, () => rig.test_at("230", key: "second").end is :status(201))
    expect test_db.rows("select id from proving_test").size == 2
    expect rig.outcome(id) == "accepted"
  })
}

test "whatever fails as a window closes, the reading fails and the supervisor is told" {
  set_time_limit(10m)
  with_server(() => {
    rig = new_rig(signed_in("admin"), "depot")
    _ = rig.pass()
    id = rig.read_dead()
    since = checkpoint()
    move_clock(5m)
    simulate(() => wait(2s))
    expect becomes_true(
      5m,
      () => not test_db.rows("select id from reading where told_at is not null").is_empty(),
    )
    expect rig.outcome(id) == "no_test_after"
    expect not supervisor_mail(since).is_empty()
  })
}

test "whatever fails while a meter posts a failed test, its reading fails and the supervisor is told" {
  set_time_limit(10m)
  with_server(() => {
    rig = new_rig(signed_in("admin"), "depot")
    (_, id) = (rig.pass(), rig.read_dead())
    since = checkpoint()
    _ = simulate(() => rig.test_at("0", key: "second"))
    expect becomes_true(1m, () => rig.test_at("0", key: "second").end is :status(201))
    expect becomes_true(
      5m,
      () => not test_db.rows("select id from reading where told_at is not null").is_empty(),
    )
    expect test_db.rows("select id from proving_test").size == 2
    expect rig.outcome(id) == "test_failed_after"
    expect not supervisor_mail(since).is_empty()
  })
}

test "whatever fails while a meter posts a voltage, its isolation goes live and work is stopped" {
  set_time_limit(10m)
  with_server(() => {
    job = new_job(signed_in("admin"))
    job.prove_it(job.a)
    since = checkpoint()
    _ = simulate(() => job.b.read_on(job.id, "L1-E", 230, "live"))
    expect becomes_true(1m, () => job.b.read_on(job.id, "L1-E", 230, "live").end is :status(201))
    expect becomes_true(
      5m,
      () => since.outgoing_calls("MAIL").any(mail => mail.body.starts_with("STOP WORK")),
    )
    expect job.history() == "unproved dead live"
  })
}

fn check_lapse_is_told(wait_under_faults: fn()) {
  with_server(() => {
    job = new_job(signed_in("admin"), minutes: 1)
    since = checkpoint()
    move_clock(1m)
    wait_under_faults()
    expect becomes_true(
      5m,
      () => since.outgoing_calls("MAIL").any(mail => mail.body.contains("L3-E")),
    )
    expect job.history() == "unproved closed"
  })
}

test "whatever fails as an isolation runs out, it's closed once and the supervisor is told" {
  set_time_limit(10m)
  check_lapse_is_told(() => simulate(() => wait(2s)))
}

// The replay depends on the order of the scene's requests, and passes even if its faults miss. So
// after changing how a job is set up, see that this still fails without the retry in `add_admin`.
test "the server comes back from a power cut, though its connection is reset as it adds the admin" {
  check_lapse_is_told(
    () => simulate(
      replay: "random_fault(step, 1), random_fault(step, 15), random_fault(step, 16), order(4015401472), dice(198544)",
      () => wait(2s),
    )
  )
}
