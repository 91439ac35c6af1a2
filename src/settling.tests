import server/scenarios { becomes_true, consistently, kill, move_clock, start, wait }
import ./scenes { breaks, new_rig, signed_in, with_server }

with scenarios

test "without a second test, a reading fails as its window closes, and stays failed" {
  with_server(() => {
    rig = new_rig(signed_in("admin"), "depot")
    _ = rig.pass()
    id = rig.read_dead()
    move_clock(4m + 55s)
    expect consistently(4s, () => rig.outcome(id) == "provisional")
    expect becomes_true(3s, () => rig.outcome(id) == "no_test_after")

    _ = rig.pass()
    expect rig.outcome(id) == "no_test_after"

    // Nor does it help if the clock goes back into the window.
    move_clock(-2m)
    after = rig.pass()
    expect rig.outcome(id) == "no_test_after"
    expect breaks(
      "verdict_is_final",
      """
        update reading set status = 'accepted', reason = null, test_after_id = {after} where id = {id}
        """,
    )
  })
}

test "without a first test, a reading fails as its window closes" {
  with_server(() => {
    rig = new_rig(signed_in("admin"), "depot")
    id = rig.read_dead()
    _ = rig.pass()
    move_clock(5m)
    expect becomes_true(3s, () => rig.outcome(id) == "no_test_before")
  })
}

test "a test that's late doesn't count, even if it gets there before the job does" {
  with_server(() => {
    rig = new_rig(signed_in("admin"), "depot")
    _ = rig.pass()
    id = rig.read_dead()
    move_clock(5m + 1ms)
    late = rig.test_at("230")
    shown = rig.meter.get("{rig.site}/readings/{id}")
    expect shown.text_at("reason") == "no_test_after"
    expect shown.text_at("decided_at") == late.text_at("taken_at")
  })
}

test "a window that closes while the server is off fails its reading at the next start" {
  with_server(() => {
    rig = new_rig(signed_in("admin"), "depot")
    _ = rig.pass()
    accepted = rig.read_dead()
    _ = rig.pass()
    left_open = rig.read_dead()
    kill()
    wait(1h)
    start([])
    expect becomes_true(5s, () => rig.outcome(left_open) == "no_test_after")
    expect rig.outcome(accepted) == "accepted"
  })
}

test "a reading keeps the window that it was taken under" {
  with_server(() => {
    admin = signed_in("admin")
    rig = new_rig(admin, "depot")
    _ = rig.pass()
    under_five = rig.read_dead()
    expect admin.patch(rig.site, `{"window_minutes":30}`).status() == 200
    under_thirty = rig.read_dead()
    move_clock(10m)
    _ = rig.pass()
    expect rig.outcome(under_five) == "no_test_after" and rig.outcome(under_thirty) == "accepted"
  })
}
