const noon: Moment = Moment.from_seconds(1_800_014_400)

const dead: Reading = Reading {
  id: 2,
  meter_id: 7,
  taken_at: noon,
  measured_volts: 0.2,
  max_dead_volts: 3,
  window_minutes: 5,
}

fn earlier(gap: Duration) -> Test {
  Test { id: 1, meter_id: 7, taken_at: noon - gap, passed: true }
}

fn later(gap: Duration) -> Test {
  Test { id: 3, meter_id: 7, taken_at: noon + gap, passed: true }
}

fn failing(proving: Test) -> Test { Test { ..proving, passed: false } }

test "tests count up to the very edges of the window" {
  expect judge(dead, earlier(5m), later(5m), noon + 5m) == :accepted(3)
  expect judge(dead, earlier(0s), later(0s), noon) == :accepted(3)
  expect judge(dead, earlier(5m + 1us), later(1m), noon + 1m) == :failed(:no_test_before)
  expect judge(dead, earlier(1m), later(5m + 1us), noon + 5m + 1us) == :failed(:no_test_after)
}

test "a reading is provisional until its window has closed" {
  expect dead.closes_at() == noon + 5m
  expect judge(dead, earlier(1m), none, noon + 5m) == :provisional
  expect judge(dead, earlier(1m), none, noon + 5m + 1us) == :failed(:no_test_after)
}

test "a reading with no test before it fails at once" {
  expect judge(dead, none, none, noon) == :failed(:no_test_before)
  expect judge(dead, none, later(1m), noon + 6m) == :failed(:no_test_before)
}

test "a failed test spoils a reading up to the very edges of the window" {
  gap = each(0s, 5m)
  expect judge(dead, failing(earlier(gap)), none, noon) == :failed(:test_failed_before)
  expect judge(dead, failing(earlier(gap)), later(1m), noon + 1m) == :failed(:test_failed_before)
  expect judge(dead, earlier(1m), failing(later(gap)), noon + gap) == :failed(:test_failed_after)

  beyond = 5m + 1us
  expect judge(dead, failing(earlier(beyond)), none, noon) == :failed(:no_test_before)
  expect judge(dead, earlier(1m), failing(later(beyond)), noon + beyond) == :failed(:no_test_after)
}

test "another meter's test doesn't count, whether it passed or failed" {
  passed = each(true, false)
  expect judge(dead, Test { ..earlier(1m), meter_id: 8, passed }, later(1m), noon + 1m)
    == :failed(:no_test_before)
  expect judge(dead, earlier(1m), Test { ..later(1m), meter_id: 8, passed }, noon + 1m)
    == :provisional
}

test "a test whose time is on the wrong side, as after the clock is set back, only spoils" {
  expect judge(dead, earlier(-1s), later(1m), noon + 1m) == :failed(:no_test_before)
  expect judge(dead, earlier(1m), later(-1s), noon - 1s) == :provisional
  expect judge(dead, failing(earlier(-1s)), none, noon) == :failed(:test_failed_before)
  expect judge(dead, earlier(1m), failing(later(-1s)), noon - 1s) == :failed(:test_failed_after)
}

test "a live conductor fails at once, whatever the tests say" {
  live = Reading { ..dead, measured_volts: 230 }
  expect judge(live, earlier(1m), none, noon) == :failed(:voltage_present)
  expect judge(live, failing(earlier(1m)), none, noon) == :failed(:voltage_present)
  expect judge(live, none, none, noon) == :failed(:voltage_present)
  expect judge(live, earlier(1m), later(1m), noon + 1m) == :failed(:voltage_present)
}
