// The database's rules for a verdict, on rows that are written straight into it. That's the only
// way to put a test within a microsecond of a window's edge.
import server/scenarios
import server/test_db
import ./scenes { breaks, new_meter, new_rig, signed_in, with_server }
import ./values { Volts }

with scenarios

// A proving test. `gap` is how long before or after the reading it was taken.
data Side { gap: Duration = 1m, meter_id: Int = 1, passed: Bool = true }

// A reading by meter 1 with a window of five minutes, and the tests on either side of it. The
// defaults are a reading that's rightly accepted.
data Bracket {
  earlier: Side? = none,
  before: Side? = Side {},
  volts: Volts = 0.2,
  after: Side? = Side {},
  later: Side? = none,
}

const failed: Side = Side { passed: false }

fn with_two_meters(scene: fn()) {
  with_server(() => {
    admin = signed_in("admin")
    _ = new_meter(admin, new_rig(admin, "depot").site, "M-2")
    scene()
  })
}

// Each bracket has a day of its own, which is too far off for the job to close its window.
fn time_of(id: Int) -> Moment { Moment.from_seconds(2_000_000_000) + 24h * id }

fn insert_test(id: Int, taken_at: Moment, side: Side) {
  _ = db.must_change("""
    insert into proving_test (id, site_id, meter_id, taken_at, source_id, measured_volts, passed)
    select {id}, site_id, {side.meter_id}, {taken_at}, id, {if side.passed { 230 } else { 0 }},
      {side.passed}
    from source
    """)
}

// Adds the reading, which is provisional, and returns its id. Its tests have the ids beside that,
// and it names the one at `names` from its own as the first.
fn Bracket.insert(self, names: Int = -1) -> Int {
  id = 10 * (test_db.rows("select id from reading").size + 1)
  taken_at = time_of(id)
  with db.Pool = db.new_pool(), db.Db = test_db.of_scene() {
    if @earlier is some(side) { insert_test(id - 2, taken_at - side.gap, side) }
    if @before is some(side) { insert_test(id - 1, taken_at - side.gap, side) }
    if @after is some(side) { insert_test(id + 1, taken_at + side.gap, side) }
    if @later is some(side) { insert_test(id + 2, taken_at + side.gap, side) }
    _ = db.must_change("""
      insert into reading (id, site_id, meter_id, taken_at, conductor, measured_volts,
        max_dead_volts, window_minutes, closes_at, fails_at, test_before_id)
      select {id}, id, 1, {taken_at}, 'L1', {@volts}, 3, 5, {taken_at + 5m}, {taken_at + 5m + 1us},
        {@before.map(_ => id + names)}
      from site
      """)
  }

  id
}

fn can_accept(id: Int, test_after_id: Int) -> Bool {
  not breaks(
    "accepted_is_bracketed",
    """
      update reading
      set status = 'accepted', test_after_id = {test_after_id}, decided_at = now(), fails_at = null
      where id = {id}
      """,
  )
}

// `age` is how long after the reading it's failed.
fn can_fail(id: Int, reason: Str, age: Duration = 5m + 1us, test_after_id: Int? = none) -> Bool {
  not breaks(
    "failure_has_a_true_reason",
    """
      update reading
      set status = 'failed', reason = {reason}, decided_at = {time_of(id) + age}, fails_at = null,
        test_after_id = {test_after_id}
      where id = {id}
      """,
  )
}

// None of these counts as the test on its side of a reading.
const bad_sides: List<Side> = [
  Side { passed: false },
  Side { meter_id: 2 },
  Side { gap: 5m + 1us },
  Side { gap: -1us },
]

test "the database accepts a dead reading between two tests, up to every edge" {
  with_two_meters(() => {
    for bracket in [
      Bracket {},
      Bracket { before: Side { gap: 5m }, volts: 3, after: Side { gap: 5m } },
      Bracket { before: Side { gap: 0s }, volts: -3, after: Side { gap: 0s } },
    ] {
      id = bracket.insert()
      expect can_accept(id, id + 1)
    }
  })
}

test "the database refuses to accept a reading that's live, or lacks a good test on either side" {
  with_two_meters(() => {
    var brackets: List<Bracket> = [
      Bracket { before: none },
      Bracket { volts: 3.001 },
      Bracket { volts: -3.001 },
    ]
    for side in bad_sides {
      brackets.extend([Bracket { before: side }, Bracket { after: side }])
    }

    for bracket in brackets {
      id = bracket.insert()
      expect not can_accept(id, id + 1)
    }
  })
}

test "the database refuses to let one test stand for both, even at the reading's own time" {
  with_two_meters(() => {
    tied = Bracket { before: Side { gap: 0s }, after: Side { gap: 0s } }
    for only in [-1, 1] {
      id = tied.insert(names: only)
      expect not can_accept(id, id + only)
    }
  })
}

test "the database refuses to fail a dead reading that has both tests, for any reason" {
  with_two_meters(() => {
    for bracket in [
      Bracket { before: Side { gap: 5m }, volts: 3, after: Side { gap: 5m } },
      Bracket { before: Side { gap: 0s }, volts: -3, after: Side { gap: 0s } },
    ] {
      id = bracket.insert()
      for reason in [
        "voltage_present", "no_test_before", "test_failed_before", "no_test_after", "another",
      ] {
        expect not can_fail(id, reason)
      }

      expect not can_fail(id, "test_failed_after", test_after_id: id + 1)
    }
  })
}

test "the database fails a reading for the test that it lacks, the second once it's too late" {
  with_two_meters(() => {
    var lacking: List<Side?> = [none]
    for side in bad_sides { lacking.push(side) }
    for side in lacking {
      no_first = Bracket { before: side, after: Side { gap: 0s } }.insert()
      expect not can_fail(no_first, "no_test_after")
      expect can_fail(no_first, "no_test_before", age: 0s)

      no_second = Bracket { before: Side { gap: 0s }, after: side }.insert()
      expect not can_fail(no_second, "no_test_before")
      expect not can_fail(no_second, "no_test_after", age: 5m)
      expect can_fail(no_second, "no_test_after")
    }
  })
}

// Each test, and whether it spoils the reading that it's next to.
const spoilers: List<(Side, Bool)> = [
  (Side { passed: false, gap: 0s }, true),
  (Side { passed: false, gap: 5m }, true),
  (Side { passed: false, gap: -1us }, true),
  (Side { passed: false, gap: 5m + 1us }, false),
  (Side { passed: false, meter_id: 2 }, false),
]

test "the database fails a reading at once for its meter's failed test within the window" {
  with_two_meters(() => {
    for (side, spoils) in spoilers {
      expect can_fail(Bracket { before: side }.insert(), "test_failed_before", age: 0s) == spoils
      id = Bracket { after: side }.insert()
      expect can_fail(id, "test_failed_after", age: 0s, test_after_id: id + 1) == spoils
    }
  })
}

test "the database only blames a failed test that's named, and has no pass nearer the reading" {
  with_two_meters(() => {
    shielded = Bracket { earlier: failed, later: failed }.insert(names: -2)
    expect not can_fail(shielded, "test_failed_before")
    for named in [-2, 2] {
      expect not can_fail(shielded, "test_failed_after", test_after_id: shielded + named)
    }

    misnamed = Bracket { earlier: Side {}, before: failed }.insert(names: -2)
    expect not can_fail(misnamed, "test_failed_before")
    expect not can_fail(misnamed, "no_test_before")
  })
}

test "the database has a failed reading name a second test exactly if that spoiled it" {
  with_two_meters(() => {
    id = Bracket { after: failed }.insert()
    for (reason, named) in [("test_failed_after", none), ("no_test_after", some(id + 1))] {
      expect breaks(
        "reading_check",
        """
          update reading
          set status = 'failed', reason = {reason}, decided_at = {time_of(id) + 6m}, fails_at = null,
            test_after_id = {named}
          where id = {id}
          """,
      )
    }
  })
}

test "the database fails a live reading at once" {
  with_two_meters(() => {
    for bracket in [Bracket { volts: 3.001 }, Bracket { volts: -3.001 }] {
      expect can_fail(bracket.insert(), "voltage_present", age: 0s)
    }
  })
}
