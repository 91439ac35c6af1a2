// The database's rules for a verdict, on rows that are written straight into it. That's the only
// way to put a test within a microsecond of a window's edge.
import sql
import server/scenarios { becomes_true, checkpoint, move_clock }
import server/test_db
import ./scenes { breaks, execute, new_job, new_meter, new_rig, signed_in, with_server }
import ./values { Volts }

with scenarios

// A proving test. `gap` is how long before or after the reading it was taken.
data Side { gap: Duration = 1m, meter_id: Int = 1, passed: Bool = true }

// A reading by meter 1 with a window of five minutes, and the tests on either side of it. The
// defaults are a reading that's rightly accepted.
data Bracket {
  earlier: Side? = none,
  before: Side? = Side {},
  volts: Volts = 0.2,
  after: Side? = Side {},
  later: Side? = none,
}

const failed: Side = Side { passed: false }

fn with_two_meters(scene: fn()) {
  with_server(() => {
    admin = signed_in("admin")
    _ = new_meter(admin, new_rig(admin, "depot").site, "M-2")
    scene()
  })
}

// Each bracket has a day of its own, which is too far off for the job to close its window.
fn time_of(id: Int) -> Moment { Moment.from_seconds(2_000_000_000) + 24h * id }

fn insert_test(id: Int, taken_at: Moment, side: Side) {
  execute("""
    insert into proving_test (id, site_id, meter_id, taken_at, source_id, measured_volts, passed)
    select {id}, site_id, {side.meter_id}, {taken_at}, id, {if side.passed { 230 } else { 0 }},
      {side.passed}
    from source
    """)
}

// Adds the reading, which is provisional, and returns its id. Its tests have the ids beside that,
// and it names the one at `names` from its own as the first.
fn Bracket.insert(self, names: Int = -1) -> Int {
  id = 10 * (test_db.rows("select id from reading").size + 1)
  taken_at = time_of(id)
  if @earlier is some(side) { insert_test(id - 2, taken_at - side.gap, side) }
  if @before is some(side) { insert_test(id - 1, taken_at - side.gap, side) }
  if @after is some(side) { insert_test(id + 1, taken_at + side.gap, side) }
  if @later is some(side) { insert_test(id + 2, taken_at + side.gap, side) }
  execute("""
    insert into reading (id, site_id, meter_id, taken_at, conductor, measured_volts,
      max_dead_volts, window_minutes, closes_at, fails_at, test_before_id, heeds_failed_tests)
    select {id}, id, 1, {taken_at}, 'L1', {@volts}, 3, 5, {taken_at + 5m}, {taken_at + 5m + 1us},
      {@before.map(_ => id + names)}, true
    from site
    """)
  id
}

fn can_accept(id: Int, test_after_id: Int, rule: Str = "accepted_is_bracketed") -> Bool {
  not breaks(rule, """
    update reading
    set status = 'accepted', test_after_id = {test_after_id}, decided_at = now(), fails_at = null
    where id = {id}
    """)
}

// `age` is how long after the reading it's failed.
fn can_fail(id: Int, reason: Str, age: Duration = 5m + 1us, test_after_id: Int? = none) -> Bool {
  not breaks(
    "failure_has_a_true_reason",
    """
      update reading
      set status = 'failed', reason = {reason}, decided_at = {time_of(id) + age}, fails_at = null,
        test_after_id = {test_after_id}
      where id = {id}
      """,
  )
}

// None of these counts as the test on its side of a reading.
const bad_sides: List<Side> = [
  Side { passed: false },
  Side { meter_id: 2 },
  Side { gap: 5m + 1us },
  Side { gap: -1us },
]

test "the database accepts a dead reading between two tests, up to every edge" {
  with_two_meters(() => {
    for bracket in [
      Bracket {},
      Bracket { before: Side { gap: 5m }, volts: 3, after: Side { gap: 5m } },
      Bracket { before: Side { gap: 0s }, volts: -3, after: Side { gap: 0s } },
    ] {
      id = bracket.insert()
      expect can_accept(id, id + 1)
    }
  })
}

test "the database refuses to accept a reading that's live, or lacks a good test on either side" {
  with_two_meters(() => {
    var brackets: List<Bracket> = [
      Bracket { before: none },
      Bracket { volts: 3.001 },
      Bracket { volts: -3.001 },
    ]
    for side in bad_sides {
      brackets.extend([Bracket { before: side }, Bracket { after: side }])
    }

    for bracket in brackets {
      id = bracket.insert()
      expect not can_accept(id, id + 1)
    }
  })
}

test "the database refuses to accept a reading with a failed test between its two passes" {
  with_two_meters(() => {
    for side in [failed, Side { passed: false, gap: -1us }, Side { passed: false, meter_id: 2 }] {
      is_harmless = side.meter_id == 2
      first = Bracket { earlier: Side { gap: 2m }, before: side }.insert(names: -2)
      expect can_accept(first, first + 1, "accepted_is_unspoiled") == is_harmless
      second = Bracket { after: side, later: Side { gap: 2m } }.insert()
      expect can_accept(second, second + 2, "accepted_is_unspoiled") == is_harmless
    }

    outside = Bracket { earlier: failed, later: failed }.insert()
    expect can_accept(outside, outside + 1)
  })
}

test "the database refuses to let one test stand for both, even at the reading's own time" {
  with_two_meters(() => {
    tied = Bracket { before: Side { gap: 0s }, after: Side { gap: 0s } }
    for only in [-1, 1] {
      id = tied.insert(names: only)
      expect not can_accept(id, id + only)
    }
  })
}

test "the database refuses to fail a dead reading that has both tests, for any reason" {
  with_two_meters(() => {
    for bracket in [
      Bracket { before: Side { gap: 5m }, volts: 3, after: Side { gap: 5m } },
      Bracket { before: Side { gap: 0s }, volts: -3, after: Side { gap: 0s } },
    ] {
      id = bracket.insert()
      for reason in [
        "voltage_present", "no_test_before", "test_failed_before", "no_test_after", "another",
      ] {
        expect not can_fail(id, reason)
      }

      expect not can_fail(id, "test_failed_after", test_after_id: id + 1)
    }
  })
}

test "the database fails a reading for the test that it lacks, the second once it's too late" {
  with_two_meters(() => {
    var lacking: List<Side?> = [none]
    for side in bad_sides { lacking.push(side) }
    for side in lacking {
      no_first = Bracket { before: side, after: Side { gap: 0s } }.insert()
      expect not can_fail(no_first, "no_test_after")
      expect can_fail(no_first, "no_test_before", age: 0s)

      no_second = Bracket { before: Side { gap: 0s }, after: side }.insert()
      expect not can_fail(no_second, "no_test_before")
      expect not can_fail(no_second, "no_test_after", age: 5m)
      expect can_fail(no_second, "no_test_after")
    }
  })
}

// Each test, and whether it spoils the reading that it's next to.
const spoilers: List<(Side, Bool)> = [
  (Side { passed: false, gap: 0s }, true),
  (Side { passed: false, gap: 5m }, true),
  (Side { passed: false, gap: -1us }, true),
  (Side { passed: false, gap: 5m + 1us }, false),
  (Side { passed: false, meter_id: 2 }, false),
]

test "the database fails a reading at once for its meter's failed test within the window" {
  with_two_meters(() => {
    for (side, spoils) in spoilers {
      expect can_fail(Bracket { before: side }.insert(), "test_failed_before", age: 0s) == spoils
      id = Bracket { after: side }.insert()
      expect can_fail(id, "test_failed_after", age: 0s, test_after_id: id + 1) == spoils
    }
  })
}

test "the database only blames a failed test that's named, and has no pass nearer the reading" {
  with_two_meters(() => {
    shielded = Bracket { earlier: failed, later: failed }.insert(names: -2)
    expect not can_fail(shielded, "test_failed_before")
    for named in [-2, 2] {
      expect not can_fail(shielded, "test_failed_after", test_after_id: shielded + named)
    }

    misnamed = Bracket { earlier: Side {}, before: failed }.insert(names: -2)
    expect not can_fail(misnamed, "test_failed_before")
    expect not can_fail(misnamed, "no_test_before")
  })
}

test "the database has a failed reading name a second test exactly if that spoiled it" {
  with_two_meters(() => {
    id = Bracket { after: failed }.insert()
    for (reason, named) in [("test_failed_after", none), ("no_test_after", some(id + 1))] {
      expect breaks(
        "reading_check",
        """
          update reading
          set status = 'failed', reason = {reason}, decided_at = {time_of(id) + 6m}, fails_at = null,
            test_after_id = {named}
          where id = {id}
          """,
      )
    }
  })
}

test "the database fails a live reading at once" {
  with_two_meters(() => {
    for bracket in [Bracket { volts: 3.001 }, Bracket { volts: -3.001 }] {
      expect can_fail(bracket.insert(), "voltage_present", age: 0s)
    }
  })
}

// ## Isolations

// Gives the isolation this status, and logs that.
fn can_become(status: Str) -> Bool {
  not breaks(
    "status_is_true",
    """
      with changed as (update isolation set status = {status} where true returning *)
      insert into isolation_change (id, site_id, isolation_id, taken_at, status)
      select nextval('entry_id'), site_id, id, opened_at, status from changed
      """,
  )
}

fn allowed() -> List<Str> { ["unproved", "dead", "live"].filter(can_become) }

test "the database only lets an isolation have the status that its readings give it" {
  with_server(() => {
    job = new_job(signed_in("admin"))
    _ = (job.a.pass(), job.read(job.a, ["L1-E", "L2-E"]), job.a.pass())
    expect allowed() == ["unproved"]
    job.prove_it(job.a)
    expect allowed() == ["dead"]
    _ = job.read(job.a, ["L3-E"])
    expect allowed() == ["unproved"]
    _ = (job.a.pass(), job.a.read_on(job.id, "N-E", 230))
    expect allowed() == ["live"]
  })
}

test "the database refuses a status that isn't logged, or a row that isn't the status" {
  with_server(() => {
    _ = new_job(signed_in("admin"))
    expect breaks(
      "status_is_true",
      "update isolation set status = 'closed', due_at = null where true",
    )
    expect breaks(
      "status_is_true",
      """
        insert into isolation_change (id, site_id, isolation_id, taken_at, status)
        select 0, site_id, id, opened_at, 'dead' from isolation
        """,
    )
  })
}

// Adds a provisional reading that names the isolation, this long before its end.
fn can_add_reading(conductor: Str, counts: Bool, early: Duration = 0s) -> Bool {
  not breaks(
    "status_is_true",
    """
      insert into reading (id, site_id, meter_id, taken_at, conductor, measured_volts, max_dead_volts,
        window_minutes, closes_at, fails_at, isolation_id, counts_for)
      select nextval('entry_id'), site_id, 1, ends_at - {early}::interval, {conductor}, 0, 3, 5, ends_at,
        ends_at, id, case when {counts} then id end
      from isolation
      """,
  )
}

test "the database has a reading count exactly until its isolation is closed" {
  with_server(() => {
    job = new_job(signed_in("admin"))
    job.prove_it(job.a)
    expect can_add_reading("N-E", counts: true) and not can_add_reading("N-E", counts: false)
    expect not can_add_reading("N-E", counts: true, early: -1us)

    // This one would leave it dead, with a point that's provisional.
    expect not can_add_reading("L1-E", counts: true)

    _ = job.close()
    expect can_add_reading("L1-E", counts: false) and not can_add_reading("L1-E", counts: true)
    rule = "reading_keeps_its_isolation"
    expect breaks(rule, "update reading set counts_for = null where true")
    expect breaks(rule, "update reading set isolation_id = null where counts_for is null")
  })
}

// ## The upgrade that made failed tests count

const steps_before_upgrade = 36

// Meter 1 logged pass, reading, fail, pass, which was accepted, and then fail, reading, fail.
// Meter 2 logged fail, reading. That was an hour ago, and the window is two hours.
const old_log: Sql = """
  insert into site values ('tenant:old', 'depot', 'sue@example.com', 120, 3);
  insert into source values (1, 'tenant:old', 'Proving unit', 230, 23);
  insert into meter values (1, 'tenant:old', 'M-1'), (2, 'tenant:old', 'M-2');
  insert into proving_test
    select id, 'tenant:old', meter_id, now(), 1, volts, volts = 230
    from (values (1, 1, 230), (3, 1, 0), (4, 1, 230), (5, 1, 0), (7, 1, 0), (8, 2, 0))
      given (id, meter_id, volts);
  insert into reading (id, site_id, meter_id, taken_at, conductor, measured_volts, max_dead_volts,
    window_minutes, closes_at, fails_at, test_before_id)
    select id, 'tenant:old', meter_id, now(), 'L1', 0.2, 3, 120, now() + interval '2 hours',
      now() + interval '2 hours 1 microsecond', test_before_id
    from (values (2, 1, 1), (6, 1, 4), (9, 2, null)) given (id, meter_id, test_before_id);
  update reading set status = 'accepted', test_after_id = 4, decided_at = now(), fails_at = null
    where id = 2;
  alter sequence entry_id restart with 10
  """

test "an older build's verdicts stay, and each reading that it left waiting gets one" {
  (volts, ending) = each<(Str?, Str)>(
    ("230", "6|accepted|4|10|"),
    ("0", "6|failed|4|10|test_failed_after"),
    (none, "6|failed|4||no_test_after"),
  )
  scenes.with_server_on(Migrations.steps[..steps_before_upgrade], [old_log], () => {
    (admin, admin_id, site) = (signed_in("admin"), scenes.id_of("admin"), "/sites/tenant:old")
    execute("insert into st_seat (tenant, who, role) values ('tenant:old', {admin_id}, 'manager')")
    since = checkpoint()
    if volts is some(measured) {
      for meter_id in [1, 2] {
        meter_path = "{site}/meters/{meter_id}"
        rig = scenes.Rig {
          site,
          source_id: 1,
          meter_path,
          meter: scenes.new_key(admin, meter_path),
        }

        expect rig.test_at(measured).status() == 201
      }
    }

    move_clock(1h + 1m)
    failures = if ending.contains("accepted") { 1 } else { 2 }
    expect becomes_true(10s, () => since.outgoing_calls("MAIL sue@example.com").size == failures)
    log = scenes.download(admin, site, [
      "id", "result", "test_before_id", "test_after_id", "reason",
    ])
    expect [log[1], log[5], log[8]] == ["2|accepted|1|4|", ending, "9|failed|||no_test_before"]
  })
}
