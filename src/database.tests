// The rules that the database checks itself, tried by statements that are sent straight to it.
import server/scenarios { becomes_true, move_clock }
import server/test_db
import ./scenes { breaks, execute, new_job, new_meter, new_rig, new_site, signed_in, with_server }
import ./values { Volts }

with scenarios

// ## Meters and sources

test "the database refuses to rename, move or delete a meter" {
  with_server(() => {
    admin = signed_in("admin")
    _ = (new_meter(admin, new_site(admin, "depot"), "M-1"), new_site(admin, "yard"))
    rule = "meter_is_never_rewritten"
    expect breaks(rule, "update meter set name = 'M-2' where true")
    expect breaks(rule, "update meter set id = 9 where true")
    expect breaks(
      rule,
      "update meter set site_id = (select id from site where name = 'yard') where true",
    )
    expect breaks("meter_is_never_deleted", "delete from meter where true")
  })
}

test "the database refuses a source that a dead meter would pass on, or a change of the limit" {
  with_server(() => {
    admin = signed_in("admin")
    _ = (new_site(admin, "depot", 3), new_site(admin, "yard", 50))
    for (nominal, is_refused) in [(12, true), (51, true), (-51, true), (52, false), (-52, false)] {
      expect is_refused == breaks(
        "source_is_clearly_live",
        """
          insert into source (site_id, name, nominal_volts, tolerance_volts)
          select id, 'Socket', {nominal}, 1 from site where name = 'yard'
          """,
      )
    }

    expect breaks(
      "site_keeps_its_limit",
      "update site set max_dead_volts = 50 where name = 'depot'",
    )
  })
}

test "the database refuses to change what a test was judged by" {
  with_server(() => {
    admin = signed_in("admin")
    (rig, _) = (new_rig(admin, "depot"), new_site(admin, "yard"))
    (_, unused) = (rig.pass(), scenes.new_source(admin, rig.site))
    rule = "source_is_never_rewritten"
    expect breaks(rule, "update source set nominal_volts = 400 where id = {rig.source_id}")
    expect breaks(rule, "update source set tolerance_volts = 22 where id = {rig.source_id}")
    expect breaks(rule, "update source set name = 'Socket' where id = {rig.source_id}")
    expect breaks(rule, "update source set id = 9 where id = {unused}")
    expect breaks(
      rule,
      "update source set site_id = (select id from site where name = 'yard') where id = {unused}",
    )
    expect not breaks(rule, "update source set retired_at = now() where id = {rig.source_id}")

    // The foreign key allows this, since the id is back before the statement ends.
    expect breaks(
      "source_is_never_deleted",
      """
        with gone as (delete from source where id = {rig.source_id} returning *)
        insert into source (id, site_id, name, nominal_volts, tolerance_volts)
        select id, site_id, name, 400, tolerance_volts from gone
        """,
    )
  })
}

// ## Tests and readings

test "the database refuses to rewrite a test, or to pass one that's out of tolerance" {
  with_server(() => {
    expect new_rig(signed_in("admin"), "depot").test_at("0").status() == 201
    expect breaks(
      "test_is_never_changed",
      "update proving_test set passed = true, measured_volts = 230 where true",
    )
    expect breaks("test_is_never_deleted", "delete from proving_test where true")

    expect breaks(
      "test_passes_within_tolerance",
      """
        insert into proving_test (id, site_id, meter_id, taken_at, source_id, measured_volts, passed)
        select 9, site_id, meter_id, taken_at, source_id, 206, true from proving_test
        """,
    )
    expect not breaks(
      "test_passes_within_tolerance",
      """
        insert into proving_test (id, site_id, meter_id, taken_at, source_id, measured_volts, passed)
        select 9, site_id, meter_id, taken_at, source_id, 207, true from proving_test
        """,
    )
  })
}

test "the database refuses to log a post twice" {
  with_server(() => {
    rig = new_rig(signed_in("admin"), "depot")
    _ = (rig.pass(), rig.read_dead())
    expect breaks(
      "test_is_logged_once",
      """
        insert into proving_test (id, site_id, meter_id, taken_at, source_id, measured_volts,
          passed, fingerprint)
        select 9, site_id, meter_id, taken_at, source_id, measured_volts, passed, fingerprint
        from proving_test
        """,
    )
    expect breaks(
      "reading_is_logged_once",
      """
        insert into reading (id, site_id, meter_id, taken_at, conductor, measured_volts,
          max_dead_volts, window_minutes, closes_at, fails_at, fingerprint)
        select 9, site_id, meter_id, taken_at, conductor, measured_volts,
          max_dead_volts, window_minutes, closes_at, fails_at, fingerprint from reading
        """,
    )
  })
}

test "the database refuses a reading that has another limit than its site's" {
  with_server(() => {
    admin = signed_in("admin")
    (rig, _) = (new_rig(admin, "depot", 0.5), new_rig(admin, "yard", 3))
    _ = (rig.pass(), rig.read_dead())
    limits: List<Volts> = [3, 0.499, 0.5]
    for limit in limits {
      expect (limit != 0.5) == breaks(
        "reading_has_its_sites_limit",
        """
          insert into reading (id, site_id, meter_id, taken_at, conductor, measured_volts,
            max_dead_volts, window_minutes, closes_at, fails_at)
          select 9, site_id, meter_id, taken_at, conductor, measured_volts,
            {limit}, window_minutes, closes_at, fails_at from reading
          """,
      )
    }
  })
}

test "the database refuses to accept a reading without its tests, or to rewrite one" {
  with_server(() => {
    rig = new_rig(signed_in("admin"), "depot")
    expect (rig.pass(), rig.read_dead()) == (1, 2)

    // A failed test that came by the route would settle the reading.
    expect not breaks(
      "test_passes_within_tolerance",
      """
        insert into proving_test (id, site_id, meter_id, taken_at, source_id, measured_volts, passed)
        select nextval('entry_id'), site_id, meter_id, now(), source_id, 0, false from proving_test
        """,
    )
    for after in [1, 3] {
      expect breaks(
        "accepted_is_bracketed",
        """
          update reading set status = 'accepted', test_after_id = {after}, decided_at = now(),
            fails_at = null where id = 2
          """,
      )
    }

    expect breaks("reading_is_never_rewritten", "update reading set conductor = 'L2' where id = 2")
    expect breaks("reading_is_never_deleted", "delete from reading where id = 2")

    // It holds the server's own readings to their nearest tests, and they can't be let off.
    expect rig.test_at("230").status() == 400 and rig.outcome(2) == "provisional"
    expect breaks(
      "accepted_is_unspoiled",
      "update reading set heeds_failed_tests = false where id = 2",
    )

    (_, _, id, _) = (rig.fail_test(), rig.pass(), rig.read_dead(), rig.pass())
    expect rig.outcome(id) == "accepted"
    expect breaks(
      "verdict_is_final",
      """
        update reading set status = 'provisional', test_after_id = null, decided_at = null,
          fails_at = now() where id = {id}
        """,
    )
  })
}

test "the database refuses to accept a failed reading, though a pass is then timed in its window" {
  with_server(() => {
    rig = new_rig(signed_in("admin"), "depot")
    (_, id) = (rig.pass(), rig.read_dead())
    move_clock(5m)
    expect becomes_true(5s, () => rig.outcome(id) == "no_test_after")
    move_clock(-2m)
    after = rig.pass()
    expect breaks(
      "verdict_is_final",
      """
        update reading set status = 'accepted', reason = null, test_after_id = {after} where id = {id}
        """,
    )
  })
}

// ## Verdicts
// These write their own rows, which is the only way to put a test within a microsecond of a
// window's edge.

// A proving test. `gap` is how long before or after the reading it was taken.
data Side { gap: Duration = 1m, meter_id: Int = 1, passed: Bool = true }

// A reading by meter 1 with a window of five minutes, and the tests on either side of it. The
// defaults are a reading that's rightly accepted.
data Bracket {
  earlier: Side? = none,
  before: Side? = Side {},
  volts: Volts = 0.2,
  after: Side? = Side {},
  later: Side? = none,
}

const failed: Side = Side { passed: false }

fn with_two_meters(scene: fn()) {
  with_server(() => {
    admin = signed_in("admin")
    _ = new_meter(admin, new_rig(admin, "depot").site, "M-2")
    scene()
  })
}

// Each bracket has a day of its own, which is too far off for the job to close its window.
fn time_of(id: Int) -> Moment { Moment.from_seconds(2_000_000_000) + 24h * id }

fn insert_test(id: Int, taken_at: Moment, side: Side) {
  execute("""
    insert into proving_test (id, site_id, meter_id, taken_at, source_id, measured_volts, passed)
    select {id}, site_id, {side.meter_id}, {taken_at}, id, {if side.passed { 230 } else { 0 }},
      {side.passed}
    from source
    """)
}

// Adds the reading, which is provisional, and returns its id. Its tests have the ids beside that,
// and it names the one at `names` from its own as the first.
fn Bracket.insert(self, names: Int = -1) -> Int {
  id = 10 * (test_db.rows("select id from reading").size + 1)
  taken_at = time_of(id)
  if @earlier is some(side) { insert_test(id - 2, taken_at - side.gap, side) }
  if @before is some(side) { insert_test(id - 1, taken_at - side.gap, side) }
  if @after is some(side) { insert_test(id + 1, taken_at + side.gap, side) }
  if @later is some(side) { insert_test(id + 2, taken_at + side.gap, side) }
  execute("""
    insert into reading (id, site_id, meter_id, taken_at, conductor, measured_volts,
      max_dead_volts, window_minutes, closes_at, fails_at, test_before_id, heeds_failed_tests)
    select {id}, id, 1, {taken_at}, 'L1', {@volts}, 3, 5, {taken_at + 5m}, {taken_at + 5m + 1us},
      {@before.map(_ => id + names)}, true
    from site
    """)
  id
}

fn can_accept(id: Int, test_after_id: Int, rule: Str = "accepted_is_bracketed") -> Bool {
  not breaks(rule, """
    update reading
    set status = 'accepted', test_after_id = {test_after_id}, decided_at = now(), fails_at = null
    where id = {id}
    """)
}

// `age` is how long after the reading it's failed.
fn can_fail(id: Int, reason: Str, age: Duration = 5m + 1us, test_after_id: Int? = none) -> Bool {
  not breaks(
    "failure_has_a_true_reason",
    """
      update reading
      set status = 'failed', reason = {reason}, decided_at = {time_of(id) + age}, fails_at = null,
        test_after_id = {test_after_id}
      where id = {id}
      """,
  )
}

// None of these counts as the test on its side of a reading.
const bad_sides: List<Side> = [
  Side { passed: false },
  Side { meter_id: 2 },
  Side { gap: 5m + 1us },
  Side { gap: -1us },
]

test "the database accepts a dead reading between two tests, up to every edge" {
  with_two_meters(() => {
    for bracket in [
      Bracket {},
      Bracket { before: Side { gap: 5m }, volts: 3, after: Side { gap: 5m } },
      Bracket { before: Side { gap: 0s }, volts: -3, after: Side { gap: 0s } },
    ] {
      id = bracket.insert()
      expect can_accept(id, id + 1)
    }
  })
}

test "the database refuses to accept a reading that's live, or lacks a good test on either side" {
  with_two_meters(() => {
    var brackets: List<Bracket> = [
      Bracket { before: none },
      Bracket { volts: 3.001 },
      Bracket { volts: -3.001 },
    ]
    for side in bad_sides {
      brackets.extend([Bracket { before: side }, Bracket { after: side }])
    }

    for bracket in brackets {
      id = bracket.insert()
      expect not can_accept(id, id + 1)
    }
  })
}

test "the database refuses to accept a reading with a failed test between its two passes" {
  with_two_meters(() => {
    for side in [failed, Side { passed: false, gap: -1us }, Side { passed: false, meter_id: 2 }] {
      is_harmless = side.meter_id == 2
      first = Bracket { earlier: Side { gap: 2m }, before: side }.insert(names: -2)
      expect can_accept(first, first + 1, "accepted_is_unspoiled") == is_harmless
      second = Bracket { after: side, later: Side { gap: 2m } }.insert()
      expect can_accept(second, second + 2, "accepted_is_unspoiled") == is_harmless
    }

    outside = Bracket { earlier: failed, later: failed }.insert()
    expect can_accept(outside, outside + 1)
  })
}

test "the database refuses to let one test stand for both, even at the reading's own time" {
  with_two_meters(() => {
    tied = Bracket { before: Side { gap: 0s }, after: Side { gap: 0s } }
    for only in [-1, 1] {
      id = tied.insert(names: only)
      expect not can_accept(id, id + only)
    }
  })
}

test "the database refuses to fail a dead reading that has both tests, for any reason" {
  with_two_meters(() => {
    for bracket in [
      Bracket { before: Side { gap: 5m }, volts: 3, after: Side { gap: 5m } },
      Bracket { before: Side { gap: 0s }, volts: -3, after: Side { gap: 0s } },
    ] {
      id = bracket.insert()
      for reason in [
        "voltage_present", "no_test_before", "test_failed_before", "no_test_after", "another",
      ] {
        expect not can_fail(id, reason)
      }

      expect not can_fail(id, "test_failed_after", test_after_id: id + 1)
    }
  })
}

test "the database fails a reading for the test that it lacks, the second once it's too late" {
  with_two_meters(() => {
    var lacking: List<Side?> = [none]
    for side in bad_sides { lacking.push(side) }
    for side in lacking {
      no_first = Bracket { before: side, after: Side { gap: 0s } }.insert()
      expect not can_fail(no_first, "no_test_after")
      expect can_fail(no_first, "no_test_before", age: 0s)

      no_second = Bracket { before: Side { gap: 0s }, after: side }.insert()
      expect not can_fail(no_second, "no_test_before")
      expect not can_fail(no_second, "no_test_after", age: 5m)
      expect can_fail(no_second, "no_test_after")
    }
  })
}

// Each test, and whether it spoils the reading that it's next to.
const spoilers: List<(Side, Bool)> = [
  (Side { passed: false, gap: 0s }, true),
  (Side { passed: false, gap: 5m }, true),
  (Side { passed: false, gap: -1us }, true),
  (Side { passed: false, gap: 5m + 1us }, false),
  (Side { passed: false, meter_id: 2 }, false),
]

test "the database fails a reading at once for its meter's failed test within the window" {
  with_two_meters(() => {
    for (side, spoils) in spoilers {
      expect can_fail(Bracket { before: side }.insert(), "test_failed_before", age: 0s) == spoils
      id = Bracket { after: side }.insert()
      expect can_fail(id, "test_failed_after", age: 0s, test_after_id: id + 1) == spoils
    }
  })
}

test "the database only blames a failed test that's named, and has no pass nearer the reading" {
  with_two_meters(() => {
    shielded = Bracket { earlier: failed, later: failed }.insert(names: -2)
    expect not can_fail(shielded, "test_failed_before")
    for named in [-2, 2] {
      expect not can_fail(shielded, "test_failed_after", test_after_id: shielded + named)
    }

    misnamed = Bracket { earlier: Side {}, before: failed }.insert(names: -2)
    expect not can_fail(misnamed, "test_failed_before")
    expect not can_fail(misnamed, "no_test_before")
  })
}

test "the database has a failed reading name a second test exactly if that spoiled it" {
  with_two_meters(() => {
    id = Bracket { after: failed }.insert()
    for (reason, named) in [("test_failed_after", none), ("no_test_after", some(id + 1))] {
      expect breaks(
        "reading_check",
        """
          update reading
          set status = 'failed', reason = {reason}, decided_at = {time_of(id) + 6m}, fails_at = null,
            test_after_id = {named}
          where id = {id}
          """,
      )
    }
  })
}

test "the database fails a live reading at once" {
  with_two_meters(() => {
    for bracket in [Bracket { volts: 3.001 }, Bracket { volts: -3.001 }] {
      expect can_fail(bracket.insert(), "voltage_present", age: 0s)
    }
  })
}

// ## Isolations

test "the database refuses to edit or delete an isolation, or its rows in the log" {
  with_server(() => {
    _ = new_job(signed_in("admin"))
    expect breaks(
      "change_is_never_rewritten",
      "update isolation_change set status = 'dead' where true",
    )
    expect breaks("change_is_never_deleted", "delete from isolation_change where true")

    rule = "isolation_is_never_rewritten"
    expect breaks(rule, "update isolation set points = points[1:2] where true")
    expect breaks(rule, "update isolation set permit = null where true")
    expect breaks(rule, "update isolation set ends_at = ends_at + interval '1 hour' where true")

    // The log's foreign key allows this, since the id is back before the statement ends.
    expect breaks(
      "isolation_is_never_deleted",
      """
        with gone as (delete from isolation where true returning *)
        insert into isolation select * from gone
        """,
    )
  })
}

test "the database refuses to open a closed isolation again" {
  with_server(() => {
    job = new_job(signed_in("admin"))
    job.prove_it(job.a)
    expect job.close().status() == 200
    expect breaks(
      "closed_is_final",
      "update isolation set status = 'dead', due_at = ends_at where true",
    )
  })
}

// Gives the isolation this status, and logs that.
fn can_become(status: Str) -> Bool {
  not breaks(
    "status_is_true",
    """
      with changed as (update isolation set status = {status} where true returning *)
      insert into isolation_change (id, site_id, isolation_id, taken_at, status)
      select nextval('entry_id'), site_id, id, opened_at, status from changed
      """,
  )
}

fn allowed() -> List<Str> { ["unproved", "dead", "live"].filter(can_become) }

test "the database only lets an isolation have the status that its readings give it" {
  with_server(() => {
    job = new_job(signed_in("admin"))
    _ = (job.a.pass(), job.read(job.a, ["L1-E", "L2-E"]), job.a.pass())
    expect allowed() == ["unproved"]
    job.prove_it(job.a)
    expect allowed() == ["dead"]
    _ = job.read(job.a, ["L3-E"])
    expect allowed() == ["unproved"]
    _ = (job.a.pass(), job.a.read_on(job.id, "N-E", 230))
    expect allowed() == ["live"]
  })
}

test "the database refuses a status that isn't logged, or a row that isn't the status" {
  with_server(() => {
    _ = new_job(signed_in("admin"))
    expect breaks(
      "status_is_true",
      "update isolation set status = 'closed', due_at = null where true",
    )
    expect breaks(
      "status_is_true",
      """
        insert into isolation_change (id, site_id, isolation_id, taken_at, status)
        select 0, site_id, id, opened_at, 'dead' from isolation
        """,
    )
  })
}

// Adds a provisional reading that names the isolation, this long before its end.
fn can_add_reading(conductor: Str, counts: Bool, early: Duration = 0s) -> Bool {
  not breaks(
    "status_is_true",
    """
      insert into reading (id, site_id, meter_id, taken_at, conductor, measured_volts, max_dead_volts,
        window_minutes, closes_at, fails_at, isolation_id, counts_for)
      select nextval('entry_id'), site_id, 1, ends_at - {early}::interval, {conductor}, 0, 3, 5, ends_at,
        ends_at, id, case when {counts} then id end
      from isolation
      """,
  )
}

test "the database has a reading count exactly until its isolation is closed" {
  with_server(() => {
    job = new_job(signed_in("admin"))
    job.prove_it(job.a)
    expect can_add_reading("N-E", counts: true) and not can_add_reading("N-E", counts: false)
    expect not can_add_reading("N-E", counts: true, early: -1us)

    // This one would leave it dead, with a point that's provisional.
    expect not can_add_reading("L1-E", counts: true)

    _ = job.close()
    expect can_add_reading("L1-E", counts: false) and not can_add_reading("L1-E", counts: true)
    rule = "reading_keeps_its_isolation"
    expect breaks(rule, "update reading set counts_for = null where true")
    expect breaks(rule, "update reading set isolation_id = null where counts_for is null")
  })
}
