// A database from before failed tests counted, which today's build takes over.
import sql
import server/scenarios { becomes_true, checkpoint, move_clock }
import ./database { Migrations }
import ./scenes { execute, signed_in }

with scenarios

const steps_before_upgrade = 36

// Meter 1 logged pass, reading, fail, pass, which was accepted, and then fail, reading, fail.
// Meter 2 logged fail, reading. That was an hour ago, and the window is two hours.
const old_log: Sql = """
  insert into site values ('tenant:old', 'depot', 'sue@example.com', 120, 3);
  insert into source values (1, 'tenant:old', 'Proving unit', 230, 23);
  insert into meter values (1, 'tenant:old', 'M-1'), (2, 'tenant:old', 'M-2');
  insert into proving_test
    select id, 'tenant:old', meter_id, now(), 1, volts, volts = 230
    from (values (1, 1, 230), (3, 1, 0), (4, 1, 230), (5, 1, 0), (7, 1, 0), (8, 2, 0))
      given (id, meter_id, volts);
  insert into reading (id, site_id, meter_id, taken_at, conductor, measured_volts, max_dead_volts,
    window_minutes, closes_at, fails_at, test_before_id)
    select id, 'tenant:old', meter_id, now(), 'L1', 0.2, 3, 120, now() + interval '2 hours',
      now() + interval '2 hours 1 microsecond', test_before_id
    from (values (2, 1, 1), (6, 1, 4), (9, 2, null)) given (id, meter_id, test_before_id);
  update reading set status = 'accepted', test_after_id = 4, decided_at = now(), fails_at = null
    where id = 2;
  alter sequence entry_id restart with 10
  """

test "an older build's verdicts stay, and each reading that it left waiting gets one" {
  (volts, ending) = each<(Str?, Str)>(
    ("230", "6|accepted|4|10|"),
    ("0", "6|failed|4|10|test_failed_after"),
    (none, "6|failed|4||no_test_after"),
  )
  scenes.with_server_on(Migrations.steps[..steps_before_upgrade], [old_log], () => {
    (admin, admin_id, site) = (signed_in("admin"), scenes.id_of("admin"), "/sites/tenant:old")
    execute("insert into st_seat (tenant, who, role) values ('tenant:old', {admin_id}, 'manager')")
    since = checkpoint()
    if volts is some(measured) {
      for meter_id in [1, 2] {
        meter_path = "{site}/meters/{meter_id}"
        rig = scenes.Rig {
          site,
          source_id: 1,
          meter_path,
          meter: scenes.new_key(admin, meter_path),
        }

        expect rig.test_at(measured).status() == 201
      }
    }

    move_clock(1h + 1m)
    failures = if ending.contains("accepted") { 1 } else { 2 }
    expect becomes_true(10s, () => since.outgoing_calls("MAIL sue@example.com").size == failures)
    log = scenes.download(admin, site, [
      "id", "result", "test_before_id", "test_after_id", "reason",
    ])
    expect [log[1], log[5], log[8]] == ["2|accepted|1|4|", ending, "9|failed|||no_test_before"]
  })
}
