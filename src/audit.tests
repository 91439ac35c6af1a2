import sql
import server/scenarios { becomes_true, move_clock, wait }
import server/tables { Admits }
import server/test_db
import ./scenes {
  Rig, all_columns, columns_of, download, execute, feeder, new_rig, pause, shortly, signed_in,
  while_locked, while_no_status_can_change, with_server,
}

with scenarios

// Pads the log with tests by the meter that took its first test.
fn add_passed_tests(count: Int) {
  execute("""
    insert into proving_test (id, site_id, meter_id, taken_at, source_id, measured_volts, passed)
    select nextval('entry_id'), site_id, meter_id, taken_at, source_id, 230, true
    from proving_test, generate_series(1, {count}::int)
    where id = (select min(id) from proving_test)
    """)
}

test "the log has a site's tests and readings in order, and no other site's" {
  with_server(() => {
    admin = signed_in("admin")
    (rig, other) = (new_rig(admin, "depot"), new_rig(admin, "yard"))
    expect download(admin, rig.site, ["id"]).is_empty()
    _ = (rig.pass(), rig.read_dead(), other.pass(), other.read_dead())
    _ = (rig.test_at("12.5"), rig.pass(), rig.read("-0.1"))
    move_clock(5m)
    expect becomes_true(5s, () => download(admin, rig.site, ["supervisor_told_at"])[4] != "")
    _ = rig.read_dead()

    expect download(admin, rig.site, [
      "id", "kind", "measured_volts", "result", "test_before_id", "test_after_id", "reason",
    ])
      == [
        "1|proving_test|230.000|passed|||",
        "2|reading|0.200|failed|1|5|test_failed_after",
        "5|proving_test|12.500|failed|||",
        "6|proving_test|230.000|passed|||",
        "7|reading|-0.100|failed|6||no_test_after",
        "8|reading|0.200|failed|||no_test_before",
      ]

    expect download(admin, rig.site, ["meter", "source", "nominal_volts", "tolerance_volts"])[0]
      == "depot meter|Proving unit|230.000|23.000"
    expect download(admin, rig.site, [
      "conductor", "max_dead_volts", "window_minutes", "supervisor_email",
    ])[4] == "Feeder 4, L1|3.000|5|depot.supervisor@example.com"
    expect download(admin, rig.site, ["taken_at"])[1]
      == admin.get("{rig.site}/readings/2").text_at("taken_at")
  })
}

test "each row has the site's id and its present name" {
  with_server(() => {
    admin = signed_in("admin")
    (rig, _) = (new_rig(admin, "Depot"), new_rig(admin, "yard"))
    _ = (rig.pass(), rig.read_dead())
    expect admin.patch(rig.site, `{"name":"Depot, North"}`).status() == 200

    [header, first, second] = admin.get("{rig.site}/log.csv").body.lines() else panic("2 rows")
    expect header.trim_prefix("\u{feff}").split(',').list() == all_columns
    for line in [first, second] {
      expect line.ends_with(",{rig.site.trim_prefix("/sites/")},\"Depot, North\",,,,")
    }
  })
}

test "opening an isolation is an entry, which has its points one to a line" {
  with_server(() => {
    admin = signed_in("admin")
    (rig, other) = (new_rig(admin, "depot"), new_rig(admin, "yard"))
    _ = (rig.pass(), admin.post("{other.site}/isolations", feeder))
    opened_at = admin.post("{rig.site}/isolations", feeder).text_at("opened_at")
    site_id = rig.site.trim_prefix("/sites/")
    expect download(admin, rig.site, all_columns)[1]
      == "3|{opened_at}|isolation|||unproved|||||||||||||{site_id}|depot|2|Feeder 4|PTW-118|"
        + "L1-E\nL2-E\nL3-E"
    _ = rig.pass()
    expect download(admin, rig.site, ["id", "kind", "isolation_id"])
      == ["1|proving_test|", "3|isolation|2", "4|proving_test|"]
  })
}

test "an isolation's text can't run as a formula, even on a later line of its points" {
  with_server(() => {
    admin = signed_in("admin")
    site = scenes.new_site(admin, "depot")
    body = `{"circuit":"=A1","permit":"@B2","points":["-Q1","=C3"],"minutes":1}`
    expect admin.post("{site}/isolations", body).status() == 201
    expect download(admin, site, ["circuit", "permit", "points"]) == ["'=A1|'@B2|'-Q1\n'=C3"]
  })
}

test "a name that begins with a minus sign gets an apostrophe" {
  with_server(() => {
    admin = signed_in("admin")
    rig = new_rig(admin, "depot")
    expect admin.patch(rig.site, `{"name":"-North"}`).status() == 200
    expect rig.post("readings", `{"conductor":"-Q1","measured_volts":-1}`).status() == 201
    expect download(admin, rig.site, ["conductor", "measured_volts", "site"])
      == ["'-Q1|-1.000|'-North"]
  })
}

test "only the site's managers download its log" {
  with_server(() => {
    admin = signed_in("admin")
    rig = new_rig(admin, "depot")
    path = "{rig.site}/log.csv"
    expect admin.get(path).header("content-type") == "text/csv; charset=utf-8"
    expect scenes.new_manager("ann").get(path).status() == 404
    expect rig.meter.get(path).status() == 401
  })
}

test "a conductor's name can't run as a formula" {
  with_server(() => {
    admin = signed_in("admin")
    rig = new_rig(admin, "depot")
    expect rig.post("readings", `{"conductor":"=SUM(\"é\",1)","measured_volts":0}`).status() == 201
    expect download(admin, rig.site, ["conductor"]) == [`'=SUM("é",1)`]
  })
}

test "a log of several batches has each entry once" {
  with_server(() => {
    admin = signed_in("admin")
    rig = new_rig(admin, "depot")
    _ = (rig.pass(), rig.read_dead())
    add_passed_tests(997)
    expect rig.read_dead() == 1000
    expect download(admin, rig.site, ["id"]) == List.filled_by(1000, i => "{i + 1}")
  })
}

test "a log has each entry once, wherever gaps in its ids fall" {
  with_server(() => {
    admin = signed_in("admin")
    rig = new_rig(admin, "depot")

    // Batches that aren't full end at 1,000, 3,000, 7,000 and so on.
    ids = [999, 1000, 1001, 3000, 7001, 1_000_000_000_000]
    for id in ids {
      execute("select setval('entry_id', {id}, false)")
      expect rig.pass() == id
      expect download(admin, rig.site, ["id"]) == ids.filter(at => at <= id).map(at => "{at}")
    }
  })
}

const naming: List<Str> = ["id", "result", "test_before_id", "test_after_id"]

data Seat is sql.Row { role: Text }

// Downloads the log, and runs `meanwhile` between its first two batches.
fn download_around(rig: Rig, meanwhile: fn()) -> Text {
  download_pausing(rig, Period { from: none, to: none }, batches.batch_size, meanwhile)
}

// Runs `meanwhile` once the file has this many rows. With 0, that's before the first batch is read.
fn download_pausing(rig: Rig, wanted: Period, rows: Int, meanwhile: fn()) -> Text {
  var file = "", has_paused = false
  with db.Pool = db.new_pool(), db.Db = test_db.of_scene() {
    admin = test_db.owner(scenes.id_of("admin"))
    (site, _) = tables.Seats<Seat>.admit(admin, rig.site.trim_prefix("/sites/"))
    write_log(site, wanted, text => {
      file.add(text)
      if file.lines().size > rows and not has_paused {
        has_paused = true
        meanwhile()
      }
    })
  }

  expect has_paused
  file
}

test "a download never names a first test that was still being saved as its batch was read" {
  with_server(() => {
    admin = signed_in("admin")
    rig = new_rig(admin, "depot")
    slow = rig.with_new_meter(admin)
    _ = rig.pass()
    add_passed_tests(498)

    // Test 500 waits for its source, so the first batch goes from 499 to 501.
    (_, stalled, file) = tasks.all(
      () => while_locked("select id from source for update", () => wait(1s)),
      () => shortly(() => slow.pass()),
      () => {
        wait(200ms)
        expect rig.read_dead() == 501
        download_around(rig, () => {
          wait(1s)
          expect (slow.read_dead(), slow.pass()) == (502, 503)
        })
      },
    )
    expect stalled == 500
    expect columns_of(file, naming)[498..] == ["499|passed||", "501|provisional|499|"]
    expect download(admin, rig.site, naming)[499..]
      == ["500|passed||", "501|provisional|499|", "502|accepted|500|503", "503|passed||"]
  })
}

test "a reading that's accepted during a download is still provisional in that file" {
  with_server(() => {
    admin = signed_in("admin")
    rig = new_rig(admin, "depot")
    _ = rig.pass()
    add_passed_tests(499)
    expect (rig.read_dead(), rig.pass()) == (501, 502)
    was_accepted = admin.get("{rig.site}/log.csv").body
    expect columns_of(was_accepted, naming)[500..] == ["501|accepted|500|502", "502|passed||"]

    expect rig.read_dead() == 503
    at_start = admin.get("{rig.site}/log.csv").body
    expect download_around(rig, () => expect rig.pass() == 504) == at_start
    expect download(admin, rig.site, naming)[502..] == ["503|accepted|502|504", "504|passed||"]
  })
}

test "a reading that's spoiled during a download is still provisional in that file" {
  with_server(() => {
    admin = signed_in("admin")
    rig = new_rig(admin, "depot")
    _ = rig.pass()
    add_passed_tests(500)
    expect rig.read_dead() == 502
    at_start = admin.get("{rig.site}/log.csv").body
    file = download_around(rig, () => {
      expect rig.fail_test() == 503
      expect becomes_true(
        5s,
        () => admin.get("{rig.site}/readings/502").json_at("told_at") != "null",
      )
    })

    expect file == at_start
    expect download(admin, rig.site, naming)[501..] == ["502|failed|501|503", "503|failed||"]
  })
}

test "a site that's renamed during a download keeps its old name in that file" {
  with_server(() => {
    admin = signed_in("admin")
    rig = new_rig(admin, "depot")
    _ = rig.pass()
    add_passed_tests(500)
    file = download_around(rig, () => {
      expect admin.patch(rig.site, `{"name":"yard"}`).status() == 200
    })

    expect columns_of(file, ["site"]) == List.filled(501, "depot")
  })
}

test "a download has no dead row for readings that it has shown as provisional" {
  with_server(() => {
    job = scenes.new_job(signed_in("admin"))
    _ = (job.a.pass(), job.read(job.a))
    add_passed_tests(500)

    // Test 506 and its dead row, 507, are saved once the first batch has been read.
    (_, stalled, file) = tasks.all(
      () => while_no_status_can_change(() => wait(1s)),
      () => shortly(() => job.a.pass()),
      () => {
        wait(200ms)
        expect job.b.pass() == 508
        download_around(job.a, () => wait(1s))
      },
    )
    expect stalled == 506
    log = columns_of(file, ["id", "result"])
    expect log[..5] == ["1|unproved", "2|passed", "3|provisional", "4|provisional", "5|provisional"]
    expect log[505..] == ["506|passed", "508|passed"]
    expect download(job.manager, job.a.site, ["id", "result"])[506] == "507|dead"
  })
}

test "a download keeps an isolation's saved rows, whatever happens to it meanwhile" {
  with_server(() => {
    job = scenes.new_job(signed_in("admin"))
    _ = job.a.pass()
    add_passed_tests(500)
    job.prove_it(job.a)
    if each(false, true) { _ = job.close() }
    at_start = job.manager.get("{job.a.site}/log.csv").body
    expect columns_of(at_start, ["result"]).has("dead")
    expect download_around(job.a, () => _ = (job.read(job.a), job.close())) == at_start
  })
}

// ## A period

test "a period of several batches has each entry once" {
  with_server(() => {
    admin = signed_in("admin")
    rig = new_rig(admin, "depot")
    _ = rig.pass()
    from = pause()
    expect rig.read_dead() == 2

    // These have the first test's time, so a whole batch has nothing that's in the period.
    add_passed_tests(1100)
    expect rig.read_dead() == 1103
    expect scenes.download_period(admin, rig.site, from, none, ["id"]) == ["1", "2", "1102", "1103"]
    expect scenes.download_period(admin, rig.site, none, from, ["id"])
      == ["1"] + List.filled_by(1100, i => "{i + 3}")
  })
}

test "a period leaves out a reading that was still being saved, whose first test it lacks" {
  with_server(() => {
    job = scenes.new_job(signed_in("admin"))
    _ = job.a.pass()
    from = pause()
    expect job.b.read_dead() == 3

    // Reading 4 waits for its first test's row.
    (_, stalled, file) = tasks.all(
      () => while_locked("select id from proving_test for update", () => wait(1s)),
      () => shortly(() => job.a.read_dead()),
      () => {
        wait(200ms)
        expect job.b.pass() == 5
        download_pausing(job.a, Period { from, to: none }, 0, () => wait(1s))
      },
    )
    expect stalled == 4
    expect columns_of(file, naming) == ["3|failed||", "5|passed||"]
  })
}

test "a period's reading is provisional if its second test was still being saved" {
  with_server(() => {
    job = scenes.new_job(signed_in("admin"))
    expect (job.a.pass(), job.a.read_dead(), job.b.pass(), job.b.read_dead()) == (2, 3, 4, 5)
    to = pause()
    source_id = scenes.new_source(job.manager, job.a.site)

    // Test 6 waits for its source, and test 7 takes the file past it.
    (_, stalled, file) = tasks.all(
      () => while_locked("select id from source where id = {source_id} for update", () => wait(1s)),
      () => shortly(() => Rig { ..job.a, source_id }.pass()),
      () => {
        wait(200ms)
        expect job.b.pass() == 7
        download_pausing(job.a, Period { from: none, to }, 0, () => wait(1s))
      },
    )
    expect stalled == 6
    expect columns_of(file, naming)[1..]
      == ["2|passed||", "3|provisional|2|", "4|passed||", "5|accepted|4|7", "7|passed||"]
  })
}

test "a period leaves out a dead row that was still being saved, whose readings it lacks" {
  with_server(() => {
    job = scenes.new_job(signed_in("admin"))
    _ = (job.a.pass(), job.read(job.a))
    from = pause()
    expect job.b.pass() == 6

    // Test 7 and its dead row, 8, are saved before the first batch is read.
    (_, stalled, file) = tasks.all(
      () => while_no_status_can_change(() => wait(1s)),
      () => shortly(() => job.a.pass()),
      () => {
        wait(200ms)
        expect job.b.pass() == 9
        download_pausing(job.a, Period { from, to: none }, 0, () => wait(1s))
      },
    )
    expect stalled == 7
    expect columns_of(file, ["id", "result"]) == ["6|passed", "9|passed"]
  })
}
