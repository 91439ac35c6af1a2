import server/scenarios { TestClient, becomes_true, move_clock }
import server/test_db
import ./scenes { new_rig, signed_in, with_server }

with scenarios

// Returns these columns of the site's log, with a line of text for each row.
fn download(manager: TestClient, site: Str, columns: [Str]) -> List<Text> {
  reply = manager.get("{site}/log.csv")
  expect reply.status() == 200
  var reader = csv.named_reader(reply.body, ','), lines = List<Text>()
  while reader.next() {
    lines.push(
      columns.map(name => copy (reader.get(name) else panic("no column {name}"))).join("|")
    )
  }

  lines
}

test "the log has a site's tests and readings in order, and no other site's" {
  with_server(() => {
    admin = signed_in("admin")
    (rig, other) = (new_rig(admin, "depot"), new_rig(admin, "yard"))
    expect download(admin, rig.site, ["id"]).is_empty()
    _ = (rig.pass(), rig.read_dead(), other.pass(), other.read_dead())
    _ = (rig.test_at("12.5"), rig.pass(), rig.read("-0.1"))
    move_clock(5m)
    expect becomes_true(5s, () => download(admin, rig.site, ["supervisor_told_at"])[4] != "")
    _ = rig.read_dead()

    expect download(admin, rig.site, [
      "id", "kind", "measured_volts", "result", "test_before_id", "test_after_id", "reason",
    ])
      == [
        "1|proving_test|230.000|passed|||",
        "2|reading|0.200|accepted|1|6|",
        "5|proving_test|12.500|failed|||",
        "6|proving_test|230.000|passed|||",
        "7|reading|-0.100|failed|6||no_test_after",
        "8|reading|0.200|provisional|||",
      ]

    expect download(admin, rig.site, ["meter", "source", "nominal_volts", "tolerance_volts"])[0]
      == "depot meter|Proving unit|230.000|23.000"
    expect download(admin, rig.site, [
      "conductor", "max_dead_volts", "window_minutes", "supervisor_email",
    ])[4] == "Feeder 4, L1|3.000|5|depot.supervisor@example.com"
    expect download(admin, rig.site, ["taken_at"])[1]
      == admin.get("{rig.site}/readings/2").text_at("taken_at")
  })
}

test "only the site's managers download its log" {
  with_server(() => {
    admin = signed_in("admin")
    rig = new_rig(admin, "depot")
    path = "{rig.site}/log.csv"
    expect admin.get(path).header("content-type") == "text/csv; charset=utf-8"
    expect scenes.new_manager("ann").get(path).status() == 404
    expect rig.meter.get(path).status() == 401
  })
}

test "a conductor's name can't run as a formula" {
  with_server(() => {
    admin = signed_in("admin")
    rig = new_rig(admin, "depot")
    expect rig.post("readings", `{"conductor":"=SUM(\"é\",1)","measured_volts":0}`).status() == 201
    expect download(admin, rig.site, ["conductor"]) == [`'=SUM("é",1)`]
  })
}

test "a log of several batches has each entry once" {
  with_server(() => {
    admin = signed_in("admin")
    rig = new_rig(admin, "depot")
    _ = (rig.pass(), rig.read_dead())
    with db.Pool = db.new_pool(), db.Db = test_db.of_scene() {
      _ = db.must_change("""
        insert into proving_test (id, site_id, meter_id, taken_at, source_id, measured_volts, passed)
        select nextval('entry_id'), site_id, meter_id, taken_at, source_id, 0, false
        from proving_test, generate_series(1, 997)
        """)
    }

    expect rig.read_dead() == 1000
    expect download(admin, rig.site, ["id"]) == List.filled_by(1000, i => "{i + 1}")
  })
}
