import server/scenarios { Reply, TestClient, becomes_true, wait }
import ./scenes { Job, Rig, columns_of, download, new_rig, pause, signed_in, with_server }

with scenarios

const march: Moment = Moment.from_seconds(1_803_859_200)

test "a time has up to six decimal places, and a Z or an offset" {
  expect parse_time("2027-03-01T00:00:00Z") == march
  expect parse_time("2027-03-01T00:00:00.5Z") == march + 500ms
  expect parse_time("2027-03-01T00:00:00.000001Z") == march + 1us
  expect parse_time("2027-03-01T01:00:00+01:00") == march
  expect parse_time("2027-02-28T20:30:00.250-03:30") == march + 250ms
}

test "nothing else is a time" {
  expect parse_time(
    each(
      "",
      "2027-03-01",
      "2027-03-01T00:00:00",
      "2027-03-01T00:00Z",
      "2027-02-30T00:00:00Z",
      "2027-03-01T24:00:00Z",
      "2016-12-31T23:59:60Z",
      "2027-03-01T00:00:00.Z",
      "2027-03-01T00:00:00.0000001Z",
      "2027-03-01 00:00:00Z",
      "2027-03-01t00:00:00Z",
      "2027-03-01T00:00:00z",
      "2027-03-01T00:00:00+01",
      "2027-03-01T00:00:00+0100",
      "2027-03-01T00:00:00 01:00",
      "2027-03-01T00:00:00+24:00",
      "2027-03-01T00:00:00Z ",
    )
  ) is none
}

test "each time that the log can write is read back" (seconds: u32, micros: u32) {
  moment = Moment.from_seconds(Int(seconds)) + 1us * Int(micros)
  expect parse_time(time.format(moment)) == moment
}

// ## Periods of a day with three jobs

// `t1` is between the first two jobs, and `t2` between the last two.
data Day { manager: TestClient, b: Rig, t1: Moment, t2: Moment }

fn do_three_jobs(during_second: fn()) -> Day {
  manager = signed_in("admin")
  a = new_rig(manager, "depot")
  (b, c) = (a.with_new_meter(manager, "B"), a.with_new_meter(manager, "C"))
  _ = (a.pass(), a.read_dead(), a.pass())
  t1 = pause()

  body = `{"circuit":"Feeder 4","points":["L1-E","L2-E"],"minutes":60}`
  job = Job { manager, id: manager.post("{a.site}/isolations", body).int_at("id"), a, b, c }
  _ = (b.pass(), job.read(b, ["L1-E", "L2-E"]))
  during_second()
  _ = (b.pass(), job.close())
  t2 = pause()

  _ = c.post("readings", `{"conductor":"L3","measured_volts":230}`)
  expect becomes_true(5s, () => download(manager, a.site, ["supervisor_told_at"])[10] != "")
  Day { manager, b, t1, t2 }
}

fn Day.get(self, query: Str) -> Reply { @manager.get("{@b.site}/log.csv?{query}") }

fn Day.file(self, query: Str) -> Text {
  reply = @get(query)
  expect reply.status() == 200
  reply.body
}

test "a period has its own job's rows, as the whole log has them" {
  with_server(() => {
    day = do_three_jobs(() => {})
    (t1, t2) = (time.format(day.t1), time.format(day.t2))
    whole = day.file("")
    expect columns_of(whole, ["id"]).size == 11
    expect columns_of(day.file("from={t1}&to={t2}"), ["kind", "result"]) == [
      "isolation|unproved", "proving_test|passed", "reading|accepted", "reading|accepted",
      "proving_test|passed", "isolation|dead", "isolation|closed",
    ]

    // No field has a CR, so this splits the file into its header and its rows.
    rows = whole.split_text("\r\n").map(line => "{line}\r\n")
    expect day.file("to={t1}") == rows[..4].join("")
    expect day.file("from={t1}&to={t2}") == rows[0] + rows[4..11].join("")
    expect day.file("from={t2}") == rows[0] + rows[11]
    expect rows[11].contains("voltage_present")

    (local1, local2) = (in_paris(day.t1), in_paris(day.t2))
    expect day.file("from={local1}&to={local2}") == day.file("from={t1}&to={t2}")
    expect day.file("from=2020-03-01T00:00:00Z&to=2020-04-01T00:00:00Z") == rows[0]
    expect day.file("from=2100-01-01T00:00:00Z") == rows[0]
    expect day.file("from=0000-01-01T00:00:00Z&to=9999-12-31T23:59:59.999999Z") == whole
  })
}

fn in_paris(moment: Moment) -> Text { time.format(moment + 1h).replace("Z", "%2B01:00") }

test "a period has its first microsecond, and not the one that it ends at" {
  with_server(() => {
    admin = signed_in("admin")
    rig = new_rig(admin, "depot")
    [_, second, third] = List.filled_by(3, _ => {
      wait(1ms)
      scenes.time_at(rig.test_at("230"), "taken_at")
    }) else panic("there are three")

    for (from, to, ids) in [
      (second, third, "2"),
      (second, third + 1us, "2 3"),
      (second + 1us, third, ""),
    ] {
      reply = admin.get("{rig.site}/log.csv?from={time.format(from)}&to={time.format(to)}")
      expect reply.status() == 200 and columns_of(reply.body, ["id"]).join(" ") == ids
    }
  })
}

test "a bad period gets 400, which names the field" {
  with_server(() => {
    day = do_three_jobs(() => {})
    (t1, t2) = (time.format(day.t1), time.format(day.t2))
    for (query, field) in [
      ("from=yesterday", "from"),
      ("from=2027-03-01", "from"),
      ("to=2027-03-01T00:00:00", "to"),
      ("to=2027-02-30T00:00:00Z", "to"),
      ("from={t1}&to={t1}", "to"),
      ("from={t2}&to={t1}", "to"),
      ("from={t1}&to={in_paris(day.t1)}", "to"),
      ("from=2027-03-01T00:00:00+01:00", "from"),
      ("from=&to={t2}", "from"),
      ("from={t1}&to=", "to"),
      ("from={t1}&from={t2}", "from"),
    ] {
      reply = day.get(query)
      expect reply.status() == 400 and not reply.contains("csv")
      expect reply.text_at("field") == field and reply.text_at("error").starts_with("{field}: ")
    }
  })
}

test "a period has no other site's entries, and only the site's managers get it" {
  with_server(() => {
    ann = scenes.new_manager("ann")
    other = new_rig(ann, "yard")
    day = do_three_jobs(() => expect other.pass() == 8)
    (t1, t2) = (time.format(day.t1), time.format(day.t2))
    expect columns_of(day.file("from={t1}&to={t2}"), ["id"])
      == ["4", "5", "6", "7", "9", "10", "11"]
    for from in [t1, "yesterday"] {
      expect ann.get("{day.b.site}/log.csv?from={from}").status() == 404
      expect day.b.meter.get("{day.b.site}/log.csv?from={from}").status() == 401
    }
  })
}
