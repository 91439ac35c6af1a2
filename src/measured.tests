// Voltages that a meter sends with more places than the log has.
import server/scenarios { Reply, becomes_true, checkpoint }
import ./scenes { Rig, download, new_rig, signed_in, with_server }

with scenarios

// Returns the voltage and the result of each entry in the site's log.
fn logged(rig: Rig) -> List<Text> {
  download(signed_in("admin"), rig.site, ["measured_volts", "result", "reason"])
}

fn Rig.on_source(self, nominal: Str, tolerance: Str) -> Rig {
  body = "\{\"name\":\"Battery\",\"nominal_volts\":{nominal},\"tolerance_volts\":{tolerance}}"
  Rig { ..self, source_id: signed_in("admin").post("{@site}/sources", body).int_at("id") }
}

test "a fine voltage on a dead isolation makes it live, and stops work" {
  (sent, shown) = each(("230.1234", "230.124"), ("230.10000610351562", "230.101"))
  with_server(() => {
    admin = signed_in("admin")
    rig = new_rig(admin, "depot")
    isolation = `{"circuit":"Feeder 4","points":["L1"],"minutes":60}`
    id = admin.post("{rig.site}/isolations", isolation).int_at("id")
    _ = (rig.pass(), rig.read_on(id, "L1"), rig.pass())
    expect admin.get("{rig.site}/isolations/{id}").text_at("status") == "dead"

    since = checkpoint()
    reply = rig.post(
      "readings",
      "\{\"conductor\":\"L1\",\"measured_volts\":{sent},\"isolation_id\":{id}}",
    )
    expect reply.status() == 201
    expect reply.json_at("measured_volts") == shown and reply.text_at("reason") == "voltage_present"
    expect admin.get("{rig.site}/isolations/{id}").text_at("status") == "live"
    expect becomes_true(
      5s,
      () => since.outgoing_calls("MAIL depot.supervisor@example.com").any(
        mail => mail.body.starts_with("STOP WORK") and mail.body.contains("Measured: {shown} V")
      ),
    )
  })
}

test "a test that shows next to nothing fails, and spoils the reading before it" {
  with_server(() => {
    rig = new_rig(signed_in("admin"), "depot")
    (_, _, since) = (rig.pass(), rig.read_dead(), checkpoint())
    expect rig.test_at(each("0.0001", "1e-7")).status() == 201
    _ = rig.pass()
    expect logged(rig)
      == ["230.000|passed|", "0.200|failed|test_failed_after", "0.000|failed|", "230.000|passed|"]
    expect becomes_true(
      5s,
      () => since.outgoing_calls("MAIL depot.supervisor@example.com").size == 1,
    )
  })
}

test "a reading is judged as it was sent, and logged rounded away from zero" {
  with_server(() => {
    rig = new_rig(signed_in("admin"), "depot")
    _ = rig.pass()
    for sent in [
      "2.9996", "-0.0004", "1e-300", "0.2000", "3.0004", "-3.0004", "3.00000000000000000001",
    ] {
      expect rig.read(sent).status() == 201
    }

    _ = rig.pass()
    expect logged(rig)[1..8] == [
      "3.000|accepted|",
      "-0.001|accepted|",
      "0.001|accepted|",
      "0.200|accepted|",
      "3.001|failed|voltage_present",
      "-3.001|failed|voltage_present",
      "3.001|failed|voltage_present",
    ]
  })
}

test "a test is judged as it was sent, and logged rounded away from its source's voltage" {
  with_server(() => {
    rig = new_rig(signed_in("admin"), "depot")
    battery = rig.on_source("-48", "2")
    for sent in ["252.9996", "207.0004", "253.0004", "206.9996"] { _ = rig.test_at(sent) }
    for sent in ["-46.0004", "-45.9996"] { _ = battery.test_at(sent) }
    expect logged(rig) == [
      "253.000|passed|",
      "207.000|passed|",
      "253.001|failed|",
      "206.999|failed|",
      "-46.000|passed|",
      "-45.999|failed|",
    ]
  })
}

fn is_refused(reply: Reply, field: Str) -> Bool {
  reply.status() == 400 and reply.text_at("field") == field
}

test "what's out of range or isn't a number is refused, and so is a manager's fourth place" {
  with_server(() => {
    admin = signed_in("admin")
    rig = new_rig(admin, "depot")
    for sent in [
      "2000000.0004",
      "-2000000.0004",
      "2000001",
      "1e400",
      "-1e99999999999999999999",
      "null",
      "true",
      "[1]",
      `""`,
      `"NaN"`,
      `"+1"`,
      `".5"`,
      `"007"`,
      `"1,000"`,
    ] {
      expect is_refused(rig.read(sent), "measured_volts")
      expect is_refused(rig.test_at(sent), "measured_volts")
      expect is_refused(Rig { ..rig, source_id: 99 }.test_at(sent), "measured_volts")
    }

    expect logged(rig).is_empty()
    source = `{"name":"Socket","nominal_volts":230,"tolerance_volts":23.0001}`
    expect is_refused(admin.post("{rig.site}/sources", source), "tolerance_volts")
    site =
      `{"name":"a","supervisor_email":"a@example.com","window_minutes":5,"max_dead_volts":3.0001}`
    expect is_refused(admin.post("/sites", site), "max_dead_volts")
  })
}

test "a voltage may be in quotes" {
  with_server(() => {
    rig = new_rig(signed_in("admin"), "depot")
    _ = (rig.test_at(`"230"`), rig.read(`"-0.2000"`))
    expect logged(rig) == ["230.000|passed|", "-0.200|provisional|"]
  })
}
