// Voltages that a meter sends with more places than the log has.
import decimal { Unbounded }
import random
import server/scenarios { Reply, becomes_true, checkpoint }
import ./scenes { Rig, download, new_rig, signed_in, supervisor_mail, with_server }
import ./values { ExactVolts, Volts }

with scenarios

// Returns the voltage and the result of each entry in the site's log.
fn logged(rig: Rig) -> List<Text> {
  download(signed_in("admin"), rig.site, ["measured_volts", "result", "reason"])
}

fn Rig.on_source(self, nominal: Str, tolerance: Str) -> Rig {
  body = "\{\"name\":\"Battery\",\"nominal_volts\":{nominal},\"tolerance_volts\":{tolerance}}"
  Rig { ..self, source_id: signed_in("admin").post("{@site}/sources", body).int_at("id") }
}

test "a fine voltage on a dead isolation makes it live, and stops work" {
  (sent, shown) = each(("230.1234", "230.124"), ("230.10000610351562", "230.101"))
  with_server(() => {
    admin = signed_in("admin")
    rig = new_rig(admin, "depot")
    isolation = `{"circuit":"Feeder 4","points":["L1"],"minutes":60}`
    id = admin.post("{rig.site}/isolations", isolation).int_at("id")
    _ = (rig.pass(), rig.read_on(id, "L1"), rig.pass())
    expect admin.get("{rig.site}/isolations/{id}").text_at("status") == "dead"

    since = checkpoint()
    reply = rig.post(
      "readings",
      "\{\"conductor\":\"L1\",\"measured_volts\":{sent},\"isolation_id\":{id}}",
    )
    expect reply.status() == 201
    expect reply.json_at("measured_volts") == shown and reply.text_at("reason") == "voltage_present"
    expect admin.get("{rig.site}/isolations/{id}").text_at("status") == "live"
    expect becomes_true(
      5s,
      () => supervisor_mail(since).any(
        mail => mail.body.starts_with("STOP WORK") and mail.body.contains("Measured: {shown} V")
      ),
    )
  })
}

test "a test that shows next to nothing fails, and spoils the reading before it" {
  with_server(() => {
    rig = new_rig(signed_in("admin"), "depot")
    (_, _, since) = (rig.pass(), rig.read_dead(), checkpoint())
    expect rig.test_at(each("0.0001", "1e-7")).status() == 201
    _ = rig.pass()
    expect logged(rig)
      == ["230.000|passed|", "0.200|failed|test_failed_after", "0.000|failed|", "230.000|passed|"]
    expect becomes_true(5s, () => supervisor_mail(since).size == 1)
  })
}

test "a reading is judged as it was sent, and logged rounded away from zero" {
  with_server(() => {
    rig = new_rig(signed_in("admin"), "depot")
    _ = rig.pass()
    for sent in [
      "2.9996", "-0.0004", "1e-300", "0.2000", "3.0004", "-3.0004", "3.00000000000000000001",
    ] {
      expect rig.read(sent).status() == 201
    }

    _ = rig.pass()
    expect logged(rig)[1..8] == [
      "3.000|accepted|",
      "-0.001|accepted|",
      "0.001|accepted|",
      "0.200|accepted|",
      "3.001|failed|voltage_present",
      "-3.001|failed|voltage_present",
      "3.001|failed|voltage_present",
    ]
  })
}

test "a reading's exponent may have any size, so long as its value is in range" {
  with_server(() => {
    rig = new_rig(signed_in("admin"), "depot")
    _ = rig.pass()
    for sent in ["-0", "0e999999999999999999999", "1e-999999999999999999999"] {
      expect rig.read(sent).status() == 201
    }

    _ = rig.pass()
    expect is_refused(rig.read("1e999999999999999999999"), "measured_volts")
    expect logged(rig)[1..]
      == ["0.000|accepted|", "0.000|accepted|", "0.001|accepted|", "230.000|passed|"]
  })
}

test "a test is judged as it was sent, and logged rounded away from its source's voltage" {
  with_server(() => {
    rig = new_rig(signed_in("admin"), "depot")
    battery = rig.on_source("-48", "2")
    for sent in ["252.9996", "207.0004", "253.0004", "206.9996"] { _ = rig.test_at(sent) }
    for sent in ["-46.0004", "-45.9996"] { _ = battery.test_at(sent) }
    expect logged(rig) == [
      "253.000|passed|",
      "207.000|passed|",
      "253.001|failed|",
      "206.999|failed|",
      "-46.000|passed|",
      "-45.999|failed|",
    ]
  })
}

fn is_refused(reply: Reply, field: Str) -> Bool {
  reply.status() == 400 and reply.text_at("field") == field
}

test "what's out of range or isn't a number is refused, and so is a manager's fourth place" {
  with_server(() => {
    admin = signed_in("admin")
    rig = new_rig(admin, "depot")
    for sent in [
      "2000000.0004",
      "-2000000.0004",
      "2000001",
      "1e400",
      "-1e99999999999999999999",
      "null",
      "true",
      "[1]",
      `""`,
      `"NaN"`,
      `"+1"`,
      `".5"`,
      `"007"`,
      `"1,000"`,
    ] {
      expect is_refused(rig.read(sent), "measured_volts")
      expect is_refused(rig.test_at(sent), "measured_volts")
      expect is_refused(Rig { ..rig, source_id: 99 }.test_at(sent), "measured_volts")
    }

    expect logged(rig).is_empty()
    source = `{"name":"Socket","nominal_volts":230,"tolerance_volts":23.0001}`
    expect is_refused(admin.post("{rig.site}/sources", source), "tolerance_volts")
    site =
      `{"name":"a","supervisor_email":"a@example.com","window_minutes":5,"max_dead_volts":3.0001}`
    expect is_refused(admin.post("/sites", site), "max_dead_volts")
  })
}

test "a voltage of the wrong kind is told that it must be a number" {
  with_server(() => {
    rig = new_rig(signed_in("admin"), "depot")
    for sent in ["true", "[1]", `{}`] {
      for reply in [rig.read(sent), rig.test_at(sent)] {
        expect is_refused(reply, "measured_volts")
        expect reply.text_at("error").starts_with("measured_volts: must be a number")
      }
    }

    expect logged(rig).is_empty()
    expect rig.read(`"0.2"`).status() == 201 and rig.read("3.0004").status() == 201
    expect logged(rig) == ["0.200|failed|no_test_before", "3.001|failed|voltage_present"]
  })
}

test "a voltage may be in quotes" {
  with_server(() => {
    rig = new_rig(signed_in("admin"), "depot")
    _ = (rig.test_at(`"230"`), rig.read(`"-0.2000"`))
    expect logged(rig) == ["230.000|passed|", "-0.200|provisional|"]
  })
}

// ## Any number that JSON can have

// Returns a number that's at or near `edge`, with up to 33 places and perhaps an exponent.
fn number_near(edge: Int, edit rng: random.Rng) -> Text {
  millivolts = edge * 1000 + rng.below(3) - 1
  tail = ["0", "9"][rng.below(2)].repeat(rng.below(30)) + ["", "0", "1", "5"][rng.below(4)]
  digits = "0".repeat(8) + millivolts.abs().zero_pad(4) + tail + "0".repeat(rng.below(2))
  true_point = 8 + millivolts.abs().zero_pad(4).size - 3
  point = if rng.below(2) == 0 { true_point } else { 1 + rng.below(digits.size) }

  var text: Text = if millivolts < 0 or (millivolts == 0 and rng.below(2) == 0) { "-" } else { "" }
  text.add(digits[digits.skip(0, "0").clamp(0, point - 1)..point])
  if point < digits.size { text.add(".{digits[point..]}") }
  if point != true_point { text.add("{["e", "E"][rng.below(2)]}{true_point - point}") }
  text
}

// The library compares numbers of any length exactly, and the server doesn't use that.
fn compare(sent: Str, with_volts: ExactVolts) -> Int {
  (Unbounded.read(sent) else panic("it's a number")).compare(Unbounded.of(with_volts))
}

fn is_within(sent: Str, middle: Volts, margin: Volts) -> Bool {
  compare(sent, middle - margin) >= 0 and compare(sent, middle + margin) <= 0
}

// Expects the nearest voltage of three places that's no nearer to `middle` than what was sent.
fn expect_rounded_away(sent: Str, middle: Volts, reply: Reply) {
  shown = ExactVolts.read(reply.json_at("measured_volts")) else panic("it has three places")
  if compare(sent, middle) >= 0 {
    expect compare(sent, shown) <= 0 and compare(sent, shown - 0.001) > 0
  } else {
    expect compare(sent, shown) >= 0 and compare(sent, shown + 0.001) < 0
  }
}

test "any number in range is logged, with the verdict of its exact value" (seed: u64) {
  set_time_limit(10m)
  with_server(() => {
    rig = new_rig(signed_in("admin"), "depot")
    sources: List<(Rig, Volts, Volts)> = [(rig, 230, 23), (rig.on_source("-48", "2"), -48, 2)]
    var rng = random.new(seed), shown = List<Text>()
    for edge in [0, 3, -3, 207, 230, 253, -46, -48, -50, 2_000_000, -2_000_000] {
      sent = number_near(edge, edit rng)
      (on_source, nominal, tolerance) = sources[if edge < 0 { 1 } else { 0 }]
      (reading, proving) = (rig.read(sent), on_source.test_at(sent))
      status = if is_within(sent, 0, 2_000_000) { 201 } else { 400 }
      expect (reading.status(), proving.status()) == (status, status)
      if status == 400 { continue }

      expect (reading.json_at("reason") == `"voltage_present"`) == not is_within(sent, 0, 3)
      expect proving.json_at("passed") == "{is_within(sent, nominal, tolerance)}"
      expect_rounded_away(sent, 0, reading)
      expect_rounded_away(sent, nominal, proving)
      shown.extend([reading.json_at("measured_volts"), proving.json_at("measured_volts")])
    }

    expect download(signed_in("admin"), rig.site, ["measured_volts"]) == shown
  })
}
