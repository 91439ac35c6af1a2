import server/scenarios { move_clock }
import server/test_db
import ./scenes { new_rig, signed_in, with_server }

with scenarios

test "a test passes only within the source's tolerance, and is recorded either way" {
  with_server(() => {
    rig = new_rig(signed_in("admin"), "depot")
    move_clock(2h)
    for (volts, passed) in [
      ("207", true),
      ("253", true),
      ("206.999", false),
      ("253.001", false),
      ("0", false),
    ] {
      reply = rig.test_at(volts)
      expect reply.status() == 201 and reply.json_at("passed") == "{passed}"
      expect reply.text_at("taken_at").starts_with("2027-03-01T11:00")
    }
  })
}

test "only a meter posts a test, on one of its own site's sources that's still in use" {
  with_server(() => {
    admin = signed_in("admin")
    (rig, other) = (new_rig(admin, "depot"), new_rig(admin, "yard"))
    expect scenes.Rig { ..rig, meter: admin }.test_at("230").status() == 401
    expect scenes.Rig { ..rig, meter: other.meter }.test_at("230").status() == 404
    expect scenes.Rig { ..rig, source_id: other.source_id }.test_at("230").status() == 404
    expect admin.delete("{rig.site}/sources/{rig.source_id}").status() == 204
    expect rig.test_at("230").status() == 409
    expect test_db.rows("select id from proving_test").is_empty()
  })
}

test "a test needs an idempotency key, and can't bring its own time or tolerance" {
  with_server(() => {
    rig = new_rig(signed_in("admin"), "depot")
    body = `{"source_id":1,"measured_volts":230}`
    expect rig.meter.post("{rig.site}/proving-tests", body).status() == 400
    expect rig.post("proving-tests", body).status() == 201
    for extra in [`,"taken_at":"2027-03-01T08:00:00Z"}`, `,"tolerance_volts":500}`] {
      expect rig.post("proving-tests", body.replace("}", extra)).status() == 400
    }
  })
}
