import server/scenarios {
  becomes_true, checkpoint, consistently, kill, last_as_reply, move_clock, set_peer, start,
}
import ./scenes { Rig, new_rig, signed_in, with_server }

with scenarios

const to_supervisor: Str = "MAIL depot.supervisor@example.com"

fn is_told(rig: Rig, id: Int) -> Bool {
  rig.meter.get("{rig.site}/readings/{id}").json_at("told_at") != "null"
}

test "the site's supervisor gets one mail for a failed reading, and none for an accepted one" {
  with_server(() => {
    admin = signed_in("admin")
    (rig, _) = (new_rig(admin, "depot"), new_rig(admin, "yard"))
    since = checkpoint()
    (_, _, _, id) = (rig.pass(), rig.read_dead(), rig.pass(), rig.read_dead())
    move_clock(5m)
    expect becomes_true(5s, () => is_told(rig, id))
    expect consistently(10s, () => since.outgoing_calls("MAIL").size == 1)

    sent = last_as_reply(since.outgoing_calls(to_supervisor))
    expect sent.header("subject") == "Not proved dead: Feeder 4, L1 at depot"
    for part in ["in the 5 minutes after", "Meter: depot meter", "0.200 V", "Log entry: {id}"] {
      expect sent.contains(part)
    }
  })
}

test "the mail says why a reading failed" {
  with_server(() => {
    rig = new_rig(signed_in("admin"), "depot")
    since = checkpoint()
    live = rig.read("230").int_at("id")
    expect becomes_true(5s, () => is_told(rig, live))
    expect last_as_reply(since.outgoing_calls(to_supervisor)).contains("limit of 3.000 V")
    untested = rig.read_dead()
    expect becomes_true(5s, () => is_told(rig, untested))
    expect last_as_reply(since.outgoing_calls(to_supervisor)).contains("in the 5 minutes before")
  })
}

test "the mail outlasts a crash, and a relay that's down for a week" {
  with_server(() => {
    rig = new_rig(signed_in("admin"), "depot")
    set_peer("smtp", :down)
    id = rig.read("230").int_at("id")
    expect consistently(5s, () => not is_told(rig, id))
    kill()
    move_clock(24h * 7)
    start([])
    expect consistently(5s, () => not is_told(rig, id))
    set_peer("smtp", :ok)
    expect becomes_true(1m, () => is_told(rig, id))
  })
}

test "a mail that the relay refuses goes to the corrected address" {
  with_server(() => {
    admin = signed_in("admin")
    rig = new_rig(admin, "depot")
    set_peer("smtp", :status(550))
    since = checkpoint()
    id = rig.read("230").int_at("id")
    expect becomes_true(5s, () => since.was_logged("the relay refused the mail"))
    expect not is_told(rig, id)

    expect admin.patch(rig.site, `{"supervisor_email":"sue@example.com"}`).status() == 200
    set_peer("smtp", :ok)
    move_clock(15m)
    expect becomes_true(5s, () => is_told(rig, id))
    expect since.outgoing_calls("MAIL sue@example.com").size == 1
  })
}
