import server/scenarios {
  becomes_true, checkpoint, consistently, kill, last_as_reply, move_clock, set_peer, start, wait,
}
import ./scenes { Rig, feeder, new_job, new_rig, signed_in, supervisor_mail, with_server }

with scenarios

fn is_told(rig: Rig, id: Int) -> Bool {
  rig.meter.get("{rig.site}/readings/{id}").json_at("told_at") != "null"
}

test "the site's supervisor gets one mail for a failed reading, and none for an accepted one" {
  with_server(() => {
    admin = signed_in("admin")
    (rig, _) = (new_rig(admin, "depot"), new_rig(admin, "yard"))
    since = checkpoint()
    (_, _, _, id) = (rig.pass(), rig.read_dead(), rig.pass(), rig.read_dead())
    move_clock(5m)
    expect becomes_true(5s, () => is_told(rig, id))
    expect consistently(10s, () => since.outgoing_calls("MAIL").size == 1)

    sent = last_as_reply(supervisor_mail(since))
    expect sent.header("subject") == "Not proved dead: Feeder 4, L1 at depot"
    for part in ["in the 5 minutes after", "Meter: depot meter", "0.200 V", "Log entry: {id}"] {
      expect sent.contains(part)
    }
  })
}

test "the mail says why a reading failed" {
  with_server(() => {
    rig = new_rig(signed_in("admin"), "depot")
    since = checkpoint()
    live = rig.read("230").int_at("id")
    expect becomes_true(5s, () => is_told(rig, live))
    expect last_as_reply(supervisor_mail(since)).contains("limit of 3.000 V")
    untested = rig.read_dead()
    expect becomes_true(5s, () => is_told(rig, untested))
    expect last_as_reply(supervisor_mail(since)).contains("in the 5 minutes before")
  })
}

test "the mail outlasts a crash, and a relay that's down for a week" {
  with_server(() => {
    rig = new_rig(signed_in("admin"), "depot")
    set_peer("smtp", :down)
    id = rig.read("230").int_at("id")
    expect consistently(5s, () => not is_told(rig, id))
    kill()
    move_clock(24h * 7)
    start([])
    expect consistently(5s, () => not is_told(rig, id))
    set_peer("smtp", :ok)
    expect becomes_true(1m, () => is_told(rig, id))
  })
}

test "a mail that the relay refuses goes to the corrected address" {
  with_server(() => {
    admin = signed_in("admin")
    rig = new_rig(admin, "depot")
    set_peer("smtp", :status(550))
    since = checkpoint()
    id = rig.read("230").int_at("id")
    expect becomes_true(5s, () => since.was_logged("the relay refused the mail"))
    expect not is_told(rig, id)

    expect admin.patch(rig.site, `{"supervisor_email":"sue@example.com"}`).status() == 200
    set_peer("smtp", :ok)
    move_clock(15m)
    expect becomes_true(5s, () => is_told(rig, id))
    expect since.outgoing_calls("MAIL sue@example.com").size == 1
  })
}

// ## Isolations

// Returns each mail that the supervisor is sent because of `act`.
fn mails_from(act: fn()) -> List<scenarios.Reply> {
  since = checkpoint()
  act()
  wait(5s)
  supervisor_mail(since).map(call => last_as_reply([call]))
}

fn names_feeder(sent: scenarios.Reply) -> Bool {
  sent.contains("Circuit: Feeder 4") and sent.contains("Permit: PTW-118")
}

test "a voltage stops work if it counts for an isolation that has ever been dead" {
  with_server(() => {
    job = new_job(signed_in("admin"))
    past = each("never dead", "dead", "dead, then unproved", "dead, then live", "dead, then closed")
    if past != "never dead" { job.prove_it(job.a) }
    _ = mails_from(() => match past {
      "dead, then unproved" => _ = job.read(job.a, ["L2-E"])
      "dead, then live" => _ = job.a.read_on(job.id, "L2-E", 230)
      "dead, then closed" => _ = job.close()
      else => {}
    })

    [sent] = mails_from(() => _ = job.b.read_on(job.id, "L1-e", 230)) else panic("there's one mail")
    must_stop = past != "never dead" and past != "dead, then closed"
    expect names_feeder(sent) and sent.contains("STOP WORK") == must_stop
    expect sent.header("subject")
      == if must_stop {
        "STOP WORK: Feeder 4 (PTW-118) at depot shows a voltage on L1-e"
      } else {
        "Not proved dead: L1-e at depot"
      }
  })
}

test "a voltage still stops work if the isolation is closed before the mail can go" {
  with_server(() => {
    job = new_job(signed_in("admin"))
    job.prove_it(job.a)
    set_peer("smtp", :down)
    id = job.a.read_on(job.id, "L1-E", 230).int_at("id")
    expect job.close().status() == 200 and not is_told(job.a, id)
    since = checkpoint()
    set_peer("smtp", :ok)
    expect becomes_true(1m, () => is_told(job.a, id))
    expect last_as_reply(supervisor_mail(since)).header("subject").starts_with("STOP WORK")
  })
}

test "a reading that fails with no voltage names its isolation, and doesn't stop work" {
  with_server(() => {
    job = new_job(signed_in("admin"))
    if each(false, true) { job.prove_it(job.a) }
    mails = mails_from(() => _ = (job.a.pass(), job.read(job.a), job.a.fail_test()))
    expect mails.size == 3
      and mails.all(sent => names_feeder(sent) and not sent.contains("STOP WORK"))
  })
}

test "a voltage doesn't stop work on an isolation that it doesn't name" {
  with_server(() => {
    job = new_job(signed_in("admin"))
    job.prove_it(job.a)
    [unnamed] = mails_from(() => _ = job.a.read("230")) else panic("there's one mail")
    expect not unnamed.contains("STOP WORK") and not unnamed.contains("Circuit:")

    body = feeder.replace(`"PTW-118"`, "null")
    another = job.manager.post("{job.a.site}/isolations", body).int_at("id")
    [sent] =
      mails_from(() => _ = job.a.read_on(another, "L1-E", 230)) else panic("there's one mail")
    expect not sent.contains("STOP WORK") and sent.contains("Permit: none")
  })
}

fn unproved_in(sent: scenarios.Reply) -> List<Str> {
  ["L1-E", "L2-E", "L3-E"].filter(point => sent.contains(point))
}

test "the supervisor gets one mail with the points that were unproved when time ran out" {
  with_server(() => {
    job = new_job(signed_in("admin"), minutes: 1)
    _ = (job.a.pass(), job.read(job.a, ["L1-E"]), job.a.pass(), job.read(job.a, ["L2-E"]))
    first = each("the job", "a test", "a manager")
    mails = mails_from(() => {
      if first == "the job" { move_clock(1m) } else { job.run_out_unnoticed() }
      if first == "the job" { wait(5s) }
      if first == "a manager" { _ = job.close() }
      move_clock(30s)
      _ = (job.a.pass(), job.close())
    })

    [sent] = mails else panic("there's one mail")
    expect sent.header("subject") == "Not proved dead in time: Feeder 4 (PTW-118) at depot"
    expect names_feeder(sent) and unproved_in(sent) == ["L2-E", "L3-E"]
    expect job.points() == "accepted accepted null"
  })
}

test "there's no such mail for an isolation that was dead or live, or closed in time" {
  with_server(() => {
    job = new_job(signed_in("admin"), minutes: 1)
    status = each("dead", "live", "closed")
    mails = mails_from(() => {
      match status {
        "dead" => job.prove_it(job.a)
        "live" => _ = job.a.read_on(job.id, "L1-E", 230)
        else => _ = job.close()
      }

      move_clock(1m)
    })

    expect job.history().ends_with("closed") and job.history().contains(status)
    expect mails.map(sent => sent.header("subject"))
      == if status == "live" { ["Not proved dead: L1-E at depot"] } else { [] }
  })
}

test "that mail outlasts a crash and a relay's refusal, and still lists the points as they were" {
  with_server(() => {
    job = new_job(signed_in("admin"), minutes: 1)
    _ = (job.a.pass(), job.read(job.a, ["L1-E", "L3-E"]))
    set_peer("smtp", :status(550))
    since = checkpoint()
    kill()
    move_clock(2m)
    start([])
    _ = job.a.pass()
    expect becomes_true(5s, () => since.was_logged("the relay refused the mail about isolation 1"))

    kill()
    move_clock(24h * 7)
    start([])
    wait(5s)
    expect signed_in("admin").patch(job.a.site, `{"supervisor_email":"sue@example.com"}`).status()
      == 200
    set_peer("smtp", :ok)
    move_clock(15m)
    wait(5s)
    mails = since.outgoing_calls("MAIL sue@example.com")
    expect mails.size == 1 and unproved_in(last_as_reply(mails)) == ["L1-E", "L2-E", "L3-E"]
  })
}
