import tasks
import server/scenarios { becomes_true, checkpoint, move_clock, wait }
import ./scenes { Job, download, feeder, new_job, signed_in, with_server }

with scenarios

test "an isolation is dead once every point is accepted, whichever meters read them" {
  with_server(() => {
    job = new_job(signed_in("admin"))
    since = checkpoint()
    expect (job.status(), job.points()) == ("unproved", "null null null")
    _ = (job.a.pass(), job.read(job.a, ["L1-E", "L2-E"]), job.a.pass())
    expect (job.status(), job.points()) == ("unproved", "accepted accepted null")
    _ = (job.b.pass(), job.read(job.b, ["L3-E"]))
    expect (job.status(), job.points()) == ("unproved", "accepted accepted provisional")
    last = job.b.test_at("230")
    expect (job.status(), job.points()) == ("dead", "accepted accepted accepted")
    expect job.manager.get("{job.a.site}/isolations?status=dead").int_at("items.0.id") == job.id

    wait(5s)
    expect since.outgoing_calls("MAIL").is_empty()
    expect job.history() == "unproved dead"
    log = download(job.manager, job.a.site, ["id", "kind", "result"])
    expect log[..2] == ["1|isolation|unproved", "2|proving_test|passed"]
    expect log[7..] == ["8|proving_test|passed", "9|isolation|dead"]
    expect download(job.manager, job.a.site, ["taken_at"])[8] == last.text_at("taken_at")
  })
}

test "a voltage makes an isolation live for good, even from an untested meter and on no point" {
  with_server(() => {
    job = new_job(signed_in("admin"))
    was_dead = each(true, false)
    if was_dead { job.prove_it(job.a) }
    live = job.b.read_on(job.id, "L1-e", 230)
    expect (live.status(), live.text_at("reason")) == (201, "voltage_present")
    expect job.status() == "live"
    if was_dead { expect job.points() == "accepted accepted accepted" }

    job.prove_it(job.a)
    expect (job.status(), job.points()) == ("live", "accepted accepted accepted")
    expect job.history() == if was_dead { "unproved dead live" } else { "unproved live" }
  })
}

test "checking a point again makes a dead isolation unproved until that's proved again" {
  with_server(() => {
    job = new_job(signed_in("admin"))
    _ = (job.a.pass(), job.read(job.a), job.a.fail_test())
    expect (job.status(), job.points()) == ("unproved", "failed failed failed")
    job.prove_it(job.a)
    expect job.status() == "dead"
    _ = job.read(job.a, ["L2-E"])
    expect job.status() == "unproved"
    _ = job.a.pass()
    expect job.status() == "dead" and job.history() == "unproved dead unproved dead"
  })
}

test "only a point's latest reading counts, though an earlier one is accepted after it" {
  with_server(() => {
    job = new_job(signed_in("admin"))
    _ = (job.a.pass(), job.read(job.a), job.b.pass())
    (by_b, _) = (job.read(job.b, ["L1-E"])[0], job.a.pass())
    expect (job.status(), job.points()) == ("unproved", "provisional accepted accepted")
    expect job.points("reading_id").starts_with("{by_b} ")
    _ = job.b.fail_test()
    expect (job.status(), job.points()) == ("unproved", "failed accepted accepted")
    _ = (job.read(job.a, ["L1-E"]), job.a.pass())
    expect job.status() == "dead" and job.history() == "unproved dead"
  })
}

test "a dead isolation stays so after a retry, a reading on no point, or one that doesn't name it" {
  with_server(() => {
    job = new_job(signed_in("admin"))
    _ = job.a.pass()
    first = job.a.read_on(job.id, "L1-E", key: "first")
    _ = (job.read(job.a, ["L2-E", "L3-E"]), job.a.pass())
    expect job.a.post("readings", `{"conductor":"L1-E","measured_volts":230}`).status() == 201
    expect job.b.read_on(job.id, "N-E").text_at("reason") == "no_test_before"
    log = download(job.manager, job.a.site, ["id"])
    expect job.a.read_on(job.id, "L1-E", key: "first").int_at("id") == first.int_at("id")
    expect download(job.manager, job.a.site, ["id"]) == log
    expect job.status() == "dead" and job.history() == "unproved dead"
  })
}

test "one test proves each of the isolations that its meter has read" {
  with_server(() => {
    first = new_job(signed_in("admin"))
    second = Job {
      ..first,
      id: first.manager.post("{first.a.site}/isolations", feeder).int_at("id"),
    }

    _ = (first.a.pass(), second.read(first.a), first.read(first.a), first.a.pass())
    expect [first.history(), second.history()] == ["unproved dead", "unproved dead"]
  })
}

// Each of A and B is then one pass from proving its share of the points.
fn share_points(job: Job) {
  _ = (job.a.pass(), job.read(job.a, ["L1-E", "L2-E"]), job.b.pass(), job.read(job.b, ["L3-E"]))
}

test "two meters that pass at the same moment make an isolation dead once" {
  with_server(() => {
    job = new_job(signed_in("admin"))
    share_points(job)
    _ = simulate(only: [], () => tasks.all(() => job.a.pass(), () => job.b.pass()))
    expect job.status() == "dead" and job.history() == "unproved dead"
  })
}
