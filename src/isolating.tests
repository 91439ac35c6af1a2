import tasks
import server/scenarios { becomes_true, checkpoint, kill, last_as_reply, move_clock, start, wait }
import ./scenes { Job, download, feeder, new_job, shortly, signed_in, while_locked, with_server }

with scenarios

test "an isolation is dead once every point is accepted, whichever meters read them" {
  with_server(() => {
    job = new_job(signed_in("admin"))
    since = checkpoint()
    expect (job.status(), job.points()) == ("unproved", "null null null")
    _ = (job.a.pass(), job.read(job.a, ["L1-E", "L2-E"]), job.a.pass())
    expect (job.status(), job.points()) == ("unproved", "accepted accepted null")
    _ = (job.b.pass(), job.read(job.b, ["L3-E"]))
    expect (job.status(), job.points()) == ("unproved", "accepted accepted provisional")
    last = job.b.test_at("230")
    expect (job.status(), job.points()) == ("dead", "accepted accepted accepted")
    expect job.manager.get("{job.a.site}/isolations?status=dead").int_at("items.0.id") == job.id

    wait(5s)
    expect since.outgoing_calls("MAIL").is_empty()
    expect job.history() == "unproved dead"
    log = download(job.manager, job.a.site, ["id", "kind", "result"])
    expect log[..2] == ["1|isolation|unproved", "2|proving_test|passed"]
    expect log[7..] == ["8|proving_test|passed", "9|isolation|dead"]
    expect download(job.manager, job.a.site, ["taken_at"])[8] == last.text_at("taken_at")
  })
}

test "a voltage makes an isolation live for good, even from an untested meter and on no point" {
  with_server(() => {
    job = new_job(signed_in("admin"))
    was_dead = each(true, false)
    if was_dead { job.prove_it(job.a) }
    live = job.b.read_on(job.id, "L1-e", 230)
    expect (live.status(), live.text_at("reason")) == (201, "voltage_present")
    expect job.status() == "live"
    if was_dead { expect job.points() == "accepted accepted accepted" }

    job.prove_it(job.a)
    expect (job.status(), job.points()) == ("live", "accepted accepted accepted")
    expect job.history() == if was_dead { "unproved dead live" } else { "unproved live" }
  })
}

test "checking a point again makes a dead isolation unproved until that's proved again" {
  with_server(() => {
    job = new_job(signed_in("admin"))
    _ = (job.a.pass(), job.read(job.a), job.a.fail_test())
    expect (job.status(), job.points()) == ("unproved", "failed failed failed")
    job.prove_it(job.a)
    expect job.status() == "dead"
    _ = job.read(job.a, ["L2-E"])
    expect job.status() == "unproved"
    _ = job.a.pass()
    expect job.status() == "dead" and job.history() == "unproved dead unproved dead"
  })
}

test "only a point's latest reading counts, though an earlier one is accepted after it" {
  with_server(() => {
    job = new_job(signed_in("admin"))
    _ = (job.a.pass(), job.read(job.a), job.b.pass())
    (by_b, _) = (job.read(job.b, ["L1-E"])[0], job.a.pass())
    expect (job.status(), job.points()) == ("unproved", "provisional accepted accepted")
    expect job.points("reading_id").starts_with("{by_b} ")
    _ = job.b.fail_test()
    expect (job.status(), job.points()) == ("unproved", "failed accepted accepted")
    _ = (job.read(job.a, ["L1-E"]), job.a.pass())
    expect job.status() == "dead" and job.history() == "unproved dead"
  })
}

test "a dead isolation stays so after a retry, a reading on no point, or one that doesn't name it" {
  with_server(() => {
    job = new_job(signed_in("admin"))
    _ = job.a.pass()
    first = job.a.read_on(job.id, "L1-E", key: "first")
    _ = (job.read(job.a, ["L2-E", "L3-E"]), job.a.pass())
    expect job.a.post("readings", `{"conductor":"L1-E","measured_volts":230}`).status() == 201
    expect job.b.read_on(job.id, "N-E").text_at("reason") == "no_test_before"
    log = download(job.manager, job.a.site, ["id"])
    expect job.a.read_on(job.id, "L1-E", key: "first").int_at("id") == first.int_at("id")
    expect download(job.manager, job.a.site, ["id"]) == log
    expect job.status() == "dead" and job.history() == "unproved dead"
  })
}

test "one test proves each of the isolations that its meter has read" {
  with_server(() => {
    first = new_job(signed_in("admin"))
    second = Job {
      ..first,
      id: first.manager.post("{first.a.site}/isolations", feeder).int_at("id"),
    }

    _ = (first.a.pass(), second.read(first.a), first.read(first.a), first.a.pass())
    expect [first.history(), second.history()] == ["unproved dead", "unproved dead"]
  })
}

// Each of A and B is then one pass from proving its share of the points.
fn share_points(job: Job) {
  _ = (job.a.pass(), job.read(job.a, ["L1-E", "L2-E"]), job.b.pass(), job.read(job.b, ["L3-E"]))
}

test "two meters that pass at the same moment make an isolation dead once" {
  with_server(() => {
    job = new_job(signed_in("admin"))
    share_points(job)
    _ = simulate(only: [], () => tasks.all(() => job.a.pass(), () => job.b.pass()))
    expect job.status() == "dead" and job.history() == "unproved dead"
  })
}

test "a voltage that races an isolation's last passes stops work exactly if it was dead first" {
  with_server(() => {
    job = new_job(signed_in("admin"))
    share_points(job)
    since = checkpoint()
    delay = each(0ms, 20ms, 500ms)
    _ = simulate(
      only: [],
      () => tasks.all(
        () => job.a.pass(),
        () => job.b.pass(),
        () => {
          wait(delay)
          job.c.read_on(job.id, "L1-E", 230).int_at("id")
        },
      ),
    )

    wait(5s)
    stops_work =
      last_as_reply(since.outgoing_calls("MAIL")).header("subject").starts_with("STOP WORK")
    expect job.status() == "live" and since.outgoing_calls("MAIL").size == 1
    expect job.history() == if stops_work { "unproved dead live" } else { "unproved live" }
  })
}

test "meters that have read two isolations in opposite orders can pass at the same moment" {
  with_server(() => {
    first = new_job(signed_in("admin"))
    second = Job {
      ..first,
      id: first.manager.post("{first.a.site}/isolations", feeder).int_at("id"),
    }

    (a, b) = (first.a, first.b)
    _ = (a.pass(), first.read(a, ["L1-E"]), second.read(a, ["L1-E"]))
    _ = (b.pass(), second.read(b, ["L2-E", "L3-E"]), first.read(b, ["L2-E", "L3-E"]))
    _ = simulate(only: [], () => tasks.all(() => a.pass(), () => b.pass()))
    expect [first.history(), second.history()] == ["unproved dead", "unproved dead"]
  })
}

// ## Closing

test "a manager closes an isolation once, and a later reading is logged but doesn't count" {
  with_server(() => {
    job = new_job(signed_in("admin"))
    job.prove_it(job.a)
    ids = job.points("reading_id")
    for _ in 0..2 {
      closed = job.close()
      expect (closed.status(), closed.text_at("status")) == (200, "closed")
      expect closed.body == job.a.meter.get(job.path()).body
    }

    late = job.a.read_on(job.id, "L2-E", 230)
    expect (late.int_at("isolation_id"), late.text_at("reason")) == (job.id, "voltage_present")
    expect (job.points(), job.points("reading_id")) == ("accepted accepted accepted", ids)
    expect download(job.manager, job.a.site, ["conductor", "isolation_id"]).last() == "L2-E|1"

    move_clock(1h)
    wait(2s)
    expect job.status() == "closed" and job.history() == "unproved dead closed"
  })
}

fn Job.has_closed_at_its_end(self) -> Bool {
  download(@manager, @a.site, ["result", "taken_at"])
    .has("closed|{@manager.get(@path()).text_at("ends_at")}")
}

test "an isolation closes as its time runs out, and for good" {
  with_server(() => {
    job = new_job(signed_in("admin"), minutes: 1)
    _ = (job.a.pass(), job.read(job.a, ["L1-E"]), job.a.pass(), job.read(job.a, ["L2-E"]))
    move_clock(55s)
    wait(2s)
    expect job.status() == "unproved"
    expect becomes_true(5s, () => job.has_closed_at_its_end())

    move_clock(30s)
    _ = job.a.pass()
    expect (job.status(), job.points()) == ("closed", "accepted accepted null")

    move_clock(-1m)
    job.prove_it(job.a)
    expect (job.status(), job.points()) == ("closed", "accepted accepted null")
    expect job.history() == "unproved closed"
  })
}

test "an isolation shows as closed before the job has got to it" {
  with_server(() => {
    job = new_job(signed_in("admin"), minutes: 1)
    job.prove_it(job.a)
    listed = List.filled_by(2, round => {
      if round == 1 { job.run_out_unnoticed() }
      Status.all.filter(status => {
        job.manager.get("{job.a.site}/isolations?status={status}").int_at("items.size") == 1
      })
    })

    expect listed == [[:dead], [:closed]]
    expect job.status() == "closed" and job.history() == "unproved dead"
    expect job.manager.get("{job.a.site}/isolations").text_at("items.0.status") == "closed"
  })
}

test "whatever gets to an isolation that has run out before the job does, it's too late" {
  with_server(() => {
    job = new_job(signed_in("admin"), minutes: 1)
    (_, ids) = (job.a.pass(), job.read(job.a))
    job.run_out_unnoticed()
    late: List<Text> = match each("pass", "voltage", "close") {
      "pass" => ["{job.a.pass()}"]
      "voltage" => [job.b.read_on(job.id, "L1-E", 230).json_at("id")]
      else => {
        expect job.close().status() == 200
        []
      }
    }

    expect job.history() == "unproved closed" and job.has_closed_at_its_end()
    expect job.points("reading_id") == ids.map(id => "{id}").join(" ")
    expect download(job.manager, job.a.site, ["kind"])[5] == "isolation"
    expect download(job.manager, job.a.site, ["id"])[6..] == late
  })
}

test "an isolation whose time runs out while the server is off is never dead afterward" {
  with_server(() => {
    job = new_job(signed_in("admin"), minutes: 1)
    _ = (job.a.pass(), job.read(job.a))
    was_dead = each(true, false)
    if was_dead { _ = job.a.pass() }
    kill()
    wait(2m)
    start([])
    expect job.status() == "closed"
    _ = job.a.pass()
    expect becomes_true(5s, () => job.has_closed_at_its_end())
    expect job.history() == if was_dead { "unproved dead closed" } else { "unproved closed" }
  })
}

test "a reading that races the closing of its isolation counts exactly if it's logged first" {
  with_server(() => {
    job = new_job(signed_in("admin"))
    job.prove_it(job.a)
    (id, _, _) = simulate(
      only: [],
      () => tasks.all(
        () => job.b.read_on(job.id, "L1-E", 230).int_at("id"),
        () => job.close(),
        () => job.close(),
      ),
    )
    counts = download(job.manager, job.a.site, ["result"]).last() == "closed"
    expect job.points("reading_id").starts_with("{id} ") == counts
    expect job.history()
      == if counts { "unproved dead live closed" } else { "unproved dead closed" }
  })
}

test "a test that's timed before an isolation's end counts, though it's saved after that" {
  with_server(() => {
    job = new_job(signed_in("admin"), minutes: 1)
    _ = (job.a.pass(), job.read(job.a))
    since = checkpoint()
    move_clock(58s)

    // The test's insert has to wait for its source, which gives the job time to go first.
    _ = tasks.all(
      () => while_locked("select id from source for update", () => wait(4s)),
      () => shortly(() => job.a.pass()),
    )
    wait(5s)
    expect job.history() == "unproved dead closed" and since.outgoing_calls("MAIL").is_empty()
  })
}

test "a test that waits for an isolation until its time has run out doesn't make it dead" {
  with_server(() => {
    job = new_job(signed_in("admin"), minutes: 1)
    _ = (job.a.pass(), job.read(job.a))
    move_clock(58s)
    _ = tasks.all(
      () => while_locked("select id from isolation for update", () => wait(4s)),
      () => shortly(() => job.a.pass()),
    )
    expect job.history() == "unproved closed" and job.points() == "accepted accepted accepted"
  })
}
