import server/scenarios { move_clock }
import ./scenes { Job, download_period, new_job, pause, signed_in, with_server }

with scenarios

fn Job.rows(self, from: Moment?, to: Moment?) -> Text {
  download_period(@manager, @a.site, from, to, ["id", "result"]).join(" ")
}

test "a period that cuts through a bracket has the tests that its readings name, and no others" {
  (volts, ending) = each<(Str, Str)>(("230", "6|accepted 8|passed"), ("0", "6|failed 8|failed"))
  with_server(() => {
    job = new_job(signed_in("admin"))
    _ = (job.a.pass(), job.a.pass(), job.a.read_dead(), job.b.pass())
    from = pause()
    expect job.a.read_dead() == 6
    to = pause()
    expect job.rows(from, to) == "3|passed 6|provisional"

    _ = (job.a.read_dead(), job.a.test_at(volts), job.a.pass())
    expect job.rows(from, to) == "3|passed {ending}"
  })
}

test "a test in the period doesn't bring in the readings that name it" {
  with_server(() => {
    job = new_job(signed_in("admin"))
    _ = (job.a.pass(), job.a.read_dead())
    from = pause()
    expect (job.a.pass(), job.b.fail_test()) == (4, 5)
    to = pause()
    _ = (job.a.read_dead(), job.b.read_dead())
    expect job.rows(from, to) == "4|passed 5|failed"
    expect job.rows(to, none) == "4|passed 5|failed 6|provisional 7|failed"
  })
}

test "a period goes by each entry's time, even if the clock was set back" {
  with_server(() => {
    job = new_job(signed_in("admin"))
    from = pause()
    _ = job.b.pass()
    to = pause()
    move_clock(10m)
    _ = (job.a.fail_test(), job.b.pass())
    move_clock(from - Clock.now() + 500ms)
    _ = job.a.read_dead()
    expect job.rows(from, to) == "2|passed 3|failed 5|failed"
  })
}

test "a dead row comes with the readings that made it dead, and with their tests" {
  with_server(() => {
    job = new_job(signed_in("admin"))
    _ = (job.a.pass(), job.read(job.a, ["L1-E"]), job.a.pass())
    _ = (job.read(job.a, ["L1-E", "Stray"]), job.a.pass(), job.a.pass())
    _ = (job.b.pass(), job.read(job.b, ["L2-E", "L3-E"]))
    from = pause()
    expect job.b.pass() == 12
    to = pause()

    // Checking a point again doesn't change what the first dead row rests on.
    _ = (job.c.pass(), job.read(job.c, ["L2-E"]), job.c.pass())
    second = pause()
    _ = job.close()
    expect job.rows(from, to)
      == "4|passed 5|accepted 7|passed 9|passed 10|accepted 11|accepted 12|passed 13|dead"
    expect job.rows(to, second)
      == "4|passed 5|accepted 7|passed 9|passed 11|accepted 12|passed "
        + "14|passed 15|accepted 16|unproved 17|passed 18|dead"
    expect job.rows(second, none) == "19|closed"
  })
}

test "an isolation that ran out is closed in the period of its end, however late that's logged" {
  with_server(() => {
    job = new_job(signed_in("admin"), minutes: 1)
    from = pause()
    job.run_out_unnoticed()
    _ = job.a.pass()
    to = pause()
    _ = (job.a.pass(), job.close())
    expect job.rows(from, to) == "2|passed 4|closed"
    expect job.rows(to, none) == "3|passed"
  })
}
