import server/scenarios { move_clock }
import ./scenes { Job, download_period, new_job, pause, signed_in, with_server }

with scenarios

fn Job.rows(self, from: Moment?, to: Moment?) -> Text {
  download_period(@manager, @a.site, from, to, ["id", "result"]).join(" ")
}

test "a period that cuts through a bracket has the tests that its readings name, and no others" {
  (volts, ending) = each<(Str, Str)>(("230", "6|accepted 8|passed"), ("0", "6|failed 8|failed"))
  with_server(() => {
    job = new_job(signed_in("admin"))
    _ = (job.a.pass(), job.a.pass(), job.a.read_dead(), job.b.pass())
    from = pause()
    expect job.a.read_dead() == 6
    to = pause()
    expect job.rows(from, to) == "3|passed 6|provisional"

    _ = (job.a.read_dead(), job.a.test_at(volts), job.a.pass())
    expect job.rows(from, to) == "3|passed {ending}"
  })
}

test "a test in the period doesn't bring in the readings that name it" {
  with_server(() => {
    job = new_job(signed_in("admin"))
    _ = (job.a.pass(), job.a.read_dead())
    from = pause()
    expect (job.a.pass(), job.b.fail_test()) == (4, 5)
    to = pause()
    _ = (job.a.read_dead(), job.b.read_dead())
    expect job.rows(from, to) == "4|passed 5|failed"
    expect job.rows(to, none) == "4|passed 5|failed 6|provisional 7|failed"
  })
}

test "a period goes by each entry's time, even if the clock was set back" {
  with_server(() => {
    job = new_job(signed_in("admin"))
    from = pause()
    _ = job.b.pass()
    to = pause()
    move_clock(10m)
    _ = (job.a.fail_test(), job.b.pass())
    move_clock(from - Clock.now() + 500ms)
    _ = job.a.read_dead()
    expect job.rows(from, to) == "2|passed 3|failed 5|failed"
  })
}
