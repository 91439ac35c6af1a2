// The whole service against a plain model of the spec, and under faults.
import server/scenarios { becomes_true, checkpoint, move_clock, wait }
import server/test_db
import ./scenes { Rig, new_rig, signed_in, with_server }

with scenarios

type Action = pass | fail_test | read_dead | read_live
type Which = Int where 0 <= it <= 1

// A gap is a whole number of these. No number of them comes near the five-minute window's edge,
// which verdict.tests covers, so the time that a request takes can't change an outcome.
const tick = 90s
type Ticks = Int where 0 <= it <= 4

data Step { meter: Which, action: Action, gap: Ticks }
type Steps = List<Step> where it.size <= 10

// What the spec says becomes of the reading at this position, once every window has closed.
fn modeled(steps: [Step], at: Int) -> Text {
  if steps[at].action is :read_live { return "voltage_present" }
  var has_before = false, has_after = false
  for other_at, other in steps {
    if other.action is not :pass or other.meter != steps[at].meter { continue }
    between = steps[min(at, other_at) + 1..max(at, other_at) + 1]
    if tick * between.sum(step => step.gap) > 5m { continue }
    if other_at < at { has_before = true } else { has_after = true }
  }

  if not has_before { "no_test_before" } else if has_after { "accepted" } else { "no_test_after" }
}

fn check_against_model(steps: [Step]) {
  with_server(() => {
    admin = signed_in("admin")
    first = new_rig(admin, "depot")
    rigs = [
      Rig { ..first, meter: scenes.new_key(admin, scenes.new_meter(admin, first.site, "M-2")) },
      first,
    ]
    since = checkpoint()
    var posted = List<(Int, Int)>()
    for at, step in steps {
      move_clock(tick * step.gap)
      rig = rigs[step.meter]
      match step.action {
        :pass => _ = rig.pass()
        :fail_test => expect rig.test_at("0").status() == 201
        :read_dead => posted.push((at, rig.read_dead()))
        :read_live => posted.push((at, rig.read("230").int_at("id")))
      }
    }

    move_clock(5m)
    wait(5s)
    for (at, id) in posted { expect rigs[0].outcome(id) == modeled(steps, at) }
    failures = posted.count(((at, _)) => modeled(steps, at) != "accepted")
    expect since.outgoing_calls("MAIL depot.supervisor@example.com").size == failures
  })
}

test "each reading ends as the spec says" (steps: Steps) {
  set_time_limit(10m)
  check_against_model(steps)
}

// Generated steps seldom get a reading accepted.
test "the model and the server agree on each pair of gaps around a reading" {
  set_time_limit(5m)
  var steps = List<Step>()
  for before in [0, 3, 4] {
    for after in [0, 3, 4] {
      steps.push(Step { meter: 0, action: :pass, gap: 4 })
      steps.push(Step { meter: 0, action: :read_dead, gap: before })
      steps.push(Step { meter: 0, action: :pass, gap: after })
    }
  }

  expect modeled(steps, 13) == "accepted" and modeled(steps, 16) == "no_test_after"
  check_against_model(steps)
}

test "whatever fails while a meter posts, its retry is recorded once" {
  set_time_limit(10m)
  with_server(() => {
    rig = new_rig(signed_in("admin"), "depot")
    _ = rig.pass()
    id = rig.read_dead()
    _ = simulate(() => rig.test_at("230", key: "second"))
    expect becomes_true(1m, () => rig.test_at("230", key: "second").end is :status(201))
    expect test_db.rows("select id from proving_test").size == 2
    expect rig.outcome(id) == "accepted"
  })
}

test "whatever fails as a window closes, the reading fails and the supervisor is told" {
  set_time_limit(10m)
  with_server(() => {
    rig = new_rig(signed_in("admin"), "depot")
    _ = rig.pass()
    id = rig.read_dead()
    since = checkpoint()
    move_clock(5m)
    simulate(() => wait(2s))
    expect becomes_true(
      5m,
      () => not test_db.rows("select id from reading where told_at is not null").is_empty(),
    )
    expect rig.outcome(id) == "no_test_after"
    expect not since.outgoing_calls("MAIL depot.supervisor@example.com").is_empty()
  })
}
