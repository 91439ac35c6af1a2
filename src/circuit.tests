fn with_points(statuses: [settling.Status?], has_voltage: Bool = false) -> Evidence {
  points = statuses.map(status => Point { conductor: "L1", reading_id: status.map(_ => 1), status })
  Evidence { points, has_voltage }
}

test "nine accepted readings of ten prove nothing" {
  var statuses = List.filled<settling.Status?>(10, :accepted)
  expect judge(with_points(statuses)) == :dead
  expect judge(with_points(statuses, has_voltage: true)) == :live
  statuses[each(0, 4, 9)] = each<settling.Status?>(none, :provisional, :failed)
  expect judge(with_points(statuses)) == :unproved
  expect judge(with_points(statuses, has_voltage: true)) == :live
}

expect judge(with_points([])) == :unproved

test "an isolation is closed once its last moment has passed" {
  (status, ends_at) = (each(Status.all), Moment.from_seconds(1_800_000_000))
  expect status.as_of(ends_at, ends_at) == status
  expect status.as_of(ends_at, ends_at + 1us) == :closed
  expect due_at(ends_at) == ends_at + 1us
}
