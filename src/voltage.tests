test "a test passes up to the edges of the tolerance, and no further" {
  expect passes(207, 230, 23) and passes(253, 230, 23)
  expect not passes(206.999, 230, 23) and not passes(253.001, 230, 23)
  expect passes(230, 230, 0) and not passes(-230, 230, 23)
  expect passes(-47.5, -48, 1)
}

test "a conductor is dead up to the limit, in either polarity" {
  expect shows_dead(0, 0) and shows_dead(3, 3) and shows_dead(-3, 3)
  expect not shows_dead(3.001, 3) and not shows_dead(-230, 3)
}

test "a source whose tolerance reaches down to a dead voltage proves nothing" {
  expect is_clearly_live(230, 23, 3) and is_clearly_live(-48, 5, 3)
  expect is_clearly_live(12, 8.999, 3) and not is_clearly_live(12, 9, 3)
  expect not is_clearly_live(0, 0, 0) and not is_clearly_live(230, 500, 3)
}
