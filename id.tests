test "ids sort by priority, and then by age" {
  expect make_id(5, 9) < make_id(4, 0)
  expect make_id(5, 0) < make_id(5, 9)
  expect make_id(0, 1) < make_id(-1, 0)
  expect make_id(Int.max_value(), 1) < make_id(Int.min_value(), 0)
}

test "an id keeps any priority" (priority: Int) {
  expect make_id(priority, 0).priority() == priority
}

expect "{make_id(5, 9)}" == "#9"
