test "ranks sort by priority, and then by age" {
  expect make_rank(5, 9) < make_rank(4, 0)
  expect make_rank(5, 0) < make_rank(5, 9)
  expect make_rank(0, 1) < make_rank(-1, 0)
  expect make_rank(Int.max_value(), 1) < make_rank(Int.min_value(), 0)
}

test "a rank keeps any priority" (priority: Int) {
  expect make_rank(priority, 0).priority() == priority
}

expect "{make_rank(5, 9)}" == "#9"
