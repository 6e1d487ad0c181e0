import ./id { make_id }

test "ranks sort by priority, and then by age" {
  expect make_rank(5, make_id(9)) < make_rank(4, make_id(0))
  expect make_rank(5, make_id(0)) < make_rank(5, make_id(9))
  expect make_rank(0, make_id(1)) < make_rank(-1, make_id(0))
  expect make_rank(Int.max_value(), make_id(1)) < make_rank(Int.min_value(), make_id(0))
}

test "a rank keeps any priority" (priority: Int) {
  expect make_rank(priority, make_id(0)).priority() == priority
}
