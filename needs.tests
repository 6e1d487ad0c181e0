test "a search resumes where the last one ended, and wraps around" {
  var needs = Needs<Int>.new([0, 1, 2, 3], 0)
  expect needs.find_next(key => key >= 2) == 2
  expect needs.find_next(_ => true) == 2
  expect needs.find_next(key => key != 2) == 3
  expect needs.find_next(key => key is 1 | 2) == 1
  expect needs.find_next(_ => false) is none
  expect needs.keys == [0, 1, 2, 3]
}

test "there's nothing to find in no keys" {
  var needs = Needs<Int>.new([], 0)
  expect needs.find_next(_ => true) is none
}

fn moves_that_leave(shared_count: Size) -> List<Int> {
  var needs = Needs<Int>.new([0, 1], 0), left_at = List<Int>()
  for move in 1..=200 {
    if needs.count_move(shared_count) { left_at.push(move) }
  }

  left_at
}

test "an entry leaves its crowd less and less often, and later if that shares many keys" {
  expect moves_that_leave(2) == [16, 32, 64, 128]
  expect moves_that_leave(20) == [64, 128]
}

test "entries that have adopted one order search alike, and keep the keys as they named them" {
  var order = KeyOrder<Int>.new()
  var first = Needs<Int>.new([2, 0, 1], 0), second = Needs<Int>.new([1, 0, 2], 0)
  expect second.find_next(key => key == 0) == 0
  expect first.adopt_order(edit order) and second.adopt_order(edit order)
  expect not second.adopt_order(edit order)
  for skipped in [1, 2, 0, 1] {
    expect first.find_next(key => key != skipped) == second.find_next(key => key != skipped)
  }

  expect first.keys == [2, 0, 1] and second.keys == [1, 0, 2]
}
