test "a search resumes where the last one ended, and wraps around" {
  var needs = Needs<Int>.new([0, 1, 2, 3], 0)
  expect needs.find_next(key => key >= 2) == 2
  expect needs.find_next(_ => true) == 2
  expect needs.find_next(key => key != 2) == 3
  expect needs.find_next(key => key is 1 | 2) == 1
  expect needs.find_next(_ => false) is none
  expect needs.keys == [0, 1, 2, 3]
}

test "there's nothing to find in no keys" {
  var needs = Needs<Int>.new([], 0)
  expect needs.find_next(_ => true) is none
}

test "an entry leaves its crowd less and less often" {
  var needs = Needs<Int>.new([0, 1], 0), left_at = List<Int>()
  for move in 1..=200 {
    if needs.count_move() { left_at.push(move) }
  }

  expect left_at == [16, 32, 64, 128]
}
