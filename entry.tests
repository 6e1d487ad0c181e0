fn entry_with(keys: [Int]) -> Entry<Int> { Entry.new(Needs { keys, priority: 0 }) }

test "a search resumes where the last one ended, and wraps around" {
  var entry = entry_with([0, 1, 2, 3])
  expect entry.find_key(key => key >= 2) == 2
  expect entry.find_key(_ => true) == 2
  expect entry.find_key(key => key != 2) == 3
  expect entry.find_key(key => key is 1 | 2) == 1
  expect entry.find_key(_ => false) is none
  expect entry.needs.keys == [0, 1, 2, 3]
}

test "there's nothing to find in no keys" {
  var entry = entry_with([])
  expect entry.find_key(_ => true) is none
}

fn moves_that_leave(shared_count: Size) -> List<Int> {
  var entry = entry_with([0, 1]), left_at = List<Int>()
  for move in 1..=200 {
    if entry.count_move(shared_count) { left_at.push(move) }
  }

  left_at
}

test "an entry leaves its crowd less and less often, and later if that shares many keys" {
  expect moves_that_leave(2) == [16, 32, 64, 128]
  expect moves_that_leave(20) == [64, 128]
}

test "entries that have adopted one order search alike, and keep the keys as they named them" {
  var order = KeyOrder<Int>.new()
  var first = entry_with([2, 0, 1]), second = entry_with([1, 0, 2])
  expect second.find_key(key => key == 0) == 0
  expect first.adopt_order(edit order) and second.adopt_order(edit order)
  expect not second.adopt_order(edit order)
  for skipped in [1, 2, 0, 1] {
    expect first.find_key(key => key != skipped) == second.find_key(key => key != skipped)
  }

  expect first.needs.keys == [2, 0, 1] and second.needs.keys == [1, 0, 2]
}
