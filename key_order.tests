fn listed(order: KeyOrder<u8>, keys: [u8]) -> List<u8> {
  var list = List<u8>()
  for key in keys { order.insert(edit list, key) }
  list
}

test "a crowd's keys are listed in one way, whatever others come and go" (
  keys: List<u8>,
  earlier: List<u8>,
  later: List<u8>,
) {
  var order = KeyOrder<u8>.new()
  first = listed(order, earlier)
  order.add_crowd(first)
  shared = listed(order, keys)
  order.add_crowd(shared)
  order.remove_crowd(first)
  order.add_crowd(listed(order, later + earlier))

  expect listed(order, keys.reversed()) == shared and listed(order, keys.sorted()) == shared
}
