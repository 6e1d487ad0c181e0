fn listed(order: KeyOrder<u8>, keys: [u8]) -> List<u8> {
  var list = List<u8>()
  for key in keys { order.insert(edit list, key) }
  list
}

test "the same keys are listed in one way, whatever other entries come and go" (
  keys: List<u8>,
  earlier: List<u8>,
  later: List<u8>,
) {
  var order = KeyOrder<u8>.new()
  order.add_entry(earlier)
  order.add_entry(keys)
  shared = listed(order, keys)
  order.remove_entry(earlier)
  order.add_entry(later + earlier)

  expect listed(order, keys.reversed()) == shared and listed(order, keys.sorted()) == shared
  expect order.sorted(shared.reversed()) == shared
}
