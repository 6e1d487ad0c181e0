import ./id { make_id }

test "a key's number is forgotten when no entry that has waited in a crowd needs it" {
  var arbiter = Arbiter<Text>.new()
  _ = arbiter.put(make_id(0), Needs<Text> { keys: ["room"], priority: 1 })
  _ = arbiter.put(make_id(1), Needs<Text> { keys: ["room", "projector"], priority: 0 })
  _ = arbiter.put(make_id(2), Needs<Text> { keys: ["piano", "projector", "room"], priority: 0 })
  _ = arbiter.put(make_id(3), Needs<Text> { keys: ["room", "projector"], priority: 0 })
  _ = arbiter.put(make_id(0), Needs<Text> { keys: ["projector"], priority: 1 })
  expect arbiter.order.size() == 3

  _ = arbiter.put(make_id(2), each(none, some(Needs<Text> { keys: ["hall"], priority: 0 })))
  expect arbiter.order.size() == 2
  _ = arbiter.put(make_id(1), none)
  expect arbiter.order.size() == 0
}
