import ./id { make_id }

test "a key's number is forgotten when no entry that has waited in a crowd needs it" {
  var arbiter = Arbiter<Text>.new()
  _ = arbiter.put(make_id(0), Needs<Text>.new(["room"], 1))
  _ = arbiter.put(make_id(1), Needs<Text>.new(["room", "projector"], 0))
  _ = arbiter.put(make_id(2), Needs<Text>.new(["piano", "projector", "room"], 0))
  _ = arbiter.put(make_id(3), Needs<Text>.new(["room", "projector"], 0))
  _ = arbiter.put(make_id(0), Needs<Text>.new(["projector"], 1))
  expect arbiter.order.size() == 3

  _ = arbiter.put(make_id(2), each(none, some(Needs<Text>.new(["hall"], 0))))
  expect arbiter.order.size() == 2
  _ = arbiter.put(make_id(1), none)
  expect arbiter.order.size() == 0
}
